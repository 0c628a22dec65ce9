// Tries one controller on a sound machine, and then with a long delay, weak supplies and light coils.
// Then it tries a pair of coils in anti-series, with and without a current limit.
// With --csv, it prints the sound machine's run for plotting.
#include <stdio.h>
#include <stdlib.h>
#include <string.h>
#include "tokamak.h"

static const char *const limit_names[] = {
  [plasma_Limit_min_voltage] = "lowest voltage",
  [plasma_Limit_max_voltage] = "highest voltage",
  [plasma_Limit_slew_rate] = "slew rate",
  [plasma_Limit_overheating] = "overheating",
  [plasma_Limit_not_a_number] = "request of NaN",
  [plasma_Limit_current_limit] = "current limit",
  [plasma_Limit_sag] = "sag",
};

static void give_up(plasma_Problem problem) {
  plasma_Text why = plasma_explain(&problem);
  fprintf(stderr, "%.*s\n", (int)why.size, why.data);
  plasma_drop_Text(&why);
  exit(1);
}

// The caller frees the report.
static plasma_Report simulate(plasma_Design design, plasma_Scenario scenario, plasma_run_controller controller,
                              void *context) {
  plasma_MachineOrProblem machine = plasma_Machine_new(&design);
  if (machine.kind == plasma_MachineOrProblem_failed) give_up(machine.failed);

  plasma_ReportOrProblem report = plasma_run(&machine.ok, &scenario, controller, context);
  plasma_drop_Machine(&machine.ok);
  if (report.kind == plasma_ReportOrProblem_failed) give_up(report.failed);
  return report.ok;
}

static plasma_Report simulate_apart(Tokamak tokamak, plasma_Scenario scenario) {
  return simulate(design_of(&tokamak), scenario, control, &(Controller){0});
}

static plasma_Report simulate_pair(plasma_F64OrNone current_limit) {
  Tokamak tokamak = exact_tokamak();
  plasma_Design design = paired_design_of(&tokamak);
  tokamak.coils[UPPER_CONTROL].supply.current_limit = current_limit;
  return simulate(design, standard_scenario(), control_pair, &(PairController){0});
}

// Frees the report.
static void summarize(const char *title, plasma_Report report) {
  const plasma_Sample *samples = report.samples.data;
  double farthest = 0, hottest = -INFINITY;
  for (size_t n = 0; n < report.samples.size; n++) {
    farthest = fmax(farthest, fabs(samples[n].height));
    for (int c = 0; c < COIL_COUNT; c++) hottest = fmax(hottest, samples[n].coils.data[c].peak_temperature);
  }

  printf("%s: ", title);
  if (report.contact.is_some) printf("touched segment %d after", (int)report.contact.value.segment);
  else printf("held for");
  printf(" %.1f ms, moved %.0f mm, hottest coil %.1f C\n",
         1e3 * samples[report.samples.size - 1].time, 1e3 * farthest, hottest);

  for (size_t i = 0; i < report.limits.size; i++) {
    plasma_LimitReached reached = report.limits.data[i];
    printf("  coil %d, %s: first at %.1f ms, last at %.1f ms\n", (int)reached.coil, limit_names[reached.limit],
           1e3 * samples[reached.first_sample].time, 1e3 * samples[reached.last_sample].time);
  }
  plasma_drop_Report(&report);
}

static void print_csv(void) {
  plasma_Report report = simulate_apart(standard_tokamak(), standard_scenario());
  puts("seconds,height,volts,amperes,degrees");
  for (size_t n = 0; n < report.samples.size; n++) {
    plasma_Sample sample = report.samples.data[n];
    plasma_CoilState coil = sample.coils.data[UPPER_CONTROL];
    printf("%g,%g,%g,%g,%g\n", sample.time, sample.height, coil.output.voltage, coil.current, coil.temperature);
  }
  plasma_drop_Report(&report);
}

static void compare_machines(void) {
  summarize("Sound machine", simulate_apart(standard_tokamak(), standard_scenario()));
  summarize("4 ms of delay", simulate_apart(standard_tokamak(), late_scenario()));
  summarize("15 V supplies", simulate_apart(weak_tokamak(), standard_scenario()));
  summarize("Light coils", simulate_apart(light_tokamak(), standard_scenario()));
  summarize("Anti-series pair", simulate_pair((plasma_F64OrNone){.is_some = false}));
  summarize("Pair limited to 1,000 A", simulate_pair(amperes(1000)));
}

int main(int argc, char **argv) {
  if (argc == 1) {
    compare_machines();
  } else if (argc == 2 && strcmp(argv[1], "--csv") == 0) {
    print_csv();
  } else {
    fputs("usage: demo [--csv]\n", stderr);
    return 2;
  }
}
