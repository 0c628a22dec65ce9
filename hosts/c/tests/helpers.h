// What more than one of the test programs needs. Each tests one subject, as a C program sees it.
#ifndef HELPERS_H
#define HELPERS_H
#include <stdio.h>
#include <stdlib.h>
#include <string.h>
#include "../tokamak.h"

#define EXPECT(condition) \
  do { if (!(condition)) { printf("FAILED at %s:%d: %s\n", __FILE__, __LINE__, #condition); exit(1); } } while (0)

#define COUNT(array) (sizeof(array) / sizeof(array)[0])

// ---- Designs and scenarios ----

// The standard machine with another wall. The design points into both.
static inline plasma_Design with_wall(Tokamak *tokamak, plasma_WallSegment *wall, size_t count) {
  *tokamak = standard_tokamak();
  plasma_Design design = design_of(tokamak);
  design.wall = (plasma_WallSegmentList){.data = wall, .size = count};
  return design;
}

// A steel box whose sides are the bottom, the outside, the top and the inside, in that order.
static inline void fill_box(plasma_WallSegment *wall) {
  const plasma_Point corners[] = {{0.65, -0.7}, {1.35, -0.7}, {1.35, 0.7}, {0.65, 0.7}};
  for (int i = 0; i < 4; i++) wall[i] = (plasma_WallSegment){corners[i], corners[(i + 1) % 4], 0.01, 7e-7};
}

// Two limiters, at a height of z and then of -z.
static inline void fill_limiters(plasma_WallSegment *wall, double z) {
  wall[0] = (plasma_WallSegment){.from = {0.9, z}, .to = {1.1, z}};
  wall[1] = (plasma_WallSegment){.from = {0.9, -z}, .to = {1.1, -z}};
}

// Each is written as {coil, first tick, count, share}.
#define SAGS(...) \
  ((plasma_SagList){.data = (plasma_Sag[]){__VA_ARGS__}, .size = COUNT(((plasma_Sag[]){__VA_ARGS__}))})
#define NO_SAGS ((plasma_SagList){0})

// ---- Controllers ----

static inline void do_nothing(void *context, int64_t tick, plasma_F64Slice readings, plasma_MutableF64Slice volts) {
  (void)context, (void)tick, (void)readings, (void)volts;
}

// Its context is an int.
static inline void count_calls(void *context, int64_t tick, plasma_F64Slice readings, plasma_MutableF64Slice volts) {
  (void)tick, (void)readings, (void)volts;
  ++*(int *)context;
}

static inline void ask_for_ten_volts(void *context, int64_t tick, plasma_F64Slice readings,
                                     plasma_MutableF64Slice volts) {
  (void)context, (void)tick, (void)readings;
  volts.data[0] = 10;
}

// ---- Building and running ----

static inline plasma_Machine build(plasma_Design design) {
  plasma_MachineOrProblem machine = plasma_Machine_new(&design);
  EXPECT(machine.kind == plasma_MachineOrProblem_ok);
  return machine.ok;
}

// The demo's machine. Its design is then overwritten, since a machine has to keep its own copy.
static inline plasma_Machine standard_machine(void) {
  static Tokamak tokamak;
  tokamak = standard_tokamak();
  plasma_Machine machine = build(design_of(&tokamak));
  memset(&tokamak, 0xff, sizeof tokamak);
  return machine;
}

static inline plasma_Report run(const plasma_Machine *machine, plasma_Scenario scenario,
                                plasma_run_controller controller, void *context) {
  plasma_ReportOrProblem report = plasma_run(machine, &scenario, controller, context);
  EXPECT(report.kind == plasma_ReportOrProblem_ok);
  return report.ok;
}

static inline plasma_Report run_design(plasma_Design design, plasma_Scenario scenario, plasma_run_controller controller,
                                       void *context) {
  plasma_Machine machine = build(design);
  plasma_Report report = run(&machine, scenario, controller, context);
  plasma_drop_Machine(&machine);
  return report;
}

static inline plasma_Report run_pair(plasma_Design design, plasma_Scenario scenario) {
  return run_design(design, scenario, control_pair, &(PairController){0});
}

// ---- Problems ----

static inline void expect_accepted(plasma_Design design) {
  plasma_Machine machine = build(design);
  plasma_drop_Machine(&machine);
}

static inline plasma_Problem refusal_of(plasma_Design design) {
  plasma_MachineOrProblem machine = plasma_Machine_new(&design);
  EXPECT(machine.kind == plasma_MachineOrProblem_failed);
  return machine.failed;
}

static inline plasma_Problem failure_of(const plasma_Machine *machine, plasma_Scenario scenario,
                                        plasma_run_controller controller, void *context) {
  plasma_ReportOrProblem report = plasma_run(machine, &scenario, controller, context);
  EXPECT(report.kind == plasma_ReportOrProblem_failed);
  return report.failed;
}

// Expects a problem of this kind, which names this number.
#define EXPECT_PROBLEM(problem, name, number) \
  do { plasma_Problem it = (problem); EXPECT(it.kind == plasma_Problem_##name && it.name == (number)); } while (0)

static inline void expect_explanation(plasma_Problem problem, const char *expected) {
  plasma_Text why = plasma_explain(&problem);
  EXPECT(why.size == strlen(expected) && memcmp(why.data, expected, why.size) == 0);
  plasma_drop_Text(&why);
}

// ---- Reading reports ----

static inline plasma_Sample last_sample(plasma_Report report) { return report.samples.data[report.samples.size - 1]; }

static inline plasma_CoilState coil_in(plasma_Report report, size_t sample, int coil) {
  return report.samples.data[sample].coils.data[coil];
}

static inline double farthest_height(plasma_Report report, size_t first_sample) {
  double farthest = 0;
  for (size_t n = first_sample; n < report.samples.size; n++) {
    farthest = fmax(farthest, fabs(report.samples.data[n].height));
  }
  return farthest;
}

static inline const plasma_LimitReached *find_limit(plasma_Report report, int coil, plasma_Limit limit) {
  for (size_t i = 0; i < report.limits.size; i++) {
    if ((int)report.limits.data[i].coil == coil && report.limits.data[i].limit == limit) return &report.limits.data[i];
  }
  return NULL;
}

static inline bool has_reached(plasma_Report report, int coil, plasma_Limit limit) {
  return find_limit(report, coil, limit);
}

// The sample that first shows a limit, which has to be between two times.
static inline size_t expect_reached(plasma_Report report, int coil, plasma_Limit limit, double from, double to) {
  const plasma_LimitReached *reached = find_limit(report, coil, limit);
  EXPECT(reached);
  double time = report.samples.data[reached->first_sample].time;
  EXPECT(from <= time && time <= to);
  return (size_t)reached->first_sample;
}

// Whether this is a limit of the upper control coil, in so many samples from the first to the last.
static inline bool is_listed(plasma_LimitReached reached, plasma_Limit limit, int count, int first, int last) {
  return reached.coil == UPPER_CONTROL && reached.limit == limit && reached.sample_count == count &&
         reached.first_sample == first && reached.last_sample == last;
}

static inline bool show_one_circuit(plasma_CoilState a, plasma_CoilState b) {
  return a.current == b.current && a.output.request == b.output.request && a.output.voltage == b.output.voltage &&
         a.output.limit.is_some == b.output.limit.is_some &&
         (!a.output.limit.is_some || a.output.limit.value == b.output.limit.value);
}

static inline void expect_same_sample(plasma_Sample found, plasma_Sample expected) {
  EXPECT(found.time == expected.time && found.height == expected.height);
  EXPECT(found.coils.size == expected.coils.size && found.readings.size == expected.readings.size);
  for (size_t c = 0; c < found.coils.size; c++) {
    plasma_CoilState a = found.coils.data[c], b = expected.coils.data[c];
    EXPECT(show_one_circuit(a, b) && a.is_tripped == b.is_tripped);
    EXPECT(a.temperature == b.temperature && a.peak_temperature == b.peak_temperature);
  }
  for (size_t i = 0; i < found.readings.size; i++) EXPECT(found.readings.data[i] == expected.readings.data[i]);
}

// Compares every field, and frees `found`.
static inline void expect_same_report(plasma_Report found, plasma_Report expected) {
  EXPECT(found.samples.size == expected.samples.size && found.steps_per_tick == expected.steps_per_tick);
  EXPECT(found.contact.is_some == expected.contact.is_some && found.limits.size == expected.limits.size);
  if (found.contact.is_some) {
    plasma_Contact a = found.contact.value, b = expected.contact.value;
    EXPECT(a.segment == b.segment && a.height == b.height);
  }
  for (size_t i = 0; i < found.limits.size; i++) {
    plasma_LimitReached a = found.limits.data[i], b = expected.limits.data[i];
    EXPECT(a.coil == b.coil && a.limit == b.limit && a.first_sample == b.first_sample);
    EXPECT(a.last_sample == b.last_sample && a.sample_count == b.sample_count);
  }
  for (size_t n = 0; n < found.samples.size; n++) expect_same_sample(found.samples.data[n], expected.samples.data[n]);
  plasma_drop_Report(&found);
}

#endif
