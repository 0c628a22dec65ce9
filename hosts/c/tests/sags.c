// Supplies that lose part of their voltage for a while.
#include "helpers.h"

static void ask_steadily(void *context, int64_t tick, plasma_F64Slice readings, plasma_MutableF64Slice volts) {
  (void)tick, (void)readings;
  memcpy(volts.data, context, COIL_COUNT * sizeof(double));
}

// A run whose ring has no current and no push, with steady requests for the control coils.
static plasma_Report run_idle(Tokamak tokamak, int64_t ticks, int64_t delay, double upper, double lower,
                              plasma_SagList sags) {
  plasma_Design design = design_of(&tokamak);
  design.ring.current = 0;
  plasma_Scenario scenario = standard_scenario();
  scenario.ticks = ticks, scenario.delay_ticks = delay, scenario.disturbances.size = 0, scenario.sags = sags;
  return run_design(design, scenario, ask_steadily, (double[]){0, 0, upper, lower});
}

static void test_a_sag_cuts_one_supply_for_its_ticks(void) {
  Tokamak tokamak = exact_tokamak();
  plasma_Report report = run_idle(tokamak, 8, 0, 80, -80, SAGS({2, 3, 3, 0.5}));
  const double volts[] = {0, 80, 80, 80, 50, 50, 50, 80, 80};
  for (size_t n = 1; n <= 8; n++) {
    plasma_Output output = coil_in(report, n, UPPER_CONTROL).output;
    EXPECT(output.voltage == volts[n] && output.request == 80 && coil_in(report, n, LOWER_CONTROL).output.voltage == -80);
  }
  EXPECT(report.limits.size == 1 && is_listed(report.limits.data[0], plasma_Limit_sag, 3, 4, 6));
  plasma_drop_Report(&report);

  report = run_idle(tokamak, 8, 0, 50, -80, NO_SAGS);
  expect_same_report(run_idle(tokamak, 8, 0, 50, -80, SAGS({2, 3, 3, 0.5})), report);
  plasma_drop_Report(&report);
}

static void test_the_deepest_sag_counts_in_either_order(void) {
  Tokamak tokamak = exact_tokamak();
  tokamak.coils[UPPER_CONTROL].supply.min_voltage = -60;
  plasma_Report report = run_idle(tokamak, 9, 0, -80, 0, SAGS({2, 4, 2, 0.25}, {2, 2, 6, 0.5}));
  const double volts[] = {0, -60, -60, -30, -30, -15, -15, -30, -30, -60};
  for (size_t n = 1; n <= 9; n++) EXPECT(coil_in(report, n, UPPER_CONTROL).output.voltage == volts[n]);
  EXPECT(report.limits.size == 2 && is_listed(report.limits.data[0], plasma_Limit_min_voltage, 3, 1, 9));
  EXPECT(is_listed(report.limits.data[1], plasma_Limit_sag, 6, 3, 8));
  expect_same_report(run_idle(tokamak, 9, 0, -80, 0, SAGS({2, 2, 6, 0.5}, {2, 4, 2, 0.25})), report);
  plasma_drop_Report(&report);
}

static void test_a_sag_acts_before_the_first_call(void) {
  Tokamak tokamak = exact_tokamak();
  tokamak.coils[UPPER_CONTROL].start_current = 100;
  plasma_Report report = run_idle(tokamak, 2000, 5000, 0, 0, SAGS({2, 0, 9999, 0.01}));
  plasma_Output start = coil_in(report, 0, UPPER_CONTROL).output;
  EXPECT(report.samples.size == 2001 && start.voltage == 2 && !start.limit.is_some);
  for (size_t n = 1; n <= 2000; n++) {
    plasma_Output output = coil_in(report, n, UPPER_CONTROL).output;
    EXPECT(output.request == 2 && output.voltage == 1 && output.limit.is_some && output.limit.value == plasma_Limit_sag);
  }
  EXPECT(fabs(coil_in(report, 2000, UPPER_CONTROL).current / 50 - 1) <= 0.01);
  plasma_drop_Report(&report);
}

static plasma_Report run_sagging_pair(plasma_SagList sags) {
  Tokamak tokamak = exact_tokamak();
  plasma_Scenario scenario = standard_scenario();
  scenario.sags = sags;
  return run_pair(paired_design_of(&tokamak), scenario);
}

static void test_a_pair_rides_through_a_shallow_or_short_sag(void) {
  // The range is of how far a held ring moves, or of when another is lost.
  struct { int64_t ticks; double share; bool is_held; double from, to; } cases[] = {
    {500, 0.5, true, 22e-3, 24e-3},
    {500, 0.25, false, 41e-3, 45e-3},
    {40, 0, true, 48e-3, 53e-3},
    {100, 0, false, 37e-3, 41e-3},
  };
  for (size_t i = 0; i < COUNT(cases); i++) {
    plasma_Report report = run_sagging_pair(SAGS({2, 200, cases[i].ticks, cases[i].share}));
    double found = cases[i].is_held ? farthest_height(report, 0) : last_sample(report).time;
    EXPECT(report.contact.is_some != cases[i].is_held && cases[i].from <= found && found <= cases[i].to);
    expect_reached(report, UPPER_CONTROL, plasma_Limit_sag, 20e-3, 21e-3);
    for (size_t k = 0; k < report.limits.size; k++) EXPECT(report.limits.data[k].coil == UPPER_CONTROL);
    expect_same_report(run_sagging_pair(SAGS({3, 200, cases[i].ticks, cases[i].share})), report);
    plasma_drop_Report(&report);
  }
}

static void test_a_sag_that_cuts_nothing_changes_nothing(void) {
  plasma_Sag sags[] = {{2, 0, 2000, 1}, {2, 300, 0, 0}, {2, 2000, 10, 0}, {0, 0, 2000, 0}, {2, INT64_MAX, INT64_MAX, 0}};
  plasma_Report report = run_sagging_pair(NO_SAGS);
  for (size_t i = 0; i < COUNT(sags); i++) expect_same_report(run_sagging_pair(SAGS(sags[i])), report);
  plasma_drop_Report(&report);
}

static void test_the_first_bad_sag_is_named(const plasma_Machine *machine) {
  plasma_Sag sound = {2, 0, 10, 0.5};
  plasma_Sag bad[] = {{4, 0, 10, 0.5}, {-1, 0, 10, 0.5}, {2, -1, 10, 0.5}, {2, 0, -1, 0.5},
                      {2, 0, 10, -0.1}, {2, 0, 10, 1.1}, {2, 0, 10, NAN}};
  for (size_t i = 0; i < COUNT(bad); i++) {
    for (int named = 0; named <= 1; named++) {
      int calls = 0;
      plasma_Scenario scenario = standard_scenario();
      scenario.sags = named == 0 ? SAGS(bad[i]) : SAGS(sound, bad[i]);
      EXPECT_PROBLEM(failure_of(machine, scenario, count_calls, &calls), bad_sag, named);
      EXPECT(calls == 0);
    }
  }
}

int main(void) {
  plasma_Machine machine = standard_machine();
  test_a_sag_cuts_one_supply_for_its_ticks();
  test_the_deepest_sag_counts_in_either_order();
  test_a_sag_acts_before_the_first_call();
  test_a_pair_rides_through_a_shallow_or_short_sag();
  test_a_sag_that_cuts_nothing_changes_nothing();
  test_the_first_bad_sag_is_named(&machine);
  plasma_drop_Machine(&machine);
}
