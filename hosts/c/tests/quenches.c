// Disturbances that take some or all of the ring's current.
#include "helpers.h"

typedef struct { Controller controller; int64_t last_tick; } Witness;

static void control_and_note(void *context, int64_t tick, plasma_F64Slice readings, plasma_MutableF64Slice volts) {
  Witness *witness = context;
  witness->last_tick = tick;
  control(&witness->controller, tick, readings, volts);
}

// The standard scenario, with equal lasting changes of the ring's current from tick 200 in place of the push.
static plasma_Scenario with_changes(int count, double amperes) {
  static plasma_Disturbance changes[100];
  for (int i = 0; i < count; i++) changes[i] = (plasma_Disturbance){200 + i, INT64_MAX, 0, amperes};
  plasma_Scenario scenario = standard_scenario();
  scenario.disturbances = (plasma_DisturbanceList){.data = changes, .size = count};
  return scenario;
}

static void expect_quench(const plasma_Machine *machine, plasma_Scenario scenario, int64_t tick) {
  Witness witness = {0};
  plasma_Problem problem = failure_of(machine, scenario, control_and_note, &witness);
  EXPECT_PROBLEM(problem, ring_current_gone, tick);
  EXPECT(witness.last_tick == tick - 1);

  char expected[100];
  sprintf(expected, "the disturbances in tick %d leave the ring with no current, or reverse it", (int)tick);
  expect_explanation(problem, expected);
}

// When the ring touches the wall under the demo's controller, or INFINITY if it's held.
static double seconds_held(const plasma_Machine *machine, plasma_Scenario scenario) {
  plasma_Report report = run(machine, scenario, control, &(Controller){0});
  double seconds = report.contact.is_some ? last_sample(report).time : INFINITY;
  plasma_drop_Report(&report);
  return seconds;
}

static void test_a_run_fails_in_the_tick_that_takes_all_of_the_current(const plasma_Machine *machine) {
  const double drops[] = {-300000, -300001, -400000};
  for (size_t i = 0; i < COUNT(drops); i++) {
    plasma_Scenario scenario = with_changes(1, drops[i]);
    expect_quench(machine, scenario, 200);
    scenario.ticks = 200;
    EXPECT(seconds_held(machine, scenario) == INFINITY);
  }
  expect_quench(machine, with_changes(10, -30000), 209);
}

static void test_a_ring_that_keeps_some_current_is_reported(const plasma_Machine *machine) {
  double seconds = seconds_held(machine, with_changes(1, -299999));
  EXPECT(20e-3 <= seconds && seconds <= 21e-3);
  EXPECT(seconds_held(machine, with_changes(1, -100000)) == INFINITY);
  EXPECT(seconds_held(machine, with_changes(100, -3000)) < 299 * TICK_SECONDS);

  plasma_Scenario canceling = with_changes(20, -300000);
  for (int i = 10; i < 20; i++) canceling.disturbances.data[i] = (plasma_Disturbance){190 + i, INT64_MAX, 0, 300000};
  EXPECT(seconds_held(machine, canceling) == INFINITY);

  Tokamak tokamak = standard_tokamak();
  plasma_Design design = design_of(&tokamak);
  design.ring.current = 0;
  plasma_Machine idle = build(design);
  EXPECT(seconds_held(&idle, with_changes(0, 0)) == INFINITY);
  plasma_drop_Machine(&idle);
}

int main(void) {
  plasma_Machine machine = standard_machine();
  test_a_run_fails_in_the_tick_that_takes_all_of_the_current(&machine);
  test_a_ring_that_keeps_some_current_is_reported(&machine);
  plasma_drop_Machine(&machine);
}
