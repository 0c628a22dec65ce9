// How many steps a tick gets.
#include "helpers.h"

// A machine whose wall is 2 mm thick, and whose height sensor is exact.
static plasma_Machine thin_walled_machine(double volts) {
  Tokamak tokamak = standard_tokamak();
  for (int i = 0; i < SEGMENT_COUNT; i++) tokamak.wall[i].thickness = 0.002;
  for (int c = UPPER_CONTROL; c <= LOWER_CONTROL; c++) {
    tokamak.coils[c].supply.min_voltage = -volts;
    tokamak.coils[c].supply.max_voltage = volts;
  }
  tokamak.sensors[HEIGHT_SENSOR].noise = 0;
  return build(design_of(&tokamak));
}

static void overcorrect(void *context, int64_t tick, plasma_F64Slice readings, plasma_MutableF64Slice volts) {
  double *last = context, height = readings.data[HEIGHT_SENSOR];
  volts.data[LOWER_CONTROL] = 2000 * height + 4000 * (tick == 0 ? 0 : height - *last);
  volts.data[UPPER_CONTROL] = -volts.data[LOWER_CONTROL];
  *last = height;
}

static plasma_Report run_in_long_ticks(const plasma_Machine *machine, int64_t steps) {
  plasma_Disturbance push = {.first_tick = 10, .ticks = 10, .force = 100};
  plasma_Scenario scenario = {
    .tick_seconds = 1e-3, .ticks = 200, .steps_per_tick = steps, .disturbances = {.data = &push, .size = 1},
  };
  return run(machine, scenario, overcorrect, &(double){0});
}

static void test_one_step_a_tick_does_not_hide_a_loss(void) {
  plasma_Machine machine = thin_walled_machine(1000);
  plasma_Report report = run_in_long_ticks(&machine, 1), fine = run_in_long_ticks(&machine, 1024);
  EXPECT(fine.contact.is_some && fabs(last_sample(fine).time - 89e-3) <= 0.5e-3);
  EXPECT(report.contact.is_some && fabs(last_sample(report).time - 90e-3) <= 5e-3);
  EXPECT(report.steps_per_tick > 1 && fine.steps_per_tick == 1024);

  expect_same_report(run_in_long_ticks(&machine, report.steps_per_tick), report);
  plasma_drop_Report(&report);
  plasma_drop_Report(&fine);
  plasma_drop_Machine(&machine);
}

static void test_one_step_a_tick_does_not_hide_a_swing(void) {
  plasma_Machine machine = thin_walled_machine(100);
  plasma_Report report = run_in_long_ticks(&machine, 1);
  EXPECT(!report.contact.is_some);
  double swing = farthest_height(report, 181);
  EXPECT(25e-3 <= swing && swing <= 35e-3);
  for (int c = UPPER_CONTROL; c <= LOWER_CONTROL; c++) {
    EXPECT(has_reached(report, c, plasma_Limit_min_voltage) && has_reached(report, c, plasma_Limit_max_voltage));
  }
  plasma_drop_Report(&report);
  plasma_drop_Machine(&machine);
}

static void test_the_demo_gets_the_steps_that_it_asks_for(void) {
  struct { Tokamak tokamak; plasma_Scenario scenario; } cases[] = {
    {standard_tokamak(), standard_scenario()},
    {standard_tokamak(), late_scenario()},
    {weak_tokamak(), standard_scenario()},
    {light_tokamak(), standard_scenario()},
  };
  for (size_t i = 0; i < COUNT(cases); i++) {
    plasma_Report report = run_design(design_of(&cases[i].tokamak), cases[i].scenario, control, &(Controller){0});
    EXPECT(report.steps_per_tick == 2);
    plasma_drop_Report(&report);
  }
}

static void test_a_poor_conductor_in_the_wall_adds_no_steps(void) {
  plasma_WallSegment wall[49];
  fill_wall(wall, SEGMENT_COUNT);
  wall[48] = (plasma_WallSegment){{0.5, 0}, {0.5, 0.2}, 0.01, 1e6};
  Tokamak tokamak;
  plasma_Report report = run_design(with_wall(&tokamak, wall, 49), standard_scenario(), control, &(Controller){0});
  EXPECT(report.steps_per_tick == 2 && !report.contact.is_some);
  plasma_drop_Report(&report);
}

static void test_a_ring_with_no_balance_is_lost_at_once(void) {
  Tokamak tokamak = standard_tokamak();
  tokamak.coils[UPPER_SHAPING].start_current = tokamak.coils[LOWER_SHAPING].start_current = 20000;
  plasma_Design design = design_of(&tokamak);
  design.ring.center.z = 5e-3;
  plasma_Report report = run_design(design, standard_scenario(), control, &(Controller){0});
  EXPECT(report.contact.is_some && last_sample(report).time == 0);
  plasma_drop_Report(&report);
}

static void test_a_very_long_tick_is_refused_until_its_steps_are_asked_for(const plasma_Machine *machine) {
  int calls = 0;
  plasma_Scenario scenario = {.tick_seconds = 100, .ticks = 1, .steps_per_tick = 1};
  plasma_Problem problem = failure_of(machine, scenario, count_calls, &calls);
  EXPECT(calls == 0);

  char sentence[200];
  plasma_Text why = plasma_explain(&problem);
  snprintf(sentence, sizeof sentence, "%.*s", (int)why.size, why.data);
  plasma_drop_Text(&why);
  scenario.steps_per_tick = atoll(sentence + strcspn(sentence, "0123456789"));
  EXPECT_PROBLEM(problem, too_few_steps, scenario.steps_per_tick);

  plasma_Report report = run(machine, scenario, count_calls, &calls);
  EXPECT(report.steps_per_tick == scenario.steps_per_tick && calls == 1);
  plasma_drop_Report(&report);
}

static int64_t steps_taken(plasma_Design design) {
  plasma_Report report = run_design(design, standard_scenario(), do_nothing, NULL);
  int64_t steps = report.steps_per_tick;
  plasma_drop_Report(&report);
  return steps;
}

static void test_a_coil_of_high_resistance_adds_steps_unless_it_is_left_out(void) {
  Tokamak tokamak = standard_tokamak();
  plasma_Design design = design_of(&tokamak);
  tokamak.coils[UPPER_CONTROL].resistance = 10;
  EXPECT(steps_taken(design) == 128);

  tokamak.coils[UPPER_CONTROL].resistance = 1000;
  plasma_Machine machine = build(design);
  plasma_Scenario scenario = standard_scenario();
  EXPECT_PROBLEM(failure_of(&machine, scenario, do_nothing, NULL), too_few_steps, 12704);
  scenario.ticks = 0;
  EXPECT_PROBLEM(failure_of(&machine, scenario, do_nothing, NULL), too_few_steps, 12704);
  plasma_drop_Machine(&machine);

  tokamak.coils[UPPER_CONTROL] = tokamak.coils[LOWER_CONTROL];
  design.coils.size = 3;
  EXPECT(steps_taken(design) == 2);
}

int main(void) {
  plasma_Machine machine = standard_machine();
  test_one_step_a_tick_does_not_hide_a_loss();
  test_one_step_a_tick_does_not_hide_a_swing();
  test_the_demo_gets_the_steps_that_it_asks_for();
  test_a_poor_conductor_in_the_wall_adds_no_steps();
  test_a_ring_with_no_balance_is_lost_at_once();
  test_a_very_long_tick_is_refused_until_its_steps_are_asked_for(&machine);
  test_a_coil_of_high_resistance_adds_steps_unless_it_is_left_out();
  plasma_drop_Machine(&machine);
}
