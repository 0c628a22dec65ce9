// Bad designs and scenarios, and which fault is named where there are several.
#include "helpers.h"

static void test_bad_input_is_explained(const plasma_Machine *machine) {
  Tokamak tokamak = standard_tokamak();
  tokamak.coils[LOWER_CONTROL].center.r = 1;
  plasma_Problem problem = refusal_of(design_of(&tokamak));
  EXPECT_PROBLEM(problem, coil_in_path, LOWER_CONTROL);
  expect_explanation(problem, "the ring could run into coil 3 before it reached the wall");
  EXPECT(failure_of(machine, (plasma_Scenario){0}, do_nothing, NULL).kind == plasma_Problem_bad_timing);
}

static void test_the_faults_of_a_design_are_named_in_order(void) {
  Tokamak tokamak, sound = standard_tokamak();
  plasma_WallSegment wall[5];
  fill_box(wall);
  wall[4] = wall[1];
  plasma_Design design = with_wall(&tokamak, wall, 5);
  tokamak.sensors[0].noise = -1;
  tokamak.coils[2].center = (plasma_Point){1, 0.5};
  tokamak.coils[1].center = (plasma_Point){1, 1};

  EXPECT_PROBLEM(refusal_of(design), bad_sensor, 0);
  tokamak.sensors[0] = sound.sensors[0];
  EXPECT_PROBLEM(refusal_of(design), coil_in_path, 2);
  tokamak.coils[2] = sound.coils[2];
  EXPECT_PROBLEM(refusal_of(design), wall_segment_overlaps, 4);
  design.wall.size = 4;
  EXPECT_PROBLEM(refusal_of(design), coil_overlaps, 1);
  tokamak.coils[1] = sound.coils[1];
  expect_accepted(design);
}

static void test_the_faults_of_a_scenario_are_named_in_order(const plasma_Machine *machine) {
  plasma_Scenario scenario = standard_scenario(), sound = scenario;
  plasma_Disturbance backward = sound.disturbances.data[0];
  backward.ticks = -1;
  scenario.delay_ticks = -1;
  scenario.disturbances.data = &backward;
  scenario.sags = SAGS({9, 0, 10, 0.5});
  scenario.tick_seconds = 100;

  EXPECT(failure_of(machine, scenario, do_nothing, NULL).kind == plasma_Problem_bad_timing);
  scenario.delay_ticks = sound.delay_ticks;
  EXPECT_PROBLEM(failure_of(machine, scenario, do_nothing, NULL), bad_disturbance, 0);
  scenario.disturbances = sound.disturbances;
  EXPECT_PROBLEM(failure_of(machine, scenario, do_nothing, NULL), bad_sag, 0);
  scenario.sags = NO_SAGS;
  EXPECT(failure_of(machine, scenario, do_nothing, NULL).kind == plasma_Problem_too_few_steps);
}

int main(void) {
  plasma_Machine machine = standard_machine();
  test_bad_input_is_explained(&machine);
  test_the_faults_of_a_design_are_named_in_order();
  test_the_faults_of_a_scenario_are_named_in_order(&machine);
  plasma_drop_Machine(&machine);
}
