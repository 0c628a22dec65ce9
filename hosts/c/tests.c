// Tests the library as a C program sees it.
#include <pthread.h>
#include <time.h>
#include "tests/helpers.h"

static void test_bad_input_is_explained(const plasma_Machine *machine) {
  Tokamak tokamak = standard_tokamak();
  tokamak.coils[LOWER_CONTROL].center.r = 1;
  plasma_Problem problem = refusal_of(design_of(&tokamak));
  EXPECT_PROBLEM(problem, coil_in_path, LOWER_CONTROL);
  expect_explanation(problem, "the ring could run into coil 3 before it reached the wall");
  EXPECT(failure_of(machine, (plasma_Scenario){0}, do_nothing, NULL).kind == plasma_Problem_bad_timing);
}

static void test_a_wall_that_is_given_again_in_halves_is_refused(void) {
  plasma_WallSegment wall[3 * SEGMENT_COUNT], *halves = wall + SEGMENT_COUNT;
  fill_wall(wall, SEGMENT_COUNT);
  for (int i = 0; i < SEGMENT_COUNT; i++) {
    plasma_Point middle = {(wall[i].from.r + wall[i].to.r) / 2, (wall[i].from.z + wall[i].to.z) / 2};
    halves[2 * i] = halves[2 * i + 1] = wall[i];
    halves[2 * i].to = halves[2 * i + 1].from = middle;
  }
  Tokamak tokamak;
  EXPECT_PROBLEM(refusal_of(with_wall(&tokamak, wall, 3 * SEGMENT_COUNT)), wall_segment_overlaps, 48);

  plasma_Report report = run_design(with_wall(&tokamak, halves, 2 * SEGMENT_COUNT), standard_scenario(), do_nothing, NULL);
  EXPECT(report.contact.is_some && fabs(last_sample(report).time - 36.6e-3) < 0.051e-3);
  plasma_drop_Report(&report);
}

static void test_segments_may_meet_cross_or_run_side_by_side(void) {
  const struct { plasma_Point from, to; double thickness; bool is_accepted; } cases[] = {
    {{0.5, 0.1}, {0.5, 0.3}, 0.01, false},
    {{0.5, 0.3}, {0.5, 0.1}, 0.01, false},
    {{0.50005, 0.1}, {0.50005, 0.3}, 0.01, false},
    {{0.502, 0.1}, {0.502, 0.3}, 0.01, true},
    {{0.5, 0.1}, {0.5, 0.3}, 0, true},
    {{0.5, 0.2}, {0.5, 0.4}, 0.01, true},
    {{0.45, 0.1}, {0.55, 0.1}, 0.01, true},
    {{0.5, 0.1}, {0.55, 0.1}, 0.01, true},
  };
  plasma_WallSegment wall[50];
  fill_wall(wall, SEGMENT_COUNT);
  wall[48] = (plasma_WallSegment){{0.5, 0}, {0.5, 0.2}, 0.01, 7e-7};
  for (size_t i = 0; i < COUNT(cases); i++) {
    wall[49] = (plasma_WallSegment){cases[i].from, cases[i].to, cases[i].thickness, 7e-7};
    Tokamak tokamak;
    plasma_Design design = with_wall(&tokamak, wall, 50);
    if (cases[i].is_accepted) expect_accepted(design);
    else EXPECT_PROBLEM(refusal_of(design), wall_segment_overlaps, 49);
  }
}

// A machine whose wall is 2 mm thick, and whose height sensor is exact.
static plasma_Machine thin_walled_machine(double volts) {
  Tokamak tokamak = standard_tokamak();
  for (int i = 0; i < SEGMENT_COUNT; i++) tokamak.wall[i].thickness = 0.002;
  for (int c = UPPER_CONTROL; c <= LOWER_CONTROL; c++) {
    tokamak.coils[c].supply.min_voltage = -volts;
    tokamak.coils[c].supply.max_voltage = volts;
  }
  tokamak.sensors[HEIGHT_SENSOR].noise = 0;
  return build(design_of(&tokamak));
}

static void overcorrect(void *context, int64_t tick, plasma_F64Slice readings, plasma_MutableF64Slice volts) {
  double *last = context, height = readings.data[HEIGHT_SENSOR];
  volts.data[LOWER_CONTROL] = 2000 * height + 4000 * (tick == 0 ? 0 : height - *last);
  volts.data[UPPER_CONTROL] = -volts.data[LOWER_CONTROL];
  *last = height;
}

static plasma_Report run_in_long_ticks(const plasma_Machine *machine, int64_t steps) {
  plasma_Disturbance push = {.first_tick = 10, .ticks = 10, .force = 100};
  plasma_Scenario scenario = {
    .tick_seconds = 1e-3, .ticks = 200, .steps_per_tick = steps, .disturbances = {.data = &push, .size = 1},
  };
  return run(machine, scenario, overcorrect, &(double){0});
}

static void test_one_step_a_tick_does_not_hide_a_loss(void) {
  plasma_Machine machine = thin_walled_machine(1000);
  plasma_Report report = run_in_long_ticks(&machine, 1), fine = run_in_long_ticks(&machine, 1024);
  EXPECT(fine.contact.is_some && fabs(last_sample(fine).time - 89e-3) <= 0.5e-3);
  EXPECT(report.contact.is_some && fabs(last_sample(report).time - 90e-3) <= 5e-3);
  EXPECT(report.steps_per_tick > 1 && fine.steps_per_tick == 1024);

  expect_same_report(run_in_long_ticks(&machine, report.steps_per_tick), report);
  plasma_drop_Report(&report);
  plasma_drop_Report(&fine);
  plasma_drop_Machine(&machine);
}

static void test_one_step_a_tick_does_not_hide_a_swing(void) {
  plasma_Machine machine = thin_walled_machine(100);
  plasma_Report report = run_in_long_ticks(&machine, 1);
  EXPECT(!report.contact.is_some);
  double swing = farthest_height(report, 181);
  EXPECT(25e-3 <= swing && swing <= 35e-3);
  for (int c = UPPER_CONTROL; c <= LOWER_CONTROL; c++) {
    EXPECT(has_reached(report, c, plasma_Limit_min_voltage) && has_reached(report, c, plasma_Limit_max_voltage));
  }
  plasma_drop_Report(&report);
  plasma_drop_Machine(&machine);
}

static void test_the_demo_gets_the_steps_that_it_asks_for(void) {
  struct { Tokamak tokamak; plasma_Scenario scenario; } cases[] = {
    {standard_tokamak(), standard_scenario()},
    {standard_tokamak(), late_scenario()},
    {weak_tokamak(), standard_scenario()},
    {light_tokamak(), standard_scenario()},
  };
  for (size_t i = 0; i < COUNT(cases); i++) {
    plasma_Report report = run_design(design_of(&cases[i].tokamak), cases[i].scenario, control, &(Controller){0});
    EXPECT(report.steps_per_tick == 2);
    plasma_drop_Report(&report);
  }
}

static void test_a_poor_conductor_adds_no_steps(void) {
  plasma_WallSegment wall[49];
  fill_wall(wall, SEGMENT_COUNT);
  wall[48] = (plasma_WallSegment){{0.5, 0}, {0.5, 0.2}, 0.01, 1e6};
  Tokamak tokamak;
  plasma_Report report = run_design(with_wall(&tokamak, wall, 49), standard_scenario(), control, &(Controller){0});
  EXPECT(report.steps_per_tick == 2 && !report.contact.is_some);
  plasma_drop_Report(&report);
}

static void test_a_ring_with_no_balance_is_lost_at_once(void) {
  Tokamak tokamak = standard_tokamak();
  tokamak.coils[UPPER_SHAPING].start_current = tokamak.coils[LOWER_SHAPING].start_current = 20000;
  plasma_Design design = design_of(&tokamak);
  design.ring.center.z = 5e-3;
  plasma_Report report = run_design(design, standard_scenario(), control, &(Controller){0});
  EXPECT(report.contact.is_some && last_sample(report).time == 0);
  plasma_drop_Report(&report);
}

static void test_a_very_long_tick_is_refused_until_its_steps_are_asked_for(const plasma_Machine *machine) {
  int calls = 0;
  plasma_Scenario scenario = {.tick_seconds = 100, .ticks = 1, .steps_per_tick = 1};
  plasma_Problem problem = failure_of(machine, scenario, count_calls, &calls);
  EXPECT(calls == 0);

  char sentence[200];
  plasma_Text why = plasma_explain(&problem);
  snprintf(sentence, sizeof sentence, "%.*s", (int)why.size, why.data);
  plasma_drop_Text(&why);
  scenario.steps_per_tick = atoll(sentence + strcspn(sentence, "0123456789"));
  EXPECT_PROBLEM(problem, too_few_steps, scenario.steps_per_tick);

  plasma_Report report = run(machine, scenario, count_calls, &calls);
  EXPECT(report.steps_per_tick == scenario.steps_per_tick && calls == 1);
  plasma_drop_Report(&report);
}

typedef struct { const plasma_Machine *machine; uint64_t seed; double last_height; } Job;

static void *do_job(void *context) {
  Job *job = context;
  plasma_Scenario scenario = standard_scenario();
  scenario.seed = job->seed;
  scenario.ticks = 20000;
  plasma_Report report = run(job->machine, scenario, control, &(Controller){0});
  job->last_height = last_sample(report).height;
  plasma_drop_Report(&report);
  return NULL;
}

static void test_threads_share_a_machine(const plasma_Machine *machine) {
  pthread_t threads[4];
  Job jobs[4];
  for (int i = 0; i < 4; i++) {
    jobs[i] = (Job){.machine = machine, .seed = (uint64_t)i};
    EXPECT(pthread_create(&threads[i], NULL, do_job, &jobs[i]) == 0);
  }
  for (int i = 0; i < 4; i++) EXPECT(pthread_join(threads[i], NULL) == 0);
  for (int i = 0; i < 4; i++) {
    Job alone = {.machine = machine, .seed = (uint64_t)i};
    do_job(&alone);
    EXPECT(alone.last_height == jobs[i].last_height && alone.last_height != jobs[(i + 1) % 4].last_height);
  }
}

static void test_an_endless_run_stops_at_a_heap_limit(const plasma_Machine *machine) {
  plasma_Scenario endless = standard_scenario();
  endless.ticks = INT64_MAX;
  Controller controller = {0};
  plasma_Heap heap = {.limit = 10 << 20};
  EXPECT(plasma_TRY(&heap, plasma_run(machine, &endless, control, &controller)) == plasma_OUT_OF_MEMORY);
}

// The time that the ring takes to reach the wall from 1 mm up, with the wall cut into `count` pieces.
static double seconds_to_contact(int count) {
  Tokamak tokamak = standard_tokamak();
  plasma_Design design = design_of(&tokamak);
  design.ring.center.z = 1e-3;
  design.wall = (plasma_WallSegmentList){.data = calloc(count, sizeof(plasma_WallSegment)), .size = count};
  fill_wall(design.wall.data, count);

  plasma_Scenario idle = {.tick_seconds = 1e-5, .ticks = 100000, .steps_per_tick = 1, .delay_ticks = INT64_MAX};
  plasma_Report report = run_design(design, idle, do_nothing, NULL);
  EXPECT(report.contact.is_some && report.contact.value.segment == count / 4);
  double seconds = last_sample(report).time;
  plasma_drop_Report(&report);
  free(design.wall.data);
  return seconds;
}

static void test_a_finer_wall_gives_the_same_motion(void) {
  EXPECT(fabs(seconds_to_contact(48) / seconds_to_contact(1000) - 1) < 0.01);
}

static void test_a_long_run(const plasma_Machine *machine) {
  plasma_Scenario scenario = standard_scenario();
  scenario.ticks = 500000;
  plasma_Report report = run(machine, scenario, control, &(Controller){0});
  EXPECT(!report.contact.is_some && report.samples.size == 500001 && fabs(last_sample(report).height) < 1e-3);
  plasma_drop_Report(&report);
}

enum { RAMP_TICKS = 200000 };

// A ramp has a disturbance or a sag for each tick. In a waveform each lasts one tick, and in a staircase they all last.
enum { WAVEFORM, STAIRCASE };

// Expects both forms to hold the ring alike, and the staircase to take under ten times as long. The caller frees the
// report.
static plasma_Report run_ramp(const plasma_Machine *machine, plasma_Scenario forms[2]) {
  plasma_Report reports[2];
  clock_t spent[2];
  for (int form = WAVEFORM; form <= STAIRCASE; form++) {
    forms[form].ticks = RAMP_TICKS;
    clock_t start = clock();
    reports[form] = run(machine, forms[form], control, &(Controller){0});
    spent[form] = clock() - start;
  }
  EXPECT(!reports[WAVEFORM].contact.is_some && spent[STAIRCASE] < 10 * spent[WAVEFORM]);
  expect_same_report(reports[STAIRCASE], reports[WAVEFORM]);
  return reports[WAVEFORM];
}

// The ring's current falls by 1/8 A in each tick.
static void test_disturbances_that_pile_up_stay_quick(const plasma_Machine *machine) {
  static plasma_Disturbance drops[2][RAMP_TICKS];
  for (int n = 0; n < RAMP_TICKS; n++) {
    drops[WAVEFORM][n] = (plasma_Disturbance){.first_tick = n, .ticks = 1, .extra_current = -0.125 * (n + 1)};
    drops[STAIRCASE][n] = (plasma_Disturbance){.first_tick = n, .ticks = INT64_MAX, .extra_current = -0.125};
  }
  plasma_Scenario forms[] = {standard_scenario(), standard_scenario()};
  for (int i = 0; i < 2; i++) forms[i].disturbances = (plasma_DisturbanceList){.data = drops[i], .size = RAMP_TICKS};
  plasma_Report report = run_ramp(machine, forms);
  plasma_drop_Report(&report);
}

// A supply's dip deepens in each tick.
static void test_sags_that_pile_up_stay_quick(const plasma_Machine *machine) {
  static plasma_Sag dips[2][RAMP_TICKS];
  for (int n = 0; n < RAMP_TICKS; n++) {
    dips[WAVEFORM][n] = dips[STAIRCASE][n] = (plasma_Sag){UPPER_CONTROL, n, 1, 1 - (double)n / RAMP_TICKS};
    dips[STAIRCASE][n].ticks = INT64_MAX;
  }
  plasma_Scenario forms[] = {standard_scenario(), standard_scenario()};
  for (int i = 0; i < 2; i++) forms[i].sags = (plasma_SagList){.data = dips[i], .size = RAMP_TICKS};
  plasma_Report report = run_ramp(machine, forms);
  EXPECT(has_reached(report, UPPER_CONTROL, plasma_Limit_sag));
  plasma_drop_Report(&report);
}

typedef struct { Controller controller; int64_t last_tick; } Witness;

static void control_and_note(void *context, int64_t tick, plasma_F64Slice readings, plasma_MutableF64Slice volts) {
  Witness *witness = context;
  witness->last_tick = tick;
  control(&witness->controller, tick, readings, volts);
}

// The standard scenario, with equal lasting changes of the ring's current from tick 200 in place of the push.
static plasma_Scenario with_changes(int count, double amperes) {
  static plasma_Disturbance changes[100];
  for (int i = 0; i < count; i++) changes[i] = (plasma_Disturbance){200 + i, INT64_MAX, 0, amperes};
  plasma_Scenario scenario = standard_scenario();
  scenario.disturbances = (plasma_DisturbanceList){.data = changes, .size = count};
  return scenario;
}

static void expect_quench(const plasma_Machine *machine, plasma_Scenario scenario, int64_t tick) {
  Witness witness = {0};
  plasma_Problem problem = failure_of(machine, scenario, control_and_note, &witness);
  EXPECT_PROBLEM(problem, ring_current_gone, tick);
  EXPECT(witness.last_tick == tick - 1);

  char expected[100];
  sprintf(expected, "the disturbances in tick %d leave the ring with no current, or reverse it", (int)tick);
  expect_explanation(problem, expected);
}

// When the ring touches the wall under the demo's controller, or INFINITY if it's held.
static double seconds_held(const plasma_Machine *machine, plasma_Scenario scenario) {
  plasma_Report report = run(machine, scenario, control, &(Controller){0});
  double seconds = report.contact.is_some ? last_sample(report).time : INFINITY;
  plasma_drop_Report(&report);
  return seconds;
}

static void test_a_run_fails_in_the_tick_that_takes_all_of_the_current(const plasma_Machine *machine) {
  const double drops[] = {-300000, -300001, -400000};
  for (size_t i = 0; i < COUNT(drops); i++) {
    plasma_Scenario scenario = with_changes(1, drops[i]);
    expect_quench(machine, scenario, 200);
    scenario.ticks = 200;
    EXPECT(seconds_held(machine, scenario) == INFINITY);
  }
  expect_quench(machine, with_changes(10, -30000), 209);
}

static void test_a_ring_that_keeps_some_current_is_reported(const plasma_Machine *machine) {
  double seconds = seconds_held(machine, with_changes(1, -299999));
  EXPECT(20e-3 <= seconds && seconds <= 21e-3);
  EXPECT(seconds_held(machine, with_changes(1, -100000)) == INFINITY);
  EXPECT(seconds_held(machine, with_changes(100, -3000)) < 299 * TICK_SECONDS);

  plasma_Scenario canceling = with_changes(20, -300000);
  for (int i = 10; i < 20; i++) canceling.disturbances.data[i] = (plasma_Disturbance){190 + i, INT64_MAX, 0, 300000};
  EXPECT(seconds_held(machine, canceling) == INFINITY);

  Tokamak tokamak = standard_tokamak();
  plasma_Design design = design_of(&tokamak);
  design.ring.current = 0;
  plasma_Machine idle = build(design);
  EXPECT(seconds_held(&idle, with_changes(0, 0)) == INFINITY);
  plasma_drop_Machine(&idle);
}

static void test_very_close_limiters_do_not_hold_a_ring(void) {
  const struct { double limiter, start; } cases[] = {{0.40001, 1e-7}, {0.400001, 1e-8}};
  for (size_t i = 0; i < COUNT(cases); i++) {
    plasma_WallSegment wall[50];
    fill_wall(wall, SEGMENT_COUNT);
    fill_limiters(wall + SEGMENT_COUNT, cases[i].limiter);
    Tokamak tokamak;
    plasma_Design design = with_wall(&tokamak, wall, 50);
    design.ring.center.z = cases[i].start;
    plasma_Scenario scenario = standard_scenario();
    scenario.disturbances.size = 0;
    plasma_Report report = run_design(design, scenario, do_nothing, NULL);
    EXPECT(report.contact.is_some && report.contact.value.segment == 48);
    EXPECT(26e-3 <= last_sample(report).time && last_sample(report).time <= 27e-3);
    plasma_drop_Report(&report);
  }
}

static void expect_lost_to_the_top(const plasma_Machine *machine) {
  plasma_Report report = run(machine, standard_scenario(), do_nothing, NULL);
  EXPECT(report.contact.is_some && report.contact.value.segment == 2);
  EXPECT(28.5e-3 <= last_sample(report).time && last_sample(report).time <= 32e-3);
  plasma_drop_Report(&report);
}

static void test_a_box_may_be_given_as_its_four_sides(void) {
  Tokamak tokamak;
  plasma_WallSegment wall[5];
  fill_box(wall);
  plasma_Machine machine = build(with_wall(&tokamak, wall, 4));
  plasma_Report report = run(&machine, standard_scenario(), control, &(Controller){0});
  EXPECT(!report.contact.is_some && 32e-3 <= farthest_height(report, 0) && farthest_height(report, 0) <= 39e-3);
  expect_lost_to_the_top(&machine);
  plasma_drop_Report(&report);
  plasma_drop_Machine(&machine);

  wall[4] = wall[1];
  EXPECT_PROBLEM(refusal_of(with_wall(&tokamak, wall, 5)), wall_segment_overlaps, 4);
}

static void test_very_long_sides_are_quick_to_build(void) {
  Tokamak tokamak;
  plasma_WallSegment wall[4];
  fill_box(wall);
  wall[1].from.z = wall[3].to.z = -100;
  wall[1].to.z = wall[3].from.z = 100;
  clock_t start = clock();
  plasma_Machine machine = build(with_wall(&tokamak, wall, 4));
  EXPECT(clock() - start < 5 * CLOCKS_PER_SEC);
  expect_lost_to_the_top(&machine);
  plasma_drop_Machine(&machine);
}

int main(void) {
  plasma_Machine machine = standard_machine();
  test_bad_input_is_explained(&machine);
  test_a_wall_that_is_given_again_in_halves_is_refused();
  test_segments_may_meet_cross_or_run_side_by_side();
  test_one_step_a_tick_does_not_hide_a_loss();
  test_one_step_a_tick_does_not_hide_a_swing();
  test_the_demo_gets_the_steps_that_it_asks_for();
  test_a_poor_conductor_adds_no_steps();
  test_a_ring_with_no_balance_is_lost_at_once();
  test_a_very_long_tick_is_refused_until_its_steps_are_asked_for(&machine);
  test_an_endless_run_stops_at_a_heap_limit(&machine);
  test_threads_share_a_machine(&machine);
  test_a_finer_wall_gives_the_same_motion();
  test_a_long_run(&machine);
  test_disturbances_that_pile_up_stay_quick(&machine);
  test_sags_that_pile_up_stay_quick(&machine);
  test_a_run_fails_in_the_tick_that_takes_all_of_the_current(&machine);
  test_a_ring_that_keeps_some_current_is_reported(&machine);
  test_very_close_limiters_do_not_hold_a_ring();
  test_a_box_may_be_given_as_its_four_sides();
  test_very_long_sides_are_quick_to_build();
  plasma_drop_Machine(&machine);
}
