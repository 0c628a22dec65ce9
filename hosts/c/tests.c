// Tests the library as a C program sees it.
#include <pthread.h>
#include <time.h>
#include "tests/helpers.h"

static void test_bad_input_is_explained(const plasma_Machine *machine) {
  Tokamak tokamak = standard_tokamak();
  tokamak.coils[LOWER_CONTROL].center.r = 1;
  plasma_Problem problem = refusal_of(design_of(&tokamak));
  EXPECT_PROBLEM(problem, coil_in_path, LOWER_CONTROL);
  expect_explanation(problem, "the ring could run into coil 3 before it reached the wall");
  EXPECT(failure_of(machine, (plasma_Scenario){0}, do_nothing, NULL).kind == plasma_Problem_bad_timing);
}

typedef struct { const plasma_Machine *machine; uint64_t seed; double last_height; } Job;

static void *do_job(void *context) {
  Job *job = context;
  plasma_Scenario scenario = standard_scenario();
  scenario.seed = job->seed;
  scenario.ticks = 20000;
  plasma_Report report = run(job->machine, scenario, control, &(Controller){0});
  job->last_height = last_sample(report).height;
  plasma_drop_Report(&report);
  return NULL;
}

static void test_threads_share_a_machine(const plasma_Machine *machine) {
  pthread_t threads[4];
  Job jobs[4];
  for (int i = 0; i < 4; i++) {
    jobs[i] = (Job){.machine = machine, .seed = (uint64_t)i};
    EXPECT(pthread_create(&threads[i], NULL, do_job, &jobs[i]) == 0);
  }
  for (int i = 0; i < 4; i++) EXPECT(pthread_join(threads[i], NULL) == 0);
  for (int i = 0; i < 4; i++) {
    Job alone = {.machine = machine, .seed = (uint64_t)i};
    do_job(&alone);
    EXPECT(alone.last_height == jobs[i].last_height && alone.last_height != jobs[(i + 1) % 4].last_height);
  }
}

static void test_an_endless_run_stops_at_a_heap_limit(const plasma_Machine *machine) {
  plasma_Scenario endless = standard_scenario();
  endless.ticks = INT64_MAX;
  Controller controller = {0};
  plasma_Heap heap = {.limit = 10 << 20};
  EXPECT(plasma_TRY(&heap, plasma_run(machine, &endless, control, &controller)) == plasma_OUT_OF_MEMORY);
}

static void test_a_long_run(const plasma_Machine *machine) {
  plasma_Scenario scenario = standard_scenario();
  scenario.ticks = 500000;
  plasma_Report report = run(machine, scenario, control, &(Controller){0});
  EXPECT(!report.contact.is_some && report.samples.size == 500001 && fabs(last_sample(report).height) < 1e-3);
  plasma_drop_Report(&report);
}

enum { RAMP_TICKS = 200000 };

// A ramp has a disturbance or a sag for each tick. In a waveform each lasts one tick, and in a staircase they all last.
enum { WAVEFORM, STAIRCASE };

// Expects both forms to hold the ring alike, and the staircase to take under ten times as long. The caller frees the
// report.
static plasma_Report run_ramp(const plasma_Machine *machine, plasma_Scenario forms[2]) {
  plasma_Report reports[2];
  clock_t spent[2];
  for (int form = WAVEFORM; form <= STAIRCASE; form++) {
    forms[form].ticks = RAMP_TICKS;
    clock_t start = clock();
    reports[form] = run(machine, forms[form], control, &(Controller){0});
    spent[form] = clock() - start;
  }
  EXPECT(!reports[WAVEFORM].contact.is_some && spent[STAIRCASE] < 10 * spent[WAVEFORM]);
  expect_same_report(reports[STAIRCASE], reports[WAVEFORM]);
  return reports[WAVEFORM];
}

// The ring's current falls by 1/8 A in each tick.
static void test_disturbances_that_pile_up_stay_quick(const plasma_Machine *machine) {
  static plasma_Disturbance drops[2][RAMP_TICKS];
  for (int n = 0; n < RAMP_TICKS; n++) {
    drops[WAVEFORM][n] = (plasma_Disturbance){.first_tick = n, .ticks = 1, .extra_current = -0.125 * (n + 1)};
    drops[STAIRCASE][n] = (plasma_Disturbance){.first_tick = n, .ticks = INT64_MAX, .extra_current = -0.125};
  }
  plasma_Scenario forms[] = {standard_scenario(), standard_scenario()};
  for (int i = 0; i < 2; i++) forms[i].disturbances = (plasma_DisturbanceList){.data = drops[i], .size = RAMP_TICKS};
  plasma_Report report = run_ramp(machine, forms);
  plasma_drop_Report(&report);
}

// A supply's dip deepens in each tick.
static void test_sags_that_pile_up_stay_quick(const plasma_Machine *machine) {
  static plasma_Sag dips[2][RAMP_TICKS];
  for (int n = 0; n < RAMP_TICKS; n++) {
    dips[WAVEFORM][n] = dips[STAIRCASE][n] = (plasma_Sag){UPPER_CONTROL, n, 1, 1 - (double)n / RAMP_TICKS};
    dips[STAIRCASE][n].ticks = INT64_MAX;
  }
  plasma_Scenario forms[] = {standard_scenario(), standard_scenario()};
  for (int i = 0; i < 2; i++) forms[i].sags = (plasma_SagList){.data = dips[i], .size = RAMP_TICKS};
  plasma_Report report = run_ramp(machine, forms);
  EXPECT(has_reached(report, UPPER_CONTROL, plasma_Limit_sag));
  plasma_drop_Report(&report);
}

typedef struct { Controller controller; int64_t last_tick; } Witness;

static void control_and_note(void *context, int64_t tick, plasma_F64Slice readings, plasma_MutableF64Slice volts) {
  Witness *witness = context;
  witness->last_tick = tick;
  control(&witness->controller, tick, readings, volts);
}

// The standard scenario, with equal lasting changes of the ring's current from tick 200 in place of the push.
static plasma_Scenario with_changes(int count, double amperes) {
  static plasma_Disturbance changes[100];
  for (int i = 0; i < count; i++) changes[i] = (plasma_Disturbance){200 + i, INT64_MAX, 0, amperes};
  plasma_Scenario scenario = standard_scenario();
  scenario.disturbances = (plasma_DisturbanceList){.data = changes, .size = count};
  return scenario;
}

static void expect_quench(const plasma_Machine *machine, plasma_Scenario scenario, int64_t tick) {
  Witness witness = {0};
  plasma_Problem problem = failure_of(machine, scenario, control_and_note, &witness);
  EXPECT_PROBLEM(problem, ring_current_gone, tick);
  EXPECT(witness.last_tick == tick - 1);

  char expected[100];
  sprintf(expected, "the disturbances in tick %d leave the ring with no current, or reverse it", (int)tick);
  expect_explanation(problem, expected);
}

// When the ring touches the wall under the demo's controller, or INFINITY if it's held.
static double seconds_held(const plasma_Machine *machine, plasma_Scenario scenario) {
  plasma_Report report = run(machine, scenario, control, &(Controller){0});
  double seconds = report.contact.is_some ? last_sample(report).time : INFINITY;
  plasma_drop_Report(&report);
  return seconds;
}

static void test_a_run_fails_in_the_tick_that_takes_all_of_the_current(const plasma_Machine *machine) {
  const double drops[] = {-300000, -300001, -400000};
  for (size_t i = 0; i < COUNT(drops); i++) {
    plasma_Scenario scenario = with_changes(1, drops[i]);
    expect_quench(machine, scenario, 200);
    scenario.ticks = 200;
    EXPECT(seconds_held(machine, scenario) == INFINITY);
  }
  expect_quench(machine, with_changes(10, -30000), 209);
}

static void test_a_ring_that_keeps_some_current_is_reported(const plasma_Machine *machine) {
  double seconds = seconds_held(machine, with_changes(1, -299999));
  EXPECT(20e-3 <= seconds && seconds <= 21e-3);
  EXPECT(seconds_held(machine, with_changes(1, -100000)) == INFINITY);
  EXPECT(seconds_held(machine, with_changes(100, -3000)) < 299 * TICK_SECONDS);

  plasma_Scenario canceling = with_changes(20, -300000);
  for (int i = 10; i < 20; i++) canceling.disturbances.data[i] = (plasma_Disturbance){190 + i, INT64_MAX, 0, 300000};
  EXPECT(seconds_held(machine, canceling) == INFINITY);

  Tokamak tokamak = standard_tokamak();
  plasma_Design design = design_of(&tokamak);
  design.ring.current = 0;
  plasma_Machine idle = build(design);
  EXPECT(seconds_held(&idle, with_changes(0, 0)) == INFINITY);
  plasma_drop_Machine(&idle);
}

int main(void) {
  plasma_Machine machine = standard_machine();
  test_bad_input_is_explained(&machine);
  test_an_endless_run_stops_at_a_heap_limit(&machine);
  test_threads_share_a_machine(&machine);
  test_a_long_run(&machine);
  test_disturbances_that_pile_up_stay_quick(&machine);
  test_sags_that_pile_up_stay_quick(&machine);
  test_a_run_fails_in_the_tick_that_takes_all_of_the_current(&machine);
  test_a_ring_that_keeps_some_current_is_reported(&machine);
  plasma_drop_Machine(&machine);
}
