// Long runs, long lists, a limit on memory, and several threads at once.
#include <pthread.h>
#include <time.h>
#include "helpers.h"

static void test_a_long_run(const plasma_Machine *machine) {
  plasma_Scenario scenario = standard_scenario();
  scenario.ticks = 500000;
  plasma_Report report = run(machine, scenario, control, &(Controller){0});
  EXPECT(!report.contact.is_some && report.samples.size == 500001 && fabs(last_sample(report).height) < 1e-3);
  plasma_drop_Report(&report);
}

static void test_an_endless_run_stops_at_a_heap_limit(const plasma_Machine *machine) {
  plasma_Scenario endless = standard_scenario();
  endless.ticks = INT64_MAX;
  Controller controller = {0};
  plasma_Heap heap = {.limit = 10 << 20};
  EXPECT(plasma_TRY(&heap, plasma_run(machine, &endless, control, &controller)) == plasma_OUT_OF_MEMORY);
}

enum { RAMP_TICKS = 200000 };

// A ramp has a disturbance or a sag for each tick. In a waveform each lasts one tick, and in a staircase they all last.
enum { WAVEFORM, STAIRCASE };

// Expects both forms to hold the ring alike, and the staircase to take under ten times as long. The caller frees the
// report.
static plasma_Report run_ramp(const plasma_Machine *machine, plasma_Scenario forms[2]) {
  plasma_Report reports[2];
  clock_t spent[2];
  for (int form = WAVEFORM; form <= STAIRCASE; form++) {
    forms[form].ticks = RAMP_TICKS;
    clock_t start = clock();
    reports[form] = run(machine, forms[form], control, &(Controller){0});
    spent[form] = clock() - start;
  }
  EXPECT(!reports[WAVEFORM].contact.is_some && spent[STAIRCASE] < 10 * spent[WAVEFORM]);
  expect_same_report(reports[STAIRCASE], reports[WAVEFORM]);
  return reports[WAVEFORM];
}

// The ring's current falls by 1/8 A in each tick.
static void test_disturbances_that_pile_up_stay_quick(const plasma_Machine *machine) {
  static plasma_Disturbance drops[2][RAMP_TICKS];
  for (int n = 0; n < RAMP_TICKS; n++) {
    drops[WAVEFORM][n] = (plasma_Disturbance){.first_tick = n, .ticks = 1, .extra_current = -0.125 * (n + 1)};
    drops[STAIRCASE][n] = (plasma_Disturbance){.first_tick = n, .ticks = INT64_MAX, .extra_current = -0.125};
  }
  plasma_Scenario forms[] = {standard_scenario(), standard_scenario()};
  for (int i = 0; i < 2; i++) forms[i].disturbances = (plasma_DisturbanceList){.data = drops[i], .size = RAMP_TICKS};
  plasma_Report report = run_ramp(machine, forms);
  plasma_drop_Report(&report);
}

// A supply's dip deepens in each tick.
static void test_sags_that_pile_up_stay_quick(const plasma_Machine *machine) {
  static plasma_Sag dips[2][RAMP_TICKS];
  for (int n = 0; n < RAMP_TICKS; n++) {
    dips[WAVEFORM][n] = dips[STAIRCASE][n] = (plasma_Sag){UPPER_CONTROL, n, 1, 1 - (double)n / RAMP_TICKS};
    dips[STAIRCASE][n].ticks = INT64_MAX;
  }
  plasma_Scenario forms[] = {standard_scenario(), standard_scenario()};
  for (int i = 0; i < 2; i++) forms[i].sags = (plasma_SagList){.data = dips[i], .size = RAMP_TICKS};
  plasma_Report report = run_ramp(machine, forms);
  EXPECT(has_reached(report, UPPER_CONTROL, plasma_Limit_sag));
  plasma_drop_Report(&report);
}

typedef struct { const plasma_Machine *machine; uint64_t seed; double last_height; } Job;

static void *do_job(void *context) {
  Job *job = context;
  plasma_Scenario scenario = standard_scenario();
  scenario.seed = job->seed;
  scenario.ticks = 20000;
  plasma_Report report = run(job->machine, scenario, control, &(Controller){0});
  job->last_height = last_sample(report).height;
  plasma_drop_Report(&report);
  return NULL;
}

static void test_threads_share_a_machine(const plasma_Machine *machine) {
  pthread_t threads[4];
  Job jobs[4];
  for (int i = 0; i < 4; i++) {
    jobs[i] = (Job){.machine = machine, .seed = (uint64_t)i};
    EXPECT(pthread_create(&threads[i], NULL, do_job, &jobs[i]) == 0);
  }
  for (int i = 0; i < 4; i++) EXPECT(pthread_join(threads[i], NULL) == 0);
  for (int i = 0; i < 4; i++) {
    Job alone = {.machine = machine, .seed = (uint64_t)i};
    do_job(&alone);
    EXPECT(alone.last_height == jobs[i].last_height && alone.last_height != jobs[(i + 1) % 4].last_height);
  }
}

int main(void) {
  plasma_Machine machine = standard_machine();
  test_a_long_run(&machine);
  test_an_endless_run_stops_at_a_heap_limit(&machine);
  test_disturbances_that_pile_up_stay_quick(&machine);
  test_sags_that_pile_up_stay_quick(&machine);
  test_threads_share_a_machine(&machine);
  plasma_drop_Machine(&machine);
}
