// Wall segments that overlap, are fine or are long, and limiters.
#include <time.h>
#include "helpers.h"

static void test_a_wall_that_is_given_again_in_halves_is_refused(void) {
  plasma_WallSegment wall[3 * SEGMENT_COUNT], *halves = wall + SEGMENT_COUNT;
  fill_wall(wall, SEGMENT_COUNT);
  for (int i = 0; i < SEGMENT_COUNT; i++) {
    plasma_Point middle = {(wall[i].from.r + wall[i].to.r) / 2, (wall[i].from.z + wall[i].to.z) / 2};
    halves[2 * i] = halves[2 * i + 1] = wall[i];
    halves[2 * i].to = halves[2 * i + 1].from = middle;
  }
  Tokamak tokamak;
  EXPECT_PROBLEM(refusal_of(with_wall(&tokamak, wall, 3 * SEGMENT_COUNT)), wall_segment_overlaps, 48);

  plasma_Report report = run_design(with_wall(&tokamak, halves, 2 * SEGMENT_COUNT), standard_scenario(), do_nothing, NULL);
  EXPECT(report.contact.is_some && fabs(last_sample(report).time - 36.6e-3) < 0.051e-3);
  plasma_drop_Report(&report);
}

static void test_segments_may_meet_cross_or_run_side_by_side(void) {
  const struct { plasma_Point from, to; double thickness; bool is_accepted; } cases[] = {
    {{0.5, 0.1}, {0.5, 0.3}, 0.01, false},
    {{0.5, 0.3}, {0.5, 0.1}, 0.01, false},
    {{0.50005, 0.1}, {0.50005, 0.3}, 0.01, false},
    {{0.502, 0.1}, {0.502, 0.3}, 0.01, true},
    {{0.5, 0.1}, {0.5, 0.3}, 0, true},
    {{0.5, 0.2}, {0.5, 0.4}, 0.01, true},
    {{0.45, 0.1}, {0.55, 0.1}, 0.01, true},
    {{0.5, 0.1}, {0.55, 0.1}, 0.01, true},
  };
  plasma_WallSegment wall[50];
  fill_wall(wall, SEGMENT_COUNT);
  wall[48] = (plasma_WallSegment){{0.5, 0}, {0.5, 0.2}, 0.01, 7e-7};
  for (size_t i = 0; i < COUNT(cases); i++) {
    wall[49] = (plasma_WallSegment){cases[i].from, cases[i].to, cases[i].thickness, 7e-7};
    Tokamak tokamak;
    plasma_Design design = with_wall(&tokamak, wall, 50);
    if (cases[i].is_accepted) expect_accepted(design);
    else EXPECT_PROBLEM(refusal_of(design), wall_segment_overlaps, 49);
  }
}

// The time that the ring takes to reach the wall from 1 mm up, with the wall cut into `count` pieces.
static double seconds_to_contact(int count) {
  Tokamak tokamak = standard_tokamak();
  plasma_Design design = design_of(&tokamak);
  design.ring.center.z = 1e-3;
  design.wall = (plasma_WallSegmentList){.data = calloc(count, sizeof(plasma_WallSegment)), .size = count};
  fill_wall(design.wall.data, count);

  plasma_Scenario idle = {.tick_seconds = 1e-5, .ticks = 100000, .steps_per_tick = 1, .delay_ticks = INT64_MAX};
  plasma_Report report = run_design(design, idle, do_nothing, NULL);
  EXPECT(report.contact.is_some && report.contact.value.segment == count / 4);
  double seconds = last_sample(report).time;
  plasma_drop_Report(&report);
  free(design.wall.data);
  return seconds;
}

static void test_a_finer_wall_gives_the_same_motion(void) {
  EXPECT(fabs(seconds_to_contact(48) / seconds_to_contact(1000) - 1) < 0.01);
}

static void expect_lost_to_the_top(const plasma_Machine *machine) {
  plasma_Report report = run(machine, standard_scenario(), do_nothing, NULL);
  EXPECT(report.contact.is_some && report.contact.value.segment == 2);
  EXPECT(28.5e-3 <= last_sample(report).time && last_sample(report).time <= 32e-3);
  plasma_drop_Report(&report);
}

static void test_a_box_may_be_given_as_its_four_sides(void) {
  Tokamak tokamak;
  plasma_WallSegment wall[5];
  fill_box(wall);
  plasma_Machine machine = build(with_wall(&tokamak, wall, 4));
  plasma_Report report = run(&machine, standard_scenario(), control, &(Controller){0});
  EXPECT(!report.contact.is_some && 32e-3 <= farthest_height(report, 0) && farthest_height(report, 0) <= 39e-3);
  expect_lost_to_the_top(&machine);
  plasma_drop_Report(&report);
  plasma_drop_Machine(&machine);

  wall[4] = wall[1];
  EXPECT_PROBLEM(refusal_of(with_wall(&tokamak, wall, 5)), wall_segment_overlaps, 4);
}

static void test_very_long_sides_are_quick_to_build(void) {
  Tokamak tokamak;
  plasma_WallSegment wall[4];
  fill_box(wall);
  wall[1].from.z = wall[3].to.z = -100;
  wall[1].to.z = wall[3].from.z = 100;
  clock_t start = clock();
  plasma_Machine machine = build(with_wall(&tokamak, wall, 4));
  EXPECT(clock() - start < 5 * CLOCKS_PER_SEC);
  expect_lost_to_the_top(&machine);
  plasma_drop_Machine(&machine);
}

static void test_very_close_limiters_do_not_hold_a_ring(void) {
  const struct { double limiter, start; } cases[] = {{0.40001, 1e-7}, {0.400001, 1e-8}};
  for (size_t i = 0; i < COUNT(cases); i++) {
    plasma_WallSegment wall[50];
    fill_wall(wall, SEGMENT_COUNT);
    fill_limiters(wall + SEGMENT_COUNT, cases[i].limiter);
    Tokamak tokamak;
    plasma_Design design = with_wall(&tokamak, wall, 50);
    design.ring.center.z = cases[i].start;
    plasma_Scenario scenario = standard_scenario();
    scenario.disturbances.size = 0;
    plasma_Report report = run_design(design, scenario, do_nothing, NULL);
    EXPECT(report.contact.is_some && report.contact.value.segment == 48);
    EXPECT(26e-3 <= last_sample(report).time && last_sample(report).time <= 27e-3);
    plasma_drop_Report(&report);
  }
}

static void test_limiters_do_not_change_how_long_segments_are_cut(void) {
  Tokamak tokamak;
  plasma_WallSegment wall[6];
  fill_box(wall);
  fill_limiters(wall + 4, 0.45);
  plasma_Report open = run_design(with_wall(&tokamak, wall, 4), standard_scenario(), do_nothing, NULL);
  plasma_Report limited = run_design(with_wall(&tokamak, wall, 6), standard_scenario(), do_nothing, NULL);
  EXPECT(limited.contact.is_some && limited.contact.value.segment == 4);
  EXPECT(fabs(last_sample(limited).time - 22.15e-3) < 1e-12 && limited.samples.size <= open.samples.size);
  for (size_t n = 0; n < limited.samples.size - 1; n++) {
    expect_same_sample(limited.samples.data[n], open.samples.data[n]);
  }
  plasma_drop_Report(&open);
  plasma_drop_Report(&limited);
}

int main(void) {
  test_a_wall_that_is_given_again_in_halves_is_refused();
  test_segments_may_meet_cross_or_run_side_by_side();
  test_a_finer_wall_gives_the_same_motion();
  test_a_box_may_be_given_as_its_four_sides();
  test_very_long_sides_are_quick_to_build();
  test_very_close_limiters_do_not_hold_a_ring();
  test_limiters_do_not_change_how_long_segments_are_cut();
}
