// Coils in series on one supply.
#include "helpers.h"

#define STRING(...) {.coils = {.data = (int64_t[]){__VA_ARGS__}, .size = sizeof((int64_t[]){__VA_ARGS__}) / 8}}

static void control_apart(void *context, int64_t tick, plasma_F64Slice readings, plasma_MutableF64Slice volts) {
  control_pair(context, tick, readings, volts);
  volts.data[UPPER_CONTROL] /= 2;
  volts.data[LOWER_CONTROL] = -volts.data[UPPER_CONTROL];
}

static void control_pair_carelessly(void *context, int64_t tick, plasma_F64Slice readings,
                                    plasma_MutableF64Slice volts) {
  control_pair(context, tick, readings, volts);
  volts.data[LOWER_CONTROL] = NAN;
}

static plasma_Report run_apart(Tokamak tokamak, plasma_Scenario scenario) {
  return run_design(design_of(&tokamak), scenario, control_apart, &(PairController){0});
}

// The standard scenario with another upset for the same ticks. It points to `upset`.
static plasma_Scenario upset_by(plasma_Disturbance *upset) {
  plasma_Scenario scenario = standard_scenario();
  upset->first_tick = scenario.disturbances.data[0].first_tick;
  upset->ticks = scenario.disturbances.data[0].ticks;
  scenario.disturbances.data = upset;
  return scenario;
}

static double largest_current(plasma_Report report, int coil) {
  double largest = 0;
  for (size_t n = 0; n < report.samples.size; n++) largest = fmax(largest, fabs(coil_in(report, n, coil).current));
  return largest;
}

static void test_a_pair_holds_the_ring_as_one_circuit(void) {
  Tokamak tokamak = exact_tokamak();
  plasma_Design design = paired_design_of(&tokamak);
  plasma_Report report = run_pair(design, standard_scenario());
  double farthest = farthest_height(report, 0);
  for (size_t n = 0; n < report.samples.size; n++) {
    EXPECT(show_one_circuit(coil_in(report, n, UPPER_CONTROL), coil_in(report, n, LOWER_CONTROL)));
  }
  EXPECT(!report.contact.is_some && 19e-3 <= farthest && farthest <= 21e-3);
  EXPECT(fabs(largest_current(report, UPPER_CONTROL) / 1810 - 1) <= 0.02 && report.limits.size > 0);
  for (size_t i = 0; i < report.limits.size; i++) EXPECT(report.limits.data[i].coil == UPPER_CONTROL);

  expect_same_report(run_design(design, standard_scenario(), control_pair_carelessly, &(PairController){0}), report);
  tokamak.coils[LOWER_CONTROL].supply = (plasma_Supply){0};
  expect_same_report(run_pair(design, standard_scenario()), report);
  tokamak.coils[UPPER_CONTROL].supply.current_limit = amperes(2000);
  expect_same_report(run_pair(design, standard_scenario()), report);
  plasma_drop_Report(&report);
}

static void test_a_drop_in_the_ring_induces_nothing_in_a_pair(void) {
  Tokamak tokamak = exact_tokamak();
  plasma_Scenario scenario = upset_by(&(plasma_Disturbance){.extra_current = -3e4});
  plasma_Report apart = run_apart(tokamak, scenario), pair = run_pair(paired_design_of(&tokamak), scenario);
  for (int c = UPPER_CONTROL; c <= LOWER_CONTROL; c++) {
    EXPECT(fabs(largest_current(apart, c) - 330) < 5 && largest_current(pair, c) < 1);
  }
  plasma_drop_Report(&apart);
  plasma_drop_Report(&pair);
}

static void test_one_hot_coil_turns_a_pair_off(void) {
  Tokamak tokamak = exact_tokamak();
  tokamak.coils[LOWER_CONTROL].thermal.heat_capacity = 1;
  plasma_Scenario scenario = upset_by(&(plasma_Disturbance){.force = 1e3});
  plasma_Report apart = run_apart(tokamak, scenario), pair = run_pair(paired_design_of(&tokamak), scenario);
  expect_reached(apart, LOWER_CONTROL, plasma_Limit_overheating, 26e-3, 29e-3);
  size_t trip = expect_reached(pair, LOWER_CONTROL, plasma_Limit_overheating, 26e-3, 29e-3);
  EXPECT(!apart.contact.is_some && !has_reached(pair, UPPER_CONTROL, plasma_Limit_overheating));
  EXPECT(pair.contact.is_some && 52e-3 <= last_sample(pair).time && last_sample(pair).time <= 60e-3);
  for (size_t n = 0; n < pair.samples.size; n++) {
    plasma_CoilState lead = coil_in(pair, n, UPPER_CONTROL);
    EXPECT(lead.peak_temperature < 21 && !lead.is_tripped && show_one_circuit(lead, coil_in(pair, n, LOWER_CONTROL)));
    if (n > trip) EXPECT(lead.output.voltage == 0);
  }
  plasma_drop_Report(&apart);
  plasma_drop_Report(&pair);
}

static void test_a_pair_loses_the_ring_to_a_low_current_limit(void) {
  for (int sign = -1; sign <= 1; sign += 2) {
    Tokamak tokamak = exact_tokamak();
    plasma_Design design = paired_design_of(&tokamak);
    plasma_Scenario scenario = upset_by(&(plasma_Disturbance){.force = sign * 2e3});
    tokamak.coils[UPPER_CONTROL].supply.current_limit = amperes(1000);
    plasma_Report lost = run_pair(design, scenario);
    EXPECT(lost.contact.is_some && 41e-3 <= last_sample(lost).time && last_sample(lost).time <= 47e-3);
    expect_reached(lost, UPPER_CONTROL, plasma_Limit_current_limit, 21e-3, 23e-3);

    tokamak.coils[UPPER_CONTROL].supply.current_limit = amperes(1600);
    plasma_Report held = run_pair(design, scenario);
    EXPECT(!held.contact.is_some && has_reached(held, UPPER_CONTROL, plasma_Limit_current_limit));
    plasma_drop_Report(&lost);
    plasma_drop_Report(&held);
  }
}

static void test_a_string_starts_steady_and_each_coil_has_its_own_heat(void) {
  Tokamak tokamak = exact_tokamak();
  for (int c = UPPER_CONTROL; c <= LOWER_CONTROL; c++) {
    tokamak.coils[c].start_current = 100;
    tokamak.coils[c].thermal.cooling = 0;
  }
  plasma_Coil *lead = &tokamak.coils[LOWER_CONTROL];
  lead->resistance = 0.06;
  plasma_Design design = design_of(&tokamak);
  design.ring.current = 0;
  design.strings = (plasma_CoilStringList){.data = (plasma_CoilString[]){STRING(3, 2)}, .size = 1};
  plasma_Report report = run_design(design, upset_by(&(plasma_Disturbance){0}), do_nothing, NULL);
  for (size_t n = 0; n <= 2000; n++) {
    for (int c = UPPER_CONTROL; c <= LOWER_CONTROL; c++) {
      EXPECT(fabs(coil_in(report, n, c).output.voltage - 8) < 1e-12 && fabs(coil_in(report, n, c).current - 100) < 1e-6);
    }
  }
  EXPECT(fabs(coil_in(report, 2000, UPPER_CONTROL).temperature - 20.008) < 1e-9);
  EXPECT(fabs(coil_in(report, 2000, LOWER_CONTROL).temperature - 20.024) < 1e-9);
  plasma_drop_Report(&report);

  plasma_Supply too_weak[] = {lead->supply, lead->supply};
  too_weak[0].max_voltage = 7;
  too_weak[1].current_limit = amperes(100);
  for (int i = 0; i < 2; i++) {
    lead->supply = too_weak[i];
    EXPECT_PROBLEM(refusal_of(design), start_beyond_supply, LOWER_CONTROL);
  }
}

static void test_a_string_has_the_inductance_between_its_coils(void) {
  for (int turns = -4; turns <= 4; turns += 8) {
    Tokamak tokamak = exact_tokamak();
    plasma_Coil *coils = &tokamak.coils[UPPER_CONTROL];
    coils[0].center.z = 0.1, coils[1].center.z = -0.1, coils[1].turns = turns;
    plasma_WallSegment limiters[2];
    fill_limiters(limiters, 0.7);
    plasma_Design design = {
      .ring = design_of(&tokamak).ring,
      .coils = {.data = coils, .size = 2},
      .wall = {.data = limiters, .size = 2},
      .strings = {.data = (plasma_CoilString[]){STRING(0, 1)}, .size = 1},
    };
    design.ring.current = 0;
    plasma_Scenario scenario = {.tick_seconds = TICK_SECONDS, .ticks = 20, .steps_per_tick = 2};
    plasma_Report report = run_design(design, scenario, ask_for_ten_volts, NULL);
    EXPECT(fabs(coil_in(report, 20, 1).current / (turns > 0 ? 49.2 : 111.7) - 1) <= 0.01);
    plasma_drop_Report(&report);
  }
}

static void test_the_first_bad_string_is_named(void) {
  struct { plasma_CoilString strings[2]; size_t count; int named; } cases[] = {
    {{STRING(2)}, 1, 0},
    {{STRING(2, 2)}, 1, 0},
    {{STRING(2, 4)}, 1, 0},
    {{STRING(2, -1)}, 1, 0},
    {{STRING(0, 2)}, 1, 0},
    {{STRING(2, 3), STRING(3, 2)}, 2, 1},
  };
  Tokamak tokamak = exact_tokamak();
  plasma_Design design = design_of(&tokamak);
  for (size_t i = 0; i < COUNT(cases); i++) {
    design.strings = (plasma_CoilStringList){.data = cases[i].strings, .size = cases[i].count};
    EXPECT_PROBLEM(refusal_of(design), bad_string, cases[i].named);
  }

  design.strings = (plasma_CoilStringList){.data = (plasma_CoilString[]){STRING(0, 1), STRING(2, 3)}, .size = 2};
  expect_accepted(design);
}

static void test_a_coil_that_follows_a_lead_needs_sound_thermal_numbers_too(void) {
  Tokamak tokamak = standard_tokamak();
  plasma_Design design = paired_design_of(&tokamak);
  plasma_Thermal *thermal = &tokamak.coils[LOWER_CONTROL].thermal, sound = *thermal;
  thermal->heat_capacity = 0;
  EXPECT_PROBLEM(refusal_of(design), bad_thermal, LOWER_CONTROL);

  *thermal = sound;
  thermal->trip_temperature = thermal->coolant_temperature;
  EXPECT_PROBLEM(refusal_of(design), bad_thermal, LOWER_CONTROL);
}

int main(void) {
  test_a_pair_holds_the_ring_as_one_circuit();
  test_a_drop_in_the_ring_induces_nothing_in_a_pair();
  test_one_hot_coil_turns_a_pair_off();
  test_a_pair_loses_the_ring_to_a_low_current_limit();
  test_a_string_starts_steady_and_each_coil_has_its_own_heat();
  test_a_string_has_the_inductance_between_its_coils();
  test_the_first_bad_string_is_named();
  test_a_coil_that_follows_a_lead_needs_sound_thermal_numbers_too();
}
