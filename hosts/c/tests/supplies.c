// A supply's range, slew rate and current limit, and trips.
#include "helpers.h"

static void ask_wildly(void *context, int64_t tick, plasma_F64Slice readings, plasma_MutableF64Slice volts) {
  (void)context, (void)readings;
  const double requests[] = {INFINITY, -INFINITY, NAN, -1e308, 1e308, 5e-324};
  for (size_t c = 0; c < volts.size; c++) volts.data[c] = requests[tick / 4 % 6];
}

static void test_supplies_and_trips_hold_against_any_request(void) {
  Tokamak tokamak = standard_tokamak();
  tokamak.coils[UPPER_CONTROL].thermal.heat_capacity = 0.1;
  plasma_Report report = run_design(design_of(&tokamak), standard_scenario(), ask_wildly, NULL);
  for (size_t n = 1; n < report.samples.size; n++) {
    for (int c = 0; c < COIL_COUNT; c++) {
      plasma_Supply supply = tokamak.coils[c].supply;
      plasma_CoilState before = coil_in(report, n - 1, c), now = coil_in(report, n, c);
      EXPECT(supply.min_voltage <= now.output.voltage && now.output.voltage <= supply.max_voltage);
      EXPECT(fabs(now.output.voltage - before.output.voltage) <= supply.slew_rate * TICK_SECONDS);
      if (before.is_tripped) EXPECT(now.is_tripped && now.output.voltage == 0);
    }
  }
  EXPECT(last_sample(report).coils.data[UPPER_CONTROL].is_tripped);
  EXPECT(!last_sample(report).coils.data[LOWER_CONTROL].is_tripped);
  plasma_drop_Report(&report);
}

static void raise_and_reverse(void *context, int64_t tick, plasma_F64Slice readings, plasma_MutableF64Slice volts) {
  (void)context, (void)readings;
  volts.data[UPPER_CONTROL] = tick < 10 ? 100 : -20;
}

static void test_a_current_limit_ramps_its_supply_to_zero(void) {
  Tokamak tokamak = standard_tokamak();
  tokamak.coils[UPPER_CONTROL].supply.slew_rate = 3e5;
  tokamak.coils[UPPER_CONTROL].supply.current_limit = amperes(500);
  plasma_Design design = design_of(&tokamak);
  design.ring.current = 0;
  plasma_Scenario scenario = standard_scenario();
  scenario.delay_ticks = scenario.disturbances.size = 0;
  plasma_Report report = run_design(design, scenario, raise_and_reverse, NULL);

  const double volts[] = {0, 30, 60, 90, 100, 100, 100, 70, 40, 10, 0, -20};
  for (size_t n = 1; n <= 11; n++) {
    plasma_Output output = coil_in(report, n, UPPER_CONTROL).output;
    EXPECT(fabs(output.voltage - volts[n]) < 1e-9);
    if (n <= 3) EXPECT(output.limit.is_some && output.limit.value == plasma_Limit_slew_rate);
    else if (7 <= n && n <= 10) EXPECT(output.limit.is_some && output.limit.value == plasma_Limit_current_limit);
    else EXPECT(!output.limit.is_some);
  }
  EXPECT(fabs(coil_in(report, 5, UPPER_CONTROL).current - 446) < 1);
  EXPECT(fabs(coil_in(report, 6, UPPER_CONTROL).current - 554) < 1);
  EXPECT(fabs(coil_in(report, 8, UPPER_CONTROL).current - 648) < 1);
  plasma_drop_Report(&report);
}

static void test_a_current_limit_has_to_be_above_zero(void) {
  const double limits[] = {0, -1, NAN};
  for (int i = 0; i < 3; i++) {
    Tokamak tokamak = standard_tokamak();
    tokamak.coils[UPPER_CONTROL].supply.current_limit = amperes(limits[i]);
    EXPECT_PROBLEM(refusal_of(design_of(&tokamak)), bad_supply, UPPER_CONTROL);
  }
}

static void ask_too_much_in_tick_200(void *context, int64_t tick, plasma_F64Slice readings,
                                     plasma_MutableF64Slice volts) {
  (void)context, (void)readings;
  if (tick == 200) volts.data[UPPER_CONTROL] = 500;
}

static void test_a_jump_to_the_wall_still_shows_what_the_supplies_switched_to(void) {
  Tokamak tokamak = standard_tokamak();
  plasma_Scenario scenario = standard_scenario();
  scenario.disturbances.data = &(plasma_Disturbance){.first_tick = 200, .ticks = 1, .force = 1e6};
  plasma_Report report = run_design(design_of(&tokamak), scenario, ask_too_much_in_tick_200, NULL);
  EXPECT(report.contact.is_some && report.contact.value.segment == 12 && report.samples.size == 202);
  EXPECT(fabs(last_sample(report).time - 20e-3) < 1e-12 && report.samples.data[200].time == last_sample(report).time);

  plasma_Output output = coil_in(report, 201, UPPER_CONTROL).output;
  EXPECT(output.request == 500 && output.voltage == 100);
  EXPECT(report.limits.size == 1 && is_listed(report.limits.data[0], plasma_Limit_max_voltage, 1, 201, 201));
  plasma_drop_Report(&report);
}

int main(void) {
  test_supplies_and_trips_hold_against_any_request();
  test_a_current_limit_ramps_its_supply_to_zero();
  test_a_current_limit_has_to_be_above_zero();
  test_a_jump_to_the_wall_still_shows_what_the_supplies_switched_to();
}
