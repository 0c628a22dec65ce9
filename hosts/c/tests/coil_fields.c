// A coil's own field and inductance, whatever its shape.
#include "helpers.h"

// A coil like the shaping coils, with 400 turns.
static plasma_Coil solenoid(double r, double z, double width, double height, double amperes) {
  plasma_Coil coil = standard_tokamak().coils[UPPER_SHAPING];
  coil.center = (plasma_Point){r, z};
  coil.width = width, coil.height = height, coil.turns = 400, coil.start_current = amperes;
  return coil;
}

static plasma_Quantity probe(double r, double z, double angle) {
  return (plasma_Quantity){.kind = plasma_Quantity_field, .field = {{r, z}, angle}};
}

// What an exact sensor reads in sample 0 of the standard machine, with these coils and this current in the ring.
static double first_reading(plasma_Coil *coils, size_t count, double ring_current, plasma_Quantity measures) {
  Tokamak tokamak = standard_tokamak();
  plasma_Design design = design_of(&tokamak);
  design.ring.current = ring_current;
  design.coils = (plasma_CoilList){.data = coils, .size = count};
  design.sensors = (plasma_SensorList){.data = &(plasma_Sensor){.measures = measures}, .size = 1};
  plasma_Scenario scenario = standard_scenario();
  scenario.ticks = 0;
  plasma_Report report = run_design(design, scenario, do_nothing, NULL);
  double reading = report.samples.data[0].readings.data[0];
  plasma_drop_Report(&report);
  return reading;
}

static void test_a_solenoid_lowers_the_reading_of_a_probe_beside_it(void) {
  plasma_Coil coils[COIL_COUNT + 1] = {[COIL_COUNT] = solenoid(0.57, 0, 0.1, 2, 1e4)};
  memcpy(coils, standard_tokamak().coils, COIL_COUNT * sizeof coils[0]);
  plasma_Quantity upward = probe(0.66, 0, M_PI / 2);
  EXPECT(fabs(first_reading(coils, COIL_COUNT, 3e5, upward) - 0.300) <= 0.001);
  EXPECT(fabs(first_reading(coils, COIL_COUNT + 1, 3e5, upward) - 0.074) <= 0.005);
}

static void test_sensors_close_to_a_coil_read_its_true_field(void) {
  plasma_Coil central = solenoid(0.57, 0, 0.1, 2, 1e4);
  struct { plasma_Coil coil; plasma_Quantity measures; double reading; } cases[] = {
    {central, probe(0.625, 0, M_PI / 2), -0.234},
    {central, probe(0.66, 0.5, 0), 0.162},
    {central, probe(0.66, 0.5, M_PI / 2), -0.272},
    {central, probe(0.57, 1.02, 0), 1.175},
    {central, {.kind = plasma_Quantity_flux, .flux = {0.625, 0}}, 2.230},
    {solenoid(0.16, 0, 0.05, 3, 1e4), probe(0.215, 0, M_PI / 2), -0.00924},
    {standard_tokamak().coils[UPPER_SHAPING], probe(0.923, 1, M_PI / 2), 0.408},
  };
  for (size_t i = 0; i < COUNT(cases); i++) {
    EXPECT(fabs(first_reading(&cases[i].coil, 1, 0, cases[i].measures) / cases[i].reading - 1) <= 0.005);
  }
}

static void test_a_solenoid_has_its_true_inductance(void) {
  const struct { plasma_Coil coil; double amperes; } cases[] = {
    {solenoid(0.16, 0, 0.05, 3, 0), 2.156},
    {solenoid(0.15, 0, 0.2, 2, 0), 2.19},
  };
  for (size_t i = 0; i < COUNT(cases); i++) {
    Tokamak tokamak;
    plasma_WallSegment limiters[2];
    fill_limiters(limiters, 0.7);
    plasma_Design design = with_wall(&tokamak, limiters, 2);
    design.ring.current = 0, design.sensors.size = 0, design.coils.size = 1;
    tokamak.coils[0] = tokamak.coils[1] = cases[i].coil;
    plasma_Scenario scenario = {.tick_seconds = TICK_SECONDS, .ticks = 10, .steps_per_tick = 2};
    plasma_Report report = run_design(design, scenario, ask_for_ten_volts, NULL);
    EXPECT(fabs(coil_in(report, 10, 0).current / cases[i].amperes - 1) <= 0.005);
    plasma_drop_Report(&report);

    design.coils.size = 2;
    EXPECT_PROBLEM(refusal_of(design), coil_overlaps, 1);
  }
}

int main(void) {
  test_a_solenoid_lowers_the_reading_of_a_probe_beside_it();
  test_sensors_close_to_a_coil_read_its_true_field();
  test_a_solenoid_has_its_true_inductance();
}
