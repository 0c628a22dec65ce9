// A small tokamak and a controller for it, which the demo and the tests share.
#ifndef TOKAMAK_H
#define TOKAMAK_H
#include <math.h>
#include "plasma.h"

enum { UPPER_SHAPING, LOWER_SHAPING, UPPER_CONTROL, LOWER_CONTROL, COIL_COUNT };
enum { HEIGHT_SENSOR, CURRENT_SENSOR, SENSOR_COUNT };
enum { SEGMENT_COUNT = 48 };

typedef struct {
  plasma_Coil coils[COIL_COUNT];
  plasma_WallSegment wall[SEGMENT_COUNT];
  plasma_Sensor sensors[SENSOR_COUNT];
} Tokamak;

// A steel vessel, 10 mm thick, whose cross-section is an ellipse.
static inline void fill_wall(plasma_WallSegment *wall, int count) {
  for (int i = 0; i < count; i++) {
    double from = 2 * M_PI * (i - 0.5) / count, to = 2 * M_PI * (i + 0.5) / count;
    wall[i] = (plasma_WallSegment){
      .from = {.r = 1 + 0.35 * cos(from), .z = 0.7 * sin(from)},
      .to = {.r = 1 + 0.35 * cos(to), .z = 0.7 * sin(to)},
      .thickness = 0.01,
      .resistivity = 7e-7,
    };
  }
}

static inline Tokamak standard_tokamak(void) {
  // Superconductors above and below the ring, whose pull makes it unstable.
  plasma_Coil shaping = {
    .center = {.r = 1, .z = 1}, .width = 0.15, .height = 0.15, .turns = 50, .resistance = 0,
    .start_current = 3000,
    .supply = {.min_voltage = -10, .max_voltage = 10, .slew_rate = INFINITY},
    .thermal = {.heat_capacity = 1e5, .cooling = 0, .coolant_temperature = -269, .trip_temperature = INFINITY},
  };
  plasma_Coil control = {
    .center = {.r = 1.4, .z = 0.5}, .width = 0.04, .height = 0.04, .turns = 4, .resistance = 0.02,
    .start_current = 0,
    .supply = {.min_voltage = -100, .max_voltage = 100, .slew_rate = 1e6},
    .thermal = {.heat_capacity = 5e3, .cooling = 10, .coolant_temperature = 20, .trip_temperature = 90},
  };

  Tokamak tokamak = {
    .coils = {shaping, shaping, control, control},
    .sensors = {
      {.measures = {.kind = plasma_Quantity_height}, .noise = 1e-4},
      {.measures = {.kind = plasma_Quantity_coil_current, .coil_current = UPPER_CONTROL}, .noise = 1},
    },
  };
  tokamak.coils[LOWER_SHAPING].center.z *= -1;
  tokamak.coils[LOWER_CONTROL].center.z *= -1;
  fill_wall(tokamak.wall, SEGMENT_COUNT);
  return tokamak;
}

// The design points into `tokamak`. A list of your own has a capacity of 0.
static inline plasma_Design design_of(Tokamak *tokamak) {
  return (plasma_Design){
    .ring = {.center = {.r = 1, .z = 0}, .half_width = 0.22, .half_height = 0.4, .current = 3e5},
    .coils = {.data = tokamak->coils, .size = COIL_COUNT},
    .wall = {.data = tokamak->wall, .size = SEGMENT_COUNT},
    .sensors = {.data = tokamak->sensors, .size = SENSOR_COUNT},
  };
}

#define TICK_SECONDS 1e-4

// 0.2 s, with an upward push of 2 kN from 20 ms to 70 ms.
static inline plasma_Scenario standard_scenario(void) {
  static plasma_Disturbance push = {.first_tick = 200, .ticks = 500, .force = 2e3, .extra_current = 0};
  return (plasma_Scenario){
    .tick_seconds = TICK_SECONDS, .ticks = 2000, .steps_per_tick = 2, .delay_ticks = 3, .seed = 1,
    .disturbances = {.data = &push, .size = 1},
  };
}

// The demo's three ways to lose the ring: 4 ms of delay, 15 V supplies, and coils that soon overheat.
static inline plasma_Scenario late_scenario(void) {
  plasma_Scenario scenario = standard_scenario();
  scenario.delay_ticks = 40;
  return scenario;
}

static inline Tokamak weak_tokamak(void) {
  Tokamak tokamak = standard_tokamak();
  for (int c = UPPER_CONTROL; c <= LOWER_CONTROL; c++) {
    tokamak.coils[c].supply = (plasma_Supply){.min_voltage = -15, .max_voltage = 15, .slew_rate = INFINITY};
  }
  return tokamak;
}

static inline Tokamak light_tokamak(void) {
  Tokamak tokamak = standard_tokamak();
  for (int c = UPPER_CONTROL; c <= LOWER_CONTROL; c++) tokamak.coils[c].thermal.heat_capacity = 10;
  return tokamak;
}

// A proportional-derivative controller, which drives the two control coils against each other.
typedef struct { double smoothed_height; } Controller;

static inline void control(void *context, int64_t tick, plasma_F64Slice readings, plasma_MutableF64Slice volts) {
  (void)tick;
  Controller *controller = context;
  double height = readings.data[HEIGHT_SENSOR];
  double change = 0.5 * (height - controller->smoothed_height);
  controller->smoothed_height += change;
  volts.data[LOWER_CONTROL] = 3000 * height + 6 * change / TICK_SECONDS;
  volts.data[UPPER_CONTROL] = -volts.data[LOWER_CONTROL];
}

// Puts the control coils in anti-series, on one supply with the range of both. The design points into `tokamak`.
static inline plasma_Design paired_design_of(Tokamak *tokamak) {
  static int64_t coils[] = {UPPER_CONTROL, LOWER_CONTROL};
  static plasma_CoilString pair = {.coils = {.data = coils, .size = 2}};
  tokamak->coils[LOWER_CONTROL].turns = -4;
  tokamak->coils[UPPER_CONTROL].supply = (plasma_Supply){.min_voltage = -200, .max_voltage = 200, .slew_rate = 2e6};
  plasma_Design design = design_of(tokamak);
  design.strings = (plasma_CoilStringList){.data = &pair, .size = 1};
  return design;
}

// A controller for that pair, which asks for its whole voltage at the lead's place.
typedef struct { bool has_started; double last_height; } PairController;

static inline void control_pair(void *context, int64_t tick, plasma_F64Slice readings, plasma_MutableF64Slice volts) {
  (void)tick;
  PairController *controller = context;
  double height = readings.data[HEIGHT_SENSOR];
  double change = controller->has_started ? height - controller->last_height : 0;
  *controller = (PairController){.has_started = true, .last_height = height};
  volts.data[UPPER_CONTROL] = -6000 * height - 60000 * change;
}

// The standard one, with no noise in its sensors.
static inline Tokamak exact_tokamak(void) {
  Tokamak tokamak = standard_tokamak();
  for (int i = 0; i < SENSOR_COUNT; i++) tokamak.sensors[i].noise = 0;
  return tokamak;
}

static inline plasma_F64OrNone amperes(double limit) { return (plasma_F64OrNone){.is_some = true, .value = limit}; }

#endif
