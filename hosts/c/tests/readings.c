// What the controller is shown: its delay and its noise.
#include "helpers.h"

typedef struct { Controller controller; int64_t calls; double seen[2000][SENSOR_COUNT]; } Recorder;

static void record(void *context, int64_t tick, plasma_F64Slice readings, plasma_MutableF64Slice volts) {
  Recorder *recorder = context;
  EXPECT(readings.size == SENSOR_COUNT && volts.size == COIL_COUNT && tick == 40 + recorder->calls);
  memcpy(recorder->seen[recorder->calls++], readings.data, sizeof recorder->seen[0]);
  control(&recorder->controller, tick, readings, volts);
}

static void test_readings_are_delayed_and_stop_at_contact(const plasma_Machine *machine) {
  static Recorder recorder;
  plasma_Report report = run(machine, late_scenario(), record, &recorder);
  EXPECT(report.contact.is_some && last_sample(report).height == report.contact.value.height);
  EXPECT(recorder.calls > 0 && recorder.calls == (int64_t)report.samples.size - 1 - 40);
  for (int64_t n = 0; n < recorder.calls; n++) {
    EXPECT(memcmp(recorder.seen[n], report.samples.data[n].readings.data, sizeof recorder.seen[n]) == 0);
  }
  plasma_drop_Report(&report);
}

static void test_noise_is_fresh_in_each_sample(const plasma_Machine *machine) {
  enum { SAMPLES = 10001 };
  plasma_Scenario scenario = standard_scenario();
  scenario.ticks = SAMPLES - 1;
  plasma_Report report = run(machine, scenario, control, &(Controller){0});
  EXPECT(report.samples.size == SAMPLES);

  static double errors[SAMPLES];
  double mean = 0, squares = 0, products = 0;
  for (int n = 0; n < SAMPLES; n++) {
    errors[n] = report.samples.data[n].readings.data[HEIGHT_SENSOR] - report.samples.data[n].height;
    mean += errors[n] / SAMPLES;
  }
  for (int n = 0; n < SAMPLES; n++) {
    squares += (errors[n] - mean) * (errors[n] - mean);
    if (n > 0) products += (errors[n] - mean) * (errors[n - 1] - mean);
  }
  EXPECT(fabs(sqrt(squares / SAMPLES) / 1e-4 - 1) <= 0.05 && fabs(products / squares) <= 0.05);
  plasma_drop_Report(&report);
}

int main(void) {
  plasma_Machine machine = standard_machine();
  test_readings_are_delayed_and_stop_at_contact(&machine);
  test_noise_is_fresh_in_each_sample(&machine);
  plasma_drop_Machine(&machine);
}
