# Holding the Plasma Level

In a fusion experiment, a tall ring of plasma slides up or down unless magnets keep correcting it. This library lets a C program try out a controller for that job. You describe the ring, the coils, the wall and the sensors, and the library simulates them one tick at a time. In each tick it hands your controller delayed, noisy readings, and takes its requests for voltages. You get back the ring's motion, the coils' heating, and the limits that were reached before the ring was lost.

## Running it
This program builds a small machine, and holds its ring for 0.2 s. Save it as level.c in this folder, and run the commands below it. All units are SI.

```c
#include <math.h>
#include <stdio.h>
#include "plasma.h"

// Gets the delayed readings, and asks for a voltage on each coil.
static void control(void *context, int64_t tick, plasma_F64Slice readings, plasma_MutableF64Slice volts) {
  (void)context, (void)tick;
  volts.data[2] = -3000 * readings.data[0];
}

static int complain(plasma_Problem problem) {
  plasma_Text why = plasma_explain(&problem);
  fprintf(stderr, "%.*s\n", (int)why.size, why.data);
  plasma_drop_Text(&why);
  return 1;
}

int main(void) {
  plasma_Supply supply = {.min_voltage = -100, .max_voltage = 100, .slew_rate = INFINITY};
  plasma_Thermal thermal = {.heat_capacity = 5e3, .cooling = 10, .coolant_temperature = 20, .trip_temperature = 90};
  plasma_Coil coils[] = {  // Two superconductors pull on the ring, and the third coil corrects it.
    {.center = {1, 1}, .width = 0.15, .height = 0.15, .turns = 50, .start_current = 1000, .supply = supply, .thermal = thermal},
    {.center = {1, -1}, .width = 0.15, .height = 0.15, .turns = 50, .start_current = 1000, .supply = supply, .thermal = thermal},
    {.center = {1.4, 0.5}, .width = 0.04, .height = 0.04, .turns = 4, .resistance = 0.02, .supply = supply, .thermal = thermal},
  };
  plasma_WallSegment wall[] = {
    {.from = {0.8, 0.6}, .to = {1.2, 0.6}, .thickness = 0.02, .resistivity = 7e-7},
    {.from = {0.8, -0.6}, .to = {1.2, -0.6}, .thickness = 0.02, .resistivity = 7e-7},
  };
  plasma_Sensor sensor = {.measures = {.kind = plasma_Quantity_height}, .noise = 1e-4};
  plasma_Design design = {
    .ring = {.center = {1, 0.005}, .half_width = 0.22, .half_height = 0.4, .current = 3e5},
    .coils = {.data = coils, .size = 3},
    .wall = {.data = wall, .size = 2},
    .sensors = {.data = &sensor, .size = 1},
  };

  plasma_MachineOrProblem machine = plasma_Machine_new(&design);
  if (machine.kind == plasma_MachineOrProblem_failed) return complain(machine.failed);

  plasma_Scenario scenario = {.tick_seconds = 1e-4, .ticks = 2000, .steps_per_tick = 1, .delay_ticks = 3, .seed = 1};
  plasma_ReportOrProblem report = plasma_run(&machine.ok, &scenario, control, NULL);
  plasma_drop_Machine(&machine.ok);
  if (report.kind == plasma_ReportOrProblem_failed) return complain(report.failed);

  plasma_Sample last = report.ok.samples.data[report.ok.samples.size - 1];
  printf("%s at %g s\n", report.ok.contact.is_some ? "Lost" : "Held", last.time);
  plasma_drop_Report(&report.ok);
}
```
```sh
stet release plasma.stet --lib c -o out
cc -O2 -iquote out level.c out/plasma_rt.c out/libplasma.a -pthread -lm -o out/level
out/level   # Held at 0.2 s
```

**A design or a scenario that you fill in field by field has to be zeroed first,** and so does each of its parts. Start with `= {0}` or `calloc`, or the library will read rubbish in the fields that you skip, and may crash. An initializer like those above zeroes what it leaves out, which then means no strings, current limits or sags.

out/plasma.h describes every field. You can build a machine once, and run any number of scenarios on it, from several threads if you like. A report has four parts:
- `samples` has the start and the end of each tick. A sample gives the ring's height, the readings, and each coil's request, voltage, current, temperature and trip.
- `limits` lists what held each coil back, and when it first and last did so. That may be its lowest or highest voltage, its slew rate, its current limit, a sag, overheating or a request of NaN.
- `contact` names the wall segment that ended the run, if one did.
- `steps_per_tick` says how many steps each tick got.

hosts/c/demo.c is a fuller caller, which builds in the same way. It holds a ring against a push, and then loses it in four ways, as hosts/c/demo.txt shows. With `--csv` it prints a run for plotting.

## What's proved
These rules hold for every run that returns a report, whatever your controller asks for. The proofs don't say that the report's heights, currents, temperatures or readings are right, that the circuits get the voltages that it shows, or that a run returns a report at all.

A *string* is a set of coils in series, on the supply of its first coil, which is its *lead*. A *sag* is a time in which a supply has only a share of its range.

**Your controller**
- It's called once in each tick from the delay on. It's handed the tick's number, the readings from exactly that many ticks earlier, and the last tick's requests.
- What it leaves in the voltages is that same tick's request. All of a string's coils get the request at the lead's place.
- Until its first call, each supply is asked for the voltage that holds its start current, through the whole string if there is one.

**Supplies**
- Each tick's voltage is within the supply's range, and differs from the last by no more than the slew rate allows, up to rounding.
- It's exactly what was requested, or else the sample names a limit that really decided it.
- It's as near to the request as the slew rate and the supply's share of its range allow. That share is the smallest of the sags that cover the tick and name any of its coils, or else the whole range.
- A trip, a request of NaN or the current limit instead sends it toward 0 V as fast as the slew rate allows.
- A tick names the current limit exactly when it starts with the current at or beyond that limit, the request has the current's sign, and no trip has turned the supply off.
- A tick names a sag exactly when the whole range would have given another voltage.
- A voltage is only beyond a sag's share, or only pushes further a current that began the tick at or beyond its limit, while it's ramping toward 0 V at the full slew rate.
- In every sample, a string's coils show the same request, voltage, limit and current.

**Trips**
- A coil trips in the first tick whose peak temperature is at or above its trip temperature, and never otherwise. No tick ends with a coil that hot and not tripped.
- It stays tripped, and from the next tick on its supply is off, or its whole string's is.

**The ring**
- In every sample but the last, it's clear of the wall, which means between the nearest heights at which it touches any segment.
- A contact is reported exactly when it isn't clear in the last, and names a segment that it touches there. Nothing else ends a run early.
- A ring that's held was clear after every step and jump too, and no step is taken after a contact.
- If the design's ring has a current, no step or jump leaves it with none, or with the opposite sign.

**The report**
- `limits` has every limit that the supplies show and every coil that tripped, once each, and nothing else. A supply's limits are under its lead, and overheating is under the coils that tripped.
- They're in the order in which each first shows, with a tick's supply limits before its trips.
- `steps_per_tick` is at least what you asked for, and never over 10,000 unless you asked for it.

These four rules are proved of failures:
- A run that's refused as `too_few_steps` hasn't called your controller, and names a count that's over both 10,000 and what you asked for.
- A run with a bad sag is refused before your controller is called, and a `bad_sag` names the first one.
- A run that fails as `ring_current_gone` names one of its ticks, and your controller has only had the calls for the ticks before that one.
- No machine is built with two conducting segments that lie along each other, in either order.

The compiler also checks that building a machine and running it use no clock, file or other source of chance, apart from your controller.

## What's only tested
**The physics is only tested,** and so is the rule that a ring that can't be held isn't shown as held. Nothing has been compared with a real machine.
- Inductances, resistances and sensors are set beside textbook values, finely divided shapes, and Biot and Savart's law. Long wall segments are set beside the same ones cut short, and heating beside exact solutions.
- Whole runs are set beside a slow model that solves the circuit equations directly, with its own delay, supplies, sags, disturbances, heating and trips. It shares the library's inductances, resistances and pieces of wall.
- Runs that ask for one step are set beside runs that ask for a thousand.

These jobs lie just outside the proofs, and are only tested:
- The library works out where the ring touches each segment, whether two segments lie along each other, and which sags are bad.
- It finds a tick's peak temperature among all its steps, and the tick in which the ring's current goes.
- It takes as many steps as the report says, gives the circuits the reported voltages, and takes each sample's time and readings at that sample's own moment.
- It counts each limit's samples, notes the last of them, and breaks other ties among limits.

The tests also cover the noise, that a seed repeats a run, which input is accepted or refused, and the calls from C, including several at once. What the later sections add is only tested or measured.

Each sample is checked at run time, and a run whose numbers overflow fails with `overflow`. Indexes, the sizes of lists and what a supply takes for granted are checked at run time too, so a bug there would stop the process.

## The model
- Every part is a full circle around one axis. Each string, other coil and piece of wall is a circuit, which is coupled to all the others and to the ring. A coil's turns fill its rectangle evenly. Walls are thin sheets, and resistances don't change with temperature.
- The ring is a rigid ellipse that only moves vertically. The pull of the coils' start currents is what makes it unstable. Disturbances can push it or change its current, which is otherwise fixed.
- It has no inertia, so it's always where the forces on it balance. When a disturbance begins or ends, it jumps there at the start of that tick, in no time. If the wall can't give it a balance, it's lost at that moment.
- Sensors measure its height, a coil's current, the flux through a loop or the field at a probe. Each has its own Gaussian noise, which is fresh in every sample.
- Your controller isn't told what was really applied, or of a trip, a blocked request or a sag.

**A ring has to keep some of its current.** If a run reaches a tick whose disturbances, added up, leave the ring none or reverse it, the run fails as `ring_current_gone`, with no report. To see what led up to it, run the scenario for just as many ticks as the problem names. To try the coils alone, design a ring with no current, which never fails in this way.

### The wall
A segment may be any length. One that's shorter than its distance from the ring's center, as the run starts, carries one even current. A longer one is cut into pieces that are shorter than their distance from the ring's path. A segment with no thickness is a limiter. It changes nothing until the ring touches it, however little room it leaves.

Give each piece of wall once. Segments may meet, cross or run side by side, but a conducting one that lies along an earlier one is refused. Two different outlines of one curve may escape that rule, and that wall then conducts twice as well.

### Strings
This puts coils 2 and 3 in series, with coil 2 as their lead. Opposite turns would make that anti-series.

```
plasma_CoilString pair = {.coils = {.data = (int64_t[]){2, 3}, .size = 2}};
design.strings = (plasma_CoilStringList){.data = &pair, .size = 1};
```

A string has all its coils' resistances and inductances, including those between them, and its voltage is that of the whole. The other coils' supplies are ignored, and may be blank. Each coil heats by its own resistance, and is only marked as tripped if it overheats itself.

### Current limits
A supply may have a current limit, which is the same in both directions.

```
supply.current_limit = (plasma_F64OrNone){.is_some = true, .value = 1000};
```

**The current can pass the limit, and is never clipped.** That happens during a tick, while the supply ramps down, or by induction. Long ticks overshoot more, and more steps don't change that.

### Sags
This halves the range of coil 2's supply for 500 ticks. A share of 0 would be a dead supply.

```
plasma_Sag dip = {.coil = 2, .first_tick = 200, .ticks = 500, .share = 0.5};
scenario.sags = (plasma_SagList){.data = &dip, .size = 1};
```

Sags may be in any order, and may outlast the run. A slow supply ramps down to its share and back up afterward, so a short sag may end before it gets there. For a voltage that collapses at once, the slew rate has to allow that in one tick.

## Steps and accuracy
A scenario's `steps_per_tick` is the fewest steps that a tick gets. The library takes more if that's needed to make **a step at most a tenth of the machine's shortest time scale**. It works out three kinds, once, as the run starts:
- The ring's is the time in which a pushed ring, at the speed that follows its jump, would move as far again. That's the wall's L/R as the ring feels it, and less for a ring that's unstable. It's 2.1 ms on the demo's machine.
- Each coil has an L/R, among the conductors around it. A string's replaces those of its coils.
- Each coil has a cooling time, which is its heat capacity over its cooling.

If a tick needs over 10,000 steps and you asked for fewer than it needs, the run is refused as `too_few_steps`. Asking for the count that it names then runs it.

A poor conductor in the wall adds no steps. **But a coil of high resistance adds many steps, so leave a disconnected coil out of the design.** The demo's run takes 2 steps a tick, but it needs 128 with 10 ohms in coil 2, and 12,704 with 1,000 ohms.

**The rule can't settle a run at the very edge,** where a push or a gain that's a few percent larger or smaller would change the verdict. Such a ring may be shown as held though finer steps lose it, or the reverse. In 4,000 searches for the largest push or gain that's held, on variants of the demo's machine, 16 times the steps still held one that was 1% smaller in 98% of them. The edge is widest in these cases:
- The ring swings widely, with its supplies at their limits. Held and lost can then alternate over a wide range of gains, and with each count of steps.
- The machine gets much quicker than it started, as when the ring loses much of its current, or comes close to a wall.
- A nearly insulating piece of wall is close to the ring. It takes part in each jump, and the next step is too slow to undo that, which has moved the edge by 5%. Give it no thickness instead.

To see whether a result is accurate, ask for **twice the report's `steps_per_tick`**, cut each wall segment in two, and compare the heights and temperatures. Doubling your own request may change nothing, and nor may halving a long segment, so cut those to under a third of their distance from the ring. Halving a step usually quarters its error. Two runs that are both held don't settle a case at the very edge, so try a slightly harder one too.

The shapes are approximate too, within these limits:
- A third of its shorter half axis from its surface, the ring's field is within 2% of its ellipse's. That's for rings from 20 times as tall as wide to 10 times as wide as tall, which reach at most 70% of the way to the axis. Small errors count for much more when the wall can only just slow the ring.
- From 1 mm outside a coil, its part of a probe's reading is within 2% of its field's strength there, and its part of a flux loop's is within 2% too. Any nearer, a probe may blur the field, since it reads the mean over as much as 0.2 mm.
- A probe within a quarter of a segment's or a piece's length of the wall only gets a rough idea of that wall's own field. Give shorter segments there.
- A coil's own inductance is within 2%, from 100 times as tall as wide to 100 times as wide as tall, even close to the axis. It has the same readings and current, to 2%, as a string of its pieces.
- Two coils' inductance with each other is within about 0.02%. That only matters for coils that all but cancel each other's flux, as when they lie almost on top of each other. If under 0.1% of it is left, their quickest response can be far out, and may need a great many steps.
- The wall is only cut for the ring's sake, so give a coil's close case in short segments. With 1 to 16 on each side of a 150 mm coil, 1 to 9 mm from it, its quickest response was within 4% of what 64 gave. A long coil needs more.
- Pieces grow longer once they're ten times as far from the ring's start as from its path, and the wall isn't cut beyond 1,000 times the ring's radius. A short segment is never cut, even if the ring later comes much nearer to it.

## Time and memory
These times are for one core, with 4 coils and 2 sensors. A long segment counts as its pieces, and a box like the demo's vessel has 24.

| Wall segments | To build the machine | A million ticks of one step |
|-:|-:|-:|
| 48 | 0.02 s | 0.7 s |
| 200 | 0.1 s | 1.2 s |
| 1,000 | 3.4 s | 4.5 s |

A disturbance that changes in every tick makes such a run take nearly twice as long. Those million samples take 340 MB. Running out of memory ends the process, unless the call is inside `plasma_TRY`, as one is in hosts/c/tests/load.c.

## Working on the library
`stet prove --thorough` checks the proofs, and `stet test --thorough --scripts` runs all the tests, including the example above. NOTES.md has the rules that must always hold, and the finer ones that this page leaves out.

- plasma.stet has `run` and its claims, which use the terms in src/rules.stet. proved.stet has the claims on your controller's calls.
- src/machine.stet builds a machine, once src/refusals.stet has checked its design.
- src/simulation.stet runs a tick, src/plant.stet takes a step, and src/steps.stet chooses how many.
- The Stet tests are in the .tests files, and share src/runs.tests and src/small_machine.tests. hosts/c/tests/ has a C program for each subject.
