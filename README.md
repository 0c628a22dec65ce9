# Holding the Plasma Level

A library for C that simulates a plasma ring drifting vertically among coils and conducting walls. You describe the machine, and your controller is called each tick with delayed, noisy sensor readings. You get back the motion, the coils' heating, and the limits that were reached before the ring was lost.

## Using it
Save this as level.c. Units are SI.

```c
#include <math.h>
#include <stdio.h>
#include "plasma.h"

// Gets the delayed readings, and asks for a voltage on each coil.
static void control(void *context, int64_t tick, plasma_F64Slice readings, plasma_MutableF64Slice volts) {
  (void)context, (void)tick;
  volts.data[2] = -3000 * readings.data[0];
}

static int complain(plasma_Problem problem) {
  plasma_Text why = plasma_explain(&problem);
  fprintf(stderr, "%.*s\n", (int)why.size, why.data);
  plasma_drop_Text(&why);
  return 1;
}

int main(void) {
  plasma_Supply supply = {.min_voltage = -100, .max_voltage = 100, .slew_rate = INFINITY};
  plasma_Thermal thermal = {.heat_capacity = 5e3, .cooling = 10, .coolant_temperature = 20, .trip_temperature = 90};
  plasma_Coil coils[] = {  // Two superconductors pull on the ring, and the third coil corrects it.
    {.center = {1, 1}, .width = 0.15, .height = 0.15, .turns = 50, .start_current = 1000, .supply = supply, .thermal = thermal},
    {.center = {1, -1}, .width = 0.15, .height = 0.15, .turns = 50, .start_current = 1000, .supply = supply, .thermal = thermal},
    {.center = {1.4, 0.5}, .width = 0.04, .height = 0.04, .turns = 4, .resistance = 0.02, .supply = supply, .thermal = thermal},
  };
  plasma_WallSegment wall[] = {
    {.from = {0.8, 0.6}, .to = {1.2, 0.6}, .thickness = 0.02, .resistivity = 7e-7},
    {.from = {0.8, -0.6}, .to = {1.2, -0.6}, .thickness = 0.02, .resistivity = 7e-7},
  };
  plasma_Sensor sensor = {.measures = {.kind = plasma_Quantity_height}, .noise = 1e-4};
  plasma_Design design = {
    .ring = {.center = {1, 0.005}, .half_width = 0.22, .half_height = 0.4, .current = 3e5},
    .coils = {.data = coils, .size = 3},
    .wall = {.data = wall, .size = 2},
    .sensors = {.data = &sensor, .size = 1},
  };

  plasma_MachineOrProblem machine = plasma_Machine_new(&design);
  if (machine.kind == plasma_MachineOrProblem_failed) return complain(machine.failed);

  plasma_Scenario scenario = {.tick_seconds = 1e-4, .ticks = 2000, .steps_per_tick = 1, .delay_ticks = 3, .seed = 1};
  plasma_ReportOrProblem report = plasma_run(&machine.ok, &scenario, control, NULL);
  plasma_drop_Machine(&machine.ok);
  if (report.kind == plasma_ReportOrProblem_failed) return complain(report.failed);

  plasma_Sample last = report.ok.samples.data[report.ok.samples.size - 1];
  printf("%s at %g s\n", report.ok.contact.is_some ? "Lost" : "Held", last.time);
  plasma_drop_Report(&report.ok);
}
```
```sh
stet release plasma.stet --lib c -o out
cc -O2 -iquote out level.c out/plasma_rt.c out/libplasma.a -pthread -lm -o out/level
out/level   # Held at 0.2 s
```

out/plasma.h describes the fields. Build a machine once, and run any number of scenarios on it, from several threads if you like. A report has:
- `samples`: the start and each tick after it, with the ring's height, the readings, and each coil's request, voltage, current, temperature, peak temperature and trip.
- `limits`: each limit that a coil reached (lowest or highest voltage, slew rate, current limit, sag, overheating, or a request of NaN), earliest first, with when it was first and last reached.
- `contact`: the wall segment that ended the run, if one did.
- `steps_per_tick`: how many steps each tick got. Asking for that many gives the same report again.

hosts/c/demo.c is a fuller caller, which builds in the same way. It holds a ring against a push, and then loses it to a long delay, weak supplies and an overheated coil, as hosts/c/demo.txt shows. Then a pair in anti-series holds it, and loses it to a current limit. With `--csv` it prints a run for plotting.

## Coils in series
A design may list strings. Each names two or more coils that are in series on one supply, and the first is its lead. Opposite turns make anti-series.

```
plasma_CoilString pair = {.coils = {.data = (int64_t[]){2, 3}, .size = 2}};
design.strings = (plasma_CoilStringList){.data = &pair, .size = 1};
```

- A string is one circuit, on its lead's supply, with all its coils' resistances and inductances, including those between them. The other coils' supplies are ignored, and may be blank.
- Ask for the whole string's voltage at the lead's place. What you write at the others has no effect, and at the next call they hold the string's request. It starts as the voltage that holds the start current through the whole string.
- In a sample, each of its coils shows the string's request, voltage, limit and current. A current sensor on any of them reads that current.
- Each coil heats by its own resistance, and is marked as tripped only if it overheats itself. Once any has, the supply ramps to 0 V for good, and the circuit stays closed.
- `limits` lists the supply's limits under the lead, and overheating under the coils that overheated.

The first string that has fewer than two coils, names one that doesn't exist or is already named, or has differing start currents is refused as `bad_string`. Coils that overlap are refused in a string too.

## Current limits
A supply may have a current limit, in amperes, which is the same in both directions:

```
supply.current_limit = (plasma_F64OrNone){.is_some = true, .value = 1000};
```

If the sample that a tick starts from has the true current at or beyond it, a request with that current's sign is taken as 0 V. The supply heads there as fast as its slew rate allows, and the tick shows `current_limit`. Any other request is treated as usual. This is no trip: it's judged afresh each tick, and your controller isn't told. The limit has to be above 0, and above the size of the start current.

**The current can pass the limit, and is never clipped.** It does so during a tick, while the supply ramps down, or by induction. Long ticks overshoot more, and more steps don't change that.

## Sags
A scenario may list sags, in which a supply has only part of its voltage. This one halves coil 2's for 500 ticks:

```
plasma_Sag dip = {.coil = 2, .first_tick = 200, .ticks = 500, .share = 0.5};
scenario.sags = (plasma_SagList){.data = &dip, .size = 1};
```

- In those ticks, a request is cut down to that share of the supply's lowest or highest voltage. A share of 0 is a dead supply, whose circuit stays closed.
- Naming any coil of a string sags the string's supply.
- Sags may be in any order, and may outlast the run. Where several cover one supply in a tick, the smallest share counts.
- A sag also acts before your controller's first call. Your controller isn't told of it, and samples still show what was requested.
- A tick shows the limit `sag` exactly when the supply would have given a different voltage had no sag covered that tick. Otherwise it shows what it would have anyway.

**The slew rate still holds.** A slow supply ramps down to its share, so a short sag may end before it gets there, and it ramps back up afterward. For a voltage that collapses at once, the supply's slew rate has to allow that in one tick.

The first sag whose coil doesn't exist, whose first tick or count is negative, or whose share isn't from 0 to 1 is refused as `bad_sag`, before your controller is called.

A caller that uses no strings, current limits or sags leaves those fields zero, as any initializer that omits them does. `-Wextra` warns of an initializer that omits them without naming its fields.

## The model
- Every part is a full circle around one axis. Each string, other coil and piece of wall is a circuit, which is coupled to all the others and to the ring. A coil's turns fill its rectangle evenly. Walls are thin sheets, and resistances don't change with temperature.
- The ring is a rigid ellipse that only moves vertically. The pull of the coils' start currents is what makes it unstable. Disturbances can push it or change its current, which is otherwise fixed.
- It has no inertia, so it's always where the forces on it balance. When a disturbance begins or ends, it jumps there at once. If the wall can't give it a balance, it's lost at once.
- Sensors measure its height, a coil's current, the flux through a loop or the field at a probe, each with its own Gaussian noise.

**A ring has to keep some of its current.** If a run reaches a tick whose disturbances, added up, leave the ring none or reverse it, the run fails as `ring_current_gone`, with no report. That problem and its explanation name the tick, and your controller isn't called from then on. To see what led up to it, run the scenario for just that many ticks. A design whose ring has no current is for trying the coils alone, and never fails in this way.

A segment may be any length. One that's shorter than its distance from the ring's center, as the run starts, carries one even current. A longer one is cut into pieces that are shorter than their distance from the ring's path. Contacts and problems still name your own segments. A limiter changes nothing until the ring touches it, however little room it leaves.

Give each piece of wall once. Two conducting segments lie along each other if both ends of the shorter are within a hundredth of the thinner one's thickness of the longer one's line, and they share over a hundredth of the shorter one's length. The first segment that lies along an earlier one is refused, as `wall_segment_overlaps`. Segments may meet, cross or run side by side, and a limiter may be anywhere. Two different outlines of one curve may escape this rule, since their corners aren't on each other's lines, and that wall then conducts twice as well.

## Steps and accuracy
`steps_per_tick` is the fewest steps that a tick gets. The library takes more if that's needed to make **a step at most a tenth of the machine's shortest time scale**. It works those out once, as the run starts:
- The ring's is the time in which a pushed ring, at the speed that follows its jump, would move as far again. That's the wall's L/R as the ring feels it, and less for a ring that's unstable. It's 2.1 ms on the demo's machine.
- Each coil's L/R, among the conductors around it. A string's replaces those of its coils.
- Each coil's heat capacity over its cooling.

A poor conductor adds no steps, because the quickest currents are left out if together they only cause a lag of under a hundredth of both the tick and the time scale. Those that fade within a nanosecond never count for the ring. A ring that jumps to the wall as the run starts is reported as lost at once.

If a tick needs over 10,000 steps and you asked for fewer than it needs, the run is refused as `too_few_steps`, before your controller is called. That problem and its explanation give the count, and asking for that many runs it.

**The rule can't settle a run at the very edge,** where a push or a gain that's a few percent larger or smaller would change the verdict. Such a ring may be shown as held though finer steps lose it, or the reverse. In 4,000 searches for the largest push or gain that's held, on variants of the demo's machine, 16 times the steps still held one that was 1% smaller in 98% of them. The edge is widest in these cases:
- The ring swings widely, with its supplies at their limits. Held and lost can then alternate over a wide range of gains, and with each count of steps.
- The machine gets much quicker than it started, as when the ring loses much of its current, or comes close to a wall.
- A near-insulator is close to the ring. It takes part in each jump, and the next step is too slow to undo that, which has moved the edge by 5%. Give it no thickness instead.

To see whether a result is accurate, ask for **twice the report's `steps_per_tick`**, cut each wall segment in two, and compare the heights and temperatures. Doubling your own request may change nothing, and nor may halving a long segment, so cut those to under a third of their distance from the ring. Halving a step usually quarters its error. Two runs that are both held don't settle a case at the very edge, so try a slightly harder one too.

The shapes are approximate too:
- A third of its shorter half axis from its surface, the ring's field is within 2% of its ellipse's. That's for rings from 20 times as tall as wide to 10 times as wide as tall, which reach at most 70% of the way to the axis. Small errors count for much more when the wall can only just slow the ring.
- From 1 mm outside a coil, its part of a probe's reading is within 2% of its field's strength there, and its part of a flux loop's is within 2% too. Any nearer, a probe may blur the field, since it reads the mean over as much as 0.2 mm.
- A probe within a quarter of a segment's or a piece's length of the wall only gets a rough idea of that wall's own field. Give shorter segments there.
- A coil's own inductance is within 2%, from 100 times as tall as wide to 100 times as wide as tall, even close to the axis. It has the same readings and current, to 2%, as a string of its pieces.
- Two coils' inductance with each other is within about 0.02%. That only matters for coils that all but cancel each other's flux, as when they lie almost on top of each other. If under 0.1% of it is left, their quickest response can be far out, and may need a great many steps.
- The wall is only cut for the ring's sake, so give a coil's close case in short segments. With 1 to 16 on each side of a 150 mm coil, 1 to 9 mm from it, its quickest response was within 4% of what 64 gave. A long coil needs more.
- Pieces grow longer once they're ten times as far from the ring's start as from its path, and the wall isn't cut beyond 1,000 times the ring's radius. A short segment is never cut, even if the ring later comes much nearer to it.

On one core, with 4 coils and 2 sensors:

| Wall segments | To build the machine | A million ticks of one step |
|-:|-:|-:|
| 48 | 0.02 s | 0.7 s |
| 200 | 0.1 s | 1.2 s |
| 1,000 | 3.4 s | 4.5 s |

A long segment counts as its pieces. A box like the demo's vessel has 24.

A disturbance that changes in every tick makes such a run take nearly twice as long. Those million samples take 340 MB. Running out of memory ends the process, unless the call is inside `plasma_TRY`, as one is in hosts/c/tests/load.c.

## What's proved
These hold for every run that returns a report, whatever your controller asks for and whatever the sags are. A string's supply is its lead's throughout.

**They're rules about the report.** The proofs don't say that its heights, currents, temperatures or readings are right, that the circuits get the voltages that it shows, or that a run returns a report at all.

Your controller:
- It's called once in each tick from the delay on. It's handed the tick's number, the readings from exactly that many ticks earlier, and the last tick's requests.
- What it leaves in the voltages is that tick's request, with the lead's for all of a string's coils. Until its first call, each supply is asked for the voltage that holds its start current.

Supplies:
- Each tick's voltage is within the supply's range, and differs from the last by no more than the slew rate allows, up to rounding.
- It's exactly what was requested, or else the sample names a limit that really decided it.
- In each tick, a supply has the smallest share of the sags that cover that tick and name any of its coils, or its whole range if none does. Its voltage is as near to the request as that share and the slew rate allow, except that a trip, the current limit or a request of NaN sends it toward 0 V.
- A voltage is only beyond a sag's share while it's ramping toward 0 at the full slew rate. A tick names the sag exactly when the whole range would have given another voltage.
- A tick names the current limit exactly when it starts at or beyond that limit, the request has the current's sign, and no trip has turned the supply off. The voltage then goes to 0 as fast as it may.
- A supply only pushes a current further past its limit while it's ramping toward 0 at the full slew rate. That's judged by the current that the tick starts with.
- In every sample, a string's coils show the same request, voltage, limit and current.

Trips:
- A coil trips in the first tick whose peak temperature is at or above its trip temperature, and never otherwise. No tick ends with a coil that hot and not tripped. That the peak is the highest of all the tick's steps is only tested.
- It stays tripped. From the next tick on, its voltage, or its whole string's, goes to 0 as fast as it may.

The wall:
- The ring is clear of the wall in every sample but the last. A contact is reported exactly when it isn't clear in the last, and nothing else ends a run early.
- A ring that's held was clear after every step and jump too, and no step is taken after a contact.
- Clear means between the nearest heights, above and below, at which the ring touches any segment. A contact names a segment that it touches there. Working out where it touches each segment is only tested.

The ring's current:
- If the design's ring has a current, no step or jump leaves it with none, or with the opposite sign.

The list of limits:
- `limits` has every limit that the supplies show and every coil that tripped, once each, and nothing else. A supply's limits are under its lead, and overheating is only under the coils that tripped.
- They're in order of when each first shows, with a tick's supply limits before its trips.

Steps:
- The report's `steps_per_tick` is at least what you asked for, and never over 10,000 unless you asked for it. That each tick really takes that many steps, and that they're enough, is only tested.

Four things are proved of failures:
- A run that's refused for too few steps hasn't called your controller, and names a count that's over both 10,000 and what you asked for.
- A run with a bad sag is refused before your controller is called, and a `bad_sag` names the first one. Telling which sags are bad is only tested.
- A run that fails as `ring_current_gone` names one of its ticks, and your controller has only had the calls for the ticks before that one. That it's the tick in which the current goes is only tested.
- No machine is built with two conducting segments that lie along each other, in either order. Telling whether two segments do is only tested.

The compiler also checks that building a machine and running it use no clock, file or other source of chance, apart from your controller.

The claims are in plasma.stet and src/. Those on your controller's calls are in proved.stet, which gives the real `run` a controller that notes each call.

## What's only tested
- The physics, and so that a ring that can't be held isn't shown as held. Inductances and resistances are set beside textbook values and finely divided shapes, including rings of any shape in the range above. Coils of any shape in theirs, and the sensors around them, are set beside Biot and Savart's law and beside strings of their pieces. Vessels of four long sides are set beside the same ones cut short. Motion, currents and readings are set beside a slow model that solves the circuit equations directly, and shares those inductances and resistances, and the wall's pieces. Nothing has been compared with a real machine.
- Whole runs under a controller, against that model with its own delay, supplies, sags, disturbances, heating and trips. They include rings that are lost in five ways, with separate coils and with a pair, rings that ride through a sag or are lost to it, strings of two to four coils in any order, a lopsided machine, and pushes within 4 N on each side of the largest that's held.
- Heating against exact solutions, and that halving the step quarters the error in the motion and the heat, even after a sudden disturbance.
- The rule for steps: that asking for one gives the motion, the heat and the end that a thousand give, that asking for a report's count repeats it, and that the count doesn't depend on the controller, the seed or the run's length.
- That a limiter leaves a run as it was until the ring touches it, from 0.25 µm away to 2^40 times as far as the demo's wall.
- That a run only fails for its ring's current if it reaches a tick that takes it all, and after any refusal.
- Noise, including that it's fresh in each sample, disturbances, and that a seed repeats a run.
- That the circuits get the reported voltages, and each sample's time and readings are of its own moment.
- That a string's L/R replaces its coils' in the rule for steps, that its current sensors read its current, and that its other coils' supplies and requests change nothing in a report.
- That a sag gives no warning in any earlier sample and adds no steps, and that a report is the same whatever the order of the sags, and whichever of a string's coils they name.
- Each limit's last sample and count, and that other ties are in the order of the coils.
- That sound input is accepted, and bad input is refused with a `Problem`.
- The calls from C, including several at once.

Each sample is checked at run time, and a run whose numbers overflow fails with `overflow`. Indexes, the sizes of lists and what a supply takes for granted are checked at run time too, so a bug there would stop the process.
