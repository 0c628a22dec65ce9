# Reviews

## 2027-01-09, at aba28e3
**No bug found.** Everything was tried from C, on the demo's machine or variants of it.

### What was tried
- Sags, with strings, slew rates, current limits, trips and odd requests: 60,000 random runs against a separate model of the supplies. Every voltage, every named sag and each list of limits agreed, including its order and counts. Shares included -0 and 5e-324, and ticks the largest int64_t.
- The rule for steps: 4,400 random runs against up to 100 times the steps, 540 searches for the largest push or drop in the ring's current that's held, and 160,000 runs in which the ring loses up to 60% of its current. Of the 111,000 of those that were held, 8 times the steps lost 371. Each was at the edge, where changing the push or the gain by 6% or less ended the disagreement.
- 3,600 odd machines: double walls, close plates, cased coils, stacked coils, uneven segments, and superconductors among near-insulators. The only refusals were of walls that cut through the ring or didn't enclose it.
- Known answers: a probe against Biot and Savart, a coil against a string of its own pieces, a shuffled wall, and a machine moved 100 km up.
- A run inside a controller, an endless run that a contact ends, ticks down to 1e-12 s, 400 probes, 1,000 segments for a million ticks, 4,000 builds and runs for leaks, and the README's commands and example.

### For the owner to decide
None of these breaks a written rule, but each could mislead a user. The worst is first.

1. **A ring that loses all its current is reported as held.** With the demo's controller, and one lasting disturbance of -300,000 A from tick 200, it's held for 200 ms and moves 0.06 mm. With -299,999 A it's lost at 20.5 ms. A ring with no current feels no force, so someone who tries a full quench sees a success. README.md doesn't warn of this.
2. **Two outlines of one wall are accepted, and can turn a loss into a hold.** With 4 ms of delay, the demo's ring is lost at 62.1 ms. Add the same ellipse again as 40 segments, and it's held, moving 33 mm. README.md names this gap. Should such a wall be refused?
3. **Held only means that the ring hadn't touched yet.** With no controller, the standard scenario cut to 366 ticks is held, with the ring running away 0.4 mm from the wall. It touches 0.05 ms later. NOTES.md says that there's no warning of a close call.
4. **A dead supply with a slow slew rate keeps giving voltage.** At 10,000 V/s and a request of 80 V, the sag (2, 100, 50, 0) only gets down to 30 V, and takes 5 ms more to recover. A real collapse would be harsher than the sag. README.md says so, but the ticket calls a share of 0 "a dead supply".
5. **A current limit can be passed many times over.** With no current in the ring, a limit of 100 A and a request of 100 V, coil 2 reaches 220 A with ticks of 0.1 ms, and 1,144 A with ticks of 1 ms. README.md says that it overshoots, but not by how much.
6. **Probes close to a conductor read low.** One that's 2 to 10 mm inside the bore of the 150 mm shaping coil reads 13 to 15% under the true field, and is right from 20 mm on. No page warns of that for probes. One that's 5 mm inside the 48-segment wall reads a sudden change 19% under what 768 segments give, which only plasma.h warns of.
7. **A coil in a close conducting case responds too weakly.** A 150 mm coil, 3 mm from its case, gains 16% less current in its first microsecond than the same coil as a string of 64 pieces. That's within the README's 30%.

Two smaller things:
- A run with no current in the ring and idle supplies is 3 to 8 times as slow. A million ticks with 200 segments took 19 s, against 2.5 s for a held ring.
- A start current of 100 A through 0.07 ohms is refused on a 7 V supply, as `start_beyond_supply`, because the product rounds to just over 7.

## 2027-01-09, at feeac81
**Two bugs found.** Everything was tried from C, where the first review hadn't looked.

### Bugs
1. **A probe beside a central solenoid reads the field with the wrong sign.**
   - Input: the demo's machine, with a fifth coil like its shaping coils, but centered at (0.57, 0), 0.1 m wide and 2 m tall, with 400 turns and a start current of 10,000 A. An exact probe points upward at (0.66, 0), which is just inside the vessel and 40 mm clear of that coil. Look at sample 0.
   - Right answer: the solenoid changes the reading by **-0.226 T**, from 0.300 to 0.074 T, since its field comes back down outside it. A direct sum by Biot and Savart gives that, and so does the library if the same coil is given as 40 stacked slices.
   - The program: it changes the reading by **+0.057 T**, to 0.357 T, with no warning.
   - The solenoid's part has the wrong sign from 10 to 60 mm away, and at 29 of 31 heights along the wall. It jumps from +0.005 T at 60 mm to -0.234 T at 70 mm. For a slimmer solenoid with the same turns and current, at (0.16, 0) and 0.05 by 3 m, a probe 30 mm away reads +0.177 T where the field is -0.009 T.
   - Real machines have probes in just this place, and a controller gets these readings. README.md says that a coil is about nine loops, but only warns of a coil in a case. plasma.h only warns of probes near wall segments. This is the first review's gap 6, but far beyond its 15%.
2. **Very close limiters make an unstable ring stand still, and it's reported as held.** This is minor, since it takes a gap that few would set.
   - Input: the demo's machine, with two limiters from r = 0.9 to 1.1 at z = 0.40001 and -0.40001, which leaves 10 µm each way. The ring starts at z = 1e-7. Use the standard scenario with no push, and a controller that does nothing.
   - Right answer: lost at 26.3 ms. That's when the same ring passes 10 µm with no limiters, and a limiter carries no current. README.md says that one may be anywhere, and rule 5 in NOTES.md says that a ring that can't be held is never shown as held.
   - The program: it's held, at rest at 0.38 µm. It's still held after 2 s, and with 32 steps a tick. A gap of 1 µm is held too, while one of 0.1 mm is rightly lost.

### What else was tried
- Growth rates on 120 machines, against a model that shares no code or inductance with the library. They had oval, boxy and D-shaped vessels, and radii from 0.3 to 7 m. The library was within 3%, or up to 6% slow for a fat ring near the axis.
- Rules 13 and 15: 1,500 random runs against the build from before strings, and 1,500 against the one from before sags. The reports were the same to the bit.
- The rule for steps, on 1,644 machines that get quicker during the run, by a ramp of the shaping coils, a slow fall in the ring's current, or a move toward a thin wall. With 16 times the steps, the largest push that's held was within 5% in 90% of them. The five disagreements that I mapped were wide or growing swings, as README.md warns. In 240 searches at the longest delay that any gain holds, finer steps changed the range of gains by 3% at most.
- 14,000 machines with crossing segments, partly overlapping coils or nested solenoids. None was wrongly refused.
- Machines with no coils, sensors or conducting wall, with 400 coils, and with 600 segments that mix perfect conductors and insulators. Tiny and slender rings, flux loops on the wall, probes on the axis, and the noise of 400 seeds against each other.
- Callers with other rounding modes and floating-point traps, and the demo built as C99, static, with `-Ofast` and with sanitizers.

### For the owner to decide
1. **A coil can't be disconnected by giving it a high resistance.** With 1,000 ohms in the demo's coil 2, the standard scenario is refused as needing 12,697 steps. With a megohm it needs 12.7 million. README.md counts each coil's L/R, but also says that "a poor conductor adds no steps", which isn't so for a coil.
2. **A slim or thick solenoid's current rises too fast.** The one at (0.16, 0) above gains 8% too much, and one at (0.15, 0) that's 0.2 by 2 m gains 16% too much. That's against both the separate model and the same coil as a string of pieces. Two thin coils 5 mm apart in anti-series have up to 29% too little inductance. README.md only gives a figure for a coil in a case.
3. **An old caller that fills in its scenario field by field can now abort.** If it's from `malloc` and isn't zeroed, `sags` holds rubbish. Such a caller ran before sags, and after recompiling it aborted with "plasma: Memory". README.md says to leave the field zero, but the ticket says that a caller "only needs recompiling".
4. **A box-shaped vessel that's given as its four sides loses a ring that it would hold.** With the demo's coils and controller, and a steel box 0.7 by 1.4 m, it's lost at 24.1 ms. With each side cut in two or more, it's held. plasma.h says to keep segments short, and README.md's check for accuracy would show this, but nothing refuses it.
