# Reviews

## 2027-01-09, at aba28e3
**No bug found.** Everything was tried from C, on the demo's machine or variants of it.

### What was tried
- Sags, with strings, slew rates, current limits, trips and odd requests: 60,000 random runs against a separate model of the supplies. Every voltage, every named sag and each list of limits agreed, including its order and counts. Shares included -0 and 5e-324, and ticks the largest int64_t.
- The rule for steps: 4,400 random runs against up to 100 times the steps, 540 searches for the largest push or drop in the ring's current that's held, and 160,000 runs in which the ring loses up to 60% of its current. Of the 111,000 of those that were held, 8 times the steps lost 371. Each was at the edge, where changing the push or the gain by 6% or less ended the disagreement.
- 3,600 odd machines: double walls, close plates, cased coils, stacked coils, uneven segments, and superconductors among near-insulators. The only refusals were of walls that cut through the ring or didn't enclose it.
- Known answers: a probe against Biot and Savart, a coil against a string of its own pieces, a shuffled wall, and a machine moved 100 km up.
- A run inside a controller, an endless run that a contact ends, ticks down to 1e-12 s, 400 probes, 1,000 segments for a million ticks, 4,000 builds and runs for leaks, and the README's commands and example.

### For the owner to decide
None of these breaks a written rule, but each could mislead a user. The worst is first.

1. **A ring that loses all its current is reported as held.** With the demo's controller, and one lasting disturbance of -300,000 A from tick 200, it's held for 200 ms and moves 0.06 mm. With -299,999 A it's lost at 20.5 ms. A ring with no current feels no force, so someone who tries a full quench sees a success. README.md doesn't warn of this.
2. **Two outlines of one wall are accepted, and can turn a loss into a hold.** With 4 ms of delay, the demo's ring is lost at 62.1 ms. Add the same ellipse again as 40 segments, and it's held, moving 33 mm. README.md names this gap. Should such a wall be refused?
3. **Held only means that the ring hadn't touched yet.** With no controller, the standard scenario cut to 366 ticks is held, with the ring running away 0.4 mm from the wall. It touches 0.05 ms later. NOTES.md says that there's no warning of a close call.
4. **A dead supply with a slow slew rate keeps giving voltage.** At 10,000 V/s and a request of 80 V, the sag (2, 100, 50, 0) only gets down to 30 V, and takes 5 ms more to recover. A real collapse would be harsher than the sag. README.md says so, but the ticket calls a share of 0 "a dead supply".
5. **A current limit can be passed many times over.** With no current in the ring, a limit of 100 A and a request of 100 V, coil 2 reaches 220 A with ticks of 0.1 ms, and 1,144 A with ticks of 1 ms. README.md says that it overshoots, but not by how much.
6. **Probes close to a conductor read low.** One that's 2 to 10 mm inside the bore of the 150 mm shaping coil reads 13 to 15% under the true field, and is right from 20 mm on. No page warns of that for probes. One that's 5 mm inside the 48-segment wall reads a sudden change 19% under what 768 segments give, which only plasma.h warns of.
7. **A coil in a close conducting case responds too weakly.** A 150 mm coil, 3 mm from its case, gains 16% less current in its first microsecond than the same coil as a string of 64 pieces. That's within the README's 30%.

Two smaller things:
- A run with no current in the ring and idle supplies is 3 to 8 times as slow. A million ticks with 200 segments took 19 s, against 2.5 s for a held ring.
- A start current of 100 A through 0.07 ohms is refused on a 7 V supply, as `start_beyond_supply`, because the product rounds to just over 7.
