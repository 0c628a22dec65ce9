# Notes

## Open questions about the spec
- Is a segment's "distance from the ring's center line" measured as the run starts, or anywhere along the ring's travel? I took the start. The travel depends on the limiters, so judging by it would break rule 18 or change walls that follow the advice.

## Rules that must always hold
1. My controller sees only sensor readings, and they're exactly as many ticks old as I set.
2. No coil gets a voltage outside its supply's range, or one that changes faster than its slew rate, whatever I ask for, and even as a sag begins or ends. A string's supply is its lead's.
3. A coil that overheats trips, and stays tripped for the rest of the run.
4. The first wall contact ends the run, and a run that's reported as held never touched the wall.
5. The motion and the heating follow the circuit equations, so a ring that can't be held is never shown as held.
6. The limits in the report are the ones that were reached, in the order that they were reached.
7. The same machine, scenario and controller give me the same run again.
8. Two conducting segments that lie along each other are never accepted, in any order.
9. Asking for too few steps never shows a lost ring as held, except at the very edge that README.md describes.
10. Asking for the count that a report gives repeats that report exactly.
11. A string is one circuit: its coils always carry exactly the same current, and one overheated coil turns its supply off for good.
12. In a tick that starts at its current limit, a supply never pushes that current further, except while ramping to 0 V.
13. A caller that uses neither strings nor current limits only needs recompiling, and they have no effect on its reports.
14. A sag gives no warning: every sample up to the one that its first tick starts from is the same as without it.
15. A caller with no sags only needs recompiling, and they have no effect on its reports.
16. No report shows a ring whose current has gone or reversed.
17. A coil gives the same readings and current, to a few percent, whole or as a string of its pieces.
18. A limiter that the ring hasn't touched doesn't change its motion.

## Other rules
- A request is applied in the tick in which it's made. All of the loop's delay is in the readings, and it's the same for every sensor.
- The controller isn't called before the first reading is due.
- Each sample's noise is fresh, and tells nothing of the next one's.
- The controller isn't told what was really applied, that a coil has tripped, that a current limit has blocked a request, or that a supply is sagging. It can only learn that from a sensor.
- Before the controller's first call, and for any coil that it leaves alone, a supply is asked for the voltage that holds the coil's start current, through the whole string if it's in one.
- At each call, all of a string's places hold the string's last request. What the controller wrote at any but the lead's is gone.
- A request of NaN is taken as 0 V, and an infinite one as the end of the supply's range.
- If a request is beyond both the range and the slew rate, the limit that's reported is the one that decided the voltage.
- A request is blocked if it has the sign of a current that's at or beyond its supply's limit, in the sample that the tick starts from. That goes for the start voltage too, and for an infinite request. The tick names the current limit, unless there's a trip or a request of NaN to name.
- A current limit of INFINITY is the same as none.
- A sag cuts the request, and the supply heads for what's left as fast as its slew rate allows. So a slow supply stays above a sag's share while it ramps down, even a share of 0, and has to ramp back up afterward.
- A tick names the sag exactly when it changed that tick's voltage, even if the slew rate or the range held it back too. Otherwise it names what it would with no sag, so a sag never hides a trip, a blocked request or a request of NaN.
- A bad sag is refused even if it covers no tick of the run. Sags are checked after the timing and the disturbances, and before the count of steps.
- Every limit that was reached is reported, earliest first.
- Among limits that first show in the same sample, the supplies' come before the trips, since they hold from the start of the tick. Other ties are in the order of the coils, with a string's supply at its lead's place.
- A coil trips if it's at or above its trip temperature after any step, even if it has cooled by the end of the tick. Its supply finishes that tick first, since voltages are steady during one.
- A tripped coil's supply ramps to 0 V as fast as its slew rate allows. Its circuit stays closed, and can still carry induced current.
- Once a string's supply is off, each of its coils shows `overheating` as its output's limit. Only those that overheated are marked as tripped, or listed for it.
- A trip doesn't end the run. A ring that lasts all its ticks is held, however far it has moved, and there's no warning of a close call.
- Where I ask for enough steps, I get just that many. The count never changes the timing of ticks, delays, slew limits or samples.
- Steps are chosen from the machine as the run starts. They don't allow for a later drop in the ring's current, or a swing close to the wall.
- A near-insulator takes part in jumps, and adds no steps.
- The count doesn't depend on the controller, the seed, the sags or the run's length, so even a run of no ticks can be refused. Of the disturbances, it only depends on those in tick 0.
- A ring that jumps to the wall as the run starts needs no more steps than I ask for, so it's never refused for them. One that only insulators hold up is lost in its first step.
- A run that needs more steps than an int64_t can hold is refused as `overflow`.
- Every refusal before a run comes before the failure for a ring whose current has gone, even if it goes in tick 0. A contact in an earlier tick, or the run's end, comes first too.
- The ring's current is judged as the disturbances add up in doubles, with no tolerance. Any that's left is simulated.
- A run starts with no current in the wall.
- When a disturbance begins or ends, or the ring starts out of balance, it jumps to its balance at the start of that tick, in no time. If that takes it to the wall, the run ends at that moment. The last sample still shows what the supplies had just switched to, and any limit on that.
- The ring needs a wall segment or a limiter above and below it, and no coil or sensor may be in its way. A limiter may be far off, but a travel of over 1e50 times the ring's radius is refused as `overflow`.
- Any conductor is refused as overlapping if its circuit can't be told from the earlier ones, as when a coil is given twice. Segments that lie along each other are looked for before that. It's judged on my own segments, and on nine or so loops for each coil, so a coil beside its own pieces may be accepted.
- In the rule for segments that lie along each other, lengths that are within a billionth of each other count as equal. So do a segment's length and its distance from the ring, and it's then cut.
- Coils may partly overlap, since windings can be interleaved. A circuit that the earlier ones could all but cancel is given enough inductance to keep at least a ten-thousandth of its own.
- Putting coils in a string never excuses an overlap, among them or with anything else.
- Strings are checked before supplies, so a mistake in one isn't blamed on a supply that was left blank. A coil in a string that has a bad number of its own is refused as a bad coil.
