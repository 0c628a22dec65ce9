# Notes

## Rules that must always hold
1. My controller sees only sensor readings, and they're exactly as many ticks old as I set. So nothing warns it of a sag: every sample up to the one that the sag's first tick starts from is the same as without it.
2. No coil gets a voltage outside its supply's range, or one that changes faster than its slew rate, whatever I ask for, and even as a sag begins or ends.
3. In a tick that starts at its current limit, a supply never pushes that current further, except while ramping to 0 V.
4. A coil that overheats trips, and stays tripped for the rest of the run. That turns off the supply that it's on for good.
5. A string is one circuit, on its lead's supply, and its coils always carry exactly the same current.
6. The first wall contact ends the run, and a run that's reported as held never touched the wall.
7. The motion and the heating follow the circuit equations, however few steps I ask for. So a ring that can't be held is never shown as held, except at the very edge that README.md describes.
8. No report shows a ring whose current has gone or reversed.
9. The limits in the report are the ones that were reached, in the order that they were reached.
10. The same machine, scenario and controller give me exactly the same report again, and so does asking for the count of steps that it gives.
11. Two conducting segments that lie along each other are never accepted, in any order.
12. A coil gives the same readings and current, to a few percent, whole or as a string of its pieces.
13. A limiter that the ring hasn't touched doesn't change its motion.

## Other rules
Supplies:
- An infinite request is taken as the end of the supply's range.
- A current limit is judged afresh in each tick, by the true current. It blocks the start voltage and an infinite request too. A current limit of INFINITY is the same as none.
- A sag acts before the controller's first call too. A tick that it doesn't change names the limit that it would have anyway.
- A circuit stays closed when its supply is off or dead, so it can still carry an induced current.
- A current sensor on any of a string's coils reads the string's current.
- Once a string's supply is off, each of its coils shows `overheating` as its output's limit.

The run:
- A run starts with no current in the wall.
- A ring that starts out of balance jumps to its balance as tick 0 begins.
- If a jump takes the ring to the wall, the last sample still shows what the supplies had just switched to, and any limit on that.
- A ring that lasts all its ticks is held, however far it has moved, and there's no warning of a close call.
- Limits that are still tied are listed in the order of the coils, with a string's supply at its lead's place.
- Contacts and problems name my own segments, however they were cut.
- The ring's current is judged as the disturbances add up in doubles, with no tolerance. Any that's left is simulated.

Steps:
- Where I ask for enough steps, I get just that many. The count never changes the timing of ticks, delays, slew limits or samples.
- The count doesn't depend on the controller, the seed, the sags or the run's length. Of the disturbances, it only depends on those in tick 0. Even a run of no ticks can be refused for it.
- A time scale leaves out the quickest currents if together they only cause a lag of under a hundredth of both it and the tick. Those that fade within a nanosecond never count for the ring.
- A run that needs more steps than an int64_t can hold is refused as `overflow`.
- A ring that jumps to the wall as the run starts needs no more steps than I ask for, so it's never refused for them. One that only insulators hold up is lost in its first step.

Refusals:
- A design with several faults is refused for the first of these: a bad ring, segment, string, coil or sensor, in that order; a wall that touches the ring or doesn't enclose it; a coil and then a sensor in the ring's way; too long a travel; segments that lie along each other; and any other overlap.
- A scenario with several faults is refused for the first of these: its timing, a disturbance, a sag, and the count of steps. Those all come before the failure for a ring whose current has gone, even in tick 0.
- A sag is bad if its coil doesn't exist, its first tick or count is negative, or its share isn't from 0 to 1. It's refused even if it covers no tick of the run.
- A string is bad if it has fewer than two coils, names one that doesn't exist or is already named, or has differing start currents. A coil in it that has a bad number of its own is refused as a bad coil.
- A current limit has to be above 0, and above the size of the start current.
- The ring needs a wall segment or a limiter above and below it, and no coil or sensor may be in its way. A limiter may be far off, but a travel of over 1e50 times the ring's radius is refused as `overflow`.
- Any conductor is refused as overlapping if its circuit can't be told from the earlier ones, as when a coil is given twice. That's judged on my own segments, whatever the strings are, and on nine or so loops for each coil, so a coil beside its own pieces may be accepted.
- Coils may partly overlap, since windings can be interleaved. A circuit that the earlier ones could all but cancel is given enough inductance to keep at least a ten-thousandth of its own.
- Two conducting segments lie along each other if both ends of the shorter are within a hundredth of the thinner one's thickness of the longer one's line, and they share over a hundredth of the shorter one's length. A limiter may be anywhere.
- In that rule, lengths that are within a billionth of each other count as equal. So do a segment's length and its distance from the ring, and it's then cut.
