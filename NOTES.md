# Notes

## Open questions about the spec
- **What does a trip do to a coil?** Here its supply stops listening, and goes to 0 V as fast as its slew rate allows, so a trip breaks no limit either. The circuit stays closed, and can still carry induced current. A breaker that opens it would be another model.
- **Which limit was "the" one?** A harmless brush with the slew rate may come long before the trip that loses the ring, so every limit that was reached is reported, earliest first.
- **What does the controller see before the first reading is due?** Nothing. It isn't called, since any reading would be younger than the delay.

## Rules that must always hold
1. My controller sees only sensor readings, and they're exactly as many ticks old as I set.
2. No coil gets a voltage outside its supply's range, or one that changes faster than its slew rate, whatever I ask for.
3. A coil that overheats trips, and stays tripped for the rest of the run.
4. The first wall contact ends the run, and a run that's reported as held never touched the wall.
5. The motion and the heating follow the circuit equations, so a ring that can't be held is never shown as held.
6. The limits in the report are the ones that were reached, in the order that they were reached.
7. The same machine, scenario and controller give me the same run again.
