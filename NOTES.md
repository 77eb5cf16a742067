# Notes

## What must always hold
1. **Interference.** Transmissions that are known to interfere never share a time slot, even if we learn of it after the timetable was made.
2. **Relays.** Every relay has enough slots to forward what it receives, as well as its own readings.
3. **Readiness.** A stage is ready only when each critical beam has a responding sensor on the current timetable, whose latest zero was taken on a bare bridge and whose latest report shows that a message arrived. No radio's latest report from the last 30 seconds may name another timetable, whether or not that radio is mounted. At any one moment, the readiness report and a load agree on this.
4. **Loads.** A weight is recorded as loaded only while its stage is ready, with the time that it went on, and a load's record never changes. The only change to a loaded stage is one unloading, dated when it's recorded.
5. **Shares.** Critical beams get the most readings. In a new timetable, each routed sensor on one gets at least four times those of any whole beam that isn't critical.
6. **Teams.** No team sees or changes another team's test, and a gateway can't act as the captain.
7. **What to mend.** The captain sees which sensors to zero or replace, and isn't told to replace one for being cut off, for the gateway's silence, for a relay's losses, or for any losses while a radio runs an old timetable. One that was zeroed under load is listed for zeroing only while the bridge is bare.
8. **Weights.** The total is always the sum of the weights that were loaded and not unloaded, and a weight that's on can always be unloaded.
9. **Corrections.** A correction changes only those of the stage's fields that it names, and one that's refused changes nothing. A new name or weight never makes the sensors confirm a timetable again.
10. **A silent gateway.** While the gateway is silent, a request to plan never replaces a timetable, and the captain isn't told to plan again.
11. **Deleting a team.** All of a deleted team's data goes, even when the store is full or the service is restarted midway.

## Other rules
- A route takes the fewest hops, and a relay with a low battery or too many missed messages counts as three more. One that missed every message is used only if there's no other way.
- Slots are filled greedily, in rounds. In each, every routed sensor on a critical beam gets one reading if there's room, whatever its health. The critical beams take turns, in order of their lowest routed address, each giving its next sensor by address, and a sensor that has no room still uses its beam's turn. After every fourth round, each other beam gets one reading for its sensors to share, until a critical sensor runs out of room. If no critical beam can be read, the timetable is empty.
- A corrected list of critical beams counts as changed even if it differs only in order or repeats.
- A sensor that's moved loses its last check-in. So the timetable that replaces the old one leaves it out, along with any sensor that only it could relay for.
- A report from a radio that isn't mounted counts only for `on_old_timetable`, and to excuse the silence of a sensor that's then mounted at its address. Before the first timetable, any that a radio names is an old one.
- A batch with a bad report, or the same sensor twice, is refused whole.
- Stages may be planned, loaded and unloaded in any order, and one that has been loaded or unloaded can still be planned. A stage can't be deleted while the timetable is its own.
- Setting the clock back doesn't change the order of `GET /bridge` or stop an unloading, so `unloaded_at` can be before `loaded_at`. Stages that were loaded before weights were kept come first, by `loaded_at`.
- A record's `sampling_hz` is the rate that the timetable gave the sensor, even if it had since fallen silent.
- Making a key or deleting the account needs the `password` too, from ten minutes after logging in.
