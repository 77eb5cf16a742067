# Notes

## What must always hold
1. Transmissions that are known to interfere never share a time slot, even if we learn of it after the timetable was made.
2. Every relay has enough slots to forward what it receives, as well as its own readings.
3. A stage is ready only when each critical beam has a zeroed, responding sensor on the current timetable whose latest report shows that a message arrived, and no radio's latest report, from the last 30 seconds, names another timetable, whether or not that radio is mounted. A sensor covers its beam only if its latest zero was taken on a bare bridge.
4. A weight is recorded as loaded only while its stage is ready, with the time that it went on, and a load's record never changes. The only change to a loaded stage is one unloading, dated when it's recorded.
5. Critical beams get the most readings. In a new timetable, each routed sensor on one gets at least four times those of any whole beam that isn't critical.
6. No team sees or changes another team's test, and a gateway can't act as the captain.
7. The captain sees which sensors to zero or replace, and isn't told to replace one for being cut off, for the gateway's silence, for a relay's losses, or for any losses while a radio runs an old timetable. One that was zeroed under load is listed for zeroing only while the bridge is bare.
8. The total is always the sum of the weights that were loaded and not unloaded, and a weight that's on can always be unloaded.
9. A correction changes only those of the stage's fields that it names, and one that's refused changes nothing.
10. Correcting a name or a weight never makes the sensors confirm a timetable again.
11. While the gateway is silent, a request to plan never replaces a timetable, and the captain isn't told to plan again.
12. At any one moment, the readiness report and a load agree on whether the stage is ready.
13. All of a deleted team's data goes, even when the store is full or the service is restarted midway.

## Other rules
- A link needs both ends to have heard each other in their latest reports. One report from either end shows interference, which is remembered until one of the two sensors is deleted.
- A route takes the fewest hops, and a relay with a low battery or too many missed messages counts as three more. One that missed every message is used only if there's no other way.
- In each round, every routed sensor on a critical beam gets one reading if there's room, whatever its health. The critical beams take turns, in order of their lowest routed address, each giving its next sensor by address. A sensor that has no room still uses its beam's turn.
- The other beams get one reading each after every fourth round, until a critical sensor runs out of room. Such a beam's sensors share its readings. If no critical beam can be read, the timetable is empty.
- Planning is greedy. When slots are scarce, a critical beam can get no reading though another timetable would fit them all, and the captain has to ask for more.
- Check-ins travel outside the timetable. Every slot carries one reading over one hop.
- A saved timetable stays until it's replaced, even one whose readings were shared by beam.
- A timetable includes the sensors that are responding when it's made, whether or not they're zeroed.
- The service replaces the timetable by itself only when a check-in shows a collision in it, a sensor on it is moved or deleted, or a correction changes its stage's list of critical beams, if only in order or repeats. For a new sensor or a broken route, the captain plans again. Every new timetable has to be confirmed again.
- Missed messages don't put a sensor on the list to replace while the timetable gives it no route, its route is broken, or one of its relays isn't running the timetable or has itself missed over 20%. Before the first timetable, they do, if `on_old_timetable` is empty.
- Counts from a route that has since been mended stand until the sensor's next report.
- The captain zeroes a sensor, and that lasts from stage to stage. A zero is true or under load by the loads and unloadings that were recorded before it, so record an unloading before zeroing.
- A sensor that's moved loses its last check-in. So the timetable that replaces the old one leaves it out, along with any sensor that only it could relay for.
- Before the first timetable, any that a radio names puts it in `on_old_timetable`.
- To replace a sensor with one at the same address, delete it and mount it again, since the new one's `boot` could match the old one's.
- A report from a sensor that isn't mounted is named in the reply. It counts only for `on_old_timetable`, and to excuse the silence of a sensor that's then mounted at its address. A batch with a bad report, or the same sensor twice, is refused whole.
- A check-in is dated when it reaches the service, so a gateway mustn't send ones that it has held back.
- Stages may be planned, loaded and unloaded in any order, and one that has been loaded or unloaded can still be planned. A stage can't be deleted once it has been loaded, or while the timetable is its own. A team has at most 10,000, counting those that are unloaded.
- A correction that would change a loaded or unloaded stage gets 409 `already_loaded`. One that changes nothing, such as `{}` or the values that the stage has, is accepted for any stage.
- If the clock is set back to no more than a minute before the last saved change, the service's time stands still at that change until the clock catches up or the service restarts. It follows a larger step.
- Setting the clock back doesn't change the order of `GET /bridge` or stop an unloading, so `unloaded_at` can be before `loaded_at`. Stages that were loaded before weights were kept come first, by `loaded_at`.
- A record's `sampling_hz` is the rate that the timetable gave the sensor, even if it had since fallen silent.
- Making a key or deleting the account needs the `password` too, from ten minutes after logging in.
