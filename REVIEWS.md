# Reviews

## 2027-01-08, at 4b22935
Two bugs. I found no lost data, collision, short relay, panic or leak between teams.

Unless a case says otherwise, sensors are mounted, zeroed and linked straight to the gateway, the frame is the default, and a report names the current timetable, with 90% battery, 100 messages sent and none missed.

### Bug 1: a good sensor is listed for replacement while it's still sending to a dead relay
**Input.** The links are gateway–1, 1–2, gateway–3 and 3–2. Sensor 2 is on the critical `deck`, and 1 and 3 are on `leg`.
1. Plan the stage, and all three confirm. Sensor 2's route is [2, 1, 0].
2. Sensor 1 dies. 31 seconds later, 2 and 3 check in. Nobody hears 1, and 2 has missed 100 of 100. `needs_replacement` is [1], which is right.
3. Plan again, as the report says to. Sensor 3 confirms. Sensor 2 hasn't switched yet, so it reports the old timetable, again with 100 of 100 missed.

**The right answer** is still [1]. Sensor 2 says that it's running the timetable whose route goes through the dead relay. Rule 7 says that the captain isn't told to replace a sensor for being cut off, and the README's remedy for `timetable_unconfirmed` is to wait. NOTES.md lets old counts stand only until the next report, and this is a new one.

**The program** gave [1, 2], with `missing_messages` and `missed_every_message` for sensor 2, after each of three such reports. Once 2 switched, it had no problem and the stage was `ready`. Deleting sensor 1 in place of planning again lists 2 as well. A captain who replaces it under load loses the beam's only true zero, and has to unload the bridge.

### Bug 2: after the clock is set back a little, the readiness report and the load disagree
This was seen in scenario tests of the real `main`, with `move_clock`. Both cases start from `ready_stage` in src/main.tests.

**Input A.** Set the clock back 50 seconds, and check both sensors in, which is 200. Read the readiness, and load the stage.

**The right answer** is `ready`, with `gateway_silent` false, and then 204. A check-in is dated when it reaches the service (NOTES.md), and a batch has just been accepted.

**The program** gave `not_ready`, with `gateway_silent` true, both sensors `silent` and `deck` uncovered. It had dated the new check-in 50 seconds ahead. The load was then 204, though the README says that it's 409 unless the stage is ready.

**Input B.** Wait 45 seconds with no check-in, add another stage, and set the clock back 40 seconds. Read the first stage's readiness, and load it.

**The right answer** is one on which the two agree. **The program** gave `ready`, and then 409 `not_ready`. A captain who puts the weight on can't record it.

### For the owner to decide
README.md or NOTES.md allows each of these. I tried each, and each could hurt. The worst is first.
1. **Should moving or deleting a stuck sensor let the weight go on?** Sensor 2 runs the last stage's timetable, so loading is 409. Move it to another beam, and have just sensor 1 confirm the new timetable. The stage is `ready` and the load is 204, under a second after 2's report, though 2's old slots overlap 160 of the critical sensor's. Sensor 2 is also called `silent`, and listed for replacement. A deleted sensor that goes on reporting the old timetable doesn't stop a load either, and only the gateway is told of it.
2. **Should setting the clock back revive dead sensors?** With the clock set back an hour, and no check-in for that hour, the stage was `ready` and the load was 204.
3. **Should a sensor be blamed for losses that another may have caused?** Sensor 1 misses 80 of 100 while 2 is in `on_old_timetable`, and could be talking over it. Sensor 1 is listed for replacement. So is a sensor that missed every message behind a relay that reports 0 sent, and that relay isn't.
4. **Should a loaded stage be correctable?** It's 409, so a mistyped weight stays in its record for good. This is the open question in NOTES.md.
5. **Should the service replace a timetable with an empty one?** Correcting the current stage's beams while the gateway is silent does that, and is 200. So does moving the only relay, which is 204. Nothing is sampled until the captain plans again, and only the readiness report says to.
6. **Is four times enough when most beams aren't critical?** With one critical beam and 254 others, the critical sensor gets 4 of the 200 slots, which is 4 Hz, and the stage is `ready`.

### What I tried
All but the clock's cases ran against the built server.
- 20,000 random steps on 60 bridges, with 176 loads and 67 kills, against a model of my own. It played each frame slot by slot, and compared rates, shares, readiness, zeros, corrections, totals, records and when a timetable is replaced. They always agreed.
- 255 sensors and 1,000 slots, in 130 plans of lines, spokes and trees. The slowest took 480 ms, against a CPU limit of 1 s. Three or four long lines are slower than one. On three, any check-in takes about 60 ms, so 255 batches of one report each took 16 s.
- 10,000 of the largest stages, all loaded. That took 660 MB, a load 11 ms and a restart 3 s. The total and the order were right, one more stage was refused, and deleting the team worked.
- A stranger, another team and a gateway's key on the captain's routes, and a deleted team's token, key and name.
- Repeats with an idempotency key, also after a kill, and loads, corrections and unloadings that race.
- Odd JSON, numbers, names and paths, the edge of 30 seconds, and paging while stages are deleted. A `from` that isn't a `next`, such as a stage's id, gives the first page with no warning.
- A journal that's cut short and a second server on the same data, which both refuse to start, and data behind a link. With writes to the disk failing, an unloading was 507 and the weight stayed on. It was 204 once they worked.
