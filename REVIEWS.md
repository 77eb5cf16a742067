# Reviews

## 2027-01-08, at 4b22935
Two bugs. I found no lost data, collision, short relay, panic or leak between teams.

Unless a case says otherwise, sensors are mounted, zeroed and linked straight to the gateway, the frame is the default, and a report names the current timetable, with 90% battery, 100 messages sent and none missed.

### Bug 1: a good sensor is listed for replacement while it's still sending to a dead relay
**Input.** The links are gateway–1, 1–2, gateway–3 and 3–2. Sensor 2 is on the critical `deck`, and 1 and 3 are on `leg`.
1. Plan the stage, and all three confirm. Sensor 2's route is [2, 1, 0].
2. Sensor 1 dies. 31 seconds later, 2 and 3 check in. Nobody hears 1, and 2 has missed 100 of 100. `needs_replacement` is [1], which is right.
3. Plan again, as the report says to. Sensor 3 confirms. Sensor 2 hasn't switched yet, so it reports the old timetable, again with 100 of 100 missed.

**The right answer** is still [1]. Sensor 2 says that it's running the timetable whose route goes through the dead relay. Rule 7 says that the captain isn't told to replace a sensor for being cut off, and the README's remedy for `timetable_unconfirmed` is to wait. NOTES.md lets old counts stand only until the next report, and this is a new one.

**The program** gave [1, 2], with `missing_messages` and `missed_every_message` for sensor 2, after each of three such reports. Once 2 switched, it had no problem and the stage was `ready`. Deleting sensor 1 in place of planning again lists 2 as well. A captain who replaces it under load loses the beam's only true zero, and has to unload the bridge.

### Bug 2: after the clock is set back a little, the readiness report and the load disagree
This was seen in scenario tests of the real `main`, with `move_clock`. Both cases start from `ready_stage` in src/main.tests.

**Input A.** Set the clock back 50 seconds, and check both sensors in, which is 200. Read the readiness, and load the stage.

**The right answer** is `ready`, with `gateway_silent` false, and then 204. A check-in is dated when it reaches the service (NOTES.md), and a batch has just been accepted.

**The program** gave `not_ready`, with `gateway_silent` true, both sensors `silent` and `deck` uncovered. It had dated the new check-in 50 seconds ahead. The load was then 204, though the README says that it's 409 unless the stage is ready.

**Input B.** Wait 45 seconds with no check-in, add another stage, and set the clock back 40 seconds. Read the first stage's readiness, and load it.

**The right answer** is one on which the two agree. **The program** gave `ready`, and then 409 `not_ready`. A captain who puts the weight on can't record it.

### For the owner to decide
README.md or NOTES.md allows each of these. I tried each, and each could hurt. The worst is first.
1. **Should moving or deleting a stuck sensor let the weight go on?** Sensor 2 runs the last stage's timetable, so loading is 409. Move it to another beam, and have just sensor 1 confirm the new timetable. The stage is `ready` and the load is 204, under a second after 2's report, though 2's old slots overlap 160 of the critical sensor's. Sensor 2 is also called `silent`, and listed for replacement. A deleted sensor that goes on reporting the old timetable doesn't stop a load either, and only the gateway is told of it.
2. **Should setting the clock back revive dead sensors?** With the clock set back an hour, and no check-in for that hour, the stage was `ready` and the load was 204.
3. **Should a sensor be blamed for losses that another may have caused?** Sensor 1 misses 80 of 100 while 2 is in `on_old_timetable`, and could be talking over it. Sensor 1 is listed for replacement. So is a sensor that missed every message behind a relay that reports 0 sent, and that relay isn't.
4. **Should a loaded stage be correctable?** It's 409, so a mistyped weight stays in its record for good. This is the open question in NOTES.md.
5. **Should the service replace a timetable with an empty one?** Correcting the current stage's beams while the gateway is silent does that, and is 200. So does moving the only relay, which is 204. Nothing is sampled until the captain plans again, and only the readiness report says to.
6. **Is four times enough when most beams aren't critical?** With one critical beam and 254 others, the critical sensor gets 4 of the 200 slots, which is 4 Hz, and the stage is `ready`.

### What I tried
All but the clock's cases ran against the built server.
- 20,000 random steps on 60 bridges, with 176 loads and 67 kills, against a model of my own. It played each frame slot by slot, and compared rates, shares, readiness, zeros, corrections, totals, records and when a timetable is replaced. They always agreed.
- 255 sensors and 1,000 slots, in 130 plans of lines, spokes and trees. The slowest took 480 ms, against a CPU limit of 1 s. Three or four long lines are slower than one. On three, any check-in takes about 60 ms, so 255 batches of one report each took 16 s.
- 10,000 of the largest stages, all loaded. That took 660 MB, a load 11 ms and a restart 3 s. The total and the order were right, one more stage was refused, and deleting the team worked.
- A stranger, another team and a gateway's key on the captain's routes, and a deleted team's token, key and name.
- Repeats with an idempotency key, also after a kill, and loads, corrections and unloadings that race.
- Odd JSON, numbers, names and paths, the edge of 30 seconds, and paging while stages are deleted. A `from` that isn't a `next`, such as a stage's id, gives the first page with no warning.
- A journal that's cut short and a second server on the same data, which both refuse to start, and data behind a link. With writes to the disk failing, an unloading was 507 and the weight stayed on. It was 204 once they worked.

## 2027-01-08, at b56e196
A second review of the same code, which looked where the first didn't. One more bug, seen only with little memory. The first review's bugs and questions still stand, and the numbers here follow on from them. The cases have the same defaults.

### Bug 3: a deleted team's data can stay, and keep every other team from loading
**Input.** Start the server with `STET_MEMORY=256M`, as for a small machine.
1. Team A has a stage that's `ready`.
2. Team B adds stages, each with 255 beams of 64 characters, until it gets 507 `memory`. That takes about 7,800 of the 10,000 that it may have.
3. B sends `DELETE /me`, which is 204.
4. A minute later, A checks in and loads its stage.

**The right answer** is 204. README.md says that `DELETE /me` deletes the team and its data, and without B's the store is nearly empty.

**The program** said `ready`, and then gave 507 `memory` for the load, and for a new stage. All of B's stages were still stored, and the log kept saying that `members.clean_up_removed is stuck`, because "it ran out of memory". Two restarts changed nothing, and B can no longer log in to delete its stages one by one. Starting the server with more memory cleared it.

This happened in all three runs. The data was deleted when B stopped at 7,000 stages, when teams of 1,000 stages filled the store, and from full stores of 512M, 1G and 2G.

### For the owner to decide
README.md, NOTES.md or the server library allows each of these. I tried each, and each could hurt. The worst is first.

7. **Should the report say to plan again while the gateway is silent?** The links are gateway–1 and 1–2, sensor 2 is on the critical beam, and the stage is `ready`. After 31 seconds with no batch, `needs_new_timetable` is [2], though no route has changed. Waiting for the gateway makes such a stage `ready` again. Doing as the report says is 201, and replaces the good timetable with an empty one, so nothing is sampled when the gateway returns.
8. **Should messages that were lost while the gateway was down count against a sensor?** After 31 seconds with no batch, sensors 1 and 2 each report 95 of 100 missed. Both are in `needs_replacement` until their next report, though rule 7 says that none is listed "for the gateway's silence". I don't call it a bug, since the ticket for that rule excuses them only while `gateway_silent` is true.
9. **Should one stray zero cost a beam its true zero?** With 50 kg on, zeroing the only `deck` sensor, which has no problem, is 204 with no warning. The next stage goes from `ready` to `needs_unloading`. Mending a misspelled beam on a sensor, from `legg` to `leg`, counts as a move, and also takes an unloading.
10. **Should the captain be able to clear old interference?** Thirty sensors in a line give the far, critical one 54 Hz. After one batch in which they all hear each other, as on a workbench, it gets 6 Hz, even when they're back in line and the stage is planned again. The only cure is to delete the sensors and mount them again.
11. **Should replacing a sensor forget what its neighbors last reported?** The links are gateway–1–2 and gateway–3–4, sensor 3 also hears 1, and 2 and 4 are critical. Delete 1, mount it again, check in 1 and 2, and plan. Sensor 1 then talks over 4→3 in 87 slots, though 3's latest report says that it hears 1. The timetable is replaced at 3's next report.
12. **Should the gateway be able to use up the captain's idempotency keys?** After 100,000 batches with a key each, the next is 429, with a `retry-after` of nearly a day. So is the captain's unloading, if it has a key. A check-in without one still works. With 255 sensors that each have a batch of their own every 10 seconds, that would take 65 minutes.

### What I tried
All but the last line ran against the built server.
- Full stores of 256M to 2G, and deleting teams from them. Check-ins, readiness and unloading still worked there, even for 255 sensors and 1,000 slots.
- Data from the build at a4993fa, the oldest recorded layout, with up to 255 sensors. Timetables, zeros and the order of loads survived the upgrade, a correction, a new load and a kill.
- 800 full batches on each of two of the largest bridges, with kills. The data stayed under 6 MB, and a restart under a second.
- About 140 more large plans, of ladders, brooms, uneven lines, scattered sensors and thousands of one-way neighbors, and check-ins that force a new one. The slowest took 610 ms, and none was refused. Naming one beam 255 times, on a line of 255, made a load take up to 670 ms in place of 6.
- A repeated plan whose answer is over 1 MB, which is 409 `already_done`. The smallest and longest frames, and a relay that restarts.
- Logging out, names that differ in case or spaces, revoking another team's key, and check-ins that race with deleting the team.
- In scenario tests, starting with a `HOST` that other machines can reach, and unloading after 400 days and a power failure.
