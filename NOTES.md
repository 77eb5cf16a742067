# Notes

## Open questions
- **Should a low battery or missed messages stop the loading?** The spec asks only for a zeroed, responding sensor on the timetable. So such a sensor is listed for replacement and still counts, unless it missed every message.
- **Who says that a sensor is zeroed, and for how long?** The captain does. A zero lasts from stage to stage, since zeroing under load would hide the strain that's already there. A sensor that's replaced in the middle of a test can still be zeroed, and its offset is left to the team.
- **Are the thresholds right for the team's radios?** The spec gives none. Silent is 30 seconds without a check-in, a low battery is under 20%, and too many missed messages is over 20%.
- **How do check-ins travel?** They're taken to go outside the timetable, since a new sensor has no slot yet. Every slot carries one reading over one hop.

## What must always hold
1. Transmissions that are known to interfere never share a time slot, even if we learn of it after the timetable was made.
2. Every relay has enough slots to forward what it receives, as well as its own readings.
3. A stage is ready only when each critical beam has a zeroed, responding sensor on the current timetable.
4. A weight is recorded as loaded only while its stage is ready, and that record never changes.
5. Critical beams get the most readings.
6. No team sees or changes another team's test, and a gateway can't act as the captain.
