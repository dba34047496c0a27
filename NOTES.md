# Notes

## Open questions
None.

## Rules that must always hold
1. No aircraft takes off with more tailwind than the limit, whichever runway is preferred or on shift.
2. No flight leaves early, twice, or too close behind another, and none goes missing from the report.
3. Aircraft that are heard together add up as sound energy: two equal ones are 3 dB louder than one.
4. One unbroken loud spell counts as exactly one event, however many aircraft made it.
5. Loud and quiet seconds add up to the whole night, at every point.
6. A neighborhood's longest quiet period is quiet at all of its points, and there's no longer one.
7. A valid plan is flown, and no flight waits or is grounded when the rules would let it leave.
8. The aircraft that are heard are the ones that left, each from its own second and on its own route.
9. A peak is the highest level, unrounded, and its second is the first that comes within a billionth of a decibel of it. That goes for a point, an awakening, and all of a neighborhood's points together.
10. Two reports of the same wind, such as two calms, give a flight the same route.
11. An aircraft is heard from the start of its roll until it has both passed its last waypoint and covered 30 km, or the night ends.
12. Adding waypoints at most 100 m from the runway to the beginning of a route changes no answer, at any heading. One that's a millimeter farther out is flown.
13. A refusal for a number out of range names a number that really is out of range.
14. A home's seconds awake and asleep add up to its time in bed, and one unbroken stretch awake is exactly one awakening.
15. Every second awake is charged to exactly one flight, which had left by then. So the flights' lost sleep adds up to the residents' time awake.
16. A plan with no shifts gets just the answers that it did before there were rotas.
17. Cutting a shift into two that touch, with the same runway, changes no answer.
18. No plan is flown in which an aircraft gets louder with distance.
19. The caller is given the grounded flights in scheduled order, with ties in the plan's order.

## Other rules
- A tailwind exactly at the limit is allowed.
- The tailwind is judged by the wind at the second when the roll begins, and a takeoff is never abandoned.
- A crosswind never stops a takeoff, however strong it is.
- A shift runs from its start up to, but not including, its end, and may lie partly or wholly after the night. A flight whose roll begins in it takes its runway, whatever the ranks say.
- A flight can't use a shift's runway if that has too much tailwind, is too short or has no route to its destination. It then chooses among the others by rank, and doesn't wait for the wind to drop.
- Between allowed runways of the same rank, a flight takes the one that points most nearly into the wind, and then the one whose route is listed first. A wind of 0 knots has no direction, so then only the order of the routes counts.
- All departures are spaced as one stream, so two runways are never used at once.
- A flight waits out `runway_change_spacing` for its best runway, even if the one in use is still allowed. That holds up the queue, and near morning it can ground the flight.
- A flight's best runway is judged afresh at each second. So one that's waiting when a shift starts waits out the change to that runway too, and if the shift ends first, it leaves as soon as the runway that's then best is clear. A short shift can delay a flight and never be used.
- Flights go in scheduled order, and ties in the plan's order. A flight is only overtaken while the wind leaves it no runway.
- A flight that's scheduled after the night's end is listed as grounded. One that no route could serve in any wind makes the plan invalid.
- A number that's out of range, or NaN, is refused with its field's name, the position of each item that it's in, its value and its range. Of several faults, any one may be named.
- Shifts are listed in order of time, and may touch or leave gaps. One is refused, with its position, if it doesn't end later than it starts, starts before the one before it ends, or has a runway that isn't in the plan. That goes for shifts after the night's end too. A shift's runway needn't have any route.
- A route's or a shift's `runway` and a flight's `aircraft` have the range 0 to 2^56. One that's in that range but past the end of the plan's list is refused as not being in the plan.
- The sky is empty when the night begins, and sound after its end isn't counted.
- The wind only chooses runways. It doesn't bend a track, change a climb or carry sound.
- A route that's given no waypoints is refused, but one whose waypoints are all skipped is flown straight on from the runway.
- An aircraft speeds up evenly to liftoff, then keeps its speed and rate of climb, and turns at once at each waypoint.
- Of a noise table's rows that are louder than the one before, by however little, the first is named. If its distances don't increase either, it's refused for those.
- A noise table is interpolated in decibels against the logarithm of distance. Nearer than its first row the level is that row's, and beyond its last it falls 6 dB for each doubling.
- Sound is sampled once a second, from where the aircraft is then. It takes no time to arrive, and nothing shields or reflects it.
- Every outdoor level includes the point's background.
- A point whose background is at or above the threshold is loud all night. That's one event, for it and for its neighborhood, however many flights pass.
- One quiet second ends an event, and one loud second is an event.
- A neighborhood is quiet only while all of its points are. So an aircraft that's loud at one end and then, without a break, at the other is one event.
- The quiet before the first event and after the last counts as a quiet period. Of equal quiet periods, the earliest is reported.
- A home is in bed from its bedtime up to, but not including, its rising time or the night's end, whichever is first. That may be no time at all.
- A home's indoor level is that of all the aircraft together, less its insulation. Its background plays no part, but still has to be in range.
- A second in bed disturbs if an aircraft is under way and the indoor level reaches the waking level, or is at most a billionth of a decibel below it. Sound outside the time in bed counts for nothing, so everyone is asleep at bedtime unless that second disturbs.
- That billionth is only allowed for waking and for a peak's second. Whether a second is loud outdoors, and which flight is the loudest, are judged to the last bit.
- A second in bed is spent awake if it disturbs, or comes at most the settling time after one that did. All others are spent asleep.
- A second that disturbs is charged to the flight whose own sound is loudest at the home, or among equals to the one that left first. Any other second awake is charged as the one before it was. An awakening is begun by the flight that's charged with its first second.
- An awakening lists each flight that's charged in it once, in the order first charged. Of a home's equal sleeps, the earliest is reported.
- An awakening or a sleep ends as a spell does: its `end` is the first second that's not in it.
- A list of homes names just the flights that are charged with something. Most wakings come first, then most lost sleep, and then the flight that left first. A home that's listed twice counts twice.
- A home whose rising time isn't later than its bedtime is refused, and so is a list of no homes.
