# Notes

## Open questions
None.

## Rules that must always hold
1. No aircraft takes off with more tailwind than the limit, whichever runway is preferred or on shift.
2. No flight leaves early, twice, or too close behind another, and none goes missing from the report. Those that are grounded are given in scheduled order, with ties in the plan's order.
3. Aircraft that are heard together add up as sound energy: two equal ones are 3 dB louder than one.
4. One unbroken loud spell counts as exactly one event, however many aircraft made it.
5. Loud and quiet seconds add up to the whole night, at every point.
6. A neighborhood's longest quiet period is quiet at all of its points, and there's no longer one.
7. A valid plan is flown, and no flight waits or is grounded when the rules would let it leave.
8. The aircraft that are heard are the ones that left, each on its own route. Each is heard from the start of its roll until it has both passed its last waypoint and covered 30 km, or the night ends.
9. A peak is the highest level, unrounded, and its second is the first that comes within a billionth of a decibel of it. That goes for a point, an awakening, and all of a neighborhood's points together.
10. Two reports of the same wind, such as two calms, give a flight the same route.
11. Adding waypoints at most 100 m from the runway to the beginning of a route changes no answer, at any heading. One that's a millimeter farther out is flown.
12. A refusal for a number out of range names a number that really is out of range.
13. A home's seconds awake and asleep add up to its time in bed, and one unbroken stretch awake is exactly one awakening.
14. Every second awake is charged to exactly one flight, which had left by then. So the flights' lost sleep adds up to the residents' time awake.
15. Cutting a shift into two that touch, with the same runway, changes no answer.
16. No plan is flown in which an aircraft gets louder with distance.

## Other rules
These are the ones that neither SPEC.md nor README.md gives.

### Departures
- A tailwind exactly at the limit is allowed, and so is any crosswind. A takeoff is never abandoned once its roll has begun.
- All departures are spaced as one stream, so two runways are never used at once.
- A flight waits out `runway_change_spacing` for its best runway, which is judged afresh at each second among those that the wind then allows. That holds up the queue, and a short shift can delay a flight and never be used.
- Flights that are scheduled for the same second go in the plan's order.
- A flight that's scheduled after the night's end is listed as grounded.

### Refusals
- NaN is out of every range.
- Of several faults, any one may be named. But a noise table is refused for its distances before its levels, and then for the first row that's louder than the one before, by however little.
- A faulty shift is refused with its position, even if it's after the night's end.
- A route's or a shift's `runway` and a flight's `aircraft` have the range 0 to 2^56. One that's in that range but past the end of the plan's list is refused as not being in the plan.

### Flight and sound
- The sky is empty when the night begins, and sound after its end isn't counted.
- The wind only chooses runways. It doesn't bend a track, change a climb or carry sound.
- A route whose waypoints are all skipped is flown straight on from the runway.
- An aircraft speeds up evenly to liftoff, then keeps its speed and rate of climb, and turns at once at each waypoint.
- A noise table is interpolated in decibels against the logarithm of distance. Nearer than its first row the level is that row's, and beyond its last it falls 6 dB for each doubling.
- Sound is sampled once a second, from where the aircraft is then. It takes no time to arrive, and nothing shields or reflects it.
- Whether a second is loud outdoors, and which flight is the loudest, are judged to the last bit. A billionth of a decibel is only allowed for waking and for a peak's second.
- One quiet second ends an event, and one loud second is an event.
- The quiet before the first event and after the last counts as a quiet period.

### Sleep
- A home is in bed from its bedtime up to, but not including, its rising time or the night's end, whichever is first. That may be no time at all. Sound outside it counts for nothing, so everyone is asleep at bedtime unless that second disturbs.
- A home's background has to be in range, though it isn't used.
- An awakening is begun by the flight that's charged with its first second.
- A sleep's `end` is the first second that's not in it.
- In the answer for a list of homes, the flights with most wakings come first, then those with most lost sleep, and then the one that left first. A home that's listed twice counts twice.
