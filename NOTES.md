# Notes

## Open questions
- **When is a neighborhood quiet?** The spec doesn't say how its listening points add up. Here it's quiet only while all of them are, so one aircraft that's loud at one end and then, without a break, at the other is one event.
- **Does a short lull split an event?** Here "unbroken" is literal: one quiet second ends an event, and one loud second is an event.
- **What if the wind changes during a takeoff roll?** The limit is judged by the wind at the second when the roll begins, and a takeoff isn't abandoned.
- **Can two runways be used at once?** Not here. Nothing says which runways cross or share a strip, so all departures are spaced as one stream.

## Rules that must always hold
1. No aircraft takes off with more tailwind than the limit, whichever runway is preferred.
2. No flight leaves early, twice, or too close behind another, and none goes missing from the report.
3. Aircraft that are heard together add up as sound energy: two equal ones are 3 dB louder than one.
4. One unbroken loud spell counts as exactly one event, however many aircraft made it.
5. Loud and quiet seconds add up to the whole night, at every point.
6. A neighborhood's longest quiet period is quiet at all of its points, and there's no longer one.

## Other rules
