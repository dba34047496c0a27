# Reviews

## 2027-01-08, at d53ace0

**No bug found.**

Tried, from C++ callers of the release build:

- 300,000 random plans with rotas, against a new model that tries every second, and again with their shifts cut into pieces. They had tied and extreme ranks, calms, tailwinds at the limit and one-second shifts. For 30,000 of them, levels, events, quiet periods, awakenings and the flights' totals were compared too.
- 200,000 plans with numbers at the ends of their ranges. None panicked, or gave a NaN or a level below the background.
- README's examples, the office's report, and 13 odd shifts for the words of their refusals.
- Eight threads on one night, a night that outlives its thread, and 200,000 rounds of flying and refusing plans, in which memory didn't grow.
- 86,400 shifts, a route of a million waypoints and a noise table of 100,000 rows, each in under 0.1 s. On a full day, 2,000 homes took 12 s, and surveying their points took 11 s.

### For the owner to decide

Each starts from the night in the rota's ticket: README's runways and aircraft, 3,600 s, a calm and the shift (1000, 2000, 1).

1. **Should a flight wait for a shift's runway that it will never get?** With flights at 3350 and 3360 and the shift (3400, 3600, 1), the second is grounded. With no rota it leaves at 3440. So a rota can look quieter just because it lost a flight, and only `grounded()` shows that. With flights at 950 and 960 and the shift (1000, 1200, 1), the second leaves at 1200 and not 1040, still from runway 0, and the home at (6000, 0) is awake for 160 s longer. NOTES.md and README describe both.
2. **Should a shift be refused if its runway has no routes?** Remove runway 1's route, and a flight at 1500 takes runway 0 and wakes the home. The rota does nothing, and there's no warning. NOTES.md allows it.
3. **Should peaks that differ only by rounding count as equal?** Flights at 600 and 1500 are mirror images as heard from (1250, -1600), at height 4 with background 32. They peak at 58.99553657729537 dB, but the second is higher by 7e-15, so `peak_at` is 1535 and not 635. That happened at 10 of 41 points on that line. It also happens to two flights whose routes share their first 7 km. NOTES.md says that of equal peaks the earliest is reported, but also that levels aren't rounded.
4. **Should a sound that's just at the waking level always wake?** With a flight at 600, a noise table of one row, 55.3 dB at 100,000 m, insulation 10.1 and waking level 45.2, the home sleeps through. So did 6% of such ties in tenths of a decibel. It takes a flat table to hit this, and NOTES.md allows it.
5. **Does a wind report for every second have to be quick?** With 1,200 flights that the wind holds all day and 400 routes, flying the plan takes 23 s. With a report each minute it takes 0.5 s.

### What's called proved

- The grounded flights' order is proved of the timetable, but isn't claimed of what `grounded()` returns. With the list reversed in `Night.fly`, all the proofs, tests and C++ checks still pass. The order was right in every plan above.
- The proved ties are between levels that are equal to the last bit, as item 3 shows.

## 2027-01-08, at 4e3a5ac

**One bug found.** It takes a waypoint that's exactly at a limit, so it will be rare, but it changes who is woken.

This review looked at routes, noise tables and the calling program, where the last one looked mostly at the rota. Each input below starts from this night: 3,600 s, a calm, README's runway 0, its route and its aircraft, and one flight at 600. A home is README's, moved to the place that's named, and the threshold is 60.

### Bug: at some headings, a waypoint exactly 100 m from the center line isn't skipped

**Input.** Give the runway heading 60, and the route (200, 0), (34641, 20000).

**Right answer.** (200, 0) is 173 m along the runway, and 200 × sin 30° = exactly 100 m beside it. README says that a waypoint "at most 100 m" from the center line is skipped, and rule 12 in NOTES.md says that adding one changes no answer. So the answers should be those of (34641, 20000) alone.

**What it did.** The aircraft turned back for the waypoint, with no warning:

| Home | Right answer | The program's answer |
|-|-|-|
| (10392, 6000) | 1 event, a peak of 62.54 dB, awake for 618 s | No event, 55.97 dB, never woken |
| (-433, -250) | 1 event, awake for 632 s | 2 events, awake for 687 s |

It also turns back at heading 210 for (0, -200), at 240 and 300 for (-200, 0), and at 330 for (0, 200). It's right at heading 30 for (0, 200), at 120 for (200, 0) and at 150 for (0, -200). So an airport and its mirror image can get different answers.

### Tried, with no fault

- 10,000 random airports, each changed in ten ways that should change no answer. They were turned, mirrored, moved to a national grid and started later, their lists were reversed, each flight got its own type, legs and table rows were split, and waypoints were repeated or added just inside the 100 m. Departures, groundings and charges matched, and levels were within 1e-9 dB. So was the energy sum of the flights flown one at a time.
- Callers that change the rounding mode, flush tiny floats to zero, trap on float errors, fork, have a 96 KB stack, or fly a night before `main`. All got the same answers, to the last bit.
- 15,000 short-lived threads, eight threads being refused at once, valgrind, and the address and undefined-behavior sanitizers on the caller.
- `make -j4` in a fresh clone, with no release first. Its answers for the sample town match the release's.
- 100,000 points in the sample town (50 s), as many homes (41 s), 200,000 routes (0.7 s), and 1,200 types on a route of 10,000 km (2.4 GB, and 3 s for a point).

### For the owner to decide

1. **Should a route that turns straight back be refused?** A line that begins on the taxiway, such as (-150, 0), (0, 0), (2500, 0), (40000, 0), sends the aircraft along the runway three times. The home at (12000, 0) loses its one event and its awakening, and the one at (-500, 0) gets two events. README's rule allows it, but only warns of a waypoint beside the runway.
2. **Should a last leg of one centimeter steer the rest of the flight?** With the route (4000, 0), the home at (6000, 0) hears 74.49 dB and wakes. Add (4000, 0.01), as a double click on a map might, and the aircraft flies 26 km north. The home hears 54.93 dB and sleeps. README says "any length", and a test expects it.
3. **Should an aircraft fall silent at a last waypoint while it's still heard?** Use the sample town's freighter, a runway of 3,000 m and a threshold of 55. The point at (35000, 0) has no event and 45.31 dB if the route is (30000, 0), but one event and 56.21 dB if it's (60000, 0). README warns of it, but no answer shows it.
4. **Should a noise table that gets louder with distance be refused?** With the last row's 20 dB mistyped as 200, the home at (0, 20000) hears 197.5 dB and not 32.15, with no warning.
5. **Should running out of memory give that memory back?** A call throws `std::bad_alloc`, but keeps what it had taken. I capped the library at 200 MB by `nightnoise_use_allocator`, and flew a day of 1,200 flights, each of its own type, on a route of 1,000 km. After the throw, 199.7 MB were still held, and questions about the sample town, which had fitted before, threw too. When I failed each of 611 allocations in turn, each threw, 602 leaked, and no later answer was wrong. README only makes promises "given enough memory".
6. **Should flights that are scheduled after the night slow it down?** Take eight hours, 400 routes and a wind, reported each minute, that closes the runway. With a flight every 72 s, flying takes 0.1 s for a day's schedule, 3 s for a month's and 36 s for a year's.
