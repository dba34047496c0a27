# Reviews

## 2027-01-08, at d53ace0

**No bug found.**

Tried, from C++ callers of the release build:

- 300,000 random plans with rotas, against a new model that tries every second, and again with their shifts cut into pieces. They had tied and extreme ranks, calms, tailwinds at the limit and one-second shifts. For 30,000 of them, levels, events, quiet periods, awakenings and the flights' totals were compared too.
- 200,000 plans with numbers at the ends of their ranges. None panicked, or gave a NaN or a level below the background.
- README's examples, the office's report, and 13 odd shifts for the words of their refusals.
- Eight threads on one night, a night that outlives its thread, and 200,000 rounds of flying and refusing plans, in which memory didn't grow.
- 86,400 shifts, a route of a million waypoints and a noise table of 100,000 rows, each in under 0.1 s. On a full day, 2,000 homes took 12 s, and surveying their points took 11 s.

### For the owner to decide

Each starts from the night in the rota's ticket: README's runways and aircraft, 3,600 s, a calm and the shift (1000, 2000, 1).

1. **Should a flight wait for a shift's runway that it will never get?** With flights at 3350 and 3360 and the shift (3400, 3600, 1), the second is grounded. With no rota it leaves at 3440. So a rota can look quieter just because it lost a flight, and only `grounded()` shows that. With flights at 950 and 960 and the shift (1000, 1200, 1), the second leaves at 1200 and not 1040, still from runway 0, and the home at (6000, 0) is awake for 160 s longer. NOTES.md and README describe both.
2. **Should a shift be refused if its runway has no routes?** Remove runway 1's route, and a flight at 1500 takes runway 0 and wakes the home. The rota does nothing, and there's no warning. NOTES.md allows it.
3. **Should peaks that differ only by rounding count as equal?** Flights at 600 and 1500 are mirror images as heard from (1250, -1600), at height 4 with background 32. They peak at 58.99553657729537 dB, but the second is higher by 7e-15, so `peak_at` is 1535 and not 635. That happened at 10 of 41 points on that line. It also happens to two flights whose routes share their first 7 km. NOTES.md says that of equal peaks the earliest is reported, but also that levels aren't rounded.
4. **Should a sound that's just at the waking level always wake?** With a flight at 600, a noise table of one row, 55.3 dB at 100,000 m, insulation 10.1 and waking level 45.2, the home sleeps through. So did 6% of such ties in tenths of a decibel. It takes a flat table to hit this, and NOTES.md allows it.
5. **Does a wind report for every second have to be quick?** With 1,200 flights that the wind holds all day and 400 routes, flying the plan takes 23 s. With a report each minute it takes 0.5 s.

### What's called proved

- The grounded flights' order is proved of the timetable, but isn't claimed of what `grounded()` returns. With the list reversed in `Night.fly`, all the proofs, tests and C++ checks still pass. The order was right in every plan above.
- The proved ties are between levels that are equal to the last bit, as item 3 shows.
