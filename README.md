# nightnoise

nightnoise is a library for an airport office's C++ tools. It flies a night's departures over a town, and reports how often each neighborhood is disturbed. You supply runways, routes, aircraft noise tables, a schedule, the wind and any rota of runways. It chooses runways, spaces the departures, climbs each aircraft along its route and adds up the sound at your listening points. You get peaks, averages, loud events and the quiet periods between them, and you can ask how often homes are woken and by which flights.

It's a simple model for comparing one night's plan with another, and not a certified noise calculation. NOTES.md has the assumptions that aren't given here.

## Build it

You need Stet, make, and g++ with C++20.

```sh
stet release nightnoise.stet --lib c -o dist/c
make
dist/office
```

`dist/office` is an airport office's morning report on an invented town. It lists the departures, looks up complaints with their awakenings and flights, draws a map of loud events and ends with the town's five worst flights. It also prints this:

```text
Neighborhood  Events   Loud   Peak  Worst average  Longest quiet
Old Town           5  330 s  84 dB          54 dB  2h16 from 23:00:00
Weavers Hill       3   78 s  74 dB          43 dB  2h42 from 02:48:09
Southgate          1   26 s  70 dB          40 dB  4h48 from 02:11:40
Marsh End          5   62 s  63 dB          39 dB  6h52 from 23:09:10
Northfield         0    0 s  49 dB          35 dB  8h00 from 23:00:00
```

## Call it

Describe the night in a `Plan`, fly it by making a `Night`, and then ask the night what a neighborhood heard. In this example two flights leave, and a change of wind sends the second over the west end of town.

Distances are in meters, an aircraft's speeds in meters a second, wind in knots, levels in A-weighted decibels, and times in seconds since the night began. A plan's parts refer to each other by index.

```cpp
#include <iostream>

#include "nightnoise.hpp"

int main() {
  const nightnoise::Plan plan = {
      .seconds = 8 * 3600,
      .tailwind_limit = 5,
      .runway_change_spacing = 300,
      // The lowest rank is preferred.
      .runways = {{.start = {0, 0}, .heading = 90, .length = 2500, .rank = 1},
                  {.start = {2500, 0}, .heading = 270, .length = 2500, .rank = 2}},
      .routes = {{.runway = 0, .destination = 1, .waypoints = {{40000, 0}}},
                 {.runway = 1, .destination = 1, .waypoints = {{-40000, 0}}}},
      .aircraft = {{.roll = 1800, .speed = 85, .climb_rate = 11, .spacing = 90,
                    .noise = {{60, 99}, {300, 82}, {1200, 64}, {15000, 20}}}},
      .flights = {{.scheduled = 600, .aircraft = 0, .destination = 1},
                  {.scheduled = 9000, .aircraft = 0, .destination = 1}},
      .winds = {{.since = 0, .direction = 90, .speed = 4},
                {.since = 7200, .direction = 270, .speed = 12}},
  };
  const nightnoise::Night night(plan);

  const std::vector<nightnoise::ListeningPoint> west_end = {
      {.place = {-3000, 200}, .height = 4, .background = 32},
      {.place = {-4000, -300}, .height = 4, .background = 32}};
  const nightnoise::Exposure heard = night.survey(west_end, 60).exposure;
  std::cout << "events: " << heard.events << "\n";
  if (const auto rest = heard.longest_quiet) {
    std::cout << "longest quiet: " << (rest->end - rest->start) / 60 << " minutes\n";
  }
}
```

Save that as example.cpp, and run:

```sh
g++ -std=c++20 -iquote hosts/cpp -iquote dist/c example.cpp dist/*.o dist/c/libnightnoise.a -pthread -o dist/example
dist/example
```

It prints:

```text
events: 1
longest quiet: 328 minutes
```

These are the questions that a night can answer. It may last up to 24 hours, and threads may share it.

| A `Night` has | Which returns |
|-|-|
| `departures()` | Each flight that left, with its second, runway, route and tailwind |
| `grounded()` | The flights that hadn't left by morning |
| `levels(point)` | The level at each second |
| `listen(point, threshold)` | A point's average, peak, count of events, loud and quiet seconds, longest quiet period, and every loud and quiet spell |
| `survey(points, threshold)` | That for each point, and all but the average for the neighborhood, which is quiet only while all its points are |
| `sleep(home)` | A home's seconds awake and asleep, its longest sleep, and each awakening with its peak and its flights |
| `survey_sleep(homes)` | That for each home, how many residents were woken, and the flights that are to blame, from the worst down |

dist/c/nightnoise.h describes each field and its range, in the struct whose name doesn't end in `Input`.

### Drawing a route

A route goes down the whole runway, and then through its waypoints.

**Waypoints on the runway are skipped at the route's beginning.** That means those at most 100 m from the nearest point of its center line, at any heading. To allow for rounding, one up to about a thousandth of a millimeter farther out is skipped too, but never one that's a millimeter farther.

**From the first that isn't skipped, all are flown,** even if they come back over the runway. So the aircraft does turn back for one that's beside the runway and more than 100 m out. And a line mustn't begin on a taxiway more than 100 m behind the runway, or the aircraft doubles back to it.

**A short route is extended to 30 km.** An aircraft that passes its last waypoint before it has covered 30 km over the ground, counted from the start of its roll, flies straight on until it has. It keeps its speed, its rate of climb and the direction of the last leg that has any length, which may be the runway. So a stray last point, even a centimeter from the one before, steers the rest of a short route.

**A route of 30 km or more ends at its last waypoint,** even if the aircraft is still heard. So draw it past any home that's farther out. A very long route costs [time and memory](#time-and-memory).

### Typing a noise table

Each row is a distance and the aircraft's level at that distance. List the rows from the nearest to the farthest.

The levels may stay equal from row to row, but not rise. A table whose levels do is refused, as in `aircraft 0: noise row 2 is louder than the row before it`. The mistake may be in either of those rows, and one that leaves the levels in order isn't noticed.

### Choosing a threshold

A second is loud if its level is at or above the threshold, which is 60 dB in the example.

Keep the threshold above every point's background. A point whose background is at or above it is loud all night, so that point and its whole neighborhood get one event and no quiet period, however many flights pass.

### Reading a peak

A `peak` is the highest level, unrounded. Its `peak_at` is the first second within a billionth of a decibel of that, so of two equal flyovers you get the earlier, and the level at that second may not be exactly the peak.

### Handling errors

A bad plan, or a number that's out of range, throws `nightnoise::Error`. Its message says where the number is, with positions counted from 0, as in `wind report 1: direction is 370, but its range is 0 to 360`.

A call that runs out of memory throws `std::bad_alloc`, and the memory that it had taken is lost. Later calls may then run out too, until the program is restarted.

### Time and memory

A point takes about 0.5 ms in the sample town, and 8 ms for a full day of heavy traffic. Time and memory grow with a route's length. With 1,200 flights on routes of 1,000 km, a point takes nearly a second.

A home takes about as long as a point does in a survey. It takes three to five times as long if a day has fifty to several hundred aircraft in the air at once, all of one type on one route.

Flying a plan is slow if the wind holds many flights through many wind reports, and flights that are scheduled after the night count too. A report for every second, or a year's schedule, can then take half a minute. So give just the night's flights, and a report a minute at most.

## Ask who is woken

**Use this to compare plans. It doesn't forecast real sleep.** A home here always wakes at one level and settles after one fixed time, and nothing but aircraft ever wakes it. Real people differ from each other, and from one hour to the next.

Add this to the end of the example's `main`:

```cpp
  const nightnoise::Home home = {
      .point = {.place = {6000, 0}, .height = 4, .background = 32},
      .residents = 2,
      .insulation = 15,      // Taken off the aircraft's level.
      .waking_level = 45,    // Indoors.
      .settling_time = 600,  // How long they stay awake after a second that disturbs.
      .bedtime = 0,
      .rising_time = 7 * 3600,
  };
  for (const nightnoise::Awakening &woken : night.sleep(home).awakenings) {
    std::cout << "awake for " << woken.end - woken.start << " s from second " << woken.start
              << ", woken by flight " << woken.charges[0].flight << "\n";
  }

  nightnoise::Home west_home = home;
  west_home.point = west_end[0];
  west_home.residents = 5;
  for (const nightnoise::Toll &toll : night.survey_sleep({home, west_home}).flights) {
    std::cout << "flight " << toll.flight << ": " << toll.wakings << " wakings, "
              << toll.lost_sleep << " s of lost sleep\n";
  }
```

That adds these lines to what it prints:

```text
awake for 633 s from second 675, woken by flight 0
flight 1: 5 wakings, 3165 s of lost sleep
flight 0: 2 wakings, 1266 s of lost sleep
```

A second in bed disturbs if the aircraft together, less the insulation, reach the waking level. A level that's at most a billionth of a decibel below it counts as reaching it. The background plays no part. The home is awake for that second and the settling time after it, and one unbroken stretch awake is one awakening. As with a spell, its `end` is the first second that's not in it.

A second that disturbs is charged to the loudest flight, and so is the settling that follows. Flights are named by their position in the plan. A flight's `wakings` are residents times the awakenings that it began, and its `lost_sleep` is residents times the seconds that it's charged with. These share out the blame, and aren't what moving the flight would save, since the next one may then wake the same homes. To find that out, fly the changed plan.

## Let the runways take turns

A plan may have a `rota`, which is a list of shifts in order of time. Add this to the end of the example's `main`:

```cpp
  nightnoise::Plan in_turns = plan;
  in_turns.rota = {{.start = 0, .end = 2 * 3600, .runway = 1},
                   {.start = 2 * 3600, .end = 4 * 3600, .runway = 0}};
  for (const nightnoise::Departure &left : nightnoise::Night(in_turns).departures()) {
    std::cout << "flight " << left.flight << " took runway " << left.runway << "\n";
  }
```

That adds these lines to what it prints:

```text
flight 0 took runway 1
flight 1 took runway 1
```

A shift runs from its `start` up to, but not including, its `end`. Both are 0 to 86,400, and may be after the night's end. Shifts may touch or leave gaps, but not overlap.

A flight whose roll begins during a shift takes that runway, whatever the ranks say. If the runway has too much tailwind, is too short or has no route for the flight, the ranks decide among the others, as they do outside the shifts. So both flights above take runway 1: the first for its shift, and the second because the wind has closed runway 0.

`runway_change_spacing` still applies, so a rota can delay flights, and near morning it can ground them. A flight waits for the runway on shift even if the one in use is clear, and chooses again if the shift ends first. So compare `grounded()` too when you compare rotas, since one may look quieter just because it lost a flight. A shift whose runway has no route is accepted, and moves no flights.

## What's proved

Stet's prover checks the rules below for every possible input. Those for sound and sleep take one aircraft's path and loudness as given. The path and loudness are only tested, as are the other things in the next section.

### The input

- Every number that's out of its range is refused. So are a neighborhood with no points, a list with no homes, and a home that doesn't rise later than its bedtime.
- A plan is also refused for any of these faults:
  - wind reports that don't start at second 0, or don't get later
  - a noise table that's empty, whose distances don't increase, or that has a row louder than a nearer one, even if no flight uses it
  - a route with no runway or no waypoint, or with another's runway and destination
  - a flight with no aircraft, or no route from a long enough runway
  - a shift that has no runway, doesn't end later than it starts, or starts before the one before it ends
- Nothing else is refused, and the numbers are used as they were given.

### The departures

- No departure has more tailwind than the limit, by the wind report in force as its roll begins, and that's the tailwind it reports. A wind from straight behind counts in full, one from ahead or abeam not at all, and an oblique one by the cosine of its angle, to within 1e-11 knots.
- Each departure takes a runway that's within the limit, is long enough and has a route to its destination. If one of those is on shift as its roll begins, it takes that. Otherwise, and always in a plan with no shifts, it takes the one of lowest rank. Among equals it takes the one most nearly into the wind, and then the route that's listed first. The direction that's given for a wind of 0 knots makes no difference.
- No flight leaves before its time, after the night, or too soon behind the one ahead. Each is listed exactly once, as departed or as grounded.
- `grounded()` gives its flights in scheduled order, with ties in the plan's order. That the C++ header keeps that order is only tested, on random schedules of up to 100,000 flights.
- Flights leave in scheduled order, each at the first second that these rules allow. One is only overtaken while the wind leaves it no runway.
- Flights are only grounded when these rules let no more leave before morning. A flight never takes a second-best runway to leave sooner, so waiting for a change of runway can ground it.
- Cutting a shift into two that touch, with the same runway, changes no answer, whether of departures, sound or sleep.

### The sound

- The sound is worked out from exactly the flights that left: each once, from the second that it left, with its own route and its own type's noise table.
- At each second, a point's level comes from the background's energy plus that of every aircraft that's under way, as heard at that point's place and height.
- An aircraft is under way from the start of its roll until it has both passed its last waypoint and covered 30 km, or the night ends, and no longer.
- Adding waypoints on the runway to the beginning of a route leaves its aircraft in just the same places at the same seconds.
- Given a point's levels, each unbroken loud spell is exactly one event, loud and quiet seconds add up to the whole night, the peak is the highest level, and no quiet stretch is longer than the one that's reported. The peak's second is the first within a billionth of a decibel of it. Of equal quiet periods, the earliest is reported.
- A neighborhood is loud exactly when one of its points is, and its events, seconds and longest quiet period follow the same rules. Its peak is the highest level at any of its points, and its second is the first at which one came within a billionth of a decibel of that.

### Sleep

- At each second, a home hears the energy of every aircraft that's under way. The flight that's named as the loudest really is the loudest of those, and among equals it's the one that left first. Turning the energy into an indoor level is only tested.
- Given its indoor levels, a home is awake at just the seconds in bed that disturb, or that come at most the settling time after one that did. A second disturbs if an aircraft is under way, and the level is no more than a billionth of a decibel below the waking level. The home's seconds awake and asleep add up to its time in bed.
- Each unbroken stretch awake is exactly one awakening, and they're listed in order. Each has its highest level, and its first second within a billionth of a decibel of that. No sleep is longer than the one that's reported. Of equal sleeps, the earliest is reported.
- Every second awake is charged to exactly one flight, which had left by then: the loudest if the second disturbs, and otherwise that of the second before. An awakening lists each of its flights once, with its seconds, in the order first charged.
- In a list, each home gets the answer that it would alone, and the residents of each home that woke are counted once. Just the flights that are charged with anything are listed, each once, with the right totals and in the right order. Their lost sleep adds up to the residents' time awake.

### Finishing without a crash

Given enough memory, checking the input always finishes without a crash. Once the input has passed, so do flying a plan, `levels`, `listen`, `survey` and `sleep`. So does `survey_sleep`, unless a total doesn't fit in 64 bits. The proofs trust Stet's standard library, including its cosines, powers and logarithms.

## What's only tested

- One aircraft's path and loudness are compared with worked examples, and at random airports with a separate model, to within 1e-9 dB. That covers its roll, climb and turns, the length of its route and how far it has gone, which waypoints are on its runway, the direction that it flies on in, its distance from a point, and reading its noise table. One flight is followed for a whole day. The 100 m limit is tried from both sides, all around random runways, at every heading.
- Tests check that an aircraft gets no louder with distance between its table's rows, or beyond them. That's only proved of the rows themselves.
- The formula for an average is compared with a worked example, and with the same model. It's proved to be given that point's levels.
- The formula for an indoor level is tested by worked examples, and by comparing homes and their flights with a slow model. A sound that's just at the waking level is tried for every whole number of decibels, and for random hundredths.
- Tests check that rounding stays small, and that no level is NaN, or outdoors is below the background. The proofs would count a NaN as quiet.
- Tests check the words of a refusal, and which fault it names. Every number that has a range is tried from C++ at each end of it and beyond, for its name, its positions and its range.
- A test checks that a list of homes takes under three times as long as surveying them, on a full day of heavy traffic.
- Nothing in hosts/cpp/ is proved. Its tests cover the C++ header and threads that share a night, and the office's report is compared line by line.
- The C++ examples on this page are compiled and run, and have to print what's shown.

To check the proofs yourself, run `stet prove`. To run all the tests, run `stet test --scripts`.

## What's checked at run time

Each number's range is checked as it comes in, and so is that a neighborhood has at least one point, that a list has at least one home, and that a home rises later than its bedtime. A program that calls the C functions without nightnoise.hpp has to call the `checked` ones first, or it's stopped with a message that only names a type or a rule.

A total over a list of homes throws if it doesn't fit in 64 bits, which takes more than a hundred million homes.
