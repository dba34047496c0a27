// The plans, points and homes that library_test.cpp and refusal_test.cpp share.
#pragma once

#include "nightnoise.hpp"

namespace samples {

using namespace nightnoise;

constexpr int64_t eastward = 0, westward = 1;
constexpr int64_t city = 10, island = 20;
constexpr ListeningPoint east_point = {.place = {5000, 0}, .height = 0, .background = 30};
constexpr ListeningPoint west_point = {.place = {-3000, 0}, .height = 0, .background = 30};

// An hour in which the tailwind on the preferred runway goes from the limit to just over it.
inline Plan turning_wind() {
  return {
      .seconds = 3600,
      .tailwind_limit = 5,
      .runway_change_spacing = 100,
      .runways = {{.start = {0, 0}, .heading = 90, .length = 2000, .rank = 1},
                  {.start = {2000, 0}, .heading = 270, .length = 2000, .rank = 2}},
      .routes = {{eastward, city, {{20000, 0}}},
                 {westward, city, {{-18000, 0}}},
                 {eastward, island, {{2000, 18000}}}},
      .aircraft = {{.roll = 1000, .speed = 100, .climb_rate = 10, .spacing = 60,
                    .noise = {{.distance = 100, .level = 80}}}},
      .flights = {{.scheduled = 2400, .aircraft = 0, .destination = city},
                  {.scheduled = 1000, .aircraft = 0, .destination = city},
                  {.scheduled = 2100, .aircraft = 0, .destination = island}},
      .winds = {{.since = 0, .direction = 270, .speed = 5},
                {.since = 2000, .direction = 270, .speed = 5.1}},
  };
}

constexpr ListeningPoint listener = {.place = {6000, 0}, .height = 4, .background = 32};
constexpr Home couple = {.point = listener, .residents = 2, .insulation = 15, .waking_level = 45,
                         .settling_time = 600, .bedtime = 0, .rising_time = 3600};

// An hour in which one jet flies over the couple's home.
inline Plan one_flight() {
  return {
      .seconds = 3600,
      .tailwind_limit = 5,
      .runway_change_spacing = 300,
      .runways = {{.start = {0, 0}, .heading = 90, .length = 2500, .rank = 1}},
      .routes = {{.runway = 0, .destination = 1, .waypoints = {{40000, 0}}}},
      .aircraft = {{.roll = 1800, .speed = 85, .climb_rate = 11, .spacing = 90,
                    .noise = {{60, 99}, {300, 82}, {1200, 64}, {15000, 20}}}},
      .flights = {{.scheduled = 600, .aircraft = 0, .destination = 1}},
      .winds = {{.since = 0, .direction = 90, .speed = 4}},
  };
}

}  // namespace samples
