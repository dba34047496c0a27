// An invented airport and the town around it, on a night from 23:00 to 07:00.
#pragma once

#include <string>
#include <vector>

#include "nightnoise.hpp"

namespace town {

using namespace nightnoise;

// Outdoors. It's about 45 dB in a bedroom whose window is ajar.
constexpr double loud = 60;
constexpr int first_hour = 23;

constexpr int64_t at(int hour, int minute) {
  return (hour + 24 - first_hour) % 24 * 3600 + minute * 60;
}

constexpr ListeningPoint bedroom(double east, double north) {
  return {.place = {east, north}, .height = 4, .background = 32};
}

// Everyone sleeps with a window ajar, and takes ten minutes to get back to sleep.
constexpr Home home_at(const ListeningPoint &point, int64_t residents) {
  return {.point = point, .residents = residents, .insulation = 15, .waking_level = 45,
          .settling_time = 600, .bedtime = at(23, 0), .rising_time = at(6, 30)};
}

enum { runway_09, runway_27, runway_20 };
enum { coast, capital, islands };
enum { turboprop, jet, freighter };

inline const std::vector<std::string> runway_names = {"09", "27", "20"};
inline const std::vector<std::string> destination_names = {"coast", "capital", "islands"};
inline const std::vector<std::string> aircraft_names = {"turboprop", "jet", "freighter"};

// Runway 09 is preferred, since it leads over the marsh. After midnight the wind swings to the west
// and sends the flights over the town instead, until it drops toward dawn.
inline Plan plan() {
  return {
      .seconds = at(7, 0),
      .tailwind_limit = 5,
      .runway_change_spacing = 300,
      .runways = {{.start = {-1500, 0}, .heading = 90, .length = 3000, .rank = 1},
                  {.start = {1500, 0}, .heading = 270, .length = 3000, .rank = 3},
                  {.start = {300, 800}, .heading = 200, .length = 1600, .rank = 2}},
      .routes = {{runway_09, coast, {{6000, 0}, {9000, -1500}, {35000, -20000}}},
                 {runway_09, capital, {{5000, 0}, {7000, 2000}, {9000, 35000}}},
                 {runway_09, islands, {{40000, 0}}},
                 {runway_27, coast, {{-6000, 0}, {-8500, -2000}, {-12000, -35000}}},
                 {runway_27, capital, {{-5000, 0}, {-8000, 1500}, {-25000, 30000}}},
                 {runway_20, coast, {{-1500, -4100}, {0, -30000}}}},
      .aircraft = {{.roll = 1100, .speed = 65, .climb_rate = 7, .spacing = 60,
                    .noise = {{60, 88}, {300, 73}, {1200, 57}, {4800, 38}, {15000, 17}}},
                   {.roll = 1800, .speed = 85, .climb_rate = 11, .spacing = 90,
                    .noise = {{60, 99}, {300, 82}, {1200, 64}, {4800, 42}, {15000, 20}}},
                   {.roll = 2600, .speed = 90, .climb_rate = 8, .spacing = 150,
                    .noise = {{60, 105}, {300, 88}, {1200, 70}, {4800, 48}, {15000, 26}}}},
      .flights = {{at(23, 5), jet, capital},     {at(23, 5), jet, coast},
                  {at(23, 40), turboprop, islands}, {at(0, 20), freighter, capital},
                  {at(1, 15), freighter, coast}, {at(1, 15), jet, capital},
                  {at(2, 10), turboprop, coast}, {at(2, 45), freighter, capital},
                  {at(3, 30), turboprop, islands}, {at(4, 20), freighter, coast},
                  {at(5, 28), jet, capital},     {at(6, 0), jet, coast},
                  {at(6, 0), jet, capital},      {at(6, 0), turboprop, coast},
                  {at(6, 35), jet, islands},     {at(6, 58), freighter, coast},
                  {at(6, 59), jet, capital}},
      .winds = {{at(23, 0), 100, 6}, {at(0, 0), 210, 8}, {at(1, 0), 250, 11},
                {at(3, 0), 280, 14}, {at(5, 30), 300, 4}},
  };
}

struct Neighborhood {
  std::string name;
  std::vector<ListeningPoint> points;
  int64_t residents_per_point;
};

inline const std::vector<Neighborhood> neighborhoods = {
    {"Old Town", {bedroom(-4200, 300), bedroom(-5500, -400), bedroom(-6500, 600)}, 1200},
    {"Weavers Hill", {bedroom(-9500, 3500), bedroom(-8500, 4500)}, 700},
    {"Southgate", {bedroom(-1200, -3500), bedroom(-2500, -4200)}, 900},
    {"Marsh End", {bedroom(7500, -1800), bedroom(9000, -2500)}, 60},
    {"Northfield", {bedroom(-500, 4500), bedroom(1000, 5200)}, 800},
};

// Each point of a neighborhood stands for all who live around it.
inline std::vector<Home> homes() {
  std::vector<Home> all;
  for (const auto &[name, points, residents] : neighborhoods) {
    for (const ListeningPoint &point : points) all.push_back(home_at(point, residents));
  }
  return all;
}

struct Complaint {
  std::string address;
  Home home;
  int64_t second;
};

inline const std::vector<Complaint> complaints = {
    {"4 Bell Lane", home_at(bedroom(-5200, 200), 2), at(1, 15)},
    {"19 Loom Street", home_at(bedroom(-9000, 4000), 4), at(2, 50)},
    {"2 Orchard Way", home_at(bedroom(300, 4800), 1), at(3, 45)},
};

}  // namespace town
