// Tests what C++ is told about a number that's out of range.

#include <cmath>
#include <functional>
#include <type_traits>

#include "check.hpp"
#include "nightnoise.hpp"

using namespace nightnoise;

namespace {

constexpr ListeningPoint listener = {.place = {6000, 0}, .height = 4, .background = 32};
constexpr Home couple = {.point = listener, .residents = 2, .insulation = 15, .waking_level = 45,
                         .settling_time = 600, .bedtime = 0, .rising_time = 3600};

Plan one_flight() {
  return {
      .seconds = 3600,
      .tailwind_limit = 5,
      .runway_change_spacing = 300,
      .runways = {{.start = {0, 0}, .heading = 90, .length = 2500, .rank = 1}},
      .routes = {{.runway = 0, .destination = 1, .waypoints = {{40000, 0}}}},
      .aircraft = {{.roll = 1800, .speed = 85, .climb_rate = 11, .spacing = 90,
                    .noise = {{60, 99}, {300, 82}, {1200, 64}, {15000, 20}}}},
      .flights = {{.scheduled = 600, .aircraft = 0, .destination = 1}},
      .winds = {{.since = 0, .direction = 90, .speed = 4}},
  };
}

void a_plan_is_told_which_number_is_wrong() {
  Plan plan = one_flight();
  const auto fly = [&] { Night night(plan); };
  plan.runway_change_spacing = 0;
  CHECK(refusal(fly) == "runway_change_spacing is 0, but its range is 1 to 86400");

  plan = one_flight();
  plan.winds.push_back({.since = 1800, .direction = 370, .speed = 4});
  CHECK(refusal(fly) == "wind report 1: direction is 370, but its range is 0 to 360");

  plan = one_flight();
  plan.routes[0].waypoints = {{4000, 0}, {NAN, 0}};
  CHECK(refusal(fly) ==
        "route 0: waypoint 1: east is NaN, but its range is -100000000 to 100000000");
}

void a_noise_table_is_told_which_row_is_louder() {
  Plan plan = one_flight();
  plan.aircraft.push_back(plan.aircraft[0]);
  const auto with_table = [&](const std::vector<NoiseRow> &noise) {
    plan.aircraft[1].noise = noise;
    return refusal([&] { Night night(plan); });
  };
  CHECK(with_table({{60, 99}, {300, 28}, {1200, 64}, {15000, 200}}) ==
        "aircraft 1: noise row 2 is louder than the row before it");

  // This one's levels are right, and it's just listed backward.
  CHECK(with_table({{300, 82}, {60, 99}}) ==
        "aircraft 1 needs a noise table whose distances increase");
}

void a_rota_is_told_which_shift_is_wrong() {
  Plan plan = one_flight();
  plan.runways.push_back({.start = {2500, 0}, .heading = 270, .length = 2500, .rank = 2});
  const auto adding = [&](const Shift &shift) {
    plan.rota = {{1000, 2000, 1}, shift};
    return refusal([&] { Night night(plan); });
  };
  CHECK(adding({2000, 86401, 0}) == "shift 1: end is 86401, but its range is 0 to 86400");
  CHECK(adding({2500, 2500, 0}) == "shift 1 has to end later than it starts");
  CHECK(adding({1999, 3000, 0}) == "shift 1 starts before the one before it ends");
  CHECK(adding({0, 500, 0}) == "shift 1 starts before the one before it ends");
  CHECK(adding({2000, 3000, 2}) == "shift 1 has a runway that isn't in the plan");
}

void a_question_is_told_what_is_wrong_and_leaves_the_night_as_it_was() {
  const Night night(one_flight());
  const ListeningPoint hushed = {.place = {6000, 0}, .height = 4, .background = -1};
  CHECK(refusal([&] { night.survey({listener, listener, hushed}, 60); }) ==
        "point 2: background is -1, but its range is 0 to 200");
  CHECK(refusal([&] { night.survey({listener}, 201); }) ==
        "threshold is 201, but its range is 0 to 200");
  CHECK(refusal([&] { night.survey({}, 60); }) == "a neighborhood needs at least one point");

  const Exposure heard = night.listen(listener, 60).exposure;
  CHECK(heard.events == 1 && heard.spells[1].start == 675 && heard.spells[1].end == 708);
  CHECK(std::abs(heard.peak - 74.49) < 0.005 && heard.peak_at == 691);
  const auto levels = night.levels(listener);
  CHECK(levels[1091] > listener.background && levels[1092] == listener.background);
}

void a_home_is_told_what_is_wrong_and_leaves_the_night_as_it_was() {
  const Night night(one_flight());
  Home drafty = couple, empty = couple, restless = couple;
  drafty.insulation = -1;
  empty.residents = 0;
  restless.bedtime = 1000;
  CHECK(refusal([&] { night.survey_sleep({couple, couple, drafty}); }) ==
        "home 2: insulation is -1, but its range is 0 to 200");
  CHECK(refusal([&] { night.sleep(empty); }) == "residents is 0, but its range is 1 to 1000000");
  for (const int64_t too_soon : {1000, 999}) {
    restless.rising_time = too_soon;
    CHECK(refusal([&] { night.survey_sleep({couple, restless}); }) ==
          "home 1 has to rise later than its bedtime");
    CHECK(refusal([&] { night.sleep(restless); }) == "a home has to rise later than its bedtime");
  }
  CHECK(refusal([&] { night.survey_sleep({}); }) == "a list of homes needs at least one home");

  const Sleep sleep = night.sleep(couple);
  CHECK(sleep.awakenings.size() == 1 && sleep.awake_seconds == 633 && sleep.asleep_seconds == 2967);
  CHECK(sleep.longest_sleep.value().start == 1308 && sleep.longest_sleep.value().end == 3600);
  const Awakening &woken = sleep.awakenings[0];
  CHECK(woken.start == 675 && woken.end == 1308);
  CHECK(std::abs(woken.peak - 59.49) < 0.005 && woken.peak_at == 691);
  CHECK(woken.charges.size() == 1);
  CHECK(woken.charges[0].flight == 0 && woken.charges[0].seconds == 633);
}

template <class Number>
struct Range {
  Number low, high;
  std::string words;
};

const Range<double> coordinate = {-1e8, 1e8, "-100000000 to 100000000"};
const Range<double> decibels = {0, 200, "0 to 200"};
const Range<double> height = {-1e4, 1e4, "-10000 to 10000"};
const Range<double> knots = {0, 1000, "0 to 1000"};
const Range<double> meters = {1, 1e7, "1 to 10000000"};
const Range<double> meters_per_second = {1, 1000, "1 to 1000"};
const Range<int64_t> bearing = {0, 360, "0 to 360"};
const Range<int64_t> period = {1, 86400, "1 to 86400"};
const Range<int64_t> position = {0, int64_t{1} << 56, "0 to 72057594037927936"};
const Range<int64_t> residents = {1, 1000000, "1 to 1000000"};
const Range<int64_t> second = {0, INT64_MAX, "0 to 9223372036854775807"};
const Range<int64_t> up_to_a_day = {0, 86400, "0 to 86400"};

// Checks that the call takes this number at each end of its range, and names it beyond either.
template <class Number>
void try_range(const std::function<void()> &call, Number &number, const std::string &name,
               const Range<Number> &range) {
  const Number original = number;
  for (const Number inside : {range.low, range.high}) {
    // The plan may now have a fault of another kind, such as an aircraft that isn't in it.
    number = inside;
    CHECK(!mentions(refusal(call), "range"));
  }

  std::vector<Number> outside;
  if constexpr (std::is_floating_point_v<Number>) {
    outside = {std::nextafter(range.low, -INFINITY), std::nextafter(range.high, INFINITY),
               -INFINITY, INFINITY, NAN};
  } else {
    outside = {range.low - 1, INT64_MIN};
    if (range.high < INT64_MAX) outside.insert(outside.end(), {range.high + 1, INT64_MAX});
  }
  for (const Number wrong : outside) {
    number = wrong;
    const std::string message = refusal(call);
    CHECK(message.starts_with(name + " is "));
    CHECK(message.ends_with(", but its range is " + range.words));
  }
  number = original;
}

std::string item(const char *noun, size_t at) { return noun + (" " + std::to_string(at) + ": "); }

void every_number_in_a_plan_is_named() {
  Plan plan = one_flight();
  plan.runways.resize(3, plan.runways[0]);
  plan.routes.push_back({.runway = 2, .destination = 1, .waypoints = {{1, 2}, {3, 4}, {5, 6}}});
  plan.aircraft.resize(3, plan.aircraft[0]);
  plan.flights.resize(3, plan.flights[0]);
  plan.winds.push_back({.since = 1800, .direction = 270, .speed = 12});
  plan.rota = {{1000, 2000, 2}, {2000, 5000, 0}};
  const auto fly = [&] { Night night(plan); };
  fly();

  try_range(fly, plan.seconds, "seconds", period);
  try_range(fly, plan.tailwind_limit, "tailwind_limit", knots);
  try_range(fly, plan.runway_change_spacing, "runway_change_spacing", period);
  for (size_t i = 0; Runway &runway : plan.runways) {
    const std::string in = item("runway", i++);
    try_range(fly, runway.start.east, in + "start.east", coordinate);
    try_range(fly, runway.start.north, in + "start.north", coordinate);
    try_range(fly, runway.heading, in + "heading", bearing);
    try_range(fly, runway.length, in + "length", meters);
  }
  for (size_t i = 0; Route &route : plan.routes) {
    const std::string in = item("route", i++);
    try_range(fly, route.runway, in + "runway", position);
    for (size_t j = 0; Point &waypoint : route.waypoints) {
      const std::string in_waypoint = in + item("waypoint", j++);
      try_range(fly, waypoint.east, in_waypoint + "east", coordinate);
      try_range(fly, waypoint.north, in_waypoint + "north", coordinate);
    }
  }
  for (size_t i = 0; Aircraft &aircraft : plan.aircraft) {
    const std::string in = item("aircraft", i++);
    try_range(fly, aircraft.roll, in + "roll", meters);
    try_range(fly, aircraft.speed, in + "speed", meters_per_second);
    try_range(fly, aircraft.climb_rate, in + "climb_rate", meters_per_second);
    try_range(fly, aircraft.spacing, in + "spacing", period);
    for (size_t j = 0; NoiseRow &row : aircraft.noise) {
      const std::string in_row = in + item("noise row", j++);
      try_range(fly, row.distance, in_row + "distance", meters);
      try_range(fly, row.level, in_row + "level", decibels);
    }
  }
  for (size_t i = 0; Flight &flight : plan.flights) {
    const std::string in = item("flight", i++);
    try_range(fly, flight.scheduled, in + "scheduled", second);
    try_range(fly, flight.aircraft, in + "aircraft", position);
  }
  for (size_t i = 0; Wind &wind : plan.winds) {
    const std::string in = item("wind report", i++);
    try_range(fly, wind.since, in + "since", second);
    try_range(fly, wind.direction, in + "direction", bearing);
    try_range(fly, wind.speed, in + "speed", knots);
  }
  for (size_t i = 0; Shift &shift : plan.rota) {
    const std::string in = item("shift", i++);
    try_range(fly, shift.start, in + "start", up_to_a_day);
    try_range(fly, shift.end, in + "end", up_to_a_day);
    try_range(fly, shift.runway, in + "runway", position);
  }
}

void try_point(const std::function<void()> &call, ListeningPoint &point, const std::string &in) {
  try_range(call, point.place.east, in + "place.east", coordinate);
  try_range(call, point.place.north, in + "place.north", coordinate);
  try_range(call, point.height, in + "height", height);
  try_range(call, point.background, in + "background", decibels);
}

void every_number_in_a_question_is_named() {
  const Night night(one_flight());
  std::vector<ListeningPoint> points(3, listener);
  double threshold = 60;
  const auto levels = [&] { night.levels(points[0]); };
  const auto listen = [&] { night.listen(points[0], threshold); };
  const auto survey = [&] { night.survey(points, threshold); };

  try_point(levels, points[0], "");
  try_point(listen, points[0], "");
  for (size_t i = 0; i < points.size(); i++) try_point(survey, points[i], item("point", i));
  try_range(listen, threshold, "threshold", decibels);
  try_range(survey, threshold, "threshold", decibels);
}

void try_home(const std::function<void()> &call, Home &given, const std::string &in) {
  try_point(call, given.point, in + "point.");
  try_range(call, given.residents, in + "residents", residents);
  try_range(call, given.insulation, in + "insulation", decibels);
  try_range(call, given.waking_level, in + "waking_level", decibels);
  try_range(call, given.settling_time, in + "settling_time", up_to_a_day);
  try_range(call, given.bedtime, in + "bedtime", up_to_a_day);
  try_range(call, given.rising_time, in + "rising_time", up_to_a_day);
}

void every_number_in_a_home_is_named() {
  const Night night(one_flight());
  std::vector<Home> homes(3, couple);
  const auto sleep = [&] { night.sleep(homes[0]); };
  const auto survey_sleep = [&] { night.survey_sleep(homes); };

  try_home(sleep, homes[0], "");
  for (size_t i = 0; i < homes.size(); i++) try_home(survey_sleep, homes[i], item("home", i));
}

}  // namespace

int main() {
  every_number_in_a_plan_is_named();
  every_number_in_a_question_is_named();
  every_number_in_a_home_is_named();
  a_plan_is_told_which_number_is_wrong();
  a_noise_table_is_told_which_row_is_louder();
  a_rota_is_told_which_shift_is_wrong();
  a_question_is_told_what_is_wrong_and_leaves_the_night_as_it_was();
  a_home_is_told_what_is_wrong_and_leaves_the_night_as_it_was();
}
