// Tests the words of every refusal that C++ can get, and that a refused question leaves its night
// as it was.

#include <cmath>
#include <functional>
#include <string>
#include <tuple>
#include <type_traits>

#include "check.hpp"
#include "nightnoise.hpp"
#include "samples.hpp"

using namespace nightnoise;
using namespace samples;

namespace {

// Returns the message of the Error that the call throws.
template <class Call>
std::string refusal(Call call) {
  try {
    call();
  } catch (const Error &error) {
    return error.what();
  }
  return "nothing was thrown";
}

bool mentions(const std::string &message, const char *word) {
  return message.find(word) != std::string::npos;
}

void a_plan_is_told_which_number_is_wrong() {
  Plan plan = one_flight();
  const auto fly = [&] { Night night(plan); };
  plan.runway_change_spacing = 0;
  CHECK(refusal(fly) == "runway_change_spacing is 0, but its range is 1 to 86400");

  plan = one_flight();
  plan.winds.push_back({.since = 1800, .direction = 370, .speed = 4});
  CHECK(refusal(fly) == "wind report 1: direction is 370, but its range is 0 to 360");

  plan = one_flight();
  plan.routes[0].waypoints = {{4000, 0}, {NAN, 0}};
  CHECK(refusal(fly) ==
        "route 0: waypoint 1: east is NaN, but its range is -100000000 to 100000000");

  plan = one_flight();
  plan.tailwind_limit = NAN;
  CHECK(refusal(fly) == "tailwind_limit is NaN, but its range is 0 to 1000");

  plan = one_flight();
  plan.aircraft[0].noise[0].distance = 0;
  CHECK(refusal(fly) == "aircraft 0: noise row 0: distance is 0, but its range is 1 to 10000000");

  plan = one_flight();
  plan.seconds = 86401;
  CHECK(refusal(fly) == "seconds is 86401, but its range is 1 to 86400");
}

void a_plan_is_told_which_part_is_wrong() {
  const auto after = [](void (*spoil)(Plan &)) {
    Plan plan = turning_wind();
    spoil(plan);
    return refusal([&] { Night night(plan); });
  };
  CHECK(after([](Plan &plan) { plan.winds.clear(); }) ==
        "the first wind report has to be at second 0");
  CHECK(after([](Plan &plan) { plan.winds[1].since = 0; }) ==
        "wind report 1 isn't later than the one before it");
  CHECK(after([](Plan &plan) { plan.aircraft[0].noise.clear(); }) ==
        "aircraft 0 needs a noise table whose distances increase");
  CHECK(after([](Plan &plan) { plan.routes[1].runway = 2; }) ==
        "route 1 starts from a runway that isn't in the plan");
  CHECK(after([](Plan &plan) { plan.routes[2].waypoints.clear(); }) == "route 2 has no waypoints");
  CHECK(after([](Plan &plan) { plan.routes[2].destination = city; }) ==
        "route 2 has the same runway and destination as an earlier one");
  CHECK(after([](Plan &plan) { plan.flights[1].aircraft = 7; }) ==
        "flight 1 has an aircraft that isn't in the plan");
  CHECK(after([](Plan &plan) { plan.routes.pop_back(); }) ==
        "flight 2 has no route to its destination from a long enough runway");
}

void a_noise_table_is_told_which_row_is_louder() {
  Plan plan = one_flight();
  plan.aircraft.push_back(plan.aircraft[0]);
  const auto with_table = [&](const std::vector<NoiseRow> &noise) {
    plan.aircraft[1].noise = noise;
    return refusal([&] { Night night(plan); });
  };
  CHECK(with_table({{60, 99}, {300, 28}, {1200, 64}, {15000, 200}}) ==
        "aircraft 1: noise row 2 is louder than the row before it");

  // This one's levels are right, and it's just listed backward.
  CHECK(with_table({{300, 82}, {60, 99}}) ==
        "aircraft 1 needs a noise table whose distances increase");
}

void a_rota_is_told_which_shift_is_wrong() {
  Plan plan = one_flight();
  plan.runways.push_back({.start = {2500, 0}, .heading = 270, .length = 2500, .rank = 2});
  const auto adding = [&](const Shift &shift) {
    plan.rota = {{1000, 2000, 1}, shift};
    return refusal([&] { Night night(plan); });
  };
  CHECK(adding({2000, 86401, 0}) == "shift 1: end is 86401, but its range is 0 to 86400");
  CHECK(adding({2500, 2500, 0}) == "shift 1 has to end later than it starts");
  CHECK(adding({1999, 3000, 0}) == "shift 1 starts before the one before it ends");
  CHECK(adding({0, 500, 0}) == "shift 1 starts before the one before it ends");
  CHECK(adding({2000, 3000, 2}) == "shift 1 has a runway that isn't in the plan");
}

// Each of these returns an answer in a form that has ==.

auto comparable(const Exposure &heard) {
  std::vector<std::tuple<int64_t, int64_t, bool>> spells;
  for (const Spell &spell : heard.spells) spells.push_back({spell.start, spell.end, spell.is_loud});
  return std::tuple(heard.events, heard.peak, heard.peak_at, spells);
}

auto comparable(const Awakening &woken) {
  std::vector<std::pair<int64_t, int64_t>> charges;
  for (const Charge &charge : woken.charges) charges.push_back({charge.flight, charge.seconds});
  return std::tuple(woken.start, woken.end, woken.peak, woken.peak_at, charges);
}

auto comparable(const Sleep &sleep) {
  std::vector<decltype(comparable(Awakening{}))> awakenings;
  for (const Awakening &woken : sleep.awakenings) awakenings.push_back(comparable(woken));
  const Stretch rest = sleep.longest_sleep.value();
  return std::tuple(sleep.awake_seconds, sleep.asleep_seconds, rest.start, rest.end, awakenings);
}

// Checks that a night of `one_flight` answers as a new one does. library_test.cpp has the answers.
void check_is_as_flown(const Night &night) {
  const Night fresh(one_flight());
  CHECK(night.levels(listener) == fresh.levels(listener));
  CHECK(comparable(night.listen(listener, 60).exposure) ==
        comparable(fresh.listen(listener, 60).exposure));
  CHECK(comparable(night.sleep(couple)) == comparable(fresh.sleep(couple)));
}

void a_question_is_told_what_is_wrong_and_leaves_the_night_as_it_was() {
  const Night night(one_flight());
  const ListeningPoint hushed = {.place = {6000, 0}, .height = 4, .background = -1};
  const ListeningPoint nowhere = {.place = {INFINITY, 0}, .height = 4, .background = 32};
  CHECK(refusal([&] { night.levels(nowhere); }) ==
        "place.east is Infinity, but its range is -100000000 to 100000000");
  CHECK(refusal([&] { night.survey({listener, listener, hushed}, 60); }) ==
        "point 2: background is -1, but its range is 0 to 200");
  CHECK(refusal([&] { night.survey({listener}, 201); }) ==
        "threshold is 201, but its range is 0 to 200");
  CHECK(refusal([&] { night.listen(listener, NAN); }) ==
        "threshold is NaN, but its range is 0 to 200");
  CHECK(refusal([&] { night.survey({}, 60); }) == "a neighborhood needs at least one point");

  check_is_as_flown(night);
}

void a_home_is_told_what_is_wrong_and_leaves_the_night_as_it_was() {
  const Night night(one_flight());
  Home drafty = couple, empty = couple, restless = couple;
  drafty.insulation = -1;
  empty.residents = 0;
  restless.bedtime = 1000;
  CHECK(refusal([&] { night.survey_sleep({couple, couple, drafty}); }) ==
        "home 2: insulation is -1, but its range is 0 to 200");
  CHECK(refusal([&] { night.sleep(empty); }) == "residents is 0, but its range is 1 to 1000000");
  for (const int64_t too_soon : {1000, 999}) {
    restless.rising_time = too_soon;
    CHECK(refusal([&] { night.survey_sleep({couple, restless}); }) ==
          "home 1 has to rise later than its bedtime");
    CHECK(refusal([&] { night.sleep(restless); }) == "a home has to rise later than its bedtime");
  }
  CHECK(refusal([&] { night.survey_sleep({}); }) == "a list of homes needs at least one home");

  check_is_as_flown(night);
}

template <class Number>
struct Range {
  Number low, high;
  std::string words;
};

const Range<double> coordinate = {-1e8, 1e8, "-100000000 to 100000000"};
const Range<double> decibels = {0, 200, "0 to 200"};
const Range<double> height = {-1e4, 1e4, "-10000 to 10000"};
const Range<double> knots = {0, 1000, "0 to 1000"};
const Range<double> meters = {1, 1e7, "1 to 10000000"};
const Range<double> meters_per_second = {1, 1000, "1 to 1000"};
const Range<int64_t> bearing = {0, 360, "0 to 360"};
const Range<int64_t> period = {1, 86400, "1 to 86400"};
const Range<int64_t> position = {0, int64_t{1} << 56, "0 to 72057594037927936"};
const Range<int64_t> residents = {1, 1000000, "1 to 1000000"};
const Range<int64_t> second = {0, INT64_MAX, "0 to 9223372036854775807"};
const Range<int64_t> up_to_a_day = {0, 86400, "0 to 86400"};

// Checks that the call takes this number at each end of its range, and names it beyond either.
template <class Number>
void try_range(const std::function<void()> &call, Number &number, const std::string &name,
               const Range<Number> &range) {
  const Number original = number;
  for (const Number inside : {range.low, range.high}) {
    // The plan may now have a fault of another kind, such as an aircraft that isn't in it.
    number = inside;
    CHECK(!mentions(refusal(call), "range"));
  }

  std::vector<Number> outside;
  if constexpr (std::is_floating_point_v<Number>) {
    outside = {std::nextafter(range.low, -INFINITY), std::nextafter(range.high, INFINITY),
               -INFINITY, INFINITY, NAN};
  } else {
    outside = {range.low - 1, INT64_MIN};
    if (range.high < INT64_MAX) outside.insert(outside.end(), {range.high + 1, INT64_MAX});
  }
  for (const Number wrong : outside) {
    number = wrong;
    const std::string message = refusal(call);
    CHECK(message.starts_with(name + " is "));
    CHECK(message.ends_with(", but its range is " + range.words));
  }
  number = original;
}

std::string item(const char *noun, size_t at) { return noun + (" " + std::to_string(at) + ": "); }

void every_number_in_a_plan_is_named() {
  Plan plan = one_flight();
  plan.runways.resize(3, plan.runways[0]);
  plan.routes.push_back({.runway = 2, .destination = 1, .waypoints = {{1, 2}, {3, 4}, {5, 6}}});
  plan.aircraft.resize(3, plan.aircraft[0]);
  plan.flights.resize(3, plan.flights[0]);
  plan.winds.push_back({.since = 1800, .direction = 270, .speed = 12});
  plan.rota = {{1000, 2000, 2}, {2000, 5000, 0}};
  const auto fly = [&] { Night night(plan); };
  fly();

  try_range(fly, plan.seconds, "seconds", period);
  try_range(fly, plan.tailwind_limit, "tailwind_limit", knots);
  try_range(fly, plan.runway_change_spacing, "runway_change_spacing", period);
  for (size_t i = 0; Runway &runway : plan.runways) {
    const std::string in = item("runway", i++);
    try_range(fly, runway.start.east, in + "start.east", coordinate);
    try_range(fly, runway.start.north, in + "start.north", coordinate);
    try_range(fly, runway.heading, in + "heading", bearing);
    try_range(fly, runway.length, in + "length", meters);
  }
  for (size_t i = 0; Route &route : plan.routes) {
    const std::string in = item("route", i++);
    try_range(fly, route.runway, in + "runway", position);
    for (size_t j = 0; Point &waypoint : route.waypoints) {
      const std::string in_waypoint = in + item("waypoint", j++);
      try_range(fly, waypoint.east, in_waypoint + "east", coordinate);
      try_range(fly, waypoint.north, in_waypoint + "north", coordinate);
    }
  }
  for (size_t i = 0; Aircraft &aircraft : plan.aircraft) {
    const std::string in = item("aircraft", i++);
    try_range(fly, aircraft.roll, in + "roll", meters);
    try_range(fly, aircraft.speed, in + "speed", meters_per_second);
    try_range(fly, aircraft.climb_rate, in + "climb_rate", meters_per_second);
    try_range(fly, aircraft.spacing, in + "spacing", period);
    for (size_t j = 0; NoiseRow &row : aircraft.noise) {
      const std::string in_row = in + item("noise row", j++);
      try_range(fly, row.distance, in_row + "distance", meters);
      try_range(fly, row.level, in_row + "level", decibels);
    }
  }
  for (size_t i = 0; Flight &flight : plan.flights) {
    const std::string in = item("flight", i++);
    try_range(fly, flight.scheduled, in + "scheduled", second);
    try_range(fly, flight.aircraft, in + "aircraft", position);
  }
  for (size_t i = 0; Wind &wind : plan.winds) {
    const std::string in = item("wind report", i++);
    try_range(fly, wind.since, in + "since", second);
    try_range(fly, wind.direction, in + "direction", bearing);
    try_range(fly, wind.speed, in + "speed", knots);
  }
  for (size_t i = 0; Shift &shift : plan.rota) {
    const std::string in = item("shift", i++);
    try_range(fly, shift.start, in + "start", up_to_a_day);
    try_range(fly, shift.end, in + "end", up_to_a_day);
    try_range(fly, shift.runway, in + "runway", position);
  }
}

void try_point(const std::function<void()> &call, ListeningPoint &point, const std::string &in) {
  try_range(call, point.place.east, in + "place.east", coordinate);
  try_range(call, point.place.north, in + "place.north", coordinate);
  try_range(call, point.height, in + "height", height);
  try_range(call, point.background, in + "background", decibels);
}

void every_number_in_a_question_is_named() {
  const Night night(one_flight());
  std::vector<ListeningPoint> points(3, listener);
  double threshold = 60;
  const auto levels = [&] { night.levels(points[0]); };
  const auto listen = [&] { night.listen(points[0], threshold); };
  const auto survey = [&] { night.survey(points, threshold); };

  try_point(levels, points[0], "");
  try_point(listen, points[0], "");
  for (size_t i = 0; i < points.size(); i++) try_point(survey, points[i], item("point", i));
  try_range(listen, threshold, "threshold", decibels);
  try_range(survey, threshold, "threshold", decibels);
}

void try_home(const std::function<void()> &call, Home &given, const std::string &in) {
  try_point(call, given.point, in + "point.");
  try_range(call, given.residents, in + "residents", residents);
  try_range(call, given.insulation, in + "insulation", decibels);
  try_range(call, given.waking_level, in + "waking_level", decibels);
  try_range(call, given.settling_time, in + "settling_time", up_to_a_day);
  try_range(call, given.bedtime, in + "bedtime", up_to_a_day);
  try_range(call, given.rising_time, in + "rising_time", up_to_a_day);
}

void every_number_in_a_home_is_named() {
  const Night night(one_flight());
  std::vector<Home> homes(3, couple);
  const auto sleep = [&] { night.sleep(homes[0]); };
  const auto survey_sleep = [&] { night.survey_sleep(homes); };

  try_home(sleep, homes[0], "");
  for (size_t i = 0; i < homes.size(); i++) try_home(survey_sleep, homes[i], item("home", i));
}

}  // namespace

int main() {
  every_number_in_a_plan_is_named();
  every_number_in_a_question_is_named();
  every_number_in_a_home_is_named();
  a_plan_is_told_which_number_is_wrong();
  a_plan_is_told_which_part_is_wrong();
  a_noise_table_is_told_which_row_is_louder();
  a_rota_is_told_which_shift_is_wrong();
  a_question_is_told_what_is_wrong_and_leaves_the_night_as_it_was();
  a_home_is_told_what_is_wrong_and_leaves_the_night_as_it_was();
}
