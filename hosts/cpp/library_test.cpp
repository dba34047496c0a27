// Tests the built library as C++ sees it.

#include <algorithm>
#include <cmath>
#include <random>
#include <thread>

#include "check.hpp"
#include "nightnoise.hpp"

using namespace nightnoise;

namespace {

constexpr int64_t eastward = 0, westward = 1;
constexpr int64_t city = 10, island = 20;
constexpr ListeningPoint east_point = {.place = {5000, 0}, .height = 0, .background = 30};
constexpr ListeningPoint west_point = {.place = {-3000, 0}, .height = 0, .background = 30};

// An hour in which the tailwind on the preferred runway goes from the limit to just over it.
Plan turning_wind() {
  return {
      .seconds = 3600,
      .tailwind_limit = 5,
      .runway_change_spacing = 100,
      .runways = {{.start = {0, 0}, .heading = 90, .length = 2000, .rank = 1},
                  {.start = {2000, 0}, .heading = 270, .length = 2000, .rank = 2}},
      .routes = {{eastward, city, {{20000, 0}}},
                 {westward, city, {{-18000, 0}}},
                 {eastward, island, {{2000, 18000}}}},
      .aircraft = {{.roll = 1000, .speed = 100, .climb_rate = 10, .spacing = 60,
                    .noise = {{.distance = 100, .level = 80}}}},
      .flights = {{.scheduled = 2400, .aircraft = 0, .destination = city},
                  {.scheduled = 1000, .aircraft = 0, .destination = city},
                  {.scheduled = 2100, .aircraft = 0, .destination = island}},
      .winds = {{.since = 0, .direction = 270, .speed = 5},
                {.since = 2000, .direction = 270, .speed = 5.1}},
  };
}

void the_wind_chooses_the_runways() {
  const Night night(turning_wind());
  const auto left = night.departures();
  CHECK(left.size() == 2);
  CHECK(left[0].flight == 1 && left[0].second == 1000);
  CHECK(left[0].runway == eastward && left[0].route == 0 && left[0].tailwind == 5);
  CHECK(left[1].flight == 0 && left[1].second == 2400);
  CHECK(left[1].runway == westward && left[1].route == 1 && left[1].tailwind == 0);
  CHECK(night.grounded() == std::vector<int64_t>{2});
}

void an_oblique_wind_can_close_a_runway() {
  Plan plan = turning_wind();
  plan.winds = {{.since = 0, .direction = 315, .speed = 7},
                {.since = 2000, .direction = 315, .speed = 7.9}};
  const auto left = Night(plan).departures();
  CHECK(left.size() == 2 && left[0].runway == eastward && left[1].runway == westward);
  CHECK(std::abs(left[0].tailwind - 7 / std::sqrt(2.0)) < 1e-12);
}

void a_shift_overrides_the_ranks_but_not_the_wind() {
  Plan plan = turning_wind();
  plan.rota = {{.start = 0, .end = 2000, .runway = westward},
               {.start = 2000, .end = 3600, .runway = eastward}};
  const auto left = Night(plan).departures();
  CHECK(left.size() == 2);
  CHECK(left[0].second == 1000 && left[0].runway == westward);
  CHECK(left[1].second == 2400 && left[1].runway == westward);
}

void departures_are_spaced() {
  Plan plan = turning_wind();
  plan.flights.assign(3, {.scheduled = 1900, .aircraft = 0, .destination = city});
  const auto left = Night(plan).departures();
  CHECK(left.size() == 3 && left[1].runway == eastward && left[2].runway == westward);
  CHECK(left[0].second == 1900 && left[1].second == 1960 && left[2].second == 2060);
}

void grounded_flights_come_in_scheduled_order() {
  Plan plan = turning_wind();
  plan.winds = {{.since = 0, .direction = 270, .speed = 20}};
  plan.flights = {{900, 0, island}, {600, 0, island}};
  CHECK(Night(plan).grounded() == std::vector<int64_t>{1, 0});
  plan.flights.insert(plan.flights.end(), {{4000, 0, island}, {600, 0, island}});
  CHECK(Night(plan).grounded() == std::vector<int64_t>{1, 3, 0, 2});
}

// The wind, the queue and the night's end each ground some of these, and many are due together.
void check_grounded_order(int64_t flight_count) {
  std::mt19937 random(flight_count);
  Plan plan = turning_wind();
  plan.flights.clear();
  std::vector<int64_t> expected;
  for (int64_t flight = 0; flight < flight_count; flight++) {
    const int64_t scheduled = random() % 50 * 100;
    plan.flights.push_back({scheduled, 0, random() % 2 ? city : island});
    expected.push_back(flight);
  }

  const Night night(plan);
  for (const Departure &left : night.departures()) std::erase(expected, left.flight);
  std::ranges::stable_sort(expected, {}, [&](int64_t at) { return plan.flights[at].scheduled; });
  CHECK(night.grounded() == expected);
}

// The proof of their order doesn't reach nightnoise.hpp.
void any_number_of_grounded_flights_keep_their_order() {
  for (int64_t count = 0; count <= 300; count++) check_grounded_order(count);
  check_grounded_order(100000);
}

void a_point_hears_its_flyover() {
  const Night night(turning_wind());
  const Exposure heard = night.listen(east_point, 60).exposure;
  CHECK(heard.events == 1 && heard.loud_seconds == 18 && heard.quiet_seconds == 3582);
  CHECK(std::abs(heard.peak - 67.96) < 0.005 && heard.peak_at == 1060);

  const auto levels = night.levels(east_point);
  CHECK(levels.size() == 3600 && levels[0] == 30 && levels[1060] == heard.peak);
}

// The aircraft is 400 meters up as it passes over either point.
void a_neighborhood_peaks_on_its_hill() {
  ListeningPoint hill = west_point;
  hill.height = 200;
  const Exposure heard = Night(turning_wind()).survey({east_point, hill}, 60).exposure;
  CHECK(std::abs(heard.peak - 73.98) < 0.005 && heard.peak_at == 2460);
}

void a_neighborhood_rests_between_its_events() {
  const auto report = Night(turning_wind()).survey({east_point, west_point}, 60);
  CHECK(report.exposure.events == 2 && report.exposure.spells.size() == 5);
  const Spell rest = report.exposure.longest_quiet.value();
  CHECK(rest.start == 1069 && rest.end == 2451 && !rest.is_loud);
  CHECK(report.points.size() == 2 && report.points[1].exposure.peak_at == 2460);
}

void a_night_can_be_all_quiet_or_all_loud() {
  Plan plan = turning_wind();
  plan.flights.clear();
  const Night night(plan);
  CHECK(night.departures().empty() && night.grounded().empty());
  CHECK(std::abs(night.listen(east_point, 60).average - 30) < 1e-9);
  CHECK(night.listen(east_point, 60).exposure.longest_quiet.value().end == night.seconds());
  CHECK(!night.listen(east_point, 30).exposure.longest_quiet);
}

// A home that's woken by the same seconds that are loud at a threshold of 60.
Home quick_to_settle(const ListeningPoint &point, int64_t residents) {
  return {.point = point, .residents = residents, .insulation = 15, .waking_level = 45,
          .settling_time = 100, .bedtime = 0, .rising_time = 3600};
}

void each_side_of_town_is_woken_by_its_own_flight() {
  Home napping = quick_to_settle(east_point, 1);
  napping.bedtime = 1060;
  napping.rising_time = 1070;
  const SleepReport report = Night(turning_wind()).survey_sleep(
      {quick_to_settle(east_point, 2), quick_to_settle(west_point, 5), napping});
  CHECK(report.homes.size() == 3 && report.residents_woken == 8);
  CHECK(report.homes[0].awakenings.size() == 1 && report.homes[0].awakenings[0].start == 1051);
  CHECK(report.homes[1].awakenings.size() == 1 && report.homes[1].awakenings[0].start == 2451);
  CHECK(report.homes[2].awake_seconds == 10 && !report.homes[2].longest_sleep);

  CHECK(report.flights.size() == 2);
  const Toll west = report.flights[0], east = report.flights[1];
  CHECK(west.flight == 0 && west.wakings == 5 && west.lost_sleep == 5 * 118);
  CHECK(east.flight == 1 && east.wakings == 3 && east.lost_sleep == 2 * 118 + 10);
}

void a_bad_plan_throws() {
  Plan plan = turning_wind();
  const auto fly = [&] { Night night(plan); };
  plan.flights[1].aircraft = 7;
  CHECK(refusal(fly) == "flight 1 has an aircraft that isn't in the plan");

  plan = turning_wind();
  plan.tailwind_limit = NAN;
  CHECK(mentions(refusal(fly), "tailwind_limit is NaN"));

  plan = turning_wind();
  plan.aircraft[0].noise[0].distance = 0;
  CHECK(mentions(refusal(fly), "distance is 0"));

  plan = turning_wind();
  plan.seconds = 86401;
  CHECK(mentions(refusal(fly), "seconds is 86401"));
}

void a_refusal_names_its_fault() {
  const auto after = [](void (*spoil)(Plan &)) {
    Plan plan = turning_wind();
    spoil(plan);
    return refusal([&] { Night night(plan); });
  };
  CHECK(after([](Plan &plan) { plan.winds.clear(); }) ==
        "the first wind report has to be at second 0");
  CHECK(after([](Plan &plan) { plan.winds[1].since = 0; }) ==
        "wind report 1 isn't later than the one before it");
  CHECK(after([](Plan &plan) { plan.aircraft[0].noise.clear(); }) ==
        "aircraft 0 needs a noise table whose distances increase");
  CHECK(after([](Plan &plan) { plan.routes[1].runway = 2; }) ==
        "route 1 starts from a runway that isn't in the plan");
  CHECK(after([](Plan &plan) { plan.routes[2].waypoints.clear(); }) == "route 2 has no waypoints");
  CHECK(after([](Plan &plan) { plan.routes[2].destination = city; }) ==
        "route 2 has the same runway and destination as an earlier one");
  CHECK(after([](Plan &plan) { plan.routes.pop_back(); }) ==
        "flight 2 has no route to its destination from a long enough runway");
}

void a_bad_question_throws_and_leaves_the_night_usable() {
  const Night night(turning_wind());
  const ListeningPoint nowhere = {.place = {INFINITY, 0}, .height = 0, .background = 30};
  CHECK(mentions(refusal([&] { night.levels(nowhere); }), "place.east is Infinity"));
  CHECK(mentions(refusal([&] { night.listen(east_point, NAN); }), "threshold is NaN"));
  CHECK(mentions(refusal([&] { night.survey({}, 60); }), "at least one point"));
  CHECK(night.listen(east_point, 60).exposure.events == 1);
}

void threads_can_share_a_night() {
  const Night night(turning_wind());
  std::vector<std::jthread> threads;
  for (const ListeningPoint &point : {east_point, west_point, east_point, west_point}) {
    threads.emplace_back([&night, point, alone = Night(turning_wind()).levels(point)] {
      for (int round = 0; round < 200; round++) {
        CHECK(night.levels(point) == alone);
      }
    });
  }
}

void threads_can_survey_sleep_at_once() {
  const Night night(turning_wind());
  std::vector<std::jthread> threads;
  for (int64_t residents = 1; residents <= 4; residents++) {
    threads.emplace_back([&night, residents] {
      for (int round = 0; round < 200; round++) {
        const SleepReport report = night.survey_sleep({quick_to_settle(east_point, residents)});
        CHECK(report.flights.size() == 1 && report.flights[0].lost_sleep == residents * 118);
      }
    });
  }
}

}  // namespace

int main() {
  the_wind_chooses_the_runways();
  an_oblique_wind_can_close_a_runway();
  a_shift_overrides_the_ranks_but_not_the_wind();
  departures_are_spaced();
  grounded_flights_come_in_scheduled_order();
  any_number_of_grounded_flights_keep_their_order();
  a_point_hears_its_flyover();
  a_neighborhood_peaks_on_its_hill();
  a_neighborhood_rests_between_its_events();
  a_night_can_be_all_quiet_or_all_loud();
  each_side_of_town_is_woken_by_its_own_flight();
  a_bad_plan_throws();
  a_refusal_names_its_fault();
  a_bad_question_throws_and_leaves_the_night_usable();
  threads_can_share_a_night();
  threads_can_survey_sleep_at_once();
}
