// Tests the built library's answers as C++ sees them. Its refusals are in refusal_test.cpp.

#include <algorithm>
#include <cmath>
#include <random>
#include <thread>

#include "check.hpp"
#include "nightnoise.hpp"
#include "samples.hpp"

using namespace nightnoise;
using namespace samples;

namespace {

void the_wind_chooses_the_runways() {
  const Night night(turning_wind());
  const auto left = night.departures();
  CHECK(left.size() == 2);
  CHECK(left[0].flight == 1 && left[0].second == 1000);
  CHECK(left[0].runway == eastward && left[0].route == 0 && left[0].tailwind == 5);
  CHECK(left[1].flight == 0 && left[1].second == 2400);
  CHECK(left[1].runway == westward && left[1].route == 1 && left[1].tailwind == 0);
  CHECK(night.grounded() == std::vector<int64_t>{2});
}

void an_oblique_wind_can_close_a_runway() {
  Plan plan = turning_wind();
  plan.winds = {{.since = 0, .direction = 315, .speed = 7},
                {.since = 2000, .direction = 315, .speed = 7.9}};
  const auto left = Night(plan).departures();
  CHECK(left.size() == 2 && left[0].runway == eastward && left[1].runway == westward);
  CHECK(std::abs(left[0].tailwind - 7 / std::sqrt(2.0)) < 1e-12);
}

void a_shift_overrides_the_ranks_but_not_the_wind() {
  Plan plan = turning_wind();
  plan.rota = {{.start = 0, .end = 2000, .runway = westward},
               {.start = 2000, .end = 3600, .runway = eastward}};
  const auto left = Night(plan).departures();
  CHECK(left.size() == 2);
  CHECK(left[0].second == 1000 && left[0].runway == westward);
  CHECK(left[1].second == 2400 && left[1].runway == westward);
}

void departures_are_spaced() {
  Plan plan = turning_wind();
  plan.flights.assign(3, {.scheduled = 1900, .aircraft = 0, .destination = city});
  const auto left = Night(plan).departures();
  CHECK(left.size() == 3 && left[1].runway == eastward && left[2].runway == westward);
  CHECK(left[0].second == 1900 && left[1].second == 1960 && left[2].second == 2060);
}

void grounded_flights_come_in_scheduled_order() {
  Plan plan = turning_wind();
  plan.winds = {{.since = 0, .direction = 270, .speed = 20}};
  plan.flights = {{900, 0, island}, {600, 0, island}};
  CHECK(Night(plan).grounded() == std::vector<int64_t>{1, 0});
  plan.flights.insert(plan.flights.end(), {{4000, 0, island}, {600, 0, island}});
  CHECK(Night(plan).grounded() == std::vector<int64_t>{1, 3, 0, 2});
}

// The wind, the queue and the night's end each ground some of these, and many are due together.
void check_grounded_order(int64_t flight_count) {
  std::mt19937 random(flight_count);
  Plan plan = turning_wind();
  plan.flights.clear();
  std::vector<int64_t> expected;
  for (int64_t flight = 0; flight < flight_count; flight++) {
    const int64_t scheduled = random() % 50 * 100;
    plan.flights.push_back({scheduled, 0, random() % 2 ? city : island});
    expected.push_back(flight);
  }

  const Night night(plan);
  for (const Departure &left : night.departures()) std::erase(expected, left.flight);
  std::ranges::stable_sort(expected, {}, [&](int64_t at) { return plan.flights[at].scheduled; });
  CHECK(night.grounded() == expected);
}

// The proof of their order doesn't reach nightnoise.hpp.
void any_number_of_grounded_flights_keep_their_order() {
  for (int64_t count = 0; count <= 300; count++) check_grounded_order(count);
  check_grounded_order(100000);
}

void a_point_hears_its_flyover() {
  const Night night(turning_wind());
  const Exposure heard = night.listen(east_point, 60).exposure;
  CHECK(heard.events == 1 && heard.loud_seconds == 18 && heard.quiet_seconds == 3582);
  CHECK(std::abs(heard.peak - 67.96) < 0.005 && heard.peak_at == 1060);

  const auto levels = night.levels(east_point);
  CHECK(levels.size() == 3600 && levels[0] == 30 && levels[1060] == heard.peak);
}

void a_point_hears_a_jet_until_its_route_ends() {
  const Night night(one_flight());
  const Exposure heard = night.listen(listener, 60).exposure;
  CHECK(heard.events == 1 && heard.spells[1].start == 675 && heard.spells[1].end == 708);
  CHECK(std::abs(heard.peak - 74.49) < 0.005 && heard.peak_at == 691);
  const auto levels = night.levels(listener);
  CHECK(levels[1091] > listener.background && levels[1092] == listener.background);
}

// The aircraft is 400 meters up as it passes over either point.
void a_neighborhood_peaks_on_its_hill() {
  ListeningPoint hill = west_point;
  hill.height = 200;
  const Exposure heard = Night(turning_wind()).survey({east_point, hill}, 60).exposure;
  CHECK(std::abs(heard.peak - 73.98) < 0.005 && heard.peak_at == 2460);
}

void a_neighborhood_rests_between_its_events() {
  const auto report = Night(turning_wind()).survey({east_point, west_point}, 60);
  CHECK(report.exposure.events == 2 && report.exposure.spells.size() == 5);
  const Spell rest = report.exposure.longest_quiet.value();
  CHECK(rest.start == 1069 && rest.end == 2451 && !rest.is_loud);
  CHECK(report.points.size() == 2 && report.points[1].exposure.peak_at == 2460);
}

void a_night_can_be_all_quiet_or_all_loud() {
  Plan plan = turning_wind();
  plan.flights.clear();
  const Night night(plan);
  CHECK(night.departures().empty() && night.grounded().empty());
  CHECK(std::abs(night.listen(east_point, 60).average - 30) < 1e-9);
  CHECK(night.listen(east_point, 60).exposure.longest_quiet.value().end == night.seconds());
  CHECK(!night.listen(east_point, 30).exposure.longest_quiet);
}

void one_flight_wakes_a_home_once() {
  const Sleep sleep = Night(one_flight()).sleep(couple);
  CHECK(sleep.awakenings.size() == 1 && sleep.awake_seconds == 633 && sleep.asleep_seconds == 2967);
  CHECK(sleep.longest_sleep.value().start == 1308 && sleep.longest_sleep.value().end == 3600);
  const Awakening &woken = sleep.awakenings[0];
  CHECK(woken.start == 675 && woken.end == 1308);
  CHECK(std::abs(woken.peak - 59.49) < 0.005 && woken.peak_at == 691);
  CHECK(woken.charges.size() == 1);
  CHECK(woken.charges[0].flight == 0 && woken.charges[0].seconds == 633);
}

// A home that's woken by the same seconds that are loud at a threshold of 60.
Home quick_to_settle(const ListeningPoint &point, int64_t residents) {
  return {.point = point, .residents = residents, .insulation = 15, .waking_level = 45,
          .settling_time = 100, .bedtime = 0, .rising_time = 3600};
}

void each_side_of_town_is_woken_by_its_own_flight() {
  Home napping = quick_to_settle(east_point, 1);
  napping.bedtime = 1060;
  napping.rising_time = 1070;
  const SleepReport report = Night(turning_wind()).survey_sleep(
      {quick_to_settle(east_point, 2), quick_to_settle(west_point, 5), napping});
  CHECK(report.homes.size() == 3 && report.residents_woken == 8);
  CHECK(report.homes[0].awakenings.size() == 1 && report.homes[0].awakenings[0].start == 1051);
  CHECK(report.homes[1].awakenings.size() == 1 && report.homes[1].awakenings[0].start == 2451);
  CHECK(report.homes[2].awake_seconds == 10 && !report.homes[2].longest_sleep);

  CHECK(report.flights.size() == 2);
  const Toll west = report.flights[0], east = report.flights[1];
  CHECK(west.flight == 0 && west.wakings == 5 && west.lost_sleep == 5 * 118);
  CHECK(east.flight == 1 && east.wakings == 3 && east.lost_sleep == 2 * 118 + 10);
}

void threads_can_share_a_night() {
  const Night night(turning_wind());
  std::vector<std::jthread> threads;
  for (const ListeningPoint &point : {east_point, west_point, east_point, west_point}) {
    threads.emplace_back([&night, point, alone = Night(turning_wind()).levels(point)] {
      for (int round = 0; round < 200; round++) {
        CHECK(night.levels(point) == alone);
      }
    });
  }
}

void threads_can_survey_sleep_at_once() {
  const Night night(turning_wind());
  std::vector<std::jthread> threads;
  for (int64_t residents = 1; residents <= 4; residents++) {
    threads.emplace_back([&night, residents] {
      for (int round = 0; round < 200; round++) {
        const SleepReport report = night.survey_sleep({quick_to_settle(east_point, residents)});
        CHECK(report.flights.size() == 1 && report.flights[0].lost_sleep == residents * 118);
      }
    });
  }
}

}  // namespace

int main() {
  the_wind_chooses_the_runways();
  an_oblique_wind_can_close_a_runway();
  a_shift_overrides_the_ranks_but_not_the_wind();
  departures_are_spaced();
  grounded_flights_come_in_scheduled_order();
  any_number_of_grounded_flights_keep_their_order();
  a_point_hears_its_flyover();
  a_point_hears_a_jet_until_its_route_ends();
  a_neighborhood_peaks_on_its_hill();
  a_neighborhood_rests_between_its_events();
  a_night_can_be_all_quiet_or_all_loud();
  one_flight_wakes_a_home_once();
  each_side_of_town_is_woken_by_its_own_flight();
  threads_can_share_a_night();
  threads_can_survey_sleep_at_once();
}
