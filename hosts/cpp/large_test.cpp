// Runs the longest night that a plan may have, with more traffic than any airport, and times it.

#include <chrono>
#include <ctime>

#include "check.hpp"
#include "town.hpp"

using namespace nightnoise;

namespace {

constexpr int64_t day = 86400;

Plan empty_day() {
  Plan plan = town::plan();
  plan.seconds = day;
  plan.flights.clear();
  plan.winds.clear();
  return plan;
}

// Ninety types of aircraft, and a wind that goes round the compass.
Plan full_day() {
  Plan plan = empty_day();
  for (int i = 3; i < 90; i++) plan.aircraft.push_back(plan.aircraft[i % 3]);
  for (int64_t minute = 0; minute < 1440; minute++) {
    plan.winds.push_back({minute * 60, minute % 360, 12});
    plan.flights.push_back({minute * 60, minute % 90, minute / 7 % 3});
  }
  return plan;
}

std::vector<ListeningPoint> grid_of_500() {
  std::vector<ListeningPoint> points;
  for (int i = 0; i < 500; i++) points.push_back(town::bedroom(i % 50 * 400 - 10000, i / 50 * 500));
  return points;
}

void a_full_day_at_500_points() {
  const Plan plan = full_day();
  const std::vector<ListeningPoint> points = grid_of_500();
  const Night night(plan);
  CHECK(night.departures().size() > 700);
  CHECK(night.departures().size() + night.grounded().size() == plan.flights.size());
  const auto report = night.survey(points, town::loud);
  CHECK(report.points.size() == points.size());
  for (const PointReport &point : report.points) {
    CHECK(point.exposure.loud_seconds + point.exposure.quiet_seconds == day);
    CHECK(point.exposure.loud_seconds <= report.exposure.loud_seconds);
  }
}

Home in_bed_all_day(const ListeningPoint &point) {
  return {.point = point, .residents = 1000000, .insulation = 15, .waking_level = 45,
          .settling_time = 60, .bedtime = 0, .rising_time = day};
}

void a_full_day_in_500_homes() {
  const Night night(full_day());
  const std::vector<ListeningPoint> points = grid_of_500();
  std::vector<Home> homes;
  for (const ListeningPoint &point : points) homes.push_back(in_bed_all_day(point));

  const std::clock_t start = std::clock();
  night.survey(points, town::loud);
  const std::clock_t surveyed = std::clock();
  const SleepReport report = night.survey_sleep(homes);

  // The two take about the same processor time. The margin is for a busy machine.
  CHECK(std::clock() - surveyed < 3 * (surveyed - start));

  int64_t awake = 0, awakenings = 0, lost_sleep = 0, wakings = 0;
  for (const Sleep &sleep : report.homes) {
    CHECK(sleep.awake_seconds + sleep.asleep_seconds == day);
    awake += sleep.awake_seconds;
    awakenings += sleep.awakenings.size();
  }
  for (const Toll &toll : report.flights) {
    lost_sleep += toll.lost_sleep;
    wakings += toll.wakings;
  }
  CHECK(report.homes.size() == homes.size() && awakenings > 10000);
  CHECK(lost_sleep == 1000000 * awake && wakings == 1000000 * awakenings);
}

Plan a_jet_every_second() {
  Plan plan = empty_day();
  plan.winds = {{0, 0, 0}};
  plan.aircraft[town::jet].spacing = 1;
  plan.flights.assign(day + 1, {0, town::jet, town::coast});
  return plan;
}

void a_departure_every_second() {
  const Night night(a_jet_every_second());
  CHECK(night.departures().size() == day && night.grounded().size() == 1);
  const Exposure heard = night.listen(town::bedroom(-1500, 200), town::loud).exposure;
  CHECK(heard.events == 1 && heard.loud_seconds == day);
}

// The home is behind the runway, so each flight is the loudest in the second that it leaves.
void one_awakening_with_a_flight_for_every_second() {
  const Night night(a_jet_every_second());
  const SleepReport report = night.survey_sleep({in_bed_all_day(town::bedroom(-1700, 0))});
  CHECK(report.homes[0].awakenings.size() == 1);
  CHECK(report.homes[0].awakenings[0].charges.size() == day && report.flights.size() == day);
  for (int64_t i = 0; i < day; i++) {
    CHECK(report.flights[i].flight == i && report.flights[i].lost_sleep == 1000000);
  }
}

// The tower's worst case, since each report has it look at the whole queue again.
void a_long_queue_held_through_a_wind_report_every_second() {
  Plan plan = empty_day();
  for (int64_t second = 0; second < day; second++) {
    plan.winds.push_back({second, 260 + second % 20, 20});
  }
  plan.winds.back().speed = 0;
  plan.flights.assign(2000, {0, town::jet, town::islands});

  const Night night(plan);
  CHECK(night.departures().size() == 1 && night.departures()[0].second == day - 1);
}

// The longest rota that a plan can have.
void a_shift_and_a_departure_every_second() {
  Plan plan = a_jet_every_second();
  plan.runway_change_spacing = 1;
  for (int64_t second = 0; second < day; second++) {
    plan.rota.push_back({second, second + 1, second % 2});
  }

  const auto departures = Night(plan).departures();
  CHECK(departures.size() == day);
  for (const Departure &left : departures) CHECK(left.runway == left.second % 2);
}

void timed(const char *name, void (*test)()) {
  const auto start = std::chrono::steady_clock::now();
  test();
  const std::chrono::duration<double> taken = std::chrono::steady_clock::now() - start;
  std::printf("%5.2f s  %s\n", taken.count(), name);
}

}  // namespace

int main() {
  timed("a full day at 500 points", a_full_day_at_500_points);
  timed("a full day in 500 homes, and at their points", a_full_day_in_500_homes);
  timed("a departure every second", a_departure_every_second);
  timed("one awakening of 86,400 flights", one_awakening_with_a_flight_for_every_second);
  timed("a long queue, held all day", a_long_queue_held_through_a_wind_report_every_second);
  timed("a shift and a departure every second", a_shift_and_a_departure_every_second);
}
