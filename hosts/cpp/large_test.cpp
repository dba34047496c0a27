// Runs the longest night that a plan may have, with more traffic than any airport, and times it.

#include <chrono>

#include "check.hpp"
#include "town.hpp"

using namespace nightnoise;

namespace {

constexpr int64_t day = 86400;

Plan empty_day() {
  Plan plan = town::plan();
  plan.seconds = day;
  plan.flights.clear();
  plan.winds.clear();
  return plan;
}

// Ninety types of aircraft, and a wind that goes round the compass.
void a_full_day_at_500_points() {
  Plan plan = empty_day();
  for (int i = 3; i < 90; i++) plan.aircraft.push_back(plan.aircraft[i % 3]);
  for (int64_t minute = 0; minute < 1440; minute++) {
    plan.winds.push_back({minute * 60, minute % 360, 12});
    plan.flights.push_back({minute * 60, minute % 90, minute / 7 % 3});
  }
  std::vector<ListeningPoint> points;
  for (int i = 0; i < 500; i++) points.push_back(town::bedroom(i % 50 * 400 - 10000, i / 50 * 500));

  const Night night(plan);
  CHECK(night.departures().size() > 700);
  CHECK(night.departures().size() + night.grounded().size() == plan.flights.size());
  const auto report = night.survey(points, town::loud);
  CHECK(report.points.size() == points.size());
  for (const PointReport &point : report.points) {
    CHECK(point.exposure.loud_seconds + point.exposure.quiet_seconds == day);
    CHECK(point.exposure.loud_seconds <= report.exposure.loud_seconds);
  }
}

void a_departure_every_second() {
  Plan plan = empty_day();
  plan.winds = {{0, 0, 0}};
  plan.aircraft[town::jet].spacing = 1;
  plan.flights.assign(day + 1, {0, town::jet, town::coast});

  const Night night(plan);
  CHECK(night.departures().size() == day && night.grounded().size() == 1);
  const Exposure heard = night.listen(town::bedroom(-1500, 200), town::loud).exposure;
  CHECK(heard.events == 1 && heard.loud_seconds == day);
}

// The tower's worst case, since each report has it look at the whole queue again.
void a_long_queue_held_through_a_wind_report_every_second() {
  Plan plan = empty_day();
  for (int64_t second = 0; second < day; second++) {
    plan.winds.push_back({second, 260 + second % 20, 20});
  }
  plan.winds.back().speed = 0;
  plan.flights.assign(2000, {0, town::jet, town::islands});

  const Night night(plan);
  CHECK(night.departures().size() == 1 && night.departures()[0].second == day - 1);
}

void timed(const char *name, void (*test)()) {
  const auto start = std::chrono::steady_clock::now();
  test();
  const std::chrono::duration<double> taken = std::chrono::steady_clock::now() - start;
  std::printf("%5.2f s  %s\n", taken.count(), name);
}

}  // namespace

int main() {
  timed("a full day at 500 points", a_full_day_at_500_points);
  timed("a departure every second", a_departure_every_second);
  timed("a long queue, held all day", a_long_queue_held_through_a_wind_report_every_second);
}
