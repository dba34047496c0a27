// The library for C++20, with vectors, destructors and exceptions in place of C's duties.
// The generated nightnoise.h gives each field's meaning, unit and range, in the struct whose name
// doesn't end in Input.
#pragma once

#include <cstdint>
#include <memory>
#include <new>
#include <optional>
#include <stdexcept>
#include <string>
#include <vector>

// Without this the C structs have hidden visibility, and gcc warns about each type that holds one.
#ifndef STET_HIDES_NOTHING
#define STET_HIDES_NOTHING
#endif
#include "nightnoise.h"

namespace nightnoise {

using Charge = nightnoise_Charge;
using Departure = nightnoise_Departure;
using Flight = nightnoise_FlightInput;
using Home = nightnoise_HomeInput;
using ListeningPoint = nightnoise_ListeningPointInput;
using NoiseRow = nightnoise_NoiseRowInput;
using Point = nightnoise_PointInput;
using Runway = nightnoise_RunwayInput;
using Shift = nightnoise_ShiftInput;
using Spell = nightnoise_Spell;
using Stretch = nightnoise_Stretch;
using Toll = nightnoise_Toll;
using Wind = nightnoise_WindInput;

// A plan that can't be flown, or a number that's out of its range.
struct Error : std::runtime_error {
  using std::runtime_error::runtime_error;
};

struct Route {
  int64_t runway = 0;
  int64_t destination = 0;
  std::vector<Point> waypoints;
};

struct Aircraft {
  double roll = 0;
  double speed = 0;
  double climb_rate = 0;
  int64_t spacing = 0;
  std::vector<NoiseRow> noise;
};

struct Plan {
  int64_t seconds = 0;
  double tailwind_limit = 0;
  int64_t runway_change_spacing = 0;
  std::vector<Runway> runways;
  std::vector<Route> routes;
  std::vector<Aircraft> aircraft;
  std::vector<Flight> flights;
  std::vector<Wind> winds;
  // The initializer lets a caller leave this out without a warning from -Wextra.
  std::vector<Shift> rota = {};
};

struct Exposure {
  double peak;
  int64_t peak_at;
  int64_t events;
  int64_t loud_seconds;
  int64_t quiet_seconds;
  std::optional<Spell> longest_quiet;
  std::vector<Spell> spells;
};

struct PointReport {
  double average;
  Exposure exposure;
};

struct NeighborhoodReport {
  Exposure exposure;
  std::vector<PointReport> points;
};

struct Awakening {
  int64_t start;
  int64_t end;
  double peak;
  int64_t peak_at;
  std::vector<Charge> charges;
};

struct Sleep {
  int64_t awake_seconds;
  int64_t asleep_seconds;
  std::optional<Stretch> longest_sleep;
  std::vector<Awakening> awakenings;
};

struct SleepReport {
  std::vector<Sleep> homes;
  int64_t residents_woken;
  std::vector<Toll> flights;
};

namespace detail {

// With a capacity of 0, the library only reads the items.
template <class List, class Item>
List lend(const std::vector<Item> &items) {
  return {const_cast<Item *>(items.data()), items.size(), 0};
}

template <class List>
auto to_vector(const List &list) {
  return std::vector(list.data, list.data + list.size);
}

// Frees a value that the library made when the result goes out of scope.
template <class Value>
auto drop_later(Value &value, void (*drop)(Value *)) {
  return std::unique_ptr<Value, void (*)(Value *)>(&value, drop);
}

inline void check(nightnoise_TryStatus status) {
  if (status == nightnoise_OUT_OF_MEMORY) throw std::bad_alloc();
  if (status != nightnoise_RETURNED) throw Error(nightnoise_stopped());
}

inline Exposure from_c(const nightnoise_Exposure &heard) {
  std::optional<Spell> longest_quiet;
  if (heard.longest_quiet.is_some) longest_quiet = heard.longest_quiet.value;
  return {heard.peak,          heard.peak_at, heard.events,           heard.loud_seconds,
          heard.quiet_seconds, longest_quiet, to_vector(heard.spells)};
}

inline PointReport from_c(const nightnoise_PointReport &report) {
  return {report.average, from_c(report.exposure)};
}

inline Sleep from_c(const nightnoise_Sleep &made) {
  Sleep sleep = {made.awake_seconds, made.asleep_seconds, std::nullopt, {}};
  if (made.longest_sleep.is_some) sleep.longest_sleep = made.longest_sleep.value;
  for (size_t i = 0; i < made.awakenings.size; i++) {
    const nightnoise_Awakening &woken = made.awakenings.data[i];
    sleep.awakenings.push_back(
        {woken.start, woken.end, woken.peak, woken.peak_at, to_vector(woken.charges)});
  }
  return sleep;
}

[[noreturn]] inline void refuse(nightnoise_BadInput &problem) {
  const auto guard = drop_later(problem, nightnoise_drop_BadInput);
  throw Error(std::string(problem.message.data, problem.message.size));
}

// Each of these returns the library's own form of what the caller gave, or throws if it has a
// number that's out of range.

inline nightnoise_ListeningPoint checked(const ListeningPoint &point) {
  nightnoise_ListeningPointOrBadInput result;
  check(nightnoise_try_ListeningPointInput_checked(nullptr, &point, &result));
  if (result.kind != nightnoise_ListeningPointOrBadInput_ok) refuse(result.failed);
  return result.ok;
}

inline nightnoise_ListeningPointList checked(const std::vector<ListeningPoint> &points) {
  nightnoise_ListeningPointListOrBadInput result;
  check(nightnoise_try_checked_neighborhood(nullptr, {points.data(), points.size()}, &result));
  if (result.kind != nightnoise_ListeningPointListOrBadInput_ok) refuse(result.failed);
  return result.ok;
}

inline nightnoise_Home checked(const Home &home) {
  nightnoise_HomeOrBadInput result;
  check(nightnoise_try_checked_home(nullptr, &home, &result));
  if (result.kind != nightnoise_HomeOrBadInput_ok) refuse(result.failed);
  return result.ok;
}

inline nightnoise_HomeList checked(const std::vector<Home> &homes) {
  nightnoise_HomeListOrBadInput result;
  check(nightnoise_try_checked_homes(nullptr, {homes.data(), homes.size()}, &result));
  if (result.kind != nightnoise_HomeListOrBadInput_ok) refuse(result.failed);
  return result.ok;
}

inline double checked_threshold(double threshold) {
  nightnoise_F64OrBadInput result;
  check(nightnoise_try_checked_threshold(nullptr, threshold, &result));
  if (result.kind != nightnoise_F64OrBadInput_ok) refuse(result.failed);
  return result.ok;
}

inline nightnoise_Plan checked(const Plan &plan) {
  std::vector<nightnoise_RouteInput> routes;
  for (const Route &route : plan.routes) {
    routes.push_back({.runway = route.runway,
                      .destination = route.destination,
                      .waypoints = lend<nightnoise_PointInputList>(route.waypoints)});
  }

  std::vector<nightnoise_AircraftInput> aircraft;
  for (const Aircraft &type : plan.aircraft) {
    aircraft.push_back({.roll = type.roll,
                        .speed = type.speed,
                        .climb_rate = type.climb_rate,
                        .spacing = type.spacing,
                        .noise = lend<nightnoise_NoiseRowInputList>(type.noise)});
  }

  const nightnoise_PlanInput lent = {
      .seconds = plan.seconds,
      .tailwind_limit = plan.tailwind_limit,
      .runway_change_spacing = plan.runway_change_spacing,
      .runways = lend<nightnoise_RunwayInputList>(plan.runways),
      .routes = lend<nightnoise_RouteInputList>(routes),
      .aircraft = lend<nightnoise_AircraftInputList>(aircraft),
      .flights = lend<nightnoise_FlightInputList>(plan.flights),
      .winds = lend<nightnoise_WindInputList>(plan.winds),
      .rota = lend<nightnoise_ShiftInputList>(plan.rota),
  };
  nightnoise_PlanOrBadInput result;
  check(nightnoise_try_PlanInput_checked(nullptr, &lent, &result));
  if (result.kind != nightnoise_PlanOrBadInput_ok) refuse(result.failed);
  return result.ok;
}

inline nightnoise_Night fly(const Plan &given) {
  nightnoise_Plan plan = checked(given);
  const auto plan_guard = drop_later(plan, nightnoise_drop_Plan);

  nightnoise_NightOrBadPlan result;
  check(nightnoise_try_Night_fly(nullptr, &plan, &result));
  if (result.kind == nightnoise_NightOrBadPlan_ok) return result.ok;

  nightnoise_Text message;
  check(nightnoise_try_BadPlan_message(nullptr, &result.failed, &message));
  const auto guard = drop_later(message, nightnoise_drop_Text);
  throw Error(std::string(message.data, message.size));
}

}  // namespace detail

// A night that has been flown. It doesn't need its plan afterward, and any number of threads may
// use it at once. A call that throws leaves it as it was.
class Night {
 public:
  explicit Night(const Plan &plan) : night_(detail::fly(plan)) {}
  Night(const Night &) = delete;
  Night &operator=(const Night &) = delete;
  ~Night() { nightnoise_drop_Night(&night_); }

  int64_t seconds() const { return nightnoise_Night_seconds(&night_); }

  std::vector<Departure> departures() const {
    return detail::to_vector(nightnoise_Night_departures(&night_));
  }

  std::vector<int64_t> grounded() const {
    return detail::to_vector(nightnoise_Night_grounded(&night_));
  }

  std::vector<double> levels(const ListeningPoint &given) const {
    const nightnoise_ListeningPoint point = detail::checked(given);
    nightnoise_F64List made;
    detail::check(nightnoise_try_Night_levels(nullptr, &night_, &point, &made));
    const auto guard = detail::drop_later(made, nightnoise_drop_F64List);
    return detail::to_vector(made);
  }

  PointReport listen(const ListeningPoint &given, double threshold) const {
    const nightnoise_ListeningPoint point = detail::checked(given);
    threshold = detail::checked_threshold(threshold);
    nightnoise_PointReport made;
    detail::check(nightnoise_try_Night_listen(nullptr, &night_, &point, threshold, &made));
    const auto guard = detail::drop_later(made, nightnoise_drop_PointReport);
    return detail::from_c(made);
  }

  NeighborhoodReport survey(const std::vector<ListeningPoint> &given, double threshold) const {
    nightnoise_ListeningPointList points = detail::checked(given);
    const auto points_guard = detail::drop_later(points, nightnoise_drop_ListeningPointList);
    threshold = detail::checked_threshold(threshold);

    const nightnoise_ListeningPointSlice lent = {points.data, points.size};
    nightnoise_NeighborhoodReport made;
    detail::check(nightnoise_try_Night_survey(nullptr, &night_, lent, threshold, &made));
    const auto guard = detail::drop_later(made, nightnoise_drop_NeighborhoodReport);

    NeighborhoodReport report = {detail::from_c(made.exposure), {}};
    for (size_t i = 0; i < made.points.size; i++) {
      report.points.push_back(detail::from_c(made.points.data[i]));
    }
    return report;
  }

  Sleep sleep(const Home &given) const {
    const nightnoise_Home home = detail::checked(given);
    nightnoise_Sleep made;
    detail::check(nightnoise_try_Night_sleep(nullptr, &night_, &home, &made));
    const auto guard = detail::drop_later(made, nightnoise_drop_Sleep);
    return detail::from_c(made);
  }

  SleepReport survey_sleep(const std::vector<Home> &given) const {
    nightnoise_HomeList homes = detail::checked(given);
    const auto homes_guard = detail::drop_later(homes, nightnoise_drop_HomeList);

    const nightnoise_HomeSlice lent = {homes.data, homes.size};
    nightnoise_SleepReport made;
    detail::check(nightnoise_try_Night_survey_sleep(nullptr, &night_, lent, &made));
    const auto guard = detail::drop_later(made, nightnoise_drop_SleepReport);

    SleepReport report = {{}, made.residents_woken, detail::to_vector(made.flights)};
    for (size_t i = 0; i < made.homes.size; i++) {
      report.homes.push_back(detail::from_c(made.homes.data[i]));
    }
    return report;
  }

 private:
  nightnoise_Night night_;
};

}  // namespace nightnoise
