// The airport office's morning report on the night in town.hpp.

#include <algorithm>
#include <cinttypes>
#include <cstdio>
#include <ranges>

#include "town.hpp"

using namespace nightnoise;

namespace {

std::string two_digits(int64_t number) { return (number < 10 ? "0" : "") + std::to_string(number); }

std::string clock_time(int64_t second) {
  return two_digits((town::first_hour + second / 3600) % 24) + ":" + two_digits(second / 60 % 60) +
         ":" + two_digits(second % 60);
}

std::string describe(const Flight &flight) {
  return town::aircraft_names[flight.aircraft] + " to the " +
         town::destination_names[flight.destination];
}

std::string describe(const std::optional<Spell> &rest) {
  if (!rest) return "none";
  const int64_t minutes = (rest->end - rest->start) / 60;
  return std::to_string(minutes / 60) + "h" + two_digits(minutes % 60) + " from " +
         clock_time(rest->start);
}

void print_departures(const Plan &plan, const Night &night) {
  std::puts("Due       Left      Runway  Tailwind  Flight");
  for (const Departure &left : night.departures()) {
    const Flight &flight = plan.flights[left.flight];
    std::printf("%s  %s  %-6s  %5.1f kt  %s\n", clock_time(flight.scheduled).c_str(),
                clock_time(left.second).c_str(), town::runway_names[left.runway].c_str(),
                left.tailwind, describe(flight).c_str());
  }
  for (const int64_t index : night.grounded()) {
    const Flight &flight = plan.flights[index];
    std::printf("%s  %-26s  %s\n", clock_time(flight.scheduled).c_str(), "still on the ground",
                describe(flight).c_str());
  }
}

void print_neighborhoods(const Night &night) {
  std::puts("\nNeighborhood  Events   Loud   Peak  Worst average  Longest quiet");
  for (const auto &[name, points, residents] : town::neighborhoods) {
    const auto [heard, reports] = night.survey(points, town::loud);
    const double average = std::ranges::max(reports, {}, &PointReport::average).average;
    std::printf("%-12s  %6" PRId64 "  %3" PRId64 " s  %2.0f dB  %10.0f dB  %s\n", name.c_str(),
                heard.events, heard.loud_seconds, heard.peak, average,
                describe(heard.longest_quiet).c_str());
  }
}

// People who have just been woken give the time only roughly.
constexpr int64_t leeway = 5 * 60;

bool is_around(int64_t second, int64_t start, int64_t end) {
  return end > second - leeway && start <= second + leeway;
}

void print_awakenings(const Plan &plan, const Sleep &sleep, int64_t second) {
  bool was_awake = false;
  for (const Awakening &woken : sleep.awakenings) {
    if (!is_around(second, woken.start, woken.end)) continue;
    was_awake = true;
    std::printf("          awake for %" PRId64 " s from %s, up to %.0f dB indoors\n",
                woken.end - woken.start, clock_time(woken.start).c_str(), woken.peak);
    for (const auto &[index, seconds] : woken.charges) {
      const Flight &flight = plan.flights[index];
      std::printf("            %" PRId64 " s for flight %" PRId64 ", the %s due at %s\n", seconds,
                  index, describe(flight).c_str(), clock_time(flight.scheduled).c_str());
    }
  }
  if (!was_awake) std::puts("          no departure woke that home at about that time");
}

void print_complaints(const Plan &plan, const Night &night) {
  std::puts("\nComplaints");
  for (const auto &[address, home, second] : town::complaints) {
    std::printf("%s  %s\n", clock_time(second).c_str(), address.c_str());

    const std::vector<double> levels = night.levels(home.point);
    const Exposure heard = night.listen(home.point, town::loud).exposure;
    bool is_explained = false;
    for (const auto &[start, end, is_loud] : heard.spells) {
      if (!is_loud || !is_around(second, start, end)) continue;
      is_explained = true;
      std::printf("          loud for %" PRId64 " s from %s, up to %.0f dB\n", end - start,
                  clock_time(start).c_str(),
                  *std::max_element(levels.begin() + start, levels.begin() + end));
    }
    if (!is_explained) std::puts("          no departure was loud there at about that time");
    print_awakenings(plan, night.sleep(home), second);
  }
}

void print_map(const Night &night) {
  std::puts("\nLoud events, over 32 km from west to east (# is ten or more)");
  for (int north = 9000; north >= -8000; north -= 1000) {
    for (int east = -16000; east <= 16000; east += 500) {
      const int64_t events = night.listen(town::bedroom(east, north), town::loud).exposure.events;
      std::putchar(events < 10 ? ".123456789"[events] : '#');
    }
    std::putchar('\n');
  }
}

void print_worst_flights(const Plan &plan, const Night &night) {
  const SleepReport report = night.survey_sleep(town::homes());
  std::printf("\nWorst flights, on a night that woke %" PRId64 " residents\n",
              report.residents_woken);
  std::puts("Due       Wakings  Lost sleep  Flight");
  for (const Toll &toll : report.flights | std::views::take(5)) {
    const Flight &flight = plan.flights[toll.flight];
    std::printf("%s  %7" PRId64 "  %8.0f h  %" PRId64 ", %s\n",
                clock_time(flight.scheduled).c_str(), toll.wakings, toll.lost_sleep / 3600.0,
                toll.flight, describe(flight).c_str());
  }
}

}  // namespace

int main() {
  const Plan plan = town::plan();
  const Night night(plan);
  print_departures(plan, night);
  print_neighborhoods(night);
  print_complaints(plan, night);
  print_map(night);
  print_worst_flights(plan, night);
}
