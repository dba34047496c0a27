// Tests what C++ is told about a number that's out of range.

#include <cmath>

#include "check.hpp"
#include "nightnoise.hpp"

using namespace nightnoise;

namespace {

constexpr ListeningPoint home = {.place = {6000, 0}, .height = 4, .background = 32};

Plan one_flight() {
  return {
      .seconds = 3600,
      .tailwind_limit = 5,
      .runway_change_spacing = 300,
      .runways = {{.start = {0, 0}, .heading = 90, .length = 2500, .rank = 1}},
      .routes = {{.runway = 0, .destination = 1, .waypoints = {{40000, 0}}}},
      .aircraft = {{.roll = 1800, .speed = 85, .climb_rate = 11, .spacing = 90,
                    .noise = {{60, 99}, {300, 82}, {1200, 64}, {15000, 20}}}},
      .flights = {{.scheduled = 600, .aircraft = 0, .destination = 1}},
      .winds = {{.since = 0, .direction = 90, .speed = 4}},
  };
}

void a_plan_is_told_which_number_is_wrong() {
  Plan plan = one_flight();
  const auto fly = [&] { Night night(plan); };
  plan.runway_change_spacing = 0;
  CHECK(refusal(fly) == "runway_change_spacing is 0, but its range is 1 to 86400");

  plan = one_flight();
  plan.winds.push_back({.since = 1800, .direction = 370, .speed = 4});
  CHECK(refusal(fly) == "wind report 1: direction is 370, but its range is 0 to 360");

  plan = one_flight();
  plan.routes[0].waypoints = {{4000, 0}, {NAN, 0}};
  CHECK(refusal(fly) ==
        "route 0: waypoint 1: east is NaN, but its range is -100000000 to 100000000");
}

void a_question_is_told_what_is_wrong_and_leaves_the_night_as_it_was() {
  const Night night(one_flight());
  const ListeningPoint hushed = {.place = {6000, 0}, .height = 4, .background = -1};
  CHECK(refusal([&] { night.survey({home, home, hushed}, 60); }) ==
        "point 2: background is -1, but its range is 0 to 200");
  CHECK(refusal([&] { night.survey({home}, 201); }) ==
        "threshold is 201, but its range is 0 to 200");
  CHECK(refusal([&] { night.survey({}, 60); }) == "a neighborhood needs at least one point");

  const Exposure heard = night.listen(home, 60).exposure;
  CHECK(heard.events == 1 && heard.spells[1].start == 675 && heard.spells[1].end == 708);
  CHECK(std::abs(heard.peak - 74.49) < 0.005 && heard.peak_at == 691);
  const auto levels = night.levels(home);
  CHECK(levels[1091] > home.background && levels[1092] == home.background);
}

}  // namespace

int main() {
  a_plan_is_told_which_number_is_wrong();
  a_question_is_told_what_is_wrong_and_leaves_the_night_as_it_was();
}
