// What C++ passes in, before its numbers are known to be in range. The library's entry points would
// turn a bad number away by themselves, but they couldn't say which one it was.
//
// Each type here mirrors the one whose name it begins with, which says what its fields mean.

import ./home { Home }
import ./plan { Aircraft, Flight, Plan, Route, Runway }
import ./rota { Shift }
import ./sky { ListeningPoint }
import ./sound { NoiseRow }
import ./units {
  Bearing, Coordinate, Decibels, Height, Knots, Meters, MetersPerSecond, Period, Point, Residents,
  Second, UpToADay,
}
import ./wind { Wind }

// Says what's wrong, with each field named as the caller writes it.
pub data BadInput { message: Text }

pub data PointInput { east: F64, north: F64 }
pub data RunwayInput { start: PointInput, heading: Int, length: F64, rank: Int }
pub data RouteInput { runway: Int, destination: Int, waypoints: List<PointInput> }
pub data NoiseRowInput { distance: F64, level: F64 }

pub data AircraftInput {
  roll: F64,
  speed: F64,
  climb_rate: F64,
  spacing: Int,
  noise: List<NoiseRowInput>,
}

pub data FlightInput { scheduled: Int, aircraft: Int, destination: Int }
pub data WindInput { since: Int, direction: Int, speed: F64 }
pub data ShiftInput { start: Int, end: Int, runway: Int }

pub data PlanInput {
  seconds: Int,
  tailwind_limit: F64,
  runway_change_spacing: Int,
  runways: List<RunwayInput>,
  routes: List<RouteInput>,
  aircraft: List<AircraftInput>,
  flights: List<FlightInput>,
  winds: List<WindInput>,
  rota: List<ShiftInput> = [],
}

pub data ListeningPointInput { place: PointInput, height: F64, background: F64 }

pub data HomeInput {
  point: ListeningPointInput,
  residents: Int,
  insulation: F64,
  waking_level: F64,
  settling_time: Int,
  bedtime: Int,
  rising_time: Int,
}

// Returns the plan that has these numbers, or names one that's out of range.
export fn PlanInput.checked(self) -> Plan fails BadInput {
  claim never panics
  claim terminates
  claim if succeeds {
    @matches(result)
  } else {
    every plan: Plan { not @matches(plan) }
  }

  Plan {
    seconds: period("seconds", @seconds),
    tailwind_limit: knots("tailwind_limit", @tailwind_limit),
    runway_change_spacing: period("runway_change_spacing", @runway_change_spacing),
    runways: check_each("runway", @runways, runway => runway.checked()),
    routes: check_each("route", @routes, route => route.checked()),
    aircraft: check_each("aircraft", @aircraft, aircraft => aircraft.checked()),
    flights: check_each("flight", @flights, flight => flight.checked()),
    winds: check_each("wind report", @winds, wind => wind.checked()),
    rota: check_each("shift", @rota, shift => shift.checked()),
  }
}

// Returns the point that has these numbers, or names one that's out of range.
export fn ListeningPointInput.checked(self) -> ListeningPoint fails BadInput {
  claim never panics
  claim terminates
  claim if succeeds {
    @matches(result)
  } else {
    every point: ListeningPoint { not @matches(point) }
  }

  ListeningPoint {
    place: check_field("place", @place, place => place.checked()),
    height: height("height", @height),
    background: decibels("background", @background),
  }
}

// Returns the points for a survey, or says why they can't make one.
export fn checked_neighborhood(points: [ListeningPointInput]) -> List<ListeningPoint>
    fails BadInput {
  claim never panics
  claim terminates
  claim fails == (points.is_empty() or any point in points { point.checked() fails _ })
  claim if succeeds {
    result.size == points.size and every at, point in points { point.matches(result[at]) }
  }

  if points.is_empty() {
    fail BadInput { message: "a neighborhood needs at least one point" }
  }

  check_each("point", points, point => point.checked())
}

export fn checked_threshold(threshold: F64) -> Decibels fails BadInput {
  claim never panics
  claim terminates
  claim if succeeds { result == threshold } else { Decibels.of(threshold) is none }

  decibels("threshold", threshold)
}

// Returns the home that has these numbers, or says what's wrong with them.
export fn checked_home(given: HomeInput) -> Home fails BadInput {
  claim never panics
  claim terminates
  claim if succeeds {
    given.matches(result) and result.bedtime < result.rising_time
  } else {
    given.rising_time <= given.bedtime or every home: Home { not given.matches(home) }
  }

  home = given.checked()
  check_rising("a home", home)
  home
}

// Returns the homes for a survey of their sleep, or says why they can't make one.
export fn checked_homes(given: [HomeInput]) -> List<Home> fails BadInput {
  claim never panics
  claim terminates
  claim fails == (given.is_empty() or any home in given { checked_home(home) fails _ })
  claim if succeeds {
    result.size == given.size
      and every at, home in result { given[at].matches(home) and home.bedtime < home.rising_time }
  }

  if given.is_empty() {
    fail BadInput { message: "a list of homes needs at least one home" }
  }

  homes = check_each("home", given, home => home.checked())
  for at, home in homes { check_rising("home {at}", home) }

  homes
}

fn check_rising(name: Str, home: Home) {
  if home.rising_time <= home.bedtime {
    fail BadInput { message: "{name} has to rise later than its bedtime" }
  }
}

// This only checks the ranges, and its callers then call `check_rising`. That refusal has the home
// as its subject, which is "a home" by itself and "home 1" in a list, so only they can word it.
fn HomeInput.checked(self) -> Home {
  Home {
    point: check_field("point", @point, point => point.checked()),
    residents: residents("residents", @residents),
    insulation: decibels("insulation", @insulation),
    waking_level: decibels("waking_level", @waking_level),
    settling_time: up_to_a_day("settling_time", @settling_time),
    bedtime: up_to_a_day("bedtime", @bedtime),
    rising_time: up_to_a_day("rising_time", @rising_time),
  }
}

fn RunwayInput.checked(self) -> Runway {
  Runway {
    start: check_field("start", @start, start => start.checked()),
    heading: bearing("heading", @heading),
    length: meters("length", @length),
    rank: @rank,
  }
}

fn RouteInput.checked(self) -> Route {
  Route {
    runway: position("runway", @runway),
    destination: @destination,
    waypoints: check_each("waypoint", @waypoints, point => point.checked()),
  }
}

fn PointInput.checked(self) -> Point {
  Point { east: coordinate("east", @east), north: coordinate("north", @north) }
}

fn AircraftInput.checked(self) -> Aircraft {
  Aircraft {
    roll: meters("roll", @roll),
    speed: meters_per_second("speed", @speed),
    climb_rate: meters_per_second("climb_rate", @climb_rate),
    spacing: period("spacing", @spacing),
    noise: check_each("noise row", @noise, row => row.checked()),
  }
}

fn NoiseRowInput.checked(self) -> NoiseRow {
  NoiseRow { distance: meters("distance", @distance), level: decibels("level", @level) }
}

fn FlightInput.checked(self) -> Flight {
  Flight {
    scheduled: second("scheduled", @scheduled),
    aircraft: position("aircraft", @aircraft),
    destination: @destination,
  }
}

fn WindInput.checked(self) -> Wind {
  Wind {
    since: second("since", @since),
    direction: bearing("direction", @direction),
    speed: knots("speed", @speed),
  }
}

fn ShiftInput.checked(self) -> Shift {
  Shift {
    start: up_to_a_day("start", @start),
    end: up_to_a_day("end", @end),
    runway: position("runway", @runway),
  }
}

// Checks a field that has fields of its own, and adds its name to the message if it fails.
fn check_field<Input, Item>(
  field: Str,
  input: Input,
  check: fn(Input) -> Item fails BadInput,
) -> Item {
  check(input) catch problem { fail BadInput { message: "{field}.{problem.message}" } }
}

// Checks a list's items in order, and adds the position of one that fails to its message.
fn check_each<Input, Item>(
  noun: Str,
  inputs: [Input],
  check: fn(Input) -> Item fails BadInput,
) -> List<Item> {
  claim fails == any input in inputs { check(input) fails _ }
  claim if succeeds {
    result.size == inputs.size and every at, input in inputs { identical(result[at], check(input)) }
  }

  var items = List<Item>()
  for at, input in inputs {
    items.push(check(input) catch problem {
      fail BadInput { message: "{noun} {at}: {problem.message}" }
    })
  }

  items
}

// A position in one of the plan's lists is a Size, and this is where Stet ends that type's range.
const largest_size = 1 << 56

// A range here that differed from its type's would break the claims above.
fn bearing(field: Str, value: Int) -> Bearing { in_range(field, value, 0, 360) }
fn coordinate(field: Str, value: F64) -> Coordinate { in_range(field, value, -1e8, 1e8) }
fn decibels(field: Str, value: F64) -> Decibels { in_range(field, value, 0.0, 200.0) }
fn height(field: Str, value: F64) -> Height { in_range(field, value, -1e4, 1e4) }
fn knots(field: Str, value: F64) -> Knots { in_range(field, value, 0.0, 1000.0) }
fn meters(field: Str, value: F64) -> Meters { in_range(field, value, 1.0, 1e7) }

fn meters_per_second(field: Str, value: F64) -> MetersPerSecond {
  in_range(field, value, 1.0, 1000.0)
}

fn period(field: Str, value: Int) -> Period { in_range(field, value, 1, 86_400) }
fn position(field: Str, value: Int) -> Size { in_range(field, value, 0, largest_size) }
fn residents(field: Str, value: Int) -> Residents { in_range(field, value, 1, 1_000_000) }
fn second(field: Str, value: Int) -> Second { in_range(field, value, 0, Int.max_value()) }
fn up_to_a_day(field: Str, value: Int) -> UpToADay { in_range(field, value, 0, 86_400) }

fn in_range<Number: Ordered + Plain + Shown>(
  field: Str,
  value: Number,
  low: Number,
  high: Number,
) -> Number {
  if low <= value <= high { return value }
  fail BadInput { message: "{field} is {value}, but its range is {low} to {high}" }
}

// Each of these is true if the two have all the same numbers.
spec fn PlanInput.matches(self, plan: Plan) -> Bool {
  @seconds == plan.seconds
    and @tailwind_limit == plan.tailwind_limit
    and @runway_change_spacing == plan.runway_change_spacing
    and @runways.size == plan.runways.size
    and (every at, runway in @runways { runway.matches(plan.runways[at]) })
    and @routes.size == plan.routes.size
    and (every at, route in @routes { route.matches(plan.routes[at]) })
    and @aircraft.size == plan.aircraft.size
    and (every at, aircraft in @aircraft { aircraft.matches(plan.aircraft[at]) })
    and @flights.size == plan.flights.size
    and (every at, flight in @flights { flight.matches(plan.flights[at]) })
    and @winds.size == plan.winds.size
    and (every at, wind in @winds { wind.matches(plan.winds[at]) })
    and @rota.size == plan.rota.size
    and (every at, shift in @rota { shift.matches(plan.rota[at]) })
}

spec fn RunwayInput.matches(self, runway: Runway) -> Bool {
  @start.matches(runway.start)
    and @heading == runway.heading
    and @length == runway.length
    and @rank == runway.rank
}

spec fn RouteInput.matches(self, route: Route) -> Bool {
  @runway == route.runway
    and @destination == route.destination
    and @waypoints.size == route.waypoints.size
    and every at, point in @waypoints { point.matches(route.waypoints[at]) }
}

spec fn PointInput.matches(self, point: Point) -> Bool {
  @east == point.east and @north == point.north
}

spec fn AircraftInput.matches(self, aircraft: Aircraft) -> Bool {
  @roll == aircraft.roll
    and @speed == aircraft.speed
    and @climb_rate == aircraft.climb_rate
    and @spacing == aircraft.spacing
    and @noise.size == aircraft.noise.size
    and every at, row in @noise {
      row.distance == aircraft.noise[at].distance and row.level == aircraft.noise[at].level
    }
}

spec fn FlightInput.matches(self, flight: Flight) -> Bool {
  @scheduled == flight.scheduled
    and @aircraft == flight.aircraft
    and @destination == flight.destination
}

spec fn WindInput.matches(self, wind: Wind) -> Bool {
  @since == wind.since and @direction == wind.direction and @speed == wind.speed
}

spec fn ShiftInput.matches(self, shift: Shift) -> Bool {
  @start == shift.start and @end == shift.end and @runway == shift.runway
}

spec fn HomeInput.matches(self, home: Home) -> Bool {
  @point.matches(home.point)
    and @residents == home.residents
    and @insulation == home.insulation
    and @waking_level == home.waking_level
    and @settling_time == home.settling_time
    and @bedtime == home.bedtime
    and @rising_time == home.rising_time
}

spec fn ListeningPointInput.matches(self, point: ListeningPoint) -> Bool {
  @place.matches(point.place) and @height == point.height and @background == point.background
}
