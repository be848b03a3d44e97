// Works out what to tell a guide.
import ./chart { Chart, Point }
import ./gaps
import ./request { Request }
import ./route { Leg, Route, find_route }
import ./search { last_stretch, step_score, weigh }
import ./stretch { Stretch }
import ./track { Track }
import ./trip { Trip, distance_to }

// The turning points are numbered from 1.
pub type Place = start | via(number: Int) | landing

pub type Refusal = off_chart(Place) | on_land(Place) | excluded(Place) | already_there | too_close

// The later departures that are compared, in minutes after the one that was asked for.
const delays: List<Int> = [15, 30, 45, 60, 90, 120]

// Less than this isn't worth waiting for, and could be just the effect of rounding a heading.
const min_minutes_saved = 10

pub data Later { delay: Int, route: Route }

// It's `unknown` if no later departure helps, but missing data might be hiding one that does.
pub type Waiting = helps(delay: Int) | no_help | unknown

pub data Plan {
  trip: Trip,
  turning_points: List<Point>,
  route: Route,
  // It's only a warning, and only for the departure that was asked for.
  stretch_crosses_gap: Bool,
  later: List<Later>,
  waiting: Waiting,
}

fn check_terrain(chart: Chart, place: Place, point: Point) fails Refusal {
  match chart.terrain_at(point) {
    none => fail :off_chart(place)
    some(:excluded) => fail :excluded(place)
    // A landing may be on land, since a track only has to end near it.
    some(:land) => if place != :landing { fail :on_land(place) }
    some(:water) => {}
  }
}

// Otherwise a leg could begin within the tolerance of its own point.
fn are_far_enough_apart(chart: Chart, trip: Trip, before: Point, point: Point) -> Bool {
  before.millimeters_to(point, chart.scale_at(point)) > 2 * trip.tolerance * 1000
}

fn check_places(chart: Chart, trip: Trip, turning_points: [Point]) fails Refusal {
  check_terrain(chart, :start, trip.start)
  for at, point in turning_points { check_terrain(chart, :via(at + 1), point) }
  check_terrain(chart, :landing, trip.target)

  if turning_points.is_empty() {
    // Otherwise every heading would count as arriving, even one that's swept away.
    if trip.is_near_enough(trip.millimeters_left(trip.start)) { fail :already_there }
    return
  }

  points = [trip.start] + turning_points + [trip.target]
  for at in 1..points.size {
    if not are_far_enough_apart(chart, trip, points[at - 1], points[at]) { fail :too_close }
  }
}

// The lowest is the best. Every leg's miss counts, or a route would gain by turning short.
fn cost(route: Route) -> Int {
  :lands(whole) = route.ending else panic("only departures with headings are compared")
  weigh(whole.seconds(), route.legs.sum(leg => leg.crossing.miss_millimeters))
}

// A crossing may be shorter only because it ends farther from the landing, so its minutes alone
// don't show that it's better.
fn is_improvement(first: Route, later: Route) -> Bool {
  :lands(after) = later.ending else return false
  if later.is_cut_off() { return false }
  :lands(before) = first.ending else return true
  before.minutes() - after.minutes() >= min_minutes_saved and cost(later) < cost(first)
}

// With more currents, the departure might turn out to help.
fn might_help(later: Route) -> Bool {
  match later.ending {
    :lands(_) => later.is_cut_off()
    :no_heading(shortfall) => shortfall.obstacles.has(:no_data)
  }
}

// Picks the best of the departures that help, or the earliest of those if they tie.
fn judge_waiting(first: Route, later: [Later]) -> Waiting {
  claim is_fair(result, first, later)

  helpful = later.filter(option => is_improvement(first, option.route))
  if helpful.min_by(option => cost(option.route)) is some(best) { return :helps(best.delay) }
  if later.any(option => might_help(option.route)) { :unknown } else { :no_help }
}

// The rule in NOTES.md. `later` is in order of departure.
spec fn is_fair(waiting: Waiting, first: Route, later: [Later]) -> Bool {
  match waiting {
    :helps(delay) => any at, option in later {
      option.delay == delay and helps(first, option.route) and is_first_best(first, later, at)
    }
    :no_help | :unknown => (every option in later { not helps(first, option.route) })
      and (waiting == :unknown) == any option in later {
        match option.route.ending {
          :lands(_) => any leg in option.route.legs { leg.is_cut_off }
          :no_heading(shortfall) => shortfall.obstacles.has(:no_data)
        }
      }
  }
}

spec fn helps(first: Route, later: Route) -> Bool {
  later.ending is :lands(after)
    and (every leg in later.legs { not leg.is_cut_off })
    and if first.ending is :lands(before) {
      after.minutes() + 10 <= before.minutes()
        and score(after, later.legs) < score(before, first.legs)
    }
}

spec fn is_first_best(first: Route, later: [Later], best: Int) -> Bool {
  0 <= best < later.size
    and later[best].route.ending is :lands(chosen)
    and every at, option in later {
      if option.route.ending is :lands(rival) and helps(first, option.route) {
        (least, other) = (score(chosen, later[best].route.legs), score(rival, option.route.legs))
        least < other or (least == other and best <= at)
      }
    }
}

// In millimeters of miss.
spec fn score(whole: Track, legs: [Leg]) -> Int {
  whole.steps_spec() * step_score + legs.sum(leg => leg.crossing.miss_millimeters)
}

// Nobody waits to find that there's no heading then, that missing currents stop any leg of it, that
// it's no quicker, or that it's no better once every leg's miss is counted.
spec fn is_worth_the_wait(chart: Chart, first: Route, later: Route) -> Bool {
  later.ending is :lands(after)
    and (every leg in later.legs { not gaps.is_cut_off_spec(chart, leg.trip, leg.crossing) })
    and if first.ending is :lands(before) {
      after.steps_spec() < before.steps_spec()
        and score(after, later.legs) < score(before, first.legs)
    }
}

spec fn point_for(place: Place, trip: Trip, turning_points: [Point]) -> Point? {
  match place {
    :start => trip.start
    :via(number) => if 1 <= number <= turning_points.size {
      turning_points[number - 1]
    } else {
      none
    }
    :landing => trip.target
  }
}

spec fn is_deserved(refusal: Refusal, chart: Chart, trip: Trip, turning_points: [Point]) -> Bool {
  points = [trip.start] + turning_points + [trip.target]
  match refusal {
    :off_chart(place) =>
      point_for(place, trip, turning_points) is some(point) and chart.terrain_under(point) is none
    :on_land(place) => place != :landing
      and point_for(place, trip, turning_points) is some(point)
      and chart.terrain_under(point) == :land
    :excluded(place) => point_for(place, trip, turning_points) is some(point)
      and chart.terrain_under(point) == :excluded
    :already_there => turning_points.size == 0 and trip.has_arrived(trip.start)
    :too_close => turning_points.size > 0 and any at in 1..points.size {
      distance_to(chart, points[at - 1], points[at]) <= trip.tolerance * 2000
    }
  }
}

// The plan has the request's own places and terms, and all six later departures.
spec fn Plan.is_as_asked(self, chart: Chart, request: Request) -> Bool {
  @trip.is_as_asked(chart, request)
    and @turning_points.size == request.turning_points.size
    and (every at, point in @turning_points {
      chart.is_place_of(point, request.turning_points[at])
    })
    and @later.map(option => option.delay) == [15, 30, 45, 60, 90, 120]
}

// All that's claimed of one departure. Each part is explained where it's defined.
spec fn is_well_planned(chart: Chart, trip: Trip, turning_points: [Point], planned: Route) -> Bool {
  trip.leaves_on_the_minute()
    and route.is_right(chart, trip, turning_points, planned)
    and route.can_be_paddled(chart, trip, turning_points, planned)
    and route.counts_every_rest(trip.rest, planned.legs)
    and route.knows_cut_offs(chart, planned.legs)
    and route.sets_out(planned.legs)
}

pub fn make(chart: Chart, request: Request) -> Plan fails Refusal {
  // A request is only refused for a reason that's true of it.
  claim if fails refusal {
    points = request.turning_points.map(position => chart.point_of(position))
    is_deserved(refusal, chart, Trip(chart, request), points)
  }

  // It's only planned if there's no such reason, and then just as it was asked.
  claim if succeeds {
    result.is_as_asked(chart, request) and every refusal: Refusal {
      not is_deserved(refusal, chart, result.trip, result.turning_points)
    }
  }

  // The departure that was asked for is well planned, and so is each later one.
  claim if succeeds {
    (trip, points) = (result.trip, result.turning_points)
    is_well_planned(chart, trip, points, result.route) and every option in result.later {
      is_well_planned(chart, trip.delayed(option.delay), points, option.route)
    }
  }

  // The last stretch is warned of just if it crosses a gap when the track ends.
  claim if succeeds and result.route.ending is :lands(whole) {
    steps = whole.steps_spec()
    stretch = Stretch { from: whole.points[steps], to: result.trip.target }
    result.stretch_crosses_gap == stretch.crosses_gap_spec(chart, result.trip.time_at(steps))
  }

  // The verdict on waiting follows its rule.
  claim if succeeds { is_fair(result.waiting, result.route, result.later) }

  // Whatever that rule is, nobody is told to wait in vain.
  claim if succeeds and result.waiting is :helps(delay) {
    any option in result.later {
      option.delay == delay and is_worth_the_wait(chart, result.route, option.route)
    }
  }

  trip = Trip(chart, request)
  turning_points = request.turning_points.map(position => chart.point_of(position))
  check_places(chart, trip, turning_points)
  prove route.starts_outside_tolerance(chart, trip, turning_points)
  first = find_route(chart, trip, turning_points)
  stretch_crosses_gap = first.ending is :lands(whole)
    and last_stretch(trip, whole).crosses_gap(chart, trip.time_after(whole.steps()))
  var later = List<Later>()
  for delay in delays {
    later.push(Later { delay, route: find_route(chart, trip.delayed(delay), turning_points) })
  }

  waiting = judge_waiting(first, later)
  Plan { trip, turning_points, route: first, stretch_crosses_gap, later, waiting }
}
