// Plans one departure leg by leg. A crossing with no turning points is a route with one leg.
import ./chart { Chart, Obstacle, Point }
import ./drift { drift, drifted, drifts_to, stops_drift }
import ./gaps { gap_may_change, is_cut_off }
import ./replay { is_part_of }
import ./search { Finding, Shortfall, find_heading }
import ./step { Heading, leads_to }
import ./track { Crossing, Track }
import ./trip { Trip, distance_to }

pub data Leg { trip: Trip, crossing: Crossing, is_cut_off: Bool }

pub data Route {
  legs: List<Leg>,  // in order, up to the first that has no heading
  // Why that one has none. Otherwise it's the legs and the rests joined into one crossing, which
  // has the first leg's heading and ends as the last one does.
  finding: Finding,
  // A leg has no heading, but missing currents may have decided where or when it begins.
  is_in_doubt: Bool = false,
}

pub fn Route.is_cut_off(self) -> Bool { @legs.any(leg => leg.is_cut_off) }

// Missing currents might be hiding a heading, or the end of a leg.
pub fn Route.lacks_data(self) -> Bool {
  match @finding {
    :found(_) => @is_cut_off()
    :no_heading(shortfall) => shortfall.obstacles.has(:no_data) or @is_in_doubt
  }
}

// `leg` is the part of `trip` that follows the first `count` of `legs`, and leads to its point. It
// starts where the group has drifted to by then.
spec fn is_next(
  leg: Trip,
  chart: Chart,
  trip: Trip,
  points: [Point],
  legs: [Leg],
  count: Int,
) -> Bool {
  0 <= count <= legs.size
    and count < points.size
    and leg.target == points[count]
    and identical(leg.scale_at_target, chart.scale_at(leg.target))
    and (leg.speed, leg.departure, leg.tolerance) == (trip.speed, trip.departure, trip.tolerance)
    and if count == 0 {
      leg.start == trip.start and leg.steps_before == 0
    } else {
      stopped = legs[count - 1].last_step()
      legs[count - 1].crossing.track.points.last() is some(end)
        and leg.steps_before >= stopped
        and drifted(chart, trip, end, stopped, leg.steps_before - stopped) == leg.start
    }
}

// Counted from the departure.
spec fn Leg.last_step(self) -> Int { @trip.steps_before + @crossing.track.steps() }

// When the first `count` of the legs are over.
spec fn end_step(legs: [Leg], count: Int) -> Int {
  if 0 < count <= legs.size { legs[count - 1].last_step() } else { 0 }
}

// A leg begins a whole rest after the one before it ends.
spec fn first_step(trip: Trip, legs: [Leg], at: Int) -> Int {
  end_step(legs, at) + if at > 0 { trip.rest * 4 } else { 0 }
}

// The track has each leg's track at that leg's time, and ends with the last.
spec fn is_joined(track: [Point], legs: [Leg]) -> Bool {
  track.size - 1 == end_step(legs, legs.size) and every leg in legs {
    every steps, point in leg.crossing.track.points {
      track.get(leg.trip.steps_before + steps) == point
    }
  }
}

// Each leg has the best crossing from where the rest before it ends.
spec fn are_chained(chart: Chart, trip: Trip, points: [Point], legs: [Leg]) -> Bool {
  every at, leg in legs {
    is_next(leg.trip, chart, trip, points, legs, at)
      and leg.trip.steps_before == first_step(trip, legs, at)
      and search.is_right(chart, leg.trip, :found(leg.crossing))
  }
}

pub spec fn knows_cut_offs(chart: Chart, legs: [Leg]) -> Bool {
  every leg in legs {
    leg.is_cut_off == gaps.runs_out_of_currents(chart, leg.trip, leg.crossing)
  }
}

// The shortfall names just what stops a drift at the start of `next`, and says how far is left.
spec fn is_blocked_rest(chart: Chart, trip: Trip, next: Trip, shortfall: Shortfall) -> Bool {
  shortfall.obstacles.size == 1
    and stops_drift(shortfall.obstacles[0], chart, trip, next.start, next.steps_before)
    and shortfall.nearest_millimeters == next.distance_from(next.start)
}

// Either the legs reach the landing, or the finding says why the next one has no heading.
pub spec fn is_right(chart: Chart, trip: Trip, turning_points: [Point], route: Route) -> Bool {
  opaque

  (points, legs) = (turning_points + [trip.target], route.legs)
  are_chained(chart, trip, points, legs) and match route.finding {
    :found(whole) => legs.size == points.size
      and not route.is_in_doubt
      and is_joined(whole.track.points, legs)
      and whole.heading == legs[0].crossing.heading
      and whole.miss_millimeters == legs[legs.size - 1].crossing.miss_millimeters
    :no_heading(shortfall) => any next: Trip {
      rested = first_step(trip, legs, legs.size)
      is_next(next, chart, trip, points, legs, legs.size)
        and ((next.steps_before == rested and search.is_right(chart, next, route.finding))
          or (next.steps_before < rested and is_blocked_rest(chart, trip, next, shortfall)))
        and route.is_in_doubt == any leg in legs { gaps.is_in_doubt(chart, leg.trip, leg.crossing) }
    }
  }
}

// The leg's heading leads along that part of the whole track, to within the tolerance of `point`.
spec fn is_steered(
  chart: Chart,
  trip: Trip,
  whole: [Point],
  heading: Heading,
  first: Int,
  last: Int,
  point: Point,
) -> Bool {
  0 <= first <= last < whole.size
    and distance_to(chart, whole[last], point) <= trip.tolerance * 1000
    and every step in first..last {
      leads_to(chart, trip, heading, whole[step], whole[step + 1], step, step + 1 == last)
    }
}

// The current alone leads along that part of the whole track.
spec fn is_rest(chart: Chart, trip: Trip, whole: [Point], first: Int, last: Int) -> Bool {
  0 <= first <= last < whole.size
    and every step in first..last { drifts_to(chart, trip, whole[step], whole[step + 1], step) }
}

spec fn is_one_track(
  chart: Chart,
  trip: Trip,
  points: [Point],
  legs: [Leg],
  whole: [Point],
) -> Bool {
  whole.first() == trip.start
    and whole.size - 1 == end_step(legs, legs.size) <= 12 * 60 * 4
    and legs.size <= points.size
    and (every at, leg in legs {
      is_steered(
        chart,
        trip,
        whole,
        leg.crossing.heading,
        first_step(trip, legs, at),
        leg.last_step(),
        points[at],
      )
    })
    and (every at in 1..legs.size {
      is_rest(chart, trip, whole, end_step(legs, at), first_step(trip, legs, at))
    })
    and every step in 1..whole.size {
      chart.is_clear_between(whole[step - 1], whole[step], trip.time_at(step - 1))
    }
}

// Rules 11 and 12 in NOTES.md, from the group's side: by one clock that starts at the departure,
// and with nothing about how the legs were chosen.
pub spec fn can_be_paddled(
  chart: Chart,
  trip: Trip,
  turning_points: [Point],
  route: Route,
) -> Bool {
  opaque

  if route.finding is :found(whole) {
    route.legs.size == turning_points.size + 1
      and is_one_track(chart, trip, turning_points + [trip.target], route.legs, whole.track.points)
  }
}

// Rule 13. By the end of each leg, the clock shows all of the paddling so far, and a rest for each
// turn before it.
pub spec fn counts_every_rest(rest: Int, legs: [Leg]) -> Bool {
  every at, leg in legs {
    leg.last_step() == legs[..at + 1].sum(each => each.crossing.track.steps()) + at * rest * 4
  }
}

pub spec fn starts_outside_tolerance(chart: Chart, trip: Trip, turning_points: [Point]) -> Bool {
  first_point = turning_points.first() else trip.target
  distance_to(chart, trip.start, first_point) > trip.tolerance * 1000
}

// The first leg has a step.
pub spec fn sets_out(legs: [Leg]) -> Bool {
  if legs.size > 0 { legs[0].crossing.track.points.size > 1 }
}

// The rest before the leg was blocked, with the group at the leg's start.
fn never_begun(leg: Trip, obstacle: Obstacle) -> Finding {
  :no_heading(Shortfall {
    nearest_millimeters: leg.millimeters_left(leg.start),
    obstacles: [obstacle],
  })
}

// Each leg takes its own best heading, and is never changed to suit a later one.
pub fn find_route(chart: Chart, trip: Trip, turning_points: [Point]) -> Route {
  require trip.steps_before == 0
  claim is_right(chart, trip, turning_points, result)
  claim can_be_paddled(chart, trip, turning_points, result)
  claim counts_every_rest(trip.rest, result.legs)
  claim knows_cut_offs(chart, result.legs)
  claim if starts_outside_tolerance(chart, trip, turning_points) { sets_out(result.legs) }

  var legs = List<Leg>(), track: List<Point> = [trip.start]
  points = turning_points + [trip.target]
  for at, point in points {
    invariant legs.size == at and are_chained(chart, trip, points, legs)
    invariant is_joined(track, legs) and counts_every_rest(trip.rest, legs)
    invariant is_one_track(chart, trip, points, legs, track) and knows_cut_offs(chart, legs)
    invariant if starts_outside_tolerance(chart, trip, turning_points) { sets_out(legs) }
    invariant track.last()
      == if legs.last() is some(last) { last.crossing.track.points.last() } else { trip.start }

    minutes = if at > 0 { trip.rest } else { 0 }
    rest = drift(chart, trip, track[track.size - 1], track.size - 1, minutes)
    track.extend(rest.places)
    steps_before = track.size - 1
    leg = trip.leg(chart, track[steps_before], point, steps_before)
    finding = if rest.blocked_by is some(obstacle) {
      never_begun(leg, obstacle)
    } else {
      find_heading(chart, leg)
    }

    match finding {
      :found(crossing) => {
        proof is_part_of(chart, trip, leg, crossing)
        track.extend(crossing.track.points[1..])
        legs.push(Leg { trip: leg, crossing, is_cut_off: is_cut_off(chart, leg, crossing) })
      }
      :no_heading(shortfall) => {
        is_in_doubt = legs.any(earlier => gap_may_change(chart, earlier.trip, earlier.crossing))
        return Route { legs, finding: :no_heading(shortfall), is_in_doubt }
      }
    }
  }

  whole = Crossing {
    ..legs[legs.size - 1].crossing,
    heading: legs[0].crossing.heading,
    track: Track { points: track },
  }

  Route { legs, finding: :found(whole) }
}

// Where a leg ends and the rest begins, and the next leg's heading, or none if that leg has no
// steps. The minutes are from the departure.
pub data Turn { minutes: Int, point: Point, heading: Heading? }

pub fn Route.turns(self) -> List<Turn> {
  claim result.size == @legs.size - 1
  claim every at, turn in result {
    (ended, next) = (@legs[at], @legs[at + 1])
    ended.crossing.track.points.last() == turn.point
      and turn.heading
        == (if next.crossing.track.points.size > 1 { next.crossing.heading } else { none })
      and (turn.minutes - 1) * 4 < ended.last_step() <= turn.minutes * 4
  }

  List.filled_by(@legs.size - 1, at => {
    (ended, next) = (@legs[at], @legs[at + 1].crossing)
    Turn {
      minutes: ended.trip.minutes_after(ended.crossing.track.steps()),
      point: ended.crossing.track.end(),
      heading: if next.track.seconds() > 0 { next.heading } else { none },
    }
  })
}

// No moment of a whole route is spent on land, in excluded water or without currents.
pub proof fn is_never_in_trouble(
  chart: Chart,
  trip: Trip,
  turning_points: [Point],
  route: Route,
  whole: Crossing,
  steps: Int,
  point: Point,
  time: Moment,
) {
  require trip.leaves_on_the_minute(), can_be_paddled(chart, trip, turning_points, route)
  require route.finding == :found(whole), 1 <= steps < whole.track.points.size
  require point.is_between(whole.track.points[steps - 1], whole.track.points[steps])
  require trip.time_at(steps - 1) <= time < trip.time_at(steps)

  claim chart.terrain_under(point) == :water and chart.has_currents(point, time)
}
