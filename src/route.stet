// Plans one departure leg by leg. A crossing with no turning points is a route with one leg.
import ./chart { Chart, Obstacle, Point }
import ./drift { drift, drifted, drifts_to, stops_drift }
import ./gaps { is_cut_off, is_in_doubt }
import ./replay { is_part_of, stays_clear }
import ./search { Finding, Shortfall, find_heading }
import ./step { Heading, leads_to }
import ./track { Crossing, Track }
import ./trip { Trip, distance_to, steps_in_twelve_hours, steps_per_minute }

pub data Leg { trip: Trip, crossing: Crossing, is_cut_off: Bool }

// A route that lands has one whole track, of all its legs and rests. Otherwise the shortfall is
// that of its first leg with no heading, with `no_data` added if an earlier leg is in doubt.
pub type Ending = lands(Track) | no_heading(Shortfall)

pub data Route {
  legs: List<Leg>,  // in order, up to the first that has no heading
  ending: Ending,
}

// The heading that a route that lands opens with.
pub fn Route.first_heading(self) -> Heading {
  claim @legs.first()?.crossing.heading == result

  @legs[0].crossing.heading
}

// How far such a route ends from the landing.
pub fn Route.miss_millimeters(self) -> Int {
  claim @legs.last()?.crossing.miss_millimeters == result

  @legs[@legs.size - 1].crossing.miss_millimeters
}

pub fn Route.is_cut_off(self) -> Bool { @legs.any(leg => leg.is_cut_off) }

// `leg` is the part of `trip` that follows the first `count` of `legs`, and leads to its point. It
// starts where the group has drifted to by then.
spec fn is_next(
  leg: Trip,
  chart: Chart,
  trip: Trip,
  points: [Point],
  legs: [Leg],
  count: Int,
) -> Bool {
  0 <= count <= legs.size
    and count < points.size
    and leg.target == points[count]
    and identical(leg.scale_at_target, chart.scale_at(leg.target))
    and (leg.speed, leg.departure, leg.tolerance) == (trip.speed, trip.departure, trip.tolerance)
    and if count == 0 {
      leg.start == trip.start and leg.steps_before == 0
    } else {
      stopped = legs[count - 1].last_step()
      legs[count - 1].crossing.track.points.last() is some(end)
        and leg.steps_before >= stopped
        and drifted(chart, trip, end, stopped, leg.steps_before - stopped) == leg.start
    }
}

// Counted from the departure.
spec fn Leg.last_step(self) -> Int { @trip.steps_before + @crossing.track.steps_spec() }

// When the first `count` of the legs are over.
spec fn end_step(legs: [Leg], count: Int) -> Int {
  if 0 < count <= legs.size { legs[count - 1].last_step() } else { 0 }
}

// A leg begins a whole rest after the one before it ends.
spec fn first_step(trip: Trip, legs: [Leg], at: Int) -> Int {
  end_step(legs, at) + if at > 0 { trip.rest * steps_per_minute } else { 0 }
}

// The track has each leg's track at that leg's time, and ends with the last.
spec fn is_joined(track: [Point], legs: [Leg]) -> Bool {
  track.size - 1 == end_step(legs, legs.size) and every leg in legs {
    every steps, point in leg.crossing.track.points {
      track.get(leg.trip.steps_before + steps) == point
    }
  }
}

// Each leg has the best crossing from where the rest before it ends.
spec fn are_chained(chart: Chart, trip: Trip, points: [Point], legs: [Leg]) -> Bool {
  every at, leg in legs {
    is_next(leg.trip, chart, trip, points, legs, at)
      and leg.trip.steps_before == first_step(trip, legs, at)
      and search.is_right(chart, leg.trip, :found(leg.crossing))
  }
}

// Each leg is marked as cut off just if it is.
pub spec fn knows_cut_offs(chart: Chart, legs: [Leg]) -> Bool {
  every leg in legs {
    leg.is_cut_off == gaps.is_cut_off_spec(chart, leg.trip, leg.crossing)
  }
}

// The shortfall names just what stops a drift at the start of `next`, and says how far is left.
spec fn is_blocked_rest(chart: Chart, trip: Trip, next: Trip, shortfall: Shortfall) -> Bool {
  shortfall.obstacles.size == 1
    and (every obstacle in shortfall.obstacles {
      stops_drift(obstacle, chart, trip, next.start, next.steps_before)
    })
    and shortfall.nearest_millimeters == next.distance_from(next.start)
}

// The shortfall says why the leg after `legs` has no heading, or why the rest before it is blocked.
spec fn stops_next_leg(
  shortfall: Shortfall,
  chart: Chart,
  trip: Trip,
  points: [Point],
  legs: [Leg],
) -> Bool {
  rested = first_step(trip, legs, legs.size)
  any next: Trip {
    is_next(next, chart, trip, points, legs, legs.size)
      and ((next.steps_before == rested and search.is_right(chart, next, :no_heading(shortfall)))
        or (next.steps_before < rested and is_blocked_rest(chart, trip, next, shortfall)))
  }
}

// `shortfall` is `own`, with `no_data` added just if one of `legs` is in doubt.
spec fn adds_doubts(shortfall: Shortfall, own: Shortfall, chart: Chart, legs: [Leg]) -> Bool {
  has_doubt = any leg in legs { gaps.is_in_doubt_spec(chart, leg.trip, leg.crossing) }
  shortfall.nearest_millimeters == own.nearest_millimeters and every obstacle: Obstacle {
    shortfall.obstacles.has(obstacle)
      == (own.obstacles.has(obstacle) or (obstacle == :no_data and has_doubt))
  }
}

// Either the legs reach the landing, or the shortfall says why the next one has no heading.
pub spec fn is_right(chart: Chart, trip: Trip, turning_points: [Point], route: Route) -> Bool {
  opaque

  (points, legs) = (turning_points + [trip.target], route.legs)
  are_chained(chart, trip, points, legs) and match route.ending {
    :lands(whole) => legs.size == points.size and is_joined(whole.points, legs)
    :no_heading(shortfall) => any own: Shortfall {
      stops_next_leg(own, chart, trip, points, legs) and adds_doubts(shortfall, own, chart, legs)
    }
  }
}

// The leg's heading leads along that part of the whole track, to within the tolerance of `point`.
spec fn is_steered(
  chart: Chart,
  trip: Trip,
  whole: [Point],
  heading: Heading,
  first: Int,
  last: Int,
  point: Point,
) -> Bool {
  0 <= first <= last < whole.size
    and distance_to(chart, whole[last], point) <= trip.tolerance * 1000
    and every step in first..last {
      leads_to(chart, trip, heading, whole[step], whole[step + 1], step, step + 1 == last)
    }
}

// The current alone leads along that part of the whole track.
spec fn is_rest(chart: Chart, trip: Trip, whole: [Point], first: Int, last: Int) -> Bool {
  0 <= first <= last < whole.size
    and every step in first..last { drifts_to(chart, trip, whole[step], whole[step + 1], step) }
}

spec fn is_one_track(
  chart: Chart,
  trip: Trip,
  points: [Point],
  legs: [Leg],
  whole: [Point],
) -> Bool {
  whole.first() == trip.start
    and whole.size - 1 == end_step(legs, legs.size) <= steps_in_twelve_hours
    and legs.size <= points.size
    and (every at, leg in legs {
      is_steered(
        chart,
        trip,
        whole,
        leg.crossing.heading,
        first_step(trip, legs, at),
        leg.last_step(),
        points[at],
      )
    })
    and (every at in 1..legs.size {
      is_rest(chart, trip, whole, end_step(legs, at), first_step(trip, legs, at))
    })
    and stays_clear(chart, trip, whole)
}

// Rules 1 and 2 in NOTES.md, from the group's side: by one clock that starts at the departure,
// and with nothing about how the legs were chosen.
pub spec fn can_be_paddled(
  chart: Chart,
  trip: Trip,
  turning_points: [Point],
  route: Route,
) -> Bool {
  opaque

  if route.ending is :lands(whole) {
    route.legs.size == turning_points.size + 1
      and is_one_track(chart, trip, turning_points + [trip.target], route.legs, whole.points)
  }
}

// Rule 5. By the end of each leg, the clock shows all of the paddling so far, and a rest for each
// turn before it.
pub spec fn counts_every_rest(rest: Int, legs: [Leg]) -> Bool {
  every at, leg in legs {
    paddled = legs[..at + 1].sum(each => each.crossing.track.steps_spec())
    leg.last_step() == paddled + at * rest * steps_per_minute
  }
}

pub spec fn starts_outside_tolerance(chart: Chart, trip: Trip, turning_points: [Point]) -> Bool {
  first_point = turning_points.first() else trip.target
  distance_to(chart, trip.start, first_point) > trip.tolerance * 1000
}

// The first leg has a step, so the heading that a departure opens with is one to steer.
pub spec fn sets_out(legs: [Leg]) -> Bool {
  if legs.size > 0 { legs[0].crossing.track.steps_spec() > 0 }
}

// The rest before the leg was blocked, with the group at the leg's start.
fn never_begun(leg: Trip, obstacle: Obstacle) -> Finding {
  :no_heading(Shortfall {
    nearest_millimeters: leg.millimeters_left(leg.start),
    obstacles: Set.of([obstacle]),
  })
}

// If one of `legs` is in doubt, a gap may have decided where or when the next one begins, and so
// may be to blame for its having no heading.
fn with_doubts(chart: Chart, own: Shortfall, legs: [Leg]) -> Shortfall {
  claim adds_doubts(result, own, chart, legs)

  var shortfall = own
  if legs.any(leg => is_in_doubt(chart, leg.trip, leg.crossing)) {
    shortfall.obstacles.add(:no_data)
  }

  shortfall
}

// Each leg takes its own best heading, and is never changed to suit a later one.
pub fn find_route(chart: Chart, trip: Trip, turning_points: [Point]) -> Route {
  require trip.steps_before == 0
  claim is_right(chart, trip, turning_points, result)
  claim can_be_paddled(chart, trip, turning_points, result)
  claim counts_every_rest(trip.rest, result.legs)
  claim knows_cut_offs(chart, result.legs)
  claim if starts_outside_tolerance(chart, trip, turning_points) { sets_out(result.legs) }

  var legs = List<Leg>(), track: List<Point> = [trip.start]
  points = turning_points + [trip.target]
  for at, point in points {
    invariant legs.size == at and are_chained(chart, trip, points, legs)
    invariant is_joined(track, legs) and counts_every_rest(trip.rest, legs)
    invariant is_one_track(chart, trip, points, legs, track) and knows_cut_offs(chart, legs)
    invariant if starts_outside_tolerance(chart, trip, turning_points) { sets_out(legs) }
    invariant track.last()
      == if legs.last() is some(last) { last.crossing.track.points.last() } else { trip.start }

    minutes = if at > 0 { trip.rest } else { 0 }
    rest = drift(chart, trip, track[track.size - 1], track.size - 1, minutes)
    track.extend(rest.places)
    steps_before = track.size - 1
    leg = trip.leg(chart, track[steps_before], point, steps_before)
    finding = if rest.blocked_by is some(obstacle) {
      never_begun(leg, obstacle)
    } else {
      find_heading(chart, leg)
    }

    match finding {
      :found(crossing) => {
        proof is_part_of(chart, trip, leg, crossing)
        track.extend(crossing.track.points[1..])
        legs.push(Leg { trip: leg, crossing, is_cut_off: is_cut_off(chart, leg, crossing) })
      }
      :no_heading(own) => {
        shortfall = with_doubts(chart, own, legs)
        return Route { legs, ending: :no_heading(shortfall) }
      }
    }
  }

  Route { legs, ending: :lands(Track { points: track }) }
}

// Where a leg ends and the rest begins, and the next leg's heading, or none if that leg has no
// steps. The minutes are from the departure.
pub data Turn { minutes: Int, point: Point, heading: Heading? }

pub fn Route.turns(self) -> List<Turn> {
  claim result.size == @legs.size - 1
  claim every at, turn in result {
    (ended, next) = (@legs[at], @legs[at + 1])
    ended.crossing.track.points.last() == turn.point
      and turn.heading
        == (if next.crossing.track.steps_spec() > 0 { next.crossing.heading } else { none })
      and (turn.minutes - 1) * steps_per_minute < ended.last_step()
      and ended.last_step() <= turn.minutes * steps_per_minute
  }

  List.filled_by(@legs.size - 1, at => {
    (ended, next) = (@legs[at], @legs[at + 1].crossing)
    Turn {
      minutes: ended.trip.minutes_after(ended.crossing.track.steps()),
      point: ended.crossing.track.end(),
      heading: if next.track.steps() > 0 { next.heading } else { none },
    }
  })
}
