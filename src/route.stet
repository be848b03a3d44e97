// Plans one departure leg by leg. A crossing with no turning points is a route with one leg.
import ./chart { Chart, Point }
import ./search { Finding, find_heading }
import ./track { Crossing, Heading, Trip }

pub data Leg { trip: Trip, crossing: Crossing }

pub data Route {
  legs: List<Leg>,  // in order, up to the first that has no heading
  // Why that one has none. Otherwise it's the legs joined into one crossing, which has the first
  // one's heading and ends as the last one does.
  finding: Finding,
}

// `leg` is the part of `trip` that follows the first `count` of `legs`, and leads to its point.
spec fn is_next(
  leg: Trip,
  chart: Chart,
  trip: Trip,
  points: [Point],
  legs: [Leg],
  count: Int,
) -> Bool {
  0 <= count <= legs.size
    and count < points.size
    and leg.landing == points[count]
    and identical(leg.scale_at_landing, chart.scale_at(leg.landing))
    and (leg.speed, leg.departure, leg.tolerance) == (trip.speed, trip.departure, trip.tolerance)
    and if count == 0 {
      leg.start == trip.start and leg.steps_before == 0
    } else {
      legs[count - 1].crossing.track.last() == leg.start
        and leg.steps_before == legs[count - 1].last_step()
    }
}

// Counted from the departure.
spec fn Leg.last_step(self) -> Int { @trip.steps_before + @crossing.track.size - 1 }

// The track is made of the legs' tracks, and of nothing else.
spec fn is_joined(track: [Point], legs: [Leg]) -> Bool {
  track.size - 1 == (if legs.last() is some(last) { last.last_step() } else { 0 })
    and every leg in legs {
      every steps, point in leg.crossing.track { track.get(leg.trip.steps_before + steps) == point }
    }
}

// Each leg has the best crossing from where the one before it ends.
spec fn are_chained(chart: Chart, trip: Trip, points: [Point], legs: [Leg]) -> Bool {
  every at, leg in legs {
    is_next(leg.trip, chart, trip, points, legs, at)
      and search.is_right(chart, leg.trip, :found(leg.crossing))
  }
}

// Either the legs reach the landing, or the finding says why the next one has no heading.
pub spec fn is_right(chart: Chart, trip: Trip, turning_points: [Point], route: Route) -> Bool {
  opaque

  (points, legs) = (turning_points + [trip.landing], route.legs)
  are_chained(chart, trip, points, legs) and match route.finding {
    :found(whole) => legs.size == points.size
      and is_joined(whole.track, legs)
      and whole.heading == legs[0].crossing.heading
      and whole.miss_millimeters == legs[legs.size - 1].crossing.miss_millimeters
      and whole.is_cut_off == legs[legs.size - 1].crossing.is_cut_off
    :no_heading(_) => any next: Trip {
      is_next(next, chart, trip, points, legs, legs.size)
        and search.is_right(chart, next, route.finding)
    }
  }
}

// Each leg takes its own best heading, and is never changed to suit a later one.
pub fn find_route(chart: Chart, trip: Trip, turning_points: [Point]) -> Route {
  require trip.steps_before == 0
  claim is_right(chart, trip, turning_points, result)

  var legs = List<Leg>(), track: List<Point> = [trip.start]
  points = turning_points + [trip.landing]
  for at, point in points {
    invariant legs.size == at and are_chained(chart, trip, points, legs)
    invariant is_joined(track, legs)
    invariant track.last()
      == if legs.last() is some(last) { last.crossing.track.last() } else { trip.start }

    steps_before = track.size - 1
    leg = trip.leg(chart, track[steps_before], point, steps_before)
    match find_heading(chart, leg) {
      :found(crossing) => {
        track.extend(crossing.track[1..])
        legs.push(Leg { trip: leg, crossing })
      }
      :no_heading(shortfall) => return Route { legs, finding: :no_heading(shortfall) }
    }
  }

  whole = Crossing { ..legs[legs.size - 1].crossing, heading: legs[0].crossing.heading, track }
  Route { legs, finding: :found(whole) }
}

// Where a leg ends, and the next one's heading. The minutes are from the departure.
pub data Turn { minutes: Int, point: Point, heading: Heading }

pub fn Route.turns(self) -> List<Turn> {
  @legs[1..].map(leg => Turn {
    minutes: leg.trip.minutes_before(),
    point: leg.trip.start,
    heading: leg.crossing.heading,
  })
}
