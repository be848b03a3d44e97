// Plans one departure leg by leg. A crossing with no turning points is a route with one leg.
import ./chart { Chart, Point }
import ./search { Finding, find_heading }
import ./track { Crossing, Trip }

pub data Leg { trip: Trip, crossing: Crossing }

pub data Route {
  legs: List<Leg>,  // in order, up to the first that has no heading
  // Why that one has none. Otherwise it's the legs joined into one crossing, which has the first
  // one's heading and ends as the last one does.
  finding: Finding,
}

// Each leg takes its own best heading, and is never changed to suit a later one.
pub fn find_route(chart: Chart, trip: Trip, turning_points: [Point]) -> Route {
  var legs = List<Leg>(), track: List<Point> = [trip.start]
  for point in turning_points + [trip.landing] {
    steps_before = track.size - 1
    leg = trip.leg(chart, track[steps_before], point, steps_before)
    match find_heading(chart, leg) {
      :found(crossing) => {
        track.extend(crossing.track[1..])
        legs.push(Leg { trip: leg, crossing })
      }
      :no_heading(shortfall) => return Route { legs, finding: :no_heading(shortfall) }
    }
  }

  whole = Crossing { ..legs[legs.size - 1].crossing, heading: legs[0].crossing.heading, track }
  Route { legs, finding: :found(whole) }
}
