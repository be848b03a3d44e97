// Finds the heading for one departure. Islands and turning tides make the miss jump about from one
// heading to the next, so it tries all of them instead of homing in on one.
import ./chart { Chart, Obstacle }
import ./track { Crossing, Trip, follow }

// How near any heading came, and what was to blame for their misses.
pub data Shortfall { nearest_millimeters: Int, obstacles: List<Obstacle> }

pub type Finding = found(Crossing) | no_heading(Shortfall)

pub fn Finding.minutes(self) -> Int? {
  if self is :found(crossing) { crossing.minutes() } else { none }
}

// There's no heading, but there might be one if the charts were complete.
pub fn Finding.lacks_data(self) -> Bool {
  self is :no_heading(shortfall) and shortfall.obstacles.has(:no_data)
}

// In milliseconds. Each meter of miss counts as three seconds, which is longer than paddling it
// would take. So a heading that's aimed at the landing beats a quicker one that grazes the
// tolerance, and still beats one that takes far longer to end a few meters nearer.
fn cost(crossing: Crossing) -> Int { crossing.seconds() * 1000 + crossing.miss_millimeters * 3 }

// The finding is a sound crossing if any heading gets there, and otherwise it says that none does.
pub spec fn is_right(chart: Chart, trip: Trip, finding: Finding) -> Bool {
  match finding {
    :found(crossing) => track.is_sound(chart, trip, crossing)
    :no_heading(_) => every heading in 0..360 { not track.gets_there(chart, trip, heading) }
  }
}

pub fn find_heading(chart: Chart, trip: Trip) -> Finding {
  claim is_right(chart, trip, result)

  var best: Crossing? = none
  var nearest = trip.millimeters_left(trip.start), obstacles = Set<Obstacle>()
  for heading in 0..360 {
    invariant if best is some(crossing) {
      track.is_sound(chart, trip, crossing)
    } else {
      every tried in 0..heading { not track.gets_there(chart, trip, tried) }
    }

    match follow(chart, trip, heading) {
      :arrives(crossing) => {
        if best is some(rival) and cost(rival) <= cost(crossing) { continue }
        best = crossing
      }
      :misses(miss) => {
        nearest = min(nearest, miss.nearest_millimeters)
        if miss.blocked_by is some(obstacle) { obstacles.add(obstacle) }
      }
    }
  }

  if best is some(crossing) { return :found(crossing) }
  :no_heading(Shortfall {
    nearest_millimeters: nearest,
    obstacles: Obstacle.all.filter(obstacle => obstacles.has(obstacle)),
  })
}
