// Finds the heading for one departure. Islands and turning tides make the miss jump about from one
// heading to the next, so it tries all of them instead of homing in on one.
import ./chart { Chart, Obstacle }
import ./stretch { Stretch }
import ./track { Crossing, Trip, follow }

// How near any heading came, and what was to blame for their misses.
pub data Shortfall { nearest_millimeters: Int, obstacles: List<Obstacle> }

pub type Finding = found(Crossing) | no_heading(Shortfall)

// Missing currents might be hiding a heading, or the end of the crossing that was found.
pub fn Finding.lacks_data(self) -> Bool {
  match self {
    :found(crossing) => crossing.is_cut_off
    :no_heading(shortfall) => shortfall.obstacles.has(:no_data)
  }
}

// In milliseconds. Each meter of miss counts as three seconds, which is longer than paddling it
// takes unless the tide nearly stops the group. So a heading that's aimed at the landing beats a
// quicker one that grazes the tolerance, and one that takes far longer to end a few meters nearer.
pub fn cost(crossing: Crossing) -> Int { crossing.seconds() * 1000 + crossing.miss_millimeters * 3 }

pub fn last_stretch(trip: Trip, crossing: Crossing) -> Stretch {
  Stretch { from: crossing.end(), to: trip.landing }
}

// In millimeters of miss, at three seconds to the meter. A step is 15 seconds.
pub spec fn score(crossing: Crossing) -> Int {
  crossing.track.size * 5000 + crossing.miss_millimeters
}

// No heading below `limit` has a better crossing.
spec fn is_best(chart: Chart, trip: Trip, crossing: Crossing, limit: Int) -> Bool {
  every rival: Crossing {
    if rival.heading < limit and track.is_sound(chart, trip, rival) {
      score(crossing) <= score(rival)
    }
  }
}

// No heading arrives, `nearest` is the least distance of any, and each obstacle stops one. Missing
// data goes unnamed only if it makes no difference.
spec fn is_true_of_every_heading(chart: Chart, trip: Trip, shortfall: Shortfall) -> Bool {
  nearest = shortfall.nearest_millimeters
  (every heading in 0..360 { not track.gets_there(chart, trip, heading) })
    and (every heading in 0..360 { track.comes_no_nearer_than(nearest, chart, trip, heading) })
    and (any heading in 0..360 { track.comes_as_near_as(nearest, chart, trip, heading) })
    and (every obstacle in shortfall.obstacles {
      any heading in 0..360 { track.is_stopped_by(obstacle, chart, trip, heading) }
    })
    and (shortfall.obstacles.has(:no_data)
      or every heading in 0..360 { track.is_stopped_whatever_is_missing(chart, trip, heading) })
}

// The finding is the best sound crossing if any heading gets there, and otherwise it says why none
// does.
pub spec fn is_right(chart: Chart, trip: Trip, finding: Finding) -> Bool {
  opaque

  match finding {
    :found(crossing) =>
      track.is_sound(chart, trip, crossing) and is_best(chart, trip, crossing, 360)
    :no_heading(shortfall) => is_true_of_every_heading(chart, trip, shortfall)
  }
}

pub fn find_heading(chart: Chart, trip: Trip) -> Finding {
  claim is_right(chart, trip, result)

  // The group can go straight on from the end of its track to the landing.
  claim if result is :found(crossing) {
    Stretch { from: crossing.end(), to: trip.landing }.barred_by(chart) is none
  }

  var best: Crossing? = none
  var nearest = trip.millimeters_left(trip.start), obstacles = Set<Obstacle>()
  for heading in 0..360 {
    invariant if best is some(crossing) {
      track.is_sound(chart, trip, crossing) and is_best(chart, trip, crossing, heading)
    }

    invariant if best is none {
      every tried in 0..heading {
        not track.gets_there(chart, trip, tried)
          and track.comes_no_nearer_than(nearest, chart, trip, tried)
          and (obstacles.has(:no_data) or track.is_stopped_whatever_is_missing(chart, trip, tried))
      }
    }

    invariant any tried in 0..360 { track.comes_as_near_as(nearest, chart, trip, tried) }
    invariant every obstacle in obstacles {
      any tried in 0..360 { track.is_stopped_by(obstacle, chart, trip, tried) }
    }

    match follow(chart, trip, heading) {
      :arrives(crossing) => {
        // Any sound crossing on this heading scores the same as the one that was followed.
        prove every other: Crossing {
          if other.heading == heading and track.is_sound(chart, trip, other) {
            score(other) == score(crossing)
          }
        } by {
          track.is_the_only_one(chart, trip, crossing, other)
        }

        if best is some(rival) and cost(rival) <= cost(crossing) { continue }
        barrier = last_stretch(trip, crossing).barrier(chart) else {
          best = crossing
          continue
        }

        nearest = min(nearest, crossing.miss_millimeters)
        obstacles.add(barrier)
        if crossing.is_stopped_by_gap { obstacles.add(:no_data) }
      }
      :misses(miss) => {
        nearest = min(nearest, miss.nearest_millimeters)
        if miss.blocked_by is some(obstacle) { obstacles.add(obstacle) }
      }
    }
  }

  if best is some(crossing) { return :found(crossing) }
  in_order = Obstacle.all.filter(obstacle => obstacles.has(obstacle))
  prove in_order.has(:no_data) == obstacles.has(:no_data)
  :no_heading(Shortfall { nearest_millimeters: nearest, obstacles: in_order })
}
