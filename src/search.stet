// Finds the heading for one departure. Islands and turning tides make the miss jump about from one
// heading to the next, so it tries all of them instead of homing in on one.
import ./chart { Chart, Obstacle }
import ./replay
import ./step { Heading }
import ./stretch { Stretch }
import ./track { Crossing, Track, follow }
import ./trip { Trip }

// How near any heading came, and what was to blame for their misses.
pub data Shortfall { nearest_millimeters: Int, obstacles: Set<Obstacle> }

pub type Finding = found(Crossing) | no_heading(Shortfall)

// In milliseconds. Each meter of miss counts as three seconds, which is longer than paddling it
// takes unless the tide nearly stops the group. So a heading that's aimed at the target beats a
// quicker one that grazes the tolerance, and one that takes far longer to end a few meters nearer.
pub fn weigh(seconds: Int, miss_millimeters: Int) -> Int { seconds * 1000 + miss_millimeters * 3 }

pub fn cost(crossing: Crossing) -> Int {
  weigh(crossing.track.seconds(), crossing.miss_millimeters)
}

pub fn last_stretch(trip: Trip, track: Track) -> Stretch {
  Stretch { from: track.end(), to: trip.target }
}

// The claims' own weight for a step, in millimeters of miss: 15 seconds, at three to the meter.
pub const step_score = 5000

pub spec fn score(crossing: Crossing) -> Int {
  crossing.track.steps_spec() * step_score + crossing.miss_millimeters
}

// What bars the way from the end of a crossing to the target.
spec fn barred_by(chart: Chart, trip: Trip, crossing: Crossing) -> Obstacle? {
  Stretch { from: try crossing.track.points.last(), to: trip.target }.barred_by(chart)
}

spec fn may_be_offered(chart: Chart, trip: Trip, crossing: Crossing) -> Bool {
  replay.is_sound(chart, trip, crossing) and barred_by(chart, trip, crossing) is none
}

// No heading below `limit` has a better crossing that may be offered.
spec fn is_best(chart: Chart, trip: Trip, crossing: Crossing, limit: Int) -> Bool {
  every rival: Crossing {
    if rival.heading < limit and may_be_offered(chart, trip, rival) {
      score(crossing) <= score(rival)
    }
  }
}

// No heading below `limit` has a crossing that may be offered.
spec fn are_all_barred(chart: Chart, trip: Trip, limit: Int) -> Bool {
  every crossing: Crossing {
    if crossing.heading < limit { not may_be_offered(chart, trip, crossing) }
  }
}

// The heading misses or is barred, and gets no nearer than `nearest`. What bars it is named, as is
// what stops it while it's closing in, and missing data goes unnamed only if it makes no
// difference.
spec fn is_accounted_for(
  chart: Chart,
  trip: Trip,
  heading: Heading,
  nearest: Int,
  named: Set<Obstacle>,
) -> Bool {
  (not replay.gets_there(chart, trip, heading)
      and replay.comes_no_nearer_than(nearest, chart, trip, heading)
      and (if replay.is_stopped_closing_in(chart, trip, heading) {
        any obstacle in named { replay.is_stopped_by(obstacle, chart, trip, heading) }
      })
      and (named.has(:no_data) or replay.is_stopped_whatever_is_missing(chart, trip, heading)))
    or any crossing: Crossing {
      crossing.heading == heading
        and replay.is_sound(chart, trip, crossing)
        and crossing.miss_millimeters >= nearest
        and (named.has(:no_data) or not crossing.meets_gap_at_end)
        and barred_by(chart, trip, crossing) is some(barrier)
        and named.has(barrier)
    }
}

spec fn is_reached(distance: Int, chart: Chart, trip: Trip) -> Bool {
  (any heading in 0..360 { replay.comes_as_near_as(distance, chart, trip, heading) })
    or any crossing: Crossing {
      replay.is_sound(chart, trip, crossing) and crossing.miss_millimeters == distance
    }
}

// Only missing data is to blame for stopping a track that had arrived, or wasn't closing in.
spec fn stops_or_bars(obstacle: Obstacle, chart: Chart, trip: Trip) -> Bool {
  (any heading in 0..360 {
    replay.is_stopped_by(obstacle, chart, trip, heading)
      and if obstacle != :no_data {
        not replay.gets_there(chart, trip, heading)
          and replay.is_stopped_closing_in(chart, trip, heading)
      }
  })
    or any crossing: Crossing {
      replay.is_sound(chart, trip, crossing) and barred_by(chart, trip, crossing) == obstacle
    }
}

// Every heading misses or is barred, `nearest` is the least distance of any, and each obstacle
// stops or bars one.
spec fn is_true_of_every_heading(chart: Chart, trip: Trip, shortfall: Shortfall) -> Bool {
  nearest = shortfall.nearest_millimeters
  are_all_barred(chart, trip, 360)
    and (every heading in 0..360 {
      is_accounted_for(chart, trip, heading, nearest, shortfall.obstacles)
    })
    and is_reached(nearest, chart, trip)
    and every obstacle in shortfall.obstacles { stops_or_bars(obstacle, chart, trip) }
}

// The finding is the best crossing that may be offered, or else it says why there's none.
pub spec fn is_right(chart: Chart, trip: Trip, finding: Finding) -> Bool {
  opaque

  match finding {
    :found(crossing) =>
      may_be_offered(chart, trip, crossing) and is_best(chart, trip, crossing, 360)
    :no_heading(shortfall) => is_true_of_every_heading(chart, trip, shortfall)
  }
}

pub fn find_heading(chart: Chart, trip: Trip) -> Finding {
  claim is_right(chart, trip, result)
  claim if result is :found(crossing) { replay.is_sound(chart, trip, crossing) }

  // The group can go straight on from the end of its track to the target.
  claim if result is :found(crossing) {
    crossing.track.points.last() is some(end)
      and Stretch { from: end, to: trip.target }.barred_by(chart) is none
  }

  var best: Crossing? = none
  var nearest = trip.millimeters_left(trip.start), obstacles = Set<Obstacle>()
  for heading in 0..360 {
    invariant if best is some(crossing) {
      may_be_offered(chart, trip, crossing) and is_best(chart, trip, crossing, heading)
    }

    invariant if best is none { are_all_barred(chart, trip, heading) }
    invariant if best is none {
      every tried in 0..heading { is_accounted_for(chart, trip, tried, nearest, obstacles) }
    }

    invariant is_reached(nearest, chart, trip)
    invariant every obstacle in obstacles { stops_or_bars(obstacle, chart, trip) }

    match follow(chart, trip, heading) {
      :arrives(crossing) => {
        // Any sound crossing on this heading is judged the same as the one that was followed.
        prove every other: Crossing {
          if other.heading == heading and replay.is_sound(chart, trip, other) {
            score(other) == score(crossing)
              and barred_by(chart, trip, other) == barred_by(chart, trip, crossing)
          }
        } by {
          replay.is_the_only_one(chart, trip, crossing, other)
        }

        if best is some(rival) and cost(rival) <= cost(crossing) { continue }
        barrier = last_stretch(trip, crossing.track).barrier(chart) else {
          best = crossing
          continue
        }

        nearest = min(nearest, crossing.miss_millimeters)
        obstacles.add(barrier)
        if crossing.meets_gap_at_end { obstacles.add(:no_data) }
      }
      :misses(miss) => {
        nearest = min(nearest, miss.nearest_millimeters)
        if miss.blocked_by is some(obstacle) { obstacles.add(obstacle) }
      }
    }
  }

  if best is some(crossing) { return :found(crossing) }
  :no_heading(Shortfall { nearest_millimeters: nearest, obstacles })
}
