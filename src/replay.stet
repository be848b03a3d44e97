// The claims' own account of replaying a heading, from README.md. None of it runs, and track.follow
// is proved to agree with it.
import ./chart { Chart, Obstacle, Point }
import ./geo { Velocity }
import ./step { Heading, aim, blocks, leads_to, paddling, stepped }
import ./track { Crossing }
import ./trip { Trip, steps_in_twelve_hours }

part proofs/replay

// Where a replay of `heading` is after some steps, or none if something has stopped it by then.
pub spec fn replayed(chart: Chart, trip: Trip, heading: Heading, steps: Int) -> Point? {
  if steps <= 0 { return trip.start }
  if steps > steps_in_twelve_hours { return none }
  from = try replayed(chart, trip, heading, steps - 1)
  stepped(chart, trip, paddling(chart, trip.speed, heading), from, steps - 1, 15s)
}

// `end` is the nearest place within the tolerance that a step reaches before `limit` seconds, or
// the earliest of those if they tie. It's none if there's no such place.
pub spec fn is_nearest_midway(
  end: Point?,
  chart: Chart,
  trip: Trip,
  paddle: Velocity,
  from: Point,
  steps_done: Int,
  limit: Int,
) -> Bool {
  (if end is some(nearest) {
    trip.has_arrived(nearest) and any seconds in 1..limit {
      stepped(chart, trip, paddle, from, steps_done, 1s * seconds) == nearest
        and every earlier in 1..seconds {
          if stepped(chart, trip, paddle, from, steps_done, 1s * earlier) is some(point) {
            trip.distance_from(point) > trip.distance_from(nearest)
          }
        }
    }
  })
    and every seconds in 1..limit {
      if stepped(chart, trip, paddle, from, steps_done, 1s * seconds) is some(point)
          and trip.has_arrived(point) {
        end is some(nearest) and trip.distance_from(nearest) <= trip.distance_from(point)
      }
    }
}

// A replay comes within the tolerance at a whole second of such a step.
pub spec fn arrives_midway(chart: Chart, trip: Trip, heading: Heading, steps_done: Int) -> Bool {
  paddle = paddling(chart, trip.speed, heading)
  replayed(chart, trip, heading, steps_done) is some(from)
    and trip.could_skip_target(from, replayed(chart, trip, heading, steps_done + 1))
    and any seconds in 1..15 {
      stepped(chart, trip, paddle, from, steps_done, 1s * seconds) is some(point)
        and trip.has_arrived(point)
    }
}

// And `end` is where it's nearest then.
spec fn ends_midway(
  end: Point,
  chart: Chart,
  trip: Trip,
  heading: Heading,
  steps_done: Int,
) -> Bool {
  paddle = paddling(chart, trip.speed, heading)
  replayed(chart, trip, heading, steps_done) is some(from)
    and trip.could_skip_target(from, replayed(chart, trip, heading, steps_done + 1))
    and is_nearest_midway(end, chart, trip, paddle, from, steps_done, 15)
}

// A replay of `heading` comes within the tolerance of the target, at the end of a step or at a
// whole second of one.
pub spec fn gets_there(chart: Chart, trip: Trip, heading: Heading) -> Bool {
  any steps in 0..=steps_in_twelve_hours {
    (replayed(chart, trip, heading, steps) is some(point) and trip.has_arrived(point))
      or arrives_midway(chart, trip, heading, steps)
  }
}

pub spec fn comes_as_near_as(distance: Int, chart: Chart, trip: Trip, heading: Heading) -> Bool {
  opaque

  any steps in 0..=steps_in_twelve_hours {
    replayed(chart, trip, heading, steps) is some(point) and trip.distance_from(point) == distance
  }
}

pub spec fn comes_no_nearer_than(
  distance: Int,
  chart: Chart,
  trip: Trip,
  heading: Heading,
) -> Bool {
  opaque

  every steps in 0..=steps_in_twelve_hours {
    if replayed(chart, trip, heading, steps) is some(point) {
      trip.distance_from(point) >= distance
    }
  }
}

pub spec fn is_stopped_by(obstacle: Obstacle, chart: Chart, trip: Trip, heading: Heading) -> Bool {
  opaque

  any steps in 0..=steps_in_twelve_hours {
    replayed(chart, trip, heading, steps) is some(from)
      and blocks(obstacle, chart, trip, paddling(chart, trip.speed, heading), from, steps)
  }
}

// The step that stops a replay of `heading` would have ended nearer to the target than it began.
// At the twelve hours that's asked of the last step that was taken, and is so if there's none.
pub spec fn is_stopped_closing_in(chart: Chart, trip: Trip, heading: Heading) -> Bool {
  opaque

  paddle = paddling(chart, trip.speed, heading)
  any steps in 0..=steps_in_twelve_hours {
    replayed(chart, trip, heading, steps) is some(from)
      and replayed(chart, trip, heading, steps + 1) is none
      and if trip.steps_before + steps < steps_in_twelve_hours {
        aim(chart, paddle, from, trip.time_at(steps), 15s) is some(to)
          and trip.distance_from(to) < trip.distance_from(from)
      } else if steps > 0 {
        replayed(chart, trip, heading, steps - 1) is some(before)
          and trip.distance_from(from) < trip.distance_from(before)
      } else {
        true
      }
  }
}

// It runs on known currents into something that more data wouldn't take away.
pub spec fn is_stopped_whatever_is_missing(chart: Chart, trip: Trip, heading: Heading) -> Bool {
  opaque

  any obstacle: Obstacle {
    obstacle != :no_data and is_stopped_by(obstacle, chart, trip, heading)
  }
}

// A gap blocks the step that follows `steps_done` others in a replay of `heading`.
pub spec fn meets_gap_at(chart: Chart, trip: Trip, heading: Heading, steps_done: Int) -> Bool {
  replayed(chart, trip, heading, steps_done) is some(from)
    and blocks(:no_data, chart, trip, paddling(chart, trip.speed, heading), from, steps_done)
}

// Each step's way is clear when the step begins. `is_never_in_trouble` says what follows from that.
pub spec fn stays_clear(chart: Chart, trip: Trip, points: [Point]) -> Bool {
  every steps in 1..points.size {
    chart.is_clear_between(points[steps - 1], points[steps], trip.time_at(steps - 1))
  }
}

// The crossing is its heading's track to the target, whether or not its last stretch is barred.
// Each heading has at most one.
pub spec fn is_sound(chart: Chart, trip: Trip, crossing: Crossing) -> Bool {
  track = crossing.track.points
  last = track.size - 1
  0 <= last <= steps_in_twelve_hours
    and (every steps in 0..last {
      replayed(chart, trip, crossing.heading, steps) == track[steps]
    })
    and ((replayed(chart, trip, crossing.heading, last) == track[last]
        and trip.is_done(track[last], replayed(chart, trip, crossing.heading, last + 1))
        and crossing.meets_gap_at_end == meets_gap_at(chart, trip, crossing.heading, last))
      or (last > 0
        and ends_midway(track[last], chart, trip, crossing.heading, last - 1)
        and crossing.meets_gap_at_end == meets_gap_at(chart, trip, crossing.heading, last - 1)))
    and (every steps in 0..last - 1 { not arrives_midway(chart, trip, crossing.heading, steps) })
    and crossing.miss_millimeters == trip.distance_from(track[last])
    and crossing.has_partial_step == (replayed(chart, trip, crossing.heading, last) != track[last])
    and (every steps in 1..track.size { not trip.is_done(track[steps - 1], track[steps]) })
    and stays_clear(chart, trip, track)
}
