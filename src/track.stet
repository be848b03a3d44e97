// Steps one steady heading through the charts.
import ./chart { Chart, Obstacle, Point }
import ./geo { Velocity }
import ./replay { arrives_midway, is_nearest_midway, is_sound, replayed }
import ./step { Heading, Step, destination, paddling, step }
import ./trip { Trip, max_steps, step_seconds, step_time, steps_in_twelve_hours, steps_per_minute }

// The start, and then the place after each step. A leg's last step may be cut short.
pub data Track { points: List<Point> }

pub fn Track.steps(self) -> Int { @points.size - 1 }

// The claims count for themselves.
pub spec fn Track.steps_spec(self) -> Int { @points.size - 1 }

pub fn Track.seconds(self) -> Int { @steps() * step_seconds }

// Rounded up.
pub fn Track.minutes(self) -> Int {
  claim (result - 1) * steps_per_minute < @steps_spec() <= result * steps_per_minute

  @seconds().ceil_div(60)
}

pub fn Track.end(self) -> Point { @points.last() else panic("a track has its start") }

// One heading's track to the target.
pub data Crossing {
  heading: Heading,
  track: Track,
  miss_millimeters: Int,
  has_partial_step: Bool,  // It ends partway through its last step.
  meets_gap_at_end: Bool,  // It ends in or before a step that a gap blocks.
}

// `blocked_by` is what ended the track, if it was then closing in. Missing data is always named,
// since the unknown currents might have turned any track around.
pub data Miss { nearest_millimeters: Int, blocked_by: Obstacle? }

pub type Outcome = arrives(Crossing) | misses(Miss)

// A step can be longer than the tolerance is wide, and one that's blocked may have reached it
// first. `left` is the distance to the target from `from`, where the step begins.
fn may_skip_target(trip: Trip, from: Point, left: Int, taken: Step) -> Bool {
  if trip.is_near_enough(left) { return false }
  :to(next) = taken else return true
  trip.is_near_enough(left - from.millimeters_to(next, trip.scale_at_target))
    and not trip.is_near_enough(trip.millimeters_left(next))
}

// Where such a step comes nearest to the target at a whole second before its end, if that's within
// the tolerance.
fn end_midway(chart: Chart, trip: Trip, paddle: Velocity, from: Point, steps_done: Int) -> Point? {
  claim is_nearest_midway(result, chart, trip, paddle, from, steps_done, 15)

  var best: Point? = none
  for seconds in 1..step_seconds {
    // `best` is right for the seconds so far.
    invariant is_nearest_midway(best, chart, trip, paddle, from, steps_done, seconds)

    :to(point) = step(chart, trip, paddle, from, steps_done, 1s * seconds) else continue
    left = trip.millimeters_left(point)
    if best is some(rival) and trip.millimeters_left(rival) <= left { continue }
    if trip.is_near_enough(left) { best = point }
  }

  best
}

// `points` is all of a heading's replay. The step that's blocked is judged as if it were taken
// whole, but at the twelve hours there's no such step, so the one before is judged.
fn is_closing_in(chart: Chart, trip: Trip, heading: Heading, points: [Point]) -> Bool {
  proved require 1 <= points.size <= steps_in_twelve_hours + 1
  proved require every steps, point in points { replayed(chart, trip, heading, steps) == point }
  proved require every later in points.size..=steps_in_twelve_hours + 1 {
    replayed(chart, trip, heading, later) is none
  }

  claim result == replay.is_stopped_closing_in(chart, trip, heading)

  steps_done = points.size - 1
  (from, time) = (points[steps_done], trip.time_after(steps_done))
  left = trip.millimeters_left(from)
  if trip.steps_before + steps_done >= max_steps {
    return steps_done == 0 or left < trip.millimeters_left(points[steps_done - 1])
  }

  destination(chart, paddling(chart, trip.speed, heading), from, time, step_time) is some(to)
    and trip.millimeters_left(to) < left
}

// Once a track is within the tolerance, it goes on for as long as that brings it nearer. Stopping
// at the edge would understate the time, and would make a heading that grazes it look the best.
pub fn follow(chart: Chart, trip: Trip, heading: Heading) -> Outcome {
  claim if result is :arrives(crossing) {
    crossing.heading == heading and is_sound(chart, trip, crossing)
  }

  claim if result is :misses(miss) {
    not replay.gets_there(chart, trip, heading)
      and replay.comes_as_near_as(miss.nearest_millimeters, chart, trip, heading)
      and replay.comes_no_nearer_than(miss.nearest_millimeters, chart, trip, heading)
      and (if miss.blocked_by is some(obstacle) {
        replay.is_stopped_by(obstacle, chart, trip, heading)
      })
      and (miss.blocked_by == :no_data
        or replay.is_stopped_whatever_is_missing(chart, trip, heading))
  }

  claim if result is :misses(miss) and miss.blocked_by != :no_data {
    (miss.blocked_by is not none) == replay.is_stopped_closing_in(chart, trip, heading)
  }

  paddle = paddling(chart, trip.speed, heading)
  var points: List<Point> = [trip.start]
  var left = trip.millimeters_left(trip.start)
  var nearest = left, has_partial_step = false, meets_gap_at_end = false
  loop {
    invariant every steps, point in points { replayed(chart, trip, heading, steps) == point }
    invariant replay.stays_clear(chart, trip, points)

    // `left` is the last point's distance, and there was no reason to stop at an earlier one.
    invariant left == trip.distance_from(points[points.size - 1])
    invariant every steps in 1..points.size { not trip.is_done(points[steps - 1], points[steps]) }
    invariant every steps in 0..points.size - 1 { not arrives_midway(chart, trip, heading, steps) }

    // `nearest` is the least distance so far.
    invariant every point in points { trip.distance_from(point) >= nearest }
    invariant any point in points { trip.distance_from(point) == nearest }

    // A track never leaves the tolerance, so one that's blocked outside it never arrived.
    invariant trip.has_arrived(points[points.size - 1])
      or every point in points { not trip.has_arrived(point) }

    steps_done = points.size - 1
    is_within_tolerance = trip.is_near_enough(left)
    from = points[steps_done]
    taken = step(chart, trip, paddle, from, steps_done, step_time)
    if may_skip_target(trip, from, left, taken)
        and end_midway(chart, trip, paddle, from, steps_done) is some(end) {
      prove chart.is_clear_between(from, end, trip.time_at(steps_done))
      points.push(end)
      left = trip.millimeters_left(end)
      has_partial_step = true
      meets_gap_at_end = taken == :blocked(:no_data)
      break
    }

    match taken {
      :to(next) => {
        left_at_next = trip.millimeters_left(next)
        if is_within_tolerance and left_at_next >= left { break }
        points.push(next)
        left = left_at_next
        nearest = min(nearest, left)
      }
      :blocked(obstacle) if is_within_tolerance => {
        meets_gap_at_end = obstacle == :no_data
        break
      }
      :blocked(obstacle) => {
        // A replay that has been stopped stays stopped.
        prove every later in points.size..=steps_in_twelve_hours {
          replayed(chart, trip, heading, later) is none
        }

        is_to_blame = obstacle == :no_data or is_closing_in(chart, trip, heading, points)
        blocked_by: Obstacle? = if is_to_blame { obstacle } else { none }
        return :misses(Miss { nearest_millimeters: nearest, blocked_by })
      }
    }
  }

  track = Track { points }
  :arrives(Crossing { heading, track, miss_millimeters: left, has_partial_step, meets_gap_at_end })
}
