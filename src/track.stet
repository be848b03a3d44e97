// Steps one steady heading through the charts.
import ./chart { Chart, Obstacle, Point }
import ./geo { Velocity }
import ./replay { arrives_midway, is_nearest_midway, is_sound, replayed }
import ./request
import ./step { Heading, Step, destination, paddling, step }
import ./trip { Trip, max_steps, step_seconds, step_time, steps_in_twelve_hours, steps_per_minute }

pub data Crossing {
  heading: Heading,
  track: List<Point>,  // the start, and then the place after each step. The last may be cut short.
  miss_millimeters: Int,
  has_partial_step: Bool,   // It ends partway through its last step.
  is_stopped_by_gap: Bool,  // It ends in or before a step that missing currents block.
}

pub fn Crossing.seconds(self) -> Int { (@track.size - 1) * step_seconds }

// Rounded up.
pub fn Crossing.minutes(self) -> Int {
  claim (result - 1) * steps_per_minute < @track.size - 1 <= result * steps_per_minute

  @seconds().ceil_div(60)
}

pub data Checkpoint { minutes: Int, point: Point }

// For the checkpoints and the turns together.
const max_marks = 6

// In minutes.
const checkpoint_gaps = [5, 10, 15, 20, 30, 60, 120, 180]

pub type TurnCount = Int where 0 <= it <= request.max_turning_points

// Where the group should be at a few round times before the end. They're points of the track, and
// so they follow its curve, which can be far from the straight line to the landing.
pub fn Crossing.checkpoints(self, turns: TurnCount) -> List<Checkpoint> {
  claim result.size + turns <= max_marks
  claim every mark in result {
    0 < mark.minutes < @minutes() and @track.get(mark.minutes * steps_per_minute) == mark.point
  }

  // They're evenly spaced all the way to the end, and only the shortest crossings have none.
  claim result.is_empty() == (@minutes() <= 5)
  claim if result.first() is some(first) {
    (every index, mark in result { mark.minutes == (index + 1) * first.minutes })
      and @minutes() <= (result.size + 1) * first.minutes
  }

  last_minute = max(@minutes() - 1, 0)
  interval = checkpoint_gaps.first_where(gap => last_minute / gap + turns <= max_marks)
    else panic("a track lasts twelve hours at most")
  List.filled_by(last_minute / interval, index => {
    minutes = (index + 1) * interval
    Checkpoint { minutes, point: @track[minutes * 60 / step_seconds] }
  })
}

pub fn Crossing.end(self) -> Point { @track.last() else panic("a track has its start") }

// `blocked_by` is what ended the track, if it was then closing in. Missing data is always named,
// since the unknown currents might have turned any track around.
pub data Miss { nearest_millimeters: Int, blocked_by: Obstacle? }

pub type Outcome = arrives(Crossing) | misses(Miss)

// A step can be longer than the tolerance is wide, and one that's blocked may have reached it
// first. `left` is the distance to the target from `from`, where the step begins.
fn may_skip_target(trip: Trip, from: Point, left: Int, taken: Step) -> Bool {
  if trip.is_near_enough(left) { return false }
  :to(next) = taken else return true
  trip.is_near_enough(left - from.millimeters_to(next, trip.scale_at_target))
    and not trip.is_near_enough(trip.millimeters_left(next))
}

// Where such a step comes nearest to the target at a whole second before its end, if that's within
// the tolerance.
fn end_midway(chart: Chart, trip: Trip, paddle: Velocity, from: Point, steps_done: Int) -> Point? {
  claim is_nearest_midway(result, chart, trip, paddle, from, steps_done, 15)

  var best: Point? = none
  for seconds in 1..step_seconds {
    // `best` is right for the seconds so far.
    invariant is_nearest_midway(best, chart, trip, paddle, from, steps_done, seconds)

    :to(point) = step(chart, trip, paddle, from, steps_done, 1s * seconds) else continue
    left = trip.millimeters_left(point)
    if best is some(rival) and trip.millimeters_left(rival) <= left { continue }
    if trip.is_near_enough(left) { best = point }
  }

  best
}

// `track` is all of a heading's replay. The step that's blocked is judged as if it were taken
// whole, but at the twelve hours there's no such step, so the one before is judged.
fn is_closing_in(chart: Chart, trip: Trip, heading: Heading, track: [Point]) -> Bool {
  proved require 1 <= track.size <= steps_in_twelve_hours + 1
  proved require every steps, point in track { replayed(chart, trip, heading, steps) == point }
  proved require every later in track.size..=steps_in_twelve_hours + 1 {
    replayed(chart, trip, heading, later) is none
  }

  claim result == replay.is_stopped_closing_in(chart, trip, heading)

  steps_done = track.size - 1
  (from, time) = (track[steps_done], trip.time_after(steps_done))
  left = trip.millimeters_left(from)
  if trip.steps_before + steps_done >= max_steps {
    return steps_done == 0 or left < trip.millimeters_left(track[steps_done - 1])
  }

  destination(chart, paddling(chart, trip.speed, heading), from, time, step_time) is some(to)
    and trip.millimeters_left(to) < left
}

// Once a track is within the tolerance, it goes on for as long as that brings it nearer. Stopping
// at the edge would understate the time, and would make a heading that grazes it look the best.
pub fn follow(chart: Chart, trip: Trip, heading: Heading) -> Outcome {
  claim if result is :arrives(crossing) {
    crossing.heading == heading and is_sound(chart, trip, crossing)
  }

  claim if result is :misses(miss) {
    not replay.gets_there(chart, trip, heading)
      and replay.comes_as_near_as(miss.nearest_millimeters, chart, trip, heading)
      and replay.comes_no_nearer_than(miss.nearest_millimeters, chart, trip, heading)
      and (if miss.blocked_by is some(obstacle) {
        replay.is_stopped_by(obstacle, chart, trip, heading)
      })
      and (miss.blocked_by == :no_data
        or replay.is_stopped_whatever_is_missing(chart, trip, heading))
  }

  claim if result is :misses(miss) and miss.blocked_by != :no_data {
    (miss.blocked_by is not none) == replay.is_stopped_closing_in(chart, trip, heading)
  }

  paddle = paddling(chart, trip.speed, heading)
  var track: List<Point> = [trip.start]
  var left = trip.millimeters_left(trip.start)
  var nearest = left, has_partial_step = false, is_stopped_by_gap = false
  loop {
    invariant every steps, point in track { replayed(chart, trip, heading, steps) == point }
    invariant every steps in 1..track.size {
      chart.is_clear_between(track[steps - 1], track[steps], trip.time_at(steps - 1))
    }

    // `left` is the last point's distance, and there was no reason to stop at an earlier one.
    invariant left == trip.distance_from(track[track.size - 1])
    invariant every steps in 1..track.size { not trip.is_done(track[steps - 1], track[steps]) }
    invariant every steps in 0..track.size - 1 { not arrives_midway(chart, trip, heading, steps) }

    // `nearest` is the least distance so far.
    invariant every point in track { trip.distance_from(point) >= nearest }
    invariant any point in track { trip.distance_from(point) == nearest }

    // A track never leaves the tolerance, so one that's blocked outside it never arrived.
    invariant trip.has_arrived(track[track.size - 1])
      or every point in track { not trip.has_arrived(point) }

    steps_done = track.size - 1
    is_within_tolerance = trip.is_near_enough(left)
    from = track[steps_done]
    taken = step(chart, trip, paddle, from, steps_done, step_time)
    is_stopped_by_gap = taken == :blocked(:no_data)
    if may_skip_target(trip, from, left, taken)
        and end_midway(chart, trip, paddle, from, steps_done) is some(end) {
      prove chart.is_clear_between(from, end, trip.time_at(steps_done))
      track.push(end)
      left = trip.millimeters_left(end)
      has_partial_step = true
      break
    }

    match taken {
      :to(next) => {
        left_at_next = trip.millimeters_left(next)
        if is_within_tolerance and left_at_next >= left { break }
        track.push(next)
        left = left_at_next
        nearest = min(nearest, left)
      }
      :blocked(_) if is_within_tolerance => break
      :blocked(obstacle) => {
        // A replay that has been stopped stays stopped.
        prove every later in track.size..=steps_in_twelve_hours {
          replayed(chart, trip, heading, later) is none
        }

        is_to_blame = obstacle == :no_data or is_closing_in(chart, trip, heading, track)
        blocked_by: Obstacle? = if is_to_blame { obstacle } else { none }
        return :misses(Miss { nearest_millimeters: nearest, blocked_by })
      }
    }
  }

  :arrives(Crossing { heading, track, miss_millimeters: left, has_partial_step, is_stopped_by_gap })
}
