// What missing currents may have done to a crossing that arrives. The whole program uses these
// words for them:
// - A *gap* is water that lacks currents for a step. It's *passing* if it has them at some hour.
// - A track *meets* a gap if one blocks a step of it. That obstacle is `no_data`.
// - A crossing is *cut off* if a gap may have ended it sooner than it would end at another time.
// - A leg is *in doubt* if a gap may be hiding a better heading, which would end somewhere else.
import ./chart { Chart }
import ./replay { is_sound, meets_gap_at, replayed }
import ./search { cost, score, step_score }
import ./step { Heading, aim, destination, paddling, step }
import ./track { Crossing }
import ./trip { Trip, step_time, steps_in_twelve_hours }

pub fn is_cut_off(chart: Chart, trip: Trip, crossing: Crossing) -> Bool {
  proved require is_sound(chart, trip, crossing)
  claim result == is_cut_off_spec(chart, trip, crossing)

  last = crossing.track.steps()
  if chart.current_at(crossing.track.end(), trip.time_after(last)) is none { return true }
  if not crossing.meets_gap_at_end { return false }

  steps_done = if crossing.has_partial_step { last - 1 } else { last }
  (from, time) = (crossing.track.points[steps_done], trip.time_after(steps_done))
  to = destination(chart, paddling(chart, trip.speed, crossing.heading), from, time, step_time)
    else panic("a track only ends in or after a step whose current is known")
  chart.has_passing_gap_between(from, to, time)
}

// The currents run out where the crossing ends, or a passing gap blocks the step after its end, or
// the step that it ends partway through.
pub spec fn is_cut_off_spec(chart: Chart, trip: Trip, crossing: Crossing) -> Bool {
  opaque

  end = crossing.track.points.last() else return false
  last = crossing.track.steps_spec()
  steps = if replayed(chart, trip, crossing.heading, last) == end { last } else { last - 1 }
  (paddle, time) = (paddling(chart, trip.speed, crossing.heading), trip.time_at(steps))
  not chart.has_currents(end, trip.time_at(last))
    or (trip.steps_before + steps < steps_in_twelve_hours
      and replayed(chart, trip, crossing.heading, steps) is some(from)
      and chart.has_passing_gap_between_spec(
        from,
        aim(chart, paddle, from, time, 15s) else from,
        time,
      ))
}

// A track that has already taken longer than the best one's cost can't beat it, whatever comes
// after.
pub fn is_in_doubt(chart: Chart, trip: Trip, best: Crossing) -> Bool {
  claim result == is_in_doubt_spec(chart, trip, best)

  for heading in 0..360 {
    if meets_gap_within(chart, trip, heading, Duration.from_ms(cost(best))) { return true }
  }

  false
}

// Some heading meets a gap while the steps that it has taken score no more than this crossing.
pub spec fn is_in_doubt_spec(chart: Chart, trip: Trip, crossing: Crossing) -> Bool {
  opaque

  any heading in 0..360 {
    any steps in 0..=steps_in_twelve_hours {
      steps * step_score <= score(crossing) and meets_gap_at(chart, trip, heading, steps)
    }
  }
}

// A replay of `heading` meets a gap before it has gone on for longer than `time`.
fn meets_gap_within(chart: Chart, trip: Trip, heading: Heading, time: Duration) -> Bool {
  claim result == any steps in 0..=steps_in_twelve_hours {
    15s * steps <= time and meets_gap_at(chart, trip, heading, steps)
  }

  paddle = paddling(chart, trip.speed, heading)
  var from = trip.start, steps_done = 0
  while step_time * steps_done <= time {
    invariant 0 <= steps_done <= steps_in_twelve_hours
      and replayed(chart, trip, heading, steps_done) == from
    invariant every steps in 0..steps_done { not meets_gap_at(chart, trip, heading, steps) }

    match step(chart, trip, paddle, from, steps_done, step_time) {
      :to(next) => from = next
      :blocked(obstacle) => {
        prove every later in steps_done + 1..=steps_in_twelve_hours {
          replayed(chart, trip, heading, later) is none
        }

        return obstacle == :no_data
      }
    }

    steps_done += 1
  }

  false
}
