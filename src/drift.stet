// Where the current takes a group that's resting.
import ./chart { Chart, Obstacle, Point }
import ./geo { Velocity }
import ./request { RestMinutes }
import ./step { blocks, step, stepped }
import ./trip { Trip, step_seconds, step_time, steps_in_twelve_hours, steps_per_minute }

const no_paddling = Velocity { east: 0.0, north: 0.0 }

// `places` has where the group is after each step, for as far as it gets.
pub data Drift { places: List<Point>, blocked_by: Obstacle? }

// A group that stops paddling goes with the current. It stops at `from`, after `steps_done` steps.
pub fn drift(
  chart: Chart,
  trip: Trip,
  from: Point,
  steps_done: Int,
  minutes: RestMinutes,
) -> Drift {
  claim is_drift(chart, trip, from, steps_done, result.places)
  claim drifted(chart, trip, from, steps_done, result.places.size)
    == (result.places.last() else from)

  // It lasts for all of `minutes`, unless something that's in its way stops it sooner.
  claim if result.blocked_by is some(obstacle) {
    steps = result.places.size
    steps < minutes * steps_per_minute
      and stops_drift(obstacle, chart, trip, result.places.last() else from, steps_done + steps)
  } else {
    result.places.size == minutes * steps_per_minute
  }

  claim result.places.is_empty()
    or trip.steps_before + steps_done + result.places.size <= steps_in_twelve_hours

  var places = List<Point>()
  for steps in 0..minutes * 60 / step_seconds {
    invariant drifted(chart, trip, from, steps_done, steps) == (places.last() else from)

    match step(chart, trip, no_paddling, places.last() else from, steps_done + steps, step_time) {
      :to(next) => places.push(next)
      :blocked(obstacle) => return Drift { places, blocked_by: obstacle }
    }
  }

  Drift { places, blocked_by: none }
}

// With nobody paddling, the step that follows `steps_done` others leads from `from` to `to`.
pub spec fn drifts_to(chart: Chart, trip: Trip, from: Point, to: Point, steps_done: Int) -> Bool {
  opaque

  stepped(chart, trip, Velocity { east: 0.0, north: 0.0 }, from, steps_done, 15s) == to
}

// A group that stops paddling at `from`, after `steps_done` steps, is then at each of `places` in
// turn.
pub spec fn is_drift(
  chart: Chart,
  trip: Trip,
  from: Point,
  steps_done: Int,
  places: [Point],
) -> Bool {
  every at, place in places {
    before = if at == 0 { from } else { places[at - 1] }
    drifts_to(chart, trip, before, place, steps_done + at)
      and chart.is_clear_between(before, place, trip.time_at(steps_done + at))
  }
}

pub spec fn stops_drift(
  obstacle: Obstacle,
  chart: Chart,
  trip: Trip,
  from: Point,
  steps_done: Int,
) -> Bool {
  opaque

  blocks(obstacle, chart, trip, Velocity { east: 0.0, north: 0.0 }, from, steps_done)
}

// Where such a group is after `steps` more, or none if something has stopped it by then.
pub spec fn drifted(chart: Chart, trip: Trip, from: Point, steps_done: Int, steps: Int) -> Point? {
  if steps <= 0 { return from }
  before = try drifted(chart, trip, from, steps_done, steps - 1)
  stepped(chart, trip, Velocity { east: 0.0, north: 0.0 }, before, steps_done + steps - 1, 15s)
}
