// One step of a group through the charts, whether it's paddling or drifting.
import ./chart { Chart, Obstacle, Point }
import ./geo { Velocity }
import ./request { Speed }
import ./trip { Trip, max_steps, steps_in_twelve_hours }

const meters_per_second_in_a_knot = 1852.0 / 3600.0

// In whole degrees from magnetic north, since nobody can hold a kayak to less than one.
pub type Heading = Int where 0 <= it < 360

pub type Step = to(Point) | blocked(Obstacle)

// The group's velocity through the water.
pub fn paddling(chart: Chart, speed: Speed, heading: Heading) -> Velocity {
  angle = (F64(heading) + chart.variation).to_radians()
  meters_per_second = F64(speed) * meters_per_second_in_a_knot
  Velocity { east: meters_per_second * angle.sin(), north: meters_per_second * angle.cos() }
}

// Where a step would be after `length` with nothing in its way, if its current is known.
pub fn destination(
  chart: Chart,
  paddle: Velocity,
  from: Point,
  time: Moment,
  length: Duration,
) -> Point? {
  current = try chart.current_at(from, time)
  over_ground = Velocity { east: paddle.east + current.east, north: paddle.north + current.north }
  chart.moved(from, over_ground, length)
}

// The first `length` of the step that follows `steps_done` others, and begins at `from`.
pub fn step(
  chart: Chart,
  trip: Trip,
  paddle: Velocity,
  from: Point,
  steps_done: Int,
  length: Duration,
) -> Step {
  claim match result {
    :to(next) => stepped(chart, trip, paddle, from, steps_done, length) == next
    :blocked(obstacle) => stepped(chart, trip, paddle, from, steps_done, length) is none
      and if length == 15s { blocks(obstacle, chart, trip, paddle, from, steps_done) }
  }

  claim if length == 15s {
    (result == :blocked(:no_data)) == blocks(:no_data, chart, trip, paddle, from, steps_done)
  }

  if trip.steps_before + steps_done >= max_steps { return :blocked(:too_long) }
  time = trip.time_after(steps_done)
  to = destination(chart, paddle, from, time, length) else return :blocked(:no_data)
  if chart.obstacle_between(from, to, time) is some(obstacle) {
    :blocked(obstacle)
  } else {
    :to(to)
  }
}

// Where a step would be after `length` if nothing were in its way, or none if its current isn't
// known. `returns _` gives the proofs a value for inputs on which the code would panic.
pub spec fn aim(
  chart: Chart,
  paddle: Velocity,
  from: Point,
  time: Moment,
  length: Duration,
) -> Point? {
  current = try chart.current_at(from, time)
  velocity = Velocity { east: paddle.east + current.east, north: paddle.north + current.north }
  if chart.moved(from, velocity, length) returns _ {
    chart.moved(from, velocity, length)
  } else {
    none
  }
}

// A step is taken if there's time left and its way is clear, and not otherwise.
pub spec fn stepped(
  chart: Chart,
  trip: Trip,
  paddle: Velocity,
  from: Point,
  steps_done: Int,
  length: Duration,
) -> Point? {
  opaque

  if trip.steps_before + steps_done >= steps_in_twelve_hours { return none }
  time = trip.time_at(steps_done)
  to = try aim(chart, paddle, from, time, length)
  if chart.is_clear_between(from, to, time) { to } else { none }
}

// The obstacle is really in that step's way. Missing data that's in its way is always the one
// that's named, since it might hide a target that comes before any other obstacle.
pub spec fn blocks(
  obstacle: Obstacle,
  chart: Chart,
  trip: Trip,
  paddle: Velocity,
  from: Point,
  steps_done: Int,
) -> Bool {
  opaque

  if trip.steps_before + steps_done >= steps_in_twelve_hours { return obstacle == :too_long }
  time = trip.time_at(steps_done)
  to = aim(chart, paddle, from, time, 15s) else return obstacle == :no_data
  chart.is_in_the_way(obstacle, from, to, time)
    and (obstacle == :no_data or not chart.is_in_the_way(:no_data, from, to, time))
}

// Holding `heading` leads from `from` to `to` in the step that follows `steps_done` others, or in
// some whole seconds of it if it `may_be_partial`.
pub spec fn leads_to(
  chart: Chart,
  trip: Trip,
  heading: Heading,
  from: Point,
  to: Point,
  steps_done: Int,
  may_be_partial: Bool,
) -> Bool {
  opaque

  paddle = paddling(chart, trip.speed, heading)
  stepped(chart, trip, paddle, from, steps_done, 15s) == to
    or (may_be_partial and any seconds in 1..15 {
      stepped(chart, trip, paddle, from, steps_done, 1s * seconds) == to
    })
}
