// Where a group is going, and the clock and the distance that its steps are measured by.
import ./chart { Chart, Point }
import ./geo { Scale }
import ./request { Request, RestMinutes, Speed, ToleranceMeters }

// A departure is on a whole minute, so no step straddles an hour.
pub const step_seconds = 15
pub const step_time = Duration.from_seconds(step_seconds)

// Twelve hours, which is about a whole cycle of the tide.
pub const max_steps = 12 * 3600 / step_seconds

pub type StepCount = Int where 0 <= it <= max_steps

// A request, placed on a chart, or one leg of it.
pub data Trip {
  start: Point,
  target: Point,  // the landing, or the turning point that a leg leads to
  scale_at_target: Scale,
  speed: Speed,
  departure: Moment,  // A leg has its whole route's.
  tolerance: ToleranceMeters,
  rest: RestMinutes,  // at each turning point
  // Those of the earlier legs and rests, which count toward the twelve hours.
  steps_before: StepCount = 0,
}

pub fn Trip.new(chart: Chart, request: Request) -> Trip {
  claim result.is_as_asked(chart, request)

  target = chart.point_of(request.landing)
  Trip {
    start: chart.point_of(request.start),
    target,
    scale_at_target: chart.scale_at(target),
    speed: request.speed,
    departure: request.departure,
    tolerance: request.tolerance,
    rest: request.rest,
  }
}

pub fn Trip.delayed(self, minutes: Int) -> Trip {
  claim identical(result, Trip { ..self, departure: @departure + 60s * minutes })

  Trip { ..self, departure: @departure + 1m * minutes }
}

pub fn Trip.leg(self, chart: Chart, start: Point, target: Point, steps_before: StepCount) -> Trip {
  Trip { ..self, start, target, scale_at_target: chart.scale_at(target), steps_before }
}

pub fn Trip.time_after(self, steps: Int) -> Moment {
  @departure + step_time * (@steps_before + steps)
}

// From the departure, and rounded up.
pub fn Trip.minutes_after(self, steps: Int) -> Int {
  ((@steps_before + steps) * step_seconds).ceil_div(60)
}

pub fn Trip.millimeters_left(self, point: Point) -> Int {
  point.millimeters_to(@target, @scale_at_target)
}

pub fn Trip.is_near_enough(self, millimeters_left: Int) -> Bool {
  millimeters_left <= @tolerance * 1000
}

// The rest is for the claims. They take their own numbers from README.md, so that one slip can't
// change both a claim and the code that it checks.
pub const steps_per_minute = 4
pub const steps_in_twelve_hours = 2880

pub spec fn Trip.is_as_asked(self, chart: Chart, request: Request) -> Bool {
  chart.is_place_of(@start, request.start)
    and chart.is_place_of(@target, request.landing)
    and identical(@scale_at_target, chart.scale_at(@target))
    and (@speed, @departure, @tolerance) == (request.speed, request.departure, request.tolerance)
    and @rest == request.rest
    and @steps_before == 0
}

pub spec fn Trip.time_at(self, steps: Int) -> Moment { @departure + 15s * (@steps_before + steps) }

// So no step straddles an hour.
pub spec fn Trip.leaves_on_the_minute(self) -> Bool { @departure.micros() % 60_000_000 == 0 }

// `returns _` gives the proofs a value for inputs on which the code would panic.
spec fn Trip.distance_between(self, from: Point, to: Point) -> Int {
  if from.millimeters_to(to, @scale_at_target) returns _ {
    from.millimeters_to(to, @scale_at_target)
  } else {
    Int.max_value()
  }
}

// By the length of a degree at `to`.
pub spec fn distance_to(chart: Chart, from: Point, to: Point) -> Int {
  if from.millimeters_to(to, chart.scale_at(to)) returns _ {
    from.millimeters_to(to, chart.scale_at(to))
  } else {
    Int.max_value()
  }
}

pub spec fn Trip.distance_from(self, point: Point) -> Int { @distance_between(point, @target) }

pub spec fn Trip.has_arrived(self, point: Point) -> Bool {
  @distance_from(point) <= @tolerance * 1000
}

// The group has arrived at `point`, and going on to `next` would bring it no nearer.
pub spec fn Trip.is_done(self, point: Point, next: Point?) -> Bool {
  @has_arrived(point)
    and if next is some(further) { @distance_from(further) >= @distance_from(point) } else { true }
}

// Neither end of a step is within the tolerance, but some of its way could be. `next` is none if
// the step is blocked.
pub spec fn Trip.could_skip_target(self, from: Point, next: Point?) -> Bool {
  not @has_arrived(from)
    and if next is some(to) {
      not @has_arrived(to)
        and @distance_from(from) - @distance_between(from, to) <= @tolerance * 1000
    }
}
