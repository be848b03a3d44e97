// What follows from the account of a replay.
part of replay

// Lets a search compare the crossing that it followed with any that's sound.
pub proof fn is_the_only_one(chart: Chart, trip: Trip, a: Crossing, b: Crossing) {
  require is_sound(chart, trip, a), is_sound(chart, trip, b), a.heading == b.heading

  claim a.track.points.size == b.track.points.size and a.miss_millimeters == b.miss_millimeters
  claim a.track.points.last() == b.track.points.last()
}

// A leg's steps are also steps of its whole trip, which counts them from the departure.
pub proof fn is_part_of(chart: Chart, trip: Trip, leg: Trip, crossing: Crossing) {
  require is_sound(chart, leg, crossing), trip.steps_before == 0
  require leg.speed == trip.speed, leg.departure == trip.departure

  claim crossing.track.points.first() == leg.start
  claim leg.steps_before + crossing.track.steps_spec() <= steps_in_twelve_hours
  claim every steps in 1..crossing.track.points.size {
    (from, to) = (crossing.track.points[steps - 1], crossing.track.points[steps])
    is_last = steps == crossing.track.steps_spec()
    leads_to(chart, trip, crossing.heading, from, to, leg.steps_before + steps - 1, is_last)
  }

  last = crossing.track.steps_spec()
  if last > 0 {
    (from, paddle) =
      (crossing.track.points[last - 1], paddling(chart, trip.speed, crossing.heading))
    prove every seconds in 1..15 {
      stepped(chart, leg, paddle, from, last - 1, 1s * seconds)
        == stepped(chart, trip, paddle, from, leg.steps_before + last - 1, 1s * seconds)
    }

    prove leads_to(
      chart,
      trip,
      crossing.heading,
      from,
      crossing.track.points[last],
      leg.steps_before + last - 1,
      true,
    )
  }
}

// A step is only checked against the hour that it begins in. This says that no moment of it is
// spent on land, in excluded water or without currents. It covers each crossing that's sound, and
// each whole route that can be paddled, since both have to stay clear.
pub proof fn is_never_in_trouble(
  chart: Chart,
  trip: Trip,
  points: [Point],
  steps: Int,
  point: Point,
  time: Moment,
) {
  require trip.leaves_on_the_minute()
  require stays_clear(chart, trip, points), 1 <= steps < points.size
  require point.is_between(points[steps - 1], points[steps])
  require trip.time_at(steps - 1) <= time < trip.time_at(steps)

  claim chart.terrain_under(point) == :water and chart.has_currents(point, time)
}
