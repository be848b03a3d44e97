import ./samples { chart_of, eastward, open_water, request_of, steady }

fn drift_from_start(chart: Chart, steps_done: Int, minutes: RestMinutes) -> Drift {
  trip = Trip(chart, request_of(eastward))
  drift(chart, trip, trip.start, steps_done, minutes)
}

test "a group that stops paddling in still water stays where it is" {
  minutes = each(0, 1, 60)
  start = Point { east: 5_000_000, north: 15_000_000 }
  expect drift_from_start(open_water(steady(0, 0)), 0, minutes)
    == Drift { places: List.filled(minutes * 4, start), blocked_by: none }
}

test "a group that stops paddling goes with the current of that time" {
  // In the second hour, the current averages half a meter a second. That's 1,800 m, or 0.01617
  // degrees.
  drifted = drift_from_start(open_water([(0, 0), (0, 0), (100, 0)]), steps_done: 240, minutes: 60)
  expect drifted.blocked_by is none and drifted.places.size == 240
  end = drifted.places[239]
  expect (end.east - 21_170_000).abs() < 100_000 and end.north == 15_000_000
}

test "a drift is blocked as a track is" {
  // The next cell is 557 m away, and a step is 15 m.
  (row, obstacle) = each(
    (".#", Obstacle.land),
    (".x", Obstacle.excluded),
    (".?", Obstacle.no_data),
    (".", Obstacle.off_chart),
  )
  drifted = drift_from_start(chart_of([row; 3], steady(100, 0)), 0, minutes: 10)
  expect drifted.blocked_by == obstacle and drifted.places.size == 37
}

test "a drift can't outlast the charts or the twelve hours, even in still water" {
  (hours, steps_done, obstacle) = each((2, 200, Obstacle.no_data), (15, 2840, Obstacle.too_long))
  chart = open_water(steady(0, 0, hours))
  expect drift_from_start(chart, steps_done, minutes: 10).blocked_by is none
  expect drift_from_start(chart, steps_done + 1, minutes: 10).blocked_by == obstacle
}
