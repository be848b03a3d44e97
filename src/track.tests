import ./samples { chart_of, eastward, open_water, request_of, steady }

fn outcome(chart: Chart, line: Str, heading: Heading) -> Outcome {
  follow(chart, Trip(chart, request_of(line)), heading)
}

pub fn crossing(chart: Chart, line: Str, heading: Heading) -> Crossing {
  :arrives(found) = outcome(chart, line, heading) else panic("the heading should arrive")
  found
}

fn blocked_by(chart: Chart, line: Str, heading: Heading) -> Obstacle? {
  :misses(miss) = outcome(chart, line, heading) else panic("the heading should miss")
  miss.blocked_by
}

test "in still water, the time is the distance over the speed" {
  // It's 3,606 s exactly, and the nearest step ends 6 s and 10 m short.
  found = crossing(open_water(steady(0, 0)), eastward, 90)
  expect found.track.seconds() == 3600 and found.miss_millimeters / 100 == 99
}

test "a current of half the paddler's speed takes a ferry angle of 30 degrees" {
  chart = open_water(steady(0, 77))
  expect crossing(chart, eastward, 120).track.seconds() == 4170  // 3,606 s / cos 30 is 4,164 s.
  expect outcome(chart, eastward, 90) is :misses(_)
}

test "a tide that turns halfway carries the group out and back" {
  found = crossing(open_water([(0, 100), (0, -100)]), eastward, 90)

  // It slackens evenly over half an hour, which adds up to 900 m, or 0.00814 degrees.
  expect (found.track.points[120].north - 23_140_000).abs() < 100_000
  expect found.miss_millimeters < 20_000
}

test "the heading is magnetic" {
  chart = open_water(steady(0, 0))
  expect crossing(Chart { ..chart, variation: 15.0 }, eastward, 75).miss_millimeters < 10_000
  expect crossing(Chart { ..chart, variation: -100.0 }, eastward, 190).miss_millimeters < 10_000
}

test "at 60 degrees south, the same longitudes are half as far apart" {
  chart = Chart { ..open_water(steady(0, 0)), corner: geo.Position { latitude: -60, longitude: 0 } }
  expect crossing(chart, "-59.985,0.005 -59.985,0.055 3", 90).track.seconds() == 1815  // 2,791 m
}

test "a track stops at the shore, and has arrived if the landing is near enough" {
  chart = chart_of([".....##", ".....##", ".....##"], steady(0, 0))
  expect crossing(chart, "0.015,0.005 0.015,0.051 3", 90).miss_millimeters / 1000 == 120

  // The landing is 111.3 m inland.
  expect crossing(chart, "0.015,0.005 0.015,0.051 3 within=120", 90).miss_millimeters / 1000 == 112
  expect blocked_by(chart, "0.015,0.005 0.015,0.051 3 within=111", 90) == :land
}

test "a step can't jump over a strip that's narrower than it is" {
  // The cells are 11 m wide, and a step at 10 knots is 77 m.
  (symbol, obstacle) = each(("#", Obstacle.land), ("x", Obstacle.excluded), ("?", Obstacle.no_data))
  row = "{".".repeat(each(20..27))}{symbol}{".".repeat(30)}"
  chart = chart_of([row], steady(0, 0), cell_size: 0.0001)
  expect blocked_by(chart, "0.00005,0 0.00005,0.005 10 within=25", 90) == obstacle
}

test "a step that's blocked reaches a landing before the obstacle, but not one beyond it" {
  // The first step would be 77 m, and the strip begins after 56 m.
  (symbol, obstacle) = each(("#", Obstacle.land), ("x", Obstacle.excluded), ("?", Obstacle.no_data))
  chart = chart_of([".....{symbol}....."], steady(0, 0), cell_size: 0.0001)
  found = crossing(chart, "0.00005,0 0.00005,0.0006 10 within=25", 90)
  expect found.track.points.size == 2 and found.miss_millimeters / 1000 == 15
  expect blocked_by(chart, "0.00005,0 0.00005,0.0007 10 within=25", 90) == obstacle
}

test "missing data is named even if there's land beyond it, since it may hide the landing" {
  line = "0.00005,0.00075 0.00005,0.0002 10 within=25"
  expect blocked_by(chart_of([".#...?.."], steady(0, 0), cell_size: 0.0001), line, 270) == :no_data
  expect outcome(chart_of([".#......"], steady(0, 0), cell_size: 0.0001), line, 270) is :arrives(_)
}

test "a track can't slip between two cells of land that touch at a corner" {
  chart = chart_of(["#.", ".#"], steady(0, 0))
  expect outcome(chart, "0.005,0.005 0.015,0.015 3", each(44..=46)) is :misses(_)
}

test "a track can't use an hour that has no currents" {
  expect blocked_by(open_water([(0, 0), (0, 0), none, (0, 0)]), "0.015,0.005 0.015,0.065 3", 90)
    == :no_data
  leave = each("2027-06-05T08:59:00Z", "2027-06-05T12:30:00Z", "9999-12-31T23:59:00Z")
  expect blocked_by(open_water(steady(0, 0)), "{eastward} leave={leave}", 90) == :no_data
}

test "a track ends after twelve hours" {
  chart = open_water(steady(0, 0, hours: 15))
  expect crossing(chart, "0.015,0.005 0.015,0.055 0.25", 90).track.seconds() == 12 * 3600
  expect blocked_by(chart, "0.015,0.005 0.015,0.055 0.24", 90) == :too_long
}

test "what stops a track that has passed the landing isn't to blame" {
  expect blocked_by(open_water(steady(0, 0)), eastward, 85) is none
}

test "a step that would overshoot isn't closing in, though the part before the obstacle would be" {
  // The landing is 55 m off the track and 33 m or 44 m along it, and the first step would be 77 m.
  (east, expected) = each<(Str, Obstacle?)>(("0.0003", none), ("0.0004", :land))
  chart = chart_of([".....#...."; 6], steady(0, 0), cell_size: 0.0001)
  expect blocked_by(chart, "0.00005,0 0.00055,{east} 10 within=25", 90) == expected
}

test "at the twelve hours, the last step is judged, and a track with none is closing in" {
  // Each step is 23 m, and the landing is 1 km off the track, abreast of a place 33 m along it.
  (steps_left, heading, expected) = each<(Int, Heading, Obstacle?)>(
    (0, 270, :too_long),
    (1, 270, none),
    (1, 90, :too_long),  // The next step would have gone no nearer.
    (2, 90, none),
  )
  chart = open_water(steady(0, 0, hours: 15))
  trip = Trip(chart, request_of("0.015,0.005 0.024,0.0053 3"))
  expect follow(chart, Trip { ..trip, steps_before: max_steps - steps_left }, heading)
      is :misses(miss)
    and miss.blocked_by == expected
}
