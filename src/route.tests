import ./samples { cape, eastward, open_water, request_of, steady }

// In ten-thousandths of a degree.
fn place(north: Int, east: Int) -> Point { Point { east: east * 100_000, north: north * 100_000 } }

fn route(chart: Chart, line: Str, turning_points: [Point]) -> Route {
  find_route(chart, Trip(chart, request_of(line)), turning_points)
}

fn round_the_cape(chart: Chart, knots: Str) -> Route {
  route(chart, "0.0025,0.0005 0.0025,0.0335 {knots} leave=2027-06-05T08:00:00Z", [place(75, 175)])
}

test "with no turning points, a route is just its crossing" {
  chart = open_water(steady(0, each(0, 77, 200)))
  trip = Trip(chart, request_of(eastward))
  expect find_route(chart, trip, []).finding == find_heading(chart, trip)
}

test "a leg begins where and when the one before it ends, and not at the turning point" {
  found = round_the_cape(cape(), "3")
  [first, second] = found.legs[..] else panic("there are two legs")
  :found(whole) = found.finding else panic("both have headings")
  expect (first.crossing.heading, second.crossing.heading) == (74, 107)
  expect second.trip.start == first.crossing.end() and second.trip.start != place(75, 175)
  expect second.trip.time_after(0) == first.trip.departure + 21m + 15s
  expect whole.track == first.crossing.track + second.crossing.track[1..]
  expect whole.miss_millimeters == second.crossing.miss_millimeters
}

test "a partial step counts as a whole one before the next leg" {
  // A step at 10 knots is 77 m, and the turning point is halfway through the first.
  found =
    route(open_water(steady(0, 0)), "0.015,0.00505 0.025,0.0054 10 within=25", [place(150, 54)])
  second = found.legs[1].trip
  expect second.start.east < 5_600_000 and second.time_after(0) == second.departure + 15s
}

test "the twelve hours are for the whole route" {
  found = round_the_cape(cape(), "0.15")
  expect found.legs.size == 1
  expect found.finding is :no_heading(shortfall) and shortfall.obstacles.has(:too_long)
}

test "a leg that takes all twelve hours leaves the next one no steps" {
  chart = open_water(steady(0, 0, hours: 15))
  found = route(chart, "0.015,0.005 0.025,0.055 0.25", [place(150, 550)])
  expect found.legs.map(leg => leg.crossing.minutes()) == [720]
  expect found.finding is :no_heading(shortfall) and shortfall.obstacles == [:too_long]
}

test "a route is cut off if its last leg is" {
  chart = open_water(steady(0, 0, hours: 2))
  found = route(chart, "0.015,0.005 0.015,0.056 3", [place(150, 300)])
  expect found.legs.map(leg => leg.crossing.is_cut_off) == [false, true]
  expect found.finding is :found(whole) and whole.is_cut_off
}

// Points are spaced to prevent this, but near a pole the lengths of a degree at two of them can
// differ by enough to allow it.
test "a leg that begins within its tolerance may take no steps" {
  found = route(open_water(steady(0, 0)), eastward, [place(150, 550)])
  expect found.legs.map(leg => leg.crossing.minutes()) == [60, 0]
  expect found.finding is :found(whole) and whole.track == found.legs[0].crossing.track
}
