import ./samples { cape, chart_of, eastward, open_water, request_of, set_flow, steady }
import ./request

// In ten-thousandths of a degree.
fn place(north: Int, east: Int) -> Point { Point { east: east * 100_000, north: north * 100_000 } }

fn route(chart: Chart, line: Str, turning_points: [Point], rest: request.RestMinutes = 0) -> Route {
  find_route(chart, Trip { ..Trip(chart, request_of(line)), rest }, turning_points)
}

fn round_the_cape(chart: Chart, knots: Str) -> Route {
  route(chart, "0.0025,0.0005 0.0025,0.0335 {knots} leave=2027-06-05T08:00:00Z", [place(75, 175)])
}

test "with no turning points, a route is just its crossing" {
  chart = open_water(steady(0, each(0, 77, 200)))
  trip = Trip(chart, request_of(eastward))
  expect find_route(chart, trip, []) == match find_heading(chart, trip) {
    :found(crossing) => Route {
      legs: [Leg { trip, crossing, is_cut_off: false }],
      ending: :lands(crossing.track),
    }
    :no_heading(shortfall) => Route { legs: [], ending: :no_heading(shortfall) }
  }
}

test "a leg begins where and when the one before it ends, and not at the turning point" {
  found = round_the_cape(cape(), "3")
  [first, second] = found.legs[..] else panic("there are two legs")
  :lands(whole) = found.ending else panic("both have headings")
  expect (first.crossing.heading, second.crossing.heading) == (74, 107)
  expect second.trip.start == first.crossing.track.end() and second.trip.start != place(75, 175)
  expect second.trip.time_after(0) == first.trip.departure + 21m + 15s
  expect whole.points == first.crossing.track.points + second.crossing.track.points[1..]
  expect found.miss_millimeters() == second.crossing.miss_millimeters
}

test "a partial step counts as a whole one before the next leg" {
  // A step at 10 knots is 77 m, and the turning point is halfway through the first.
  found =
    route(open_water(steady(0, 0)), "0.015,0.00505 0.025,0.0054 10 within=25", [place(150, 54)])
  second = found.legs[1].trip
  expect second.start.east < 5_600_000 and second.time_after(0) == second.departure + 15s
}

test "the twelve hours are for the whole route" {
  found = round_the_cape(cape(), "0.15")
  expect found.legs.size == 1
  expect found.ending is :no_heading(shortfall) and shortfall.obstacles.has(:too_long)
}

test "a leg that takes all twelve hours leaves the next one no steps" {
  chart = open_water(steady(0, 0, hours: 15))
  found = route(chart, "0.015,0.005 0.025,0.055 0.25", [place(150, 550)])
  expect found.legs.map(leg => leg.crossing.track.minutes()) == [720]
  expect found.ending is :no_heading(shortfall)
    and shortfall.obstacles == Set.of([Obstacle.too_long])
}

test "a route is cut off if any of its legs is" {
  // The charts end as the second leg nears its point.
  late = route(open_water(steady(0, 0, hours: 2)), "0.015,0.005 0.015,0.056 3", [place(150, 300)])
  expect late.legs.map(leg => leg.is_cut_off) == [false, true]
  expect late.ending is :lands(_) and late.is_cut_off()

  // A passing gap stops the first leg just short of its point.
  var chart = open_water(steady(0, 0))
  set_flow(edit chart, none, columns: (3, 6), hours: (9, 12))
  early = route(chart, "0.015,0.005 0.015,0.005 3", [place(150, 310)])
  expect early.legs.map(leg => leg.is_cut_off) == [true, false]
  expect early.ending is :lands(_) and early.is_cut_off()
}

// A rest can drift that near. Without one, a request's points are spaced to prevent it, except that
// near a pole the lengths of a degree at two of them can differ by enough.
test "a leg that begins within its tolerance may take no steps" {
  found = route(open_water(steady(0, 0)), eastward, [place(150, 550)])
  expect found.legs.map(leg => leg.crossing.track.minutes()) == [60, 0]
  expect found.ending is :lands(whole) and whole == found.legs[0].crossing.track
}

test "a rest comes after each leg but the last, and a turn is where and when it begins" {
  (chart, points) = (open_water(steady(0, 0)), [place(150, 200), place(150, 400)])
  (brisk, rested) = (route(chart, eastward, points), route(chart, eastward, points, rest: 7))
  expect brisk.turns().map(turn => turn.minutes) == [18, 42]
  expect rested.turns().map(turn => turn.minutes) == [18, 49]
  expect rested.turns().map(turn => turn.point) == brisk.turns().map(turn => turn.point)
  expect brisk.ending is :lands(whole) and whole.minutes() == 60
  expect rested.ending is :lands(whole) and whole.minutes() == 74
}

test "the leg after a rest begins where the current has taken the group" {
  // Half a meter a second for half an hour is 900 m, or 0.00814 degrees.
  found = route(open_water(steady(0, 50)), eastward, [place(150, 300)], rest: 30)
  [first, second] = found.legs[..] else panic("there are two legs")
  :lands(whole) = found.ending else panic("both have headings")
  turn = first.crossing.track.end()
  expect found.turns()[0].point == turn
  expect second.trip.start.east == turn.east
  expect (second.trip.start.north - turn.north - 8_140_000).abs() < 10_000
  expect second.trip.time_after(0) == first.trip.time_after(first.crossing.track.steps()) + 30m
  expect whole.points.last_items(second.crossing.track.points.size) == second.crossing.track.points
}

test "a rest that's blocked leaves the next leg no heading" {
  // The northern row is 553 m from the turning point, which takes over 18 minutes.
  (row, obstacle) =
    each(("#######", Obstacle.land), ("xxxxxxx", Obstacle.excluded), ("???????", Obstacle.no_data))
  chart = chart_of([row, ".......", "......."], steady(0, 50))
  expect route(chart, eastward, [place(150, 300)], rest: 15).ending is :lands(_)
  found = route(chart, eastward, [place(150, 300)], rest: 20)
  expect found.legs.size == 1
  expect found.ending is :no_heading(shortfall) and shortfall.obstacles == Set.of([obstacle])
}

test "a rest that would end after the twelve hours is too long" {
  found = route(
    open_water(steady(0, 0, hours: 15)),
    "0.015,0.005 0.025,0.055 0.26",
    [place(150, 550)],
    rest: 30,
  )
  expect found.legs.map(leg => leg.crossing.track.minutes()) == [694]
  expect found.ending is :no_heading(shortfall)
    and shortfall.obstacles == Set.of([Obstacle.too_long])
}
