import ./chart { FlowPart }
import ./samples { chart_of, eastward, open_water, request_of, steady }

fn crossing(chart: Chart, line: Str) -> Crossing {
  :found(found) = find_heading(chart, Trip(chart, request_of(line))) else panic("no heading")
  found
}

fn shortfall(chart: Chart, line: Str) -> Shortfall {
  :no_heading(why) = find_heading(chart, Trip(chart, request_of(line))) else panic("a heading")
  why
}

test "the heading is the textbook ferry angle, however wide the tolerance" {
  // The sine of the angle is the current over the paddler's 154 cm/s.
  (north, heading) = each((0, 90), (77, 120), (-109, 45))
  expect crossing(
    open_water(steady(0, FlowPart(north))),
    "{eastward} within={each(100, 2000)}",
  ).heading == heading
}

test "of two headings that arrive, the quick one is offered" {
  // In a 4 knot current toward the landing, a group that faces upstream gets there too.
  found = crossing(open_water(steady(206, 0)), eastward)
  expect found.heading == 90 and found.track.seconds() < 30 * 60
}

test "a landing on the shore is reached, however the steps fall" {
  // A step at 4 knots is 31 m, so the last whole one can end outside the tolerance.
  chart = chart_of([".....##", ".....##", ".....##"], steady(0, 0))
  expect crossing(chart, "0.015,0.005{each(0..=9)} 0.015,0.05 4 within=25").heading == 90
}

test "a fast step doesn't carry the group over its landing unnoticed" {
  // Either way a step is about 70 m, and the tolerance is 50 m across.
  (east, knots) = each((0, 10), (300, 3))
  chart = open_water(steady(FlowPart(east), 0))
  expect crossing(chart, "0.015,0.005{each(0..=9)} 0.015,0.05 {knots} within=25").heading == 90
}

test "a cross current that's faster than the group leaves no heading" {
  why = shortfall(open_water(steady(0, 200)), eastward)
  expect why.nearest_millimeters > 3_000_000
}

test "what's in the way is named" {
  (symbol, obstacle) = each(("#", Obstacle.land), ("x", Obstacle.excluded), ("?", Obstacle.no_data))
  chart = chart_of([".......", "...{symbol}...", "......."], steady(0, 0))

  // The headings that clear it run off this narrow chart while they're still closing in.
  expect shortfall(chart, eastward).obstacles == Set.of([obstacle, :off_chart])
}

// One row of cells that are 11 m wide. At 10 knots the first step would be 77 m, and it's blocked
// after 56 m.
test "a barred track is named for what bars it, and for a gap that blocks its last step" {
  (row, expected) = each<(Str, List<Obstacle>)>(
    (".....#..", [:land, :off_chart]),
    (".....?#.", [:land, :no_data, :off_chart]),
    (".....?x.", [:excluded, :no_data, :off_chart]),
  )
  why = shortfall(
    chart_of([row], steady(0, 0), cell_size: 0.0001),
    "0.00005,0 0.00005,0.0007 10 within=30",
  )
  expect why.obstacles == Set.of(expected) and why.nearest_millimeters < 30_000
}

test "a turning tide can carry a steady heading around an island" {
  rows = [".......", "...#...", "......."]
  expect crossing(chart_of(rows, [(0, 100), (0, -100), (0, -100)]), eastward).heading == 90
}
