// What a guide is told when there's no heading: how near one came, and what was in the way.
import ../chart { Chart, FlowPart }
import ../samples {
  all_day, chart_of, eastward, from_eight, nine_rows, open_row, open_water, set_flow, steady,
}
import ./asking { at_eight, reply_lines }

test "with no heading, the reply says how near one came and what was in the way" {
  chart = chart_of(["...?...", "...#...", "...x..."], steady(0, 0))
  expect reply_lines(chart, eastward)[0]
    == "NONE 7 nearest=2788m blocked=land,excluded,no-data,off-chart within=200m "
      + "leave=2027-06-05T09:00:00Z"
}

test "a group that's swept backward is told that no heading gets any nearer" {
  expect reply_lines(open_water(steady(-200, 0)), eastward)[0]
    == "NONE 7 nearest=5566m within=200m leave=2027-06-05T09:00:00Z"
}

test "what stops a track that's closing in is named, though a foul tide had set it back" {
  islet = ".".repeat(15) + "x" + ".".repeat(19)
  var chart = from_eight(nine_rows(islet, changed: (6, 7)))
  set_flow(edit chart, (-200, 0), hours: (8, 8))
  set_flow(edit chart, (-100, -50), hours: (9, 9))
  expect reply_lines(chart, "0.0075,0.0205 0.0045,0.0335 2 {at_eight}")[0]
    == "NONE 7 nearest=212m blocked=excluded,off-chart within=200m {at_eight}"
}

test "the twelve hours are named if a track is closing in again by then" {
  var chart = Chart { ..from_eight([open_row; 9]), cell_width: 0.01, cell_height: 0.01 }
  set_flow(edit chart, (-150, 0), hours: (8, 14))
  expect reply_lines(chart, "0.045,0.305 0.045,0.335 1.5 {at_eight}")[0]
    == "NONE 7 nearest=3340m blocked=off-chart,too-long within=200m {at_eight}"
}

test "a beach that blocks the first step is named if it's ahead, and not if it's behind" {
  (west, north, start, shortfall) = each(
    ("##.", 200, "0.00205", "nearest=2944m blocked=off-chart"),
    ("..#", 0, "0.00195", "nearest=3507m blocked=land"),
  )
  row = west + ".".repeat(32)
  chart = from_eight([row[..]; 9], all_day(0, FlowPart(north)))
  expect reply_lines(chart, "0.0045,{start} 0.0045,0.0335 3 {at_eight}")[0]
    == "NONE 7 {shortfall} within=200m {at_eight}"
}
