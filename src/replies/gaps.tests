// Missing currents are never taken for still water, and are never a reason to wait.
import ../samples {
  all_day, cape, chart_of, eastward, from_eight, nine_rows, open_row, open_water, set_flow, steady,
}
import ./asking {
  at_eight, each_later, off_the_cape, out_and_back, reply_lines, round_the_cape, still_water_legs,
}

test "a departure that runs past the last chart isn't taken to have still water" {
  expect reply_lines(open_water(steady(0, 77, hours: 3)), eastward).last_items(5) == [
    "LATER +45 120M minutes=70",
    "LATER +60 no-data",
    "LATER +90 no-data",
    "LATER +120 no-data",
    "WAITING unknown",
  ]
}

test "charts that end during a foul tide don't rule out a heading" {
  row = ".".repeat(30)
  line = "0.005,0.245 0.005,0.295 3"
  foul = steady(-200, 0, hours: 4)
  lines = reply_lines(chart_of([row], foul), line)
  expect lines[0].starts_with("NONE 7 nearest=5566m blocked=no-data ")
  expect lines.last_items(2) == ["LATER +120 no-data", "WAITING unknown"]

  // This is what the missing hours were hiding.
  lines_in_full = reply_lines(chart_of([row], foul + steady(100, 0)), line)
  expect lines_in_full[0].starts_with("HEADING 7 090M")
  expect lines_in_full.last() == "WAITING helps +120"
}

test "a route that runs past the last chart says no-data, by the leg that does" {
  chart = cape(steady(0, 0, hours: 2))
  expect reply_lines(chart, round_the_cape)
    == still_water_legs + ["LATER +15 minutes=42"] + each_later("no-data", "unknown")[1..]
  expect reply_lines(chart, round_the_cape.replace("08:00", "08:30"))[0]
    .starts_with("NONE 7 leg=2 nearest=1053m blocked=land,no-data,off-chart ")
}

// Crossings that are cut off

test "a crossing isn't quicker because the charts end before it does" {
  // At +60 the last hour goes by with 177 m of the foul tide still to paddle.
  chart = open_water(steady(-130, 0, hours: 4))
  lines = reply_lines(chart, "0.015,0.005 0.015,0.015 3 leave=2027-06-05T09:55:00Z")
  expect lines[0].starts_with("HEADING 7 090M minutes=77 ")
  expect lines.last() == "WAITING unknown"
}

test "a later track that's cut off before it's swept behind a headland doesn't help" {
  headland = ".".repeat(10) + "#".repeat(20)
  inlet = ".".repeat(30)
  rows = List.filled_by(23, row => if row == 20 { inlet[..] } else { headland[..] })
  chart = chart_of(rows, steady(100, 100, hours: 2), cell_size: 0.001)
  lines = reply_lines(chart, "0.0021,0.0005 0.0025,0.0187 1 within=2000 leave=2027-06-05T09:29:00Z")
  expect lines[0].starts_with("NONE 7 nearest=1057m blocked=land ")
  expect lines[2] == "LATER +30 090M minutes=1" and lines.last() == "WAITING unknown"
}

test "a later route that's cut off doesn't help, though the first has no heading" {
  // The charts begin at nine, and end at ten as the route that leaves then nears its landing.
  line = "0.015,0.005 0.015,0.056 3 leave=2027-06-05T08:45:00Z via=0.015,0.03"
  lines = reply_lines(open_water(steady(0, 0, hours: 2)), line)
  expect lines[0].starts_with("NONE 7 leg=1 ") and lines[1] == "LATER +15 minutes=60"
  expect lines.last() == "WAITING unknown"
}

test "a later track that's stopped by a passing gap before a headland doesn't help" {
  headland = ".".repeat(10) + "#".repeat(20)
  rows = List.filled_by(23, row => if row == 20 { open_row[..30] } else { headland[..] })
  var chart = from_eight(rows, all_day(100, 100))
  set_flow(edit chart, none, columns: (2, 29), hours: (10, 22))
  lines = reply_lines(chart, "0.0021,0.0005 0.0025,0.0187 1 within=2000 {at_eight}")
  expect lines[0].starts_with("NONE 7 nearest=1057m blocked=land ")
  expect lines.has("LATER +60 131M minutes=2")
  expect lines.last() == "WAITING unknown"
}

test "a crossing isn't quicker because a passing gap stops it short" {
  var chart = from_eight([open_row; 9], all_day(-80, 0))
  set_flow(edit chart, none, columns: (32, 34), hours: (15, 22))
  lines = reply_lines(chart, "0.0045,0.0005 0.0045,0.0337 2 {at_eight}")
  expect lines[0].starts_with("HEADING 7 090M minutes=269 miss=2m ")
  expect lines.last_items(2) == ["LATER +120 090M minutes=256", "WAITING unknown"]
}

test "a route isn't quicker because a passing gap turns it short" {
  var chart = from_eight([open_row; 9])
  set_flow(edit chart, none, columns: (25, 34), hours: (11, 22))
  lines = reply_lines(chart, out_and_back)
  expect lines[0].starts_with("LEGS 7 minutes=80 miss=0m ")
  expect lines.last_items(2) == ["LATER +120 minutes=59", "WAITING unknown"]
}

test "water that never has currents is warned of, but cuts no crossing off" {
  row = ".".repeat(17) + "?".repeat(18)
  chart = from_eight([row[..]; 9], steady(0, 0, hours: 7))
  lines = reply_lines(chart, "0.0045,0.0005 0.0045,0.0313 3 within=2000 {at_eight}")
  expect lines[0] == "HEADING 7 090M minutes=20 miss=1600m within=2000m {at_eight}"
  expect lines.has("END +20 0.00450,0.01693 no-data")
  expect lines.last_items(7) == each_later("090M minutes=20", "no-help")
}

test "a gap by the shore only cuts a crossing off if it has currents at some hour" {
  (last_missing_hour, verdict) = each((22, "helps +120"), (21, "unknown"))
  row = ".".repeat(31) + "####"
  var chart = from_eight([row[..]; 9], [(-80, 0), (-40, 0)] + steady(40, 0, hours: 13))
  set_flow(edit chart, none, columns: (30, 30), hours: (8, last_missing_hour))
  lines = reply_lines(chart, "0.0045,0.0005 0.0045,0.0313 3 {at_eight}")
  expect lines[0].starts_with("HEADING 7 090M minutes=59 miss=155m ")
  expect lines.last() == "WAITING {verdict}"
}

test "a leg with no steps is only cut off in the direction of the heading that won its tie" {
  // That heading is north. The gap is just north of the track, or else just south of it.
  (row, north, verdict) = each((3, "0.00499", "unknown"), (5, "0.00401", "no-help"))
  var chart = from_eight([open_row; 9], all_day(80, 0))
  set_flow(edit chart, none, rows: (row, row), columns: (18, 34), hours: (8, 21))
  lines =
    reply_lines(chart, "{north},0.0005 {north},0.0205 2 via={north},0.0105 rest=25 {at_eight}")
  expect lines[0].starts_with("LEGS 7 minutes=36 miss=99m ")
  expect lines.has("TURN +11 {north},0.01060 none")
  expect lines.last_items(7) == each_later("minutes=36", verdict)
}

// Legs that are in doubt

test "a gap that may have changed the first leg is named when the second has no heading" {
  // The tide runs east too fast to go back, into a channel that has to be entered straight.
  (bank, middle) = (".".repeat(17) + "#".repeat(18), ".".repeat(35))
  rows = List.filled_by(9, row => if row == 4 { middle[..] } else { bank[..] })
  var chart = chart_of(rows, steady(200, 0), cell_size: 0.001)
  line = "0.0045,0.0005 0.0045,0.0335 3 via=0.0045,0.0155"
  expect reply_lines(chart, line)[0].starts_with("LEGS 7 ")

  set_flow(edit chart, none, rows: (4, 4), columns: (8, 8))
  lines = reply_lines(chart, line)
  expect lines[0].starts_with("NONE 7 leg=2 ") and lines[0].contains(" blocked=land,no-data ")
  expect lines[1..] == each_later("no-data", "unknown")
}

test "a gap that's reached too late to change the first leg isn't named for the second" {
  // The first leg takes six minutes, and the gap is eight away. The cape hides it from the second.
  var chart = cape()
  for edit row in chart.terrain { row[25] = :excluded }
  set_flow(edit chart, none, rows: (8, 8), columns: (13, 13))
  lines = reply_lines(chart, "0.0075,0.0125 0.0025,0.0335 3 {at_eight} {off_the_cape}")
  expect lines[0].starts_with("NONE 7 leg=2 ") and not lines[0].contains("no-data")
  expect lines[1..] == each_later("none", "no-help")
}

test "a gap that may have changed the first leg is named when the rest after it is blocked" {
  var chart = from_eight(nine_rows("#".repeat(35), changed: (0, 0)), all_day(0, 50))
  line = "0.0045,0.0005 0.0045,0.0335 3 via=0.0045,0.0155 rest=20 {at_eight}"
  expect reply_lines(chart, line)
    == ["NONE 7 leg=2 nearest=2046m blocked=land within=200m {at_eight}"]
      + each_later("none", "no-help")

  set_flow(edit chart, none, rows: (7, 7), columns: (3, 3))
  expect reply_lines(chart, line)
    == ["NONE 7 leg=2 nearest=2046m blocked=land,no-data within=200m {at_eight}"]
      + each_later("no-data", "unknown")
}
