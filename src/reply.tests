// The form of a reply, and its size. The tests in replies/ go through what it says, by topic.
import ./replies/asking {
  at_eight, each_later, off_the_cape, out_and_back, past_the_cape, reply_lines, round_the_cape,
  still_water_legs, syntax_advice,
}
import ./samples {
  all_day, cape, chart_of, eastward, from_eight, nine_rows, open_row, open_water, set_flow, steady,
}

test "a heading comes with its duration, its miss and the terms that it was found on" {
  expect reply_lines(open_water(steady(0, 0)), eastward)[0]
    == "HEADING 7 090M minutes=60 miss=10m within=200m leave=2027-06-05T09:00:00Z"
}

test "the positions to check follow the track's curve" {
  expect reply_lines(open_water([(0, 100), (0, -100)]), eastward)[1..7] == [
    "CHECK +10 0.01954,0.01332",
    "CHECK +20 0.02228,0.02164",
    "CHECK +30 0.02321,0.02996",
    "CHECK +40 0.02233,0.03827",
    "CHECK +50 0.01963,0.04659",
    "END +60 0.01514,0.05491 no-data",  // It's ten o'clock, and these charts end then.
  ]
}

test "longitudes change sign at the 180th meridian" {
  corner = geo.Position { latitude: 0, longitude: 179.97 }
  chart = Chart { ..open_water(steady(0, 0)), corner }
  expect reply_lines(chart, "0.015,179.975 0.015,-179.975 3")[3..5]
    == ["CHECK +30 0.01500,179.99996", "CHECK +40 0.01500,-179.99173"]
}

test "a start that's already within the tolerance is refused" {
  expect reply_lines(open_water(steady(0, 0)), "0.015,0.005 0.015,0.006 3")
    == ["ERROR 7 within: the start is already that near the landing"]
}

test "a departure that runs past the last chart isn't taken to have still water" {
  expect reply_lines(open_water(steady(0, 77, hours: 3)), eastward).last_items(5) == [
    "LATER +45 120M minutes=70",
    "LATER +60 no-data",
    "LATER +90 no-data",
    "LATER +120 no-data",
    "WAITING unknown",
  ]
}

test "a crossing isn't quicker because the charts end before it does" {
  // At +60 the last hour goes by with 177 m of the foul tide still to paddle.
  chart = open_water(steady(-130, 0, hours: 4))
  lines = reply_lines(chart, "0.015,0.005 0.015,0.015 3 leave=2027-06-05T09:55:00Z")
  expect lines[0].starts_with("HEADING 7 090M minutes=77 ")
  expect lines.last() == "WAITING unknown"
}

test "charts that end during a foul tide don't rule out a heading" {
  row = ".".repeat(30)
  line = "0.005,0.245 0.005,0.295 3"
  foul = steady(-200, 0, hours: 4)
  lines = reply_lines(chart_of([row], foul), line)
  expect lines[0].starts_with("NONE 7 nearest=5566m blocked=no-data ")
  expect lines.last_items(2) == ["LATER +120 no-data", "WAITING unknown"]

  // This is what the missing hours were hiding.
  lines_in_full = reply_lines(chart_of([row], foul + steady(100, 0)), line)
  expect lines_in_full[0].starts_with("HEADING 7 090M")
  expect lines_in_full.last() == "WAITING helps +120"
}

test "a later track that's cut off before it's swept behind a headland doesn't help" {
  headland = ".".repeat(10) + "#".repeat(20)
  inlet = ".".repeat(30)
  rows = List.filled_by(23, row => if row == 20 { inlet[..] } else { headland[..] })
  chart = chart_of(rows, steady(100, 100, hours: 2), cell_size: 0.001)
  lines = reply_lines(chart, "0.0021,0.0005 0.0025,0.0187 1 within=2000 leave=2027-06-05T09:29:00Z")
  expect lines[0].starts_with("NONE 7 nearest=1057m blocked=land ")
  expect lines[2] == "LATER +30 090M minutes=1" and lines.last() == "WAITING unknown"
}

test "a track that ends where the currents run out says so, and changes no verdict" {
  row = ".".repeat(17) + "?".repeat(18)
  chart = from_eight([row[..]; 9], steady(0, 0, hours: 7))
  lines = reply_lines(chart, "0.0045,0.0005 0.0045,0.0313 3 within=2000 {at_eight}")
  expect lines[0] == "HEADING 7 090M minutes=20 miss=1600m within=2000m {at_eight}"
  expect lines.has("END +20 0.00450,0.01693 no-data")
  expect lines.last_items(7) == each_later("090M minutes=20", "no-help")
}

// Every number in it has as many digits as it can.
fn longest_reply(turns: track.TurnCount, minutes: Size) -> Text {
  corner = geo.Position { latitude: -80, longitude: -170 }
  chart = Chart { ..open_water([]), corner }
  point = Point { east: 0, north: 0 }
  crossing = Crossing {
    heading: 0,
    track: List.filled(minutes * 4 + 1, point),
    miss_millimeters: 2_000_000,
    has_partial_step: false,
    is_stopped_by_gap: false,
  }

  trip = track.Trip(chart, samples.request_of("-80,-170 -80,-170 3 within=2000"))
  leg = route.Leg { trip, crossing, is_cut_off: false }  // So each turn is as late as the end.
  found = route.Route { legs: List.filled(turns + 1, leg), finding: :found(crossing) }
  made = Plan {
    trip,
    turning_points: List.filled(turns, point),
    route: found,
    stretch_lacks_currents: true,
    later: [15, 30, 45, 60, 90, 120].map(delay => Later { delay, route: found }),
    waiting: :helps(120),
  }

  plan_text(chart, "0123456789abcdef", made)
}

test "the longest reply fits in the 508 bytes that any network carries whole" {
  expect longest_reply(turns: 0, minutes: 420).count("CHECK") == 6
  expect longest_reply(turns: 3, minutes: 720).count("CHECK") == 3
  turns = each(0..=request.max_turning_points)
  for minutes in 1..=720 { expect longest_reply(turns, minutes).size <= 508 }
}

test "a turning point leads round a cape that no one heading clears" {
  expect reply_lines(cape(), "{past_the_cape} 3 {at_eight}")[0]
    .starts_with("NONE 7 nearest=638m blocked=land,off-chart ")
  expect reply_lines(cape(), round_the_cape)
    == still_water_legs + each_later("minutes=42", "no-help")
}

test "a route's first leg with no heading is named, and no leg's heading is given" {
  var chart = cape()
  for edit row in chart.terrain { row[25] = :excluded }
  expect reply_lines(chart, round_the_cape)
    == ["NONE 7 leg=2 nearest=948m blocked=land,excluded,off-chart within=200m {at_eight}"]
      + each_later("none", "no-help")
}

test "a turning point that can't be used is refused" {
  (more, error) = each(
    ("via=north", "via2: want latitude,longitude in degrees"),
    ("via=0.0025,0.0175", "via2: on land, so give a point on the water"),
    ("via=0.0075,0.0205", "within: points in a row must be over twice that far apart"),
    ("via=0.0075,0.0175 via=0.0075,0.0175 via=0.0075,0.0175", "via4: want at most three"),
    ("via", syntax_advice),
  )
  expect reply_lines(cape(), "{round_the_cape} {more}") == ["ERROR 7 {error}"]
}

test "the start, the turning points and the landing are checked in order, and then their spacing" {
  var chart = cape()
  chart.terrain[8][0] = :excluded
  (land, excluded, off, water) = ("0.0025,0.0175", "0.0085,0.0005", "1,1", "0.0075,0.0175")
  (line, error) = each(
    ("{land} {off} 3 via={off}", "start: on land, so give a point on the water"),
    ("{water} {off} 3 via={excluded} via={off}", "via1: in excluded water"),
    ("{water} {excluded} 3 via={water} via={water} via={off}", "via3: off the chart"),
    ("{water} {excluded} 3 via={water}", "landing: in excluded water"),
  )
  expect reply_lines(chart, line) == ["ERROR 7 {error}"]
}

test "each point has to be over twice the tolerance from the one before" {
  // On this chart, 400 m is 0.0035933 degrees of longitude.
  (gap, answer) = each(("3593", "ERROR 7 within: points in a row "), ("3594", "LEGS 7 "))
  (west, near, east) = ("0.0075,0.01", "0.0075,0.01{gap}", "0.0075,0.03")
  line = each(
    "{west} {east} 3 via={near}",
    "{east} {east} 3 via={west} via={near}",
    "{east} {near} 3 via={west}",
  )
  expect reply_lines(cape(), line)[0].starts_with(answer)
}

// Near the pole, these two are 4,004 m apart by a degree at the first, and 3,994 m at the second.
const southern = "84.91,0.02"
const northern = "84.935,0.3095"

fn polar_water() -> Chart {
  row = ".".repeat(50)
  Chart {
    ..chart_of([row[..]; 10], steady(0, 0)),
    corner: geo.Position { latitude: 84.9, longitude: 0 },
  }
}

test "the spacing goes by the length of a degree at the later point" {
  (far, options) = ("84.99,0.1", "3 within=2000")
  expect reply_lines(polar_water(), "{northern} {far} {options} via={southern}")[0]
    .starts_with("LEGS 7 ")
  expect reply_lines(polar_water(), "{southern} {far} {options} via={northern}")[0]
    .starts_with("ERROR 7 within: ")
}

test "a route may go out and back, and its turns leave room for fewer checks" {
  vias = "{off_the_cape} via=0.0025,0.0335 {off_the_cape}"
  legs: List<Text> = [
    "LEGS 7 minutes=83 miss=0m within=200m {at_eight}",
    "STEER 074M",
    "TURN +22 0.00741,0.01749 107M",
    "CHECK +30 0.00526,0.02445",
    "TURN +42 0.00251,0.03340 287M",
    "CHECK +60 0.00710,0.01849",
    "TURN +62 0.00741,0.01749 254M",
    "END +83 0.00250,0.00050",
  ]
  expect reply_lines(cape(), "0.0025,0.0005 0.0025,0.0005 3 {at_eight} {vias}")
    == legs + each_later("minutes=83", "no-help")
}

test "a route that runs past the last chart says no-data, by the leg that does" {
  chart = cape(steady(0, 0, hours: 2))
  expect reply_lines(chart, round_the_cape)
    == still_water_legs + ["LATER +15 minutes=42"] + each_later("no-data", "unknown")[1..]
  expect reply_lines(chart, round_the_cape.replace("08:00", "08:30"))[0]
    .starts_with("NONE 7 leg=2 nearest=1053m blocked=land,no-data,off-chart ")
}

test "a route is too long if its legs take over twelve hours together" {
  lines = reply_lines(cape(), "{past_the_cape} 0.15 {at_eight} {off_the_cape}")
  expect lines[0].starts_with("NONE 7 leg=2 nearest=498m blocked=land,off-chart,too-long ")
  expect lines[1..] == each_later("none", "no-help")
}

test "a turn comes before a check at the same minute" {
  // The first leg takes 19 minutes and 45 seconds, or else exactly 20 minutes.
  east = each("0.02143", "0.02164")
  lines = reply_lines(open_water(steady(0, 0)), "{eastward} via=0.015,{east}")
  expect lines[3..5] == ["TURN +20 0.01500,{east} 090M", "CHECK +20 0.01500,0.02164"]
}

test "a later route that's cut off doesn't help, though the first has no heading" {
  // The charts begin at nine, and end at ten as the route that leaves then nears its landing.
  line = "0.015,0.005 0.015,0.056 3 leave=2027-06-05T08:45:00Z via=0.015,0.03"
  lines = reply_lines(open_water(steady(0, 0, hours: 2)), line)
  expect lines[0].starts_with("NONE 7 leg=1 ") and lines[1] == "LATER +15 minutes=60"
  expect lines.last() == "WAITING unknown"
}

test "a gap that may have changed the first leg is named when the second has no heading" {
  // The tide runs east too fast to go back, into a channel that has to be entered straight.
  (bank, middle) = (".".repeat(17) + "#".repeat(18), ".".repeat(35))
  rows = List.filled_by(9, row => if row == 4 { middle[..] } else { bank[..] })
  var chart = chart_of(rows, steady(200, 0), cell_size: 0.001)
  line = "0.0045,0.0005 0.0045,0.0335 3 via=0.0045,0.0155"
  expect reply_lines(chart, line)[0].starts_with("LEGS 7 ")

  set_flow(edit chart, none, rows: (4, 4), columns: (8, 8))
  lines = reply_lines(chart, line)
  expect lines[0].starts_with("NONE 7 leg=2 ") and lines[0].contains(" blocked=land,no-data ")
  expect lines[1..] == each_later("no-data", "unknown")
}

test "a gap that's reached too late to change the first leg isn't named for the second" {
  // The first leg takes six minutes, and the gap is eight away. The cape hides it from the second.
  var chart = cape()
  for edit row in chart.terrain { row[25] = :excluded }
  set_flow(edit chart, none, rows: (8, 8), columns: (13, 13))
  lines = reply_lines(chart, "0.0075,0.0125 0.0025,0.0335 3 {at_eight} {off_the_cape}")
  expect lines[0].starts_with("NONE 7 leg=2 ") and not lines[0].contains("no-data")
  expect lines[1..] == each_later("none", "no-help")
}

test "a rest counts in every time after it, and a check may fall during it" {
  legs: List<Text> = [
    "LEGS 7 minutes=52 miss=11m within=200m {at_eight}",
    "STEER 074M",
    "CHECK +10 0.00481,0.00850",
    "CHECK +20 0.00712,0.01649",
    "TURN +22 0.00741,0.01749 107M",
    "CHECK +30 0.00741,0.01749",
    "CHECK +40 0.00526,0.02445",
    "CHECK +50 0.00281,0.03241",
    "END +52 0.00251,0.03340",
  ]
  expect reply_lines(cape(), "{round_the_cape} rest=10")
    == legs + each_later("minutes=52", "no-help")
}

test "a rest of no minutes changes nothing" {
  expect reply_lines(cape(), "{round_the_cape} rest=0")
    == still_water_legs + each_later("minutes=42", "no-help")
}

test "a turn's minute counts the earlier rests, and not its own" {
  vias = "{off_the_cape} via=0.0025,0.0335 {off_the_cape}"
  legs: List<Text> = [
    "LEGS 7 minutes=128 miss=0m within=200m {at_eight}",
    "STEER 074M",
    "TURN +22 0.00741,0.01749 107M",
    "TURN +57 0.00251,0.03340 287M",
    "CHECK +60 0.00251,0.03340",
    "TURN +92 0.00741,0.01749 254M",
    "CHECK +120 0.00423,0.00650",
    "END +128 0.00250,0.00050",
  ]
  expect reply_lines(cape(), "0.0025,0.0005 0.0025,0.0005 3 {at_eight} rest=15 {vias}")
    == legs + each_later("minutes=128", "no-help")
}

test "the heading after a rest is for the tide that's running then" {
  var tidal = cape([(-80, 30), (-40, -30)] + steady(40, 0, hours: 13))
  set_flow(edit tidal, (0, 0), columns: (0, 21))
  brisk = reply_lines(tidal, round_the_cape)
  expect brisk[0].starts_with("LEGS 7 minutes=49 ") and brisk.last() == "WAITING helps +120"
  expect brisk.has("TURN +22 0.00741,0.01749 100M")
  expect reply_lines(tidal, "{round_the_cape} rest=30") == [
    "LEGS 7 minutes=75 miss=11m within=200m {at_eight}",
    "STEER 074M",
    "CHECK +15 0.00596,0.01249",
    "TURN +22 0.00741,0.01749 097M",
    "CHECK +30 0.00741,0.01749",
    "CHECK +45 0.00741,0.01749",
    "CHECK +60 0.00601,0.02400",
    "END +75 0.00245,0.03358",
    "LATER +15 minutes=73",
    "LATER +30 minutes=71",
    "LATER +45 minutes=70",
    "LATER +60 minutes=69",
    "LATER +90 minutes=69",
    "LATER +120 minutes=69",
    "WAITING no-help",
  ]
}

test "rests count toward the twelve hours" {
  line = "{past_the_cape} 0.18 {at_eight} {off_the_cape} within=25"
  expect reply_lines(cape(), line)[0].starts_with("LEGS 7 minutes=690 miss=1m ")
  lines = reply_lines(cape(), "{line} rest=60")
  expect lines[0].starts_with("NONE 7 leg=2 nearest=165m blocked=land,off-chart,too-long ")
  expect lines[1..] == each_later("none", "no-help")
}

test "a rest that can't be used is refused" {
  minutes = each("61", "-1", "7.5", "")
  expect reply_lines(cape(), "{round_the_cape} rest={minutes}")
    == ["ERROR 7 rest: want 0 to 60 minutes"]
  expect reply_lines(cape(), "{round_the_cape} rest=5 rest=5") == ["ERROR 7 {syntax_advice}"]
}

test "a rest without a via is refused before the chart is looked at" {
  places = each(past_the_cape, "1,1 2,2")
  expect reply_lines(cape(), "{places} 3 {at_eight} rest={each(10, 0)}")
    == ["ERROR 7 rest: give a via to rest at"]
}

test "a resting group drifts, and its checks and its next heading allow for that" {
  (chart, line) = (open_water(steady(0, 50)), "{eastward} via=0.015,0.03")
  expect reply_lines(chart, line)[4] == "TURN +32 0.01496,0.02997 109M"
  expect reply_lines(chart, "{line} rest=20")[4..9] == [
    "TURN +32 0.01496,0.02997 120M",
    "CHECK +45 0.01855,0.02997",  // 13¼ minutes at half a meter a second is 0.00359 degrees.
    "CHECK +60 0.01917,0.03592",
    "CHECK +75 0.01696,0.04672",
    "END +87 0.01526,0.05501",
  ]
}

test "a rest that would drift into trouble leaves no heading, and says what's in the way" {
  (row, word, later, verdict) = each(
    ("#######", "land", "none", "no-help"),
    ("xxxxxxx", "excluded", "none", "no-help"),
    ("???????", "no-data", "no-data", "unknown"),
  )

  // The drift is stopped 550 m north of the landing, and 2,786 m west of it.
  chart = chart_of([row, ".......", "......."], steady(0, 50))
  lines = reply_lines(chart, "{eastward} via=0.015,0.03 rest=20")
  expect lines[0].starts_with("NONE 7 leg=2 nearest=2840m blocked={word} ")
  expect lines[1..] == each_later(later, verdict)
}

test "a rest that outlasts the charts isn't taken to be in still water" {
  lines = reply_lines(cape(steady(0, 0, hours: 2)), "{round_the_cape} rest=40")
  expect lines[0].starts_with("NONE 7 leg=2 nearest=1863m blocked=no-data ")
  expect lines[1..] == each_later("no-data", "unknown")
}

test "drifting past a point doesn't reach it, but a rest may end there" {
  // At a meter a second, the group drifts to the landing in 18 and a half minutes.
  (chart, line) = (open_water(steady(100, 0)), "0.015,0.005 0.015,0.03 0.5 via=0.015,0.02")
  lines = reply_lines(chart, "{line} rest=19")
  expect lines.has("TURN +23 0.01500,0.02008 none") and lines.has("END +42 0.01500,0.03032")
  expect reply_lines(chart, "{line} rest=30")[0].starts_with("NONE 7 leg=2 nearest=696m within=")
}

test "a later track that's stopped by a passing gap before a headland doesn't help" {
  headland = ".".repeat(10) + "#".repeat(20)
  rows = List.filled_by(23, row => if row == 20 { open_row[..30] } else { headland[..] })
  var chart = from_eight(rows, all_day(100, 100))
  set_flow(edit chart, none, columns: (2, 29), hours: (10, 22))
  lines = reply_lines(chart, "0.0021,0.0005 0.0025,0.0187 1 within=2000 {at_eight}")
  expect lines[0].starts_with("NONE 7 nearest=1057m blocked=land ")
  expect lines.has("LATER +60 131M minutes=2")
  expect lines.last() == "WAITING unknown"
}

test "a crossing isn't quicker because a passing gap stops it short" {
  var chart = from_eight([open_row; 9], all_day(-80, 0))
  set_flow(edit chart, none, columns: (32, 34), hours: (15, 22))
  lines = reply_lines(chart, "0.0045,0.0005 0.0045,0.0337 2 {at_eight}")
  expect lines[0].starts_with("HEADING 7 090M minutes=269 miss=2m ")
  expect lines.last_items(2) == ["LATER +120 090M minutes=256", "WAITING unknown"]
}

test "a gap by the shore only cuts a crossing off if it has currents at some hour" {
  (last_missing_hour, verdict) = each((22, "helps +120"), (21, "unknown"))
  row = ".".repeat(31) + "####"
  var chart = from_eight([row[..]; 9], [(-80, 0), (-40, 0)] + steady(40, 0, hours: 13))
  set_flow(edit chart, none, columns: (30, 30), hours: (8, last_missing_hour))
  lines = reply_lines(chart, "0.0045,0.0005 0.0045,0.0313 3 {at_eight}")
  expect lines[0].starts_with("HEADING 7 090M minutes=59 miss=155m ")
  expect lines.last() == "WAITING {verdict}"
}

test "a route isn't quicker because a passing gap turns it short" {
  var chart = from_eight([open_row; 9])
  set_flow(edit chart, none, columns: (25, 34), hours: (11, 22))
  lines = reply_lines(chart, out_and_back)
  expect lines[0].starts_with("LEGS 7 minutes=80 miss=0m ")
  expect lines.last_items(2) == ["LATER +120 minutes=59", "WAITING unknown"]
}

test "a turn shows no heading if its rest drifts to the landing" {
  beside = ".".repeat(18) + "x".repeat(17)
  line = "0.0049,0.0005 0.0049,0.0205 2 via=0.0049,0.0105 rest=25 {at_eight}"
  lines = reply_lines(from_eight(nine_rows(beside, changed: (3, 3)), all_day(80, 0)), line)
  expect lines.has("TURN +11 0.00490,0.01060 none") and lines.has("END +36 0.00490,0.02138")
}

test "a turn shows no heading if its rest drifts to the next one, which has its own rest" {
  line = "0.0049,0.0005 0.0049,0.0345 2 via=0.0049,0.0055 via=0.0049,0.0155 rest=25 {at_eight}"
  lines = reply_lines(from_eight([open_row; 9], all_day(80, 0)), line)
  expect lines.filter(text => text.starts_with("TURN") or text.starts_with("END"))
    == ["TURN +5 0.00490,0.00543 none", "TURN +30 0.00490,0.01621 090M", "END +63 0.00490,0.03438"]
}

test "a rest that drifts onto the landing's own beach is blocked like any other" {
  row = ".".repeat(30) + "#####"
  line = "0.0045,0.0005 0.0045,0.03 3 via=0.0045,0.0235 rest=25 {at_eight}"
  expect reply_lines(from_eight([row[..]; 9], all_day(50, 0)), line)[0]
    .starts_with("NONE 7 leg=2 nearest=5m blocked=land ")
}
