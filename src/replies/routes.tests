// Routes with turning points, and the ones that are refused.
import ../chart { Chart }
import ../geo { Position }
import ../samples { cape, chart_of, eastward, open_water, steady }
import ./asking {
  at_eight, each_later, off_the_cape, past_the_cape, reply_lines, round_the_cape, still_water_legs,
  syntax_advice,
}

test "a turning point leads round a cape that no one heading clears" {
  expect reply_lines(cape(), "{past_the_cape} 3 {at_eight}")[0]
    .starts_with("NONE 7 nearest=638m blocked=land,off-chart ")
  expect reply_lines(cape(), round_the_cape)
    == still_water_legs + each_later("minutes=42", "no-help")
}

test "a route may go out and back, and its turns leave room for fewer checks" {
  vias = "{off_the_cape} via=0.0025,0.0335 {off_the_cape}"
  legs: List<Text> = [
    "LEGS 7 minutes=83 miss=0m within=200m {at_eight}",
    "STEER 074M",
    "TURN +22 0.00741,0.01749 107M",
    "CHECK +30 0.00526,0.02445",
    "TURN +42 0.00251,0.03340 287M",
    "CHECK +60 0.00710,0.01849",
    "TURN +62 0.00741,0.01749 254M",
    "END +83 0.00250,0.00050",
  ]
  expect reply_lines(cape(), "0.0025,0.0005 0.0025,0.0005 3 {at_eight} {vias}")
    == legs + each_later("minutes=83", "no-help")
}

test "a turn comes before a check at the same minute" {
  // The first leg takes 19 minutes and 45 seconds, or else exactly 20 minutes.
  east = each("0.02143", "0.02164")
  lines = reply_lines(open_water(steady(0, 0)), "{eastward} via=0.015,{east}")
  expect lines[3..5] == ["TURN +20 0.01500,{east} 090M", "CHECK +20 0.01500,0.02164"]
}

test "a route's first leg with no heading is named, and no leg's heading is given" {
  var chart = cape()
  for edit row in chart.terrain { row[25] = :excluded }
  expect reply_lines(chart, round_the_cape)
    == ["NONE 7 leg=2 nearest=948m blocked=land,excluded,off-chart within=200m {at_eight}"]
      + each_later("none", "no-help")
}

test "a route is too long if its legs take over twelve hours together" {
  lines = reply_lines(cape(), "{past_the_cape} 0.15 {at_eight} {off_the_cape}")
  expect lines[0].starts_with("NONE 7 leg=2 nearest=498m blocked=land,off-chart,too-long ")
  expect lines[1..] == each_later("none", "no-help")
}

test "a turning point that can't be used is refused" {
  (more, error) = each(
    ("via=north", "via2: want latitude,longitude in degrees"),
    ("via=0.0025,0.0175", "via2: on land, so give a point on the water"),
    ("via=0.0075,0.0205", "within: points in a row must be over twice that far apart"),
    ("via=0.0075,0.0175 via=0.0075,0.0175 via=0.0075,0.0175", "via4: want at most three"),
    ("via", syntax_advice),
  )
  expect reply_lines(cape(), "{round_the_cape} {more}") == ["ERROR 7 {error}"]
}

test "the start, the turning points and the landing are checked in order, and then their spacing" {
  var chart = cape()
  chart.terrain[8][0] = :excluded
  (land, excluded, off, water) = ("0.0025,0.0175", "0.0085,0.0005", "1,1", "0.0075,0.0175")
  (line, error) = each(
    ("{land} {off} 3 via={off}", "start: on land, so give a point on the water"),
    ("{water} {off} 3 via={excluded} via={off}", "via1: in excluded water"),
    ("{water} {excluded} 3 via={water} via={water} via={off}", "via3: off the chart"),
    ("{water} {excluded} 3 via={water}", "landing: in excluded water"),
  )
  expect reply_lines(chart, line) == ["ERROR 7 {error}"]
}

test "each point has to be over twice the tolerance from the one before" {
  // On this chart, 400 m is 0.0035933 degrees of longitude.
  (digits, answer) = each(("3593", "ERROR 7 within: points in a row "), ("3594", "LEGS 7 "))
  (west, near, east) = ("0.0075,0.01", "0.0075,0.01{digits}", "0.0075,0.03")
  line = each(
    "{west} {east} 3 via={near}",
    "{east} {east} 3 via={west} via={near}",
    "{east} {near} 3 via={west}",
  )
  expect reply_lines(cape(), line)[0].starts_with(answer)
}

// Near the pole, these two are 4,004 m apart by a degree at the first, and 3,994 m at the second.
const southern = "84.91,0.02"
const northern = "84.935,0.3095"

fn polar_water() -> Chart {
  row = ".".repeat(50)
  Chart {
    ..chart_of([row[..]; 10], steady(0, 0)),
    corner: Position { latitude: 84.9, longitude: 0 },
  }
}

test "the spacing goes by the length of a degree at the later point" {
  (far, options) = ("84.99,0.1", "3 within=2000")
  expect reply_lines(polar_water(), "{northern} {far} {options} via={southern}")[0]
    .starts_with("LEGS 7 ")
  expect reply_lines(polar_water(), "{southern} {far} {options} via={northern}")[0]
    .starts_with("ERROR 7 within: ")
}
