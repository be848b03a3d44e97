// Rests at the turning points: how they're counted, where they drift to, and what blocks them.
import ../samples {
  all_day, cape, chart_of, eastward, from_eight, nine_rows, open_row, open_water, set_flow, steady,
}
import ./asking {
  at_eight, each_later, off_the_cape, past_the_cape, reply_lines, round_the_cape, still_water_legs,
  syntax_advice,
}

test "a rest counts in every time after it, and a check may fall during it" {
  legs: List<Text> = [
    "LEGS 7 minutes=52 miss=11m within=200m {at_eight}",
    "STEER 074M",
    "CHECK +10 0.00481,0.00850",
    "CHECK +20 0.00712,0.01649",
    "TURN +22 0.00741,0.01749 107M",
    "CHECK +30 0.00741,0.01749",
    "CHECK +40 0.00526,0.02445",
    "CHECK +50 0.00281,0.03241",
    "END +52 0.00251,0.03340",
  ]
  expect reply_lines(cape(), "{round_the_cape} rest=10")
    == legs + each_later("minutes=52", "no-help")
}

test "a rest of no minutes changes nothing" {
  expect reply_lines(cape(), "{round_the_cape} rest=0")
    == still_water_legs + each_later("minutes=42", "no-help")
}

test "a turn's minute counts the earlier rests, and not its own" {
  vias = "{off_the_cape} via=0.0025,0.0335 {off_the_cape}"
  legs: List<Text> = [
    "LEGS 7 minutes=128 miss=0m within=200m {at_eight}",
    "STEER 074M",
    "TURN +22 0.00741,0.01749 107M",
    "TURN +57 0.00251,0.03340 287M",
    "CHECK +60 0.00251,0.03340",
    "TURN +92 0.00741,0.01749 254M",
    "CHECK +120 0.00423,0.00650",
    "END +128 0.00250,0.00050",
  ]
  expect reply_lines(cape(), "0.0025,0.0005 0.0025,0.0005 3 {at_eight} rest=15 {vias}")
    == legs + each_later("minutes=128", "no-help")
}

test "rests count toward the twelve hours" {
  line = "{past_the_cape} 0.18 {at_eight} {off_the_cape} within=25"
  expect reply_lines(cape(), line)[0].starts_with("LEGS 7 minutes=690 miss=1m ")
  lines = reply_lines(cape(), "{line} rest=60")
  expect lines[0].starts_with("NONE 7 leg=2 nearest=165m blocked=land,off-chart,too-long ")
  expect lines[1..] == each_later("none", "no-help")
}

test "the heading after a rest is for the tide that's running then" {
  var tidal = cape([(-80, 30), (-40, -30)] + steady(40, 0, hours: 13))
  set_flow(edit tidal, (0, 0), columns: (0, 21))
  brisk = reply_lines(tidal, round_the_cape)
  expect brisk[0].starts_with("LEGS 7 minutes=49 ") and brisk.last() == "WAITING helps +120"
  expect brisk.has("TURN +22 0.00741,0.01749 100M")
  expect reply_lines(tidal, "{round_the_cape} rest=30") == [
    "LEGS 7 minutes=75 miss=11m within=200m {at_eight}",
    "STEER 074M",
    "CHECK +15 0.00596,0.01249",
    "TURN +22 0.00741,0.01749 097M",
    "CHECK +30 0.00741,0.01749",
    "CHECK +45 0.00741,0.01749",
    "CHECK +60 0.00601,0.02400",
    "END +75 0.00245,0.03358",
    "LATER +15 minutes=73",
    "LATER +30 minutes=71",
    "LATER +45 minutes=70",
    "LATER +60 minutes=69",
    "LATER +90 minutes=69",
    "LATER +120 minutes=69",
    "WAITING no-help",
  ]
}

test "a resting group drifts, and its checks and its next heading allow for that" {
  (chart, line) = (open_water(steady(0, 50)), "{eastward} via=0.015,0.03")
  expect reply_lines(chart, line)[4] == "TURN +32 0.01496,0.02997 109M"
  expect reply_lines(chart, "{line} rest=20")[4..9] == [
    "TURN +32 0.01496,0.02997 120M",
    "CHECK +45 0.01855,0.02997",  // 13¼ minutes at half a meter a second is 0.00359 degrees.
    "CHECK +60 0.01917,0.03592",
    "CHECK +75 0.01696,0.04672",
    "END +87 0.01526,0.05501",
  ]
}

test "drifting past a point doesn't reach it, but a rest may end there" {
  // At a meter a second, the group drifts to the landing in 18 and a half minutes.
  (chart, line) = (open_water(steady(100, 0)), "0.015,0.005 0.015,0.03 0.5 via=0.015,0.02")
  lines = reply_lines(chart, "{line} rest=19")
  expect lines.has("TURN +23 0.01500,0.02008 none") and lines.has("END +42 0.01500,0.03032")
  expect reply_lines(chart, "{line} rest=30")[0].starts_with("NONE 7 leg=2 nearest=696m within=")
}

test "a turn shows no heading if its rest drifts to the landing" {
  beside = ".".repeat(18) + "x".repeat(17)
  line = "0.0049,0.0005 0.0049,0.0205 2 via=0.0049,0.0105 rest=25 {at_eight}"
  lines = reply_lines(from_eight(nine_rows(beside, changed: (3, 3)), all_day(80, 0)), line)
  expect lines.has("TURN +11 0.00490,0.01060 none") and lines.has("END +36 0.00490,0.02138")
}

test "a turn shows no heading if its rest drifts to the next one, which has its own rest" {
  line = "0.0049,0.0005 0.0049,0.0345 2 via=0.0049,0.0055 via=0.0049,0.0155 rest=25 {at_eight}"
  lines = reply_lines(from_eight([open_row; 9], all_day(80, 0)), line)
  expect lines.filter(text => text.starts_with("TURN") or text.starts_with("END"))
    == ["TURN +5 0.00490,0.00543 none", "TURN +30 0.00490,0.01621 090M", "END +63 0.00490,0.03438"]
}

test "a rest that would drift into trouble leaves no heading, and says what's in the way" {
  (row, word, later, verdict) = each(
    ("#######", "land", "none", "no-help"),
    ("xxxxxxx", "excluded", "none", "no-help"),
    ("???????", "no-data", "no-data", "unknown"),
  )

  // The drift is stopped 550 m north of the landing, and 2,786 m west of it.
  chart = chart_of([row, ".......", "......."], steady(0, 50))
  lines = reply_lines(chart, "{eastward} via=0.015,0.03 rest=20")
  expect lines[0].starts_with("NONE 7 leg=2 nearest=2840m blocked={word} ")
  expect lines[1..] == each_later(later, verdict)
}

test "a rest that drifts onto the landing's own beach is blocked like any other" {
  row = ".".repeat(30) + "#####"
  line = "0.0045,0.0005 0.0045,0.03 3 via=0.0045,0.0235 rest=25 {at_eight}"
  expect reply_lines(from_eight([row[..]; 9], all_day(50, 0)), line)[0]
    .starts_with("NONE 7 leg=2 nearest=5m blocked=land ")
}

test "a rest that outlasts the charts isn't taken to be in still water" {
  lines = reply_lines(cape(steady(0, 0, hours: 2)), "{round_the_cape} rest=40")
  expect lines[0].starts_with("NONE 7 leg=2 nearest=1863m blocked=no-data ")
  expect lines[1..] == each_later("no-data", "unknown")
}

test "a rest that can't be used is refused" {
  minutes = each("61", "-1", "7.5", "")
  expect reply_lines(cape(), "{round_the_cape} rest={minutes}")
    == ["ERROR 7 rest: want 0 to 60 minutes"]
  expect reply_lines(cape(), "{round_the_cape} rest=5 rest=5") == ["ERROR 7 {syntax_advice}"]
}

test "a rest without a via is refused before the chart is looked at" {
  places = each(past_the_cape, "1,1 2,2")
  expect reply_lines(cape(), "{places} 3 {at_eight} rest={each(10, 0)}")
    == ["ERROR 7 rest: give a via to rest at"]
}
