// Whether waiting helps. gaps.tests has the verdicts that missing currents decide.
import ../samples { cape, eastward, from_eight, open_row, open_water, set_flow, steady }
import ./asking { at_eight, out_and_back, reply_lines, round_the_cape }

test "waiting helps when a cross current is slackening" {
  chart = open_water([(0, 140), (0, 100), (0, 0), (0, 0), (0, 0)])

  // At +60 the current averages 47 cm/s over the crossing, which takes a ferry angle of 18 degrees.
  expect reply_lines(chart, eastward).last_items(4) == [
    "LATER +60 108M minutes=64",
    "LATER +90 095M minutes=61",
    "LATER +120 090M minutes=60",
    "WAITING helps +120",
  ]
}

test "waiting helps when there's no heading until the tide eases" {
  lines = reply_lines(open_water([(0, 400), (0, 400), (0, 0), (0, 0), (0, 0)]), eastward)
  expect lines[0].starts_with("NONE 7") and lines[1] == "LATER +15 none"
  expect lines.last_items(2) == ["LATER +120 090M minutes=60", "WAITING helps +120"]
}

test "waiting is no help in a steady current" {
  expect reply_lines(open_water(steady(0, 77)), eastward).last_items(2)
    == ["LATER +120 120M minutes=70", "WAITING no-help"]
}

test "waiting is no help if the tide then sweeps the group past its landing" {
  chart = open_water(steady(0, 0, hours: 2) + steady(100, 200, hours: 14))
  lines = reply_lines(chart, "{eastward} within=2000")
  expect lines[0].starts_with("HEADING 7 090M minutes=60 miss=10m ")
  expect lines.last() == "WAITING no-help"

  // This one is shorter, but only because it ends two kilometers out.
  expect reply_lines(chart, "{eastward} within=2000 leave=2027-06-05T11:00:00Z")[0]
    .starts_with("HEADING 7 151M minutes=43 miss=1995m ")
}

test "a later crossing that ends much nearer is no help unless it also saves ten minutes" {
  var chart = from_eight([open_row; 9])
  set_flow(edit chart, (-150, 0), hours: (9, 9))
  lines = reply_lines(chart, "0.0045,0.0125 0.0045,0.0335 2 within=2000 {at_eight}")
  expect lines[0].starts_with("HEADING 7 090M minutes=42 miss=1060m ")
  expect lines.last_items(2) == ["LATER +120 090M minutes=38", "WAITING no-help"]
}

test "each later departure plans the whole route afresh" {
  chart = cape([(-80, 30), (-40, -30)] + steady(40, 0, hours: 13))
  expect reply_lines(chart, round_the_cape) == [
    "LEGS 7 minutes=65 miss=8m within=200m {at_eight}",
    "STEER 085M",
    "CHECK +15 0.00544,0.00686",
    "CHECK +30 0.00715,0.01403",
    "TURN +37 0.00753,0.01752 095M",
    "CHECK +45 0.00644,0.02200",
    "CHECK +60 0.00353,0.03079",
    "END +65 0.00255,0.03346",
    "LATER +15 minutes=60",
    "LATER +30 minutes=55",
    "LATER +45 minutes=51",
    "LATER +60 minutes=45",
    "LATER +90 minutes=37",
    "LATER +120 minutes=34",
    "WAITING helps +120",
  ]
}

test "a route isn't better because a foul tide turns it short" {
  var chart = from_eight([open_row; 9])
  set_flow(edit chart, (-200, 0), columns: (25, 34), hours: (10, 22))
  lines = reply_lines(chart, out_and_back)
  expect lines[0].starts_with("LEGS 7 minutes=80 miss=0m ") and lines.has("LATER +90 minutes=59")
  expect lines.last() == "WAITING no-help"
}
