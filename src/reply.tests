import ./samples { chart_of, eastward, nine_o_clock, open_water, steady }

fn reply_lines(chart: Chart, line: Str) -> List<Text> {
  envelope = request.open("CROSS 7 {line}") else panic("that's a request")
  answer(chart, envelope, nine_o_clock()).lines().map(text => Text(text))
}

test "a heading comes with its duration, its miss and the terms that it was found on" {
  expect reply_lines(open_water(steady(0, 0)), eastward)[0]
    == "HEADING 7 090M minutes=60 miss=10m within=200m leave=2027-06-05T09:00:00Z"
}

test "the positions to check follow the track's curve" {
  expect reply_lines(open_water([(0, 100), (0, -100)]), eastward)[1..7] == [
    "CHECK +10 0.01954,0.01332",
    "CHECK +20 0.02228,0.02164",
    "CHECK +30 0.02321,0.02996",
    "CHECK +40 0.02233,0.03827",
    "CHECK +50 0.01963,0.04659",
    "END +60 0.01514,0.05491",
  ]
}

test "longitudes change sign at the 180th meridian" {
  corner = geo.Position { latitude: 0, longitude: 179.97 }
  chart = Chart { ..open_water(steady(0, 0)), corner }
  expect reply_lines(chart, "0.015,179.975 0.015,-179.975 3")[3..5]
    == ["CHECK +30 0.01500,179.99996", "CHECK +40 0.01500,-179.99173"]
}

test "with no heading, the reply says how near one came and what was in the way" {
  chart = chart_of(["...?...", "...#...", "...x..."], steady(0, 0))
  expect reply_lines(chart, eastward)[0]
    == "NONE 7 nearest=2788m blocked=land,excluded,no-data,off-chart within=200m "
      + "leave=2027-06-05T09:00:00Z"
}

test "a start that's already within the tolerance is refused" {
  expect reply_lines(open_water(steady(0, 0)), "0.015,0.005 0.015,0.006 3")
    == ["ERROR 7 within: the start is already that near the landing"]
}
