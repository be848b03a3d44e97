import ./samples { chart_of, eastward, nine_o_clock, open_water, steady }

fn reply_lines(chart: Chart, line: Str) -> List<Text> {
  envelope = request.open("CROSS 7 {line}") else panic("that's a request")
  answer(chart, envelope, nine_o_clock()).lines().map(text => Text(text))
}

test "a heading comes with its duration, its miss and the terms that it was found on" {
  expect reply_lines(open_water(steady(0, 0)), eastward)[0]
    == "HEADING 7 090M minutes=60 miss=10m within=200m leave=2027-06-05T09:00:00Z"
}

test "with no heading, the reply says how near one came and what was in the way" {
  chart = chart_of(["...?...", "...#...", "...x..."], steady(0, 0))
  expect reply_lines(chart, eastward)[0]
    == "NONE 7 nearest=2788m blocked=land,excluded,no-data,off-chart within=200m "
      + "leave=2027-06-05T09:00:00Z"
}

test "a start that's already within the tolerance is refused" {
  expect reply_lines(open_water(steady(0, 0)), "0.015,0.005 0.015,0.006 3")
    == ["ERROR 7 within: the start is already that near the landing"]
}
