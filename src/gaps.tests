import ./samples { chart_of, request_of, set_flow, steady }
import ./track { crossing }

fn is_cut_off_on(chart: Chart, line: Str, heading: Heading) -> Bool {
  is_cut_off(chart, Trip(chart, request_of(line)), crossing(chart, line, heading))
}

test "a passing gap cuts a crossing off, even if the step that it blocks would go no nearer" {
  // The track ends 6 m short of the landing, and the next step would end 17 m past it.
  var chart = chart_of(["...?"], steady(0, 0), cell_size: 0.001)
  line = "0.0005,0.0004 0.0005,0.00295 3"
  expect crossing(chart, line, 90).miss_millimeters / 1000 == 6
  expect not is_cut_off_on(chart, line, 90)
  hour = each(9, 10, 13)
  set_flow(edit chart, (0, 0), columns: (3, 3), hours: (hour, hour))
  expect is_cut_off_on(chart, line, 90)
}

test "a step that a crossing ends in is cut off by any passing gap in its way, and by none beyond" {
  // The first step would be 77 m, so it would end in the seventh cell. It's blocked after 56 m.
  (column, expected) = each((5, true), (6, true), (7, false))
  var chart = chart_of([".....??????"], steady(0, 0), cell_size: 0.0001)
  set_flow(edit chart, (0, 0), columns: (column, column), hours: (13, 13))
  line = "0.00005,0 0.00005,0.0006 10 within=25"
  expect crossing(chart, line, 90).has_partial_step
  expect is_cut_off_on(chart, line, 90) == expected
}
