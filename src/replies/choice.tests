// Which heading is offered, where the choice may surprise a guide.
import ../chart { Chart }
import ../samples { all_day, from_eight, nine_rows, open_row, set_flow }
import ./asking { at_eight, reply_lines }

test "of two headings that tie, the lower number is offered" {
  // 000 ties with 359, or else with 001.
  (variation, east) = each((0.5, "0.01757"), (-0.5, "0.01743"))
  chart = Chart { ..from_eight([open_row; 9]), variation }
  lines = reply_lines(chart, "0.0005,0.0175 0.0085,0.0175 3 {at_eight}")
  expect lines[0].starts_with("HEADING 7 000M minutes=10 miss=10m ")
  expect lines.has("END +10 0.00846,{east}")
}

test "against a strong current, a wide tolerance can favor a heading that stops far short" {
  chart = from_eight([open_row; 9], all_day(-80, 0))
  line = "0.0045,0.0005 0.0045,0.0335 2 {at_eight}"
  expect reply_lines(chart, line)[0].starts_with("HEADING 7 090M minutes=268 miss=1m ")
  expect reply_lines(chart, "{line} within=1000")[0]
    .starts_with("HEADING 7 088M minutes=231 miss=715m ")
}

test "a wider tolerance can take a heading away" {
  // The track then ends where the tide first checks it, which is behind the island.
  island = ".".repeat(30) + "###.."
  var chart = from_eight(nine_rows(island, changed: (2, 5)))
  set_flow(edit chart, (100, 25), hours: (8, 8))
  set_flow(edit chart, (-150, 25), hours: (9, 9))
  line = "0.0055,0.0025 0.0065,0.0335 2 {at_eight}"
  expect reply_lines(chart, line)[0].starts_with("HEADING 7 099M minutes=116 miss=125m ")
  expect reply_lines(chart, "{line} within=1000")[0]
    .starts_with("NONE 7 nearest=527m blocked=land,off-chart within=1000m ")
}
