// The way from a track's end to the landing: what bars it, and when the END line warns of it.
import ../samples { set_flow }
import ./asking { at_eight, each_later, reply_lines, shore_with, to_the_shore }

test "there's no heading to a landing that's behind a spit or excluded water" {
  (tail, word) = each(("#....", "land"), ("x....", "excluded"), ("x####", "excluded"))
  lines = to_the_shore([tail; 9])
  expect lines[0] == "NONE 7 nearest=165m blocked={word},off-chart within=200m {at_eight}"
  expect lines[1..] == each_later("none", "no-help")
}

test "a landing may be up a beach, and have excluded water beside the way to it" {
  var tails: [Str; 9] = ["#####"; 9]
  tails[3] = each("#####", "x####")
  lines = to_the_shore(tails)
  expect lines[0] == "HEADING 7 090M minutes=36 miss=165m within=200m {at_eight}"
  expect lines.has("END +36 0.00450,0.02982")
}

test "a heading that clears an islet is offered, and not a better one that ends behind it" {
  tails = [".....", ".....", ".....", "#....", "#....", "#....", ".....", ".....", "....."]
  lines = to_the_shore(tails, landing: "0.0046,0.0311")
  expect lines[0] == "HEADING 7 087M minutes=37 miss=168m within=200m {at_eight}"
  expect lines.has("END +37 0.00611,0.03103")
  expect lines.last_items(7) == each_later("087M minutes=37", "no-help")
}

test "a turning point's last stretch can be barred" {
  lines = to_the_shore(["#...."; 9], landing: "0.0045,0.0005", options: "via=0.0045,0.0313")
  expect lines[0] == "NONE 7 leg=1 nearest=165m blocked=land,off-chart within=200m {at_eight}"
}

test "missing currents that stop a track short of a spit are named too" {
  lines = to_the_shore(["?#..."; 9], landing: "0.0045,0.0323", options: "within=400")
  expect lines[0] == "NONE 7 nearest=276m blocked=land,no-data,off-chart within=400m {at_eight}"
  expect lines[1..] == each_later("no-data", "unknown")
}

test "a gap that's only on a barred stretch isn't named, since no currents would help" {
  lines = to_the_shore(["#?..."; 9], landing: "0.0045,0.0323", options: "within=400")
  expect lines[0] == "NONE 7 nearest=276m blocked=land,off-chart within=400m {at_eight}"
  expect lines[1..] == each_later("none", "no-help")
}

test "water with no currents on the last stretch is only a warning" {
  lines = to_the_shore(["?####"; 9])
  expect lines.has("END +36 0.00450,0.02982 no-data")
  expect lines.map(line => line.replace("0.02982 no-data", "0.02982")) == to_the_shore(["#####"; 9])
}

test "land needs no currents, and nor does water beside the last stretch" {
  var chart =
    shore_with(["?####", "?####", "?####", "?####", "#####", "?####", "?####", "?####", "?####"])
  set_flow(edit chart, none, rows: (4, 4), columns: (30, 30))
  expect reply_lines(chart, "0.0045,0.0005 0.0045,0.0313 3 {at_eight}")
    .has("END +36 0.00450,0.02982")
}

test "the warning goes by the hours around the track's last step, and not its rounded minute" {
  // The track takes 35 minutes and 15 seconds, so it ends just before nine or just after. Its next
  // step would go past the landing, which is just inside the cell that lacks an hour.
  (minute, missing_hour, warning) =
    each((24, 8, " no-data"), (24, 9, " no-data"), (24, 10, ""), (25, 8, ""), (25, 10, " no-data"))
  var chart = shore_with(["....."; 9])
  set_flow(edit chart, none, rows: (4, 4), columns: (30, 30), hours: (missing_hour, missing_hour))
  lines = reply_lines(chart, "0.0045,0.00065 0.0045,0.03 3 leave=2027-06-05T08:{minute}:00Z")
  expect lines.has("END +36 0.00450,0.02997{warning}")
}

test "only a route's end is warned of unknown currents on its last stretch" {
  (tails, shore, west) = (["?...."; 9], "0.0045,0.0313", "0.0045,0.0005")
  back = to_the_shore(tails, landing: west, options: "via={shore}")
  expect back.has("TURN +36 0.00450,0.02982 270M") and not back.join("").contains("no-data")
  out = to_the_shore(tails, landing: shore, options: "via=0.0045,0.0155")
  expect out.has("END +36 0.00450,0.02982 no-data")
}
