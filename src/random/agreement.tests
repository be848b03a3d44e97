// The server has to write exactly the model's reply. Some tests also see that the drawn cases reach
// each kind of reply often enough for that to mean something.
import ../model/planner
import ../model/sea { Request, Sea }
import ./asking { servers_reply }
import ./drawing {
  Cells, Region, cluttered_request, drifting_route, random_request, random_rest, random_route,
  route_among_gaps,
}

fn checked_reply(sea: Sea, request: Request) -> Text {
  text = servers_reply(sea, request)
  expect text == planner.reply(sea, request).join("\n") + "\n"
  text
}

test "the server writes the model's reply" (seed: Int, region: Region, cells: Cells) {
  set_time_limit(120s)
  (sea, request) = random_request(seed, region, cells)
  _ = checked_reply(sea, request)
}

test "every kind of chart often has a heading, and often has none" {
  set_time_limit(120s)
  (region, cells) = (each(Region.all), each(Cells.all))
  replies = List.filled_by(40, seed => {
    (sea, request) = random_request(seed, region, cells)
    checked_reply(sea, request)
  })

  expect replies.count(text => text.starts_with("HEADING")) >= 10
  expect replies.count(text => text.starts_with("NONE")) >= 5
  all = replies.join("")
  kinds = ["ERROR", "CHECK", "blocked=", " none", " no-data\n", "helps", "no-help", "unknown"]
  expect kinds.filter(kind => not all.contains(kind)).is_empty()
}

test "the server writes the model's reply for a landing among obstacles" (
  seed: Int,
  region: Region,
  cells: Cells,
) {
  set_time_limit(120s)
  (sea, request) = cluttered_request(seed, region, cells)
  _ = checked_reply(sea, request)
}

test "such a landing often has a heading, and often has only tracks that are barred" {
  set_time_limit(120s)
  cells = each(Cells.all)
  var offered = 0, warned = 0, barred = 0
  for seed in 0..80 {
    (sea, request) = cluttered_request(seed, :anywhere, cells)
    text = checked_reply(sea, request)
    if text.starts_with("HEADING") { offered += 1 }
    if text.lines().any(line => line.starts_with("END") and line.ends_with("no-data")) {
      warned += 1
    }

    if text.strip_prefix("NONE 1 nearest=")?.cut('m').0.to_int() is some(nearest)
        and nearest < request.within {
      barred += 1
    }
  }

  expect offered >= 10 and warned >= 2 and barred >= 5
}

test "the server writes the model's reply for a route" (
  seed: Int,
  region: Region,
  cells: Cells,
  is_cluttered: Bool,
) {
  set_time_limit(120s)
  (sea, request) = random_route(seed, region, cells, is_cluttered)
  _ = checked_reply(sea, request)
}

test "such routes often have headings, and are stopped on every leg" {
  set_time_limit(120s)
  cells = each(Cells.all)
  replies = List.filled_by(100, seed => {
    (sea, request) = random_route(seed, Region.all[seed % 4], cells, is_cluttered: seed % 5 == 0)
    checked_reply(sea, request)
  })

  expect replies.count(text => text.starts_with("LEGS")) >= 10
  expect replies.any(text => text.count("TURN") == 3)
  all = replies.join("")
  kinds = ["leg=1", "leg=2", "leg=3", "leg=4", "1 via", "in a row", "helps", "no-help", "unknown"]
  expect kinds.filter(kind => not all.contains(kind)).is_empty()
}

test "the server writes the model's reply for a route with rests" (
  seed: Int,
  region: Region,
  cells: Cells,
  is_cluttered: Bool,
) {
  set_time_limit(120s)
  (sea, request) = random_route(seed, region, cells, is_cluttered)
  _ = checked_reply(sea, Request { ..request, rest: random_rest(seed) })
}

test "such rests often leave headings, and are blocked by each thing on a chart" {
  set_time_limit(120s)
  replies = List.filled_by(200, seed => {
    (sea, request) = random_route(seed, Region.all[seed % 4], :coarse, is_cluttered: seed % 5 == 0)
    checked_reply(sea, Request { ..request, rest: random_rest(seed) })
  })

  expect replies.count(text => text.starts_with("LEGS")) >= 10
  expect replies.any(text => text.count("TURN") == 3)
  after_a_rest = replies.filter(text => not text.contains("leg=1")).join("")
  kinds = ["=land ", "=excluded ", "=no-data ", "=off-chart ", "helps", "no-help", "unknown"]
  expect kinds.filter(kind => not after_a_rest.contains(kind)).is_empty()
}

test "the server writes the model's reply for a rest that drifts to the next point" {
  set_time_limit(120s)
  replies = List.filled_by(100, seed => {
    (sea, request) = drifting_route(seed, Region.all[seed % 4])
    checked_reply(sea, request)
  })

  turns = replies.join("").lines().filter(line => line.starts_with("TURN")).map(line => Text(line))
  expect turns.count(line => line.ends_with(" none")) >= 3
  expect turns.count(line => line.ends_with("M")) >= 3
}

test "the server writes the model's reply among gaps that pass and gaps that don't" {
  set_time_limit(120s)
  cells = each(Cells.all)
  replies = List.filled_by(60, seed => {
    (sea, request) = route_among_gaps(seed, Region.all[seed % 4], cells)
    checked_reply(sea, request)
  })

  all = replies.join("")
  kinds = ["HEADING", "LEGS", "helps", "no-help", "unknown"]
  expect kinds.filter(kind => not all.contains(kind)).is_empty()
}
