// A slow, plain planner that writes the whole reply from README.md and NOTES.md. The server has to
// write the same one, given the chart's JSON and the request's text. They share no code.
import json
import random
import ./chart_file
import ./model/planner
import ./model/sea { Request, Sea, degrees_text }
import ./random/drawing {
  Cells, Region, between, cluttered_request, drifting_route, random_currents, random_request,
  random_rest, random_route, route_among_gaps,
}
import ./reply
import ./request { open }
import ./samples { nine_o_clock }

fn Sea.file(self) -> Text {
  var hours = List<Text>()
  for index, hour in @hours {
    currents = hour else continue
    hours.push("\{\"time\":\"{nine_o_clock() + 1h * index}\",\"currents\":{json.encode(currents)}}")
  }

  "\{\"south\":{degrees_text(@corner.latitude)},\"west\":{degrees_text(@corner.longitude)},"
    + "\"cell_width\":{degrees_text(@cell_width)},\"cell_height\":{degrees_text(@cell_height)},"
    + "\"variation\":{@variation},"
    + "\"terrain\":{json.encode(@terrain)},\"hours\":[{hours.join(",")}]}"
}

fn Sea.servers_reply(self, request: Request) -> Text {
  line = "CROSS 1 {request.start.text()} {request.landing.text()} {request.knots} "
    + "within={request.within} leave={request.leave()}"
    + request.via.map(point => " via={point.text()}").join("")
    + (request.rest.map(minutes => " rest={minutes}") else "")
  envelope = open(line) else panic("that's a request")
  reply.answer(chart_file.decode(@file()), envelope, nine_o_clock())
}

fn checked_reply(sea: Sea, request: Request) -> Text {
  text = sea.servers_reply(request)
  expect text == planner.reply(sea, request).join("\n") + "\n"
  text
}

test "the server writes the model's reply" (seed: Int, region: Region, cells: Cells) {
  set_time_limit(120s)
  (sea, request) = random_request(seed, region, cells)
  _ = checked_reply(sea, request)
}

test "every kind of chart often has a heading, and often has none" {
  set_time_limit(120s)
  (region, cells) = (each(Region.all), each(Cells.all))
  replies = List.filled_by(40, seed => {
    (sea, request) = random_request(seed, region, cells)
    checked_reply(sea, request)
  })

  expect replies.count(text => text.starts_with("HEADING")) >= 10
  expect replies.count(text => text.starts_with("NONE")) >= 5
  all = replies.join("")
  kinds = ["ERROR", "CHECK", "blocked=", " none", " no-data\n", "helps", "no-help", "unknown"]
  expect kinds.filter(kind => not all.contains(kind)).is_empty()
}

test "the server writes the model's reply for a landing among obstacles" (
  seed: Int,
  region: Region,
  cells: Cells,
) {
  set_time_limit(120s)
  (sea, request) = cluttered_request(seed, region, cells)
  _ = checked_reply(sea, request)
}

test "such a landing often has a heading, and often has only tracks that are barred" {
  set_time_limit(120s)
  cells = each(Cells.all)
  var offered = 0, warned = 0, barred = 0
  for seed in 0..80 {
    (sea, request) = cluttered_request(seed, :anywhere, cells)
    text = checked_reply(sea, request)
    if text.starts_with("HEADING") { offered += 1 }
    if text.lines().any(line => line.starts_with("END") and line.ends_with("no-data")) {
      warned += 1
    }

    if text.strip_prefix("NONE 1 nearest=")?.cut('m').0.to_int() is some(nearest)
        and nearest < request.within {
      barred += 1
    }
  }

  expect offered >= 10 and warned >= 2 and barred >= 5
}

test "the server writes the model's reply for a route" (
  seed: Int,
  region: Region,
  cells: Cells,
  is_cluttered: Bool,
) {
  set_time_limit(120s)
  (sea, request) = random_route(seed, region, cells, is_cluttered)
  _ = checked_reply(sea, request)
}

test "such routes often have headings, and are stopped on every leg" {
  set_time_limit(120s)
  cells = each(Cells.all)
  replies = List.filled_by(100, seed => {
    (sea, request) = random_route(seed, Region.all[seed % 4], cells, is_cluttered: seed % 5 == 0)
    checked_reply(sea, request)
  })

  expect replies.count(text => text.starts_with("LEGS")) >= 10
  expect replies.any(text => text.count("TURN") == 3)
  all = replies.join("")
  kinds = ["leg=1", "leg=2", "leg=3", "leg=4", "1 via", "in a row", "helps", "no-help", "unknown"]
  expect kinds.filter(kind => not all.contains(kind)).is_empty()
}

test "the server writes the model's reply for a route with rests" (
  seed: Int,
  region: Region,
  cells: Cells,
  is_cluttered: Bool,
) {
  set_time_limit(120s)
  (sea, request) = random_route(seed, region, cells, is_cluttered)
  _ = checked_reply(sea, Request { ..request, rest: random_rest(seed) })
}

test "such rests often leave headings, and are blocked by each thing on a chart" {
  set_time_limit(120s)
  replies = List.filled_by(200, seed => {
    (sea, request) = random_route(seed, Region.all[seed % 4], :coarse, is_cluttered: seed % 5 == 0)
    checked_reply(sea, Request { ..request, rest: random_rest(seed) })
  })

  expect replies.count(text => text.starts_with("LEGS")) >= 10
  expect replies.any(text => text.count("TURN") == 3)
  after_a_rest = replies.filter(text => not text.contains("leg=1")).join("")
  kinds = ["=land ", "=excluded ", "=no-data ", "=off-chart ", "helps", "no-help", "unknown"]
  expect kinds.filter(kind => not after_a_rest.contains(kind)).is_empty()
}

test "the server writes the model's reply for a rest that drifts to the next point" {
  set_time_limit(120s)
  replies = List.filled_by(100, seed => {
    (sea, request) = drifting_route(seed, Region.all[seed % 4])
    checked_reply(sea, request)
  })

  turns = replies.join("").lines().filter(line => line.starts_with("TURN")).map(line => Text(line))
  expect turns.count(line => line.ends_with(" none")) >= 3
  expect turns.count(line => line.ends_with("M")) >= 3
}

test "a rest of no minutes changes no route's reply" (seed: Int, region: Region, cells: Cells) {
  set_time_limit(120s)
  (sea, request) = random_route(seed, region, cells, is_cluttered: false)
  expect sea.servers_reply(Request { ..request, rest: 0 }) == sea.servers_reply(request)
}

test "the server writes the model's reply among gaps that pass and gaps that don't" {
  set_time_limit(120s)
  cells = each(Cells.all)
  replies = List.filled_by(60, seed => {
    (sea, request) = route_among_gaps(seed, Region.all[seed % 4], cells)
    checked_reply(sea, request)
  })

  all = replies.join("")
  kinds = ["HEADING", "LEGS", "helps", "no-help", "unknown"]
  expect kinds.filter(kind => not all.contains(kind)).is_empty()
}

// Rule 3 from the guide's side. It doesn't use the model, which might share a mistake in the rule.
test "a departure that's ruled out stays so, whatever the missing currents are" (
  seed: Int,
  region: Region,
  is_cluttered: Bool,
  is_route: Bool,
  has_rests: Bool,
) {
  set_time_limit(120s)
  var (sea, request) = if is_route {
    random_route(seed, region, :coarse, is_cluttered)
  } else if is_cluttered {
    cluttered_request(seed, region, :coarse)
  } else {
    random_request(seed, region, :coarse)
  }

  if is_route and has_rests { request.rest = random_rest(seed) }
  var rng = random.new(seed)
  known_hours = between(edit rng, 2, 5)
  partial = Sea { ..sea, hours: sea.hours.first_items(known_hours) }
  complete = Sea {
    ..sea,
    hours: List.filled_by<List<List<(Int, Int)?>>?>(16, hour => {
      var currents = random_currents(edit rng, sea.terrain.size, has_gaps: false)
      if partial.hours.get(hour) is some(some(known)) {
        for row, flows in known {
          for column, flow in flows {
            if flow is not none { currents[row][column] = flow }
          }
        }
      }

      currents
    }),
  }

  told = partial.servers_reply(request)
  truth = complete.servers_reply(request)
  for line in told.lines() {
    if line.ends_with(" none") or (line.starts_with("NONE") and not line.contains("no-data")) {
      expect truth.lines().has(line)
    }
  }
}

// Rule 6 from the guide's side, and also without the model. The group is slow and the departures
// are close together, so that the charts often end just before some crossing does.
test "waiting never helps if the currents never change, wherever the charts end" (seed: Int) {
  set_time_limit(120s)
  (sea, request) = random_request(seed, :anywhere, :coarse)
  var rng = random.new(seed)
  unchanging = Sea { ..sea, hours: List.filled(3, sea.hours[0]) }
  knots = F64(between(edit rng, 10, 200)) / 100.0
  within = between(edit rng, 25, 1000)
  for minutes_past_nine in 0..60 by 10 {
    asked = Request { ..request, knots, within, minutes_past_nine }
    expect not unchanging.servers_reply(asked).contains("WAITING helps")
  }
}

// Rule 4, from a known answer: the landing is put where some heading takes the group.
test "a landing has a heading if the group would pass over it, or be stopped there" (
  seed: Int,
  region: Region,
  cells: Cells,
) {
  set_time_limit(120s)
  (sea, drawn) = random_request(seed, region, cells)
  var rng = random.new(seed)
  request = Request { ..drawn, within: 25, knots: F64(between(edit rng, 300, 1000)) / 100.0 }
  heading = rng.below(360)
  if sea.symbol_in(sea.row_of(request.start), sea.column_of(request.start)) != '.' { return }
  (places, _) = sea.replay(request, heading, delay: 0)
  for steps in [rng.below(places.size), places.size - 1] {
    if steps == 12 * 60 * 4 { continue }  // The twelve hours are up.
    second = request.minutes_past_nine * 60 + steps * 15
    inside = sea.inside_step(request, heading, places[steps], second)
    landing = if steps == places.size - 1 { inside.last() } else { rng.choice(inside) }
    asked = Request { ..request, landing: landing else continue }
    expect not sea.servers_reply(asked).starts_with("NONE")
  }
}
