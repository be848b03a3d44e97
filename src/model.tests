// A slow, plain planner that writes the whole reply from README.md and NOTES.md. The server has to
// write the same one, given the chart's JSON and the request's text. They share no code.
import json
import random
import ./chart_file
import ./model/planner
import ./model/sea { Place, Request, Sea, degree, degrees_text }
import ./reply
import ./request { open }
import ./samples { nine_o_clock }

fn between(edit rng: random.Rng, low: Int, high: Int) -> Int { low + rng.below(high - low + 1) }

// Where a chart lies, and whether a step can span several of its cells.
type Region = anywhere | meridian_180 | zero_zero | polar
type Cells = coarse | fine

fn random_sea(edit rng: random.Rng, region: Region, cells: Cells) -> Sea {
  (side, least, most) = match cells {
    :coarse => (6, 3_000_000, 8_000_000)
    :fine => (30, 100_000, 400_000)  // From 11 m, where a step can be over 100 m.
  }

  // Near a pole it takes ten times the degrees to make a chart as wide.
  cell_width = between(edit rng, least, most) * (if region == :polar { 10 } else { 1 })
  cell_height = between(edit rng, least, most)
  (width, height) = (cell_width * side, cell_height * side)
  latitude = between(edit rng, -75 * degree, 75 * degree)
  longitude = between(edit rng, -179 * degree, 179 * degree)
  corner = match region {
    :anywhere => Place { latitude, longitude }
    :meridian_180 => Place { latitude, longitude: 180 * degree - width / 2 }
    :zero_zero => Place { latitude: -height / 2, longitude: -width / 2 }
    :polar => Place {
      latitude: if latitude > 0 { 85 * degree - height } else { -85 * degree },
      longitude,
    }
  }

  // Half of the charts have no gaps, or nearly every failure would be put down to missing data.
  has_gaps = rng.below(2) == 0
  Sea {
    corner,
    cell_width,
    cell_height,
    variation: F64(between(edit rng, -300, 300)) / 10.0,
    terrain: List.filled_by(side, _ => {
      List.filled_by(side, _ => random_symbol(edit rng, side)).join("")
    }),
    hours: List.filled_by(if has_gaps { 5 } else { 16 }, hour => {
      if has_gaps and hour > 0 and rng.below(10) == 0 { return none }
      random_currents(edit rng, side, has_gaps)
    }),
  }
}

// A finer chart has about as many obstacles, so that tracks still get through.
fn random_symbol(edit rng: random.Rng, side: Int) -> Text {
  match rng.below(side * side / 2) {
    0 => "#"
    1 => "x"
    else => "."
  }
}

fn random_currents(edit rng: random.Rng, side: Int, has_gaps: Bool) -> List<List<(Int, Int)?>> {
  east = between(edit rng, -90, 90)
  north = between(edit rng, -90, 90)
  List.filled_by(side, _ => List.filled_by<(Int, Int)?>(side, _ => {
    if has_gaps and rng.below(side * side) == 0 { return none }
    (east + between(edit rng, -40, 40), north + between(edit rng, -40, 40))
  }))
}

// It's sometimes on the edge of a cell or a hair short of it, and that may be off the chart.
fn random_offset(edit rng: random.Rng, cell_count: Int, cell_size: Int) -> Int {
  if rng.below(8) > 0 { return rng.below(cell_count * cell_size) }
  between(edit rng, 0, cell_count) * cell_size - rng.below(2)
}

fn Sea.random_place(self, edit rng: random.Rng) -> Place {
  Place {
    latitude: @corner.latitude + random_offset(edit rng, @terrain.size, @cell_height),
    longitude: @corner.longitude + random_offset(edit rng, @terrain[0].size, @cell_width),
  }
}

fn Sea.file(self) -> Text {
  var hours = List<Text>()
  for index, hour in @hours {
    currents = hour else continue
    hours.push("\{\"time\":\"{nine_o_clock() + 1h * index}\",\"currents\":{json.encode(currents)}}")
  }

  "\{\"south\":{degrees_text(@corner.latitude)},\"west\":{degrees_text(@corner.longitude)},"
    + "\"cell_width\":{degrees_text(@cell_width)},\"cell_height\":{degrees_text(@cell_height)},"
    + "\"variation\":{@variation},"
    + "\"terrain\":{json.encode(@terrain)},\"hours\":[{hours.join(",")}]}"
}

fn random_request(seed: Int, region: Region, cells: Cells) -> (Sea, Request) {
  var rng = random.new(seed)
  sea = random_sea(edit rng, region, cells)
  request = Request {
    start: sea.random_place(edit rng),
    landing: sea.random_place(edit rng),
    knots: F64(between(edit rng, 10, if rng.below(3) == 0 { 1000 } else { 400 })) / 100.0,
    within: between(
      edit rng,
      25,
      if cells == :fine { 60 } else if seed % 3 == 0 { 2000 } else { 400 },
    ),
    minutes_past_nine: rng.below(60),
  }

  (sea, request)
}

fn Sea.servers_reply(self, request: Request) -> Text {
  line = "CROSS 1 {request.start.text()} {request.landing.text()} {request.knots} "
    + "within={request.within} leave={request.leave()}"
    + request.via.map(point => " via={point.text()}").join("")
    + (request.rest.map(minutes => " rest={minutes}") else "")
  envelope = open(line) else panic("that's a request")
  reply.answer(chart_file.decode(@file()), envelope, nine_o_clock())
}

fn checked_reply(sea: Sea, request: Request) -> Text {
  text = sea.servers_reply(request)
  expect text == planner.reply(sea, request).join("\n") + "\n"
  text
}

test "the server writes the model's reply" (seed: Int, region: Region, cells: Cells) {
  set_time_limit(120s)
  (sea, request) = random_request(seed, region, cells)
  _ = checked_reply(sea, request)
}

test "every kind of chart often has a heading, and often has none" {
  set_time_limit(120s)
  (region, cells) = (each(Region.all), each(Cells.all))
  replies = List.filled_by(40, seed => {
    (sea, request) = random_request(seed, region, cells)
    checked_reply(sea, request)
  })

  expect replies.count(text => text.starts_with("HEADING")) >= 10
  expect replies.count(text => text.starts_with("NONE")) >= 5
  all = replies.join("")
  kinds = ["ERROR", "CHECK", "blocked=", " none", " no-data\n", "helps", "no-help", "unknown"]
  expect kinds.filter(kind => not all.contains(kind)).is_empty()
}

// Rocks, excluded water and gaps are strewn over the cells around the landing, and the tolerance
// reaches across some of them.
fn cluttered_request(seed: Int, region: Region, cells: Cells) -> (Sea, Request) {
  var (sea, request) = random_request(seed, region, cells)
  var rng = random.new(seed)
  (row, column) = (sea.row_of(request.landing), sea.column_of(request.landing))
  start = (sea.row_of(request.start), sea.column_of(request.start))
  mix = "##x" + ".".repeat(rng.below(4))  // With no water, they surround the landing.
  (reach, within) = if cells == :fine { (2, 100) } else { (1, 1200) }
  for near_row in row - reach..=row + reach {
    for near_column in column - reach..=column + reach {
      if sea.symbol_in(near_row, near_column) is none or (near_row, near_column) == start {
        continue
      }

      choices = if (near_row, near_column) == (row, column) { "#.." } else { mix }
      symbol = Char(choices[rng.below(choices.size)])
      symbols = sea.terrain[near_row]
      sea.terrain[near_row] = "{symbols[..near_column]}{symbol}{symbols[near_column + 1..]}"
      if rng.below(5) > 0 { continue }
      for edit hour in sea.hours {
        if edit hour is some(currents) and rng.below(2) == 0 {
          currents[near_row][near_column] = none
        }
      }
    }
  }

  request.within = between(edit rng, within / 2, within)
  (sea, request)
}

test "the server writes the model's reply for a landing among obstacles" (
  seed: Int,
  region: Region,
  cells: Cells,
) {
  set_time_limit(120s)
  (sea, request) = cluttered_request(seed, region, cells)
  _ = checked_reply(sea, request)
}

test "such a landing often has a heading, and often has only tracks that are barred" {
  set_time_limit(120s)
  cells = each(Cells.all)
  var offered = 0, warned = 0, barred = 0
  for seed in 0..80 {
    (sea, request) = cluttered_request(seed, :anywhere, cells)
    text = checked_reply(sea, request)
    if text.starts_with("HEADING") { offered += 1 }
    if text.lines().any(line => line.starts_with("END") and line.ends_with("no-data")) {
      warned += 1
    }

    if text.strip_prefix("NONE 1 nearest=")?.cut('m').0.to_int() is some(nearest)
        and nearest < request.within {
      barred += 1
    }
  }

  expect offered >= 10 and warned >= 2 and barred >= 5
}

// One to three turning points are put in. Most routes get a tolerance that their spacing allows.
fn random_route(seed: Int, region: Region, cells: Cells, is_cluttered: Bool) -> (Sea, Request) {
  var (sea, request) = if is_cluttered {
    cluttered_request(seed, region, cells)
  } else {
    random_request(seed, region, cells)
  }

  var rng = random.new(seed ^ 0x5eed)
  request.via = List.filled_by(between(edit rng, 1, 3), _ => sea.random_place(edit rng))

  // The obstacles around the landing are then around a turning point.
  if rng.below(3) == 0 { swap(edit request.via[0], edit request.landing) }
  if rng.below(5) == 0 { request.landing = request.start }
  if rng.below(8) > 0 {
    while request.within > 25 and planner.refusal(sea, request)?.starts_with("within") == true {
      request.within -= 1
    }
  }

  (sea, request)
}

test "the server writes the model's reply for a route" (
  seed: Int,
  region: Region,
  cells: Cells,
  is_cluttered: Bool,
) {
  set_time_limit(120s)
  (sea, request) = random_route(seed, region, cells, is_cluttered)
  _ = checked_reply(sea, request)
}

test "such routes often have headings, and are stopped on every leg" {
  set_time_limit(120s)
  cells = each(Cells.all)
  replies = List.filled_by(100, seed => {
    (sea, request) = random_route(seed, Region.all[seed % 4], cells, is_cluttered: seed % 5 == 0)
    checked_reply(sea, request)
  })

  expect replies.count(text => text.starts_with("LEGS")) >= 10
  expect replies.any(text => text.count("TURN") == 3)
  all = replies.join("")
  kinds = ["leg=1", "leg=2", "leg=3", "leg=4", "1 via", "in a row", "helps", "no-help", "unknown"]
  expect kinds.filter(kind => not all.contains(kind)).is_empty()
}

// These charts are small, so most rests are short enough to stay on them.
fn random_rest(seed: Int) -> Int {
  var rng = random.new(seed ^ 0x7ea)
  longest = [2, 2, 10, 60][rng.below(4)]
  between(edit rng, 1, longest)
}

test "the server writes the model's reply for a route with rests" (
  seed: Int,
  region: Region,
  cells: Cells,
  is_cluttered: Bool,
) {
  set_time_limit(120s)
  (sea, request) = random_route(seed, region, cells, is_cluttered)
  _ = checked_reply(sea, Request { ..request, rest: random_rest(seed) })
}

test "such rests often leave headings, and are blocked by each thing on a chart" {
  set_time_limit(120s)
  replies = List.filled_by(200, seed => {
    (sea, request) = random_route(seed, Region.all[seed % 4], :coarse, is_cluttered: seed % 5 == 0)
    checked_reply(sea, Request { ..request, rest: random_rest(seed) })
  })

  expect replies.count(text => text.starts_with("LEGS")) >= 10
  expect replies.any(text => text.count("TURN") == 3)
  after_a_rest = replies.filter(text => not text.contains("leg=1")).join("")
  kinds = ["=land ", "=excluded ", "=no-data ", "=off-chart ", "helps", "no-help", "unknown"]
  expect kinds.filter(kind => not after_a_rest.contains(kind)).is_empty()
}

// The point after the first turn is put about where the rest there drifts to.
fn drifting_route(seed: Int, region: Region) -> (Sea, Request) {
  var (sea, request) = random_route(seed, region, :coarse, is_cluttered: false)
  var rng = random.new(seed ^ 0xd21f7)
  minutes = between(edit rng, 10, 20)
  request.rest = minutes
  request.within = between(edit rng, 25, 150)
  if planner.refusal(sea, request) is not none { return (sea, request) }

  first = planner.depart(sea, Request { ..request, landing: request.via[0] }, 0).best
    else return (sea, request)
  start = first.track[first.track.size - 1]
  resting = Request { ..request, start, knots: 0.0, seconds_used: first.seconds() }
  end = sea.replay(resting, 0, 0).0.get(minutes * 4) else return (sea, request)
  point = Place { ..end, latitude: end.latitude + between(edit rng, -200_000, 200_000) }
  if request.via.size > 1 { request.via[1] = point } else { request.landing = point }
  (sea, request)
}

test "the server writes the model's reply for a rest that drifts to the next point" {
  set_time_limit(120s)
  replies = List.filled_by(100, seed => {
    (sea, request) = drifting_route(seed, Region.all[seed % 4])
    checked_reply(sea, request)
  })

  turns = replies.join("").lines().filter(line => line.starts_with("TURN")).map(line => Text(line))
  expect turns.count(line => line.ends_with(" none")) >= 3
  expect turns.count(line => line.ends_with("M")) >= 3
}

test "a rest of no minutes changes no route's reply" (seed: Int, region: Region, cells: Cells) {
  set_time_limit(120s)
  (sea, request) = random_route(seed, region, cells, is_cluttered: false)
  expect sea.servers_reply(Request { ..request, rest: 0 }) == sea.servers_reply(request)
}

// The cell of each point but the start lacks currents from some hour on, which may be the first.
// The chart has no other gaps.
fn route_among_gaps(seed: Int, region: Region, cells: Cells) -> (Sea, Request) {
  var (sea, request) = random_route(seed, region, cells, is_cluttered: false)
  var rng = random.new(seed ^ 0x9a9)
  request.via.truncate(rng.below(2))
  sea.hours = List.filled_by<List<List<(Int, Int)?>>?>(16, _ => {
    random_currents(edit rng, sea.terrain.size, has_gaps: false)
  })

  for point in request.via + [request.landing] {
    (row, column) = (sea.row_of(point), sea.column_of(point))
    if sea.symbol_in(row, column) is none { continue }
    first_hour = rng.below(4)
    for edit hour in sea.hours[first_hour..] {
      if edit hour is some(currents) { currents[row][column] = none }
    }
  }

  (sea, request)
}

test "the server writes the model's reply among gaps that pass and gaps that don't" {
  set_time_limit(120s)
  cells = each(Cells.all)
  replies = List.filled_by(60, seed => {
    (sea, request) = route_among_gaps(seed, Region.all[seed % 4], cells)
    checked_reply(sea, request)
  })

  all = replies.join("")
  kinds = ["HEADING", "LEGS", "helps", "no-help", "unknown"]
  expect kinds.filter(kind => not all.contains(kind)).is_empty()
}

// Rule 3 from the guide's side. It doesn't use the model, which might share a mistake in the rule.
test "a departure that's ruled out stays so, whatever the missing currents are" (
  seed: Int,
  region: Region,
  is_cluttered: Bool,
  is_route: Bool,
  has_rests: Bool,
) {
  set_time_limit(120s)
  var (sea, request) = if is_route {
    random_route(seed, region, :coarse, is_cluttered)
  } else if is_cluttered {
    cluttered_request(seed, region, :coarse)
  } else {
    random_request(seed, region, :coarse)
  }

  if is_route and has_rests { request.rest = random_rest(seed) }
  var rng = random.new(seed)
  known_hours = between(edit rng, 2, 5)
  partial = Sea { ..sea, hours: sea.hours.first_items(known_hours) }
  complete = Sea {
    ..sea,
    hours: List.filled_by<List<List<(Int, Int)?>>?>(16, hour => {
      var currents = random_currents(edit rng, sea.terrain.size, has_gaps: false)
      if partial.hours.get(hour) is some(some(known)) {
        for row, flows in known {
          for column, flow in flows {
            if flow is not none { currents[row][column] = flow }
          }
        }
      }

      currents
    }),
  }

  told = partial.servers_reply(request)
  truth = complete.servers_reply(request)
  for line in told.lines() {
    if line.ends_with(" none") or (line.starts_with("NONE") and not line.contains("no-data")) {
      expect truth.lines().has(line)
    }
  }
}

// Rule 6 from the guide's side, and also without the model. The group is slow and the departures
// are close together, so that the charts often end just before some crossing does.
test "waiting never helps if the currents never change, wherever the charts end" (seed: Int) {
  set_time_limit(120s)
  (sea, request) = random_request(seed, :anywhere, :coarse)
  var rng = random.new(seed)
  unchanging = Sea { ..sea, hours: List.filled(3, sea.hours[0]) }
  knots = F64(between(edit rng, 10, 200)) / 100.0
  within = between(edit rng, 25, 1000)
  for minutes_past_nine in 0..60 by 10 {
    asked = Request { ..request, knots, within, minutes_past_nine }
    expect not unchanging.servers_reply(asked).contains("WAITING helps")
  }
}

// Rule 4, from a known answer: the landing is put where some heading takes the group.
test "a landing has a heading if the group would pass over it, or be stopped there" (
  seed: Int,
  region: Region,
  cells: Cells,
) {
  set_time_limit(120s)
  (sea, drawn) = random_request(seed, region, cells)
  var rng = random.new(seed)
  request = Request { ..drawn, within: 25, knots: F64(between(edit rng, 300, 1000)) / 100.0 }
  heading = rng.below(360)
  if sea.symbol_in(sea.row_of(request.start), sea.column_of(request.start)) != '.' { return }
  (places, _) = sea.replay(request, heading, delay: 0)
  for steps in [rng.below(places.size), places.size - 1] {
    if steps == 12 * 60 * 4 { continue }  // The twelve hours are up.
    second = request.minutes_past_nine * 60 + steps * 15
    inside = sea.inside_step(request, heading, places[steps], second)
    landing = if steps == places.size - 1 { inside.last() } else { rng.choice(inside) }
    asked = Request { ..request, landing: landing else continue }
    expect not sea.servers_reply(asked).starts_with("NONE")
  }
}
