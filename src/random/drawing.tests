// Draws charts and requests from a seed, in the model's terms.
import random
import ../model/planner
import ../model/sea { Place, Request, Sea, degree }

// Where a chart lies, and whether a step can span several of its cells.
pub type Region = anywhere | meridian_180 | zero_zero | polar
pub type Cells = coarse | fine

pub fn between(edit rng: random.Rng, low: Int, high: Int) -> Int { low + rng.below(high - low + 1) }

fn random_sea(edit rng: random.Rng, region: Region, cells: Cells) -> Sea {
  (side, least, most) = match cells {
    :coarse => (6, 3_000_000, 8_000_000)
    :fine => (30, 100_000, 400_000)  // From 11 m, where a step can be over 100 m.
  }

  // Near a pole it takes ten times the degrees to make a chart as wide.
  cell_width = between(edit rng, least, most) * (if region == :polar { 10 } else { 1 })
  cell_height = between(edit rng, least, most)
  (width, height) = (cell_width * side, cell_height * side)
  latitude = between(edit rng, -75 * degree, 75 * degree)
  longitude = between(edit rng, -179 * degree, 179 * degree)
  corner = match region {
    :anywhere => Place { latitude, longitude }
    :meridian_180 => Place { latitude, longitude: 180 * degree - width / 2 }
    :zero_zero => Place { latitude: -height / 2, longitude: -width / 2 }
    :polar => Place {
      latitude: if latitude > 0 { 85 * degree - height } else { -85 * degree },
      longitude,
    }
  }

  // Half of the charts have no gaps, or nearly every failure would be put down to missing data.
  has_gaps = rng.below(2) == 0
  Sea {
    corner,
    cell_width,
    cell_height,
    variation: F64(between(edit rng, -300, 300)) / 10.0,
    terrain: List.filled_by(side, _ => {
      List.filled_by(side, _ => random_symbol(edit rng, side)).join("")
    }),
    hours: List.filled_by(if has_gaps { 5 } else { 16 }, hour => {
      if has_gaps and hour > 0 and rng.below(10) == 0 { return none }
      random_currents(edit rng, side, has_gaps)
    }),
  }
}

// A finer chart has about as many obstacles, so that tracks still get through.
fn random_symbol(edit rng: random.Rng, side: Int) -> Text {
  match rng.below(side * side / 2) {
    0 => "#"
    1 => "x"
    else => "."
  }
}

pub fn random_currents(edit rng: random.Rng, side: Int, has_gaps: Bool) -> List<List<(Int, Int)?>> {
  east = between(edit rng, -90, 90)
  north = between(edit rng, -90, 90)
  List.filled_by(side, _ => List.filled_by<(Int, Int)?>(side, _ => {
    if has_gaps and rng.below(side * side) == 0 { return none }
    (east + between(edit rng, -40, 40), north + between(edit rng, -40, 40))
  }))
}

// It's sometimes on the edge of a cell or a hair short of it, and that may be off the chart.
fn random_offset(edit rng: random.Rng, cell_count: Int, cell_size: Int) -> Int {
  if rng.below(8) > 0 { return rng.below(cell_count * cell_size) }
  between(edit rng, 0, cell_count) * cell_size - rng.below(2)
}

fn Sea.random_place(self, edit rng: random.Rng) -> Place {
  Place {
    latitude: @corner.latitude + random_offset(edit rng, @terrain.size, @cell_height),
    longitude: @corner.longitude + random_offset(edit rng, @terrain[0].size, @cell_width),
  }
}

pub fn random_request(seed: Int, region: Region, cells: Cells) -> (Sea, Request) {
  var rng = random.new(seed)
  sea = random_sea(edit rng, region, cells)
  request = Request {
    start: sea.random_place(edit rng),
    landing: sea.random_place(edit rng),
    knots: F64(between(edit rng, 10, if rng.below(3) == 0 { 1000 } else { 400 })) / 100.0,
    within: between(
      edit rng,
      25,
      if cells == :fine { 60 } else if seed % 3 == 0 { 2000 } else { 400 },
    ),
    minutes_past_nine: rng.below(60),
  }

  (sea, request)
}

// Rocks, excluded water and gaps are strewn over the cells around the landing, and the tolerance
// reaches across some of them.
pub fn cluttered_request(seed: Int, region: Region, cells: Cells) -> (Sea, Request) {
  var (sea, request) = random_request(seed, region, cells)
  var rng = random.new(seed)
  (row, column) = (sea.row_of(request.landing), sea.column_of(request.landing))
  start = (sea.row_of(request.start), sea.column_of(request.start))
  mix = "##x" + ".".repeat(rng.below(4))  // With no water, they surround the landing.
  (reach, within) = if cells == :fine { (2, 100) } else { (1, 1200) }
  for near_row in row - reach..=row + reach {
    for near_column in column - reach..=column + reach {
      if sea.symbol_in(near_row, near_column) is none or (near_row, near_column) == start {
        continue
      }

      choices = if (near_row, near_column) == (row, column) { "#.." } else { mix }
      symbol = Char(choices[rng.below(choices.size)])
      symbols = sea.terrain[near_row]
      sea.terrain[near_row] = "{symbols[..near_column]}{symbol}{symbols[near_column + 1..]}"
      if rng.below(5) > 0 { continue }
      for edit hour in sea.hours {
        if edit hour is some(currents) and rng.below(2) == 0 {
          currents[near_row][near_column] = none
        }
      }
    }
  }

  request.within = between(edit rng, within / 2, within)
  (sea, request)
}

// One to three turning points are put in. Most routes get a tolerance that their spacing allows.
pub fn random_route(seed: Int, region: Region, cells: Cells, is_cluttered: Bool) -> (Sea, Request) {
  var (sea, request) = if is_cluttered {
    cluttered_request(seed, region, cells)
  } else {
    random_request(seed, region, cells)
  }

  var rng = random.new(seed ^ 0x5eed)
  request.via = List.filled_by(between(edit rng, 1, 3), _ => sea.random_place(edit rng))

  // The obstacles around the landing are then around a turning point.
  if rng.below(3) == 0 { swap(edit request.via[0], edit request.landing) }
  if rng.below(5) == 0 { request.landing = request.start }
  if rng.below(8) > 0 {
    while request.within > 25 and planner.refusal(sea, request)?.starts_with("within") == true {
      request.within -= 1
    }
  }

  (sea, request)
}

// These charts are small, so most rests are short enough to stay on them.
pub fn random_rest(seed: Int) -> Int {
  var rng = random.new(seed ^ 0x7ea)
  longest = [2, 2, 10, 60][rng.below(4)]
  between(edit rng, 1, longest)
}

// The point after the first turn is put about where the rest there drifts to.
pub fn drifting_route(seed: Int, region: Region) -> (Sea, Request) {
  var (sea, request) = random_route(seed, region, :coarse, is_cluttered: false)
  var rng = random.new(seed ^ 0xd21f7)
  minutes = between(edit rng, 10, 20)
  request.rest = minutes
  request.within = between(edit rng, 25, 150)
  if planner.refusal(sea, request) is not none { return (sea, request) }

  first = planner.depart(sea, Request { ..request, landing: request.via[0] }, 0).best
    else return (sea, request)
  start = first.track[first.track.size - 1]
  resting = Request { ..request, start, knots: 0.0, seconds_used: first.seconds() }
  end = sea.replay(resting, 0, 0).0.get(minutes * 4) else return (sea, request)
  point = Place { ..end, latitude: end.latitude + between(edit rng, -200_000, 200_000) }
  if request.via.size > 1 { request.via[1] = point } else { request.landing = point }
  (sea, request)
}

// The cell of each point but the start lacks currents from some hour on, which may be the first.
// The chart has no other gaps.
pub fn route_among_gaps(seed: Int, region: Region, cells: Cells) -> (Sea, Request) {
  var (sea, request) = random_route(seed, region, cells, is_cluttered: false)
  var rng = random.new(seed ^ 0x9a9)
  request.via.truncate(rng.below(2))
  sea.hours = List.filled_by<List<List<(Int, Int)?>>?>(16, _ => {
    random_currents(edit rng, sea.terrain.size, has_gaps: false)
  })

  for point in request.via + [request.landing] {
    (row, column) = (sea.row_of(point), sea.column_of(point))
    if sea.symbol_in(row, column) is none { continue }
    first_hour = rng.below(4)
    for edit hour in sea.hours[first_hour..] {
      if edit hour is some(currents) { currents[row][column] = none }
    }
  }

  (sea, request)
}
