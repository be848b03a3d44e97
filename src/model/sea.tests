// The model's own chart and request, and where a heading takes a group. The model is written from
// README.md and NOTES.md, and shares no code with the program.
import math { pi }

pub const degree = 1_000_000_000

// In billionths of a degree.
pub data Place { latitude: Int, longitude: Int }

pub fn degrees_text(billionths: Int, places: Int = 9) -> Text {
  units = billionths.mul_div(1, 10.pow(9 - places), :half_even) else panic("that's small")
  sign = if units < 0 { "-" } else { "" }
  "{sign}{units.abs() / 10.pow(places)}.{(units.abs() % 10.pow(places)).zero_pad(places)}"
}

pub fn Place.text(self, places: Int = 9) -> Text {
  longitude = if @longitude > 180 * degree { @longitude - 360 * degree } else { @longitude }
  "{degrees_text(@latitude, places)},{degrees_text(longitude, places)}"
}

// The rows go from north to south, and the hours begin at nine o'clock.
pub data Sea {
  corner: Place,
  cell_width: Int,
  cell_height: Int,
  variation: F64,
  terrain: List<Text>,
  hours: List<List<List<(Int, Int)?>>?>,
}

pub data Request {
  start: Place,
  landing: Place,
  knots: F64,
  within: Int,
  minutes_past_nine: Int,
  via: List<Place> = [],
  rest: Int? = none,
  seconds_used: Int = 0,  // by the earlier legs and rests, if this is one leg of a route
}

// When a step begins, in seconds past nine.
pub fn Request.second_of(self, delay: Int, steps: Int) -> Int {
  (@minutes_past_nine + delay) * 60 + @seconds_used + steps * 15
}

pub fn Request.steps_left(self) -> Int { (12 * 3600 - @seconds_used) / 15 }

pub fn Request.leave(self) -> Text { "2027-06-05T09:{@minutes_past_nine.zero_pad(2)}:00Z" }

// The meters in a degree of longitude, and of latitude, from the two axes of WGS 84.
fn meters_per_degree(latitude: Int) -> (F64, F64) {
  a = 6_378_137.0
  b = a * (1.0 - 1.0 / 298.257223563)
  angle = F64(latitude) * 1e-9 * pi / 180.0
  across = a * angle.cos()
  up = b * angle.sin()
  root = (across * across + up * up).sqrt()
  (a * across / root * pi / 180.0, a * a * b * b / (root * root * root) * pi / 180.0)
}

test "the model's degrees match the usual series" {
  for latitude in -85..=85 {
    angle = F64(latitude).to_radians()
    (east, north) = meters_per_degree(latitude * degree)
    usual_east = 111_412.84 * angle.cos() - 93.5 * (3.0 * angle).cos() + 0.118 * (5.0 * angle).cos()
    usual_north = 111_132.954 - 559.822 * (2.0 * angle).cos() + 1.175 * (4.0 * angle).cos()
    expect (east - usual_east).abs() < 0.1 and (north - usual_north).abs() < 0.1
  }
}

pub fn whole(number: F64) -> Int { number.to_int() else panic("{number} isn't finite") }

pub fn Request.millimeters_left(self, places: [Place]) -> List<Int> {
  (east, north) = meters_per_degree(@landing.latitude)
  places.map(place => {
    x = F64(place.longitude - @landing.longitude) * east
    y = F64(place.latitude - @landing.latitude) * north
    whole(((x * x + y * y).sqrt() / 1e6).ceil())
  })
}

pub fn Sea.row_of(self, place: Place) -> Int {
  @terrain.size - 1 - (place.latitude - @corner.latitude).floor_div(@cell_height)
}

pub fn Sea.column_of(self, place: Place) -> Int {
  (place.longitude - @corner.longitude).floor_div(@cell_width)
}

pub fn Sea.symbol_in(self, row: Int, column: Int) -> u8? { (try @terrain.get(row)).get(column) }

// In meters a second.
pub fn Sea.current_in(self, row: Int, column: Int, second: Int) -> (F64, F64)? {
  before = try (try try @hours.get(second / 3600))[row][column]
  after = try (try try @hours.get(second / 3600 + 1))[row][column]
  late = F64(second % 3600) / 3600.0
  (
    (F64(before.0) * (1.0 - late) + F64(after.0) * late) / 100.0,
    (F64(before.1) * (1.0 - late) + F64(after.1) * late) / 100.0,
  )
}

fn Sea.obstacle_between(self, a: Place, b: Place, second: Int) -> Text? {
  rows = (@row_of(a), @row_of(b))
  columns = (@column_of(a), @column_of(b))
  var words = List<Text>()
  for row in reverse min(rows.0, rows.1)..max(rows.0, rows.1) + 1 {
    for column in min(columns.0, columns.1)..=max(columns.0, columns.1) {
      match @symbol_in(row, column) {
        none => words.push("off-chart")
        some('#') => words.push("land")
        some('x') => words.push("excluded")
        else => if @current_in(row, column, second) is none { return "no-data" }
      }
    }
  }

  words.first()
}

// Some water between them lacks currents then, but has them at some hour.
pub fn Sea.has_passing_gap(self, a: Place, b: Place, second: Int) -> Bool {
  rows = (@row_of(a), @row_of(b))
  columns = (@column_of(a), @column_of(b))
  for row in min(rows.0, rows.1)..=max(rows.0, rows.1) {
    for column in min(columns.0, columns.1)..=max(columns.0, columns.1) {
      if @symbol_in(row, column) != '.' or @current_in(row, column, second) is not none { continue }
      if @hours.any(hour => hour is some(flows) and flows[row][column] is not none) { return true }
    }
  }

  false
}

// In meters a second, east and north.
pub fn Sea.paddling(self, request: Request, heading: Int) -> (F64, F64) {
  angle = (F64(heading) + @variation) * pi / 180.0
  speed = request.knots * 1852.0 / 3600.0
  (speed * angle.sin(), speed * angle.cos())
}

// Where a step that begins at `second` is some `seconds` later, if its current is known.
pub fn Sea.moved(self, from: Place, paddling: (F64, F64), second: Int, seconds: Int) -> Place? {
  (east, north) = try @current_in(@row_of(from), @column_of(from), second)
  scale = meters_per_degree(from.latitude)
  billionths = F64(seconds) * 1e9
  Place {
    latitude: from.latitude + whole(((north + paddling.1) * billionths / scale.1).round()),
    longitude: from.longitude + whole(((east + paddling.0) * billionths / scale.0).round()),
  }
}

// Where the group is every 15 seconds, and what stops it in the end.
pub fn Sea.replay(self, request: Request, heading: Int, delay: Int) -> (List<Place>, Text) {
  paddling = @paddling(request, heading)
  var places: List<Place> = [request.start]
  for steps in 0..request.steps_left() {
    from = places[places.size - 1]
    second = request.second_of(delay, steps)
    to = @moved(from, paddling, second, 15) else return (places, "no-data")
    if @obstacle_between(from, to, second) is some(obstacle) { return (places, obstacle) }
    places.push(to)
  }

  (places, "too-long")
}

// Where the group is at each whole second inside a step that begins at `from`, until it's blocked.
pub fn Sea.inside_step(
  self,
  request: Request,
  heading: Int,
  from: Place,
  second: Int,
) -> List<Place> {
  var places = List<Place>()
  for seconds in 1..15 {
    place = @moved(from, @paddling(request, heading), second, seconds) else break
    if @obstacle_between(from, place, second) is not none { break }
    places.push(place)
  }

  places
}

// Places on the line from `from` to `to`, in order: its ends, wherever it meets the edge of a cell,
// and one between each of those and the next.
fn Sea.places_along(self, from: Place, to: Place) -> List<Place> {
  (north, east) = (to.latitude - from.latitude, to.longitude - from.longitude)
  var fractions: List<(Int, Int)> = [(0, 1), (1, 1)]
  for edge in 0..=max(@terrain.size, @terrain[0].size) {
    for (to_edge, to_end) in [
      (@corner.latitude + edge * @cell_height - from.latitude, north),
      (@corner.longitude + edge * @cell_width - from.longitude, east),
    ] {
      if to_edge.sign() == to_end.sign() and to_edge.abs() < to_end.abs() {
        fractions.push((to_edge.abs(), to_end.abs()))
      }
    }
  }

  fractions.sort_with((a, b) => a.0 * b.1 < b.0 * a.1)
  List.filled_by(fractions.size * 2 - 1, at => {
    (a, b) = (fractions[at / 2], fractions[(at + 1) / 2])
    Place {
      latitude: from.latitude + (north * (a.0 + b.0)).floor_div(a.1 + b.1),
      longitude: from.longitude + (east * (a.0 + b.0)).floor_div(a.1 + b.1),
    }
  })
}

fn Sea.symbol_at(self, place: Place) -> u8 {
  @symbol_in(@row_of(place), @column_of(place)) else panic("that's off the chart")
}

pub fn Sea.barrier(self, end: Place, landing: Place) -> Text? {
  symbols = @places_along(end, landing).map(place => @symbol_at(place))
  if symbols.has('x') { return "excluded" }
  if symbols.contains("#.") { "land" } else { none }
}

pub fn Sea.crosses_gap(self, end: Place, landing: Place, second: Int) -> Bool {
  @places_along(end, landing).any(place => {
    @symbol_at(place) == '.' and @current_in(@row_of(place), @column_of(place), second) is none
  })
}
