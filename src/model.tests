// Replays what a guide is told through random charts, as README.md says to. It goes from a chart's
// JSON to a reply's text, and shares no arithmetic with the server.
import json
import random
import ./chart_file
import ./reply
import ./request
import ./samples { nine_o_clock }

const side = 6  // in cells
const cell_degrees = 0.005

data Place { latitude: F64, longitude: F64 }

data Sea {
  corner: Place,
  variation: F64,
  terrain: List<Text>,
  hours: List<List<List<(Int, Int)?>>?>,
}

data Crossing { start: Place, landing: Place, knots: F64, within: Int }

fn between(edit rng: random.Rng, low: Int, high: Int) -> Int { low + rng.below(high - low + 1) }

fn random_sea(edit rng: random.Rng) -> Sea {
  Sea {
    corner: Place {
      latitude: F64(between(edit rng, -75, 75)),
      longitude: F64(between(edit rng, -179, 179)),
    },
    variation: F64(between(edit rng, -300, 300)) / 10.0,
    terrain: List.filled_by(side, _ => List.filled_by(side, _ => random_symbol(edit rng)).join("")),
    hours: List.filled_by(5, hour => if hour > 0 and rng.below(10) == 0 {
      none
    } else {
      random_currents(edit rng)
    }),
  }
}

fn random_symbol(edit rng: random.Rng) -> Text {
  match rng.below(20) {
    0 => "#"
    1 => "x"
    else => "."
  }
}

fn random_currents(edit rng: random.Rng) -> List<List<(Int, Int)?>> {
  east = between(edit rng, -90, 90)
  north = between(edit rng, -90, 90)
  List.filled_by(side, _ => List.filled_by<(Int, Int)?>(side, _ => {
    if rng.below(40) == 0 { return none }
    (east + between(edit rng, -40, 40), north + between(edit rng, -40, 40))
  }))
}

fn Sea.random_place(self, edit rng: random.Rng) -> Place {
  Place {
    latitude: @corner.latitude + (F64(rng.below(side * 50)) + 0.5) * cell_degrees / 50.0,
    longitude: @corner.longitude + (F64(rng.below(side * 50)) + 0.5) * cell_degrees / 50.0,
  }
}

fn Place.text(self) -> Text { "{@latitude.to_fixed(5)},{@longitude.to_fixed(5)}" }

fn Sea.file(self) -> Text {
  var hours = List<Text>()
  for index, hour in @hours {
    currents = hour else continue
    hours.push("\{\"time\":\"{nine_o_clock() + 1h * index}\",\"currents\":{json.encode(currents)}}")
  }

  "\{\"south\":{@corner.latitude},\"west\":{@corner.longitude},\"variation\":{@variation},"
    + "\"cell_width\":{cell_degrees},\"cell_height\":{cell_degrees},"
    + "\"terrain\":{json.encode(@terrain)},\"hours\":[{hours.join(",")}]}"
}

// The usual series for the meters in a degree of longitude, and of latitude.
fn meters_per_degree(place: Place) -> (F64, F64) {
  angle = place.latitude.to_radians()
  (
    111_412.84 * angle.cos() - 93.5 * (3.0 * angle).cos() + 0.118 * (5.0 * angle).cos(),
    111_132.954 - 559.822 * (2.0 * angle).cos() + 1.175 * (4.0 * angle).cos(),
  )
}

fn Place.meters_to(self, other: Place) -> F64 {
  (east, north) = meters_per_degree(other)
  ((@longitude - other.longitude) * east).hypot((@latitude - other.latitude) * north)
}

// In meters a second. It's none wherever a kayak mustn't be.
fn Sea.current(self, place: Place, second: Int) -> (F64, F64)? {
  row = side - 1 - (try ((place.latitude - @corner.latitude) / cell_degrees).floor().to_int())
  column = try ((place.longitude - @corner.longitude) / cell_degrees).floor().to_int()
  if (try @terrain.get(row)).get(column) != '.' { return none }
  before = try (try try @hours.get(second / 3600))[row][column]
  after = try (try try @hours.get(second / 3600 + 1))[row][column]
  late = F64(second % 3600) / 3600.0
  (
    (F64(before.0) * (1.0 - late) + F64(after.0) * late) / 100.0,
    (F64(before.1) * (1.0 - late) + F64(after.1) * late) / 100.0,
  )
}

// Where the group is every 15 seconds, until something stops it.
fn Sea.replay(self, crossing: Crossing, heading: Int, delay_minutes: Int) -> List<Place> {
  angle = (F64(heading) + @variation).to_radians()
  speed = crossing.knots * 0.514444444
  var places: List<Place> = [crossing.start]
  loop {
    from = places[places.size - 1]
    second = delay_minutes * 60 + (places.size - 1) * 15
    (east, north) = @current(from, second) else return places
    scale = meters_per_degree(from)
    to = Place {
      latitude: from.latitude + (north + speed * angle.cos()) * 15.0 / scale.1,
      longitude: from.longitude + (east + speed * angle.sin()) * 15.0 / scale.0,
    }

    // A step is shorter than these cells, so its corners are in all the cells that it touches.
    corners = [to, Place { ..to, latitude: from.latitude }, Place { ..from, latitude: to.latitude }]
    if corners.any(corner => @current(corner, second) is none) { return places }
    places.push(to)
  }
}

fn number_in(word: Str) -> Int {
  word.trim_prefix("minutes=").trim_suffix("M").to_int() else panic("{word} has no number")
}

fn place_in(word: Str) -> Place {
  [some(latitude), some(longitude)] =
    word.split(',').map(part => part.to_float())[..] else panic("{word} isn't a position")
  Place { latitude, longitude }
}

// Returns the track, up to the end of the stated minute.
fn Sea.expect_arrival(
  self,
  crossing: Crossing,
  heading: Str,
  minutes: Str,
  delay: Int,
) -> List<Place> {
  track = copy @replay(crossing, number_in(heading), delay).first_items(number_in(minutes) * 4 + 1)
  last_minute = track[number_in(minutes) * 4 - 3..]
  expect last_minute.any(place => place.meters_to(crossing.landing) <= F64(crossing.within))
  track
}

fn Sea.expect_no_arrival(self, crossing: Crossing, delay: Int) {
  for heading in 0..360 {
    track = @replay(crossing, heading, delay)
    expect track.all(place => place.meters_to(crossing.landing) > F64(crossing.within))
  }
}

// Checks every line of a reply, and returns the first word.
fn check_random_crossing(seed: Int) -> Text {
  var rng = random.new(seed)
  sea = random_sea(edit rng)
  crossing = Crossing {
    start: sea.random_place(edit rng),
    landing: sea.random_place(edit rng),
    knots: F64(between(edit rng, 100, 500)) / 100.0,
    within: between(edit rng, 25, 200),
  }

  line = "CROSS 1 {crossing.start.text()} {crossing.landing.text()} {crossing.knots} "
    + "within={crossing.within}"
  envelope = request.open(line) else panic("that's a request")
  text = reply.answer(chart_file.decode(sea.file()), envelope, nine_o_clock())
  var track = List<Place>()
  for reply_line in text.lines() {
    match reply_line.words().list() {
      ["HEADING", _, heading, minutes, ..] =>
        track = sea.expect_arrival(crossing, heading, minutes, 0)
      ["CHECK", minutes, position] =>
        expect track[number_in(minutes) * 4].meters_to(place_in(position)) < 1.0
      ["END", _, position] =>
        expect track.last_items(4).any(place => place.meters_to(place_in(position)) < 1.0)
      ["LATER", delay, heading, minutes] =>
        _ = sea.expect_arrival(crossing, heading, minutes, number_in(delay))
      ["NONE", ..] => sea.expect_no_arrival(crossing, 0)
      ["LATER", delay, "none" | "no-data"] => sea.expect_no_arrival(crossing, number_in(delay))
      ["WAITING", ..] | ["ERROR", _, "start:" | "landing:" | "within:", ..] => {}
      else => panic("an unexpected line: {reply_line}")
    }
  }

  Text(text.cut(' ').0)
}

test "a replay agrees with the reply" (seed: Int) { _ = check_random_crossing(seed) }

test "the random crossings often have a heading, and often have none" {
  words = List.filled_by(40, seed => check_random_crossing(seed))
  expect words.count(word => word == "HEADING") >= 10 and words.count(word => word == "NONE") >= 5
}
