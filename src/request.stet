// Reads the one request that there is:
//
//     CROSS ID START LANDING KNOTS [leave=TIME] [within=METERS] [via=POINT]... [rest=MINUTES]
import time
import ./geo { Degrees, Latitude, Longitude, Position }

pub const max_size = 512

const id_characters = ascii_set_where(c => c is 'a'..='z' | 'A'..='Z' | '0'..='9' | '-')

// The sender chooses it and the reply repeats it, since datagrams can arrive late or twice.
pub type Id = Text where 1 <= it.size <= 16

pub type Knots = Decimal(2)
pub type Speed = Knots where 0.1 <= it <= 10
pub type ToleranceMeters = Int where 25 <= it <= 2000
pub type RestMinutes = Int where 0 <= it <= 60

// A whole minute. A reply repeats it in UTC, so it has to have a four-digit year there.
pub type Departure = Moment
  where it.micros() % 1m.micros() == 0 and time.min_millis <= it.ms() <= time.max_millis

pub const max_turning_points = 3

// In the order that they're passed.
pub type TurningPoints = List<Position> where it.size <= max_turning_points

const default_tolerance: ToleranceMeters = 200

pub data Request {
  start: Position,
  turning_points: TurningPoints,
  landing: Position,
  speed: Speed,
  departure: Departure,
  tolerance: ToleranceMeters,
  rest: RestMinutes,  // at each turning point
}

const usage =
  "CROSS id start landing knots [leave=time] [within=meters] [via=point]... [rest=minutes]"

pub table Mistake | advice: Str {
  syntax          | usage
  start           | "want latitude,longitude in degrees"
  via1            | "want latitude,longitude in degrees"
  via2            | "want latitude,longitude in degrees"
  via3            | "want latitude,longitude in degrees"
  via4            | "want at most three"
  landing         | "want latitude,longitude in degrees"
  knots           | "want 0.1 to 10"
  leave           | "want a time like 2027-06-05T09:00:00Z"
  within          | "want 25 to 2000 meters"
  rest            | "want 0 to 60 minutes"
  nowhere_to_rest | "give a via to rest at"
}

// The part of the request that has the mistake.
pub fn Mistake.field(self) -> Str {
  if self == :nowhere_to_rest { "rest" } else { @name }
}

pub data Envelope { id: Id, words: List<Text> }

// Returns none for a datagram that isn't meant as a request. That mustn't get a reply, or two
// servers could be made to answer each other forever.
pub fn open(datagram: [u8]) -> Envelope? {
  words = (try datagram.utf8()).words().list()
  [verb, id, ..] = words[..] else return none
  if not verb.equals_no_case_ascii("CROSS") { return none }
  if not id.bytes.all(byte => id_characters.has(byte)) { return none }
  Envelope { id: try Id.of(id), words: words[2..].map(word => Text(word)) }
}

// Reads the words that follow the id.
pub fn parse(words: [Text], now: Moment) -> Request fails Mistake {
  [start, landing, knots, ..] = words else fail :syntax
  var departure: Departure? = none, tolerance: ToleranceMeters? = none, vias = List<Text>()
  var rest: RestMinutes? = none
  for option in words[3..] {
    match option.cut('=') {
      ("leave", some(text)) if departure is none =>
        departure = parse_departure(text) else fail :leave
      ("within", some(text)) if tolerance is none =>
        tolerance = parse_tolerance(text) else fail :within
      ("via", some(text)) => vias.push(text)
      ("rest", some(text)) if rest is none => rest = parse_rest(text) else fail :rest
      else => fail :syntax
    }
  }

  request = Request {
    start: parse_position(start) else fail :start,
    turning_points: parse_turning_points(vias),
    landing: parse_position(landing) else fail :landing,
    speed: parse_speed(knots) else fail :knots,
    departure: departure else now.round_up(1m),
    tolerance: tolerance else default_tolerance,
    rest: rest else 0,
  }

  if rest is not none and vias.is_empty() { fail :nowhere_to_rest }
  request
}

const unreadable_via: [Mistake; max_turning_points] = [:via1, :via2, :via3]

fn parse_turning_points(texts: [Text]) -> TurningPoints fails Mistake {
  var points = List<Position>()
  for at, text in texts {
    if at >= max_turning_points { fail :via4 }
    points.push(parse_position(text) else fail unreadable_via[at])
  }

  points
}

fn parse_position(text: Str) -> Position? {
  (latitude, longitude) = text.cut(',')
  Position {
    latitude: try Latitude.of(try Degrees.read(latitude)),
    longitude: try Longitude.of(try Degrees.read(try longitude)),
  }
}

fn parse_speed(text: Str) -> Speed? { Speed.of(try Knots.read(text)) }

fn parse_departure(text: Str) -> Departure? { Departure.of((try time.parse(text)).round_up(1m)) }

fn parse_tolerance(text: Str) -> ToleranceMeters? { ToleranceMeters.of(try text.to_int()) }

fn parse_rest(text: Str) -> RestMinutes? { RestMinutes.of(try text.to_int()) }
