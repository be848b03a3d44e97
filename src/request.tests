fn at(text: Str) -> Moment { time.parse(text) else panic("that's a time") }

fn read_request(line: Str) -> Request {
  envelope = open("CROSS 7 {line}") else panic("that's a request")
  parse(envelope.words, now: at("2027-06-05T09:00:01Z"))
}

test "a start, a landing and a speed are enough" {
  expect read_request("48.5,-123.25 48.55,-123 2.75\r\n") == Request {
    start: Position { latitude: 48.5, longitude: -123.25 },
    turning_points: [],
    landing: Position { latitude: 48.55, longitude: -123 },
    speed: 2.75,
    departure: at("2027-06-05T09:01:00Z"),
    tolerance: 200,
    rest: 0,
  }
}

test "a guide may state the tolerance, and the departure in local time" {
  request = read_request("0,0 1,1 3 within=25 leave=2027-06-05T07:30:00-07:00")
  expect request.tolerance == 25 and request.departure == at("2027-06-05T14:30:00Z")
}

test "a mistake is named" {
  expect read_request("0,0 1,1") fails :syntax
  expect read_request("0,0 1,1 3 {each("fast", "witin=50", "within=50 within=60")}") fails :syntax
  expect read_request(
    "{each("0", "0,", "90.1,0", "0,-180.1", "0,0,0", "nan,0")} 1,1 3"
  ) fails :start
  expect read_request("0,0 1N,1W 3") fails :landing
}

test "a turning point's mistake is named with its number" {
  (start, bad) = ("0,0 1,1 3", "via={each("", "north", "0", "90.1,0")}")
  expect read_request("{start} {bad} {bad}") fails :via1
  expect read_request("{start} via=2,2 within=50 {bad}") fails :via2
  expect read_request("{start} via=2,2 via=2,2 {bad} via=2,2") fails :via3
  expect read_request("{start} via=2,2 via=2,2 via=2,2 {each("via=2,2", bad)}") fails :via4
  expect read_request("{start} via") fails :syntax
}

test "the start, the turning points and the landing are read in order" {
  expect read_request("here there 3 via=north") fails :start
  expect read_request("0,0 there 3 via=north") fails :via1
}

test "a rest is a whole number of minutes, up to an hour, and is given once" {
  minutes = each(0, 1, 60)
  expect read_request("0,0 1,1 3 rest={minutes} via=2,2").rest == minutes
  expect read_request(
    "0,0 1,1 3 via=2,2 rest={each("61", "-1", "7.5", "5.0", "5m", "")}"
  ) fails :rest
  expect read_request("0,0 1,1 3 via=2,2 rest={minutes} rest={minutes}") fails :syntax
  expect read_request("0,0 1,1 3 via=2,2 rest") fails :syntax
}

test "a rest without a via is the last mistake to be named" {
  expect read_request("0,0 1,1 3 rest={each(0, 10)}") fails :nowhere_to_rest
  expect read_request("0,0 1,1 3 rest=61") fails :rest
  expect read_request("0,0 1,1 3 rest=5 rest=5") fails :syntax
  expect read_request("0,0 1,1 3 rest=5 leave=noon") fails :leave
  expect read_request("0,0 1,1 3 rest=5 within=1") fails :within
  expect read_request("here 1,1 3 rest=5") fails :start
  expect read_request("0,0 there 3 rest=5") fails :landing
  expect read_request("0,0 1,1 fast rest=5") fails :knots
}

test "a number or a time that's out of range is refused" {
  expect read_request("0,0 1,1 {each("0", "0.09", "10.01", "-3", "inf")}") fails :knots
  expect read_request("0,0 1,1 3 within={each("", "24", "2001")}") fails :within
  expect read_request("0,0 1,1 3 leave={each("09:00", "2027-06-05T09:00:00")}") fails :leave
}

test "a departure is rounded up to a minute, which has to be before the year 10000" {
  expect read_request("0,0 1,1 3 leave=2027-06-05T09:59:00.5Z").departure
    == at("2027-06-05T10:00:00Z")
  expect read_request("0,0 1,1 3 leave=9999-12-31T23:59:59Z") fails :leave
}

test "only the verb and an id make a datagram a request" {
  expect open("cross Ab-9")?.id == "Ab-9"
  expect open(each("", "CROSS", "CROSS 0,0 1,1 3", "CROSS 12345678901234567", "ERROR 7")) is none
  expect open(concat(["CROSS 7 ", [u8(0xff)]])) is none
}

// Any request that README.md allows is read as it was meant.
test "a request reads back as it was written" (request: Request, is_reversed: Bool) {
  var options: List<Text> = [
    "leave={time.Timestamp.of(request.departure)}",
    "within={request.tolerance}",
  ]
  if request.rest > 0 { options.push("rest={request.rest}") }
  if is_reversed { options.reverse() }
  for at, point in request.turning_points {
    options.insert(2 * at, "via={point.latitude},{point.longitude}")
  }

  start = "{request.start.latitude},{request.start.longitude}"
  landing = "{request.landing.latitude},{request.landing.longitude}"
  line = "{start} {landing} {request.speed} {options.join(" ")}"
  if request.rest > 0 and request.turning_points.is_empty() {
    expect read_request(line) fails :nowhere_to_rest
  } else {
    expect read_request(line) == request
  }
}

test "the ends of each range are allowed" {
  expect read_request("90,180 -90,-180 {each("0.1", "10")} within={each(25, 2000)}") succeeds
  expect read_request("0.000000001,0 1,1 3").start.latitude == 0.000000001
  expect read_request("0,0 1,1 3 leave={each("0000-01-01T00:00", "9999-12-31T23:59")}:00Z") succeeds
}
