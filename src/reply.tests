// The form of a reply, and its size. The tests in replies/ go through what it says, by topic.
import ./replies/asking { reply_lines }
import ./samples { dummy_crossing, eastward, open_water, steady }
import ./trip { Trip }

test "a heading comes with its duration, its miss and the terms that it was found on" {
  expect reply_lines(open_water(steady(0, 0)), eastward)[0]
    == "HEADING 7 090M minutes=60 miss=10m within=200m leave=2027-06-05T09:00:00Z"
}

test "the positions to check follow the track's curve" {
  expect reply_lines(open_water([(0, 100), (0, -100)]), eastward)[1..7] == [
    "CHECK +10 0.01954,0.01332",
    "CHECK +20 0.02228,0.02164",
    "CHECK +30 0.02321,0.02996",
    "CHECK +40 0.02233,0.03827",
    "CHECK +50 0.01963,0.04659",
    "END +60 0.01514,0.05491 no-data",  // It's ten o'clock, and these charts end then.
  ]
}

test "longitudes change sign at the 180th meridian" {
  corner = geo.Position { latitude: 0, longitude: 179.97 }
  chart = Chart { ..open_water(steady(0, 0)), corner }
  expect reply_lines(chart, "0.015,179.975 0.015,-179.975 3")[3..5]
    == ["CHECK +30 0.01500,179.99996", "CHECK +40 0.01500,-179.99173"]
}

test "a start that's already within the tolerance is refused" {
  expect reply_lines(open_water(steady(0, 0)), "0.015,0.005 0.015,0.006 3")
    == ["ERROR 7 within: the start is already that near the landing"]
}

// Every number in it has as many digits as it can.
fn longest_reply(turns: checkpoints.TurnCount, minutes: Size) -> Text {
  corner = geo.Position { latitude: -80, longitude: -170 }
  chart = Chart { ..open_water([]), corner }
  crossing = dummy_crossing(minutes * 4, miss_millimeters: 2_000_000)
  trip = Trip(chart, samples.request_of("-80,-170 -80,-170 3 within=2000"))
  leg = route.Leg { trip, crossing, is_cut_off: false }  // So each turn is as late as the end.
  found = route.Route { legs: List.filled(turns + 1, leg), ending: :lands(crossing.track) }
  made = Plan {
    trip,
    turning_points: List.filled(turns, crossing.track.end()),
    route: found,
    stretch_crosses_gap: true,
    later: [15, 30, 45, 60, 90, 120].map(delay => Later { delay, route: found }),
    waiting: :helps(120),
  }

  plan_text(chart, "0123456789abcdef", made)
}

test "the longest reply fits in the 508 bytes that any network carries whole" {
  expect longest_reply(turns: 0, minutes: 420).count("CHECK") == 6
  expect longest_reply(turns: 3, minutes: 720).count("CHECK") == 3
  turns = each(0..=request.max_turning_points)
  for minutes in 1..=720 { expect longest_reply(turns, minutes).size <= 508 }
}
