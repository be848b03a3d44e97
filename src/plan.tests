import ./samples { dummy_crossing, eastward, open_water, request_of }
import ./search { Shortfall }
import ./track { Crossing }

fn taking(minutes: Size, miss_meters: Size = 0, is_cut_off: Bool = false) -> Route {
  crossing = dummy_crossing(minutes * 4, miss_millimeters: miss_meters * 1000)
  trip = Trip(open_water([]), request_of(eastward))
  Route { legs: [Leg { trip, crossing, is_cut_off }], ending: :lands(crossing.track) }
}

fn stopped_by(obstacle: chart.Obstacle) -> Route {
  shortfall = Shortfall { nearest_millimeters: 900_000, obstacles: Set.of([obstacle]) }
  Route { legs: [], ending: :no_heading(shortfall) }
}

fn judge(first: Route, later: [Route]) -> Waiting {
  options = List.filled_by(later.size, i => Later { delay: delays[i], route: later[i] })
  judge_waiting(first, options)
}

test "waiting has to save ten minutes" {
  expect judge(taking(60), [taking(51), taking(70)]) == :no_help
  expect judge(taking(60), [taking(51), taking(50)]) == :helps(30)
}

test "the best departure is picked, and the earlier of two that tie" {
  expect judge(stopped_by(:land), [taking(200), taking(40), taking(40)]) == :helps(30)
}

test "the time that's saved has to outweigh any extra miss" {
  expect judge(taking(60), [taking(50, miss_meters: 200)]) == :no_help
  expect judge(taking(60), [taking(50, miss_meters: 199)]) == :helps(15)
  expect judge(taking(60, miss_meters: 2000), [taking(51)]) == :no_help
}

test "a departure isn't picked for ending farther out, or for being cut off" {
  expect judge(stopped_by(:land), [taking(40, miss_meters: 900), taking(50)]) == :helps(30)
  expect judge(stopped_by(:land), [taking(40, is_cut_off: true), taking(50)]) == :helps(30)
  expect judge(stopped_by(:land), [taking(40, is_cut_off: true)]) == :unknown
}

test "missing data leaves the question open, unless another departure settles it" {
  expect judge(taking(60), [stopped_by(:land)]) == :no_help
  expect judge(taking(60), [stopped_by(:no_data)]) == :unknown
  expect judge(taking(60), [stopped_by(:no_data), taking(40)]) == :helps(30)
}

// A route with a leg for each miss.
fn missing_by(millimeters: [Size], minutes: Size) -> Route {
  last = taking(minutes).legs[0]
  legs = millimeters.map(miss_millimeters => {
    Leg { ..last, crossing: Crossing { ..last.crossing, miss_millimeters } }
  })

  Route { legs, ending: :lands(last.crossing.track) }
}

test "routes are compared by the unrounded misses of all their legs" {
  first = missing_by([0, 0, 0], minutes: 60)
  expect judge(first, [missing_by([100_000, 99_999, 1], minutes: 50)]) == :no_help
  expect judge(first, [missing_by([100_000, 99_998, 1], minutes: 50)]) == :helps(15)

  // The first departure's own misses count too, but don't stand in for the ten minutes.
  short = missing_by([900_000, 0], minutes: 60)
  expect judge(short, [missing_by([0, 900_000], minutes: 50)]) == :helps(15)
  expect judge(short, [missing_by([0, 0], minutes: 51)]) == :no_help
}

test "a route isn't picked for turning short" {
  later = [missing_by([900_000, 0], minutes: 40), missing_by([0, 0], minutes: 50)]
  expect judge(stopped_by(:land), later) == :helps(30)
}
