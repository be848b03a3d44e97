import ./chart { Point }
import ./search { Shortfall }
import ./track { Crossing }

fn taking(minutes: Size) -> Finding {
  points = List.filled(minutes * 4 + 1, Point { east: 0, north: 0 })
  :found(Crossing { heading: 90, track: points, miss_millimeters: 0 })
}

fn stopped_by(obstacle: chart.Obstacle) -> Finding {
  :no_heading(Shortfall { nearest_millimeters: 900_000, obstacles: [obstacle] })
}

fn judge(first: Finding, later: [Finding]) -> Waiting {
  judge_waiting(first, List.filled_by(later.size, i => Later {
    delay: delays[i],
    finding: later[i],
  }))
}

test "waiting has to save ten minutes" {
  expect judge(taking(60), [taking(51), taking(70)]) == :no_help
  expect judge(taking(60), [taking(51), taking(50)]) == :helps(30)
}

test "the quickest departure is picked, and the earlier of two that tie" {
  expect judge(stopped_by(:land), [taking(200), taking(40), taking(40)]) == :helps(30)
}

test "missing data leaves the question open, unless another departure settles it" {
  expect judge(taking(60), [stopped_by(:land)]) == :no_help
  expect judge(taking(60), [stopped_by(:no_data)]) == :unknown
  expect judge(taking(60), [stopped_by(:no_data), taking(40)]) == :helps(30)
}
