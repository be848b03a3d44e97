import ./samples { dummy_crossing }
import ./trip { max_steps }

test "checkpoints come at round times before the end, however long the crossing" {
  (steps, turns, expected) = each<(Int, TurnCount, List<Int>)>(
    (20, 0, []),
    (21, 0, [5]),
    (140, 0, [5, 10, 15, 20, 25, 30]),
    (141, 0, [10, 20, 30]),
    (max_steps, 0, [120, 240, 360, 480, 600]),
    (120, 1, [5, 10, 15, 20, 25]),
    (121, 1, [10, 20, 30]),
    (max_steps, 1, [120, 240, 360, 480, 600]),
    (max_steps, 2, [180, 360, 540]),
    (max_steps, 3, [180, 360, 540]),
  )
  expect checkpoints(dummy_crossing(steps).track, turns).map(mark => mark.minutes) == expected
}
