// The positions that a group checks along its way.
import ./chart { Point }
import ./request
import ./track { Track }
import ./trip { step_seconds, steps_per_minute }

pub data Checkpoint { minutes: Int, point: Point }

// For the checkpoints and the turns together.
const max_marks = 6

// How many minutes apart they may be.
const spacings = [5, 10, 15, 20, 30, 60, 120, 180]

pub type TurnCount = Int where 0 <= it <= request.max_turning_points

// Where the group should be at a few round times before the end. They're points of the track, and
// so they follow its curve, which can be far from the straight line to the landing.
pub fn checkpoints(track: Track, turns: TurnCount) -> List<Checkpoint> {
  claim result.size + turns <= max_marks
  claim every mark in result {
    0 < mark.minutes < track.minutes()
      and track.points.get(mark.minutes * steps_per_minute) == mark.point
  }

  // They're evenly spaced all the way to the end, and only the shortest crossings have none.
  claim result.is_empty() == (track.minutes() <= 5)
  claim if result.first() is some(first) {
    (every index, mark in result { mark.minutes == (index + 1) * first.minutes })
      and track.minutes() <= (result.size + 1) * first.minutes
  }

  last_minute = max(track.minutes() - 1, 0)
  spacing = spacings.first_where(minutes => last_minute / minutes + turns <= max_marks)
    else panic("a track lasts twelve hours at most")
  List.filled_by(last_minute / spacing, index => {
    minutes = (index + 1) * spacing
    Checkpoint { minutes, point: track.points[minutes * 60 / step_seconds] }
  })
}
