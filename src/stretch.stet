// The last stretch is the straight line on the chart from a track's end to the landing.
import ./chart { Chart, Obstacle, Point }

// Both ends are part of it.
pub data Stretch { from: Point, to: Point }

// Any fraction of the way along a stretch, however fine.
pub spec data Share { part: Int, whole: Int }

spec fn Share.is_valid(self) -> Bool { 0 <= @part <= @whole and @whole > 0 }

spec fn Share.is_before(self, other: Share) -> Bool { @part * other.whole < other.part * @whole }

// Rounding down leaves a place in the same cell, since a cell has its south and west edges.
spec fn Stretch.point_at(self, share: Share) -> Point {
  if not share.is_valid() { return @from }
  Point {
    east: @from.east + ((@to.east - @from.east) * share.part).floor_div(share.whole),
    north: @from.north + ((@to.north - @from.north) * share.part).floor_div(share.whole),
  }
}

spec fn Stretch.meets_excluded_water(self, chart: Chart) -> Bool {
  any share: Share { share.is_valid() and chart.terrain_under(@point_at(share)) == :excluded }
}

spec fn Stretch.has_water_beyond_land(self, chart: Chart) -> Bool {
  any ashore: Share {
    ashore.is_valid() and chart.terrain_under(@point_at(ashore)) == :land and any afloat: Share {
      afloat.is_valid()
        and ashore.is_before(afloat)
        and chart.terrain_under(@point_at(afloat)) == :water
    }
  }
}

pub spec fn Stretch.barred_by(self, chart: Chart) -> Obstacle? {
  opaque

  if @meets_excluded_water(chart) { return :excluded }
  if @has_water_beyond_land(chart) { :land } else { none }
}
