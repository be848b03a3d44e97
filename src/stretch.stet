// The last stretch is the straight line on the chart from a track's end to the landing.
import ./chart { Chart, Obstacle, Point }

// Both ends are part of it.
pub data Stretch { from: Point, to: Point }

// A stretch is walked in ticks, which are so short that each coordinate takes an even number of
// them to move by one unit. So the line meets every edge of a cell exactly on a tick, and has
// another tick between that and the next edge.
data Axis { start: Int, direction: Int, ticks_per_unit: Int }

fn span(from: Int, to: Int) -> Int { max((to - from).abs(), 1) }

fn Stretch.last_tick(self) -> Int {
  2 * span(@from.east, @to.east) * span(@from.north, @to.north)
}

fn Stretch.east(self) -> Axis {
  direction = (@to.east - @from.east).sign()
  Axis { start: @from.east, direction, ticks_per_unit: 2 * span(@from.north, @to.north) }
}

fn Stretch.north(self) -> Axis {
  direction = (@to.north - @from.north).sign()
  Axis { start: @from.north, direction, ticks_per_unit: 2 * span(@from.east, @to.east) }
}

fn Axis.at(self, tick: Int) -> Int { @start + (@direction * tick).floor_div(@ticks_per_unit) }

// The first later tick that's in another row or column. A cell has its lower edge, so going down
// takes a tick more than reaching it.
fn Axis.next_cell(self, tick: Int, cell_size: Int) -> Int {
  lower_edge = @at(tick).floor_div(cell_size) * cell_size
  if @direction > 0 { return (lower_edge + cell_size - @start) * @ticks_per_unit }
  if @direction < 0 { (@start - lower_edge) * @ticks_per_unit + 1 } else { Int.max_value() }
}

fn Stretch.point_after(self, tick: Int) -> Point {
  Point { east: @east().at(tick), north: @north().at(tick) }
}

fn Stretch.next_cell(self, chart: Chart, tick: Int) -> Int {
  min(
    @east().next_cell(tick, chart.cell_width.units),
    @north().next_cell(tick, chart.cell_height.units),
  )
}

// Land only bars the way if there's water after it, since otherwise it's a beach to land on.
pub fn Stretch.barrier(self, chart: Chart) -> Obstacle? {
  claim result == @barred_by(chart)

  var tick = 0, has_been_ashore = false, barrier: Obstacle? = none
  while tick <= @last_tick() {
    match chart.terrain_at(@point_after(tick)) else panic("both ends are on the chart") {
      :excluded => return :excluded
      :land => has_been_ashore = true
      :water => if has_been_ashore { barrier = :land }
    }

    tick = @next_cell(chart, tick)
  }

  barrier
}

// Any fraction of the way along a stretch, however fine.
pub spec data Share { part: Int, whole: Int }

spec fn Share.is_valid(self) -> Bool { 0 <= @part <= @whole and @whole > 0 }

spec fn Share.is_before(self, other: Share) -> Bool { @part * other.whole < other.part * @whole }

// Rounding down leaves a place in the same cell, since a cell has its south and west edges.
spec fn Stretch.point_at(self, share: Share) -> Point {
  if not share.is_valid() { return @from }
  Point {
    east: @from.east + ((@to.east - @from.east) * share.part).floor_div(share.whole),
    north: @from.north + ((@to.north - @from.north) * share.part).floor_div(share.whole),
  }
}

spec fn Stretch.meets_excluded_water(self, chart: Chart) -> Bool {
  any share: Share {
    share.is_valid() and chart.terrain_under(@point_at(share)) == :excluded
  }
}

spec fn Stretch.has_water_beyond_land(self, chart: Chart) -> Bool {
  any ashore: Share {
    ashore.is_valid() and chart.terrain_under(@point_at(ashore)) == :land and any afloat: Share {
      afloat.is_valid()
        and ashore.is_before(afloat)
        and chart.terrain_under(@point_at(afloat)) == :water
    }
  }
}

pub spec fn Stretch.barred_by(self, chart: Chart) -> Obstacle? {
  opaque

  if @meets_excluded_water(chart) { return :excluded }
  if @has_water_beyond_land(chart) { :land } else { none }
}
