// The last stretch is the straight line on the chart from a track's end to its target, which is
// the landing or a turning point.
import ./chart { Chart, Obstacle, Point, Terrain }

part proofs/stretch

// Both ends are part of it.
pub data Stretch { from: Point, to: Point }

// A stretch is walked in ticks, which are so short that each coordinate takes an even number of
// them to move by one unit. So the line meets every edge of a cell exactly on a tick, and has
// another tick between that and the next edge.
data Axis { start: Int, direction: Int, ticks_per_unit: Int }

fn span(from: Int, to: Int) -> Int { max((to - from).abs(), 1) }

fn Stretch.last_tick(self) -> Int {
  claim result == @tick_count()

  2 * span(@from.east, @to.east) * span(@from.north, @to.north)
}

fn Stretch.east(self) -> Axis {
  claim result.runs(@from.east, @to.east, @to.north - @from.north)

  direction = (@to.east - @from.east).sign()
  Axis { start: @from.east, direction, ticks_per_unit: 2 * span(@from.north, @to.north) }
}

fn Stretch.north(self) -> Axis {
  claim result.runs(@from.north, @to.north, @to.east - @from.east)

  direction = (@to.north - @from.north).sign()
  Axis { start: @from.north, direction, ticks_per_unit: 2 * span(@from.east, @to.east) }
}

fn Axis.at(self, tick: Int) -> Int { @start + (@direction * tick).floor_div(@ticks_per_unit) }

// The first later tick that's in another row or column. A cell has its lower edge, so going down
// takes a tick more than reaching it.
fn Axis.next_cell(self, tick: Int, cell_size: Int) -> Int {
  proved require cell_size > 0, @ticks_per_unit > 0, -1 <= @direction <= 1
  claim result > tick or result == Int.max_value()
  claim every later in tick..result { @cell_on(later, cell_size) == @cell_on(tick, cell_size) }

  lower_edge = @at(tick).floor_div(cell_size) * cell_size
  next = if @direction > 0 {
    (lower_edge + cell_size - @start) * @ticks_per_unit
  } else if @direction < 0 {
    (@start - lower_edge) * @ticks_per_unit + 1
  } else {
    Int.max_value()
  }

  prove every later in tick..next { @cell_on(later, cell_size) == @cell_on(tick, cell_size) } by {
    stays_in_cell(self, cell_size, tick, later)
  }

  next
}

fn Stretch.point_after(self, tick: Int) -> Point {
  proved require 0 <= tick <= @tick_count()
  claim result == @point_on(tick)

  (east, north) = (@east(), @north())
  proof axes_follow_the_line(self, east, north, tick)
  Point { east: east.at(tick), north: north.at(tick) }
}

fn Stretch.next_cell(self, chart: Chart, tick: Int) -> Int {
  proved require 0 <= tick <= @tick_count()
  claim result >= tick
  claim every later in tick..min(result, @tick_count() + 1) { @is_same_cell(chart, tick, later) }

  (east, north) = (@east(), @north())
  next = min(
    east.next_cell(tick, chart.cell_width.units),
    north.next_cell(tick, chart.cell_height.units),
  )
  prove every later in tick..min(next, @tick_count() + 1) { @is_same_cell(chart, tick, later) } by {
    axes_follow_the_line(self, east, north, tick)
    axes_follow_the_line(self, east, north, later)
  }

  next
}

// Land only bars the way if there's water after it, since otherwise it's a beach to land on.
pub fn Stretch.barrier(self, chart: Chart) -> Obstacle? {
  claim result == @barred_by(chart)

  proof ticks_miss_nothing(self, chart)
  var tick = 0, has_been_ashore = false, barrier: Obstacle? = none
  last_tick = @last_tick()
  while tick <= last_tick {
    // The ticks so far have had no excluded water, and the variables say what else they've had.
    invariant tick >= 0
    invariant not @is_on_before(chart, :excluded, tick)
    invariant has_been_ashore == @is_on_before(chart, :land, tick)
    invariant barrier == if @is_afloat_again_before(chart, tick) { Obstacle.land } else { none }

    match chart.terrain_at(@point_after(tick)) else panic("both ends are on the chart") {
      :excluded => return :excluded
      :land => has_been_ashore = true
      :water => if has_been_ashore { barrier = :land }
    }

    tick = @next_cell(chart, tick)
  }

  barrier
}

// Some of its water has no currents for one of the two hours around `time`.
pub fn Stretch.crosses_gap(self, chart: Chart, time: Moment) -> Bool {
  claim result == @crosses_gap_spec(chart, time)

  proof ticks_miss_no_gap(self, chart, time)
  var tick = 0
  last_tick = @last_tick()
  while tick <= last_tick {
    invariant tick >= 0 and not @is_in_gap_before(chart, time, tick)

    point = @point_after(tick)
    if chart.terrain_at(point) == :water and chart.current_at(point, time) is none { return true }
    tick = @next_cell(chart, tick)
  }

  false
}

// Any fraction of the way along a stretch, however fine.
pub spec data Share { part: Int, whole: Int }

spec fn Share.is_valid(self) -> Bool { 0 <= @part <= @whole and @whole > 0 }

spec fn Share.is_before(self, other: Share) -> Bool { @part * other.whole < other.part * @whole }

// Rounding down leaves a place in the same cell, since a cell has its south and west edges.
spec fn Stretch.point_at(self, share: Share) -> Point {
  if not share.is_valid() { return @from }
  Point {
    east: @from.east + ((@to.east - @from.east) * share.part).floor_div(share.whole),
    north: @from.north + ((@to.north - @from.north) * share.part).floor_div(share.whole),
  }
}

spec fn Stretch.meets_excluded_water(self, chart: Chart) -> Bool {
  any share: Share {
    share.is_valid() and chart.terrain_under(@point_at(share)) == :excluded
  }
}

spec fn Stretch.has_water_beyond_land(self, chart: Chart) -> Bool {
  any ashore: Share {
    ashore.is_valid() and chart.terrain_under(@point_at(ashore)) == :land and any afloat: Share {
      afloat.is_valid()
        and ashore.is_before(afloat)
        and chart.terrain_under(@point_at(afloat)) == :water
    }
  }
}

pub spec fn Stretch.barred_by(self, chart: Chart) -> Obstacle? {
  opaque

  if @meets_excluded_water(chart) { return :excluded }
  if @has_water_beyond_land(chart) { :land } else { none }
}

pub spec fn Stretch.crosses_gap_spec(self, chart: Chart, time: Moment) -> Bool {
  opaque

  any share: Share {
    share.is_valid() and chart.has_obstacle(:no_data, @point_at(share), time)
  }
}
