// Why a walk in ticks finds every cell that the line is in, in order, and no others.
part of stretch

spec fn length(travel: Int) -> Int {
  claim result > 0

  if travel < 0 { -travel } else { max(travel, 1) }
}

spec fn Stretch.tick_count(self) -> Int {
  claim result > 0

  2 * length(@to.east - @from.east) * length(@to.north - @from.north)
}

spec fn Stretch.point_on(self, tick: Int) -> Point {
  opaque

  @point_at(Share { part: tick, whole: @tick_count() })
}

spec fn Stretch.is_same_cell(self, chart: Chart, a: Int, b: Int) -> Bool {
  chart.row_at(@point_on(a)) == chart.row_at(@point_on(b))
    and chart.column_at(@point_on(a)) == chart.column_at(@point_on(b))
}

spec fn Stretch.is_on_before(self, chart: Chart, terrain: Terrain, limit: Int) -> Bool {
  any tick in 0..min(limit, @tick_count() + 1) { chart.terrain_under(@point_on(tick)) == terrain }
}

spec fn Stretch.is_afloat_again_before(self, chart: Chart, limit: Int) -> Bool {
  any tick in 0..min(limit, @tick_count() + 1) {
    chart.terrain_under(@point_on(tick)) == :water and @is_on_before(chart, :land, tick)
  }
}

spec fn Stretch.is_in_gap_before(self, chart: Chart, time: Moment, limit: Int) -> Bool {
  any tick in 0..min(limit, @tick_count() + 1) {
    chart.has_obstacle(:no_data, @point_on(tick), time)
  }
}

// The axis goes from `from` to `to` while the other one travels `across`.
spec fn Axis.runs(self, from: Int, to: Int, across: Int) -> Bool {
  @start == from
    and @direction == (if to > from { 1 } else if to < from { -1 } else { 0 })
    and @ticks_per_unit == 2 * length(across)
}

spec fn Axis.place_on(self, tick: Int) -> Int {
  if @ticks_per_unit > 0 { @start + (@direction * tick).floor_div(@ticks_per_unit) } else { @start }
}

spec fn Axis.cell_on(self, tick: Int, cell_size: Int) -> Int {
  if cell_size > 0 { @place_on(tick).floor_div(cell_size) } else { 0 }
}

proof fn floor_is_at_least(n: Int, d: Int, q: Int) {
  require d > 0
  claim (n.floor_div(d) >= q) == (n >= q * d)
}

proof fn floors_are_in_order(a: Int, b: Int, c: Int, d: Int) {
  require b > 0, d > 0, a * d <= c * b
  claim a.floor_div(b) <= c.floor_div(d)

  q = a.floor_div(b)
  prove q * b * d <= a * d
}

proof fn floors_are_equal(a: Int, b: Int, c: Int, d: Int) {
  require b > 0, d > 0, a * d == c * b
  claim a.floor_div(b) == c.floor_div(d)

  floors_are_in_order(a, b, c, d)
  floors_are_in_order(c, d, a, b)
}

proof fn stays_in_cell(axis: Axis, cell_size: Int, tick: Int, later: Int) {
  spec cell = axis.cell_on(tick, cell_size)

  require cell_size > 0, axis.ticks_per_unit > 0, -1 <= axis.direction <= 1, tick <= later
  require if axis.direction > 0 {
    later < (cell * cell_size + cell_size - axis.start) * axis.ticks_per_unit
  }

  require if axis.direction < 0 {
    later <= (axis.start - cell * cell_size) * axis.ticks_per_unit
  }

  claim axis.cell_on(later, cell_size) == cell

  floor_is_at_least(axis.place_on(tick), cell_size, cell)
  prove cell * cell_size <= axis.place_on(later) < cell * cell_size + cell_size
}

proof fn axis_follows_the_line(axis: Axis, from: Int, to: Int, across: Int, tick: Int, count: Int) {
  require axis.runs(from, to, across), count == 2 * length(to - from) * length(across), count > 0
  claim axis.place_on(tick) == from + ((to - from) * tick).floor_div(count)

  floors_are_equal(axis.direction * tick, axis.ticks_per_unit, (to - from) * tick, count)
}

proof fn axes_follow_the_line(stretch: Stretch, east: Axis, north: Axis, tick: Int) {
  spec from = stretch.from
  spec to = stretch.to

  require east.runs(from.east, to.east, to.north - from.north)
  require north.runs(from.north, to.north, to.east - from.east)
  require 0 <= tick <= stretch.tick_count()

  claim stretch.point_on(tick).east == east.place_on(tick)
  claim stretch.point_on(tick).north == north.place_on(tick)

  axis_follows_the_line(east, from.east, to.east, to.north - from.north, tick, stretch.tick_count())
  axis_follows_the_line(
    north,
    from.north,
    to.north,
    to.east - from.east,
    tick,
    stretch.tick_count(),
  )
}

// Twice `n / d` if that's a whole number, and otherwise the odd number that's nearest to it.
spec fn doubled(n: Int, d: Int) -> Int {
  if d > 0 { n.floor_div(d) - (-n).floor_div(d) } else { 0 }
}

// Rounding to an odd tick never crosses an even one.
proof fn doubled_compares(n: Int, d: Int, q: Int) {
  require d > 0
  claim (doubled(n, d) >= 2 * q) == (n >= q * d)
}

proof fn doubled_keeps_the_floor(n: Int, d: Int, unit: Int) {
  require d > 0, unit > 0
  claim doubled(n * unit, d).floor_div(2 * unit) == n.floor_div(d)

  q = n.floor_div(d)
  floor_is_at_least(n, d, q + 1)
  doubled_compares(n * unit, d, q * unit)
  doubled_compares(n * unit, d, (q + 1) * unit)
}

proof fn axis_has_a_tick(travel: Int, unit: Int, share: Share, tick: Int, count: Int) {
  require share.is_valid(), unit > 0, count > 0, count == 2 * length(travel) * unit
  require tick == doubled(share.part * length(travel) * unit, share.whole)
  claim (travel * tick).floor_div(count) == (travel * share.part).floor_div(share.whole)

  doubled_keeps_the_floor(travel * share.part, share.whole, unit)
  if travel > 0 {
    floors_are_equal(travel * tick, count, tick, 2 * unit)
  } else if travel < 0 {
    floors_are_equal(travel * tick, count, -tick, 2 * unit)
  }
}

spec fn Stretch.tick_for(self, share: Share) -> Int {
  opaque

  doubled(share.part * length(@to.east - @from.east) * length(@to.north - @from.north), share.whole)
}

proof fn has_a_tick(stretch: Stretch, share: Share) {
  require share.is_valid()
  claim 0 <= stretch.tick_for(share) <= stretch.tick_count()
  claim stretch.point_on(stretch.tick_for(share)) == stretch.point_at(share)

  (east, north) = (stretch.to.east - stretch.from.east, stretch.to.north - stretch.from.north)
  (tick, count) = (stretch.tick_for(share), stretch.tick_count())
  half = length(east) * length(north)
  doubled_compares(-(share.part * half), share.whole, -half)
  axis_has_a_tick(east, length(north), share, tick, count)
  axis_has_a_tick(north, length(east), share, tick, count)
}

proof fn ticks_are_in_order(stretch: Stretch, first: Share, second: Share) {
  require first.is_valid(), second.is_valid(), first.is_before(second)
  claim stretch.tick_for(first) <= stretch.tick_for(second)

  half = length(stretch.to.east - stretch.from.east) * length(stretch.to.north - stretch.from.north)
  floors_are_in_order(first.part * half, first.whole, second.part * half, second.whole)
  floors_are_in_order(-(second.part * half), second.whole, -(first.part * half), first.whole)
}

proof fn ticks_miss_nothing(stretch: Stretch, chart: Chart) {
  spec limit = stretch.tick_count() + 1
  claim stretch.meets_excluded_water(chart) == stretch.is_on_before(chart, :excluded, limit)
  claim stretch.has_water_beyond_land(chart) == stretch.is_afloat_again_before(chart, limit)

  prove every share: Share {
    if share.is_valid() {
      0 <= stretch.tick_for(share) < limit
        and stretch.point_on(stretch.tick_for(share)) == stretch.point_at(share)
    }
  } by {
    has_a_tick(stretch, share)
  }

  prove every first: Share {
    every second: Share {
      if first.is_valid() and second.is_valid() and first.is_before(second) {
        stretch.tick_for(first) <= stretch.tick_for(second)
      }
    }
  } by {
    ticks_are_in_order(stretch, first, second)
  }

  prove every tick in 0..limit {
    stretch.point_on(tick) == stretch.point_at(Share { part: tick, whole: stretch.tick_count() })
  }
}

proof fn ticks_miss_no_gap(stretch: Stretch, chart: Chart, time: Moment) {
  spec limit = stretch.tick_count() + 1
  claim stretch.crosses_gap_spec(chart, time) == stretch.is_in_gap_before(chart, time, limit)

  prove every share: Share {
    if share.is_valid() {
      0 <= stretch.tick_for(share) < limit
        and stretch.point_on(stretch.tick_for(share)) == stretch.point_at(share)
    }
  } by {
    has_a_tick(stretch, share)
  }
}
