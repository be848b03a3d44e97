// A grid of cells that are water, land or excluded, and the current in each cell on each hour.
import ./geo { Degrees, Latitude, Longitude, Position, Scale, Velocity }

pub type Terrain = water | land | excluded

// In centimeters a second. The limit is low enough to catch a filler such as 999 or -999 that
// stands for missing data.
pub const max_flow = 900
pub type FlowPart = i16 where -max_flow <= it <= max_flow

// How fast the water moves east, and north.
pub type Flow = (FlowPart, FlowPart)

// Rows from south to north, each with its cells from west to east.
pub type Grid<T> = List<List<T>>

pub type CellSize = Degrees where 0.0001 <= it <= 1
pub type Variation = F64 where -180.0 <= it <= 180.0
pub type WholeHour = Moment where it.micros() % 1h.micros() == 0

pub data Chart {
  corner: Position,  // the southwest one
  cell_width: CellSize,
  cell_height: CellSize,
  variation: Variation,  // how many degrees magnetic north is east of true north
  terrain: Grid<Terrain>,
  first_hour: WholeHour,
  hours: List<Grid<Flow?>>,  // An hour that wasn't supplied has no rows.
}

// A place, in billionths of a degree from a chart's corner. It may be off the chart. Whole numbers
// leave no doubt about which cell it's in.
pub data Point { east: Int, north: Int }

data Cell { column: Int, row: Int }

// A rectangle of cells, by the ones at its southwest and northeast corners.
data Block { low: Cell, high: Cell }

const full_circle: Degrees = 360
const units_per_degree = 1e9
const seconds_per_hour = 3600

// Longitude is counted eastward from the corner, so a chart may span the 180th meridian.
pub fn Chart.point_of(self, position: Position) -> Point {
  claim @is_place_of(result, position)

  Point {
    east: (position.longitude.units - @corner.longitude.units).floor_mod(full_circle.units),
    north: position.latitude.units - @corner.latitude.units,
  }
}

// The reverse of `point_of`, for a point that's on the chart.
pub fn Chart.position_of(self, point: Point) -> Position {
  claim if 0 <= point.east < full_circle.units { @is_place_of(point, result) }

  longitude = @corner.longitude + Degrees.units(point.east)
  Position {
    latitude: @corner.latitude + Degrees.units(point.north),
    longitude: if longitude > 180 { longitude - full_circle } else { longitude },
  }
}

fn Chart.cell_of(self, point: Point) -> Cell {
  Cell {
    column: point.east.floor_div(@cell_width.units),
    row: point.north.floor_div(@cell_height.units),
  }
}

// The cells of the rectangle that has `a` and `b` as its corners.
fn Chart.cells_between(self, a: Point, b: Point) -> Block {
  Block {
    low: @cell_of(Point { east: min(a.east, b.east), north: min(a.north, b.north) }),
    high: @cell_of(Point { east: max(a.east, b.east), north: max(a.north, b.north) }),
  }
}

fn Chart.terrain_in(self, cell: Cell) -> Terrain? { (try @terrain.get(cell.row)).get(cell.column) }

// Returns none off the chart.
pub fn Chart.terrain_at(self, point: Point) -> Terrain? { @terrain_in(@cell_of(point)) }

// The hour that `time` is in, counted from the chart's first.
fn Chart.hour_of(self, time: Moment) -> Int {
  claim result == @hour_at(time)

  (time.seconds() - @first_hour.seconds()).floor_div(seconds_per_hour)
}

fn Chart.flow_in(self, cell: Cell, hour: Int) -> Flow? {
  try (try (try @hours.get(hour)).get(cell.row)).get(cell.column)
}

// Blends the cell's currents on the hour before and the hour after. Returns none unless it has
// both.
pub fn Chart.current_at(self, point: Point, time: Moment) -> Velocity? {
  claim (result is not none) == @has_currents(point, time)
  claim if result is some(current) { @is_current(current, point, time) }

  cell = @cell_of(point)
  hour = @hour_of(time)
  before = try @flow_in(cell, hour)
  after = try @flow_in(cell, hour + 1)
  share = (time - time.round_down(1h)).float_seconds() / F64(seconds_per_hour)
  Velocity { east: blend(before.0, after.0, share), north: blend(before.1, after.1, share) }
}

fn blend(before: FlowPart, after: FlowPart, share: F64) -> F64 {
  claim if 0.0 <= share <= 1.0 { is_weighted_mean(result, before, after, share) }

  (F64(before) + F64(after - before) * share) / 100.0
}

// What can end a track. Land and excluded water can also bar its last stretch.
pub table Obstacle | word: Str {
  land             | "land"
  excluded         | "excluded"
  no_data          | "no-data"
  off_chart        | "off-chart"
  too_long         | "too-long"
}

fn Chart.obstacle_in(self, cell: Cell, hour: Int) -> Obstacle? {
  match @terrain_in(cell) {
    none => :off_chart
    some(:land) => :land
    some(:excluded) => :excluded
    some(:water) if @flow_in(cell, hour) is none or @flow_in(cell, hour + 1) is none => :no_data
    some(:water) => none
  }
}

// The claims look things up by these, and share no helper with the code.
pub spec fn Chart.row_at(self, point: Point) -> Int { point.north.floor_div(@cell_height.units) }
pub spec fn Chart.column_at(self, point: Point) -> Int { point.east.floor_div(@cell_width.units) }

// Going that far from the corner, and less than once round the world, leads to `position`.
pub spec fn Chart.is_place_of(self, point: Point, position: Position) -> Bool {
  0 <= point.east < 360_000_000_000
    and (@corner.longitude.units + point.east - position.longitude.units) % 360_000_000_000 == 0
    and @corner.latitude.units + point.north == position.latitude.units
}

spec fn Chart.hour_at(self, time: Moment) -> Int {
  (time.micros() - @first_hour.micros()).floor_div(3_600_000_000)
}

pub spec fn Chart.terrain_under(self, point: Point) -> Terrain? {
  (row, column) = (@row_at(point), @column_at(point))
  if 0 <= row < @terrain.size and 0 <= column < @terrain[row].size {
    @terrain[row][column]
  } else {
    none
  }
}

spec fn Chart.has_flow(self, hour: Int, row: Int, column: Int) -> Bool {
  0 <= hour < @hours.size
    and 0 <= row < @hours[hour].size
    and 0 <= column < @hours[hour][row].size
    and @hours[hour][row][column] is not none
}

// The point's cell has currents for the hours on both sides of `time`.
pub spec fn Chart.has_currents(self, point: Point, time: Moment) -> Bool {
  @has_flow(@hour_at(time), @row_at(point), @column_at(point))
    and @has_flow(@hour_at(time) + 1, @row_at(point), @column_at(point))
}

// `current` is the mean of those two, weighted by how near `time` is to each.
spec fn Chart.is_current(self, current: Velocity, point: Point, time: Moment) -> Bool {
  (hour, row, column) = (@hour_at(time), @row_at(point), @column_at(point))
  late = F64(time.micros().floor_mod(3_600_000_000)) / 1e6 / 3600.0
  @has_currents(point, time)
    and @hours[hour][row][column] is some(before)
    and @hours[hour + 1][row][column] is some(after)
    and is_weighted_mean(current.east, before.0, after.0, late)
    and is_weighted_mean(current.north, before.1, after.1, late)
}

// Rounding may cost a millionth of a centimeter a second.
spec fn is_weighted_mean(speed: F64, before: FlowPart, after: FlowPart, late: F64) -> Bool {
  (speed * 100.0 - (F64(before) * (1.0 - late) + F64(after) * late)).abs() <= 1e-6
}

// The point is on water that isn't excluded, and has currents for the hours on both sides of
// `time`.
pub spec fn Chart.is_charted_water(self, point: Point, time: Moment) -> Bool {
  @is_charted_cell(@row_at(point), @column_at(point), @hour_at(time))
}

spec fn Chart.is_charted_cell(self, row: Int, column: Int, hour: Int) -> Bool {
  0 <= row < @terrain.size
    and 0 <= column < @terrain[row].size
    and @terrain[row][column] == :water
    and @has_flow(hour, row, column)
    and @has_flow(hour + 1, row, column)
}

// The point is in the rectangle that has `a` and `b` as its corners.
pub spec fn Point.is_between(self, a: Point, b: Point) -> Bool {
  min(a.east, b.east) <= @east <= max(a.east, b.east)
    and min(a.north, b.north) <= @north <= max(a.north, b.north)
}

// All of the rectangle between `a` and `b` is charted water, so the line between them is too.
pub spec fn Chart.is_clear_between(self, a: Point, b: Point, time: Moment) -> Bool {
  every point: Point {
    if point.is_between(a, b) { @is_charted_water(point, time) }
  }
}

// The obstacle is at some point of that rectangle.
pub spec fn Chart.is_in_the_way(
  self,
  obstacle: Obstacle,
  a: Point,
  b: Point,
  time: Moment,
) -> Bool {
  any point: Point {
    point.is_between(a, b) and @has_obstacle(obstacle, point, time)
  }
}

pub spec fn Chart.has_obstacle(self, obstacle: Obstacle, point: Point, time: Moment) -> Bool {
  match obstacle {
    :land => @terrain_under(point) == :land
    :excluded => @terrain_under(point) == :excluded
    :no_data => @terrain_under(point) == :water and not @has_currents(point, time)
    :off_chart => @terrain_under(point) is none
    :too_long => false
  }
}

// Some water in that rectangle lacks currents at `time`, but has them at some hour of the chart.
pub spec fn Chart.has_passing_gap_between_spec(self, a: Point, b: Point, time: Moment) -> Bool {
  any point: Point {
    point.is_between(a, b)
      and @has_obstacle(:no_data, point, time)
      and any hour in 0..@hours.size { @has_flow(hour, @row_at(point), @column_at(point)) }
  }
}

// Each cell that a rectangle's rows and columns span has a point of the rectangle in it.
proof fn has_a_point_between(chart: Chart, a: Point, b: Point, row: Int, column: Int) {
  spec low = Point { east: min(a.east, b.east), north: min(a.north, b.north) }
  spec high = Point { east: max(a.east, b.east), north: max(a.north, b.north) }

  require chart.row_at(low) <= row <= chart.row_at(high)
  require chart.column_at(low) <= column <= chart.column_at(high)

  claim any point: Point {
    point.is_between(a, b) and chart.row_at(point) == row and chart.column_at(point) == column
  }

  inside = Point {
    east: max(low.east, column * chart.cell_width.units),
    north: max(low.north, row * chart.cell_height.units),
  }

  // That point is in both the rectangle and the cell.
  prove inside.is_between(a, b)
    and chart.row_at(inside) == row
    and chart.column_at(inside) == column
}

// Looks in every cell of the rectangle that has `a` and `b` as its corners, so that a step can't
// jump over a reef, cut a corner, or slip between two cells that only touch diagonally. Missing
// data is named before any other obstacle.
pub fn Chart.obstacle_between(self, a: Point, b: Point, time: Moment) -> Obstacle? {
  claim (result is none) == @is_clear_between(a, b, time)
  claim if result is some(obstacle) { @is_in_the_way(obstacle, a, b, time) }
  claim (result == :no_data) == @is_in_the_way(:no_data, a, b, time)

  Block { low, high } = @cells_between(a, b)
  hour = @hour_of(time)
  var found: Obstacle? = none
  for row in low.row..high.row + 1 {
    // What's been found is in the way, and none of the cells so far lacks data.
    invariant if found is some(obstacle) {
      obstacle != :no_data and @is_in_the_way(obstacle, a, b, time)
    }

    invariant every done in low.row..row {
      every column in low.column..high.column + 1 { @is_passed(done, column, hour, found) }
    }

    for column in low.column..high.column + 1 {
      invariant every done in low.row..row {
        every any_column in low.column..high.column + 1 {
          @is_passed(done, any_column, hour, found)
        }
      }

      if @obstacle_in(Cell { column, row }, hour) is some(obstacle) {
        proof has_a_point_between(self, a, b, row, column)
        if obstacle == :no_data { return obstacle }
        found = found else obstacle
      }
    }
  }

  found
}

// What `obstacle_between` knows of a cell that it has gone past.
spec fn Chart.is_passed(self, row: Int, column: Int, hour: Int, found: Obstacle?) -> Bool {
  @is_charted_cell(row, column, hour)
    or (found is not none
      and not (0 <= row < @terrain.size
        and 0 <= column < @terrain[row].size
        and @terrain[row][column] == :water))
}

// A passing gap is water that lacks currents at `time`, but has them at some hour. This looks
// through the whole chart, so it's too slow to ask for every heading.
pub fn Chart.has_passing_gap_between(self, a: Point, b: Point, time: Moment) -> Bool {
  claim result == @has_passing_gap_between_spec(a, b, time)

  Block { low, high } = @cells_between(a, b)
  hour = @hour_of(time)
  for other_hour, grid in @hours {
    // No gap in the rectangle has currents at any of the hours so far.
    invariant every done in 0..other_hour {
      every row in low.row..high.row + 1 {
        every column in low.column..high.column + 1 { not @fills_gap(done, row, column, hour) }
      }
    }

    if grid.is_empty() { continue }
    for row in low.row..high.row + 1 {
      invariant every done in low.row..row {
        every column in low.column..high.column + 1 {
          not @fills_gap(other_hour, done, column, hour)
        }
      }

      for column in low.column..high.column + 1 {
        invariant every done in low.column..column { not @fills_gap(other_hour, row, done, hour) }

        cell = Cell { column, row }
        if @obstacle_in(cell, hour) == :no_data and @flow_in(cell, other_hour) is not none {
          proof has_a_point_between(self, a, b, row, column)
          return true
        }
      }
    }
  }

  false
}

// The cell is water that has currents at `other_hour`, but not on both sides of `hour`.
spec fn Chart.fills_gap(self, other_hour: Int, row: Int, column: Int, hour: Int) -> Bool {
  0 <= row < @terrain.size
    and 0 <= column < @terrain[row].size
    and @terrain[row][column] == :water
    and not @is_charted_cell(row, column, hour)
    and @has_flow(other_hour, row, column)
}

// How many meters a degree spans at a point that's on the chart.
pub fn Chart.scale_at(self, point: Point) -> Scale {
  geo.scale_at(F64(@corner.latitude) + F64(point.north) / units_per_degree)
}

// Where something that moves steadily from a point on the chart is after `duration`.
pub fn Chart.moved(self, from: Point, velocity: Velocity, duration: Duration) -> Point {
  scale = @scale_at(from)
  seconds = duration.float_seconds()
  Point {
    east: from.east + to_units(velocity.east * seconds / scale.east),
    north: from.north + to_units(velocity.north * seconds / scale.north),
  }
}

fn to_units(degrees: F64) -> Int {
  (degrees * units_per_degree).round().to_int() else panic("a chart stays away from the poles")
}

// Rounded up. It takes the Earth to be flat at `scale`, which is closest for points near each
// other.
pub fn Point.millimeters_to(self, other: Point, scale: Scale) -> Int {
  east = F64(other.east - @east) / units_per_degree * scale.east
  north = F64(other.north - @north) / units_per_degree * scale.north
  ((east * east + north * north).sqrt() * 1000.0).ceil().to_int() else panic("a scale is finite")
}
