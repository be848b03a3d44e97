// A grid of cells that are water, land or excluded, and the current in each cell on each hour.
import ./geo { Degrees, Latitude, Longitude, Position }

pub type Terrain = water | land | excluded

// In centimeters a second. The limit is above any tide on Earth, so it catches a filler such as
// -9999 that stands for missing data.
pub type FlowPart = i16 where -1200 <= it <= 1200

// How fast the water moves east, and north.
pub type Flow = (FlowPart, FlowPart)

// Rows from south to north, each with its cells from west to east.
pub type Grid<T> = List<List<T>>

pub type CellSize = Degrees where 0.0001 <= it <= 1
pub type Variation = F64 where -180.0 <= it <= 180.0

pub data Chart {
  corner: Position,  // the southwest one
  cell_width: CellSize,
  cell_height: CellSize,
  variation: Variation,  // how many degrees magnetic north is east of true north
  terrain: Grid<Terrain>,
  first_hour: Moment,
  hours: List<Grid<Flow?>>,  // An hour that wasn't supplied has no rows.
}

// A place, in billionths of a degree from a chart's corner. It may be off the chart. Whole numbers
// leave no doubt about which cell it's in.
pub data Point { east: Int, north: Int }

data Cell { column: Int, row: Int }

const full_circle: Degrees = 360

// Longitude is counted eastward from the corner, so a chart may span the 180th meridian.
pub fn Chart.point_of(self, position: Position) -> Point {
  Point {
    east: (position.longitude.units - @corner.longitude.units).floor_mod(full_circle.units),
    north: position.latitude.units - @corner.latitude.units,
  }
}

fn Chart.cell_of(self, point: Point) -> Cell {
  Cell {
    column: point.east.floor_div(@cell_width.units),
    row: point.north.floor_div(@cell_height.units),
  }
}

fn Chart.terrain_in(self, cell: Cell) -> Terrain? { (try @terrain.get(cell.row)).get(cell.column) }

// Returns none off the chart.
pub fn Chart.terrain_at(self, point: Point) -> Terrain? { @terrain_in(@cell_of(point)) }
