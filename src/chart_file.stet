// Reads the operator's chart from JSON. Anything doubtful is refused, and not guessed at.
import json { Json }
import ./chart { CellSize, Chart, Flow, Grid, Terrain, Variation }
import ./geo { Latitude, Longitude, Position }

// Nearer the poles a compass is of little use, and a degree of longitude shrinks to nothing.
const max_latitude = 85

// About eleven years. A longer span is a mistyped date, and each hour in a gap takes memory.
const max_hours = 100_000

// In a file, rows go from north to south, as on a map.
data File is Json {
  south: Latitude,
  west: Longitude,
  cell_width: CellSize,
  cell_height: CellSize,
  variation: Variation,
  terrain: List<Text>,
  hours: List<Hour>,
}

data Hour is Json { time: Moment, currents: List<List<Flow?>> }

pub type Flaw =
  | empty
  | terrain_shape
  | terrain_symbol
  | too_large
  | currents_shape(Moment)
  | not_on_the_hour(Moment)
  | out_of_order(Moment)
  | too_late(Moment)

pub Flaw is Shown {
  fn text(self) -> LogLine {
    match self {
      :empty => "a chart needs at least one cell and one hour"
      :terrain_shape => "the terrain's rows aren't all the same length"
      :terrain_symbol => "the terrain may only have . for water, # for land and x for excluded"
      :too_large =>
        "the chart goes past latitude {max_latitude}, or more than halfway round the world"
      :currents_shape(time) => "the currents for {time} don't have the terrain's rows and columns"
      :not_on_the_hour(time) => "{time} isn't on the hour"
      :out_of_order(time) => "{time} isn't later than the hour before it"
      :too_late(time) => "{time} is {max_hours} hours or more after the first hour"
    }
  }
}

table terrain_of(symbol: u8) -> Terrain? {
  '.'  => :water
  '#'  => :land
  'x'  => :excluded
  else => none
}

pub fn decode(text: [u8]) -> Chart {
  file = json.decode_strict<File>(text)
  rows = file.terrain.size
  columns = file.terrain.first()?.size else 0
  if columns == 0 or file.hours.is_empty() { fail Flaw.empty }

  north = file.south + file.cell_height * rows
  if file.south < -max_latitude or north > max_latitude or file.cell_width * columns > 180 {
    fail Flaw.too_large
  }

  Chart {
    corner: Position { latitude: file.south, longitude: file.west },
    cell_width: file.cell_width,
    cell_height: file.cell_height,
    variation: file.variation,
    terrain: file.terrain.reversed().map(row => read_terrain_row(row, columns)),
    first_hour: file.hours[0].time,
    hours: read_hours(take file.hours, rows, columns),
  }
}

fn read_terrain_row(row: Str, columns: Int) -> List<Terrain> fails Flaw {
  cells = row.bytes.map(symbol => terrain_of(symbol) else fail Flaw.terrain_symbol)
  if cells.size != columns { fail :terrain_shape }
  cells
}

// Puts each hour at its distance from the first, so that a gap can't shift the tide.
fn read_hours(take hours: List<Hour>, rows: Int, columns: Int) -> List<Grid<Flow?>> fails Flaw {
  first = hours[0].time
  var grids = List<Grid<Flow?>>()
  for hour in take hours {
    time = hour.time
    var currents = take hour.currents
    index = (time - first) / 1h
    if time.round_down(1h) != time { fail :not_on_the_hour(time) }
    if index < grids.size { fail :out_of_order(time) }
    if index >= max_hours { fail :too_late(time) }
    if currents.size != rows or currents.any(row => row.size != columns) {
      fail :currents_shape(time)
    }

    currents.reverse()
    grids.grow_to(index, [])
    grids.push(currents)
  }

  grids
}
