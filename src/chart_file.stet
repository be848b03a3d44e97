// Reads the operator's chart from JSON. Anything doubtful is refused, and not guessed at.
import json { Json }
import ./chart { CellSize, Chart, Flow, Grid, Terrain, Variation, WholeHour, max_flow }
import ./geo { Latitude, Longitude, Position }

// Nearer the poles a compass is of little use, and a degree of longitude shrinks to nothing.
const max_latitude = 85

// About eleven years. A longer span is a mistyped date, and each hour in a gap takes memory.
const max_hours = 100_000

// In a file, rows go from north to south, as on a map.
data File is Json {
  south: Latitude,
  west: Longitude,
  cell_width: CellSize,
  cell_height: CellSize,
  variation: Variation,
  terrain: List<Text>,
  hours: List<Hour>,
}

data Hour is Json { time: Moment, currents: List<List<Flow?>> }

pub type Flaw =
  | empty
  | terrain_shape
  | terrain_symbol
  | too_large
  | currents_shape(Moment)
  | not_on_the_hour(Moment)
  | out_of_order(Moment)
  | too_late(Moment)

pub Flaw is Shown {
  fn text(self) -> LogLine {
    match self {
      :empty => "a chart needs at least one cell and one hour"
      :terrain_shape => "the terrain's rows aren't all the same length"
      :terrain_symbol => "the terrain may only have . for water, # for land and x for excluded"
      :too_large =>
        "the chart goes past latitude {max_latitude}, or more than halfway round the world"
      :currents_shape(time) => "the currents for {time} don't have the terrain's rows and columns"
      :not_on_the_hour(time) => "{time} isn't on the hour"
      :out_of_order(time) => "{time} isn't later than the hour before it"
      :too_late(time) => "{time} is {max_hours} hours or more after the first hour"
    }
  }
}

table terrain_of(symbol: u8) -> Terrain? {
  '.'  => :water
  '#'  => :land
  'x'  => :excluded
  else => none
}

pub fn decode(text: [u8]) -> Chart {
  to_chart(json.decode_strict<File>(text) catch error { fail with_real_limit(error) })
}

// A current is the only i16 in a file, and json names that type's limits for one that doesn't fit
// in it. An Int would be no cure, since a number can be too big for that too.
fn with_real_limit(take error: json.Error) -> json.Error {
  if error.reason.unquoted() != "must be -32768 to 32767" { return error }
  json.Error { ..error, reason: "must be {-max_flow} to {max_flow}" }
}

spec fn is_row_of(cells: [Terrain], symbols: [u8]) -> Bool {
  cells.size == symbols.size and every column, cell in cells {
    symbols[column] == match cell {
      :water => '.'
      :land => '#'
      :excluded => 'x'
    }
  }
}

spec fn is_at(hour: Hour, first: Moment, index: Int) -> Bool {
  hour.time.micros() == first.micros() + index * 3_600_000_000
}

// Each of the file's hours is in its place, and no other place has any currents.
spec fn are_hours_of(grids: [Grid<Flow?>], first: Moment, hours: [Hour]) -> Bool {
  (every hour in hours {
    any index, grid in grids {
      is_at(hour, first, index) and grid == hour.currents.reversed()
    }
  })
    and every index, grid in grids {
      grid.is_empty() or any hour in hours { is_at(hour, first, index) }
    }
}

fn to_chart(take file: File) -> Chart fails Flaw {
  spec given = old file
  claim if succeeds {
    result.corner == Position { latitude: given.south, longitude: given.west }
      and (result.cell_width, result.cell_height) == (given.cell_width, given.cell_height)
      and identical(result.variation, given.variation)
  }

  claim if succeeds {
    result.terrain.size == given.terrain.size and every row, cells in result.terrain {
      is_row_of(cells, given.terrain[given.terrain.size - 1 - row].bytes)
    }
  }

  claim if succeeds { are_hours_of(result.hours, result.first_hour, given.hours) }

  rows = file.terrain.size
  columns = file.terrain.first()?.size else 0
  if columns == 0 or file.hours.is_empty() { fail Flaw.empty }

  north = file.south + file.cell_height * rows
  if file.south < -max_latitude or north > max_latitude or file.cell_width * columns > 180 {
    fail Flaw.too_large
  }

  first_time = file.hours[0].time
  Chart {
    corner: Position { latitude: file.south, longitude: file.west },
    cell_width: file.cell_width,
    cell_height: file.cell_height,
    variation: file.variation,
    terrain: file.terrain.reversed().map(row => read_terrain_row(row, columns)),
    first_hour: WholeHour.of(first_time) else fail :not_on_the_hour(first_time),
    hours: read_hours(take file.hours, rows, columns),
  }
}

fn read_terrain_row(row: Str, columns: Int) -> List<Terrain> fails Flaw {
  claim if succeeds { is_row_of(result, row.bytes) }

  cells = row.bytes.map(symbol => terrain_of(symbol) else fail Flaw.terrain_symbol)
  if cells.size != columns { fail :terrain_shape }
  cells
}

// Puts each hour at its distance from the first, so that a gap can't shift the tide.
fn read_hours(take hours: List<Hour>, rows: Int, columns: Int) -> List<Grid<Flow?>> fails Flaw {
  claim if succeeds { are_hours_of(result, (old hours)[0].time, old hours) }

  first = hours[0].time
  var grids = List<Grid<Flow?>>()
  for at, hour in take hours {
    // The hours so far are in their places, which are whole hours from the first.
    invariant are_hours_of(grids, first, (old hours)[..at])
    invariant at == 0 or first.micros() % 3_600_000_000 == 0

    time = hour.time
    var currents = take hour.currents
    index = (time - first) / 1h
    if WholeHour.of(time) is none { fail :not_on_the_hour(time) }
    if index < grids.size { fail :out_of_order(time) }
    if index >= max_hours { fail :too_late(time) }
    if currents.size != rows or currents.any(row => row.size != columns) {
      fail :currents_shape(time)
    }

    currents.reverse()
    grids.grow_to(index, [])
    grids.push(currents)
  }

  grids
}
