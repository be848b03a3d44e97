// Charts and requests for the tests. They lie just north of 0,0, where a cell of 0.01 degrees is
// 1,113 m wide and 1,106 m high.
import time
import ./chart { CellSize, Chart, Flow, Point, Terrain }
import ./geo { Position }
import ./request { Request }
import ./track { Crossing, Track }

pub fn nine_o_clock() -> Moment {
  time.parse("2027-06-05T09:00:00Z") else panic("that's a time")
}

// The rows go from north to south, as in a file, and ? is water that has no current data. The rest
// of the water has the same current, which `flows` gives for each hour from nine o'clock.
pub fn chart_of(rows: [Str], flows: [Flow?], cell_size: CellSize = 0.01) -> Chart {
  from_south = rows.reversed()
  Chart {
    corner: Position { latitude: 0, longitude: 0 },
    cell_width: cell_size,
    cell_height: cell_size,
    variation: 0.0,
    terrain: from_south.map(row => row.bytes.map(symbol => terrain_of(symbol))),
    first_hour: nine_o_clock(),
    hours: flows.map(flow => {
      from_south.map(row => row.bytes.map(symbol => if symbol == '?' { none } else { flow }))
    }),
  }
}

table terrain_of(symbol: u8) -> Terrain {
  '#'  => :land
  'x'  => :excluded
  else => :water
}

// Three cells from south to north, and seven from west to east.
pub fn open_water(flows: [Flow?]) -> Chart { chart_of([".......", ".......", "......."], flows) }

pub fn steady(east: chart.FlowPart, north: chart.FlowPart, hours: Size = 5) -> List<Flow?> {
  List.filled<Flow?>(hours, (east, north))
}

pub fn request_of(line: Str) -> Request {
  request.parse(line.words().map(word => Text(word)), now: nine_o_clock()) catch mistake {
    panic("a sample has a mistake in its {mistake.name}")
  }
}

// Due east along the middle row of `open_water`: 5,566 m, which takes 60.1 minutes in still water.
pub const eastward = "0.015,0.005 0.015,0.055 3"

// It stays at the chart's corner, so it's only for tests of its duration and its miss.
pub fn dummy_crossing(steps: Size, miss_millimeters: Int = 0) -> Crossing {
  Crossing {
    heading: 90,
    track: Track { points: List.filled(steps + 1, Point { east: 0, north: 0 }) },
    miss_millimeters,
    has_partial_step: false,
    meets_gap_at_end: false,
  }
}

// Cells that are 111 m each way, with `flows` for each hour from eight o'clock.
pub fn from_eight(rows: [Str], flows: [Flow?] = all_day(0, 0)) -> Chart {
  Chart { ..chart_of(rows, flows, cell_size: 0.001), first_hour: nine_o_clock() - 1h }
}

// From 08:00 to 22:00 on such a chart.
pub fn all_day(east: chart.FlowPart, north: chart.FlowPart) -> List<Flow?> {
  steady(east, north, hours: 15)
}

pub const open_row = "..................................."

// Nine rows of open water, except that those in `changed` are `row`. They count from the north.
pub fn nine_rows(row: Str, changed: Span) -> List<Str> {
  List.filled_by(9, at => if changed.0 <= at <= changed.1 { row } else { open_row[..] })
}

// There's a cape in the middle of the five southern rows.
pub fn cape(flows: [Flow?] = all_day(0, 0)) -> Chart {
  shore = ".".repeat(15) + "#####" + ".".repeat(15)
  from_eight(nine_rows(shore, changed: (4, 8)), flows)
}

// The first and the last.
pub type Span = (Int, Int)

// Changes the current in some of a chart's cells and hours, which are all of them unless they're
// given. Rows count from the north, and hours are those of the day.
pub fn set_flow(
  edit sample: Chart,
  flow: Flow?,
  rows: Span? = none,
  columns: Span? = none,
  hours: Span? = none,
) {
  (height, width) = (sample.terrain.size, sample.terrain[0].size)
  first_hour = 9 + (sample.first_hour - nine_o_clock()) / 1h
  (north, south) = rows else (0, height - 1)
  (west, east) = columns else (0, width - 1)
  (earliest, latest) = hours else (first_hour, first_hour + sample.hours.size - 1)
  for hour in earliest..=latest {
    for row in north..=south {
      for column in west..=east {
        sample.hours[hour - first_hour][height - 1 - row][column] = flow
      }
    }
  }
}
