// Charts and requests for the tests. They lie just north of 0,0, where a cell of 0.01 degrees is
// 1,113 m wide and 1,106 m high.
import time
import ./chart { CellSize, Chart, Flow, Terrain }
import ./geo { Position }
import ./request { Request }

pub fn nine_o_clock() -> Moment {
  time.parse("2027-06-05T09:00:00Z") else panic("that's a time")
}

// The rows go from north to south, as in a file, and ? is water that has no current data. The rest
// of the water has the same current, which `flows` gives for each hour from nine o'clock.
pub fn chart_of(rows: [Str], flows: [Flow?], cell_size: CellSize = 0.01) -> Chart {
  from_south = rows.reversed()
  Chart {
    corner: Position { latitude: 0, longitude: 0 },
    cell_width: cell_size,
    cell_height: cell_size,
    variation: 0.0,
    terrain: from_south.map(row => row.bytes.map(symbol => terrain_of(symbol))),
    first_hour: nine_o_clock(),
    hours: flows.map(flow => {
      from_south.map(row => row.bytes.map(symbol => if symbol == '?' { none } else { flow }))
    }),
  }
}

table terrain_of(symbol: u8) -> Terrain {
  '#'  => :land
  'x'  => :excluded
  else => :water
}

// Three cells from south to north, and seven from west to east.
pub fn open_water(flows: [Flow?]) -> Chart { chart_of([".......", ".......", "......."], flows) }

pub fn steady(east: chart.FlowPart, north: chart.FlowPart, hours: Size = 5) -> List<Flow?> {
  List.filled<Flow?>(hours, (east, north))
}

pub fn request_of(line: Str) -> Request {
  request.parse(line.words().map(word => Text(word)), now: nine_o_clock()) catch mistake {
    panic("a sample has a mistake in its {mistake.name}")
  }
}

// Due east along the middle row of `open_water`: 5,566 m, which takes 60.1 minutes in still water.
pub const eastward = "0.015,0.005 0.015,0.055 3"

// Nine rows of cells that are 111 m each way, with a cape in the middle of the five southern ones.
// `flows` begins at eight o'clock.
pub fn cape(flows: [Flow?] = steady(0, 0, hours: 15)) -> Chart {
  water = ".".repeat(35)
  shore = ".".repeat(15) + "#####" + ".".repeat(15)
  rows = List.filled_by(9, row => if row < 4 { water[..] } else { shore[..] })
  Chart { ..chart_of(rows, flows, cell_size: 0.001), first_hour: nine_o_clock() - 1h }
}
