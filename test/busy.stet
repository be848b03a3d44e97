// A request that takes too long is told BUSY after ten seconds, and holds up nobody else. Work
// takes no time in a simulation, so only the built server shows this.
import net
import tasks
import ./built { ask, expect_start, json_list }

const columns = 600
const rows = 60

// Near the pole these cells are a meter wide, and the fastest currents there are all run toward the
// middle. So every track leaps to and fro over thousands of cells, for all of twelve hours.
fn whirlpool() -> Text {
  currents = List.filled_by(rows, row => {
    north = if row < rows / 2 { -900 } else { 900 }
    cells = List.filled_by(columns, column => {
      "[{if column < columns / 2 { 900 } else { -900 }},{north}]"
    })

    "[{cells.join(",")}]"
  })

  `{"south":84.9,"west":0,"cell_width":0.0001,"cell_height":0.0001,"variation":0,"terrain":`
    + json_list("\"{".".repeat(columns)}\"", rows)
    + `,"hours":`
    + built.steady_hours("[{currents.join(",")}]", 16)
    + "}"
}

const crossing = "84.903,0.03 84.9,0 0.1 within=25"

fn main() { built.with_server(whirlpool(), try_requests) }

fn try_requests(port: net.Port) {
  began = Clock.monotonic()
  _ = tasks.all(
    () => {
      expect_start(ask(port, "CROSS slow {crossing} leave=2027-06-05T00:00:00Z"), "BUSY slow\n")
      if Clock.monotonic() - began < 10s { panic("the server gave up too soon") }
    },
    () => {
      _ = tasks.sleep(1s)
      ask_quick_one(port)
      if Clock.monotonic() - began >= 10s { panic("the slow request held up a quick one") }
    },
  )

  ask_quick_one(port)
}

// The chart has no currents for this day, so no track takes a step.
fn ask_quick_one(port: net.Port) {
  expect_start(ask(port, "CROSS quick {crossing} leave=2027-06-06T00:00:00Z"), "NONE quick ")
}
