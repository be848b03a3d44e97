// The longest last stretches that there can be. Near the pole these cells are a meter wide, so 2 km
// is about two thousand of them.
import net
import ./built { ask, expect_start, json_list }

const columns = 2200
const rows = 40

// Only the western cells have currents, so every track ends there. A spit lies just short of the
// eastern edge.
fn shallows() -> Text {
  currents = List.filled_by(columns, column => if column < 300 { "[0,0]" } else { "null" })
  `{"south":84.99,"west":0,"cell_width":0.0001,"cell_height":0.0001,"variation":0,"terrain":`
    + json_list("\"{".".repeat(columns - 2)}#.\"", rows)
    + `,"hours":`
    + built.steady_hours(json_list("[{currents.join(",")}]", rows), 5)
    + "}"
}

fn request_to(longitude: Str) -> Text {
  "CROSS 1 84.992,0.0137 84.992,{longitude} 3 within=2000 leave=2027-06-05T00:00:00Z"
}

fn main() { built.with_server(shallows(), try_requests) }

fn try_requests(port: net.Port) {
  before_the_spit = ask(port, request_to("0.2197"))
  expect_start(before_the_spit, "HEADING 1 ")
  if not before_the_spit.contains(" no-data\nLATER +15 ") {
    panic("no warning in {before_the_spit}")
  }

  // The landing is 1,852.05 m from where the currents end.
  expect_start(ask(port, request_to("0.21995")), "NONE 1 nearest=1853m blocked=land,no-data ")
}
