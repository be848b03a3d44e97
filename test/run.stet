// Tries the built server on real sockets, with a large chart and the slowest kind of request.
import net
import tasks
import ./built { ask, expect_start, json_list }

const side = 200  // in cells
const hour_count = 24

// Nothing stops a group that's this slow, so every heading of every departure runs for twelve
// hours.
const slowest = "48.5,-122.5 48.9,-122.5 0.1 leave=2027-06-05T00:00:00Z"

// The same goes for nearly every heading on each of these four short legs.
const slowest_route = "48.5,-122.5 48.504,-122.5 0.5 within=25 leave=2027-06-05T00:00:00Z"
  + " via=48.501,-122.5 via=48.502,-122.5 via=48.503,-122.5"

const ordinary = "48.5,-122.5 48.55,-122.5 3 leave=2027-06-05T00:00:00Z"

fn large_chart() -> Text {
  currents = json_list(json_list("[20,0]", side), side)
  `{"south":48,"west":-123,"cell_width":0.005,"cell_height":0.005,"variation":15,"terrain":`
    + json_list("\"{".".repeat(side)}\"", side)
    + `,"hours":`
    + built.steady_hours(currents, hour_count)
    + "}"
}

fn main() { built.with_server(large_chart(), try_requests) }

fn try_requests(port: net.Port) {
  // It's due north, less 7 degrees for the current and 15 for the variation.
  expect_start(ask(port, "CROSS 1 {ordinary}"), "HEADING 1 338M minutes=61")
  expect_start(ask(port, "CROSS 2 {slowest}"), "NONE 2 ")
  expect_start(ask(port, "CROSS 3 {slowest_route}"), "LEGS 3 ")

  // Each of the longest rests drifts 720 m, and getting back takes over three hours.
  expect_start(ask(port, "CROSS 4 {slowest_route} rest=60"), "NONE 4 leg=4 ")

  // On a slow machine some of a crowd may be told that it's busy, but nobody gets another's answer.
  replies = tasks.map_index(20, id => ask(port, "CROSS {id} {ordinary}"))
  for id, reply in replies {
    if reply != "BUSY {id}\n" { expect_start(reply, "HEADING {id} 338M minutes=61") }
  }

  if replies.all(reply => reply.starts_with("BUSY")) { panic("none of the crowd got a heading") }
}
