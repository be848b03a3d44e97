// Tries the built server on real sockets, with a large chart and the slowest kind of request.
import exec
import io
import net
import settings
import tasks

const side = 200  // in cells
const hour_count = 24

// Nothing stops a group that's this slow, so every heading of every departure runs for twelve
// hours.
const slowest = "48.5,-122.5 48.9,-122.5 0.1 leave=2027-06-05T00:00:00Z"
const ordinary = "48.5,-122.5 48.55,-122.5 3 leave=2027-06-05T00:00:00Z"

fn json_list(item: Str, count: Size) -> Text { "[{List.filled(count, Text(item)).join(",")}]" }

fn large_chart() -> Text {
  currents = json_list(json_list("[20,0]", side), side)
  hours = List.filled_by(hour_count, hour => {
    `{"time":"2027-06-05T` + hour.zero_pad(2) + `:00:00Z","currents":` + currents + "}"
  })

  `{"south":48,"west":-123,"cell_width":0.005,"cell_height":0.005,"variation":15,"terrain":`
    + json_list("\"{".".repeat(side)}\"", side)
    + `,"hours":[`
    + hours.join(",")
    + "]}"
}

fn ask(port: net.Port, request: Str) -> Text {
  :ok(socket) = Udp.connect("127.0.0.1", port) else panic("there's no socket")
  if Udp.write(socket, request) is not :sent { panic("the request wasn't sent") }
  var reply = List<u8>()
  if tasks.limit_waits(30s, () => Udp.receive(socket, edit reply, 508)) is not :ok(_, _) {
    panic("no reply to {request}")
  }

  reply.utf8_lossy()
}

fn expect_start(reply: Str, start: Str) {
  if not reply.starts_with(start) { panic("expected {start}, and got {reply}") }
}

fn main() {
  program = Env.get("PROGRAM") else panic("PROGRAM isn't set")
  port = settings.port("PORT") else panic("PORT isn't set")
  io.save("chart.json", large_chart())
  command = exec.any_program(program, [
    "--listen",
    "127.0.0.1:{port}",
    "--chart",
    "chart.json",
    "--per-minute",
    "600",
  ])
  :started(server) = exec.start(command, exec.Start { output: :pipe, error: :inherit })
    else panic("the server didn't start")
  if Exec.stream(server, :output)?.next() is none { panic("the server didn't start") }

  // It's due north, less 7 degrees for the current and 15 for the variation.
  expect_start(ask(port, "CROSS 1 {ordinary}"), "HEADING 1 338M minutes=61")
  expect_start(ask(port, "CROSS 2 {slowest}"), "NONE 2 ")

  // On a slow machine some of a crowd may be told that it's busy, but nobody gets another's answer.
  replies = tasks.map_index(20, id => ask(port, "CROSS {id} {ordinary}"))
  for id, reply in replies {
    if reply != "BUSY {id}\n" { expect_start(reply, "HEADING {id} 338M minutes=61") }
  }

  if replies.all(reply => reply.starts_with("BUSY")) { panic("none of the crowd got a heading") }
  if exec.stop(server, :term, 10s) is not :exited(0) { panic("the server didn't stop cleanly") }
}
