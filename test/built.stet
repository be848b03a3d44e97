// What the scripts share: running the built server, and asking it things over real sockets.
import exec
import io
import net
import settings
import tasks

pub fn json_list(item: Str, count: Size) -> Text { "[{List.filled(count, Text(item)).join(",")}]" }

// The same currents for each hour from midnight on 2027-06-05.
pub fn steady_hours(currents: Str, count: Size) -> Text {
  hours = List.filled_by(count, hour => {
    `{"time":"2027-06-05T` + hour.zero_pad(2) + `:00:00Z","currents":` + currents + "}"
  })

  "[{hours.join(",")}]"
}

pub fn with_server(chart: Str, script: fn(net.Port)) {
  program = Env.get("PROGRAM") else panic("PROGRAM isn't set")
  port = settings.port("PORT") else panic("PORT isn't set")
  io.save("chart.json", chart)
  command = exec.any_program(program, [
    "--listen",
    "127.0.0.1:{port}",
    "--chart",
    "chart.json",
    "--per-minute",
    "600",
  ])
  :started(server) = exec.start(command, exec.Start { output: :pipe, error: :inherit })
    else panic("the server didn't start")
  if Exec.stream(server, :output)?.next() is none { panic("the server didn't start") }
  script(port)
  if exec.stop(server, :term, 10s) is not :exited(0) { panic("the server didn't stop cleanly") }
}

pub fn ask(port: net.Port, request: Str) -> Text {
  :ok(socket) = Udp.connect("127.0.0.1", port) else panic("there's no socket")
  if Udp.write(socket, request) is not :sent { panic("the request wasn't sent") }
  var reply = List<u8>()
  if tasks.limit_waits(30s, () => Udp.receive(socket, edit reply, 508)) is not :ok(_, _) {
    panic("no reply to {request}")
  }

  reply.utf8_lossy()
}

pub fn expect_start(reply: Str, start: Str) {
  if not reply.starts_with(start) { panic("expected {start}, and got {reply}") }
}
