// crossing --listen HOST:PORT --chart FILE
//
// Answers each datagram that is a request with one datagram, and remembers nothing of it.

import cli
import io
import net
import serving
import tasks
import ./chart { Chart }
import ./chart_file
import ./reply
import ./request

data Options is cli.Cli {
  listen: net.Address,  // where requests arrive
  chart: cli.File,      // the land, the excluded water and the hourly currents, as JSON
}

data Datagram { sender: net.Peer, bytes: List<u8> }

fn next_datagram(socket: net.Socket) -> tasks.Next<Datagram> {
  var bytes = List<u8>()
  match Udp.receive(socket, edit bytes, request.max_size) {
    :ok(_, sender) => :ok(Datagram { sender, bytes })
    :refused | :timed_out => :not_yet
    :closed | :canceled | :malformed => :done
  }
}

fn handle_datagram(socket: net.Socket, chart: Chart, datagram: Datagram) {
  envelope = request.open(datagram.bytes) else return
  text = reply.answer(chart, envelope, Clock.now())

  // A reply that can't be sent is like one that's lost on the way, and the guide asks again.
  _ = Udp.reply(socket, datagram.sender, text)
}

// Returns true if it was canceled, and false if the socket failed.
fn serve(socket: net.Socket, chart: Chart) -> Bool {
  tasks.workers<Datagram>(
    limits: tasks.request_limits,
    () => next_datagram(socket),
    datagram => handle_datagram(socket, chart, datagram),
  )
  tasks.is_canceled()
}

fn main() -> u8 {
  options = cli.read<Options>("crossing") catch e { return cli.report(e) }
  chart = chart_file.decode(io.read(options.chart.path())) catch e {
    return io.report(2, "crossing: can't use {options.chart}: {e}")
  }

  _serving = serving.begin()
  socket = net.listen_udp(options.listen.host, options.listen.port) catch e {
    return io.report(1, "crossing: {e}")
  }

  Console.line("listening on {options.listen}")
  was_told_to_stop =
    tasks.cancel_when(() => serve(socket, chart), () => { _ = Signal.wait_for_term() })
  if was_told_to_stop { 0 } else { io.report(1, "crossing: the socket failed") }
}
