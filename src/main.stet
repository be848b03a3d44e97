// crossing --listen HOST:PORT --chart FILE [--per-minute N]
//
// Answers each datagram that is a request with one datagram, and remembers nothing of it.

import addr
import cli
import cores
import io
import net
import serving
import tasks
import server/rate
import ./chart { Chart }
import ./chart_file
import ./reply
import ./request

data Options is cli.Cli {
  listen: net.Address,          // where requests arrive
  chart: cli.File,              // the land, the excluded water and the hourly currents, as JSON
  per_minute: PerMinute = 120,  // how many requests to answer from one address
}

type PerMinute = Int where 1 <= it <= 1_000_000

// A request that can't be answered in this time is told that the server is busy.
const answer_time_limit = 10s

claim never uses Udp.reply except [handle_datagram]

data Datagram { sender: net.Peer, bytes: List<u8> }

fn next_datagram(socket: net.Socket) -> tasks.Next<Datagram> {
  var bytes = List<u8>()
  match Udp.receive(socket, edit bytes, request.max_size) {
    :ok(_, sender) => :ok(Datagram { sender, bytes })
    :refused | :timed_out => :not_yet
    :closed | :canceled | :malformed => :done
  }
}

// One IPv6 customer has a whole /64 network, so that counts as one address.
fn rate_key(address: addr.Addr) -> Text {
  match address.unmapped() {
    :v4(bits) => "{addr.Addr.v4(bits)}"
    :v6(network, _) => "{addr.Addr.v6(network, 0)}"
  }
}

fn handle_datagram(socket: net.Socket, chart: Chart, quota: rate.Rate, datagram: Datagram) {
  claim Udp.reply.calls.size <= 1
  claim before Udp.reply(_, peer, _) { peer == datagram.sender and rate.spend returned true }

  // An answer is worked out from just the chart, this datagram and the time.
  claim before reply.answer(used, asked, time) {
    identical(used, chart) and request.open(datagram.bytes) == asked and Clock.now returned time
  }

  claim before Udp.reply(_, _, bytes) {
    (any reply.answer(_, _, _) returned text { bytes == text.bytes })
      or any reply.busy(_) returned text { bytes == text.bytes }
  }

  envelope = request.open(datagram.bytes) else return
  sender = datagram.sender.endpoint() else return

  // A sender's address can be forged, so even a refusal could be used to flood someone else.
  if not rate.spend(quota, rate_key(sender.address), 1) { return }

  now = Clock.now()
  answer = tasks.limit_waits(answer_time_limit, () => {
    cores.compute(() => reply.answer(chart, envelope, now))
  })

  text = answer else reply.busy(envelope.id)

  // A reply that can't be sent is like one that's lost on the way, and the guide asks again.
  _ = Udp.reply(socket, datagram.sender, text)
}

// Returns true if it was canceled, and false if the socket failed.
fn serve(socket: net.Socket, chart: Chart, per_minute: PerMinute) -> Bool {
  // A whole minute's quota at once could keep every core busy for longer than the time limit.
  quota = rate.Rate { name: "requests", n: per_minute, per: 1m, burst: per_minute.ceil_div(6) }
  tasks.workers<Datagram>(
    limits: tasks.request_limits,
    () => next_datagram(socket),
    datagram => handle_datagram(socket, chart, quota, datagram),
  )
  tasks.is_canceled()
}

fn main() -> u8 {
  options = cli.read<Options>("crossing") catch e { return cli.report(e) }
  chart = chart_file.decode(io.read(options.chart.path())) catch e {
    return io.report(2, "crossing: can't use {options.chart}: {e}")
  }

  _serving = serving.begin()
  socket = net.listen_udp(options.listen.host, options.listen.port) catch e {
    return io.report(1, "crossing: {e}")
  }

  Console.line("listening on {options.listen}")
  was_told_to_stop = tasks.cancel_when(
    () => serve(socket, chart, options.per_minute),
    () => { _ = Signal.wait_for_term() },
  )
  if was_told_to_stop { 0 } else { io.report(1, "crossing: the socket failed") }
}
