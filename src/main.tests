// These tests run the real main on a simulated network and clock.
import server/scenarios { checkpoint, send_sigterm, udp_connect_to, write_bytes }

with scenarios

fn with_server(scenario: fn()) {
  scenarios.run(main, settings: ["--listen", "127.0.0.1:8090"], scenario)
}

// Sends one datagram and returns the reply, which is empty if none comes.
fn ask(guide: Str, text: Str) -> Text {
  udp_connect_to(guide, 8090)
  write_bytes(guide, text, 5s).bytes().utf8_lossy()
}

test "a reply repeats the request's id" {
  with_server(() => {
    expect ask("ann", "CROSS a1 0,0 0,0.1 3") == "NONE a1 blocked=no-data\n"
    expect ask("ann", "CROSS a2 0,0 0,0.1 30") == "ERROR a2 knots: want 0.1 to 10\n"
  })
}

test "a datagram that isn't a request gets no reply" {
  with_server(() => {
    expect ask("ann", "ERROR a2 knots: want 0.1 to 10\n") == ""
    expect ask("ann", "CROSS a1".pad_end(request.max_size + 1)) == ""
    expect ask("ann", "CROSS a1".pad_end(request.max_size)).starts_with("ERROR a1 syntax")
  })
}

test "the server stops cleanly when it's told to" {
  with_server(() => {
    since = checkpoint()
    send_sigterm()
    expect since.exit_codes() == [0]
  })
}
