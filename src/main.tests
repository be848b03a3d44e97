// These tests run the real main on a simulated network and clock.
import json
import time
import server/scenarios { checkpoint, send_sigterm, udp_connect_to, wait, write_bytes }

with scenarios

const options: [Str] = ["--listen", "127.0.0.1:8090", "--chart", "chart.json"]

// Still water on the equator, with land to the east and excluded water to the north.
const pond = `
  {
    "south": 0, "west": 0, "cell_width": 0.01, "cell_height": 0.01, "variation": 0,
    "terrain": ["x#", ".#"],
    "hours": [
      {"time": "2027-06-05T09:00:00Z", "currents": [[null, null], [[0, 0], null]]},
      {"time": "2027-06-05T10:00:00Z", "currents": [[null, null], [[0, 0], null]]}
    ]
  }
  `

const across = "0.005,0 0.005,0.01 3 leave=2027-06-05T09:00:00Z"

fn with_server(more_options: [Str] = [], scenario: fn()) {
  scenarios.run(main, settings: options + more_options, files: [("chart.json", pond)], scenario)
}

// Sends one datagram and returns the reply, which is empty if none comes.
fn ask(guide: Str, text: Str) -> Text {
  udp_connect_to(guide, 8090)
  write_bytes(guide, text, 5s).bytes().utf8_lossy()
}

const strait: [u8] = embed "../examples/strait.json"

test "the example in README.md" {
  scenarios.run(main, settings: options, files: [("chart.json", strait)], () => {
    text = ask("ann", "CROSS 7 48.545,-123.168 48.545,-123.049 3 leave=2027-06-05T08:00:00Z\n")
    expect text.starts_with("HEADING 7 114M minutes=110 miss=117m within=200m")
    expect text.contains("\nEND +110 48.54565,-123.05024\n")
    expect text.ends_with("\nLATER +120 082M minutes=93\nWAITING helps +120\n")
  })
}

test "a reply repeats the request's id" {
  with_server(() => {
    expect ask("ann", "CROSS a1 {across}").starts_with("HEADING a1 090M")
    expect ask("ann", "CROSS a2 0,0 0,0.1 30") == "ERROR a2 knots: want 0.1 to 10\n"
  })
}

test "a guide who gives no time leaves now, and these charts say nothing about now" {
  with_server(() => {
    minute = time.Timestamp.of(Moment.from_ms(checkpoint().at).round_up(1m))
    expect ask("ann", "CROSS 1 0.005,0 0.005,0.01 3")
      .starts_with("NONE 1 nearest=1114m blocked=no-data within=200m leave={minute}\n")
  })
}

test "a crossing has to start on open water, and end on the chart" {
  with_server(() => {
    expect ask("ann", "CROSS 1 0,-0.001 0,0.01 3") == "ERROR 1 start: off the chart\n"
    expect ask("ann", "CROSS 2 0,0.01 0,0 3").starts_with("ERROR 2 start: on land")
    expect ask("ann", "CROSS 3 0.01,0 0,0 3") == "ERROR 3 start: in excluded water\n"
    expect ask("ann", "CROSS 4 0,0 0,0.02 3") == "ERROR 4 landing: off the chart\n"
    expect ask("ann", "CROSS 5 0,0 0.01,0 3") == "ERROR 5 landing: in excluded water\n"
  })
}

// The server exits with 2, and its message ends with `reason`.
fn expect_refusal(chart: Str, reason: Str) {
  scenarios.run(main, autostart: false, files: [("chart.json", chart)], () => {
    run = scenarios.run_command(options.join(" "))
    expect run.exit_code == 2 and run.stderr.ends_with("{reason}\n")
  })
}

test "the server doesn't start with a flawed chart" {
  expect_refusal(pond.replace("x#", "x"), "aren't all the same length")
}

// Nine rows of still water, from 08:00 to 22:00.
fn still_water(cell_width: Str, cell_height: Str, columns: Size) -> Text {
  currents = json.encode(List.filled(9, List.filled(columns, (0, 0))))
  hours = List.filled_by(15, at => {
    `{"time":"2027-06-05T` + (8 + at).zero_pad(2) + `:00:00Z","currents":` + currents + "}"
  })

  `{"south":0,"west":0,"variation":0,`
    + "\"cell_width\":{cell_width},\"cell_height\":{cell_height},"
    + "\"terrain\":{json.encode(List.filled(9, ".".repeat(columns)))},"
    + "\"hours\":[{hours.join(",")}]}"
}

test "the server starts with a chart that's right at a limit" {
  (width, height, columns) = each(("0.008333333", "0.001", 35), ("1", "1", 180))
  chart = still_water(width, height, columns)
  scenarios.run(main, settings: options, files: [("chart.json", chart)], () => {
    expect ask("ann", "CROSS 1").starts_with("ERROR 1 syntax")
  })
}

test "a chart's degrees have nine decimal places at most" {
  expect_refusal(
    still_water("0.0083333333", "0.001", columns: 35),
    `"cell_width": must have at most 9 digits after the point`,
  )
}

test "a chart goes halfway round the world at most" {
  expect_refusal(
    still_water("1", "1", columns: 181),
    "the chart goes past latitude 85, or more than halfway round the world",
  )
}

fn pond_with(current: Str) -> Text {
  pond.replace(`10:00:00Z", "currents": [[null`, `10:00:00Z", "currents": [[` + current)
}

test "the server doesn't start with a filler for a current, and says where it is" {
  (current, part) = each(
    ("[999, 0]", 0),
    ("[-999, -999]", 0),
    ("[0, 901]", 1),
    ("[99999, 0]", 0),
    ("[32768, 0]", 0),
    ("[9999999999999999999999, 0]", 0),
    ("[0, -99999]", 1),
  )
  expect_refusal(pond_with(current), "\"hours[1].currents[0][0][{part}]\": must be -900 to 900")
}

test "the server starts with a current that's right at the limit" {
  scenarios.run(main, settings: options, files: [("chart.json", pond_with("[900, -900]"))], () => {
    expect ask("ann", "CROSS 1 {across}").starts_with("HEADING 1 090M")
  })
}

test "a bad option exits with 2, and a port that's taken with 1" {
  with_server(() => {
    expect scenarios.run_command("{options.join(" ")} --per-minute 0").exit_code == 2
    expect scenarios.run_command(options.join(" ")).exit_code == 1
  })
}

test "a datagram that isn't a request gets no reply" {
  with_server(() => {
    expect ask("ann", "ERROR a2 knots: want 0.1 to 10\n") == ""
    expect ask("ann", "CROSS a1".pad_end(request.max_size + 1)) == ""
    expect ask("ann", "CROSS a1".pad_end(request.max_size)).starts_with("ERROR a1 syntax")
  })
}

test "guides who ask at once each get the answer that they'd get alone" {
  with_server(() => {
    requests = List.filled_by(3, i => "CROSS {i} {across.replace(" 3 ", " {i + 2} ")}")
    alone = requests.map(text => ask("ann", text))
    together = simulate(only: [], () => tasks.map_index(3, i => ask("guide-{i}", requests[i])))
    expect together == alone and alone[0] != alone[1]
  })
}

// These are refused before any planning, so many more orders of the tasks can be tried.
test "guides whose requests are refused at once each get their own refusal" {
  with_server(() => {
    places = ["0,-1 0,0", "0,0 0,1", "0,0 0.01,0"]
    replies = simulate(only: [], () => {
      tasks.map_index(3, i => ask("guide-{i}", "CROSS {i} {places[i]} 3"))
    })

    expect replies == [
      "ERROR 0 start: off the chart\n",
      "ERROR 1 landing: off the chart\n",
      "ERROR 2 landing: in excluded water\n",
    ]
  })
}

test "an address that's over its quota hears nothing, on any port, until the quota refills" {
  with_server(["--per-minute", "6"], () => {
    expect ask("ann", "CROSS 1 {across}").starts_with("HEADING 1")
    expect ask("ann", "CROSS 1 {across}") == "" and ask("ann's other port", "CROSS 1") == ""
    wait(1s)  // Each silence took five seconds.
    expect ask("ann", "CROSS 1 {across}").starts_with("HEADING 1")
  })
}

fn key_of(address: Str) -> Text {
  rate_key(addr.parse(address) else panic("that's an address"))
}

test "each IPv4 address and each IPv6 network has its own quota" {
  expect key_of("192.0.2.1") != key_of("192.0.2.2")
  expect key_of("::ffff:192.0.2.1") == key_of("192.0.2.1")
  expect key_of("2001:db8::1") == key_of("2001:db8::2")
  expect key_of("2001:db8::1") != key_of("2001:db8:0:1::1")
}

test "the server stops cleanly when it's told to" {
  with_server(() => {
    since = checkpoint()
    send_sigterm()
    expect since.exit_codes() == [0]
  })
}

test "a socket that fails while in use ends the serving, and isn't taken for a stop" {
  socket = net.listen_udp("127.0.0.1", 8090)
  Udp.receive.answer_next(each(:closed, :malformed))
  was_told_to_stop = serve(socket, chart_file.decode(pond), per_minute: 120)
  expect not was_told_to_stop
}
