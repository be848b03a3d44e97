// What the tests of replies share.
import ../chart { Chart }
import ../reply
import ../request
import ../samples { from_eight, nine_o_clock, steady }

pub fn reply_lines(chart: Chart, line: Str) -> List<Text> {
  envelope = request.open("CROSS 7 {line}") else panic("that's a request")
  reply.answer(chart, envelope, nine_o_clock()).lines().map(text => Text(text))
}

// The last seven lines of a reply whose later departures are all alike.
pub fn each_later(finding: Str, verdict: Str) -> List<Text> {
  [15, 30, 45, 60, 90, 120].map(delay => "LATER +{delay} {finding}") + ["WAITING {verdict}"]
}

pub const at_eight = "leave=2027-06-05T08:00:00Z"

// Each row has 30 cells of water and then a tail, and the water is still until two o'clock.
pub fn shore_with(tails: [Str]) -> Chart {
  rows = tails.map(tail => ".".repeat(30) + tail)
  from_eight(rows.map(row => row[..]), steady(0, 0, hours: 7))
}

// Due east along the middle row, to the second cell of its tail unless another landing is given.
pub fn to_the_shore(tails: [Str], landing: Str = "0.0045,0.0313", options: Str = "") -> List<Text> {
  reply_lines(shore_with(tails), "0.0045,0.0005 {landing} 3 {at_eight} {options}")
}

// Along the middle of nine rows, to the far end and back.
pub const out_and_back = "0.0045,0.0005 0.0045,0.0005 3 via=0.0045,0.0335 within=1000 {at_eight}"

pub const past_the_cape = "0.0025,0.0005 0.0025,0.0335"
pub const off_the_cape = "via=0.0075,0.0175"
pub const round_the_cape = "{past_the_cape} 3 {at_eight} {off_the_cape}"

// How the reply to `round_the_cape` begins.
pub const still_water_legs: List<Text> = [
  "LEGS 7 minutes=42 miss=11m within=200m {at_eight}",
  "STEER 074M",
  "CHECK +10 0.00481,0.00850",
  "CHECK +20 0.00712,0.01649",
  "TURN +22 0.00741,0.01749 107M",
  "CHECK +30 0.00526,0.02445",
  "CHECK +40 0.00281,0.03241",
  "END +42 0.00251,0.03340",
]

pub const syntax_advice =
  "syntax: CROSS id start landing knots [leave=time] [within=meters] [via=point]... [rest=minutes]"
