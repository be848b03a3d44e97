// The rest of the model: a slow, plain planner that writes the whole reply.
import ./sea { Place, Request, Sea, whole }

pub data Arrival {
  heading: Int?,  // There's none to steer if it takes no step.
  track: List<Place>,
  miss: Int,
  is_cut_off: Bool,
  stretch_crosses_gap: Bool,
}

pub fn Arrival.seconds(self) -> Int { (@track.size - 1) * 15 }
fn Arrival.minutes(self) -> Int { (@seconds() + 59) / 60 }
fn Arrival.cost(self) -> Int { @seconds() * 1000 + @miss * 3 }

// The part of a replay that leads to the landing, if it gets there.
fn track_to_landing(
  sea: Sea,
  request: Request,
  heading: Int,
  delay: Int,
  places: [Place],
) -> List<Place>? {
  left = request.millimeters_left(places)
  tolerance = request.within * 1000
  longest_step = whole(((request.knots * 0.52 + 2.0) * 15e3).ceil())  // Currents are under 2 m/s.
  first_within = left.find_where(distance => distance <= tolerance)
  for steps in 0..(first_within.map(at => at - 1) else min(places.size, request.steps_left())) {
    if left[steps] > tolerance + longest_step { continue }
    second = request.second_of(delay, steps)
    inside = sea.inside_step(request, heading, places[steps], second)
    distances = request.millimeters_left(inside)
    nearest = distances.find_min_by(distance => distance) else continue
    if distances[nearest] <= tolerance { return places[..steps + 1] + [inside[nearest]] }
  }

  var end = try first_within
  while end + 1 < left.size and left[end + 1] < left[end] { end += 1 }
  places[..end + 1]
}

// A route's `best` is its whole track, and `legs` has the part of that up to the end of each leg,
// with that leg's heading.
pub data Departure { best: Arrival?, nearest: Int, blocked: Set<Text>, legs: List<Arrival> = [] }

fn Departure.cost(self) -> Int {
  (@best?.seconds() else panic("it has no heading")) * 1000 + @legs.sum(leg => leg.miss * 3)
}

// The step that ends a replay. It begins at `second`, and would have gone from `from` to `to`.
data Stop { obstacle: Text, from: Place, to: Place, second: Int }

// `places` is the whole replay of a heading that never arrives.
fn is_to_blame(request: Request, places: [Place], stop: Stop) -> Bool {
  if stop.obstacle == "no-data" { return true }
  ends = [stop.from, stop.to]
  judged = if stop.obstacle == "too-long" { places.last_items(2) } else { ends[..] }
  left = request.millimeters_left(judged)
  left.size == 1 or left[1] < left[0]
}

// A track ends at `end`, at `second`. `gap` is the step that it ends in or before, if a gap blocks
// that step.
fn is_cut_off(sea: Sea, end: Place, second: Int, gap: Stop?) -> Bool {
  sea.current_in(sea.row_of(end), sea.column_of(end), second) is none
    or (gap is some(stop) and sea.has_passing_gap(stop.from, stop.to, stop.second))
}

// A heading is ruled out if it misses or is barred.
type Fate = arrives(Arrival) | ruled_out(nearest: Int, blamed: List<Text>)

fn fate_of(sea: Sea, request: Request, heading: Int, delay: Int) -> Fate {
  (places, obstacle) = sea.replay(request, heading, delay)
  (from, second) = (places[places.size - 1], request.second_of(delay, places.size - 1))
  to = sea.moved(from, sea.paddling(request, heading), second, 15) else from
  stop = Stop { obstacle, from, to, second }
  track = track_to_landing(sea, request, heading, delay, places) else {
    nearest = request.millimeters_left(places).min() else panic("a track has its start")
    return :ruled_out(nearest, if is_to_blame(request, places, stop) { [obstacle] } else { [] })
  }

  // The track has all of the replay just when it ends in the step that was blocked.
  is_stopped = track.first_items(places.size) == places
  gap: Stop? = if is_stopped and obstacle == "no-data" { stop } else { none }
  (end, ended_at) = (track[track.size - 1], request.second_of(delay, track.size - 1))
  miss = request.millimeters_left([end])[0]
  if sea.barrier(end, request.landing) is some(barrier) {
    return :ruled_out(miss, if gap is none { [barrier] } else { [barrier, "no-data"] })
  }

  :arrives(Arrival {
    heading: if track.size > 1 { heading } else { none },
    track,
    miss,
    is_cut_off: is_cut_off(sea, end, ended_at, gap),
    stretch_crosses_gap: sea.crosses_gap(end, request.landing, ended_at),
  })
}

pub fn depart(sea: Sea, request: Request, delay: Int) -> Departure {
  var arrivals = List<Arrival>(), nearest = Int.max_value(), blocked = Set<Text>()
  for heading in 0..360 {
    match fate_of(sea, request, heading, delay) {
      :arrives(arrival) => arrivals.push(arrival)
      :ruled_out(distance, blamed) => {
        nearest = min(nearest, distance)
        blocked.extend(blamed)
      }
    }
  }

  // The sort is stable, so the lower number wins a tie.
  best = arrivals.sorted_by(one => one.cost())
  Departure { best: best.first(), nearest, blocked }
}

fn depart_by_legs(sea: Sea, request: Request, delay: Int) -> Departure {
  var leg = request, behind = List<Place>(), legs = List<Arrival>(), doubts = Set<Text>()
  for point in request.via + [request.landing] {
    leg.landing = point
    if legs.size > 0 and request.rest is some(minutes) {
      // A drift is what any heading would do at no speed.
      (places, obstacle) = sea.replay(Request { ..leg, knots: 0.0 }, 0, delay)
      if places.size <= minutes * 4 {
        nearest = leg.millimeters_left(places.last_items(1))[0]
        return Departure { best: none, nearest, legs, blocked: doubts.union(Set.of([obstacle])) }
      }

      behind += places[..minutes * 4]
      leg.start = places[minutes * 4]
      leg.seconds_used += minutes * 60
    }

    departure = depart(sea, leg, delay)
    best = departure.best
      else return Departure { ..departure, legs, blocked: departure.blocked.union(doubts) }

    for heading in 0..360 {
      (places, obstacle) = sea.replay(leg, heading, delay)
      if obstacle == "no-data" and (places.size - 1) * 15_000 <= best.cost() {
        doubts.add(obstacle)
      }
    }

    behind += best.track
    legs.push(Arrival { ..best, track: behind })
    leg.start = behind.pop() else panic("a track has its start")
    leg.seconds_used += best.seconds()
  }

  Departure { best: legs.last(), nearest: 0, blocked: Set(), legs }
}

pub fn refusal(sea: Sea, request: Request) -> Text? {
  points = [request.start] + request.via + [request.landing]
  for at, point in points {
    name = if at == 0 { "start" } else if at == points.size - 1 { "landing" } else { "via{at}" }
    symbol = sea.symbol_in(sea.row_of(point), sea.column_of(point))
    if symbol is none { return "{name}: off the chart" }
    if symbol == 'x' { return "{name}: in excluded water" }
    if symbol == '#' and name != "landing" {
      return "{name}: on land, so give a point on the water"
    }
  }

  distances = List.filled_by(points.size - 1, at => {
    Request { ..request, landing: points[at + 1] }.millimeters_left([points[at]])[0]
  })

  if request.via.is_empty() {
    if distances[0] <= request.within * 1000 {
      return "within: the start is already that near the landing"
    }
  } else if distances.any(distance => distance <= request.within * 2000) {
    return "within: points in a row must be over twice that far apart"
  }

  none
}

fn Arrival.steer(self) -> Text {
  @heading.map(degrees => "{degrees.zero_pad(3)}M") else "none"
}

fn Arrival.end(self) -> Text { "+{@minutes()} {@track[@track.size - 1].text(5)}" }

fn first_lines(first: Departure, is_route: Bool, terms: Str) -> List<Text> {
  best = first.best else {
    words = ["land", "excluded", "no-data", "off-chart", "too-long"].filter(
      word => first.blocked.has(word)
    )
    blocked = if words.is_empty() { "" } else { " blocked={words.join(",")}" }
    leg = if is_route { "leg={first.legs.size + 1} " } else { "" }
    return ["NONE 1 {leg}nearest={(first.nearest + 999) / 1000}m{blocked} {terms}"]
  }

  summary = "minutes={best.minutes()} miss={(best.miss + 999) / 1000}m {terms}"
  var lines: List<Text> = if is_route {
    ["LEGS 1 {summary}", "STEER {first.legs[0].steer()}"]
  } else {
    ["HEADING 1 {best.steer()} {summary}"]
  }

  turns = first.legs.size - 1
  spacing = [5, 10, 15, 20, 30, 60, 120, 180].first_where(
    apart => (7 - turns) * apart >= best.minutes()
  ) else panic("that's over twelve hours")
  for minute in 0..=best.minutes() {
    for turn in 0..turns {
      (ended, next) = (first.legs[turn], first.legs[turn + 1])
      if ended.minutes() == minute { lines.push("TURN {ended.end()} {next.steer()}") }
    }

    if 0 < minute < best.minutes() and minute % spacing == 0 {
      lines.push("CHECK +{minute} {best.track[minute * 4].text(5)}")
    }
  }

  lines + ["END {best.end()}{if best.stretch_crosses_gap { " no-data" } else { "" }}"]
}

pub fn reply(sea: Sea, request: Request) -> List<Text> {
  if refusal(sea, request) is some(reason) { return ["ERROR 1 {reason}"] }
  first = depart_by_legs(sea, request, 0)
  is_route = request.via.size > 0
  var lines = first_lines(first, is_route, "within={request.within}m leave={request.leave()}")
  var waiting: Text = "no-help", helpful = List<(Int, Int)>()
  for delay in [15, 30, 45, 60, 90, 120] {
    later = depart_by_legs(sea, request, delay)
    if later.best is some(best) {
      heading = if is_route { "" } else { "{best.steer()} " }
      lines.push("LATER +{delay} {heading}minutes={best.minutes()}")
      has_cut_off_leg = later.legs.any(leg => leg.is_cut_off)
      if has_cut_off_leg { waiting = "unknown" }
      is_helpful = first.best.map(given => {
        given.minutes() > best.minutes() + 9 and first.cost() > later.cost()
      })

      if is_helpful != false and not has_cut_off_leg { helpful.push((later.cost(), delay)) }
    } else if later.blocked.has("no-data") {
      lines.push("LATER +{delay} no-data")
      waiting = "unknown"
    } else {
      lines.push("LATER +{delay} none")
    }
  }

  if helpful.sorted().first() is some((_, delay)) { waiting = "helps +{delay}" }
  lines + ["WAITING {waiting}"]
}
