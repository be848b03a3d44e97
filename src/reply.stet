// Turns a request into the text of its reply.
import time
import ./chart { Chart, Obstacle, Point }
import ./checkpoints { checkpoints }
import ./geo { Degrees }
import ./plan { Later, Place, Plan, Refusal, Waiting }
import ./request { Envelope, Id }
import ./route { Turn }
import ./search { Shortfall }
import ./step { Heading }
import ./track { Track }

type ShownDegrees = Decimal(5)  // The last place is about a meter.

pub fn answer(chart: Chart, envelope: Envelope, now: Moment) -> Text {
  asked = request.parse(envelope.words, now) catch mistake {
    return "ERROR {envelope.id} {mistake.field()}: {mistake.advice}\n"
  }

  made = plan.make(chart, asked) catch refusal {
    return "ERROR {envelope.id} {refusal_text(refusal)}\n"
  }

  plan_text(chart, envelope.id, made)
}

pub fn busy(id: Id) -> Text { "BUSY {id}\n" }

fn refusal_text(refusal: Refusal) -> Text {
  match refusal {
    :off_chart(place) => "{place_text(place)}: off the chart"
    :on_land(place) => "{place_text(place)}: on land, so give a point on the water"
    :excluded(place) => "{place_text(place)}: in excluded water"
    :already_there => "within: the start is already that near the landing"
    :too_close => "within: points in a row must be over twice that far apart"
  }
}

fn place_text(place: Place) -> Text {
  match place {
    :start => "start"
    :via(number) => "via{number}"
    :landing => "landing"
  }
}

fn plan_text(chart: Chart, id: Id, made: Plan) -> Text {
  has_turns = not made.turning_points.is_empty()
  first_departure_text(chart, id, made, has_turns)
    + made.later.map(later => later_text(later, has_turns)).join("")
    + waiting_text(made.waiting)
}

fn first_departure_text(chart: Chart, id: Id, made: Plan, has_turns: Bool) -> Text {
  terms = "within={made.trip.tolerance}m leave={time.Timestamp.of(made.trip.departure)}"
  match made.route.ending {
    :lands(whole) => {
      heading = heading_text(made.route.first_heading())
      summary = "minutes={whole.minutes()} miss={meters(made.route.miss_millimeters())} {terms}"
      opening = if has_turns {
        "LEGS {id} {summary}\nSTEER {heading}\n"
      } else {
        "HEADING {id} {heading} {summary}\n"
      }

      opening
        + marks_text(chart, whole, made.route.turns())
        + end_text(chart, whole, made.stretch_crosses_gap)
    }
    :no_heading(shortfall) => {
      leg = if has_turns { " leg={made.route.legs.size + 1}" } else { "" }
      "NONE {id}{leg} {shortfall_text(shortfall)} {terms}\n"
    }
  }
}

fn later_text(later: Later, has_turns: Bool) -> Text {
  match later.route.ending {
    // A route's first heading alone would mislead.
    :lands(whole) if has_turns => "LATER +{later.delay} minutes={whole.minutes()}\n"
    :lands(whole) => {
      heading = heading_text(later.route.first_heading())
      "LATER +{later.delay} {heading} minutes={whole.minutes()}\n"
    }
    :no_heading(shortfall) if shortfall.obstacles.has(:no_data) => "LATER +{later.delay} no-data\n"
    :no_heading(_) => "LATER +{later.delay} none\n"
  }
}

fn waiting_text(waiting: Waiting) -> Text {
  match waiting {
    :helps(delay) => "WAITING helps +{delay}\n"
    :no_help => "WAITING no-help\n"
    :unknown => "WAITING unknown\n"
  }
}

fn heading_text(heading: Heading) -> Text { "{heading.zero_pad(3)}M" }

// The turns and the checkpoints, in order of time. The sort is stable, so a turn is first in a tie.
fn marks_text(chart: Chart, whole: Track, turns: [Turn]) -> Text {
  var lines = List<(Int, Text)>()
  for turn in turns {
    place = position_text(chart, turn.point)
    heading = turn.heading.map(heading_text) else "none"
    lines.push((turn.minutes, "TURN +{turn.minutes} {place} {heading}\n"))
  }

  for check in checkpoints(whole, turns.size) {
    lines.push((check.minutes, "CHECK +{check.minutes} {position_text(chart, check.point)}\n"))
  }

  lines.sort_by(((minutes, _)) => minutes)
  lines.map(((_, text)) => text).join("")
}

fn end_text(chart: Chart, whole: Track, stretch_crosses_gap: Bool) -> Text {
  warning = if stretch_crosses_gap { " no-data" } else { "" }
  "END +{whole.minutes()} {position_text(chart, whole.end())}{warning}\n"
}

fn position_text(chart: Chart, point: Point) -> Text {
  position = chart.position_of(point)
  "{rounded(position.latitude)},{rounded(position.longitude)}"
}

fn rounded(degrees: Degrees) -> ShownDegrees {
  ShownDegrees.from_decimal(degrees, :half_even) else panic("dropping places can't overflow")
}

fn shortfall_text(shortfall: Shortfall) -> Text {
  nearest = "nearest={meters(shortfall.nearest_millimeters)}"
  named = Obstacle.all.filter(obstacle => shortfall.obstacles.has(obstacle))
  if named.is_empty() { return nearest }
  "{nearest} blocked={named.map(obstacle => obstacle.word).join(",")}"
}

fn meters(millimeters: Int) -> Text { "{millimeters.ceil_div(1000)}m" }
