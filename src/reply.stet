// Turns a request into the text of its reply.
import time
import ./chart { Chart, Point }
import ./geo { Degrees }
import ./plan { Later, Plan, Waiting }
import ./request { Envelope, Id }
import ./search { Shortfall }
import ./track { Crossing }

type ShownDegrees = Decimal(5)  // The last place is about a meter.

pub fn answer(chart: Chart, envelope: Envelope, now: Moment) -> Text {
  asked = request.parse(envelope.words, now) catch mistake {
    return "ERROR {envelope.id} {mistake.name}: {mistake.advice}\n"
  }

  made = plan.make(chart, asked) catch refusal {
    return "ERROR {envelope.id} {refusal.subject}: {refusal.advice}\n"
  }

  plan_text(chart, envelope.id, made)
}

pub fn busy(id: Id) -> Text { "BUSY {id}\n" }

fn plan_text(chart: Chart, id: Id, made: Plan) -> Text {
  first_departure_text(chart, id, made)
    + made.later.map(later_text).join("")
    + waiting_text(made.waiting)
}

fn first_departure_text(chart: Chart, id: Id, made: Plan) -> Text {
  terms = "within={made.trip.tolerance}m leave={time.Timestamp.of(made.trip.departure)}"
  match made.finding {
    :found(crossing) =>
      "HEADING {id} {crossing_text(crossing)} miss={meters(crossing.miss_millimeters)} {terms}\n"
        + checkpoints_text(chart, crossing, made.stretch_lacks_currents)
    :no_heading(shortfall) => "NONE {id} {shortfall_text(shortfall)} {terms}\n"
  }
}

fn later_text(later: Later) -> Text {
  match later.finding {
    :found(crossing) => "LATER +{later.delay} {crossing_text(crossing)}\n"
    :no_heading(_) if later.finding.lacks_data() => "LATER +{later.delay} no-data\n"
    :no_heading(_) => "LATER +{later.delay} none\n"
  }
}

fn waiting_text(waiting: Waiting) -> Text {
  match waiting {
    :helps(delay) => "WAITING helps +{delay}\n"
    :no_help => "WAITING no-help\n"
    :unknown => "WAITING unknown\n"
  }
}

fn crossing_text(crossing: Crossing) -> Text {
  "{crossing.heading.zero_pad(3)}M minutes={crossing.minutes()}"
}

fn checkpoints_text(chart: Chart, crossing: Crossing, stretch_lacks_currents: Bool) -> Text {
  var text = ""
  for checkpoint in crossing.checkpoints() {
    text.add("CHECK +{checkpoint.minutes} {position_text(chart, checkpoint.point)}\n")
  }

  warning = if stretch_lacks_currents { " no-data" } else { "" }
  text + "END +{crossing.minutes()} {position_text(chart, crossing.end())}{warning}\n"
}

fn position_text(chart: Chart, point: Point) -> Text {
  position = chart.position_of(point)
  "{rounded(position.latitude)},{rounded(position.longitude)}"
}

fn rounded(degrees: Degrees) -> ShownDegrees {
  ShownDegrees.from_decimal(degrees, :half_even) else panic("dropping places can't overflow")
}

fn shortfall_text(shortfall: Shortfall) -> Text {
  nearest = "nearest={meters(shortfall.nearest_millimeters)}"
  if shortfall.obstacles.is_empty() { return nearest }
  "{nearest} blocked={shortfall.obstacles.map(obstacle => obstacle.word).join(",")}"
}

fn meters(millimeters: Int) -> Text { "{millimeters.ceil_div(1000)}m" }
