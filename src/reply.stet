// Turns a request into the text of its reply.
import time
import ./chart { Chart }
import ./plan { Plan }
import ./request { Envelope, Id }
import ./search { Shortfall }
import ./track { Crossing }

pub fn answer(chart: Chart, envelope: Envelope, now: Moment) -> Text {
  asked = request.parse(envelope.words, now) catch mistake {
    return "ERROR {envelope.id} {mistake.name}: {mistake.advice}\n"
  }

  made = plan.make(chart, asked) catch refusal {
    return "ERROR {envelope.id} {refusal.subject}: {refusal.advice}\n"
  }

  plan_text(envelope.id, made)
}

fn plan_text(id: Id, made: Plan) -> Text {
  terms = "within={made.trip.tolerance}m leave={time.Timestamp.of(made.trip.departure)}"
  match made.finding {
    :found(crossing) =>
      "HEADING {id} {crossing_text(crossing)} miss={meters(crossing.miss_millimeters)} {terms}\n"
    :no_heading(shortfall) => "NONE {id} {shortfall_text(shortfall)} {terms}\n"
  }
}

fn crossing_text(crossing: Crossing) -> Text {
  "{crossing.heading.zero_pad(3)}M minutes={crossing.minutes()}"
}

fn shortfall_text(shortfall: Shortfall) -> Text {
  nearest = "nearest={meters(shortfall.nearest_millimeters)}"
  if shortfall.obstacles.is_empty() { return nearest }
  "{nearest} blocked={shortfall.obstacles.map(obstacle => obstacle.word).join(",")}"
}

fn meters(millimeters: Int) -> Text { "{millimeters.ceil_div(1000)}m" }
