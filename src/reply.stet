// Turns a request into the text of its reply.
import ./chart { Chart }
import ./plan
import ./request { Envelope }

pub fn answer(chart: Chart, envelope: Envelope, now: Moment) -> Text {
  asked = request.parse(envelope.words, now) catch mistake {
    return "ERROR {envelope.id} {mistake.name}: {mistake.advice}\n"
  }

  if plan.refusal(chart, asked) is some(refusal) {
    return "ERROR {envelope.id} {refusal.subject}: {refusal.advice}\n"
  }

  "NONE {envelope.id}\n"  // There's no search yet.
}
