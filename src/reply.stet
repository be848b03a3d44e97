// Turns a request into the text of its reply.
import ./request { Envelope }

pub fn answer(envelope: Envelope, now: Moment) -> Text {
  _ = request.parse(envelope.words, now) catch mistake {
    return "ERROR {envelope.id} {mistake.name}: {mistake.advice}\n"
  }

  "NONE {envelope.id} blocked=no-data\n"  // There are no charts yet.
}
