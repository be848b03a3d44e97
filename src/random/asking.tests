// Gives the server a drawn chart as JSON, and a drawn request as text.
import json
import ../chart_file
import ../model/sea { Request, Sea, degrees_text }
import ../reply
import ../request { open }
import ../samples { nine_o_clock }

fn file_text(sea: Sea) -> Text {
  var hours = List<Text>()
  for index, hour in sea.hours {
    currents = hour else continue
    hours.push("\{\"time\":\"{nine_o_clock() + 1h * index}\",\"currents\":{json.encode(currents)}}")
  }

  "\{\"south\":{degrees_text(sea.corner.latitude)},\"west\":{degrees_text(sea.corner.longitude)},"
    + "\"cell_width\":{degrees_text(sea.cell_width)},\"cell_height\":{degrees_text(sea.cell_height)},"
    + "\"variation\":{sea.variation},"
    + "\"terrain\":{json.encode(sea.terrain)},\"hours\":[{hours.join(",")}]}"
}

pub fn servers_reply(sea: Sea, request: Request) -> Text {
  line = "CROSS 1 {request.start.text()} {request.landing.text()} {request.knots} "
    + "within={request.within} leave={request.leave()}"
    + request.via.map(point => " via={point.text()}").join("")
    + (request.rest.map(minutes => " rest={minutes}") else "")
  envelope = open(line) else panic("that's a request")
  reply.answer(chart_file.decode(file_text(sea)), envelope, nine_o_clock())
}
