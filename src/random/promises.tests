// Rules tried from the guide's side. These don't compare with the model's reply, since the model
// might share a mistake in a rule.
import random
import ../model/sea { Request, Sea }
import ./asking { servers_reply }
import ./drawing {
  Cells, Region, between, cluttered_request, random_currents, random_request, random_rest,
  random_route,
}

// Rule 3 in NOTES.md.
test "a departure that's ruled out stays so, whatever the missing currents are" (
  seed: Int,
  region: Region,
  is_cluttered: Bool,
  is_route: Bool,
  has_rests: Bool,
) {
  set_time_limit(120s)
  var (sea, request) = if is_route {
    random_route(seed, region, :coarse, is_cluttered)
  } else if is_cluttered {
    cluttered_request(seed, region, :coarse)
  } else {
    random_request(seed, region, :coarse)
  }

  if is_route and has_rests { request.rest = random_rest(seed) }
  var rng = random.new(seed)
  known_hours = between(edit rng, 2, 5)
  partial = Sea { ..sea, hours: sea.hours.first_items(known_hours) }
  complete = Sea {
    ..sea,
    hours: List.filled_by<List<List<(Int, Int)?>>?>(16, hour => {
      var currents = random_currents(edit rng, sea.terrain.size, has_gaps: false)
      if partial.hours.get(hour) is some(some(known)) {
        for row, flows in known {
          for column, flow in flows {
            if flow is not none { currents[row][column] = flow }
          }
        }
      }

      currents
    }),
  }

  told = servers_reply(partial, request)
  truth = servers_reply(complete, request)
  for line in told.lines() {
    if line.ends_with(" none") or (line.starts_with("NONE") and not line.contains("no-data")) {
      expect truth.lines().has(line)
    }
  }
}

// Rule 4, from a known answer: the landing is put where some heading takes the group.
test "a landing has a heading if the group would pass over it, or be stopped there" (
  seed: Int,
  region: Region,
  cells: Cells,
) {
  set_time_limit(120s)
  (sea, drawn) = random_request(seed, region, cells)
  var rng = random.new(seed)
  request = Request { ..drawn, within: 25, knots: F64(between(edit rng, 300, 1000)) / 100.0 }
  heading = rng.below(360)
  if sea.symbol_in(sea.row_of(request.start), sea.column_of(request.start)) != '.' { return }
  (places, _) = sea.replay(request, heading, delay: 0)
  for steps in [rng.below(places.size), places.size - 1] {
    if steps == 12 * 60 * 4 { continue }  // The twelve hours are up.
    second = request.minutes_past_nine * 60 + steps * 15
    inside = sea.inside_step(request, heading, places[steps], second)
    landing = if steps == places.size - 1 { inside.last() } else { rng.choice(inside) }
    asked = Request { ..request, landing: landing else continue }
    expect not servers_reply(sea, asked).starts_with("NONE")
  }
}

// Rule 6. The group is slow and the departures are close together, so that the charts often end
// just before some crossing does.
test "waiting never helps if the currents never change, wherever the charts end" (seed: Int) {
  set_time_limit(120s)
  (sea, request) = random_request(seed, :anywhere, :coarse)
  var rng = random.new(seed)
  unchanging = Sea { ..sea, hours: List.filled(3, sea.hours[0]) }
  knots = F64(between(edit rng, 10, 200)) / 100.0
  within = between(edit rng, 25, 1000)
  for minutes_past_nine in 0..60 by 10 {
    asked = Request { ..request, knots, within, minutes_past_nine }
    expect not servers_reply(unchanging, asked).contains("WAITING helps")
  }
}

test "a rest of no minutes changes no route's reply" (seed: Int, region: Region, cells: Cells) {
  set_time_limit(120s)
  (sea, request) = random_route(seed, region, cells, is_cluttered: false)
  expect servers_reply(sea, Request { ..request, rest: 0 }) == servers_reply(sea, request)
}
