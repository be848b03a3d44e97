// Works out what to tell a guide.
import ./chart { Chart }
import ./request { Request }
import ./search { Finding, find_heading }
import ./track { Trip }

pub table Refusal   | subject: Str | advice: Str {
  start_off_chart   | "start"      | "off the chart"
  start_on_land     | "start"      | "on land, so give a point on the water"
  start_excluded    | "start"      | "in excluded water"
  landing_off_chart | "landing"    | "off the chart"
  landing_excluded  | "landing"    | "in excluded water"
  already_there     | "within"     | "the start is already that near the landing"
}

pub data Plan { trip: Trip, finding: Finding }

// A landing may be on land, since a track only has to end near it.
fn place_on_chart(chart: Chart, request: Request) -> Trip fails Refusal {
  match chart.terrain_at(chart.point_of(request.start)) {
    none => fail :start_off_chart
    some(:land) => fail :start_on_land
    some(:excluded) => fail :start_excluded
    some(:water) => {}
  }

  match chart.terrain_at(chart.point_of(request.landing)) {
    none => fail :landing_off_chart
    some(:excluded) => fail :landing_excluded
    some(:water | :land) => {}
  }

  // Otherwise every heading would count as arriving, even one that's swept away.
  trip = Trip(chart, request)
  if trip.is_near_enough(trip.millimeters_left(trip.start)) { fail :already_there }
  trip
}

pub fn make(chart: Chart, request: Request) -> Plan fails Refusal {
  claim if succeeds { search.is_right(chart, Trip(chart, request), result.finding) }

  trip = place_on_chart(chart, request)
  Plan { trip, finding: find_heading(chart, trip) }
}
