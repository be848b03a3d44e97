// Works out what to tell a guide.
import ./chart { Chart }
import ./request { Request }

pub table Refusal   | subject: Str | advice: Str {
  start_off_chart   | "start"      | "off the chart"
  start_on_land     | "start"      | "on land, so give a point on the water"
  start_excluded    | "start"      | "in excluded water"
  landing_off_chart | "landing"    | "off the chart"
  landing_excluded  | "landing"    | "in excluded water"
}

// A landing may be on land, since a track only has to end near it.
pub fn refusal(chart: Chart, request: Request) -> Refusal? {
  match chart.terrain_at(chart.point_of(request.start)) {
    none => return :start_off_chart
    some(:land) => return :start_on_land
    some(:excluded) => return :start_excluded
    some(:water) => {}
  }

  match chart.terrain_at(chart.point_of(request.landing)) {
    none => :landing_off_chart
    some(:excluded) => :landing_excluded
    some(:water | :land) => none
  }
}
