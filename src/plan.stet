// Works out what to tell a guide.
import ./chart { Chart }
import ./request { Request }
import ./search { Finding, cost, find_heading, last_stretch }
import ./stretch { Stretch }
import ./track { Trip }

pub table Refusal   | subject: Str | advice: Str {
  start_off_chart   | "start"      | "off the chart"
  start_on_land     | "start"      | "on land, so give a point on the water"
  start_excluded    | "start"      | "in excluded water"
  landing_off_chart | "landing"    | "off the chart"
  landing_excluded  | "landing"    | "in excluded water"
  already_there     | "within"     | "the start is already that near the landing"
}

// The later departures that are compared, in minutes after the one that was asked for.
const delays: List<Int> = [15, 30, 45, 60, 90, 120]

// Less than this isn't worth waiting for, and could be just the effect of rounding a heading.
const min_minutes_saved = 10

pub data Later { delay: Int, finding: Finding }

// It's `unknown` if no later departure helps, but missing data might be hiding one that does.
pub type Waiting = helps(delay: Int) | no_help | unknown

pub data Plan {
  trip: Trip,
  finding: Finding,
  // It's only a warning, and only for the departure that was asked for.
  stretch_lacks_currents: Bool,
  later: List<Later>,
  waiting: Waiting,
}

// A landing may be on land, since a track only has to end near it.
fn place_on_chart(chart: Chart, request: Request) -> Trip fails Refusal {
  match chart.terrain_at(chart.point_of(request.start)) {
    none => fail :start_off_chart
    some(:land) => fail :start_on_land
    some(:excluded) => fail :start_excluded
    some(:water) => {}
  }

  match chart.terrain_at(chart.point_of(request.landing)) {
    none => fail :landing_off_chart
    some(:excluded) => fail :landing_excluded
    some(:water | :land) => {}
  }

  // Otherwise every heading would count as arriving, even one that's swept away.
  trip = Trip(chart, request)
  if trip.is_near_enough(trip.millimeters_left(trip.start)) { fail :already_there }
  trip
}

// A crossing may be shorter only because it ends farther from the landing, so its minutes alone
// don't show that it's better.
fn is_improvement(first: Finding, later: Finding) -> Bool {
  :found(after) = later else return false
  if after.is_cut_off { return false }
  :found(before) = first else return true
  before.minutes() - after.minutes() >= min_minutes_saved and cost(after) < cost(before)
}

// The lowest is the best.
fn rank(helpful: Later) -> Int {
  :found(crossing) = helpful.finding else panic("a helpful departure has a heading")
  cost(crossing)
}

// Picks the best of the departures that help, or the earliest of those if they tie.
fn judge_waiting(first: Finding, later: [Later]) -> Waiting {
  claim is_fair(result, first, later)

  helpful = later.filter(option => is_improvement(first, option.finding))
  if helpful.min_by(rank) is some(best) { return :helps(best.delay) }
  if later.any(option => option.finding.lacks_data()) { :unknown } else { :no_help }
}

// The rule in NOTES.md. `later` is in order of departure.
spec fn is_fair(waiting: Waiting, first: Finding, later: [Later]) -> Bool {
  match waiting {
    :helps(delay) => any at, option in later {
      option.delay == delay and helps(first, option.finding) and is_first_best(first, later, at)
    }
    :no_help | :unknown => (every option in later { not helps(first, option.finding) })
      and (waiting == :unknown) == any option in later {
        match option.finding {
          :found(crossing) => crossing.is_cut_off
          :no_heading(shortfall) => shortfall.obstacles.has(:no_data)
        }
      }
  }
}

spec fn helps(first: Finding, later: Finding) -> Bool {
  later is :found(after)
    and not after.is_cut_off
    and if first is :found(before) {
      after.minutes() + 10 <= before.minutes() and search.score(after) < search.score(before)
    }
}

spec fn is_first_best(first: Finding, later: [Later], best: Int) -> Bool {
  0 <= best < later.size and later[best].finding is :found(chosen) and every at, option in later {
    if option.finding is :found(rival) and helps(first, option.finding) {
      search.score(chosen) < search.score(rival)
        or (search.score(chosen) == search.score(rival) and best <= at)
    }
  }
}

// Nobody waits to find that there's no heading then, that the charts end before it does, that it's
// no quicker, or that it would have been passed over for the crossing that they gave up.
spec fn is_worth_the_wait(first: Finding, later: Finding) -> Bool {
  later is :found(after)
    and not after.is_cut_off
    and if first is :found(before) {
      after.track.size < before.track.size and search.score(after) < search.score(before)
    }
}

spec fn is_deserved(refusal: Refusal, chart: Chart, trip: Trip) -> Bool {
  match refusal {
    :start_off_chart => chart.terrain_under(trip.start) is none
    :start_on_land => chart.terrain_under(trip.start) == :land
    :start_excluded => chart.terrain_under(trip.start) == :excluded
    :landing_off_chart => chart.terrain_under(trip.landing) is none
    :landing_excluded => chart.terrain_under(trip.landing) == :excluded
    :already_there => trip.has_arrived(trip.start)
  }
}

pub fn make(chart: Chart, request: Request) -> Plan fails Refusal {
  // A request is refused for a reason that's true of it, and is planned if there's none.
  claim if fails refusal { is_deserved(refusal, chart, Trip(chart, request)) }
  claim if succeeds {
    every refusal: Refusal { not is_deserved(refusal, chart, result.trip) }
  }

  claim if succeeds { result.trip.is_as_asked(chart, request) }

  claim if succeeds {
    result.later.map(option => option.delay) == [15, 30, 45, 60, 90, 120]
  }

  claim if succeeds { search.is_right(chart, result.trip, result.finding) }
  claim if succeeds {
    every option in result.later {
      search.is_right(chart, result.trip.delayed(option.delay), option.finding)
    }
  }

  claim if succeeds {
    result.trip.leaves_on_the_minute()
      and every delay in delays { result.trip.delayed(delay).leaves_on_the_minute() }
  }

  claim if succeeds and result.finding is :found(crossing) {
    steps = crossing.track.size - 1
    stretch = Stretch { from: crossing.track[steps], to: result.trip.landing }
    result.stretch_lacks_currents
      == stretch.crosses_unknown_currents(chart, result.trip.time_at(steps))
  }

  claim if succeeds { is_fair(result.waiting, result.finding, result.later) }
  claim if succeeds and result.waiting is :helps(delay) {
    any option in result.later {
      option.delay == delay and is_worth_the_wait(result.finding, option.finding)
    }
  }

  trip = place_on_chart(chart, request)
  finding = find_heading(chart, trip)
  stretch_lacks_currents = finding is :found(crossing)
    and last_stretch(trip, crossing).lacks_currents(chart, trip.time_after(crossing.track.size - 1))
  var later = List<Later>()
  for delay in delays {
    later.push(Later { delay, finding: find_heading(chart, trip.delayed(delay)) })
  }

  waiting = judge_waiting(finding, later)
  Plan { trip, finding, stretch_lacks_currents, later, waiting }
}
