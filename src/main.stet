// heaviest-crossings LINE --from TIME --before TIME [--top N] [--max-length METERS] [--lanes LANES]
//   [--scales-at METERS]
//
// STATION_URL and FAULTS_URL say where the two servers are. README.md describes what they send.
import cli
import error
import io
import settings
import system
import time
import web
import ./fault_log
import ./groups { Bridge }
import ./lanes { NamedPlan, Plan }
import ./periods { Period }
import ./ranking { Room }
import ./report
import ./roads { Road }
import ./scales { Scales, arrival_is_right, is_ordinary, rolls_from }
import ./screening
import ./search
import ./service
import ./station
import ./trucks
import ./units { Thousandths }

// Lists the recorded crossings that bent a beam most. Set STATION_URL to the weighing station's
// server, and FAULTS_URL to the server that knows when its scales were faulty.
data Options {
  line: cli.File,           // the influence line: CSV with the columns position_m and knm_per_kn
  from: Time,               // list crossings with a truck from this date (in UTC) or RFC 3339 time
  before: Time,             // and from before this one
  top: Room = 10,           // how many crossings to list
  max_length: Meters = 50,  // the furthest that any truck's last axle is from its first
  lanes: NamedPlan?,        // as in 1:up,2:down,3:off, for which LINE has lane_1 and lane_2

  // where a truck's front axle is at its recorded time, measured as position_m is
  // (up to 1,000 m beyond either end of LINE) (where the truck comes on, by default)
  scales_at: Thousandths?,
} where from.moment < before.moment, "--from has to be earlier than --before"

Options is cli.Cli {
  line as "LINE",
  from as "--from TIME",
  before as "--before TIME",
  max_length as "--max-length METERS",
  lanes as "--lanes LANES",
  scales_at as "--scales-at METERS"
}

type Meters = Thousandths where 0 < it <= 200_000

data Time { moment: Moment }

Time is Shown, FromText {
  misfit = "must be a date or a time, such as 2026-03-02 or 2026-03-02T08:00:00Z"

  fn text(self) -> Text { "{@moment}" }

  fn read(text: Str) -> Time? {
    if time.Date.read(text) is some(date) { return Time { moment: date.start_of_day() } }
    Time { moment: try time.parse(text) }
  }
}

spec fn are_asked_for(dates: Period, options: Options) -> Bool {
  dates.first == options.from.moment and dates.last + 1us == options.before.moment
}

spec fn is_asked_for(plan: Plan, options: Options) -> Bool {
  match options.lanes {
    some(named) => identical(plan, named)
    none => not plan.is_named
  }
}

// The ways that a run can fail. Each one holds the message for the user.
type Failure = bad_setup(Text) | bad_source(Text)

fn connect() -> (web.Client, web.Client) {
  station_url = settings.url("STATION_URL") else fail error.other("STATION_URL isn't set")
  faults_url = settings.url("FAULTS_URL") else fail error.other("FAULTS_URL isn't set")
  (service.client(station_url), service.client(faults_url))
}

fn read_road(file: cli.File, plan: Plan) -> Road {
  claim if succeeds {
    last Plan.read_lines(reader, _) returned lines
      and identical(reader, plan)
      and plan.is_followed(result, lines)
  }

  plan.road(plan.read_lines(io.read_text(file.path()))) catch e {
    fail Failure.bad_setup("can't read the influence line: {e}")
  }
}

fn place_scales(road: Road, meters: Thousandths?) -> Scales? {
  claim if succeeds {
    match result {
      some(placed) => meters?.units == placed.position and placed.are_on(road)
      none => meters is none
    }
  }

  Scales(road, (try meters).units) catch allowed {
    (lowest, highest) = (Thousandths.units(allowed.lowest), Thousandths.units(allowed.highest))
    fail Failure.bad_setup("--scales-at has to be from {lowest} to {highest} for this line")
  }
}

// Returns the times to read: the dates, and an hour on each side for the trucks that join a
// crossing there.
fn window_around(dates: Period) -> Period {
  Period { first: dates.first - 1h, last: dates.last + 1h }
}

fn run(options: Options) -> Text {
  // The trucks are read from an hour before the dates until an hour after them.
  claim before station.records(_, asked, _) {
    asked.first == options.from.moment - 1h and asked.last + 1us == options.before.moment + 1h
  }

  // Their lanes are read just if the engineer named any, and those names give the road too.
  claim before station.records(_, _, with_lanes) { with_lanes == (options.lanes is not none) }
  claim before read_road(_, plan) { is_asked_for(plan, options) }

  // The faults are asked for once all the trucks are in, and for the same window, so they include
  // one that was logged while the pages were read.
  claim before fault_log.faults(_, asked) { last station.records(window: asked) returned _ }
  claim station.records.calls.size <= 1

  // Just those records are screened, against just those faults and those lanes.
  claim before screening.screen(given, against, inside, plan, _) {
    (last station.records returned all_read and identical(all_read, given))
      and (last fault_log.faults returned logged and logged == against)
      and is_asked_for(plan, options)
      and are_asked_for(inside, options)
  }

  // Just the sound trucks are searched, on the engineer's bridge and for their dates.
  claim before search.run(site, traffic, inside, room, _) {
    (last screening.screen returned kept and kept.sound == traffic)
      and (last read_road returned road and road == site.road)
      and site.max_length == options.max_length.units
      and are_asked_for(inside, options)
      and room == options.top
  }

  // So no truck is searched, or fetched, unless its lane crosses the bridge.
  claim before search.run(_, traffic, _, _, _) {
    last read_road(_, plan) returned _
      and every truck in traffic { screening.is_on_bridge(plan, truck.lane) }
  }

  // Each one rolls from where the engineer says the scales are, or else is timed as it comes on.
  claim before search.run(site, traffic, _, _, _) {
    every truck in traffic {
      match options.scales_at {
        some(meters) => not is_ordinary(truck.time) or rolls_from(meters.units, site.road, truck)
        none => truck.arrival == truck.time
      }
    }
  }

  // The report is of that search, with those records, faults and scales.
  claim before report.write(searched, found) {
    (last search.run(site, _, _, _, _) returned ranked
        and identical(ranked, found)
        and site == searched.bridge)
      and (last fault_log.faults(_, asked) returned logged
        and logged == searched.faults
        and asked == searched.window)
      and (last screening.screen returned kept and kept == searched.screened)
      and are_asked_for(searched.dates, options)
      and is_asked_for(searched.plan, options)
      and searched.scales?.position == options.scales_at?.units
      and (searched.scales is not some(placed) or placed.are_on(searched.bridge.road))
  }

  // Nothing is printed until all of it has worked.
  claim if succeeds {
    station.records never failed and fault_log.faults never failed and search.run never failed
  }

  claim if succeeds { station.axles never failed }
  claim if succeeds { last report.write returned text and text == result }
  claim never uses Stdout

  plan = options.lanes else lanes.one_lane()
  bridge = Bridge { road: read_road(options.line, plan), max_length: options.max_length.units }
  scales = place_scales(bridge.road, options.scales_at)
  dates = Period { first: options.from.moment, last: options.before.moment - 1us }
  window = window_around(dates)
  (station_api, faults_api) = connect() catch e { fail Failure.bad_setup("{e}") }

  records = station.records(station_api, window, with_lanes: plan.is_named) catch e {
    fail Failure.bad_source("can't get the trucks: {e.operator_message()}")
  }

  faults = fault_log.faults(faults_api, window) catch e {
    fail Failure.bad_source("can't get the faulty periods: {e.operator_message()}")
  }

  screened = screening.screen(records, faults, dates, plan, scales) catch e {
    fail Failure.bad_source(describe_record(e))
  }

  prove every truck in screened.sound {
    if scales is some(placed) and is_ordinary(truck.time) {
      rolls_from(placed.position, bridge.road, truck)
    }
  } by {
    if scales is some(placed) { arrival_is_right(placed, bridge.road, truck) }
  }

  outcome = search.run(
    bridge,
    screened.sound,
    dates,
    options.top,
    group => station.axles(station_api, group),
  ) catch e {
    fail Failure.bad_source(match e {
      error.Error(reason) => "can't get the axles: {reason.operator_message()}"
      trucks.Misfit(misfit) => describe_misfit(misfit)
    })
  }

  survey = report.Survey { bridge, dates, window, faults, screened, plan, scales }
  report.write(survey, outcome)
}

fn describe_record(problem: screening.BadRecord) -> Text {
  match problem {
    :bad_lane(id) => "truck {id} has no usable lane, and isn't in a faulty period"
    :bad_speed(id) => "truck {id} has no usable speed, and isn't in a faulty period"
    :bad_weight(id) => "truck {id} has no usable weight, and isn't in a faulty period"
  }
}

fn describe_misfit(misfit: trucks.Misfit) -> Text {
  match misfit {
    :wrong_total(truck, total) =>
      "truck {truck.id} weighs {truck.weight} kg, but its axles add up to {total} kg"
    :too_long(truck, length) =>
      "truck {truck.id} is {Thousandths.units(length)} m long, so raise --max-length and try again"
  }
}

fn report_error(exit_code: u8, message: Str) -> u8 {
  io.report(exit_code, "heaviest-crossings: {system.unquoted_line(message)}")
}

fn main() -> u8 {
  claim before io.with_stdout(_) { run returned _ }
  claim if run failed _ { result == 1 or result == 2 }

  options = cli.read<Options>("heaviest-crossings") catch e { return cli.report(e) }
  text = run(options) catch failure {
    return match failure {
      :bad_source(message) => report_error(1, message)
      :bad_setup(message) => report_error(2, message)
    }
  }

  io.with_stdout(add => add(text)) catch e {
    return report_error(3, "the output is incomplete: {e}")
  }

  0
}
