// These tests run the real main on traffic at the ends of the dates.
import server/scenarios { Peers }
import ../crossings { Crossing }
import ./fakes { Fault, Pass, Servers, day, report_for, the_4th }
import ./reports { faulty_warning, figure, headlines, outside_warning }
import ../periods { Period }
import ../samples { road_of, morning, vehicle }

with scenarios
with Peers = Servers {}

// The start of 2026-05-05, in UTC.
const midnight = day + 24h

const the_5th = "--from 2026-05-05 --before 2026-05-06"
const midspan = "position_m,knm_per_kn\n0,0\n15,7.5\n30,0\n"

// It has two equal axles, 4 m apart.
fn truck(id: Int, after_midnight: Duration, tonnes: Int, speed: Str = "72") -> Pass {
  axles: List<(Int, Int)> = [(0, 500 * tonnes), (4, 500 * tonnes)]
  Pass { id, time: midnight + after_midnight, lane: none, speed, axles }
}

fn pair_at_midnight() -> List<Pass> {
  [truck(1, -12h, 40), truck(2, -50ms, 30), truck(3, 50ms, 30), truck(4, 12h, 40)]
}

test "two trucks that share the bridge across midnight are on both days' lists" {
  Peers.passes = pair_at_midnight()
  (options, first_day, next_day, first_time, last_time) = each(
    (the_4th, "04", "05", "2026-05-04T12:00:00.000Z", "2026-05-04T23:59:59.950Z"),
    (the_5th, "05", "06", "2026-05-05T00:00:00.050Z", "2026-05-05T12:00:00.000Z"),
  )
  expect report_for("{options} --top 1", midspan) == """
    From 2026-05-{first_day}T00:00:00.000Z to 2026-05-{next_day}T00:00:00.000Z
    Sound trucks recorded: {first_time} to {last_time}
    Records: 2
    From faulty periods, and not ranked: 0
    Assessed by their axles: 1 truck in 1 group
    Skipped by their bounds: 1 truck in 1 group, none above 2,942.0 kN·m
    Longest truck allowed for: 50 m

    1. 3,824.6 kN·m at 2026-05-05T00:00:00.800Z, in a crossing of 2 trucks
       Note: 1 of its trucks came from outside these dates.
       truck  km/h  axle      kg    at m     kN·m
           2    72     1  15,000  17.000    956.1
           2    72     2  15,000  13.000    956.1
           3    72     1  15,000  15.000  1,103.2
           3    72     2  15,000  11.000    809.0

    """
  expect Peers.fetched.sorted() == [2, 3]
}

fn chain() -> List<Pass> {
  [truck(1, -500ms, 10), truck(2, 1s, 10), truck(3, 2500ms, 60), truck(4, 10m, 90)]
}

fn expect_one_record(report: Str) {
  expect report.contains("Records: 1\n") and report.contains("bounds: 0 trucks in 0 groups\n")
}

test "a crossing is listed whole, though its truck from inside the dates left before the worst" {
  Peers.passes = chain()
  report = report_for(the_4th, midspan)
  expect_one_record(report)
  expect Peers.fetched.sorted() == [1, 2, 3]
    and headlines(report) == [
      "1. 3,824.6 kN·m at 2026-05-05T00:00:03.250Z, in a crossing of 3 trucks",
      "   Note: 2 of its trucks came from outside these dates.",
    ]
}

test "a heavy truck that comes after the dates, to an empty bridge, isn't listed" {
  Peers.passes = chain().filter(pass => pass.id != 2)
  report = report_for(the_4th, midspan)
  expect_one_record(report)
  expect Peers.fetched.sorted() == [1, 3]
    and headlines(report) == ["1. 637.4 kN·m at 2026-05-05T00:00:00.250Z, in a crossing of 1 truck"]
}

test "a crawling truck from the extra hour joins, with a warning that it might have come sooner" {
  Peers.passes = [truck(1, -25m, 30, speed: "0.036"), truck(2, 0s, 30)]
  report = report_for(the_5th, midspan)
  expect_one_record(report)
  expect headlines(report) == [
    "1. 3,824.6 kN·m at 2026-05-05T00:00:00.750Z, in a crossing of 2 trucks",
    outside_warning,
    "   Note: 1 of its trucks came from outside these dates.",
  ]
}

test "the first instant of the extra hours is read, and the one that ends them isn't" {
  // At this speed, a truck is on the bridge for nearly two hours.
  times = [-1h - 1us, -1h, 0s, 1h + 1s - 1us, 1h + 1s]
  Peers.passes = List.filled_by(5, at => truck(at + 1, times[at], 30, speed: "0.018"))
  report = report_for("--from 2026-05-05 --before 2026-05-05T00:00:01Z", midspan)
  expect Peers.fetched.sorted() == [2, 3, 4]
  expect headlines(report)[1..]
    == [outside_warning, "   Note: 2 of its trucks came from outside these dates."]
}

test "the widest dates still ask the servers for times that they can read" {
  Peers.passes = pair_at_midnight()
  expect report_for("--from 0000-01-01 --before 9999-12-31T23:59:59.999999Z", midspan)
    .contains("Records: 4\n")
}

// Runs the 4th, on which truck 2 has to be ranked alone.
fn expect_truck_2_alone(warnings: List<Text>) {
  report = report_for("{the_4th} --top 10", midspan)
  expect report.contains("Records: 2\nFrom faulty periods, and not ranked: 0\n")
  expect Peers.fetched == [1, 2]
    and headlines(report)
      == [
        "1. 2,549.7 kN·m at 2026-05-04T12:00:00.750Z, in a crossing of 1 truck",
        "2. 1,912.3 kN·m at 2026-05-05T00:00:00.700Z, in a crossing of 1 truck",
      ] + warnings
}

test "a faulty record in the extra hours is left out with a warning, and isn't counted" {
  Peers.passes = pair_at_midnight()
  Peers.passes[2].speed = each("72", "null")
  Peers.faults = [Fault { from: midnight + 10ms, to: each(some(midnight + 10m), none) }]
  expect_truck_2_alone([faulty_warning])
}

test "an unusable record in the extra hours is left out with a warning, and the run goes on" {
  Peers.passes = pair_at_midnight()
  Peers.passes[2] = each(truck(3, 50ms, 30, speed: "null"), truck(3, 50ms, 0))
  expect_truck_2_alone([outside_warning])
}

test "a crossing at the end of the dates has no warning if nothing came to join it" {
  Peers.passes = pair_at_midnight().filter(pass => pass.id != 3)
  expect_truck_2_alone([])
}

// ## Drawn traffic, at each end of the dates and of the extra hours

type Edge = first_hour | from | before | last_hour
type Step = Int where -4 <= it <= 4
type Few = Int where 1 <= it <= 4
data Place { edge: Edge, step: Step }

// At these speeds a truck is on the bridge for 1.7 to 6.8 s, so many share it.
data Sketch { place: Place, load: Few, speed: Few }

fn Place.moment(self, dates: Period) -> Moment {
  700ms * @step + match @edge {
    :first_hour => dates.first - 1h
    :from => dates.first
    :before => dates.last + 1us
    :last_hour => dates.last + 1us + 1h
  }
}

fn is_faulty(pass: Pass) -> Bool { Peers.faults.any(fault => fault.has(pass.time)) }

// The first `unusable` of the trucks have no speed, unless that would stop the run.
fn set_passes(dates: Period, sketches: [Sketch], unusable: Int) {
  for id, sketch in sketches {
    after_midnight = sketch.place.moment(dates) - midnight
    var pass = truck(id, after_midnight, 10 * sketch.load, "{18 * sketch.speed}")
    if id < unusable and (is_faulty(pass) or not dates.has(pass.time)) { pass.speed = "null" }

    Peers.passes.push(pass)
  }
}

// Returns every crossing that these trucks make, worst first. It knows nothing of the dates.
fn crossings_of(passes: [Pass], scales_m: Int) -> List<Crossing> {
  vehicles = passes.map(pass => {
    (kg, kmh) = (pass.axles[0].1, pass.kmh())
    lead = 3600ms * -scales_m / kmh
    vehicle(
      pass.id,
      pass.time + lead - morning,
      [(0, kg), (4_000, kg)],
      speed: kmh * 1_000,
      lead: lead,
    )
  })

  road = road_of([(0, 0), (15_000, 7_500_000), (30_000, 0)])
  crossings.find(road, vehicles.sorted_by(one => one.truck.arrival))
    .sorted_by(crossing => (-crossing.severity, crossing.moment))
}

test "wherever the dates fall, the list has the worst whole crossings with a truck in them" (
  sketches: [Sketch; 12],
  fault: Place?,
  unusable: Few?,
  length: Few,
  top: Few,
  scales: Step?,
) {
  // The shortest of these lets one crossing span both ends.
  before = midnight + [1s, 4s, 1m, 24h][length - 1]
  dates = Period { first: midnight, last: before - 1us }
  if fault is some(place) {
    Peers.faults = [Fault { from: place.moment(dates), to: place.moment(dates) + 1400ms }]
  }

  set_passes(dates, sketches, unusable else 0)

  // These are whole microseconds from the bridge at every speed.
  scales_m = 15 * (scales else 0)
  placed = if scales is none { "" } else { " --scales-at {scales_m}" }
  report = report_for("--from {midnight} --before {before} --top {top}{placed}", midspan)

  inside = Peers.passes.filter(pass => dates.has(pass.time))
  faulty_count = inside.count(is_faulty)
  expect figure(report, "Records:") == F64(inside.size)
  expect figure(report, "not ranked:") == F64(faulty_count)
  expect figure(report, "their axles:") == F64(inside.count(one => Peers.fetched.has(one.id)))
  expect figure(report, "their axles:") + figure(report, "their bounds:")
    == F64(inside.size - faulty_count)

  sound = Peers.passes.filter(
    pass => midnight - 1h <= pass.time < before + 1h
      and not is_faulty(pass)
      and pass.speed != "null"
  )
  expect Peers.fetched.all(id => sound.any(pass => pass.id == id))

  wanted = crossings_of(sound, scales_m)
    .filter(crossing => crossing.trucks.any(one => dates.has(one.time)))
  entries = report.split_text("\n\n").filter(entry => entry.contains("in a crossing of"))
  expect entries.size == min(top, wanted.size)
  for at, entry in entries {
    crossing = wanted[at]
    expect entry.contains(" at {crossing.moment}, in a crossing of {crossing.trucks.size} truck")

    // The report rounds to 0.1 kN·m.
    expect (figure(entry, "{at + 1}.") - F64(Int(crossing.effect)) * 9.80665e-9).abs() <= 0.0501

    outside_count = crossing.trucks.count(one => not dates.has(one.time))
    expect if outside_count == 0 {
      not entry.contains("Note")
    } else {
      figure(entry, "Note:") == F64(outside_count)
    }
  }
}
