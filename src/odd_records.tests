// These tests run the real main on records that can't be taken at their word.
import json
import server/scenarios { CommandResult, Peers }
import ./end_to_end/fakes { Fault, Pass, Servers, day, report_for, run, the_4th, with_lanes }
import ./end_to_end/reports { faulty_warning, headlines, outside_warning, overlap_warning }

with scenarios
with Peers = Servers {}

// ## Trucks that overlap in one lane

fn expect_one_crossing(options: Str, effect: Str, notices: [Str]) {
  lines = headlines(report_for(options))
  expect lines[0].starts_with("1. {effect} kN·m") and lines[1..].join("\n") == notices.join("\n")
}

test "a truck that drives through another is listed with a warning, but only with --lanes" {
  Peers.passes = [
    Pass { id: 1, time: day + 12h },
    Pass { id: 2, time: day + 12h + 2500ms, speed: "90" },
  ]
  if each(true, false) {
    expect report_for("{with_lanes} --scales-at -240") == """
      From 2026-05-04T00:00:00.000Z to 2026-05-05T00:00:00.000Z
      Sound trucks recorded: 2026-05-04T12:00:00.000Z to 2026-05-04T12:00:02.500Z
      Records: 2
      From faulty periods, and not ranked: 0
      In lanes off the bridge: 0
      Assessed by their axles: 2 trucks in 1 group
      Skipped by their bounds: 0 trucks in 0 groups
      Longest truck allowed for: 50 m
      Lanes: 1 up, 2 down, 3 off
      Scales at: -240 m

      1. 4,354.2 kN·m at 2026-05-04T12:00:12.660Z, in a crossing of 2 trucks
         Warning: two trucks overlap in one lane, so this may not have happened.
         truck  lane  km/h  axle      kg    at m     kN·m
             1     1    72     1  10,000  13.200    494.3
             1     1    72     2  30,000   9.200  1,624.0
             2     1    90     1  10,000  14.000    470.7
             2     1    90     2  30,000  10.000  1,765.2

      """
  } else {
    expect_one_crossing("{the_4th} --scales-at -240", "4,354.2", [])
  }
}

test "a truck that's recorded under two ids has the warning" {
  Peers.passes = [Pass { id: 1, time: day + 12h }, Pass { id: 2, time: day + 12h }]
  expect_one_crossing(with_lanes, "4,471.8", [overlap_warning])
}

test "trucks may be side by side in two lanes" {
  Peers.passes = [Pass { id: 1, time: day + 12h }, Pass { id: 2, time: day + 12h, lane: 2 }]
  expect_one_crossing("{the_4th} --lanes 1:up,2:up", "3,353.9", [])
}

test "trucks that touch have the warning" {
  Peers.passes = [Pass { id: 1, time: day + 12h }, Pass { id: 2, time: day + 12h + 200ms }]
  expect_one_crossing(with_lanes, "4,001.1", [overlap_warning])
}

test "trucks that are 1 mm apart have none" {
  Peers.passes = [Pass { id: 1, time: day + 12h }, Pass { id: 2, time: day + 12h + 200_050us }]
  expect_one_crossing(with_lanes, "4,001.0", [])
}

test "a truck reaches to its last axle, even if that's not yet on the bridge" {
  Peers.passes = [
    Pass { id: 1, time: day + 12h, axles: [(0, 30_000), (40, 10_000)] },
    Pass { id: 2, time: day + 12h + 500ms },
  ]
  expect_one_crossing(with_lanes, "2,765.5", [overlap_warning])
}

test "the warning comes once, after the others and before the note" {
  Peers.passes = [
    Pass { id: 1, time: day + 24h - 1us },
    Pass { id: 2, time: day + 24h - 1us },
    Pass { id: 3, time: day + 24h },
    Pass { id: 4, time: day + 24h + 100ms, speed: "null" },
  ]
  Peers.faults = [Fault { from: day + 24h + 1s, to: day + 25h }]
  expect headlines(report_for(with_lanes))[1..] == [
    faulty_warning,
    outside_warning,
    overlap_warning,
    "   Note: 1 of its trucks came from outside these dates.",
  ]
}

type Few = Int where 1 <= it <= 4
type Step = Int where 0 <= it <= 15

// In whole meters at 20 m/s, trucks often just touch. Some are longer than the bridge.
data Sketch { step: Step, is_down: Bool, is_slow: Bool, front: Few, spacing: Few }

fn Sketch.length(self) -> Int { [0, 4, 12, 40][@spacing - 1] }

fn Sketch.pass(self, id: Int) -> Pass {
  Pass {
    id,
    time: day + 12h + 200ms * @step,
    lane: if @is_down { 2 } else { 1 },
    speed: if @is_slow { "36" } else { "72" },
    axles: [(0, 8_000 * @front), (@length(), 40_000 - 8_000 * @front)],
  }
}

// A truck as a row of its table shows it, with its ends as positions in millimeters.
data Shape { id: Int, lane: Text, low: Int, high: Int }

fn shape_in(line: Str, sketches: [Sketch]) -> Shape? {
  [id_word, lane, _, axle, _, meters, _] = line.words().list() else return none
  (id, at) = (try id_word.to_int(), try meters.replace(".", "").to_int())

  // Going up, the first axle is at the truck's high end.
  length = sketches[id].length() * 1_000
  low = if (axle == "1") == (lane == "1") { at - length } else { at }
  Shape { id, lane, low, high: low + length }
}

test "a crossing has the warning just if its table puts two trucks in one place" (
  sketches: [Sketch; 5],
  scales: Step?,
) {
  Peers.passes = List.filled_by(sketches.size, id => sketches[id].pass(id))
  placed = if scales is some(step) { " --scales-at {30 - 10 * step}" } else { "" }
  for entry in report_for("{with_lanes}{placed}").split_text("\n\n").list()[1..] {
    shapes = entry.lines().filter_map(line => shape_in(line, sketches))
    is_impossible = shapes.any(one => shapes.any(other => {
      one.id != other.id and one.lane == other.lane and one.low <= other.low <= one.high
    }))

    expect shapes.size > 0 and entry.count(overlap_warning) == if is_impossible { 1 } else { 0 }
  }
}

// ## Dates that the records don't cover

fn expect_recorded(options: Str, times: Str) {
  expect report_for(options).lines()[1] == "Sound trucks recorded: {times}"
}

// Only trucks 3 and 4 are sound and inside the dates.
fn set_sparse_day() {
  Peers.faults = [Fault { from: day + 9h + 59m, to: day + 10h + 1m }]
  Peers.passes = [
    Pass { id: 1, time: day + 9h, lane: 3 },
    Pass { id: 2, time: day + 10h },
    Pass { id: 3, time: day + 12h },
    Pass { id: 4, time: day + 12h + 30s, lane: 2 },
    Pass { id: 5, time: day + 24h + 30m },
  ]
}

test "the heading has the first and last recorded times, whatever crosses first or is skipped" {
  set_sparse_day()
  (top, fetched) = each((10, 2), (1, 1))
  expect report_for("{with_lanes} --scales-at -1000 --top {top}").starts_with("""
    From 2026-05-04T00:00:00.000Z to 2026-05-05T00:00:00.000Z
    Sound trucks recorded: 2026-05-04T12:00:00.000Z to 2026-05-04T12:00:30.000Z
    Records: 4

    """)
  expect Peers.fetched.size == fetched
}

test "a station with one day of the years that were asked for says so" {
  Peers.passes = [Pass { id: 1, time: day + 12h }, Pass { id: 2, time: day + 12h + 30s + 1us }]
  expect_recorded(
    "--from 2026-05-04 --before 2030-01-01",
    "2026-05-04T12:00:00.000Z to 2026-05-04T12:00:30.000001Z",
  )
}

test "one sound truck gives both times" {
  set_sparse_day()
  Peers.passes.retain(pass => pass.id != 4)
  expect_recorded(
    "{with_lanes} --scales-at -1000",
    "2026-05-04T12:00:00.000Z to 2026-05-04T12:00:00.000Z",
  )
}

test "with no sound truck inside the dates, there are no times" {
  set_sparse_day()
  Peers.passes.retain(pass => pass.id != 3 and pass.id != 4)
  expect_recorded("{with_lanes} --scales-at -1000", "none")
}

type StationLane = Int where 1 <= it <= 3

// The steps are 20 s apart, on both sides of each end of the dates.
data Sighting { step: Step, is_late: Bool, lane: StationLane }

fn Sighting.after(self) -> Duration {
  20s * (@step - 8) + if @is_late { 24h } else { 0s }
}

test "the heading's times are those of the first and last sound trucks inside the dates" (
  sightings: [Sighting; 6],
  faulty: Sighting,
  scales: Step?,
  top: Few,
) {
  Peers.faults = [Fault { from: day + faulty.after(), to: day + faulty.after() + 1m }]
  Peers.passes = List.filled_by(sightings.size, id => Pass {
    id,
    time: day + sightings[id].after(),
    lane: sightings[id].lane,
  })

  times = sightings
    .filter(one => one.lane != 3 and 0s <= one.after() < 24h)
    .filter(one => not (0s <= one.after() - faulty.after() <= 1m))
    .map(one => day + one.after())
    .sorted()

  placed = if scales is some(step) { " --scales-at {130 * step - 1_000}" } else { "" }
  expected = if times.is_empty() { "none" } else { "{times[0]} to {times[times.size - 1]}" }
  expect_recorded("{with_lanes} --top {top}{placed}", expected)
}

// ## Junk for a speed or a weight

// Returns truck 2 with each kind of junk in turn, and the field that has it.
fn spoiled(after: Duration, lane: Int = 1) -> (Pass, Text) {
  (pass, junk) =
    (Pass { id: 2, time: day + after, lane }, each(`"ERR"`, `"72"`, "true", `{}`, "[1]", "1e999"))
  each((Pass { ..pass, speed: junk }, "speed"), (Pass { ..pass, weight: junk }, "weight"))
}

const truck_1_alone = "1. 2,235.9 kN·m at 2026-05-04T12:00:00.700Z, in a crossing of 1 truck"

test "junk from a faulty period is counted as faulty" {
  Peers.passes = [Pass { id: 1, time: day + 12h }, spoiled(13h).0]
  Peers.faults = [Fault { from: day + 12h + 59m, to: day + 13h + 1m }]
  report = report_for(each(with_lanes, the_4th))
  expect report.contains("Records: 2\nFrom faulty periods, and not ranked: 1\n")
  expect headlines(report) == [truck_1_alone] and Peers.fetched == [1]
}

test "junk from an off lane is counted as off the bridge" {
  Peers.passes = [Pass { id: 1, time: day + 12h }, spoiled(13h, lane: 3).0]
  report = report_for(with_lanes)
  expect report.contains("Records: 2\n") and report.contains("off the bridge: 1\n")
  expect headlines(report) == [truck_1_alone] and Peers.fetched == [1]
}

test "junk from sound scales stops the run, with a message that names the truck" {
  (pass, field) = spoiled(13h)
  Peers.passes = [Pass { id: 1, time: day + 12h }, pass]
  expect run(with_lanes) == CommandResult {
    exit_code: 1,
    stderr: "heaviest-crossings: truck 2 has no usable {field}, and isn't in a faulty period\n",
  }
}

test "junk from the extra hours is left out, with a warning" {
  Peers.passes = [Pass { id: 1, time: day + 24h - 1s }, spoiled(24h).0]
  expect report_for(with_lanes).contains("Records: 1\n")
  expect_one_crossing(with_lanes, "2,235.9", [outside_warning])
}

// Any JSON value at all, or a number that may be too large for a float.
type Value = sample(json.Sample) | number(digits: Int, exponent: i16)

fn Value.text(self) -> Text {
  match self {
    :sample(sample) => json.encode(sample.tree())
    :number(digits, exponent) => "{digits}e{exponent}"
  }
}

test "no speed or weight from a faulty period or an off lane changes the report" (
  values: [Value; 4],
  is_late: Bool,
) {
  after = if is_late { 24h } else { 12h }
  Peers.faults = [Fault { from: day + after, to: day + after }]
  Peers.passes = [
    Pass { id: 1, time: day + after - 1s },
    Pass { id: 2, time: day + after },
    Pass { id: 3, time: day + after + 1ms, lane: 3 },
  ]
  expected = report_for(with_lanes)

  // Each comes twice, since a record never contradicts itself.
  for at in 0..2 {
    (speed, weight) = (values[2 * at].text(), values[2 * at + 1].text())
    Peers.passes[at + 1] = Pass { ..Peers.passes[at + 1], speed, weight }
  }

  Peers.passes = Peers.passes + Peers.passes
  expect report_for(with_lanes) == expected
}

test "anything but a number does what null does, wherever its record is" (
  sample: json.Sample,
  is_speed: Bool,
  is_late: Bool,
  has_lanes: Bool,
) {
  // A number is put in quotes.
  text = json.encode(sample.tree())
  junk = if text[0] is '-' | '0'..='9' { json.quote(text) } else { text }

  pass = Pass { id: 2, time: day + if is_late { 24h } else { 24h - 1ms } }
  results = [junk, "null"].map(value => {
    odd = if is_speed { Pass { ..pass, speed: value } } else { Pass { ..pass, weight: value } }
    Peers.passes = [Pass { id: 1, time: day + 24h - 1s }, odd]
    run(if has_lanes { with_lanes } else { the_4th })
  })

  expect results[0] == results[1] and results[0].exit_code == if is_late { 0 } else { 1 }
}
