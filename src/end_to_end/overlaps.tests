// These tests run the real main on trucks that seem to overlap in one lane.
import server/scenarios { Peers }
import ./fakes { Fault, Pass, Servers, day, report_for, the_4th, with_lanes }
import ./reports {
  expect_one_crossing, faulty_warning, headlines, outside_warning, overlap_warning,
}

with scenarios
with Peers = Servers {}

test "a truck that drives through another is listed with a warning, but only with --lanes" {
  Peers.passes = [
    Pass { id: 1, time: day + 12h },
    Pass { id: 2, time: day + 12h + 2500ms, speed: "90" },
  ]
  if each(true, false) {
    expect report_for("{with_lanes} --scales-at -240") == """
      From 2026-05-04T00:00:00.000Z to 2026-05-05T00:00:00.000Z
      Sound trucks recorded: 2026-05-04T12:00:00.000Z to 2026-05-04T12:00:02.500Z
      Records: 2
      From faulty periods, and not ranked: 0
      In lanes off the bridge: 0
      Assessed by their axles: 2 trucks in 1 group
      Skipped by their bounds: 0 trucks in 0 groups
      Longest truck allowed for: 50 m
      Lanes: 1 up, 2 down, 3 off
      Scales at: -240 m

      1. 4,354.2 kN·m at 2026-05-04T12:00:12.660Z, in a crossing of 2 trucks
         Warning: two trucks overlap in one lane, so this may not have happened.
         truck  lane  km/h  axle      kg    at m     kN·m
             1     1    72     1  10,000  13.200    494.3
             1     1    72     2  30,000   9.200  1,624.0
             2     1    90     1  10,000  14.000    470.7
             2     1    90     2  30,000  10.000  1,765.2

      """
  } else {
    expect_one_crossing(report_for("{the_4th} --scales-at -240"), "4,354.2", [])
  }
}

test "a truck that's recorded under two ids has the warning" {
  Peers.passes = [Pass { id: 1, time: day + 12h }, Pass { id: 2, time: day + 12h }]
  expect_one_crossing(report_for(with_lanes), "4,471.8", [overlap_warning])
}

test "trucks may be side by side in two lanes" {
  Peers.passes = [Pass { id: 1, time: day + 12h }, Pass { id: 2, time: day + 12h, lane: 2 }]
  expect_one_crossing(report_for("{the_4th} --lanes 1:up,2:up"), "3,353.9", [])
}

test "trucks that touch have the warning" {
  Peers.passes = [Pass { id: 1, time: day + 12h }, Pass { id: 2, time: day + 12h + 200ms }]
  expect_one_crossing(report_for(with_lanes), "4,001.1", [overlap_warning])
}

test "trucks that are 1 mm apart have none" {
  Peers.passes = [Pass { id: 1, time: day + 12h }, Pass { id: 2, time: day + 12h + 200_050us }]
  expect_one_crossing(report_for(with_lanes), "4,001.0", [])
}

test "a truck reaches to its last axle, even if that's not yet on the bridge" {
  Peers.passes = [
    Pass { id: 1, time: day + 12h, axles: [(0, 30_000), (40, 10_000)] },
    Pass { id: 2, time: day + 12h + 500ms },
  ]
  expect_one_crossing(report_for(with_lanes), "2,765.5", [overlap_warning])
}

test "the warning comes once, after the others and before the note" {
  Peers.passes = [
    Pass { id: 1, time: day + 24h - 1us },
    Pass { id: 2, time: day + 24h - 1us },
    Pass { id: 3, time: day + 24h },
    Pass { id: 4, time: day + 24h + 100ms, speed: "null" },
  ]
  Peers.faults = [Fault { from: day + 24h + 1s, to: day + 25h }]
  expect headlines(report_for(with_lanes))[1..] == [
    faulty_warning,
    outside_warning,
    overlap_warning,
    "   Note: 1 of its trucks came from outside these dates.",
  ]
}

type Few = Int where 1 <= it <= 4
type Step = Int where 0 <= it <= 15

// In whole meters at 20 m/s, trucks often just touch. Some are longer than the bridge.
data Sketch { step: Step, is_down: Bool, is_slow: Bool, front: Few, spacing: Few }

fn Sketch.length(self) -> Int { [0, 4, 12, 40][@spacing - 1] }

fn Sketch.pass(self, id: Int) -> Pass {
  Pass {
    id,
    time: day + 12h + 200ms * @step,
    lane: if @is_down { 2 } else { 1 },
    speed: if @is_slow { "36" } else { "72" },
    axles: [(0, 8_000 * @front), (@length(), 40_000 - 8_000 * @front)],
  }
}

// A truck as a row of its table shows it, with its ends as positions in millimeters.
data Shape { id: Int, lane: Text, low: Int, high: Int }

fn shape_in(line: Str, sketches: [Sketch]) -> Shape? {
  [id_word, lane, _, axle, _, meters, _] = line.words().list() else return none
  (id, at) = (try id_word.to_int(), try meters.replace(".", "").to_int())

  // Going up, the first axle is at the truck's high end.
  length = sketches[id].length() * 1_000
  low = if (axle == "1") == (lane == "1") { at - length } else { at }
  Shape { id, lane, low, high: low + length }
}

test "a crossing has the warning just if its table puts two trucks in one place" (
  sketches: [Sketch; 5],
  scales: Step?,
) {
  Peers.passes = List.filled_by(sketches.size, id => sketches[id].pass(id))
  placed = if scales is some(step) { " --scales-at {30 - 10 * step}" } else { "" }
  for entry in report_for("{with_lanes}{placed}").split_text("\n\n").list()[1..] {
    shapes = entry.lines().filter_map(line => shape_in(line, sketches))
    is_impossible = shapes.any(one => shapes.any(other => {
      one.id != other.id and one.lane == other.lane and one.low <= other.low <= one.high
    }))

    expect shapes.size > 0 and entry.count(overlap_warning) == if is_impossible { 1 } else { 0 }
  }
}
