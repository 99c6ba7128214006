// These tests run the real main on traffic in several lanes.
import server/scenarios { CommandResult, Peers }
import ./fakes { Fault, Pass, Servers, day, report_for, run, the_4th, truck, with_lanes }
import ./reports { figure, headlines, outside_warning }

with scenarios
with Peers = Servers {}

const two_lanes = "position_m,lane_1,lane_2\n0,0,0\n10,6,3\n30,0,0\n"

fn meeting() -> List<Pass> { [truck(1, 40, 2, 12h), truck(2, 40, 1, 12h + 500ms)] }

test "trucks that meet on the bridge each count by their own lane's line and direction" {
  Peers.passes = meeting()
  expect report_for(with_lanes) == """
    From 2026-05-04T00:00:00.000Z to 2026-05-05T00:00:00.000Z
    Sound trucks recorded: 2026-05-04T12:00:00.000Z to 2026-05-04T12:00:00.500Z
    Records: 2
    From faulty periods, and not ranked: 0
    In lanes off the bridge: 0
    Assessed by their axles: 2 trucks in 1 group
    Skipped by their bounds: 0 trucks in 0 groups
    Longest truck allowed for: 50 m
    Lanes: 1 up, 2 down, 3 off

    1. 3,295.0 kN·m at 2026-05-04T12:00:01.200Z, in a crossing of 2 trucks
       truck  lane  km/h  axle      kg    at m     kN·m
           1     2    72     1  10,000   6.000    176.5
           1     2    72     2  30,000  10.000    882.6
           2     1    72     1  10,000  14.000    470.7
           2     1    72     2  30,000  10.000  1,765.2

    """
}

test "two lanes may go the same way" {
  Peers.passes = meeting()
  expect report_for("{the_4th} --lanes 2:up,1:up").contains("""
    Lanes: 1 up, 2 up

    1. 2,765.5 kN·m at 2026-05-04T12:00:01.200Z, in a crossing of 2 trucks
       truck  lane  km/h  axle      kg    at m     kN·m
           1     2    72     1  10,000  24.000     88.3
           1     2    72     2  30,000  20.000    441.3
    """)
}

test "trucks in lanes of opposite signs relieve each other" {
  Peers.passes = meeting()
  expect headlines(report_for(with_lanes, two_lanes.replace(",3\n", ",-3\n")))
    == ["1. 1,176.8 kN·m at 2026-05-04T12:00:01.200Z, in a crossing of 2 trucks"]
}

test "a heavier group in a milder lane isn't fetched" {
  Peers.passes = [
    truck(1, 60, 2, 12h),
    truck(2, 40, 1, 13h),
    truck(3, 20, 1, 14h),
    truck(4, 28, 2, 14h),
  ]
  report = report_for("{with_lanes} --top 1")
  expect Peers.fetched == [2] and report.contains("3 trucks in 2 groups, none above 2,000.6 kN·m\n")
  expect headlines(report)
    == ["1. 2,235.9 kN·m at 2026-05-04T13:00:00.700Z, in a crossing of 1 truck"]
}

fn with_bypass() -> List<Pass> {
  [
    truck(1, 20, 1, 12h),
    truck(2, 80, 3, 12h + 1500ms),
    truck(3, 24, 1, 12h + 3s),
    truck(4, 40, 3, 13h),
    truck(5, 40, none, 13h),
  ]
}

test "a truck in an off lane is only counted, and a fault covers every lane" {
  Peers.passes = with_bypass()
  Peers.passes[1].speed = each("72", "null")
  Peers.faults = [Fault { from: day + 13h, to: day + 13h + 1m }]
  report = report_for(with_lanes)
  expect report.contains("""
    Records: 5
    From faulty periods, and not ranked: 2
    In lanes off the bridge: 1
    Assessed by their axles: 2 trucks in 1 group
    """)
  expect Peers.fetched.sorted() == [1, 3]
    and headlines(report) == [
      "1. 1,341.5 kN·m at 2026-05-04T12:00:03.700Z, in a crossing of 1 truck",
      "2. 1,118.0 kN·m at 2026-05-04T12:00:00.700Z, in a crossing of 1 truck",
    ]
}

test "a record with no usable lane stops the run, if the scales weren't faulty" {
  Peers.passes = with_bypass()
  expect run(with_lanes) == CommandResult {
    exit_code: 1,
    stderr: "heaviest-crossings: truck 5 has no usable lane, and isn't in a faulty period\n",
  }
}

test "a truck from the extra hour joins, gives a warning or is ignored, as its lane says" {
  alone = "1. 1,059.1 kN·m at 2026-05-05T00:00:00.950Z, in a crossing of 1 truck"
  together = "1. 3,295.0 kN·m at 2026-05-05T00:00:00.950Z, in a crossing of 2 trucks"
  (lane, speed, expected) = each(
    (1, "72", "{together}\n   Note: 1 of its trucks came from outside these dates."),
    (7, "72", "{alone}\n{outside_warning}"),
    (3, "null", "{alone}"),
  )
  Peers.passes = [truck(1, 40, 2, 24h - 250ms), Pass { ..truck(2, 40, lane, 24h + 250ms), speed }]
  report = report_for(with_lanes)
  expect report.contains("Records: 1\n") and report.contains("off the bridge: 0\n")
  expect headlines(report).join("\n") == expected
}

test "two records with one id and different lanes stop the run, but only with --lanes" {
  Peers.passes = [truck(1, 40, 1, 12h), truck(1, 40, each(some(2), some(3), some(700), none), 12h)]
  if each(true, false) {
    result = run(with_lanes)
    expect result.exit_code == 1 and result.stderr.contains("two different records of truck 1")
  } else {
    report = report_for(the_4th, two_lanes.replace("lane_1", "knm_per_kn"))
    expect report.contains("Records: 1\n") and not report.lower_ascii().contains("lane")
  }
}

// ## Drawn traffic, at the end of the dates

type Few = Int where 1 <= it <= 4
type Step = Int where -8 <= it <= 4
type StationLane = Int where 1 <= it <= 3
data Sketch { step: Step, load: Few, speed: Few?, lane: StationLane }

fn Step.time(self) -> Moment { day + 24h + 900ms * self }

// Only a truck in the off lane may have no speed.
fn Sketch.pass(self, id: Int) -> Pass {
  speed = if @speed is none and @lane == 3 { "null" } else { "{18 * (@speed else 4)}" }
  Pass { ..truck(id, 12 * @load, @lane, @step.time() - day), speed }
}

// Leaves out the counts that a truck in an off lane is part of.
fn findings(report: Str) -> Str {
  report.cut_text("Assessed by").1 else panic("there's no heading")
}

test "trucks in an off lane change nothing but the counts, which add up" (
  sketches: [Sketch; 10],
  fault: Step?,
  top: Few,
  scales: Step?,
) {
  placed = if scales is some(step) { " --scales-at {-9 * step}" } else { "" }
  if fault is some(step) {
    Peers.faults = [Fault { from: step.time(), to: step.time() + 1s }]
  }

  passes = List.filled_by(sketches.size, id => sketches[id].pass(id))
  Peers.passes = passes.filter(pass => pass.lane != 3)
  without = report_for("{with_lanes} --top {top}{placed}")
  fetched_without = Peers.fetched.sorted()

  Peers.passes = passes
  Peers.fetched = []
  report = report_for("{with_lanes} --top {top}{placed}")
  expect findings(report) == findings(without) and Peers.fetched.sorted() == fetched_without

  inside = passes.filter(pass => pass.time < day + 24h)
  sound = inside.filter(pass => not Peers.faults.any(logged => logged.has(pass.time)))
  expect figure(report, "Records:") == F64(inside.size)
  expect figure(report, "not ranked:") == F64(inside.size - sound.size)
  expect figure(report, "off the bridge:") == F64(sound.count(pass => pass.lane == 3))
  expect figure(report, "their axles:") + figure(report, "their bounds:")
    == F64(sound.count(pass => pass.lane != 3))
}

test "it's the same bridge if the line is written from its other end, and the lanes turned around" (
  sketches: [Sketch; 10],
  top: Few,
) {
  Peers.passes = List.filled_by(sketches.size, id => sketches[id].pass(id))
  turned = "position_m,lane_1,lane_2\n0,0,0\n20,6,3\n30,0,0\n"
  expect headlines(report_for("{with_lanes} --top {top}"))
    == headlines(report_for("{the_4th} --lanes 1:down,2:up,3:off --top {top}", turned))
}
