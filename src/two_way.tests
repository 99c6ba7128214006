// These tests run the real main on traffic in several lanes, and with the scales in several places.
import time
import server/scenarios { CommandResult, Peers }
import ./end_to_end/fakes {
  Fault, Pass, Servers, day, expect_failure, report_for, run, run_without_urls, the_4th, truck,
  with_lanes,
}
import ./end_to_end/reports { faulty_warning, figure, headlines, outside_warning, overlap_warning }

with scenarios
with Peers = Servers {}

const two_lanes = "position_m,lane_1,lane_2\n0,0,0\n10,6,3\n30,0,0\n"

test "the lanes and their columns are checked before the settings" {
  (named, line, message) = each(
    ("1:up,2:down,1:down", two_lanes, "--lanes"),
    ("1:off,2:off", two_lanes, "--lanes"),
    ("-1:up", two_lanes, "--lanes"),
    ("", two_lanes, "--lanes"),
    ("1:up,2:down", "position_m,knm_per_kn,lane_1\n0,0,0\n10,6,6\n30,0,0\n", "lane_2"),
    ("1:up,2:off", "position_m,lane_1,lane_2\n0,0,0\n10,0,3\n", "every value is 0"),
    (
      "99:down,3:off,0:up",
      "lane_99,position_m,lane_0,lane_5\n0,0,0,a\n-3,10,0,b\n0,30,0,c\n",
      "STATION_URL",
    ),
  )
  expect_failure(run_without_urls("{the_4th} --lanes {named}", line), 2, message)
}

test "a long line and a long list are checked before the settings" {
  rows = List.filled_by(1_001, x => "{x},{F64(min(x, 1_000 - x)) / 2.0}\n").join("")
  repeated = rows.replace("699,150.5\n", "699,150.5\n699,150.5\n")
  (options, body, message) = each(
    (the_4th, rows[..], "STATION_URL"),
    (the_4th, repeated[..], "influence line"),
    ("{the_4th} --top 1000000", "0,0\n10,6\n30,0\n", "STATION_URL"),
    ("{the_4th} --top 0", "0,0\n10,6\n30,0\n", "--top"),
  )
  expect_failure(run_without_urls(options, "position_m,knm_per_kn\n{body}"), 2, message)
}

fn meeting() -> List<Pass> { [truck(1, 40, 2, 12h), truck(2, 40, 1, 12h + 500ms)] }

test "trucks that meet on the bridge each count by their own lane's line and direction" {
  Peers.passes = meeting()
  expect report_for(with_lanes) == """
    From 2026-05-04T00:00:00.000Z to 2026-05-05T00:00:00.000Z
    Sound trucks recorded: 2026-05-04T12:00:00.000Z to 2026-05-04T12:00:00.500Z
    Records: 2
    From faulty periods, and not ranked: 0
    In lanes off the bridge: 0
    Assessed by their axles: 2 trucks in 1 group
    Skipped by their bounds: 0 trucks in 0 groups
    Longest truck allowed for: 50 m
    Lanes: 1 up, 2 down, 3 off

    1. 3,295.0 kN·m at 2026-05-04T12:00:01.200Z, in a crossing of 2 trucks
       truck  lane  km/h  axle      kg    at m     kN·m
           1     2    72     1  10,000   6.000    176.5
           1     2    72     2  30,000  10.000    882.6
           2     1    72     1  10,000  14.000    470.7
           2     1    72     2  30,000  10.000  1,765.2

    """
}

test "two lanes may go the same way" {
  Peers.passes = meeting()
  expect report_for("{the_4th} --lanes 2:up,1:up").contains("""
    Lanes: 1 up, 2 up

    1. 2,765.5 kN·m at 2026-05-04T12:00:01.200Z, in a crossing of 2 trucks
       truck  lane  km/h  axle      kg    at m     kN·m
           1     2    72     1  10,000  24.000     88.3
           1     2    72     2  30,000  20.000    441.3
    """)
}

test "trucks in lanes of opposite signs relieve each other" {
  Peers.passes = meeting()
  expect headlines(report_for(with_lanes, two_lanes.replace(",3\n", ",-3\n")))
    == ["1. 1,176.8 kN·m at 2026-05-04T12:00:01.200Z, in a crossing of 2 trucks"]
}

test "a heavier group in a milder lane isn't fetched" {
  Peers.passes = [
    truck(1, 60, 2, 12h),
    truck(2, 40, 1, 13h),
    truck(3, 20, 1, 14h),
    truck(4, 28, 2, 14h),
  ]
  report = report_for("{with_lanes} --top 1")
  expect Peers.fetched == [2] and report.contains("3 trucks in 2 groups, none above 2,000.6 kN·m\n")
  expect headlines(report)
    == ["1. 2,235.9 kN·m at 2026-05-04T13:00:00.700Z, in a crossing of 1 truck"]
}

fn with_bypass() -> List<Pass> {
  [
    truck(1, 20, 1, 12h),
    truck(2, 80, 3, 12h + 1500ms),
    truck(3, 24, 1, 12h + 3s),
    truck(4, 40, 3, 13h),
    truck(5, 40, none, 13h),
  ]
}

test "a truck in an off lane is only counted, and a fault covers every lane" {
  Peers.passes = with_bypass()
  Peers.passes[1].speed = each("72", "null")
  Peers.faults = [Fault { from: day + 13h, to: day + 13h + 1m }]
  report = report_for(with_lanes)
  expect report.contains("""
    Records: 5
    From faulty periods, and not ranked: 2
    In lanes off the bridge: 1
    Assessed by their axles: 2 trucks in 1 group
    """)
  expect Peers.fetched.sorted() == [1, 3]
    and headlines(report) == [
      "1. 1,341.5 kN·m at 2026-05-04T12:00:03.700Z, in a crossing of 1 truck",
      "2. 1,118.0 kN·m at 2026-05-04T12:00:00.700Z, in a crossing of 1 truck",
    ]
}

test "a record with no usable lane stops the run, if the scales weren't faulty" {
  Peers.passes = with_bypass()
  expect run(with_lanes) == CommandResult {
    exit_code: 1,
    stderr: "heaviest-crossings: truck 5 has no usable lane, and isn't in a faulty period\n",
  }
}

test "a truck from the extra hour joins, gives a warning or is ignored, as its lane says" {
  alone = "1. 1,059.1 kN·m at 2026-05-05T00:00:00.950Z, in a crossing of 1 truck"
  together = "1. 3,295.0 kN·m at 2026-05-05T00:00:00.950Z, in a crossing of 2 trucks"
  (lane, speed, expected) = each(
    (1, "72", "{together}\n   Note: 1 of its trucks came from outside these dates."),
    (7, "72", "{alone}\n{outside_warning}"),
    (3, "null", "{alone}"),
  )
  Peers.passes = [truck(1, 40, 2, 24h - 250ms), Pass { ..truck(2, 40, lane, 24h + 250ms), speed }]
  report = report_for(with_lanes)
  expect report.contains("Records: 1\n") and report.contains("off the bridge: 0\n")
  expect headlines(report).join("\n") == expected
}

test "two records with one id and different lanes stop the run, but only with --lanes" {
  Peers.passes = [truck(1, 40, 1, 12h), truck(1, 40, each(some(2), some(3), some(700), none), 12h)]
  if each(true, false) {
    result = run(with_lanes)
    expect result.exit_code == 1 and result.stderr.contains("two different records of truck 1")
  } else {
    report = report_for(the_4th, two_lanes.replace("lane_1", "knm_per_kn"))
    expect report.contains("Records: 1\n") and not report.lower_ascii().contains("lane")
  }
}

// ## Saying where the scales are

const both_ways = "{the_4th} --lanes 1:up,2:down"

test "where the scales are is checked against the line, before the settings" {
  near = "position_m,knm_per_kn\n0,0\n10,6\n30,0\n"
  far = "position_m,knm_per_kn\n5000,0\n5010,6\n5030,0\n"
  (meters, line, message) = each(
    ("-1000", near, "STATION_URL"),
    ("1030.001", near, "--scales-at has to be from -1000.000 to 1030.000"),
    ("6030", far, "STATION_URL"),
    ("3999.999", far, "--scales-at has to be from 4000.000 to 6030.000"),
    ("15e-1", near, "STATION_URL"),
    ("1.5000", near, "STATION_URL"),
  )
  expect_failure(run_without_urls("{the_4th} --scales-at {meters}", line), 2, message)
}

test "anything but a number of meters with up to three places is refused" {
  meters = each("", "1.0005", "-0.0001", "ten", "10m", "1,000", "nan", "inf", "-9e15", "1e99")
  expect_failure(run_without_urls("{the_4th} --scales-at {meters}"), 2, "--scales-at")
}

test "one truck rolls from the scales to the bridge, and another has already crossed it" {
  Peers.passes = [truck(1, 40, 1, 12h), truck(2, 40, 2, 13h)]
  expect report_for("{both_ways} --scales-at -100") == """
    From 2026-05-04T00:00:00.000Z to 2026-05-05T00:00:00.000Z
    Sound trucks recorded: 2026-05-04T12:00:00.000Z to 2026-05-04T13:00:00.000Z
    Records: 2
    From faulty periods, and not ranked: 0
    In lanes off the bridge: 0
    Assessed by their axles: 2 trucks in 2 groups
    Skipped by their bounds: 0 trucks in 0 groups
    Longest truck allowed for: 50 m
    Lanes: 1 up, 2 down
    Scales at: -100 m

    1. 2,235.9 kN·m at 2026-05-04T12:00:05.700Z, in a crossing of 1 truck
       truck  lane  km/h  axle      kg    at m     kN·m
           1     1    72     1  10,000  14.000    470.7
           1     1    72     2  30,000  10.000  1,765.2

    2. 1,059.1 kN·m at 2026-05-04T12:59:54.700Z, in a crossing of 1 truck
       truck  lane  km/h  axle      kg    at m   kN·m
           2     2    72     1  10,000   6.000  176.5
           2     2    72     2  30,000  10.000  882.6

    """
}

test "trucks meet on a bridge that has the scales in its middle" {
  Peers.passes = [truck(1, 40, 2, 12h + 750ms), truck(2, 40, 1, 12h + 1250ms)]
  expect report_for("{both_ways} --scales-at 15").ends_with("""
    Scales at: 15 m

    1. 3,295.0 kN·m at 2026-05-04T12:00:01.200Z, in a crossing of 2 trucks
       truck  lane  km/h  axle      kg    at m     kN·m
           1     2    72     1  10,000   6.000    176.5
           1     2    72     2  30,000  10.000    882.6
           2     1    72     1  10,000  14.000    470.7
           2     1    72     2  30,000  10.000  1,765.2

    """)
}

test "the scales may be past the bridge, without --lanes" {
  Peers.passes = [truck(1, 40, none, 12h)]
  expect report_for("{the_4th} --scales-at 130.500").ends_with("""
    Longest truck allowed for: 50 m
    Scales at: 130.5 m

    1. 2,235.9 kN·m at 2026-05-04T11:59:54.175Z, in a crossing of 1 truck
       truck  km/h  axle      kg    at m     kN·m
           1    72     1  10,000  14.000    470.7
           1    72     2  30,000  10.000  1,765.2

    """)
}

test "scales where the trucks come on only add a line to the heading" {
  Peers.passes = [truck(1, 40, none, 12h)]
  report = report_for("{the_4th} --scales-at {each("0", "-0.000")}")
  expect report.contains(" at 2026-05-04T12:00:00.700Z")
  expect report == report_for(the_4th).replace("50 m\n", "50 m\nScales at: 0 m\n")
}

test "the scales' position is printed with no commas" {
  meters = each("-1000", "1029.999", "-0.05")
  expect report_for("{with_lanes} --scales-at {meters}").contains("\nScales at: {meters} m\n\n")
}

test "trucks that pass the scales on different days can meet on the bridge" {
  // The one from the 5th has crossed by midnight, and the last of the 4th crosses after it.
  Peers.passes = [
    truck(1, 40, 1, 24h - 100s),
    truck(2, 40, 2, 24h + 1s),
    truck(3, 20, 1, 24h - 1s),
    truck(4, 90, 2, 24h + 20s),
  ]
  report = report_for("{both_ways} --scales-at -1000")
  expect report.contains("Records: 2\n") and Peers.fetched.sorted() == [1, 2, 3]
  expect headlines(report) == [
    "1. 3,295.0 kN·m at 2026-05-04T23:59:10.700Z, in a crossing of 2 trucks",
    "   Note: 1 of its trucks came from outside these dates.",
    "2. 1,118.0 kN·m at 2026-05-05T00:00:49.700Z, in a crossing of 1 truck",
  ]
}

test "a faulty record that would have met a truck gives a warning, though it came long after" {
  Peers.passes = [truck(1, 40, 1, 12h), truck(2, 40, 2, 12h + 101s)]
  Peers.faults = [Fault { from: day + 12h + 100s, to: day + 13h }]
  report = report_for("{both_ways} --scales-at -1000")
  expect Peers.fetched == [1]
    and headlines(report)
      == ["1. 2,235.9 kN·m at 2026-05-04T12:00:50.700Z, in a crossing of 1 truck", faulty_warning]
}

// ## Drawn traffic, at the end of the dates

type Few = Int where 1 <= it <= 4
type Step = Int where -8 <= it <= 4
type StationLane = Int where 1 <= it <= 3
data Sketch { step: Step, load: Few, speed: Few?, lane: StationLane }

fn Step.time(self) -> Moment { day + 24h + 900ms * self }

// Only a truck in the off lane may have no speed.
fn Sketch.pass(self, id: Int) -> Pass {
  speed = if @speed is none and @lane == 3 { "null" } else { "{18 * (@speed else 4)}" }
  Pass { ..truck(id, 12 * @load, @lane, @step.time() - day), speed }
}

// Leaves out the counts that a truck in an off lane is part of.
fn findings(report: Str) -> Str {
  report.cut_text("Assessed by").1 else panic("there's no heading")
}

test "trucks in an off lane change nothing but the counts, which add up" (
  sketches: [Sketch; 10],
  fault: Step?,
  top: Few,
  scales: Step?,
) {
  placed = if scales is some(step) { " --scales-at {-9 * step}" } else { "" }
  if fault is some(step) {
    Peers.faults = [Fault { from: step.time(), to: step.time() + 1s }]
  }

  passes = List.filled_by(sketches.size, id => sketches[id].pass(id))
  Peers.passes = passes.filter(pass => pass.lane != 3)
  without = report_for("{with_lanes} --top {top}{placed}")
  fetched_without = Peers.fetched.sorted()

  Peers.passes = passes
  Peers.fetched = []
  report = report_for("{with_lanes} --top {top}{placed}")
  expect findings(report) == findings(without) and Peers.fetched.sorted() == fetched_without

  inside = passes.filter(pass => pass.time < day + 24h)
  sound = inside.filter(pass => not Peers.faults.any(logged => logged.has(pass.time)))
  expect figure(report, "Records:") == F64(inside.size)
  expect figure(report, "not ranked:") == F64(inside.size - sound.size)
  expect figure(report, "off the bridge:") == F64(sound.count(pass => pass.lane == 3))
  expect figure(report, "their axles:") + figure(report, "their bounds:")
    == F64(sound.count(pass => pass.lane != 3))
}

test "it's the same bridge if the line is written from its other end, and the lanes turned around" (
  sketches: [Sketch; 10],
  top: Few,
) {
  Peers.passes = List.filled_by(sketches.size, id => sketches[id].pass(id))
  turned = "position_m,lane_1,lane_2\n0,0,0\n20,6,3\n30,0,0\n"
  expect headlines(report_for("{with_lanes} --top {top}"))
    == headlines(report_for("{the_4th} --lanes 1:down,2:up,3:off --top {top}", turned))
}

// ## Drawn traffic, with the scales anywhere

type Millimeters = Int where -1_000_000 <= it <= 1_030_000
type Kmh = Int where 5 <= it <= 130
type Delay = Int where 0 <= it <= 5_000_000
type Meters = Decimal(3)

// It gets to the middle of the bridge about `micros` after noon, so many meet there.
data Meeting { micros: Delay, kmh: Kmh, load: Few, is_down: Bool }

fn Meeting.pass(self, id: Int, scales: Millimeters) -> Pass {
  to_middle = 3600us * (15_000 - scales) / @kmh
  after = 12h + 1us * @micros + if @is_down { to_middle } else { -to_middle }
  Pass { ..truck(id, 12 * @load, if @is_down { 2 } else { 1 }, after), speed: "{@kmh}" }
}

test "each listed axle is where its truck's time, speed and direction put it, from the scales" (
  meetings: [Meeting; 6],
  scales: Millimeters,
) {
  Peers.passes = List.filled_by(meetings.size, id => meetings[id].pass(id, scales))
  report = report_for("{with_lanes} --scales-at {Meters.units(scales)}")
  entries = report.split_text("\n\n").list()[1..]
  expect entries.sum(entry => figure(entry, "in a crossing of")) == 6.0

  for entry in entries {
    lines = entry.lines().filter(line => line != overlap_warning).map(line => line.words().list())
    moment = time.parse(lines[0][4].trim_suffix(",")) else panic("it has no time")
    expect lines.size > 2
    for row in lines[2..] {
      pass = Peers.passes[row[0].to_int() else panic("it has no id")]
      position = (Meters.read(row[5]) else panic("it has no position")).units
      behind = if row[3] == "1" { 0 } else { 4_000 }
      listed = behind + if pass.lane == 2 { scales - position } else { position - scales }

      // Travel is in whole millimeters, and may begin up to a microsecond late.
      (micros, kmh) = ((moment - pass.time).micros(), pass.kmh())
      expect ((micros - 1) * kmh).floor_div(3_600) <= listed <= (micros * kmh).floor_div(3_600)
    }
  }
}
