// These tests run the real main with the scales in several places.
import time
import server/scenarios { Peers }
import ./fakes { Fault, Pass, Servers, day, report_for, the_4th, truck, with_lanes }
import ./reports { faulty_warning, figure, headlines, overlap_warning }
import ../units { Thousandths }

with scenarios
with Peers = Servers {}

const both_ways = "{the_4th} --lanes 1:up,2:down"

test "one truck rolls from the scales to the bridge, and another has already crossed it" {
  Peers.passes = [truck(1, 40, 1, 12h), truck(2, 40, 2, 13h)]
  expect report_for("{both_ways} --scales-at -100") == """
    From 2026-05-04T00:00:00.000Z to 2026-05-05T00:00:00.000Z
    Sound trucks recorded: 2026-05-04T12:00:00.000Z to 2026-05-04T13:00:00.000Z
    Records: 2
    From faulty periods, and not ranked: 0
    In lanes off the bridge: 0
    Assessed by their axles: 2 trucks in 2 groups
    Skipped by their bounds: 0 trucks in 0 groups
    Longest truck allowed for: 50 m
    Lanes: 1 up, 2 down
    Scales at: -100 m

    1. 2,235.9 kN·m at 2026-05-04T12:00:05.700Z, in a crossing of 1 truck
       truck  lane  km/h  axle      kg    at m     kN·m
           1     1    72     1  10,000  14.000    470.7
           1     1    72     2  30,000  10.000  1,765.2

    2. 1,059.1 kN·m at 2026-05-04T12:59:54.700Z, in a crossing of 1 truck
       truck  lane  km/h  axle      kg    at m   kN·m
           2     2    72     1  10,000   6.000  176.5
           2     2    72     2  30,000  10.000  882.6

    """
}

test "trucks meet on a bridge that has the scales in its middle" {
  Peers.passes = [truck(1, 40, 2, 12h + 750ms), truck(2, 40, 1, 12h + 1250ms)]
  expect report_for("{both_ways} --scales-at 15").ends_with("""
    Scales at: 15 m

    1. 3,295.0 kN·m at 2026-05-04T12:00:01.200Z, in a crossing of 2 trucks
       truck  lane  km/h  axle      kg    at m     kN·m
           1     2    72     1  10,000   6.000    176.5
           1     2    72     2  30,000  10.000    882.6
           2     1    72     1  10,000  14.000    470.7
           2     1    72     2  30,000  10.000  1,765.2

    """)
}

test "the scales may be past the bridge, without --lanes" {
  Peers.passes = [truck(1, 40, none, 12h)]
  expect report_for("{the_4th} --scales-at 130.500").ends_with("""
    Longest truck allowed for: 50 m
    Scales at: 130.5 m

    1. 2,235.9 kN·m at 2026-05-04T11:59:54.175Z, in a crossing of 1 truck
       truck  km/h  axle      kg    at m     kN·m
           1    72     1  10,000  14.000    470.7
           1    72     2  30,000  10.000  1,765.2

    """)
}

test "scales where the trucks come on only add a line to the heading" {
  Peers.passes = [truck(1, 40, none, 12h)]
  report = report_for("{the_4th} --scales-at {each("0", "-0.000")}")
  expect report.contains(" at 2026-05-04T12:00:00.700Z")
  expect report == report_for(the_4th).replace("50 m\n", "50 m\nScales at: 0 m\n")
}

test "the scales' position is printed with no commas" {
  meters = each("-1000", "1029.999", "-0.05")
  expect report_for("{with_lanes} --scales-at {meters}").contains("\nScales at: {meters} m\n\n")
}

test "trucks that pass the scales on different days can meet on the bridge" {
  // The one from the 5th has crossed by midnight, and the last of the 4th crosses after it.
  Peers.passes = [
    truck(1, 40, 1, 24h - 100s),
    truck(2, 40, 2, 24h + 1s),
    truck(3, 20, 1, 24h - 1s),
    truck(4, 90, 2, 24h + 20s),
  ]
  report = report_for("{both_ways} --scales-at -1000")
  expect report.contains("Records: 2\n") and Peers.fetched.sorted() == [1, 2, 3]
  expect headlines(report) == [
    "1. 3,295.0 kN·m at 2026-05-04T23:59:10.700Z, in a crossing of 2 trucks",
    "   Note: 1 of its trucks came from outside these dates.",
    "2. 1,118.0 kN·m at 2026-05-05T00:00:49.700Z, in a crossing of 1 truck",
  ]
}

test "a faulty record that would have met a truck gives a warning, though it came long after" {
  Peers.passes = [truck(1, 40, 1, 12h), truck(2, 40, 2, 12h + 101s)]
  Peers.faults = [Fault { from: day + 12h + 100s, to: day + 13h }]
  report = report_for("{both_ways} --scales-at -1000")
  expect Peers.fetched == [1]
    and headlines(report)
      == ["1. 2,235.9 kN·m at 2026-05-04T12:00:50.700Z, in a crossing of 1 truck", faulty_warning]
}

// ## Drawn traffic, with the scales anywhere

type Millimeters = Int where -1_000_000 <= it <= 1_030_000
type Kmh = Int where 5 <= it <= 130
type Delay = Int where 0 <= it <= 5_000_000
type Few = Int where 1 <= it <= 4

// It gets to the middle of the bridge about `micros` after noon, so many meet there.
data Meeting { micros: Delay, kmh: Kmh, load: Few, is_down: Bool }

fn Meeting.pass(self, id: Int, scales: Millimeters) -> Pass {
  to_middle = 3600us * (15_000 - scales) / @kmh
  after = 12h + 1us * @micros + if @is_down { to_middle } else { -to_middle }
  Pass { ..truck(id, 12 * @load, if @is_down { 2 } else { 1 }, after), speed: "{@kmh}" }
}

test "each listed axle is where its truck's time, speed and direction put it, from the scales" (
  meetings: [Meeting; 6],
  scales: Millimeters,
) {
  Peers.passes = List.filled_by(meetings.size, id => meetings[id].pass(id, scales))
  report = report_for("{with_lanes} --scales-at {Thousandths.units(scales)}")
  entries = report.split_text("\n\n").list()[1..]
  expect entries.sum(entry => figure(entry, "in a crossing of")) == 6.0

  for entry in entries {
    lines = entry.lines().filter(line => line != overlap_warning).map(line => line.words().list())
    moment = time.parse(lines[0][4].trim_suffix(",")) else panic("it has no time")
    expect lines.size > 2
    for row in lines[2..] {
      pass = Peers.passes[row[0].to_int() else panic("it has no id")]
      position = (Thousandths.read(row[5]) else panic("it has no position")).units
      behind = if row[3] == "1" { 0 } else { 4_000 }
      listed = behind + if pass.lane == 2 { scales - position } else { position - scales }

      // Travel is in whole millimeters, and may begin up to a microsecond late.
      (micros, kmh) = ((moment - pass.time).micros(), pass.kmh())
      expect ((micros - 1) * kmh).floor_div(3_600) <= listed <= (micros * kmh).floor_div(3_600)
    }
  }
}
