// These tests run the real main on records with junk for a speed or a weight.
import json
import server/scenarios { CommandResult, Peers }
import ./fakes { Fault, Pass, Servers, day, report_for, run, the_4th, with_lanes }
import ./reports { expect_one_crossing, headlines, outside_warning }

with scenarios
with Peers = Servers {}

// Returns truck 2 with each kind of junk in turn, and the field that has it.
fn spoiled(after: Duration, lane: Int = 1) -> (Pass, Text) {
  (pass, junk) =
    (Pass { id: 2, time: day + after, lane }, each(`"ERR"`, `"72"`, "true", `{}`, "[1]", "1e999"))
  each((Pass { ..pass, speed: junk }, "speed"), (Pass { ..pass, weight: junk }, "weight"))
}

const truck_1_alone = "1. 2,235.9 kN·m at 2026-05-04T12:00:00.700Z, in a crossing of 1 truck"

test "junk from a faulty period is counted as faulty" {
  Peers.passes = [Pass { id: 1, time: day + 12h }, spoiled(13h).0]
  Peers.faults = [Fault { from: day + 12h + 59m, to: day + 13h + 1m }]
  report = report_for(each(with_lanes, the_4th))
  expect report.contains("Records: 2\nFrom faulty periods, and not ranked: 1\n")
  expect headlines(report) == [truck_1_alone] and Peers.fetched == [1]
}

test "junk from an off lane is counted as off the bridge" {
  Peers.passes = [Pass { id: 1, time: day + 12h }, spoiled(13h, lane: 3).0]
  report = report_for(with_lanes)
  expect report.contains("Records: 2\n") and report.contains("off the bridge: 1\n")
  expect headlines(report) == [truck_1_alone] and Peers.fetched == [1]
}

test "junk from sound scales stops the run, with a message that names the truck" {
  (pass, field) = spoiled(13h)
  Peers.passes = [Pass { id: 1, time: day + 12h }, pass]
  expect run(with_lanes) == CommandResult {
    exit_code: 1,
    stderr: "heaviest-crossings: truck 2 has no usable {field}, and isn't in a faulty period\n",
  }
}

test "junk from the extra hours is left out, with a warning" {
  Peers.passes = [Pass { id: 1, time: day + 24h - 1s }, spoiled(24h).0]
  report = report_for(with_lanes)
  expect report.contains("Records: 1\n")
  expect_one_crossing(report, "2,235.9", [outside_warning])
}

// Any JSON value at all, or a number that may be too large for a float.
type Value = sample(json.Sample) | number(digits: Int, exponent: i16)

fn Value.text(self) -> Text {
  match self {
    :sample(sample) => json.encode(sample.tree())
    :number(digits, exponent) => "{digits}e{exponent}"
  }
}

test "no speed or weight from a faulty period or an off lane changes the report" (
  values: [Value; 4],
  is_late: Bool,
) {
  after = if is_late { 24h } else { 12h }
  Peers.faults = [Fault { from: day + after, to: day + after }]
  Peers.passes = [
    Pass { id: 1, time: day + after - 1s },
    Pass { id: 2, time: day + after },
    Pass { id: 3, time: day + after + 1ms, lane: 3 },
  ]
  expected = report_for(with_lanes)

  // Each comes twice, since a record never contradicts itself.
  for at in 0..2 {
    (speed, weight) = (values[2 * at].text(), values[2 * at + 1].text())
    Peers.passes[at + 1] = Pass { ..Peers.passes[at + 1], speed, weight }
  }

  Peers.passes = Peers.passes + Peers.passes
  expect report_for(with_lanes) == expected
}

test "anything but a number does what null does, wherever its record is" (
  sample: json.Sample,
  is_speed: Bool,
  is_late: Bool,
  has_lanes: Bool,
) {
  // A number is put in quotes.
  text = json.encode(sample.tree())
  junk = if text[0] is '-' | '0'..='9' { json.quote(text) } else { text }

  pass = Pass { id: 2, time: day + if is_late { 24h } else { 24h - 1ms } }
  results = [junk, "null"].map(value => {
    odd = if is_speed { Pass { ..pass, speed: value } } else { Pass { ..pass, weight: value } }
    Peers.passes = [Pass { id: 1, time: day + 24h - 1s }, odd]
    run(if has_lanes { with_lanes } else { the_4th })
  })

  expect results[0] == results[1] and results[0].exit_code == if is_late { 0 } else { 1 }
}
