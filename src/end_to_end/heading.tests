// These tests run the real main, to see that the heading says when the sound trucks were recorded.
import server/scenarios { Peers }
import ./fakes { Fault, Pass, Servers, day, report_for, with_lanes }

with scenarios
with Peers = Servers {}

fn expect_recorded(options: Str, times: Str) {
  expect report_for(options).lines()[1] == "Sound trucks recorded: {times}"
}

// Only trucks 3 and 4 are sound and inside the dates.
fn set_sparse_day() {
  Peers.faults = [Fault { from: day + 9h + 59m, to: day + 10h + 1m }]
  Peers.passes = [
    Pass { id: 1, time: day + 9h, lane: 3 },
    Pass { id: 2, time: day + 10h },
    Pass { id: 3, time: day + 12h },
    Pass { id: 4, time: day + 12h + 30s, lane: 2 },
    Pass { id: 5, time: day + 24h + 30m },
  ]
}

test "the heading has the first and last recorded times, whatever crosses first or is skipped" {
  set_sparse_day()
  (top, fetched) = each((10, 2), (1, 1))
  expect report_for("{with_lanes} --scales-at -1000 --top {top}").starts_with("""
    From 2026-05-04T00:00:00.000Z to 2026-05-05T00:00:00.000Z
    Sound trucks recorded: 2026-05-04T12:00:00.000Z to 2026-05-04T12:00:30.000Z
    Records: 4

    """)
  expect Peers.fetched.size == fetched
}

test "a station with one day of the years that were asked for says so" {
  Peers.passes = [Pass { id: 1, time: day + 12h }, Pass { id: 2, time: day + 12h + 30s + 1us }]
  expect_recorded(
    "--from 2026-05-04 --before 2030-01-01",
    "2026-05-04T12:00:00.000Z to 2026-05-04T12:00:30.000001Z",
  )
}

test "one sound truck gives both times" {
  set_sparse_day()
  Peers.passes.retain(pass => pass.id != 4)
  expect_recorded(
    "{with_lanes} --scales-at -1000",
    "2026-05-04T12:00:00.000Z to 2026-05-04T12:00:00.000Z",
  )
}

test "with no sound truck inside the dates, there are no times" {
  set_sparse_day()
  Peers.passes.retain(pass => pass.id != 3 and pass.id != 4)
  expect_recorded("{with_lanes} --scales-at -1000", "none")
}

type Few = Int where 1 <= it <= 4
type Step = Int where 0 <= it <= 15
type StationLane = Int where 1 <= it <= 3

// The steps are 20 s apart, on both sides of each end of the dates.
data Sighting { step: Step, is_late: Bool, lane: StationLane }

fn Sighting.after(self) -> Duration {
  20s * (@step - 8) + if @is_late { 24h } else { 0s }
}

test "the heading's times are those of the first and last sound trucks inside the dates" (
  sightings: [Sighting; 6],
  faulty: Sighting,
  scales: Step?,
  top: Few,
) {
  Peers.faults = [Fault { from: day + faulty.after(), to: day + faulty.after() + 1m }]
  Peers.passes = List.filled_by(sightings.size, id => Pass {
    id,
    time: day + sightings[id].after(),
    lane: sightings[id].lane,
  })

  times = sightings
    .filter(one => one.lane != 3 and 0s <= one.after() < 24h)
    .filter(one => not (0s <= one.after() - faulty.after() <= 1m))
    .map(one => day + one.after())
    .sorted()

  placed = if scales is some(step) { " --scales-at {130 * step - 1_000}" } else { "" }
  expected = if times.is_empty() { "none" } else { "{times[0]} to {times[times.size - 1]}" }
  expect_recorded("{with_lanes} --top {top}{placed}", expected)
}
