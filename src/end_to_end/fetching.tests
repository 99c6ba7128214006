// These tests run the real main, to see what it asks the servers for and what it does if they fail.
import server/scenarios { Behavior, Peers, run_command, set_peer, set_peer_behavior }
import ./fakes { Fault, Pass, Servers, expect_failure, report_for, run, with_servers }
import ../samples { morning }

fn truck(id: Int, after: Duration, take axles: List<(Int, Int)>) -> Pass {
  Pass { id, time: morning + after, lane: none, axles }
}

// Trucks 2 and 3 share the bridge, and the scales are faulty for trucks 4 and 5.
fn morning_traffic() -> Servers {
  Servers {
    passes: [
      truck(0, 0m, [(0, 4_000), (4, 6_000)]),
      truck(1, 1m, [(0, 6_000), (4, 30_000)]),
      truck(2, 2m, [(0, 5_000), (4, 20_000)]),
      truck(3, 2m + 100ms, [(0, 5_000), (4, 21_000)]),
      truck(4, 10m, [(0, 99_000)]),
      Pass { ..truck(5, 11m, []), speed: "0", weight: "-1" },
      truck(6, 30m, [(0, 4_000), (4, 8_000)]),
    ],
    faults: [Fault { from: morning + 10m, to: morning + 20m }],
    page_size: 3,
    window: ("2026-03-01T23:00:00.000Z", "2026-03-03T01:00:00.000Z"),
  }
}

with scenarios
with Peers = morning_traffic()

const span = "position_m,knm_per_kn\n0,0\n10,5\n20,0\n"
const top_two = "--from 2026-03-02 --before 2026-03-03 --top 2"

const expected = """
  From 2026-03-02T00:00:00.000Z to 2026-03-03T00:00:00.000Z
  Sound trucks recorded: 2026-03-02T08:00:00.000Z to 2026-03-02T08:30:00.000Z
  Records: 7
  From faulty periods, and not ranked: 2
  Assessed by their axles: 3 trucks in 2 groups
  Skipped by their bounds: 2 trucks in 2 groups, none above 588.4 kN·m
  Longest truck allowed for: 50 m

  1. 2,147.7 kN·m at 2026-03-02T08:02:00.700Z, in a crossing of 2 trucks
     truck  km/h  axle      kg    at m   kN·m
         2    72     1   5,000  14.000  147.1
         2    72     2  20,000  10.000  980.7
         3    72     1   5,000  12.000  196.1
         3    72     2  21,000   8.000  823.8

  2. 1,647.5 kN·m at 2026-03-02T08:01:00.700Z, in a crossing of 1 truck
     truck  km/h  axle      kg    at m     kN·m
         1    72     1   6,000  14.000    176.5
         1    72     2  30,000  10.000  1,471.0

  """

test "the report is the same wherever the pages break, and only contenders are fetched" {
  Peers.page_size = each(1..=7)
  expect report_for(top_two, span) == expected and Peers.fetched.sorted() == [1, 2, 3]
}

test "a fault that's logged while the pages are read still sets its records aside" {
  Peers.is_fault_logged_late = true
  expect report_for(top_two, span) == expected
}

test "a group's trucks are fetched eight at a time, and each gets its own axles" {
  // No two weigh the same, so a mix-up would stop the run. The first to be asked for answer last.
  Peers.passes = List.filled_by(20, id => truck(id, 1s * id, [(0, 9_000 + id)]))
  Peers.axle_delays_ms = List.filled_by(20, id => 5_000 - 100 * id)
  expect report_for(top_two, span)
    .contains("at 2026-03-02T08:00:19.500Z, in a crossing of 20 trucks")

  times = Peers.fetch_times
  expect times.size == 20 and times.count(asked => asked < times[0] + 4s) == 8
}

test "a station with no trucks gives an empty list" {
  Peers.passes = []
  expect report_for(top_two, span).ends_with("There are no crossings to list.\n")
}

// ## Servers that fail or send what can't be right

test "nothing is listed if either server keeps failing" {
  with_servers(span, () => {
    (peer, message) =
      each(("station", "can't get the trucks"), ("faults", "can't get the faulty periods"))
    set_peer(peer, each(:status(500), :status(404), :down, :stall, :drop))
    expect_failure(run_command("line.csv {top_two}"), 1, message)
  })
}

test "nothing is listed if a contender's axles can't be had" {
  with_servers(span, () => {
    set_peer_behavior("station", Behavior {
      path: "/trucks/1/axles",
      response: each(:status(404), :stall),
    })

    expect_failure(run_command("line.csv {top_two}"), 1, "can't get the axles: truck 1")
  })
}

test "a record that can't be right stops the run, if the scales weren't faulty" {
  Peers.passes[0].speed = "0"
  expect_failure(run(top_two, span), 1, "truck 0 has no usable speed")
}

// `next` is the one field that may be missing.
test "nothing is listed if any field is missing from the replies" {
  Peers.renamed =
    each("items", "id", "time", "speed_kmh", "weight_kg", "axles", "spacing_m", "from", "to")
  expect_failure(run(top_two, span), 1, "heaviest-crossings: ")
}

test "axles that break what the bounds assumed stop the run" {
  Peers.passes[1].weight = "35000"
  (options, message) = each(
    ("", "truck 1 weighs 35000 kg, but its axles add up to 36000 kg"),
    (" --max-length 3.999", "truck 2 is 4.000 m long, so raise --max-length"),
  )
  expect_failure(run("{top_two}{options}", span), 1, message)
}

test "a sound truck beside a faulty record is ranked by itself, with a warning" {
  Peers.passes.insert(4, truck(7, 10m - 100ms, [(0, 50_000)]))
  expect report_for(top_two, span).contains(
    "1. 2,451.7 kN·m at 2026-03-02T08:10:00.400Z, in a crossing of 1 truck\n   Warning: a truck from a faulty period"
  )
}

test "whatever goes wrong, the report is whole and right or the run fails" {
  with_servers(span, () => {
    result = simulate(() => run_command("line.csv {top_two}"))
    match result.exit_code {
      0 => expect result.stdout == expected
      1 | 2 => expect result.stdout == ""

      // Standard output itself failed, and what was printed can't be taken back.
      3 => expect expected.starts_with(result.stdout)
        and result.stderr.contains("the output is incomplete")
      137 => expect expected.starts_with(result.stdout)  // The simulation killed it.
      else => panic("exit code {result.exit_code}")
    }
  })
}

test "a call that fails once is made again" {
  Peers.failures_left = 1
  expect report_for(top_two, span) == expected
}
