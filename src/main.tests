// These tests run the real main against fakes of the two servers.
import json
import server/scenarios {
  Behavior, FakeResponse, PeerRequest, Peers, peer_address, run_command, set_peer,
  set_peer_behavior,
}
import ./samples { json_of, morning }

with scenarios

// `axles` has (meters behind the axle in front, kg) pairs.
data Pass { after: Duration, kg: Int, axles: List<(Int, Int)>, kmh: Int = 72 }

// Trucks 2 and 3 share the bridge, and the scales are faulty for trucks 4 and 5.
const traffic: List<Pass> = [
  Pass { after: 0m, kg: 10_000, axles: [(0, 4_000), (4, 6_000)] },
  Pass { after: 1m, kg: 36_000, axles: [(0, 6_000), (4, 30_000)] },
  Pass { after: 2m, kg: 25_000, axles: [(0, 5_000), (4, 20_000)] },
  Pass { after: 2m + 100ms, kg: 26_000, axles: [(0, 5_000), (4, 21_000)] },
  Pass { after: 10m, kg: 99_000, axles: [(0, 99_000)] },
  Pass { after: 11m, kg: -1, axles: [], kmh: 0 },
  Pass { after: 30m, kg: 12_000, axles: [(0, 4_000), (4, 8_000)] },
]

// A truck's id is its place in `passes`.
shared type Servers {
  passes: List<Pass> = traffic,
  page_size: Int = 3,
  fetched: List<Int> = [],
  failures_left: Int = 0,
  is_fault_logged_late: Bool = false,  // not until the last page of trucks has been sent
  is_last_page_sent: Bool = false,
  axle_delays_ms: List<Int> = [],  // for each truck that has one
  fetch_times: List<Moment> = [],
  renamed: Text? = none,  // a field that's sent under another name
}

Servers is Peers {
  fn respond(edit self, request: PeerRequest) -> FakeResponse {
    var response = @answer(request)
    if @renamed is some(field) {
      response.body = response.body.replace("\"{field}\"", `"other"`)
    }

    response
  }
}

fn Servers.answer(edit self, request: PeerRequest) -> FakeResponse {
  if @failures_left > 0 {
    @failures_left -= 1
    return FakeResponse { status: 500 }
  }

  match (request.peer, request.route) {
    ("faults", ["GET", "faults"])
      if @is_fault_logged_late and not @is_last_page_sent => FakeResponse { body: `{"items": []}` }
    ("faults", ["GET", "faults"]) => FakeResponse {
      body: `{"items": [{"from": "2026-03-02T08:10:00Z", "to": "2026-03-02T08:20:00Z"}]}`,
    }
    ("station", ["GET", "trucks"]) => {
      body = truck_page(@passes, @page_size, request)
      @is_last_page_sent = body.contains(`"next":""`)
      FakeResponse { body }
    }
    ("station", ["GET", "trucks", digits, "axles"]) => {
      id = digits.to_int() else panic("an id is a number")
      expect not (10m <= @passes[id].after <= 20m)  // A faulty record is never looked into.
      @fetched.push(id)
      @fetch_times.push(Clock.now())
      axles =
        @passes[id].axles.map(((meters, kg)) => "\{\"spacing_m\": {meters}, \"weight_kg\": {kg}\}")
      FakeResponse {
        body: json.object().raw_list("axles", axles).finish(),
        delay_ms: @axle_delays_ms.get(id) else 0,
      }
    }
    else => FakeResponse { status: 404 }
  }
}

with Peers = Servers {}

fn truck_page(passes: [Pass], page_size: Int, request: PeerRequest) -> Text {
  expect request.query.get("from") == "2026-03-01T23:00:00.000Z"
  expect request.query.get("to") == "2026-03-03T01:00:00.000Z"

  // The cursor has characters that a URL has to escape.
  cursor = request.query.get("cursor") else "a+/&=0"
  start = cursor.trim_prefix("a+/&=").to_int() else panic("the cursor was changed")
  end = min(start + page_size, passes.size)
  items = List.filled_by(end - start, i => {
    pass = passes[start + i]
    json_of(screening.Record {
      id: start + i,
      time: morning + pass.after,
      speed_kmh: F64(pass.kmh),
      weight_kg: F64(pass.kg),
    })
  })

  next = if end < passes.size { "a+/&={end}" } else { "" }
  json.object().raw_list("items", items).put("next", next).finish()
}

fn with_servers(scene: fn()) {
  variables: [Str] = [
    "STATION_URL={peer_address("station")}",
    "FAULTS_URL={peer_address("faults")}",
  ]
  files: [(Str, [u8])] = [
    ("span.csv", "position_m,knm_per_kn\n0,0\n10,5\n20,0\n"),
    ("bad.csv", "position_m,knm_per_kn\n0,0\n10,x\n"),
  ]
  scenarios.run(main, autostart: false, settings: variables, files: files, scene)
}

const top_two = "span.csv --from 2026-03-02 --before 2026-03-03 --top 2"

const expected = """
  From 2026-03-02T00:00:00.000Z to 2026-03-03T00:00:00.000Z
  Sound trucks recorded: 2026-03-02T08:00:00.000Z to 2026-03-02T08:30:00.000Z
  Records: 7
  From faulty periods, and not ranked: 2
  Assessed by their axles: 3 trucks in 2 groups
  Skipped by their bounds: 2 trucks in 2 groups, none above 588.4 kN·m
  Longest truck allowed for: 50 m

  1. 2,147.7 kN·m at 2026-03-02T08:02:00.700Z, in a crossing of 2 trucks
     truck  km/h  axle      kg    at m   kN·m
         2    72     1   5,000  14.000  147.1
         2    72     2  20,000  10.000  980.7
         3    72     1   5,000  12.000  196.1
         3    72     2  21,000   8.000  823.8

  2. 1,647.5 kN·m at 2026-03-02T08:01:00.700Z, in a crossing of 1 truck
     truck  km/h  axle      kg    at m     kN·m
         1    72     1   6,000  14.000    176.5
         1    72     2  30,000  10.000  1,471.0

  """

fn expect_failure(arguments: Str, exit_code: Int, message: Str) {
  result = run_command(arguments)
  expect result.exit_code == exit_code and result.stdout == "" and result.stderr.contains(message)
}

test "the report is the same wherever the pages break, and only contenders are fetched" {
  Peers.page_size = each(1..=7)
  with_servers(() => {
    expect run_command(top_two) == scenarios.CommandResult { stdout: expected }
    expect Peers.fetched.sorted() == [1, 2, 3]
  })
}

test "a fault that's logged while the pages are read still sets its records aside" {
  Peers.is_fault_logged_late = true
  with_servers(() => {
    expect run_command(top_two) == scenarios.CommandResult { stdout: expected }
  })
}

test "a group's trucks are fetched eight at a time, and each gets its own axles" {
  // No two weigh the same, so a mix-up would stop the run. The first to be asked for answer last.
  Peers.passes =
    List.filled_by(20, i => Pass { after: 1s * i, kg: 9_000 + i, axles: [(0, 9_000 + i)] })
  Peers.axle_delays_ms = List.filled_by(20, i => 5_000 - 100 * i)
  with_servers(() => {
    expect run_command(top_two).stdout
      .contains("at 2026-03-02T08:00:19.500Z, in a crossing of 20 trucks")
    times = Peers.fetch_times
    expect times.size == 20 and times.count(asked => asked < times[0] + 4s) == 8
  })
}

test "a time of day is kept, and so is its offset from UTC" {
  expect Time.read("2026-03-02T09:30:00.250+01:00") == Time { moment: morning + 30m + 250ms }
}

test "a station with no trucks gives an empty list" {
  Peers.passes = []
  with_servers(() => {
    result = run_command(top_two)
    expect result.exit_code == 0 and result.stdout.ends_with("There are no crossings to list.\n")
  })
}

test "the extra hours don't make up for dates that are in the wrong order" {
  dates = each(
    "--from 2026-05-05 --before 2026-05-05",
    "--from 2026-05-05T00:30:00Z --before 2026-05-05",
    "--from 2026-05-05T01:00:00+01:00 --before 2026-05-05",
    "--from 2026-05-05T00:59:59Z --before 2026-05-04T23:00:00Z",
  )
  with_servers(() => expect_failure("span.csv {dates}", 2, "earlier"))
}

test "a mistake in the command or the table exits with 2" {
  with_servers(() => {
    expect_failure("span.csv --from 2026-03-02 --before 2026-03-02", 2, "earlier than --before")
    expect_failure("span.csv --from March --before 2026-03-02", 2, "--from")
    expect_failure(top_two.replace("--top 2", "--top 0"), 2, "--top")
    expect_failure("{top_two} --max-length 0", 2, "--max-length")
    expect_failure(top_two.replace("span", "gone"), 2, "no such file")
    expect_failure(top_two.replace("span", "bad"), 2, "line 3")
  })
}

// ## Servers that fail or send what can't be right

test "nothing is listed if either server keeps failing" {
  with_servers(() => {
    (peer, message) =
      each(("station", "can't get the trucks"), ("faults", "can't get the faulty periods"))
    set_peer(peer, each(:status(500), :status(404), :down, :stall, :drop))
    expect_failure(top_two, 1, message)
  })
}

test "nothing is listed if a contender's axles can't be had" {
  with_servers(() => {
    set_peer_behavior("station", Behavior {
      path: "/trucks/1/axles",
      response: each(:status(404), :stall),
    })

    expect_failure(top_two, 1, "can't get the axles: truck 1")
  })
}

test "a record that can't be right stops the run, if the scales weren't faulty" {
  Peers.passes[0].kmh = 0
  with_servers(() => expect_failure(top_two, 1, "truck 0 has no usable speed"))
}

// `next` is the one field that may be missing.
test "nothing is listed if any field is missing from the replies" {
  Peers.renamed =
    each("items", "id", "time", "speed_kmh", "weight_kg", "axles", "spacing_m", "from", "to")
  with_servers(() => expect_failure(top_two, 1, "heaviest-crossings: "))
}

test "axles that break what the bounds assumed stop the run" {
  Peers.passes[1].kg = 35_000
  with_servers(() => {
    expect_failure(top_two, 1, "truck 1 weighs 35000 kg, but its axles add up to 36000 kg")
    expect_failure(
      "{top_two} --max-length 3.999",
      1,
      "truck 2 is 4.000 m long, so raise --max-length",
    )
  })
}

test "a sound truck beside a faulty record is ranked by itself, with a warning" {
  Peers.passes.insert(4, Pass { after: 10m - 100ms, kg: 50_000, axles: [(0, 50_000)] })
  with_servers(() => {
    expect run_command(top_two).stdout.contains(
      "1. 2,451.7 kN·m at 2026-03-02T08:10:00.400Z, in a crossing of 1 truck\n   Warning: a truck from a faulty period"
    )
  })
}

test "whatever goes wrong, the report is whole and right or the run fails" {
  with_servers(() => {
    result = simulate(() => run_command(top_two))
    match result.exit_code {
      0 => expect result.stdout == expected
      1 | 2 => expect result.stdout == ""

      // Standard output itself failed, and what was printed can't be taken back.
      3 => expect expected.starts_with(result.stdout)
        and result.stderr.contains("the output is incomplete")
      137 => expect expected.starts_with(result.stdout)  // The simulation killed it.
      else => panic("exit code {result.exit_code}")
    }
  })
}

test "a call that fails once is made again" {
  Peers.failures_left = 1
  with_servers(() => {
    result = run_command(top_two)
    expect result.exit_code == 0 and result.stdout == expected
  })
}
