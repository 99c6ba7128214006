import ./samples { morning, simple_span, vehicle }

// At 20 m/s, the longest truck takes 2 s to cross.
fn survey() -> Survey {
  Survey {
    bridge: Bridge { line: simple_span(), max_length: 20_000 },
    window: Period { first: morning - 1h, last: morning + 1h - 1us },
    faults: [],
    sound_count: 2,
    faulty_count: 1_200,
  }
}

test "a tonne on a meter's lever is 9.8 kN·m" {
  expect kilonewton_meters(1_000_000_000) == "9.8"
    and kilonewton_meters(1_000_000_000, :up) == "9.9"
  expect kilonewton_meters(-1_000_000_000_000) == "-9,806.7" and kilonewton_meters(-1) == "0.0"
}

test "a report has the counts, and each crossing's axles" {
  vehicles = [vehicle(0, 0s, [(0, 6_000), (4_000, 20_000)]), vehicle(1, 1m, [(0, 5_000)])]
  outcome = search.run(
    survey().bridge,
    vehicles.map(one => one.truck),
    1,
    members => members.map(truck => vehicles[truck.id].axles),
  )
  expect write(survey(), outcome) == """
    From 2026-03-02T07:00:00.000Z to 2026-03-02T09:00:00.000Z
    Records: 1,202
    From faulty periods, and not ranked: 1,200
    Assessed by their axles: 1 truck in 1 group
    Skipped by their bounds: 1 truck in 1 group, none above 245.2 kN·m
    Longest truck allowed for: 20 m

    1. 1,157.2 kN·m at 2026-03-02T08:00:00.700Z, in a crossing of 1 truck
       truck  km/h  axle      kg    at m   kN·m
           0    72     1   6,000  14.000  176.5
           0    72     2  20,000  10.000  980.7

    """
}

// The crossing is from 0 to 1 s.
fn warning_count(searched: Survey) -> Int {
  warnings(searched, crossings.find(simple_span(), [vehicle(0, 0s, [(0, 5_000)])])[0]).size
}

fn period(first: Duration, last: Duration) -> Period {
  Period { first: morning + first, last: morning + last }
}

test "a crossing has a warning if a truck from a faulty period could have joined it" {
  expect warning_count(Survey { ..survey(), faults: [each(period(-1m, -2s), period(1s, 1m))] }) == 1
  expect warning_count(Survey { ..survey(), faults: [period(-1m, -2001ms), period(1001ms, 1m)] })
    == 0
}

test "a crossing has a warning if a truck from outside the window could have joined it" {
  expect warning_count(Survey { ..survey(), window: each(period(-2s, 1h), period(-1h, 1s)) }) == 1
  expect warning_count(Survey { ..survey(), window: period(-2001ms, 1001ms) }) == 0
}

// Two trucks are at the peak together. The longest truck would take 4 s to cross at the slow one's
// speed, and 2 s at the fast one's. The crossing is from 0 to 2 s.
fn overtaking() -> Crossing {
  slow = vehicle(0, 0s, [(0, 8_000)], speed: 36_000)
  crossings.find(simple_span(), [slow, vehicle(1, 500ms, [(0, 9_000)])])[0]
}

// The same speeds, with the fast truck first. The crossing is from 0 to 2.1 s.
fn pulling_away() -> Crossing {
  slow = vehicle(1, 100ms, [(0, 8_000)], speed: 36_000)
  crossings.find(simple_span(), [vehicle(0, 0s, [(0, 9_000)]), slow])[0]
}

test "the warnings go by the slowest truck, wherever it comes in the crossing" {
  crossing = each(overtaking(), pulling_away())
  expect crossing.loads.size == 2
  expect warnings(Survey { ..survey(), faults: [period(-1m, -4s)] }, crossing) == [faulty_warning]
  expect warnings(Survey { ..survey(), faults: [period(-1m, -4001ms)] }, crossing) == []
  expect warnings(Survey { ..survey(), window: period(-4s, 1h) }, crossing) == [outside_warning]
  expect warnings(Survey { ..survey(), window: period(-4001ms, 1h) }, crossing) == []
}

test "the warnings last until the last truck has left" {
  (crossing, end) = each((overtaking(), 2s), (pulling_away(), 2100ms))
  expect warnings(Survey { ..survey(), faults: [period(end, 1m)] }, crossing) == [faulty_warning]
  expect warnings(Survey { ..survey(), faults: [period(end + 1ms, 1m)] }, crossing) == []
  expect warnings(Survey { ..survey(), window: period(-1h, end) }, crossing) == [outside_warning]
  expect warnings(Survey { ..survey(), window: period(-1h, end + 1ms) }, crossing) == []
}

test "each crossing is printed with its own warnings, and may have both" {
  vehicles = [vehicle(0, 0s, [(0, 5_000)]), vehicle(1, 1m, [(0, 9_000)])]
  searched = Survey { ..survey(), window: period(-1s, 1h), faults: [period(-1s, -1s)] }
  outcome = search.run(
    searched.bridge,
    vehicles.map(one => one.truck),
    2,
    members => members.map(truck => vehicles[truck.id].axles),
  )
  text = write(searched, outcome)
  expect text.count("Warning") == 2 and text.contains("""
    2. 245.2 kN·m at 2026-03-02T08:00:00.500Z, in a crossing of 1 truck
       Warning: a truck from a faulty period may have been on the bridge too.
       Warning: a truck from outside these dates may have been on the bridge too.
    """)
}
