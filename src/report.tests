import random
import ./influence { Line }
import ./samples { road_of, morning, scales_at, simple_span, vehicle }
import ./trucks { Vehicle }

// At 20 m/s, the longest truck takes 2 s to cross.
fn survey() -> Survey {
  Survey {
    bridge: Bridge { road: simple_span(), max_length: 20_000 },
    dates: Period { first: morning - 1h, last: morning + 1h - 1us },
    window: Period { first: morning - 2h, last: morning + 2h - 1us },
    faults: [],
    screened: Screened { sound: [], faulty_count: 1_200, off_count: 0, unusable: [] },
    plan: lanes.one_lane(),
    scales: none,
  }
}

// Each vehicle's id is its place in the list.
fn report_on(searched: Survey, vehicles: [Vehicle], room: Int) -> Text {
  sound = vehicles.map(one => one.truck)
  outcome = search.run(
    searched.bridge,
    sound,
    searched.dates,
    room,
    members => members.map(truck => vehicles[truck.id].axles),
  ) catch e {
    panic("{e}")
  }

  write(Survey { ..searched, screened: Screened { ..searched.screened, sound } }, outcome)
}

test "a tonne on a meter's lever is 9.8 kN·m" {
  expect kilonewton_meters(1_000_000_000) == "9.8"
    and kilonewton_meters(1_000_000_000, :up) == "9.9"
  expect kilonewton_meters(-1_000_000_000_000) == "-9,806.7" and kilonewton_meters(-1) == "0.0"
}

test "a report has the counts, and each crossing's axles" {
  vehicles = [vehicle(0, 0s, [(0, 6_000), (4_000, 20_000)]), vehicle(1, 1m, [(0, 5_000)])]
  expect report_on(survey(), vehicles, 1) == """
    From 2026-03-02T07:00:00.000Z to 2026-03-02T09:00:00.000Z
    Sound trucks recorded: 2026-03-02T08:00:00.000Z to 2026-03-02T08:01:00.000Z
    Records: 1,202
    From faulty periods, and not ranked: 1,200
    Assessed by their axles: 1 truck in 1 group
    Skipped by their bounds: 1 truck in 1 group, none above 245.2 kN·m
    Longest truck allowed for: 20 m

    1. 1,157.2 kN·m at 2026-03-02T08:00:00.700Z, in a crossing of 1 truck
       truck  km/h  axle      kg    at m   kN·m
           0    72     1   6,000  14.000  176.5
           0    72     2  20,000  10.000  980.7

    """
}

test "signs are kept, and an axle is shown even where the line is 0" {
  road = road_of([(-10_000, 0), (-5_000, 1_000_000), (0, 0), (5_000, -3_000_000), (10_000, 0)])
  searched = Survey { ..survey(), bridge: Bridge { road, max_length: 20_000 } }
  one = vehicle(0, 0s, [(0, 10_000), (5_000, 1_000), (10_000, 1_000)])
  expect report_on(searched, [one], 1).ends_with("""
    1. -284.4 kN·m at 2026-03-02T08:00:00.750Z, in a crossing of 1 truck
       truck  km/h  axle      kg    at m    kN·m
           0    72     1  10,000   5.000  -294.2
           0    72     2   1,000   0.000     0.0
           0    72     3   1,000  -5.000     9.8

    """)
}

test "the highest skipped bound is rounded up, so that none is above it" {
  // 5,001 kg at the peak is 245.215 kN·m.
  vehicles = [vehicle(0, 0s, [(0, 9_000)]), vehicle(1, 1m, [(0, 5_001)])]
  expect report_on(survey(), vehicles, 1).contains("none above 245.3 kN·m")
}

fn number_in(word: Str) -> F64 {
  word.replace(",", "").to_float() else panic("{word} is no number")
}

test "a long list is printed whole, and each crossing's printed axles add up to its effect" {
  // Each crossing is of three trucks side by side, with all 36 of their axles on the bridge.
  vehicles = List.filled_by(
    150,
    id => vehicle(id, 1m * (id / 3 - 25), List.filled_by(12, i => (i * 800, 5_000 + id))),
  )
  entries = report_on(survey(), vehicles, 50).split_text("\n\n").list()[1..]
  expect entries.size == 50
  for index, entry in entries {
    lines = entry.lines().map(line => line.words().list())
    rows = lines[2..]
    expect lines[0][0] == "{index + 1}." and rows.size == 36

    // Each of the 37 figures is rounded to 0.1.
    total = rows.sum(row => number_in(row[5]))
    expect (total - number_in(lines[0][1])).abs() <= 37.0 * 0.05
    for at, row in rows {
      expect row[0] == "{147 - 3 * index + at / 12}" and row[2] == "{at % 12 + 1}"
    }
  }
}

fn warnings_in(searched: Survey, crossing: Crossing) -> List<Text> {
  warnings(searched, Unassessed(searched), crossing)
}

// The crossing is from 0 to 1 s.
fn warning_count(searched: Survey) -> Int {
  warnings_in(searched, crossings.find(simple_span(), [vehicle(0, 0s, [(0, 5_000)])])[0]).size
}

fn period(first: Duration, last: Duration) -> Period {
  Period { first: morning + first, last: morning + last }
}

test "a crossing has a warning if a truck from a faulty period could have joined it" {
  expect warning_count(Survey { ..survey(), faults: [each(period(-1m, -2s), period(1s, 1m))] }) == 1
  expect warning_count(Survey { ..survey(), faults: [period(-1m, -2001ms), period(1001ms, 1m)] })
    == 0
}

test "a crossing has a warning if a truck from outside the window could have joined it" {
  expect warning_count(Survey { ..survey(), window: each(period(-2s, 1h), period(-1h, 1s)) }) == 1
  expect warning_count(Survey { ..survey(), window: period(-2001ms, 1001ms) }) == 0
}

fn with_unusable(times: [Duration]) -> Survey {
  unusable = times.map(after => morning + after)
  Survey { ..survey(), screened: Screened { ..survey().screened, unusable } }
}

test "a crossing has a warning if an unusable record could have joined it" {
  expect warning_count(with_unusable([-1m, each(-2s, 1s), 1m])) == 1
  expect warning_count(with_unusable([-2001ms, 1001ms])) == 0
}

// Two trucks are at the peak together. The longest truck would take 4 s to cross at the slow one's
// speed, and 2 s at the fast one's. The crossing is from 0 to 2 s.
fn overtaking() -> Crossing {
  slow = vehicle(0, 0s, [(0, 8_000)], speed: 36_000)
  crossings.find(simple_span(), [slow, vehicle(1, 500ms, [(0, 9_000)])])[0]
}

// The same speeds, with the fast truck first. The crossing is from 0 to 2.1 s.
fn pulling_away() -> Crossing {
  slow = vehicle(1, 100ms, [(0, 8_000)], speed: 36_000)
  crossings.find(simple_span(), [vehicle(0, 0s, [(0, 9_000)]), slow])[0]
}

test "the warnings go by the slowest truck, wherever it comes in the crossing" {
  crossing = each(overtaking(), pulling_away())
  expect crossing.loads.size == 2
  expect warnings_in(Survey { ..survey(), faults: [period(-1m, -4s)] }, crossing)
    == [faulty_warning]
  expect warnings_in(Survey { ..survey(), faults: [period(-1m, -4001ms)] }, crossing) == []
  expect warnings_in(Survey { ..survey(), window: period(-4s, 1h) }, crossing) == [outside_warning]
  expect warnings_in(Survey { ..survey(), window: period(-4001ms, 1h) }, crossing) == []
}

test "the warnings last until the last truck has left" {
  (crossing, end) = each((overtaking(), 2s), (pulling_away(), 2100ms))
  expect warnings_in(Survey { ..survey(), faults: [period(end, 1m)] }, crossing) == [faulty_warning]
  expect warnings_in(Survey { ..survey(), faults: [period(end + 1ms, 1m)] }, crossing) == []
  expect warnings_in(Survey { ..survey(), window: period(-1h, end) }, crossing) == [outside_warning]
  expect warnings_in(Survey { ..survey(), window: period(-1h, end + 1ms) }, crossing) == []
}

test "each crossing is printed with its own warnings, and may have both" {
  vehicles = [vehicle(0, 0s, [(0, 5_000)]), vehicle(1, 1m, [(0, 9_000)])]
  searched = Survey { ..survey(), window: period(-1s, 1h), faults: [period(-1s, -1s)] }
  text = report_on(searched, vehicles, 2)
  expect text.count("Warning") == 2 and text.contains("""
    2. 245.2 kN·m at 2026-03-02T08:00:00.500Z, in a crossing of 1 truck
       Warning: a truck from a faulty period may have been on the bridge too.
       Warning: a truck from outside these dates may have been on the bridge too.
    """)
}

// ## Warnings, with the scales somewhere else

// Each lane on the bridge has the simple span's line, which is from 0 to 20 m.
fn with_scales(meters: Int, named: Str) -> Survey {
  plan = Plan.read(named) else panic("it's a plan")
  line = simple_span().lane(lanes.only_lane).line
  road = plan.road(Map<LaneNumber, Line>.of(plan.on_bridge(), lane => (lane, line))) catch e {
    panic("{e}")
  }

  Survey {
    ..survey(),
    bridge: Bridge { ..survey().bridge, road },
    plan,
    scales: scales_at(road, meters * 1_000),
  }
}

test "the warnings go by when a truck that could have joined would have passed the scales" {
  // The crossing is from 0 to 1 s, at 20 m/s, and the longest truck is 20 m.
  (meters, named, first, last) = each(
    (0, "0:up", -2s, 1s),
    (-100, "0:up,1:off", -7s, 1s),
    (10, "0:up", -1500ms, 1500ms),
    (120, "0:up", 0s, 7s),
    (120, "0:down,1:off", -7s, 1s),
    (-100, "0:down", 0s, 7s),
    (-100, "0:up,1:down", -7s, 7s),
    (0, "0:up,1:down", -2s, 2s),
  )
  searched = with_scales(meters, named)

  // A truck stays in its last millimeter for another 49 µs.
  times = period(if first < 0s { first - 49us } else { first }, last + 49us)
  (edge, beyond) = each((times.first, times.first - 1us), (times.last, times.last + 1us))
  (time, count) = each((edge, 1), (beyond, 0))
  faults = [Period { first: time, last: time }]
  expect warning_count(Survey { ..searched, faults }) == count
  expect warning_count(Survey { ..searched, screened: with_unusable([time - morning]).screened })
    == count

  shorter =
    each(Period { ..times, first: times.first + 1us }, Period { ..times, last: times.last - 1us })
  expect warning_count(Survey { ..searched, window: shorter }) == 1
  expect warning_count(Survey { ..searched, window: times }) == 0
}

test "a faster truck could have caught up after the scales, or got to them first" {
  // The listed truck takes 50 s between the scales and the bridge, and the other takes 30 s.
  (meters, time) = each((-1_000, -30s), (1_000, 30s))
  expect warning_count(Survey { ..with_scales(meters, "0:up"), faults: [period(time, time)] }) == 1
}

// ## Long lists

type Order = rising | falling | shuffled | level

// Work for each crossing that grew with any of these counts would take minutes.
test "a long list takes seconds, in any order, however many faults and unusable records there are" {
  set_time_limit(60s)
  (count, order) = (200_000, each(Order.all))
  var rng = random.new(1)

  // They all weigh the same, so their bounds don't give away their order.
  vehicles = List.filled_by(count, id => {
    kg = match order {
      :rising => 1 + id
      :falling => count - id
      :shuffled => 1 + rng.below(count)
      :level => 1
    }

    vehicle(id, 1m * id, [(0, count + kg), (20_000, count + 1 - kg)])
  })

  // Every tenth crossing is beside a fault, and every twentieth is beside an unusable record.
  faults =
    List.filled_by(count, id => period(1m * id + if id % 10 == 0 { 1s } else { 9s }, 1m * id + 9s))
  unusable = List.filled_by(count, id => morning + 1m * id + if id % 20 == 0 { 1s } else { 9s })
  searched = Survey {
    ..survey(),
    dates: samples.any_time,
    window: samples.any_time,
    faults,
    screened: Screened { ..survey().screened, unusable },
  }

  text = report_on(searched, vehicles, count)
  expect text.count("in a crossing of") == count
  expect text.count(faulty_warning) == count / 10 and text.count(outside_warning) == count / 20
}
