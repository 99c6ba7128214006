import ./samples { any_time, scales_at, two_way }

fn record(second: Int) -> Record {
  Record {
    id: second,
    time: Moment.from_seconds(second),
    speed_kmh: 80.5,
    weight_kg: 40_000.0,
    lane: lanes.only_lane,
  }
}

fn fault(first: Int, last: Int) -> Period {
  Period { first: Moment.from_seconds(first), last: Moment.from_seconds(last) }
}

// As in a run with neither --lanes nor --scales-at.
fn screen_one_lane(records: [Record], faults: [Period], dates: Period) -> Screened {
  screen(records, faults, dates, lanes.one_lane(), none)
}

test "a sound record becomes a truck" {
  time = Moment.from_seconds(7)
  expect screen_one_lane([record(7)], [], any_time).sound
    == [Truck { id: 7, time, arrival: time, speed: 80_500, weight: 40_000, lane: lanes.only_lane }]
}

test "faults include both of their ends, and may be nested or out of order" {
  screened = screen_one_lane(
    [9, 0, 5, 1, 6, 4, 7].map(record),
    [fault(7, 7), fault(2, 3), fault(1, 5)],
    any_time,
  )
  expect screened.sound.map(truck => truck.id) == [0, 6, 9] and screened.faulty_count == 4
}

test "an impossible speed is refused, unless the scales were faulty" {
  odd = Record { ..record(3), speed_kmh: each(some(0.0), some(-80.0), some(3600.001), none) }
  expect screen_one_lane([odd], [], any_time) fails :bad_speed(3)
  expect screen_one_lane([odd], [fault(3, 3)], any_time)
    == Screened { sound: [], faulty_count: 1, off_count: 0, unusable: [] }
}

test "an impossible weight is refused, unless the scales were faulty" {
  odd = Record { ..record(3), weight_kg: each(some(0.0), some(-1.0), some(10.5), some(1e30), none) }
  expect screen_one_lane([odd], [], any_time) fails :bad_weight(3)
  expect screen_one_lane([odd], [fault(3, 3)], any_time)
    == Screened { sound: [], faulty_count: 1, off_count: 0, unusable: [] }
}

test "outside the dates, an unusable record is left out, and a faulty one isn't counted" {
  (speed_kmh, weight_kg) = each((some(0.0), some(9.0)), (none, some(9.0)), (some(80.0), none))
  dates = Period { first: Moment.from_seconds(3), last: Moment.from_seconds(5) }
  odd = [1, 2, 4, 6].map(second => Record { ..record(second), speed_kmh, weight_kg })
  screened =
    screen_one_lane(odd + [record(0), record(7)], [fault(1, 1), fault(4, 4), fault(7, 7)], dates)
  expect screened.sound.map(truck => truck.id) == [0] and screened.faulty_count == 1
  expect screened.unusable == [record(2).time, record(6).time]

  second = each(3, 5)
  expect screen_one_lane([Record { ..record(second), speed_kmh, weight_kg }], [], dates) fails _
}

fn plan() -> Plan { Plan.read("1:up,2:down,3:off") else panic("it's a plan") }

test "a truck keeps its lane" {
  sent = [Record { ..record(1), lane: 2 }, Record { ..record(2), lane: 1 }]
  expect screen(sent, [], any_time, plan(), none).sound.map(truck => Int(truck.lane)) == [2, 1]
}

test "the first rule that fits a record applies: a fault, an unusable lane, then an off lane" {
  lane: LaneNumber? = each(some(0), some(2), some(3), some(7), none)
  odd = [Record { id: 3, time: record(3).time, speed_kmh: none, weight_kg: none, lane }]
  (nothing, later) =
    (Screened { sound: [], faulty_count: 0, off_count: 0, unusable: [] }, fault(4, 9))
  expect screen(odd, [fault(3, 3)], any_time, plan(), none)
    == Screened { ..nothing, faulty_count: 1 }

  if lane == 3 {
    expect screen(odd, [], any_time, plan(), none) == Screened { ..nothing, off_count: 1 }
    expect screen(odd, [], later, plan(), none) == nothing
    return
  }

  expect screen(odd, [], later, plan(), none) == Screened { ..nothing, unusable: [record(3).time] }
  if lane == 2 {
    expect screen(odd, [], any_time, plan(), none) fails :bad_speed(3)
  } else {
    expect screen(odd, [], any_time, plan(), none) fails :bad_lane(3)
  }
}

test "of several unusable records, the earliest is reported, and then the lowest id" {
  odd = [(1, 5), (4, 3), (2, 3)].map(((id, second)) => Record {
    ..record(second),
    id,
    speed_kmh: none,
  })

  expect screen_one_lane(odd, [], any_time) fails :bad_speed(2)
}

// They're 100 m before a bridge of 30 m.
fn far_scales() -> Scales {
  rows: List<(Int, Int)> = [(0, 0), (30_000, 1)]
  scales_at(two_way(rows, rows), -100_000)
}

fn passing(second: Int, lane: LaneNumber, kmh: F64) -> Record {
  Record { ..record(second), lane, speed_kmh: kmh }
}

test "trucks go on in the order that they get to the bridge, and then by id" {
  sent = [
    passing(10, 1, 36.0),
    passing(11, 1, 72.0),
    Record { ..passing(15, 1, 72.0), id: 1 },
    passing(22, 2, 36.0),
  ]
  sound = screen(sent, [], any_time, plan(), far_scales()).sound
  expect sound.map(truck => (truck.id, truck.time.seconds(), truck.arrival.seconds()))
    == [(22, 22, 9), (11, 11, 16), (1, 15, 20), (10, 10, 20)]
}

test "the faults and the dates go by the time at the scales, and not on the bridge" {
  // They get to the bridge 5 s later.
  sent = [passing(10, 1, 72.0), passing(20, 1, 72.0)]
  screened = screen(sent, [fault(14, 20)], fault(19, 21), plan(), far_scales())
  expect screened.sound.map(truck => truck.id) == [10] and screened.faulty_count == 1
}

type Second = Int where 0 <= it <= 12

test "it keeps just the records that are in no fault" (
  seconds: List<Second>,
  ends: List<(Second, Second)>,
) {
  screened = screen_one_lane(
    seconds.map(second => record(second)),
    ends.map(((a, b)) => fault(min(a, b), max(a, b))),
    any_time,
  )
  kept = seconds.filter(second => not ends.any(((a, b)) => a <= second <= b or b <= second <= a))
  expect screened.sound.map(truck => truck.id) == kept.sorted().map(second => Int(second))
}

test "any speed and weight in range come through exactly, each with its own record" (
  readings: List<(Speed, Weight)>,
) {
  sent = List.filled_by(readings.size, i => Record {
    ..record(-i),
    speed_kmh: F64(readings[i].0) / 1e3,
    weight_kg: F64(readings[i].1),
  })

  expect screen_one_lane(sent, [], any_time).sound.map(truck => (truck.speed, truck.weight))
    == readings.reversed()
}
