import ./loads { loads_at }
import ./samples { morning, simple_span, two_way, vehicle }

test "each axle adds its weight times the line's value under it" {
  pair = [
    vehicle(1, 0s, [(0, 6_000), (4_000, 10_000)]),
    vehicle(2, 400ms, [(0, 5_000), (4_000, 9_000)]),
  ]
  moment = morning + 500ms
  expect effect_at(simple_span(), pair, moment)
    == 6_000 * 5_000_000 + 10_000 * 3_000_000 + 5_000 * 1_000_000

  // The second truck's rear axle hasn't reached the bridge.
  loads = loads_at(simple_span(), pair, moment)
  expect loads.map(load => (load.truck.id, load.number, Int(load.position)))
    == [(1, 1, 10_000), (1, 2, 6_000), (2, 1, 2_000)]
}

test "a vehicle has no effect before it comes or after it goes" {
  one = [vehicle(1, 0s, [(0, 6_000), (4_000, 10_000)])]
  moment = morning + each(-1us, 1201ms, 1_000_000h, -1_000_000h)
  expect effect_at(simple_span(), one, moment) == 0
    and loads_at(simple_span(), one, moment).is_empty()
}

test "each axle counts by its own lane's line, and a down truck's rear axle is at a higher position" {
  road =
    two_way([(0, 0), (10_000, 6_000_000), (30_000, 0)], [(0, 0), (10_000, -3_000_000), (30_000, 0)])
  axles = [(0, 10_000), (4_000, 30_000)]
  pair = [vehicle(1, 0s, axles, lane: 2), vehicle(2, 500ms, axles, lane: 1)]

  // Each truck is 49 µs into a millimeter, which doesn't count in either direction.
  moment = morning + 1200ms + 49us
  expect loads_at(road, pair, moment)
      .map(load => (Int(load.position), Int(load.effect / 1_000_000)))
    == [(6_000, -18_000), (10_000, -90_000), (14_000, 48_000), (10_000, 180_000)]
  expect effect_at(road, pair, moment) == 120_000 * 1_000_000
}
