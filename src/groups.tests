import ./lanes { only_lane }
import ./samples { road_of, morning, simple_span, two_way }

// At 20 m/s, a truck may be on this bridge for 2 s.
fn bridge() -> Bridge { Bridge { road: simple_span(), max_length: 20_000 } }

fn truck(id: Int, ms: Int, weight: Int, lane: Int = only_lane) -> Truck {
  time = morning + 1ms * ms
  Truck { id, time, arrival: time, speed: 72_000, weight, lane }
}

// Takes (ms, tonnes) pairs, and returns each group's size, and the tonnes behind its bound.
fn grouped(passes: [(Int, Int)]) -> List<(Int, Int)> {
  traffic = passes.map(((ms, tonnes)) => truck(ms, ms, tonnes * 1_000))
  find(bridge(), traffic)
    .map(group => (group.run.to - group.run.from, Int(group.bound / 5_000_000_000)))
}

test "trucks are grouped if the longest truck would still be on the bridge" {
  expect grouped([]) == []
  expect grouped([(0, 10), (2_000, 20)]) == [(2, 30)]
  expect grouped([(0, 10), (2_001, 20)]) == [(1, 10), (1, 20)]
}

test "a bound only counts trucks that can be on at once" {
  expect grouped([(0, 10), (1_500, 20), (3_000, 30), (4_500, 5)]) == [(4, 50)]
}

test "a bound allows for bending the other way" {
  road = road_of([(0, 1_000_000), (20_000, -3_000_000)])
  expect find(Bridge { ..bridge(), road }, [truck(1, 0, 1_000)])[0].bound == 3_000_000_000
}

test "a bound has each truck at its own lane's peak, whatever that peak's sign" {
  road = two_way([(0, 0), (20_000, 6_000_000)], [(0, -2_000_000), (20_000, 1_000_000)])

  // The first two weigh the most together, but the last two can do the most.
  traffic = [(0, 50, 2), (1_500, 10, 2), (3_000, 30, 1)].map(
    ((ms, tonnes, lane)) => truck(ms, ms, tonnes * 1_000, lane)
  )
  expect find(Bridge { ..bridge(), road }, traffic).map(group => Int(group.bound))
    == [10_000 * 2_000_000 + 30_000 * 6_000_000]
}

test "the heaviest trucks on the highest line don't overflow a bound" {
  road = road_of([(0, 0), (20_000, 1_000_000_000)])
  traffic = List.filled_by(20, id => truck(id, 0, 1_000_000_000))
  expect find(Bridge { ..bridge(), road }, traffic)[0].bound / 1_000_000_000 == 20_000_000_000
}

test "the longest truck stays until its last axle is past the end of the line" {
  expect bridge().longest_stay(truck(1, 0, 1_000))
    == Period { first: morning, last: morning + 2s + 49us }
}
