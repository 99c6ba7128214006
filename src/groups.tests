import ./samples { line_of, morning, simple_span }

// At 20 m/s, a truck may be on this bridge for 2 s.
fn bridge() -> Bridge { Bridge { line: simple_span(), max_length: 20_000 } }

// Takes (ms, tonnes) pairs, and returns each group's size, and the tonnes behind its bound.
fn grouped(passes: [(Int, Int)]) -> List<(Int, Int)> {
  traffic = passes.map(((ms, tonnes)) => Truck {
    id: ms,
    time: morning + 1ms * ms,
    speed: 72_000,
    weight: tonnes * 1000,
  })

  find(bridge(), traffic)
    .map(group => (group.run.to - group.run.from, Int(group.bound / 5_000_000_000)))
}

test "trucks are grouped if the longest truck would still be on the bridge" {
  expect grouped([]) == []
  expect grouped([(0, 10), (2_000, 20)]) == [(2, 30)]
  expect grouped([(0, 10), (2_001, 20)]) == [(1, 10), (1, 20)]
}

test "a bound only counts trucks that can be on at once" {
  expect grouped([(0, 10), (1_500, 20), (3_000, 30), (4_500, 5)]) == [(4, 50)]
}

test "a bound allows for bending the other way" {
  line = line_of([(0, 1_000_000), (20_000, -3_000_000)])
  truck = Truck { id: 1, time: morning, speed: 72_000, weight: 1_000 }
  expect find(Bridge { ..bridge(), line }, [truck])[0].bound == 3_000_000_000
}

test "the longest truck stays until its last axle is past the end of the line" {
  truck = Truck { id: 1, time: morning, speed: 72_000, weight: 1_000 }
  expect bridge().longest_stay(truck) == Period { first: morning, last: morning + 2s + 49us }
}
