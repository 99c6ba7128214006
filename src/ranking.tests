import ./samples { morning, simple_span, vehicle }

type Few = Int where 1 <= it <= 4

fn lone_axle(minute: Int, kg: Int) -> Crossing {
  crossings.find(simple_span(), [vehicle(minute, 1m * minute, [(0, kg)])])[0]
}

test "the list is the start of everything in order" (room: Few, passes: List<(Few, Few)>) {
  var ranking = Ranking(room)
  for (minute, kg) in passes { ranking.offer(lone_axle(minute, kg)) }

  expected = passes.sorted_by(((minute, kg)) => (-kg, minute))
  expect ranking.listed == expected.first_items(room).map(((minute, kg)) => lone_axle(minute, kg))
}

test "a bound reaches the list if there's room, or it at least ties with the last" {
  var ranking = Ranking(2)
  ranking.offer(lone_axle(1, 30))
  expect ranking.can_be_reached(0)

  ranking.offer(lone_axle(2, 20))
  expect ranking.can_be_reached(100_000_000) and not ranking.can_be_reached(99_999_999)
}
