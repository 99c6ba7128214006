import ./samples { morning, simple_span, vehicle }

type Few = Int where 1 <= it <= 4

fn lone_axle(minute: Int, kg: Int) -> Crossing {
  crossings.find(simple_span(), [vehicle(minute, 1m * minute, [(0, kg)])])[0]
}

test "the list is the start of everything in order" (room: Few, passes: List<(Few, Few)>) {
  var worst = Shortlist(room)
  for (minute, kg) in passes { worst.offer(lone_axle(minute, kg)) }

  expected = passes.sorted_by(((minute, kg)) => (-kg, minute))
  expect worst.into_ranking().listed
    == expected.first_items(room).map(((minute, kg)) => lone_axle(minute, kg))
}

test "a bound reaches the list if there's room, or it at least ties with the last" {
  var worst = Shortlist(2)
  worst.offer(lone_axle(1, 30))
  expect worst.can_be_reached(0)

  worst.offer(lone_axle(2, 20))
  expect worst.can_be_reached(100_000_000) and not worst.can_be_reached(99_999_999)
}

// Each is worse than all those before it, so it goes to the head of the list.
test "a list of 300,000 takes seconds" {
  set_time_limit(60s)
  count = 300_000
  road = simple_span()
  var worst = Shortlist(1_000_000)
  for id in 1..=count {
    worst.offer(crossings.find(road, [vehicle(id, 1m * id, [(0, id)])])[0])
  }

  expect worst.into_ranking().listed.map(crossing => crossing.trucks[0].id)
    == List.filled_by(count, i => count - i)
}
