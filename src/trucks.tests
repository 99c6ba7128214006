const noon = Moment.from_seconds(43_200)

const truck = Truck {
  id: 1,
  time: noon - 5s,
  arrival: noon,
  speed: 72_000,
  weight: 30_000,
  lane: 1,
}

test "at 72 km/h, a truck covers 20 m in a second" {
  expect truck.traveled(noon + 1s) == 20_000 and truck.traveled(noon - 1us) == -1
  expect truck.time_to_travel(20_000) == 1s
  expect truck.stay(20_000) == Period { first: noon, last: noon + 1s + 49us }
}

test "a truck is at each distance at the time that's given for it" (
  speed: Speed,
  distance: Distance,
) {
  moving = Truck { ..truck, speed }
  arrival = noon + moving.time_to_travel(distance)
  expect moving.traveled(arrival) == distance and moving.traveled(arrival - 1us) == distance - 1
}

test "axles have to add up to the truck's weight, and fit the longest truck" {
  axles: List<Axle> = [Axle { offset: 0, weight: 10_000 }, Axle { offset: 6_000, weight: 20_000 }]
  expect Vehicle(truck, axles, 6_000).length == 6_000
  expect Vehicle(truck, axles, 5_999) fails :too_long(_, 6_000)
  expect Vehicle(Truck { ..truck, weight: each(29_999, 30_001) }, axles, 6_000) fails :wrong_total(
    _,
    30_000,
  )
  expect Vehicle(truck, [], 6_000) fails :wrong_total(_, 0)
}
