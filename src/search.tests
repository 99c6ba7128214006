import ./samples { any_time, morning, simple_span, two_way, vehicle }

// Runs a search, and returns the list and the ids of the trucks whose axles were fetched.
fn search(
  bridge: Bridge,
  vehicles: [Vehicle],
  room: Room,
  dates: Period = any_time,
) -> (List<Crossing>, List<Int>) {
  var fetched = List<Int>()
  outcome = run(bridge, vehicles.map(one => one.truck), dates, room, members => {
    fetched.extend(members.map(truck => truck.id))
    members.map(truck => vehicles[truck.id].axles)
  })

  (outcome.ranking.listed, fetched)
}

fn ids(listed: [Crossing]) -> List<Int> { listed.map(crossing => crossing.loads[0].truck.id) }

fn bridge() -> Bridge { Bridge { road: simple_span(), max_length: 20_000 } }

test "a short truck beats a heavier long one, and a light one isn't fetched" {
  vehicles = [
    vehicle(0, 0m, [(0, 10_000)]),
    vehicle(1, 1m, [(0, 15_000), (1_000, 15_000)]),
    vehicle(2, 2m, [(0, 20_000), (18_000, 20_000)]),
  ]
  (listed, fetched) = search(bridge(), vehicles, 1)
  expect ids(listed) == [1] and fetched == [2, 1]
}

test "two light trucks together beat a heavy one" {
  vehicles = [
    vehicle(0, 0m, [(0, 30_000)]),
    vehicle(1, 1m, [(0, 20_000)]),
    vehicle(2, 1m + 50ms, [(0, 20_000)]),
  ]
  (listed, fetched) = search(bridge(), vehicles, 1)
  expect ids(listed) == [1] and fetched == [1, 2]
}

test "a group whose bound ties with the list is fetched, and wins if it's earlier" {
  vehicles = [vehicle(0, 0m, [(0, 10_000)]), vehicle(1, 1m, [(0, 10_000), (15_000, 1_000)])]
  expect ids(search(bridge(), vehicles, 1).0) == [0]
}

test "one group can put several crossings on the list" {
  vehicles = [vehicle(0, 0s, [(0, 10_000)]), vehicle(1, 1500ms, [(0, 11_000)])]
  expect ids(search(bridge(), vehicles, 5).0) == [1, 0]
}

const from_morning = Period { first: morning, last: morning + 1h }

test "a crossing that's wholly outside the dates isn't listed, and doesn't get a group skipped" {
  // The first two are one group, but the bridge empties between them.
  vehicles = [
    vehicle(0, -1500ms, [(0, 90_000)]),
    vehicle(1, 0s, [(0, 10_000)]),
    vehicle(2, 1m, [(0, 20_000)]),
    vehicle(3, 2h, [(0, 99_000)]),
  ]
  (listed, fetched) = search(bridge(), vehicles, 1, from_morning)
  expect ids(listed) == [2] and fetched == [0, 1, 2]
}

test "it isn't enough for a truck to be still on the bridge when the dates begin" {
  vehicles = [vehicle(0, -1us, [(0, 90_000)])]
  expect search(bridge(), vehicles, 1, from_morning) == ([], [])
}

test "the dates go by a truck's recorded time, and its crossing by its arrival" {
  vehicles = [
    vehicle(0, -30s, [(0, 10_000)], lead: -50s),
    vehicle(1, 20s, [(0, 90_000)], lead: 50s),
    vehicle(2, 1m, [(0, 8_000)], lead: -50s),
    vehicle(3, 1m, [(0, 9_000)], lead: 2m),
  ]
  (listed, fetched) = search(bridge(), vehicles, 5, from_morning)
  expect ids(listed) == [2, 0] and fetched == [2, 3, 0]
  expect listed.map(crossing => crossing.moment - morning) == [1m + 500ms, -30s + 500ms]
}

type Small = Int where 0 <= it <= 5
type Height = Int where -2 <= it <= 4
type Few = Int where 1 <= it <= 4

data Sketch {
  delay: Small,
  speed: Few,
  front: Few,
  spacing: Small,
  rear: Few,
  is_down: Bool,
  lead: Height,
}

fn rows_of(heights: [Height]) -> List<(Int, Int)> {
  List.filled_by(heights.size, i => (i * 10_000, heights[i] * 1_000_000))
}

test "it lists what fetching every truck would, and fetches only what could rank" (
  up: [Height; 3],
  down: [Height; 3],
  sketches: List<Sketch>,
  room: Few,
  ends: (Small, Small)?,
) {
  if up == [0, 0, 0] and down == [0, 0, 0] { return }
  road = two_way(rows_of(up), rows_of(down))
  var vehicles = List<Vehicle>(), after = 0s
  for id, sketch in sketches {
    after += 300ms * sketch.delay * sketch.delay
    axles = [(0, sketch.front * 1_000), (sketch.spacing * 4_000, sketch.rear * 1_000)]
    lane = if sketch.is_down { 2 } else { 1 }
    vehicles.push(vehicle(id, after, axles, 25_000 * sketch.speed, lane, 1200ms * sketch.lead))
  }

  site = Bridge { road, max_length: 20_000 }
  dates = if ends is some((start, length)) {
    Period { first: morning + 1200ms * start, last: morning + 1200ms * (start + length * length) }
  } else {
    any_time
  }

  is_inside = vehicles.map(one => dates.first <= one.truck.time <= dates.last)
  (listed, fetched) = search(site, vehicles, room, dates)
  everything = crossings.find(road, vehicles)
    .filter(one => one.trucks.any(truck => is_inside[truck.id]))
    .sorted_by(one => (-one.severity, one.moment))
  expect listed == everything.first_items(room)

  var needed = List<Int>()
  for group in groups.find(site, vehicles.map(one => one.truck)) {
    if not is_inside[group.run.from..group.run.to].has(true) { continue }
    if listed.size == room and group.bound < listed[room - 1].severity { continue }
    for id in group.run.from..group.run.to { needed.push(id) }
  }

  expect fetched.sorted() == needed
}
