import random
import ./samples { road_of, morning, simple_span, two_way, vehicle }

fn positions(crossing: Crossing) -> List<Int> { crossing.loads.map(load => Int(load.position)) }

test "a lone truck is worst with its heavy axle at the peak" {
  [crossing] =
    find(simple_span(), [vehicle(1, 0s, [(0, 6_000), (4_000, 10_000)])]) else panic("one")
  expect crossing.moment == morning + 700ms and positions(crossing) == [14_000, 10_000]
  expect crossing.effect == 6_000 * 3_000_000 + 10_000 * 5_000_000
  expect crossing.period == Period { first: morning, last: morning + 1200ms + 49us }
}

test "a fast truck catches a slow one at the peak" {
  pair = [vehicle(1, 0s, [(0, 8_000)], speed: 36_000), vehicle(2, 500ms, [(0, 9_000)])]
  [crossing] = find(simple_span(), pair) else panic("one")
  expect crossing.trucks.size == 2 and positions(crossing) == [10_000, 10_000]
  expect crossing.effect == 17_000 * 5_000_000
}

test "trucks make one crossing only if they're on the bridge at once" {
  first = vehicle(1, 0s, [(0, 6_000), (4_000, 10_000)])
  expect find(simple_span(), [first, vehicle(2, 1200ms, [(0, 9_000)])]).size == 1
  expect find(simple_span(), [first, vehicle(2, 1201ms, [(0, 9_000)])]).size == 2
}

test "bending the other way counts, and keeps its sign" {
  road = road_of([(0, 0), (5_000, 1_000_000), (10_000, 0), (15_000, -2_000_000), (20_000, 0)])
  [crossing] = find(road, [vehicle(1, 0s, [(0, 1_000)])]) else panic("one")
  expect crossing.effect == -2_000_000_000 and crossing.severity == 2_000_000_000
}

test "the worst moment can be just before a relieving axle comes on, or just after it goes off" {
  road = road_of([(0, -1_000_000), (10_000, 3_000_000), (20_000, -1_000_000)])
  [before] = find(road, [vehicle(1, 0s, [(0, 1_001), (9_000, 1_000)])]) else panic("one")
  expect positions(before) == [8_999] and before.moment == morning + 450ms - 1us

  [after] = find(road, [vehicle(1, 0s, [(0, 1_000), (9_000, 1_001)])]) else panic("one")
  expect positions(after) == [11_001]
}

test "the worst moment can be a slow axle's last at the top of a jump" {
  // The line drops to 0 after 20 m, at its end or at a row 1 mm on.
  ramp: List<(Int, Int)> = [(0, 0), (20_000, 20_000_000)]
  road = road_of(each(ramp, ramp + [(20_001, 0), (30_000, 0)]))

  // The slow truck is at 20 m for 3.6 ms, in which the fast one climbs another 71 mm.
  pair = [vehicle(1, 0s, [(0, 40_000)], speed: 1_000), vehicle(2, 71_500ms, [(0, 30_000)])]
  [crossing] = find(road, pair) else panic("one")
  expect positions(crossing) == [20_000, 10_071]
}

test "a down truck meets the jump from the other side" {
  // Going down, the line drops to 0 after 10 m, at its end or at a row 1 mm on.
  ramp: List<(Int, Int)> = [(10_000, 20_000_000), (30_000, 0)]
  rows = each(ramp, [(0, 0), (9_999, 0)] + ramp)
  road = two_way(rows.map(((position, _)) => (position, 0)), rows)
  pair = [
    vehicle(1, 0s, [(0, 40_000)], speed: 1_000, lane: 2),
    vehicle(2, 71_500ms, [(0, 30_000)], lane: 2),
  ]
  [crossing] = find(road, pair) else panic("one")
  expect positions(crossing) == [10_000, 19_929]
}

test "a truck whose line is 0 still keeps the bridge from emptying" {
  road = two_way([(0, 1_000_000), (20_000, 0)], [(0, 0), (20_000, 0)])
  (first, last) = (vehicle(1, 0s, [(0, 8_000)], lane: 1), vehicle(3, 1800ms, [(0, 9_000)], lane: 1))
  between = vehicle(2, 900ms, [(0, 50_000)], lane: 2)
  expect find(road, [first, last]).size == 2
  expect find(road, [first, between, last]).map(one => Int(one.effect)) == [9_000 * 1_000_000]

  [alone] = find(road, [between]) else panic("one")
  expect alone.effect == 0 and alone.moment == morning + 900ms and positions(alone) == [20_000]
}

test "the earliest of equally bad moments is given" {
  flat = road_of([(0, 0), (5_000, 1_000_000), (15_000, 1_000_000), (20_000, 0)])
  expect find(flat, [vehicle(1, 0s, [(0, 1_000)])])[0].moment == morning + 250ms
}

test "the heavy axle of a long truck is found at the peak of a long line, wherever each comes" {
  (heavy, peak) = (each(0..13), each(1, 7, 8, 255, 256, 598))
  road = road_of(List.filled_by(600, i => (i * 100, if i == peak { 1_000_000 } else { 0 })))
  axles = List.filled_by(13, i => (i * 1_333, if i == heavy { 12_000 } else { 9_000 }))
  [crossing] = find(road, [vehicle(1, 0s, axles)]) else panic("one")
  expect crossing.effect == 12_000 * 1_000_000
  expect crossing.moment == morning + 50us * (peak * 100 + heavy * 1_333)
}

test "the heavy truck of a long convoy is found, wherever it comes" {
  heavy = each(0, 8, 39)
  convoy =
    List.filled_by(40, i => vehicle(i, 900ms * i, [(0, if i == heavy { 9_001 } else { 9_000 })]))
  [crossing] = find(simple_span(), convoy) else panic("one")
  expect crossing.trucks.size == 40 and crossing.effect == 9_001 * 5_000_000
  expect crossing.moment == morning + 900ms * heavy + 500ms
}

// ## A model that tries every microsecond
// The bridge is tiny and the trucks are very fast, to keep that quick.

type Small = Int where 0 <= it <= 7
type Height = Int where -3 <= it <= 3

data Sketch {
  delay: Small,
  slowness: Small,
  front: Small,
  spacing: Small,
  rear: Small,
  is_down: Bool,
}

const point_spacing = 64

// The heights of lane 1, which goes up, and of lane 2, which goes down.
data Heights { up: List<Height>, down: List<Height> }

// Returns none if every height is 0.
fn Heights.road(self, start: Int) -> Road? {
  if (@up + @down).all(height => height == 0) { return none }
  two_way(rows_of(@up, start), rows_of(@down, start))
}

fn rows_of(heights: [Height], start: Int) -> List<(Int, Int)> {
  List.filled_by(heights.size, i => (start + i * point_spacing, heights[i] * 1_000_000))
}

// These numbers are exact in floats, since the spacing is a power of 2.
fn model_effect(lanes: Heights, vehicles: [Vehicle], moment: Moment) -> F64 {
  var total = 0.0
  for each_vehicle in vehicles {
    micros = F64((moment - each_vehicle.truck.arrival).micros())
    is_down = each_vehicle.truck.lane == 2
    heights = if is_down { lanes.down[..] } else { lanes.up[..] }
    for axle in each_vehicle.axles {
      come = (micros * F64(each_vehicle.truck.speed) / 3.6e6 - F64(axle.offset)).floor()
        / F64(point_spacing)
      x = if is_down { F64(heights.size - 1) - come } else { come }
      if x < 0.0 or x > F64(heights.size - 1) { continue }
      left = x.floor().to_int() else panic("it's on the bridge")
      for i in left..min(left + 2, heights.size) {
        total += F64(axle.weight) * F64(heights[i]) * (1.0 - (x - F64(i)).abs())
      }
    }
  }

  total
}

test "no moment is worse than the one that's found" (
  up: [Height; 4],
  down: [Height; 4],
  sketches: [Sketch; 4],
) {
  heights = Heights { up: copy up[..], down: copy down[..] }
  road = heights.road(-20) else return
  var vehicles = List<Vehicle>(), after = 0s
  for id, sketch in sketches {
    after += 41us * sketch.delay
    axles = [(0, 1 + sketch.front), (1 + 13 * sketch.spacing, 1 + sketch.rear)]
    (speed, lane) = (3_600_000 - 400_000 * sketch.slowness, if sketch.is_down { 2 } else { 1 })
    vehicles.push(vehicle(id, after, axles, speed, lane))
  }

  found = find(road, vehicles)
  expect found.sum(crossing => crossing.trucks.size) == 4
  for crossing in found {
    effect = F64(Int(crossing.effect)) / 1e6
    expect effect == model_effect(heights, vehicles, crossing.moment)

    // Positions are whole millimeters, so another truck's axles can each be 1 mm further on.
    others = if crossing.trucks.size == 1 { 0 } else { vehicles.sum(one => Int(one.truck.weight)) }
    slack = F64(others) * 6.0 / F64(point_spacing)
    for micros in 0..=(crossing.period.last - crossing.period.first).micros() {
      moment = crossing.period.first + 1us * micros
      expect model_effect(heights, vehicles, moment).abs() <= effect.abs() + slack
    }
  }
}

type AxleCount = Int where 1 <= it <= 14
type RowCount = Int where 2 <= it <= 400

// A lone truck gets no slack, since it's at each millimeter in turn.
test "no moment is worse for a lone truck of many axles, on a line of many rows" (
  seed: u64,
  axle_count: AxleCount,
  row_count: RowCount,
  is_down: Bool,
) {
  var rng = random.new(seed)
  up = List.filled_by(row_count, _ => Height(rng.below(7) - 3))
  heights = Heights { up, down: List.filled_by(row_count, _ => Height(rng.below(7) - 3)) }
  road = heights.road(0) else return

  var axles = List<(Int, Int)>(), offset = 0
  for _ in 0..axle_count {
    axles.push((offset, 1 + rng.below(12_000)))
    offset += rng.below(300)
  }

  alone = [vehicle(1, 0s, axles, speed: 3_600_000, lane: if is_down { 2 } else { 1 })]
  [crossing] = find(road, alone) else panic("one")
  expect F64(Int(crossing.effect)) / 1e6 == model_effect(heights, alone, crossing.moment)

  var worst = 0.0
  for micros in 0..=row_count * point_spacing + offset {
    worst = max(worst, model_effect(heights, alone, morning + 1us * micros).abs())
  }

  expect F64(Int(crossing.severity)) / 1e6 == worst
}

// ## A model that tries every axle at every row

// The first moment at which the truck has come this far.
fn model_reaches(truck: Truck, distance: Int) -> Moment {
  truck.arrival + 1us * (distance * 3_600_000).ceil_div(truck.speed)
}

// Each axle is tried as it gets to each row, and on both sides of each jump.
fn model_moments(road: Road, one: Vehicle) -> List<Moment> {
  distances = road.lane(one.truck.lane).marks.map(mark => Int(mark.distance))
  jumps = [-1] + distances.filter(at => at == road.length or distances.has(at + 1))
  one.axles.flat_map(axle => {
    distances.map(at => model_reaches(one.truck, axle.offset + at))
      + jumps.map(at => model_reaches(one.truck, axle.offset + at + 1) - 1us)
      + [model_reaches(one.truck, axle.offset + road.length + 1)]
  })
}

type Texture = jagged | wandering | terraced | barely_sloped

// Returns a value for each position, in millionths.
fn Texture.draw(self, edit rng: random.Rng, positions: [Int]) -> List<(Int, Int)> {
  var value = 1 + rng.below(3), trend = 0
  positions.map(position => {
    row = (position, value)
    trend += rng.below(2_001) - 1_000
    value = match self {
      :jagged => rng.below(2_000_001) - 1_000_000
      :wandering => value + trend
      :terraced => if rng.below(20) == 0 { rng.below(7) - 3 } else { value }
      :barely_sloped => value + rng.below(3) - 1
    }

    row
  })
}

type LongRowCount = Int where 2 <= it <= 120

// The trucks have few speeds and weights, and some lines have few values, so there are many ties.
test "the moment is the earliest of the worst that trying every axle at every row finds" (
  seed: u64,
  texture: Texture,
  row_count: LongRowCount,
  sketches: [Sketch; 6],
) {
  var rng = random.new(seed), positions: List<Int> = [-500]
  for i in 1..row_count {
    positions.push(positions[i - 1] + [1, 7, 100, 100, 900][rng.below(5)])
  }

  road = two_way(texture.draw(edit rng, positions), texture.draw(edit rng, positions))

  var vehicles = List<Vehicle>(), after = 0s
  for id, sketch in sketches {
    after += 5us * road.length * sketch.delay
    axles = [(0, 1 + sketch.front), (300 * sketch.spacing, 1 + sketch.rear)]
    speed = [72_000, 72_000, 72_000, 90_000, 80_001, 71_999, 3_600_000, 700][sketch.slowness]
    vehicles.push(vehicle(id, after, axles, speed, if sketch.is_down { 2 } else { 1 }))
  }

  moments = vehicles.flat_map(one => model_moments(road, one))
  for crossing in find(road, vehicles) {
    tried = [crossing.period.first] + moments.filter(moment => crossing.period.has(moment))
    worst = tried.min_by(moment => (-effects.effect_at(road, vehicles, moment).abs(), moment))
    expect worst == crossing.moment
  }
}
