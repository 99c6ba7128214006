import ./samples { line_of, morning, simple_span, vehicle }

fn positions(crossing: Crossing) -> List<Int> { crossing.loads.map(load => Int(load.position)) }

test "a lone truck is worst with its heavy axle at the peak" {
  [crossing] =
    find(simple_span(), [vehicle(1, 0s, [(0, 6_000), (4_000, 10_000)])]) else panic("one")
  expect crossing.moment == morning + 700ms and positions(crossing) == [14_000, 10_000]
  expect crossing.effect == 6_000 * 3_000_000 + 10_000 * 5_000_000
  expect crossing.period == Period { first: morning, last: morning + 1200ms + 49us }
}

test "a fast truck catches a slow one at the peak" {
  pair = [vehicle(1, 0s, [(0, 8_000)], speed: 36_000), vehicle(2, 500ms, [(0, 9_000)])]
  [crossing] = find(simple_span(), pair) else panic("one")
  expect crossing.truck_count == 2 and positions(crossing) == [10_000, 10_000]
  expect crossing.effect == 17_000 * 5_000_000
}

test "trucks make one crossing only if they're on the bridge at once" {
  first = vehicle(1, 0s, [(0, 6_000), (4_000, 10_000)])
  expect find(simple_span(), [first, vehicle(2, 1200ms, [(0, 9_000)])]).size == 1
  expect find(simple_span(), [first, vehicle(2, 1201ms, [(0, 9_000)])]).size == 2
}

test "bending the other way counts, and keeps its sign" {
  line = line_of([(0, 0), (5_000, 1_000_000), (10_000, 0), (15_000, -2_000_000), (20_000, 0)])
  [crossing] = find(line, [vehicle(1, 0s, [(0, 1_000)])]) else panic("one")
  expect crossing.effect == -2_000_000_000 and crossing.severity == 2_000_000_000
}

test "the worst moment can be just before a relieving axle comes on, or just after it goes off" {
  line = line_of([(0, -1_000_000), (10_000, 3_000_000), (20_000, -1_000_000)])
  [before] = find(line, [vehicle(1, 0s, [(0, 1_001), (9_000, 1_000)])]) else panic("one")
  expect positions(before) == [8_999] and before.moment == morning + 450ms - 1us

  [after] = find(line, [vehicle(1, 0s, [(0, 1_000), (9_000, 1_001)])]) else panic("one")
  expect positions(after) == [11_001]
}

test "the earliest of equally bad moments is given" {
  flat = line_of([(0, 0), (5_000, 1_000_000), (15_000, 1_000_000), (20_000, 0)])
  expect find(flat, [vehicle(1, 0s, [(0, 1_000)])])[0].moment == morning + 250ms
}

// ## A model that tries every microsecond
// The bridge is tiny and the trucks are very fast, to keep that quick.

type Small = Int where 0 <= it <= 7
type Height = Int where -3 <= it <= 3
data Sketch { delay: Small, slowness: Small, front: Small, spacing: Small, rear: Small }

const point_spacing = 64

// These numbers are exact in floats, since the spacing is a power of 2.
fn model_effect(heights: [Height], vehicles: [Vehicle], moment: Moment) -> F64 {
  var total = 0.0
  for each_vehicle in vehicles {
    micros = F64((moment - each_vehicle.truck.time).micros())
    for axle in each_vehicle.axles {
      x = (micros * F64(each_vehicle.truck.speed) / 3.6e6 - F64(axle.offset)).floor()
        / F64(point_spacing)
      if x < 0.0 or x > F64(heights.size - 1) { continue }
      for i, height in heights {
        total += F64(axle.weight) * F64(height) * max(0.0, 1.0 - (x - F64(i)).abs())
      }
    }
  }

  total
}

test "no moment is worse than the one that's found" (heights: [Height; 4], sketches: [Sketch; 4]) {
  if heights.all(height => height == 0) { return }
  line = line_of(List.filled_by(4, i => (i * point_spacing - 20, heights[i] * 1_000_000)))
  var vehicles = List<Vehicle>(), after = 0s
  for id, sketch in sketches {
    after += 41us * sketch.delay
    axles = [(0, 1 + sketch.front), (1 + 13 * sketch.spacing, 1 + sketch.rear)]
    vehicles.push(vehicle(id, after, axles, speed: 3_600_000 - 400_000 * sketch.slowness))
  }

  found = find(line, vehicles)
  expect found.sum(crossing => crossing.truck_count) == 4
  for crossing in found {
    effect = F64(Int(crossing.effect)) / 1e6
    expect effect == model_effect(heights, vehicles, crossing.moment)

    // Positions are whole millimeters, so another truck's axles can each be 1 mm further on.
    others = if crossing.truck_count == 1 { 0 } else { vehicles.sum(one => Int(one.truck.weight)) }
    slack = F64(others) * 6.0 / F64(point_spacing)
    for micros in 0..=(crossing.period.last - crossing.period.first).micros() {
      moment = crossing.period.first + 1us * micros
      expect model_effect(heights, vehicles, moment).abs() <= effect.abs() + slack
    }
  }
}
