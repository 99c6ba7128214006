// How much vehicles bend the beam at one moment.
import ./influence { Line }
import ./periods { Period }
import ./trucks { Axle, Truck, Vehicle }
import ./units { Effect, Position, Weight }

// From when the front axle reaches the bridge until the last axle leaves it.
pub fn stay(line: Line, vehicle: Vehicle) -> Period {
  vehicle.truck.stay(line.length() + vehicle.length)
}

// `stays` has each vehicle's stay, in order of arrival.
pub spec fn are_stays(stays: [Period], line: Line, vehicles: [Vehicle]) -> Bool {
  stays.size == vehicles.size
    and (every i, vehicle in vehicles { stays[i] == stay(line, vehicle) })
    and every j in 0..stays.size {
      every i in 0..j { stays[i].first <= stays[j].first }
    }
}

// What a vehicle adds to the weight on the bridge, counting all of it if any of it is on.
pub spec fn weight_on(line: Line, vehicle: Vehicle, moment: Moment) -> Int {
  claim result >= 0

  if stay(line, vehicle).has(moment) { vehicle.truck.weight } else { 0 }
}

pub spec fn effect_of(line: Line, vehicle: Vehicle, moment: Moment) -> Int {
  front = line.start() + vehicle.truck.traveled(moment)
  vehicle.axles.sum(axle => axle.weight * line.at(front - axle.offset))
}

pub spec fn total(line: Line, vehicles: [Vehicle], moment: Moment) -> Int {
  vehicles.sum(vehicle => effect_of(line, vehicle, moment))
}

pub proof fn no_total_when_off(line: Line, vehicles: [Vehicle], moment: Moment) {
  claim total(line, vehicles, moment) == 0
    or any vehicle in vehicles { stay(line, vehicle).has(moment) }

  effect_is_limited(line, vehicles, moment)
}

// Returns the sum of each axle's weight times the line's value under it.
pub fn effect_at(line: Line, vehicles: [Vehicle], moment: Moment) -> Effect {
  claim result == vehicles.sum(vehicle => effect_of(line, vehicle, moment))

  var effect: Effect = 0
  for vehicle in vehicles {
    front = line.start() + vehicle.truck.traveled(moment)
    effect += vehicle.axles.sum(axle => i128(axle.weight * line.at(front - axle.offset)))
  }

  effect
}

// No layout of axles does more than the whole weight would at the line's peak.
pub proof fn effect_is_limited(line: Line, vehicles: [Vehicle], moment: Moment) {
  spec limit = line.peak * vehicles.sum(vehicle => weight_on(line, vehicle, moment))
  claim -limit <= vehicles.sum(vehicle => effect_of(line, vehicle, moment)) <= limit

  if vehicles.last() is some(last) {
    effect_is_limited(line, vehicles[..vehicles.size - 1], moment)
    one_effect_is_limited(line, last, moment)
  }
}

proof fn one_effect_is_limited(line: Line, vehicle: Vehicle, moment: Moment) {
  spec limit = line.peak * weight_on(line, vehicle, moment)
  claim -limit <= effect_of(line, vehicle, moment) <= limit

  front = line.start() + vehicle.truck.traveled(moment)
  axles_are_limited(
    line,
    vehicle.axles,
    front,
    if stay(line, vehicle).has(moment) { line.peak } else { 0 },
  )
}

proof fn axles_are_limited(line: Line, axles: [Axle], front: Int, peak: Int) {
  require -(1 << 61) <= front <= 1 << 61
  require every axle in axles { -peak <= line.at(front - axle.offset) <= peak }

  spec limit = peak * axles.sum(axle => axle.weight)
  claim -limit <= axles.sum(axle => axle.weight * line.at(front - axle.offset)) <= limit

  if axles.size > 0 {
    axles_are_limited(line, axles[..axles.size - 1], front, peak)
  }
}

// An axle that's on the bridge. `number` counts from 1 at the front of its truck.
pub data Load { truck: Truck, number: Int, weight: Weight, position: Position, effect: Effect }

// The load is one of the vehicle's axles, where that is at this moment.
pub spec fn is_axle_of(load: Load, line: Line, vehicle: Vehicle, moment: Moment) -> Bool {
  load.truck == vehicle.truck
    and vehicle.axles.get(load.number - 1) is some(axle)
    and load.weight == axle.weight
    and load.position == line.start() + vehicle.truck.traveled(moment) - axle.offset
}

// Each load is a real axle on the bridge, and its effect is its weight times the line's value
// there.
pub spec fn are_real(loads: [Load], line: Line, vehicles: [Vehicle], moment: Moment) -> Bool {
  every load in loads {
    line.covers(load.position)
      and load.effect == load.weight * line.at(load.position)
      and any vehicle in vehicles { is_axle_of(load, line, vehicle, moment) }
  }
}

// Returns the axles that are on the bridge at this moment.
pub fn loads_at(line: Line, vehicles: [Vehicle], moment: Moment) -> List<Load> {
  claim result.sum(load => load.effect) == vehicles.sum(vehicle => effect_of(line, vehicle, moment))
  claim are_real(result, line, vehicles, moment)

  var loads = List<Load>()
  for vehicle in vehicles { loads.append(loads_of(line, vehicle, moment)) }
  loads
}

fn loads_of(line: Line, vehicle: Vehicle, moment: Moment) -> List<Load> {
  claim result.sum(load => load.effect) == effect_of(line, vehicle, moment)
  claim every load in result {
    line.covers(load.position) and load.effect == load.weight * line.at(load.position)
  }

  claim every load in result { is_axle_of(load, line, vehicle, moment) }

  front = line.start() + vehicle.truck.traveled(moment)
  var loads = List<Load>()
  for index, axle in vehicle.axles {
    position = front - axle.offset
    if not line.covers(position) { continue }
    effect = axle.weight * line.at(position)
    loads.push(Load {
      truck: vehicle.truck,
      number: index + 1,
      weight: axle.weight,
      position,
      effect,
    })
  }

  loads
}
