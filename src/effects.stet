// How much vehicles bend the beam at one moment.
import ./roads { Lane, Road }
import ./periods { Period }
import ./trucks { Axle, Truck, Vehicle }
import ./units { Effect, LaneNumber, Length, Position, Weight }

// From when the front axle reaches the bridge until the last axle leaves it.
pub fn stay(road: Road, vehicle: Vehicle) -> Period {
  vehicle.truck.stay(road.length + vehicle.length)
}

// `stays` has each vehicle's stay, in order of arrival.
pub spec fn are_stays(stays: [Period], road: Road, vehicles: [Vehicle]) -> Bool {
  stays.size == vehicles.size
    and (every i, vehicle in vehicles { stays[i] == stay(road, vehicle) })
    and every j in 0..stays.size {
      every i in 0..j { stays[i].first <= stays[j].first }
    }
}

// The most that a vehicle can add to the effect, counting all of it if any of it is on.
pub spec fn limit_of(road: Road, vehicle: Vehicle, moment: Moment) -> Int {
  claim result >= 0

  if stay(road, vehicle).has(moment) { road.peak_effect(vehicle.truck) } else { 0 }
}

pub spec fn effect_of(road: Road, vehicle: Vehicle, moment: Moment) -> Int {
  (lane, front) = (road.lane(vehicle.truck.lane), vehicle.truck.traveled(moment))
  vehicle.axles.sum(axle => axle.weight * lane.at(front - axle.offset))
}

pub spec fn total(road: Road, vehicles: [Vehicle], moment: Moment) -> Int {
  vehicles.sum(vehicle => effect_of(road, vehicle, moment))
}

pub proof fn no_total_when_off(road: Road, vehicles: [Vehicle], moment: Moment) {
  claim total(road, vehicles, moment) == 0
    or any vehicle in vehicles { stay(road, vehicle).has(moment) }
}

// Returns the sum of each axle's weight times the value of its lane's line under it.
pub fn effect_at(road: Road, vehicles: [Vehicle], moment: Moment) -> Effect {
  claim result == vehicles.sum(vehicle => effect_of(road, vehicle, moment))

  var effect: Effect = 0
  for vehicle in vehicles {
    (lane, front) = (road.lane(vehicle.truck.lane), vehicle.truck.traveled(moment))

    // One truck's effect fits an Int, since its axles add up to a Weight.
    own = vehicle.axles.sum(axle => axle.weight * lane.at(front - axle.offset))
    effect += own
  }

  effect
}

// Returns a limit on how much the vehicles bend the beam in the period, either way. It lets each
// axle have its own worst moment, so it's closer the shorter the period is.
pub fn ceiling(road: Road, vehicles: [Vehicle], period: Period) -> Effect {
  claim every moment: Moment {
    if period.has(moment) { -result <= total(road, vehicles, moment) <= result }
  }

  var lowest: Effect = 0, highest: Effect = 0
  for at, vehicle in vehicles {
    invariant every moment: Moment {
      if period.has(moment) { lowest <= total(road, vehicles[..at], moment) <= highest }
    }

    (low, high) = limits_of(road, vehicle, period)
    lowest += low
    highest += high
  }

  max(-lowest, highest)
}

// One truck's limits fit an Int, since its axles add up to a Weight.
fn limits_of(road: Road, vehicle: Vehicle, period: Period) -> (Int, Int) {
  claim every moment: Moment {
    if period.has(moment) { result.0 <= effect_of(road, vehicle, moment) <= result.1 }
  }

  lane = road.lane(vehicle.truck.lane)
  (from, to) = (vehicle.truck.traveled(period.first), vehicle.truck.traveled(period.last))
  var lowest = 0, highest = 0
  for at, axle in vehicle.axles {
    invariant every front in from..=to {
      lowest
        <= vehicle.axles[..at].sum(done => done.weight * lane.at(front - done.offset))
        <= highest
    }

    (low, high) = lane.limits(from - axle.offset, to - axle.offset)
    lowest += axle.weight * low
    highest += axle.weight * high
  }

  (lowest, highest)
}

// No layout of axles does more than the whole weight would at its own lane's peak.
pub proof fn effect_is_limited(road: Road, vehicles: [Vehicle], moment: Moment) {
  spec limit = vehicles.sum(vehicle => limit_of(road, vehicle, moment))
  claim -limit <= vehicles.sum(vehicle => effect_of(road, vehicle, moment)) <= limit

  if vehicles.last() is some(last) {
    effect_is_limited(road, vehicles[..vehicles.size - 1], moment)
    one_effect_is_limited(road, last, moment)
  }
}

proof fn one_effect_is_limited(road: Road, vehicle: Vehicle, moment: Moment) {
  spec limit = limit_of(road, vehicle, moment)
  claim -limit <= effect_of(road, vehicle, moment) <= limit

  (lane, front) = (road.lane(vehicle.truck.lane), vehicle.truck.traveled(moment))
  axles_are_limited(
    lane,
    vehicle.axles,
    front,
    if stay(road, vehicle).has(moment) { lane.line.peak } else { 0 },
  )
}

proof fn axles_are_limited(lane: Lane, axles: [Axle], front: Int, peak: Int) {
  require -(1 << 61) <= front <= 1 << 61
  require every axle in axles { -peak <= lane.at(front - axle.offset) <= peak }

  spec limit = peak * axles.sum(axle => axle.weight)
  claim -limit <= axles.sum(axle => axle.weight * lane.at(front - axle.offset)) <= limit

  if axles.size > 0 {
    axles_are_limited(lane, axles[..axles.size - 1], front, peak)
  }
}

// An axle that's on the bridge. `number` counts from 1 at the front of its truck.
pub data Load {
  truck: Truck,
  truck_length: Length,
  number: Int,
  weight: Weight,
  position: Position,
  effect: Effect,
}

// The load is one of the vehicle's axles, where its lane's direction puts that at this moment.
pub spec fn is_axle_of(load: Load, road: Road, vehicle: Vehicle, moment: Moment) -> Bool {
  (lane, front) = (road.lane(vehicle.truck.lane), vehicle.truck.traveled(moment))
  load.truck == vehicle.truck
    and load.truck_length == vehicle.length
    and vehicle.axles.get(load.number - 1) is some(axle)
    and load.weight == axle.weight
    and load.position == roads.place(lane.line, lane.direction, front - axle.offset)
}

// The load is on the bridge, and its effect is its weight times its own lane's value there.
spec fn is_weighed(load: Load, road: Road) -> Bool {
  line = road.lane(load.truck.lane).line
  line.covers(load.position) and load.effect == load.weight * line.at(load.position)
}

// Each load is a real axle on the bridge, with its real effect.
pub spec fn are_real(loads: [Load], road: Road, vehicles: [Vehicle], moment: Moment) -> Bool {
  every load in loads {
    is_weighed(load, road) and any vehicle in vehicles { is_axle_of(load, road, vehicle, moment) }
  }
}

// The load's truck takes up this point of its lane: it's from its first axle to its last, on the
// bridge or off it.
spec fn takes_up(load: Load, moment: Moment, distance: Int) -> Bool {
  0 <= load.truck.traveled(moment) - distance <= load.truck_length
}

// Two of the loads' trucks take up the same point of one lane.
pub spec fn share_a_point(loads: [Load], moment: Moment) -> Bool {
  any one in loads {
    any other in loads {
      one.truck.id != other.truck.id and one.truck.lane == other.truck.lane and any distance: Int {
        takes_up(one, moment, distance) and takes_up(other, moment, distance)
      }
    }
  }
}

// The stretch of a lane that a truck takes up, measured from the end where it came on.
data Reach { id: Int, lane: LaneNumber, front: Int, length: Length }

fn Load.reach(self, moment: Moment) -> Reach {
  Reach { id: @truck.id, lane: @truck.lane, front: @truck.traveled(moment), length: @truck_length }
}

fn Reach.runs_into(self, other: Reach) -> Bool {
  @id != other.id and @lane == other.lane and other.front - other.length <= @front <= other.front
}

// Returns whether two of the loads' trucks touch or overlap in one lane.
pub fn has_overlap(loads: [Load], moment: Moment) -> Bool {
  claim result == share_a_point(loads, moment)

  var reaches = loads.map(load => load.reach(moment))
  reaches.dedup()  // A truck's axles come together.
  prove every one in loads {
    every other in loads {
      if one.reach(moment).runs_into(other.reach(moment)) {
        front = one.truck.traveled(moment)
        takes_up(one, moment, front) and takes_up(other, moment, front)
      }
    }
  }

  reaches.any(one => reaches.any(other => one.runs_into(other)))
}

// Returns the axles that are on the bridge at this moment.
pub fn loads_at(road: Road, vehicles: [Vehicle], moment: Moment) -> List<Load> {
  claim result.sum(load => load.effect) == vehicles.sum(vehicle => effect_of(road, vehicle, moment))
  claim are_real(result, road, vehicles, moment)

  var loads = List<Load>()
  for vehicle in vehicles { loads.append(loads_of(road, vehicle, moment)) }
  loads
}

fn loads_of(road: Road, vehicle: Vehicle, moment: Moment) -> List<Load> {
  claim result.sum(load => load.effect) == effect_of(road, vehicle, moment)
  claim every load in result { is_weighed(load, road) }
  claim every load in result { is_axle_of(load, road, vehicle, moment) }

  (lane, front) = (road.lane(vehicle.truck.lane), vehicle.truck.traveled(moment))
  var loads = List<Load>()
  for index, axle in vehicle.axles {
    distance = front - axle.offset
    if not lane.covers(distance) { continue }
    effect = axle.weight * lane.at(distance)
    loads.push(Load {
      truck: vehicle.truck,
      truck_length: vehicle.length,
      number: index + 1,
      weight: axle.weight,
      position: lane.position(distance),
      effect,
    })
  }

  loads
}
