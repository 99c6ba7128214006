// How much vehicles bend the beam at one moment.
import ./periods { Period }
import ./roads { Road }
import ./trucks { Vehicle }
import ./units { Effect }

// From when the front axle reaches the bridge until the last axle leaves it.
pub fn stay(road: Road, vehicle: Vehicle) -> Period {
  vehicle.truck.stay(road.length + vehicle.length)
}

// `stays` has each vehicle's stay, in order of arrival.
pub spec fn are_stays(stays: [Period], road: Road, vehicles: [Vehicle]) -> Bool {
  stays.size == vehicles.size
    and trucks.vehicles_in_order(vehicles)
    and every i, vehicle in vehicles { stays[i] == stay(road, vehicle) }
}

pub spec fn effect_of(road: Road, vehicle: Vehicle, moment: Moment) -> Int {
  (lane, front) = (road.lane(vehicle.truck.lane), vehicle.truck.traveled(moment))
  vehicle.axles.sum(axle => axle.weight * lane.at(front - axle.offset))
}

pub spec fn total(road: Road, vehicles: [Vehicle], moment: Moment) -> Int {
  vehicles.sum(vehicle => effect_of(road, vehicle, moment))
}

pub proof fn no_total_when_off(road: Road, vehicles: [Vehicle], moment: Moment) {
  claim total(road, vehicles, moment) == 0
    or any vehicle in vehicles { stay(road, vehicle).has(moment) }
}

// Returns the sum of each axle's weight times the value of its lane's line under it.
pub fn effect_at(road: Road, vehicles: [Vehicle], moment: Moment) -> Effect {
  claim result == vehicles.sum(vehicle => effect_of(road, vehicle, moment))

  var effect: Effect = 0
  for vehicle in vehicles {
    (lane, front) = (road.lane(vehicle.truck.lane), vehicle.truck.traveled(moment))

    // One truck's effect fits an Int, since its axles add up to a Weight.
    own = vehicle.axles.sum(axle => axle.weight * lane.at(front - axle.offset))
    effect += own
  }

  effect
}
