// The axles that are on the bridge at one moment, which make a crossing's table.
import ./effects
import ./roads { Road }
import ./trucks { Truck, Vehicle }
import ./units { Effect, Length, Position, Weight }

// An axle that's on the bridge. `number` counts from 1 at the front of its truck.
pub data Load {
  truck: Truck,
  truck_length: Length,
  number: Int,
  weight: Weight,
  position: Position,
  effect: Effect,
}

// The load is one of the vehicle's axles, where its lane's direction puts that at this moment.
pub spec fn is_axle_of(load: Load, road: Road, vehicle: Vehicle, moment: Moment) -> Bool {
  (lane, front) = (road.lane(vehicle.truck.lane), vehicle.truck.traveled(moment))
  load.truck == vehicle.truck
    and load.truck_length == vehicle.length
    and vehicle.axles.get(load.number - 1) is some(axle)
    and load.weight == axle.weight
    and load.position == roads.place(lane.line, lane.direction, front - axle.offset)
}

// The load is on the bridge, and its effect is its weight times its own lane's value there.
spec fn is_weighed(load: Load, road: Road) -> Bool {
  line = road.lane(load.truck.lane).line
  line.covers(load.position) and load.effect == load.weight * line.at(load.position)
}

// Each load is a real axle on the bridge, with its real effect.
pub spec fn are_real(loads: [Load], road: Road, vehicles: [Vehicle], moment: Moment) -> Bool {
  every load in loads {
    is_weighed(load, road) and any vehicle in vehicles { is_axle_of(load, road, vehicle, moment) }
  }
}

// Returns the axles that are on the bridge at this moment.
pub fn loads_at(road: Road, vehicles: [Vehicle], moment: Moment) -> List<Load> {
  claim result.sum(load => load.effect)
    == vehicles.sum(vehicle => effects.effect_of(road, vehicle, moment))
  claim are_real(result, road, vehicles, moment)

  var loads = List<Load>()
  for vehicle in vehicles { loads.append(loads_of(road, vehicle, moment)) }
  loads
}

fn loads_of(road: Road, vehicle: Vehicle, moment: Moment) -> List<Load> {
  claim result.sum(load => load.effect) == effects.effect_of(road, vehicle, moment)
  claim every load in result { is_weighed(load, road) }
  claim every load in result { is_axle_of(load, road, vehicle, moment) }

  (lane, front) = (road.lane(vehicle.truck.lane), vehicle.truck.traveled(moment))
  var loads = List<Load>()
  for index, axle in vehicle.axles {
    distance = front - axle.offset
    if not lane.covers(distance) { continue }
    effect = axle.weight * lane.at(distance)
    loads.push(Load {
      truck: vehicle.truck,
      truck_length: vehicle.length,
      number: index + 1,
      weight: axle.weight,
      position: lane.position(distance),
      effect,
    })
  }

  loads
}
