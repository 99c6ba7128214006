// Why a group's trucks never bend the beam more than its bound, whatever their axles are.
part of groups

// The most that a vehicle can add to the effect, counting all of it if any of it is on.
spec fn peak_if_on(road: Road, vehicle: Vehicle, moment: Moment) -> Int {
  claim result >= 0

  if effects.stay(road, vehicle).has(moment) { road.peak_effect(vehicle.truck) } else { 0 }
}

// No layout of axles does more than the whole weight would at its own lane's peak.
proof fn effect_is_limited(road: Road, vehicles: [Vehicle], moment: Moment) {
  spec limit = vehicles.sum(vehicle => peak_if_on(road, vehicle, moment))
  claim -limit <= vehicles.sum(vehicle => effects.effect_of(road, vehicle, moment)) <= limit

  if vehicles.last() is some(last) {
    effect_is_limited(road, vehicles[..vehicles.size - 1], moment)
    one_effect_is_limited(road, last, moment)
  }
}

proof fn one_effect_is_limited(road: Road, vehicle: Vehicle, moment: Moment) {
  spec limit = peak_if_on(road, vehicle, moment)
  claim -limit <= effects.effect_of(road, vehicle, moment) <= limit

  (lane, front) = (road.lane(vehicle.truck.lane), vehicle.truck.traveled(moment))
  axles_are_limited(
    lane,
    vehicle.axles,
    front,
    if effects.stay(road, vehicle).has(moment) { lane.line.peak } else { 0 },
  )
}

proof fn axles_are_limited(lane: Lane, axles: [Axle], front: Int, peak: Int) {
  require -(1 << 61) <= front <= 1 << 61
  require every axle in axles { -peak <= lane.at(front - axle.offset) <= peak }

  spec limit = peak * axles.sum(axle => axle.weight)
  claim -limit <= axles.sum(axle => axle.weight * lane.at(front - axle.offset)) <= limit

  if axles.size > 0 {
    axles_are_limited(lane, axles[..axles.size - 1], front, peak)
  }
}

proof fn vehicles_do_less(bridge: Bridge, group: [Truck], vehicles: [Vehicle], moment: Moment) {
  require fit(vehicles, bridge, group)
  claim vehicles.sum(vehicle => peak_if_on(bridge.road, vehicle, moment))
    <= limit_at(bridge, group, moment)

  if group.size > 0 {
    vehicles_do_less(bridge, group[..group.size - 1], vehicles[..group.size - 1], moment)
  }
}
