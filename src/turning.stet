// Says what it takes to be a crossing's worst moment. The effect changes at a steady rate between
// turning moments, so the worst of those is the worst of all, but for a little slack.
//
// These definitions are only for claims. worst_moment.stet has the search that they check.
part proofs/between_turns

import ./effects
import ./roads { Lane, Mark, Road }
import ./trucks { Axle, Truck, Vehicle }

// When the axle gets this far along its lane, which is on the bridge or just past it.
pub spec fn reaches(lane: Lane, truck: Truck, axle: Axle, distance: Int) -> Moment {
  if not (0 <= distance <= lane.length() + 1) { return truck.arrival }
  truck.arrival + truck.time_to_travel(axle.offset + distance)
}

// The line jumps after this distance: it ends here, or has rows both here and 1 mm on.
pub spec fn is_jump(lane: Lane, distance: Int) -> Bool {
  distance == lane.length() or any i in 1..lane.marks.size {
    lane.marks[i - 1].distance == distance and lane.marks[i].distance == distance + 1
  }
}

// The axle gets to a point of the line, or is on either side of a jump. A line needn't be 0 at its
// ends, so coming on and going off count as jumps.
pub spec fn turns(lane: Lane, truck: Truck, axle: Axle, moment: Moment) -> Bool {
  moment == reaches(lane, truck, axle, 0) - 1us
    or moment == reaches(lane, truck, axle, lane.length() + 1)
    or any mark in lane.marks { moment == reaches(lane, truck, axle, mark.distance) }
    or any mark in lane.marks {
      is_jump(lane, mark.distance) and moment == reaches(lane, truck, axle, mark.distance + 1) - 1us
    }
}

pub spec fn is_turning(road: Road, vehicle: Vehicle, moment: Moment) -> Bool {
  any axle in vehicle.axles {
    turns(road.lane(vehicle.truck.lane), vehicle.truck, axle, moment)
  }
}

// How much the vehicles bend the beam, either way.
pub spec fn size_at(road: Road, vehicles: [Vehicle], moment: Moment) -> Int {
  total = effects.total(road, vehicles, moment)
  max(total, -total)
}

// No turning moment of any vehicle is worse than `limit`.
pub spec fn tops_every_turn(limit: Int, road: Road, vehicles: [Vehicle]) -> Bool {
  every vehicle in vehicles {
    every moment: Moment {
      if is_turning(road, vehicle, moment) { size_at(road, vehicles, moment) <= limit }
    }
  }
}

// Positions are whole millimeters, so between turning moments an axle can be up to 1 mm from where
// a steady rate would put it. This is what that millimeter changes, and 4 millionths for rounding.
// A jump gets none, since it could hide an axle's whole effect.
spec fn axle_slack(lane: Lane, distance: Int) -> Int {
  if not (0 <= distance <= lane.length()) or is_jump(lane, distance) { return 0 }
  step = lane.at(distance + 1) - lane.at(distance)
  max(step, -step) + 4
}

pub spec fn slack_of(road: Road, vehicle: Vehicle, moment: Moment) -> Int {
  (lane, front) = (road.lane(vehicle.truck.lane), vehicle.truck.traveled(moment))
  vehicle.axles.sum(axle => axle.weight * axle_slack(lane, front - axle.offset))
}

// This moment is no worse than `limit`, but for what 1 mm of each axle's travel would change.
pub spec fn is_within(limit: Int, road: Road, vehicles: [Vehicle], moment: Moment) -> Bool {
  size_at(road, vehicles, moment)
    <= limit + vehicles.sum(vehicle => slack_of(road, vehicle, moment))
}

// This moment is within `limit`, and needs no slack if it's a turning moment of a vehicle that's
// on.
pub spec fn is_topped(limit: Int, road: Road, vehicles: [Vehicle], moment: Moment) -> Bool {
  is_within(limit, road, vehicles, moment) and every vehicle in vehicles {
    if effects.stay(road, vehicle).has(moment) and is_turning(road, vehicle, moment) {
      size_at(road, vehicles, moment) <= limit
    }
  }
}
