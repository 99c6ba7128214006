// Finds the trucks that may have shared the bridge, and bounds their effect, without their axles.
part proofs/bounds

import ./effects
import ./roads { Lane, Road }
import ./periods { Period, Run }
import ./trucks { Axle, Truck, Vehicle }
import ./units { Effect, Length }

// `max_length` is the furthest that any truck's last axle may be from its first.
pub data Bridge { road: Road, max_length: Length }

// The period in which a truck may have had an axle on the bridge.
pub fn Bridge.longest_stay(self, truck: Truck) -> Period { truck.stay(@road.length + @max_length) }

// `run` says which of the trucks are in it.
pub data Group { run: Run, bound: Effect }

pub fn find(bridge: Bridge, traffic: [Truck]) -> List<Group> {
  proved require trucks.in_order(traffic)

  // Each truck is in one group.
  claim periods.tiles(result.map(group => group.run), traffic.size)
  claim every group in result { group.run.to <= traffic.size }

  claim every j in 0..result.size {
    every i in 0..j { result[i].run.to <= result[j].run.from }
  }

  claim every at in 0..traffic.size {
    any group in result { group.run.from <= at < group.run.to }
  }

  // No truck is ever on the bridge with one from a later group.
  claim every group in result {
    is_clear(bridge, traffic, group.run.from) and is_clear(bridge, traffic, group.run.to)
  }

  // A truck only joins a group if it may have met an earlier one. Otherwise one group of all the
  // traffic would meet these claims, and every truck would be fetched.
  claim every group in result {
    every at in group.run.from + 1..group.run.to { may_meet_earlier(bridge, traffic, at) }
  }

  claim every group in result {
    members = traffic[group.run.from..group.run.to]
    is_bound(group.bound, bridge, members) and is_tight(group.bound, bridge, members)
  }

  runs = periods.runs(traffic.map(truck => bridge.longest_stay(truck)))
  prove every run in runs {
    every at in run.from + 1..run.to { may_meet_earlier(bridge, traffic, at) }
  }

  runs.map(run => Group { run, bound: upper_bound(bridge, traffic[run.from..run.to]) })
}

pub spec fn is_clear(bridge: Bridge, traffic: [Truck], at: Int) -> Bool {
  0 <= at <= traffic.size and every i in 0..at {
    every j in at..traffic.size { bridge.longest_stay(traffic[i]).last < traffic[j].arrival }
  }
}

spec fn may_meet_earlier(bridge: Bridge, traffic: [Truck], at: Int) -> Bool {
  0 <= at < traffic.size
    and any i in 0..at { traffic[at].arrival <= bridge.longest_stay(traffic[i]).last }
}

// Returns the most that the trucks which can be on at once would do, each at its own lane's peak.
// In dense traffic that's far less than the whole group would.
fn upper_bound(bridge: Bridge, group: [Truck]) -> Effect {
  proved require trucks.in_order(group)
  claim is_bound(result, bridge, group)
  claim group.is_empty() or is_tight(result, bridge, group)

  var present = List<Truck>(), highest: Effect = 0
  for at, truck in group {
    invariant every moment: Moment { limit_at(bridge, group[..at], moment) <= highest }
    invariant every moment: Moment {
      if at == 0 or moment >= group[at - 1].arrival {
        limit_at(bridge, group[..at], moment) == limit_at(bridge, present, moment)
      }
    }

    invariant every other in present { at > 0 and other.arrival <= group[at - 1].arrival }
    invariant at > 0 or highest == 0
    invariant at == 0
      or any i in 0..at { highest <= limit_at(bridge, group[..at], group[i].arrival) }

    present.retain(other => bridge.longest_stay(other).last >= truck.arrival)
    present.push(truck)
    prove every other in present { bridge.longest_stay(other).has(truck.arrival) }
    prove present.sum(other => bridge.road.peak_effect(other))
      == limit_at(bridge, present, truck.arrival)
    prove limit_at(bridge, present, truck.arrival)
      == limit_at(bridge, group[..at + 1], truck.arrival)

    // Until the next truck arrives, trucks can only leave.
    prove every moment: Moment {
      limit_at(bridge, group[..at + 1], moment)
        <= if moment < truck.arrival { highest } else { limit_at(bridge, present, truck.arrival) }
    }

    highest = max(highest, present.sum(other => i128(bridge.road.peak_effect(other))))
  }

  highest
}

spec fn limit_at(bridge: Bridge, group: [Truck], moment: Moment) -> Int {
  group.sum(truck => if bridge.longest_stay(truck).has(moment) {
    bridge.road.peak_effect(truck)
  } else {
    0
  })
}

pub spec fn is_bound(bound: Int, bridge: Bridge, group: [Truck]) -> Bool {
  every moment: Moment { limit_at(bridge, group, moment) <= bound }
}

// The bound is no higher than it has to be: it takes only the trucks that may be on as one of them
// arrives.
spec fn is_tight(bound: Int, bridge: Bridge, group: [Truck]) -> Bool {
  any truck in group { bound <= limit_at(bridge, group, truck.arrival) }
}

// The vehicles are these trucks, with any axles that fit the longest truck allowed for.
pub spec fn fit(vehicles: [Vehicle], bridge: Bridge, traffic: [Truck]) -> Bool {
  vehicles.size == traffic.size and every i, vehicle in vehicles {
    vehicle.truck == traffic[i] and vehicle.length <= bridge.max_length
  }
}

// Whatever axles a group's trucks turn out to have, they never bend the beam more than its bound.
pub proof fn bound_is_safe(
  bridge: Bridge,
  group: [Truck],
  bound: Int,
  vehicles: [Vehicle],
  moment: Moment,
) {
  require is_bound(bound, bridge, group) and fit(vehicles, bridge, group)
  claim -bound <= effects.total(bridge.road, vehicles, moment) <= bound

  effect_is_limited(bridge.road, vehicles, moment)
  vehicles_do_less(bridge, group, vehicles, moment)
}
