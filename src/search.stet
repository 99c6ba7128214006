// Finds the worst crossings, asking for as few axles as the bounds allow.
part proofs/search

import ./crossings { Crossing }
import ./effects
import ./groups { Bridge, Group }
import ./roads { Road }
import ./periods { Period, Run }
import ./proofs/off_bridge
import ./ranking { Ranking, Room, Shortlist }
import ./trucks { Axle, Truck, Vehicle }
import ./turning

// `groups` has those with a truck inside the dates, highest bound first. The first `assessed` of
// them had their axles fetched, and the rest were skipped.
pub data Outcome { ranking: Ranking, groups: List<Group>, assessed: Size }
  where assessed <= groups.size

// The list is right for this fleet, which is all the traffic with every truck's axles.
pub spec fn is_right(ranking: Ranking, road: Road, fleet: [Vehicle], dates: Period) -> Bool {
  opaque
  crossings.are_apart(ranking.listed)
    and (every crossing in ranking.listed {
      crossings.is_true(crossing, road, fleet) and has_truck_in(dates, crossing.trucks)
    })
    and every moment: Moment { not is_missed(ranking, road, fleet, dates, moment) }
}

spec fn has_truck_in(dates: Period, members: [Truck]) -> Bool {
  any truck in members { dates.has(truck.time) }
}

// The bridge doesn't empty between these two moments, whichever of them comes first.
spec fn is_one_crossing(road: Road, fleet: [Vehicle], one: Moment, other: Moment) -> Bool {
  claim every vehicle in fleet {
    stay = effects.stay(road, vehicle)
    if stay.has(one) and stay.has(other) { result }
  }

  every moment: Moment {
    if min(one, other) <= moment < max(one, other) { is_busy_after(road, fleet, moment) }
  }
}

// Some vehicle is on the bridge at this moment, and still on at the next.
spec fn is_busy_after(road: Road, fleet: [Vehicle], moment: Moment) -> Bool {
  any vehicle in fleet {
    vehicle.truck.arrival <= moment < effects.stay(road, vehicle).last
  }
}

// The moment is in a crossing with a truck from inside the dates. It's in none that's listed,
// though the list has room or a milder one.
spec fn is_missed(
  ranking: Ranking,
  road: Road,
  fleet: [Vehicle],
  dates: Period,
  moment: Moment,
) -> Bool {
  (any vehicle in fleet {
    dates.has(vehicle.truck.time) and is_one_crossing(road, fleet, vehicle.truck.arrival, moment)
  })
    and not (any crossing in ranking.listed { crossing.period.has(moment) })
    and (ranking.listed.size < ranking.room or any crossing in ranking.listed {
      not turning.is_topped(crossing.severity, road, fleet, moment)
    })
}

// Each truck that was fetched has the axles that came back for it. The rest may have any.
spec fn has_fetched_axles(fleet: [Vehicle]) -> Bool {
  every ask(members, _) returned axles { has_axles(fleet, members, axles) }
}

spec fn has_axles(fleet: [Vehicle], members: [Truck], axles: [List<Axle>]) -> Bool {
  every vehicle in fleet {
    every i, truck in members {
      if vehicle.truck == truck { axles.get(i) == vehicle.axles }
    }
  }
}

// Lists the crossings that have a truck inside `dates`. The rest of the traffic only matters where
// it joins one of those. `fetch` returns the axles of each truck that it's given.
//
// The groups are taken one at a time from the highest bound down, so the list is as hard to reach
// as it can be before each fetch.
pub fn run<E>(
  bridge: Bridge,
  traffic: [Truck],
  dates: Period,
  room: Room,
  fetch: fn([Truck]) -> List<List<Axle>> fails E,
) -> Outcome {
  proved require trucks.in_order(traffic)

  // No crossing that belongs on the list is missed, whatever axles the skipped trucks have.
  claim if succeeds {
    every fleet: List<Vehicle> {
      if groups.fit(fleet, bridge, traffic) and has_fetched_axles(fleet) {
        is_right(result.ranking, bridge.road, fleet, dates)
      }
    }
  }

  claim if succeeds {
    result.ranking.room == room
      and is_permutation(
        result.groups,
        groups.find(bridge, traffic)
          .filter(group => has_truck_in(dates, traffic[group.run.from..group.run.to])),
      )
  }

  // A group is skipped only when its bound can't reach the list.
  claim if succeeds {
    every at in result.assessed..result.groups.size {
      result.ranking.is_beyond(result.groups[at].bound)
    }
  }

  // And it's fetched only when its bound does reach the list, even as that is at the end.
  claim if succeeds {
    every at in 0..result.assessed { not result.ranking.is_beyond(result.groups[at].bound) }
  }

  claim if succeeds {
    ask.calls.size == result.assessed and every ask(members, _) returned _ {
      any group in result.groups[..result.assessed] {
        members == traffic[group.run.from..group.run.to]
      }
    }
  }

  claim if succeeds { ask never failed and assess never failed }

  var queue = groups_in(dates, bridge, traffic)
  queue.sort_with((one, other) => one.bound > other.bound)

  // Sorting loses no group.
  prove are_all_groups(queue, bridge, traffic, dates)

  var worst = Shortlist(room), assessed = 0
  while assessed < queue.size and worst.can_be_reached(queue[assessed].bound) {
    // Each group so far was fetched once, and could still reach the list, and no other was fetched.
    invariant 0 <= assessed <= queue.size and worst.room == room and ask.calls.size == assessed
    invariant assessed == 0 or not worst.is_beyond(queue[assessed - 1].bound)
    invariant every ask(asked, _) returned _ {
      any at in 0..assessed { asked == traffic[queue[at].run.from..queue[at].run.to] }
    }

    invariant every fleet: List<Vehicle> {
      if groups.fit(fleet, bridge, traffic) and has_fetched_axles(fleet) {
        accounts_for(worst.offered, queue, assessed, bridge.road, fleet, dates)
      }
    }

    spec earlier = worst.offered
    group = queue[assessed]
    members = traffic[group.run.from..group.run.to]
    axles = ask(members, fetch)
    found = crossings_in(dates, assess(bridge, members, axles))
    prove every fleet: List<Vehicle> {
      if groups.fit(fleet, bridge, traffic) and has_fetched_axles(fleet) {
        accounts_for(earlier + found, queue, assessed + 1, bridge.road, fleet, dates)
      }
    } by {
      if groups.fit(fleet, bridge, traffic) and has_fetched_axles(fleet) {
        prove has_axles(fleet, members, axles)
        prove are_all_crossings(found, bridge.road, fleet[group.run.from..group.run.to], dates)
        one_more_group(earlier, found, queue, assessed, bridge, traffic, fleet, dates)
      }
    }

    // No crossing is worse than its group's bound.
    prove every crossing in found { crossing.severity <= group.bound }
    for at, crossing in found {
      invariant worst.offered == earlier + found[..at]

      // A group's own crossings can't put the list out of its bound's reach.
      invariant worst.room == room and not worst.is_beyond(group.bound)

      worst.offer(crossing)
    }

    assessed += 1
  }

  ranked = worst.into_ranking()

  // The groups that are left have no higher bounds than the one that stopped the loop.
  prove every at in assessed..queue.size { ranked.is_beyond(queue[at].bound) }
  prove every fleet: List<Vehicle> {
    if groups.fit(fleet, bridge, traffic) and has_fetched_axles(fleet) {
      is_right(ranked, bridge.road, fleet, dates)
    }
  } by {
    if groups.fit(fleet, bridge, traffic) and has_fetched_axles(fleet) {
      list_is_right(ranked, queue, assessed, bridge, traffic, fleet, dates)
    }
  }

  Outcome { ranking: ranked, groups: queue, assessed }
}

// Returns the groups that have a truck inside the dates. Each is whole, and so is its bound.
fn groups_in(dates: Period, bridge: Bridge, traffic: [Truck]) -> List<Group> {
  proved require trucks.in_order(traffic)
  claim are_all_groups(result, bridge, traffic, dates)
  claim result == groups.find(bridge, traffic)
    .filter(group => has_truck_in(dates, traffic[group.run.from..group.run.to]))

  groups.find(bridge, traffic)
    .filter(group => traffic[group.run.from..group.run.to].any(truck => dates.has(truck.time)))
}

// Returns the crossings that have a truck inside the dates. The others are never offered to the
// list, where they could get a group skipped.
fn crossings_in(dates: Period, found: [Crossing]) -> List<Crossing> {
  claim every crossing in result { found.has(crossing) }
  claim every road: Road {
    every vehicles: List<Vehicle> {
      if crossings.are_all(found, road, vehicles) {
        are_all_crossings(result, road, vehicles, dates)
      }
    }
  }

  found.filter(crossing => crossing.trucks.any(truck => dates.has(truck.time)))
}

// A claim can't name a callback's calls, so they all go through here.
fn ask<E>(members: [Truck], fetch: fn([Truck]) -> List<List<Axle>> fails E) -> List<List<Axle>> {
  fetch(members)
}

fn assess(bridge: Bridge, members: [Truck], axles: [List<Axle>]) -> List<Crossing> {
  require axles.size == members.size
  proved require trucks.in_order(members)

  claim if succeeds {
    every fleet: List<Vehicle> {
      if groups.fit(fleet, bridge, members)
          and every i, vehicle in fleet { vehicle.axles == axles[i] } {
        crossings.are_all(result, bridge.road, fleet)
      }
    }
  }

  // Skipping is safe: whatever the axles are, they can't take a crossing past its group's bound.
  claim if succeeds {
    every bound: i128 {
      if groups.is_bound(bound, bridge, members) {
        every crossing in result { crossing.severity <= bound }
      }
    }
  }

  var vehicles = List<Vehicle>()
  for at, truck in members {
    invariant vehicles.size == at

    vehicles.push(Vehicle(truck, axles[at], bridge.max_length))
  }

  prove every fleet: List<Vehicle> {
    if groups.fit(fleet, bridge, members)
        and every i, vehicle in fleet { vehicle.axles == axles[i] } {
      fleet == vehicles
    }
  }

  found = crossings.find(bridge.road, vehicles)
  prove every bound: i128 {
    if groups.is_bound(bound, bridge, members) {
      every crossing in found { crossing.severity <= bound }
    }
  } by {
    if groups.is_bound(bound, bridge, members) {
      prove every crossing in found { crossing.severity <= bound } by {
        groups.bound_is_safe(bridge, members, bound, vehicles, crossing.moment)
      }
    }
  }

  found
}
