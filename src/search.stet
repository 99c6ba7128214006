// Finds the worst crossings, asking for as few axles as the bounds allow.
import ./crossings { Crossing }
import ./groups { Bridge, Group }
import ./ranking { Ranking, Room }
import ./trucks { Axle, Truck, Vehicle }

// `groups` has the highest bound first. The first `assessed` of them had their axles fetched, and
// the rest were skipped.
pub data Outcome { ranking: Ranking, groups: List<Group>, assessed: Size }
  where assessed <= groups.size

// `fetch` returns the axles of each truck that it's given.
//
// The groups are taken one at a time from the highest bound down, so the list is as hard to reach
// as it can be before each fetch.
pub fn run<E>(
  bridge: Bridge,
  traffic: [Truck],
  room: Room,
  fetch: fn([Truck]) -> List<List<Axle>> fails E,
) -> Outcome {
  proved require trucks.in_order(traffic)

  claim if succeeds {
    result.ranking.room == room and is_permutation(result.groups, groups.find(bridge, traffic))
  }

  // A group is skipped only when its bound can't reach the list.
  claim if succeeds {
    every at in result.assessed..result.groups.size {
      result.ranking.is_beyond(result.groups[at].bound)
    }
  }

  // And it's fetched only when its bound does reach the list, even as that is at the end.
  claim if succeeds {
    every at in 0..result.assessed { not result.ranking.is_beyond(result.groups[at].bound) }
  }

  claim if succeeds {
    ask.calls.size == result.assessed and every ask(members, _) returned _ {
      any group in result.groups[..result.assessed] {
        members == traffic[group.run.from..group.run.to]
      }
    }
  }

  var queue = groups.find(bridge, traffic)
  queue.sort_by(group => -group.bound)

  var worst = Ranking(room), assessed = 0
  while assessed < queue.size and worst.can_be_reached(queue[assessed].bound) {
    invariant 0 <= assessed <= queue.size and worst.room == room and ask.calls.size == assessed
    invariant assessed == 0 or not worst.is_beyond(queue[assessed - 1].bound)
    invariant every ask(asked, _) returned _ {
      any at in 0..assessed { asked == traffic[queue[at].run.from..queue[at].run.to] }
    }

    group = queue[assessed]
    members = traffic[group.run.from..group.run.to]
    found = assess(bridge, members, ask(members, fetch))
    prove every crossing in found { crossing.severity <= group.bound }
    for crossing in found {
      invariant worst.room == room and not worst.is_beyond(group.bound)

      worst.offer(crossing)
    }

    assessed += 1
  }

  Outcome { ranking: worst, groups: queue, assessed }
}

// A claim can't name a callback's calls, so they all go through here.
fn ask<E>(members: [Truck], fetch: fn([Truck]) -> List<List<Axle>> fails E) -> List<List<Axle>> {
  fetch(members)
}

fn assess(bridge: Bridge, members: [Truck], axles: [List<Axle>]) -> List<Crossing> {
  require axles.size == members.size
  proved require trucks.in_order(members)

  // Skipping is safe: whatever the axles are, they can't take a crossing past its group's bound.
  claim if succeeds {
    every bound: i128 {
      if groups.is_bound(bound, bridge, members) {
        every crossing in result { crossing.severity <= bound }
      }
    }
  }

  var vehicles = List<Vehicle>()
  for at, truck in members {
    invariant vehicles.size == at
    invariant every i, vehicle in vehicles {
      vehicle.truck == members[i] and vehicle.length <= bridge.max_length
    }

    vehicles.push(Vehicle(truck, axles[at], bridge.max_length))
  }

  found = crossings.find(bridge.line, vehicles)
  prove every bound: i128 {
    if groups.is_bound(bound, bridge, members) {
      every crossing in found { crossing.severity <= bound }
    }
  } by {
    if groups.is_bound(bound, bridge, members) {
      prove every crossing in found { crossing.severity <= bound } by {
        groups.bound_is_safe(bridge, members, bound, vehicles, crossing.moment)
      }
    }
  }

  found
}
