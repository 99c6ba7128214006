// Why the list is right for all the traffic, though it's made from some of the groups, one at a
// time.
part of search

// What `groups.find` promises of the trucks inside the dates, in a form that doesn't depend on the
// groups' order.
spec fn are_all_groups(queue: [Group], bridge: Bridge, traffic: [Truck], dates: Period) -> Bool {
  (every group in queue {
    groups.is_clear(bridge, traffic, group.run.from)
      and groups.is_clear(bridge, traffic, group.run.to)
      and groups.is_bound(group.bound, bridge, traffic[group.run.from..group.run.to])
  })
    and (every at in 0..traffic.size {
      if dates.has(traffic[at].time) {
        any group in queue { group.run.from <= at < group.run.to }
      }
    })
    and every j in 0..queue.size {
      every i in 0..j {
        queue[i].run.to <= queue[j].run.from or queue[j].run.to <= queue[i].run.from
      }
    }
}

// These are the vehicles' crossings that have a truck inside the dates, each once.
spec fn are_all_crossings(
  found: [Crossing],
  road: Road,
  vehicles: [Vehicle],
  dates: Period,
) -> Bool {
  crossings.are_apart(found)
    and (every crossing in found {
      crossings.is_true(crossing, road, vehicles) and has_truck_in(dates, crossing.trucks)
    })
    and every vehicle in vehicles {
      if dates.has(vehicle.truck.time) {
        any crossing in found { crossing.period.contains(effects.stay(road, vehicle)) }
      }
    }
}

spec fn has(run: Run, at: Int) -> Bool { run.from <= at < run.to }

// `offered` has each crossing of the first `assessed` groups once, if it has a truck inside the
// dates, and nothing else.
spec fn accounts_for(
  offered: [Crossing],
  queue: [Group],
  assessed: Int,
  road: Road,
  fleet: [Vehicle],
  dates: Period,
) -> Bool {
  crossings.are_apart(offered)
    and (every crossing in offered {
      crossings.is_true(crossing, road, fleet) and has_truck_in(dates, crossing.trucks)
    })
    and every place, group in queue {
      every at, vehicle in fleet {
        if has(group.run, at) {
          stay = effects.stay(road, vehicle)
          if place < assessed {
            not dates.has(vehicle.truck.time)
              or any crossing in offered { crossing.period.contains(stay) }
          } else {
            every crossing in offered { not crossing.period.overlaps(stay) }
          }
        }
      }
    }
}

// While one of a group's vehicles is on the bridge, no other group's is.
proof fn group_is_alone(
  run: Run,
  member: Int,
  moment: Moment,
  bridge: Bridge,
  traffic: [Truck],
  fleet: [Vehicle],
) {
  require groups.fit(fleet, bridge, traffic)
  require groups.is_clear(bridge, traffic, run.from) and groups.is_clear(bridge, traffic, run.to)
  require has(run, member) and effects.stay(bridge.road, fleet[member]).has(moment)
  claim every at, vehicle in fleet {
    has(run, at) or not effects.stay(bridge.road, vehicle).has(moment)
  }

  prove every at, vehicle in fleet {
    if effects.stay(bridge.road, vehicle).has(moment) {
      bridge.longest_stay(traffic[at]).has(moment)
    }
  }
}

proof fn crossing_is_alone(
  crossing: Crossing,
  run: Run,
  bridge: Bridge,
  traffic: [Truck],
  fleet: [Vehicle],
) {
  require groups.fit(fleet, bridge, traffic)
  require groups.is_clear(bridge, traffic, run.from) and groups.is_clear(bridge, traffic, run.to)
  require crossings.is_true(crossing, bridge.road, fleet[run.from..run.to])
  claim every at, vehicle in fleet {
    has(run, at) or not crossing.period.overlaps(effects.stay(bridge.road, vehicle))
  } by {
    moment = max(crossing.period.first, vehicle.truck.arrival)
    if crossing.period.has(moment) {
      if fleet[run.from..run.to].find_where(other => effects.stay(bridge.road, other).has(moment))
          is some(member) {
        group_is_alone(run, run.from + member, moment, bridge, traffic, fleet)
      }
    }
  }
}

proof fn one_more_group(
  offered: [Crossing],
  found: [Crossing],
  queue: [Group],
  assessed: Int,
  bridge: Bridge,
  traffic: [Truck],
  fleet: [Vehicle],
  dates: Period,
) {
  require 0 <= assessed < queue.size and are_all_groups(queue, bridge, traffic, dates)
  require groups.fit(fleet, bridge, traffic)
  require accounts_for(offered, queue, assessed, bridge.road, fleet, dates)
  require are_all_crossings(
    found,
    bridge.road,
    fleet[queue[assessed].run.from..queue[assessed].run.to],
    dates,
  )
  claim accounts_for(offered + found, queue, assessed + 1, bridge.road, fleet, dates)

  (run, road) = (queue[assessed].run, bridge.road)
  prove every crossing in found {
    crossings.is_true(crossing, road, fleet) and every at, vehicle in fleet {
      has(run, at) or not crossing.period.overlaps(effects.stay(road, vehicle))
    }
  } by {
    crossing_is_alone(crossing, run, bridge, traffic, fleet)
    crossings.others_change_nothing(crossing, road, fleet, run.from, run.to)
  }

  prove every earlier in offered {
    every crossing in found { not earlier.period.overlaps(crossing.period) }
  } by {
    moment = max(earlier.period.first, crossing.period.first)
    if crossing.period.has(moment) {
      prove any vehicle in fleet[run.from..run.to] { effects.stay(road, vehicle).has(moment) }
    }
  }
}

proof fn list_is_right(
  ranking: Ranking,
  queue: [Group],
  assessed: Int,
  bridge: Bridge,
  traffic: [Truck],
  fleet: [Vehicle],
  dates: Period,
) {
  require 0 <= assessed <= queue.size and are_all_groups(queue, bridge, traffic, dates)
  require groups.fit(fleet, bridge, traffic) and trucks.in_order(traffic)
  require accounts_for(ranking.offered, queue, assessed, bridge.road, fleet, dates)
  require every at in assessed..queue.size { ranking.is_beyond(queue[at].bound) }
  claim is_right(ranking, bridge.road, fleet, dates)

  road = bridge.road
  prove every moment: Moment { not is_missed(ranking, road, fleet, dates, moment) } by {
    if fleet.find_where(
      vehicle => dates.has(vehicle.truck.time)
        and is_one_crossing(road, fleet, vehicle.truck.arrival, moment)
    ) is some(member) {
      place = queue.find_where(group => has(group.run, member)) else queue.size
      if place < assessed {
        arrival = fleet[member].truck.arrival
        if ranking.offered.first_where(crossing => crossing.period.has(arrival)) is some(crossing) {
          crossing_is_not_left(crossing, road, fleet, arrival, moment)
          prove turning.is_topped(crossing.severity, road, fleet, moment)
          prove ranking.listed.has(crossing)
            or (ranking.listed.size == ranking.room
              and every other in ranking.listed { other.severity >= crossing.severity })
        }
      } else {
        skipped_group_is_mild(queue[place], member, moment, bridge, traffic, fleet)
      }
    }
  }
}

// The bridge empties at each end of a true crossing.
proof fn crossing_is_not_left(
  crossing: Crossing,
  road: Road,
  fleet: [Vehicle],
  arrival: Moment,
  moment: Moment,
) {
  require crossings.is_whole(crossing, road, fleet) and crossing.period.has(arrival)
  require is_one_crossing(road, fleet, arrival, moment)
  claim crossing.period.has(moment)

  // To get to a moment outside the crossing, some vehicle would have to be on across one of its
  // ends.
  prove not is_busy_after(road, fleet, crossing.period.last)

  if moment < crossing.period.first {
    prove not is_busy_after(road, fleet, crossing.period.first - 1us)
  }
}

// And it empties between groups.
proof fn gap_is_not_crossed(
  at: Int,
  one: Moment,
  other: Moment,
  bridge: Bridge,
  traffic: [Truck],
  fleet: [Vehicle],
) {
  require groups.fit(fleet, bridge, traffic) and trucks.in_order(traffic)
  require 0 <= at < traffic.size and groups.is_clear(bridge, traffic, at)
  require is_one_crossing(bridge.road, fleet, one, other)
  claim (one < traffic[at].arrival) == (other < traffic[at].arrival)

  if min(one, other) < traffic[at].arrival {
    prove every i, vehicle in fleet {
      if i < at {
        effects.stay(bridge.road, vehicle).last < traffic[at].arrival
      } else {
        traffic[at].arrival <= vehicle.truck.arrival
      }
    }

    prove not is_busy_after(bridge.road, fleet, traffic[at].arrival - 1us)
  }
}

proof fn group_is_not_left(
  run: Run,
  member: Int,
  moment: Moment,
  bridge: Bridge,
  traffic: [Truck],
  fleet: [Vehicle],
) {
  require groups.fit(fleet, bridge, traffic) and trucks.in_order(traffic)
  require groups.is_clear(bridge, traffic, run.from) and groups.is_clear(bridge, traffic, run.to)
  require has(run, member)
    and is_one_crossing(bridge.road, fleet, fleet[member].truck.arrival, moment)
  claim every at, vehicle in fleet {
    has(run, at) or not effects.stay(bridge.road, vehicle).has(moment)
  }

  arrival = fleet[member].truck.arrival
  gap_is_not_crossed(run.from, arrival, moment, bridge, traffic, fleet)
  prove traffic[run.from].arrival <= moment
  if run.to < traffic.size {
    gap_is_not_crossed(run.to, arrival, moment, bridge, traffic, fleet)
    prove every at in run.to..traffic.size { moment < traffic[at].arrival }
  }
}

proof fn skipped_group_is_mild(
  group: Group,
  member: Int,
  moment: Moment,
  bridge: Bridge,
  traffic: [Truck],
  fleet: [Vehicle],
) {
  require groups.fit(fleet, bridge, traffic) and trucks.in_order(traffic)
  require groups.is_clear(bridge, traffic, group.run.from)
    and groups.is_clear(bridge, traffic, group.run.to)
  require groups.is_bound(group.bound, bridge, traffic[group.run.from..group.run.to])
  require has(group.run, member)
    and is_one_crossing(bridge.road, fleet, fleet[member].truck.arrival, moment)
  claim turning.size_at(bridge.road, fleet, moment) <= group.bound
  claim turning.is_topped(group.bound, bridge.road, fleet, moment)

  run = group.run
  group_is_not_left(run, member, moment, bridge, traffic, fleet)
  off_bridge.only_those_on_count(bridge.road, fleet, run.from, run.to, moment)
  groups.bound_is_safe(
    bridge,
    traffic[run.from..run.to],
    group.bound,
    fleet[run.from..run.to],
    moment,
  )
  prove every vehicle in fleet { turning.slack_of(bridge.road, vehicle, moment) >= 0 }
}
