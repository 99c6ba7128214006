// Finds the moment when vehicles bend the beam most. The effect changes at a steady rate between
// turning moments, so only those are tried, and only in periods that could have the worst.
part proofs/between_turns

import ./ceilings
import ./deck { Deck }
import ./effects
import ./roads { Lane, Mark, Road }
import ./periods { Period }
import ./trucks { Axle, Truck, Vehicle }
import ./units { Distance, Effect }

// When the axle gets this far along its lane, which is on the bridge or just past it.
spec fn reaches(lane: Lane, truck: Truck, axle: Axle, distance: Int) -> Moment {
  if not (0 <= distance <= lane.length() + 1) { return truck.arrival }
  truck.arrival + truck.time_to_travel(axle.offset + distance)
}

// The line jumps after this distance: it ends here, or has rows both here and 1 mm on.
spec fn is_jump(lane: Lane, distance: Int) -> Bool {
  distance == lane.length() or any i in 1..lane.marks.size {
    lane.marks[i - 1].distance == distance and lane.marks[i].distance == distance + 1
  }
}

// The axle gets to a point of the line, or is on either side of a jump. A line needn't be 0 at its
// ends, so coming on and going off count as jumps.
spec fn turns(lane: Lane, truck: Truck, axle: Axle, moment: Moment) -> Bool {
  moment == reaches(lane, truck, axle, 0) - 1us
    or moment == reaches(lane, truck, axle, lane.length() + 1)
    or any mark in lane.marks { moment == reaches(lane, truck, axle, mark.distance) }
    or any mark in lane.marks {
      is_jump(lane, mark.distance) and moment == reaches(lane, truck, axle, mark.distance + 1) - 1us
    }
}

pub spec fn is_turning(road: Road, vehicle: Vehicle, moment: Moment) -> Bool {
  any axle in vehicle.axles {
    turns(road.lane(vehicle.truck.lane), vehicle.truck, axle, moment)
  }
}

// How much the vehicles bend the beam, either way.
pub spec fn size_at(road: Road, vehicles: [Vehicle], moment: Moment) -> Int {
  total = effects.total(road, vehicles, moment)
  max(total, -total)
}

// No turning moment of any vehicle is worse than `limit`.
pub spec fn tops_every_turn(limit: Int, road: Road, vehicles: [Vehicle]) -> Bool {
  every vehicle in vehicles {
    every moment: Moment {
      if is_turning(road, vehicle, moment) { size_at(road, vehicles, moment) <= limit }
    }
  }
}

// Positions are whole millimeters, so between turning moments an axle can be up to 1 mm from where
// a steady rate would put it. This is what that millimeter changes, and 4 millionths for rounding.
// A jump gets none, since it could hide an axle's whole effect.
spec fn axle_slack(lane: Lane, distance: Int) -> Int {
  if not (0 <= distance <= lane.length()) or is_jump(lane, distance) { return 0 }
  step = lane.at(distance + 1) - lane.at(distance)
  max(step, -step) + 4
}

pub spec fn slack_of(road: Road, vehicle: Vehicle, moment: Moment) -> Int {
  (lane, front) = (road.lane(vehicle.truck.lane), vehicle.truck.traveled(moment))
  vehicle.axles.sum(axle => axle.weight * axle_slack(lane, front - axle.offset))
}

// This moment is no worse than `limit`, but for what 1 mm of each axle's travel would change.
pub spec fn is_within(limit: Int, road: Road, vehicles: [Vehicle], moment: Moment) -> Bool {
  size_at(road, vehicles, moment)
    <= limit + vehicles.sum(vehicle => slack_of(road, vehicle, moment))
}

// This moment is within `limit`, and needs no slack if it's a turning moment of a vehicle that's
// on.
pub spec fn is_topped(limit: Int, road: Road, vehicles: [Vehicle], moment: Moment) -> Bool {
  is_within(limit, road, vehicles, moment) and every vehicle in vehicles {
    if effects.stay(road, vehicle).has(moment) and is_turning(road, vehicle, moment) {
      size_at(road, vehicles, moment) <= limit
    }
  }
}

// The earliest wins a tie.
pub fn worst_moment(road: Road, vehicles: [Vehicle], stays: [Period]) -> Moment {
  require vehicles.size == stays.size > 0
  proved require effects.are_stays(stays, road, vehicles)
  claim tops_every_turn(size_at(road, vehicles, result), road, vehicles)

  // Nor is any other moment worse.
  claim every moment: Moment {
    is_within(size_at(road, vehicles, result), road, vehicles, moment)
  } by {
    turns_are_enough(size_at(road, vehicles, result), road, vehicles, moment)
  }

  claim any stay in stays { stay.has(result) }

  // A crossing can go on for hours, so a moment only costs as much as the vehicles that are on.
  claim before effects.effect_at(_, added, moment) {
    every vehicle in added { effects.stay(road, vehicle).has(moment) }
  }

  var worst = Worst { moment: stays[0].first, severity: 0 }
  worst.search(road, vehicles, periods.span(stays))
  proof effects.no_total_when_off(road, vehicles, worst.moment)
  worst.moment
}

// The worst of the moments that have been tried.
data Worst { moment: Moment, severity: Effect }

fn Worst.loses_to(self, other: Worst) -> Bool {
  other.severity > @severity or (other.severity == @severity and other.moment < @moment)
}

// No turning moment in the period is worse than `limit`.
spec fn tops_turns_in(period: Period, limit: Int, road: Road, vehicles: [Vehicle]) -> Bool {
  every vehicle in vehicles {
    every moment: Moment {
      if period.has(moment) and is_turning(road, vehicle, moment) {
        size_at(road, vehicles, moment) <= limit
      }
    }
  }
}

// It's still `before`, or else it's a worse moment from the period, with its real severity.
spec fn Worst.improves(
  self,
  before: Worst,
  road: Road,
  vehicles: [Vehicle],
  period: Period,
) -> Bool {
  self == before
    or (before.loses_to(self)
      and period.has(@moment)
      and @severity == size_at(road, vehicles, @moment))
}

spec fn in_order(vehicles: [Vehicle]) -> Bool {
  every j in 0..vehicles.size {
    every i in 0..j { vehicles[i].truck.arrival <= vehicles[j].truck.arrival }
  }
}

// With no more rows than this to try, it isn't worth halving a period. It only affects the speed.
const few_rows = 64

// Halves the period until it has few turning moments, and skips any half that can't have a worse
// one. The more promising half goes first, so that the other is more likely to be skipped.
fn Worst.search(edit self, road: Road, vehicles: [Vehicle], period: Period) {
  proved require in_order(vehicles)
  claim @improves(old self, road, vehicles, period)
  claim tops_turns_in(period, @severity, road, vehicles)

  if rows_reached(road, vehicles, period) <= few_rows { return @try_turns(road, vehicles, period) }

  (early, late) = period.halves()
  var halves = [early, late].map(half => (half, ceilings.ceiling(road, vehicles, half)))
  if halves[1].1 > halves[0].1 { halves.reverse() }

  for at, (half, ceiling) in halves {
    invariant every i in 0..at { tops_turns_in(halves[i].0, @severity, road, vehicles) }

    if @loses_to(Worst { moment: half.first, severity: ceiling }) {
      @search(road, near(half, road, vehicles), half)
    }
  }
}

// Returns how many times an axle gets to a row of its line, after the period's first moment.
fn rows_reached(road: Road, vehicles: [Vehicle], period: Period) -> Int {
  vehicles.sum(vehicle => {
    lane = road.lane(vehicle.truck.lane)
    (from, to) = (vehicle.truck.traveled(period.first), vehicle.truck.traveled(period.last))
    vehicle.axles.sum(
      axle => lane.marks_reached(to - axle.offset) - lane.marks_reached(from - axle.offset)
    )
  })
}

// Returns the vehicles that matter in the period. One has turning moments just outside its stay.
fn near(period: Period, road: Road, vehicles: [Vehicle]) -> List<Vehicle> {
  proved require in_order(vehicles)
  claim in_order(result)
  claim every moment: Moment {
    if period.has(moment) {
      effects.total(road, result, moment) == effects.total(road, vehicles, moment)
    }
  } by {
    prove every vehicle in vehicles {
      effects.stay(road, vehicle).has(moment) or effects.effect_of(road, vehicle, moment) == 0
    }
  }

  claim every vehicle in vehicles {
    every moment: Moment {
      if period.has(moment) and is_turning(road, vehicle, moment) { result.has(vehicle) }
    }
  }

  vehicles.filter(vehicle => {
    stay = effects.stay(road, vehicle)
    stay.first - 1us <= period.last and period.first <= stay.last + 1us
  })
}

fn Worst.try_turns(edit self, road: Road, vehicles: [Vehicle], period: Period) {
  proved require in_order(vehicles)
  claim @improves(old self, road, vehicles, period)
  claim tops_turns_in(period, @severity, road, vehicles)

  var deck = Deck { moment: period.first }, moments = turning_moments(road, vehicles, period)
  moments.sort()
  for at, moment in moments {
    invariant every i in 0..at { size_at(road, vehicles, moments[i]) <= @severity }

    deck.advance(road, vehicles, moment)
    tried = Worst { moment, severity: effects.effect_at(road, deck.on, moment).abs() }
    if @loses_to(tried) { self = tried }
  }
}

fn turning_moments(road: Road, vehicles: [Vehicle], period: Period) -> List<Moment> {
  claim every moment in result { period.has(moment) }
  claim every vehicle in vehicles {
    every moment: Moment {
      if period.has(moment) and is_turning(road, vehicle, moment) { result.has(moment) }
    }
  }

  var moments = List<Moment>()
  for at, vehicle in vehicles {
    // The prover can find this invariant, but only by a long search.
    invariant every i in 0..at {
      every moment: Moment {
        if period.has(moment) and is_turning(road, vehicles[i], moment) { moments.has(moment) }
      }
    }

    for axle in vehicle.axles {
      add_turns(edit moments, road.lane(vehicle.truck.lane), vehicle.truck, axle, period)
    }
  }

  moments.retain(moment => period.has(moment))
  moments
}

// Adds the axle's turning moments in the period, and a few others.
fn add_turns(edit moments: List<Moment>, lane: Lane, truck: Truck, axle: Axle, period: Period) {
  claim every moment in old moments { moments.has(moment) }
  claim every moment: Moment {
    if period.has(moment) and turns(lane, truck, axle, moment) { moments.has(moment) }
  }

  from = lane.marks.partition_point(mark => time_at(truck, axle, mark.distance + 1) < period.first)
  to = lane.marks.partition_point(mark => time_at(truck, axle, mark.distance) - 1us <= period.last)
  moments.push(time_at(truck, axle, 0) - 1us)
  for passed in from..to {
    invariant every i in from..passed {
      distance = lane.marks[i].distance
      moments.has(reaches(lane, truck, axle, distance))
        and (not is_jump(lane, distance)
          or moments.has(reaches(lane, truck, axle, distance + 1) - 1us))
    }

    distance = lane.marks[passed].distance
    moments.push(time_at(truck, axle, distance))
    if passed + 1 == lane.marks.size or lane.marks[passed + 1].distance == distance + 1 {
      moments.push(time_at(truck, axle, distance + 1) - 1us)
    }
  }

  moments.push(time_at(truck, axle, lane.length() + 1))
}

// Returns when the axle gets this far along its lane.
fn time_at(truck: Truck, axle: Axle, distance: Distance) -> Moment {
  truck.arrival + truck.time_to_travel(axle.offset + distance)
}

// The vehicles outside `from..to` are off the bridge, so they add no effect and no slack.
pub proof fn only_those_on_count(
  road: Road,
  vehicles: [Vehicle],
  from: Int,
  to: Int,
  moment: Moment,
) {
  require 0 <= from <= to <= vehicles.size
  require every i, vehicle in vehicles {
    from <= i < to or not effects.stay(road, vehicle).has(moment)
  }

  claim effects.total(road, vehicles, moment) == effects.total(road, vehicles[from..to], moment)
  claim vehicles.sum(vehicle => slack_of(road, vehicle, moment))
    == vehicles[from..to].sum(vehicle => slack_of(road, vehicle, moment))

  effects.no_total_when_off(road, vehicles[..from], moment)
  effects.no_total_when_off(road, vehicles[to..], moment)
  prove every vehicle in vehicles {
    effects.stay(road, vehicle).has(moment) or slack_of(road, vehicle, moment) == 0
  } by {
    no_slack_when_off(road, vehicle, moment)
  }

  prove vehicles[..from].sum(vehicle => slack_of(road, vehicle, moment)) == 0
}

proof fn no_slack_when_off(road: Road, vehicle: Vehicle, moment: Moment) {
  claim effects.stay(road, vehicle).has(moment) or slack_of(road, vehicle, moment) == 0
}
