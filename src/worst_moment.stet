// Finds the moment when vehicles bend the beam most. Only turning moments are tried, and only in
// periods that could have the worst.
import ./ceilings
import ./deck { Deck }
import ./effects
import ./periods { Period }
import ./roads { Lane, Road }
import ./trucks { Axle, Truck, Vehicle, vehicles_in_order }
import ./turning { is_jump, is_turning, is_within, reaches, size_at, tops_every_turn, turns }
import ./units { Distance, Effect }

// Returns the worst moment of the vehicles' stays. The earliest wins a tie.
pub fn find(road: Road, vehicles: [Vehicle], stays: [Period]) -> Moment {
  require vehicles.size == stays.size > 0
  proved require effects.are_stays(stays, road, vehicles)
  claim tops_every_turn(size_at(road, vehicles, result), road, vehicles)

  // Nor is any other moment worse.
  claim every moment: Moment {
    is_within(size_at(road, vehicles, result), road, vehicles, moment)
  } by {
    turning.turns_are_enough(size_at(road, vehicles, result), road, vehicles, moment)
  }

  claim any stay in stays { stay.has(result) }

  // A crossing can go on for hours, so a moment only costs as much as the vehicles that are on.
  claim before effects.effect_at(_, added, moment) {
    every vehicle in added { effects.stay(road, vehicle).has(moment) }
  }

  var worst = Worst { moment: stays[0].first, severity: 0 }
  worst.search(road, vehicles, periods.span(stays))
  proof effects.no_total_when_off(road, vehicles, worst.moment)

  // Outside the period that was searched, the bridge is empty.
  prove every moment: Moment {
    periods.span(stays).has(moment) or size_at(road, vehicles, moment) == 0
  } by {
    effects.no_total_when_off(road, vehicles, moment)
  }

  worst.moment
}

// The worst of the moments that have been tried.
data Worst { moment: Moment, severity: Effect }

fn Worst.loses_to(self, other: Worst) -> Bool {
  other.severity > @severity or (other.severity == @severity and other.moment < @moment)
}

// Returns whether a period with this ceiling could have a moment that would take over. If the
// ceiling only ties, that moment would have to be the earlier one.
fn Worst.could_lose_in(self, period: Period, ceiling: Effect) -> Bool {
  ceiling > @severity or (ceiling == @severity and period.first < @moment)
}

// No turning moment in the period is worse than `limit`.
spec fn tops_turns_in(period: Period, limit: Int, road: Road, vehicles: [Vehicle]) -> Bool {
  every vehicle in vehicles {
    every moment: Moment {
      if period.has(moment) and is_turning(road, vehicle, moment) {
        size_at(road, vehicles, moment) <= limit
      }
    }
  }
}

// It's still `before`, or else it's a worse moment from the period, with its real severity.
spec fn Worst.improves(
  self,
  before: Worst,
  road: Road,
  vehicles: [Vehicle],
  period: Period,
) -> Bool {
  self == before
    or (before.loses_to(self)
      and period.has(@moment)
      and @severity == size_at(road, vehicles, @moment))
}

// With no more rows than this to try, it isn't worth halving a period. It only affects the speed.
const few_rows = 64

// Halves the period until it has few turning moments, and skips any half that can't have a worse
// one. The more promising half goes first, so that the other is more likely to be skipped.
fn Worst.search(edit self, road: Road, vehicles: [Vehicle], period: Period) {
  proved require vehicles_in_order(vehicles)
  claim @improves(old self, road, vehicles, period)
  claim tops_turns_in(period, @severity, road, vehicles)

  if rows_reached(road, vehicles, period) <= few_rows { return @try_turns(road, vehicles, period) }

  (early, late) = period.halves()
  var halves = [early, late].map(half => (half, ceilings.ceiling(road, vehicles, half)))
  if halves[1].1 > halves[0].1 { halves.reverse() }

  for at, (half, ceiling) in halves {
    invariant every i in 0..at { tops_turns_in(halves[i].0, @severity, road, vehicles) }

    if @could_lose_in(half, ceiling) { @search(road, near(half, road, vehicles), half) }
  }
}

// Returns how many times an axle gets to a row of its line, after the period's first moment.
fn rows_reached(road: Road, vehicles: [Vehicle], period: Period) -> Int {
  vehicles.sum(vehicle => {
    lane = road.lane(vehicle.truck.lane)
    (from, to) = (vehicle.truck.traveled(period.first), vehicle.truck.traveled(period.last))
    vehicle.axles.sum(
      axle => lane.marks_reached(to - axle.offset) - lane.marks_reached(from - axle.offset)
    )
  })
}

// Returns the vehicles that matter in the period. One has turning moments just outside its stay.
fn near(period: Period, road: Road, vehicles: [Vehicle]) -> List<Vehicle> {
  proved require vehicles_in_order(vehicles)
  claim vehicles_in_order(result)
  claim every moment: Moment {
    if period.has(moment) {
      effects.total(road, result, moment) == effects.total(road, vehicles, moment)
    }
  } by {
    prove every vehicle in vehicles {
      effects.stay(road, vehicle).has(moment) or effects.effect_of(road, vehicle, moment) == 0
    }
  }

  claim every vehicle in vehicles {
    every moment: Moment {
      if period.has(moment) and is_turning(road, vehicle, moment) { result.has(vehicle) }
    }
  }

  vehicles.filter(vehicle => {
    stay = effects.stay(road, vehicle)
    stay.first - 1us <= period.last and period.first <= stay.last + 1us
  })
}

fn Worst.try_turns(edit self, road: Road, vehicles: [Vehicle], period: Period) {
  proved require vehicles_in_order(vehicles)
  claim @improves(old self, road, vehicles, period)
  claim tops_turns_in(period, @severity, road, vehicles)

  var deck = Deck { moment: period.first }, moments = turning_moments(road, vehicles, period)
  moments.sort()
  for at, moment in moments {
    invariant every i in 0..at { size_at(road, vehicles, moments[i]) <= @severity }

    deck.advance(road, vehicles, moment)
    tried = Worst { moment, severity: effects.effect_at(road, deck.on, moment).abs() }
    if @loses_to(tried) { self = tried }
  }
}

fn turning_moments(road: Road, vehicles: [Vehicle], period: Period) -> List<Moment> {
  claim every moment in result { period.has(moment) }
  claim every vehicle in vehicles {
    every moment: Moment {
      if period.has(moment) and is_turning(road, vehicle, moment) { result.has(moment) }
    }
  }

  var moments = List<Moment>()
  for at, vehicle in vehicles {
    // The prover can find this invariant, but only by a long search.
    invariant every i in 0..at {
      every moment: Moment {
        if period.has(moment) and is_turning(road, vehicles[i], moment) { moments.has(moment) }
      }
    }

    for axle in vehicle.axles {
      add_turns(edit moments, road.lane(vehicle.truck.lane), vehicle.truck, axle, period)
    }
  }

  moments.retain(moment => period.has(moment))
  moments
}

// Adds the axle's turning moments in the period, and a few others.
fn add_turns(edit moments: List<Moment>, lane: Lane, truck: Truck, axle: Axle, period: Period) {
  claim every moment in old moments { moments.has(moment) }
  claim every moment: Moment {
    if period.has(moment) and turns(lane, truck, axle, moment) { moments.has(moment) }
  }

  from = lane.marks.partition_point(mark => time_at(truck, axle, mark.distance + 1) < period.first)
  to = lane.marks.partition_point(mark => time_at(truck, axle, mark.distance) - 1us <= period.last)
  moments.push(time_at(truck, axle, 0) - 1us)
  for passed in from..to {
    invariant every i in from..passed {
      distance = lane.marks[i].distance
      moments.has(reaches(lane, truck, axle, distance))
        and (not is_jump(lane, distance)
          or moments.has(reaches(lane, truck, axle, distance + 1) - 1us))
    }

    distance = lane.marks[passed].distance
    moments.push(time_at(truck, axle, distance))
    if passed + 1 == lane.marks.size or lane.marks[passed + 1].distance == distance + 1 {
      moments.push(time_at(truck, axle, distance + 1) - 1us)
    }
  }

  moments.push(time_at(truck, axle, lane.length() + 1))
}

// Returns when the axle gets this far along its lane.
fn time_at(truck: Truck, axle: Axle, distance: Distance) -> Moment {
  truck.arrival + truck.time_to_travel(axle.offset + distance)
}
