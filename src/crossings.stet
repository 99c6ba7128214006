// Rolls vehicles across the bridge, and finds the worst moment of each crossing.
part proofs/crossings

import ./effects
import ./loads { Load }
import ./roads { Road }
import ./periods { Period }
import ./proofs/off_bridge
import ./trucks { Truck, Vehicle }
import ./turning
import ./units { Effect }
import ./worst_moment

// All that happens from when a truck comes onto an empty bridge until it's empty again. `moment` is
// when the beam is bent most, and `effect` and `loads` are for that moment.
pub type Crossing {
  pub readonly period: Period,
  pub readonly trucks: List<Truck>,
  pub readonly moment: Moment,
  pub readonly effect: Effect,
  pub readonly severity: Effect,  // what it's ranked by, since bending either way can do harm
  pub readonly loads: List<Load>,
}
  claim @loads.sum(load => load.effect) == @effect
  claim @severity == max(@effect, -@effect)

// What it takes to be a true crossing of these vehicles, of which any number may come at other
// times.
pub spec fn is_true(crossing: Crossing, road: Road, vehicles: [Vehicle]) -> Bool {
  is_whole(crossing, road, vehicles)
    and is_real(crossing, road, vehicles)
    and is_worst(crossing, road, vehicles)
}

// The bridge is never empty in its period, and it has all of each vehicle that's on in that time.
pub spec fn is_whole(crossing: Crossing, road: Road, vehicles: [Vehicle]) -> Bool {
  period = crossing.period
  (every moment: Moment {
    if period.has(moment) {
      any vehicle in vehicles { effects.stay(road, vehicle).has(moment) }
    }
  })
    and (every vehicle in vehicles {
      stay = effects.stay(road, vehicle)
      period.contains(stay) or not period.overlaps(stay)
    })
    and crossing.trucks == trucks_in(period, vehicles)
}

pub spec fn trucks_in(period: Period, vehicles: [Vehicle]) -> [Truck] {
  vehicles.filter(vehicle => period.has(vehicle.truck.arrival)).map(vehicle => vehicle.truck)
}

// Its effect is what all the vehicles did at its moment, and its loads are their axles.
pub spec fn is_real(crossing: Crossing, road: Road, vehicles: [Vehicle]) -> Bool {
  crossing.period.has(crossing.moment)
    and crossing.effect == effects.total(road, vehicles, crossing.moment)
    and loads.are_real(crossing.loads, road, vehicles, crossing.moment)
}

// No moment of it is worse: exactly so when an axle gets to a point of the line, and otherwise to
// within 1 mm of travel.
pub spec fn is_worst(crossing: Crossing, road: Road, vehicles: [Vehicle]) -> Bool {
  every moment: Moment {
    if crossing.period.has(moment) { turning.is_topped(crossing.severity, road, vehicles, moment) }
  }
}

pub spec fn are_apart(found: [Crossing]) -> Bool {
  every j in 0..found.size {
    every i in 0..j { not found[i].period.overlaps(found[j].period) }
  }
}

// These are true crossings, and each vehicle is in just one.
pub spec fn are_all(found: [Crossing], road: Road, vehicles: [Vehicle]) -> Bool {
  are_apart(found)
    and (every crossing in found { is_true(crossing, road, vehicles) })
    and every vehicle in vehicles {
      any crossing in found { crossing.period.contains(effects.stay(road, vehicle)) }
    }
}

// Returns the crossings that these vehicles make. There may be several, since trucks that seemed
// close enough to share the bridge may turn out too short to.
pub fn find(road: Road, vehicles: [Vehicle]) -> List<Crossing> {
  proved require trucks.vehicles_in_order(vehicles)
  claim are_all(result, road, vehicles)
  claim every j in 0..result.size {
    every i in 0..j { result[i].period.last < result[j].period.first }
  }

  stays = vehicles.map(vehicle => effects.stay(road, vehicle))
  var found = List<Crossing>()
  runs = periods.runs(stays)
  for at, run in runs {
    spec done = if at == 0 { 0 } else { runs[at - 1].to }

    invariant every i in 0..done {
      any crossing in found { crossing.period.contains(stays[i]) }
    }

    invariant every crossing in found {
      every i in done..stays.size { crossing.period.last < stays[i].first }
    }

    prove run.from == done and periods.is_gap(stays, run.from) and periods.is_gap(stays, run.to)
    proof run_is_unbroken(stays, run)
    crossing = assess(road, vehicles[run.from..run.to], stays[run.from..run.to])
    proof others_change_nothing(crossing, road, vehicles, run.from, run.to)
    found.push(crossing)
  }

  found
}

fn assess(road: Road, vehicles: [Vehicle], stays: [Period]) -> Crossing {
  require vehicles.size == stays.size > 0
  proved require effects.are_stays(stays, road, vehicles)
  proved require is_unbroken(stays)
  claim result.period == periods.span(stays)
  claim is_true(result, road, vehicles)

  moment = worst_moment.find(road, vehicles, stays)
  effect = effects.effect_at(road, vehicles, moment)
  proof no_moment_is_empty(stays)
  Crossing {
    period: periods.span(stays),
    trucks: vehicles.map(vehicle => vehicle.truck),
    moment,
    effect,
    severity: effect.abs(),
    loads: loads.loads_at(road, vehicles, moment),
  }
}
