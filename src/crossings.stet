// Rolls vehicles across the bridge, and finds the worst moment of each crossing.
import ./effects { Load }
import ./influence { Line }
import ./periods { Period }
import ./trucks { Vehicle }
import ./turning
import ./units { Effect }

// All that happens from when a truck comes onto an empty bridge until it's empty again. `moment` is
// when the beam is bent most, and `effect` and `loads` are for that moment.
pub type Crossing {
  pub readonly period: Period,
  pub readonly truck_count: Size,
  pub readonly moment: Moment,
  pub readonly effect: Effect,
  pub readonly severity: Effect,  // what it's ranked by, since bending either way can do harm
  pub readonly loads: List<Load>,
}
  claim @loads.sum(load => load.effect) == @effect
  claim @severity == max(@effect, -@effect)

// Returns the crossings that these vehicles make. There may be several, since trucks that seemed
// close enough to share the bridge may turn out too short to.
pub fn find(line: Line, vehicles: [Vehicle]) -> List<Crossing> {
  proved require every i in 1..vehicles.size {
    vehicles[i - 1].truck.time <= vehicles[i].truck.time
  }

  claim every crossing in result { is_limited(crossing, line, vehicles) }

  stays = vehicles.map(vehicle => effects.stay(line, vehicle))
  var found = List<Crossing>()
  for run in periods.runs(stays) {
    crossing = assess(line, vehicles[run.from..run.to], stays[run.from..run.to])
    proof part_weighs_less(line, vehicles, run.from, run.to, crossing.moment)
    found.push(crossing)
  }

  found
}

// A crossing does no more than the weight that was on the bridge would at the line's peak.
pub spec fn is_limited(crossing: Crossing, line: Line, vehicles: [Vehicle]) -> Bool {
  limit = line.peak * vehicles.sum(vehicle => effects.weight_on(line, vehicle, crossing.moment))
  -limit <= crossing.effect <= limit
}

proof fn part_weighs_less(line: Line, vehicles: [Vehicle], from: Int, to: Int, moment: Moment) {
  require 0 <= from <= to <= vehicles.size
  claim vehicles[from..to].sum(vehicle => effects.weight_on(line, vehicle, moment))
    <= vehicles.sum(vehicle => effects.weight_on(line, vehicle, moment))
}

fn assess(line: Line, vehicles: [Vehicle], stays: [Period]) -> Crossing {
  require vehicles.size == stays.size > 0
  proved require effects.are_stays(stays, line, vehicles)
  claim is_limited(result, line, vehicles)

  moment = turning.worst_moment(line, vehicles, stays)
  effect = effects.effect_at(line, vehicles, moment)
  proof effects.effect_is_limited(line, vehicles, moment)
  Crossing {
    period: periods.span(stays),
    truck_count: vehicles.size,
    moment,
    effect,
    severity: effect.abs(),
    loads: effects.loads_at(line, vehicles, moment),
  }
}
