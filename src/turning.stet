// Finds the moment when vehicles bend the beam most. The effect changes at a steady rate between
// turning moments, so only those are tried.
part proofs/between_turns

import ./deck { Deck }
import ./effects
import ./influence { Line }
import ./periods { Period }
import ./trucks { Axle, Truck, Vehicle }
import ./units { Effect }

// When the axle gets to a position, which is on the bridge or just past it.
spec fn reaches(line: Line, truck: Truck, axle: Axle, position: Int) -> Moment {
  if not (line.start() <= position <= line.end() + 1) { return truck.time }
  truck.time + truck.time_to_travel(axle.offset + position - line.start())
}

// The line jumps after this position: it ends here, or has rows both here and 1 mm on.
spec fn is_jump(line: Line, position: Int) -> Bool {
  position == line.end() or any i in 1..line.points.size {
    line.points[i - 1].position == position and line.points[i].position == position + 1
  }
}

// The axle gets to a point of the line, or is on either side of a jump. A line needn't be 0 at its
// ends, so coming on and going off count as jumps.
spec fn turns(line: Line, truck: Truck, axle: Axle, moment: Moment) -> Bool {
  moment == reaches(line, truck, axle, line.start()) - 1us
    or moment == reaches(line, truck, axle, line.end() + 1)
    or any point in line.points { moment == reaches(line, truck, axle, point.position) }
    or any point in line.points {
      is_jump(line, point.position)
        and moment == reaches(line, truck, axle, point.position + 1) - 1us
    }
}

pub spec fn is_turning(line: Line, vehicle: Vehicle, moment: Moment) -> Bool {
  any axle in vehicle.axles { turns(line, vehicle.truck, axle, moment) }
}

// How much the vehicles bend the beam, either way.
pub spec fn size_at(line: Line, vehicles: [Vehicle], moment: Moment) -> Int {
  total = effects.total(line, vehicles, moment)
  max(total, -total)
}

// No turning moment of any vehicle is worse than `limit`.
pub spec fn tops_every_turn(limit: Int, line: Line, vehicles: [Vehicle]) -> Bool {
  every vehicle in vehicles {
    every moment: Moment {
      if is_turning(line, vehicle, moment) { size_at(line, vehicles, moment) <= limit }
    }
  }
}

// Positions are whole millimeters, so between turning moments an axle can be up to 1 mm from where
// a steady rate would put it. This is what that millimeter changes, and 4 millionths for rounding.
// A jump gets none, since it could hide an axle's whole effect.
spec fn axle_slack(line: Line, position: Int) -> Int {
  if not (line.start() <= position <= line.end()) or is_jump(line, position) { return 0 }
  step = line.at(position + 1) - line.at(position)
  max(step, -step) + 4
}

pub spec fn slack_of(line: Line, vehicle: Vehicle, moment: Moment) -> Int {
  front = line.start() + vehicle.truck.traveled(moment)
  vehicle.axles.sum(axle => axle.weight * axle_slack(line, front - axle.offset))
}

// This moment is no worse than `limit`, but for what 1 mm of each axle's travel would change.
pub spec fn is_within(limit: Int, line: Line, vehicles: [Vehicle], moment: Moment) -> Bool {
  size_at(line, vehicles, moment)
    <= limit + vehicles.sum(vehicle => slack_of(line, vehicle, moment))
}

// This moment is within `limit`, and needs no slack if it's a turning moment of a vehicle that's
// on.
pub spec fn is_topped(limit: Int, line: Line, vehicles: [Vehicle], moment: Moment) -> Bool {
  is_within(limit, line, vehicles, moment) and every vehicle in vehicles {
    if effects.stay(line, vehicle).has(moment) and is_turning(line, vehicle, moment) {
      size_at(line, vehicles, moment) <= limit
    }
  }
}

// The earliest wins a tie.
pub fn worst_moment(line: Line, vehicles: [Vehicle], stays: [Period]) -> Moment {
  require vehicles.size == stays.size > 0
  proved require effects.are_stays(stays, line, vehicles)
  claim tops_every_turn(size_at(line, vehicles, result), line, vehicles)

  // Nor is any other moment worse.
  claim every moment: Moment {
    is_within(size_at(line, vehicles, result), line, vehicles, moment)
  } by {
    turns_are_enough(size_at(line, vehicles, result), line, vehicles, moment)
  }

  claim any stay in stays { stay.has(result) }

  // A crossing can go on for hours, so a moment only costs as much as the vehicles that are on.
  claim before effects.effect_at(_, added, moment) {
    every vehicle in added { effects.stay(line, vehicle).has(moment) }
  }

  var worst = stays[0].first, severity: Effect = 0
  var at_arrival = Deck { moment: stays[0].first - 1us }
  for at, vehicle in vehicles {
    invariant 0 <= severity <= size_at(line, vehicles, worst)
      and (severity > 0 or worst == stays[0].first)
    invariant every i in 0..at {
      every moment: Moment {
        if is_turning(line, vehicles[i], moment) { size_at(line, vehicles, moment) <= severity }
      }
    }

    at_arrival.advance(line, vehicles, stays[at].first - 1us)

    // The next vehicle may arrive before this one leaves, so a copy goes through this one's stay.
    var at_turn = copy at_arrival, moments = turning_moments(line, vehicle)
    moments.sort()
    spec before = severity
    for tried, moment in moments {
      invariant before <= severity <= size_at(line, vehicles, worst)
        and (severity > 0 or worst == stays[0].first)
      invariant every i in 0..tried { size_at(line, vehicles, moments[i]) <= severity }

      at_turn.advance(line, vehicles, moment)
      size = effects.effect_at(line, at_turn.on, moment).abs()
      if size > severity or (size == severity and stays[0].first <= moment < worst) {
        (worst, severity) = (moment, size)
      }
    }
  }

  proof effects.no_total_when_off(line, vehicles, worst)
  worst
}

fn turning_moments(line: Line, vehicle: Vehicle) -> List<Moment> {
  claim every moment: Moment {
    if is_turning(line, vehicle, moment) { result.has(moment) }
  }

  spec stay = effects.stay(line, vehicle)
  claim every moment in result { stay.first - 1us <= moment <= stay.last + 1us }

  truck = vehicle.truck
  var moments = List<Moment>()
  for axle in vehicle.axles { moments.append(axle_turns(line, truck, axle)) }

  moments
}

fn axle_turns(line: Line, truck: Truck, axle: Axle) -> List<Moment> {
  claim every moment: Moment {
    if turns(line, truck, axle, moment) { result.has(moment) }
  }

  spec stay = truck.stay(line.length() + axle.offset)
  claim every moment in result { stay.first - 1us <= moment <= stay.last + 1us }

  var moments: List<Moment> = [truck.time + truck.time_to_travel(axle.offset) - 1us]
  for passed, point in line.points {
    invariant moments.has(reaches(line, truck, axle, line.start()) - 1us)
    invariant every i in 0..passed {
      position = line.points[i].position
      moments.has(reaches(line, truck, axle, position))
        and (not is_jump(line, position)
          or moments.has(reaches(line, truck, axle, position + 1) - 1us))
    }

    distance = axle.offset + point.position - line.start()
    moments.push(truck.time + truck.time_to_travel(distance))
    if passed + 1 == line.points.size or line.points[passed + 1].position == point.position + 1 {
      moments.push(truck.time + truck.time_to_travel(distance + 1) - 1us)
    }
  }

  moments.push(truck.time + truck.time_to_travel(axle.offset + line.length() + 1))
  moments
}

// The vehicles outside `from..to` are off the bridge, so they add no effect and no slack.
pub proof fn only_those_on_count(
  line: Line,
  vehicles: [Vehicle],
  from: Int,
  to: Int,
  moment: Moment,
) {
  require 0 <= from <= to <= vehicles.size
  require every i, vehicle in vehicles {
    from <= i < to or not effects.stay(line, vehicle).has(moment)
  }

  claim effects.total(line, vehicles, moment) == effects.total(line, vehicles[from..to], moment)
  claim vehicles.sum(vehicle => slack_of(line, vehicle, moment))
    == vehicles[from..to].sum(vehicle => slack_of(line, vehicle, moment))

  effects.no_total_when_off(line, vehicles[..from], moment)
  effects.no_total_when_off(line, vehicles[to..], moment)
  prove every vehicle in vehicles {
    effects.stay(line, vehicle).has(moment) or slack_of(line, vehicle, moment) == 0
  } by {
    no_slack_when_off(line, vehicle, moment)
  }

  prove vehicles[..from].sum(vehicle => slack_of(line, vehicle, moment)) == 0
}

proof fn no_slack_when_off(line: Line, vehicle: Vehicle, moment: Moment) {
  claim effects.stay(line, vehicle).has(moment) or slack_of(line, vehicle, moment) == 0
}
