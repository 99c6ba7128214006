// Keeps track of which vehicles are on the bridge, as time goes forward.
import ./effects
import ./influence { Line }
import ./trucks { Vehicle }

// By `moment`, the first `arrived` of the vehicles have come, and those in `on` haven't left.
pub data Deck { moment: Moment, arrived: Size = 0, on: List<Vehicle> = [] }

// From its moment on, the vehicles that are on do all that those which have arrived do.
pub spec fn Deck.follows(self, line: Line, vehicles: [Vehicle]) -> Bool {
  @arrived <= vehicles.size
    and (every vehicle in @on { vehicle.truck.time <= @moment })
    and every later: Moment {
      if later >= @moment {
        effects.total(line, @on, later) == effects.total(line, vehicles[..@arrived], later)
      }
    }
}

pub fn Deck.advance(edit self, line: Line, vehicles: [Vehicle], to: Moment) {
  proved require @follows(line, vehicles) and @moment <= to
  proved require every j in 0..vehicles.size {
    every i in 0..j { vehicles[i].truck.time <= vehicles[j].truck.time }
  }

  claim @follows(line, vehicles) and @moment == to
  claim every vehicle in @on { effects.stay(line, vehicle).has(to) }
  claim effects.total(line, @on, to) == effects.total(line, vehicles, to)

  @moment = to
  while @arrived < vehicles.size and vehicles[@arrived].truck.time <= to {
    invariant @follows(line, vehicles) and @moment == to

    @on.push(vehicles[@arrived])
    @arrived += 1
  }

  drop_departed(edit @on, line, to)
}

// Drops the vehicles that left the bridge before `from`.
fn drop_departed(edit near: List<Vehicle>, line: Line, from: Moment) {
  claim every moment: Moment {
    if moment >= from {
      effects.total(line, near, moment) == effects.total(line, old near, moment)
    }
  } by {
    prove every vehicle in old near {
      effects.stay(line, vehicle).has(moment) or effects.effect_of(line, vehicle, moment) == 0
    }
  }

  near.retain(other => effects.stay(line, other).last >= from)
}
