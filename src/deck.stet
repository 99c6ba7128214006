// Keeps track of which vehicles are on the bridge, as time goes forward.
import ./effects
import ./roads { Road }
import ./trucks { Vehicle }

// By `moment`, the first `arrived` of the vehicles have come, and those in `on` haven't left.
pub data Deck { moment: Moment, arrived: Size = 0, on: List<Vehicle> = [] }

// From its moment on, the vehicles that are on do all that those which have arrived do.
pub spec fn Deck.follows(self, road: Road, vehicles: [Vehicle]) -> Bool {
  @arrived <= vehicles.size
    and (every vehicle in @on { vehicle.truck.arrival <= @moment })
    and every later: Moment {
      if later >= @moment {
        effects.total(road, @on, later) == effects.total(road, vehicles[..@arrived], later)
      }
    }
}

pub fn Deck.advance(edit self, road: Road, vehicles: [Vehicle], to: Moment) {
  proved require @follows(road, vehicles) and @moment <= to
  proved require trucks.vehicles_in_order(vehicles)
  claim @follows(road, vehicles) and @moment == to
  claim every vehicle in @on { effects.stay(road, vehicle).has(to) }
  claim effects.total(road, @on, to) == effects.total(road, vehicles, to)

  @moment = to
  while @arrived < vehicles.size and vehicles[@arrived].truck.arrival <= to {
    invariant @follows(road, vehicles) and @moment == to

    @on.push(vehicles[@arrived])
    @arrived += 1
  }

  proof effects.no_total_when_off(road, vehicles[@arrived..], to)
  drop_departed(edit @on, road, to)
}

// Drops the vehicles that left the bridge before `from`.
fn drop_departed(edit near: List<Vehicle>, road: Road, from: Moment) {
  claim every moment: Moment {
    if moment >= from {
      effects.total(road, near, moment) == effects.total(road, old near, moment)
    }
  } by {
    prove every vehicle in old near {
      effects.stay(road, vehicle).has(moment) or effects.effect_of(road, vehicle, moment) == 0
    }
  }

  near.retain(other => effects.stay(road, other).last >= from)
}
