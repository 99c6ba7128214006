// The most that vehicles can bend the beam in a period, found without trying its moments.
import ./effects
import ./periods { Period }
import ./roads { Road }
import ./trucks { Vehicle }
import ./units { Effect }

// Returns a limit on how much the vehicles bend the beam in the period, either way. It lets each
// axle have its own worst moment, so it's closer the shorter the period is.
pub fn ceiling(road: Road, vehicles: [Vehicle], period: Period) -> Effect {
  claim every moment: Moment {
    if period.has(moment) { -result <= effects.total(road, vehicles, moment) <= result }
  }

  var lowest: Effect = 0, highest: Effect = 0
  for at, vehicle in vehicles {
    invariant every moment: Moment {
      if period.has(moment) {
        lowest <= effects.total(road, vehicles[..at], moment) <= highest
      }
    }

    (low, high) = effect_range(road, vehicle, period)
    lowest += low
    highest += high
  }

  max(-lowest, highest)
}

// Returns two values that the vehicle's effect stays between in the period. They fit an Int, since
// its axles add up to a Weight.
fn effect_range(road: Road, vehicle: Vehicle, period: Period) -> (Int, Int) {
  claim every moment: Moment {
    if period.has(moment) {
      result.0 <= effects.effect_of(road, vehicle, moment) <= result.1
    }
  }

  lane = road.lane(vehicle.truck.lane)
  (from, to) = (vehicle.truck.traveled(period.first), vehicle.truck.traveled(period.last))
  var lowest = 0, highest = 0
  for at, axle in vehicle.axles {
    invariant every front in from..=to {
      lowest
        <= vehicle.axles[..at].sum(done => done.weight * lane.at(front - done.offset))
        <= highest
    }

    (low, high) = lane.limits(from - axle.offset, to - axle.offset)
    lowest += axle.weight * low
    highest += axle.weight * high
  }

  (lowest, highest)
}
