// Why a crossing that's worked out from a run of vehicles is true of all the traffic.
part of crossings

// Each stay after the first begins before an earlier one is over.
spec fn is_unbroken(stays: [Period]) -> Bool {
  every at in 1..stays.size { periods.is_joined(stays, at) }
}

proof fn run_is_unbroken(stays: [Period], run: periods.Run) {
  require run.to <= stays.size and periods.is_gap(stays, run.from)
  require every at in run.from + 1..run.to { periods.is_joined(stays, at) }
  claim is_unbroken(stays[run.from..run.to])
}

proof fn no_moment_is_empty(stays: [Period]) {
  require stays.size > 0 and is_unbroken(stays)
  claim every moment: Moment {
    if stays[0].first <= moment and any stay in stays { moment <= stay.last } {
      any stay in stays { stay.has(moment) }
    }
  }
}

// Vehicles that come and go at other times make no difference to a crossing.
pub proof fn others_change_nothing(
  crossing: Crossing,
  road: Road,
  vehicles: [Vehicle],
  from: Int,
  to: Int,
) {
  require 0 <= from <= to <= vehicles.size and is_true(crossing, road, vehicles[from..to])
  require every i, vehicle in vehicles {
    from <= i < to or not crossing.period.overlaps(effects.stay(road, vehicle))
  }

  claim is_true(crossing, road, vehicles)

  prove vehicles[..from].count(vehicle => crossing.period.has(vehicle.truck.arrival)) == 0
  prove vehicles[to..].count(vehicle => crossing.period.has(vehicle.truck.arrival)) == 0
  prove is_real(crossing, road, vehicles) by {
    off_bridge.only_those_on_count(road, vehicles, from, to, crossing.moment)
  }

  prove every moment: Moment {
    if crossing.period.has(moment) { turning.is_topped(crossing.severity, road, vehicles, moment) }
  } by {
    if crossing.period.has(moment) {
      off_bridge.only_those_on_count(road, vehicles, from, to, moment)
    }
  }
}
