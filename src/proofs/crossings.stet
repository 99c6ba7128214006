// Why a crossing that's worked out from a run of vehicles is true of all the traffic.
part of crossings

// Each stay after the first begins before an earlier one is over.
spec fn is_unbroken(stays: [Period]) -> Bool {
  every at in 1..stays.size { periods.is_joined(stays, at) }
}

proof fn run_is_unbroken(stays: [Period], run: periods.Run) {
  require run.to <= stays.size and periods.is_gap(stays, run.from)
  require every at in run.from + 1..run.to { periods.is_joined(stays, at) }
  claim is_unbroken(stays[run.from..run.to])

  prove every at in 1..run.to - run.from { periods.is_joined(stays[run.from..run.to], at) } by {
    prove periods.is_joined(stays, run.from + at)
    prove any i in run.from..run.from + at { stays[run.from + at].first <= stays[i].last }
  }
}

proof fn no_moment_is_empty(stays: [Period]) {
  require stays.size > 0 and is_unbroken(stays)
  claim every moment: Moment {
    if stays[0].first <= moment and any stay in stays { moment <= stay.last } {
      any stay in stays { stay.has(moment) }
    }
  } by {
    if stays.find_where(stay => moment <= stay.last) is some(at) {
      prove at == 0 or periods.is_joined(stays, at)
      prove if stays[0].first <= moment { stays[at].has(moment) }
    }
  }
}

// Vehicles that come and go at other times make no difference to a crossing.
pub proof fn others_change_nothing(
  crossing: Crossing,
  line: Line,
  vehicles: [Vehicle],
  from: Int,
  to: Int,
) {
  require 0 <= from <= to <= vehicles.size and is_true(crossing, line, vehicles[from..to])
  require every i, vehicle in vehicles {
    from <= i < to or not crossing.period.overlaps(effects.stay(line, vehicle))
  }

  claim is_true(crossing, line, vehicles)

  prove vehicles == vehicles[..from] + vehicles[from..to] + vehicles[to..]
  prove vehicles[..from].count(vehicle => crossing.period.has(vehicle.truck.time)) == 0
  prove vehicles[to..].count(vehicle => crossing.period.has(vehicle.truck.time)) == 0
  prove is_whole(crossing, line, vehicles)
  prove is_real(crossing, line, vehicles) by {
    turning.only_those_on_count(line, vehicles, from, to, crossing.moment)
  }

  prove every moment: Moment {
    if crossing.period.has(moment) { turning.is_topped(crossing.severity, line, vehicles, moment) }
  } by {
    if crossing.period.has(moment) {
      turning.only_those_on_count(line, vehicles, from, to, moment)
      prove turning.is_topped(crossing.severity, line, vehicles[from..to], moment)
    }
  }
}
