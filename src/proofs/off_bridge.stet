// Why vehicles that are off the bridge can be left out. The proofs about crossings and about the
// search both need it.
import ../effects
import ../roads { Road }
import ../trucks { Vehicle }
import ../turning { slack_of }

// The vehicles outside `from..to` are off the bridge, so they add no effect and no slack.
pub proof fn only_those_on_count(
  road: Road,
  vehicles: [Vehicle],
  from: Int,
  to: Int,
  moment: Moment,
) {
  require 0 <= from <= to <= vehicles.size
  require every i, vehicle in vehicles {
    from <= i < to or not effects.stay(road, vehicle).has(moment)
  }

  claim effects.total(road, vehicles, moment) == effects.total(road, vehicles[from..to], moment)
  claim vehicles.sum(vehicle => slack_of(road, vehicle, moment))
    == vehicles[from..to].sum(vehicle => slack_of(road, vehicle, moment))

  effects.no_total_when_off(road, vehicles[..from], moment)
  effects.no_total_when_off(road, vehicles[to..], moment)
  prove every vehicle in vehicles {
    effects.stay(road, vehicle).has(moment) or slack_of(road, vehicle, moment) == 0
  } by {
    no_slack_when_off(road, vehicle, moment)
  }

  prove vehicles[..from].sum(vehicle => slack_of(road, vehicle, moment)) == 0
}

proof fn no_slack_when_off(road: Road, vehicle: Vehicle, moment: Moment) {
  claim effects.stay(road, vehicle).has(moment) or slack_of(road, vehicle, moment) == 0
}
