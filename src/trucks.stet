// A recorded truck, and how it moves. It keeps its recorded speed all the way.
import ./periods { Period }
import ./units { Distance, LaneNumber, Length, Speed, Weight }

// A speed of 1 m an hour covers a millimeter in this many microseconds.
pub const micros_per_mm = 3_600_000

pub data Truck {
  id: Int,
  time: Moment,     // as it was recorded, which is what the dates and the faults go by
  arrival: Moment,  // when its front axle comes onto the bridge
  speed: Speed,
  weight: Weight,
  lane: LaneNumber,
}

// The trucks are in order of arrival.
pub spec fn in_order(traffic: [Truck]) -> Bool {
  every i in 1..traffic.size { traffic[i - 1].arrival <= traffic[i].arrival }
}

// Returns how many of the trucks have their recorded times in the period.
pub fn count_in(period: Period, traffic: [Truck]) -> Int {
  traffic.count(truck => period.has(truck.time))
}

// Returns the earliest and the latest of the recorded times that are in the period, if any are.
pub fn times_in(period: Period, traffic: [Truck]) -> Period? {
  claim every truck in traffic {
    if period.has(truck.time) { result is some(times) and times.has(truck.time) }
  }

  claim if result is some(times) {
    period.contains(times)
      and (any truck in traffic { truck.time == times.first })
      and any truck in traffic { truck.time == times.last }
  }

  times = traffic.filter_map(truck => if period.has(truck.time) { truck.time } else { none })
  Period { first: try times.min(), last: try times.max() }
}

// Returns how many whole millimeters the truck has come since its arrival, which is negative before
// it.
pub fn Truck.traveled(self, moment: Moment) -> Int {
  claim result * micros_per_mm
    <= (moment - @arrival).micros() * @speed
    < (result + 1) * micros_per_mm

  (moment - @arrival).micros().mul_div(@speed, micros_per_mm, :floor)
    else panic("a truck moves at most 1 mm in a microsecond")
}

// Returns the shortest time in which the truck travels `distance`.
pub fn Truck.time_to_travel(self, distance: Distance) -> Duration {
  claim result >= 0s
  claim every moment: Moment {
    (@traveled(moment) >= distance) == (moment - @arrival >= result)
      and (moment - @arrival > result or @traveled(moment) <= distance)
  }

  (distance * micros_per_mm).ceil_div(@speed) * 1us
}

// Returns the period in which the truck has traveled from 0 to `distance`. With the bridge's length
// plus the truck's, that's its stay on the bridge.
pub fn Truck.stay(self, distance: Distance) -> Period {
  claim result.first == @arrival
  claim every moment: Moment { result.has(moment) == (0 <= @traveled(moment) <= distance) }

  micros = ((distance + 1) * micros_per_mm - 1) / @speed
  Period { first: @arrival, last: @arrival + micros * 1us }
}

// `offset` is how far it is behind the front axle.
pub data Axle { offset: Length, weight: Weight }

// A truck whose axles are known.
pub type Vehicle {
  pub readonly truck: Truck,
  pub readonly axles: List<Axle>,
  pub readonly length: Length,
}
  claim @axles.sum(axle => axle.weight) == @truck.weight
  claim every axle in @axles { axle.offset <= @length }
  claim any axle in @axles { axle.offset == @length }

pub spec fn vehicles_in_order(vehicles: [Vehicle]) -> Bool {
  in_order(vehicles.map(vehicle => vehicle.truck))
}

// The ways that a truck's axles can contradict what its group's bound assumed.
pub type Misfit = wrong_total(Truck, total: Int) | too_long(Truck, length: Length)

pub fn Vehicle.new(truck: Truck, take axles: List<Axle>, max_length: Length) -> Vehicle {
  claim if succeeds {
    result.truck == truck and result.axles == old axles and result.length <= max_length
  }

  claim succeeds
    == ((old axles).sum(axle => axle.weight) == truck.weight
      and every axle in old axles { axle.offset <= max_length })

  total = axles.sum(axle => Int(axle.weight))
  if total != truck.weight { fail Misfit.wrong_total(truck, total) }

  var length: Length = 0
  for at, axle in axles {
    invariant if at == 0 {
      length == 0
    } else {
      any i in 0..at { axles[i].offset == length }
    }

    length = max(length, axle.offset)
  }

  if length > max_length { fail Misfit.too_long(truck, length) }

  Vehicle { truck, axles, length }
}
