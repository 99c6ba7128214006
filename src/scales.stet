// Where the scales are, and so how long before or after its recorded time a truck gets to the
// bridge.
import ./periods { Period }
import ./roads { Road }
import ./trucks { Truck, micros_per_mm }
import ./units { Approach, Distance, LaneNumber, Speed }

// The scales may be this many millimeters beyond either end of the line.
const furthest = 1_000_000

// `position` is in millimeters, as the line's are. Each lane's approach is at its own number.
pub type Scales { pub readonly position: Int, approaches: List<Approach> }
  claim @approaches.size == roads.lane_count

// Has the lowest and the highest position that's allowed.
pub data TooFar { lowest: Int, highest: Int }

// In each lane, a truck that has its whole approach still to go is at the scales.
pub spec fn Scales.are_on(self, road: Road) -> Bool {
  every number: LaneNumber {
    lane = road.lane(number)
    roads.place(lane.line, lane.direction, -@approaches[number]) == @position
  }
}

pub fn Scales.new(road: Road, position: Int) -> Scales {
  claim if succeeds { result.position == position and result.are_on(road) }

  (lowest, highest) = (road.start - furthest, road.end() + furthest)
  if not (lowest <= position <= highest) { fail TooFar { lowest, highest } }

  approaches = List.filled_by(roads.lane_count, number => {
    Approach(match road.lane(number).direction {
      :up => road.start - position
      :down => position - road.end()
    })
  })

  Scales { position, approaches }
}

// Unless the engineer says where the scales are, each truck is timed as it comes onto the bridge.
pub fn approach_of(scales: Scales?, lane: LaneNumber) -> Approach {
  if scales is some(placed) { placed.approaches[lane] } else { 0 }
}

// Returns the first moment at which a truck that was recorded at `time` has got to the bridge.
pub fn arrival_after(time: Moment, approach: Approach, speed: Speed) -> Moment {
  time + (approach * micros_per_mm).ceil_div(speed) * 1us
}

// How many whole millimeters a truck covers in this time, which may be negative.
pub spec fn travel_in(elapsed: Duration, speed: Speed) -> Int {
  (elapsed.micros() * speed).floor_div(micros_per_mm)
}

// At every moment, the truck's front axle is as far from `position`, in its lane's direction, as
// its speed has taken it since its recorded time, or had taken it a microsecond before.
pub spec fn rolls_from(position: Int, road: Road, truck: Truck) -> Bool {
  lane = road.lane(truck.lane)
  every moment: Moment {
    front = roads.place(lane.line, lane.direction, truck.traveled(moment))
    come = if lane.direction is :up { front - position } else { position - front }
    elapsed = moment - truck.time
    travel_in(elapsed - 1us, truck.speed) <= come <= travel_in(elapsed, truck.speed)
  }
}

// Within 9,000 years of 1970, which covers RFC 3339's times. Far beyond that, a Moment is clamped.
pub spec fn is_ordinary(time: Moment) -> Bool { -(1 << 58) <= time.micros() <= 1 << 58 }

pub proof fn arrival_is_right(scales: Scales, road: Road, truck: Truck) {
  require scales.are_on(road)
  require truck.arrival == arrival_after(truck.time, approach_of(scales, truck.lane), truck.speed)
  claim if is_ordinary(truck.time) { rolls_from(scales.position, road, truck) }
}

// A truck that was recorded at `time` is from 0 to `distance` past the end where it comes on, at
// some moment of `period`, and at some speed from `slowest` up.
pub spec fn can_be_on(
  period: Period,
  approach: Int,
  distance: Int,
  slowest: Speed,
  time: Moment,
) -> Bool {
  any speed: Speed {
    any moment: Moment {
      speed >= slowest
        and period.has(moment)
        and 0 <= travel_in(moment - time, speed) - approach <= distance
    }
  }
}

// Returns the recorded times of the trucks that, at some moment of `period`, can be from 0 to
// `distance` past the end where they come on. They may have any speed from `slowest` up, so some
// take next to no time between the scales and the bridge.
pub fn times_to_be_on(
  period: Period,
  approach: Approach,
  distance: Distance,
  slowest: Speed,
) -> Period {
  claim result.contains(period)
  claim every time: Moment {
    if can_be_on(period, approach, distance, slowest, time) { result.has(time) }
  }

  until_off = ((approach + distance + 1) * micros_per_mm - 1) / slowest
  since_on = -approach * micros_per_mm / slowest

  // A faster truck takes less time, either way.
  prove every elapsed: Duration {
    every speed: Speed {
      if speed >= slowest and 0 <= travel_in(elapsed, speed) - approach <= distance {
        -max(since_on, 0) <= elapsed.micros() <= max(until_off, 0)
      }
    }
  }

  Period {
    first: period.first - max(until_off, 0) * 1us,
    last: period.last + max(since_on, 0) * 1us,
  }
}
