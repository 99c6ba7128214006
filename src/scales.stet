// Where the scales are, and so how long before or after its recorded time a truck gets to the
// bridge.
import ./periods { Period }
import ./roads { Road }
import ./trucks { micros_per_mm }
import ./units { Approach, Distance, LaneNumber, Speed }

// The scales may be this many millimeters beyond either end of the line.
const furthest = 1_000_000

// `position` is in millimeters, as the line's are. Each lane's approach is at its own number.
pub type Scales { pub readonly position: Int, approaches: List<Approach> }
  claim @approaches.size == roads.lane_count

// Has the lowest and the highest position that's allowed.
pub data TooFar { lowest: Int, highest: Int }

pub fn Scales.new(road: Road, position: Int) -> Scales {
  // Every lane's line has the same ends.
  line = road.lane(trucks.only_lane).line
  (lowest, highest) = (line.start() - furthest, line.end() + furthest)
  if not (lowest <= position <= highest) { fail TooFar { lowest, highest } }

  approaches = List.filled_by(roads.lane_count, number => {
    lane = road.lane(number)
    Approach(match lane.direction {
      :up => lane.line.start() - position
      :down => position - lane.line.end()
    })
  })

  Scales { position, approaches }
}

// Unless the engineer says where the scales are, each truck is timed as it comes onto the bridge.
pub fn approach_of(scales: Scales?, lane: LaneNumber) -> Approach {
  if scales is some(placed) { placed.approaches[lane] } else { 0 }
}

// Returns the first moment at which a truck that was recorded at `time` has got to the bridge.
pub fn arrival_after(time: Moment, approach: Approach, speed: Speed) -> Moment {
  time + (approach * micros_per_mm).ceil_div(speed) * 1us
}

// How many whole millimeters a truck covers in this time, which may be negative.
pub spec fn travel_in(elapsed: Duration, speed: Speed) -> Int {
  (elapsed.micros() * speed).floor_div(micros_per_mm)
}

// Returns the recorded times of the trucks that, at some moment of `period`, can be from 0 to
// `distance` past the end where they come on. They may have any speed from `slowest` up, so some
// take next to no time between the scales and the bridge.
pub fn times_to_be_on(
  period: Period,
  approach: Approach,
  distance: Distance,
  slowest: Speed,
) -> Period {
  until_off = ((approach + distance + 1) * micros_per_mm - 1) / slowest
  since_on = -approach * micros_per_mm / slowest
  Period {
    first: period.first - max(until_off, 0) * 1us,
    last: period.last + max(since_on, 0) * 1us,
  }
}
