// Bridges and trucks that several modules' tests use.
import ./influence { Line, Point }
import ./lanes { only_lane }
import ./periods { Period }
import ./roads { Lane, Road }
import ./scales { Scales }
import ./trucks { Axle, Truck, Vehicle }
import ./units { LaneNumber }

// 2026-03-02 at 08:00 UTC.
pub const morning = Moment.from_seconds(1_772_438_400)

// Dates that every sample is inside.
pub const any_time = Period { first: morning - 24h * 36_500, last: morning + 24h * 36_500 }

// Takes (mm, millionths) pairs.
pub fn line_of(points: [(Int, Int)]) -> Line {
  Line(points.map(((position, ordinate)) => Point { position, ordinate })) catch e { panic("{e}") }
}

// Returns a road of one lane, whose line has these points.
pub fn road_of(points: [(Int, Int)]) -> Road {
  Road(Map.of_pairs([(only_lane, Lane(line_of(points), :up))])) catch e { panic("{e}") }
}

// Lane 1 goes up the first of these lines, and lane 2 goes down the second.
pub fn two_way(up: [(Int, Int)], down: [(Int, Int)]) -> Road {
  lanes = Map.of_pairs([
    (LaneNumber(1), Lane(line_of(up), :up)),
    (LaneNumber(2), Lane(line_of(down), :down)),
  ])
  Road(lanes) catch e { panic("{e}") }
}

// Bending at the middle of a simple span of 20 m.
pub fn simple_span() -> Road { road_of([(0, 0), (10_000, 5_000_000), (20_000, 0)]) }

pub fn scales_at(road: Road, position: Int) -> Scales {
  Scales(road, position) catch _ { panic("they're too far away") }
}

// Takes (mm behind the front axle, kg) pairs. The default speed is 20 m/s. It comes onto the bridge
// `after` the morning's start, which is `lead` after its recorded time.
pub fn vehicle(
  id: Int,
  after: Duration,
  axles: [(Int, Int)],
  speed: Int = 72_000,
  lane: Int = only_lane,
  lead: Duration = 0s,
) -> Vehicle {
  (arrival, total) = (morning + after, axles.sum(axle => axle.1))
  truck = Truck { id, time: arrival - lead, arrival, speed, weight: total, lane }
  Vehicle(truck, axles.map(((offset, weight)) => Axle { offset, weight }), 50_000) catch e {
    panic("{e}")
  }
}
