// Bridges and trucks that several modules' tests use.
import ./influence { Line, Point }
import ./periods { Period }
import ./trucks { Axle, Truck, Vehicle }

// 2026-03-02 at 08:00 UTC.
pub const morning = Moment.from_seconds(1_772_438_400)

// Dates that every sample is inside.
pub const any_time = Period { first: morning - 24h * 36_500, last: morning + 24h * 36_500 }

// Takes (mm, millionths) pairs.
pub fn line_of(points: [(Int, Int)]) -> Line {
  Line(points.map(((position, ordinate)) => Point { position, ordinate })) catch e { panic("{e}") }
}

// Bending at the middle of a simple span of 20 m.
pub fn simple_span() -> Line { line_of([(0, 0), (10_000, 5_000_000), (20_000, 0)]) }

// Takes (mm behind the front axle, kg) pairs. The default speed is 20 m/s.
pub fn vehicle(id: Int, after: Duration, axles: [(Int, Int)], speed: Int = 72_000) -> Vehicle {
  truck = Truck { id, time: morning + after, speed, weight: axles.sum(axle => axle.1) }
  Vehicle(truck, axles.map(((offset, weight)) => Axle { offset, weight }), 50_000) catch e {
    panic("{e}")
  }
}
