// The measures that the program works in. They're all whole numbers, so that a bound and an effect
// compare exactly. Their ranges are far beyond any real bridge or truck, and keep products in
// range.

// A place along the bridge, in millimeters.
pub type Position = Int where -100_000_000 <= it <= 100_000_000

// How much a unit load bends the beam, in millionths of a kN·m per kN.
pub type Ordinate = Int where -1_000_000_000 <= it <= 1_000_000_000

// The length of a bridge or a truck, in millimeters.
pub type Length = Int where 0 <= it <= 200_000_000

// How far a truck has come, in millimeters.
pub type Distance = Int where 0 <= it <= 1_000_000_000

// How far a truck goes from the scales to where it comes onto the bridge, in millimeters. It's
// negative if the truck gets to the bridge first.
pub type Approach = Int where -1_000_000_000 <= it <= 1_000_000_000

// In kilograms.
pub type Weight = Int where 1 <= it <= 1_000_000_000

// In meters an hour. At the most, a truck moves 1 mm in a microsecond, so there's a moment when
// it's at each position.
pub type Speed = Int where 1 <= it <= 3_600_000

// As the station numbers its lanes.
pub type LaneNumber = Int where 0 <= it <= 99

// A Weight times an Ordinate, or a sum of those.
pub type Effect = i128

// Meters or km/h, as a user reads and writes them. Its `units` are millimeters or meters an hour.
pub type Thousandths = Decimal(3)

// Returns the nearest whole number to `value * scale`, or none if that's no Int.
pub fn scaled(value: F64, scale: F64) -> Int? { (value * scale).round().to_int() }

expect scaled(1.2346, 1000.0) == 1235 and scaled(-0.0004, 1000.0) == 0
expect scaled(1e300, 1000.0) is none

// A weight isn't rounded, because a truck's axles have to add up to its total.
pub fn weight_of(kg: F64) -> Weight? {
  if kg != kg.round() { return none }
  Weight.of(try kg.to_int())
}
