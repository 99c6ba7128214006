// The lanes that cross the bridge. Each has its own influence line, and its own direction.
part proofs/climbs

import error
import ./influence { Line, Point }
import ./trucks { Truck }
import ./units { LaneNumber, Length, Ordinate, Position }

// A truck goes `up` from the line's first position to its last, and `down` from the last to the
// first.
pub type Direction = up | down

// A row of the line. `distance` is from the end where the lane's trucks come on.
pub data Mark { distance: Length, ordinate: Ordinate }

// A sum of a line's rises. There's at most one for each millimeter, across the range of an
// Ordinate.
type Climb = Int where 0 <= it <= 200_000_001 * 2_000_000_000

// A lane measures everything from the end where its trucks come on, so that rolling a truck along
// it is the same in both directions. `marks` has the line's rows, in the order that they're met,
// and `climbs` has the sum of all the line's rises up to each.
pub type Lane {
  pub readonly line: Line,
  pub readonly direction: Direction,
  pub readonly marks: List<Mark>,
  climbs: List<Climb>,
}
  claim @marks.size == @line.points.size and every i, mark in @marks {
    point = @line.points[if @direction is :up { i } else { @marks.size - 1 - i }]
    mark.ordinate == point.ordinate and point.position == place(@line, @direction, mark.distance)
  }

  claim are_climbs(@climbs, @marks)

// The line is 0 before its first mark.
spec fn are_climbs(climbs: [Climb], marks: [Mark]) -> Bool {
  climbs.size == marks.size and every i, mark in marks {
    if i == 0 {
      climbs[0] == max(mark.ordinate, 0)
    } else {
      climbs[i] == climbs[i - 1] + max(mark.ordinate - marks[i - 1].ordinate, 0)
    }
  }
}

// Where an axle is on the line, once it's this far past the end where it came on.
pub spec fn place(line: Line, direction: Direction, distance: Int) -> Int {
  match direction {
    :up => line.start() + distance
    :down => line.end() - distance
  }
}

pub fn Lane.new(take line: Line, direction: Direction) -> Lane {
  claim result.line == old line and result.direction == direction

  // Its climbs always fit, so a claim can make a Lane without assuming that this returns.
  claim never panics

  marks = match direction {
    :up => line.points.map(point => Mark {
      distance: point.position - line.start(),
      ordinate: point.ordinate,
    })
    :down => line.points.reversed()
      .map(point => Mark { distance: line.end() - point.position, ordinate: point.ordinate })
  }

  Lane { line, direction, marks, climbs: climbs_to(marks) }
}

fn climbs_to(marks: [Mark]) -> List<Climb> {
  proved require every i in 1..marks.size { marks[i - 1].distance < marks[i].distance }
  claim are_climbs(result, marks)

  var climbs = List<Climb>(), climb: Climb = 0, before: Ordinate = 0
  for at, mark in marks {
    // The marks are at least 1 mm apart, and no rise is more than the range of an Ordinate.
    invariant climb <= if at == 0 { 0 } else { (marks[at - 1].distance + 1) * 2_000_000_000 }

    climb += max(mark.ordinate - before, 0)
    climbs.push(climb)
    before = mark.ordinate
  }

  climbs
}

pub fn Lane.length(self) -> Length { @line.length() }
pub fn Lane.covers(self, distance: Int) -> Bool { 0 <= distance <= @length() }

pub fn Lane.position(self, distance: Length) -> Int {
  claim result == place(@line, @direction, distance)

  match @direction {
    :up => @line.start() + distance
    :down => @line.end() - distance
  }
}

// `value` is less than a millionth from the straight line through the two marks.
pub spec fn is_straight(left: Mark, right: Mark, distance: Int, value: Int) -> Bool {
  (rise, run) = (right.ordinate - left.ordinate, right.distance - left.distance)
  -run < run * (value - left.ordinate) - rise * (distance - left.distance) < run
}

// Returns the line's value under an axle that has come this far.
pub fn Lane.at(self, distance: Int) -> Ordinate {
  claim if @covers(distance) {
    result == @line.at(place(@line, @direction, distance))
  } else {
    result == 0
  }

  claim -@line.peak <= result <= @line.peak
  claim every i in 1..@marks.size {
    if @marks[i - 1].distance <= distance <= @marks[i].distance {
      is_straight(@marks[i - 1], @marks[i], distance, result)
    }
  } by {
    piece_is_straight(self, i, distance)
  }

  // The line is 0 past its end, so it's enough to rule out what's beyond any bridge.
  @line.at(@position(Length.of(distance) else return 0))
}

// A straight line is the same from either of its ends.
proof fn piece_is_straight(lane: Lane, next: Int, distance: Int) {
  require 1 <= next < lane.marks.size

  spec (left, right) = (lane.marks[next - 1], lane.marks[next])
  claim if left.distance <= distance <= right.distance {
    is_straight(left, right, distance, lane.line.at(place(lane.line, lane.direction, distance)))
  }

  if left.distance <= distance <= right.distance {
    (points, position) = (lane.line.points, place(lane.line, lane.direction, distance))
    at = if lane.direction is :up { next } else { points.size - next }
    prove influence.is_straight(points[at - 1], points[at], position, lane.line.at(position))
  }
}

// Returns how many of the marks an axle has got to, once it has come this far.
pub fn Lane.marks_reached(self, distance: Int) -> Size {
  claim result <= @marks.size
  claim every i, mark in @marks { (i < result) == (mark.distance <= distance) }

  @marks.partition_point(mark => mark.distance <= distance)
}

// Returns the sum of all the line's rises up to this distance.
fn Lane.climb(self, distance: Int) -> Int {
  reached = @marks_reached(distance)
  if reached == 0 { return 0 }
  @climbs[reached - 1] + max(@at(distance) - @marks[reached - 1].ordinate, 0)
}

// Returns a lower and an upper limit on the line's values between two distances, without going
// through the marks there. They're exact where the line only rises or only falls.
pub fn Lane.limits(self, from: Int, to: Int) -> (Ordinate, Ordinate) {
  require -(1 << 62) <= from <= to <= 1 << 62
  claim every distance in from..=to { result.0 <= @at(distance) <= result.1 } by {
    climb_has_every_rise(self, from, distance)
    climb_has_every_rise(self, distance, to)
  }

  climb = @climb(to) - @climb(from)
  (max(@at(to) - climb, -@line.peak), min(@at(from) + climb, @line.peak))
}

pub const lane_count = 100

// Each lane is at its own number. One that doesn't cross the bridge doesn't bend the beam, so its
// line is 0 all along. Every line has the same ends, and the first is at `start`.
pub type Road { lanes: List<Lane>, pub readonly start: Position, pub readonly length: Length }
  claim @lanes.size == lane_count
    and every lane in @lanes { lane.line.start() == @start and lane.length() == @length }

// Takes the lanes that cross the bridge, whose lines have the same ends.
pub fn Road.new(crossing: Map<LaneNumber, Lane>) -> Road {
  claim if succeeds {
    every number, lane in crossing { result.lane(number) == lane }
  }

  if crossing.all((_, lane) => lane.line.peak == 0) { fail error.other("every value is 0") }

  ends = crossing.map((_, lane) => (lane.line.start(), lane.line.end()))
  (start, end) = ends[0]
  if ends.any(other => other != (start, end)) { panic("the lanes' lines share their positions") }

  level = Line([Point { position: start, ordinate: 0 }, Point { position: end, ordinate: 0 }])
  elsewhere = Lane(level, :up)
  lanes = List.filled_by(lane_count, number => crossing.get(number) else elsewhere)
  Road { lanes, start, length: end - start }
}

pub fn Road.end(self) -> Int { @start + @length }
pub fn Road.lane(self, number: LaneNumber) -> read Lane { @lanes[number] }

// Returns how much the truck would bend the beam, either way, with all its weight at the peak of
// its own lane's line.
pub fn Road.peak_effect(self, truck: Truck) -> Int {
  // It's what the truck does at one of that line's rows, so it owes nothing to another lane.
  claim any point in @lane(truck.lane).line.points { result == truck.weight * point.ordinate.abs() }

  truck.weight * @lane(truck.lane).line.peak
}
