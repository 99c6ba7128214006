// Why a line never rises by more than its climb, between any two distances.
part of roads

proof fn climb_has_every_rise(lane: Lane, from: Int, to: Int) {
  require -(1 << 62) <= from <= to <= 1 << 62
  decreases to - from
  claim lane.climb(to) - lane.climb(from) >= max(lane.at(to) - lane.at(from), 0)

  if from < to {
    climb_has_every_rise(lane, from, to - 1)
    climb_has_one_rise(lane, to - 1)
  }
}

proof fn climb_has_one_rise(lane: Lane, distance: Int) {
  require -(1 << 62) <= distance < 1 << 62
  claim lane.climb(distance + 1) - lane.climb(distance)
    == max(lane.at(distance + 1) - lane.at(distance), 0)

  next = lane.marks_reached(distance)
  if 1 <= next < lane.marks.size { piece_is_monotonic(lane, next, distance) }

  // One more millimeter gets to one more mark at the most.
  if next < lane.marks.size and lane.marks[next].distance == distance + 1 {
    prove lane.marks_reached(distance + 1) == next + 1
    prove lane.at(distance + 1) == lane.marks[next].ordinate
  } else {
    prove lane.marks_reached(distance + 1) == next
  }
}

proof fn piece_is_monotonic(lane: Lane, next: Int, distance: Int) {
  require 1 <= next < lane.marks.size
  require lane.marks[next - 1].distance <= distance < lane.marks[next].distance

  spec (left, right) = (lane.marks[next - 1], lane.marks[next])
  claim if left.ordinate <= right.ordinate {
    left.ordinate <= lane.at(distance) <= lane.at(distance + 1)
  } else {
    left.ordinate >= lane.at(distance) >= lane.at(distance + 1)
  }

  position = place(lane.line, lane.direction, distance)
  if lane.direction is :up {
    influence.piece_is_monotonic(lane.line, next, position)
  } else {
    influence.piece_is_monotonic(lane.line, lane.marks.size - next, position - 1)
  }
}
