// The lanes that cross the bridge. Each has its own influence line, and its own direction.
import ./influence { Line }
import ./units { Length, Ordinate, Position }

// A truck goes `up` from the line's first position to its last, and `down` from the last to the
// first.
pub type Direction = up | down

// A row of the line. `distance` is from the end where the lane's trucks come on.
pub data Mark { distance: Length, ordinate: Ordinate }

// A lane measures everything from the end where its trucks come on, so that rolling a truck along
// it is the same in both directions. `marks` has the line's rows, in the order that they're met.
pub type Lane {
  pub readonly line: Line,
  pub readonly direction: Direction,
  pub readonly marks: List<Mark>,
}
  claim @marks.size == @line.points.size and every i, mark in @marks {
    point = @line.points[if @direction is :up { i } else { @marks.size - 1 - i }]
    mark.ordinate == point.ordinate and point.position == place(@line, @direction, mark.distance)
  }

// Where an axle is on the line, once it's this far past the end where it came on.
pub spec fn place(line: Line, direction: Direction, distance: Int) -> Int {
  match direction {
    :up => line.start() + distance
    :down => line.end() - distance
  }
}

pub fn Lane.new(take line: Line, direction: Direction) -> Lane {
  claim result.line == old line and result.direction == direction

  marks = match direction {
    :up => line.points.map(point => Mark {
      distance: point.position - line.start(),
      ordinate: point.ordinate,
    })
    :down => line.points.reversed()
      .map(point => Mark { distance: line.end() - point.position, ordinate: point.ordinate })
  }

  Lane { line, direction, marks }
}

pub fn Lane.length(self) -> Length { @line.length() }
pub fn Lane.covers(self, distance: Int) -> Bool { 0 <= distance <= @length() }

pub fn Lane.position(self, distance: Int) -> Position {
  require @covers(distance)
  claim result == place(@line, @direction, distance)

  match @direction {
    :up => @line.start() + distance
    :down => @line.end() - distance
  }
}

// Returns the line's value under an axle that has come this far.
pub fn Lane.at(self, distance: Int) -> Ordinate {
  if @covers(distance) { @line.at(@position(distance)) } else { 0 }
}
