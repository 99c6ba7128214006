// The influence line: how much a load at each position bends the beam.
import csv
import error
import system
import ./units { LaneNumber, Length, Ordinate, Position }

pub data Point { position: Position, ordinate: Ordinate }

// The line is straight between its points, and 0 outside them. `peak` is how far it gets from 0.
pub type Line { pub readonly points: List<Point>, pub readonly peak: Ordinate }
  claim @points.size >= 2 and is_rising(@points)
  claim @peak >= 0 and every point in @points { -@peak <= point.ordinate <= @peak }
  claim any point in @points { point.ordinate == @peak or point.ordinate == -@peak }

spec fn is_rising(points: [Point]) -> Bool {
  every j in 0..points.size {
    every i in 0..j { points[i].position < points[j].position }
  }
}

pub fn Line.new(take points: List<Point>) -> Line {
  claim if succeeds { result.points == old points }

  if points.size < 2 { fail error.other("it needs at least two rows") }
  if not (every i in 1..points.size { points[i - 1].position < points[i].position }) {
    fail error.other("each position has to be at least 1 mm past the one before")
  }

  var peak: Ordinate = 0
  for at, point in points {
    invariant if at == 0 {
      peak == 0
    } else {
      any i in 0..at { points[i].ordinate.abs() == peak }
    }

    peak = max(peak, point.ordinate.abs())
  }

  Line { points, peak }
}

pub fn Line.start(self) -> Position { @points[0].position }
pub fn Line.end(self) -> Position { @points[@points.size - 1].position }
pub fn Line.length(self) -> Length { @end() - @start() }
pub fn Line.covers(self, position: Int) -> Bool { @start() <= position <= @end() }

// `value` is less than a millionth from the straight line through the two points.
pub spec fn is_straight(left: Point, right: Point, position: Int, value: Int) -> Bool {
  (rise, run) = (right.ordinate - left.ordinate, right.position - left.position)
  -run < run * (value - left.ordinate) - rise * (position - left.position) < run
}

pub fn Line.at(self, position: Int) -> Ordinate {
  claim -@peak <= result <= @peak
  claim if not @covers(position) { result == 0 }
  claim every point in @points {
    if point.position == position { result == point.ordinate }
  }

  claim every i in 1..@points.size {
    if @points[i - 1].position <= position <= @points[i].position {
      is_straight(@points[i - 1], @points[i], position, result)
    }
  }

  if not @covers(position) { return 0 }
  next = @points.partition_point(point => point.position < position)
  if next == 0 { return @points[0].ordinate }
  between(@points[next - 1], @points[next], position)
}

// Rounding never makes a piece of the line turn back.
pub proof fn piece_is_monotonic(line: Line, next: Int, position: Int) {
  require 1 <= next < line.points.size

  spec (left, right) = (line.points[next - 1], line.points[next])
  claim if left.position <= position < right.position {
    if left.ordinate <= right.ordinate {
      line.at(position) <= line.at(position + 1)
    } else {
      line.at(position) >= line.at(position + 1)
    }
  }
}

fn between(left: Point, right: Point, position: Int) -> Ordinate {
  require left.position < position <= right.position
  claim min(left.ordinate, right.ordinate) <= result <= max(left.ordinate, right.ordinate)
  claim is_straight(left, right, position, result)

  rise = right.ordinate - left.ordinate
  left.ordinate + rise * (position - left.position) / (right.position - left.position)
}

// ## Reading the table
// There are two readers, because csv.decode needs its columns' names when the program is built, and
// those of the lanes only come with --lanes. `parse_lanes` could read either table, but it words
// its refusals differently, and both wordings have to stay. They share the rules for
// a row, in `point_of`, and for a line, in `Line.new`.

data Row is csv.Csv { position_m: F64, knm_per_kn: F64 }

// Returns the line of a run without --lanes.
pub fn parse(text: Str) -> Line {
  rows = csv.decode<Row>(text, ',', csv.RecordOptions { trim_cells: true })
  Line(rows.map(row => point_of(row.position_m, row.knm_per_kn)))
}

// Returns the line of each of these lanes, from a column such as `lane_2`.
pub fn parse_lanes(text: Str, numbers: [LaneNumber]) -> Map<LaneNumber, Line> {
  var reader = csv.named_reader(text, ',')
  columns = find_columns(reader.names, ["position_m"] + numbers.map(number => "lane_{number}"))
  var points = List.filled(numbers.size, List<Point>())
  while reader.next() {
    // A spreadsheet saves a blank row as commas.
    if reader.row.all(cell => cell.is_empty()) { continue }

    position_m = number_in(reader, columns[0])
    for at, column in columns[1..] {
      points[at].push(point_of(position_m, number_in(reader, column)))
    }
  }

  var lines = Map<LaneNumber, Line>()
  for at, number in numbers { lines[number] = Line(points[at]) }
  lines
}

// Returns where each of the wanted columns is in the header.
fn find_columns(header: [Text], wanted: [Text]) -> List<Int> {
  names = header.map(name => copy name.trim())
  missing = wanted.filter(name => not names.has(name))
  if not missing.is_empty() {
    fail error.other("it has no column named {system.unquoted_line(missing.join(" or "))}")
  }

  wanted.map(name => {
    if names.count(other => other == name) > 1 {
      fail error.other("it has two columns named {system.unquoted_line(name)}")
    }

    names.find(name) else panic("none is missing")
  })
}

fn number_in(reader: csv.Reader, column: Int) -> F64 {
  reader.row[column].trim().to_float() else {
    name = system.unquoted_line(reader.names[column].trim())
    fail error.other("{name}: must be a number, on line {reader.line}")
  }
}

fn point_of(position_m: F64, knm_per_kn: F64) -> Point {
  point_in_range(position_m, knm_per_kn) else fail error.other(
    "the row at {position_m} m is out of range: a position may be up to 100,000 m from 0, and a value up to 1,000"
  )
}

fn point_in_range(position_m: F64, knm_per_kn: F64) -> Point? {
  Point {
    position: try Position.of(try units.scaled(position_m, 1e3)),
    ordinate: try Ordinate.of(try units.scaled(knm_per_kn, 1e6)),
  }
}
