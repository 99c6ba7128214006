// What the engineer says of the station's lanes, as in `1:up,2:down,3:off`.
import ./roads { Direction }
import ./units { LaneNumber }

// A lane that's `off` doesn't cross this bridge.
pub table Course | direction: Direction? {
  up             | :up
  down           | :down
  off            | none
}

// The lanes are in rising order, and at least one isn't off.
pub type Plan { pub readonly courses: Map<LaneNumber, Course> }

pub Plan is Shown, FromText {
  misfit = "must be like 1:up,2:down,3:off, with each lane from 0 to 99 named once, and not all off"

  fn text(self) -> Text {
    @courses.map((number, course) => "{number}:{course.name}").join(",")
  }

  fn read(text: Str) -> Plan? {
    var named = List<(LaneNumber, Course)>()
    for entry in text.split(',') {
      (digits, word) = entry.cut(':')
      number = try LaneNumber.of(try digits.parse_digits(10))
      named.push((number, try Course.from_name(try word)))
    }

    named.sort_by(((number, _)) => number)
    courses = Map.of_pairs(named)
    if courses.size < named.size or courses.all((_, course) => course is :off) { return none }
    Plan { courses }
  }
}
