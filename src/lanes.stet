// Which of the station's lanes cross the bridge, and which way. Every run has such a plan, with
// --lanes or without.
import ./influence { Line }
import ./roads { Direction, Lane, Road }
import ./units { LaneNumber }

// A lane that's `off` doesn't cross this bridge.
pub table Course | direction: Direction? {
  up             | :up
  down           | :down
  off            | none
}

// Unless the engineer names the lanes, every truck is taken to be in this one.
pub const only_lane: LaneNumber = 0

// The lanes are in rising order, and at least one isn't off.
pub type Plan { pub readonly courses: Map<LaneNumber, Course>, pub readonly is_named: Bool }
  claim @is_named or every number: LaneNumber {
    if number == only_lane { @courses.get(number) is some(:up) } else { not @courses.has(number) }
  }

// Returns the plan of a run without --lanes, in which every truck goes up the same line.
pub fn one_lane() -> Plan {
  claim not result.is_named

  Plan { courses: Map.of_pairs([(only_lane, Course.up)]), is_named: false }
}

// What the engineer gives to --lanes, as in `1:up,2:down,3:off`.
pub type NamedPlan = Plan where it.is_named

pub Plan is Shown, FromText {
  misfit = "must be like 1:up,2:down,3:off, with each lane from 0 to 99 named once, and not all off"

  fn text(self) -> Text {
    @courses.map((number, course) => "{number}:{course.name}").join(",")
  }

  fn read(text: Str) -> Plan? {
    var named = List<(LaneNumber, Course)>()
    for entry in text.split(',') {
      (digits, word) = entry.cut(':')
      number = try LaneNumber.of(try digits.parse_digits(10))
      named.push((number, try Course.from_name(try word)))
    }

    named.sort_by(((number, _)) => number)
    courses = Map.of_pairs(named)
    if courses.size < named.size or courses.all((_, course) => course is :off) { return none }
    Plan { courses, is_named: true }
  }
}

pub fn Plan.is_off(self, number: LaneNumber) -> Bool { @courses.get(number) is some(:off) }

// Returns the lanes that cross the bridge, each of which needs a line.
pub fn Plan.on_bridge(self) -> List<LaneNumber> {
  claim every number: LaneNumber {
    result.has(number) == (@courses.get(number) is some(:up | :down))
  }

  @courses.filter_map((number, course) => if course is :off { none } else { number })
}

// Returns the line of each lane on the bridge, from the engineer's table.
pub fn Plan.read_lines(self, table_text: Str) -> Map<LaneNumber, Line> {
  claim if succeeds {
    if @is_named {
      last influence.parse_lanes returned lines and identical(result, lines)
    } else {
      last influence.parse returned line and result.get(only_lane) == line
    }
  }

  if @is_named { return influence.parse_lanes(table_text, @on_bridge()) }
  Map.of_pairs([(only_lane, influence.parse(table_text))])
}

// Each lane on the bridge has its own line, and the direction that was named for it.
pub spec fn Plan.is_followed(self, road: Road, lines: Map<LaneNumber, Line>) -> Bool {
  every number, course in @courses {
    lane = road.lane(number)
    course is :off
      or (lines.get(number) is some(line)
        and lane == Lane(line, if course is :up { :up } else { :down }))
  }
}

pub fn Plan.road(self, lines: Map<LaneNumber, Line>) -> Road {
  claim if succeeds { @is_followed(result, lines) }

  var crossing = Map<LaneNumber, Lane>()
  for number, course in @courses {
    invariant every done, its_course in @courses {
      _rest.has(done)
        or its_course is :off
        or (lines.get(done) is some(line)
          and its_course.direction is some(direction)
          and crossing.get(done) == Lane(line, direction))
    }

    direction = course.direction else continue
    line = lines.get(number) else panic("each lane on the bridge has a line")
    crossing[number] = Lane(line, direction)
  }

  Road(crossing)
}
