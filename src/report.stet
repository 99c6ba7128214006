// Writes what a search found, for an engineer to read.
import unicode
import ./crossings { Crossing }
import ./groups { Bridge, Group }
import ./lanes { Plan }
import ./loads { Load }
import ./overlaps
import ./periods { Period, Timetable }
import ./scales { Scales, approach_of }
import ./screening { Screened }
import ./search { Outcome }
import ./trucks
import ./units { Effect, LaneNumber, Thousandths }

type Tenths = Decimal(1)

// What was searched. `dates` are what the engineer asked for, and `window` is all that was read.
pub data Survey {
  bridge: Bridge,
  dates: Period,
  window: Period,
  faults: List<Period>,
  screened: Screened,
  plan: Plan,
  scales: Scales?,
}

// The recorded times of trucks that couldn't be assessed. Each listed crossing looks them up.
data Unassessed { faulty: Timetable, unusable: Timetable }

spec fn Unassessed.are_from(self, survey: Survey) -> Bool {
  every time: Moment {
    @faulty.has(time) == survey.faults.any(fault => fault.has(time))
      and @unusable.has(time) == survey.screened.unusable.has(time)
  }
}

fn Unassessed.new(survey: Survey) -> Unassessed {
  claim result.are_from(survey)

  instants = survey.screened.unusable.map(time => Period { first: time, last: time })
  Unassessed { faulty: Timetable(survey.faults), unusable: Timetable(instants) }
}

pub fn write(survey: Survey, outcome: Outcome) -> Text {
  unassessed = Unassessed(survey)
  var text = summary(survey, outcome)
  if outcome.ranking.listed.is_empty() { text.add("\nThere are no crossings to list.\n") }
  for index, crossing in outcome.ranking.listed {
    text.add("\n{index + 1}. {kilonewton_meters(crossing.effect)} kN·m at {crossing.moment}, ")
    text.add("in a crossing of {crossing.trucks.size.with_noun("truck", "trucks")}\n")
    for warning in warnings(survey, unassessed, crossing) { text.add("   Warning: {warning}.\n") }

    outside_count = crossing.trucks.size - trucks.count_in(survey.dates, crossing.trucks)
    if outside_count > 0 {
      text.add(
        "   Note: {outside_count.with_commas()} of its trucks came from outside these dates.\n"
      )
    }

    for line in load_table(crossing.loads, with_lanes: survey.plan.is_named).lines() {
      text.add("   {line}\n")
    }
  }

  text
}

fn summary(survey: Survey, outcome: Outcome) -> Text {
  Screened { sound, faulty_count, off_count, .. } = survey.screened
  record_count = trucks.count_in(survey.dates, sound) + faulty_count + off_count
  (assessed, skipped) = (outcome.groups[..outcome.assessed], outcome.groups[outcome.assessed..])
  highest = if skipped.first() is some(group) {
    ", none above {kilonewton_meters(group.bound, :up)} kN·m"
  } else {
    ""
  }

  recorded = trucks.times_in(survey.dates, sound).map(times => "{times.first} to {times.last}")

  var text = "From {survey.dates.first} to {survey.dates.last + 1us}\n"
  text.add("Sound trucks recorded: {recorded else "none"}\n")
  text.add("Records: {record_count.with_commas()}\n")
  text.add("From faulty periods, and not ranked: {faulty_count.with_commas()}\n")
  if survey.plan.is_named {
    text.add("In lanes off the bridge: {off_count.with_commas()}\n")
  }

  text.add("Assessed by their axles: {trucks_in_groups(survey, assessed)}\n")
  text.add("Skipped by their bounds: {trucks_in_groups(survey, skipped)}{highest}\n")
  max_length = thousandths(survey.bridge.max_length).without_trailing_zeros()
  text.add("Longest truck allowed for: {max_length} m\n")
  if survey.plan.is_named {
    named = survey.plan.courses.map((number, course) => "{number} {course.name}")
    text.add("Lanes: {named.join(", ")}\n")
  }

  if survey.scales is some(placed) {
    text.add("Scales at: {thousandths(placed.position).without_trailing_zeros()} m\n")
  }

  text
}

// Only the trucks inside the dates are counted, so that the heading adds up.
fn trucks_in_groups(survey: Survey, counted: [Group]) -> Text {
  truck_count = counted.sum(
    group => trucks.count_in(survey.dates, survey.screened.sound[group.run.from..group.run.to])
  )
  "{truck_count.with_noun("truck", "trucks")} in {counted.size.with_noun("group", "groups")}"
}

const faulty_warning = "a truck from a faulty period may have been on the bridge too"
const outside_warning = "a truck from outside these dates may have been on the bridge too"
const overlap_warning = "two trucks overlap in one lane, so this may not have happened"

// A truck that was recorded at `time` could have joined the crossing, in some lane on the bridge,
// if it was at least as fast as one of those that are listed.
spec fn could_join(survey: Survey, crossing: Crossing, time: Moment) -> Bool {
  distance = survey.bridge.road.length + survey.bridge.max_length
  crossing.period.has(time) or any lane: LaneNumber {
    approach = approach_of(survey.scales, lane)
    screening.is_on_bridge(survey.plan, lane) and any load in crossing.loads {
      scales.can_be_on(crossing.period, approach, distance, load.truck.speed, time)
    }
  }
}

// Says why a crossing may have had more trucks in it than were assessed, or may not have happened.
fn warnings(survey: Survey, unassessed: Unassessed, crossing: Crossing) -> List<Text> {
  proved require unassessed.are_from(survey)
  claim every time: Moment {
    if could_join(survey, crossing, time) {
      (result.has(faulty_warning) or not survey.faults.any(fault => fault.has(time)))
        and (result.has(outside_warning)
          or (survey.window.has(time) and not survey.screened.unusable.has(time)))
    }
  }

  // Unless the lanes are told apart, trucks in one place may simply be side by side.
  claim result.has(overlap_warning)
    == (survey.plan.is_named and overlaps.share_a_point(crossing.loads, crossing.moment))

  times = times_to_join(survey, crossing)

  var found = List<Text>()
  if unassessed.faulty.overlaps(times) { found.push(faulty_warning) }

  is_all_read = survey.window.has(times.first) and survey.window.has(times.last)
  if not is_all_read or unassessed.unusable.overlaps(times) { found.push(outside_warning) }

  if survey.plan.is_named and overlaps.has_overlap(crossing.loads, crossing.moment) {
    found.push(overlap_warning)
  }

  found
}

// Returns the recorded times from which another truck could have joined the crossing. It has no
// lane or speed to go by, so it may be in any lane, and as slow as the slowest that's listed or
// faster.
fn times_to_join(survey: Survey, crossing: Crossing) -> Period {
  claim every time: Moment {
    if could_join(survey, crossing, time) { result.has(time) }
  }

  slowest = crossing.loads.map(load => load.truck.speed).min() else return crossing.period
  distance = survey.bridge.road.length + survey.bridge.max_length
  on_bridge = survey.plan.on_bridge()
  approaches = on_bridge.map(lane => approach_of(survey.scales, lane))
  times = periods.span(
    approaches.map(approach => scales.times_to_be_on(crossing.period, approach, distance, slowest))
  )
  prove every lane in on_bridge {
    every time: Moment {
      if scales.can_be_on(
        crossing.period,
        approach_of(survey.scales, lane),
        distance,
        slowest,
        time,
      ) {
        times.has(time)
      }
    }
  }

  times
}

fn load_table(loads: [Load], with_lanes: Bool) -> Text {
  var rows: List<List<Text>> = [["truck", "lane", "km/h", "axle", "kg", "at m", "kN·m"]]
  for load in loads {
    rows.push([
      "{load.truck.id}",
      "{load.truck.lane}",
      thousandths(load.truck.speed).without_trailing_zeros(),
      "{load.number}",
      load.weight.with_commas(),
      thousandths(load.position),
      kilonewton_meters(load.effect),
    ])
  }

  if not with_lanes {
    for edit row in rows { _ = row.remove(1) }
  }

  unicode.format_table(rows, List.filled(rows[0].size, unicode.Align.right))
}

fn thousandths(count: Int) -> Text { Thousandths.units(count).text() }

// A kilogram weighs 9.80665 N, and an Effect's lever is in millionths of a meter.
fn kilonewton_meters(effect: Effect, rounding: Round = :half_up) -> Text {
  tenths = effect.mul_div(980_665, 10_000_000_000_000, rounding)
    else panic("the result is smaller than the effect")
  Tenths.units(Int(tenths)).text().with_commas()
}
