// Stretches of time, and which of them overlap.

// Both ends are included.
pub data Period { first: Moment, last: Moment } where first <= last

pub fn Period.has(self, moment: Moment) -> Bool { @first <= moment <= @last }

pub fn Period.overlaps(self, other: Period) -> Bool {
  @first <= other.last and other.first <= @last
}

pub spec fn Period.contains(self, other: Period) -> Bool {
  @first <= other.first and other.last <= @last
}

pub fn Period.halves(self) -> (Period, Period) {
  require @first < @last
  claim every moment: Moment {
    @has(moment) == (result.0.has(moment) or result.1.has(moment))
  }

  middle = @first + (@last - @first) / 2
  (Period { first: @first, last: middle }, Period { first: middle + 1us, last: @last })
}

// Returns the shortest period that has all of these.
pub fn span(periods: [Period]) -> Period {
  require periods.size > 0
  claim every period in periods { result.contains(period) }
  claim any period in periods { period.first == result.first }
  claim any period in periods { period.last == result.last }

  var whole = periods[0]
  for period in periods {
    whole = Period { first: min(whole.first, period.first), last: max(whole.last, period.last) }
  }

  whole
}

// Any number of periods, kept so that looking for an overlap doesn't go through them all. One
// that's inside an earlier one is left out, so both their starts and their ends are in order.
pub type Timetable { periods: List<Period> }
  claim every j in 0..@periods.size {
    every i in 0..j {
      @periods[i].first <= @periods[j].first and @periods[i].last < @periods[j].last
    }
  }

pub spec fn Timetable.has(self, moment: Moment) -> Bool {
  any period in @periods { period.has(moment) }
}

pub fn Timetable.new(periods: [Period]) -> Timetable {
  claim every moment: Moment {
    result.has(moment) == any period in periods { period.has(moment) }
  }

  var kept = List<Period>()
  by_start = periods.sorted_by(period => period.first)
  for at, period in by_start {
    invariant every one in kept {
      any i in 0..at { by_start[i] == one }
    }

    invariant every i in 0..at {
      any one in kept { one.contains(by_start[i]) }
    }

    if kept.last() is some(latest) and period.last <= latest.last { continue }
    kept.push(period)
  }

  Timetable { periods: kept }
}

pub fn Timetable.overlaps(self, other: Period) -> Bool {
  claim result == any moment: Moment { @has(moment) and other.has(moment) }

  ended = @periods.partition_point(period => period.last < other.first)
  next = @periods.get(ended) else return false
  next.first <= other.last
}

pub fn Timetable.covers(self, moment: Moment) -> Bool {
  claim result == @has(moment)

  @overlaps(Period { first: moment, last: moment })
}

// The items of a list at `from..to`.
pub data Run { from: Size, to: Size } where from < to

// Splits stays, which are in order of arrival, wherever the bridge is empty. A slow truck can
// outlast several that came after it, so a gap is measured from the latest departure so far.
pub fn runs(stays: [Period]) -> List<Run> {
  proved require every i in 1..stays.size { stays[i - 1].first <= stays[i].first }

  // Each stay is in one run.
  claim tiles(result, stays.size)
  claim every run in result { run.to <= stays.size }
  claim every at in 0..stays.size {
    any run in result { run.from <= at < run.to }
  }

  claim every j in 0..result.size {
    every i in 0..j { result[i].to <= result[j].from }
  }

  // Stays that overlap are never parted.
  claim every run in result { is_gap(stays, run.from) and is_gap(stays, run.to) }

  // Stays are only joined if the bridge was never empty between them.
  claim every run in result {
    every at in run.from + 1..run.to { is_joined(stays, at) }
  }

  var found = List<Run>(), from = 0
  var latest = (stays.first() else return found).last
  for at, stay in stays {
    invariant 0 <= from <= at and (from < at or at == 0) and tiles(found, from)
    invariant every run in found {
      run.to <= from and is_gap(stays, run.from) and is_gap(stays, run.to)
    }

    invariant every i in from + 1..at { is_joined(stays, i) }
    invariant every i in 0..at { stays[i].last <= latest }
    invariant any i in 0..max(at, 1) { stays[i].last == latest }

    if stay.first > latest {
      found.push(Run { from, to: at })
      from = at
    }

    latest = max(latest, stay.last)
  }

  found.push(Run { from, to: stays.size })
  found
}

// The runs follow one another from 0 to `size`.
pub spec fn tiles(runs: [Run], size: Int) -> Bool {
  if runs.size == 0 { return size == 0 }
  runs[0].from == 0
    and runs[runs.size - 1].to == size
    and every i in 1..runs.size { runs[i - 1].to == runs[i].from }
}

// Every stay before `at` is over before any other begins.
pub spec fn is_gap(stays: [Period], at: Int) -> Bool {
  0 <= at <= stays.size and every i in 0..at {
    every j in at..stays.size { stays[i].last < stays[j].first }
  }
}

pub spec fn is_joined(stays: [Period], at: Int) -> Bool {
  0 <= at < stays.size and any i in 0..at { stays[at].first <= stays[i].last }
}
