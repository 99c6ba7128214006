fn run_sizes(seconds: [(Int, Int)]) -> List<Int> {
  stays = seconds.map(((first, last)) => Period {
    first: Moment.from_seconds(first),
    last: Moment.from_seconds(last),
  })

  runs(stays).map(run => run.to - run.from)
}

test "a run lasts until the bridge is empty" {
  expect run_sizes([]) == []
  expect run_sizes([(0, 2), (3, 5)]) == [1, 1]
  expect run_sizes([(0, 2), (2, 4), (4, 6), (7, 8)]) == [3, 1]
  expect run_sizes([(5, 5), (5, 5)]) == [2]
}

test "a slow truck joins those that overtake it" {
  expect run_sizes([(0, 10), (1, 2), (5, 6), (9, 12), (13, 14)]) == [4, 1]
}

type Second = Int where 0 <= it <= 12

fn between(ends: (Second, Second)) -> Period {
  (a, b) = ends
  Period { first: Moment.from_seconds(min(a, b)), last: Moment.from_seconds(max(a, b)) }
}

test "a timetable finds an overlap, though its periods are nested, repeated or out of order" (
  ends: List<(Second, Second)>,
  asked: (Second, Second),
) {
  (given, other) = (ends.map(between), between(asked))
  expect Timetable(given).overlaps(other) == given.any(period => period.overlaps(other))
  expect Timetable(given).covers(other.first) == given.any(period => period.has(other.first))
}
