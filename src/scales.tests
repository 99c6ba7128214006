import ./samples { morning, scales_at, two_way }

// Lane 1 goes up from 5,000 m to 5,030 m, and lane 2 comes down.
fn road() -> Road {
  rows: List<(Int, Int)> = [(5_000_000, 0), (5_030_000, 1)]
  two_way(rows, rows)
}

fn approaches(scales: Scales?) -> (Int, Int) { (approach_of(scales, 1), approach_of(scales, 2)) }

test "the scales may be before the bridge, on it or past it" {
  expect approaches(scales_at(road(), 4_900_000)) == (100_000, -130_000)
  expect approaches(scales_at(road(), 5_000_000)) == (0, -30_000)
  expect approaches(scales_at(road(), 5_010_000)) == (-10_000, -20_000)
  expect approaches(scales_at(road(), 5_130_500)) == (-130_500, 100_500)
  expect approaches(none) == (0, 0)
}

test "the scales may be up to 1,000 m from either end of the line" {
  expect approaches(Scales(road(), 4_000_000)) == (1_000_000, -1_030_000)
  expect approaches(Scales(road(), 6_030_000)) == (-1_030_000, 1_000_000)

  position = each(3_999_999, 6_030_001, 0, Int.min_value(), Int.max_value())
  expect Scales(road(), position) fails TooFar { lowest: 4_000_000, highest: 6_030_000 }
}

test "the slowest truck gets to the far end of the longest line" {
  rows: List<(Int, Int)> = [(-100_000_000, 0), (100_000_000, 1)]
  (position, lane) = each((101_000_000, 1), (-101_000_000, 2))
  approach = approach_of(Scales(two_way(rows, rows), position), lane)
  expect arrival_after(morning, approach, 1) == morning - 201_000h
}

test "an arrival is rounded up to the microsecond, before the recorded time or after it" {
  expect arrival_after(morning, 100_000, 72_000) == morning + 5s
  expect arrival_after(morning, -130_500, 72_000) == morning - 6525ms
  expect arrival_after(morning, 1, 70_000) == morning + 52us
  expect arrival_after(morning, -1, 70_000) == morning - 51us
  expect arrival_after(morning, 0, 70_000) == morning
}
