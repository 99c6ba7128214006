const header = "position_m,knm_per_kn\n"

fn refusal(rows: Str) -> Text {
  _ = parse(header + rows) catch e { return "{e}" }
  "accepted"
}

test "the line is straight between its points, and 0 off the bridge" {
  line = parse(header + "-2, 1\n10, 5\n20, -7.5e0\n")
  expect line.peak == 7_500_000
  expect line.at(-2_001) == 0 and line.at(-2_000) == 1_000_000
  expect line.at(4_000) == 3_000_000 and line.at(10_000) == 5_000_000
  expect line.at(14_000) == 0 and line.at(18_000) == -5_000_000
  expect line.at(20_000) == -7_500_000 and line.at(20_001) == 0
}

test "the largest table doesn't overflow" {
  line = parse(header + "-100000,-1000\n100000,1000\n")
  expect line.at(0) == 0 and line.at(100_000_000) == 1_000_000_000
}

test "a table that isn't a line is refused" {
  expect refusal(each("", "0,1\n")).contains("two rows")
  expect refusal(each("0,0\n5,1\n4,0\n", "0,0\n0.0004,1\n")).contains("past the one before")
  expect refusal(each("0,0\n5,1001\n", "0,0\n1e300,1\n")).contains("out of range")
  expect refusal("0,0\n5,much\n").contains("line 3")
  expect refusal(each("0,0\n5,NaN\n", "0,0\ninf,1\n")) != "accepted"
}

test "every row of a long table is read" {
  rows = List.filled_by(5_000, i => "{F64(i) / 100.0},{F64(i % 97 - 48) / 1e3}\n")
  expect parse(header + rows.join("")).points
    == List.filled_by(5_000, i => Point { position: i * 10, ordinate: (i % 97 - 48) * 1_000 })
}
