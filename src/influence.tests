const header = "position_m,knm_per_kn\n"

fn refusal(rows: Str) -> Text {
  _ = parse(header + rows) catch e { return "{e}" }
  "accepted"
}

test "the line is straight between its points, and 0 off the bridge" {
  line = parse(header + "-2, 1\n10, 5\n20, -7.5e0\n")
  expect line.peak == 7_500_000
  expect line.at(-2_001) == 0 and line.at(-2_000) == 1_000_000
  expect line.at(4_000) == 3_000_000 and line.at(10_000) == 5_000_000
  expect line.at(14_000) == 0 and line.at(18_000) == -5_000_000
  expect line.at(20_000) == -7_500_000 and line.at(20_001) == 0
}

test "the largest table doesn't overflow" {
  line = parse(header + "-100000,-1000\n100000,1000\n")
  expect line.at(0) == 0 and line.at(100_000_000) == 1_000_000_000
}

test "a table that isn't a line is refused" {
  expect refusal(each("", "0,1\n")).contains("two rows")
  expect refusal(each("0,0\n5,1\n4,0\n", "0,0\n0.0004,1\n")).contains("past the one before")
  expect refusal(each("0,0\n5,1001\n", "0,0\n1e300,1\n")).contains("out of range")
  expect refusal("0,0\n5,much\n").contains("line 3")
  expect refusal(each("0,0\n5,NaN\n", "0,0\ninf,1\n")) != "accepted"
}

test "every row of a long table is read" {
  rows = List.filled_by(5_000, i => "{F64(i) / 100.0},{F64(i % 97 - 48) / 1e3}\n")
  expect parse(header + rows.join("")).points
    == List.filled_by(5_000, i => Point { position: i * 10, ordinate: (i % 97 - 48) * 1_000 })
}

test "each lane's line comes from its own column, and other columns are ignored" {
  text = "lane_99, position_m ,lane_0,lane_5,knm_per_kn\n0,0,1,a,\n,,,,\n-3, 10 ,2.5,b,\n"
  lines = parse_lanes(text, [0, 99])
  expect lines.keys() == [0, 99]
  expect lines.get(0) == parse(header + "0,1\n10,2.5\n")
    and lines.get(99) == parse(header + "0,0\n10,-3\n")
}

fn lanes_refusal(text: Str) -> Text {
  _ = parse_lanes(text, [1, 2]) catch e { return "{e}" }
  "accepted"
}

test "each missing or repeated column is named" {
  expect lanes_refusal("position_m,knm_per_kn,lane_1\n").contains("no column named lane_2")
  expect lanes_refusal("").contains("no column named position_m or lane_1 or lane_2")
  expect lanes_refusal("position_m,lane_1,lane_2, lane_1\n").contains("two columns named lane_1")
}

test "a lane's line has the same limits as a lone one" {
  (rows, reason) = each(
    ("0,1,1\n", "two rows"),
    ("0,0,0\n0.0004,1,1\n", "past the one before"),
    ("0,0,0\n5,1,1001\n", "out of range"),
    ("0,0,0\n100001,1,1\n", "out of range"),
    ("0,0,0\n5,1,\n", "lane_2: must be a number, on line 3"),
    ("0,0,0\n5,NaN,1\n", "lane_1: must be a number, on line 3"),
    ("0,0,0\n,1,1\n", "position_m: must be a number, on line 3"),
    ("0,0,0\n5,1\n", "line 3"),
    ("-100000,-1000,0\n100000,1000,0\n", "accepted"),
  )
  expect lanes_refusal("position_m,lane_1,lane_2\n{rows}").contains(reason)
}
