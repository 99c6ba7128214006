import ./samples { line_of, two_way }

// It begins before 0, and its peak is a third of the way along.
fn lopsided() -> Line {
  line_of([(-2_000, 1_000_000), (8_000, 6_000_000), (28_000, -2_000_000)])
}

test "an up lane runs from the line's first position to its last" {
  lane = Lane(lopsided(), :up)
  expect lane.position(0) == -2_000 and lane.position(30_000) == 28_000
  expect [-1, 0, 10_000, 20_000, 30_000, 30_001].map(distance => Int(lane.at(distance)))
    == [0, 1_000_000, 6_000_000, 2_000_000, -2_000_000, 0]
  expect lane.marks.map(mark => Int(mark.distance)) == [0, 10_000, 30_000]
}

test "a down lane runs from the line's last position to its first" {
  lane = Lane(lopsided(), :down)
  expect lane.position(0) == 28_000 and lane.position(30_000) == -2_000
  expect [-1, 0, 10_000, 20_000, 30_000, 30_001].map(distance => Int(lane.at(distance)))
    == [0, -2_000_000, 2_000_000, 6_000_000, 1_000_000, 0]
  expect lane.marks.map(mark => Int(mark.distance)) == [0, 20_000, 30_000]
}

test "a position has the same value in both directions, however it's rounded" {
  line = line_of([(0, 0), (3, 10), (10, -1)])
  distance = each(0..=10)
  expect Lane(line, :up).at(distance) == Lane(line, :down).at(10 - distance)
}

test "a lane's values may all be 0, unless every lane's are" {
  level: List<(Int, Int)> = [(0, 0), (5_000, 0)]
  road = two_way(level, [(0, 0), (5_000, -1)])
  expect road.lane(1).line.peak == 0 and road.lane(2).line.peak == 1 and road.length == 5_000

  _ = Road(Map.of_pairs([(LaneNumber(0), Lane(line_of(level), :up))])) catch e {
    expect "{e}".contains("every value is 0")
    return
  }

  panic("it was accepted")
}

test "a lane's limits are exact where it only rises or falls, and count the jumps at its ends" {
  lane = Lane(lopsided(), :up)
  expect lane.limits(2_000, 4_000) == (2_000_000, 3_000_000)
  expect lane.limits(20_000, 30_000) == (-2_000_000, 2_000_000)
  expect lane.limits(-9, -1) == (0, 0) and lane.limits(-1, 0) == (0, 1_000_000)
  expect lane.limits(30_000, 30_001) == (-2_000_000, 0) and lane.limits(30_001, 30_009) == (0, 0)

  // Over the peak, the lower one is below any value.
  expect lane.limits(8_000, 12_500) == (4_000_000, 6_000_000)
}
