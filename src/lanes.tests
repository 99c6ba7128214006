import ./samples { line_of }

test "lanes may be named in any order, and are kept in rising order" {
  expect Plan.read("99:down,3:off,0:up,10:up")?.text() == "0:up,3:off,10:up,99:down"
  expect Plan.read("07:down")?.text() == "7:down"
}

test "each lane is named once, and at least one isn't off" {
  text = each("1:up,2:down,1:down", "1:up,1:up", "1:off,01:up", "1:off", "1:off,2:off", "")
  expect Plan.read(text) is none
}

test "anything but a number from 0 to 99, a colon and a course is refused" {
  number = each("100", "-1", "-0", "+1", "1.0", "", " 1", "one", "18446744073709551617")
  expect Plan.read("5:up,{number}:up") is none
  expect Plan.read(each("1", "1:", "1:UP", "1:left", "1:up:up", "1:up ", "1:up,", ",1:up")) is none
}

test "each lane on the bridge gets its own line and direction" {
  plan = Plan.read("99:down,3:off,0:up") else panic("it's a plan")
  expect plan.on_bridge() == [0, 99]

  (low, high) = (line_of([(0, 0), (10, 1)]), line_of([(0, 0), (10, 9)]))
  road = plan.road(Map.of_pairs([(LaneNumber(0), low), (LaneNumber(99), high)]))
  expect road.lane(0) == Lane(low, :up) and road.lane(99) == Lane(high, :down)
}

test "without --lanes, the only lane goes up the line in knm_per_kn" {
  plan = one_lane()
  road = plan.road(plan.read_lines("position_m,lane_0,knm_per_kn\n0,5,0\n0.01,5,0.000009\n"))
  expect plan.on_bridge() == [only_lane]
  expect road.lane(only_lane) == Lane(line_of([(0, 0), (10, 9)]), :up)
}
