// Why it's enough to try the turning moments. Between two of them, each axle stays on one straight
// piece of the line. So the effect there is a weighted average of the effects at the two, but for
// the slack, and an average is no worse than both.
part of turning

// If an axle is on the bridge, then it has a turning moment on each side of this one.
pub proof fn turns_are_enough(limit: Int, road: Road, vehicles: [Vehicle], moment: Moment) {
  require limit >= 0 and tops_every_turn(limit, road, vehicles)
  claim is_within(limit, road, vehicles, moment)

  if size_at(road, vehicles, moment) > limit {
    prove every vehicle in vehicles {
      if effects.effect_of(road, vehicle, moment) != 0 { is_within(limit, road, vehicles, moment) }
    } by {
      if effects.effect_of(road, vehicle, moment) != 0 {
        (lane, front) = (road.lane(vehicle.truck.lane), vehicle.truck.traveled(moment))
        prove every axle in vehicle.axles {
          if lane.covers(front - axle.offset) { is_within(limit, road, vehicles, moment) }
        } by {
          if lane.covers(front - axle.offset) {
            first = reaches(lane, vehicle.truck, axle, 0)
            last = reaches(lane, vehicle.truck, axle, lane.length() + 1)

            // Both are turning moments, so they're within the limit.
            prove is_turning(road, vehicle, first - 1us) and is_turning(road, vehicle, last)
            close_in(limit, road, vehicles, first - 1us, moment, last)
          }
        }
      }
    }
  }
}

// Narrows two moments that are within the limit, until no turning moment is between them.
proof fn close_in(
  limit: Int,
  road: Road,
  vehicles: [Vehicle],
  from: Moment,
  moment: Moment,
  to: Moment,
) {
  require tops_every_turn(limit, road, vehicles) and from < moment < to
  require size_at(road, vehicles, moment) > limit
  require size_at(road, vehicles, from) <= limit and size_at(road, vehicles, to) <= limit
  decreases (to - from).micros()
  claim is_within(limit, road, vehicles, moment)

  if any turn: Moment { from < turn < to and size_at(road, vehicles, turn) <= limit } {
    prove every turn: Moment {
      if from < turn < to and size_at(road, vehicles, turn) <= limit {
        is_within(limit, road, vehicles, moment)
      }
    } by {
      if from < turn < to and size_at(road, vehicles, turn) <= limit {
        if turn < moment {
          close_in(limit, road, vehicles, turn, moment, to)
        } else {
          close_in(limit, road, vehicles, from, moment, turn)
        }
      }
    }
  } else {
    vehicles_are_near_average(road, vehicles, from, moment, to)
    average_is_no_worse(
      limit,
      (moment - from).micros(),
      (to - moment).micros(),
      effects.total(road, vehicles, from),
      effects.total(road, vehicles, moment),
      effects.total(road, vehicles, to),
      vehicles.sum(vehicle => slack_of(road, vehicle, moment)),
    )
  }
}

// The axle has no turning moment between the two.
spec fn is_steady(lane: Lane, truck: Truck, axle: Axle, from: Moment, to: Moment) -> Bool {
  every turn: Moment { not (from < turn < to and turns(lane, truck, axle, turn)) }
}

// A quantity goes from `first` to `middle` in the time `since`, and on to `last` in the time
// `until`. `middle` is within `slack` of what a steady rate would give.
spec fn is_near_average(
  since: Int,
  until: Int,
  first: Int,
  middle: Int,
  last: Int,
  slack: Int,
) -> Bool {
  whole = since + until
  -whole * slack <= whole * middle - until * first - since * last <= whole * slack
}

proof fn average_is_no_worse(
  limit: Int,
  since: Int,
  until: Int,
  first: Int,
  middle: Int,
  last: Int,
  slack: Int,
) {
  require since > 0 and until > 0 and is_near_average(since, until, first, middle, last, slack)
  require -limit <= first <= limit and -limit <= last <= limit
  claim -limit - slack <= middle <= limit + slack
}

proof fn vehicles_are_near_average(
  road: Road,
  vehicles: [Vehicle],
  from: Moment,
  moment: Moment,
  to: Moment,
) {
  require from < moment < to
  require every vehicle in vehicles {
    every axle in vehicle.axles {
      is_steady(road.lane(vehicle.truck.lane), vehicle.truck, axle, from, to)
    }
  }

  claim is_near_average(
    (moment - from).micros(),
    (to - moment).micros(),
    effects.total(road, vehicles, from),
    effects.total(road, vehicles, moment),
    effects.total(road, vehicles, to),
    vehicles.sum(vehicle => slack_of(road, vehicle, moment)),
  )

  if vehicles.last() is some(last) {
    vehicles_are_near_average(road, vehicles[..vehicles.size - 1], from, moment, to)
    lane = road.lane(last.truck.lane)
    prove every axle in last.axles {
      is_axle_near_average(lane, last.truck, axle, from, moment, to)
    } by {
      axle_is_near_average(lane, last.truck, axle, from, moment, to)
    }

    axles_are_near_average(lane, last.truck, last.axles, from, moment, to)
  }
}

spec fn is_axle_near_average(
  lane: Lane,
  truck: Truck,
  axle: Axle,
  from: Moment,
  moment: Moment,
  to: Moment,
) -> Bool {
  is_near_average(
    (moment - from).micros(),
    (to - moment).micros(),
    lane.at(truck.traveled(from) - axle.offset),
    lane.at(truck.traveled(moment) - axle.offset),
    lane.at(truck.traveled(to) - axle.offset),
    axle_slack(lane, truck.traveled(moment) - axle.offset),
  )
}

proof fn axles_are_near_average(
  lane: Lane,
  truck: Truck,
  axles: [Axle],
  from: Moment,
  moment: Moment,
  to: Moment,
) {
  require from < moment < to
  require every axle in axles { is_axle_near_average(lane, truck, axle, from, moment, to) }

  spec first = truck.traveled(from)
  spec middle = truck.traveled(moment)
  spec last = truck.traveled(to)
  claim is_near_average(
    (moment - from).micros(),
    (to - moment).micros(),
    axles.sum(axle => axle.weight * lane.at(first - axle.offset)),
    axles.sum(axle => axle.weight * lane.at(middle - axle.offset)),
    axles.sum(axle => axle.weight * lane.at(last - axle.offset)),
    axles.sum(axle => axle.weight * axle_slack(lane, middle - axle.offset)),
  )

  if axles.last() is some(rear) {
    axles_are_near_average(lane, truck, axles[..axles.size - 1], from, moment, to)
    average_scales(
      rear.weight,
      (moment - from).micros(),
      (to - moment).micros(),
      lane.at(first - rear.offset),
      lane.at(middle - rear.offset),
      lane.at(last - rear.offset),
      axle_slack(lane, middle - rear.offset),
    )
  }
}

proof fn average_scales(
  weight: Int,
  since: Int,
  until: Int,
  first: Int,
  middle: Int,
  last: Int,
  slack: Int,
) {
  require weight >= 0 and is_near_average(since, until, first, middle, last, slack)
  claim is_near_average(
    since,
    until,
    weight * first,
    weight * middle,
    weight * last,
    weight * slack,
  )
}

proof fn axle_is_near_average(
  lane: Lane,
  truck: Truck,
  axle: Axle,
  from: Moment,
  moment: Moment,
  to: Moment,
) {
  require from < moment < to and is_steady(lane, truck, axle, from, to)
  claim is_axle_near_average(lane, truck, axle, from, moment, to)

  first = truck.traveled(from) - axle.offset
  middle = truck.traveled(moment) - axle.offset
  last = truck.traveled(to) - axle.offset
  travel_is_near_average(truck, from, moment, to)
  if middle < 0 {
    prove turns(lane, truck, axle, reaches(lane, truck, axle, 0) - 1us)
  } else if middle > lane.length() {
    prove turns(lane, truck, axle, reaches(lane, truck, axle, lane.length() + 1))
  } else if is_jump(lane, middle) {
    prove turns(lane, truck, axle, reaches(lane, truck, axle, middle))
    prove turns(lane, truck, axle, reaches(lane, truck, axle, middle + 1) - 1us)
    prove first == middle and middle == last  // So the axle stays put, and needs no slack.
  } else {
    next = lane.marks.find_where(mark => mark.distance > middle) else 0
    (left, right) = (lane.marks[next - 1], lane.marks[next])
    prove turns(lane, truck, axle, reaches(lane, truck, axle, left.distance))
    prove turns(lane, truck, axle, reaches(lane, truck, axle, right.distance))
    piece_is_near_average(
      lane,
      next,
      (moment - from).micros(),
      (to - moment).micros(),
      first,
      middle,
      last,
    )
  }
}

proof fn travel_is_near_average(truck: Truck, from: Moment, moment: Moment, to: Moment) {
  require from < moment < to
  claim truck.traveled(from) <= truck.traveled(moment) <= truck.traveled(to)
  claim is_near_average(
    (moment - from).micros(),
    (to - moment).micros(),
    truck.traveled(from),
    truck.traveled(moment),
    truck.traveled(to),
    1,
  )

  // Each distance is rounded down by less than 1 mm.
  (since, until) = ((moment - from).micros(), (to - moment).micros())
  first =
    (from - truck.arrival).micros() * truck.speed - truck.traveled(from) * trucks.micros_per_mm
  middle =
    (moment - truck.arrival).micros() * truck.speed - truck.traveled(moment) * trucks.micros_per_mm
  last = (to - truck.arrival).micros() * truck.speed - truck.traveled(to) * trucks.micros_per_mm
  prove 0 <= (since + until) * middle <= (since + until) * trucks.micros_per_mm
  drift = (since + until) * truck.traveled(moment)
    - until * truck.traveled(from)
    - since * truck.traveled(to)
  prove drift * trucks.micros_per_mm == until * first + since * last - (since + until) * middle
}

proof fn piece_is_near_average(
  lane: Lane,
  next: Int,
  since: Int,
  until: Int,
  first: Int,
  middle: Int,
  last: Int,
) {
  require 1 <= next < lane.marks.size and since > 0 and until > 0
  require lane.marks[next - 1].distance <= first <= middle <= last <= lane.marks[next].distance
  require middle < lane.marks[next].distance and not is_jump(lane, middle)
  require is_near_average(since, until, first, middle, last, 1)
  claim is_near_average(
    since,
    until,
    lane.at(first),
    lane.at(middle),
    lane.at(last),
    axle_slack(lane, middle),
  )

  (left, right) = (lane.marks[next - 1], lane.marks[next])
  prove roads.is_straight(left, right, middle, lane.at(middle))
  prove roads.is_straight(left, right, middle + 1, lane.at(middle + 1))
  slope = axle_slack(lane, middle) - 2
  straight_is_near_average(
    left,
    right,
    slope,
    since,
    until,
    first,
    middle,
    last,
    lane.at(first),
    lane.at(middle),
    lane.at(last),
  )
}

proof fn straight_is_near_average(
  left: Mark,
  right: Mark,
  slope: Int,
  since: Int,
  until: Int,
  first: Int,
  middle: Int,
  last: Int,
  at_first: Int,
  at_middle: Int,
  at_last: Int,
) {
  require since > 0 and until > 0 and is_near_average(since, until, first, middle, last, 1)
  require roads.is_straight(left, right, first, at_first)
  require roads.is_straight(left, right, middle, at_middle)
  require roads.is_straight(left, right, last, at_last)
  require -(right.distance - left.distance) * slope
    <= right.ordinate - left.ordinate
    <= (right.distance - left.distance) * slope
  claim is_near_average(since, until, at_first, at_middle, at_last, slope + 2)

  (rise, run) = (right.ordinate - left.ordinate, right.distance - left.distance)
  whole = since + until
  drift = whole * middle - until * first - since * last
  first_error = run * (at_first - left.ordinate) - rise * (first - left.distance)
  middle_error = run * (at_middle - left.ordinate) - rise * (middle - left.distance)
  last_error = run * (at_last - left.ordinate) - rise * (last - left.distance)

  // The value is off by the position's drift up the slope, and by the three roundings.
  prove run * (whole * at_middle - until * at_first - since * at_last)
    == rise * drift + whole * middle_error - until * first_error - since * last_error
  product_is_limited(rise, run * slope, drift, whole)
  product_is_limited(until, until, first_error, run)
  product_is_limited(whole, whole, middle_error, run)
  product_is_limited(since, since, last_error, run)
}

proof fn product_is_limited(a: Int, a_limit: Int, b: Int, b_limit: Int) {
  require -a_limit <= a <= a_limit and -b_limit <= b <= b_limit
  claim -a_limit * b_limit <= a * b <= a_limit * b_limit
}
