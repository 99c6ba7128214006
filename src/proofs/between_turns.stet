// Why it's enough to try the turning moments. Between two of them, each axle stays on one straight
// piece of the line. So the effect there is a weighted average of the effects at the two, but for
// the slack, and an average is no worse than both.
part of turning

// If an axle is on the bridge, then it has a turning moment on each side of this one.
proof fn turns_are_enough(limit: Int, line: Line, vehicles: [Vehicle], moment: Moment) {
  require limit >= 0 and tops_every_turn(limit, line, vehicles)
  claim is_within(limit, line, vehicles, moment)

  if size_at(line, vehicles, moment) > limit {
    prove every vehicle in vehicles {
      if effects.effect_of(line, vehicle, moment) != 0 { is_within(limit, line, vehicles, moment) }
    } by {
      if effects.effect_of(line, vehicle, moment) != 0 {
        front = line.start() + vehicle.truck.traveled(moment)
        prove every axle in vehicle.axles {
          if line.covers(front - axle.offset) { is_within(limit, line, vehicles, moment) }
        } by {
          if line.covers(front - axle.offset) {
            first = reaches(line, vehicle.truck, axle, line.start())
            last = reaches(line, vehicle.truck, axle, line.end() + 1)
            prove is_turning(line, vehicle, first - 1us) and is_turning(line, vehicle, last)
            close_in(limit, line, vehicles, first - 1us, moment, last)
          }
        }
      }
    }
  }
}

// Narrows two moments that are within the limit, until no turning moment is between them.
proof fn close_in(
  limit: Int,
  line: Line,
  vehicles: [Vehicle],
  from: Moment,
  moment: Moment,
  to: Moment,
) {
  require tops_every_turn(limit, line, vehicles) and from < moment < to
  require size_at(line, vehicles, moment) > limit
  require size_at(line, vehicles, from) <= limit and size_at(line, vehicles, to) <= limit
  decreases (to - from).micros()
  claim is_within(limit, line, vehicles, moment)

  if any turn: Moment { from < turn < to and size_at(line, vehicles, turn) <= limit } {
    prove every turn: Moment {
      if from < turn < to and size_at(line, vehicles, turn) <= limit {
        is_within(limit, line, vehicles, moment)
      }
    } by {
      if from < turn < to and size_at(line, vehicles, turn) <= limit {
        if turn < moment {
          close_in(limit, line, vehicles, turn, moment, to)
        } else {
          close_in(limit, line, vehicles, from, moment, turn)
        }
      }
    }
  } else {
    vehicles_are_near_average(line, vehicles, from, moment, to)
    average_is_no_worse(
      limit,
      (moment - from).micros(),
      (to - moment).micros(),
      effects.total(line, vehicles, from),
      effects.total(line, vehicles, moment),
      effects.total(line, vehicles, to),
      vehicles.sum(vehicle => slack_of(line, vehicle, moment)),
    )
  }
}

// The axle has no turning moment between the two.
spec fn is_steady(line: Line, truck: Truck, axle: Axle, from: Moment, to: Moment) -> Bool {
  every turn: Moment { not (from < turn < to and turns(line, truck, axle, turn)) }
}

// A quantity goes from `first` to `middle` in the time `since`, and on to `last` in the time
// `until`. `middle` is within `slack` of what a steady rate would give.
spec fn is_near_average(
  since: Int,
  until: Int,
  first: Int,
  middle: Int,
  last: Int,
  slack: Int,
) -> Bool {
  whole = since + until
  -whole * slack <= whole * middle - until * first - since * last <= whole * slack
}

proof fn average_is_no_worse(
  limit: Int,
  since: Int,
  until: Int,
  first: Int,
  middle: Int,
  last: Int,
  slack: Int,
) {
  require since > 0 and until > 0 and is_near_average(since, until, first, middle, last, slack)
  require -limit <= first <= limit and -limit <= last <= limit
  claim -limit - slack <= middle <= limit + slack
}

proof fn vehicles_are_near_average(
  line: Line,
  vehicles: [Vehicle],
  from: Moment,
  moment: Moment,
  to: Moment,
) {
  require from < moment < to
  require every vehicle in vehicles {
    every axle in vehicle.axles { is_steady(line, vehicle.truck, axle, from, to) }
  }

  claim is_near_average(
    (moment - from).micros(),
    (to - moment).micros(),
    effects.total(line, vehicles, from),
    effects.total(line, vehicles, moment),
    effects.total(line, vehicles, to),
    vehicles.sum(vehicle => slack_of(line, vehicle, moment)),
  )

  if vehicles.last() is some(last) {
    vehicles_are_near_average(line, vehicles[..vehicles.size - 1], from, moment, to)
    prove every axle in last.axles {
      is_axle_near_average(line, last.truck, axle, from, moment, to)
    } by {
      axle_is_near_average(line, last.truck, axle, from, moment, to)
    }

    axles_are_near_average(line, last.truck, last.axles, from, moment, to)
  }
}

spec fn is_axle_near_average(
  line: Line,
  truck: Truck,
  axle: Axle,
  from: Moment,
  moment: Moment,
  to: Moment,
) -> Bool {
  is_near_average(
    (moment - from).micros(),
    (to - moment).micros(),
    line.at(line.start() + truck.traveled(from) - axle.offset),
    line.at(line.start() + truck.traveled(moment) - axle.offset),
    line.at(line.start() + truck.traveled(to) - axle.offset),
    axle_slack(line, line.start() + truck.traveled(moment) - axle.offset),
  )
}

proof fn axles_are_near_average(
  line: Line,
  truck: Truck,
  axles: [Axle],
  from: Moment,
  moment: Moment,
  to: Moment,
) {
  require from < moment < to
  require every axle in axles { is_axle_near_average(line, truck, axle, from, moment, to) }

  spec first = line.start() + truck.traveled(from)
  spec middle = line.start() + truck.traveled(moment)
  spec last = line.start() + truck.traveled(to)
  claim is_near_average(
    (moment - from).micros(),
    (to - moment).micros(),
    axles.sum(axle => axle.weight * line.at(first - axle.offset)),
    axles.sum(axle => axle.weight * line.at(middle - axle.offset)),
    axles.sum(axle => axle.weight * line.at(last - axle.offset)),
    axles.sum(axle => axle.weight * axle_slack(line, middle - axle.offset)),
  )

  if axles.last() is some(rear) {
    axles_are_near_average(line, truck, axles[..axles.size - 1], from, moment, to)
    average_scales(
      rear.weight,
      (moment - from).micros(),
      (to - moment).micros(),
      line.at(first - rear.offset),
      line.at(middle - rear.offset),
      line.at(last - rear.offset),
      axle_slack(line, middle - rear.offset),
    )
  }
}

proof fn average_scales(
  weight: Int,
  since: Int,
  until: Int,
  first: Int,
  middle: Int,
  last: Int,
  slack: Int,
) {
  require weight >= 0 and is_near_average(since, until, first, middle, last, slack)
  claim is_near_average(
    since,
    until,
    weight * first,
    weight * middle,
    weight * last,
    weight * slack,
  )
}

proof fn axle_is_near_average(
  line: Line,
  truck: Truck,
  axle: Axle,
  from: Moment,
  moment: Moment,
  to: Moment,
) {
  require from < moment < to and is_steady(line, truck, axle, from, to)
  claim is_axle_near_average(line, truck, axle, from, moment, to)

  first = line.start() + truck.traveled(from) - axle.offset
  middle = line.start() + truck.traveled(moment) - axle.offset
  last = line.start() + truck.traveled(to) - axle.offset
  travel_is_near_average(truck, from, moment, to)
  if middle < line.start() {
    prove turns(line, truck, axle, reaches(line, truck, axle, line.start()) - 1us)
  } else if middle > line.end() {
    prove turns(line, truck, axle, reaches(line, truck, axle, line.end() + 1))
  } else if is_jump(line, middle) {
    prove turns(line, truck, axle, reaches(line, truck, axle, middle))
    prove turns(line, truck, axle, reaches(line, truck, axle, middle + 1) - 1us)
    prove first == middle and middle == last  // So the axle stays put, and needs no slack.
  } else {
    next = line.points.find_where(point => point.position > middle) else 0
    (left, right) = (line.points[next - 1], line.points[next])
    prove turns(line, truck, axle, reaches(line, truck, axle, left.position))
    prove turns(line, truck, axle, reaches(line, truck, axle, right.position))
    piece_is_near_average(
      line,
      next,
      (moment - from).micros(),
      (to - moment).micros(),
      first,
      middle,
      last,
    )
  }
}

proof fn travel_is_near_average(truck: Truck, from: Moment, moment: Moment, to: Moment) {
  require from < moment < to
  claim truck.traveled(from) <= truck.traveled(moment) <= truck.traveled(to)
  claim is_near_average(
    (moment - from).micros(),
    (to - moment).micros(),
    truck.traveled(from),
    truck.traveled(moment),
    truck.traveled(to),
    1,
  )

  // Each distance is rounded down by less than 1 mm.
  (since, until) = ((moment - from).micros(), (to - moment).micros())
  first = (from - truck.time).micros() * truck.speed - truck.traveled(from) * trucks.micros_per_mm
  middle =
    (moment - truck.time).micros() * truck.speed - truck.traveled(moment) * trucks.micros_per_mm
  last = (to - truck.time).micros() * truck.speed - truck.traveled(to) * trucks.micros_per_mm
  prove 0 <= (since + until) * middle <= (since + until) * trucks.micros_per_mm
  drift = (since + until) * truck.traveled(moment)
    - until * truck.traveled(from)
    - since * truck.traveled(to)
  prove drift * trucks.micros_per_mm == until * first + since * last - (since + until) * middle
}

proof fn piece_is_near_average(
  line: Line,
  next: Int,
  since: Int,
  until: Int,
  first: Int,
  middle: Int,
  last: Int,
) {
  require 1 <= next < line.points.size and since > 0 and until > 0
  require line.points[next - 1].position <= first <= middle <= last <= line.points[next].position
  require middle < line.points[next].position and not is_jump(line, middle)
  require is_near_average(since, until, first, middle, last, 1)
  claim is_near_average(
    since,
    until,
    line.at(first),
    line.at(middle),
    line.at(last),
    axle_slack(line, middle),
  )

  (left, right) = (line.points[next - 1], line.points[next])
  prove influence.is_straight(left, right, middle, line.at(middle))
  prove influence.is_straight(left, right, middle + 1, line.at(middle + 1))
  slope = axle_slack(line, middle) - 2
  straight_is_near_average(
    left,
    right,
    slope,
    since,
    until,
    first,
    middle,
    last,
    line.at(first),
    line.at(middle),
    line.at(last),
  )
}

proof fn straight_is_near_average(
  left: influence.Point,
  right: influence.Point,
  slope: Int,
  since: Int,
  until: Int,
  first: Int,
  middle: Int,
  last: Int,
  at_first: Int,
  at_middle: Int,
  at_last: Int,
) {
  require since > 0 and until > 0 and is_near_average(since, until, first, middle, last, 1)
  require influence.is_straight(left, right, first, at_first)
  require influence.is_straight(left, right, middle, at_middle)
  require influence.is_straight(left, right, last, at_last)
  require -(right.position - left.position) * slope
    <= right.ordinate - left.ordinate
    <= (right.position - left.position) * slope
  claim is_near_average(since, until, at_first, at_middle, at_last, slope + 2)

  (rise, run) = (right.ordinate - left.ordinate, right.position - left.position)
  whole = since + until
  drift = whole * middle - until * first - since * last
  first_error = run * (at_first - left.ordinate) - rise * (first - left.position)
  middle_error = run * (at_middle - left.ordinate) - rise * (middle - left.position)
  last_error = run * (at_last - left.ordinate) - rise * (last - left.position)

  // The value is off by the position's drift up the slope, and by the three roundings.
  prove run * (whole * at_middle - until * at_first - since * at_last)
    == rise * drift + whole * middle_error - until * first_error - since * last_error
  product_is_limited(rise, run * slope, drift, whole)
  product_is_limited(until, until, first_error, run)
  product_is_limited(whole, whole, middle_error, run)
  product_is_limited(since, since, last_error, run)
}

proof fn product_is_limited(a: Int, a_limit: Int, b: Int, b_limit: Int) {
  require -a_limit <= a <= a_limit and -b_limit <= b <= b_limit
  claim -a_limit * b_limit <= a * b <= a_limit * b_limit
}
