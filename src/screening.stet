// Sets aside the records from faulty periods and from lanes off the bridge, and checks the rest.
import ./lanes { Plan }
import ./periods { Period, Timetable }
import ./scales { Scales, approach_of, arrival_after }
import ./trucks { Truck }
import ./units { LaneNumber, Speed, Weight }

// A truck as the station reports it. Faulty scales may report anything, so the speed and weight are
// none unless they're numbers, and are only checked once the record is known to be sound. `lane` is
// none unless it's a number that a plan could name.
pub data Record { id: Int, time: Moment, speed_kmh: F64?, weight_kg: F64?, lane: LaneNumber? }

// `sound` is in order of arrival. It has trucks from outside the dates too, but the counts are only
// of those inside them. `unusable` has the times of the records outside them that had no usable
// lane, speed or weight.
pub data Screened { sound: List<Truck>, faulty_count: Int, off_count: Int, unusable: List<Moment> }

// A record inside the dates, and in no faulty period, that can't be right. Each case has the
// truck's id.
pub type BadRecord = bad_lane(Int) | bad_speed(Int) | bad_weight(Int)

spec fn is_faulty(faults: [Period], moment: Moment) -> Bool {
  any fault in faults { fault.first <= moment <= fault.last }
}

spec fn is_off(plan: Plan, record: Record) -> Bool {
  record.lane is some(number) and plan.courses.get(number) is some(:off)
}

// The lane goes up or down the bridge.
pub spec fn is_on_bridge(plan: Plan, number: LaneNumber) -> Bool {
  plan.courses.get(number) is some(:up | :down)
}

// The truck has the record's id, time and lane, its speed in meters an hour and its weight. It
// gets to the bridge from the scales.
pub spec fn describes(plan: Plan, scales: Scales?, record: Record, truck: Truck) -> Bool {
  truck.id == record.id
    and truck.time == record.time
    and truck.arrival == arrival_after(record.time, approach_of(scales, truck.lane), truck.speed)
    and is_on_bridge(plan, truck.lane)
    and record.lane == truck.lane
    and (record.speed_kmh is some(kmh) and units.scaled(kmh, 1e3) == Int(truck.speed))
    and (record.weight_kg is some(kg) and units.weight_of(kg) == truck.weight)
}

spec fn is_usable(plan: Plan, record: Record) -> Bool {
  (record.lane is some(number) and is_on_bridge(plan, number))
    and speed_of(record.speed_kmh) is not none
    and weight_of(record.weight_kg) is not none
}

// The record can't be used, and neither a fault nor a lane off the bridge accounts for that.
spec fn is_spoiled(faults: [Period], plan: Plan, record: Record) -> Bool {
  not is_faulty(faults, record.time) and not is_off(plan, record) and not is_usable(plan, record)
}

// Neither list needs to be in order, and the faults may overlap.
pub fn screen(
  take records: List<Record>,
  faults: [Period],
  dates: Period,
  plan: Plan,
  scales: Scales?,
) -> Screened {
  claim if succeeds { trucks.in_order(result.sound) }

  // No record from a faulty period goes on to be ranked. Those inside the dates are counted, and
  // no other is.
  claim if succeeds {
    every truck in result.sound { not is_faulty(faults, truck.time) }
  }

  claim if succeeds {
    result.faulty_count
      == (old records).count(record => dates.has(record.time) and is_faulty(faults, record.time))
  }

  // Nor does one from a lane off the bridge. Of those that aren't faulty, just the ones inside the
  // dates are counted.
  claim if succeeds {
    every truck in result.sound { is_on_bridge(plan, truck.lane) }
  }

  claim if succeeds {
    result.off_count == (old records).count(
      record => dates.has(record.time)
        and not is_faulty(faults, record.time)
        and is_off(plan, record)
    )
  }

  claim if succeeds {
    result.sound.count(truck => dates.has(truck.time)) + result.faulty_count + result.off_count
      == (old records).count(record => dates.has(record.time))
  }

  // Each truck gets to the bridge from the scales, by its own time, lane and speed.
  claim if succeeds {
    every truck in result.sound {
      truck.arrival == arrival_after(truck.time, approach_of(scales, truck.lane), truck.speed)
    }
  }

  // Each of the others goes on once, with its own id, time, lane, speed and weight.
  claim if succeeds {
    every truck: Truck {
      result.sound.count(other => other == truck) == (old records).count(
        record => not is_faulty(faults, record.time) and describes(plan, scales, record, truck)
      )
    }
  }

  // What faulty scales report never stops the run, and nor does a record from a lane off the bridge
  // or from outside the dates.
  claim succeeds == every record in old records {
    if dates.has(record.time) { not is_spoiled(faults, plan, record) }
  }

  // One that's left out for its lane, speed or weight isn't forgotten.
  claim if succeeds {
    every moment: Moment {
      result.unusable.has(moment)
        == any record in old records { record.time == moment and is_spoiled(faults, plan, record) }
    }
  }

  // A record from a faulty period is set aside first, whatever it holds.
  faulty = Timetable(faults)
  prove every moment: Moment { faulty.has(moment) == is_faulty(faults, moment) }
  faulty_count = set_aside(edit records, dates, record => faulty.covers(record.time))
  spec not_faulty = records

  // Then so is one from a lane off the bridge.
  off_count =
    set_aside(edit records, dates, record => record.lane is some(lane) and plan.is_off(lane))
  spec left = records

  // Only the rest have to be usable.
  (sound, unusable) = to_trucks(records, dates, plan, scales)

  // Each truck is from a record that was left, and none from an off lane could have made one.
  prove every truck in sound {
    any record in left { describes(plan, scales, record, truck) }
  }

  prove every truck: Truck {
    left.count(record => describes(plan, scales, record, truck))
      == not_faulty.count(record => describes(plan, scales, record, truck))
  }

  Screened { sound, faulty_count, off_count, unusable }
}

// Removes the records that fit the rule, and returns how many of them were inside the dates.
fn set_aside(edit records: List<Record>, dates: Period, fits: pure fn(Record) -> Bool) -> Int {
  claim identical(records, (old records).filter(record => not fits(record)))
  claim result == (old records).count(record => dates.has(record.time) and fits(record))
  claim result + records.count(record => dates.has(record.time))
    == (old records).count(record => dates.has(record.time))

  inside_count = records.count(record => dates.has(record.time))
  records.retain(record => not fits(record))
  inside_count - records.count(record => dates.has(record.time))
}

// Each usable record is one of the trucks, and each of the others has its time in `unusable`.
spec fn are_made_from(
  records: [Record],
  sound: [Truck],
  unusable: [Moment],
  plan: Plan,
  scales: Scales?,
) -> Bool {
  (every truck: Truck {
    sound.count(other => other == truck)
      == records.count(record => describes(plan, scales, record, truck))
  })
    and every moment: Moment {
      unusable.has(moment)
        == any record in records { record.time == moment and not is_usable(plan, record) }
    }
}

// Returns the usable records as trucks, in order of arrival, and the times of the others. It fails
// with the earliest of those others that's inside the dates.
fn to_trucks(
  take records: List<Record>,
  dates: Period,
  plan: Plan,
  scales: Scales?,
) -> (List<Truck>, List<Moment>) {
  claim succeeds
    == every record in old records { is_usable(plan, record) or not dates.has(record.time) }
  claim if succeeds { trucks.in_order(result.0) }
  claim if succeeds { are_made_from(old records, result.0, result.1, plan, scales) }
  claim if succeeds {
    result.0.count(truck => dates.has(truck.time))
      == (old records).count(record => dates.has(record.time))
  }

  records.sort_by(record => (record.time, record.id))

  var sound = List<Truck>(), unusable = List<Moment>()
  for at, record in records {
    invariant every i in 0..at {
      is_usable(plan, records[i]) or not dates.has(records[i].time)
    }

    invariant are_made_from(records[..at], sound, unusable, plan, scales)
    invariant sound.count(truck => dates.has(truck.time))
      == records[..at].count(done => dates.has(done.time))
    invariant scales is not none
      or (trucks.in_order(sound)
        and every truck in sound { at > 0 and truck.arrival <= records[at - 1].time })

    truck = record.truck(plan, scales) catch problem {
      if dates.has(record.time) { fail problem }
      unusable.push(record.time)
      continue
    }

    sound.push(truck)
  }

  // Trucks needn't get to the bridge in the order that they pass the scales.
  if scales is not none { sound.sort_by(truck => (truck.arrival, truck.id)) }

  (sound, unusable)
}

fn Record.truck(self, plan: Plan, scales: Scales?) -> Truck {
  claim succeeds == is_usable(plan, self)
  claim if succeeds {
    every truck: Truck { describes(plan, scales, self, truck) == (truck == result) }
  }

  lane = lane_of(@lane, plan) else fail BadRecord.bad_lane(@id)
  speed = speed_of(@speed_kmh) else fail BadRecord.bad_speed(@id)
  weight = weight_of(@weight_kg) else fail BadRecord.bad_weight(@id)
  arrival = arrival_after(@time, approach_of(scales, lane), speed)
  Truck { id: @id, time: @time, arrival, speed, weight, lane }
}

// Returns none unless the lane crosses the bridge.
fn lane_of(recorded: LaneNumber?, plan: Plan) -> LaneNumber? {
  if (try plan.courses.get(try recorded)) is :off { none } else { recorded }
}

fn speed_of(kmh: F64?) -> Speed? { Speed.of(try units.scaled(try kmh, 1e3)) }

fn weight_of(kg: F64?) -> Weight? { units.weight_of(try kg) }
