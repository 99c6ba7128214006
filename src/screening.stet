// Sets aside the records from faulty periods, and checks the rest.
import json { Json }
import ./periods { Period }
import ./trucks { Truck }
import ./units { Speed, Weight }

// A truck as the station reports it. Faulty scales may report any number or none, so these are only
// checked once the record is known to be sound.
pub data Record is Json { id: Int, time: Moment, speed_kmh: F64?, weight_kg: F64? }

// `sound` has trucks from outside the dates too, but `faulty_count` is only of those inside them.
// `unusable` has the times of the records outside them that had no usable speed or weight.
pub data Screened { sound: List<Truck>, faulty_count: Int, unusable: List<Moment> }

// A record inside the dates, and in no faulty period, that can't be right. Each case has the
// truck's id.
pub type BadRecord = bad_speed(Int) | bad_weight(Int)

spec fn is_faulty(faults: [Period], moment: Moment) -> Bool {
  any fault in faults { fault.first <= moment <= fault.last }
}

// The truck has the record's id and time, its speed in meters an hour and its weight.
pub spec fn describes(record: Record, truck: Truck) -> Bool {
  truck.id == record.id
    and truck.time == record.time
    and (record.speed_kmh is some(kmh) and units.scaled(kmh, 1e3) == Int(truck.speed))
    and (record.weight_kg is some(kg) and units.weight_of(kg) == truck.weight)
}

spec fn is_usable(record: Record) -> Bool {
  speed_of(record.speed_kmh) is not none and weight_of(record.weight_kg) is not none
}

// The record can't be used, and no fault accounts for that.
spec fn is_spoiled(faults: [Period], record: Record) -> Bool {
  not is_faulty(faults, record.time) and not is_usable(record)
}

// Neither list needs to be in order, and the faults may overlap.
pub fn screen(take records: List<Record>, faults: [Period], dates: Period) -> Screened {
  claim if succeeds { trucks.in_order(result.sound) }

  // No record from a faulty period goes on to be ranked. Those inside the dates are counted, and
  // no other is.
  claim if succeeds {
    every truck in result.sound { not is_faulty(faults, truck.time) }
  }

  claim if succeeds {
    result.faulty_count
      == (old records).count(record => dates.has(record.time) and is_faulty(faults, record.time))
  }

  claim if succeeds {
    result.sound.count(truck => dates.has(truck.time)) + result.faulty_count
      == (old records).count(record => dates.has(record.time))
  }

  // Each of the others goes on once, with its own id, time, speed and weight.
  claim if succeeds {
    every truck: Truck {
      result.sound.count(other => other == truck) == (old records).count(
        record => not is_faulty(faults, record.time) and describes(record, truck)
      )
    }
  }

  // What faulty scales report never stops the run, and nor does a record from outside the dates.
  claim succeeds == every record in old records {
    if dates.has(record.time) { not is_spoiled(faults, record) }
  }

  // One that's left out for its speed or weight isn't forgotten.
  claim if succeeds {
    every moment: Moment {
      result.unusable.has(moment)
        == any record in old records { record.time == moment and is_spoiled(faults, record) }
    }
  }

  records.sort_by(record => (record.time, record.id))
  by_start = faults.sorted_by(fault => fault.first)

  var sound = List<Truck>(), faulty_count = 0, unusable = List<Moment>(), ended = 0
  for at, record in records {
    invariant every i in 0..ended { at > 0 and by_start[i].last < records[at - 1].time }
    invariant every truck in sound {
      at > 0 and truck.time <= records[at - 1].time and not is_faulty(faults, truck.time)
    }

    invariant every i in 0..at {
      if dates.has(records[i].time) { not is_spoiled(faults, records[i]) }
    }

    invariant faulty_count
      == records[..at].count(done => dates.has(done.time) and is_faulty(faults, done.time))
    invariant sound.count(truck => dates.has(truck.time)) + faulty_count
      == records[..at].count(done => dates.has(done.time))
    invariant every moment: Moment {
      unusable.has(moment)
        == any i in 0..at { records[i].time == moment and is_spoiled(faults, records[i]) }
    }

    invariant every truck: Truck {
      sound.count(other => other == truck)
        == records[..at].count(done => not is_faulty(faults, done.time) and describes(done, truck))
    }

    // If any fault has this record, then so does the first to start of those that haven't ended.
    while ended < by_start.size and by_start[ended].last < record.time { ended += 1 }

    is_in_fault = ended < by_start.size and by_start[ended].first <= record.time
    prove is_in_fault == is_faulty(faults, record.time)  // The other faults needn't be looked at.
    if is_in_fault {
      if dates.has(record.time) { faulty_count += 1 }
      continue
    }

    truck = record.truck() catch problem {
      if dates.has(record.time) { fail problem }
      unusable.push(record.time)
      continue
    }

    sound.push(truck)
  }

  Screened { sound, faulty_count, unusable }
}

fn Record.truck(self) -> Truck {
  claim succeeds == is_usable(self)
  claim if succeeds {
    every truck: Truck { describes(self, truck) == (truck == result) }
  }

  speed = speed_of(@speed_kmh) else fail BadRecord.bad_speed(@id)
  weight = weight_of(@weight_kg) else fail BadRecord.bad_weight(@id)
  Truck { id: @id, time: @time, speed, weight }
}

fn speed_of(kmh: F64?) -> Speed? { Speed.of(try units.scaled(try kmh, 1e3)) }

fn weight_of(kg: F64?) -> Weight? { units.weight_of(try kg) }
