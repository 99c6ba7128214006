// The weighing station's server.
import error
import format
import json { Json }
import tasks
import web
import ./periods { Period }
import ./screening { Record }
import ./service
import ./trucks { Axle, Truck }
import ./units { LaneNumber, Length, Weight }

const calls_at_once = 8

// A lane may hold any JSON at all, since it only has to be usable if the record is sound.
data RecordWithLane is Json { record: format.Flat<Record>, lane: json.RawJson? }

// Returns each record in the window once. Nothing is grouped until all of them are here, so it
// doesn't matter where the pages break, or whether they overlap or are out of order.
pub fn records(api: web.Client, window: Period, with_lanes: Bool = false) -> List<Record> {
  claim if succeeds {
    service.each_item(window: window) returned _ and web.Client.get_json never failed
  }

  claim if succeeds {
    every record in result { window.has(record.time) }
  }

  claim if succeeds {
    every j in 0..result.size {
      every i in 0..j { result[i].id != result[j].id }
    }
  }

  var by_id = Map<Int, Record>()
  if with_lanes {
    // A Record has none for all of these, so they're kept here to tell one from another.
    var odd_lanes = Map<Int, Text>()
    service.each_item<RecordWithLane>(api, "trucks", window, sent => {
      invariant every id, known in by_id { known.id == id }

      spelling = spelling_of(sent.lane)
      record = Record { ..sent.record.value, lane: lane_number(spelling) }
      keep(edit by_id, record.id, record)
      if record.lane is none { keep(edit odd_lanes, record.id, spelling) }
    })
  } else {
    service.each_item<Record>(api, "trucks", window, record => {
      invariant every id, known in by_id { known.id == id }

      keep(edit by_id, record.id, record)
    })
  }

  // The faults are only known for the window, so a record from outside it can't be trusted.
  by_id.retain((_, record) => window.has(record.time))
  by_id.values()
}

// What's sent for a truck may come again, but may not change.
fn keep<T: Equal + Copy + Owned>(edit by_id: Map<Int, T>, id: Int, sent: T) {
  if by_id.get_or_insert(id, sent) != sent {
    fail error.other("it has two different records of truck {id}")
  }
}

// Equal values get one spelling, so 2.0 is 2. A missing value is the same as null.
fn spelling_of(value: json.RawJson?) -> Text {
  json.normalize(value?.text() else "null") catch _ { panic("a RawJson is valid JSON") }
}

fn lane_number(spelling: Str) -> LaneNumber? { LaneNumber.of(try spelling.to_int()) }

// `spacing_m` is from the axle in front.
data ReportedAxle { spacing_m: F64, weight_kg: F64 }
data AxleReply is Json { axles: List<ReportedAxle> }

// Returns the axles of each truck, front first.
pub fn axles(api: web.Client, group: [Truck]) -> List<List<Axle>> {
  claim if succeeds { web.Client.get_json never failed }

  tasks.map(group, max_tasks: calls_at_once, truck => {
    reply = api.get_json<AxleReply>("/trucks/{truck.id}/axles") catch e {
      fail error.other("truck {truck.id}: {e}")
    }

    lay_out(reply.axles)
      else fail error.other("truck {truck.id} has an impossible axle spacing or weight")
  })
}

fn lay_out(reported: [ReportedAxle]) -> List<Axle>? {
  // Each axle has its own weight, and is its own spacing behind the one in front.
  claim if result is some(found) {
    found.size == reported.size and every i, axle in found {
      ahead = if i == 0 { 0 } else { found[i - 1].offset }
      units.weight_of(reported[i].weight_kg) == axle.weight
        and units.scaled(reported[i].spacing_m, 1e3) == axle.offset - ahead
    }
  }

  var laid_out = List<Axle>(), offset: Length = 0
  for at, axle in reported {
    invariant laid_out.size == at and offset == if at == 0 { 0 } else { laid_out[at - 1].offset }

    spacing = try Length.of(try units.scaled(axle.spacing_m, 1e3))

    // If the front axle had a spacing, the station would mean the gap behind each axle.
    if laid_out.is_empty() and spacing != 0 { return none }
    offset = try Length.of(offset + spacing)
    laid_out.push(Axle { offset, weight: try units.weight_of(axle.weight_kg) })
  }

  laid_out
}
