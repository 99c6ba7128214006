// The weighing station's server.
import error
import json { Json }
import tasks
import web
import ./periods { Period }
import ./screening { Record }
import ./service
import ./trucks { Axle, Truck }
import ./units { Length, Weight }

const calls_at_once = 8

// Returns each record in the window once. Nothing is grouped until all of them are here, so it
// doesn't matter where the pages break, or whether they overlap or are out of order.
pub fn records(api: web.Client, window: Period) -> List<Record> {
  claim if succeeds {
    service.each_item(window: window) returned _ and web.Client.get_json never failed
  }

  claim if succeeds {
    every record in result { window.has(record.time) }
  }

  claim if succeeds {
    every j in 0..result.size {
      every i in 0..j { result[i].id != result[j].id }
    }
  }

  var by_id = Map<Int, Record>()
  service.each_item<Record>(api, "trucks", window, record => {
    invariant every id, known in by_id { known.id == id }

    if by_id.get_or_insert(record.id, record) != record {
      fail error.other("it has two different records of truck {record.id}")
    }
  })

  // The faults are only known for the window, so a record from outside it can't be trusted.
  by_id.retain((_, record) => window.has(record.time))
  by_id.values()
}

// `spacing_m` is from the axle in front.
data ReportedAxle { spacing_m: F64, weight_kg: F64 }
data AxleReply is Json { axles: List<ReportedAxle> }

// Returns the axles of each truck, front first.
pub fn axles(api: web.Client, group: [Truck]) -> List<List<Axle>> {
  claim if succeeds { web.Client.get_json never failed }

  tasks.map(group, max_tasks: calls_at_once, truck => {
    reply = api.get_json<AxleReply>("/trucks/{truck.id}/axles") catch e {
      fail error.other("truck {truck.id}: {e}")
    }

    lay_out(reply.axles)
      else fail error.other("truck {truck.id} has an impossible axle spacing or weight")
  })
}

fn lay_out(reported: [ReportedAxle]) -> List<Axle>? {
  // Each axle has its own weight, and is its own spacing behind the one in front.
  claim if result is some(found) {
    found.size == reported.size and every i, axle in found {
      ahead = if i == 0 { 0 } else { found[i - 1].offset }
      units.weight_of(reported[i].weight_kg) == axle.weight
        and units.scaled(reported[i].spacing_m, 1e3) == axle.offset - ahead
    }
  }

  var laid_out = List<Axle>(), offset: Length = 0
  for at, axle in reported {
    invariant laid_out.size == at and offset == if at == 0 { 0 } else { laid_out[at - 1].offset }

    spacing = try Length.of(try units.scaled(axle.spacing_m, 1e3))

    // If the front axle had a spacing, the station would mean the gap behind each axle.
    if laid_out.is_empty() and spacing != 0 { return none }
    offset = try Length.of(offset + spacing)
    laid_out.push(Axle { offset, weight: try units.weight_of(axle.weight_kg) })
  }

  laid_out
}
