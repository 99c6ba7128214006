// The weighing station's server.
import error
import json { Json }
import tasks
import web
import ./lanes { only_lane }
import ./periods { Period }
import ./screening { Record }
import ./service
import ./trucks { Axle, Truck }
import ./units { LaneNumber, Length, Weight }

const calls_at_once = 8

// A speed, a weight or a lane may hold any JSON at all, since it only has to be usable if the
// record is sound.
data Sent is Json { id: Int, time: Moment, speed_kmh: json.RawJson?, weight_kg: json.RawJson? }

// Sent's fields are repeated here, since a Flat is much slower to read.
data SentWithLane is Json {
  id: Int,
  time: Moment,
  speed_kmh: json.RawJson?,
  weight_kg: json.RawJson?,
  lane: json.RawJson?,
}

// Returns each record in the window once. Nothing is grouped until all of them are here, so it
// doesn't matter where the pages break, or whether they overlap or are out of order. Unless the
// lanes are read, every record is in the only lane.
pub fn records(api: web.Client, window: Period, with_lanes: Bool) -> List<Record> {
  claim if succeeds {
    service.each_item(window: window) returned _ and web.Client.get_json never failed
  }

  claim if succeeds {
    every record in result { window.has(record.time) }
  }

  claim if succeeds {
    every j in 0..result.size {
      every i in 0..j { result[i].id != result[j].id }
    }
  }

  claim if succeeds and not with_lanes {
    every record in result { record.lane == only_lane }
  }

  var known = Known {}
  if with_lanes {
    service.each_item<SentWithLane>(api, "trucks", window, sent => {
      SentWithLane { id, time, speed_kmh, weight_kg, lane } = sent
      known.add(Sent { id, time, speed_kmh, weight_kg }, spelling_of(lane))
    })
  } else {
    service.each_item<Sent>(api, "trucks", window, sent => known.add(sent, none))
  }

  // The faults are only known for the window, so a record from outside it can't be trusted.
  var by_id = take known.by_id
  by_id.retain((_, record) => window.has(record.time))
  by_id.values()
}

// The records that have come so far. A Record has none for any value that it can't hold, so `odd`
// has their spellings, to tell one from another.
type Known { by_id: Map<Int, Record> = Map(), odd: Map<Int, List<Text>> = Map() }
  claim every id, record in @by_id { record.id == id }

// `lane` is its spelling, if the lanes are read.
fn Known.add(edit self, sent: Sent, lane: Str?) {
  record = Record {
    id: sent.id,
    time: sent.time,
    speed_kmh: number_in(sent.speed_kmh),
    weight_kg: number_in(sent.weight_kg),
    lane: if lane is some(spelling) { lane_number(spelling) } else { only_lane },
  }

  var odd = List<Text>()
  if record.speed_kmh is none { odd.push(spelling_of(sent.speed_kmh)) }
  if record.weight_kg is none { odd.push(spelling_of(sent.weight_kg)) }
  if record.lane is none and lane is some(spelling) { odd.push(spelling) }

  keep(edit @by_id, record.id, record)
  if not odd.is_empty() { keep(edit @odd, record.id, odd) }
}

// What's sent for a truck may come again, but may not change.
fn keep<T: Equal + Copy + Owned>(edit by_id: Map<Int, T>, id: Int, sent: T) {
  if by_id.get_or_insert(id, sent) != sent {
    fail error.other("it has two different records of truck {id}")
  }
}

// Equal values get one spelling, so 2.0 is 2. A missing value is the same as null.
fn spelling_of(value: json.RawJson?) -> Text {
  json.normalize(value?.text() else "null") catch _ { panic("a RawJson is valid JSON") }
}

fn lane_number(spelling: Str) -> LaneNumber? { LaneNumber.of(try spelling.to_int()) }

// Returns none unless the value is a number that fits a float.
fn number_in(value: json.RawJson?) -> F64? { (try value).text().to_float() }

// `spacing_m` is from the axle in front.
data ReportedAxle { spacing_m: F64, weight_kg: F64 }
data AxleReply is Json { axles: List<ReportedAxle> }

// Returns the axles of each truck, front first.
pub fn axles(api: web.Client, group: [Truck]) -> List<List<Axle>> {
  claim if succeeds { web.Client.get_json never failed }

  tasks.map(group, max_tasks: calls_at_once, truck => {
    reply = api.get_json<AxleReply>("/trucks/{truck.id}/axles") catch e {
      fail error.other("truck {truck.id}: {e}")
    }

    lay_out(reply.axles)
      else fail error.other("truck {truck.id} has an impossible axle spacing or weight")
  })
}

fn lay_out(reported: [ReportedAxle]) -> List<Axle>? {
  // Each axle has its own weight, and is its own spacing behind the one in front.
  claim if result is some(found) {
    found.size == reported.size and every i, axle in found {
      ahead = if i == 0 { 0 } else { found[i - 1].offset }
      units.weight_of(reported[i].weight_kg) == axle.weight
        and units.scaled(reported[i].spacing_m, 1e3) == axle.offset - ahead
    }
  }

  var laid_out = List<Axle>(), offset: Length = 0
  for at, axle in reported {
    invariant laid_out.size == at and offset == if at == 0 { 0 } else { laid_out[at - 1].offset }

    spacing = try Length.of(try units.scaled(axle.spacing_m, 1e3))

    // If the front axle had a spacing, the station would mean the gap behind each axle.
    if laid_out.is_empty() and spacing != 0 { return none }
    offset = try Length.of(offset + spacing)
    laid_out.push(Axle { offset, weight: try units.weight_of(axle.weight_kg) })
  }

  laid_out
}
