// The weighing station's server.
import error
import json { Json }
import tasks
import web
import ./lanes { only_lane }
import ./periods { Period }
import ./screening { Record }
import ./service
import ./trucks { Axle, Truck }
import ./units { LaneNumber, Length, Weight }

const calls_at_once = 8

// A speed, a weight or a lane may hold any JSON at all, since it only has to be usable if the
// record is sound.
data Sent is Json { id: Int, time: Moment, speed_kmh: json.RawJson?, weight_kg: json.RawJson? }

// Sent's fields are repeated here, since a Flat is much slower to read.
data SentWithLane is Json {
  id: Int,
  time: Moment,
  speed_kmh: json.RawJson?,
  weight_kg: json.RawJson?,
  lane: json.RawJson?,
}

// Returns each record in the window once. Nothing is grouped until all of them are here, so it
// doesn't matter where the pages break, or whether they overlap or are out of order. Unless the
// lanes are read, every record is in the only lane.
pub fn records(api: web.Client, window: Period, with_lanes: Bool) -> List<Record> {
  claim if succeeds {
    service.each_item(window: window) returned _ and web.Client.get_json never failed
  }

  claim if succeeds {
    every record in result { window.has(record.time) }
  }

  claim if succeeds {
    every j in 0..result.size {
      every i in 0..j { result[i].id != result[j].id }
    }
  }

  claim if succeeds and not with_lanes {
    every record in result { record.lane == only_lane }
  }

  var known = Known {}
  if with_lanes {
    service.each_item<SentWithLane>(api, "trucks", window, sent => known.add(sent.entry()))
  } else {
    service.each_item<Sent>(api, "trucks", window, sent => {
      invariant every _, entry in known.by_id { entry.lane == :number(only_lane) }

      known.add(sent.entry())
    })
  }

  // The faults are only known for the window, so a record from outside it can't be trusted.
  known.by_id.filter_map((_, entry) => if window.has(entry.time) { entry.record() } else { none })
}

// The entries that have come so far.
type Known { by_id: Map<Int, Entry> = Map() }
  claim every id, entry in @by_id { entry.id == id }

// What's sent for a truck may come again, but may not change.
fn Known.add(edit self, take entry: Entry) {
  id = entry.id
  if @by_id.put(id, entry) is some(earlier) and earlier != @by_id[id] {
    fail error.other("it has two different records of truck {id}")
  }
}

// All that's read of a record. Two records with one id are different just if their entries are.
data Entry {
  id: Int,
  time: Moment,
  speed_kmh: Reading<F64>,
  weight_kg: Reading<F64>,
  lane: Reading<LaneNumber>,
}

// Junk keeps its spelling, since `"ERR"` differs from null. It's boxed so that the millions of
// entries that have none stay small.
type Reading<T> = number(T) | junk(Box<Text>)

fn Sent.entry(self) -> Entry {
  (speed_kmh, weight_kg) = (read_float(@speed_kmh), read_float(@weight_kg))
  Entry { id: @id, time: @time, speed_kmh, weight_kg, lane: :number(only_lane) }
}

fn SentWithLane.entry(self) -> Entry {
  (speed_kmh, weight_kg) = (read_float(@speed_kmh), read_float(@weight_kg))
  Entry { id: @id, time: @time, speed_kmh, weight_kg, lane: read_lane(@lane) }
}

// Anything but a number that fits a float is junk.
fn read_float(value: json.RawJson?) -> Reading<F64> {
  :number(value?.text().to_float() else return :junk(Box.of(spelling_of(value))))
}

// Anything but exactly a whole number from 0 to 99 is junk.
fn read_lane(value: json.RawJson?) -> Reading<LaneNumber> {
  spelling = spelling_of(value)
  if spelling.to_int() is some(whole) and LaneNumber.of(whole) is some(lane) {
    return :number(lane)
  }

  :junk(Box.of(spelling))
}

// Equal values get one spelling, so 2.0 is 2. A missing value is the same as null.
fn spelling_of(value: json.RawJson?) -> Text {
  json.normalize(value?.text() else "null") catch _ { panic("a RawJson is valid JSON") }
}

fn Entry.record(self) -> Record {
  Record {
    id: @id,
    time: @time,
    speed_kmh: @speed_kmh.value(),
    weight_kg: @weight_kg.value(),
    lane: @lane.value(),
  }
}

fn Reading.value<T: Copy>(self) -> T? {
  if self is :number(value) { value } else { none }
}

// `spacing_m` is from the axle in front.
data ReportedAxle { spacing_m: F64, weight_kg: F64 }
data AxleReply is Json { axles: List<ReportedAxle> }

// Returns the axles of each truck, front first.
pub fn axles(api: web.Client, group: [Truck]) -> List<List<Axle>> {
  claim if succeeds { web.Client.get_json never failed }

  tasks.map(group, max_tasks: calls_at_once, truck => {
    reply = api.get_json<AxleReply>("/trucks/{truck.id}/axles") catch e {
      fail error.other("truck {truck.id}: {e}")
    }

    lay_out(reply.axles)
      else fail error.other("truck {truck.id} has an impossible axle spacing or weight")
  })
}

fn lay_out(reported: [ReportedAxle]) -> List<Axle>? {
  // Each axle has its own weight, and is its own spacing behind the one in front.
  claim if result is some(found) {
    found.size == reported.size and every i, axle in found {
      ahead = if i == 0 { 0 } else { found[i - 1].offset }
      units.weight_of(reported[i].weight_kg) == axle.weight
        and units.scaled(reported[i].spacing_m, 1e3) == axle.offset - ahead
    }
  }

  var laid_out = List<Axle>(), offset: Length = 0
  for at, axle in reported {
    invariant laid_out.size == at and offset == if at == 0 { 0 } else { laid_out[at - 1].offset }

    spacing = try Length.of(try units.scaled(axle.spacing_m, 1e3))

    // If the front axle had a spacing, the station would mean the gap behind each axle.
    if laid_out.is_empty() and spacing != 0 { return none }
    offset = try Length.of(offset + spacing)
    laid_out.push(Axle { offset, weight: try units.weight_of(axle.weight_kg) })
  }

  laid_out
}
