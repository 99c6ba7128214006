const day = Period { first: Moment.epoch(), last: Moment.epoch() + 24h - 1us }

fn api() -> web.Client { service.client("https://station.example") }

// Returns the record as the station sends it, with no lane.
fn json_of(record: Record) -> Text {
  json.object()
    .put("id", record.id)
    .put("time", record.time)
    .raw("speed_kmh", json.encode(record.speed_kmh))
    .raw("weight_kg", json.encode(record.weight_kg))
    .finish()
}

// Takes pages of (id, hour) pairs, and returns the ids that are read.
fn ids_from(pages: [List<(Int, Int)>]) -> List<Int> {
  var http = web.FakeHttp { replies: [] }
  for index, page in pages {
    items = page.map(((id, hour)) => Record {
      id,
      time: day.first + 1h * hour,
      speed_kmh: 80.0,
      weight_kg: none,
      lane: none,
    })

    next = if index + 1 < pages.size { "\"{index}\"" } else { "null" }
    http.replies.push(
      web.reply(200, "\{\"items\": [{items.map(json_of).join(",")}], \"next\": {next}\}")
    )
  }

  with Http = edit http {
    records(api(), day, with_lanes: false).map(record => record.id)
  }
}

test "a record that's on two pages is read once" {
  expect ids_from([[(1, 1), (2, 2)], [(2, 2), (3, 3)]]) == [1, 2, 3]
  expect ids_from([[(1, 1), (2, 2)], [(2, 3)]]) fails error.Error { .. }
}

test "two records of one truck are refused if they differ in speed or weight" {
  one = Record { id: 1, time: day.first, speed_kmh: 80.0, weight_kg: 9_000.0, lane: none }
  other = each(
    Record { ..one, speed_kmh: 80.1 },
    Record { ..one, weight_kg: 9_001.0 },
    Record { ..one, weight_kg: none },
  )
  var http = web.FakeHttp {
    replies: [web.reply(200, "\{\"items\": [{json_of(one)}, {json_of(other)}]\}")],
  }

  with Http = edit http {
    expect records(api(), day, with_lanes: false) fails error.Error { .. }
  }
}

// Sends truck 1 once for each of these lanes, where "" leaves the field out, and returns its lane.
fn lane_from(sent: [Str], with_lanes: Bool = true) -> LaneNumber? {
  items = sent.map(lane => {
    field = if lane.is_empty() { "" } else { "\"lane\": {lane}, " }
    "\{{field}\"id\": 1, \"time\": \"{day.first}\", \"speed_kmh\": 80, \"other\": []\}"
  })

  var http = web.FakeHttp {
    replies: [web.reply(200, json.object().raw_list("items", items).finish())],
  }

  [record] = (with Http = edit http { records(api(), day, with_lanes) }) else panic("one")
  expect record
    == Record { id: 1, time: day.first, speed_kmh: 80.0, weight_kg: none, lane: record.lane }
  record.lane
}

fn odd_lanes() -> List<Text> {
  deep = "[".repeat(500) + "]".repeat(500)
  [
    "",
    "-1",
    "100",
    "2.5",
    "2.000000000000000000001",
    "1e-400",
    "1e999",
    `"2"`,
    `"\ud800"`,
    "true",
    "[2]",
    `{"a": 1, "a": 2}`,
    deep,
  ]
}

test "a lane is read if it's exactly a whole number from 0 to 99, and may be anything else" {
  expect lane_from(["2", "2.0", "20e-1"]) == 2 and lane_from(["0"]) == 0 and lane_from(["99"]) == 99
  expect lane_from(["", "null"]) is none
  for lane in odd_lanes() { expect lane_from([lane, lane]) is none }
}

test "two records of one truck are refused if their lanes differ, usable or not" {
  choices = odd_lanes() + ["1", "2"]
  (one, other) = (each(0..15), each(0..15))
  if one != other {
    expect lane_from([choices[one], choices[other]]) fails error.Error { .. }
  }
}

test "without --lanes, a record is in the only lane, whatever its own holds" {
  choices = odd_lanes() + ["1", `1, "lane": 2`]
  expect lane_from(choices.map(lane => lane[..]), with_lanes: false) == only_lane
}

// Sends truck 1 once for each of these values of `field`, where "" leaves the field out.
fn record_from(field: Str, sent: [Str], with_lanes: Bool) -> Record {
  items = sent.map(value => {
    member = if value.is_empty() { "" } else { "\"{field}\": {value}, " }
    "\{{member}\"id\": 1, \"time\": \"{day.first}\", \"lane\": 2\}"
  })

  var http = web.FakeHttp {
    replies: [web.reply(200, json.object().raw_list("items", items).finish())],
  }

  [record] = (with Http = edit http { records(api(), day, with_lanes) }) else panic("one")
  record
}

// Each list has ways to write one value.
fn readings() -> List<List<Text>> {
  [
    ["72", "\n 72\t ", "72.0", "7.2e1", "72.000000000000000000001"],
    ["0", "-0", "1e-999"],
    ["-1"],
    ["", "null"],
    ["1e999", "10E+998"],
    ["-1e999"],
    ["1e99999999999999999999999"],
    [`"72"`],
    [`"ERR"`, `"\u0045RR"`],
    [`"NaN"`],
    [`"Infinity"`],
    [`"\ud800"`],
    ["true"],
    [`{"a": 1, "b": 2}`, `{"b":2,"a":1}`],
    [`{"a": 1, "a": 2}`],
    ["[".repeat(5_000) + "]".repeat(5_000)],
  ]
}

test "a speed or weight is read if it's a number that fits a float, and may be anything else" {
  (field, with_lanes) = (each("speed_kmh", "weight_kg"), each(true, false))
  for at, spellings in readings() {
    record = record_from(field, spellings.map(one => one[..]), with_lanes)
    found = if field == "speed_kmh" { record.speed_kmh } else { record.weight_kg }
    expect found == [72.0, 0.0, -1.0].get(at)
  }
}

test "two records of one truck are refused if their speeds or weights differ, usable or not" {
  (field, with_lanes) = (each("speed_kmh", "weight_kg"), each(true, false))
  values = readings().map(spellings => spellings[0])
  for at, one in values {
    for other in values[..at] {
      expect record_from(field, [one, other], with_lanes) fails error.Error { .. }
    }
  }
}

test "two records of one truck are refused if the same junk is in different fields" {
  items = [`"speed_kmh": "ERR"`, `"weight_kg": "ERR"`].map(
    member => "\{{member}, \"id\": 1, \"time\": \"{day.first}\"\}"
  )
  var http = web.FakeHttp {
    replies: [web.reply(200, json.object().raw_list("items", items).finish())],
  }

  with Http = edit http {
    expect records(api(), day, each(true, false)) fails error.Error { .. }
  }
}

test "records from outside the window are left out" {
  expect ids_from([[(1, -1), (2, 0), (3, 23), (4, 24)]]) == [2, 3]
}

type Id = Int where 0 <= it <= 7

// Ids 0 and 7 are outside the window, and 2 and 3 have the same time.
const hours = [-1, 0, 5, 5, 9, 2, 23, 24]

test "each record in the window is read once, however the pages repeat, skip or shuffle" (
  first: List<Id>,
  rest: List<List<Id>>,
) {
  pages = [first] + rest
  found = ids_from(pages.map(page => page.map(id => (Int(id), hours[id]))))
  for id in 0..=7 {
    is_wanted = 1 <= id <= 6 and pages.any(page => page.has(id))
    expect found.count(other => other == id) == if is_wanted { 1 } else { 0 }
  }
}

test "a thousand pages are all read" {
  expect ids_from(List.filled_by(1_000, id => [(id, 1)])) == List.filled_by(1_000, id => id)
}

test "spacings add up to each axle's offset" {
  body = `{"axles": [{"spacing_m": 0, "weight_kg": 6000}, {"spacing_m": 3.6, "weight_kg": 9000}, {"spacing_m": 1.31, "weight_kg": 8000}]}`
  var http = web.FakeHttp { replies: [web.reply(200, body)] }
  truck = Truck {
    id: 7,
    time: day.first,
    arrival: day.first,
    speed: 80_000,
    weight: 23_000,
    lane: 1,
  }

  found = with Http = edit http { axles(api(), [truck]) }
  expect found[0].map(axle => (Int(axle.offset), Int(axle.weight)))
    == [(0, 6_000), (3_600, 9_000), (4_910, 8_000)]
}

test "every axle of a very long truck is read" {
  reported = List.filled_by(40, i => ReportedAxle {
    spacing_m: if i == 0 { 0.0 } else { 1.2 },
    weight_kg: F64(9_000 + i),
  })

  var http = web.FakeHttp { replies: [web.reply(200, json.encode(AxleReply { axles: reported }))] }
  truck = Truck {
    id: 7,
    time: day.first,
    arrival: day.first,
    speed: 10_000,
    weight: 360_780,
    lane: 1,
  }

  found = with Http = edit http { axles(api(), [truck]) }
  expect found == [List.filled_by(40, i => Axle { offset: i * 1_200, weight: 9_000 + i })]
}

test "impossible axles are refused" {
  front = ReportedAxle { spacing_m: 0.0, weight_kg: 6_000.0 }
  expect lay_out([ReportedAxle { ..front, spacing_m: 3.6 }]) is none
  expect lay_out([front, ReportedAxle { ..front, spacing_m: each(-1.0, 1e9) }]) is none
  expect lay_out([front, ReportedAxle { ..front, weight_kg: each(0.0, -5.0, 0.5, 1e30) }]) is none
}
