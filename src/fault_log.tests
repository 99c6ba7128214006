const day = Period { first: Moment.epoch(), last: Moment.epoch() + 24h - 1us }

fn faults_from(pages: [Str]) -> List<Period> {
  var http = web.FakeHttp { replies: pages.map(page => web.reply(200, page)) }
  with Http = edit http { faults(service.client("https://faults.example"), day) }
}

fn refusal(pages: [Str]) -> Text {
  _ = faults_from(pages) catch e { return e.operator_message() }
  "accepted"
}

test "every page is read, and a fault with no end lasts to the end of the window" {
  found = faults_from([
    `{"items": [{"from": "1970-01-01T01:00:00Z", "to": "1970-01-01T03:00:00+01:00"}], "next": "a"}`,
    `{"items": [], "next": "b"}`,
    `{"items": [{"from": "1970-01-01T05:00:00Z", "to": null}], "next": null}`,
  ])
  expect found == [
    Period { first: day.first + 1h, last: day.first + 2h },
    Period { first: day.first + 5h, last: day.last },
  ]
}

test "a reply that can't be right isn't taken to mean that there were no faults" {
  expect refusal([each(`{}`, `{"items": null}`, `{"items": [{}]}`, `<html>`, `{"items": [`)])
    != "accepted"
  expect refusal([`{"items": [{"from": "1970-01-01T02:00:00Z", "to": "1970-01-01T01:00:00Z"}]}`])
    .contains("ends before it begins")
}

test "a fault whose end is under another name isn't taken to go on for good" {
  page = `{"items": [{"from": "1970-01-01T01:00:00Z", "until": "1970-01-01T02:00:00Z"}]}`
  expect refusal([page]).contains("has no `to`")
}

test "pages that never end are refused" {
  (a, b) = (`{"items": [], "next": "a"}`, `{"items": [], "next": "b"}`)
  expect refusal([a, b, a]).contains("circle")
}

test "a fault counts if it began before the window, ends after it or lasts an instant" {
  (first, last) = each((-48h, 1h), (23h, 72h), (-48h, 72h), (-1h, 0h), (5h, 5h))
  fault = Period { first: day.first + first, last: day.first + last }
  page = "\{\"items\": [\{\"from\": \"{fault.first}\", \"to\": \"{fault.last}\"\}]\}"
  expect faults_from([page]) == [fault]
}

test "a fault that began before the window and has no end covers all of it" {
  expect faults_from([`{"items": [{"from": "1969-12-01T00:00:00Z", "to": null}]}`])
    == [Period { first: day.first - 24h * 31, last: day.last }]
}

test "every fault on a long page is read" {
  logged = List.filled_by(3_000, i => Period {
    first: day.first + 20s * i,
    last: day.first + 20s * i + 5s,
  })

  items = logged.map(period => Fault { from: period.first, to: period.last })
  expect faults_from(["\{\"items\": {json.encode(items)}\}"]) == logged
}

test "a busy or failing server is tried four times, and no more" {
  failure = web.reply(each(429, 500, 502, 503, 504), "")
  failure_count = each(3, 4)
  var http = web.FakeHttp {
    replies: List.filled(failure_count, failure) + [web.reply(200, `{"items": []}`)],
  }

  is_read = with Http = edit http {
    faults(service.client("https://faults.example"), day) succeeds
  }

  expect is_read == (failure_count == 3) and http.sent.size == 4
}
