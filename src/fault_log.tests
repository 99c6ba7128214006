const day = Period { first: Moment.epoch(), last: Moment.epoch() + 24h - 1us }

fn faults_from(pages: [Str]) -> List<Period> {
  var http = web.FakeHttp { replies: pages.map(page => web.reply(200, page)) }
  with Http = edit http { faults(service.client("https://faults.example"), day) }
}

fn refusal(pages: [Str]) -> Text {
  _ = faults_from(pages) catch e { return e.operator_message() }
  "accepted"
}

test "every page is read, and a fault with no end lasts to the end of the window" {
  found = faults_from([
    `{"items": [{"from": "1970-01-01T01:00:00Z", "to": "1970-01-01T03:00:00+01:00"}], "next": "a"}`,
    `{"items": [], "next": "b"}`,
    `{"items": [{"from": "1970-01-01T05:00:00Z", "to": null}], "next": null}`,
  ])
  expect found == [
    Period { first: day.first + 1h, last: day.first + 2h },
    Period { first: day.first + 5h, last: day.last },
  ]
}

test "a reply that can't be right isn't taken to mean that there were no faults" {
  expect refusal([each(`{}`, `{"items": null}`, `{"items": [{}]}`, `<html>`, `{"items": [`)])
    != "accepted"
  expect refusal([`{"items": [{"from": "1970-01-01T02:00:00Z", "to": "1970-01-01T01:00:00Z"}]}`])
    .contains("ends before it begins")
}

test "pages that never end are refused" {
  (a, b) = (`{"items": [], "next": "a"}`, `{"items": [], "next": "b"}`)
  expect refusal([a, b, a]).contains("circle")
}
