// What the tests that run the real main share: parts of fake servers, and ways to read a report.
import json
import time
import server/scenarios { FakeResponse, PeerRequest }

pub fn asked(request: PeerRequest, name: Str) -> Moment {
  time.parse(request.query.get(name) else "") else panic("{name} isn't an RFC 3339 time")
}

pub fn page_of(items: [Text], request: PeerRequest) -> FakeResponse {
  at = (request.query.get("cursor") else "0").to_int() else panic("the cursor was changed")
  next = if at + 1 < items.size { "{at + 1}" } else { "" }
  FakeResponse {
    body: json.object().raw_list("items", items[at..].first_items(1)).put("next", next).finish(),
  }
}

pub const faulty_warning =
  "   Warning: a truck from a faulty period may have been on the bridge too."

pub const outside_warning =
  "   Warning: a truck from outside these dates may have been on the bridge too."

pub const overlap_warning =
  "   Warning: two trucks overlap in one lane, so this may not have happened."

// Returns the lines after the heading, apart from the tables of axles.
pub fn headlines(report: Str) -> List<Text> {
  report.lines()
    .filter(line => ["in a crossing of", "Warning", "Note"].any(words => line.contains(words)))
    .map(line => copy line)
}

// Returns the number after `label`.
pub fn figure(text: Str, label: Str) -> F64 {
  rest = text.cut_text(label).1 else panic("there's no {label}")
  (rest.words().first() else "").replace(",", "").to_float() else panic("{label} has no number")
}
