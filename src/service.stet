// What the two servers have in common: how they're called, and how they send a list in pages.
import error
import json { Json }
import web
import ./periods { Period }

// Every call only reads, so one that fails can be made again.
pub fn client(url: Url) -> web.Client {
  retry = web.Retry { max_attempts: 4, statuses: [429, 500, 502, 503, 504], first_delay: 500ms }
  web.Client { site: web.site(url), timeout: 30s, retry }
}

// RFC 3339 only has the years 0 to 9999, and the extra hours around the dates can go beyond them.
const earliest = Moment.from_seconds(-62_167_219_200)
const latest = Moment.from_seconds(253_402_300_800) - 1us

expect "{earliest} {latest}" == "0000-01-01T00:00:00.000Z 9999-12-31T23:59:59.999999Z"

data Page<T> { items: List<T>, next: Text? }
Page<T: Json> is Json

// Calls `visit` with each item that the server lists for the window. Only a missing cursor ends the
// list, since a page in the middle may be empty.
pub fn each_item<T: Json + Owned, E>(
  api: web.Client,
  list: Str,
  window: Period,
  visit: fn(T) fails E,
) {
  claim if succeeds { web.Client.get_json never failed }
  claim if succeeds {
    any web.Client.get_json<Page<T>> returned final { (final.next else "").is_empty() }
  }

  (from, to) = (max(window.first, earliest), min(window.last + 1us, latest))
  var page = api.get_json<Page<T>>("/{list}?from={from}&to={to}"), cursors = Set<Text>()
  loop {
    for item in page.items { visit(item) }

    cursor = copy (page.next else "")
    if cursor.is_empty() { return }
    if cursors.has(cursor) { fail error.other("its pages go around in a circle") }
    cursors.add(cursor)
    page = api.get_json<Page<T>>("/{list}?from={from}&to={to}&cursor={cursor}")
  }
}
