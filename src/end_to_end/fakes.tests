// Fakes of the two servers, and ways to run the real main against them. A file of tests that use
// them says `with scenarios` and `with Peers = Servers {}`.
import json
import time
import server/scenarios {
  CommandResult, FakeResponse, PeerRequest, Peers, peer_address, run_command,
}
import ../main as command

// The start of 2026-05-04, in UTC.
pub const day = Moment.from_seconds(1_777_852_800)

pub const the_4th = "--from 2026-05-04 --before 2026-05-05"
pub const with_lanes = "{the_4th} --lanes 1:up,2:down,3:off"

// A span of 30 m, with columns for runs with --lanes and without.
pub const usual_line = "position_m,knm_per_kn,lane_1,lane_2\n0,0,0,0\n10,6,6,3\n30,0,0,0\n"

// A truck as the station has it. Its speed and weight are JSON, so that a test can send anything.
pub data Pass {
  id: Int,
  time: Moment,
  lane: Int? = 1,  // none leaves the field out
  speed: Text = "72",
  weight: Text? = none,                                  // none sends the total of its axles
  axles: List<(Int, Int)> = [(0, 10_000), (4, 30_000)],  // (meters behind the one in front, kg)
}

// It has two axles 4 m apart, with a quarter of its weight on the front one. `after` is from `day`.
pub fn truck(id: Int, tonnes: Int, lane: Int?, after: Duration) -> Pass {
  Pass { id, time: day + after, lane, axles: [(0, 250 * tonnes), (4, 750 * tonnes)] }
}

pub fn Pass.kmh(self) -> Int { @speed.to_int() else panic("{@speed} is no whole speed") }

fn Pass.encoded(self) -> Text {
  var object = json.object()
    .put("id", @id)
    .put("time", @time)
    .raw("speed_kmh", @speed)
    .raw("weight_kg", @weight else "{@axles.sum(axle => axle.1)}")
  if @lane is some(number) { object = object.put("lane", number) }
  object.finish()
}

// One that's still going on has a `to` of none, which is sent as null.
pub data Fault { from: Moment, to: Moment? }

pub fn Fault.has(self, moment: Moment) -> Bool { @from <= moment <= (@to else moment) }

fn Fault.encoded(self) -> Text {
  json.object().put("from", @from).raw("to", json.encode(@to)).finish()
}

// The servers only send what's in the times that they're asked for. They fail the test if those
// aren't RFC 3339 times, if a cursor comes back changed, or if a faulty record's axles are fetched.
pub shared type Servers {
  pub passes: List<Pass> = [],
  pub faults: List<Fault> = [],
  pub page_size: Int = 1,
  pub window: (Text, Text)? = none,  // the only `from` and `to` that may be asked for

  // Ways to misbehave.
  pub failures_left: Int = 0,
  pub is_fault_logged_late: Bool = false,  // not until the last page of trucks has been sent
  pub axle_delays_ms: List<Int> = [],      // by id, for each truck that has one
  pub renamed: Text? = none,               // a field that's sent under another name

  // What has happened so far.
  pub fetched: List<Int> = [],
  pub fetch_times: List<Moment> = [],
  pub is_last_page_sent: Bool = false,
}

pub Servers is Peers {
  fn respond(edit self, request: PeerRequest) -> FakeResponse {
    if @failures_left > 0 {
      @failures_left -= 1
      return FakeResponse { status: 500 }
    }

    var response = match (request.peer, request.route) {
      ("station", ["GET", "trucks"]) => @truck_page(request)
      ("station", ["GET", "trucks", id, "axles"]) => @axles(id)
      ("faults", ["GET", "faults"]) => @fault_page(request)
      else => FakeResponse { status: 404 }
    }

    if @renamed is some(field) {
      response.body = response.body.replace("\"{field}\"", `"other"`)
    }

    response
  }
}

// The station's last page has an empty `next`.
fn Servers.truck_page(edit self, request: PeerRequest) -> FakeResponse {
  (from, to) = @times_asked(request)
  sent = @passes.filter(pass => from <= pass.time < to).map(pass => pass.encoded())
  (items, next) = @page_of(sent, request)
  @is_last_page_sent = next is none
  FakeResponse { body: json.object().raw_list("items", items).put("next", next else "").finish() }
}

// The fault log's has none at all.
fn Servers.fault_page(self, request: PeerRequest) -> FakeResponse {
  (from, to) = @times_asked(request)
  is_logged = @is_last_page_sent or not @is_fault_logged_late
  sent = @faults.filter(fault => is_logged and fault.from < to and from <= (fault.to else to))
  (items, next) = @page_of(sent.map(fault => fault.encoded()), request)

  var page = json.object().raw_list("items", items)
  if next is some(cursor) { page = page.put("next", cursor) }
  FakeResponse { body: page.finish() }
}

fn Servers.axles(edit self, id: Str) -> FakeResponse {
  pass = @passes.first_where(one => one.id == id.to_int()) else panic("there's no truck {id}")
  expect not @faults.any(fault => fault.has(pass.time))

  @fetched.push(pass.id)
  @fetch_times.push(Clock.now())
  axles = pass.axles.map(((meters, kg)) => "\{\"spacing_m\": {meters}, \"weight_kg\": {kg}\}")
  FakeResponse {
    body: json.object().raw_list("axles", axles).finish(),
    delay_ms: @axle_delays_ms.get(pass.id) else 0,
  }
}

fn Servers.times_asked(self, request: PeerRequest) -> (Moment, Moment) {
  (from, to) = (request.query.get("from") else "", request.query.get("to") else "")
  if @window is some(only) { expect from == only.0 and to == only.1 }

  (time.parse(from) else panic("{from} is no time"), time.parse(to) else panic("{to} is no time"))
}

// Each cursor has characters that a URL has to escape.
const cursor_prefix = "a+/&="

// Returns the page that's asked for, and the next one's cursor.
fn Servers.page_of(self, items: [Text], request: PeerRequest) -> (List<Text>, Text?) {
  start = match request.query.get("cursor") {
    some(cursor) =>
      cursor.strip_prefix(cursor_prefix)?.to_int() else panic("the cursor was changed")
    none => 0
  }

  end = min(start + @page_size, items.size)
  (copy items[start..end], if end < items.size { "{cursor_prefix}{end}" } else { none })
}

// ## Running main, with the line in line.csv

// For a test that has steps of its own around `run_command`.
pub fn with_servers(line: Str, scene: fn()) {
  urls: [Str] = ["STATION_URL={peer_address("station")}", "FAULTS_URL={peer_address("faults")}"]
  with_settings(urls, line, scene)
}

fn with_settings(variables: [Str], line: Str, scene: fn()) {
  files: [(Str, [u8])] = [("line.csv", line)]
  scenarios.run(command.main, autostart: false, settings: variables, files: files, scene)
}

pub fn run(options: Str, line: Str = usual_line) -> CommandResult {
  var result = CommandResult {}
  with_servers(line, () => { result = run_command("line.csv {options}") })
  result
}

// The URLs are checked last, so a message about STATION_URL shows that all the rest was accepted.
pub fn run_without_urls(options: Str, line: Str = usual_line) -> CommandResult {
  var result = CommandResult {}
  with_settings([], line, () => { result = run_command("line.csv {options}") })
  result
}

// For a run that has to work.
pub fn report_for(options: Str, line: Str = usual_line) -> Text {
  result = run(options, line)
  expect result.exit_code == 0 and result.stderr == ""
  result.stdout
}

pub fn expect_failure(result: CommandResult, exit_code: Int, message: Str) {
  expect result.exit_code == exit_code and result.stdout == "" and result.stderr.contains(message)
}
