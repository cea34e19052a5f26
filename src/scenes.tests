// Helpers for the tests that run the real server on a simulated network, disk and clock. Each scene
// begins on Monday 2027-03-01, just after 09:00 UTC.
import json { Json }
import time
import server/scenarios { Reply, TestClient, as_user, kill, move_clock, start, wait }
import ./main
import ./samples { march }
import ./units { timestamp }

pub fn token_of(name: Str) -> Text { "a-long-token-for-the-{name}" }

pub fn with_server(scene: fn(), autostart: Bool = true) {
  tokens = ["owner", "router", "script"].map(name => "{name.upper_ascii()}_TOKEN={token_of(name)}")
  scenarios.run(main.main, autostart, settings: tokens, scene)
}

pub fn client(name: Str) -> TestClient {
  as_user(name).with_header("authorization", "Bearer {token_of(name)}")
}

// Lets days pass one at a time, so that the server doesn't doubt its clock.
pub fn skip_days(days: Int) {
  for _ in 0..days {
    move_clock(24h)
    wait(2s)
  }
}

// Moves the clock to a time in March 2027.
pub fn move_to(date: Int, hours: Int, minutes: Int = 0) {
  move_clock(Duration.from_seconds(march(date, hours) + 60 * minutes - Clock.now().seconds()))
}

// Kills the server and starts it again. The clock may move either way while it's down.
pub fn restart(moving_clock: Duration = 0s) {
  kill()
  move_clock(moving_clock)
  start([])
}

// Sets the clock 400 days ahead for five seconds and then `meanwhile`, and puts it right.
pub fn during_a_leap(restarts: Bool, meanwhile: fn()) {
  move_clock(24h * 400)
  if restarts { restart() }

  wait(5s)
  meanwhile()
  move_clock(-24h * 400)
}

// Returns a time in full. It's written as in "01T08:00" for March 2027, "05-01T08:00" for another
// month, or "1970-01-01T08:00" for another year.
fn in_full(short: Str) -> Text {
  left_out = "2027-03-01T08:00"[..16 - short.size]
  "{left_out}{short}:00Z"
}

// Returns a report as JSON, with times as `in_full` takes them. None leaves out `server_bytes`.
pub fn report(from: Str, to: Str, bytes: Int, server_bytes: Int? = 0) -> Text {
  fields = json.object().put("from", in_full(from)).put("to", in_full(to)).put("bytes", bytes)
  fields.put("server_bytes", server_bytes else return fields.finish()).finish()
}

// Returns the report for one hour, which is counted from the start of March.
pub fn hour_report(hour: Int, bytes: Int, server_bytes: Int? = 0) -> Text {
  (from, to) = ("{timestamp(march(1, hour))}", "{timestamp(march(1, hour + 1))}")
  report(from[..16], to[..16], bytes, server_bytes)
}

pub fn send_usage(reports: [Text]) -> Reply {
  client("router").post("/usage", "\{\"reports\":[{reports.join(",")}]}")
}

pub const gb = 1_000_000_000

pub data SentHours { from: Text, to: Text }

// The body of PUT /connection, which leaves out a field that's none. It isn't a `Connection`, so
// that scenes also check that type's names and defaults, and can send what it refuses.
pub data SentTerms is Json {
  cap_bytes: Int,
  line_bytes_per_second: Int,
  time_zone: Text,
  reset_day: Int? = none,
  free_hours: SentHours? = none,
  household_daily_bytes: Int,
  household_bytes_per_second: Int? = none,
  margin_bytes: Int? = none,
}

// The line carries 9 GB an hour, and there are no daytime bytes.
pub const nights_only = SentTerms {
  cap_bytes: 0,
  line_bytes_per_second: 2_500_000,
  time_zone: "UTC",
  free_hours: SentHours { from: "00:00", to: "06:00" },
  household_daily_bytes: 0,
}

// Returns the same line and nights, with a cap and a guess of the household's daily bytes.
pub fn capped(cap_bytes: Int, guess: Int = 0) -> SentTerms {
  SentTerms { ..nights_only, cap_bytes, household_daily_bytes: guess }
}

pub fn days_only(cap_bytes: Int) -> SentTerms {
  SentTerms { ..capped(cap_bytes), free_hours: none }
}

// A night carries 21.6 MB, and the household is expected to use 93 MB of the cap in March.
pub const usual_terms = SentTerms {
  ..capped(100_000_000, guess: 3_000_000),
  line_bytes_per_second: 1000,
}

pub fn send_terms(terms: SentTerms) -> Reply {
  client("owner").put("/connection", json.encode(terms))
}

pub fn set_terms(terms: SentTerms) { expect send_terms(terms).status() == 200 }

pub fn with_terms(terms: SentTerms, scene: fn()) {
  with_server(() => {
    set_terms(terms)
    scene()
  })
}

pub fn budget_at(path: Str) -> Int { client("owner").get("/budget").int_at(path) }

// Returns a transfer as JSON. Its deadline is written like a report's times.
pub fn order(bytes: Int, deadline: Str, priority: Int = 5, can_pause: Bool = true) -> Text {
  json.object()
    .put("name", "backup")
    .put("bytes", bytes)
    .put("deadline", in_full(deadline))
    .put("priority", priority)
    .put("can_pause", can_pause)
    .finish()
}

pub fn declare(body: Str, key: Str? = none, name: Str = "script") -> Reply {
  var caller = client(name)
  if key is some(sent) { caller = caller.with_header("idempotency-key", sent) }
  caller.post("/transfers", body)
}

pub fn tracked(body: Str) -> Text { body.replace(`"name"`, `"reports_progress":true,"name"`) }

// The usual speed is 1.8 GB an hour.
pub fn paced(body: Str, speed: Str = "500000") -> Text {
  body.replace(`"name"`, `"bytes_per_second":` + speed + `,"name"`)
}

// Returns the transfer that `declared` created, as it is now.
pub fn latest(declared: Reply) -> Reply {
  client("script").get("/transfers/{declared.text_at("id")}")
}

pub fn call_off(declared: Reply) -> Reply {
  client("script").post("/transfers/{declared.text_at("id")}/cancel", "")
}

pub fn send_count(declared: Reply, sent_bytes: Int, name: Str = "script") -> Reply {
  body = json.object().put("sent_bytes", sent_bytes).finish()
  client(name).post("/transfers/{declared.text_at("id")}/progress", body)
}

pub fn send_confirm(name: Str = "owner") -> Reply { client(name).post("/clock/confirm", "") }

pub fn is_doubted(reply: Reply) -> Bool {
  reply.status() == 409 and reply.text_at("error") == "clock_jumped"
}

pub fn of_slots(transfer: Reply, field: Str) -> List<Int> {
  List.filled_by(transfer.int_at("slots.size"), index => transfer.int_at("slots.{index}.{field}"))
}

pub fn second_at(reply: Reply, path: Str) -> Int {
  (time.parse(reply.text_at(path)) else panic("replies show times in RFC 3339")).seconds()
}

// Returns each slot's date and times, as in "02T00:00-01:00".
pub fn times(transfer: Reply) -> List<Text> {
  List.filled_by(transfer.int_at("slots.size"), index => {
    from = transfer.text_at("slots.{index}.from")
    to = transfer.text_at("slots.{index}.to")
    "{from[8..16]}-{to[11..16]}"
  })
}

pub fn has_reason(transfer: Reply, status: Str, reason: Str) -> Bool {
  transfer.text_at("status") == status and transfer.text_at("reason") == reason
}

pub fn is_conflict(reply: Reply, code: Str) -> Bool {
  reply.status() == 409 and reply.text_at("error") == code
}
