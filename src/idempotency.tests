// What an `idempotency-key` does for POST /transfers, whatever fails and whatever the clock does.
import tasks
import server/scenarios { kill, move_clock, start, stored_rows, wait }
import ./scenes {
  budget_at, capped, client, declare, during_a_leap, gb, is_conflict, is_doubted, move_to,
  nights_only, order, paced, restart, send_confirm, token_of, usual_terms, with_terms,
}

with scenarios

test "whatever fails, a repeat doesn't declare the transfer twice" {
  with_terms(usual_terms, () => {
    _ = simulate(() => declare(order(3_000_000, "01T20:00"), key: "nightly"))
    expect declare(order(3_000_000, "01T20:00"), key: "nightly").status() == 201
    expect budget_at("this_month.planned_bytes") == 3_000_000
  })
}

test "a request with two idempotency keys is refused" {
  with_terms(usual_terms, () => {
    // A test client sends each header only once.
    body = order(1, "03T00:00")
    head = [
      "POST /transfers HTTP/1.1",
      "host: 127.0.0.1",
      "authorization: Bearer {token_of("script")}",
      "content-type: application/json",
      "content-length: {body.size}",
      "idempotency-key: a",
      "idempotency-key: b",
    ].join("\r\n")
    reply = scenarios.write_bytes("script", "{head}\r\n\r\n{body}", 1s)
    expect reply.bytes().contains(`"error":"odd_key"`) and stored_rows("transfers").is_empty()
  })
}

test "the speed is part of what an idempotency key stands for" {
  with_terms(nights_only, () => {
    body = order(9 * gb, "02T06:00")
    first = declare(paced(body), key: "nightly")
    expect declare(paced(body), key: "nightly").body == first.body
    expect is_conflict(declare(paced(body, "400000"), key: "nightly"), "key_reused")
    expect is_conflict(declare(body, key: "nightly"), "key_reused")
    expect stored_rows("transfers").size == 1
  })
}

// Makes the library drop its keys, so that the route has to answer a repeat itself.
fn lose_stored_replies() { during_a_leap(restarts: false, () => wait(3m)) }

test "a repeat is answered though its deadline has passed" {
  leaps = each(false, true)
  with_terms(capped(10 * gb), () => {
    body = order(gb, "01T09:30")
    first = declare(body, key: "nightly")
    move_to(1, 10)
    if leaps { lose_stored_replies() }
    repeated = declare(body, key: "nightly")
    expect repeated.status() == 201 and repeated.text_at("id") == first.text_at("id")
    refused = declare(body)
    expect refused.status() == 400 and refused.text_at("field") == "deadline"
  })
}

test "a repeat is answered though 200 transfers are open" {
  set_time_limit(120s)
  leaps = each(false, true)
  with_terms(nights_only, () => {
    body = order(gb, "05T06:00")
    first = declare(body, key: "nightly")
    for _ in 0..199 { expect declare(body).status() == 201 }
    if leaps { lose_stored_replies() }
    expect is_conflict(declare(body), "too_many_open")
    repeated = declare(body, key: "nightly")
    expect repeated.status() == 201 and repeated.text_at("id") == first.text_at("id")
  })
}

test "an idempotency key is forgotten after a day" {
  with_terms(usual_terms, () => {
    _ = declare(order(1, "09T00:00"), key: "k")
    wait(23h + 50m, jumps: 10)
    expect stored_rows("used_keys").size == 1
    wait(30m, jumps: 10)
    expect stored_rows("used_keys").is_empty()
  })
}

test "a repeat after three minutes of a wrong clock doesn't declare the transfer twice" {
  with_terms(nights_only, () => {
    first = declare(order(18 * gb, "02T06:00"), key: "nightly")
    during_a_leap(restarts: false, () => {
      wait(3m)
      expect is_doubted(declare(order(18 * gb, "02T06:00"), key: "nightly"))
    })

    expect declare(order(18 * gb, "02T06:00"), key: "nightly").body == first.body
  })
}

test "a key names one caller's one transfer for a day, whether or not the clock has leaped" {
  (leaps, restarts) = each((false, false), (true, false), (true, true))
  key = each("k", "k".repeat(9000))
  with_terms(nights_only, () => {
    backup = order(gb, "09T06:00")
    first = declare(backup, key)
    if leaps { during_a_leap(restarts, () => wait(1h, jumps: 10)) } else { move_clock(1h) }

    expect declare(order(2 * gb, "09T06:00"), key).text_at("error") == "key_reused"
    slower = backup.replace(`"name"`, `"bytes_per_second":400000,"name"`)
    expect declare(slower, key).text_at("error") == "key_reused"
    owners = declare(backup, key, "owner")
    expect owners.text_at("id") != first.text_at("id")

    wait(22h + 59m, jumps: 10)
    repeated = declare(backup, key)
    expect repeated.status() == 201 and repeated.text_at("id") == first.text_at("id")
    move_clock(2m)
    expect declare(backup, key).text_at("id") != first.text_at("id")
  })
}

test "a call that races with the owner's confirming is either done or can be sent again" {
  with_terms(nights_only, () => {
    backup = order(18 * gb, "05T06:00")
    move_clock(73h)
    replies = simulate(only: [], () => tasks.map_index(3, caller => {
      if caller == 0 { declare(backup, key: "nightly") } else { send_confirm() }
    }))

    expect is_doubted(replies[0]) or replies[0].status() == 201
    expect replies[1].status() == 200 and replies[2].status() == 200
    expect declare(backup, key: "nightly").text_at("slots.0.from") == "2027-03-05T00:00:00Z"
    expect client("script").get("/transfers").int_at("transfers.size") == 1
  })
}

// Returns the id that a request with the key "nightly" gets.
fn declare_nightly(deadline: Str = "05T06:00") -> Text {
  reply = declare(order(18 * gb, deadline), key: "nightly")
  expect reply.status() == 201
  reply.text_at("id")
}

test "a key lasts a day, though the clock was two days behind when it was first used" {
  with_terms(nights_only, () => {
    restart(moving_clock: -48h)
    first = declare_nightly()
    move_clock(48h)
    wait(5s)
    expect declare_nightly() == first
    wait(23h, jumps: 10)
    expect declare_nightly() == first
    expect client("script").get("/transfers").int_at("transfers.size") == 1
    wait(2h, jumps: 10)
    expect declare_nightly() != first
  })
}

// The clock is set this many hours from planning time, which is never enough to be doubted.
type Offset = Int where -100 <= it <= 30
data Setting { hours: Offset, restarts: Bool }

test "whatever the clock does, a key lasts a day of planning time" (settings: [Setting; 5]) {
  set_time_limit(120s)
  with_terms(nights_only, () => {
    var planning_hour = 9, expiry_hour = 0, id = ""
    for setting in settings {
      if setting.restarts { kill() }
      move_to(1, planning_hour + setting.hours)
      if setting.restarts { start([]) }
      wait(5s)  // for the job, which forgets keys
      planning_hour += max(setting.hours, 0)

      repeated = declare_nightly("31T06:00")
      expect (repeated == id) == (planning_hour < expiry_hour)
      if repeated != id { expiry_hour = planning_hour + 24 }
      id = repeated
    }
  })
}
