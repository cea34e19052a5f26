import tasks
import server/scenarios { move_clock, power_loss, start, wait }
import ../scenes {
  client, declare, gb, is_doubted, latest, nights_only, order, report, restart, send_confirm,
  send_usage, set_terms, with_server, with_terms,
}

with scenarios

test "a stop of 71 hours needs no confirming" {
  with_terms(nights_only, () => {
    backup = declare(order(18 * gb, "02T06:00"))
    restart(moving_clock: 71h)
    expect latest(backup).text_at("status") == "done"
  })
}

test "after a stop of 73 hours, the service waits for the owner to confirm the clock" {
  with_terms(nights_only, () => {
    backup = declare(order(18 * gb, "02T06:00"))
    backlog = [report("02T08:00", "02T09:00", gb), report("04T09:00", "04T10:00", gb)]
    restart(moving_clock: 73h)
    expect send_confirm("script").status() == 403 and send_confirm("router").status() == 403
    expect is_doubted(latest(backup)) and is_doubted(send_usage(backlog))

    confirmed = send_confirm()
    expect confirmed.status() == 200 and confirmed.body.trim() == `{"now":"2027-03-04T10:00:00Z"}`
    power_loss()
    start([])
    expect latest(backup).text_at("status") == "done"
    expect send_usage(backlog).int_at("stored") == 2
  })
}

test "a clock that isn't in doubt can be confirmed, which never takes planning time back" {
  (moved, now) = each((-24h, "2027-03-01T09:00:00Z"), (5m, "2027-03-01T09:05:00Z"))
  with_terms(nights_only, () => {
    move_clock(moved)
    confirmed = send_confirm()
    expect confirmed.status() == 200 and confirmed.text_at("now") == now
  })
}

test "confirming brings the plan up to date, and vouches for no later leap" {
  with_terms(nights_only, () => {
    // March and April have 60 nights left, and from 1 July there are 61.
    archive = declare(order(61 * 54 * gb, "12-31T00:00"))
    expect archive.text_at("status") == "waiting"
    restart(moving_clock: 24h * 122)
    expect send_confirm().status() == 200
    expect latest(archive).text_at("slots.0.from") == "2027-07-02T00:00:00Z"
    move_clock(73h)
    expect is_doubted(latest(archive))
  })
}

test "the job carries on once the clock is confirmed" {
  with_terms(nights_only, () => {
    restart(moving_clock: 73h)
    wait(1h, jumps: 10)
    expect send_confirm().status() == 200
    wait(24h * 5)
    expect client("owner").get("/plan").status() == 200
  })
}

test "until the connection is set, the clock is neither doubted nor confirmed" {
  with_server(() => {
    expect send_usage([report("01T08:00", "01T09:00", gb)]).status() == 200
    restart(moving_clock: 24h * 10)
    refused = send_confirm()
    expect refused.status() == 409 and refused.text_at("error") == "no_connection"
    expect send_usage([report("11T08:00", "11T09:00", gb)]).int_at("stored") == 1
    move_clock(24h * 10)
    set_terms(nights_only)
  })
}
