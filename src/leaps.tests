// What the server does when the machine's clock leaps ahead, or seems to after a long stop.
import server/scenarios { anonymous, move_clock, start, stored_rows, wait }
import ./scenes {
  SentHours, SentTerms, budget_at, call_off, client, declare, during_a_leap, gb, is_doubted, latest,
  nights_only, order, report, send_terms, send_usage, set_terms, with_server, with_terms,
}

with scenarios

test "all is as it was left after five seconds of a wrong clock, and the job carries on" {
  restarts = each(false, true)
  with_terms(nights_only, () => {
    _ = send_usage([report("01T08:00", "01T09:00", gb)])
    backup = declare(order(18 * gb, "02T06:00"))
    expect backup.text_at("slots.0.from") == "2027-03-02T00:00:00Z"
    expect backup.text_at("slots.1.to") == "2027-03-02T02:00:00Z"

    during_a_leap(restarts, () => {
      expect is_doubted(client("owner").get("/plan"))
      expect is_doubted(send_usage([report("01T07:00", "01T08:00", gb)]))
      expect is_doubted(declare(order(18 * gb, "03T06:00")))
      expect client("owner").get("/healthz").status() == 200
    })

    expect budget_at("this_month.used_bytes") == gb
    expect latest(backup).body == backup.body
    expect declare(order(18 * gb, "03T06:00")).text_at("status") == "accepted"

    wait(24h * 5)
    expect client("owner").get("/plan").status() == 200
  })
}

test "while the clock is in doubt, whatever needs the time is refused, and no row changes" {
  with_terms(nights_only, () => {
    _ = send_usage([report("01T08:00", "01T09:00", gb)])
    backup = declare(order(18 * gb, "02T06:00"))
    rows = stored_rows("reports") + stored_rows("transfers")
    connection = client("owner").get("/connection")
    move_clock(24h * 400)
    wait(1h, jumps: 10)

    for path in ["/budget", "/plan", "/transfers", "/transfers/{backup.text_at("id")}"] {
      expect is_doubted(client("owner").get(path))
    }

    expect is_doubted(call_off(backup))
    longer_nights = SentHours { from: "00:00", to: "07:00" }
    expect is_doubted(send_terms(SentTerms { ..nights_only, free_hours: longer_nights }))
    expect client("owner").get("/connection").body == connection.body
    expect anonymous().get("/plan").status() == 401
    expect client("script").get("/plan").status() == 403
    expect stored_rows("reports") + stored_rows("transfers") == rows

    message = latest(backup).text_at("message")
    expect message.contains("2027-03-01T09:00:00") and message.contains("2028-04-04T10:00:00")
    expect message.contains("POST /clock/confirm")
  })
}

test "the job keeps the plan up to date, even if the server first started with its clock ahead" {
  with_server(() => {
    move_clock(24h * 400)
    start([])
    wait(5s)
    move_clock(-24h * 400)
    set_terms(nights_only)
    wait(24h * 5)
    expect client("owner").get("/plan").text_at("month_ends") == "2027-04-01T00:00:00Z"
  }, autostart: false)
}
