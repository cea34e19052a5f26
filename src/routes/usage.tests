import server/scenarios { stored_rows }
import ../scenes {
  declare, latest, order, report, restart, send_usage, usual_terms, with_server, with_terms,
}

with scenarios

test "reports survive a crash, and one that's sent again replaces the first" {
  with_server(() => {
    reply = send_usage([report("01T07:00", "01T08:00", 5), report("01T08:00", "01T08:30", 6)])
    expect reply.int_at("stored") == 2
    restart()
    expect send_usage([report("01T08:00", "01T09:00", 7)]).status() == 200
    expect stored_rows("reports").size == 2
  })
}

test "a batch with an overlapping report is refused whole" {
  with_server(() => {
    _ = send_usage([report("01T07:00", "01T08:00", 5)])
    (from, to) = each(("01T06:30", "01T07:01"), ("01T07:10", "01T07:20"), ("01T07:59", "01T08:30"))
    reply = send_usage([report("01T01:00", "01T02:00", 1), report(from, to, 1)])
    expect reply.status() == 409 and reply.text_at("field") == "reports[1]"
    expect stored_rows("reports").size == 1
  })
}

test "an impossible report is refused" {
  with_server(() => {
    for impossible in [
      report("01T08:00", "01T08:00", 1),
      report("01T08:00", "01T08:01", 1).replace("08:01:00", "08:00:59"),
      report("01T08:00", "01T07:00", 1),
      report("01T07:00", "01T08:01", 1),
      report("01T09:00", "01T09:02", 1),
      report("01T07:00", "01T08:00", -1),
      report("01T07:00", "01T08:00", 1, server_bytes: 2),
      report("01T07:00", "01T08:00", 1_000_000_000_000_000),
    ] {
      expect send_usage([impossible]).status() == 400
    }
  })
}

test "a heavy report takes back daytime bytes, and its correction restores them" {
  with_terms(usual_terms, () => {
    daytime = declare(order(7_000_000, "01T20:00"))
    night = declare(order(7_000_000, "02T20:00"))
    _ = send_usage([report("01T08:00", "01T09:00", 200_000_000)])
    expect latest(daytime).text_at("status") == "waiting" and latest(night).body == night.body
    _ = send_usage([report("01T08:00", "01T09:00", 2000)])
    expect latest(daytime).text_at("status") == "accepted"
  })
}

test "the router's clock may be a minute ahead, which is too little to reach a new slot" {
  with_server(() => {
    ahead = report("01T08:30", "01T09:01", 1)
    expect send_usage([ahead.replace("09:01:00", "09:01:30")]).status() == 400
    expect send_usage([ahead]).status() == 200
  })
}

test "a backlog's reports are stored only if they're recent enough to keep" {
  with_terms(usual_terms, () => {
    dates = ["1970-01-01", "2027-01-25", "2027-01-26", "2027-03-01"]
    reply = send_usage(dates.map(date => report("{date}T07:00", "{date}T08:00", 5)))
    expect stored_rows("reports").size == 2 and reply.int_at("stored") == 2
  })
}
