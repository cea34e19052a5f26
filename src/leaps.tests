// What the server does when the machine's clock leaps ahead, or seems to after a long stop.
import server/scenarios { Reply, kill, move_clock, start, wait }
import ./scenes { client, declare, gb, latest, order, report, send_usage, with_nights_only }

with scenarios

fn is_doubted(reply: Reply) -> Bool {
  reply.status() == 409 and reply.text_at("error") == "clock_jumped"
}

// Sets the clock 400 days ahead for five seconds and then `meanwhile`, and puts it right.
fn during_a_leap(restarts: Bool, meanwhile: fn()) {
  move_clock(24h * 400)
  if restarts {
    kill()
    start([])
  }

  wait(5s)
  meanwhile()
  move_clock(-24h * 400)
}

test "all is as it was left after five seconds of a wrong clock, and the job carries on" {
  restarts = each(false, true)
  with_nights_only(() => {
    _ = send_usage([report("01T08:00", "01T09:00", gb)])
    backup = declare(order(18 * gb, "02T06:00"))
    expect backup.text_at("slots.0.from") == "2027-03-02T00:00:00Z"
    expect backup.text_at("slots.1.to") == "2027-03-02T02:00:00Z"

    during_a_leap(restarts, () => {
      expect is_doubted(client("owner").get("/plan"))
      expect is_doubted(send_usage([report("01T07:00", "01T08:00", gb)]))
      expect is_doubted(declare(order(18 * gb, "03T06:00")))
      expect client("owner").get("/healthz").status() == 200
    })

    expect client("owner").get("/budget").int_at("this_month.used_bytes") == gb
    expect latest(backup).body == backup.body
    expect declare(order(18 * gb, "03T06:00")).text_at("status") == "accepted"

    wait(24h * 5)
    expect client("owner").get("/plan").status() == 200
  })
}
