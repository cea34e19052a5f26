import server/scenarios { stored_rows, wait }
import ./scenes {
  SentTerms, call_off, declare, latest, order, report, send_usage, skip_days, usual_terms,
  with_terms,
}

with scenarios

test "a waiting transfer is accepted, with no call, once a new month comes into view" {
  with_terms(usual_terms, () => {
    // The first archive can't wait, and takes all of March's and April's nights and daytime bytes.
    first = declare(order(60 * 21_600_000 + 17_000_000, "05-01T00:00"))
    second = declare(order(1000, "12-31T00:00"))
    expect first.text_at("status") == "accepted" and second.text_at("status") == "waiting"
    skip_days(30)
    expect latest(second).text_at("status") == "waiting"
    skip_days(1)
    expect latest(second).text_at("slots.0.from") == "2027-05-01T00:00:00Z"
  })
}

test "what's over is forgotten after 35 days, and what's open is kept" {
  with_terms(usual_terms, () => {
    _ = send_usage([report("01T08:00", "01T09:00", 5)])
    done = declare(order(1000, "01T20:00"))
    missed = declare(order(900_000_000, "01T20:00"))
    canceled = call_off(declare(order(1000, "09T00:00")))
    waiting = declare(order(900_000_000_000, "12-31T00:00"))
    skip_days(34)
    statuses = [done, missed, canceled].map(reply => latest(reply).text_at("status"))
    expect statuses == ["done", "missed", "canceled"] and stored_rows("reports").size == 1
    skip_days(2)
    expect [done, missed, canceled].all(reply => latest(reply).status() == 404)
    expect latest(waiting).text_at("status") == "waiting" and stored_rows("reports").is_empty()
  })
}

test "the plan is brought up to date at a midnight that's on a quarter hour" {
  with_terms(SentTerms { ..usual_terms, time_zone: "Asia/Kathmandu", reset_day: 2 }, () => {
    // This needs 40 nights. The next billing month comes into view at 18:15 UTC.
    archive = declare(order(40 * 21_600_000, "12-31T00:00"))
    wait(9h + 14m)
    expect latest(archive).text_at("status") == "waiting"
    wait(2m)
    expect latest(archive).text_at("status") == "accepted"
  })
}
