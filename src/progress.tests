// Transfers whose scripts say what they really sent.
import tasks
import server/scenarios { move_clock, power_loss, start, stored_rows }
import ./scenes {
  SentTerms, budget_at, call_off, capped, client, days_only, declare, gb, has_reason, is_conflict,
  is_doubted, latest, move_to, nights_only, order, report, send_count, send_usage, skip_days, times,
  tracked, with_terms,
}

with scenarios

test "once its slots are past, a transfer that reports progress is unconfirmed, and not done" {
  with_terms(nights_only, () => {
    backup = declare(tracked(order(18 * gb, "05T06:00")))
    plain = declare(order(9 * gb, "05T06:00"))
    move_to(2, 1, 59)
    expect latest(backup).text_at("status") == "accepted"
    move_to(2, 2)
    unconfirmed = latest(backup)
    expect unconfirmed.body == backup.body.replace("accepted", "unconfirmed")

    skip_days(2)
    plan = client("owner").get("/plan")
    expect plan.json_at("unconfirmed") == "[{unconfirmed.body.trim()}]"
    expect plan.int_at("missed.size") == 0 and latest(plain).text_at("status") == "done"
  })
}

test "an unconfirmed transfer can be canceled until its deadline, and is forgotten 35 days later" {
  with_terms(nights_only, () => {
    first = declare(tracked(order(9 * gb, "05T06:00")))
    second = declare(tracked(order(9 * gb, "05T06:00")))
    skip_days(2)
    move_to(5, 5, 59)
    expect call_off(first).text_at("status") == "canceled"
    move_to(5, 6)
    expect call_off(second).body == second.body.replace("accepted", "unconfirmed")
    skip_days(34)
    expect client("owner").get("/plan").text_at("unconfirmed.0.id") == second.text_at("id")
    skip_days(2)
    expect latest(second).status() == 404
  })
}

test "an unconfirmed transfer counts toward the 200 until its deadline" {
  set_time_limit(120s)
  with_terms(nights_only, () => {
    _ = declare(tracked(order(gb, "02T06:00")))
    for _ in 0..199 { _ = declare(order(1000 * gb, "03T06:00")) }
    move_to(2, 5, 59)
    expect declare(order(gb, "03T06:00")).text_at("error") == "too_many_open"
    move_to(2, 6)
    expect declare(order(gb, "03T06:00")).status() == 201
  })
}

test "a transfer isn't listed for next month just because it's due then" {
  with_terms(nights_only, () => {
    backup = declare(tracked(order(gb, "04-05T06:00")))
    expect backup.text_at("status") == "accepted"
    expect client("owner").get("/plan").int_at("next_month.size") == 0
  })
}

test "a short count leaves a running transfer alone, and a full one frees the line" {
  with_terms(nights_only, () => {
    photos = declare(tracked(order(54 * gb, "02T06:00", priority: 7)))
    isos = declare(tracked(order(18 * gb, "02T06:00")))
    expect photos.int_at("sent_bytes") == 0 and isos.text_at("status") == "waiting"
    move_to(2, 0, 30)
    expect send_count(photos, gb).body
      == photos.body.replace(`"sent_bytes":0`, `"sent_bytes":1000000000`)

    done = send_count(photos, 54 * gb)
    expect done.status() == 200 and done.text_at("status") == "done"
    expect times(done) == ["02T00:00-00:30"] and done.int_at("slots.0.bytes") == 4_500_000_000
    expect latest(isos).text_at("status") == "accepted"
    expect times(latest(isos)) == ["02T00:32-01:32", "02T01:32-02:32"]
  })
}

test "a full count finishes a transfer that's waiting or missed, and only it can be repeated" {
  (date, status) = each((2, "waiting"), (3, "missed"))
  with_terms(nights_only, () => {
    backup = declare(tracked(order(90 * gb, "02T06:00")))
    move_to(date, 0)
    expect latest(backup).text_at("status") == status
    done = send_count(backup, 90 * gb, "owner")
    expect done.text_at("status") == "done" and not done.body.contains("reason")
    expect is_conflict(send_count(backup, 90 * gb - 1), "transfer_over")
    expect send_count(backup, 90 * gb).body == done.body and call_off(backup).body == done.body
  })
}

test "a done transfer is forgotten 35 days after its full count, or its deadline if that's sooner" {
  with_terms(nights_only, () => {
    early = declare(tracked(order(gb, "30T06:00")))
    late = declare(tracked(order(gb, "01T10:00")))
    _ = send_count(early, gb)
    skip_days(34)
    expect [early, late].all(reply => send_count(reply, gb).text_at("status") == "done")
    skip_days(2)
    expect [early, late].all(reply => send_count(reply, gb).status() == 404)
  })
}

test "a transfer that doesn't report progress shows none, and takes no count" {
  with_terms(nights_only, () => {
    backup = declare(order(18 * gb, "02T06:00"))
    expect backup.body.contains(`"can_pause":true,"status":"accepted","slots":`)
    expect is_conflict(send_count(backup, 0), "not_tracked")
    move_to(2, 2, 10)
    expect is_conflict(send_count(backup, 18 * gb), "not_tracked")
    expect latest(backup).body == backup.body.replace("accepted", "done")
  })
}

test "a count that's out of range gets 400, even if its transfer takes no counts" {
  with_terms(nights_only, () => {
    backup = declare(order(gb, "05T06:00"))
    refused = send_count(backup, gb + 1)
    expect refused.status() == 400 and refused.text_at("field") == "sent_bytes"
    expect is_conflict(send_count(backup, gb), "not_tracked")
  })
}

test "a count that's refused changes nothing" {
  with_terms(nights_only, () => {
    first = declare(tracked(order(9 * gb, "02T06:00")))
    second = declare(tracked(order(9 * gb, "02T06:00")))
    move_to(2, 3)
    expect client("owner").get("/plan").int_at("unconfirmed.size") == 2
    expect call_off(first).text_at("status") == "canceled"
    rows = stored_rows("transfers")

    expect send_count(second, gb, "router").status() == 403
    expect client("script").post("/transfers/nothing/progress", `{"sent_bytes":1}`).status() == 404
    for sent_bytes in [-1, 9 * gb + 1, Int.max_value()] {
      refused = send_count(second, sent_bytes)
      expect refused.status() == 400 and refused.text_at("field") == "sent_bytes"
    }

    expect is_conflict(send_count(first, 9 * gb), "transfer_over")
    move_clock(24h * 400)
    expect is_doubted(send_count(second, 9 * gb))
    expect stored_rows("transfers") == rows
  })
}

test "a slow script gets a slot for the rest, and is done only when it says so" {
  with_terms(nights_only, () => {
    backup = declare(tracked(order(18 * gb, "02T06:00")))
    expect times(backup) == ["02T00:00-01:00", "02T01:00-02:00"] and backup.int_at("retries") == 0
    move_to(2, 2, 10)
    expect client("owner").get("/plan").text_at("unconfirmed.0.id") == backup.text_at("id")
    retried = send_count(backup, 13_500_000_000)
    expect retried.text_at("status") == "accepted" and retried.int_at("retries") == 1
    expect times(retried) == times(backup) + ["02T02:12-02:42"]
    expect retried.int_at("slots.2.bytes") == 4_500_000_000
    expect send_count(backup, 13_500_000_000).body == retried.body
    power_loss()
    start([])
    expect latest(backup).body == retried.body

    move_to(2, 2, 50)
    expect latest(backup).text_at("status") == "unconfirmed"
    expect send_count(backup, 18 * gb).text_at("status") == "done"
    expect send_count(backup, 18 * gb).status() == 200
    expect is_conflict(send_count(backup, 17 * gb), "transfer_over")
  })
}

test "counts between two nights shorten and lengthen the second" {
  with_terms(nights_only, () => {
    backup = declare(tracked(order(81 * gb, "03T06:00")))
    expect backup.text_at("slots.8.to") == "2027-03-03T03:00:00Z"
    move_to(2, 12)
    expect send_count(backup, 54 * gb).json_at("slots") == backup.json_at("slots")
    ahead = send_count(backup, 63 * gb)
    expect times(ahead) == times(backup)[..8] and ahead.int_at("retries") == 0
    behind = send_count(backup, 36 * gb)
    expect times(behind) == times(backup) + ["03T03:00-04:00", "03T04:00-05:00"]
    expect behind.int_at("retries") == 1
    far_behind = send_count(backup, 18 * gb)
    expect has_reason(far_behind, "waiting", "not_enough_data")
    expect times(far_behind) == times(backup)[..6] and far_behind.int_at("retries") == 2

    move_to(3, 7)
    expect latest(backup).text_at("status") == "missed"
    expect send_count(backup, 81 * gb).text_at("status") == "done"
  })
}

test "what's left displaces a lower priority, and waits for a higher one" {
  priority = each(9, 0)
  with_terms(nights_only, () => {
    backup = declare(tracked(order(18 * gb, "02T04:00", priority)))
    isos = declare(tracked(order(36 * gb, "02T06:00")))
    move_to(2, 2, 10)
    retried = send_count(backup, 9 * gb)
    if priority == 9 {
      expect times(retried) == times(backup) + ["02T03:00-04:00"]
      expect has_reason(latest(isos), "waiting", "not_enough_time")
      expect times(latest(isos)) == ["02T02:00-03:00"]
    } else {
      expect has_reason(retried, "waiting", "not_enough_time") and latest(isos).body == isos.body
    }
  })
}

test "a count doesn't cost an accepted transfer its place to an older one that waits" {
  (sent_bytes, last) = each((18 * gb, "03T01:00-02:00"), (0, "03T03:00-04:00"))
  with_terms(nights_only, () => {
    older = declare(tracked(order(45 * gb, "03T06:00")))
    newer = declare(tracked(order(36 * gb, "03T06:00")))
    move_to(2, 12)
    expect send_count(older, 0).text_at("status") == "waiting"
    expect times(send_count(newer, sent_bytes)).last() == last
    expect latest(older).text_at("status") == "waiting"
  })
}

test "past slots stay charged until the router reports them, whatever the script counts" {
  with_terms(days_only(30 * gb), () => {
    backup = declare(tracked(order(18 * gb, "05T06:00")))
    expect times(backup) == ["01T09:02-10:02", "01T10:02-11:02"]
    move_to(1, 12)
    expect has_reason(send_count(backup, 0), "waiting", "not_enough_data")
    expect budget_at("this_month.planned_bytes") == 18 * gb

    hours = [("01T09:00", "01T10:00"), ("01T10:00", "01T11:00"), ("01T11:00", "01T12:00")]
    _ = send_usage(hours.map(((from, to)) => report(from, to, gb, server_bytes: gb)))
    expect latest(backup).text_at("status") == "accepted"
    budget = client("owner").get("/budget")
    expect ["used", "planned", "left"].map(kind => budget.int_at("this_month.{kind}_bytes"))
      == [3 * gb, 18 * gb, 9 * gb]
  })
}

test "what's deferred is what the slots carry after the month's end" {
  with_terms(SentTerms { ..nights_only, reset_day: 3 }, () => {
    backup = declare(tracked(order(18 * gb, "05T06:00")))
    move_to(2, 12)
    expect times(send_count(backup, 4_500_000_000))[2..] == ["03T00:00-01:00", "03T01:00-01:30"]
    plan = client("owner").get("/plan")
    expect plan.int_at("next_month.0.deferred_bytes") == 13_500_000_000
    expect plan.text_at("next_month.0.ends") == "2027-03-03T01:30:00Z"
  })
}

test "from the deadline on, a short count makes a transfer missed, and more are only recorded" {
  hours = each(6, 7)
  with_terms(nights_only, () => {
    backup = declare(tracked(order(9 * gb, "02T06:00")))
    move_to(2, hours)
    expect call_off(backup).text_at("status") == "unconfirmed"
    missed = send_count(backup, 5 * gb)
    expect has_reason(missed, "missed", "not_enough_time")
    expect missed.int_at("retries") == 0 and times(missed) == ["02T00:00-01:00"]
    expect send_count(backup, 0).body
      == missed.body.replace(`"sent_bytes":5000000000`, `"sent_bytes":0`)
  })
}

test "a transfer that can't pause gets three whole attempts, and no more" {
  with_terms(nights_only, () => {
    image = declare(tracked(order(9 * gb, "05T06:00", can_pause: false)))
    expect send_count(image, gb).json_at("slots") == image.json_at("slots")
    move_to(2, 1, 10)
    second = send_count(image, 8 * gb)
    expect second.int_at("slots.1.bytes") == 9 * gb
      and send_count(image, 8 * gb).body == second.body
    move_to(2, 2, 20)
    _ = send_count(image, 0)
    move_to(2, 3, 30)
    missed = send_count(image, 8 * gb)
    expect has_reason(missed, "missed", "too_many_retries")
    expect times(missed) == ["02T00:00-01:00", "02T01:12-02:12", "02T02:22-03:22"]
    expect missed.int_at("sent_bytes") == 8 * gb and missed.int_at("retries") == 2
    expect client("owner").get("/plan").json_at("missed.0") == missed.body.trim()

    skip_days(1)
    expect latest(image).body == missed.body and call_off(image).body == missed.body
    expect send_count(image, 9 * gb).text_at("status") == "done"
  })
}

test "a transfer's slots may add up to three times its size, and not a byte more" {
  with_terms(nights_only, () => {
    backup = declare(tracked(order(gb, "09T06:00")))
    for hours in 1..=2 {
      move_to(2, hours)
      expect send_count(backup, 0).int_at("slots.{hours}.bytes") == gb
    }

    move_to(2, 3)
    expect has_reason(send_count(backup, gb - 1), "missed", "too_many_retries")
  })
}

test "retry 101 ends a transfer, which no short count revives, and it's forgotten 35 days later" {
  set_time_limit(120s)
  with_terms(nights_only, () => {
    backup = declare(tracked(order(gb, "30T06:00")))
    for retries in 1..=100 {
      _ = send_count(backup, 1)
      expect send_count(backup, 0).int_at("retries") == retries
    }

    expect [0, 1].all(sent => send_count(backup, sent).text_at("status") == "accepted")
    for sent_bytes in [0, gb - 1] {
      missed = send_count(backup, sent_bytes)
      expect has_reason(missed, "missed", "too_many_retries") and times(missed).is_empty()
      expect missed.int_at("retries") == 100 and missed.int_at("sent_bytes") == sent_bytes
    }

    skip_days(34)
    expect latest(backup).status() == 200
    skip_days(2)
    expect latest(backup).status() == 404
  })
}

test "a script that's ahead gives back its daytime bytes before its free hours" {
  with_terms(capped(9 * gb), () => {
    backup = declare(tracked(order(63 * gb, "02T06:00")))
    expect times(backup)[0] == "01T09:02-10:02"
    expect times(send_count(backup, 9 * gb)) == times(backup)[1..]
  })
}

test "when two scripts count at once, each twice, each has one retry and only one gets the room" {
  with_terms(nights_only, () => {
    backups = List.filled_by(2, _ => declare(tracked(order(9 * gb, "02T04:00"))))
    move_to(2, 2, 10)
    replies = simulate(only: [], () => tasks.map_index(4, call => send_count(backups[call % 2], 0)))
    expect replies.all(reply => reply.int_at("retries") == 1)
    expect backups.map(reply => latest(reply).text_at("status")).sorted() == ["accepted", "waiting"]
  })
}

test "of a cancel and a full count that race, one wins and the other is told so" {
  with_terms(nights_only, () => {
    backup = declare(tracked(order(9 * gb, "02T06:00")))
    move_to(2, 0, 30)
    replies = simulate(only: [], () => tasks.map_index(2, caller => {
      if caller == 0 { call_off(backup) } else { send_count(backup, 9 * gb) }
    }))

    expect latest(backup).body == replies[0].body
    expect (replies[0].text_at("status"), replies[1].status()) is ("canceled", 409) | ("done", 200)
  })
}

test "whatever fails, a count that's sent again is one retry" {
  with_terms(nights_only, () => {
    backup = declare(tracked(order(9 * gb, "09T06:00")))
    move_to(2, 7)
    _ = simulate(() => send_count(backup, 0))
    retried = send_count(backup, 0)
    expect retried.int_at("retries") == 1 and times(retried) == ["02T00:00-01:00", "03T00:00-01:00"]
  })
}
