// Transfers whose scripts say what they really sent.
import server/scenarios { Reply, move_clock, stored_rows }
import ./scenes {
  call_off, client, declare, gb, is_doubted, latest, move_to, order, send_count, skip_days, tracked,
  with_nights_only,
}

with scenarios

// Returns each slot's date and times, as in "02T00:00-01:00".
fn times(transfer: Reply) -> List<Text> {
  List.filled_by(transfer.int_at("slots.size"), index => {
    from = transfer.text_at("slots.{index}.from")
    to = transfer.text_at("slots.{index}.to")
    "{from[8..16]}-{to[11..16]}"
  })
}

fn is_conflict(reply: Reply, code: Str) -> Bool {
  reply.status() == 409 and reply.text_at("error") == code
}

test "once its slots are past, a transfer that reports progress is unconfirmed, and not done" {
  with_nights_only(() => {
    backup = declare(tracked(order(18 * gb, "05T06:00")))
    plain = declare(order(9 * gb, "05T06:00"))
    move_to(2, 1, 59)
    expect latest(backup).text_at("status") == "accepted"
    move_to(2, 2)
    unconfirmed = latest(backup)
    expect unconfirmed.body == backup.body.replace("accepted", "unconfirmed")

    skip_days(2)
    plan = client("owner").get("/plan")
    expect plan.json_at("unconfirmed") == "[{unconfirmed.body.trim()}]"
    expect plan.int_at("missed.size") == 0 and latest(plain).text_at("status") == "done"
  })
}

test "an unconfirmed transfer can be canceled until its deadline, and is forgotten 35 days later" {
  with_nights_only(() => {
    first = declare(tracked(order(9 * gb, "05T06:00")))
    second = declare(tracked(order(9 * gb, "05T06:00")))
    skip_days(2)
    move_to(5, 5, 59)
    expect call_off(first).text_at("status") == "canceled"
    move_to(5, 6)
    expect call_off(second).body == second.body.replace("accepted", "unconfirmed")
    skip_days(34)
    expect client("owner").get("/plan").text_at("unconfirmed.0.id") == second.text_at("id")
    skip_days(2)
    expect latest(second).status() == 404
  })
}

test "an unconfirmed transfer counts toward the 200 until its deadline" {
  set_time_limit(120s)
  with_nights_only(() => {
    _ = declare(tracked(order(gb, "02T06:00")))
    for _ in 0..199 { _ = declare(order(1000 * gb, "03T06:00")) }
    move_to(2, 5, 59)
    expect declare(order(gb, "03T06:00")).text_at("error") == "too_many_open"
    move_to(2, 6)
    expect declare(order(gb, "03T06:00")).status() == 201
  })
}

test "a transfer isn't listed for next month just because it's due then" {
  with_nights_only(() => {
    backup = declare(tracked(order(gb, "05T06:00").replace("2027-03", "2027-04")))
    expect backup.text_at("status") == "accepted"
    expect client("owner").get("/plan").int_at("next_month.size") == 0
  })
}

test "a short count leaves a running transfer alone, and a full one frees the line" {
  with_nights_only(() => {
    photos = declare(tracked(order(54 * gb, "02T06:00", priority: 7)))
    isos = declare(tracked(order(18 * gb, "02T06:00")))
    expect photos.int_at("sent_bytes") == 0 and isos.text_at("status") == "waiting"
    move_to(2, 0, 30)
    expect send_count(photos, gb).body
      == photos.body.replace(`"sent_bytes":0`, `"sent_bytes":1000000000`)

    done = send_count(photos, 54 * gb)
    expect done.status() == 200 and done.text_at("status") == "done"
    expect times(done) == ["02T00:00-00:30"] and done.int_at("slots.0.bytes") == 4_500_000_000
    expect latest(isos).text_at("status") == "accepted"
    expect times(latest(isos)) == ["02T00:32-01:32", "02T01:32-02:32"]
  })
}

test "a full count finishes a transfer that's waiting or missed, and only it can be repeated" {
  (date, status) = each((2, "waiting"), (3, "missed"))
  with_nights_only(() => {
    backup = declare(tracked(order(90 * gb, "02T06:00")))
    move_to(date, 0)
    expect latest(backup).text_at("status") == status
    done = send_count(backup, 90 * gb, "owner")
    expect done.text_at("status") == "done" and not done.body.contains("reason")
    expect is_conflict(send_count(backup, 90 * gb - 1), "transfer_over")
    expect send_count(backup, 90 * gb).body == done.body and call_off(backup).body == done.body
  })
}

test "a done transfer is forgotten 35 days after its full count, or its deadline if that's sooner" {
  with_nights_only(() => {
    early = declare(tracked(order(gb, "30T06:00")))
    late = declare(tracked(order(gb, "01T10:00")))
    _ = send_count(early, gb)
    skip_days(34)
    expect [early, late].all(reply => send_count(reply, gb).text_at("status") == "done")
    skip_days(2)
    expect [early, late].all(reply => send_count(reply, gb).status() == 404)
  })
}

test "a transfer that doesn't report progress shows none, and takes no count" {
  with_nights_only(() => {
    backup = declare(order(18 * gb, "02T06:00"))
    expect backup.body.contains(`"can_pause":true,"status":"accepted","slots":`)
    expect is_conflict(send_count(backup, 0), "not_tracked")
    move_to(2, 2, 10)
    expect is_conflict(send_count(backup, 18 * gb), "not_tracked")
    expect latest(backup).body == backup.body.replace("accepted", "done")
  })
}

test "a count that's refused changes nothing" {
  with_nights_only(() => {
    first = declare(tracked(order(9 * gb, "02T06:00")))
    second = declare(tracked(order(9 * gb, "02T06:00")))
    move_to(2, 3)
    expect client("owner").get("/plan").int_at("unconfirmed.size") == 2
    expect call_off(first).text_at("status") == "canceled"
    rows = stored_rows("transfers")

    expect send_count(second, gb, "router").status() == 403
    expect client("script").post("/transfers/nothing/progress", `{"sent_bytes":1}`).status() == 404
    for sent_bytes in [-1, 9 * gb + 1, Int.max_value()] {
      refused = send_count(second, sent_bytes)
      expect refused.status() == 400 and refused.text_at("field") == "sent_bytes"
    }

    expect is_conflict(send_count(first, 9 * gb), "transfer_over")
    move_clock(24h * 400)
    expect is_doubted(send_count(second, 9 * gb))
    expect stored_rows("transfers") == rows
  })
}
