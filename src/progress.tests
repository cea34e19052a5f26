// Transfers whose scripts say what they really sent.
import server/scenarios
import ./scenes {
  call_off, client, declare, gb, latest, move_to, order, skip_days, tracked, with_nights_only,
}

with scenarios

test "once its slots are past, a transfer that reports progress is unconfirmed, and not done" {
  with_nights_only(() => {
    backup = declare(tracked(order(18 * gb, "05T06:00")))
    plain = declare(order(9 * gb, "05T06:00"))
    move_to(2, 1, 59)
    expect latest(backup).text_at("status") == "accepted"
    move_to(2, 2)
    unconfirmed = latest(backup)
    expect unconfirmed.body == backup.body.replace("accepted", "unconfirmed")

    skip_days(2)
    plan = client("owner").get("/plan")
    expect plan.json_at("unconfirmed") == "[{unconfirmed.body.trim()}]"
    expect plan.int_at("missed.size") == 0 and latest(plain).text_at("status") == "done"
  })
}

test "an unconfirmed transfer can be canceled until its deadline, and is forgotten 35 days later" {
  with_nights_only(() => {
    first = declare(tracked(order(9 * gb, "05T06:00")))
    second = declare(tracked(order(9 * gb, "05T06:00")))
    skip_days(2)
    move_to(5, 5, 59)
    expect call_off(first).text_at("status") == "canceled"
    move_to(5, 6)
    expect call_off(second).body == second.body.replace("accepted", "unconfirmed")
    skip_days(34)
    expect client("owner").get("/plan").text_at("unconfirmed.0.id") == second.text_at("id")
    skip_days(2)
    expect latest(second).status() == 404
  })
}

test "an unconfirmed transfer counts toward the 200 until its deadline" {
  set_time_limit(120s)
  with_nights_only(() => {
    _ = declare(tracked(order(gb, "02T06:00")))
    for _ in 0..199 { _ = declare(order(1000 * gb, "03T06:00")) }
    move_to(2, 5, 59)
    expect declare(order(gb, "03T06:00")).text_at("error") == "too_many_open"
    move_to(2, 6)
    expect declare(order(gb, "03T06:00")).status() == 201
  })
}

test "a transfer isn't listed for next month just because it's due then" {
  with_nights_only(() => {
    backup = declare(tracked(order(gb, "05T06:00").replace("2027-03", "2027-04")))
    expect backup.text_at("status") == "accepted"
    expect client("owner").get("/plan").int_at("next_month.size") == 0
  })
}
