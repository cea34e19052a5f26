import server/scenarios { Reply, move_clock }
import ../scenes {
  SentHours, SentTerms, budget_at, capped, client, declare, gb, has_reason, latest, move_to,
  nights_only, of_slots, order, restart, second_at, send_terms, set_terms, times, usual_terms,
  with_server, with_terms,
}

with scenarios

test "the connection survives a crash" {
  with_server(() => {
    expect client("owner").get("/connection").status() == 404
    set_terms(usual_terms)
    restart()
    shown = client("owner").get("/connection")
    expect shown.int_at("cap_bytes") == 100_000_000 and shown.int_at("reset_day") == 1
    expect client("owner").put("/connection", shown.body).body == shown.body
  })
}

test "an impossible connection is refused" {
  with_server(() => {
    for impossible in [
      SentTerms { ..usual_terms, time_zone: "Atlantis" },
      SentTerms { ..usual_terms, free_hours: SentHours { from: "00:00", to: "00:00" } },
      SentTerms { ..usual_terms, free_hours: SentHours { from: "00:00", to: "25:00" } },
      SentTerms { ..usual_terms, line_bytes_per_second: 0 },
      SentTerms { ..usual_terms, household_bytes_per_second: 1000 },
      SentTerms { ..usual_terms, reset_day: 32 },
    ] {
      expect send_terms(impossible).status() == 400
    }
  })
}

fn keep_speed_for_household() -> Int {
  send_terms(SentTerms { ..usual_terms, household_bytes_per_second: 750 }).status()
}

test "slots are stretched when there's less speed for them" {
  with_terms(usual_terms, () => {
    backup = declare(order(900_000, "03T00:00", can_pause: false))
    expect keep_speed_for_household() == 200
    expect latest(backup).int_at("slots.0.bytes_per_second") == 250
    expect latest(backup).text_at("slots.0.to") == "2027-03-02T01:00:00Z"
  })
}

test "slots shrink when there's more speed, so that they don't hold up the line" {
  (deadline, end) = each(("01T20:00", "01T09:17"), ("03T00:00", "02T00:15"))
  with_server(() => {
    expect keep_speed_for_household() == 200
    backup = declare(order(900_000, deadline, can_pause: false))
    set_terms(usual_terms)
    expect latest(backup).int_at("slots.0.bytes_per_second") == 1000
    expect latest(backup).text_at("slots.0.to") == "2027-03-{end}:00Z"
  })
}

test "the speed can't be lowered under a slot that has begun" {
  with_terms(usual_terms, () => {
    _ = declare(order(900_000, "01T20:00"))
    move_clock(5m)
    expect keep_speed_for_household() == 409
    move_clock(15m)
    expect keep_speed_for_household() == 200
  })
}

test "slots follow the free hours when those change" {
  with_terms(usual_terms, () => {
    backup = declare(order(900_000, "03T00:00"))
    set_terms(SentTerms { ..usual_terms, time_zone: "America/New_York" })
    expect latest(backup).int_at("slots.0.metered_bytes") == 0
  })
}

test "a fixed slot stays when the free hours shrink, and the budget shows the overrun" {
  with_terms(nights_only, () => {
    image = declare(order(45 * gb, "02T06:00", can_pause: false))
    expect times(image) == ["02T00:00-05:00"]
    move_to(2, 0, 30)
    set_terms(SentTerms { ..nights_only, free_hours: SentHours { from: "00:00", to: "01:00" } })
    kept = latest(image)
    expect kept.text_at("status") == "accepted" and times(kept) == times(image)
    expect of_slots(kept, "metered_bytes") == [36 * gb]
    expect budget_at("this_month.left_bytes") == -36 * gb
  })
}

test "the night when the clocks go forward carries an hour less" {
  with_server(() => {
    move_to(27, 9)
    set_terms(SentTerms { ..nights_only, time_zone: "Europe/Berlin" })
    too_large = declare(order(45 * gb + 1, "28T12:00", can_pause: false))
    expect has_reason(too_large, "waiting", "not_enough_data")
    image = declare(order(45 * gb, "28T12:00", can_pause: false))
    expect times(image) == ["27T23:00-04:00"] and of_slots(image, "metered_bytes") == [0]
  })
}

fn slot_seconds(transfer: Reply) -> Int {
  second_at(transfer, "slots.0.to") - second_at(transfer, "slots.0.from")
}

test "a slot takes a faster line, though its last second is then charged a little more" {
  with_terms(SentTerms { ..capped(1000 * gb), line_bytes_per_second: 1_250_000 }, () => {
    image = declare(order(144 * gb + 1, "11T09:00", can_pause: false))
    expect slot_seconds(image) == 32 * 3600 + 1
    set_terms(SentTerms { ..capped(1000 * gb), line_bytes_per_second: 2_500_000 })
    expect slot_seconds(latest(image)) == 16 * 3600 + 1
    expect latest(image).int_at("slots.0.metered_bytes") == 90_002_500_000
  })
}

test "a slot stays slow if a faster one would lose a free night" {
  with_terms(SentTerms { ..capped(1000 * gb), line_bytes_per_second: 1_250_000 }, () => {
    image = declare(order(135 * gb, "11T09:00", can_pause: false))
    expect slot_seconds(image) == 30 * 3600 and image.int_at("slots.0.metered_bytes") == 81 * gb
    set_terms(SentTerms { ..capped(1000 * gb), line_bytes_per_second: 2_000_000 })
    expect latest(image).body == image.body
  })
}
