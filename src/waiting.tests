// Transfers that are due so late that they can wait for free hours.
import server/scenarios { Reply, wait }
import ./scenes {
  SentTerms, budget_at, capped, client, declare, gb, has_reason, latest, move_to, of_slots, order,
  paced, set_terms, skip_days, times, with_server,
}

with scenarios

fn on_the_25th(scene: fn(), cap_bytes: Int = 100 * gb) {
  with_server(() => {
    move_to(25, 9)
    set_terms(capped(cap_bytes))
    scene()
  })
}

fn metered_bytes(transfer: Reply) -> Int { of_slots(transfer, "metered_bytes").sum() }

test "a transfer that's due in months leaves the cap for an urgent one, and gets later nights" {
  on_the_25th(() => {
    archive = declare(paced(order(488_800_000_000, "12-31T00:00")))
    expect has_reason(archive, "waiting", "free_hours_later")
    expect client("owner").get("/plan").text_at("waiting.0.reason") == "free_hours_later"
    expect budget_at("this_month.left_bytes") == 100 * gb
    skip_days(4)
    expect declare(order(gb, "29T18:00", priority: 9)).text_at("status") == "accepted"

    skip_days(3)
    in_april = latest(archive)
    expect in_april.text_at("status") == "accepted" and metered_bytes(in_april) == 0
    expect client("owner").get("/plan").text_at("next_month.0.ends").starts_with("2027-05-")
  })
}

test "a transfer can't wait if too few nights come before its deadline, or none is long enough" {
  (body, metered) = each(
    (paced(order(488_800_000_000, "05-02T06:00")), 100 * gb),
    (order(63 * gb, "12-31T00:00", can_pause: false), 9 * gb),
  )
  on_the_25th(() => {
    archive = declare(body)
    expect archive.text_at("status") == "accepted" and metered_bytes(archive) == metered
  })
}

test "a transfer that can wait doesn't push another out of the nights" {
  can_pause = each(true, false)
  on_the_25th(() => {
    archive = declare(paced(order(388_800_000_000, "04-30T06:00")))
    expect archive.int_at("slots.size") == 36 * 6 and metered_bytes(archive) == 0
    photos = declare(order(9 * gb, "12-31T00:00", can_pause: can_pause))
    expect has_reason(photos, "waiting", "free_hours_later")
    skip_days(7)
    expect latest(photos).text_at("slots.0.from") == "2027-05-01T00:00:00Z"
    expect latest(photos).text_at("slots.0.to") == "2027-05-01T01:00:00Z"
    expect latest(archive).body == archive.body
  })
}

test "a transfer that can wait moves to the last free hours, but never out of them, to make room" {
  can_pause = each(true, false)
  on_the_25th(() => {
    // The archive needs all but two hours of the 36 nights, and the backup needs those two tonight.
    archive = declare(paced(order(385_200_000_000, "12-31T00:00")))
    too_large = declare(order(153 * gb, "26T06:00", 5, can_pause))
    backup = declare(order(150 * gb, "26T06:00", 5, can_pause))
    expect has_reason(too_large, "waiting", "not_enough_time")
    expect has_reason(backup, "waiting", "not_enough_data")

    set_terms(capped(1000 * gb))
    expect latest(too_large).body == too_large.body
    expect latest(backup).text_at("status") == "accepted"
    expect latest(archive).text_at("slots.0.from") == "2027-03-26T02:00:00Z"
    expect metered_bytes(latest(archive)) == 0
  })
}

test "a transfer gives back its daytime bytes once more speed lets it wait" {
  on_the_25th(() => {
    set_terms(SentTerms { ..capped(100 * gb), household_bytes_per_second: 2_000_000 })
    archive = declare(order(488_800_000_000, "05-02T06:00"))
    expect archive.text_at("status") == "accepted" and metered_bytes(archive) == 100 * gb
    set_terms(capped(100 * gb))
    expect latest(archive).text_at("status") == "accepted" and metered_bytes(latest(archive)) == 0
    expect budget_at("this_month.left_bytes") == 100 * gb
  })
}

test "a transfer goes back to waiting once what's left of it can wait" {
  on_the_25th(cap_bytes: 400 * gb, () => {
    // April's and May's nights carry only 658.8 GB at its speed.
    archive = declare(paced(order(660 * gb, "12-31T00:00")))
    expect archive.text_at("status") == "accepted" and metered_bytes(archive) == 271_200_000_000
    wait(16m)
    waiting = latest(archive)
    expect has_reason(waiting, "waiting", "free_hours_later")
    expect times(waiting) == ["25T09:02-10:02"] and metered_bytes(waiting) == 1_800_000_000
  })
}
