// Transfers that name the speed that their scripts can keep up.
import tasks
import server/scenarios { power_loss, start, stored_rows }
import ./scenes {
  SentTerms, budget_at, call_off, capped, declare, gb, has_reason, is_conflict, latest, move_to,
  nights_only, of_slots, order, paced, send_count, send_terms, set_terms, times, tracked,
  with_terms,
}

with scenarios

test "a slow backup gets the five hours that it needs, and keeps them" {
  with_terms(nights_only, () => {
    backup = declare(paced(order(9 * gb, "02T06:00")))
    expect times(backup) == List.filled_by(5, hour => "02T0{hour}:00-0{hour + 1}:00")
    expect of_slots(backup, "bytes") == List.filled(5, 1_800_000_000)
    expect of_slots(backup, "bytes_per_second") == List.filled(5, 500_000)
    expect backup.int_at("bytes_per_second") == 500_000

    power_loss()
    start([])
    expect latest(backup).body == backup.body
    move_to(1, 12)
    set_terms(nights_only)  // which plans again
    expect latest(backup).body == backup.body
  })
}

test "a transfer that names no speed fills the line in the hour that a slow one leaves" {
  with_terms(nights_only, () => {
    _ = declare(paced(order(9 * gb, "02T06:00")))
    plain = declare(order(9 * gb, "02T06:00"))
    expect times(plain) == ["02T05:00-06:00"] and of_slots(plain, "bytes_per_second") == [2_500_000]
    expect plain.body.count("bytes_per_second") == 1
    expect has_reason(declare(paced(order(gb, "02T06:00"))), "waiting", "not_enough_data")
  })
}

test "time outside free hours is charged at the slot's own speed" {
  with_terms(nights_only, () => {
    image = declare(paced(order(12_600_000_000, "02T06:00", can_pause: false)))
    expect has_reason(image, "waiting", "not_enough_data")
    set_terms(capped(1_800_000_000))
    expect times(latest(image)) == ["01T23:00-06:00"]
    expect of_slots(latest(image), "metered_bytes") == [1_800_000_000]
    expect budget_at("this_month.left_bytes") == 0
  })
}

test "a transfer that's too slow for its deadline lacks time, though the line could carry it" {
  with_terms(nights_only, () => {
    expect has_reason(declare(paced(order(45 * gb, "02T06:00"))), "waiting", "not_enough_time")
    expect times(declare(order(45 * gb, "02T06:00")))
      == List.filled_by(5, hour => "02T0{hour}:00-0{hour + 1}:00")
  })
}

test "what's left after a short count is planned at the named speed" {
  with_terms(nights_only, () => {
    backup = declare(tracked(paced(order(9 * gb, "02T06:00"))))
    move_to(2, 5, 10)
    expect latest(backup).text_at("status") == "unconfirmed"
    counted = send_count(backup, 8_100_000_000)
    expect times(counted) == times(backup) + ["02T05:12-05:42"]
    expect counted.int_at("slots.5.bytes") == 900_000_000 and counted.int_at("retries") == 1
  })
}

test "a cancel or a full count cuts a slot off at the named speed" {
  cancels = each(true, false)
  with_terms(nights_only, () => {
    body = paced(order(9 * gb, "02T06:00"))
    backup = declare(if cancels { body } else { tracked(body) })
    move_to(2, 0, 30)
    ended = if cancels { call_off(backup) } else { send_count(backup, 9 * gb) }
    expect times(ended) == ["02T00:00-00:30"] and of_slots(ended, "bytes") == [900_000_000]
  })
}

test "a slot's length is rounded up to a second" {
  with_terms(nights_only, () => {
    small = declare(paced(order(1_000_001, "02T06:00")))
    expect of_slots(small, "bytes") == [1_000_001]
    expect small.text_at("slots.0.from") == "2027-03-02T00:00:00Z"
    expect small.text_at("slots.0.to") == "2027-03-02T00:00:03Z"
  })
}

test "a speed has to be one that a line could have" {
  with_terms(nights_only, () => {
    for speed in ["0", "-1", "1.5", "12500000001", `"500000"`] {
      refused = declare(paced(order(9 * gb, "02T06:00"), speed))
      expect refused.status() == 400 and refused.text_at("field") == "bytes_per_second"
    }

    expect stored_rows("transfers").is_empty()
    for speed in [1, 12_500_000_000] {
      for can_pause in [true, false] {
        largest = declare(paced(order(1_000_000 * gb, "02T06:00", 5, can_pause), "{speed}"))
        expect largest.int_at("bytes_per_second") == speed
        expect has_reason(largest, "waiting", "not_enough_time")
      }
    }
  })
}

test "a speed of null names none" {
  with_terms(nights_only, () => {
    plain = declare(paced(order(9 * gb, "02T06:00"), "null"))
    expect times(plain) == ["02T00:00-01:00"] and plain.body.count("bytes_per_second") == 1
  })
}

test "a transfer that names more than the line can spare leaves the household its speed" {
  with_terms(nights_only, () => {
    set_terms(SentTerms { ..nights_only, household_bytes_per_second: 500_000 })
    eager = declare(paced(order(7_200_000_000, "02T06:00"), "2400000"))
    expect eager.int_at("bytes_per_second") == 2_400_000
    expect times(eager) == ["02T00:00-01:00"] and of_slots(eager, "bytes_per_second") == [2_000_000]
  })
}

test "slots slow down with the line, and speed up again only as far as the named speed" {
  can_pause = each(true, false)
  with_terms(nights_only, () => {
    backup = declare(paced(order(900_000_000, "02T06:00", 5, can_pause)))
    set_terms(SentTerms { ..nights_only, line_bytes_per_second: 250_000 })
    expect times(latest(backup)) == ["02T00:00-01:00"]
    set_terms(SentTerms { ..nights_only, line_bytes_per_second: 2_500_000 })
    expect times(backup) == ["02T00:00-00:30"] and latest(backup).body == backup.body

    move_to(2, 0, 10)
    refused = send_terms(SentTerms { ..nights_only, line_bytes_per_second: 499_999 })
    expect is_conflict(refused, "slot_running")
    set_terms(SentTerms { ..nights_only, line_bytes_per_second: 500_000 })
  })
}

test "when a slow script and a fast one want the night at once, priority decides" {
  (priority, slow, fast) = each((4, "waiting", "accepted"), (6, "accepted", "waiting"))
  with_terms(nights_only, () => {
    bodies = [paced(order(9 * gb, "02T06:00", priority)), order(18 * gb, "02T06:00")]
    replies = simulate(only: [], () => tasks.map_index(2, index => declare(bodies[index])))
    expect replies.map(reply => latest(reply).text_at("status")) == [slow, fast]
  })
}
