import tasks
import server/scenarios { move_clock, power_loss, start, stored_rows }
import ../scenes {
  SentTerms, budget_at, call_off, client, declare, latest, order, report, send_terms, send_usage,
  set_terms, usual_terms, with_server, with_terms,
}

with scenarios

test "a transfer gets tonight's free hours, and keeps them through a power failure" {
  with_terms(usual_terms, () => {
    reply = declare(order(5_000_000, "03T00:00"))
    expect reply.status() == 201 and reply.text_at("status") == "accepted"
    expect reply.int_at("slots.size") == 2
    expect reply.json_at("slots.1")
      == `{"from":"2027-03-02T01:00:00Z","to":"2027-03-02T01:23:20Z",`
        + `"bytes":1400000,"bytes_per_second":1000,"metered_bytes":0}`

    power_loss()
    start([])
    expect latest(reply).body == reply.body
  })
}

test "a transfer that can't pause gets one slot, whose daytime part is counted" {
  with_terms(usual_terms, () => {
    reply = declare(order(25_000_000, "03T00:00", can_pause: false))
    expect reply.int_at("slots.size") == 1 and reply.int_at("slots.0.metered_bytes") == 3_400_000
    budget = client("owner").get("/budget")
    expect budget.int_at("this_month.planned_bytes") == 3_400_000
    expect budget.int_at("this_month.left_bytes") == 3_600_000
  })
}

test "a reply repeats what was declared" {
  with_terms(usual_terms, () => {
    reply = declare(order(1234, "03T04:05", priority: 7, can_pause: false))
    expect reply.body.contains(
      `"name":"backup","bytes":1234,"deadline":"2027-03-03T04:05:00Z","priority":7,"can_pause":false`
    )
  })
}

test "a priority that's left out is 5" {
  with_terms(usual_terms, () => {
    expect declare(order(1, "03T00:00").replace(`"priority":5,`, "")).int_at("priority") == 5
  })
}

test "a higher priority takes the daytime bytes, and the other transfer is told why it waits" {
  with_terms(usual_terms, () => {
    download = declare(order(7_000_000, "01T20:00", priority: 1))
    expect download.text_at("status") == "accepted"
    expect declare(order(1, "01T20:00", priority: 1)).text_at("status") == "waiting"
    expect declare(order(2_000_000, "01T20:00", priority: 2)).text_at("status") == "accepted"
    expect latest(download).text_at("reason") == "not_enough_data"
    expect latest(download).int_at("slots.size") == 0
  })
}

test "an impossible transfer is refused, and so is any before the connection is known" {
  with_server(() => {
    expect declare(order(1, "03T00:00")).text_at("error") == "no_connection"
    set_terms(usual_terms)
    expect declare(order(0, "03T00:00")).status() == 400
    expect declare(order(1, "01T09:00")).status() == 400
    expect declare(order(1, "03T00:00", priority: 10)).status() == 400
    expect client("script").get("/transfers/nothing").status() == 404
    expect stored_rows("transfers").is_empty()
  })
}

test "when two scripts want the last daytime bytes at once, only one gets them" {
  with_terms(usual_terms, () => {
    replies =
      simulate(only: [], () => tasks.map_index(2, _ => declare(order(7_000_000, "01T20:00"))))
    expect replies.map(reply => latest(reply).text_at("status")).sorted() == ["accepted", "waiting"]
  })
}

test "the owner, the router and the scripts get one plan, whichever of them comes first" {
  with_terms(usual_terms, () => {
    unwanted = declare(order(7_000_000, "01T20:00"))
    slower = SentTerms { ..usual_terms, household_bytes_per_second: 500 }
    replies = simulate(only: [], () => tasks.map_index(5, caller => match caller {
      0 => declare(order(3_000_000, "01T20:00", priority: 1))
      1 => declare(order(4_000_000, "01T20:00", priority: 2, can_pause: false))
      2 => call_off(unwanted)
      3 => send_usage([report("01T08:00", "01T09:00", 1_000_000, server_bytes: 1_000_000)])
      else => send_terms(slower)
    }))

    expect replies.map(reply => reply.status()) == [201, 201, 200, 200, 200]
    expect latest(replies[0]).text_at("reason") == "not_enough_data"
    plan = client("owner").get("/plan")
    expect plan.int_at("slots.size") == 1 and plan.text_at("slots.0.id") == replies[1].text_at("id")
    expect plan.int_at("slots.0.bytes_per_second") == 500
    expect budget_at("this_month.left_bytes") == 2_000_000
  })
}

test "canceling a running transfer frees the rest of its bytes for one that waits" {
  with_terms(usual_terms, () => {
    running = declare(order(7_000_000, "01T20:00", can_pause: false))
    waiting = declare(order(6_000_000, "01T20:00"))
    move_clock(12m)
    canceled = call_off(running)
    expect canceled.text_at("status") == "canceled" and canceled.int_at("slots.0.bytes") == 600_000
    expect latest(waiting).text_at("status") == "accepted"
    expect budget_at("this_month.left_bytes") == 400_000
    expect call_off(running).body == canceled.body
  })
}

test "canceling a transfer that's done changes nothing" {
  with_terms(usual_terms, () => {
    done = declare(order(1000, "01T20:00"))
    move_clock(1h)
    expect call_off(done).text_at("status") == "done"
    expect client("script").post("/transfers/nothing/cancel", "").status() == 404
  })
}

test "transfers are listed in pages, the newest first" {
  with_terms(usual_terms, () => {
    for bytes in 1..=3 { _ = declare(order(bytes, "03T00:00")) }
    first = client("script").get("/transfers?limit=2")
    expect first.int_at("transfers.size") == 2 and first.int_at("transfers.0.bytes") == 3
    second = client("script").get("/transfers?limit=2&cursor={first.text_at("next")}")
    expect second.int_at("transfers.0.bytes") == 1 and not second.body.contains(`"next"`)
  })
}

test "a clock that's set back doesn't plan a finished transfer again" {
  with_terms(usual_terms, () => {
    finished = declare(order(1000, "03T00:00"))
    move_clock(24h)
    _ = declare(order(1000, "09T00:00"))
    before = latest(finished)
    move_clock(-24h * 400)
    expect declare(order(1000, "09T00:00")).text_at("slots.0.from") == "2027-03-03T00:00:01Z"
    expect before.text_at("status") == "done" and latest(finished).body == before.body
    expect client("owner").get("/plan").text_at("month_ends") == "2027-04-01T00:00:00Z"
    expect client("owner").get("/budget").text_at("this_month.to") == "2027-04-01T00:00:00Z"
  })
}

test "an archive makes way for a backup, though a transfer that can't pause is in the plan" {
  with_terms(usual_terms, () => {
    // The image takes the first night, and perhaps all the daytime bytes. The archive takes the
    // second.
    image = declare(order(each(28_600_000, 21_600_000), "04T03:00", can_pause: false))
    archive = declare(order(21_600_000, "04T02:00"))
    backup = declare(order(3_600_000, "03T06:00"))
    expect [image, archive, backup].all(reply => latest(reply).text_at("status") == "accepted")
    expect backup.text_at("slots.0.from") == "2027-03-03T00:00:00Z"
  })
}

test "a backup gives up a whole night to a transfer that can't pause, though it's due first" {
  (bytes, metered_bytes) = each((28_600_000, 7_000_000), (21_600_000, 0))
  with_terms(usual_terms, () => {
    backup = declare(order(3_600_000, "03T02:00"))
    image = declare(order(bytes, "03T03:00", can_pause: false))
    expect image.text_at("status") == "accepted"
    expect image.int_at("slots.0.metered_bytes") == metered_bytes
    expect latest(backup).text_at("slots.0.from") == "2027-03-03T00:00:00Z"
  })
}

test "a transfer that only needs a larger cap is told so, even if a lower priority has the nights" {
  with_terms(usual_terms, () => {
    _ = declare(order(43_200_000, "31T00:00", priority: 0))
    image = declare(order(72_000_000, "03T20:00", priority: 9, can_pause: false))
    set_terms(SentTerms { ..usual_terms, cap_bytes: 200_000_000 })
    expect latest(image).text_at("status") == "accepted"
    expect image.text_at("reason") == "not_enough_data"
  })
}

test "a transfer isn't short of time if a backup could run before it, by day" {
  with_terms(SentTerms { ..usual_terms, cap_bytes: 200_000_000 }, () => {
    backup = declare(order(3_600_000, "02T06:00"))
    image = declare(order(108_000_000, "02T20:00", can_pause: false))
    expect image.text_at("status") == "accepted"
    expect latest(backup).text_at("slots.0.from") == "2027-03-01T09:02:00Z"
  })
}
