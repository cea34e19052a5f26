import server/scenarios { move_clock }
import ../scenes {
  SentHours, SentTerms, client, declare, order, skip_days, usual_terms, with_terms,
}

with scenarios

test "the owner sees what runs next, what waits for next month, and what has no room" {
  with_terms(usual_terms, () => {
    skip_days(29)  // to 30 March, which leaves one night
    archive = declare(order(30_000_000, "04-20T00:00"))
    urgent = declare(order(1000, "30T12:00"))
    too_large = declare(order(8_000_000, "30T13:00"))
    plan = client("owner").get("/plan")
    expect plan.text_at("month_ends") == "2027-04-01T00:00:00Z"
    expect plan.int_at("slots.size") == 10
    expect plan.text_at("slots.0.id") == urgent.text_at("id")
    expect plan.text_at("slots.1.from") == "2027-03-31T00:00:00Z"
    expect plan.int_at("next_month.size") == 1 and plan.int_at("waiting.size") == 1
    expect plan.text_at("next_month.0.id") == archive.text_at("id")
    expect plan.int_at("next_month.0.deferred_bytes") == 8_400_000
    expect plan.text_at("next_month.0.ends") == "2027-04-01T02:20:00Z"
    expect plan.text_at("waiting.0.reason") == "not_enough_data"

    move_clock(5h)
    later = client("owner").get("/plan")
    expect later.int_at("slots.size") == 9 and later.int_at("waiting.size") == 0
    expect later.text_at("missed.0.id") == too_large.text_at("id")
  })
}

test "a slot across the billing month's end is counted in both months, and only its rest is deferred" {
  free_hours = SentHours { from: "01:00", to: "06:00" }
  with_terms(SentTerms { ..usual_terms, cap_bytes: 200_000_000, reset_day: 2, free_hours }, () => {
    // This takes all the time from 09:02 to 07:00. The month ends at midnight, and 5 hours are
    // free.
    archive = declare(order(79_080_000, "02T07:00", can_pause: false))
    expect archive.text_at("slots.0.from") == "2027-03-01T09:02:00Z"
    expect archive.int_at("slots.0.metered_bytes") == 53_880_000 + 7_200_000

    budget = client("owner").get("/budget")
    expect budget.int_at("this_month.planned_bytes") == 53_880_000
    expect budget.int_at("next_month.planned_bytes") == 7_200_000

    plan = client("owner").get("/plan")
    expect plan.text_at("month_ends") == "2027-03-02T00:00:00Z"
    expect plan.int_at("slots.0.metered_bytes") == 53_880_000 + 7_200_000
    expect plan.int_at("next_month.0.deferred_bytes") == 25_200_000
  })
}

test "a transfer that ends just as the month does isn't deferred" {
  with_terms(SentTerms { ..usual_terms, cap_bytes: 200_000_000, reset_day: 2 }, () => {
    archive = declare(order(53_880_000, "02T00:00", can_pause: false))
    expect archive.text_at("slots.0.to") == "2027-03-02T00:00:00Z"
    expect client("owner").get("/plan").int_at("next_month.size") == 0
  })
}
