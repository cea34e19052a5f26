import server/scenarios { move_clock }
import ../scenes {
  SentTerms, budget_at, capped, client, declare, gb, hour_report, order, report, send_usage,
  set_terms, skip_days, usual_terms, with_server, with_terms,
}

with scenarios

test "the owner sees what's used, what's held back and what's left" {
  with_server(() => {
    expect client("owner").get("/budget").text_at("error") == "no_connection"
    set_terms(usual_terms)
    _ = send_usage([
      report("01T05:00", "01T06:00", 900_000),
      report("01T06:00", "01T07:00", 500_000, server_bytes: 400_000),
    ])

    budget = client("owner").get("/budget")
    expect budget.text_at("this_month.to") == "2027-04-01T00:00:00Z"
    expect budget.int_at("this_month.used_bytes") == 500_000
    expect budget.int_at("this_month.household_bytes") == 92_900_000
    expect budget.int_at("this_month.left_bytes") == 6_600_000
    expect budget.int_at("next_month.left_bytes") == 10_000_000
    expect budget.json_at("weekdays.6")
      == `{"weekday":"sunday","household_bytes":3000000,"days_seen":0}`
  })
}

test "a slot's bytes go from planned to used as the router reports them" {
  with_terms(usual_terms, () => {
    _ = declare(order(1_200_000, "01T20:00"))  // from 09:02 to 09:22
    move_clock(10m)
    _ = send_usage([report("01T09:00", "01T09:10", 480_000, server_bytes: 480_000)])
    budget = client("owner").get("/budget")
    expect budget.int_at("this_month.used_bytes") == 480_000
    expect budget.int_at("this_month.planned_bytes") == 720_000
    expect budget.int_at("this_month.left_bytes") == 5_800_000
    expect client("owner").get("/plan").text_at("slots.0.from") == "2027-03-01T09:02:00Z"
  })
}

test "a Monday's reports set what's held back for Mondays, beside the margin" {
  with_terms(SentTerms { ..usual_terms, margin_bytes: 500 }, () => {
    move_clock(24h)
    _ = send_usage(List.filled_by(24, hour => hour_report(hour, 1000)))
    budget = client("owner").get("/budget")
    expect budget.json_at("weekdays.0")
      == `{"weekday":"monday","household_bytes":2254500,"days_seen":1}`
    expect budget.json_at("next_month")
      == `{"from":"2027-04-01T00:00:00Z","to":"2027-05-01T00:00:00Z","cap_bytes":100000000,`
        + `"used_bytes":0,"household_bytes":87018000,"margin_bytes":500,"planned_bytes":0,`
        + `"left_bytes":12981500}`
  })
}

// Sets a guess of 20 GB a day, lets some weeks pass, and reports every hour of them.
fn report_weeks(weeks: Int, daily_bytes: Int) {
  set_terms(capped(620 * gb, guess: 20 * gb))
  skip_days(7 * weeks)
  reports = List.filled_by(weeks * 7 * 24, hour => {
    hour_report(hour, if hour % 24 >= 12 { daily_bytes / 12 } else { 0 }, server_bytes: none)
  })

  expect send_usage(reports).status() == 200
}

test "a first week away leaves most of the reserve" {
  with_server(() => {
    report_weeks(1, daily_bytes: 0)
    expect budget_at("this_month.household_bytes") == 360 * gb
    expect budget_at("next_month.household_bytes") == 450 * gb
  })
}

test "the guess stands in for each week that's missing, unless it would lower the estimate" {
  (weeks, daily, estimate) = each((1, 0, 15), (2, 0, 10), (4, 0, 0), (1, 24, 24))
  with_server(() => {
    report_weeks(weeks, daily * gb)
    for weekday in 0..7 {
      expect budget_at("weekdays.{weekday}.household_bytes") == estimate * gb
      expect budget_at("weekdays.{weekday}.days_seen") == weeks
    }
  })
}
