import server/scenarios
import ../scenes { client, report, send_usage, set_connection, usual_connection, with_server }

with scenarios

test "the owner sees what's used, what's held back and what's left" {
  with_server(() => {
    expect client("owner").get("/budget").text_at("error") == "no_connection"
    _ = set_connection(usual_connection)
    _ = send_usage([
      report("01T05:00", "01T06:00", 900_000),
      report("01T06:00", "01T07:00", 500_000, server_bytes: 400_000),
    ])

    budget = client("owner").get("/budget")
    expect budget.text_at("this_month.to") == "2027-04-01T00:00:00Z"
    expect budget.int_at("this_month.used_bytes") == 500_000
    expect budget.int_at("this_month.household_bytes") == 92_900_000
    expect budget.int_at("this_month.left_bytes") == 6_600_000
    expect budget.int_at("next_month.left_bytes") == 10_000_000
    expect budget.json_at("weekdays.6")
      == `{"weekday":"sunday","household_bytes":3000000,"days_seen":0}`
  })
}
