import server/scenarios { move_clock }
import ../scenes { client, declare, order, with_connection }

with scenarios

test "the owner sees what runs next, what waits for next month, and what has no room" {
  with_connection(() => {
    move_clock(24h * 29)  // to 30 March, which leaves one night
    archive = declare(order(30_000_000, "20T00:00").replace("2027-03", "2027-04"))
    urgent = declare(order(1000, "30T12:00"))
    too_large = declare(order(8_000_000, "30T13:00"))
    plan = client("owner").get("/plan")
    expect plan.text_at("month_ends") == "2027-04-01T00:00:00Z"
    expect plan.int_at("slots.size") == 10
    expect plan.text_at("slots.0.id") == urgent.text_at("id")
    expect plan.text_at("slots.1.from") == "2027-03-31T00:00:00Z"
    expect plan.int_at("next_month.size") == 1 and plan.int_at("waiting.size") == 1
    expect plan.text_at("next_month.0.id") == archive.text_at("id")
    expect plan.int_at("next_month.0.deferred_bytes") == 8_400_000
    expect plan.text_at("next_month.0.ends") == "2027-04-01T02:20:00Z"
    expect plan.text_at("waiting.0.reason") == "not_enough_data"

    move_clock(5h)
    later = client("owner").get("/plan")
    expect later.int_at("slots.size") == 9 and later.int_at("waiting.size") == 0
    expect later.text_at("missed.0.id") == too_large.text_at("id")
  })
}
