import server/scenarios { Reply, kill, move_clock, start }
import ../scenes {
  client, declare, gb, latest, order, second_at, set_connection, set_terms, usual_connection,
  with_connection, with_server,
}

with scenarios

test "the connection survives a crash" {
  with_server(() => {
    expect client("owner").get("/connection").status() == 404
    expect set_connection(usual_connection).status() == 200
    kill()
    start([])
    shown = client("owner").get("/connection")
    expect shown.int_at("cap_bytes") == 100_000_000 and shown.int_at("reset_day") == 1
    expect set_connection(shown.body).body == shown.body
  })
}

test "an impossible connection is refused" {
  with_server(() => {
    for (usual, impossible) in [
      (`"UTC"`, `"Atlantis"`),
      (`"06:00"`, `"00:00"`),
      (`"06:00"`, `"25:00"`),
      (`"line_bytes_per_second":1000`, `"line_bytes_per_second":0`),
      (`"cap_bytes"`, `"household_bytes_per_second":1000,"cap_bytes"`),
      (`"cap_bytes"`, `"reset_day":32,"cap_bytes"`),
    ] {
      expect set_connection(usual_connection.replace(usual, impossible)).status() == 400
    }
  })
}

fn keep_speed_for_household() -> Int {
  slower = usual_connection.replace(`"cap_bytes"`, `"household_bytes_per_second":750,"cap_bytes"`)
  set_connection(slower).status()
}

test "slots are stretched when there's less speed for them" {
  with_connection(() => {
    backup = declare(order(900_000, "03T00:00", can_pause: false))
    expect keep_speed_for_household() == 200
    expect latest(backup).int_at("slots.0.bytes_per_second") == 250
    expect latest(backup).text_at("slots.0.to") == "2027-03-02T01:00:00Z"
  })
}

test "slots shrink when there's more speed, so that they don't hold up the line" {
  (deadline, end) = each(("01T20:00", "01T09:17"), ("03T00:00", "02T00:15"))
  with_server(() => {
    expect keep_speed_for_household() == 200
    backup = declare(order(900_000, deadline, can_pause: false))
    expect set_connection(usual_connection).status() == 200
    expect latest(backup).int_at("slots.0.bytes_per_second") == 1000
    expect latest(backup).text_at("slots.0.to") == "2027-03-{end}:00Z"
  })
}

test "the speed can't be lowered under a slot that has begun" {
  with_connection(() => {
    _ = declare(order(900_000, "01T20:00"))
    move_clock(5m)
    expect keep_speed_for_household() == 409
    move_clock(15m)
    expect keep_speed_for_household() == 200
  })
}

test "slots follow the free hours when those change" {
  with_connection(() => {
    backup = declare(order(900_000, "03T00:00"))
    _ = set_connection(usual_connection.replace(`"UTC"`, `"America/New_York"`))
    expect latest(backup).int_at("slots.0.metered_bytes") == 0
  })
}

fn slot_seconds(transfer: Reply) -> Int {
  second_at(transfer, "slots.0.to") - second_at(transfer, "slots.0.from")
}

test "a slot takes a faster line, though its last second is then charged a little more" {
  with_server(() => {
    set_terms(cap: 1000 * gb, speed: 1_250_000)
    image = declare(order(144 * gb + 1, "11T09:00", can_pause: false))
    expect slot_seconds(image) == 32 * 3600 + 1
    set_terms(cap: 1000 * gb, speed: 2_500_000)
    expect slot_seconds(latest(image)) == 16 * 3600 + 1
    expect latest(image).int_at("slots.0.metered_bytes") == 90_002_500_000
  })
}

test "a slot stays slow if a faster one would lose a free night" {
  with_server(() => {
    set_terms(cap: 1000 * gb, speed: 1_250_000)
    image = declare(order(135 * gb, "11T09:00", can_pause: false))
    expect slot_seconds(image) == 30 * 3600 and image.int_at("slots.0.metered_bytes") == 81 * gb
    set_terms(cap: 1000 * gb, speed: 2_000_000)
    expect latest(image).body == image.body
  })
}
