import server/scenarios { kill, start }
import ../scenes { client, set_connection, usual_connection, with_server }

with scenarios

test "the connection survives a crash" {
  with_server(() => {
    expect client("owner").get("/connection").status() == 404
    expect set_connection(usual_connection).status() == 200
    kill()
    start([])
    shown = client("owner").get("/connection")
    expect shown.int_at("cap_bytes") == 100_000_000 and shown.int_at("reset_day") == 1
    expect set_connection(shown.body).body == shown.body
  })
}

test "an impossible connection is refused" {
  with_server(() => {
    for (usual, impossible) in [
      (`"UTC"`, `"Atlantis"`),
      (`"06:00"`, `"00:00"`),
      (`"06:00"`, `"25:00"`),
      (`"line_bytes_per_second":1000`, `"line_bytes_per_second":0`),
      (`"cap_bytes"`, `"household_bytes_per_second":1000,"cap_bytes"`),
      (`"cap_bytes"`, `"reset_day":32,"cap_bytes"`),
    ] {
      expect set_connection(usual_connection.replace(usual, impossible)).status() == 400
    }
  })
}
