// The routes by which the owner describes the connection.
import error
import tzdata
import server/http { Request, Response }
import server/verbs { Verbs }
import ../access
import ../connection { Connection }
import ../state { database, save_reply_time }

pub fn add_routes(edit router: http.Router<Text>) {
  router.read("GET /connection", show)

  // allow(mass-assignment): every field is the owner's to set.
  router.write("PUT /connection", set)
}

fn show(_: access.Owner, request: Request) -> Connection {
  error.found(database.read(request, state => state.connection))
}

fn set(by: access.Owner, request: Request, connection: Connection) -> Response {
  _ = error.check_field("time_zone", tzdata.load(connection.time_zone), "isn't an IANA time zone")

  // A 409 `slot_running` tells of a slot, so its time has to be saved. But a change that fails
  // saves nothing, and its `tx.now` is lost with it.
  reply_clock = Clock.now()
  database.write(request, by.caller, (state, tx) => {
    now = state.planning_time(tx.now)
    if not state.set_connection(connection, now) {
      fail error.conflict(
        "a faster slot has begun, so cancel its transfer or wait",
        code: "slot_running",
      )
    }

    state.replan(now)
    http.json_of(200, connection)
  }) catch e {
    if e.code == "slot_running" { save_reply_time(request, reply_clock) }
    fail e
  }
}
