// The routes by which the owner describes the connection.
import error
import tzdata
import server/http { Request, Response }
import server/verbs { Verbs }
import ../access
import ../connection { Connection }
import ../state { database }
import ../timekeeping { save_time }

pub fn add_routes(edit router: http.Router<Text>) {
  router.read("GET /connection", show)

  // allow(mass-assignment): every field is the owner's to set.
  router.write("PUT /connection", set)
}

fn show(_: access.Owner, request: Request) -> Connection {
  error.found(database.read(request, state => state.connection))
}

fn set(by: access.Owner, request: Request, connection: Connection) -> Response {
  _ = error.check_field("time_zone", tzdata.load(connection.time_zone), "isn't an IANA time zone")
  clock = Clock.now()
  database.write(request, by.caller, (state, tx) => {
    now = state.time(tx.now)
    if not state.set_connection(connection, now) {
      fail error.conflict(
        "a faster slot has begun, so cancel its transfer or wait",
        code: "slot_running",
      )
    }

    state.replan(now)
    http.json_of(200, connection)
  }) catch e {
    if e.code == "slot_running" { save_time(request, clock) }  // It says that a slot has begun.
    fail e
  }
}
