// The route by which the owner says that the machine's clock is right.
import json { Json }
import time { Timestamp }
import server/http { Request, Response }
import server/verbs { Verbs }
import ../access
import ../state { database }
import ../units { timestamp }

pub fn add_routes(edit router: http.Router<Text>) { router.write("POST /clock/confirm", confirm) }

data ClockView is Json { now: Timestamp }

fn confirm(by: access.Owner, request: Request) -> Response {
  database.write(request, by.caller, (state, tx) => {
    _ = state.required_connection()
    state.confirm_clock(tx.now)
    http.json_of(200, ClockView { now: timestamp(state.planned_at) })
  })
}
