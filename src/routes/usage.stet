// The route by which the router reports usage.
import error
import json { Json }
import server/http { Request, Response }
import server/verbs { Verbs }
import ../access
import ../report { Report, longest, shortest }
import ../span { Span }
import ../state { database, kept_seconds }
import ../units { ByteCount, Second, max_speed, minute }

// How far the router's clock may be ahead of ours.
const clock_skew = minute

pub fn add_routes(edit router: http.Router<Text>) {
  // A router that was cut off sends its backlog at once.
  router.with(http.Options { max_body: 1 << 20 }, group => group.write("POST /usage", add))
}

data SentReport { from: Moment, to: Moment, bytes: ByteCount, server_bytes: ByteCount? = none }
data Usage is Json { reports: List<SentReport> }
data Receipt is Json { stored: Int }

fn add(by: access.Router, request: Request, usage: Usage) -> Response {
  database.write(request, by.caller, (state, tx) => {
    now = state.planning_time(tx.now)
    var stored = 0
    for index, sent in usage.reports {
      report = sent.checked(now) catch e { fail error.with_field(e, "reports[{index}]") }
      if report.span.start < now - kept_seconds { continue }
      if not state.add_report(report) {
        conflict = error.conflict("overlaps another report", code: "overlap")
        fail error.with_field(conflict, "reports[{index}]")
      }

      stored += 1
    }

    state.replan(now)
    http.json_of(200, Receipt { stored })
  })
}

fn SentReport.checked(self, now: Second) -> Report {
  claim if succeeds { result.span.start <= now }

  start = @from.seconds()
  end = @to.seconds()
  error.check(shortest <= end - start <= longest, "must cover from a minute to an hour")
  error.check(start >= 0, "can't start before 1970")
  error.check(end <= now + clock_skew, "can't end in the future")
  error.check((@server_bytes else 0) <= @bytes, "server_bytes can't be more than bytes")
  error.check(@bytes <= max_speed * (end - start), "has more bytes than any line could carry")
  Report { span: Span { start, end }, bytes: @bytes, server_bytes: @server_bytes }
}
