// The route that shows the owner where the cap is going.
import json { Json }
import time { Timestamp }
import server/http { Request }
import server/verbs { Verbs }
import ../access
import ../budget { Month }
import ../slot { Slot, total_metered_bytes }
import ../state { read_now }
import ../units { timestamp }

pub fn add_routes(edit router: http.Router<Text>) { router.write("GET /budget", show) }

type Weekday = monday | tuesday | wednesday | thursday | friday | saturday | sunday
data WeekdayView { weekday: Weekday, household_bytes: Int, days_seen: Int }

data MonthView {
  from: Timestamp,
  to: Timestamp,
  cap_bytes: Int,
  used_bytes: Int,
  household_bytes: Int,
  margin_bytes: Int,
  planned_bytes: Int,
  left_bytes: Int,
}

data BudgetView is Json {
  this_month: MonthView,
  next_month: MonthView,
  weekdays: List<WeekdayView>,
}

fn show(_: access.Owner, request: Request) -> BudgetView {
  read_now(request, (state, now) => {
    budget = state.budget(state.required_connection(), now)
    slots = state.slots()
    BudgetView {
      this_month: view(budget.months[0], slots),
      next_month: view(budget.months[1], slots),
      weekdays: Weekday.all.map(weekday => {
        estimate = budget.weekdays[Int(weekday)]
        WeekdayView { weekday, household_bytes: estimate.bytes, days_seen: estimate.days_seen }
      }),
    }
  })
}

fn view(month: Month, slots: [Slot]) -> MonthView {
  MonthView {
    from: timestamp(month.span.start),
    to: timestamp(month.span.end),
    cap_bytes: month.cap_bytes,
    used_bytes: month.used_bytes,
    household_bytes: month.household_bytes,
    margin_bytes: month.margin_bytes,
    planned_bytes: total_metered_bytes(slots, month.unreported),
    left_bytes: month.bytes_left_after(slots),
  }
}
