// The totals that everyone sees. None of them says who a family is.
import fields
import time { Date }
import server/backend { Now, User }
import ../share/grades { Grade }
import ./access
import ./dates
import ./forecast { horizon }
import ./plan { Plan }
import ./state { State }
import ./supply
import ./turns
import ./waiting_list

// The totals up to and including one day, for one grade and those above it. `at_risk` counts just
// the flagged promises that are due on that day.
pub data DayTotals { day: Date, finished: Int, promised: Int, at_risk: Int }

pub DayTotals is fields.Fields

// Has every day from today to the horizon.
pub data Series { minimum: Grade, days: List<DayTotals> }

pub data Figures {
  on_shelf: Int,
  in_repair: Int,
  minutes_of_work: Int,
  unscheduled: Int,      // the laptops that the shifts so far won't finish
  minutes_offered: Int,  // by the shifts that the forecast reaches
  promised: Int,
  at_risk: Int,
}

// How many families on the waiting list have just that minimum grade, paused or not.
pub data Demand { key minimum: Grade, families: Int }

// `bookable` counts those that have an earliest day. It's none for a volunteer.
pub data WaitingTotals { by_grade: List<Demand>, bookable: Int? }

pub data Overview { today: Date, figures: Figures, series: List<Series>, waiting: WaitingTotals }

export query get(user: User, db: State, now: Now) -> Overview {
  access.permit(user, :look)
  clock = db.local_time(now)
  (stock, plan) = (supply.expected(db, clock), supply.plan_of(db, clock))
  figures = Figures {
    on_shelf: stock.count(it => it.laptop.minutes_left == 0),
    in_repair: stock.count(it => it.laptop.minutes_left > 0),
    minutes_of_work: stock.sum(it => Int(it.laptop.minutes_left)),
    unscheduled: stock.count(it => it.ready is none),
    minutes_offered: supply.sessions(db, clock).sum(session => Int(session.minutes)),
    promised: plan.standings.size,
    at_risk: plan.at_risk().size,
  }

  series = Grade.all.map(minimum => series_of(plan, minimum, clock.date))
  Overview { today: clock.date, figures, series, waiting: waiting_totals(db, user, plan) }
}

fn waiting_totals(db: State, user: User, plan: Plan) -> WaitingTotals {
  line = waiting_list.line_of(db)
  by_grade =
    Grade.all.map(minimum => Demand { minimum, families: line.count(it => it.grade == minimum) })
  if not access.may(user, :casework) { return WaitingTotals { by_grade, bookable: none } }
  WaitingTotals { by_grade, bookable: turns.of(plan, line).count(it => it.earliest is not none) }
}

fn series_of(plan: Plan, minimum: Grade, today: Date) -> Series {
  flagged = plan.standings.filter(it => it.is_at_risk and it.slot.grade.suits(minimum))
  days = List.filled_by(horizon + 1, day => DayTotals {
    day: dates.date_of(day, today),
    finished: plan.finished_by(day, minimum),
    promised: plan.promised_by(day, minimum),
    at_risk: flagged.count(it => it.slot.day == day),
  })

  Series { minimum, days }
}
