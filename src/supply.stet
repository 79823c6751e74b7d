// Turns the saved laptops, shifts and promises into a forecast and a plan.
import time { Date }
import zone { LocalTime }
import ./coverage { Slot }
import ./fairness
import ./forecast { Day, Session, horizon }
import ./plan { Booking, Plan }
import ./state { Laptop, Promise, Shift, State }

// A laptop in the workshop, and the day that it's ready if the shifts so far will finish it.
pub data Expected { number: Int, laptop: Laptop, ready: Day? }

// The laptops in the workshop, oldest first. To see what would happen if a shift were canceled,
// pass its id.
pub fn expected(db: State, clock: LocalTime, without_shift: Str = "") -> List<Expected> {
  stock = db.stock()
  queue = stock.map(((_, laptop)) => Size(laptop.minutes_left))
  shifts = upcoming_shifts(db, clock).filter(((id, _)) => id != without_shift)
  sessions = shifts.map(((_, shift)) => session(shift, clock.date))
  ready = forecast.ready_days(queue, sessions)
  List.filled_by(stock.size, i => Expected {
    number: stock[i].0,
    laptop: stock[i].1,
    ready: ready[i],
  })
}

pub fn upcoming_shifts(db: State, clock: LocalTime) -> List<(Text, Shift)> {
  db.shifts_from(clock.date).filter(((_, shift)) => shift.is_to_come(clock))
}

fn session(shift: Shift, today: Date) -> Session {
  Session { day: time.days_between(today, shift.day), minutes: shift.minutes_unspent() }
}

pub fn plan_of(db: State, clock: LocalTime, without_shift: Str = "") -> Plan {
  stock = expected(db, clock, without_shift: without_shift)
    .filter_map(it => Slot { grade: it.laptop.details.grade, day: try it.ready })
  Plan(stock, db.open_promises().map(((number, promise)) => booking(number, promise, clock.date)))
}

// A family that has missed its day may come at any time, so its promise is due today.
fn booking(number: Int, promise: Promise, today: Date) -> Booking {
  day = time.days_between(today, promise.terms.day).clamp(0, horizon)
  Booking { number, slot: Slot { grade: promise.terms.grade, day } }
}

// Whether a change may give that promise the terms that it has `after`.
pub fn may_promise(before: State, after: State, now: Moment, number: Int) -> Bool {
  // The rules and the mutations both call this, so neither would notice if it skipped the check.
  spec wall_clock = after.local_time(now)
  claim if result {
    fairness.may_promise(plan_of(before, wall_clock), plan_of(after, wall_clock), number)
      and after.promises.row(number) is some(saved)
      and time.days_between(wall_clock.date, saved.terms.day) >= 0
  }

  clock = after.local_time(now)
  promise = after.promises.get(number) else return false
  0 <= time.days_between(clock.date, promise.terms.day) <= horizon
    and fairness.may_promise(plan_of(before, clock), plan_of(after, clock), number)
}

pub fn harms_nobody(before: State, after: State, now: Moment) -> Bool {
  spec wall_clock = after.local_time(now)
  claim result == fairness.harms_nobody(plan_of(before, wall_clock), plan_of(after, wall_clock))

  clock = after.local_time(now)
  fairness.harms_nobody(plan_of(before, clock), plan_of(after, clock))
}

// Writes a day for a message, as in "March 9".
pub fn in_words(day: Date) -> Text { "{time.month_names[day.month - 1]} {day.day}" }

pub fn date_of(day: Day, today: Date) -> Date {
  today.plus_days(day) else panic("today is far from the end of the calendar")
}
