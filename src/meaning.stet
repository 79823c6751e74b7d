// What the saved rows mean, in the words of NOTES.md. supply.stet is proved to agree with this.
//
// None of it runs. It reads whole tables and plain fields, and must not call the code that it
// checks, or one slip would change both.
import time { Date, days_between }
import zone { LocalTime }
import ../share/grades { Grade }
import ./state { Laptop, Shift, State }

// A shift counts until it ends, less the work that has been logged during it.
pub spec fn minutes_to_give(shift: Shift, clock: LocalTime) -> Int {
  days_away = days_between(clock.date, shift.day)
  has_ended = days_away < 0 or (days_away == 0 and shift.ends <= clock.time)
  length = (shift.ends.ms_since_midnight() - shift.starts.ms_since_midnight()) / 60_000
  if shift.canceled_at is not none or has_ended { 0 } else { max(0, length - shift.minutes_logged) }
}

// The work that's to be done before that day, which is counted from today. `without` is the id of
// a shift to leave out.
pub spec fn minutes_offered(db: State, clock: LocalTime, without: Text?, day: Int) -> Int {
  db.shifts.entries().sum(((id, shift)) => {
    is_counted = days_between(clock.date, shift.day) < day and without != id
    if is_counted { minutes_to_give(shift, clock) } else { 0 }
  })
}

// The older laptop was donated first, or on the same day and recorded first.
pub spec fn is_older(one: (Int, Laptop), other: (Int, Laptop)) -> Bool {
  gap = days_between(one.1.details.donated_on, other.1.details.donated_on)
  gap > 0 or (gap == 0 and one.0 < other.0)
}

pub spec fn in_stock(db: State) -> [(Int, Laptop)] {
  db.laptops.entries().filter(((_, laptop)) => laptop.whereabouts is :in_stock)
}

// The work that's left on that laptop, and on every older one.
pub spec fn minutes_needed(db: State, row: (Int, Laptop)) -> Int {
  in_stock(db).sum(other => if is_older(row, other) { 0 } else { other.1.minutes_left })
}

pub spec fn is_ready_by(
  db: State,
  clock: LocalTime,
  without: Text?,
  row: (Int, Laptop),
  day: Int,
) -> Bool {
  row.1.minutes_left == 0 or minutes_needed(db, row) <= minutes_offered(db, clock, without, day)
}
