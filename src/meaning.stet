// What the saved rows mean, in the words of NOTES.md. The code is proved to agree with this.
//
// None of it runs. It reads whole tables and plain fields, and must not call the code that it
// checks, or one slip would change both.
import time { Date, days_between }
import zone { LocalTime }
import ../share/grades { Grade }
import ./forecast { Day, horizon }
import ./state { Entry, Laptop, Promise, Shift, State, Terms }

// A shift counts until it ends, less the work that has been logged during it.
pub spec fn minutes_to_give(shift: Shift, clock: LocalTime) -> Int {
  days_away = days_between(clock.date, shift.day)
  has_ended = days_away < 0 or (days_away == 0 and shift.ends <= clock.time)
  length = (shift.ends.ms_since_midnight() - shift.starts.ms_since_midnight()) / 60_000
  if shift.canceled_at is not none or has_ended { 0 } else { max(0, length - shift.minutes_logged) }
}

// The work that's to be done before that day, which is counted from today. `without` is the id of
// a shift to leave out.
pub spec fn minutes_offered(db: State, clock: LocalTime, without: Text?, day: Int) -> Int {
  db.shifts.entries().sum(((id, shift)) => {
    is_counted = days_between(clock.date, shift.day) < day and without != id
    if is_counted { minutes_to_give(shift, clock) } else { 0 }
  })
}

// The older laptop was donated first, or on the same day and recorded first.
pub spec fn is_older(one: (Int, Laptop), other: (Int, Laptop)) -> Bool {
  gap = days_between(one.1.details.donated_on, other.1.details.donated_on)
  gap > 0 or (gap == 0 and one.0 < other.0)
}

pub spec fn in_stock(db: State) -> [(Int, Laptop)] {
  db.laptops.entries().filter(((_, laptop)) => laptop.whereabouts is :in_stock)
}

// A laptop waits for its own work, and for that of every older one.
pub spec fn minutes_behind(row: (Int, Laptop), other: (Int, Laptop)) -> Int {
  if is_older(row, other) { 0 } else { other.1.minutes_left }
}

pub spec fn minutes_needed(db: State, row: (Int, Laptop)) -> Int {
  in_stock(db).sum(other => minutes_behind(row, other))
}

pub spec fn is_ready_by(
  db: State,
  clock: LocalTime,
  without: Text?,
  row: (Int, Laptop),
  day: Int,
) -> Bool {
  row.1.minutes_left == 0 or minutes_needed(db, row) <= minutes_offered(db, clock, without, day)
}

// How many laptops of that grade or better are ready by that day.
pub spec fn finished_by(
  db: State,
  clock: LocalTime,
  without: Text?,
  day: Int,
  minimum: Grade,
) -> Int {
  in_stock(db).count(row => {
    Int(row.1.details.grade) >= Int(minimum) and is_ready_by(db, clock, without, row, day)
  })
}

// Oldest first, since a table is in the order of its keys.
pub spec fn open_promises(db: State) -> [(Int, Promise)] {
  db.promises.entries().filter(((_, promise)) => promise.outcome is :open)
}

// A promise whose day has passed is due today. A change of time zone can leave one just past the
// horizon, and it's then due on the last day.
pub spec fn due(promise: Promise, clock: LocalTime) -> Int {
  min(max(0, days_between(clock.date, promise.terms.day)), horizon)
}

// How many open promises need a laptop of that grade or better by that day.
pub spec fn promised_by(db: State, clock: LocalTime, day: Int, minimum: Grade) -> Int {
  open_promises(db).count(((_, promise)) => {
    Int(promise.terms.grade) >= Int(minimum) and due(promise, clock) <= day
  })
}

// The longest waiting first.
pub spec fn still_waiting(db: State) -> [(Int, Entry)] {
  db.waiting_list.entries().filter(((_, entry)) => entry.progress is :waiting)
}

// ## The brief's main rule
//
// "A new promise never makes promised laptops outnumber suitable finished ones on any day."
// Two claims carry it:
// - `booking.book` and `booking.book_waiting` each claim `is_covered_from` of what they promise.
// - `change_checks.may_promise` claims `raises_only_covered_totals`, and rules.stet proves that
//   every booking or move passes that check, whichever mutation makes it.

spec fn is_covered(db: State, clock: LocalTime, day: Int, minimum: Grade) -> Bool {
  promised_by(db, clock, day, minimum) <= finished_by(db, clock, none, day, minimum)
}

// There are enough finished laptops for each total that a promise with those terms counts in.
pub spec fn is_covered_from(db: State, clock: LocalTime, terms: Terms) -> Bool {
  every day: Day {
    every minimum: Grade {
      if days_between(clock.date, terms.day) <= day and Int(terms.grade) >= Int(minimum) {
        is_covered(db, clock, day, minimum)
      }
    }
  }
}

// Supply may have fallen below a total already, but a change never adds to such a total.
pub spec fn raises_only_covered_totals(before: State, after: State, clock: LocalTime) -> Bool {
  every day: Day {
    every minimum: Grade {
      promised_by(after, clock, day, minimum) <= promised_by(before, clock, day, minimum)
        or is_covered(after, clock, day, minimum)
    }
  }
}
