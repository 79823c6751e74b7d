// The volunteers' shifts.
import calls
import time { Date, TimeOfDay }
import zone { LocalTime }
import server/backend { Now, Tx, User }
import ./access
import ./account
import ./dates
import ./impact
import ./let_down
import ./state { Shift, State }

const max_days_ahead = 366

pub data ListedShift {
  key id: Text,
  volunteer: Text,
  day: Date,
  starts: TimeOfDay,
  ends: TimeOfDay,
  minutes: Int,
  is_mine: Bool,
  is_canceled: Bool,
  is_over: Bool,
  may_cancel: Bool,
  affected: Int,  // the promises that rely on it, or that its cancellation has left at risk
}

// The shifts from this week's Monday on, in the order that they start.
pub data Rota { today: Date, time_zone: Text, shifts: List<ListedShift> }

export query rota(user: User, db: State, now: Now) -> Rota {
  access.permit(user, :look)
  clock = db.local_time(now)
  rows = db.shifts_from(clock.date.monday())
  affected = impact.affected_by(db, now, rows)
  var shifts = List.filled_by(rows.size, i => {
    (id, shift) = rows[i]
    ListedShift {
      id,
      volunteer: account.name_of(db, shift.volunteer_id),
      day: shift.day,
      starts: shift.starts,
      ends: shift.ends,
      minutes: shift.length(),
      is_mine: access.is_own_shift(user, shift),
      is_canceled: shift.is_canceled(),
      is_over: shift.is_over(clock),
      may_cancel: access.may_cancel(user, shift) and shift.is_to_come(clock),
      affected: affected[i].size,
    }
  })

  shifts.sort_by(shift => (shift.day.day_number(), shift.starts.ms_since_midnight()))
  Rota { today: clock.date, time_zone: db.time_zone, shifts }
}

pub type Weeks = Int where 1 <= it <= 12, "Choose from 1 to 12 weeks."

// Adds the same shift in each of that many weeks. If one of them can't be added, none is.
export mutation add(
  user: User,
  edit db: State,
  edit tx: Tx,
  day: Date,
  starts: TimeOfDay,
  ends: TimeOfDay,
  weeks: Weeks = 1,
) {
  access.permit_new_shift(user, tx)
  if ends <= starts {
    fail calls.invalid("A shift has to end after it starts.", field: "ends")
  }

  check_start(day, starts, db.local_time(tx.now))
  for week in 0..weeks {
    invariant if (old db).has_no_double_shift() { db.has_no_double_shift() }

    repeat_day = day.plus_days(7 * week) else panic("that's within two years of today")
    shift = Shift { volunteer_id: user.id, day: repeat_day, starts, ends }
    if db.shifts_on(user.id, shift.day).any(((_, other)) => other.overlaps(shift)) {
      fail calls.invalid("You already have a shift at that time on {dates.in_words(shift.day)}.")
    }

    db.shifts.insert(tx.new_id(), shift)
  }
}

fn check_start(day: Date, starts: TimeOfDay, clock: LocalTime) {
  if day < clock.date { fail calls.invalid("That day has passed.", field: "day") }
  if day == clock.date and starts < clock.time {
    fail calls.invalid("That time has passed. Enter just the part that's to come.", field: "starts")
  }

  if time.days_between(clock.date, day) > max_days_ahead {
    fail calls.invalid("Enter shifts up to a year ahead.", field: "day")
  }
}

// A shift's day and times never change, so its id is enough to say what the person saw.
export mutation cancel(user: User, edit db: State, now: Now, id: Text) {
  shift = access.shift_to_cancel(db, user, id)
  if shift.is_canceled() { return }
  if shift.is_over(db.local_time(now)) { fail calls.invalid("That shift is already over.") }
  cancel_together(edit db, [(id, shift)], now)
}

fn upcoming(db: State, volunteer_id: Str, clock: LocalTime) -> List<(Text, Shift)> {
  db.shifts_from(clock.date).filter(((_, shift)) => {
    shift.volunteer_id == volunteer_id and shift.is_to_come(clock)
  })
}

// For someone who has stopped volunteering, so that nobody counts on their hours.
pub fn cancel_all(edit db: State, volunteer_id: Str, now: Moment) {
  theirs = upcoming(db, volunteer_id, db.local_time(now))
  cancel_together(edit db, theirs, now)
}

// How many shifts would be canceled, and how many promises on track would then be at risk.
pub data Loss { shifts: Int, promises: Int }

// What `cancel_all` would do.
pub fn loss_of_all(db: State, volunteer_id: Str, now: Moment) -> Loss {
  clock = db.local_time(now)
  (theirs, already) = (upcoming(db, volunteer_id, clock), impact.at_risk(db, clock))
  var after = let_down.noted(db, now)

  // allow(lost-edit): this is a dry run.
  for (id, _) in theirs { after.shifts.remove(id) }
  flagged = impact.at_risk(after, clock)
  Loss { shifts: theirs.size, promises: flagged.count(number => not already.has(number)) }
}

// The shifts are in order of their days.
fn cancel_together(edit db: State, rows: [(Text, Shift)], now: Moment) {
  claim identical(db, State { ..old db, shifts: db.shifts, setbacks: db.setbacks })

  for number, id in causes_if_canceled(db, rows, now) { db.setbacks.put(number, id) }
  for (id, shift) in rows { db.shifts.put(id, Shift { ..shift, canceled_at: now }) }
}

// Each promise that would go from on track to at risk, and the shift that it would name. However
// many there are, this has to finish, so a day's last shift takes the blame for all of that day's.
fn causes_if_canceled(db: State, rows: [(Text, Shift)], now: Moment) -> Map<Int, Text> {
  clock = db.local_time(now)
  already = impact.at_risk(db, clock)
  var after = let_down.noted(db, now), causes = Map<Int, Text>()
  for i, (id, shift) in rows {
    if not impact.is_in_forecast(shift, clock) { continue }

    // allow(lost-edit): this is a dry run.
    after.shifts.remove(id)
    if i + 1 == rows.size or rows[i + 1].1.day != shift.day {
      flagged = impact.at_risk(after, clock).filter(number => not already.has(number))
      causes = Map.of(flagged, number => (number, causes.get(number) else id))
    }
  }

  causes
}
