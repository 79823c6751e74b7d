// Which promises depend on a shift, and which ones a canceled shift has put at risk.
import time { Date }
import zone { LocalTime }
import server/backend { Now, User }
import ../share/grades { Grade }
import ./access
import ./forecast { horizon }
import ./state { Shift, State }
import ./supply

pub fn at_risk(db: State, clock: LocalTime) -> List<Int> { supply.plan_of(db, clock).at_risk() }

// The promises that each of those shifts affects. For one that's to come, they're on track but
// wouldn't be without it. For a canceled one, it put them at risk and they still are.
pub fn affected_by(db: State, clock: LocalTime, shifts: [(Text, Shift)]) -> List<List<Int>> {
  (flagged, work) = (at_risk(db, clock), supply.sessions(db, clock))
  var blamed = Map<Text, List<Int>>()
  for number in flagged {
    if db.setbacks.get(number) is some(id) { blamed.get_or_insert(id, []).push(number) }
  }

  // Shifts that give as many minutes on the same day affect the same promises, so they share a
  // plan.
  var relying = Map<(Date, Int), List<Int>>(), affected = List<List<Int>>()
  for (id, shift) in shifts {
    if not is_in_forecast(shift, clock) {
      affected.push(blamed.get(id) else [])
      continue
    }

    gift = (shift.day, shift.minutes_unspent())
    if not relying.has(gift) {
      without_it = supply.plan_without(db, clock, work, id).at_risk()
      relying[gift] = without_it.filter(number => not flagged.has(number))
    }

    affected.push(relying[gift])
  }

  affected
}

pub fn is_in_forecast(shift: Shift, clock: LocalTime) -> Bool {
  shift.is_to_come(clock) and time.days_between(clock.date, shift.day) < horizon
}

// Names that canceled shift as the cause of each flag but those that were there `earlier`. Returns
// the promises that are now at risk.
pub fn blame(edit db: State, clock: LocalTime, id: Str, earlier: [Int]) -> List<Int> {
  claim identical(db, State { ..old db, setbacks: db.setbacks })

  flagged = at_risk(db, clock)
  for number in flagged {
    if not earlier.has(number) { db.setbacks.put(number, id) }
  }

  flagged
}

// Once a promise is back on track, a later flag mustn't be blamed on the same shift. Passing time
// can put it back on track with nothing having been saved, so this looks before the change too.
pub fn forget_recovered(before: State, edit db: State, now: Moment) {
  if db.setbacks.size() == 0 { return }
  was_flagged = at_risk(before, before.local_time(now))
  flagged = at_risk(db, db.local_time(now))
  for (number, id) in db.setbacks.all().to_list() {
    had_recovered = before.setbacks.get(number) == id and not was_flagged.has(number)
    if had_recovered or not flagged.has(number) { db.setbacks.remove(number) }
  }
}

// `family` is none for a volunteer.
pub data Affected { key number: Int, grade: Grade, day: Date, family: Text? }

export query of_shift(user: User, db: State, now: Now, id: Text) -> List<Affected> {
  shift = access.shift(db, user, id)
  clock = db.local_time(now)
  affected_by(db, clock, [(id, shift)])[0].map(number => {
    terms = (db.promises.get(number) else panic("the plan has only saved promises")).terms
    Affected {
      number,
      grade: terms.grade,
      day: terms.day,
      family: access.family_name(db, user, number),
    }
  })
}
