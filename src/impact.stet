// Which promises depend on a shift, and which ones a canceled shift has put at risk.
import time { Date }
import zone { LocalTime }
import server/backend { Now, User }
import ../share/grades { Grade }
import ./access
import ./forecast { horizon }
import ./let_down
import ./state { Shift, State }
import ./supply

pub fn at_risk(db: State, clock: LocalTime) -> List<Int> { supply.plan_of(db, clock).at_risk() }

// The promises that each of those shifts affects. For one that's to come, they're on track but
// wouldn't be without it. For a canceled one, they're at risk and name it as the cause.
pub fn affected_by(db: State, now: Moment, shifts: [(Text, Shift)]) -> List<List<Int>> {
  (clock, noted) = (db.local_time(now), let_down.noted(db, now))
  (flagged, work) = (at_risk(db, clock), supply.sessions(noted, clock))
  var blamed = Map<Text, List<Int>>()
  for number in flagged {
    if db.setbacks.get(number) is some(id) { blamed.get_or_insert(id, []).push(number) }
  }

  // Shifts that give as many minutes on the same day affect the same promises, so they share a
  // plan.
  var relying = Map<(Date, Int), List<Int>>(), affected = List<List<Int>>()
  for (id, shift) in shifts {
    if not is_in_forecast(shift, clock) {
      affected.push(blamed.get(id) else [])
      continue
    }

    gift = (shift.day, shift.minutes_unspent())
    if not relying.has(gift) {
      without_it = supply.plan_without(noted, clock, work, id).at_risk()
      relying[gift] = without_it.filter(number => not flagged.has(number))
    }

    affected.push(relying[gift])
  }

  affected
}

pub fn is_in_forecast(shift: Shift, clock: LocalTime) -> Bool {
  shift.is_to_come(clock) and time.days_between(clock.date, shift.day) < horizon
}

// A promise forgets the shift that flagged it when a change rescues it, moves it or closes it. One
// that passing time has put back on track doesn't, since that may last only until work is logged.
pub fn forget_causes(before: State, edit db: State, now: Moment) {
  if db.setbacks.size() == 0 { return }
  was_flagged = at_risk(before, before.local_time(now))
  flagged = at_risk(db, db.local_time(now))
  for number in db.setbacks.all().keys() {
    is_rescued = was_flagged.has(number) and not flagged.has(number)
    is_moved_or_closed = db.promises.get(number) != before.promises.get(number)
    if is_rescued or is_moved_or_closed { db.setbacks.remove(number) }
  }
}

// `family` is none for a volunteer.
pub data Affected { key number: Int, grade: Grade, day: Date, family: Text? }

export query of_shift(user: User, db: State, now: Now, id: Text) -> List<Affected> {
  shift = access.shift(db, user, id)
  affected_by(db, now, [(id, shift)])[0].map(number => {
    terms = (db.promises.get(number) else panic("the plan has only saved promises")).terms
    Affected {
      number,
      grade: terms.grade,
      day: terms.day,
      family: access.family_name(db, user, number),
    }
  })
}
