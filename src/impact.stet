// Which promises depend on a shift, and which ones a canceled shift has put at risk.
import time { Date }
import zone { LocalTime }
import server/backend { Now, User }
import ../share/grades { Grade }
import ./access
import ./state { Shift, State }
import ./supply

pub fn at_risk(db: State, clock: LocalTime) -> List<Int> { supply.plan_of(db, clock).at_risk() }

// For a shift that's to come, these are the promises that are on track but wouldn't be without it.
// For a canceled one, they're those that it put at risk and that still are. `flagged` is what
// `at_risk` returns, which a caller with many shifts works out once.
pub fn affected_by(
  db: State,
  clock: LocalTime,
  flagged: [Int],
  id: Str,
  shift: Shift,
) -> List<Int> {
  if shift.is_canceled() {
    return flagged.filter(number => db.setbacks.get(number) == id)
  }

  if shift.is_over(clock) { return [] }
  supply.plan_of(db, clock, without_shift: id).at_risk().filter(number => not flagged.has(number))
}

// Once a promise is back on track, a later flag mustn't be blamed on the same shift. Passing time
// can put it back on track with nothing having been saved, so this looks before the change too.
pub fn forget_recovered(before: State, edit db: State, now: Moment) {
  if db.setbacks.size() == 0 { return }
  was_flagged = at_risk(before, before.local_time(now))
  flagged = at_risk(db, db.local_time(now))
  for (number, id) in db.setbacks.all().to_list() {
    had_recovered = before.setbacks.get(number) == id and not was_flagged.has(number)
    if had_recovered or not flagged.has(number) { db.setbacks.remove(number) }
  }
}

// `family` is none for a volunteer.
pub data Affected { key number: Int, grade: Grade, day: Date, family: Text? }

export query of_shift(user: User, db: State, now: Now, id: Text) -> List<Affected> {
  shift = access.shift(db, user, id)
  clock = db.local_time(now)
  affected_by(db, clock, at_risk(db, clock), id, shift).map(number => {
    terms = (db.promises.get(number) else panic("the plan has only saved promises")).terms
    Affected {
      number,
      grade: terms.grade,
      day: terms.day,
      family: access.family_name(db, user, number),
    }
  })
}
