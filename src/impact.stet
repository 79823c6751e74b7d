// Which promises depend on a shift, and which ones a canceled shift has put at risk.
import time { Date }
import zone { LocalTime }
import server/backend { Now, User }
import ../share/grades { Grade }
import ./access
import ./state { Shift, State }
import ./supply

// The promises that are on track, but wouldn't be without that shift.
pub fn relying_on(db: State, clock: LocalTime, shift_id: Str) -> List<Int> {
  already = supply.plan_of(db, clock).at_risk()
  supply.plan_of(db, clock, without_shift: shift_id).at_risk().filter(it => not already.has(it))
}

// The promises that were put at risk when that shift was canceled, and still are.
pub fn set_back_by(db: State, clock: LocalTime, shift_id: Str) -> List<Int> {
  supply.plan_of(db, clock).at_risk().filter(number => db.setbacks.get(number) == shift_id)
}

pub fn affected_by(db: State, clock: LocalTime, id: Str, shift: Shift) -> List<Int> {
  if shift.is_canceled() { return set_back_by(db, clock, id) }
  if shift.is_over(clock) { [] } else { relying_on(db, clock, id) }
}

// Once a promise is back on track, a later flag mustn't be blamed on the same shift.
pub fn forget_recovered(edit db: State, now: Moment) {
  if db.setbacks.size() == 0 { return }
  at_risk = supply.plan_of(db, db.local_time(now)).at_risk()
  for number in db.setbacks.all().keys() {
    if not at_risk.has(number) { db.setbacks.remove(number) }
  }
}

// `family` is none for a volunteer.
pub data Affected { key number: Int, grade: Grade, day: Date, family: Text? }

export query of_shift(user: User, db: State, now: Now, id: Text) -> List<Affected> {
  shift = access.shift(db, user, id)
  affected_by(db, db.local_time(now), id, shift).map(number => {
    terms = (db.promises.get(number) else panic("the plan has only saved promises")).terms
    Affected {
      number,
      grade: terms.grade,
      day: terms.day,
      family: access.family_name(db, user, number),
    }
  })
}
