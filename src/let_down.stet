// Promises that are still at risk when their day has passed.
//
// Such a promise counts as due today, like one whose family didn't come. If the two weren't told
// apart, it would take the next laptop to be finished, even from a family that's on track.
//
// `db.let_down` has them as of the last change, and more days may have passed since. So:
// - To say what a change would do, as an offer or a warning does, start from `noted`.
// - To show how things stand, use `db` as it is.
// - In a mutation, leave `db.let_down` alone. Every change ends with `update`, which is called for
//   it by `State.add_to_change`, or by the function in change_checks.stet that finishes it.
import ./impact
import ./state { State }
import ./supply

// A copy of the workshop as the next change would find it, to try that change on. It has just what
// a plan is made from, which lets privacy.stet see that no family is read.
pub fn noted(db: State, now: Moment) -> State {
  State {
    time_zone: db.time_zone,
    laptops: copy db.laptops,
    shifts: copy db.shifts,
    promises: copy db.promises,
    let_down: numbers(db, now),
  }
}

// Whoever was let down `before` a change stays so, unless it gives them new terms, brings their day
// back by setting the time zone, or leaves a laptop free for them today.
pub fn update(before: State, edit db: State, now: Moment) {
  claim identical(db, State { ..old db, let_down: db.let_down })

  db.let_down = numbers(before, now).filter(number => {
    db.promises.get(number)?.terms == before.promises.get(number)?.terms
  })

  if db.let_down.is_empty() { return }
  clock = db.local_time(now)
  db.let_down = db.let_down.filter(number => {
    db.promises.get(number) is some(promise) and promise.terms.day < clock.date
  })

  plan = supply.plan_of(db, clock)
  db.let_down.retain(number => plan.later_days.get(number) != 0)
}

fn numbers(db: State, now: Moment) -> List<Int> {
  clock = db.local_time(now)
  passed = db.open_promises().filter(((_, promise)) => promise.terms.day < clock.date)
  if passed.is_empty() { return [] }
  flagged = impact.at_risk(db, clock)
  passed.map(((number, _)) => number).filter(number => flagged.has(number))
}
