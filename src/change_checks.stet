// Whether a booking, a move or a handover may be saved, going by the rows before and after it. Its
// mutation ends with one of the `finish` functions, and rules.stet asks again of what's saved.
import time
import ./fairness
import ./forecast { horizon }
import ./let_down
import ./meaning
import ./state { State }
import ./supply { plan_of }
import ./turns
import ./waiting_list { line_of, turns_of }

// ## For mutations
//
// A change has to be judged just as it will be saved, so these first update who has been let down.

// Returns whether that promise's booking or move may be saved.
pub fn finish_promise(before: State, edit db: State, now: Moment, number: Int) -> Bool {
  let_down.update(before, edit db, now)
  may_promise(before, db, now, number)
}

// Returns whether the handover may be saved.
pub fn finish_handover(before: State, edit db: State, now: Moment) -> Bool {
  let_down.update(before, edit db, now)
  harms_nobody(before, db, now)
}

// Whether the change is a booking, a move or a handover. The rules' proofs need each of those to
// have passed its check, and main.stet lets a mutation reach that only through the two above.
pub fn needs_finishing(before: State, after: State) -> Bool {
  if after.promises.size() > before.promises.size() { return true }
  not after.promises.all_changes(before.promises, (_, was, now) => {
    was?.terms == now?.terms and now?.outcome is not some(:collected(_))
  })
}

// ## The checks

// Whether a change may give that promise the terms that it has `after`.
pub fn may_promise(before: State, after: State, now: Moment, number: Int) -> Bool {
  // The rules and the mutations both call this, so neither would notice if it skipped the check.
  spec wall_clock = after.local_time(now)
  claim result
    == (after.promises.row(number) is some(saved)
      and 0 <= time.days_between(wall_clock.date, saved.terms.day) <= horizon
      and fairness.may_promise(plan_of(before, wall_clock), plan_of(after, wall_clock), number))

  // The brief's main rule.
  claim if result {
    meaning.raises_only_covered_totals(before, after, wall_clock)
  }

  clock = after.local_time(now)
  promise = after.promises.get(number) else return false
  0 <= time.days_between(clock.date, promise.terms.day) <= horizon
    and fairness.may_promise(plan_of(before, clock), plan_of(after, clock), number)
}

pub fn harms_nobody(before: State, after: State, now: Moment) -> Bool {
  spec wall_clock = after.local_time(now)
  claim result == fairness.harms_nobody(plan_of(before, wall_clock), plan_of(after, wall_clock))

  clock = after.local_time(now)
  fairness.harms_nobody(plan_of(before, clock), plan_of(after, clock))
}

// Whether a change that books a family delays nobody ahead of it on the list. `entry_number` is its
// number there, if it has one.
pub fn keeps_turns(before: State, after: State, now: Moment, entry_number: Int?) -> Bool {
  claim if meaning.still_waiting(before).is_empty() {
    result
  } else {
    result == turns.delays_nobody(
      turns.of(plan_of(before, after.local_time(now)), line_of(before)),
      turns.of(plan_of(after, after.local_time(now)), line_of(after)),
      entry_number,
    )
  }

  if line_of(before).is_empty() { return true }
  clock = after.local_time(now)
  turns.delays_nobody(turns_of(before, clock), turns_of(after, clock), entry_number)
}
