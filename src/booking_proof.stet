// Proves that laptops which are booked in turn pass the checks as one change. None of it runs.
import ./change_checks { keeps_turns, may_promise }
import ./fairness
import ./state { State }
import ./supply { plan_of }

// Nothing differs but the promises, their families and who has been let down.
pub spec fn differs_only_in_promises(before: State, after: State) -> Bool {
  identical(after, State {
    ..before,
    promises: after.promises,
    families: after.families,
    let_down: after.let_down,
  })
}

// Two bookings that each pass `may_promise` also pass it as one change.
pub proof fn promises_add_up(
  start: State,
  middle: State,
  end: State,
  now: Moment,
  earlier: Int,
  later: Int,
) {
  require may_promise(start, middle, now, earlier) and may_promise(middle, end, now, later)
  require differs_only_in_promises(middle, end)
    and end.promises.row(earlier) == middle.promises.row(earlier)
  claim may_promise(start, end, now, earlier) and may_promise(start, end, now, later)

  spec clock = end.local_time(now)
  fairness.checks_add_up(
    plan_of(start, clock),
    plan_of(middle, clock),
    plan_of(end, clock),
    earlier,
    later,
  )
}

// The same goes for `keeps_turns`.
pub proof fn turns_add_up(start: State, middle: State, end: State, now: Moment) {
  require keeps_turns(start, middle, now, none) and keeps_turns(middle, end, now, none)
  require differs_only_in_promises(start, middle) and differs_only_in_promises(middle, end)
  claim keeps_turns(start, end, now, none)
}
