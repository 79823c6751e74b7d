// What the claims in booking.stet mean, and the steps that prove them. None of it runs.
part of booking

// The numbers from `first` up to `next` are new, and each has that promise and that family.
spec fn has_added(
  before: State,
  after: State,
  first: Int,
  next: Int,
  promise: Promise,
  family: FamilyDetails,
) -> Bool {
  every number: Int {
    if first <= number < next {
      before.promises.row(number) is none
        and after.promises.row(number) == promise
        and after.families.row(number) == access.seal(family)
    } else {
      identical(after.promises.row(number), before.promises.row(number))
        and identical(after.families.row(number), before.families.row(number))
    }
  }
}

// Nothing differs but the promises, their families and who has been let down.
spec fn differs_only_in_promises(before: State, after: State) -> Bool {
  identical(after, State {
    ..before,
    promises: after.promises,
    families: after.families,
    let_down: after.let_down,
  })
}

// The promises from `first` up to `next` pass their checks as one change, however
// `impact.forget_causes` then edits `setbacks`.
spec fn pass_together(before: State, after: State, now: Moment, first: Int, next: Int) -> Bool {
  every saved: State {
    if identical(saved, State { ..after, setbacks: saved.setbacks }) {
      change_checks.keeps_turns(before, saved, now, none)
        and every number in first..next { change_checks.may_promise(before, saved, now, number) }
    }
  }
}

// The promises from `first` up to `next`, which `book` has made so far, keep the rules as one
// change.
spec fn keep_the_rules(before: State, after: State, first: Int, next: Int, made: Promise) -> Bool {
  now = made.booked_at
  differs_only_in_promises(before, after)
    and every number in first..next { change_checks.may_promise(before, after, now, number) }
    and if next == first {
      identical(after, before)
    } else {
      change_checks.keeps_turns(before, after, now, none)
        and meaning.is_covered_from(after, before.local_time(now), made.terms)
    }
}

// A new promise adds to each total from its day on.
proof fn new_promise_counts(before: State, after: State, clock: LocalTime, number: Int) {
  require before.promises.row(number) is none
    and after.promises.differs_only_at(before.promises, number)
  claim every day: Day {
    every minimum: Grade {
      if after.promises.row(number) is some(new)
          and new.outcome is :open
          and time.days_between(clock.date, new.terms.day) <= day
          and new.terms.grade.suits(minimum) {
        meaning.promised_by(after, clock, day, minimum)
          > meaning.promised_by(before, clock, day, minimum)
      }
    }
  }
}

// Two bookings that each pass `may_promise` also pass it as one change.
proof fn promises_add_up(
  start: State,
  middle: State,
  end: State,
  now: Moment,
  earlier: Int,
  later: Int,
) {
  require change_checks.may_promise(start, middle, now, earlier)
    and change_checks.may_promise(middle, end, now, later)
  require differs_only_in_promises(middle, end)
    and end.promises.row(earlier) == middle.promises.row(earlier)
  claim change_checks.may_promise(start, end, now, earlier)
    and change_checks.may_promise(start, end, now, later)

  spec clock = end.local_time(now)
  fairness.checks_add_up(
    supply.plan_of(start, clock),
    supply.plan_of(middle, clock),
    supply.plan_of(end, clock),
    earlier,
    later,
  )
}

// The same goes for `keeps_turns`.
proof fn turns_add_up(start: State, middle: State, end: State, now: Moment) {
  require change_checks.keeps_turns(start, middle, now, none)
    and change_checks.keeps_turns(middle, end, now, none)
  require differs_only_in_promises(start, middle) and differs_only_in_promises(middle, end)
  claim change_checks.keeps_turns(start, end, now, none)
}
