// The earliest day of each family on the waiting list.
//
// Making a new plan for each family and day would take seconds. But a new promise is the newest, so
// it flags nobody, and `fairness.may_promise` comes down to `fits`. turns.tests compares the two.
import ../share/grades { Grade }
import ../share/quantity { Count }
import ./coverage { Ledger, Slot, can_all_be_served, is_enough }
import ./forecast { Day, horizon }
import ./plan { Plan, held, promised, total }

// A family on the list, by its number, which is lower for one that has waited longer.
pub data Need { number: Int, grade: Grade, is_paused: Bool = false }

pub data Turn { need: Need, earliest: Day? }

// The promises that those families would have, if each were booked for its earliest day.
spec fn booked(turns: [Turn]) -> [Slot] {
  turns.flat_map(it => {
    if it.earliest is some(day) { [Slot { grade: it.need.grade, day }] } else { [] }
  })
}

// A laptop is to spare in each total that one more promise adds to.
spec fn has_one_to_spare(stock: [Slot], due: [Slot], new: Slot) -> Bool {
  every day in new.day..=horizon {
    every minimum: Grade {
      if new.grade.suits(minimum) { total(due, day, minimum) < total(stock, day, minimum) }
    }
  }
}

// Whether there's room for a new promise, after the plan's own and those `ahead`.
spec fn fits(plan: Plan, ahead: [Slot], new: Slot) -> Bool {
  is_enough(plan.stock, held(plan) + ahead + [new])
    and has_one_to_spare(plan.stock, promised(plan) + ahead, new)
}

// How many more are finished than promised by one day, of each grade or better.
data Spare { a: Int, b: Int, c: Int }

spec fn are_spares(spares: [Spare], stock: [Slot], due: [Slot]) -> Bool {
  spares.size == horizon + 1 and every day, it in spares {
    it.a == total(stock, day, :a) - total(due, day, :a)
      and it.b == total(stock, day, :b) - total(due, day, :b)
      and it.c == total(stock, day, :c) - total(due, day, :c)
  }
}

fn Spare.has_one_for(self, grade: Grade) -> Bool {
  @c > 0 and (@b > 0 or not grade.suits(:b)) and (@a > 0 or not grade.suits(:a))
}

fn Spare.less(self, grade: Grade) -> Spare {
  match grade {
    :a => Spare { a: @a - 1, b: @b - 1, c: @c - 1 }
    :b => Spare { ..self, b: @b - 1, c: @c - 1 }
    :c => Spare { ..self, c: @c - 1 }
  }
}

fn spares_after(spares: [Spare], new: Slot) -> List<Spare> {
  List.filled_by(spares.size, day => if day < new.day {
    spares[day]
  } else {
    spares[day].less(new.grade)
  })
}

proof fn one_more_is_due(spares: [Spare], stock: [Slot], due: [Slot], new: Slot) {
  require are_spares(spares, stock, due)
  claim are_spares(spares_after(spares, new), stock, due + [new])
}

// The first day when there's room for a new promise, and a laptop to spare from then on.
fn first_day(ledger: Ledger, spares: [Spare], grade: Grade) -> Day? {
  claim every day: Day {
    (result is some(first) and first <= day)
      == (is_enough(ledger.stock, ledger.held + [Slot { grade, day }])
        and every later in day..spares.size { spares[later].has_one_for(grade) })
  }

  with_room = try ledger.first_day_with_room(grade)
  last_short = spares.find_last_where(spare => not spare.has_one_for(grade)) else return with_room
  Day.of(max(Int(with_room), last_short + 1))
}

proof fn spares_are_exact(spares: [Spare], stock: [Slot], due: [Slot], grade: Grade) {
  require are_spares(spares, stock, due)
  claim every day: Day {
    has_one_to_spare(stock, due, Slot { grade, day })
      == every later in day..spares.size { spares[later].has_one_for(grade) }
  }
}

// `line` has the longest waiting first.
pub fn of(plan: Plan, line: [Need]) -> List<Turn> {
  claim result.size == line.size
  claim every i, it in result { it.need == line[i] and waits_least(plan, result[..i], it) }

  // So all of those days can be kept together, with no harm to any promise.
  claim can_all_be_served(plan.stock, held(plan) + booked(result))

  var ledger = plan.ledger(), turns = List<Turn>()
  var spares = List.filled_by(horizon + 1, day => Spare {
    a: plan.finished_by(day, :a) - plan.promised_by(day, :a),
    b: plan.finished_by(day, :b) - plan.promised_by(day, :b),
    c: plan.finished_by(day, :c) - plan.promised_by(day, :c),
  })

  for done, need in line {
    invariant ledger.stock == plan.stock
      and ledger.held == held(plan) + booked(turns)
      and turns.size == done
    invariant are_spares(spares, plan.stock, promised(plan) + booked(turns))

    // A family's day depends only on those ahead, so a later family never changes it.
    invariant every i, it in turns { it.need == line[i] and waits_least(plan, turns[..i], it) }

    earliest = if need.is_paused { none } else { first_day(ledger, spares, need.grade) }
    proof spares_are_exact(spares, plan.stock, promised(plan) + booked(turns), need.grade)
    prove waits_least(plan, turns, Turn { need, earliest })
    if earliest is some(day) {
      new = Slot { grade: need.grade, day }
      proof one_more_is_due(spares, plan.stock, promised(plan) + booked(turns), new)
      _ = ledger.hold(new)
      spares = spares_after(spares, new)
    }

    turns.push(Turn { need, earliest })
  }

  proof coverage.enough_serves_everyone(plan.stock, held(plan) + booked(turns))
  turns
}

// A family's earliest day is the first that fits after those ahead. It has none only if it's
// paused, or if no day fits.
spec fn waits_least(plan: Plan, ahead: [Turn], turn: Turn) -> Bool {
  every day: Day {
    (turn.earliest is some(first) and first <= day)
      == (not turn.need.is_paused
        and fits(plan, booked(ahead), Slot { grade: turn.need.grade, day }))
  }
}

// Whether that family is ahead of the one that's being booked, which has the number `entry_number`.
// If that one isn't on the list, everyone is.
pub fn Need.is_ahead_of(self, entry_number: Int?) -> Bool {
  @number < (entry_number else return true)
}

// Which of those days that many new promises may have, behind the families `ahead`. If they all
// joined the line, the last one's earliest day would be the first with room for them together.
pub fn days_left(plan: Plan, ahead: [Need], grade: Grade, count: Count, days: [Day]) -> List<Day> {
  if ahead.is_empty() { return days }
  line = ahead + List.filled(count, Need { number: 0, grade })
  first = of(plan, line)[line.size - 1].earliest else return []
  days.filter(day => day >= first)
}

// No family ahead of `entry_number` has a later earliest day than it had, or has lost it.
pub fn delays_nobody(before: [Turn], after: [Turn], entry_number: Int?) -> Bool {
  claim result == every was in before {
    if (entry_number is none or entry_number is some(number) and was.need.number < number)
        and was.earliest is some(day) {
      any it in after {
        it.need.number == was.need.number and it.earliest is some(new_day) and new_day <= day
      }
    }
  }

  with_days = after.filter(it => it.earliest is not none)
  before.filter(was => was.need.is_ahead_of(entry_number)).all(was => {
    day = was.earliest else return true
    with_days.any(
      it => it.need.number == was.need.number and it.earliest is some(new_day) and new_day <= day
    )
  })
}
