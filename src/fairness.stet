// Which days may be promised, and which laptops may be handed over, without harm to other promises.
import ../share/grades { Grade }
import ../share/quantity { Count }
import ./coverage { Slot }
import ./forecast { Day, horizon }
import ./plan { Booking, Plan, promised, total }

spec fn is_flagged(plan: Plan, number: Int) -> Bool {
  any it in plan.standings { it.number == number and it.is_at_risk }
}

spec fn waits_no_longer(before: Plan, after: Plan, number: Int) -> Bool {
  if before.later_days.get(number) is some(day) {
    after.later_days.get(number) is some(new_day) and new_day <= day
  }
}

// No promise is newly at risk, and none that's still at risk has to wait longer.
pub fn harms_nobody(before: Plan, after: Plan) -> Bool {
  claim result == every number: Int {
    if is_flagged(after, number) {
      is_flagged(before, number) and waits_no_longer(before, after, number)
    }
  }

  already = before.at_risk()
  after.at_risk().all(number => already.has(number) and wait(after, number) <= wait(before, number))
}

fn wait(plan: Plan, number: Int) -> Int { Int(plan.later_days.get(number) else return horizon + 1) }

// On every day, either no more is promised than before, or there are enough finished laptops. This
// is `meaning.raises_only_covered_totals`, for two plans.
spec fn never_outnumbers(before: Plan, after: Plan, minimum: Grade) -> Bool {
  every day in 0..=horizon {
    total(promised(after), day, minimum) <= total(promised(before), day, minimum)
      or total(promised(after), day, minimum) <= total(after.stock, day, minimum)
  }
}

fn adds_no_shortfall(before: Plan, after: Plan, minimum: Grade) -> Bool {
  claim result == never_outnumbers(before, after, minimum)

  for day in 0..=horizon {
    (due, was_due) = (after.promised_by(day, minimum), before.promised_by(day, minimum))
    if due > was_due and due > after.finished_by(day, minimum) { return false }
  }

  true
}

// Whether the promise with that number may be booked or moved, so that the plan goes from `before`
// to `after`.
pub fn may_promise(before: Plan, after: Plan, number: Int) -> Bool {
  claim result
    == (not is_flagged(after, number)
      and harms_nobody(before, after)
      and every minimum: Grade { never_outnumbers(before, after, minimum) })

  not after.at_risk().has(number)
    and harms_nobody(before, after)
    and adds_no_shortfall(before, after, :a)
    and adds_no_shortfall(before, after, :b)
    and adds_no_shortfall(before, after, :c)
}

// Two bookings that each pass the check also pass it as one change.
pub proof fn checks_add_up(start: Plan, middle: Plan, end: Plan, earlier: Int, later: Int) {
  require may_promise(start, middle, earlier) and may_promise(middle, end, later)
  require every day: Day {
    every minimum: Grade {
      total(middle.stock, day, minimum) == total(end.stock, day, minimum)
    }
  }

  claim may_promise(start, end, earlier) and may_promise(start, end, later)
}

// Whether that many promises may be made one after another, with the numbers from `first` on. The
// last is flagged if any is, and none undoes another's harm, so one plan stands for them all.
fn may_promise_each(plan: Plan, first: Int, slot: Slot, count: Count) -> Bool {
  after = plan.with_bookings(List.filled_by(count, i => Booking { number: first + i, slot }))
  may_promise(plan, after, first + count - 1)
}

// The days that can be offered for that many laptops. If `number` is already in the plan, that
// promise is being moved, and it keeps its place in line.
pub fn open_days(plan: Plan, number: Int, grade: Grade, count: Count = 1) -> List<Day> {
  var days = List<Day>()
  for day in 0..=horizon {
    if may_promise_each(plan, number, Slot { grade, day }, count) { days.push(day) }
  }

  days
}

// Whether some day could be offered if the other promises at risk were left out. With those gone a
// later day never has less room, so the last one decides.
pub fn has_day_but_for_risks(plan: Plan, number: Int, grade: Grade, count: Count) -> Bool {
  flagged = plan.at_risk()
  kept = plan.bookings().filter(it => it.number == number or not flagged.has(it.number))
  may_promise_each(Plan(plan.stock, kept), number, Slot { grade, day: horizon }, count)
}

// Whether that family may take a finished laptop of that grade today.
pub fn may_take(plan: Plan, number: Int, grade: Grade) -> Bool {
  shelved = plan.stock.find(Slot { grade, day: 0 }) else return false
  var stock = copy plan.stock
  _ = stock.remove(shelved)
  harms_nobody(plan, Plan(stock, plan.bookings().filter(it => it.number != number)))
}
