import ./coverage { Soon }
import ./fairness { small_plan }
import ./plan { Booking, plan_of }

// The families are numbered from 1, and a true pauses one.
fn line_of(families: [(Grade, Bool)]) -> List<Need> {
  List.filled_by(min(families.size, 5), i => Need {
    number: i + 1,
    grade: families[i].0,
    is_paused: families[i].1,
  })
}

fn earliest(plan: Plan, grades: [Grade]) -> List<Day?> {
  of(plan, line_of(grades.map(grade => (grade, false)))).map(it => it.earliest)
}

test "each family gets the first day that those ahead leave, and one with none holds nobody back" {
  expect earliest(plan_of([(:b, 1), (:b, 3)], []), [:a, :b, :c, :c]) == [none, 1, 3, none]
  expect earliest(plan_of([(:a, 0), (:c, 2)], []), [:c, :a, :c]) == [0, none, 2]
  expect earliest(plan_of([], []), [:c]) == [none]
}

test "a family that's paused has no day, and holds nobody back" {
  line = line_of([(:b, true), (:b, false)])
  expect of(plan_of([(:b, 1)], []), line).map(it => it.earliest) == [none, 1]
}

test "promises come before the list, even those at risk" {
  expect earliest(plan_of([(:b, 2), (:b, 3)], [(:b, 1)]), [:b, :b]) == [3, none]

  // No A is coming, but that promise still counts against the C.
  expect earliest(plan_of([(:c, 0), (:c, 3)], [(:a, 2)]), [:c, :c]) == [3, none]
}

fn drawn_plan(stock: [(Grade, Soon)], promised: [(Grade, Soon)], let_down: Set<Soon>) -> Plan {
  drawn = small_plan(stock, promised)
  bookings = drawn.bookings()
    .map(it => Booking { ..it, is_let_down: it.slot.day == 0 and let_down.has(it.number % 4) })

  Plan(drawn.stock, bookings)
}

test "an earliest day is the first on offer, once each family ahead is booked for its own" (
  stock: List<(Grade, Soon)>,
  promised: List<(Grade, Soon)>,
  let_down: Set<Soon>,
  families: List<(Grade, Bool)>,
) {
  var plan = drawn_plan(stock, promised, let_down)
  for Turn { need, earliest: first } in of(plan, line_of(families)) {
    number = 100 + need.number
    offered = if need.is_paused { [] } else { fairness.open_days(plan, number, need.grade) }
    expect first == offered.first()
    day = first else continue
    expect offered.size == horizon + 1 - day
    plan = plan.with_bookings([Booking { number, slot: Slot { grade: need.grade, day } }])
  }
}

test "a day is left on offer just when booking it would delay nobody ahead" (
  stock: List<(Grade, Soon)>,
  promised: List<(Grade, Soon)>,
  let_down: Set<Soon>,
  families: List<(Grade, Bool)>,
  grade: Grade,
  position: Soon?,
) {
  (plan, line) = (drawn_plan(stock, promised, let_down), line_of(families))
  number = position.map(it => it + 1)
  allowed = fairness.open_days(plan, 99, grade).filter(day => day <= 4 or day == horizon)
  harmless = allowed.filter(day => {
    after = plan.with_bookings([Booking { number: 99, slot: Slot { grade, day } }])
    delays_nobody(of(plan, line), of(after, line.filter(it => it.number != number)), number)
  })

  expect days_left(plan, line.filter(it => it.is_ahead_of(number)), grade, 1, allowed) == harmless
}

// `more` adds to the drawn stock, which seldom has four laptops to spare.
test "a day is offered for several just when each could be booked in turn, and delay nobody" (
  stock: List<(Grade, Soon)>,
  more: [(Grade, Soon); 5],
  promised: List<(Grade, Soon)>,
  let_down: Set<Soon>,
  families: List<(Grade, Bool)>,
  grade: Grade,
  count: Count,
) {
  (drawn, line) = (drawn_plan(stock, promised, let_down), line_of(families))
  plan = Plan(drawn.stock + plan_of(more, []).stock, drawn.bookings())
  open = fairness.open_days(plan, 99, grade, count: count)
  left = days_left(plan, line, grade, count, open)
  for day in [0, 1, 2, 3, 4, horizon] {
    var before = copy plan, is_fair = true, keeps_turns = true
    for number in 99..99 + count {
      after = before.with_bookings([Booking { number, slot: Slot { grade, day } }])
      is_fair = is_fair and fairness.may_promise(before, after, number)
      keeps_turns = keeps_turns and delays_nobody(of(before, line), of(after, line), none)
      before = after
    }

    expect open.has(day) == is_fair and left.has(day) == (is_fair and keeps_turns)
  }
}
