import ./coverage { Soon, can_serve }
import ./plan { plan_of }

fn first_open_day(plan: Plan, number: Int, grade: Grade) -> Day? {
  open_days(plan, number, grade).first()
}

test "a day isn't offered if it would take the laptop of a later promise" {
  plan = plan_of([(:a, 0), (:c, 3)], [(:a, 3)])
  expect Grade.all.map(grade => first_open_day(plan, 2, grade)) == [3, none, none]
}

test "a new promise can't take the laptop that a family at risk is waiting for" {
  plan = plan_of([(:b, 2), (:b, 3)], [(:b, 1)])
  expect first_open_day(plan, 2, :b) == 3 and first_open_day(plan, 1, :b) == 2

  // The totals would allow this A, but the family at risk would then wait for the C.
  expect first_open_day(plan_of([(:a, 2), (:c, 3)], [(:c, 1)]), 2, :a) is none
}

test "of two families at risk, only the older can be moved to the one laptop that's coming" {
  plan = plan_of([(:b, 3)], [(:b, 1), (:b, 1)])
  expect first_open_day(plan, 1, :b) == 3 and first_open_day(plan, 2, :b) is none
}

test "a promise with no laptop in sight still counts, and its family can settle for less" {
  plan = plan_of([(:c, 0)], [(:a, 2)])
  expect first_open_day(plan, 2, :c) is none and first_open_day(plan, 1, :c) == 0
}

test "several laptops are offered from the day that the last is ready, after a family at risk" {
  plan = plan_of([(:b, 2), (:a, 2), (:c, 0), (:b, 3)], [(:b, 1)])
  expect [1, 2, 3].map(count => open_days(plan, 2, :b, count: count).first()) == [2, 3, none]
  expect has_day_but_for_risks(plan, 2, :b, 3) and not has_day_but_for_risks(plan, 2, :b, 4)
}

test "a family can't take the laptop that another needs" {
  plan = plan_of([(:a, 0), (:c, 0), (:c, 3)], [(:c, 0), (:a, 1), (:c, 3)])
  expect may_take(plan, 1, :c) and not may_take(plan, 1, :a) and not may_take(plan, 1, :b)
  expect not may_take(plan, 3, :c)
}

pub fn small_plan(stock: [(Grade, Soon)], promised: [(Grade, Soon)]) -> Plan {
  plan_of(stock[..min(stock.size, 7)], promised[..min(promised.size, 6)])
}

test "with nothing at risk, a day is offered just when every family can still be served" (
  stock: List<(Grade, Soon)>,
  promised: List<(Grade, Soon)>,
  grade: Grade,
  count: Count,
) {
  all = small_plan(stock, promised)
  plan = Plan(all.stock, all.bookings().filter(it => not all.at_risk().has(it.number)))
  offered = open_days(plan, 99, grade, count: count)
  for day in [0, 1, 2, 3, horizon] {
    wanted = plan.standings.map(it => it.slot) + List.filled(count, Slot { grade, day })
    expect offered.has(day) == can_serve(plan.stock, wanted)
  }
}

test "a family at risk can always be moved to the later day that it's been told" (
  stock: List<(Grade, Soon)>,
  promised: List<(Grade, Soon)>,
) {
  plan = small_plan(stock, promised)
  for it in plan.standings {
    day = plan.later_days.get(it.number) else continue
    moved = Booking { number: it.number, slot: Slot { grade: it.slot.grade, day } }
    expect may_promise(plan, plan.with_bookings([moved]), it.number)
  }
}

test "a family that's due today and isn't flagged can always be handed a laptop" (
  stock: List<(Grade, Soon)>,
  promised: List<(Grade, Soon)>,
) {
  plan = small_plan(stock, promised)
  for it in plan.standings.filter(it => it.slot.day == 0 and not it.is_at_risk) {
    expect Grade.all.any(grade => grade.suits(it.slot.grade) and may_take(plan, it.number, grade))
  }
}

// `handover.choices` relies on this.
test "noting who has been let down never changes who may take a laptop" (
  stock: List<(Grade, Soon)>,
  promised: List<(Grade, Soon)>,
  has_passed: [Bool; 6],
  grade: Grade,
) {
  plan = small_plan(stock, promised)
  noted = Plan(plan.stock, plan.bookings().map(it => Booking {
    ..it,
    is_let_down: it.slot.day == 0 and has_passed[it.number - 1] and plan.at_risk().has(it.number),
  }))

  for it in plan.standings.filter(it => grade.suits(it.slot.grade)) {
    expect may_take(noted, it.number, grade) == may_take(plan, it.number, grade)
  }
}
