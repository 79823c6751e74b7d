import ./coverage { Soon, can_serve, slots }

// The promises are numbered from 1, oldest first.
pub fn plan_of(stock: [(Grade, Soon)], promised: [(Grade, Soon)]) -> Plan {
  wanted = slots(promised)
  Plan(slots(stock), List.filled_by(wanted.size, i => Booking { number: i + 1, slot: wanted[i] }))
}

test "the newest of the promises that compete is flagged, whichever is due first" {
  expect plan_of([(:b, 1)], [(:b, 3), (:b, 1)]).at_risk() == [2]
  expect plan_of([(:b, 1)], [(:b, 1), (:b, 3)]).at_risk() == [2]
  expect plan_of([(:b, 1), (:b, 1)], [(:c, 2), (:b, 2), (:c, 2), (:c, 2)]).at_risk() == [3, 4]
}

test "a newer promise that isn't affected isn't flagged" {
  expect plan_of([(:c, 0)], [(:a, 1), (:c, 1)]).at_risk() == [1]
  expect plan_of([(:b, 3)], [(:b, 1), (:b, 3)]).at_risk() == [1]
}

test "the oldest promise at risk gets the first later day" {
  plan = plan_of([(:b, 2), (:b, 3)], [(:b, 1), (:a, 1), (:c, 0), (:c, 0)])
  expect plan.at_risk() == [1, 2, 3, 4]
  expect [1, 2, 3, 4].map(number => plan.later_days.get(number)) == [2, none, 3, none]
}

test "with no laptops every promise is at risk, and with no promises none is" {
  expect plan_of([], [(:c, 3)]).at_risk() == [1] and plan_of([(:a, 0)], []).at_risk().is_empty()
}

test "each promise at risk is told the first day that harms nobody ahead of it" (
  stock: List<(Grade, Soon)>,
  promised: List<(Grade, Soon)>,
) {
  plan = plan_of(stock[..min(stock.size, 7)], promised[..min(promised.size, 9)])
  var held = plan.standings.filter(it => not it.is_at_risk).map(it => it.slot)
  for standing in plan.standings.filter(it => it.is_at_risk) {
    candidates = [0, 1, 2, 3].map(day => Slot { grade: standing.slot.grade, day })
    first = candidates.first_where(slot => can_serve(plan.stock, held + [slot]))
    expect plan.later_days.get(standing.number) == first?.day
    if first is some(slot) { held.push(slot) }
  }
}
