// With so few days, generated laptops and promises often compete.
pub type Soon = Int where 0 <= it <= 3

pub fn slots(pairs: [(Grade, Soon)]) -> List<Slot> {
  pairs.map(((grade, day)) => Slot { grade, day })
}

// The slow and plain way: try each suitable laptop for the first promise, and then serve the rest.
pub fn can_serve(stock: [Slot], promised: [Slot]) -> Bool {
  first = promised.first() else return true
  for i, laptop in stock {
    if laptop.day > first.day or Int(laptop.grade) < Int(first.grade) { continue }
    if stock[..i].has(laptop) { continue }  // One just like it has been tried.
    if can_serve(stock[..i] + stock[i + 1..], promised[1..]) { return true }
  }

  false
}

test "a better laptop that's given away early isn't there for a later promise" {
  var ledger = Ledger(slots([(:a, 0), (:c, 3)]))
  expect ledger.hold(Slot { grade: :a, day: 3 })
  expect not ledger.has_room_for(Slot { grade: :c, day: 2 })
  expect ledger.has_room_for(Slot { grade: :c, day: 3 })
}

test "a laptop that's ready on the last day serves only that day" {
  ledger = Ledger([Slot { grade: :b, day: horizon }])
  expect ledger.has_room_for(Slot { grade: :b, day: horizon })
  expect not ledger.has_room_for(Slot { grade: :b, day: horizon - 1 })
}

test "there's room just when every family can have a laptop of its own" (
  stock: List<(Grade, Soon)>,
  wanted: List<(Grade, Soon)>,
) {
  var ledger = Ledger(slots(stock[..min(stock.size, 8)]))
  for promise in slots(wanted[..min(wanted.size, 12)]) {
    is_possible = can_serve(ledger.stock, ledger.held + [promise])
    expect ledger.hold(promise) == is_possible
  }
}
