// Whether there are enough laptops for a set of promises.
//
// Comparing totals for each grade and day isn't enough. Say that a grade A laptop is ready on
// Monday and a C on Friday, and that any grade is promised for Monday and an A for Friday. Every
// total looks right, but Monday's family takes the only A.
part matching

import ../share/grades { Grade }
import ./forecast { Day, horizon }

// A laptop's grade and the day that it's ready, or a promise's least grade and its pickup day.
pub data Slot { grade: Grade, day: Day }

// How many laptops of just that grade are ready by that day, less the promises of it that are due.
pub spec fn surplus(stock: [Slot], promised: [Slot], grade: Grade, day: Int) -> Int {
  stock.count(it => it.grade == grade and it.day <= day)
    - promised.count(it => it.grade == grade and it.day <= day)
}

// Take the promises of grade C that are due by one day, those of B by a day that's no earlier, and
// those of A by a day that's no earlier again. The only laptops that can serve them are the Cs, Bs
// and As that are ready by those same three days. There are enough if no such group is short. The
// day -1 leaves a grade out.
pub spec fn is_enough(stock: [Slot], promised: [Slot]) -> Bool {
  every a in -1..=horizon { is_enough_at(stock, promised, a) }
}

spec fn is_enough_at(stock: [Slot], promised: [Slot], a: Int) -> Bool {
  every b in -1..=a {
    every c in -1..=b { group(stock, promised, a, b, c) >= 0 }
  }
}

spec fn group(stock: [Slot], promised: [Slot], a: Int, b: Int, c: Int) -> Int {
  surplus(stock, promised, :a, a) + b_and_c(stock, promised, b, c)
}

spec fn b_and_c(stock: [Slot], promised: [Slot], b: Int, c: Int) -> Int {
  surplus(stock, promised, :b, b) + surplus(stock, promised, :c, c)
}

// The surplus of each grade on one day.
data Surpluses { a: Int, b: Int, c: Int }

// Some laptops, and promises that there are enough of them for.
pub type Ledger {
  pub readonly stock: List<Slot>,
  pub readonly held: List<Slot>,
  by_day: List<Surpluses>,
}
  claim is_enough(@stock, @held)
  claim @by_day.size == horizon + 1
  claim every day, it in @by_day {
    it.a == surplus(@stock, @held, :a, day)
      and it.b == surplus(@stock, @held, :b, day)
      and it.c == surplus(@stock, @held, :c, day)
  }

pub fn Ledger.new(stock: [Slot], held: [Slot] = []) -> Ledger {
  proved require is_enough(stock, held)
  claim result.stock == stock and result.held == held

  by_day = List.filled_by(horizon + 1, day => Surpluses {
    a: count_by(stock, :a, day) - count_by(held, :a, day),
    b: count_by(stock, :b, day) - count_by(held, :b, day),
    c: count_by(stock, :c, day) - count_by(held, :c, day),
  })

  Ledger { stock, held, by_day }
}

fn count_by(slots: [Slot], grade: Grade, day: Int) -> Int {
  slots.count(it => it.grade == grade and it.day <= day)
}

// What's left of one day's surpluses once that promise is held too.
fn Surpluses.less(self, promise: Slot, day: Int) -> Surpluses {
  if day < promise.day { return self }
  match promise.grade {
    :a => Surpluses { ..self, a: @a - 1 }
    :b => Surpluses { ..self, b: @b - 1 }
    :c => Surpluses { ..self, c: @c - 1 }
  }
}

// This finds the shortest group in one pass, by keeping the least that C alone has come to so far,
// and the least that C and B have come to together.
pub fn Ledger.has_room_for(self, promise: Slot) -> Bool {
  claim result == is_enough(@stock, @held + [promise])

  spec all = @held + [promise]
  var least_c = 0, least_b_and_c = 0
  for day, surpluses in @by_day {
    invariant every c in -1..day { least_c <= surplus(@stock, all, :c, c) }
    invariant any c in -1..day { least_c == surplus(@stock, all, :c, c) }
    invariant every b in -1..day {
      every c in -1..=b { least_b_and_c <= b_and_c(@stock, all, b, c) }
    }

    invariant any b in -1..day {
      any c in -1..=b { least_b_and_c == b_and_c(@stock, all, b, c) }
    }

    invariant every a in -1..day { is_enough_at(@stock, all, a) }

    left = surpluses.less(promise, day)
    prove left.a == surplus(@stock, all, :a, day)
    prove left.b == surplus(@stock, all, :b, day)
    prove left.c == surplus(@stock, all, :c, day)
    least_c = min(least_c, left.c)
    least_b_and_c = min(least_b_and_c, left.b + least_c)
    if left.a + least_b_and_c < 0 { return false }
  }

  true
}

// Holds a laptop for the promise, if there's room, and returns whether there was.
pub fn Ledger.hold(edit self, promise: Slot) -> Bool {
  claim result == is_enough(@stock, old @held + [promise]) and @stock == old @stock
  claim @held == if result { old @held + [promise] } else { old @held }

  if not @has_room_for(promise) { return false }
  @by_day = List.filled_by(horizon + 1, day => @by_day[day].less(promise, day))
  @held.push(promise)
  true
}

// A later day never has less room, so this halves the days until it has the first.
pub fn Ledger.first_day_with_room(self, grade: Grade) -> Day? {
  claim every day: Day {
    (result is some(first) and first <= day) == is_enough(@stock, @held + [Slot { grade, day }])
  }

  proof waiting_leaves_enough(@stock, @held, grade)
  var low: Day = 0, high: Day = horizon
  if not @has_room_for(Slot { grade, day: high }) { return none }
  while low < high {
    invariant low <= high and is_enough(@stock, @held + [Slot { grade, day: high }])
    invariant every day: Day {
      if day < low { not is_enough(@stock, @held + [Slot { grade, day }]) }
    }

    middle = (low + high) / 2
    if @has_room_for(Slot { grade, day: middle }) { high = middle } else { low = middle + 1 }
  }

  high
}

// A promise that fits on one day fits on any later one.
proof fn waiting_leaves_enough(stock: [Slot], held: [Slot], grade: Grade) {
  claim every day: Day {
    every later: Day {
      if day <= later and is_enough(stock, held + [Slot { grade, day }]) {
        is_enough(stock, held + [Slot { grade, day: later }])
      }
    }
  }
}

pub proof fn fewer_promises_leave_enough(stock: [Slot], kept: [Slot], dropped: [Slot], last: Slot) {
  claim if is_enough(stock, kept + dropped + [last]) { is_enough(stock, kept + [last]) }
}
