// The proof that `is_enough` means what it should: it's true exactly when every family can be given
// a suitable laptop of its own, in time. This is Hall's marriage theorem, for grades and days. None
// of it runs.
part of coverage

spec fn serves(laptop: Slot, promise: Slot) -> Bool {
  laptop.grade.suits(promise.grade) and laptop.day <= promise.day
}

spec fn without(slots: [Slot], at: Int) -> [Slot] { slots[..at] + slots[at + 1..] }

// Some laptop serves some promise, and the other laptops can serve the other promises.
pub spec fn can_all_be_served(stock: [Slot], promised: [Slot]) -> Bool {
  decreases promised.size

  promised.is_empty() or any i in 0..stock.size {
    any j in 0..promised.size {
      serves(stock[i], promised[j]) and can_all_be_served(without(stock, i), without(promised, j))
    }
  }
}

// If there are enough, everyone can be served: give the earliest promise the lowest grade that
// suits it, and there are still enough for the rest.
pub proof fn enough_serves_everyone(stock: [Slot], promised: [Slot]) {
  require is_enough(stock, promised)
  decreases promised.size
  claim can_all_be_served(stock, promised)

  if promised.is_empty() { return }
  j = earliest(promised)
  i = lowest_that_serves(stock, promised[j])
  first_pair_exists(stock, promised, j)
  leaves_enough(stock, promised, i, j)
  enough_serves_everyone(without(stock, i), without(promised, j))
}

// If everyone can be served, there are enough. So no promise is flagged without need.
pub proof fn serving_everyone_is_enough(stock: [Slot], promised: [Slot]) {
  require can_all_be_served(stock, promised)
  decreases promised.size
  claim is_enough(stock, promised)

  if promised.is_empty() { return }
  prove every i in 0..stock.size {
    every j in 0..promised.size {
      if serves(stock[i], promised[j])
          and can_all_be_served(without(stock, i), without(promised, j)) {
        is_enough(stock, promised)
      }
    }
  } by {
    serving_everyone_is_enough(without(stock, i), without(promised, j))
    pairing_off(stock, promised, i, j)
  }
}

// How the surpluses change when a laptop and a promise leave together.
proof fn pairing_off(stock: [Slot], promised: [Slot], i: Int, j: Int) {
  require 0 <= i < stock.size and 0 <= j < promised.size
  claim every grade: Grade {
    every day: Int {
      surplus(without(stock, i), without(promised, j), grade, day)
        == surplus(stock, promised, grade, day)
          - Int(stock[i].grade == grade and stock[i].day <= day)
          + Int(promised[j].grade == grade and promised[j].day <= day)
    }
  }
}

spec fn earliest(promised: [Slot]) -> Int {
  require not promised.is_empty()
  claim 0 <= result < promised.size and every it in promised { promised[result].day <= it.day }

  last = promised.size - 1
  if last == 0 { return 0 }
  before = earliest(promised[..last])
  if promised[before].day <= promised[last].day { before } else { last }
}

// The position of the laptop of the lowest grade that serves the promise, or 0 if none does.
spec fn lowest_that_serves(stock: [Slot], promise: Slot) -> Int {
  first_of(stock, promise, :c)
    else first_of(stock, promise, :b)
    else first_of(stock, promise, :a)
    else 0
}

spec fn first_of(stock: [Slot], promise: Slot, grade: Grade) -> Int? {
  stock.find_where(it => it.grade == grade and serves(it, promise))
}

// No promise is earlier than the one at `j`, and no laptop that serves it has a lower grade than
// the one at `i`.
spec fn is_first_pair(stock: [Slot], promised: [Slot], i: Int, j: Int) -> Bool {
  0 <= i < stock.size
    and 0 <= j < promised.size
    and serves(stock[i], promised[j])
    and (every it in promised { promised[j].day <= it.day })
    and (every it in stock {
      if serves(it, promised[j]) { it.grade.suits(stock[i].grade) }
    })
}

proof fn first_pair_exists(stock: [Slot], promised: [Slot], j: Int) {
  require is_enough(stock, promised) and 0 <= j < promised.size
  require every it in promised { promised[j].day <= it.day }
  claim is_first_pair(stock, promised, lowest_that_serves(stock, promised[j]), j)

  day = promised[j].day
  prove group(stock, promised, day, -1, -1) >= 0
  prove group(stock, promised, day, day, -1) >= 0
  prove group(stock, promised, day, day, day) >= 0
}

spec fn is_in_group(slot: Slot, a: Int, b: Int, c: Int) -> Bool {
  slot.day <= match slot.grade {
    :a => a
    :b => b
    :c => c
  }
}

// A group that loses the first pair's laptop, but not its promise, had a laptop to spare.
proof fn had_one_to_spare(stock: [Slot], promised: [Slot], i: Int, j: Int, a: Int, b: Int, c: Int) {
  require is_enough(stock, promised) and is_first_pair(stock, promised, i, j)
  require -1 <= c <= b <= a <= horizon
  require is_in_group(stock[i], a, b, c) and not is_in_group(promised[j], a, b, c)
  claim group(stock, promised, a, b, c) >= 1

  (laptop, day) = (stock[i], promised[j].day)
  prove every grade: Grade {
    every d in -1..day { surplus(stock, promised, grade, d) >= 0 }
  }

  prove every d in laptop.day..day { surplus(stock, promised, laptop.grade, d) >= 1 }
  prove every grade: Grade {
    if grade.suits(promised[j].grade) and not grade.suits(laptop.grade) {
      surplus(stock, promised, grade, day) <= -Int(grade == promised[j].grade)
    }
  }

  prove group(stock, promised, a, b, -1) >= 0
  prove group(stock, promised, a, -1, -1) >= 0
  prove if day <= b { group(stock, promised, a, b, day) >= 0 }
  prove if day <= a { group(stock, promised, a, day, day) >= 0 }
  prove if day <= a { group(stock, promised, a, day, -1) >= 0 }
}

proof fn leaves_enough(stock: [Slot], promised: [Slot], i: Int, j: Int) {
  require is_enough(stock, promised) and is_first_pair(stock, promised, i, j)
  claim is_enough(without(stock, i), without(promised, j))

  pairing_off(stock, promised, i, j)
  prove every a in -1..=horizon {
    every b in -1..=a {
      every c in -1..=b { group(without(stock, i), without(promised, j), a, b, c) >= 0 }
    }
  } by {
    prove group(stock, promised, a, b, c) >= 0
    if is_in_group(stock[i], a, b, c) and not is_in_group(promised[j], a, b, c) {
      had_one_to_spare(stock, promised, i, j, a, b, c)
    }
  }
}
