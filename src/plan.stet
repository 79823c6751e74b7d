// Which promises are at risk.
import ../share/grades { Grade }
import ./coverage { Ledger, Slot, can_all_be_served, is_enough }
import ./forecast { Day }

// An open promise, by its number. One that was let down is too late to keep (let_down.stet).
pub data Booking { number: Int, slot: Slot, is_let_down: Bool = false }

pub data Standing { number: Int, slot: Slot, is_let_down: Bool, is_at_risk: Bool }

spec fn on_track(standings: [Standing]) -> [Slot] {
  standings.filter(it => not it.is_at_risk).map(it => it.slot)
}

// A promise is flagged just when it was let down, or doesn't fit beside the older ones that aren't
// flagged. So a newer promise never decides whether an older one is kept on time.
spec fn flags_newest_first(stock: [Slot], standings: [Standing]) -> Bool {
  every i, it in standings {
    it.is_at_risk == (it.is_let_down or not is_enough(stock, on_track(standings[..i]) + [it.slot]))
  }
}

// The laptops that are held for those of the promises that have a later day.
spec fn held_later(standings: [Standing], later_days: Map<Int, Day>) -> [Slot] {
  standings.flat_map(it => {
    if later_days.get(it.number) is some(day) { [Slot { grade: it.slot.grade, day }] } else { [] }
  })
}

// A promise has a later day only if it's at risk. That's the first day when it fits beside all the
// promises on track and the later days of the older ones. It has none only if it never fits.
spec fn waits_least(
  stock: [Slot],
  standings: [Standing],
  later_days: Map<Int, Day>,
  i: Int,
) -> Bool {
  ahead = on_track(standings) + held_later(standings[..i], later_days)
  it = standings[i]
  every day: Day {
    (later_days.get(it.number) is some(first) and first <= day)
      == (it.is_at_risk and is_enough(stock, ahead + [Slot { grade: it.slot.grade, day }]))
  }
}

// The forecast laptops, and how each promise stands, oldest first. `later_days` has the first day
// that a laptop is held for a promise at risk, if there is such a day.
pub type Plan {
  pub readonly stock: List<Slot>,
  pub readonly standings: List<Standing>,
  pub readonly later_days: Map<Int, Day>,
}
  claim is_enough(@stock, on_track(@standings))
  claim flags_newest_first(@stock, @standings)
  claim every i, a in @standings {
    every j, b in @standings { i == j or a.number != b.number }
  }
  claim is_enough(@stock, on_track(@standings) + held_later(@standings, @later_days))
  claim every i in 0..@standings.size { waits_least(@stock, @standings, @later_days, i) }

// `bookings` are oldest first.
pub fn Plan.new(stock: [Slot], bookings: [Booking]) -> Plan {
  proved require every i, a in bookings {
    every j, b in bookings { i == j or a.number != b.number }
  }

  claim result.stock == stock and result.standings.size == bookings.size
  claim every i, it in result.standings {
    it.number == bookings[i].number
      and it.slot == bookings[i].slot
      and it.is_let_down == bookings[i].is_let_down
  }

  var ledger = Ledger(stock), standings = List<Standing>()
  for done, booking in bookings {
    invariant ledger.stock == stock
      and ledger.held == on_track(standings)
      and standings.size == done
    invariant every i, it in standings {
      it.number == bookings[i].number
        and it.slot == bookings[i].slot
        and it.is_let_down == bookings[i].is_let_down
    }

    invariant flags_newest_first(stock, standings)

    Booking { number, slot, is_let_down } = booking
    is_at_risk = is_let_down or not ledger.hold(slot)
    standings.push(Standing { number, slot, is_let_down, is_at_risk })
  }

  later_days = hold_for_later(ledger, standings)
  Plan { stock, standings, later_days }
}

// Each promise at risk gets the first day that's still possible, and the oldest chooses first.
fn hold_for_later(take ledger: Ledger, standings: [Standing]) -> Map<Int, Day> {
  proved require ledger.held == on_track(standings)
  proved require every i, a in standings {
    every j, b in standings { i == j or a.number != b.number }
  }

  spec stock = old ledger.stock
  claim is_enough(stock, on_track(standings) + held_later(standings, result))
  claim every i in 0..standings.size { waits_least(stock, standings, result, i) }

  var later_days = Map<Int, Day>()
  for done, standing in standings {
    invariant ledger.stock == stock
    invariant ledger.held == on_track(standings) + held_later(standings[..done], later_days)
    invariant every i in done..standings.size { not later_days.has(standings[i].number) }
    invariant every i in 0..done { waits_least(stock, standings, later_days, i) }

    if not standing.is_at_risk { continue }
    day = ledger.first_day_with_room(standing.slot.grade) else continue
    _ = ledger.hold(Slot { grade: standing.slot.grade, day })
    spec earlier = later_days
    later_days[standing.number] = day
    prove every i in 0..=done {
      held_later(standings[..i], later_days) == held_later(standings[..i], earlier)
    } by {
      same_days_hold_the_same(standings[..i], later_days, earlier)
    }

    prove held_later(standings[..done + 1], later_days)
      == held_later(standings[..done], later_days) + [Slot { grade: standing.slot.grade, day }]
  }

  later_days
}

proof fn same_days_hold_the_same(standings: [Standing], a: Map<Int, Day>, b: Map<Int, Day>) {
  require every it in standings { a.get(it.number) == b.get(it.number) }
  claim held_later(standings, a) == held_later(standings, b)
}

// Every family whose promise isn't flagged can have a suitable laptop of its own by its day. And a
// flag is never needless: that family has been let down already, or can't have one without an
// older promise being broken.
pub proof fn flags_can_be_trusted(plan: Plan, i: Size) {
  claim can_all_be_served(plan.stock, on_track(plan.standings))
  claim if i < plan.standings.size
      and plan.standings[i].is_at_risk
      and not plan.standings[i].is_let_down {
    not can_all_be_served(plan.stock, on_track(plan.standings[..i]) + [plan.standings[i].slot])
  }

  coverage.enough_serves_everyone(plan.stock, on_track(plan.standings))
  if i < plan.standings.size {
    with_it = on_track(plan.standings[..i]) + [plan.standings[i].slot]
    if can_all_be_served(plan.stock, with_it) {
      coverage.serving_everyone_is_enough(plan.stock, with_it)
    }
  }
}

// The later days can all be kept, without breaking a promise that's on track. And a later day
// really is later: nobody is flagged and then told a day that they were already promised. For a
// family that was let down, even today is later.
pub proof fn later_days_can_be_trusted(plan: Plan, i: Size) {
  claim can_all_be_served(
    plan.stock,
    on_track(plan.standings) + held_later(plan.standings, plan.later_days),
  )
  claim if i < plan.standings.size and plan.later_days.get(plan.standings[i].number) is some(day) {
    plan.standings[i].is_at_risk
      and (day > plan.standings[i].slot.day or plan.standings[i].is_let_down)
  }

  spec standings = plan.standings
  coverage.enough_serves_everyone(
    plan.stock,
    on_track(standings) + held_later(standings, plan.later_days),
  )
  if i < standings.size {
    prove on_track(standings) == on_track(standings[..i]) + on_track(standings[i..])
    coverage.fewer_promises_leave_enough(
      plan.stock,
      on_track(standings[..i]),
      on_track(standings[i..]) + held_later(standings[..i], plan.later_days),
      standings[i].slot,
    )
  }
}

// The numbers of the promises that are at risk, oldest first.
pub fn Plan.at_risk(self) -> List<Int> {
  claim every number: Int {
    result.has(number) == any it in @standings { it.number == number and it.is_at_risk }
  }

  @standings.filter(it => it.is_at_risk).map(it => it.number)
}

// The laptops that are held for the promises on track, and for those at risk on their later days.
pub spec fn held(plan: Plan) -> [Slot] {
  on_track(plan.standings) + held_later(plan.standings, plan.later_days)
}

// What's left for new promises.
pub fn Plan.ledger(self) -> Ledger {
  claim result.stock == @stock and result.held == held(self)

  var slots = @standings.filter(it => not it.is_at_risk).map(it => it.slot)
  for done, it in @standings {
    invariant slots == on_track(@standings) + held_later(@standings[..done], @later_days)

    if @later_days.get(it.number) is some(day) { slots.push(Slot { grade: it.slot.grade, day }) }
  }

  Ledger(@stock, held: slots)
}

// How many have that grade or a better one, and that day or an earlier one.
pub spec fn total(slots: [Slot], day: Int, minimum: Grade) -> Int {
  slots.count(it => it.grade.suits(minimum) and it.day <= day)
}

// Promises at risk are counted too.
pub spec fn promised(plan: Plan) -> [Slot] { plan.standings.map(it => it.slot) }

// How many laptops of that grade or better are ready by that day.
pub fn Plan.finished_by(self, day: Int, minimum: Grade) -> Int {
  claim result == total(@stock, day, minimum)

  @stock.count(it => it.grade.suits(minimum) and it.day <= day)
}

// How many promises need a laptop of that grade or better by that day, including those at risk.
pub fn Plan.promised_by(self, day: Int, minimum: Grade) -> Int {
  claim result == total(promised(self), day, minimum)

  @standings.count(it => it.slot.grade.suits(minimum) and it.slot.day <= day)
}

pub fn Plan.bookings(self) -> List<Booking> {
  @standings.map(it => Booking { number: it.number, slot: it.slot, is_let_down: it.is_let_down })
}

// The plan as it would be with each of those promises moved, or added as the newest.
pub fn Plan.with_bookings(self, changed: [Booking]) -> Plan {
  var bookings = @bookings()
  for booking in changed {
    match bookings.find_where(it => it.number == booking.number) {
      some(i) => bookings[i] = booking
      none => bookings.push(booking)
    }
  }

  Plan(@stock, bookings)
}
