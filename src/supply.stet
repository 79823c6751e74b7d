// Turns the saved laptops, shifts and promises into a forecast and a plan. The claims tie each step
// to meaning.stet.
import time { Date }
import zone { LocalTime }
import ../share/grades { Grade }
import ./coverage { Slot }
import ./dates
import ./forecast { Day, Session, horizon }
import ./meaning
import ./plan { Booking, Plan }
import ./state { Laptop, Promise, State }

// A laptop in the workshop, and the day that it's ready if the shifts so far will finish it.
pub data Expected { number: Int, laptop: Laptop, ready: Day? }

// The laptops in the workshop, oldest first.
pub fn expected(db: State, clock: LocalTime) -> List<Expected> {
  expected_from(db, clock, none, sessions(db, clock))
}

fn expected_from(
  db: State,
  clock: LocalTime,
  without_shift: Text?,
  work: [Session],
) -> List<Expected> {
  proved require is_work(db, clock, without_shift, work)
  claim is_permutation(result.map(it => (it.number, it.laptop)), meaning.in_stock(db))
  claim every it in result {
    every day in 0..=horizon {
      (it.ready is some(first) and first <= day)
        == meaning.is_ready_by(db, clock, without_shift, (it.number, it.laptop), day)
    }
  }

  stock = db.stock()
  queue = stock.map(((_, laptop)) => Size(laptop.minutes_left))
  prove every i in 0..stock.size {
    queue[..i + 1].sum() == meaning.minutes_needed(db, stock[i])
  } by {
    older_laptops_come_first(db, stock, i)
  }

  ready = forecast.ready_days(queue, work)
  List.filled_by(stock.size, i => Expected {
    number: stock[i].0,
    laptop: stock[i].1,
    ready: ready[i],
  })
}

proof fn older_laptops_come_first(db: State, stock: [(Int, Laptop)], at: Int) {
  require is_permutation(stock, meaning.in_stock(db)) and 0 <= at < stock.size
  require every i in 0..stock.size {
    every j in 0..i { meaning.is_older(stock[j], stock[i]) }
  }

  claim stock[..at + 1].sum(row => row.1.minutes_left) == meaning.minutes_needed(db, stock[at])

  prove stock[..at + 1].sum(other => meaning.minutes_behind(stock[at], other))
    == stock[..at + 1].sum(row => row.1.minutes_left)
  prove stock[at + 1..].sum(other => meaning.minutes_behind(stock[at], other)) == 0
}

// Whether that's the work of all the shifts, apart from any that has the id `without_shift`.
spec fn is_work(db: State, clock: LocalTime, without_shift: Text?, work: [Session]) -> Bool {
  every day in 0..=horizon {
    forecast.minutes_before(work, day) == meaning.minutes_offered(db, clock, without_shift, day)
  }
}

// The work that's still to be done on each day that the forecast reaches.
pub fn sessions(db: State, clock: LocalTime) -> List<Session> {
  claim is_work(db, clock, none, result)

  var all = List<Session>()
  for day in 0..horizon {
    invariant every d in 0..=horizon {
      forecast.minutes_before(all, d) == meaning.minutes_offered(db, clock, none, min(d, day))
    }

    all.push(Session { day, minutes: minutes_on(db, clock, none, day) })
  }

  all
}

// This reads only that shift's day again.
fn sessions_without(db: State, clock: LocalTime, all: [Session], id: Text) -> List<Session> {
  proved require is_work(db, clock, none, all)
  claim is_work(db, clock, id, result)

  its_day = db.shifts.get(id).map(shift => time.days_between(clock.date, shift.day))
  var left = List<Session>()
  for day in 0..horizon {
    invariant every d in 0..=horizon {
      forecast.minutes_before(left, d) == meaning.minutes_offered(db, clock, id, min(d, day))
    }

    minutes = if its_day == day {
      minutes_on(db, clock, id, day)
    } else {
      all.sum(session => if session.day == day { Int(session.minutes) } else { 0 })
    }

    if its_day != day {
      prove minutes == forecast.minutes_before(all, day + 1) - forecast.minutes_before(all, day)
      proof other_days_are_whole(db, clock, id, day)
    }

    left.push(Session { day, minutes })
  }

  left
}

proof fn other_days_are_whole(db: State, clock: LocalTime, id: Text, day: Int) {
  require if db.shifts.row(id) is some(shift) { time.days_between(clock.date, shift.day) != day }
  claim meaning.minutes_offered(db, clock, id, day + 1)
      - meaning.minutes_offered(db, clock, id, day)
    == meaning.minutes_offered(db, clock, none, day + 1)
      - meaning.minutes_offered(db, clock, none, day)
}

fn minutes_on(db: State, clock: LocalTime, without_shift: Text?, day: Day) -> Int {
  claim result
    == meaning.minutes_offered(db, clock, without_shift, day + 1)
      - meaning.minutes_offered(db, clock, without_shift, day)

  db.shifts_of_day(dates.date_of(day, clock.date)).sum(((id, shift)) => {
    if shift.is_to_come(clock) and without_shift != id { shift.minutes_unspent() } else { 0 }
  })
}

pub fn plan_of(db: State, clock: LocalTime) -> Plan {
  plan_from(db, clock, none, sessions(db, clock))
}

// The plan as it would be if that shift were canceled. `all` is what `sessions` returns, which a
// caller with many shifts works out once.
pub fn plan_without(db: State, clock: LocalTime, all: [Session], id: Text) -> Plan {
  proved require is_work(db, clock, none, all)

  plan_from(db, clock, id, sessions_without(db, clock, all, id))
}

fn plan_from(db: State, clock: LocalTime, without_shift: Text?, work: [Session]) -> Plan {
  proved require is_work(db, clock, without_shift, work)

  // A plan's laptops have only a grade and a day, so these totals say just which it has.
  claim every day: Day {
    every minimum: Grade {
      plan.total(result.stock, day, minimum)
          == meaning.finished_by(db, clock, without_shift, day, minimum)
        and plan.total(plan.promised(result), day, minimum)
          == meaning.promised_by(db, clock, day, minimum)
    }
  }

  // It has each open promise, oldest first, and no other.
  spec open = meaning.open_promises(db)
  claim result.standings.size == open.size
  claim every i, (number, promise) in open {
    result.standings[i].number == number
      and result.standings[i].slot.grade == promise.terms.grade
      and result.standings[i].slot.day == meaning.due(promise, clock)
      and result.standings[i].is_let_down == db.let_down.has(number)
  }

  bookings = db.open_promises().map(((number, promise)) => booking(db, number, promise, clock.date))
  made = Plan(forecast_stock(db, clock, without_shift, work), bookings)
  prove plan.promised(made) == open.map(((_, promise)) => Slot {
    grade: promise.terms.grade,
    day: meaning.due(promise, clock),
  })

  made
}

fn forecast_stock(
  db: State,
  clock: LocalTime,
  without_shift: Text?,
  work: [Session],
) -> List<Slot> {
  proved require is_work(db, clock, without_shift, work)
  claim every day: Day {
    every minimum: Grade {
      plan.total(result, day, minimum)
        == meaning.finished_by(db, clock, without_shift, day, minimum)
    }
  }

  laptops = expected_from(db, clock, without_shift, work)
  slots = slots_of(laptops)
  prove every day: Day {
    every minimum: Grade {
      plan.total(slots, day, minimum) == meaning.finished_by(db, clock, without_shift, day, minimum)
    }
  } by {
    prove plan.total(slots, day, minimum) == laptops.count(
      it => Int(it.laptop.details.grade) >= Int(minimum)
        and meaning.is_ready_by(db, clock, without_shift, (it.number, it.laptop), day)
    )
    prove plan.total(slots, day, minimum) == laptops
      .map(it => (it.number, it.laptop))
      .count(
        row => Int(row.1.details.grade) >= Int(minimum)
          and meaning.is_ready_by(db, clock, without_shift, row, day)
      )
  }

  slots
}

fn slots_of(laptops: [Expected]) -> List<Slot> {
  claim every day: Day {
    every minimum: Grade {
      plan.total(result, day, minimum) == laptops.count(
        it => it.laptop.details.grade.suits(minimum) and it.ready is some(first) and first <= day
      )
    }
  }

  var slots = List<Slot>()
  for it in laptops {
    if it.ready is some(day) { slots.push(Slot { grade: it.laptop.details.grade, day }) }
  }

  slots
}

// A family that has missed its day may come at any time, so its promise is due today.
fn booking(db: State, number: Int, promise: Promise, today: Date) -> Booking {
  day = time.days_between(today, promise.terms.day).clamp(0, horizon)
  Booking {
    number,
    slot: Slot { grade: promise.terms.grade, day },
    is_let_down: db.let_down.has(number),
  }
}
