// Offering days, and promising one to a family.
import calls { Seen }
import time { Date }
import zone { LocalTime }
import server/backend { Now, Tx, User }
import server/private_rows { Private }
import ../share/grades { Grade }
import ../share/quantity { Count, Quantity, one_laptop }
import ./access
import ./booking_proof
import ./change_checks
import ./dates
import ./fairness
import ./forecast { Day, horizon }
import ./let_down
import ./meaning
import ./promises { Agreement }
import ./state { Entry, Family, FamilyDetails, Promise, State, Terms }
import ./supply
import ./turns { Need }
import ./waiting_list { Situation }

// The days that can be promised for laptops of at least that grade, in order, and those that could
// be but for the waiting list. It's held back if there are none of either, and other promises at
// risk are the reason.
pub data Offer { key grade: Grade, days: List<Date>, held_for_list: List<Date>, is_held_back: Bool }

pub data Offers {
  laptops: Count,  // how many each day on offer has room for
  today: Date,
  last_day: Date,
  by_grade: List<Offer>,
  others_at_risk: Int,
}

export query offers(user: User, db: State, now: Now, laptops: Quantity = one_laptop) -> Offers {
  access.permit(user, :casework)
  offers_for(db, now, next_number(db), families_ahead(db, none), count: laptops.count)
}

export query offers_to_waiting(user: User, db: State, now: Now, entry: Int) -> Offers {
  _ = access.waiting_entry(db, user, entry)
  offers_for(db, now, next_number(db), families_ahead(db, entry))
}

export query offers_to_move(user: User, db: State, now: Now, number: Int) -> Offers {
  _ = access.promise(db, user, number)
  offers_for(db, now, number, [])  // Promises come before the waiting list.
}

fn next_number(db: State) -> Int { db.promises.size() + 1 }

fn families_ahead(db: State, entry: Int?) -> List<Need> {
  waiting_list.line_of(db).filter(it => it.is_ahead_of(entry))
}

fn offers_for(db: State, now: Moment, number: Int, ahead: [Need], count: Count = 1) -> Offers {
  clock = db.local_time(now)

  // A move first notes who has been let down since the last change, so its offers have to too.
  plan = supply.plan_of(State { ..copy db, let_down: let_down.numbers(db, now) }, clock)
  by_grade = Grade.all.map(grade => {
    open = fairness.open_days(plan, number, grade, count: count)
    left = turns.days_left(plan, ahead, grade, count, open)
    Offer {
      grade,
      days: left.map(day => dates.date_of(day, clock.date)),
      held_for_list: open
        .filter(day => not left.has(day))
        .map(day => dates.date_of(day, clock.date)),
      is_held_back: open.is_empty() and fairness.has_day_but_for_risks(plan, number, grade, count),
    }
  })

  Offers {
    laptops: count,
    today: clock.date,
    last_day: dates.date_of(horizon, clock.date),
    by_grade,
    others_at_risk: plan.at_risk().count(it => it != number),
  }
}

// Changes take effect one at a time, so of two caseworkers who were offered the same laptop, the
// second is judged with the first one's promise in the book. Each laptop is booked in turn in just
// that way, and a refusal of any saves none. Returns the first promise's number.
export mutation book(
  user: User,
  edit db: State,
  edit tx: Tx,
  terms: Terms,
  family: FamilyDetails,
  laptops: Quantity = one_laptop,
) -> Int {
  // It saves a promise for each laptop, with the terms and details that were given, and leaves
  // every other promise alone.
  spec wanted = Promise { terms, caseworker_id: user.id, booked_at: (old tx).now }
  claim if succeeds {
    has_added(old db, db, result, result + laptops.count, wanted, family)
  }

  // So who the family is goes nowhere but in `families`.
  claim identical(db, State {
    ..old db,
    promises: db.promises,
    families: db.families,
    let_down: db.let_down,
  })

  claim identical(tx, old tx)

  spec clock = (old db).local_time((old tx).now)
  claim if succeeds { is_covered_from(db, clock, terms) }

  // The rules judge the change as a whole, after `impact.forget_causes` has edited `setbacks`.
  // Promises that pass their checks in turn pass them together too.
  claim if succeeds {
    every saved: State {
      if identical(saved, State { ..db, setbacks: saved.setbacks }) {
        change_checks.keeps_turns(old db, saved, tx.now, none)
          and every number in result..result + laptops.count {
            change_checks.may_promise(old db, saved, tx.now, number)
          }
      }
    }
  }

  access.permit(user, :casework)
  promise = Promise { terms, caseworker_id: user.id, booked_at: tx.now }
  (before, first) = (copy db, next_number(db))
  for number in first..first + laptops.count {
    invariant number == next_number(db) and has_added(before, db, first, number, promise, family)
    invariant booking_proof.differs_only_in_promises(before, db)
    invariant every made in first..number { change_checks.may_promise(before, db, tx.now, made) }
    invariant if number == first {
      identical(db, before)
    } else {
      change_checks.keeps_turns(before, db, tx.now, none) and is_covered_from(db, clock, terms)
    }

    so_far = copy db
    if not add_promise(so_far, edit db, promise, access.seal(family)) {
      fail refusal_to_book(before, promise, laptops.count)
    }

    proof new_promise_counts(so_far, db, clock, number)
    if number > first {
      proof booking_proof.turns_add_up(before, so_far, db, tx.now)
      proof booking_proof.promises_add_up(before, so_far, db, tx.now, first, number)
      prove every made in first..number { change_checks.may_promise(before, db, tx.now, made) } by {
        booking_proof.promises_add_up(before, so_far, db, tx.now, made, number)
      }
    }
  }

  first
}

// The numbers from `first` up to `next` are new, and each has that promise and that family.
spec fn has_added(
  before: State,
  after: State,
  first: Int,
  next: Int,
  promise: Promise,
  family: FamilyDetails,
) -> Bool {
  every number: Int {
    if first <= number < next {
      before.promises.row(number) is none
        and after.promises.row(number) == promise
        and after.families.row(number) == access.seal(family)
    } else {
      identical(after.promises.row(number), before.promises.row(number))
        and identical(after.families.row(number), before.families.row(number))
    }
  }
}

// The family leaves the list in the same change, so only one of two caseworkers can book it.
export mutation book_waiting(
  user: User,
  edit db: State,
  edit tx: Tx,
  seen: Seen<Situation>,
  terms: Terms,
) -> Int {
  claim if succeeds { seen.value.holds_in(old db) }
  claim if succeeds {
    db.promises.row(result)
        == Promise { terms, caseworker_id: user.id, booked_at: tx.now, entry: seen.value.number }
      and (old db).promises.row(result) is none
      and db.promises.differs_only_at((old db).promises, result)
      and db.waiting_list.differs_only_at((old db).waiting_list, seen.value.number)
  }

  spec clock = (old db).local_time((old tx).now)
  claim if succeeds { is_covered_from(db, clock, terms) }

  (entry, saved) = (seen.value.number, waiting_list.as_seen(db, user, seen))
  sealed = db.waiting_families.get(entry) else panic("a family is saved while it waits")
  (before, number) = (copy db, next_number(db))
  db.waiting_list.put(entry, Entry { ..saved, progress: :booked(number) })
  db.waiting_families.remove(entry)
  promise = Promise { terms, caseworker_id: user.id, booked_at: tx.now, entry }
  if not add_promise(before, edit db, promise, sealed) { fail refusal_to_book(before, promise, 1) }
  proof new_promise_counts(before, db, clock, number)
  number
}

// On that day and every later one, promised laptops don't outnumber suitable finished ones.
spec fn is_covered_from(db: State, clock: LocalTime, terms: Terms) -> Bool {
  every day: Day {
    every minimum: Grade {
      if time.days_between(clock.date, terms.day) <= day and terms.grade.suits(minimum) {
        meaning.is_covered(db, clock, day, minimum)
      }
    }
  }
}

// This ends the booking of one laptop, which began with `before`. Returns whether it may be saved.
fn add_promise(
  before: State,
  edit db: State,
  promise: Promise,
  take family: Private<Family>,
) -> Bool {
  (number, now) = (next_number(before), promise.booked_at)
  db.promises.insert(number, promise)
  db.families.insert(number, family)
  let_down.update(before, edit db, now)
  change_checks.may_promise(before, db, now, number)
    and change_checks.keeps_turns(before, db, now, promise.entry)
}

fn refusal_to_book(db: State, promise: Promise, count: Count) -> calls.CallError {
  ahead = families_ahead(db, promise.entry)
  refusal(offers_for(db, promise.booked_at, next_number(db), ahead, count: count), promise.terms)
}

proof fn new_promise_counts(before: State, after: State, clock: LocalTime, number: Int) {
  require before.promises.row(number) is none
    and after.promises.differs_only_at(before.promises, number)
  claim every day: Day {
    every minimum: Grade {
      if after.promises.row(number) is some(new)
          and new.outcome is :open
          and time.days_between(clock.date, new.terms.day) <= day
          and new.terms.grade.suits(minimum) {
        meaning.promised_by(after, clock, day, minimum)
          > meaning.promised_by(before, clock, day, minimum)
      }
    }
  }
}

export mutation move(user: User, edit db: State, edit tx: Tx, seen: Seen<Agreement>, terms: Terms) {
  claim if succeeds and (old db).promises.row(seen.value.number) is some(was) {
    db.promises.row(seen.value.number) == Promise { ..was, terms }
      and db.promises.differs_only_at((old db).promises, seen.value.number)
  }

  (number, promise) = (seen.value.number, promises.as_seen(db, user, seen))
  before = copy db
  db.promises.put(number, Promise { ..promise, terms })
  let_down.update(before, edit db, tx.now)
  if not change_checks.may_promise(before, db, tx.now, number) {
    fail refusal(offers_for(before, tx.now, number, []), terms)
  }
}

fn refusal(current: Offers, terms: Terms) -> calls.CallError {
  if terms.day < current.today { return calls.invalid("That day has passed.") }
  if terms.day > current.last_day {
    return calls.invalid("Days can be promised up to eight weeks ahead.")
  }

  offer = current.by_grade.first_where(it => it.grade == terms.grade) else never
  (count, is_one) = (current.laptops, current.laptops == 1)
  advice = match offer.days.first() {
    some(day) if is_one => "The earliest that's free is {dates.in_words(day)}."
    some(day) => "The earliest that's free for {count} laptops is {dates.in_words(day)}."
    none if is_one => "No other day is free for that grade either."
    none => "No other day is free for {count} laptops of that grade either."
  }

  asked = dates.in_words(terms.day)
  if offer.held_for_list.has(terms.day) {
    return calls.invalid("{asked} is held for families ahead on the waiting list. {advice}")
  }

  others = if offer.held_for_list.is_empty() { "" } else { " The waiting list holds other days." }
  lack = if is_one { "There's no longer a laptop" } else { "There are no longer {count} laptops" }
  calls.invalid("{lack} to promise for {asked}.{others} {advice}")
}
