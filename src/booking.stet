// Promising a family its laptops. The other files are parts of this module, and not modules of
// their own, so that their exports are all called as Server.booking.NAME.
part offers, moving, refusals

import calls { Seen }
import time { Date }
import zone { LocalTime }
import server/backend { Now, Tx, User }
import server/private_rows { Private }
import ../share/grades { Grade }
import ../share/quantity { Count, Quantity, one_laptop }
import ./access
import ./booking_proof
import ./change_checks
import ./dates
import ./fairness
import ./forecast { Day, horizon }
import ./let_down
import ./meaning
import ./promises { Agreement }
import ./state { Entry, Family, FamilyDetails, Promise, State, Terms }
import ./supply
import ./turns { Need }
import ./waiting_list { Situation }

fn next_number(db: State) -> Int { db.promises.size() + 1 }

// Changes take effect one at a time, so of two caseworkers who were offered the same laptop, the
// second is judged with the first one's promise in the book. Each laptop is booked in turn in just
// that way, and a refusal of any saves none. Returns the first promise's number.
export mutation book(
  user: User,
  edit db: State,
  edit tx: Tx,
  terms: Terms,
  family: FamilyDetails,
  laptops: Quantity = one_laptop,
) -> Int {
  // It saves a promise for each laptop, with the terms and details that were given, and leaves
  // every other promise alone.
  spec wanted = Promise { terms, caseworker_id: user.id, booked_at: (old tx).now }
  claim if succeeds {
    has_added(old db, db, result, result + laptops.count, wanted, family)
  }

  // So who the family is goes nowhere but in `families`.
  claim identical(db, State {
    ..old db,
    promises: db.promises,
    families: db.families,
    let_down: db.let_down,
  })

  claim identical(tx, old tx)

  // The brief's main rule.
  spec clock = (old db).local_time((old tx).now)
  claim if succeeds { meaning.is_covered_from(db, clock, terms) }

  // The rules judge the change as a whole, after `impact.forget_causes` has edited `setbacks`.
  // Promises that pass their checks in turn pass them together too.
  claim if succeeds {
    every saved: State {
      if identical(saved, State { ..db, setbacks: saved.setbacks }) {
        change_checks.keeps_turns(old db, saved, tx.now, none)
          and every number in result..result + laptops.count {
            change_checks.may_promise(old db, saved, tx.now, number)
          }
      }
    }
  }

  access.permit(user, :casework)
  promise = Promise { terms, caseworker_id: user.id, booked_at: tx.now }
  (before, first) = (copy db, next_number(db))
  for number in first..first + laptops.count {
    invariant number == next_number(db) and has_added(before, db, first, number, promise, family)
    invariant booking_proof.differs_only_in_promises(before, db)
    invariant every made in first..number { change_checks.may_promise(before, db, tx.now, made) }
    invariant if number == first {
      identical(db, before)
    } else {
      change_checks.keeps_turns(before, db, tx.now, none)
        and meaning.is_covered_from(db, clock, terms)
    }

    so_far = copy db
    if not add_promise(so_far, edit db, promise, access.seal(family)) {
      fail refusal(offers_for(before, tx.now, :newcomer(laptops.count)), terms)
    }

    proof new_promise_counts(so_far, db, clock, number)
    if number > first {
      proof booking_proof.turns_add_up(before, so_far, db, tx.now)
      proof booking_proof.promises_add_up(before, so_far, db, tx.now, first, number)
      prove every made in first..number { change_checks.may_promise(before, db, tx.now, made) } by {
        booking_proof.promises_add_up(before, so_far, db, tx.now, made, number)
      }
    }
  }

  first
}

// The numbers from `first` up to `next` are new, and each has that promise and that family.
spec fn has_added(
  before: State,
  after: State,
  first: Int,
  next: Int,
  promise: Promise,
  family: FamilyDetails,
) -> Bool {
  every number: Int {
    if first <= number < next {
      before.promises.row(number) is none
        and after.promises.row(number) == promise
        and after.families.row(number) == access.seal(family)
    } else {
      identical(after.promises.row(number), before.promises.row(number))
        and identical(after.families.row(number), before.families.row(number))
    }
  }
}

// The family leaves the list in the same change, so only one of two caseworkers can book it.
export mutation book_waiting(
  user: User,
  edit db: State,
  edit tx: Tx,
  seen: Seen<Situation>,
  terms: Terms,
) -> Int {
  claim if succeeds { seen.value.holds_in(old db) }
  claim if succeeds {
    db.promises.row(result)
        == Promise { terms, caseworker_id: user.id, booked_at: tx.now, entry: seen.value.number }
      and (old db).promises.row(result) is none
      and db.promises.differs_only_at((old db).promises, result)
      and db.waiting_list.differs_only_at((old db).waiting_list, seen.value.number)
  }

  // The brief's main rule.
  spec clock = (old db).local_time((old tx).now)
  claim if succeeds { meaning.is_covered_from(db, clock, terms) }

  (entry, saved) = (seen.value.number, waiting_list.as_seen(db, user, seen))
  sealed = db.waiting_families.get(entry) else panic("a family is saved while it waits")
  (before, number) = (copy db, next_number(db))
  db.waiting_list.put(entry, Entry { ..saved, progress: :booked(number) })
  db.waiting_families.remove(entry)
  promise = Promise { terms, caseworker_id: user.id, booked_at: tx.now, entry }
  if not add_promise(before, edit db, promise, sealed) {
    fail refusal(offers_for(before, tx.now, :from_list(entry)), terms)
  }

  proof new_promise_counts(before, db, clock, number)
  number
}

// This ends the booking of one laptop, which began with `before`. Returns whether it may be saved.
fn add_promise(
  before: State,
  edit db: State,
  promise: Promise,
  take family: Private<Family>,
) -> Bool {
  (number, now) = (next_number(before), promise.booked_at)
  db.promises.insert(number, promise)
  db.families.insert(number, family)
  change_checks.finish_promise(before, edit db, now, number)
    and change_checks.keeps_turns(before, db, now, promise.entry)
}

proof fn new_promise_counts(before: State, after: State, clock: LocalTime, number: Int) {
  require before.promises.row(number) is none
    and after.promises.differs_only_at(before.promises, number)
  claim every day: Day {
    every minimum: Grade {
      if after.promises.row(number) is some(new)
          and new.outcome is :open
          and time.days_between(clock.date, new.terms.day) <= day
          and new.terms.grade.suits(minimum) {
        meaning.promised_by(after, clock, day, minimum)
          > meaning.promised_by(before, clock, day, minimum)
      }
    }
  }
}
