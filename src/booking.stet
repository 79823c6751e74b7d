// Promising a family its laptops. An export's address comes from its module, so the files below are
// parts of this one, and the page calls all of theirs as Server.booking.NAME.
part offers, moving, refusals, booking_proof

import calls { Seen }
import json { Json }
import time { Date }
import zone { LocalTime }
import server/backend { Now, Tx, User }
import server/private_rows { Private }
import ../share/grades { Grade }
import ../share/quantity { Count, Quantity, one_laptop }
import ./access
import ./change_checks
import ./dates
import ./fairness
import ./forecast { Day, horizon }
import ./let_down
import ./meaning
import ./promises { Agreement }
import ./state { Entry, Family, FamilyDetails, Promise, State, Terms }
import ./supply
import ./turns { Need }
import ./waiting_list { Situation }

// Changes take effect one at a time, so of two caseworkers who were offered the same laptop, the
// second is judged with the first one's promise in the book. Each laptop is booked in turn in just
// that way, and a refusal of any saves none. Returns the first promise's number.
export mutation book(
  user: User,
  edit db: State,
  edit tx: Tx,
  terms: Terms,
  family: FamilyDetails,
  laptops: Quantity = one_laptop,
) -> Int {
  // It saves a promise for each laptop, with the terms and details that were given, and leaves
  // every other promise alone.
  spec wanted = Promise { terms, caseworker_id: user.id, booked_at: (old tx).now }
  claim if succeeds {
    has_added(old db, db, result, result + laptops.count, wanted, family)
  }

  // So who the family is goes nowhere but in `families`.
  claim differs_only_in_promises(old db, db)
  claim identical(tx, old tx)

  // The brief's main rule.
  spec clock = (old db).local_time((old tx).now)
  claim if succeeds { meaning.is_covered_from(db, clock, terms) }

  // rules.stet judges the change as a whole.
  claim if succeeds {
    pass_together(old db, db, tx.now, result, result + laptops.count)
  }

  access.permit(user, :casework)
  promise = Promise { terms, caseworker_id: user.id, booked_at: tx.now }
  (before, first) = (copy db, next_number(db))
  for number in first..first + laptops.count {
    invariant number == next_number(db) and has_added(before, db, first, number, promise, family)
    invariant keep_the_rules(before, db, first, number, promise)

    so_far = copy db
    if not add_promise(so_far, edit db, promise, access.seal(family)) {
      fail refusal(offers_for(before, tx.now, :newcomer(laptops.count)), terms)
    }

    proof new_promise_counts(so_far, db, clock, number)
    if number > first {
      proof turns_add_up(before, so_far, db, tx.now)
      proof promises_add_up(before, so_far, db, tx.now, first, number)
    }
  }

  first
}

// The family leaves the list in the same change, so only one of two caseworkers can book it.
export mutation book_waiting(
  user: User,
  edit db: State,
  edit tx: Tx,
  seen: Seen<Situation>,
  terms: Terms,
) -> Int {
  claim if succeeds { seen.value.holds_in(old db) }
  claim if succeeds {
    db.promises.row(result)
        == Promise { terms, caseworker_id: user.id, booked_at: tx.now, entry: seen.value.number }
      and (old db).promises.row(result) is none
      and db.promises.differs_only_at((old db).promises, result)
      and db.waiting_list.differs_only_at((old db).waiting_list, seen.value.number)
  }

  // The brief's main rule.
  spec clock = (old db).local_time((old tx).now)
  claim if succeeds { meaning.is_covered_from(db, clock, terms) }

  (entry_number, entry) = (seen.value.number, waiting_list.as_seen(db, user, seen))
  sealed = db.waiting_families.get(entry_number) else panic("a family is saved while it waits")
  (before, number) = (copy db, next_number(db))
  db.waiting_list.put(entry_number, Entry { ..entry, progress: :booked(number) })
  db.waiting_families.remove(entry_number)
  promise = Promise { terms, caseworker_id: user.id, booked_at: tx.now, entry: entry_number }
  if not add_promise(before, edit db, promise, sealed) {
    fail refusal(offers_for(before, tx.now, :from_list(entry_number)), terms)
  }

  proof new_promise_counts(before, db, clock, number)
  number
}

fn next_number(db: State) -> Int { db.promises.size() + 1 }

// This ends the booking of one laptop, which began with `before`. Returns whether it may be saved.
fn add_promise(
  before: State,
  edit db: State,
  promise: Promise,
  take family: Private<Family>,
) -> Bool {
  (number, now) = (next_number(before), promise.booked_at)
  db.promises.insert(number, promise)
  db.families.insert(number, family)
  change_checks.finish_promise(before, edit db, now, number)
    and change_checks.keeps_turns(before, db, now, promise.entry)
}
