// Offering days, and promising one to a family.
import calls { Seen }
import time { Date }
import zone { LocalTime }
import server/backend { Now, Tx, User }
import ../share/grades { Grade }
import ./access
import ./fairness
import ./forecast { Day, horizon }
import ./let_down
import ./meaning
import ./promises { Agreement }
import ./state { FamilyDetails, Promise, State, Terms }
import ./supply

// The days that can be promised for a laptop of at least that grade, in order. It's held back if
// there are none, and other promises at risk are the reason.
pub data Offer { key grade: Grade, days: List<Date>, is_held_back: Bool }

pub data Offers { today: Date, last_day: Date, by_grade: List<Offer>, others_at_risk: Int }

export query offers(user: User, db: State, now: Now) -> Offers {
  access.permit(user, :casework)
  offers_for(db, now, next_number(db))
}

export query offers_to_move(user: User, db: State, now: Now, number: Int) -> Offers {
  _ = access.promise(db, user, number)
  offers_for(db, now, number)
}

fn next_number(db: State) -> Int { db.promises.size() + 1 }

fn offers_for(db: State, now: Moment, number: Int) -> Offers {
  clock = db.local_time(now)

  // A move first notes who has been let down since the last change, so its offers have to too.
  plan = supply.plan_of(State { ..copy db, let_down: let_down.numbers(db, now) }, clock)
  by_grade = Grade.all.map(grade => {
    days = fairness.open_days(plan, number, grade).map(day => supply.date_of(day, clock.date))
    is_held_back = days.is_empty() and fairness.has_day_but_for_risks(plan, number, grade)
    Offer { grade, days, is_held_back }
  })

  Offers {
    today: clock.date,
    last_day: supply.date_of(horizon, clock.date),
    by_grade,
    others_at_risk: plan.at_risk().count(it => it != number),
  }
}

// Changes take effect one at a time, so of two caseworkers who were offered the same laptop, the
// second is judged with the first one's promise in the book. Returns the promise's number.
export mutation book(
  user: User,
  edit db: State,
  edit tx: Tx,
  terms: Terms,
  family: FamilyDetails,
) -> Int {
  // It saves the terms that were asked for, and leaves every other promise alone.
  claim if succeeds {
    db.promises.row(result) == Promise { terms, caseworker_id: user.id, booked_at: tx.now }
      and (old db).promises.row(result) is none
      and db.promises.differs_only_at((old db).promises, result)
  }

  // So who the family is goes nowhere but in `families`.
  claim identical(db, State {
    ..old db,
    promises: db.promises,
    families: db.families,
    let_down: db.let_down,
  })

  claim identical(tx, old tx)

  // On its day and every later one, promised laptops don't outnumber suitable finished ones.
  spec clock = (old db).local_time((old tx).now)
  claim if succeeds {
    every day: Day {
      every minimum: Grade {
        if time.days_between(clock.date, terms.day) <= day and terms.grade.suits(minimum) {
          meaning.is_covered(db, clock, day, minimum)
        }
      }
    }
  }

  access.permit(user, :casework)
  before = copy db
  number = next_number(db)
  db.promises.insert(number, Promise { terms, caseworker_id: user.id, booked_at: tx.now })
  db.families.insert(number, access.seal(family))
  let_down.update(before, edit db, tx.now)
  if not supply.may_promise(before, db, tx.now, number) {
    fail refusal(before, tx.now, number, terms)
  }

  proof new_promise_counts(before, db, clock, number)
  number
}

proof fn new_promise_counts(before: State, after: State, clock: LocalTime, number: Int) {
  require before.promises.row(number) is none
    and after.promises.differs_only_at(before.promises, number)
  claim every day: Day {
    every minimum: Grade {
      if after.promises.row(number) is some(new)
          and new.outcome is :open
          and time.days_between(clock.date, new.terms.day) <= day
          and new.terms.grade.suits(minimum) {
        meaning.promised_by(after, clock, day, minimum)
          > meaning.promised_by(before, clock, day, minimum)
      }
    }
  }
}

export mutation move(user: User, edit db: State, edit tx: Tx, seen: Seen<Agreement>, terms: Terms) {
  claim if succeeds and (old db).promises.row(seen.value.number) is some(was) {
    db.promises.row(seen.value.number) == Promise { ..was, terms }
      and db.promises.differs_only_at((old db).promises, seen.value.number)
  }

  (number, promise) = (seen.value.number, promises.as_seen(db, user, seen))
  before = copy db
  db.promises.put(number, Promise { ..promise, terms })
  let_down.update(before, edit db, tx.now)
  if not supply.may_promise(before, db, tx.now, number) {
    fail refusal(before, tx.now, number, terms)
  }
}

fn refusal(db: State, now: Moment, number: Int, terms: Terms) -> calls.CallError {
  current = offers_for(db, now, number)
  if terms.day < current.today { return calls.invalid("That day has passed.") }
  if terms.day > current.last_day {
    return calls.invalid("Days can be promised up to eight weeks ahead.")
  }

  offer = current.by_grade.first_where(it => it.grade == terms.grade) else never
  advice = match offer.days.first() {
    some(day) => "The earliest that's free is {supply.in_words(day)}."
    none => "No other day is free for that grade either."
  }

  calls.invalid("There's no longer a laptop to promise for {supply.in_words(terms.day)}. {advice}")
}
