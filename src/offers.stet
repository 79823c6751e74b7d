// The days that a family can be promised.
part of booking

// The days that can be promised for laptops of at least that grade, in order, and those that could
// be but for the waiting list. It's blocked by risks if there are none of either, and other
// promises at risk are the reason.
pub data Offer {
  key grade: Grade,
  days: List<Date>,
  held_for_list: List<Date>,
  is_blocked_by_risks: Bool,
}

// The name that's sent stays as pages and scripts know it.
pub Offer is Json { is_blocked_by_risks as "is_held_back" }

pub data Offers {
  laptops: Count,  // how many each day on offer has room for
  today: Date,
  last_day: Date,
  by_grade: List<Offer>,
  others_at_risk: Int,
}

export query offers(user: User, db: State, now: Now, laptops: Quantity = one_laptop) -> Offers {
  access.permit(user, :casework)
  offers_for(db, now, :newcomer(laptops.count))
}

// `entry` is an entry's number. It keeps that name because pages send it.
export query offers_to_waiting(user: User, db: State, now: Now, entry: Int) -> Offers {
  _ = access.waiting_entry(db, user, entry)
  offers_for(db, now, :from_list(entry))
}

export query offers_to_move(user: User, db: State, now: Now, number: Int) -> Offers {
  _ = access.promise(db, user, number)
  offers_for(db, now, :move(number))
}

// What the days are wanted for.
type Purpose = newcomer(laptops: Count) | from_list(entry_number: Int) | move(promise_number: Int)

fn offers_for(db: State, now: Moment, purpose: Purpose) -> Offers {
  // A promise's number is its place in line, which a new one takes at the back and a moved one
  // keeps. Promises come before the waiting list, so no family there is ahead of a move.
  (number, count, ahead): (Int, Count, List<Need>) = match purpose {
    :newcomer(laptops) => (next_number(db), laptops, waiting_list.line_of(db))
    :from_list(entry_number) => {
      (next_number(db), 1, waiting_list.line_of(db).filter(it => it.is_ahead_of(entry_number)))
    }
    :move(promise_number) => (promise_number, 1, [])
  }

  clock = db.local_time(now)
  plan = supply.plan_of(let_down.noted(db, now), clock)
  by_grade = Grade.all.map(grade => {
    open = fairness.open_days(plan, number, grade, count: count)
    left = turns.days_left(plan, ahead, grade, count, open)
    Offer {
      grade,
      days: left.map(day => dates.date_of(day, clock.date)),
      held_for_list: open
        .filter(day => not left.has(day))
        .map(day => dates.date_of(day, clock.date)),
      is_blocked_by_risks: open.is_empty()
        and fairness.has_day_but_for_risks(plan, number, grade, count),
    }
  })

  Offers {
    laptops: count,
    today: clock.date,
    last_day: dates.date_of(horizon, clock.date),
    by_grade,
    others_at_risk: plan.at_risk().count(it => it != number),
  }
}
