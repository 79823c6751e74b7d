// Giving a family its laptop.
import calls { Seen }
import server/backend { Now, Tx, User }
import ../share/grades { Grade }
import ../share/labels
import ./access
import ./change_checks
import ./fairness
import ./laptops { ListedLaptop }
import ./promises { Agreement }
import ./state { Laptop, Promise, State }
import ./supply

// `free` has the lowest grade first, so that the better ones are left for families who need them.
// `held` counts the finished laptops that would suit, but that other promises depend on.
pub data Choices { free: List<ListedLaptop>, held: Int }

export query choices(user: User, db: State, now: Now, number: Int) -> Choices {
  minimum = access.promise(db, user, number).terms.grade

  // `let_down.noted` would cost another plan and give the same choices. It only keeps a promise
  // flagged, and no harmless handover would have rescued that one. fairness.tests tries both ways.
  plan = supply.plan_of(db, db.local_time(now))
  free_grades = Grade.all.filter(grade => fairness.may_take(plan, number, grade))
  suitable = db.stock().filter(((_, laptop)) => laptop.is_ready_for(minimum))
  free = suitable
    .map(((laptop_number, laptop)) => ListedLaptop(laptop_number, laptop))
    .filter(laptop => free_grades.has(laptop.grade))

  Choices { held: suitable.size - free.size, free: free.sorted_by(laptop => Int(laptop.grade)) }
}

export mutation hand_over(
  user: User,
  edit db: State,
  edit tx: Tx,
  seen: Seen<Agreement>,
  laptop_number: Int,
) {
  (number, promise) = (seen.value.number, promises.as_seen(db, user, seen))
  laptop = access.laptop(db, user, laptop_number)
  label = labels.laptop(laptop_number)
  if not laptop.is_ready_for(promise.terms.grade) {
    fail calls.invalid("{label} {problem(laptop)}")
  }

  before = copy db
  db.laptops.put(laptop_number, Laptop { ..laptop, whereabouts: :handed_over(number) })
  db.promises.put(number, Promise {
    ..promise,
    outcome: :collected(laptop_number),
    closed_at: tx.now,
  })

  if not change_checks.finish_handover(before, edit db, tx.now) {
    fail calls.invalid("Another promise depends on {label}.")
  }
}

fn problem(laptop: Laptop) -> Text {
  match laptop.whereabouts {
    :handed_over(_) => "has gone to another promise."
    :scrapped => "has been scrapped."
    :in_stock if laptop.minutes_left > 0 => "isn't finished."
    :in_stock => "is of a lower grade than this family was promised."
  }
}
