// Logging work on a laptop.
import calls { Seen }
import server/backend { Tx, User }
import ../share/hours { Hours }
import ./access
import ./account
import ./laptops { Condition }
import ./state { Note, State, WorkEntry }

pub data ListedWork {
  key id: Text,
  volunteer: Text,
  at: Moment,
  minutes_worked: Int,
  minutes_left: Int,
  note: Text,
}

// Newest first.
export query history(user: User, db: State, number: Int) -> List<ListedWork> {
  _ = access.laptop(db, user, number)
  db.work.all().under(number).reversed().map(row => {
    entry = row.value()
    ListedWork {
      id: row.key().1,
      volunteer: account.name_of(db, entry.volunteer_id),
      at: entry.at,
      minutes_worked: entry.minutes_worked,
      minutes_left: entry.minutes_left,
      note: entry.note,
    }
  })
}

// The hours that are left are asked for too, since a job often turns out larger or smaller than it
// looked.
export mutation log(
  user: User,
  edit db: State,
  edit tx: Tx,
  seen: Seen<Condition>,
  hours_worked: Hours,
  hours_left: Hours,
  note: Note = "",
) {
  number = seen.value.number
  var laptop = access.laptop_to_change(db, user, number)
  seen.check_unchanged(Condition(number, laptop))
  if laptop.whereabouts is :scrapped { fail calls.invalid("That laptop has been scrapped.") }

  (minutes_worked, minutes_left) = (hours.to_minutes(hours_worked), hours.to_minutes(hours_left))
  laptop.minutes_left = minutes_left
  db.laptops.put(number, laptop)
  entry = WorkEntry { volunteer_id: user.id, at: tx.now, minutes_worked, minutes_left, note }
  db.work.insert((number, tx.new_id()), entry)
  spend_from_shift(edit db, entry)
}

// The laptop now shows this work as done. If the shift that's under way still offered all of its
// hours, the forecast would count them twice.
fn spend_from_shift(edit db: State, entry: WorkEntry) {
  clock = db.local_time(entry.at)
  shifts = db.shifts_on(entry.volunteer_id, clock.date)
  (id, shift) = shifts.first_where(((_, it)) => it.starts <= clock.time < it.ends) else return
  db.shifts.put(id, state.Shift {
    ..shift,
    minutes_logged: shift.minutes_logged + entry.minutes_worked,
  })
}
