// Logging work on a laptop.
import calls { Seen }
import server/backend { Tx, User }
import ../share/hours { Hours }
import ./access
import ./account
import ./laptops { Condition }
import ./state { Note, State, WorkEntry }

pub data ListedWork {
  key id: Text,
  volunteer: Text,
  at: Moment,
  minutes_worked: Int,
  minutes_left: Int,
  note: Text,
}

// Newest first.
export query history(user: User, db: State, number: Int) -> List<ListedWork> {
  _ = access.laptop(db, user, number)
  db.work.all().under(number).reversed().map(row => {
    logged = row.value()
    ListedWork {
      id: row.key().1,
      volunteer: account.name_of(db, logged.volunteer_id),
      at: logged.at,
      minutes_worked: logged.minutes_worked,
      minutes_left: logged.minutes_left,
      note: logged.note,
    }
  })
}

// The hours that are left are asked for too, since a job often turns out larger or smaller than it
// looked.
export mutation log(
  user: User,
  edit db: State,
  edit tx: Tx,
  seen: Seen<Condition>,
  hours_worked: Hours,
  hours_left: Hours,
  note: Note = "",
) {
  number = seen.value.number
  var laptop = access.laptop_to_change(db, user, number)
  seen.check_unchanged(Condition(number, laptop))
  if laptop.whereabouts is :scrapped { fail calls.invalid("That laptop has been scrapped.") }

  (minutes_worked, minutes_left) = (hours.to_minutes(hours_worked), hours.to_minutes(hours_left))
  laptop.minutes_left = minutes_left
  db.laptops.put(number, laptop)
  logged = WorkEntry { volunteer_id: user.id, at: tx.now, minutes_worked, minutes_left, note }
  db.work.insert((number, tx.new_id()), logged)
  spend_from_shift(edit db, logged)
}

// The laptop now shows this work as done. If the shift that's under way still offered all of its
// hours, the forecast would count them twice.
fn spend_from_shift(edit db: State, logged: WorkEntry) {
  clock = db.local_time(logged.at)
  shifts = db.shifts_on(logged.volunteer_id, clock.date)
  (id, shift) = shifts.first_where(((_, it)) => it.starts <= clock.time < it.ends) else return
  db.shifts.put(id, state.Shift {
    ..shift,
    minutes_logged: shift.minutes_logged + logged.minutes_worked,
  })
}
