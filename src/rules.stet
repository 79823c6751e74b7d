// The rules that every change to the saved state has to follow, whichever mutation, job or sign-up
// made it. If one is broken, nothing is saved. Each `proved require` also has `stet prove` show
// that no mutation ever breaks that rule.
part of state

pub State is saved_state.Stored {
  keeps_members = true
  keeps_jobs = true
  staff_role = Role.coordinator.rank()  // The lowest rank for an export that takes `Staff`.

  fn add_to_change(before: State, edit after: State, edit tx: Tx) {
    // A booking, a move or a handover did this before its check. Doing it again would make them up
    // to a fifth slower while a promise is overdue.
    if not change_checks.needs_finishing(before, after) {
      let_down.update(before, edit after, tx.now)
    }

    impact.forget_causes(before, edit after, tx.now)
  }

  fn rules(before: State, after: State, edit tx: Tx) {
    // A new table won't compile until it's listed here. `add_to_change` looks after the last two.
    State {
      time_zone: _,
      names,
      laptops,
      work,
      shifts,
      promises,
      families,
      waiting_list,
      waiting_families,
      setbacks: _,
      let_down: _,
    } = after

    own_name =
      names.all_changes(before.names, (id, _, _) => id == tx.user_id or may(tx, :coordinate))
    tx.guard_rule("only a coordinator can set someone else's name", own_name)

    kept_zone = tx.keeps_rule(
      "only a coordinator sets the time zone, to a real one",
      is_zone_allowed(before, after, tx),
    )
    proved require kept_zone

    kept_repairers = tx.keeps_rule(
      "only someone who repairs can change a laptop, until it's handed over",
      laptops.all_changes(
        before.laptops,
        (laptop_number, _, _) => may_change_laptop(before, after, tx, laptop_number),
      ),
    )
    proved require kept_repairers

    // A new laptop's number comes from the size of the table, so this keeps the numbers apart too.
    kept_on_record = tx.keeps_rule(
      "a laptop stays on record",
      laptops.all_changes(before.laptops, (_, _, laptop) => laptop is not none),
    )
    proved require kept_on_record

    kept_own_work = tx.keeps_rule(
      "people log only their own work, and it stays logged",
      work.all_changes(before.work, (_, was, now) => was is none and is_own_work(tx, now)),
    )
    proved require kept_own_work

    kept_own_shifts = tx.keeps_rule(
      "a shift is its volunteer's, though a coordinator can cancel it",
      shifts.all_changes(before.shifts, (_, was, now) => may_change_shift(tx, was, now)),
    )
    proved require kept_own_shifts

    kept_volunteers = tx.keeps_rule(
      "nobody gets a new shift once they've stopped repairing",
      shifts.all_changes(before.shifts, (_, was, _) => was is not none or not has_stopped(tx)),
    )
    proved require kept_volunteers

    kept_as_entered = tx.keeps_rule(
      "a shift keeps its times and its logged work, and stays canceled",
      shifts.all_changes(before.shifts, (_, was, now) => stays_as_entered(was, now)),
    )
    proved require kept_as_entered

    // No mutation needs `invariants` to stop it.
    if not tx.skips_proof {
      proved require if before.has_no_double_shift() { after.has_no_double_shift() }
    }

    kept_caseworkers = tx.keeps_rule(
      "only someone who does casework can change a promise or a family",
      promises.all_changes(before.promises, (_, _, _) => may(tx, :casework))
        and families.all_changes(before.families, (_, _, _) => may(tx, :casework)),
    )
    proved require kept_caseworkers

    kept_in_order = tx.keeps_rule(
      "a promise starts at the back of the line, and ends once",
      promises.all_changes(before.promises, (number, _, _) => is_in_order(before, after, number)),
    )
    proved require kept_in_order

    kept_families = tx.keeps_rule(
      "each promise has a family, and each family a promise",
      promises.all_changes(before.promises, (number, was, _) => {
        was is not none or families.has(number)
      })
        and families.all_changes(before.families, (number, _, now) => {
          now is not none and promises.has(number)
        }),
    )
    proved require kept_families

    kept_fair = tx.keeps_rule(
      "a day is promised only if there's a laptop, and nobody is harmed",
      promises.all_changes(before.promises, (number, was, now) => {
        was?.terms == now?.terms or change_checks.may_promise(before, after, tx.now, number)
      }),
    )
    proved require kept_fair

    kept_handovers = tx.keeps_rule(
      "a family collects one suitable laptop that nobody else needs",
      promises.all_changes(before.promises, (number, _, now) => {
        some(:collected(laptop_number)) = now?.outcome else return true
        is_handover(before, after, number, laptop_number)
          and change_checks.harms_nobody(before, after, tx.now)
      }),
    )
    proved require kept_handovers

    kept_list_keepers = tx.keeps_rule(
      "only someone who does casework can change the waiting list",
      waiting_list.all_changes(before.waiting_list, (_, _, _) => may(tx, :casework))
        and waiting_families.all_changes(before.waiting_families, (_, _, _) => may(tx, :casework)),
    )
    proved require kept_list_keepers

    kept_places = tx.keeps_rule(
      "a family joins at the back of the list, keeps its place, and leaves once",
      waiting_list.all_changes(
        before.waiting_list,
        (number, _, _) => keeps_its_place(before, after, number),
      ),
    )
    proved require kept_places

    kept_details = tx.keeps_rule(
      "the list has a family's details for just as long as it waits",
      waiting_list.all_changes(before.waiting_list, (number, was, now) => {
        was?.progress == now?.progress or has_details_if_waiting(after, number)
      })
        and waiting_families.all_changes(
          before.waiting_families,
          (number, _, _) => has_details_if_waiting(after, number),
        ),
    )
    proved require kept_details

    kept_one_promise = tx.keeps_rule(
      "a family that's booked from the list leaves it, and gets exactly one promise",
      waiting_list.all_changes(before.waiting_list, (entry_number, _, now) => {
        some(:booked(number)) = now?.progress else return true
        is_booking_from_list(before, after, entry_number, number)
      })
        and promises.all_changes(before.promises, (number, was, now) => {
          if was is not none { return was?.entry == now?.entry }
          entry_number = now?.entry else return true
          is_booking_from_list(before, after, entry_number, number)
        }),
    )
    proved require kept_one_promise

    kept_turns = tx.keeps_rule(
      "no booking delays a family that's ahead on the list",
      promises.all_changes(before.promises, (_, was, now) => {
        was is not none or change_checks.keeps_turns(before, after, tx.now, now?.entry)
      }),
    )
    proved require kept_turns
  }

  // A new release also tests this on the rows that it finds when it starts.
  fn invariants(before: State, after: State, edit checks: saved_state.Checks) {
    checks.guard_rule(
      "nobody is on two shifts at once",
      after.shifts.all_changes(before.shifts, (id, _, _) => overlaps_no_other(after, id)),
    )

    // At a start, `before` is empty. The proof can only follow a plain walk of the rows then.
    checks.guard_rule(
      "nobody was already on two shifts at once",
      before.shifts.size() > 0 or has_no_overlaps(after),
    )
    proved require if before.has_no_double_shift() and checks.have_passed() {
      after.has_no_double_shift()
    }
  }
}

// This goes by the rows alone, and not by the index or `Shift.overlaps`, as the code does.
pub spec fn State.has_no_double_shift(self) -> Bool {
  every id: Text {
    every other_id: Text {
      if id != other_id and @shifts.row(id) is some(one) and @shifts.row(other_id) is some(other) {
        are_apart(one, other)
      }
    }
  }
}

spec fn are_apart(one: Shift, other: Shift) -> Bool {
  one.volunteer_id != other.volunteer_id
    or one.canceled_at is not none
    or other.canceled_at is not none
    or one.day != other.day
    or one.ends <= other.starts
    or other.ends <= one.starts
}

pub proof fn a_new_workshop_has_no_double_shift() { claim State {}.has_no_double_shift() }

fn may(tx: Tx, duty: Duty) -> Bool { roles.with_rank(tx.role).may(duty) }

fn is_zone_allowed(before: State, after: State, tx: Tx) -> Bool {
  after.time_zone == before.time_zone
    or (may(tx, :coordinate) and tzdata.load(after.time_zone) is not none)
}

fn may_change_laptop(before: State, after: State, tx: Tx, laptop_number: Int) -> Bool {
  if after.laptops.get(laptop_number)?.whereabouts is some(:handed_over(number)) {
    return is_handover(before, after, number, laptop_number)
  }

  may(tx, :repair) and before.laptops.get(laptop_number)?.whereabouts is not some(:handed_over(_))
}

fn is_own_work(tx: Tx, logged: WorkEntry?) -> Bool {
  logged?.volunteer_id == tx.user_id and may(tx, :repair)
}

fn may_change_shift(tx: Tx, was: Shift?, now: Shift?) -> Bool {
  shift = now else return false
  is_own = shift.volunteer_id == tx.user_id and may(tx, :repair)
  earlier = was else return is_own
  is_only_canceled =
    shift == Shift { ..earlier, canceled_at: shift.canceled_at } and shift.is_canceled()
  (is_own and earlier.volunteer_id == tx.user_id) or (may(tx, :coordinate) and is_only_canceled)
}

// `tx.role` is the role that the request arrived with, and the saved one may have changed since.
fn has_stopped(tx: Tx) -> Bool {
  tx.members.get(tx.user_id) is some(member) and not roles.with_rank(member.role).may(:repair)
}

fn stays_as_entered(was: Shift?, now: Shift?) -> Bool {
  earlier = was else return true
  shift = now else return false
  not earlier.is_canceled()
    and (shift.day, shift.starts, shift.ends) == (earlier.day, earlier.starts, earlier.ends)
    and shift.minutes_logged >= earlier.minutes_logged
}

fn has_no_overlaps(db: State) -> Bool {
  claim if result { db.has_no_double_shift() }

  for id in db.shifts.all().keys() {
    if not overlaps_no_other(db, id) { return false }
  }

  true
}

fn overlaps_no_other(db: State, id: Str) -> Bool {
  claim result == every other_id: Text {
    if id != other_id
        and db.shifts.row(id) is some(one)
        and db.shifts.row(other_id) is some(other) {
      are_apart(one, other)
    }
  }

  shift = db.shifts.get(id) else return true
  same_day = db.shifts_on(shift.volunteer_id, shift.day)
  shift.is_canceled()
    or same_day.all(((other_id, other)) => other_id == id or not other.overlaps(shift))
}

// A promise's number is its place in line. A gap would let the next one in ahead of it.
fn is_in_order(before: State, after: State, number: Int) -> Bool {
  promise = after.promises.get(number) else return false
  if before.promises.get(number) is some(earlier) { return earlier.outcome is :open }
  before.promises.size() < number <= after.promises.size() and promise.outcome is :open
}

// An open promise and a finished laptop that's good enough for it now name each other.
fn is_handover(before: State, after: State, number: Int, laptop_number: Int) -> Bool {
  promise = before.promises.get(number) else return false
  laptop = before.laptops.get(laptop_number) else return false
  promise.outcome is :open
    and laptop.whereabouts is :in_stock
    and laptop.minutes_left == 0
    and Int(laptop.details.grade) >= Int(promise.terms.grade)
    and after.promises.get(number)?.outcome == Outcome.collected(laptop_number)
    and after.laptops.get(laptop_number) == Laptop { ..laptop, whereabouts: :handed_over(number) }
}

// An entry's number is its place on the list.
fn keeps_its_place(before: State, after: State, number: Int) -> Bool {
  entry = after.waiting_list.get(number) else return false
  if before.waiting_list.get(number) is some(earlier) {
    return earlier.progress is :waiting and entry.joined_at == earlier.joined_at
  }

  before.waiting_list.size() < number <= after.waiting_list.size() and entry.progress is :waiting
}

fn has_details_if_waiting(db: State, number: Int) -> Bool {
  db.waiting_families.has(number) == (db.waiting_list.get(number)?.progress is some(:waiting))
}

// A family that was waiting and a new promise now name each other, and the promise has its details.
fn is_booking_from_list(before: State, after: State, entry_number: Int, number: Int) -> Bool {
  before.waiting_list.get(entry_number)?.progress is some(:waiting)
    and not before.promises.has(number)
    and after.waiting_list.get(entry_number)?.progress == Progress.booked(number)
    and after.promises.get(number)?.entry == entry_number
    and after.families.get(number) == before.waiting_families.get(entry_number)
}
