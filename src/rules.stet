// The rules that every change to the saved state has to follow, whichever mutation, job or sign-up
// made it. If one is broken, nothing is saved. Each `proved require` also has `stet prove` show
// that no mutation ever breaks that rule.
part of state

pub State is saved_state.Stored {
  keeps_members = true
  keeps_jobs = true
  staff_role = Role.coordinator.rank()  // The lowest rank for an export that takes `Staff`.

  fn add_to_change(_before: State, edit after: State, edit tx: Tx) {
    impact.forget_recovered(edit after, tx.now)
  }

  fn rules(before: State, after: State, edit tx: Tx) {
    // A new table won't compile until it's listed here.
    State { time_zone, names, laptops, work, shifts, promises, families, setbacks: _ } = after

    is_zone_allowed =
      time_zone == before.time_zone or (may(tx, :coordinate) and tzdata.load(time_zone) is not none)
    kept_zone =
      tx.keeps_rule("only a coordinator sets the time zone, to a real one", is_zone_allowed)
    proved require kept_zone

    only_own_name = names.all_changes(before.names, (id, _, _) => id == tx.user_id)
    tx.guard_rule(
      "only a coordinator can set someone else's name",
      only_own_name or may(tx, :coordinate),
    )

    by_repairer = laptops.all_changes(before.laptops, (label, was, now) => match now?.whereabouts {
      some(:handed_over(number)) => is_handover(before, after, number, label)
      else => may(tx, :repair) and was?.whereabouts is not some(:handed_over(_))
    })

    kept_by_repairer = tx.keeps_rule(
      "only someone who repairs can change a laptop, until it's handed over",
      by_repairer,
    )
    proved require kept_by_repairer

    // A new laptop's number comes from the size of the table, so this keeps the numbers apart too.
    stays_on_record = laptops.all_changes(before.laptops, (_, _, laptop) => laptop is not none)
    kept_on_record = tx.keeps_rule("a laptop stays on record", stays_on_record)
    proved require kept_on_record

    own_work = work.all_changes(before.work, (_, was, now) => {
      was is none and now?.volunteer_id == tx.user_id and may(tx, :repair)
    })

    kept_own_work = tx.keeps_rule("people log only their own work, and it stays logged", own_work)
    proved require kept_own_work

    own_shifts =
      shifts.all_changes(before.shifts, (_, was, now) => is_shift_change_allowed(tx, was, now))
    kept_own_shifts =
      tx.keeps_rule("a shift is its volunteer's, though a coordinator can cancel it", own_shifts)
    proved require kept_own_shifts

    one_at_a_time = shifts.all_changes(before.shifts, (id, _, now) => {
      shift = now else return true
      others = after.shifts_on(shift.volunteer_id, shift.day).filter(other => other.0 != id)
      shift.is_canceled() or not others.any(other => other.1.overlaps(shift))
    })

    tx.guard_rule("nobody is on two shifts at once", one_at_a_time)

    by_caseworker = promises.all_changes(before.promises, (_, _, _) => may(tx, :casework))
      and families.all_changes(before.families, (_, _, _) => may(tx, :casework))
    kept_by_caseworker = tx.keeps_rule(
      "only someone who does casework can change a promise or a family",
      by_caseworker,
    )
    proved require kept_by_caseworker

    in_order = promises.all_changes(before.promises, (number, was, now) => match was {
      some(promise) => promise.outcome is :open and now is not none
      none => number > before.promises.size() and now?.outcome == :open and families.has(number)
    })

    kept_in_order =
      tx.keeps_rule("a promise starts at the back of the line, and ends once", in_order)
    proved require kept_in_order

    are_fair = promises.all_changes(before.promises, (number, was, now) => {
      was?.terms == now?.terms or supply.may_promise(before, after, tx.now, number)
    })

    kept_fair =
      tx.keeps_rule("a day is promised only if there's a laptop, and nobody is harmed", are_fair)
    proved require kept_fair

    get_laptops = promises.all_changes(before.promises, (number, _, now) => {
      some(:collected(label)) = now?.outcome else return true
      is_handover(before, after, number, label) and supply.harms_nobody(before, after, tx.now)
    })

    kept_get_laptops =
      tx.keeps_rule("a family collects one suitable laptop that nobody else needs", get_laptops)
    proved require kept_get_laptops
  }
}

fn may(tx: Tx, duty: Duty) -> Bool { roles.with_rank(tx.role).may(duty) }

fn is_shift_change_allowed(tx: Tx, was: Shift?, now: Shift?) -> Bool {
  shift = now else return false
  is_own = shift.volunteer_id == tx.user_id and may(tx, :repair)
  earlier = was else return is_own
  is_only_canceled =
    shift == Shift { ..earlier, canceled_at: shift.canceled_at } and shift.is_canceled()
  (is_own and earlier.volunteer_id == tx.user_id) or (may(tx, :coordinate) and is_only_canceled)
}

// An open promise and a finished laptop that's good enough for it now name each other.
fn is_handover(before: State, after: State, number: Int, label: Int) -> Bool {
  promise = before.promises.get(number) else return false
  laptop = before.laptops.get(label) else return false
  promise.outcome is :open
    and laptop.whereabouts is :in_stock
    and laptop.minutes_left == 0
    and Int(laptop.details.grade) >= Int(promise.terms.grade)
    and after.promises.get(number)?.outcome == Outcome.collected(label)
    and after.laptops.get(label) == Laptop { ..laptop, whereabouts: :handed_over(number) }
}
