// Who may see and do what. Queries and mutations ask these functions, and don't test the user
// themselves.
import calls
import server/backend { Tx, User }
import server/private_rows { Private }
import ./roles { Duty, Role }
import ./state { Entry, Family, FamilyDetails, Laptop, Promise, Shift, State }

pub fn may(user: User, duty: Duty) -> Bool { roles.with_rank(user.role).may(duty) }

pub fn permit(user: User, duty: Duty) {
  if not may(user, :look) { fail calls.forbidden(refusal(:look)).with_code("waiting") }
  if not may(user, duty) { fail calls.forbidden(refusal(duty)) }
}

table refusal(duty: Duty) -> Str {
  :look       => "A coordinator has to let you in first."
  :repair     => "Only volunteers and coordinators can change laptops and shifts."
  :casework   => "Only caseworkers and coordinators can see families and their promises."
  :coordinate => "Only a coordinator can do that."
}

// ## Laptops

pub fn laptop(db: State, user: User, number: Int) -> Laptop {
  permit(user, :look)
  db.laptops.get(number) else fail calls.not_found("There's no laptop with that number.")
}

pub fn laptop_to_change(db: State, user: User, number: Int) -> Laptop {
  permit(user, :repair)
  saved = laptop(db, user, number)
  if saved.whereabouts is :handed_over(_) {
    fail calls.invalid("That laptop has been handed over, so it can't be changed.")
  }

  saved
}

// ## Shifts

// Their role may have changed, and their other shifts been canceled, since the request arrived. The
// store only notices that if the new rank is lower, and a caseworker's isn't.
pub fn permit_new_shift(user: User, tx: Tx) {
  permit(user, :repair)
  member = tx.members.get(user.id) else panic("the store turns away a member who was removed")
  if not roles.with_rank(member.role).may(:repair) { fail calls.forbidden(refusal(:repair)) }
}

pub fn shift(db: State, user: User, id: Str) -> Shift {
  permit(user, :look)
  db.shifts.get(id) else fail calls.not_found("There's no such shift.")
}

pub fn is_own_shift(user: User, saved: Shift) -> Bool { saved.volunteer_id == user.id }

pub fn may_cancel(user: User, saved: Shift) -> Bool {
  (is_own_shift(user, saved) and may(user, :repair)) or may(user, :coordinate)
}

pub fn shift_to_cancel(db: State, user: User, id: Str) -> Shift {
  permit(user, :repair)
  saved = shift(db, user, id)
  if not may_cancel(user, saved) {
    fail calls.forbidden("Only its volunteer or a coordinator can cancel a shift.")
  }

  saved
}

// ## Promises and families

pub fn promise(db: State, user: User, number: Int) -> Promise {
  permit(user, :casework)
  db.promises.get(number) else fail calls.not_found("There's no promise with that number.")
}

// The caseworkers share the families, so every such row has the same owner.
const casework_team = "casework"

pub fn seal(details: FamilyDetails) -> Private<Family> {
  Private(casework_team, Family { details })
}

// This and `waiting_family` are the only ways to look inside a saved family.
pub fn family(db: State, user: User, number: Int) -> FamilyDetails {
  claim if succeeds {
    user.role == Role.caseworker.rank() or user.role >= Role.coordinator.rank()
  }

  _ = promise(db, user, number)
  sealed = db.families.get(number) else panic("a promise is saved with its family")
  (sealed.read(private_rows.read_as(casework_team)) else panic("`seal` gave it that owner")).details
}

// For a screen that volunteers use too.
pub fn family_name(db: State, user: User, number: Int) -> Text? {
  if may(user, :casework) { family(db, user, number).name } else { none }
}

// ## The waiting list

pub fn entry(db: State, user: User, number: Int) -> Entry {
  permit(user, :casework)
  db.waiting_list.get(number) else fail calls.not_found("No family on the list has that number.")
}

pub fn waiting_entry(db: State, user: User, number: Int) -> Entry {
  saved = entry(db, user, number)
  if saved.progress is not :waiting { fail calls.invalid("That family is no longer waiting.") }
  saved
}

pub fn waiting_family(db: State, user: User, number: Int) -> FamilyDetails {
  claim if succeeds {
    user.role == Role.caseworker.rank() or user.role >= Role.coordinator.rank()
  }

  _ = waiting_entry(db, user, number)
  sealed = db.waiting_families.get(number) else panic("a family is saved while it waits")
  (sealed.read(private_rows.read_as(casework_team)) else panic("`seal` gave it that owner")).details
}
