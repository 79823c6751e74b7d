// The pickup book, as caseworkers see it.
import calls { Edit, Seen }
import fields
import time { Date }
import server/backend { Now, User }
import ../share/grades { Grade }
import ./access
import ./account
import ./dates
import ./forecast { horizon }
import ./state { FamilyDetails, Outcome, Promise, State, Terms }
import ./supply

// `overdue` is for a family that has missed its day, and whose laptop is waiting.
pub type Status = at_risk | overdue | due_today | on_track | collected | canceled

pub data CanceledShift { volunteer: Text, day: Date }

pub data ListedPromise {
  key number: Int,
  family: Text,
  contact: Text,
  grade: Grade,
  day: Date,
  caseworker: Text,
  status: Status,

  // The rest is for a promise at risk.
  later_day: Date?,       // the first day that there's a laptop for it
  suitable_laptops: Int,  // in the forecast. If there's no later day, other promises need them all.
  cause: CanceledShift?,  // the shift that put it at risk, if one did
}

pub ListedPromise is fields.Fields

fn status_of(promise: Promise, is_at_risk: Bool, today: Date) -> Status {
  claim (result is :at_risk) == (promise.outcome is :open and is_at_risk)

  match promise.outcome {
    :collected(_) => :collected
    :canceled => :canceled
    :open if is_at_risk => :at_risk
    :open if promise.terms.day < today => :overdue
    :open => if promise.terms.day == today { :due_today } else { :on_track }
  }
}

// Describes those promises as they stand now.
fn describe(db: State, user: User, now: Moment, rows: [(Int, Promise)]) -> List<ListedPromise> {
  clock = db.local_time(now)
  plan = supply.plan_of(db, clock)
  at_risk = Set.of(plan.at_risk())
  rows.map(((number, promise)) => {
    (family, is_at_risk) = (access.family(db, user, number), at_risk.has(number))
    ListedPromise {
      number,
      family: family.name,
      contact: family.contact,
      grade: promise.terms.grade,
      day: promise.terms.day,
      caseworker: account.name_of(db, promise.caseworker_id),
      status: status_of(promise, is_at_risk, clock.date),
      later_day: plan.later_days.get(number).map(day => dates.date_of(day, clock.date)),
      suitable_laptops: if is_at_risk { plan.finished_by(horizon, promise.terms.grade) } else { 0 },
      cause: if is_at_risk { cause_of(db, number) } else { none },
    }
  })
}

fn cause_of(db: State, number: Int) -> CanceledShift? {
  shift = try db.shifts.get(try db.setbacks.get(number))
  CanceledShift { volunteer: account.name_of(db, shift.volunteer_id), day: shift.day }
}

// The promises that are still to be kept, soonest first.
export query open(user: User, db: State, now: Now) -> List<ListedPromise> {
  access.permit(user, :casework)
  describe(db, user, now, db.open_promises()).sorted_by(it => it.day.day_number())
}

// The promises that were collected or canceled, newest first.
export query closed(user: User, db: State, now: Now) -> List<ListedPromise> {
  access.permit(user, :casework)
  rows =
    db.promises.all().reversed().to_list().filter(((_, promise)) => promise.outcome is not :open)
  describe(db, user, now, rows)
}

// What a caseworker goes by when they decide something about a promise.
pub data Agreement { number: Int, terms: Terms, outcome: Outcome }

pub fn Agreement.new(number: Int, promise: Promise) -> Agreement {
  Agreement { number, terms: promise.terms, outcome: promise.outcome }
}

pub data PromiseRecord {
  listed: ListedPromise,
  agreement: Agreement,
  family: FamilyDetails,
  booked_on: Date,
  closed_on: Date?,
}

export query one(user: User, db: State, now: Now, number: Int) -> PromiseRecord {
  promise = access.promise(db, user, number)
  PromiseRecord {
    listed: describe(db, user, now, [(number, promise)])[0],
    agreement: Agreement(number, promise),
    family: access.family(db, user, number),
    booked_on: db.local_time(promise.booked_at).date,
    closed_on: promise.closed_at.map(at => db.local_time(at).date),
  }
}

export mutation correct_family(
  user: User,
  edit db: State,
  number: Int,
  details: Edit<FamilyDetails>,
) -> FamilyDetails {
  claim identical(db, State { ..old db, families: db.families })

  corrected = details.over(access.family(db, user, number))
  db.families.put(number, access.seal(corrected))
  corrected
}

// Returns the promise that the caseworker saw, if it's still open and still as they saw it.
pub fn as_seen(db: State, user: User, seen: Seen<Agreement>) -> Promise {
  number = seen.value.number
  promise = access.promise(db, user, number)
  match promise.outcome {
    :collected(_) => fail calls.invalid("That family has already collected their laptop.")
    :canceled => fail calls.invalid("That promise has been canceled.")
    :open => seen.check_unchanged(Agreement(number, promise))
  }

  promise
}

export mutation cancel(user: User, edit db: State, now: Now, seen: Seen<Agreement>) {
  claim never uses access.family

  promise = as_seen(db, user, seen)
  db.promises.put(seen.value.number, Promise { ..promise, outcome: :canceled, closed_at: now })
}
