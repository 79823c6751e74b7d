// Proves that replacing all of the families, promised or waiting, changes no query's reply or
// refusal, unless it's for a caseworker or a coordinator. Nothing calls this code. Add each new
// query that takes `db`.
import server/backend { Now, User }
import server/private_rows { Private }
import server/store
import ../share/quantity { Quantity }
import ./account
import ./booking
import ./handover
import ./impact
import ./laptops
import ./overview
import ./people
import ./promises
import ./roles { Role }
import ./shifts
import ./state { Family, State }
import ./waiting_list
import ./work
import ./workshop

pub data Families {
  promised: store.Table<Int, Private<Family>>,
  waiting: store.Table<Int, Private<Family>>,
}

fn with_families(db: State, take others: Families) -> State {
  Families { promised, waiting } = take others
  State { ..copy db, families: promised, waiting_families: waiting }
}

// This doesn't ask access.stet, or a mistake there would change the rule along with the code.
fn may_know_families(user: User) -> Bool {
  user.role == Role.caseworker.rank() or user.role >= Role.coordinator.rank()
}

pub fn totals_hide_families(
  user: User,
  db: State,
  take others: Families,
  now: Now,
) -> ProofOnly<Bool> fails nothing {
  claim result

  if may_know_families(user) { return proof_only(true) }
  other = with_families(db, others)
  agree(
    db,
    other,
    it => (
      outcome(() => account.me(user, it)),
      outcome(() => workshop.clock(user, it, now)),
      outcome(() => overview.get(user, it, now)),
      outcome(() => shifts.rota(user, it, now)),
    ),
  )
}

pub fn laptops_hide_families(
  user: User,
  db: State,
  take others: Families,
  now: Now,
  number: Int,
) -> ProofOnly<Bool> fails nothing {
  claim result

  if may_know_families(user) { return proof_only(true) }
  other = with_families(db, others)
  agree(
    db,
    other,
    it => (
      outcome(() => laptops.in_stock(user, it, now)),
      outcome(() => laptops.gone(user, it)),
      outcome(() => laptops.one(user, it, now, number)),
      outcome(() => work.history(user, it, number)),
    ),
  )
}

pub fn warnings_hide_families(
  user: User,
  db: State,
  take others: Families,
  now: Now,
  id: Text,
) -> ProofOnly<Bool> fails nothing {
  claim result

  if may_know_families(user) { return proof_only(true) }
  other = with_families(db, others)
  agree(db, other, it => impact.of_shift(user, it, now, id))
}

pub fn refusals_hide_families(
  user: User,
  db: State,
  take others: Families,
  now: Now,
  number: Int,
  quantity: Quantity,
) -> ProofOnly<Bool> fails nothing {
  claim result

  if may_know_families(user) { return proof_only(true) }
  other = with_families(db, others)
  agree(
    db,
    other,
    it => (
      outcome(() => booking.offers(user, it, now, laptops: quantity)),
      outcome(() => booking.offers_to_move(user, it, now, number)),
      outcome(() => promises.open(user, it, now)),
      outcome(() => promises.closed(user, it, now)),
      outcome(() => promises.one(user, it, now, number)),
      outcome(() => handover.choices(user, it, now, number)),
    ),
  )
}

pub fn the_list_hides_families(
  user: User,
  db: State,
  take others: Families,
  now: Now,
  number: Int,
) -> ProofOnly<Bool> fails nothing {
  claim result

  if may_know_families(user) { return proof_only(true) }
  other = with_families(db, others)
  agree(
    db,
    other,
    it => (
      outcome(() => booking.offers_to_waiting(user, it, now, number)),
      outcome(() => waiting_list.all(user, it, now)),
      outcome(() => waiting_list.one(user, it, now, number)),
    ),
  )
}

pub fn losses_hide_families(
  user: User,
  db: State,
  take others: Families,
  now: Now,
  id: Text,
  role: Role,
) -> ProofOnly<Bool> fails nothing {
  claim result

  if may_know_families(user) { return proof_only(true) }
  other = with_families(db, others)
  agree(
    db,
    other,
    it => (
      outcome(() => people.loss_if_made(user, it, now, id, role)),
      outcome(() => people.loss_if_disabled(user, it, now, id)),
    ),
  )
}

fn agree<T, E>(one: State, other: State, ask: fn(State) -> T fails E) -> ProofOnly<Bool> {
  (first, second) = (outcome(() => ask(one)), outcome(() => ask(other)))
  proof_only(identical(first, second))
}

type Outcome<T, E> = replied(T) | refused(E)

fn outcome<T, E>(ask: fn() -> T fails E) -> Outcome<T, E> {
  :replied(ask() catch refusal { return :refused(refusal) })
}
