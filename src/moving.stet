// Giving a promise another day or grade.
part of booking

export mutation move(user: User, edit db: State, edit tx: Tx, seen: Seen<Agreement>, terms: Terms) {
  claim if succeeds and (old db).promises.row(seen.value.number) is some(was) {
    db.promises.row(seen.value.number) == Promise { ..was, terms }
      and db.promises.differs_only_at((old db).promises, seen.value.number)
  }

  (number, promise) = (seen.value.number, promises.as_seen(db, user, seen))
  before = copy db
  db.promises.put(number, Promise { ..promise, terms })
  if not change_checks.finish_promise(before, edit db, tx.now, number) {
    fail refusal(offers_for(before, tx.now, :move(number)), terms)
  }
}
