// These tests break each rule on purpose. The mutations never do, so nothing else would notice if a
// rule were weakened or removed.

import ./access
import ./helpers { at, march }

fn laptop(minutes_left: Int) -> Laptop {
  Laptop { details: LaptopDetails { model: "T480", grade: :b, donated_on: march(1) }, minutes_left }
}

fn work_by(volunteer_id: Str) -> WorkEntry {
  WorkEntry { volunteer_id, at: Moment.epoch(), minutes_worked: 60, minutes_left: 0, note: "" }
}

// Saves a promise without any of the checks that a mutation makes.
fn force_promise(edit db: State, number: Int, grade: Grade, day: Int) {
  terms = Terms { grade, day: march(day) }
  db.promises.put(number, Promise { terms, caseworker_id: "ann", booked_at: Moment.epoch() })
  db.families.put(number, access.seal(FamilyDetails { name: "Okafor" }))
}

fn end_promise(edit db: State, number: Int, outcome: Outcome) {
  _ = db.promises.update(number, promise => { promise.outcome = outcome })
}

// A shift on Tuesday.
fn shift(volunteer_id: Str, from: Int, until: Int) -> Shift {
  Shift { volunteer_id, day: march(2), starts: at(from), ends: at(until) }
}

// Laptop 1 is finished, and Ann's and Bo's shifts on Tuesday finish laptop 2. Both are grade B.
// Promise 1 was canceled, and promise 2 is for Tuesday.
fn sample_state() -> State {
  var sample = State {}
  sample.laptops.insert(1, laptop(0))
  sample.laptops.insert(2, laptop(240))
  for number in [1, 2] { force_promise(edit sample, number, :b, 2) }
  end_promise(edit sample, 1, :canceled)
  sample.work.insert((1, "old"), work_by("bo"))
  for name in ["ann", "bo"] { sample.shifts.insert(name, shift(name, 10, 12)) }
  sample
}

// Returns the rule that stops Ann from making this edit at 9:00 on Monday, or "" if none does.
fn broken_rule(role: Role, before: State = sample_state(), make_edit: fn(edit State)) -> Text {
  var after = copy before
  var tx = saved_state.fake_tx("ann", march(1).start_of_day() + 9h, role.rank())
  make_edit(edit after)
  saved_state.run_rules(before, after, edit tx)
  if tx.broken_rule is some(rule) { "{rule.text()}" } else { "" }
}

test "only a coordinator can set someone else's name" {
  expect broken_rule(:waiting, db => db.names.put("ann", "Ann")) == ""
  expect broken_rule(:coordinator, db => db.names.put("bo", "Bo")) == ""
  expect broken_rule(:caseworker, db => db.names.put("bo", "Bo"))
    == "only a coordinator can set someone else's name"
}

test "only someone who repairs can change a laptop, and nobody can remove one" {
  expect broken_rule(:volunteer, db => db.laptops.put(3, laptop(60))) == ""
  expect broken_rule(each(:waiting, :caseworker), db => db.laptops.put(each(1, 3), laptop(60)))
    == "only someone who repairs can change a laptop, until it's handed over"
  expect broken_rule(:coordinator, db => db.laptops.remove(1)) == "a laptop stays on record"
}

test "only a coordinator sets the time zone, to a real one" {
  rule = "only a coordinator sets the time zone, to a real one"
  expect broken_rule(:coordinator, db => db.time_zone = "Europe/London") == ""
  expect broken_rule(:coordinator, db => db.time_zone = "Mars/Olympus") == rule
  expect broken_rule(:caseworker, db => db.time_zone = "Europe/London") == rule
}

test "people log only their own work, and it stays logged" {
  rule = "people log only their own work, and it stays logged"
  expect broken_rule(:volunteer, db => db.work.put((1, "new"), work_by("ann"))) == ""
  expect broken_rule(:volunteer, db => db.work.put((1, "new"), work_by("bo"))) == rule
  expect broken_rule(:volunteer, db => db.work.put((1, "old"), work_by("ann"))) == rule
  expect broken_rule(:caseworker, db => db.work.put((1, "new"), work_by("ann"))) == rule
}

test "a shift is its volunteer's, though a coordinator can cancel it" {
  rule = "a shift is its volunteer's, though a coordinator can cancel it"
  canceled = Shift { ..shift("bo", 10, 12), canceled_at: Moment.epoch() }
  expect broken_rule(:volunteer, db => db.shifts.put("new", shift("ann", 12, 14))) == ""
  expect broken_rule(:caseworker, db => db.shifts.put("new", shift("ann", 12, 14))) == rule
  expect broken_rule(:coordinator, db => db.shifts.put(each("new", "bo"), shift("bo", 12, 14)))
    == rule
  expect broken_rule(:volunteer, db => db.shifts.put("bo", shift("ann", 12, 14))) == rule
  expect broken_rule(:volunteer, db => db.shifts.put("bo", canceled)) == rule
  expect broken_rule(:coordinator, db => db.shifts.put("bo", canceled)) == ""
}

test "nobody gets a new shift once they've stopped repairing" {
  now = march(1).start_of_day() + 9h
  var office = saved_state.fake_tx("admin", now, Role.coordinator.rank())
  ann = members.add_account(edit office, "ann@example.com", members.no_password(), database)
  role = each(Role.waiting, :volunteer, :caseworker, :coordinator)
  members.set_role(edit office, ann.id, role.rank(), members.allowed_by_app(), database)

  // Her request arrived while she was still a volunteer.
  var tx = saved_state.fake_tx(ann.id, now, Role.volunteer.rank()), after = State {}
  tx.members = office.members
  after.shifts.insert("new", shift(ann.id, 10, 12))
  saved_state.run_rules(State {}, after, edit tx)
  expect tx.broken_rule.map(rule => "{rule.text()}")
    == if role is :waiting | :caseworker {
      some("nobody gets a new shift once they've stopped repairing")
    } else {
      none
    }
}

test "a shift keeps its times and its logged work, and stays canceled" {
  rule = "a shift keeps its times and its logged work, and stays canceled"
  planned = shift("ann", 10, 12)
  worked = Shift { ..planned, minutes_logged: 60 }
  expect broken_rule(:volunteer, db => db.shifts.put("ann", worked)) == ""

  moved = each(shift("ann", 9, 12), shift("ann", 10, 13), Shift { ..planned, day: march(3) })
  expect broken_rule(:volunteer, db => db.shifts.put("ann", moved)) == rule

  var later = sample_state()
  later.shifts.put("ann", each(worked, Shift { ..planned, canceled_at: Moment.epoch() }))
  expect broken_rule(:volunteer, before: later, db => db.shifts.put("ann", planned)) == rule
}

test "nobody is on two shifts at once" {
  (starts, ends) = each((11, 14), (9, 11), (10, 12), (9, 13))
  expect broken_rule(:volunteer, db => db.shifts.put("new", shift("ann", starts, ends)))
    == "nobody is on two shifts at once"
}

test "only someone who does casework can change a promise or a family" {
  rule = "only someone who does casework can change a promise or a family"
  expect broken_rule(:volunteer, db => end_promise(edit db, 2, :canceled)) == rule
  expect broken_rule(:volunteer, db => db.families.remove(2)) == rule
}

test "a promise starts at the back of the line, and ends once" {
  rule = "a promise starts at the back of the line, and ends once"
  expect broken_rule(:caseworker, db => end_promise(edit db, 2, :canceled)) == ""
  expect broken_rule(:caseworker, db => force_promise(edit db, each(0, 4), :b, 3)) == rule
  expect broken_rule(:caseworker, db => end_promise(edit db, 1, :open)) == rule
  expect broken_rule(:caseworker, db => db.promises.remove(2)) == rule
}

test "each promise has a family, and each family a promise" {
  rule = "each promise has a family, and each family a promise"
  novak = access.seal(FamilyDetails { name: "Novak" })
  expect broken_rule(:caseworker, db => db.families.put(2, novak)) == ""
  expect broken_rule(:caseworker, db => db.families.remove(each(1, 2))) == rule
  expect broken_rule(:caseworker, db => db.families.put(3, novak)) == rule
  expect broken_rule(:caseworker, db => {
    force_promise(edit db, 3, :b, 3)
    db.families.remove(3)
  }) == rule
}

test "a day is promised only if there's a laptop, and nobody is harmed" {
  rule = "a day is promised only if there's a laptop, and nobody is harmed"
  expect broken_rule(:caseworker, db => force_promise(edit db, 3, :b, 3)) == ""
  expect broken_rule(:caseworker, db => force_promise(edit db, 3, :b, each(1, 2, 58))) == rule
  expect broken_rule(:caseworker, db => force_promise(edit db, 3, :a, 9)) == rule
  expect broken_rule(:caseworker, db => force_promise(edit db, 2, :b, 0)) == rule
  expect broken_rule(:caseworker, db => {
    for number in [3, 4] { force_promise(edit db, number, :c, 9) }
  }) == rule
}

fn force_handover(edit db: State, number: Int, laptop_number: Int) {
  end_promise(edit db, number, :collected(laptop_number))
  _ = db.laptops.update(laptop_number, laptop => { laptop.whereabouts = :handed_over(number) })
}

test "a family collects one suitable laptop that nobody else needs" {
  rule = "a family collects one suitable laptop that nobody else needs"
  expect broken_rule(:caseworker, db => force_handover(edit db, 2, 1)) == ""
  expect broken_rule(:caseworker, db => end_promise(edit db, 2, :collected(1))) == rule

  var crowded = sample_state()
  force_promise(edit crowded, 3, :b, 9)
  expect broken_rule(:caseworker, before: crowded, db => force_handover(edit db, 3, 1)) == rule
}

test "a laptop is handed over only if it's finished and good enough, and only once" {
  rule = "only someone who repairs can change a laptop, until it's handed over"
  expect broken_rule(:coordinator, db => force_handover(edit db, 2, 2)) == rule

  var later = sample_state()
  force_promise(edit later, 3, :a, 9)
  expect broken_rule(:coordinator, before: later, db => force_handover(edit db, 3, 1)) == rule
  force_promise(edit later, 3, :c, 9)
  force_handover(edit later, 2, 1)
  expect broken_rule(:coordinator, before: later, db => force_handover(edit db, 3, 1)) == rule
  expect broken_rule(:coordinator, before: later, db => db.laptops.put(1, laptop(0))) == rule
}

// ## The waiting list

fn force_entry(edit db: State, number: Int, grade: Grade) {
  db.waiting_list.put(number, Entry { grade, joined_at: Moment.epoch() })
  db.waiting_families.put(number, access.seal(FamilyDetails { name: "Novak" }))
}

fn end_entry(edit db: State, number: Int, progress: Progress) {
  _ = db.waiting_list.update(number, entry => { entry.progress = progress })
  db.waiting_families.remove(number)
}

// Family 1 was removed. Families 2 and 3 wait for a B, and family 2 has laptop 2 on Wednesday.
fn sample_list() -> State {
  var sample = sample_state()
  for number in 1..=3 { force_entry(edit sample, number, :b) }
  end_entry(edit sample, 1, :removed)
  sample
}

fn broken_list_rule(role: Role, make_edit: fn(edit State)) -> Text {
  broken_rule(role, before: sample_list(), make_edit)
}

test "only someone who does casework can change the waiting list" {
  rule = "only someone who does casework can change the waiting list"
  diaz = access.seal(FamilyDetails { name: "Diaz" })
  expect broken_list_rule(:caseworker, db => force_entry(edit db, each(2, 4), :a)) == ""
  expect broken_list_rule(:volunteer, db => db.waiting_families.put(2, diaz)) == rule
  expect broken_list_rule(:volunteer, db => {
    _ = db.waiting_list.update(2, entry => { entry.is_paused = true })
  }) == rule
}

test "a family joins at the back of the list, keeps its place, and leaves once" {
  rule = "a family joins at the back of the list, keeps its place, and leaves once"
  expect broken_list_rule(:caseworker, db => end_entry(edit db, 2, :removed)) == ""
  expect broken_list_rule(:caseworker, db => force_entry(edit db, each(0, 1, 5), :b)) == rule
  expect broken_list_rule(:caseworker, db => db.waiting_list.remove(2)) == rule
  expect broken_list_rule(:caseworker, db => {
    _ = db.waiting_list.update(2, entry => { entry.joined_at += 1h })
  }) == rule
}

test "the list has a family's details for just as long as it waits" {
  rule = "the list has a family's details for just as long as it waits"
  diaz = access.seal(FamilyDetails { name: "Diaz" })
  expect broken_list_rule(:caseworker, db => db.waiting_families.remove(2)) == rule
  expect broken_list_rule(:caseworker, db => db.waiting_families.put(each(1, 4), diaz)) == rule
  expect broken_list_rule(:caseworker, db => {
    _ = db.waiting_list.update(2, entry => { entry.progress = :removed })
  }) == rule
}

fn force_promise_from_list(edit db: State, entry_number: Int, number: Int) {
  force_promise(edit db, number, :b, 3)
  _ = db.promises.update(number, promise => { promise.entry = entry_number })
  db.families.put(number, access.seal(FamilyDetails { name: "Novak" }))
}

fn force_booking(edit db: State, entry_number: Int) {
  force_promise_from_list(edit db, entry_number, 3)
  end_entry(edit db, entry_number, :booked(3))
}

test "a family that's booked from the list leaves it, and gets exactly one promise" {
  rule = "a family that's booked from the list leaves it, and gets exactly one promise"
  expect broken_list_rule(:caseworker, db => force_booking(edit db, 2)) == ""
  expect broken_list_rule(:caseworker, db => end_entry(edit db, 2, :booked(each(2, 3)))) == rule
  expect broken_list_rule(:caseworker, db => force_promise_from_list(edit db, each(1, 2), 3))
    == rule
  expect broken_list_rule(:caseworker, db => {
    _ = db.promises.update(2, promise => { promise.entry = 2 })
  }) == rule

  var stocked = sample_list()
  stocked.laptops.insert(3, laptop(0))
  slip = each("two promises", "two families", "other details")
  expect broken_rule(:caseworker, before: stocked, db => {
    force_booking(edit db, 2)
    match slip {
      "two promises" => force_promise_from_list(edit db, 2, 4)
      "two families" => end_entry(edit db, 3, :booked(3))
      else => db.families.put(3, access.seal(FamilyDetails { name: "Diaz" }))
    }
  }) == rule
}

test "no booking delays a family that's ahead on the list" {
  rule = "no booking delays a family that's ahead on the list"
  expect broken_list_rule(:caseworker, db => force_promise(edit db, 3, :c, 9)) == rule
  expect broken_list_rule(:caseworker, db => force_booking(edit db, 3)) == rule

  // With another laptop on the shelf, family 2 has today.
  var stocked = sample_list()
  stocked.laptops.insert(3, laptop(0))
  end_entry(edit stocked, 3, :removed)
  expect broken_rule(:caseworker, before: stocked, db => force_promise(edit db, 3, :b, 2)) == rule
  expect broken_rule(:caseworker, before: stocked, db => force_promise(edit db, 3, :b, 3)) == ""
}
