// These tests break each rule on purpose. The mutations never do, so nothing else would notice if a
// rule were weakened or removed.

import ./main { march }
import ./shifts { at }

fn laptop(minutes_left: Int) -> Laptop {
  Laptop { details: LaptopDetails { model: "T480", grade: :b, donated_on: march(1) }, minutes_left }
}

fn work_by(volunteer_id: Str) -> WorkEntry {
  WorkEntry { volunteer_id, at: Moment.epoch(), minutes_worked: 60, minutes_left: 0, note: "" }
}

// A shift on Tuesday.
fn shift(volunteer_id: Str, from: Int, until: Int) -> Shift {
  Shift { volunteer_id, day: march(2), starts: at(from), ends: at(until) }
}

// Laptop 1 is finished, and Ann and Bo each have a shift.
fn sample_state() -> State {
  var sample = State {}
  sample.laptops.insert(1, laptop(0))
  sample.work.insert((1, "old"), work_by("bo"))
  for name in ["ann", "bo"] { sample.shifts.insert(name, shift(name, 10, 12)) }
  sample
}

// Returns the rule that stops Ann from making this edit at 9:00 on Monday, or "" if none does.
fn broken_rule(role: Role, make_edit: fn(edit State)) -> Text {
  before = sample_state()
  var after = copy before
  var tx = saved_state.fake_tx("ann", march(1).start_of_day() + 9h, role.rank())
  make_edit(edit after)
  saved_state.run_rules(before, after, edit tx)
  if tx.broken_rule is some(rule) { "{rule.text()}" } else { "" }
}

test "only a coordinator can set someone else's name" {
  expect broken_rule(:waiting, db => db.names.put("ann", "Ann")) == ""
  expect broken_rule(:coordinator, db => db.names.put("bo", "Bo")) == ""
  expect broken_rule(:caseworker, db => db.names.put("bo", "Bo"))
    == "only a coordinator can set someone else's name"
}

test "only someone who repairs can change a laptop, and nobody can remove one" {
  expect broken_rule(:volunteer, db => db.laptops.put(2, laptop(60))) == ""
  expect broken_rule(each(:waiting, :caseworker), db => db.laptops.put(each(1, 2), laptop(60)))
    == "only someone who repairs can change a laptop"
  expect broken_rule(:coordinator, db => db.laptops.remove(1)) == "a laptop stays on record"
}

test "only a coordinator sets the time zone, to a real one" {
  rule = "only a coordinator sets the time zone, to a real one"
  expect broken_rule(:coordinator, db => db.time_zone = "Europe/London") == ""
  expect broken_rule(:coordinator, db => db.time_zone = "Mars/Olympus") == rule
  expect broken_rule(:caseworker, db => db.time_zone = "Europe/London") == rule
}

test "people log only their own work, and it stays logged" {
  rule = "people log only their own work, and it stays logged"
  expect broken_rule(:volunteer, db => db.work.put((1, "new"), work_by("ann"))) == ""
  expect broken_rule(:volunteer, db => db.work.put((1, "new"), work_by("bo"))) == rule
  expect broken_rule(:volunteer, db => db.work.put((1, "old"), work_by("ann"))) == rule
  expect broken_rule(:caseworker, db => db.work.put((1, "new"), work_by("ann"))) == rule
}

test "a shift is its volunteer's, though a coordinator can cancel it" {
  rule = "a shift is its volunteer's, though a coordinator can cancel it"
  canceled = Shift { ..shift("bo", 10, 12), canceled_at: Moment.epoch() }
  expect broken_rule(:volunteer, db => db.shifts.put("new", shift("ann", 12, 14))) == ""
  expect broken_rule(:caseworker, db => db.shifts.put("new", shift("ann", 12, 14))) == rule
  expect broken_rule(:coordinator, db => db.shifts.put(each("new", "bo"), shift("bo", 12, 14)))
    == rule
  expect broken_rule(:volunteer, db => db.shifts.put("bo", shift("ann", 12, 14))) == rule
  expect broken_rule(:volunteer, db => db.shifts.put("bo", canceled)) == rule
  expect broken_rule(:coordinator, db => db.shifts.put("bo", canceled)) == ""
}

test "nobody is on two shifts at once" {
  expect broken_rule(:volunteer, db => db.shifts.put("new", shift("ann", 11, 14)))
    == "nobody is on two shifts at once"
}
