// These tests break each rule on purpose. The mutations never do, so nothing else would notice if a
// rule were weakened or removed.

const monday = Date { year: 2027, month: 3, day: 1 }

fn laptop(minutes_left: Int) -> Laptop {
  Laptop { details: LaptopDetails { model: "T480", grade: :b, donated_on: monday }, minutes_left }
}

// Laptop 1 is finished.
fn sample_state() -> State {
  var sample = State {}
  sample.laptops.insert(1, laptop(0))
  sample
}

// Returns the rule that stops Ann from making this edit at 9:00 on Monday, or "" if none does.
fn broken_rule(role: Role, make_edit: fn(edit State)) -> Text {
  before = sample_state()
  var after = copy before, tx = saved_state.fake_tx("ann", monday.start_of_day() + 9h, role.rank())
  make_edit(edit after)
  saved_state.run_rules(before, after, edit tx)
  if tx.broken_rule is some(rule) { "{rule.text()}" } else { "" }
}

test "only a coordinator can set someone else's name" {
  expect broken_rule(:waiting, db => db.names.put("ann", "Ann")) == ""
  expect broken_rule(:coordinator, db => db.names.put("bo", "Bo")) == ""
  expect broken_rule(:caseworker, db => db.names.put("bo", "Bo"))
    == "only a coordinator can set someone else's name"
}

test "only someone who repairs can change a laptop, and nobody can remove one" {
  expect broken_rule(:volunteer, db => db.laptops.put(2, laptop(60))) == ""
  expect broken_rule(each(:waiting, :caseworker), db => db.laptops.put(each(1, 2), laptop(60)))
    == "only someone who repairs can change a laptop"
  expect broken_rule(:coordinator, db => db.laptops.remove(1)) == "a laptop stays on record"
}

test "only a coordinator sets the time zone, to a real one" {
  rule = "only a coordinator sets the time zone, to a real one"
  expect broken_rule(:coordinator, db => db.time_zone = "Europe/London") == ""
  expect broken_rule(:coordinator, db => db.time_zone = "Mars/Olympus") == rule
  expect broken_rule(:caseworker, db => db.time_zone = "Europe/London") == rule
}
