// People type work in hours, and the server counts it in minutes.
pub type Hundredths = Decimal(2)

pub type Hours = Hundredths
  where 0 <= it <= 100 and it.units % 25 == 0, "Enter 0 to 100 hours, in quarters such as 1.25."

pub fn to_minutes(hours: Hours) -> Int {
  claim 0 <= result <= 6_000 and result * 100 == hours.units * 60

  hours.units / 25 * 15
}

// Writes whole quarters of an hour as a person would type them.
pub fn as_typed(minutes: Int) -> Text {
  "{minutes / 60}{["", ".25", ".5", ".75"][minutes % 60 / 15]}"
}

// Writes an amount of work as in "2h 30m".
pub fn text(minutes: Int) -> Text {
  if minutes % 60 == 0 { return "{minutes / 60}h" }
  if minutes < 60 { "{minutes}m" } else { "{minutes / 60}h {minutes % 60}m" }
}

expect to_minutes(1.25) == 75 and Hours.of(1.1) is none
expect [as_typed(0), as_typed(90), as_typed(105)] == ["0", "1.5", "1.75"]
expect [text(0), text(45), text(120), text(150)] == ["0h", "45m", "2h", "2h 30m"]
