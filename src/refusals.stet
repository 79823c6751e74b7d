// What a caseworker is told when a booking or a move is refused.
part of booking

// `current` is what was on offer just before the change was tried.
fn refusal(current: Offers, terms: Terms) -> calls.CallError {
  if terms.day < current.today { return calls.invalid("That day has passed.") }
  if terms.day > current.last_day {
    return calls.invalid("Days can be promised up to eight weeks ahead.")
  }

  offer = current.by_grade.first_where(it => it.grade == terms.grade) else never
  (count, is_one) = (current.laptops, current.laptops == 1)
  advice = match offer.days.first() {
    some(day) if is_one => "The earliest that's free is {dates.in_words(day)}."
    some(day) => "The earliest that's free for {count} laptops is {dates.in_words(day)}."
    none if is_one => "No other day is free for that grade either."
    none => "No other day is free for {count} laptops of that grade either."
  }

  asked = dates.in_words(terms.day)
  if offer.held_for_list.has(terms.day) {
    return calls.invalid("{asked} is held for families ahead on the waiting list. {advice}")
  }

  others = if offer.held_for_list.is_empty() { "" } else { " The waiting list holds other days." }
  lack = if is_one { "There's no longer a laptop" } else { "There are no longer {count} laptops" }
  calls.invalid("{lack} to promise for {asked}.{others} {advice}")
}
