// The promises that are at risk, and what can be done about each.
import icons { Icon }
import ../../src/promises { ListedPromise }
import ./days

pub fn advice(promise: ListedPromise) -> Text {
  if promise.later_day is some(day) { return "The first day with a laptop is {days.short(day)}." }
  match promise.suitable_laptops {
    0 => "No suitable laptop is in the forecast."
    1 => "The only suitable laptop in the forecast is held for another promise."
    count => "The {count} suitable laptops in the forecast are held for other promises."
  }
}

pub fn cause(promise: ListedPromise) -> Text {
  match promise.cause {
    some(shift) => "{shift.volunteer}'s shift on {days.short(shift.day)} was canceled."
    none => "A laptop has changed, a shift's work hasn't been logged, or an older promise needs the laptop."
  }
}

// This draws nothing if all is well.
pub view AtRisk(open: List<ListedPromise>) {
  live flagged = open.filter(promise => promise.status is :at_risk)

  if not @flagged.is_empty() {
    <div class="card risks">
      <h2>
        <Icon name={icons.triangle_alert}/>
        "{@flagged.size.with_noun("promise is", "promises are")} at risk"
      </h2>
      <ul class="list">
        for promise in @flagged { <RiskRow promise={promise}/> }
      </ul>
    </div>
  }
}

view RiskRow(promise: ListedPromise) {
  <li class="risk">
    <div>
      <strong>{promise.family}</strong>
      <small>"Promised {promise.grade.in_a_sentence} for {days.short(promise.day)}"</small>
    </div>
    <div>
      <span class="advice">{advice(promise)}</span><small class="cause">{cause(promise)}</small>
    </div>
    <a class="button" href="/promises/{promise.number}" aria-label="Review {promise.family}">
      "Review"
    </a>
  </li>
}
