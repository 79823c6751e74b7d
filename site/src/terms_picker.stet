// Choosing the least grade and one of the days that are offered for it.
import locale
import time { Date }
import ../../share/grades { Grade }
import ../../src/booking { Offer, Offers }
import ../../src/state { Terms }
import ./badges { GradeBadge }
import ./days

fn offered_days(offers: Offers, grade: Grade) -> List<Date> {
  offers.by_grade.first_where(offer => offer.grade == grade)?.days else []
}

fn is_held_for_list(offers: Offers, grade: Grade) -> Bool {
  offers.by_grade.any(offer => offer.grade == grade and not offer.held_for_list.is_empty())
}

// What has been chosen, unless it isn't on offer. The choice is never moved for the person, who may
// have told the family already.
pub fn chosen_terms(offers: Offers, grade: Grade, day: Date?) -> Terms? {
  chosen = try day
  if offered_days(offers, grade).has(chosen) { Terms { grade, day: chosen } } else { none }
}

// What the days are on offer for, in a sentence.
fn wanted(offers: Offers) -> Text {
  if offers.laptops == 1 { "this grade" } else { "{offers.laptops} laptops of this grade" }
}

pub view TermsPicker(offers: Offers, edit grade: Grade, edit day: Date?, is_move: Bool = false) {
  live offered = offered_days(offers, @grade)

  <div class="grades" role="group" aria-label="Minimum grade">
    for offer in offers.by_grade {
      <GradeChoice
        offer={offer}
        today={offers.today}
        aria-pressed={offer.grade == @grade}
        on.click={@grade = offer.grade}
      />
    }
  </div>
  if @offered.is_empty() {
    <NoDays offers={offers} grade={@grade} is_move={is_move}/>
  } else {
    if is_held_for_list(offers, @grade) {
      <p class="muted held">
        "Earlier days are held for families ahead on the "
        <a href="/waiting-list">"waiting list"</a> "."
      </p>
    }
    <Calendar offers={offers} offered={@offered} day={edit @day}/>
  }
}

view NoDays(offers: Offers, grade: Grade, is_move: Bool) {
  live noun = if is_move { "other promise" } else { "promise" }

  <p class="empty">
    <span>
      "No day can be promised for {wanted(offers)} in the next eight weeks. "
      if is_held_for_list(offers, grade) {
        "The reason is the "
        <a href="/waiting-list">"waiting list"</a>
        ", where other families are ahead."
      } else if offers.by_grade.any(offer => offer.grade == grade and offer.is_blocked_by_risks) {
        "The reason is "
        <a href="/promises">"{offers.others_at_risk.with_noun(@noun, "{@noun}s")} at risk"</a>
        ". Moving or canceling one may free a laptop."
      } else {
        "That takes more laptops or more shifts."
      }
    </span>
  </p>
}

view GradeChoice(offer: Offer, today: Date, ...button) {
  <button type="button" class="plain choice" aria-label={offer.grade.as_minimum} ...>
    <strong><GradeBadge grade={offer.grade}/>{offer.grade.as_minimum}</strong>
    <small>{offer.grade.summary}</small>
    <span class="earliest" class.none={offer.days.is_empty()}>
      match offer.days.first() {
        some(first) => if first == today { "From today" } else { "From {days.short(first)}" }
        none => "None free"
      }
    </span>
  </button>
}

view Calendar(offers: Offers, offered: List<Date>, edit day: Date?) {
  <div class="calendar" role="group" aria-label="Pickup day">
    for date in days.week(offers.today.monday()) key "{date}" {
      <small aria-hidden="true">{locale.date(date, :short_weekday)}</small>
    }
    for date in offers.today.monday().through(offers.last_day) key "{date}" {
      <button
        type="button"
        class="plain date"
        class.open-day={offered.has(date)}
        disabled={not offered.has(date)}
        aria-label={locale.date(date, :full)}
        aria-pressed={date == @day}
        on.click={@day = date}
      >
        // The month is named where it begins, so that the weeks can run on without a break.
        if date.day == 1 or date == offers.today {
          <b>{locale.date(date, :month_and_day)}</b>
        } else {
          "{date.day}"
        }
      </button>
    }
  </div>
}

// Says what's about to be promised, or why nothing can be yet.
pub view TermsSummary(offers: Offers, grade: Grade, day: Date?) {
  live laptops = if offers.laptops == 1 { "A laptop" } else { "{offers.laptops} laptops" }

  if chosen_terms(offers, grade, day) is some(terms) {
    <p class="alert success" role="status">
      "{@laptops} of {grade.in_a_sentence}, on {locale.date(terms.day, :full)}."
    </p>
  } else if day is some(chosen) {
    <p class="alert warning" role="status">
      "{days.short(chosen)} isn't free for {wanted(offers)}. Choose another day."
    </p>
  } else {
    <p class="alert" role="status">
      if offers.laptops == 1 {
        "Choose a pickup day."
      } else {
        "Choose a pickup day for {@laptops}."
      }
    </p>
  }
}
