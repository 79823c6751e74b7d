// Where a caseworker promises a family its laptops, or puts it on the waiting list.
import calls
import editing { Draft }
import router
import time { Date }
import widgets/toasts
import ../../share/grades { Grade }
import ../../share/quantity { Quantity, limits, max_laptops, one_laptop }
import ../../src/booking
import ../../src/state { FamilyDetails }
import ../../src/waiting_list { Request }
import ./family_fields { FamilyFields }
import ./layout { BackLink, Shell }
import ./terms_picker { TermsPicker, TermsSummary, chosen_terms }
import ./waiting_forms

type Choice = book | join

// These are outside the view, whose vars start over at Back. Stet brings back the family's details
// by itself, but only if no click has changed a var of the view.
var how_many = "1"
var grade = Grade.c
var day: Date? = none

fn forget_choices() { (@how_many, @grade, @day) = ("1", :c, none) }

view BookScreen() at "/promises/new" in Shell {
  task start_afresh {
    if router.arrival is :pushed | :replaced { forget_choices() }
  }

  live laptops = Quantity.read(@how_many.trim())

  // An awaited query can't follow a var, so a second one does. For one laptop they're the same
  // call. Until a new number's days have come, the calendar keeps the last ones and nothing can be
  // booked.
  live for_one = await Server.booking.offers()
  live latest = Server.booking.offers(laptops: @laptops else one_laptop)
  live shown = calls.keep_previous(@latest)
  live offers = @shown.value else @for_one
  live is_current = @offers.laptops == @laptops?.count

  var family = Draft<FamilyDetails>.blank()
  live terms = if @is_current { chosen_terms(@offers, @grade, @day) } else { none }

  // Returns the address of what was saved.
  fn save(choice: Choice, details: FamilyDetails) -> Href? {
    if choice is :join {
      entry_number = await waiting_forms.join(Request { grade: @grade, family: details })
      return "/waiting-list/{entry_number}"
    }

    booked = try @laptops  // The field can still be changed while the call is on its way.
    first = await Server.booking.book(try @terms, details, laptops: booked)
    confirm(first, booked.count)
    "/promises/{first}"
  }

  <title>"Book a pickup"</title>
  <BackLink href="/promises">"Promises"</BackLink>
  <hgroup>
    <h1>"Book a pickup"</h1>
    <p>
      "Each day on offer has "
      if @offers.laptops == 1 { "a laptop" } else { "{@offers.laptops} laptops" }
      " for this family, after everyone who has been promised one."
    </p>
  </hgroup>
  <div class="booking">
    <div class="card stack">
      <h2>"What do they need, and when?"</h2>
      // This is outside the form, so that a wrong number doesn't keep a family off the list.
      <HowMany typed={edit @how_many} is_valid={@laptops is not none}/>
      <div class="stack" class.stale={not @is_current}>
        <TermsPicker offers={@offers} grade={edit @grade} day={edit @day}/>
      </div>
    </div>
    <div class="card stack">
      <h2>"Who is it for?"</h2>
      // Volunteers may use the same computer, so a family's details aren't kept on it.
      <form
        data-never-store=""
        edits={edit @family}
        key={1}
        on.submit={
          address = (await save(form)) else return
          form.reset()
          forget_choices()
          router.push(address)
        }
      >
        <FamilyFields family={edit @family}/>
        if @laptops is none {
          <p class="alert warning" role="status">"The number of laptops must be {limits}."</p>
        } else if @is_current {
          <TermsSummary offers={@offers} grade={@grade} day={@day}/>
        } else {
          <p class="alert" role="status">"Finding days…"</p>
        }
        <div class="row">
          <button class="primary" name="choice" value="book" disabled={@terms is none}>
            "Book it"
          </button>
          <button name="choice" value="join">"Add to the waiting list"</button>
        </div>
        if @how_many.trim().to_float() is some(number) and number > 1.0 {
          <p class="muted">"The waiting list takes a family for one laptop."</p>
        }
      </form>
    </div>
  </div>
}

view HowMany(edit typed: Text, is_valid: Bool) {
  <div class="how-many" data-never-store="">
    <label>
      "How many laptops"
      <input
        type="number"
        min="1"
        max="{max_laptops}"
        autocomplete="off"
        aria-invalid={not is_valid}
        value={edit @typed}
      />
    </label>
    if not is_valid { <small class="field-error">"Enter {limits}."</small> }
  </div>
}

// The numbers of several promises stay long enough to be read out.
fn confirm(first: Int, count: Int) {
  if count == 1 {
    return toasts.show("The promise is in the book.", kind: :success)
  }

  others = List.filled_by(count - 1, i => "{first + i}").join(", ")
  news = "{count} laptops were booked, as promises {others} and {first + count - 1}."
  toasts.show(news, kind: :success, duration: 20s)
}
