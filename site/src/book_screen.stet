// Where a caseworker promises a family a laptop, or puts it on the waiting list.
import editing { Draft }
import router
import time { Date }
import widgets/toasts
import ../../share/grades { Grade }
import ../../src/booking
import ../../src/state { FamilyDetails }
import ../../src/waiting_list { Request }
import ./family_fields { FamilyFields }
import ./layout { BackLink, Shell }
import ./terms_picker { TermsPicker, TermsSummary, chosen_terms }
import ./waiting_forms

type Choice = book | join

view BookScreen() at "/promises/new" in Shell {
  live offers = await Server.booking.offers()
  var grade = Grade.c
  var day: Date? = none
  var family = Draft<FamilyDetails>.blank()
  live terms = chosen_terms(@offers, @grade, @day)

  // Returns the address of what was saved.
  fn save(choice: Choice, details: FamilyDetails) -> Href? {
    if choice is :join {
      entry = await waiting_forms.join(Request { grade: @grade, family: details })
      return "/waiting-list/{entry}"
    }

    number = await Server.booking.book(try @terms, details)
    toasts.show("The promise is in the book.", kind: :success)
    "/promises/{number}"
  }

  <title>"Book a pickup"</title>
  <BackLink href="/promises">"Promises"</BackLink>
  <hgroup>
    <h1>"Book a pickup"</h1>
    <p>
      "Each day on offer has a laptop for this family, after everyone who has been promised one."
    </p>
  </hgroup>
  <div class="booking">
    <div class="card stack">
      <h2>"What do they need, and when?"</h2>
      <TermsPicker offers={@offers} grade={edit @grade} day={edit @day}/>
    </div>
    <div class="card stack">
      <h2>"Who is it for?"</h2>
      // Volunteers may use the same computer, so a family's details aren't kept on it.
      <form
        data-never-store=""
        edits={edit @family}
        key={1}
        on.submit={
          address = (await save(form)) else return
          form.reset()
          router.push(address)
        }
      >
        <FamilyFields family={edit @family}/>
        <TermsSummary offers={@offers} grade={@grade} day={@day}/>
        <div class="row">
          <button class="primary" name="choice" value="book" disabled={@terms is none}>
            "Book it"
          </button>
          <button name="choice" value="join">"Add to the waiting list"</button>
        </div>
      </form>
    </div>
  </div>
}
