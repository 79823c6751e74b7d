// Where a caseworker promises a family a laptop.
import editing { Draft }
import router
import time { Date }
import widgets/toasts
import ../../share/grades { Grade }
import ../../src/booking
import ../../src/state { FamilyDetails }
import ./family_fields { FamilyFields }
import ./layout { BackLink, Shell }
import ./terms_picker { TermsPicker, TermsSummary, chosen_terms }

view BookScreen() at "/promises/new" in Shell {
  live offers = await Server.booking.offers()
  var grade = Grade.c
  var day: Date? = none
  var family = Draft<FamilyDetails>.blank()
  live terms = chosen_terms(@offers, @grade, @day)

  <title>"Book a pickup"</title>
  <BackLink href="/promises">"Promises"</BackLink>
  <hgroup>
    <h1>"Book a pickup"</h1>
    <p>
      "Each day on offer has a laptop for this family, after everyone who has been promised one."
    </p>
  </hgroup>
  <div class="booking">
    <div class="card stack">
      <h2>"What do they need, and when?"</h2>
      <TermsPicker offers={@offers} grade={edit @grade} day={edit @day}/>
    </div>
    <div class="card stack">
      <h2>"Who is it for?"</h2>
      // Volunteers may use the same computer, so a family's details aren't kept on it.
      <form
        data-never-store=""
        edits={edit @family}
        key={1}
        on.submit={
          chosen = @terms else return
          number = await Server.booking.book(chosen, form)
          form.reset()
          toasts.show("The promise is in the book.", kind: :success)
          router.push("/promises/{number}")
        }
      >
        <FamilyFields family={edit @family}/>
        <TermsSummary offers={@offers} grade={@grade} day={@day}/>
        <button class="primary" disabled={@terms is none}>"Book it"</button>
      </form>
    </div>
  </div>
}
