// Giving a promise another day or grade.
import calls
import time { Date }
import widgets/dialog { Dialog }
import widgets/toasts
import ../../src/booking
import ../../src/promises { Agreement }
import ./days
import ./terms_picker { TermsPicker, TermsSummary, chosen_terms }

pub view MoveDialog(agreement: Agreement, suggestion: Date?, on.close) {
  live decision = calls.deciding_on(agreement)
  live loaded = Server.booking.offers_to_move(agreement.number)
  var grade = agreement.terms.grade
  var day = suggestion
  live terms = if @loaded is some(offers) { chosen_terms(offers, @grade, @day) } else { none }

  <Dialog aria-label="Move this promise" class="roomy" on.close={on.close()}>
    <form
      on.submit={
        chosen = @terms else return
        await Server.booking.move(@decision.seen, chosen)
        toasts.show("Moved to {days.short(chosen.day)}. Let the family know.", kind: :success)
        await on.close()
      }
    >
      <hgroup>
        <h2>"Move this promise"</h2>
        <p>"It's now for {days.short(agreement.terms.day)}. The family keeps its place in line."</p>
      </hgroup>
      if @loaded is some(offers) {
        <TermsPicker offers={offers} grade={edit @grade} day={edit @day} is_move={true}/>
        <TermsSummary offers={offers} grade={@grade} day={@day}/>
      } else {
        <p class="empty">"Finding days…"</p>
      }
      <footer>
        <button type="button" on.click={on.close()}>"Leave it as it is"</button>
        <button class="primary" disabled={@terms is none}>"Move it"</button>
      </footer>
    </form>
  </Dialog>
}
