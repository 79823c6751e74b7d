// Giving a promise another day or grade.
import calls
import time { Date }
import widgets/toasts
import ../../src/booking
import ../../src/promises { Agreement }
import ./days
import ./terms_dialog { TermsDialog }

pub view MoveDialog(agreement: Agreement, suggestion: Date?, on.close) {
  live offers = Server.booking.offers_to_move(agreement.number)

  // A colleague's change stops just the first press, since the heading then shows the new day.
  live decision = calls.deciding_on(agreement)

  <TermsDialog
    label="Move this promise"
    offers={@offers}
    first_grade={agreement.terms.grade}
    first_day={suggestion}
    accept="Move it"
    decline="Leave it as it is"
    is_move={true}
    on.choose={
      await Server.booking.move(@decision.seen, value)
      toasts.show("Moved to {days.short(value.day)}. Let the family know.", kind: :success)
      await on.close()
    }
    on.close={on.close()}
  >
    <h2>"Move this promise"</h2>
    <p>"It's now for {days.short(agreement.terms.day)}. The family keeps its place in line."</p>
  </TermsDialog>
}
