// The dialog that booking from the list and moving a promise share.
import time { Date }
import widgets/dialog { Dialog }
import ../../share/grades { Grade }
import ../../src/booking { Offers }
import ../../src/state { Terms }
import ./terms_picker { TermsPicker, TermsSummary, chosen_terms }

// `offers` is none until they've come. The choice starts from `first_grade` and `first_day`, and
// doesn't follow them. `children` goes at the top, and `warning` above the buttons.
pub view TermsDialog(
  label: Str,
  offers: Offers?,
  first_grade: Grade,
  first_day: Date?,
  accept: Str,
  decline: Str,
  is_move: Bool = false,
  children: view(),
  warning: view(),
  on.choose: Terms,
  on.close,
) {
  var grade = first_grade
  var day = first_day
  live terms = if offers is some(loaded) { chosen_terms(loaded, @grade, @day) } else { none }

  <Dialog aria-label={label} class="roomy" on.close={on.close()}>
    <form on.submit={await on.choose(@terms else return)}>
      <hgroup>children()</hgroup>
      if offers is some(loaded) {
        <TermsPicker offers={loaded} grade={edit @grade} day={edit @day} is_move={is_move}/>
        <TermsSummary offers={loaded} grade={@grade} day={@day}/>
      } else {
        <p class="empty">"Finding days…"</p>
      }
      warning()
      <footer>
        <button type="button" on.click={on.close()}>{decline}</button>
        <button class="primary" disabled={@terms is none}>{accept}</button>
      </footer>
    </form>
  </Dialog>
}
