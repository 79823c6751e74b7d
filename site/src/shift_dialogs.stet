// The dialogs that add a shift, and that show one and cancel it.
import locale
import time { Date }
import widgets/dialog { Dialog }
import widgets/toasts
import ../../share/hours
import ../../src/impact { Affected }
import ../../src/shifts { ListedShift }
import ./badges { GradeBadge }
import ./days
import ./layout { DialogButtons, Field }

pub fn title_of(shift: ListedShift) -> Text {
  "{whose(shift)} shift on {days.short(shift.day)} at {locale.time(shift.starts)}"
}

fn whose(shift: ListedShift) -> Text {
  if shift.is_mine { "Your" } else { "{shift.volunteer}'s" }
}

pub view NewShiftDialog(day: Date, on.close) {
  <Dialog aria-label="New shift" on.close={on.close()}>
    // allow(unchecked-edit): the day is only a suggestion.
    <form
      on.submit={
        await Server.shifts.add(form)
        await on.close()
      }
    >
      <h2>"When can you come in?"</h2>
      <Field label="Day" name="day" type="date" value={day} required/>
      <div class="fields">
        <Field label="From" name="starts" type="time" value="10:00" required/>
        <Field label="Until" name="ends" type="time" value="13:00" required/>
      </div>
      <label>
        "Repeat"
        <select name="weeks">
          <option value="1">"Just this once"</option>
          for weeks in 2..=12 { <option value="{weeks}">"Weekly, for {weeks} weeks"</option> }
        </select>
      </label>
      <DialogButtons accept="Add it" on.cancel={on.close()}/>
    </form>
  </Dialog>
}

pub view ShiftDialog(shift: ListedShift, on.close) {
  live affected = Server.impact.of_shift(shift.id)

  <Dialog aria-label="Shift" class="stack" on.close={on.close()}>
    <hgroup>
      <h2>"{whose(shift)} shift on {days.short(shift.day)}"</h2>
      <p>
        "{locale.time(shift.starts)} to {locale.time(shift.ends)} · {hours.text(shift.minutes)}"
      </p>
    </hgroup>
    <p class="alert" class.warning={shift.affected > 0}>{effect_of(shift)}</p>
    if @affected is some(promises) and not promises.is_empty() {
      <ul class="list">
        for promise in promises { <AffectedRow promise={promise}/> }
      </ul>
    }
    <footer class="row">
      <button class="end" on.click={on.close()}>"Close"</button>
      if shift.may_cancel {
        <button
          class="danger"
          on.click={
            await Server.shifts.cancel(shift.id)
            toasts.show("The shift has been canceled.")
            await on.close()
          }
        >
          "Cancel this shift"
        </button>
      }
    </footer>
  </Dialog>
}

fn effect_of(shift: ListedShift) -> Text {
  promises = shift.affected.with_noun("promise", "promises")
  match (shift.is_canceled, shift.affected) {
    (true, 0) => "This shift was canceled, and no promise is at risk because of it."
    (true, _) => "Its cancellation has left {promises} at risk."
    (false, 0) if shift.is_over => "This shift is over."
    (false, 0) => "No promise that's on track depends on this shift."
    (false, _) => "Canceling it would put {promises} at risk."
  }
}

view AffectedRow(promise: Affected) {
  <li>
    <GradeBadge grade={promise.grade}/>
    <div>
      <strong>
        if promise.family is some(name) {
          <a href="/promises/{promise.number}">{name}</a>
        } else {
          "A family"
        }
      </strong>
      <small>"Promised {promise.grade.in_a_sentence} for {days.short(promise.day)}"</small>
    </div>
  </li>
}
