// The dialogs that add a shift, and that show one and cancel it.
import locale
import time { Date }
import widgets/dialog { Dialog }
import widgets/toasts
import ../../share/hours
import ../../src/shifts { ListedShift }
import ./days
import ./layout { DialogButtons, Field }

pub fn title_of(shift: ListedShift) -> Text {
  "{whose(shift)} shift on {days.short(shift.day)} at {locale.time(shift.starts)}"
}

fn whose(shift: ListedShift) -> Text {
  if shift.is_mine { "Your" } else { "{shift.volunteer}'s" }
}

pub view NewShiftDialog(day: Date, on.close) {
  <Dialog aria-label="New shift" on.close={on.close()}>
    // allow(unchecked-edit): the day is only a suggestion.
    <form
      on.submit={
        await Server.shifts.add(form)
        await on.close()
      }
    >
      <h2>"When can you come in?"</h2>
      <Field label="Day" name="day" type="date" value={day} required/>
      <div class="fields">
        <Field label="From" name="starts" type="time" value="10:00" required/>
        <Field label="Until" name="ends" type="time" value="13:00" required/>
      </div>
      <label>
        "Repeat"
        <select name="weeks">
          <option value="1">"Just this once"</option>
          for weeks in 2..=12 { <option value="{weeks}">"Weekly, for {weeks} weeks"</option> }
        </select>
      </label>
      <DialogButtons accept="Add it" on.cancel={on.close()}/>
    </form>
  </Dialog>
}

pub view ShiftDialog(shift: ListedShift, on.close) {
  <Dialog aria-label="Shift" class="stack" on.close={on.close()}>
    <hgroup>
      <h2>"{whose(shift)} shift on {days.short(shift.day)}"</h2>
      <p>
        "{locale.time(shift.starts)} to {locale.time(shift.ends)} · {hours.text(shift.minutes)}"
      </p>
    </hgroup>
    if shift.is_canceled {
      <p>"This shift was canceled."</p>
    } else if shift.is_over {
      <p>"This shift is over."</p>
    }
    <footer class="row">
      <button class="end" on.click={on.close()}>"Close"</button>
      if shift.may_cancel {
        <button
          class="danger"
          on.click={
            await Server.shifts.cancel(shift.id)
            toasts.show("The shift has been canceled.")
            await on.close()
          }
        >
          "Cancel this shift"
        </button>
      }
    </footer>
  </Dialog>
}
