// The work that's been done on a laptop, and the dialog that logs more.
import calls
import locale
import widgets/dialog { Dialog }
import ../../share/hours { Hours }
import ../../share/labels
import ../../src/laptops { Condition }
import ../../src/work { ListedWork }
import ./layout { DialogButtons, Field }

pub view WorkHistory(entries: List<ListedWork>, time_zone: Str) {
  if entries.is_empty() { <p class="empty">"No work has been logged yet."</p> }
  <ul class="list history">
    for logged in entries {
      <li>
        <div>
          <strong>
            if logged.minutes_worked == 0 {
              "{logged.volunteer} changed the estimate"
            } else {
              "{logged.volunteer} worked {hours.text(logged.minutes_worked)}"
            }
          </strong>
          if not logged.note.is_blank() { <p class="note">{logged.note}</p> }
          <small>{locale.date_time(logged.at, zone: time_zone)}</small>
        </div>
        if logged.minutes_left == 0 {
          <span class="badge success">"Finished"</span>
        } else {
          <span class="badge">"{hours.text(logged.minutes_left)} left"</span>
        }
      </li>
    }
  </ul>
}

pub view LogWorkDialog(laptop: Condition, on.close) {
  live decision = calls.deciding_on(laptop)

  // The field is tied to this, so that it's read just as the form reads it, in any language.
  var worked: Hours? = none
  live minutes_worked = @worked.map(it => hours.to_minutes(it)) else 0

  // This is only the field's default, so it stops following once the person types there.
  live suggestion = hours.as_typed(max(0, laptop.minutes_left - @minutes_worked))

  <Dialog aria-label="Log your work" on.close={on.close()}>
    <form
      on.submit={
        await Server.work.log(@decision.seen, form)
        await on.close()
      }
    >
      <h2>"Log work on {labels.laptop(laptop.number)}"</h2>
      <div class="fields">
        <Field
          label="Hours you worked"
          name="hours_worked"
          inputmode="decimal"
          value={edit @worked}
          required
          autofocus
        />
        <Field
          label="Hours of work left"
          name="hours_left"
          inputmode="decimal"
          value={@suggestion}
          required
        />
      </div>
      <p class="muted">"With no hours left, it's finished and can be handed over."</p>
      <label>"What you did" <textarea name="note"></textarea></label>
      <DialogButtons accept="Log it" on.cancel={on.close()}/>
    </form>
  </Dialog>
}
