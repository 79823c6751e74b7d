// Everyone's shifts, a week to a row.
import icons { Icon }
import locale
import time { Date }
import ../../share/hours
import ../../src/account
import ../../src/shifts { ListedShift }
import ./days
import ./layout { Shell }
import ./shift_dialogs { NewShiftDialog, ShiftDialog, title_of }

view ShiftsScreen() at "/shifts" in Shell {
  live me = await Server.account.me()
  live rota = await Server.shifts.rota()
  live may_add = @me.duties.has(:repair)
  var adding_on: Date? = none
  var open_id: Text? = none

  <title>"Shifts"</title>
  <header>
    <hgroup>
      <h1>"Shifts"</h1>
      <p>"Pickup dates are worked out from these hours. Times are in {@rota.time_zone}."</p>
    </hgroup>
    if @may_add {
      <button class="primary" on.click={@adding_on = days.after(@rota.today, 1)}>
        <Icon name={icons.plus}/>
        "Add a shift"
      </button>
    }
  </header>
  for monday in weeks_to_show(@rota) key "{monday}" {
    in_week = @rota.shifts.filter(shift => shift.day.monday() == monday and not shift.is_canceled)
    <div class="week">
      <h2>
        "Week of {locale.date(monday, :month_and_day)}"
        <span class="week-total">{hours.text(in_week.sum(shift => shift.minutes))}</span>
      </h2>
      for day in days.week(monday) key "{day}" {
        <RotaDay
          day={day}
          today={@rota.today}
          shifts={@rota.shifts.filter(shift => shift.day == day)}
          may_add={@may_add}
          on.add={@adding_on = day}
          on.open={@open_id = value}
        />
      }
    </div>
  }
  if @adding_on is some(day) { <NewShiftDialog day={day} on.close={@adding_on = none}/> }
  if @rota.shifts.first_where(shift => shift.id == @open_id) is some(shift) {
    <ShiftDialog shift={shift} on.close={@open_id = none}/>
  }
}

// Four weeks, or as many as it takes to reach the last shift.
fn weeks_to_show(rota: shifts.Rota) -> List<Date> {
  at_least = days.after(rota.today, 21)
  last = rota.shifts.last()?.day else at_least
  days.mondays(rota.today, if last > at_least { last } else { at_least })
}

view RotaDay(
  day: Date,
  today: Date,
  shifts: List<ListedShift>,
  may_add: Bool,
  on.add,
  on.open: Text,
) {
  <div
    class="day"
    class.past={day < today}
    class.today={day == today}
    class.free={shifts.is_empty()}
  >
    <div class="day-name">
      <span>"{locale.date(day, :short_weekday)} {day.day}"</span>
      if may_add and day >= today {
        <button
          class="ghost icon small"
          aria-label="Add a shift on {locale.date(day, :full)}"
          on.click={on.add()}
        >
          <Icon name={icons.plus}/>
        </button>
      }
    </div>
    for shift in shifts { <ShiftChip shift={shift} on.click={on.open(shift.id)}/> }
  </div>
}

view ShiftChip(shift: ListedShift, ...button) {
  <button
    class="plain shift"
    class.mine={shift.is_mine}
    class.canceled={shift.is_canceled}
    class.over={shift.is_over}
    aria-label={if shift.is_canceled { "Canceled: {title_of(shift)}" } else { title_of(shift) }}
    ...
  >
    <strong>
      if shift.is_mine { "You" } else { "{shift.volunteer}" }
    </strong>
    <span>"{locale.time(shift.starts)} · {hours.text(shift.minutes)}"</span>
    if shift.is_canceled and shift.affected > 0 {
      <small class="danger">"Canceled · {shift.affected} at risk"</small>
    } else if shift.is_canceled {
      <small>"Canceled"</small>
    } else if shift.affected > 0 {
      <small>{shift.affected.with_noun("promise", "promises")}</small>
    }
  </button>
}
