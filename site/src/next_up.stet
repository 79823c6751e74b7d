// The overview's short lists of what each person has coming up.
import locale
import ../../share/hours
import ../../src/laptops
import ../../src/people
import ../../src/promises
import ../../src/shifts
import ../../src/workshop
import ./at_risk { AtRisk }
import ./badges { GradeBadge, StatusBadge }
import ./days

const rows = 5

fn first_rows<T: Copy + Owned>(all: List<T>) -> List<T> { all[..min(all.size, rows)] }

pub view PromisesAtRisk() {
  live open = Server.promises.open()

  <AtRisk open={@open else []}/>
}

pub view Newcomers() {
  live everyone = Server.people.list()
  live waiting =
    (@everyone else []).count(person => person.role is :waiting and not person.is_disabled)

  if @waiting > 0 {
    <p class="alert">
      <a href="/people">"{@waiting.with_noun("person is", "people are")} waiting to be let in."</a>
    </p>
  }
}

// Until a zone is set, shifts would end and days would begin at the wrong hour.
pub view TimeZoneReminder() {
  live clock = Server.workshop.clock()

  if @clock?.time_zone == "UTC" {
    <p class="alert">
      <span>"The workshop's clock is on UTC. " <a href="/settings">"Set its time zone."</a></span>
    </p>
  }
}

pub view NextPickups() {
  live open = Server.promises.open()

  <section class="pickups">
    <header><h2>"Next pickups"</h2><a href="/promises">"All promises"</a></header>
    if @open is some(upcoming) {
      if upcoming.is_empty() { <p class="empty">"No pickups are booked."</p> }
      <ul class="list">
        for promise in first_rows(upcoming) {
          <li>
            <GradeBadge grade={promise.grade}/>
            <div>
              <a href="/promises/{promise.number}">{promise.family}</a>
              <small>{days.short(promise.day)}</small>
            </div>
            <StatusBadge status={promise.status}/>
          </li>
        }
      </ul>
    }
  </section>
}

pub view NextRepairs() {
  live stock = Server.laptops.in_stock()

  <section class="repairs">
    <header><h2>"Next to repair"</h2><a href="/laptops">"All laptops"</a></header>
    if @stock?.filter(laptop => laptop.stage is :in_repair) is some(queue) {
      if queue.is_empty() { <p class="empty">"The bench is clear."</p> }
      <ul class="list">
        for laptop in first_rows(queue) {
          <li>
            <GradeBadge grade={laptop.grade}/>
            <div>
              <a href="/laptops/{laptop.number}">"{laptop.label} · {laptop.model}"</a>
              <small>"Donated {locale.date(laptop.donated_on, :month_and_day)}"</small>
            </div>
            <span class="number">"{hours.text(laptop.minutes_left)} left"</span>
          </li>
        }
      </ul>
    }
  </section>
}

pub view MyShifts() {
  live rota = Server.shifts.rota()

  <section class="my-shifts">
    <header><h2>"Your next shifts"</h2><a href="/shifts">"All shifts"</a></header>
    if @rota?.shifts.filter(it => it.is_mine and not it.is_canceled and not it.is_over)
        is some(mine) {
      if mine.is_empty() {
        <p class="empty">"Add your shifts, so that families can be given dates."</p>
      }
      <ul class="list">
        for shift in first_rows(mine) {
          <li>
            <div>
              {days.short(shift.day)}
              <small>"{locale.time(shift.starts)} to {locale.time(shift.ends)}"</small>
            </div>
            if shift.affected > 0 {
              <span class="badge primary">
                "Needed for {shift.affected.with_noun("promise", "promises")}"
              </span>
            }
          </li>
        }
      </ul>
    }
  </section>
}
