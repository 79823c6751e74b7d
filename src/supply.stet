// Turns the saved laptops and shifts into a forecast.
import time { Date }
import zone { LocalTime }
import ./forecast { Day, Session }
import ./state { Laptop, Shift, State }

// A laptop in the workshop, and the day that it's ready if the shifts so far will finish it.
pub data Expected { number: Int, laptop: Laptop, ready: Day? }

// The laptops in the workshop, oldest first.
pub fn expected(db: State, clock: LocalTime) -> List<Expected> {
  stock = db.stock()
  queue = stock.map(((_, laptop)) => Size(laptop.minutes_left))
  sessions = upcoming_shifts(db, clock).map(((_, shift)) => session(shift, clock.date))
  ready = forecast.ready_days(queue, sessions)
  List.filled_by(stock.size, i => Expected {
    number: stock[i].0,
    laptop: stock[i].1,
    ready: ready[i],
  })
}

pub fn upcoming_shifts(db: State, clock: LocalTime) -> List<(Text, Shift)> {
  db.shifts_from(clock.date).filter(((_, shift)) => shift.is_to_come(clock))
}

fn session(shift: Shift, today: Date) -> Session {
  Session { day: time.days_between(today, shift.day), minutes: shift.minutes_unspent() }
}

pub fn date_of(day: Day, today: Date) -> Date {
  today.plus_days(day) else panic("today is far from the end of the calendar")
}
