// When each laptop will be ready, if the shifts' hours go to the oldest laptops first.

// How many days ahead the forecast reaches.
pub const horizon = 56

// A day, counted from today.
pub type Day = Int where 0 <= it <= horizon

// Work that someone has yet to do, that many days from today.
pub data Session { day: Size, minutes: Size }

pub spec fn minutes_before(sessions: [Session], day: Int) -> Int {
  sessions.sum(session => if session.day < day { session.minutes } else { 0 })
}

// `queue` has the minutes of work left on each laptop, oldest first. The result has the day that
// each can be picked up, or none if that's past the horizon.
pub fn ready_days(queue: [Size], sessions: [Session]) -> List<Day?> {
  claim result.size == queue.size

  // A finished laptop is ready today. Any other is ready on the first day when the shifts before
  // that day cover its work, and the work on every older laptop.
  claim every i, ready in result {
    every day in 0..=horizon {
      (ready is some(first) and first <= day)
        == (queue[i] == 0 or queue[..i + 1].sum() <= minutes_before(sessions, day))
    }
  }

  capacity = capacity_by_day(sessions)
  var ready = List<Day?>(), needed = 0
  for minutes in queue {
    needed += minutes
    ready.push(if minutes == 0 { some(0) } else { first_day_with(capacity, needed) })
  }

  ready
}

// How many minutes will have been worked before each day.
fn capacity_by_day(sessions: [Session]) -> List<Int> {
  List.filled_by(horizon + 1, day => {
    sessions.sum(session => if session.day < day { Int(session.minutes) } else { 0 })
  })
}

fn first_day_with(capacity: [Int], needed: Int) -> Day? {
  Day.of(try capacity.find_where(minutes => minutes >= needed))
}

// Nobody is told that a laptop is ready today while it still needs work, and no laptop overtakes
// an older one that's being repaired.
pub proof fn nothing_is_ready_too_soon(
  queue: [Size],
  sessions: [Session],
  older: Size,
  newer: Size,
) {
  require older <= newer < queue.size and queue[newer] > 0
  claim ready_days(queue, sessions)[newer] != some(0)
  claim if ready_days(queue, sessions)[newer] is some(day) {
    ready_days(queue, sessions)[older] is some(earlier) and earlier <= day
  }
}
