// A slow, plain workshop, written from SPEC.md and NOTES.md. supply.tests compares the server with
// it. It must share no code with the server, or one slip would change both.
//
// Work and times are in whole hours, and a day is a day of March, which runs on past the 31st.
import ../share/grades { Grade }

pub type Place = in_stock | scrapped | handed_over(promise: Int)
pub type Ending = open | collected(laptop: Int) | canceled
pub type Stay = waiting | removed | booked(promise: Int)

// Laptops, promises and entries are numbered from 1, in the order that they were saved.
pub data Laptop { grade: Grade, donated: Int, hours: Int, place: Place = :in_stock }
pub data Promise { grade: Grade, day: Int, ending: Ending = :open }
pub data Entry { grade: Grade, is_paused: Bool = false, stay: Stay = :waiting }

pub data Shift {
  volunteer: Text,
  day: Int,
  starts: Int,
  ends: Int,
  logged: Int = 0,
  is_canceled: Bool = false,
}

pub data Rows {
  laptops: List<Laptop> = [],
  shifts: List<Shift> = [],
  promises: List<Promise> = [],
  entries: List<Entry> = [],
}

// The workshop's clock is always a little past the hour.
pub data Model {
  rows: Rows = Rows {},
  hours_since_march: Int = 9,
  zone_offset: Int = 0,
  let_down: Set<Int> = Set(),
  remembered: Map<Int, Int> = Map(),  // a shift's position, by the number of a promise
}

pub fn Model.today(self) -> Int { (@hours_since_march + @zone_offset).floor_div(24) + 1 }
pub fn Model.hour(self) -> Int { (@hours_since_march + @zone_offset).floor_mod(24) }
pub fn Model.last_day(self) -> Int { @today() + 8 * 7 }
pub fn Model.has_passed(self, day: Int, hour: Int) -> Bool { (day, hour) <= (@today(), @hour()) }

// ## The forecast

// Each laptop in the workshop, oldest first, and the day that it's ready.
pub fn Model.forecast(self) -> List<(Int, Int?)> {
  numbered = List.filled_by(@rows.laptops.size, i => (i + 1, @rows.laptops[i]))
  line = numbered.filter(it => it.1.place is :in_stock).sorted_by(it => (it.1.donated, it.0))
  var left = line.map(it => it.1.hours)
  var ready = line.map(it => (it.0, if it.1.hours == 0 { some(@today()) } else { none }))
  for shift in @rows.shifts.sorted_by(it => it.day) {
    if shift.is_canceled or @has_passed(shift.day, shift.ends) { continue }
    for _ in shift.starts + shift.logged..shift.ends {
      oldest = left.find_where(hours => hours > 0) else continue
      left[oldest] -= 1
      if left[oldest] == 0 and shift.day < @last_day() { ready[oldest].1 = shift.day + 1 }
    }
  }

  ready
}

// A day and a grade, of a laptop that will be ready or of one that a family needs.
type Pickup = (Int, Grade)

fn Model.coming(self) -> List<Pickup> {
  @forecast().filter_map(((number, day)) => (try day, @rows.laptops[number - 1].grade))
}

fn Model.need(self, promise: Promise) -> Pickup {
  (promise.day.clamp(@today(), @last_day()), promise.grade)
}

fn total(pickups: [Pickup], day: Int, minimum: Grade) -> Int {
  pickups.count(it => it.0 <= day and Int(it.1) >= Int(minimum))
}

// The finished laptops and the promised ones, by each day that the forecast reaches.
pub fn Model.totals(self, minimum: Grade) -> List<(Int, Int)> {
  (coming, needs) =
    (@coming(), @rows.promises.filter(it => it.ending is :open).map(it => @need(it)))
  List.filled_by(@last_day() - @today() + 1, i => {
    (total(coming, @today() + i, minimum), total(needs, @today() + i, minimum))
  })
}

// ## Who is at risk

// Serves the families as they come, each with the lowest grade that's ready and good enough.
fn serves_all(laptops: [Pickup], needs: [Pickup]) -> Bool {
  var shelf = laptops.sorted_by(it => Int(it.1))
  for (day, minimum) in needs.sorted_by(it => it.0) {
    taken = shelf.find_where(it => it.0 <= day and Int(it.1) >= Int(minimum)) else return false
    _ = shelf.remove(taken)
  }

  true
}

// The promises at risk, oldest first, and the later day that each is told.
pub fn Model.at_risk(self) -> Map<Int, Int?> {
  coming = @coming()
  var held = List<Pickup>(), flagged = List<Int>()
  for i, promise in @rows.promises {
    if promise.ending is not :open { continue }
    need = @need(promise)
    if not @let_down.has(i + 1) and serves_all(coming, held + [need]) {
      held.push(need)
    } else {
      flagged.push(i + 1)
    }
  }

  var told = Map<Int, Int?>()
  for number in flagged {
    grade = @rows.promises[number - 1].grade
    later =
      coming.map(it => it.0).sorted().first_where(day => serves_all(coming, held + [(day, grade)]))
    told[number] = later
    if later is some(day) { held.push((day, grade)) }
  }

  told
}

// Follows a change that was saved. Passing time isn't one. A family that was at risk after its day
// `before` it stays at risk, until a laptop is free for it today or its day is no longer past.
pub fn Model.settle(edit self, before: Model) {
  @let_down = Set.of(
    before.at_risk()
      .keys()
      .filter(number => @rows.promises[number - 1].day < min(before.today(), @today()))
  )
  for number, later in @at_risk() {
    if later == @today() { _ = @let_down.swap_remove(number) }
  }
}

// ## The cause of a flag

// Follows a change that was saved. Passing time isn't one.
pub fn Model.remember(edit self, before: Model) {
  (was_flagged, flagged) = (before.at_risk(), @at_risk())
  for i, promise in before.rows.promises {
    number = i + 1
    is_rescued = was_flagged.has(number) and not flagged.has(number)
    if is_rescued or @rows.promises[i] != promise { _ = @remembered.swap_remove(number) }
    if flagged.has(number) and not was_flagged.has(number) {
      if @shift_that_flagged(number, before) is some(shift) { @remembered[number] = shift }
    }
  }
}

// Brings back the shifts that have just been canceled, a day at a time and the latest first, until
// the promise is on track. That day's last shift is the one.
fn Model.shift_that_flagged(self, number: Int, before: Model) -> Int? {
  canceled = List.filled_by(before.rows.shifts.size, i => i).filter(i => {
    @rows.shifts[i].is_canceled and not before.rows.shifts[i].is_canceled
  })

  var undone = copy self
  for day in canceled.map(i => @rows.shifts[i].day).sorted().reversed() {
    that_day = canceled.filter(i => @rows.shifts[i].day == day)
    for i in that_day { undone.rows.shifts[i].is_canceled = false }
    if not undone.at_risk().has(number) { return that_day.last() }
  }

  none
}

// ## What may be saved

pub fn harms_a_family(before: Model, after: Model) -> Bool {
  earlier = before.at_risk()
  after.at_risk().any((number, later) => match earlier.get(number) {
    none => true
    some(none) => false
    some(some(day)) => later is none or later is some(new_day) and new_day > day
  })
}

// Whether a promised total rises above the finished laptops, for any day and grade.
fn overpromises(before: Model, after: Model) -> Bool {
  Grade.all.any(minimum => {
    earlier = before.totals(minimum)
    for i, (finished, promised) in after.totals(minimum) {
      if promised > finished and promised > earlier[i].1 { return true }
    }

    false
  })
}

// The workshop with that promise moved, or booked if it's the next, or none if that's refused. This
// takes no notice of the waiting list.
pub fn Model.promising(self, number: Int, promise: Promise) -> Model? {
  if not (@today() <= promise.day <= @last_day()) { return none }
  var after = copy self
  if number > @rows.promises.size {
    after.rows.promises.push(promise)
  } else {
    if @rows.promises[number - 1].ending is not :open { return none }
    after.rows.promises[number - 1] = promise
  }

  after.settle(self)
  if after.at_risk().has(number) or harms_a_family(self, after) or overpromises(self, after) {
    return none
  }

  after
}

pub fn Model.handing_over(self, number: Int, laptop_number: Int) -> Model? {
  (promise, laptop) = (@rows.promises[number - 1], @rows.laptops[laptop_number - 1])
  if promise.ending is not :open or laptop.place is not :in_stock { return none }
  if laptop.hours > 0 or Int(laptop.grade) < Int(promise.grade) { return none }
  var after = copy self
  after.rows.promises[number - 1].ending = :collected(laptop_number)
  after.rows.laptops[laptop_number - 1].place = :handed_over(number)
  if harms_a_family(self, after) { none } else { after }
}

// ## The waiting list

// Books each family in turn, on a copy, for the first day that's accepted. That can only be today,
// or a day when a laptop is ready. Returns the days by the numbers of their entries.
pub fn Model.earliest_days(self) -> Map<Int, Int> {
  days = Set.of([@today()] + @coming().map(it => it.0).sorted())
  var booked = copy self, earliest = Map<Int, Int>()
  for i, entry in @rows.entries {
    if entry.stay is not :waiting or entry.is_paused { continue }
    for day in days {
      number = booked.rows.promises.size + 1
      booked = booked.promising(number, Promise { grade: entry.grade, day }) else continue
      earliest[i + 1] = day
      break
    }
  }

  earliest
}

// The workshop with a new promise, or none if that's refused. The family may be on the list.
pub fn Model.booking(self, entry_number: Int?, promise: Promise) -> Model? {
  number = @rows.promises.size + 1
  var after = try @promising(number, promise)
  if entry_number is some(listed) {
    if @rows.entries[listed - 1].stay is not :waiting { return none }
    after.rows.entries[listed - 1].stay = :booked(number)
  }

  new_days = after.earliest_days()
  for other, day in @earliest_days() {
    is_ahead = other < (entry_number else @rows.entries.size + 1)
    if is_ahead and (try new_days.get(other)) > day { return none }
  }

  after
}

// ## Several laptops

// The workshop after that many bookings, one after another, or none if any of them is refused.
pub fn Model.in_turn(self, count: Int, book: fn(Model) -> Model?) -> Model? {
  var after = copy self
  for _ in 0..count { after = try book(after) }
  after
}
