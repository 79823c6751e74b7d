// What the server saves. Rows are held in memory, and each change is synced to a log on disk before
// the reply is sent. rules.stet says what every change has to follow.
part rules

import time { Date, TimeOfDay }
import tzdata
import zone { LocalTime }
import server/members
import server/private_rows { Private }
import server/saved_state { Tx }
import server/store
import ../share/grades { Grade }
import ./change_checks
import ./impact
import ./let_down
import ./meaning
import ./roles { Duty, Role }

// A form shows the message that follows each `where`.
pub type Name = Text
  where not it.is_blank() and it.char_count() <= 100, "Enter a name of up to 100 characters."

pub type Model = Text
  where not it.is_blank() and it.char_count() <= 80,
    "Enter a make and model of up to 80 characters."

pub type Note = Text where it.char_count() <= 500, "Keep the note to 500 characters."

// An amount of work, up to the 100 hours that a form accepts.
pub type Minutes = Int where 0 <= it <= 6_000

// ## Laptops

pub data LaptopDetails { model: Model, grade: Grade, donated_on: Date, note: Note = "" }

pub type Whereabouts = in_stock | scrapped | handed_over(promise: Int)

// A laptop is finished when it has no work left.
pub data Laptop {
  details: LaptopDetails,
  minutes_left: Minutes,
  whereabouts: Whereabouts = :in_stock,
}

// Whether it could be handed over now, to a family that was promised that grade.
pub fn Laptop.is_ready_for(self, minimum: Grade) -> Bool {
  @whereabouts is :in_stock and @minutes_left == 0 and @details.grade.suits(minimum)
}

// A proof knows that a walk under one key gives each row once. It doesn't know that of `all_by`.
pub data LaptopIndexes { is_in_stock: store.Index<Bool> }

pub LaptopIndexes is store.Indexes<Int, Laptop> {
  fn add_keys(edit self, _number: Int, laptop: Laptop) {
    if laptop.whereabouts is :in_stock { @is_in_stock.add(true) }
  }
}

pub data WorkEntry {
  volunteer_id: Text,
  at: Moment,
  minutes_worked: Minutes,
  minutes_left: Minutes,
  note: Note,
}

// ## Shifts

pub data Shift {
  volunteer_id: Text,
  day: Date,
  starts: TimeOfDay,
  ends: TimeOfDay,
  minutes_logged: Size = 0,  // the work that its volunteer logged while it was under way
  canceled_at: Moment? = none,
} where starts < ends

// In minutes.
pub fn Shift.length(self) -> Int {
  (@ends.ms_since_midnight() - @starts.ms_since_midnight()) / 60_000
}

pub fn Shift.minutes_unspent(self) -> Int { max(0, @length() - @minutes_logged) }

pub fn Shift.is_canceled(self) -> Bool { @canceled_at is not none }

pub fn Shift.is_over(self, clock: LocalTime) -> Bool {
  @day < clock.date or (@day == clock.date and @ends <= clock.time)
}

// A shift that's under way is still to come, in part.
pub fn Shift.is_to_come(self, clock: LocalTime) -> Bool {
  not @is_canceled() and not @is_over(clock)
}

pub fn Shift.overlaps(self, other: Shift) -> Bool {
  @day == other.day and @starts < other.ends and other.starts < @ends
}

// `planned` has the shifts that aren't canceled, by volunteer and day.
pub data ShiftIndexes { day: store.Index<Date>, planned: store.Index<(Text, Date)> }

pub ShiftIndexes is store.Indexes<Text, Shift> {
  fn add_keys(edit self, _id: Text, shift: Shift) {
    @day.add(shift.day)
    if not shift.is_canceled() { @planned.add((shift.volunteer_id, shift.day)) }
  }
}

// ## Promises

// A laptop of at least that grade, to be picked up on that day.
pub data Terms { grade: Grade, day: Date }

pub type Outcome = open | collected(laptop: Int) | canceled

// Nothing here says who the family is, so the forecast can read it for anyone.
pub data Promise {
  terms: Terms,
  caseworker_id: Text,
  booked_at: Moment,
  outcome: Outcome = :open,
  closed_at: Moment? = none,
  entry: Int? = none,  // its family's number on the waiting list, if it was booked from there
}

pub data PromiseIndexes { is_open: store.Index<Bool> }

pub PromiseIndexes is store.Indexes<Int, Promise> {
  fn add_keys(edit self, _number: Int, promise: Promise) {
    if promise.outcome is :open { @is_open.add(true) }
  }
}

pub type Contact = Text where it.char_count() <= 200, "Keep this to 200 characters."

pub data FamilyDetails { name: Name, contact: Contact = "", note: Note = "" }
pub data Family { details: FamilyDetails }

// ## The waiting list

pub type Progress = waiting | removed | booked(promise: Int)

// A family's place on the list. Nothing here says who the family is.
pub data Entry {
  grade: Grade,
  joined_at: Moment,
  is_paused: Bool = false,
  progress: Progress = :waiting,
}

pub data EntryIndexes { is_waiting: store.Index<Bool> }

pub EntryIndexes is store.Indexes<Int, Entry> {
  fn add_keys(edit self, _number: Int, entry: Entry) {
    if entry.progress is :waiting { @is_waiting.add(true) }
  }
}

// ## The whole state

pub type State {
  pub time_zone: Text = "UTC",
  pub names: store.Table<Text, Name> = store.Table(),  // by user id

  // By the number on its label.
  pub laptops: store.Table<Int, Laptop, store.InMemory, LaptopIndexes> = store.Table(),
  pub work: store.Table<(Int, Text), WorkEntry> = store.Table(),  // by laptop and id
  pub shifts: store.Table<Text, Shift, store.InMemory, ShiftIndexes> = store.Table(),  // by id

  // Both are by the promise's number, which is higher for a newer one.
  pub promises: store.Table<Int, Promise, store.InMemory, PromiseIndexes> = store.Table(),
  pub families: store.Table<Int, Private<Family>> = store.Table(),

  // Both are by the entry's number, which is higher for a family that joined later. An entry stays
  // when its family leaves, so that no other gets its number, but the family's details don't.
  pub waiting_list: store.Table<Int, Entry, store.InMemory, EntryIndexes> = store.Table(),
  pub waiting_families: store.Table<Int, Private<Family>> = store.Table(),

  // The id of the shift whose cancellation last flagged a promise, by the promise's number. The
  // promise may be on track for now (impact.forget_causes).
  pub setbacks: store.Table<Int, Text> = store.Table(),

  // The numbers of the promises that are waiting for a laptop after their day (let_down.stet).
  pub let_down: List<Int> = [],
}

pub State is store.Tables

// What the workshop's calendar and clock show at that moment.
pub fn State.local_time(self, now: Moment) -> LocalTime {
  (tzdata.load(@time_zone) else panic("a rule says that the zone exists")).to_local(now)
}

// The laptops that are in the workshop, with their numbers. The oldest donation comes first, and
// then the lowest number.
pub fn State.stock(self) -> List<(Int, Laptop)> {
  claim is_permutation(result, meaning.in_stock(self))
  claim every i in 0..result.size {
    every j in 0..i { meaning.is_older(result[j], result[i]) }
  }

  var rows = @laptops.all_with_key(it => it.is_in_stock, true).to_list()
  prove every row in rows { @laptops.entries().has(row) }
  proof same_members_sorted(rows, meaning.in_stock(self), (a, b) => a.0 < b.0)
  rows.sort_by(((_, laptop)) => laptop.details.donated_on.day_number())
  rows
}

// Everyone's shifts on one day, with their ids.
pub fn State.shifts_of_day(self, day: Date) -> List<(Text, Shift)> {
  claim result == @shifts.entries().filter(((_, shift)) => shift.day == day)

  rows = @shifts.all_with_key(it => it.day, day).to_list()
  spec wanted = @shifts.entries().filter(((_, shift)) => shift.day == day)
  prove every row in rows { @shifts.entries().has(row) }
  proof same_members_sorted(rows, wanted, (a, b) => a.0 < b.0)
  rows
}

// Every shift on that day or later, with its id.
pub fn State.shifts_from(self, day: Date) -> List<(Text, Shift)> {
  @shifts.all_by(it => it.day).from(day).to_list()
}

// One volunteer's shifts on one day, apart from those that are canceled.
pub fn State.shifts_on(self, volunteer_id: Text, day: Date) -> List<(Text, Shift)> {
  claim every (id, shift) in result {
    @shifts.row(id) == shift
      and shift.volunteer_id == volunteer_id
      and shift.day == day
      and shift.canceled_at is none
  }

  claim every id: Text {
    if @shifts.row(id) is some(shift) and shift.volunteer_id == volunteer_id and shift.day == day {
      shift.canceled_at is not none or result.has((id, shift))
    }
  }

  @shifts.all_with_key(it => it.planned, (volunteer_id, day)).to_list()
}

// The promises that haven't been collected or canceled, oldest first, with their numbers.
pub fn State.open_promises(self) -> List<(Int, Promise)> {
  claim result == meaning.open_promises(self)

  rows = @promises.all_with_key(it => it.is_open, true).to_list()
  prove every row in rows { @promises.entries().has(row) }
  proof same_members_sorted(rows, meaning.open_promises(self), (a, b) => a.0 < b.0)
  rows
}

// The families that are still on the list, the longest waiting first, with their numbers.
pub fn State.still_waiting(self) -> List<(Int, Entry)> {
  claim result == meaning.still_waiting(self)

  rows = @waiting_list.all_with_key(it => it.is_waiting, true).to_list()
  prove every row in rows { @waiting_list.entries().has(row) }
  proof same_members_sorted(rows, meaning.still_waiting(self), (a, b) => a.0 < b.0)
  rows
}

pub const database = saved_state.Database<State>.new()

// Users sign in with an email address that they've shown is theirs. Their session is in a cookie.
pub const store_options: saved_state.Options = saved_state.Options {
  members: members.Options {
    token_transport: :cookie,
    names: :confirmed_emails,
    top_role: Role.coordinator.rank(),  // so that one who leaves can be removed by another
  },
}
