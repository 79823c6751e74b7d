// The families that are waiting for their turn to be booked.
import calls { Edit, Seen }
import fields
import time { Date }
import zone { LocalTime }
import server/backend { Now, Tx, User }
import ../share/grades { Grade }
import ./access
import ./dates
import ./meaning
import ./state { Entry, FamilyDetails, Progress, State }
import ./supply
import ./turns { Need, Turn }

// Each family that's waiting, the longest first.
pub fn line_of(db: State) -> List<Need> {
  spec waiting = meaning.still_waiting(db)
  claim result.size == waiting.size
  claim every i, (number, entry) in waiting {
    result[i] == Need { number, grade: entry.grade, is_paused: entry.is_paused }
  }

  db.still_waiting()
    .map(((number, entry)) => Need { number, grade: entry.grade, is_paused: entry.is_paused })
}

pub fn turns_of(db: State, clock: LocalTime) -> List<Turn> {
  turns.of(supply.plan_of(db, clock), line_of(db))
}

pub data ListedFamily {
  key number: Int,
  place: Int,  // from 1, among those who are still waiting
  family: Text,
  contact: Text,
  note: Text,
  grade: Grade,
  joined_on: Date,
  is_paused: Bool,
  earliest: Date?,
}

pub ListedFamily is fields.Fields

fn describe(db: State, user: User, today: Date, position: Int, turn: Turn) -> ListedFamily {
  number = turn.need.number
  (entry, family) = (access.entry(db, user, number), access.waiting_family(db, user, number))
  ListedFamily {
    number,
    place: position + 1,
    family: family.name,
    contact: family.contact,
    note: family.note,
    grade: entry.grade,
    joined_on: db.local_time(entry.joined_at).date,
    is_paused: entry.is_paused,
    earliest: turn.earliest.map(day => dates.date_of(day, today)),
  }
}

// The longest waiting first.
export query all(user: User, db: State, now: Now) -> List<ListedFamily> {
  access.permit(user, :casework)
  clock = db.local_time(now)
  line = turns_of(db, clock)
  List.filled_by(line.size, i => describe(db, user, clock.date, i, line[i]))
}

// What a caseworker can change about a family that's waiting.
pub data Request { grade: Grade, family: FamilyDetails }

// What a caseworker goes by when they book a family, pause it, resume it or remove it.
pub data Situation { number: Int, grade: Grade, is_paused: Bool }

fn Situation.new(number: Int, entry: Entry) -> Situation {
  Situation { number, grade: entry.grade, is_paused: entry.is_paused }
}

pub data WaitingRecord { listed: ListedFamily, request: Request, situation: Situation }

// `waiting` is none once the family has left the list.
pub data EntryRecord { progress: Progress, waiting: WaitingRecord? }

export query one(user: User, db: State, now: Now, number: Int) -> EntryRecord {
  (entry, clock) = (access.entry(db, user, number), db.local_time(now))
  line = turns_of(db, clock)
  waiting = line.find_where(it => it.need.number == number).map(i => WaitingRecord {
    listed: describe(db, user, clock.date, i, line[i]),
    request: Request { grade: entry.grade, family: access.waiting_family(db, user, number) },
    situation: Situation(number, entry),
  })

  EntryRecord { progress: entry.progress, waiting }
}

// Returns the family's number on the list.
export mutation join(
  user: User,
  edit db: State,
  edit tx: Tx,
  grade: Grade,
  family: FamilyDetails,
) -> Int {
  claim never uses access.waiting_family
  claim if succeeds {
    db.waiting_list.row(result) == Entry { grade, joined_at: tx.now }
      and (old db).waiting_list.row(result) is none
      and db.waiting_list.differs_only_at((old db).waiting_list, result)
  }

  // So who the family is goes nowhere but in `waiting_families`.
  claim identical(db, State {
    ..old db,
    waiting_list: db.waiting_list,
    waiting_families: db.waiting_families,
  })

  claim identical(tx, old tx)

  access.permit(user, :casework)
  number = db.waiting_list.size() + 1
  db.waiting_list.insert(number, Entry { grade, joined_at: tx.now })
  db.waiting_families.insert(number, access.seal(family))
  number
}

export mutation correct(user: User, edit db: State, number: Int, change: Edit<Request>) -> Request {
  claim if succeeds and (old db).waiting_list.row(number) is some(was) {
    db.waiting_list.row(number) == Entry { ..was, grade: result.grade }
      and db.waiting_list.differs_only_at((old db).waiting_list, number)
  }

  claim identical(db, State {
    ..old db,
    waiting_list: db.waiting_list,
    waiting_families: db.waiting_families,
  })

  entry = access.waiting_entry(db, user, number)
  request =
    change.over(Request { grade: entry.grade, family: access.waiting_family(db, user, number) })
  db.waiting_list.put(number, Entry { ..entry, grade: request.grade })
  db.waiting_families.put(number, access.seal(request.family))
  request
}

// That family is waiting, with that grade, and is paused just if the situation says so.
pub spec fn Situation.holds_in(self, db: State) -> Bool {
  db.waiting_list.row(@number) is some(entry)
    and entry.progress is :waiting
    and entry.grade == @grade
    and entry.is_paused == @is_paused
}

// Returns the entry that the caseworker saw, if it's still waiting and still as they saw it.
pub fn as_seen(db: State, user: User, seen: Seen<Situation>) -> Entry {
  entry = access.waiting_entry(db, user, seen.value.number)
  seen.check_unchanged(Situation(seen.value.number, entry))
  entry
}

export mutation set_paused(user: User, edit db: State, seen: Seen<Situation>, is_paused: Bool) {
  claim never uses access.waiting_family
  claim if succeeds and (old db).waiting_list.row(seen.value.number) is some(was) {
    db.waiting_list.row(seen.value.number) == Entry { ..was, is_paused }
      and db.waiting_list.differs_only_at((old db).waiting_list, seen.value.number)
  }

  entry = as_seen(db, user, seen)
  db.waiting_list.put(seen.value.number, Entry { ..entry, is_paused })
}

export mutation remove(user: User, edit db: State, seen: Seen<Situation>) {
  claim never uses access.waiting_family
  claim db.waiting_list.differs_only_at((old db).waiting_list, seen.value.number)
  claim if succeeds { seen.value.holds_in(old db) }

  entry = as_seen(db, user, seen)
  db.waiting_list.put(seen.value.number, Entry { ..entry, progress: :removed })
  db.waiting_families.remove(seen.value.number)
}
