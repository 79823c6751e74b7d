// The families that are waiting for their turn to be booked.
import fields
import time { Date }
import server/backend { Now, Tx, User }
import ../share/grades { Grade }
import ./access
import ./state { Entry, FamilyDetails, State }
import ./supply
import ./turns { Turn }

pub data ListedFamily {
  key number: Int,
  place: Int,  // from 1, among those who are still waiting
  family: Text,
  contact: Text,
  note: Text,
  grade: Grade,
  joined_on: Date,
  is_paused: Bool,
  earliest: Date?,
}

pub ListedFamily is fields.Fields

fn describe(db: State, user: User, today: Date, position: Int, turn: Turn) -> ListedFamily {
  number = turn.need.number
  (entry, family) = (access.entry(db, user, number), access.waiting_family(db, user, number))
  ListedFamily {
    number,
    place: position + 1,
    family: family.name,
    contact: family.contact,
    note: family.note,
    grade: entry.grade,
    joined_on: db.local_time(entry.joined_at).date,
    is_paused: entry.is_paused,
    earliest: turn.earliest.map(day => supply.date_of(day, today)),
  }
}

// The longest waiting first.
export query all(user: User, db: State, now: Now) -> List<ListedFamily> {
  access.permit(user, :casework)
  clock = db.local_time(now)
  line = supply.turns_of(db, clock)
  List.filled_by(line.size, i => describe(db, user, clock.date, i, line[i]))
}

// Returns the family's number on the list.
export mutation join(
  user: User,
  edit db: State,
  edit tx: Tx,
  grade: Grade,
  family: FamilyDetails,
) -> Int {
  claim never uses access.waiting_family
  claim if succeeds {
    db.waiting_list.row(result) == Entry { grade, joined_at: tx.now }
      and (old db).waiting_list.row(result) is none
      and db.waiting_list.differs_only_at((old db).waiting_list, result)
  }

  // So who the family is goes nowhere but in `waiting_families`.
  claim identical(db, State {
    ..old db,
    waiting_list: db.waiting_list,
    waiting_families: db.waiting_families,
  })

  claim identical(tx, old tx)

  access.permit(user, :casework)
  number = db.waiting_list.size() + 1
  db.waiting_list.insert(number, Entry { grade, joined_at: tx.now })
  db.waiting_families.insert(number, access.seal(family))
  number
}
