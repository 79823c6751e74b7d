// Recording the donated laptops, and listing them.
import calls { Edit, Seen }
import fields
import time { Date }
import server/backend { Now, User }
import ../share/grades { Grade }
import ../share/hours { Hours }
import ../share/labels
import ./access
import ./dates
import ./state { Laptop, LaptopDetails, State }
import ./supply

pub type Stage = in_repair | finished | scrapped | handed_over

pub data ListedLaptop {
  key number: Int,
  label: Text,
  model: Text,
  grade: Grade,
  donated_on: Date,
  minutes_left: Int,
  stage: Stage,
  ready_on: Date?,  // none if it's gone, or if the shifts so far won't finish it
}

pub ListedLaptop is fields.Fields

pub table stage_of(whereabouts: state.Whereabouts, minutes_left: Int) -> Stage {
  :in_stock       | 0 => :finished
  :in_stock       | _ => :in_repair
  :scrapped       | _ => :scrapped
  :handed_over(_) | _ => :handed_over
}

pub fn ListedLaptop.new(number: Int, laptop: Laptop, ready_on: Date? = none) -> ListedLaptop {
  ListedLaptop {
    number,
    label: labels.laptop(number),
    model: laptop.details.model,
    grade: laptop.details.grade,
    donated_on: laptop.details.donated_on,
    minutes_left: laptop.minutes_left,
    stage: stage_of(laptop.whereabouts, laptop.minutes_left),
    ready_on,
  }
}

fn list_stock(db: State, now: Moment) -> List<ListedLaptop> {
  clock = db.local_time(now)
  supply.expected(db, clock).map(it => {
    ListedLaptop(it.number, it.laptop, it.ready.map(day => dates.date_of(day, clock.date)))
  })
}

// The laptops that are in the workshop, oldest first.
export query in_stock(user: User, db: State, now: Now) -> List<ListedLaptop> {
  access.permit(user, :look)
  list_stock(db, now)
}

// The laptops that have been handed over or scrapped, newest first.
export query gone(user: User, db: State) -> List<ListedLaptop> {
  access.permit(user, :look)
  everything = db.laptops.all().reversed().map(row => ListedLaptop(row.key(), row.value()))
  everything.filter(laptop => laptop.stage is :scrapped | :handed_over)
}

// What someone goes by when they log work on a laptop, scrap it or bring it back.
pub data Condition { number: Int, stage: Stage, minutes_left: Int }

pub fn Condition.new(number: Int, laptop: Laptop) -> Condition {
  Laptop { whereabouts, minutes_left, .. } = laptop
  Condition { number, stage: stage_of(whereabouts, minutes_left), minutes_left }
}

pub data LaptopRecord { listed: ListedLaptop, details: LaptopDetails, condition: Condition }

export query one(user: User, db: State, now: Now, number: Int) -> LaptopRecord {
  laptop = access.laptop(db, user, number)
  ready_on = list_stock(db, now).first_where(it => it.number == number)?.ready_on
  LaptopRecord {
    listed: ListedLaptop(number, laptop, ready_on),
    details: laptop.details,
    condition: Condition(number, laptop),
  }
}

// Returns the number for the new laptop's label.
export mutation add(
  user: User,
  edit db: State,
  now: Now,
  details: LaptopDetails,
  hours_left: Hours,
) -> Int {
  access.permit(user, :repair)
  check_donated(db, now, details)
  number = db.laptops.size() + 1
  db.laptops.insert(number, Laptop { details, minutes_left: hours.to_minutes(hours_left) })
  number
}

export mutation correct(
  user: User,
  edit db: State,
  now: Now,
  number: Int,
  details: Edit<LaptopDetails>,
) -> LaptopDetails {
  var laptop = access.laptop_to_change(db, user, number)
  laptop.details = details.over(laptop.details)
  check_donated(db, now, laptop.details)
  db.laptops.put(number, laptop)
  laptop.details
}

fn check_donated(db: State, now: Moment, details: LaptopDetails) {
  if details.donated_on > db.local_time(now).date {
    fail calls.invalid("A laptop can't be donated in the future.", field: "donated_on")
  }
}

export mutation set_scrapped(user: User, edit db: State, seen: Seen<Condition>, is_scrapped: Bool) {
  number = seen.value.number
  var laptop = access.laptop_to_change(db, user, number)
  seen.check_unchanged(Condition(number, laptop))

  laptop.whereabouts = if is_scrapped { :scrapped } else { :in_stock }
  db.laptops.put(number, laptop)
}
