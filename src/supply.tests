// These tests take a random mix of steps on the real server and on the plain workshop in
// model.tests. The two have to accept the same steps, save the same rows and show the same things.
import calls { Edit, ExportCall, Seen }
import json
import random { Rng }
import server/scenarios { TestClient, kill, start, stored_rows, wait }
import ../share/hours { Hours }
import ../share/quantity { Quantity }
import ./booking
import ./handover
import ./helpers {
  at, booking_for, correcting, handing, id_of, invited, joining, march, pausing, seen_promise,
  signed_in,
}
import ./impact
import ./laptops
import ./main { play }
import ./model { Model, Rows }
import ./overview
import ./people
import ./promises
import ./shifts
import ./state { FamilyDetails, LaptopDetails, Terms }
import ./waiting_list { Situation }
import ./work
import ./workshop

data Trial {
  admin: TestClient,
  cy: TestClient,
  volunteers: List<(TestClient, Text)>,  // with their ids
  rng: Rng,
  model: Model = Model {},
  names: Map<Int, Text> = Map(),  // of the families that weren't on the list, by promise
}

fn Trial.new(seed: u32) -> Trial {
  admin = signed_in("admin")
  Trial {
    admin,
    cy: invited("cy", :caseworker),
    volunteers: ["ann", "bo"].map(name => (invited(name), id_of(admin, name))),
    rng: random.new(seed),
  }
}

// How often a step is drawn, in each kind of trial.
table Step         | weight: F64 | when_booked_up: F64 | with_a_list: F64 {
  donate           | 8           | 2                   | 8
  correct          | 4           | 2                   | 2
  scrap            | 5           | 12                  | 4
  scrap_the_oldest | 0           | 0                   | 0
  log_work         | 8           | 12                  | 4
  add_shift        | 10          | 12                  | 4
  cancel_shift     | 8           | 16                  | 4
  stop_helping     | 1           | 4                   | 0
  book             | 25          | 4                   | 14
  book_several     | 8           | 2                   | 6
  move             | 12          | 6                   | 6
  put_off          | 0           | 4                   | 2
  cancel           | 2           | 2                   | 4
  hand_over        | 8           | 2                   | 4
  pass_time        | 6           | 20                  | 4
  pass_days        | 0           | 2                   | 4
  set_time_zone    | 2           | 4                   | 2
  restart          | 1           | 0                   | 1
  join             | 0           | 2                   | 8
  regrade          | 0           | 0                   | 4
  pause            | 0           | 0                   | 4
  remove           | 0           | 0                   | 2
  book_waiting     | 0           | 0                   | 16
}

test "the server agrees with a plain workshop, through any mix of steps" (seed: u32)
    with scenarios {
  set_time_limit(5m)
  play(() => {
    var trial = Trial(seed)
    for _ in 0..3 {
      for step in [Step.donate, :add_shift, :donate, :book] { trial.take_step(step) }
    }

    for _ in 0..60 { trial.check_step(trial.some_step(it => it.weight)) }
  })
}

// With no laptop to spare, one family's loss is often another's gain, even as time passes.
test "the server agrees with a plain workshop that's booked up, as things go wrong" (seed: u32)
    with scenarios {
  set_time_limit(5m)
  play(() => {
    var trial = Trial(seed)
    trial.book_up(trial.rng.below(3), 1)
    for step in [Step.cancel_shift, :pass_time] { trial.check_step(step) }
    for _ in 0..16 { trial.check_step(trial.some_step(it => it.when_booked_up)) }
  })
}

// What's saved is then out of date, and the next change is the first to notice.
test "the server agrees with a plain workshop after days when nothing is saved" (seed: u32)
    with scenarios {
  set_time_limit(5m)
  play(() => {
    var trial = Trial(seed)
    if trial.rng.chance(0.2) {
      trial.book_a_chain()
    } else {
      trial.book_up(trial.rng.between(2, 4), trial.rng.between(2, 6))
    }

    trial.check_step(:scrap_the_oldest)
    for _ in 0..2 {
      trial.check_step(:pass_days)
      trial.compare_warnings()
      trial.compare_offers()
      other = trial.some_step(it => it.when_booked_up)
      trial.check_step(trial.one_of([Step.put_off, :put_off, :put_off, :hand_over, other, other]))
    }
  })
}

test "the server agrees with a plain workshop that has a waiting list" (seed: u32) with scenarios {
  set_time_limit(5m)
  play(() => {
    var trial = Trial(seed)
    if trial.rng.chance(0.5) { trial.book_up(trial.rng.below(2), 1) }
    for day in 2..=5 {
      trial.record(trial.one_of(Grade.all), 1, trial.one_of([0, 1, 1]))
      trial.enter_shift(day, 14, 15, 1)
    }

    for _ in 0..3 { trial.check_step(:join) }
    for _ in 0..2 {
      for _ in 0..12 { trial.check_step(trial.some_step(it => it.with_a_list)) }
      trial.compare_offers()
    }
  })
}

// The other trials seldom have several laptops to spare. In this one they arrive after supply has
// fallen, so families may be at risk, let down or waiting.
test "the server books several laptops as a plain workshop books one after another" (seed: u32)
    with scenarios {
  set_time_limit(5m)
  play(() => {
    var trial = Trial(seed)
    trial.book_up(trial.rng.between(1, 2), trial.rng.between(1, 4))
    for step in [Step.scrap_the_oldest, :cancel_shift] { trial.take_step(step) }
    for _ in 0..trial.rng.below(3) { trial.take_step(:join) }
    for _ in 0..3 {
      for _ in 0..3 {
        trial.record(trial.one_of(Grade.all), 1, trial.one_of([0, 1, 1]))
        trial.enter_shift(trial.model.today() + trial.rng.between(1, 5), 14, 15, 1)
      }

      for step in [Step.pass_days, :book_several, :book_several] { trial.check_step(step) }
    }

    trial.compare_new_offers(trial.rng.between(2, 4))
  })
}

fn Trial.some_step(edit self, weight_of: fn(Step) -> F64) -> Step {
  Step.all[@rng.weighted(Step.all.map(it => weight_of(it))) else never]
}

fn Trial.check_step(edit self, step: Step) {
  @take_step(step)
  expect saved_rows() == @model.rows
  @compare_screens()
  @compare_causes()
  @compare_list()
}

// Each of four shifts finishes a laptop, and some are on the shelf. Every one is promised for
// about the day that it's ready, in any order.
fn Trial.book_up(edit self, on_shelf: Int, first_shift: Int) {
  grades = [Grade.b, :b, @one_of(Grade.all)]
  for _ in 0..on_shelf { @record(@one_of(grades), 1, 0) }
  for day in first_shift..first_shift + 4 {
    @record(@one_of(grades), 1, 1)
    @enter_shift(day, 10, 11, 1)
  }

  var coming = @model.forecast()
  @rng.shuffle(edit coming)
  for (laptop_number, ready) in coming {
    grade = @one_of([@model.rows.laptops[laptop_number - 1].grade, :c])
    @book_for(grade, (ready else never) + @one_of([0, 0, 1, 4, 9]))
  }
}

// If the A is late for the first family it can go to the second, which frees a laptop on the shelf.
// `book_up` seldom draws that.
fn Trial.book_a_chain(edit self) {
  for (grade, hours) in [(Grade.c, 0), (:c, 0), (:a, 1), (:c, 2)] { @record(grade, 1, hours) }
  for day in [11, 13, 16] { @enter_shift(day, 10, 11, 1) }
  for (grade, day) in [(Grade.a, 12), (:c, 15), (:c, 1), (:c, 19)] { @book_for(grade, day) }
}

// ## The steps

fn Trial.take_step(edit self, step: Step) {
  match step {
    :donate => @donate()
    :correct => @correct()
    :scrap => @scrap(@some_laptop())
    :scrap_the_oldest => @scrap(1)
    :log_work => @log_work()
    :add_shift => @add_shift()
    :cancel_shift => @cancel_shift()
    :stop_helping => @stop_helping()
    :book => @book_for(@one_of(Grade.all), @some_day())
    :book_several => @book_several()
    :move => @move()
    :put_off => @put_off()
    :cancel => @cancel()
    :hand_over => @hand_over()
    :join => @join()
    :regrade => @regrade()
    :pause => @pause()
    :remove => @remove()
    :book_waiting => @book_waiting()
    :pass_time => @pass_hours(@one_of([1, 2, 5, 24]))
    :pass_days => @pass_hours(24 * @rng.between(1, 3))
    :set_time_zone => {
      (name, offset) = @one_of([("UTC", 0), ("Asia/Tokyo", 9), ("Pacific/Honolulu", -10)])
      @admin.send(Server.workshop.set_time_zone(name))
      @save(Model { ..copy @model, zone_offset: offset })
    }
    :restart => {
      kill()
      start([])
    }
  }
}

// The model follows a change that the server has saved.
fn Trial.save(edit self, take after: Model) {
  before = replace(edit @model, after)
  @model.settle(before)
  @model.remember(before)
}

fn Trial.pass_hours(edit self, hours: Int) {
  wait(1h * hours)
  @model.hours_since_march += hours
}

fn Trial.one_of<T: Copy>(edit self, choices: [T]) -> T { @rng.choice(choices) else never }

// Most days are close together, so that promises compete. The rest are at the edges.
fn Trial.some_day(edit self) -> Int {
  @model.today() + @one_of([-1, 0, 0, 1, 1, 2, 2, 3, 3, 4, 5, 6, 9, 55, 56, 57])
}

// The server has to accept the call just if the model did, and a refusal mustn't be a crash.
fn Trial.attempt<T: Owned>(edit self, client: TestClient, call: ExportCall<T>, after: Model?) {
  if after is some(changed) {
    _ = client.send(call)
    @save(changed)
  } else {
    expect client.send(call) fails e and e.kind is :invalid
  }
}

fn in_hours(count: Int) -> Hours { Hours.units(count * 100) }

fn Trial.donate(edit self) {
  (grade, donated) = (@one_of(Grade.all), @model.today() - @rng.below(3))
  @record(grade, donated, @one_of([0, 0, 1, 2, 2, 3, 5]))
}

fn Trial.record(edit self, grade: Grade, donated: Int, hours: Int) {
  details = LaptopDetails { model: "T480", grade, donated_on: march(donated) }
  _ = @admin.send(Server.laptops.add(details, in_hours(hours)))
  var after = copy @model
  after.rows.laptops.push(model.Laptop { grade, donated, hours })
  @save(after)
}

fn Trial.some_laptop(edit self) -> Int { @rng.between(1, @model.rows.laptops.size) }

fn Trial.editing(self, laptop_number: Int, change: fn(edit model.Laptop)) -> Model? {
  if @model.rows.laptops[laptop_number - 1].place is :handed_over(_) { return none }
  var after = copy @model
  change(edit after.rows.laptops[laptop_number - 1])
  after
}

fn Trial.correct(edit self) {
  (laptop_number, grade, donated) =
    (@some_laptop(), @one_of(Grade.all), @model.today() - @rng.below(4))
  was = @admin.send(Server.laptops.one(laptop_number)).details
  change = Edit.of(was, LaptopDetails { ..was, grade, donated_on: march(donated) })
  after = @editing(laptop_number, it => it = model.Laptop { ..it, grade, donated })
  @attempt(copy @admin, Server.laptops.correct(laptop_number, change), after)
}

// Brings the laptop back if it was scrapped.
fn Trial.scrap(edit self, laptop_number: Int) {
  is_scrapped = @model.rows.laptops[laptop_number - 1].place is not :scrapped
  seen = Seen.of(@admin.send(Server.laptops.one(laptop_number)).condition)
  after = @editing(laptop_number, it => it.place = if is_scrapped { :scrapped } else { :in_stock })
  @attempt(copy @admin, Server.laptops.set_scrapped(seen, is_scrapped), after)
}

fn Trial.log_work(edit self) {
  ((client, id), laptop_number) = (@one_of(copy @volunteers), @some_laptop())
  (worked, left) = (@rng.between(1, 3), @one_of([0, 0, 0, 1, 4]))
  var after = @editing(laptop_number, it => it.hours = left)
  if @model.rows.laptops[laptop_number - 1].place is :scrapped { after = none }
  if edit after is some(changed) {
    for edit it in changed.rows.shifts {
      is_under_way = @model.has_passed(it.day, it.starts) and not @model.has_passed(it.day, it.ends)
      if it.volunteer == id and is_under_way and not it.is_canceled { it.logged += worked }
    }
  }

  seen = Seen.of(client.send(Server.laptops.one(laptop_number)).condition)
  @attempt(client, Server.work.log(seen, in_hours(worked), in_hours(left)), after)
}

fn Trial.add_shift(edit self) {
  starts = min(@model.hour() + @rng.between(0, 2), 19)
  @enter_shift(@some_day(), starts, starts + @rng.between(1, 4), @one_of([1, 1, 2]))
}

fn Trial.enter_shift(edit self, day: Int, starts: Int, ends: Int, weeks: Int) {
  (client, volunteer) = @one_of(copy @volunteers)
  var after = copy @model, is_refused = @model.has_passed(day, starts)
  for week in 0..weeks {
    new = model.Shift { volunteer, day: day + 7 * week, starts, ends }
    same_day = @model.rows.shifts.filter(it => it.volunteer == volunteer and it.day == new.day)
    if same_day.any(it => not it.is_canceled and max(it.starts, starts) < min(it.ends, ends)) {
      is_refused = true
    }

    after.rows.shifts.push(new)
  }

  call = Server.shifts.add(march(day), at(starts), at(ends), weeks)
  @attempt(client, call, if is_refused { none } else { after })
}

// The promises that are on track, and wouldn't be without that shift.
fn Trial.relying_on(self, i: Int) -> List<Int> {
  var without = copy @model
  without.rows.shifts[i].is_canceled = true
  without.settle(@model)
  flagged = @model.at_risk()
  without.at_risk().keys().filter(number => not flagged.has(number))
}

// The same promises have to be named beforehand as a warning, and afterward as the damage.
fn Trial.cancel_shift(edit self) {
  if @model.rows.shifts.is_empty() { return }
  i = @rng.below(@model.rows.shifts.size)
  (id, shift) = (copy stored_rows("shifts")[i].key, copy @model.rows.shifts[i])
  if shift.is_canceled { return }
  var after = copy @model
  after.rows.shifts[i].is_canceled = true
  affected = @relying_on(i)

  @compare_warnings()
  expect @cy.send(Server.impact.of_shift(id)).map(it => it.number) == affected
  is_over = @model.has_passed(shift.day, shift.ends)
  @attempt(copy @admin, Server.shifts.cancel(id), if is_over { none } else { after })
  expect @cy.send(Server.impact.of_shift(id)).map(it => it.number) == affected
}

// They come back at once, but their shifts don't.
fn Trial.stop_helping(edit self) {
  (_, id) = @one_of(copy @volunteers)
  warning = @admin.send(Server.people.loss_if_made(id, :waiting))
  @admin.send(Server.people.set_role(id, :waiting))
  before = copy @model
  var after = copy @model
  for edit it in after.rows.shifts {
    if it.volunteer == id and not before.has_passed(it.day, it.ends) { it.is_canceled = true }
  }

  @save(after)
  expect warning.shifts
    == @model.rows.shifts.count(it => it.is_canceled)
      - before.rows.shifts.count(it => it.is_canceled)
  expect warning.promises == @model.at_risk().count((number, _) => not before.at_risk().has(number))
  @admin.send(Server.people.set_role(id, :volunteer))
  @save(copy @model)
}

// Few days have room for several, so this often tries the first that does, or the one before it.
fn Trial.book_several(edit self) {
  (grade, count, drawn) = (@one_of(Grade.all), @rng.between(2, 4), @some_day())
  first = List.filled_by(10, i => @model.today() + i).first_where(day => {
    @model.in_turn(count, it => it.booking(none, model.Promise { grade, day })) is not none
  }) else drawn

  @book_for(grade, @one_of([first, first, first - 1, drawn]), count: count)
}

// What's one change for the server is one for each laptop in the model.
fn Trial.book_for(edit self, grade: Grade, day: Int, count: Int = 1) {
  (first, promise) = (@model.rows.promises.size + 1, model.Promise { grade, day })
  is_accepted = @model.in_turn(count, it => it.booking(none, promise)) is not none
  offers = @cy.send(Server.booking.offers(laptops: Quantity { count }))
  expect is_offered(offers, grade, day) == is_accepted
  call = booking_for("Family {first}", grade, day, count: count)
  if not is_accepted { return @attempt(copy @cy, call, none) }

  expect @cy.send(call) == first
  for number in first..first + count {
    @save(@model.booking(none, promise) else never)
    @names[number] = "Family {first}"
  }
}

fn Trial.some_promise(edit self) -> Int? {
  if @model.rows.promises.is_empty() { none } else { @rng.between(1, @model.rows.promises.size) }
}

fn Trial.move(edit self) {
  number = @some_promise() else return
  @move_to(number, @one_of(Grade.all), @some_day())
}

// Moves one of the oldest promises to the last day, which may free its laptop for a newer one.
fn Trial.put_off(edit self) {
  number = min(@some_promise() else return, @rng.between(1, 3))
  @move_to(number, @model.rows.promises[number - 1].grade, @model.last_day())
}

fn Trial.move_to(edit self, number: Int, grade: Grade, day: Int) {
  after = @model.promising(number, model.Promise { grade, day })
  if @model.rows.promises[number - 1].ending is :open {
    offers = @cy.send(Server.booking.offers_to_move(number))
    expect is_offered(offers, grade, day) == (after is not none)
  }

  call = Server.booking.move(seen_promise(@cy, number), Terms { grade, day: march(day) })
  @attempt(copy @cy, call, after)
}

fn is_offered(offers: booking.Offers, grade: Grade, day: Int) -> Bool {
  offers.by_grade.any(it => it.grade == grade and it.days.has(march(day)))
}

fn Trial.cancel(edit self) {
  number = @some_promise() else return
  var after = copy @model
  was = replace(edit after.rows.promises[number - 1].ending, :canceled)
  call = Server.promises.cancel(seen_promise(@cy, number))
  @attempt(copy @cy, call, if was is :open { after } else { none })
}

fn Trial.free_for(self, number: Int) -> List<Int> {
  laptop_numbers = List.filled_by(@model.rows.laptops.size, i => i + 1)
  laptop_numbers.filter(laptop_number => @model.handing_over(number, laptop_number) is not none)
}

fn Trial.hand_over(edit self) {
  number = @some_promise() else return
  if @model.rows.promises[number - 1].ending is :open { @compare_choices(number) }
  free = @free_for(number)
  laptop_number = if free.is_empty() or @rng.chance(0.4) { @some_laptop() } else { @one_of(free) }
  @attempt(
    copy @cy,
    handing(@cy, number, laptop_number),
    @model.handing_over(number, laptop_number),
  )
}

fn Trial.join(edit self) {
  grade = @one_of(Grade.all)
  var after = copy @model
  after.rows.entries.push(model.Entry { grade })
  @attempt(copy @cy, joining("Entry {after.rows.entries.size}", grade), after)
}

// The numbers of the families that are on the list.
fn Trial.waiting(self) -> List<Int> {
  List
    .filled_by(@model.rows.entries.size, i => i + 1)
    .filter(number => @model.rows.entries[number - 1].stay is :waiting)
}

fn Trial.with_entry(self, number: Int, change: fn(edit model.Entry)) -> Model {
  var after = copy @model
  change(edit after.rows.entries[number - 1])
  after
}

fn Trial.regrade(edit self) {
  (number, grade) = (@rng.choice(@waiting()) else return, @one_of(Grade.all))
  call = correcting(@cy, number, grade, FamilyDetails { name: "Entry {number}" })
  @attempt(copy @cy, call, @with_entry(number, it => it.grade = grade))
}

// Resumes the family if it was paused.
fn Trial.pause(edit self) {
  number = @rng.choice(@waiting()) else return
  is_paused = not @model.rows.entries[number - 1].is_paused
  @attempt(
    copy @cy,
    pausing(@cy, number, is_paused),
    @with_entry(number, it => it.is_paused = is_paused),
  )
}

// Cy's screen may be behind. Returns what it shows of that family, and whether that's still so.
fn Trial.some_situation(edit self, number: Int) -> (Seen<Situation>, Bool) {
  entry = copy @model.rows.entries[number - 1]
  grade = if @rng.chance(0.15) { @one_of(Grade.all) } else { entry.grade }
  is_paused = entry.is_paused != @rng.chance(0.1)
  is_current = grade == entry.grade and is_paused == entry.is_paused
  (Seen.of(Situation { number, grade, is_paused }), is_current)
}

fn Trial.remove(edit self) {
  number = @rng.choice(@waiting()) else return
  (seen, is_current) = @some_situation(number)
  after = @with_entry(number, it => it.stay = :removed)
  @attempt(copy @cy, Server.waiting_list.remove(seen), if is_current { after } else { none })
}

// The family may have left the list already.
fn Trial.book_waiting(edit self) {
  number = @rng.between(1, @model.rows.entries.size)
  (grade, day) = (@one_of(Grade.all), @some_day())
  after = @model.booking(number, model.Promise { grade, day })
  asking = Server.booking.offers_to_waiting(number)
  if @waiting().has(number) {
    expect is_offered(@cy.send(asking), grade, day) == (after is not none)
  } else {
    expect @cy.send(asking) fails e and e.message == "That family is no longer waiting."
  }

  (seen, is_current) = @some_situation(number)
  call = Server.booking.book_waiting(seen, Terms { grade, day: march(day) })
  @attempt(copy @cy, call, if is_current { after } else { none })
}

// ## What the server has

fn Trial.compare_screens(self) {
  expect @cy.send(Server.laptops.in_stock()).map(it => (it.number, it.ready_on))
    == @model.forecast().map(((laptop_number, day)) => (laptop_number, day.map(it => march(it))))

  (open, at_risk) = (@cy.send(Server.promises.open()), @model.at_risk())
  expect open.size == @model.rows.promises.count(it => it.ending is :open)
  for it in open {
    promise = @model.rows.promises[it.number - 1]
    position = @model.rows.entries.find_where(entry => entry.stay == :booked(it.number))
    name = if position is some(i) { "Entry {i + 1}" } else { copy @names[it.number] }
    expect (it.family, it.grade, it.day) == (name, promise.grade, march(promise.day))
    expect (it.status is :at_risk) == at_risk.has(it.number)
    expect it.later_day == (at_risk.get(it.number) else none).map(day => march(day))
  }

  for series in @cy.send(Server.overview.get()).series {
    expect series.days[0].day == march(@model.today())
    expect series.days.map(it => (it.finished, it.promised)) == @model.totals(series.minimum)
  }
}

fn Trial.compare_list(self) {
  (listed, earliest) = (@cy.send(Server.waiting_list.all()), @model.earliest_days())
  expect listed.map(it => it.number) == @waiting()
  expect @cy.send(Server.overview.get()).waiting.bookable == earliest.size
  for i, it in listed {
    entry = @model.rows.entries[it.number - 1]
    expect (it.place, it.family, it.grade, it.is_paused)
      == (i + 1, "Entry {it.number}", entry.grade, entry.is_paused)
    expect it.earliest == earliest.get(it.number).map(day => march(day))
  }
}

// What's on offer for a newcomer, for each family that's waiting, and for each open promise.
fn Trial.compare_offers(self) {
  next = @model.rows.promises.size + 1
  @compare_new_offers(1)
  for entry_number in @waiting() {
    @compare_days(
      next,
      1,
      @cy.send(Server.booking.offers_to_waiting(entry_number)),
      it => @model.booking(entry_number, it),
    )
  }

  for i, promise in @model.rows.promises {
    if promise.ending is not :open { continue }
    @compare_days(
      i + 1,
      1,
      @cy.send(Server.booking.offers_to_move(i + 1)),
      it => @model.promising(i + 1, it),
    )
    @compare_choices(i + 1)
  }
}

fn Trial.compare_new_offers(self, count: Int) {
  @compare_days(
    @model.rows.promises.size + 1,
    count,
    @cy.send(Server.booking.offers(laptops: Quantity { count })),
    promise => @model.in_turn(count, it => it.booking(none, promise)),
  )
}

// Whether that many could be promised but for the waiting list, with the numbers from `first` on.
fn has_room(workshop: Model, first: Int, count: Int, promise: model.Promise) -> Bool {
  made = workshop.rows.promises.size
  workshop.in_turn(count, it => it.promising(first + it.rows.promises.size - made, promise))
    is not none
}

// The model is too slow to try every day, so this tries the coming week and the last day.
fn Trial.compare_days(
  self,
  number: Int,
  count: Int,
  offers: booking.Offers,
  judge: fn(model.Promise) -> Model?,
) {
  days = List.filled_by(7, i => @model.today() + i) + [@model.last_day()]
  others = @model.at_risk().keys().filter(it => it != number)
  var without = copy @model
  for other in others { without.rows.promises[other - 1].ending = :canceled }
  expect offers.others_at_risk == others.size

  for i, grade in Grade.all {
    accepted = days.filter(day => judge(model.Promise { grade, day }) is not none)
    but_for_list = days.filter(day => has_room(@model, number, count, model.Promise { grade, day }))
    offer = offers.by_grade[i]
    expect days.filter(day => is_offered(offers, grade, day)) == accepted
    expect days.filter(day => offer.held_for_list.has(march(day)))
      == but_for_list.filter(day => not accepted.has(day))
    expect offer.is_blocked_by_risks
      == (offer.days.is_empty()
        and offer.held_for_list.is_empty()
        and days.any(day => has_room(without, number, count, model.Promise { grade, day })))
  }
}

fn Trial.compare_choices(self, number: Int) {
  offered = @cy.send(Server.handover.choices(number)).free
  expect offered.map(it => it.number).sorted() == @free_for(number)
}

fn Trial.compare_warnings(self) {
  ids = stored_rows("shifts").map(row => copy row.key)
  for listed in @cy.send(Server.shifts.rota()).shifts.filter(it => not it.is_canceled) {
    expect listed.affected == @relying_on(ids.find(listed.id) else never).size
  }
}

// Each promise at risk names the shift that it remembers, and each canceled shift counts those.
fn Trial.compare_causes(self) {
  at_risk = @model.at_risk()
  for it in @cy.send(Server.promises.open()) {
    named = if at_risk.has(it.number) { @model.remembered.get(it.number) } else { none }
    expect it.cause?.day == named.map(i => march(@model.rows.shifts[i].day))
  }

  ids = stored_rows("shifts").map(row => copy row.key)
  for listed in @cy.send(Server.shifts.rota()).shifts.filter(it => it.is_canceled) {
    expect listed.affected
      == @model.remembered.count((number, i) => at_risk.has(number) and ids[i] == listed.id)
  }
}

// Reads the tables from the disk, with none of the server's code.
fn saved_rows() -> Rows {
  Rows {
    laptops: saved("laptops", row => model.Laptop {
      grade: grade_in(row.at("details")),
      donated: day_in(row.at("details").at("donated_on")),
      hours: row.at("minutes_left").int() / 60,
      place: match row.at("whereabouts").as_text() {
        some("in_stock") => :in_stock
        some("scrapped") => :scrapped
        else => :handed_over(row.at("whereabouts").at("handed_over").int())
      },
    }),
    shifts: saved("shifts", row => model.Shift {
      volunteer: row.at("volunteer_id").text(),
      day: day_in(row.at("day")),
      starts: row.at("starts").int() / 3_600_000,
      ends: row.at("ends").int() / 3_600_000,
      logged: row.at("minutes_logged").int() / 60,
      is_canceled: row.at("canceled_at").opt_int() is not none,
    }),
    promises: saved("promises", row => model.Promise {
      grade: grade_in(row.at("terms")),
      day: day_in(row.at("terms").at("day")),
      ending: match row.at("outcome").as_text() {
        some("open") => :open
        some("canceled") => :canceled
        else => :collected(row.at("outcome").at("collected").int())
      },
    }),
    entries: saved("waiting_list", row => model.Entry {
      grade: grade_in(row),
      is_paused: row.at("is_paused").bool(),
      stay: match row.at("progress").as_text() {
        some("waiting") => :waiting
        some("removed") => :removed
        else => :booked(row.at("progress").at("booked").int())
      },
    }),
  }
}

fn saved<T: Owned>(table_name: Str, decode: fn(json.Node) -> T fails json.Error) -> List<T> {
  stored_rows(table_name).map(row => decode(json.parse(row.value).root()))
}

fn grade_in(node: json.Node) -> Grade { Grade.from_name(node.at("grade").text()) else never }
fn day_in(node: json.Node) -> Int { node.int() - march(0).day_number() }
