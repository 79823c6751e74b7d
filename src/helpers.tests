// The steps that scenes share. A scene runs inside `play`, from main.tests, and most start from one
// of the workshops in setups.tests.
//
// `Server.FILE.NAME(…)` makes the call that the page would, and so does each helper here that
// returns an ExportCall. A client's `send` sends it and returns the result, or fails as it would on
// the page. `post_call` returns the whole reply.
import calls { Edit, ExportCall, Seen }
import test_tabs { BrowserTab, css }
import time { Date, TimeOfDay }
import server/scenarios {
  Checkpoint, Reply, TestClient, anonymous, as_user, becomes_true, checkpoint, last_as_reply,
}
import ../share/grades { Grade }
import ../share/hours { Hours }
import ../share/joining { anyone_may_join }
import ../share/quantity { Count, Quantity }
import ./account
import ./booking
import ./handover
import ./laptops
import ./people
import ./promises { Agreement }
import ./reset
import ./roles { Role }
import ./shifts
import ./state { FamilyDetails, LaptopDetails, Terms }
import ./waiting_list { Request, WaitingRecord }
import ./work

// ## Days and times

// A scene starts just after 9:00 on Monday, March 1. A day past the 31st runs on into April.
pub fn march(day: Int) -> Date {
  Date { year: 2027, month: 3, day: 1 }.plus_days(day - 1) else panic("that's within the calendar")
}

pub fn at(hour: Int) -> TimeOfDay { TimeOfDay.of(hour, 0, 0) else panic("that's an hour") }

// ## People

// The settings in `play` add an admin, who is `signed_in("admin")`.
pub fn signed_in(name: Str) -> TestClient {
  signing_in = Server.account.sign_in("{name}@example.com", "a-password")
  as_user(name).with_login(anonymous().post_call(signing_in))
}

// Returns someone whom the admin has invited.
pub fn invited(name: Str, role: Role = :volunteer) -> TestClient {
  (admin, since) = (signed_in("admin"), checkpoint())
  admin.send(Server.people.invite(name, "{name}@example.com", role))
  anonymous().send(Server.reset.set_password(mailed_code(name, since), "a-password"))
  signed_in(name)
}

pub fn id_of(staff: TestClient, name: Str) -> Text {
  everyone = staff.send(Server.people.list())
  copy (everyone.first_where(it => it.email == "{name}@example.com") else panic("not listed")).id
}

pub fn joined(name: Str) -> TestClient {
  if not anyone_may_join { return invited(name) }
  since = checkpoint()
  _ = post_join(name, none)
  as_user(name).with_login(post_join(name, mailed_code(name, since)))
}

pub fn post_join(name: Str, code: Text?) -> Reply {
  anonymous().post_call(Server.account.join(name, "{name}@example.com", "a-password", code))
}

// Returns the code in the newest mail to them, which starts with that or with a link that ends in
// it.
pub fn mailed_code(name: Str, since: Checkpoint) -> Text {
  to_them: Text = "MAIL {name.lower_ascii()}@example.com"
  expect becomes_true(20s, () => not since.outgoing_calls(to_them).is_empty())
  line = copy last_as_reply(since.outgoing_calls(to_them)).body.lines()[0]
  Text(line.cut('#').1 else line)
}

pub fn join_by_form(tab: BrowserTab, name: Str) {
  if not anyone_may_join {
    _ = invited(name)
    return sign_in_by_form(tab, name, "a-password")
  }

  tab.click("Create an account")
  tab.type("Email", "{name}@example.com")
  tab.type("Name", name)
  tab.type("Password", "a-password")
  since = checkpoint()
  tab.click("Join")
  tab.type("Code", mailed_code(name, since))
  tab.click("Join")
}

pub fn sign_in_by_form(tab: BrowserTab, name: Str, password: Str) {
  tab.type("Email", "{name}@example.com")
  tab.type("Password", password)
  tab.click("Sign in")
}

// ## Laptops and shifts

pub fn donate(
  volunteer: TestClient,
  grade: Grade,
  hours_left: Hours,
  model: Str = "ThinkPad T480",
  donated_on: Date = Date { year: 2027, month: 2, day: 1 },
) -> Int {
  volunteer.send(Server.laptops.add(LaptopDetails { model, grade, donated_on }, hours_left))
}

pub fn scrap(volunteer: TestClient, number: Int) {
  seen = Seen.of(volunteer.send(Server.laptops.one(number)).condition)
  volunteer.send(Server.laptops.set_scrapped(seen, true))
}

pub fn log_work(volunteer: TestClient, number: Int, worked: Hours, left: Hours) {
  seen = Seen.of(volunteer.send(Server.laptops.one(number)).condition)
  volunteer.send(Server.work.log(seen, worked, left))
}

// Adds a shift that starts at 10:00 on that day in March, and returns its id.
pub fn add_shift(volunteer: TestClient, day: Int, hours: Int) -> Text {
  volunteer.send(Server.shifts.add(march(day), at(10), at(10 + hours)))
  shift_on(volunteer, day)
}

// The id of that volunteer's last shift on that day in March, canceled or not.
pub fn shift_on(volunteer: TestClient, day: Int) -> Text {
  shifts = volunteer.send(Server.shifts.rota()).shifts
  copy (shifts.last_where(it => it.is_mine and it.day == march(day)) else panic("not listed")).id
}

pub fn cancel_shift(volunteer: TestClient, day: Int) {
  volunteer.send(Server.shifts.cancel(shift_on(volunteer, day)))
}

pub fn canceled_days(client: TestClient) -> List<Date> {
  client.send(Server.shifts.rota()).shifts.filter(it => it.is_canceled).map(it => it.day)
}

// ## Promises

pub const okafor = FamilyDetails { name: "Okafor", contact: "555 0142", note: "Three at school" }

pub fn booking_for(name: Str, grade: Grade, day: Int, count: Count = 1) -> ExportCall<Int> {
  terms = Terms { grade, day: march(day) }
  Server.booking.book(terms, FamilyDetails { name }, laptops: Quantity { count })
}

pub fn moving(caseworker: TestClient, number: Int, grade: Grade, day: Int) -> ExportCall<()> {
  Server.booking.move(seen_promise(caseworker, number), Terms { grade, day: march(day) })
}

pub fn handing(caseworker: TestClient, number: Int, laptop: Int) -> ExportCall<()> {
  Server.handover.hand_over(seen_promise(caseworker, number), laptop)
}

pub fn seen_promise(caseworker: TestClient, number: Int) -> Seen<Agreement> {
  Seen.of(caseworker.send(Server.promises.one(number)).agreement)
}

// For any grade, then B or better, and then A.
pub fn earliest_days(caseworker: TestClient) -> List<Date?> {
  caseworker.send(Server.booking.offers()).by_grade.map(offer => offer.days.first())
}

pub fn open_numbers(caseworker: TestClient) -> List<Int> {
  caseworker.send(Server.promises.open()).map(it => it.number).sorted()
}

pub fn families_at_risk(caseworker: TestClient) -> List<Text> {
  caseworker.send(Server.promises.open()).filter(it => it.status is :at_risk).map(it => it.family)
}

// ## The waiting list

pub fn joining(name: Str, grade: Grade) -> ExportCall<Int> {
  Server.waiting_list.join(grade, FamilyDetails { name })
}

pub fn record_of(caseworker: TestClient, number: Int) -> WaitingRecord {
  caseworker.send(Server.waiting_list.one(number)).waiting else panic("that family has left")
}

pub fn pausing(caseworker: TestClient, number: Int, is_paused: Bool) -> ExportCall<()> {
  Server.waiting_list.set_paused(Seen.of(record_of(caseworker, number).situation), is_paused)
}

pub fn removing(caseworker: TestClient, number: Int) -> ExportCall<()> {
  Server.waiting_list.remove(Seen.of(record_of(caseworker, number).situation))
}

pub fn correcting(
  caseworker: TestClient,
  number: Int,
  grade: Grade,
  family: FamilyDetails,
) -> ExportCall<Request> {
  was = record_of(caseworker, number).request
  Server.waiting_list.correct(number, Edit.of(was, Request { grade, family }))
}

pub fn booking_waiting(
  caseworker: TestClient,
  number: Int,
  grade: Grade,
  day: Int,
) -> ExportCall<Int> {
  seen = Seen.of(record_of(caseworker, number).situation)
  Server.booking.book_waiting(seen, Terms { grade, day: march(day) })
}

// Each family on the list, in order, and its earliest day in March.
pub fn line(caseworker: TestClient) -> List<(Text, Int?)> {
  caseworker.send(Server.waiting_list.all()).map(it => {
    (it.family, it.earliest.map(day => time.days_between(march(0), day)))
  })
}

// ## The page

// Stet says this whether it's the page or the server that notices.
pub const has_changed = "because this has changed since you"

// Returns what's in one column of the table on the screen, counting from 1.
pub fn column_texts(tab: BrowserTab, position: Int) -> List<Text> {
  tab.texts(css("tbody tr > :nth-child({position})"))
}

// ## "Book a pickup"

pub const how_many = "How many laptops"

pub const no_day = "No day can be promised for this grade in the next eight weeks."

pub fn fill_in(tab: BrowserTab, name: Str, minimum: Str, day: Str) {
  tab.click(minimum)
  tab.click(day)
  tab.type("Family's name", name)
}

pub fn fill_in_okafor(tab: BrowserTab) {
  fill_in(tab, okafor.name, "B or better", "Wednesday, March 3, 2027")
  tab.type("Phone or email", okafor.contact)
  tab.type("Notes", okafor.note)
}

pub fn typed_family(tab: BrowserTab) -> FamilyDetails {
  FamilyDetails {
    name: tab.value("Family's name"),
    contact: tab.value("Phone or email"),
    note: tab.value("Notes"),
  }
}

pub fn summary(tab: BrowserTab) -> Text { tab.texts(css("form [role=status]")).join(" ") }
