import calls { Edit, Seen }
import server/access_test { Customer }
import server/scenarios { Reply, TestClient, anonymous, checkpoint }
import server/two_worlds
import ../share/grades { Grade }
import ./booking
import ./handover
import ./helpers {
  add_shift, booking_for, booking_waiting, cancel_shift, correcting, donate, handing, id_of,
  invited, joined, joining, log_work, march, moving, okafor, pausing, removing, scrap, seen_promise,
  shift_on, signed_in,
}
import ./impact
import ./main { play }
import ./people
import ./promises { Agreement }
import ./setups { Workshop, small_workshop }
import ./state { FamilyDetails, Terms }
import ./waiting_list { Situation }
import ./workshop

// Everyone at the charity works on the same data, so what this checks is the roles. It finds each
// export by itself.
test "each route refuses the roles that it isn't for" with scenarios {
  set_time_limit(5m)
  access_test.run(play, set_up_users, [:shared("/*")])
}

// Each list has what a role may use after `except`, so that a route that's added later is refused
// too.
const for_anyone = "/_calls/account/* /_calls/reset/* /_calls/session /_calls/sign_out"
const for_lookers = """
  {for_anyone} /_calls/workshop/clock /_calls/laptops/in_stock /_calls/laptops/gone
  /_calls/laptops/one /_calls/shifts/rota /_calls/work/history /_calls/impact/of_shift /_calls/overview/get
  """

const not_for_waiting = "/_calls/* except {for_anyone}"

const not_for_volunteers =
  "/_calls/* except {for_lookers} /_calls/laptops/* /_calls/shifts/* /_calls/work/*"

const not_for_caseworkers = """
  /_calls/* except {for_lookers} /_calls/booking/* /_calls/handover/* /_calls/promises/*
  /_calls/waiting_list/*
  """

// This is called twice on one server. If the test can't make an export work, it prints a line to
// add here.
fn set_up_users(name: Str) -> Customer {
  (admin, waiting) = (signed_in("admin"), joined("new-{name}"))
  (volunteer, caseworker) = (invited(name), invited("case-{name}", :caseworker))
  leaver = invited("left-{name}", :caseworker)
  admin.send(Server.people.set_disabled(id_of(admin, "left-{name}"), true))
  admin.send(Server.workshop.set_time_zone("Europe/London"))
  scrap(volunteer, donate(volunteer, :c, 1, model: name))
  log_work(volunteer, donate(volunteer, :b, 2, model: name), 1, 1)
  _ = add_shift(volunteer, 2, 4)
  for _ in 0..4 { _ = donate(volunteer, :a, 0, model: name) }
  _ = caseworker.send(booking_for(name, :c, 10))
  caseworker.send(
    Server.promises.cancel(seen_promise(caseworker, caseworker.send(booking_for(name, :c, 10))))
  )
  caseworker.send(
    handing(caseworker, caseworker.send(booking_for(name, :c, 1)), donate(volunteer, :c, 0))
  )
  _ = caseworker.send(joining(name, :c))
  Customer {
    people: [copy volunteer, copy caseworker],
    staff: [admin],
    staff_only: ["/_calls/people/*"],
    refused: [
      (leaver, "/_calls/account/me"),
      (waiting, not_for_waiting),
      (volunteer, not_for_volunteers),
      (caseworker, not_for_caseworkers),
    ],
  }
}

// two_worlds has the outsiders try each write, but can't always make up one that takes a Seen or an
// Edit. It copies a request that has worked, so this sends one of each, and leaves nothing open.
fn do_casework(workshop: Workshop) {
  Workshop { ann, cy } = workshop
  (diaz, haddad) = (FamilyDetails { name: "Diaz" }, FamilyDetails { name: "Haddad" })
  (removed, booked) = (cy.send(joining("Diaz", :c)), cy.send(joining("Diaz", :c)))
  _ = cy.send(correcting(cy, removed, :c, haddad))
  cy.send(pausing(cy, removed, true))
  cy.send(removing(cy, removed))

  laptop = donate(ann, :c, 0)
  canceled = cy.send(booking_waiting(cy, booked, :c, 9))
  _ = cy.send(Server.promises.correct_family(canceled, Edit.of(diaz, haddad)))
  cy.send(moving(cy, canceled, :c, 10))
  cy.send(Server.promises.cancel(seen_promise(cy, canceled)))
  cy.send(handing(cy, cy.send(booking_for("Diaz", :c, 9)), laptop))
}

// These name a promise and a waiting family that the scenes keep secret.
fn try_casework(volunteer: TestClient) {
  situation = Seen.of(Situation { number: 4, grade: :c, is_paused: true })
  terms = Terms { grade: :a, day: march(6) }
  promise = Seen.of(Agreement { number: 1, terms, outcome: :open })
  for call in [
    Server.waiting_list.set_paused(situation, false),
    Server.waiting_list.remove(situation),
    Server.handover.hand_over(promise, 1),
    Server.booking.move(promise, terms),
    Server.promises.cancel(promise),
  ] {
    expect volunteer.send(call) fails e and e.kind is :forbidden
  }

  expect volunteer.send(Server.booking.book_waiting(situation, terms)) fails e
    and e.kind is :forbidden
}

// This plays a scene twice, changing only a secret, and fails if any route then sends an outsider
// something different.
test "only a coordinator can tell what a member's email address is" with scenarios {
  set_time_limit(5m)
  two_worlds.run(play, worlds => {
    (admin, bo) = (signed_in("admin"), invited("bo"))
    _ = add_shift(bo, 2, 4)
    expect bo.send(booking_for("Novak", :c, 9)) fails _
    _ = worlds.secretly_either(
      owner: admin,
      outsiders: [bo, anonymous()],
      () => admin.post_call(Server.people.invite("Ann", "ann@example.com", :volunteer)),
      () => admin.post_call(Server.people.invite("Ann", "amy@example.com", :volunteer)),
    )

    log_work(bo, donate(bo, :b, 2), 1, 1)
    try_casework(bo)
  })
}

test "nothing that a volunteer reads or does tells them who a family is" with scenarios {
  set_time_limit(5m)
  two_worlds.run(play, worlds => {
    Workshop { ann, cy } = small_workshop()
    terms = Terms { grade: :a, day: march(6) }
    _ = worlds.secretly_either(
      owner: cy,
      outsiders: [ann, joined("mal"), anonymous()],
      () => cy.post_call(Server.booking.book(terms, okafor)),
      () => cy.post_call(Server.booking.book(terms, FamilyDetails { name: "Novak" })),
    )

    expect ann.send(booking_for("Okafor", :c, 9)) fails _
    do_casework(Workshop { ann, cy })
    try_casework(ann)
    cancel_shift(ann, 5)
  })
}

// Gives those details to seven families. Three were booked under another name, and are corrected:
// one is open, one has collected and one was canceled. The other four are new.
fn name_the_families(caseworker: TestClient, details: FamilyDetails) -> Reply {
  for number in 1..=3 {
    was = caseworker.send(Server.promises.one(number)).family
    _ = caseworker.send(Server.promises.correct_family(number, Edit.of(was, details)))
  }

  for grade in [Grade.c, :c, :b] {
    _ = caseworker.send(Server.booking.book(Terms { grade, day: march(9) }, details))
  }

  caseworker.post_call(Server.booking.book(Terms { grade: :a, day: march(9) }, details))
}

// `name_them` has to call `name_the_families`. Of its new promises, one is then collected, one is
// canceled, one is moved, and one is put at risk.
fn live_through_promises(name_them: fn(Workshop)) {
  workshop = small_workshop()
  Workshop { ann, cy } = workshop
  shelved = List.filled_by(3, _ => donate(ann, :c, 0))
  for _ in 1..=3 { _ = cy.send(booking_for("Diaz", :c, 9)) }
  cy.send(handing(cy, 2, shelved[0]))
  cy.send(Server.promises.cancel(seen_promise(cy, 3)))

  name_them(workshop)
  cy.send(handing(cy, 4, shelved[1]))
  cy.send(Server.promises.cancel(seen_promise(cy, 5)))
  cy.send(moving(cy, 6, :b, 4))
  cancel_shift(ann, 5)
  expect ann.send(Server.impact.of_shift(shift_on(ann, 5))).map(it => it.number) == [7]
  expect ann.send(Server.impact.of_shift(shift_on(ann, 2))).map(it => it.number) == [6]
}

test "a family stays hidden when it's corrected, moved, given its laptop or canceled"
    with scenarios {
  set_time_limit(5m)
  two_worlds.run(play, worlds => live_through_promises(workshop => {
    _ = worlds.secretly_either(
      owner: workshop.cy,
      outsiders: [copy workshop.ann, joined("mal"), anonymous()],
      () => name_the_families(workshop.cy, okafor),
      () => name_the_families(workshop.cy, FamilyDetails { name: "Novak" }),
    )
    expect workshop.ann.send(booking_for("Okafor", :c, 9)) fails _
    do_casework(workshop)
    try_casework(workshop.ann)
  }))
}

// Gives those details to four families on the list. One joined under another name, and is
// corrected. Of the others, one is removed, one is booked, and one may be paused.
fn keep_a_list(caseworker: TestClient, details: FamilyDetails, is_paused: Bool) -> Reply {
  _ = caseworker.send(joining("Diaz", :a))
  _ = caseworker.send(correcting(caseworker, 1, :a, details))
  for _ in 2..=4 { _ = caseworker.send(Server.waiting_list.join(:c, details)) }
  caseworker.send(removing(caseworker, 2))
  _ = caseworker.send(booking_waiting(caseworker, 3, :c, 9))
  caseworker.post_call(pausing(caseworker, 4, is_paused))
}

test "a volunteer can't tell who a waiting family is, or whether it's paused" with scenarios {
  set_time_limit(5m)
  two_worlds.run(play, worlds => {
    Workshop { ann, cy } = small_workshop()
    _ = worlds.secretly_either(
      owner: cy,
      outsiders: [ann, joined("mal"), anonymous()],
      () => keep_a_list(cy, okafor, true),
      () => keep_a_list(cy, FamilyDetails { name: "Novak" }, false),
    )

    try_casework(ann)
    expect ann.send(joining("Okafor", :c)) fails _
    cancel_shift(ann, 5)
  })
}

test "a family's details never reach the log or a mail" with scenarios {
  play(() => {
    since = checkpoint()
    if each("promised", "waiting") == "promised" {
      live_through_promises(workshop => { _ = name_the_families(workshop.cy, okafor) })
    } else {
      _ = keep_a_list(small_workshop().cy, okafor, true)
    }

    for text in [okafor.name, okafor.contact, okafor.note] {
      expect since.places_reached(text).is_empty()
    }
  })
}
