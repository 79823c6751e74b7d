import calls { Edit, ExportCall }
import tasks
import test_tabs { BrowserTab, becomes_true, css, open_tab }
import server/scenarios { TestClient, kill, start, wait }
import ./helpers {
  add_shift, booking_for, cancel_shift, column_texts, donate, earliest_days, families_at_risk,
  fill_in, handing, invited, joining, line, march, moving, no_day, scrap, seen_promise, shift_on,
  sign_in_by_form,
}
import ./impact
import ./main { play }
import ./overview
import ./promises
import ./setups { Workshop, empty_workshop, six_on_the_shelf, small_workshop }
import ./shifts

test "a caseworker is offered days for each grade, and books one" with scenarios, test_tabs {
  play(() => {
    Workshop { cy, .. } = small_workshop()
    tab = cy.open_tab("/promises/new")
    expect tab.texts(css(".earliest")) == ["From today", "From Wed, Mar 3", "From Sat, Mar 6"]
    expect tab.is_disabled("Book it")

    fill_in(tab, "Okafor", "B or better", "Thursday, March 4, 2027")
    expect tab.is_disabled("Tuesday, March 2, 2027") and tab.count(css(".open-day")) == 55
    expect tab.is_visible("A laptop of grade B or better, on Thursday, March 4, 2027.")
    tab.click("Book it")
    expect tab.address() == "/promises/1" and tab.is_visible("On track")
    expect earliest_days(cy) == [march(1), march(6), march(6)]
  })
}

test "with no laptops, a caseworker is told why there's nothing to book" with scenarios, test_tabs {
  play(() => {
    tab = invited("cy", :caseworker).open_tab("/promises/new")
    expect tab.texts(css(".earliest")) == ["None free", "None free", "None free"]
    expect tab.has_text(css(".empty"), "No day can be promised")
  })
}

test "a caseworker is told when a promise at risk holds a laptop back" with scenarios, test_tabs {
  play(() => {
    Workshop { ann, cy } = empty_workshop()
    _ = (donate(ann, :a, 0), cy.send(booking_for("Okafor", :a, 3)))
    scrap(ann, 1)
    _ = donate(ann, :c, 0)
    tab = cy.open_tab("/promises/new")
    expect tab.texts(css(".earliest")) == ["None free", "None free", "None free"]
    tab.click("B or better")
    expect tab.texts(css(".empty")) == ["{no_day} That takes more laptops or more shifts."]
    tab.click("Any grade")
    expect tab.texts(css(".empty"))
      == ["{no_day} The reason is 1 promise at risk. Moving or canceling one may free a laptop."]

    tab.click("1 promise at risk")
    expect tab.texts(css(".risk strong")) == ["Okafor"]
    cy.send(Server.promises.cancel(seen_promise(cy, 1)))
    tab.click("Book a pickup")
    expect tab.texts(css(".earliest")) == ["From today", "None free", "None free"]
  })
}

test "a day that's past, too far off or too soon is refused, and nothing is saved" with scenarios {
  play(() => {
    Workshop { cy, .. } = small_workshop()
    expect cy.send(booking_for("Diaz", :c, 0)) fails e and e.message == "That day has passed."
    expect cy.send(booking_for("Diaz", :c, 58)) fails e
      and e.message == "Days can be promised up to eight weeks ahead."
    expect cy.send(booking_for("Diaz", :a, 5)) fails e
      and e.message.ends_with("for March 5. The earliest that's free is March 6.")
    expect cy.send(booking_for("Diaz", :c, 57)) == 1
  })
}

test "an early promise can't take the laptop that a later one needs" with scenarios {
  play(() => {
    Workshop { cy, .. } = small_workshop()
    _ = (cy.send(booking_for("Diaz", :a, 20)), cy.send(booking_for("Haddad", :b, 20)))
    _ = cy.send(booking_for("Novak", :c, 20))
    expect cy.send(booking_for("Okafor", :c, 1)) fails e
      and e.message.ends_with("No other day is free for that grade either.")
  })
}

test "five caseworkers book together, and only as many succeed as there are laptops"
    with scenarios {
  play(() => {
    _ = small_workshop()
    team = ["di", "ed", "flo", "gus", "hal"].map(name => invited(name, :caseworker))
    simulate(only: [], () => {
      replies = tasks.map_index(team.size, i => team[i].post_call(booking_for("Family {i}", :b, 6)))
      expect replies.count(reply => reply.status() == 200) == 2
    })
  })
}

test "of two who choose the same laptop, the second is told and keeps their typing"
    with scenarios, test_tabs {
  play(() => {
    (cy, di) = (
      small_workshop().cy.open_tab("/promises/new"),
      invited("di", :caseworker).open_tab("/promises/new"),
    )
    fill_in(cy, "Okafor", "B or better", "Wednesday, March 3, 2027")
    fill_in(di, "Novak", "B or better", "Wednesday, March 3, 2027")
    di.set_network(:late_request(2s))
    di.click("Book it")
    cy.click("Book it")
    wait(10s)
    expect di.is_visible(
      "There's no longer a laptop to promise for March 3. The earliest that's free is March 6."
    )
    expect di.value("Family's name") == "Novak" and di.is_disabled("Book it")
  })
}

test "a promise is made once, even if its reply is lost" with scenarios, test_tabs {
  play(() => {
    Workshop { cy, .. } = small_workshop()
    tab = cy.open_tab("/promises/new")
    fill_in(tab, "Okafor", "B or better", "Saturday, March 6, 2027")
    tab.set_network(each(:lost_request(1), :lost_reply(1)))
    tab.click("Book it")
    wait(45s)
    expect cy.send(booking_for("Novak", :b, 6)) == 2
  })
}

test "a promise is made once and kept, even if the server crashes or its disk fails"
    with scenarios {
  set_time_limit(2m)
  play(() => {
    Workshop { cy, .. } = small_workshop()
    same_call = cy.with_header("idempotency-key", "first-promise")
    _ = simulate(() => same_call.post_call(booking_for("Okafor", :b, 3)))
    expect same_call.send(booking_for("Okafor", :b, 3)) == 1
    kill()
    start([])
    expect earliest_days(cy) == [march(1), march(6), march(6)]
  })
}

test "a volunteer can't book, by the page or without it" with scenarios, test_tabs {
  play(() => {
    Workshop { ann, .. } = small_workshop()
    expect ann.open_tab("/promises/new").has_text(css("h1"), "Only caseworkers and coordinators")
    expect ann.send(booking_for("Okafor", :c, 1)) fails e and e.kind is :forbidden
  })
}

// ## Moving a promise

test "a promise at risk is moved to a later day, or to a lower grade" with scenarios, test_tabs {
  play(() => {
    Workshop { ann, cy } = small_workshop()
    tab = cy.open_tab("/promises/{cy.send(booking_for("Okafor", :b, 3))}")
    cancel_shift(ann, 2)
    wait(5s)
    expect tab.has_text(css(".alert"), "The first day with a laptop is Sat, Mar 6.")
    tab.click("Move")
    expect tab.texts(css(".earliest")) == ["From today", "From Sat, Mar 6", "None free"]
    expect tab.is_visible("A laptop of grade B or better, on Saturday, March 6, 2027.")

    (minimum, day, shown) = each(
      ("B or better", "Saturday, March 6, 2027", "Sat, Mar 6"),
      ("Any grade", "Wednesday, March 3, 2027", "Wed, Mar 3"),
    )
    tab.click(minimum)
    tab.click(day)
    tab.click("Move it")
    expect tab.texts(css(".stats dd:first-of-type"))[..2] == [shown, minimum]
    expect tab.is_visible("On track")
  })
}

test "a promise that's being moved isn't said to hold itself back" with scenarios, test_tabs {
  play(() => {
    Workshop { ann, cy } = empty_workshop()
    _ = (donate(ann, :b, 0), donate(ann, :b, 0), donate(ann, :b, 3), add_shift(ann, 5, 3))
    _ = (cy.send(booking_for("Okafor", :b, 3)), cy.send(booking_for("Novak", :b, 3)))
    for number in [1, 2] { scrap(ann, number) }
    expect cy.open_tab("/promises/new").is_visible("2 promises at risk")
    tab = cy.open_tab("/promises/2")
    tab.click("Move")
    expect tab.has_text(css(".empty"), "The reason is 1 other promise at risk.")
  })
}

test "a move can't take a newer family's laptop, and keeps its place in line" with scenarios {
  play(() => {
    Workshop { ann, cy } = small_workshop()
    _ = (cy.send(booking_for("Okafor", :b, 9)), cy.send(booking_for("Novak", :b, 3)))
    expect cy.send(moving(cy, 1, :b, 3)) fails e and e.message.ends_with("free is March 6.")
    cy.send(moving(cy, 1, :b, 12))
    cancel_shift(ann, 5)
    expect families_at_risk(cy) == ["Novak"]
  })
}

test "a move and a booking reach for one laptop together, and only one gets it" with scenarios {
  play(() => {
    Workshop { cy, .. } = small_workshop()
    di = invited("di", :caseworker)
    sooner = moving(cy, cy.send(booking_for("Okafor", :b, 9)), :b, 3)
    simulate(only: [], () => {
      replies = tasks.map_index(2, i => {
        if i == 0 { cy.post_call(sooner) } else { di.post_call(booking_for("Novak", :b, 3)) }
      })

      expect replies.count(reply => reply.status() == 200) == 1
      expect replies.count(reply => reply.contains("no longer a laptop")) == 1
      expect cy.send(Server.promises.open()).count(it => it.day == march(3)) == 1
    })
  })
}

test "a new family can't jump ahead of one that's at risk" with scenarios {
  play(() => {
    Workshop { ann, cy } = small_workshop()
    _ = cy.send(booking_for("Okafor", :b, 3))
    cancel_shift(ann, 2)
    expect cy.send(booking_for("Novak", :b, 20)) fails e
      and e.message.contains("no longer a laptop")
    cy.send(moving(cy, 1, :b, 6))
  })
}

test "a promise isn't moved or canceled from a screen that's behind" with scenarios {
  play(() => {
    Workshop { ann, cy } = small_workshop()
    number = cy.send(booking_for("Okafor", :b, 3))
    (late_move, late_cancel) =
      (moving(cy, number, :b, 20), Server.promises.cancel(seen_promise(cy, number)))
    expect ann.send(late_move) fails e and e.kind is :forbidden
    cy.send(moving(cy, number, :b, 9))
    expect cy.send(late_move) fails e and e.code == "changed_elsewhere"
    expect cy.send(late_cancel) fails e and e.code == "changed_elsewhere"
  })
}

// ## Several laptops

test "the days on offer have room for the number of laptops that's asked for" with scenarios {
  play(() => {
    Workshop { cy, .. } = small_workshop()
    (count, earliest) = each(
      (2, [some(march(3)), march(6), none]),
      (3, [some(march(6)), none, none]),
      (4, [none, none, none]),
    )
    offered = cy.send(Server.booking.offers(laptops: Quantity { count }))
    expect offered.by_grade.map(offer => offer.days.first()) == earliest
  })
}

fn open_numbers(caseworker: TestClient) -> List<Int> {
  caseworker.send(Server.promises.open()).map(it => it.number).sorted()
}

const okafor = FamilyDetails { name: "Okafor", contact: "555 0142", note: "Three at school" }

test "promises that were booked together are each handed over, moved, corrected and canceled alone"
    with scenarios {
  play(() => {
    Workshop { cy, .. } = six_on_the_shelf()
    terms = Terms { grade: :b, day: march(3) }
    expect cy.send(Server.booking.book(terms, okafor, laptops: Quantity { count: 3 })) == 1
    expect cy.send(booking_for("Novak", :b, 4)) == 4

    cy.send(handing(cy, 1, 1))
    cy.send(moving(cy, 2, :b, 5))
    corrected = FamilyDetails { ..okafor, contact: "555 0199" }
    _ = cy.send(Server.promises.correct_family(3, Edit.of(okafor, corrected)))
    records = [1, 2, 3].map(number => cy.send(Server.promises.one(number)))
    expect records.map(it => it.family) == [okafor, okafor, corrected]
    expect records.map(it => (it.listed.day, it.listed.status))
      == [(march(3), :collected), (march(5), :on_track), (march(3), :on_track)]

    cy.send(Server.promises.cancel(seen_promise(cy, 3)))
    expect open_numbers(cy) == [2, 4]
  })
}

test "of two promises that were booked together, a canceled shift flags the second" with scenarios {
  play(() => {
    Workshop { ann, cy } = empty_workshop()
    _ = (donate(ann, :b, 3), donate(ann, :b, 3), add_shift(ann, 2, 3))
    _ = add_shift(ann, 5, 3)
    _ = cy.send(booking_for("Okafor", :b, 6, count: 2))
    expect ann.send(Server.shifts.rota()).shifts.map(it => it.affected) == [1, 1]
    expect ann.send(Server.impact.of_shift(shift_on(ann, 5))).map(it => it.number) == [2]

    cancel_shift(ann, 5)
    expect cy.send(Server.promises.open()).map(it => (it.number, it.status, it.cause?.day))
      == [(1, :on_track, none), (2, :at_risk, march(5))]
  })
}

test "a call for anything but 1 to 4 laptops is refused with those limits" with scenarios {
  play(() => {
    Workshop { cy, .. } = six_on_the_shelf()
    details = `"terms": {"grade": "b", "day": "2027-03-02"}, "family": {"name": "Diaz"}`
    for laptops in ["0", "5", "1.5", "-1", "99999999999999999999", `"two"`] {
      reply = cy.post("/_calls/booking/book", "\{{details}, \"laptops\": {laptops}}")
      expect reply.status() == 400 and reply.contains("must be a whole number from 1 to 4")
    }

    expect open_numbers(cy).is_empty()
    expect cy.post("/_calls/booking/book", "\{{details}, \"laptops\": 4}").status() == 200
    expect open_numbers(cy) == [1, 2, 3, 4]

    // A page that was opened before an upgrade sends no number.
    expect cy.post("/_calls/booking/book", "\{{details}}").status() == 200
    expect open_numbers(cy) == [1, 2, 3, 4, 5]
  })
}

test "if there's room for only some of the laptops, none is booked" with scenarios {
  play(() => {
    Workshop { cy, .. } = small_workshop()
    expect cy.send(booking_for("Okafor", :c, 3, count: 3)) fails e
      and e.message
        == "There are no longer 3 laptops to promise for March 3. The earliest that's free for 3 laptops is March 6."
    expect cy.send(booking_for("Okafor", :c, 9, count: 4)) fails e
      and e.message.ends_with("No other day is free for 4 laptops of that grade either.")
    expect open_numbers(cy).is_empty() and cy.send(booking_for("Okafor", :c, 6, count: 3)) == 1
  })
}

test "not even the last of several laptops can be a waiting family's" with scenarios {
  play(() => {
    Workshop { cy, .. } = small_workshop()
    _ = cy.send(joining("Novak", :b))
    expect cy.send(booking_for("Okafor", :c, 3, count: 2)) fails e
      and e.message
        == "March 3 is held for families ahead on the waiting list. The earliest that's free for 2 laptops is March 6."
    expect open_numbers(cy).is_empty() and cy.send(booking_for("Okafor", :c, 6, count: 2)) == 1
    expect line(cy) == [("Novak", 3)]
  })
}

test "caseworkers who book several laptops together each get all of theirs in a row, or none"
    with scenarios {
  play(() => {
    Workshop { cy, .. } = six_on_the_shelf()
    team = ["di", "ed", "flo"].map(name => invited(name, :caseworker))
    simulate(only: [], () => {
      replies =
        tasks.map_index(3, i => team[i].post_call(booking_for("{i + 2}", :b, 3, count: i + 2)))
      booked = cy.send(Server.promises.open()).map(it => it.family).join("")
      expect ["22333", "33322", "224444", "444422"].has(booked)
      expect replies.count(reply => reply.status() == 200) == 2
    })
  })
}

test "several promises are all made or none is, and never twice, even if the server crashes"
    with scenarios {
  set_time_limit(2m)
  play(() => {
    Workshop { cy, .. } = six_on_the_shelf()
    same_call = cy.with_header("idempotency-key", "two-promises")
    _ = simulate(() => same_call.post_call(booking_for("Okafor", :b, 3, count: 2)))
    kill()
    start([])
    saved = open_numbers(cy)
    expect saved.is_empty() or saved == [1, 2]
    expect same_call.send(booking_for("Okafor", :b, 3, count: 2)) == 1
      and open_numbers(cy) == [1, 2]
  })
}

// ## Several laptops, on the page

const how_many = "How many laptops"

fn summary(tab: BrowserTab) -> Text { tab.texts(css("form [role=status]")).join(" ") }

fn typed_family(tab: BrowserTab) -> FamilyDetails {
  FamilyDetails {
    name: tab.value("Family's name"),
    contact: tab.value("Phone or email"),
    note: tab.value("Notes"),
  }
}

fn fill_in_okafor(tab: BrowserTab) {
  fill_in(tab, okafor.name, "B or better", "Wednesday, March 3, 2027")
  tab.type("Phone or email", okafor.contact)
  tab.type("Notes", okafor.note)
}

test "one form books three laptops, and then starts at one again" with scenarios, test_tabs {
  play(() => {
    Workshop { cy, .. } = six_on_the_shelf()
    tab = cy.open_tab("/promises/new")
    expect tab.value(how_many) == "1"
    fill_in_okafor(tab)
    tab.type(how_many, "3")
    expect typed_family(tab) == okafor
    expect summary(tab) == "3 laptops of grade B or better, on Wednesday, March 3, 2027."
    tab.click("Book it")
    expect tab.address() == "/promises/1" and tab.texts(css("#notices *")).is_empty()
    expect tab.is_visible("3 laptops were booked, as promises 1, 2 and 3.")

    tab.click(css("nav a", text: "Promises"))
    expect column_texts(tab, 1) == ["Okafor", "Okafor", "Okafor"]
    tab.click("Book a pickup")
    expect tab.value(how_many) == "1"
    fill_in(tab, "Novak", "B or better", "Thursday, March 4, 2027")
    tab.click("Book it")
    expect tab.address() == "/promises/4" and tab.is_visible("The promise is in the book.")

    kill()
    start([])
    for number in 1..=3 {
      record = cy.send(Server.promises.one(number))
      expect record.family == okafor and record.listed.status is :on_track
      expect record.agreement.terms == Terms { grade: :b, day: march(3) }
    }

    totals = cy.send(Server.overview.get())
    expect totals.series[Int(Grade.b)].days[1..4].map(it => it.promised) == [0, 3, 4]
    expect totals.figures.promised == 4 and open_numbers(cy) == [1, 2, 3, 4]
  })
}

test "the number, the grade and the day start afresh after a reload, a link or a save"
    with scenarios, test_tabs {
  play(() => {
    tab = six_on_the_shelf().cy.open_tab("/promises/new")
    fill_in_okafor(tab)
    tab.type(how_many, "3")
    match each("reload", "link", "Book it", "Add to the waiting list") {
      "reload" => tab.reload()
      "link" => {
        tab.click(css("nav a", text: "Promises"))
        tab.click("Book a pickup")
      }
      button => {
        tab.click(button)
        tab.back()
      }
    }

    expect tab.value(how_many) == "1" and summary(tab) == "Choose a pickup day."
    expect tab.attribute("Any grade", "aria-pressed") == "true"
  })
}

test "the page refuses anything but 1 to 4 laptops, and keeps what was typed"
    with scenarios, test_tabs {
  play(() => {
    Workshop { cy, .. } = six_on_the_shelf()
    tab = cy.open_tab("/promises/new")
    fill_in(tab, "Diaz", "B or better", "Tuesday, March 2, 2027")
    for wrong in ["0", "5", "1.5", "-1", ""] {
      tab.type(how_many, wrong)
      tab.press_in("Family's name", "enter")
      expect tab.is_visible("Enter a whole number from 1 to 4.") and tab.is_disabled("Book it")
      expect summary(tab) == "The number of laptops must be a whole number from 1 to 4."
      expect tab.value(how_many) == wrong and tab.value("Family's name") == "Diaz"
      expect open_numbers(cy).is_empty()
    }

    tab.type(how_many, "4")
    tab.click("Book it")
    expect tab.is_visible("4 laptops were booked, as promises 1, 2, 3 and 4.")
    expect open_numbers(cy) == [1, 2, 3, 4]
  })
}

test "the calendar follows the number, and never moves the chosen day" with scenarios, test_tabs {
  play(() => {
    tab = small_workshop().cy.open_tab("/promises/new")
    fill_in_okafor(tab)
    tab.type(how_many, "2")
    expect tab.texts(css(".earliest")) == ["From Wed, Mar 3", "From Sat, Mar 6", "None free"]
    expect summary(tab) == "Wed, Mar 3 isn't free for 2 laptops of this grade. Choose another day."
    expect tab.count(css(".open-day")) == 52 and tab.is_disabled("Book it")

    tab.type(how_many, "3")
    expect tab.has_text(css(".empty"), "No day can be promised for 3 laptops of this grade")
    tab.type(how_many, "1")
    expect summary(tab) == "A laptop of grade B or better, on Wednesday, March 3, 2027."

    // The days for one laptop mustn't pass for those of two.
    tab.set_network(:late_reply(1s), only: "POST /_calls/booking/offers")
    tab.type(how_many, "2")
    expect summary(tab) == "Finding days…" and tab.is_disabled("Book it")
  })
}

test "a caseworker who loses one of their laptops to another keeps the form, and books fewer"
    with scenarios, test_tabs {
  play(() => {
    Workshop { cy, .. } = six_on_the_shelf()
    tab = invited("di", :caseworker).open_tab("/promises/new")
    fill_in_okafor(tab)
    tab.type(how_many, "3")
    tab.set_network(:late_request(2s))
    tab.click("Book it")
    _ = cy.send(booking_for("Novak", :b, 3, count: 4))
    wait(10s)
    expect tab.has_text(css("form"), "There are no longer 3 laptops to promise for March 3.")
    expect tab.value(how_many) == "3" and typed_family(tab) == okafor

    tab.type(how_many, "2")
    tab.click("Book it")
    expect tab.address() == "/promises/5"
    expect tab.is_visible("2 laptops were booked, as promises 5 and 6.")
  })
}

test "several promises are made once, even if the reply is lost" with scenarios, test_tabs {
  play(() => {
    Workshop { cy, .. } = six_on_the_shelf()
    tab = cy.open_tab("/promises/new")
    fill_in_okafor(tab)
    tab.type(how_many, "2")
    tab.set_network(each(:lost_request(1), :lost_reply(1), :repeat(5s)))
    tab.click("Book it")

    // The message goes by what was sent.
    if tab.address() == "/promises/new" { tab.type(how_many, "4") }
    expect becomes_true(45s, () => tab.is_visible("2 laptops were booked, as promises 1 and 2."))
    wait(45s)
    expect open_numbers(cy) == [1, 2]
  })
}

test "the waiting list takes a family once, whatever the number" with scenarios, test_tabs {
  play(() => {
    Workshop { cy, .. } = six_on_the_shelf()
    tab = cy.open_tab("/promises/new")
    reminder = "The waiting list takes a family for one laptop."
    tab.type("Family's name", "Haddad")
    expect not tab.is_visible(reminder)
    tab.type(how_many, each("3", "5"))
    expect tab.is_visible(reminder)
    expect (summary(tab) == "Choose a pickup day for 3 laptops.") == (tab.value(how_many) == "3")
    tab.click("Add to the waiting list")
    expect tab.is_visible("Place 1 on the waiting list") and line(cy) == [("Haddad", 1)]

    tab.click("Book")
    expect not tab.is_visible(how_many)
    tab.click("Book it")
    expect open_numbers(cy) == [1]
    tab.click("Move")
    expect not tab.is_visible(how_many)
  })
}

// ## Coming back to the form

// The numbers of the promises that are just as `fill_in_okafor` asks.
fn okafors_promises(caseworker: TestClient) -> List<Int> {
  open_numbers(caseworker).filter(number => {
    record = caseworker.send(Server.promises.one(number))
    record.family == okafor and record.agreement.terms == Terms { grade: :b, day: march(3) }
  })
}

test "Back returns to an unsent booking, and not to one that was saved" with scenarios, test_tabs {
  play(() => {
    Workshop { cy, .. } = six_on_the_shelf()
    tab = cy.open_tab("/promises/new")
    fill_in_okafor(tab)
    tab.type(how_many, "3")
    tab.click(css("nav a", text: "Waiting list"))
    tab.back()
    expect tab.value(how_many) == "3" and tab.value("Family's name") == okafor.name
    expect typed_family(tab) == okafor and tab.texts(css("#notices *")).is_empty()
    expect summary(tab) == "3 laptops of grade B or better, on Wednesday, March 3, 2027."

    tab.click("Book it")
    expect okafors_promises(cy) == [1, 2, 3]
    tab.back()
    expect tab.value(how_many) == "1" and summary(tab) == "Choose a pickup day."
    expect ["Family's name", "Phone or email", "Notes"].all(it => tab.value(it) == "")
  })
}

test "after Back, a day that has gone off offer can't be booked, and no other is chosen"
    with scenarios, test_tabs {
  play(() => {
    tab = six_on_the_shelf().cy.open_tab("/promises/new")
    fill_in_okafor(tab)
    tab.type(how_many, "3")
    tab.click(css("nav a", text: "Waiting list"))
    di = invited("di", :caseworker)
    _ = di.send(booking_for("Novak", :b, 2, count: 4))
    wait(each(0s, 5s))
    tab.back()
    expect tab.value(how_many) == "3" and tab.value("Family's name") == okafor.name
    expect typed_family(tab) == okafor and tab.is_disabled("Book it")
    expect summary(tab) == "Wed, Mar 3 isn't free for 3 laptops of this grade. Choose another day."
    expect tab.attribute("B or better", "aria-pressed") == "true"

    tab.type(how_many, "2")
    tab.click("Book it")
    expect okafors_promises(di) == [5, 6]
  })
}

test "a form that's saved after its screen was left doesn't come back" with scenarios, test_tabs {
  play(() => {
    Workshop { cy, .. } = six_on_the_shelf()
    tab = cy.open_tab("/promises/new")
    blank = entries(tab)
    fill_in_okafor(tab)
    tab.type(how_many, "3")
    tab.set_network(each(:late_reply(1s), :lost_reply(1)))
    tab.click("Book it")
    tab.click(css("nav a", text: "Waiting list"))
    wait(45s)
    tab.back()
    expect okafors_promises(cy) == [1, 2, 3] and entries(tab) == blank
  })
}

test "Back doesn't show an unsent booking to a volunteer who signs in next"
    with scenarios, test_tabs {
  play(() => {
    _ = six_on_the_shelf()
    tab = open_tab("/promises/new")
    sign_in_by_form(tab, "cy", "a-password")
    fill_in_okafor(tab)
    for link in ["Waiting list", "Laptops"] { tab.click(css("nav a", text: link)) }
    tab.click("Sign out")
    sign_in_by_form(tab, "ann", "a-password")
    while tab.address() != "/promises/new" {
      tab.back()
      expect not tab.screen().contains(okafor.name) and not tab.screen().contains(okafor.note)
    }

    expect tab.has_text(css("h1"), "Only caseworkers and coordinators")
  })
}

// All that "Book a pickup" holds. The summary names the chosen day, even if it's off offer.
fn entries(tab: BrowserTab) -> List<Text> {
  typed = [how_many, "Family's name", "Phone or email", "Notes"].map(it => tab.value(it))
  typed
    + tab.texts(css(".choice[aria-pressed=true] strong, .date[aria-pressed=true]"))
    + [summary(tab)]
}

type Trip =
  | a_look
  | two_screens
  | back_and_forward
  | a_long_time
  | a_colleagues_change
  | a_save
  | a_booking

// Leaves "Book a pickup", and returns through the browser's history.
fn Trip.make(self, tab: BrowserTab, colleague: TestClient) {
  if self is :back_and_forward {
    tab.back()
    return tab.forward()
  }

  tab.click(css("nav a", text: "Waiting list"))
  match self {
    :a_look | :back_and_forward => {}
    :two_screens => {
      tab.click("Haddad")
      tab.back()
    }
    :a_long_time => wait(10m)
    :a_colleagues_change => _ = colleague.send(booking_for("Novak", :b, 1))
    :a_save => {
      tab.click("Add a family")
      tab.type("Family's name", "Diaz")
      tab.type("Notes", "3")
      tab.click("Add to the list")
    }
    :a_booking => {
      for label in ["Haddad", "Book", "Book it"] { tab.click(label) }
      for _ in 0..2 { tab.back() }
    }
  }

  tab.back()
  wait(5s)
}

test "whatever was entered in Book a pickup is there after each trip through the history"
    with scenarios, test_tabs {
  set_time_limit(5m)
  play(() => {
    Workshop { cy, .. } = six_on_the_shelf()
    _ = cy.send(joining("Haddad", :b))
    tab = cy.open_tab("/promises")
    tab.click("Book a pickup")
    if each(true, false) { tab.click("B or better") }
    if each(true, false) { tab.click("Wednesday, March 3, 2027") }
    if each(true, false) {
      tab.type("Family's name", okafor.name)
      tab.type("Phone or email", okafor.contact)
      tab.type("Notes", okafor.note)
    }

    if each(some("3"), some("5"), none) is some(number) { tab.type(how_many, number) }
    left = entries(tab)
    for trip in Trip.all {
      trip.make(tab, cy)
      expect (trip, entries(tab)) == (trip, left) and tab.texts(css("#notices *")).is_empty()
    }
  })
}
