// Booking several laptops for one family.
import calls { Edit }
import tasks
import test_tabs { becomes_true, css }
import server/scenarios { kill, start, wait }
import ../share/grades { Grade }
import ../share/quantity { Quantity }
import ./booking
import ./helpers {
  add_shift, booking_for, cancel_shift, column_texts, donate, fill_in, fill_in_okafor, handing,
  how_many, invited, joining, line, march, moving, okafor, open_numbers, seen_promise, shift_on,
  summary, typed_family,
}
import ./impact
import ./main { play }
import ./overview
import ./promises
import ./setups { Workshop, empty_workshop, six_on_the_shelf, small_workshop }
import ./shifts
import ./state { FamilyDetails, Terms }

test "the days on offer have room for the number of laptops that's asked for" with scenarios {
  play(() => {
    Workshop { cy, .. } = small_workshop()
    (count, earliest) = each(
      (2, [some(march(3)), march(6), none]),
      (3, [some(march(6)), none, none]),
      (4, [none, none, none]),
    )
    offered = cy.send(Server.booking.offers(laptops: Quantity { count }))
    expect offered.by_grade.map(offer => offer.days.first()) == earliest
  })
}

test "promises that were booked together are each handed over, moved, corrected and canceled alone"
    with scenarios {
  play(() => {
    Workshop { cy, .. } = six_on_the_shelf()
    terms = Terms { grade: :b, day: march(3) }
    expect cy.send(Server.booking.book(terms, okafor, laptops: Quantity { count: 3 })) == 1
    expect cy.send(booking_for("Novak", :b, 4)) == 4

    cy.send(handing(cy, 1, 1))
    cy.send(moving(cy, 2, :b, 5))
    corrected = FamilyDetails { ..okafor, contact: "555 0199" }
    _ = cy.send(Server.promises.correct_family(3, Edit.of(okafor, corrected)))
    records = [1, 2, 3].map(number => cy.send(Server.promises.one(number)))
    expect records.map(it => it.family) == [okafor, okafor, corrected]
    expect records.map(it => (it.listed.day, it.listed.status))
      == [(march(3), :collected), (march(5), :on_track), (march(3), :on_track)]

    cy.send(Server.promises.cancel(seen_promise(cy, 3)))
    expect open_numbers(cy) == [2, 4]
  })
}

test "of two promises that were booked together, a canceled shift flags the second" with scenarios {
  play(() => {
    Workshop { ann, cy } = empty_workshop()
    _ = (donate(ann, :b, 3), donate(ann, :b, 3), add_shift(ann, 2, 3))
    _ = add_shift(ann, 5, 3)
    _ = cy.send(booking_for("Okafor", :b, 6, count: 2))
    expect ann.send(Server.shifts.rota()).shifts.map(it => it.affected) == [1, 1]
    expect ann.send(Server.impact.of_shift(shift_on(ann, 5))).map(it => it.number) == [2]

    cancel_shift(ann, 5)
    expect cy.send(Server.promises.open()).map(it => (it.number, it.status, it.cause?.day))
      == [(1, :on_track, none), (2, :at_risk, march(5))]
  })
}

test "a call for anything but 1 to 4 laptops is refused with those limits" with scenarios {
  play(() => {
    Workshop { cy, .. } = six_on_the_shelf()
    details = `"terms": {"grade": "b", "day": "2027-03-02"}, "family": {"name": "Diaz"}`
    for laptops in ["0", "5", "1.5", "-1", "99999999999999999999", `"two"`] {
      reply = cy.post("/_calls/booking/book", "\{{details}, \"laptops\": {laptops}}")
      expect reply.status() == 400 and reply.contains("must be a whole number from 1 to 4")
    }

    expect open_numbers(cy).is_empty()
    expect cy.post("/_calls/booking/book", "\{{details}, \"laptops\": 4}").status() == 200
    expect open_numbers(cy) == [1, 2, 3, 4]

    // A page that was opened before an upgrade sends no number.
    expect cy.post("/_calls/booking/book", "\{{details}}").status() == 200
    expect open_numbers(cy) == [1, 2, 3, 4, 5]
  })
}

test "if there's room for only some of the laptops, none is booked" with scenarios {
  play(() => {
    Workshop { cy, .. } = small_workshop()
    expect cy.send(booking_for("Okafor", :c, 3, count: 3)) fails e
      and e.message
        == "There are no longer 3 laptops to promise for March 3. The earliest that's free for 3 laptops is March 6."
    expect cy.send(booking_for("Okafor", :c, 9, count: 4)) fails e
      and e.message.ends_with("No other day is free for 4 laptops of that grade either.")
    expect open_numbers(cy).is_empty() and cy.send(booking_for("Okafor", :c, 6, count: 3)) == 1
  })
}

test "not even the last of several laptops can be a waiting family's" with scenarios {
  play(() => {
    Workshop { cy, .. } = small_workshop()
    _ = cy.send(joining("Novak", :b))
    expect cy.send(booking_for("Okafor", :c, 3, count: 2)) fails e
      and e.message
        == "March 3 is held for families ahead on the waiting list. The earliest that's free for 2 laptops is March 6."
    expect open_numbers(cy).is_empty() and cy.send(booking_for("Okafor", :c, 6, count: 2)) == 1
    expect line(cy) == [("Novak", 3)]
  })
}

test "caseworkers who book several laptops together each get all of theirs in a row, or none"
    with scenarios {
  play(() => {
    Workshop { cy, .. } = six_on_the_shelf()
    team = ["di", "ed", "flo"].map(name => invited(name, :caseworker))
    simulate(only: [], () => {
      replies =
        tasks.map_index(3, i => team[i].post_call(booking_for("{i + 2}", :b, 3, count: i + 2)))
      booked = cy.send(Server.promises.open()).map(it => it.family).join("")
      expect ["22333", "33322", "224444", "444422"].has(booked)
      expect replies.count(reply => reply.status() == 200) == 2
    })
  })
}

test "several promises are all made or none is, and never twice, even if the server crashes"
    with scenarios {
  set_time_limit(2m)
  play(() => {
    Workshop { cy, .. } = six_on_the_shelf()
    same_call = cy.with_header("idempotency-key", "two-promises")
    _ = simulate(() => same_call.post_call(booking_for("Okafor", :b, 3, count: 2)))
    kill()
    start([])
    saved = open_numbers(cy)
    expect saved.is_empty() or saved == [1, 2]
    expect same_call.send(booking_for("Okafor", :b, 3, count: 2)) == 1
      and open_numbers(cy) == [1, 2]
  })
}

// ## On the page

test "one form books three laptops, and then starts at one again" with scenarios, test_tabs {
  play(() => {
    Workshop { cy, .. } = six_on_the_shelf()
    tab = cy.open_tab("/promises/new")
    expect tab.value(how_many) == "1"
    fill_in_okafor(tab)
    tab.type(how_many, "3")
    expect typed_family(tab) == okafor
    expect summary(tab) == "3 laptops of grade B or better, on Wednesday, March 3, 2027."
    tab.click("Book it")
    expect tab.address() == "/promises/1" and tab.texts(css("#notices *")).is_empty()
    expect tab.is_visible("3 laptops were booked, as promises 1, 2 and 3.")

    tab.click(css("nav a", text: "Promises"))
    expect column_texts(tab, 1) == ["Okafor", "Okafor", "Okafor"]
    tab.click("Book a pickup")
    expect tab.value(how_many) == "1"
    fill_in(tab, "Novak", "B or better", "Thursday, March 4, 2027")
    tab.click("Book it")
    expect tab.address() == "/promises/4" and tab.is_visible("The promise is in the book.")

    kill()
    start([])
    for number in 1..=3 {
      record = cy.send(Server.promises.one(number))
      expect record.family == okafor and record.listed.status is :on_track
      expect record.agreement.terms == Terms { grade: :b, day: march(3) }
    }

    totals = cy.send(Server.overview.get())
    expect totals.series[Int(Grade.b)].days[1..4].map(it => it.promised) == [0, 3, 4]
    expect totals.figures.promised == 4 and open_numbers(cy) == [1, 2, 3, 4]
  })
}

test "the page refuses anything but 1 to 4 laptops, and keeps what was typed"
    with scenarios, test_tabs {
  play(() => {
    Workshop { cy, .. } = six_on_the_shelf()
    tab = cy.open_tab("/promises/new")
    fill_in(tab, "Diaz", "B or better", "Tuesday, March 2, 2027")
    for wrong in ["0", "5", "1.5", "-1", ""] {
      tab.type(how_many, wrong)
      tab.press_in("Family's name", "enter")
      expect tab.is_visible("Enter a whole number from 1 to 4.") and tab.is_disabled("Book it")
      expect summary(tab) == "The number of laptops must be a whole number from 1 to 4."
      expect tab.value(how_many) == wrong and tab.value("Family's name") == "Diaz"
      expect open_numbers(cy).is_empty()
    }

    tab.type(how_many, "4")
    tab.click("Book it")
    expect tab.is_visible("4 laptops were booked, as promises 1, 2, 3 and 4.")
    expect open_numbers(cy) == [1, 2, 3, 4]
  })
}

test "the calendar follows the number, and never moves the chosen day" with scenarios, test_tabs {
  play(() => {
    tab = small_workshop().cy.open_tab("/promises/new")
    fill_in_okafor(tab)
    tab.type(how_many, "2")
    expect tab.texts(css(".earliest")) == ["From Wed, Mar 3", "From Sat, Mar 6", "None free"]
    expect summary(tab) == "Wed, Mar 3 isn't free for 2 laptops of this grade. Choose another day."
    expect tab.count(css(".open-day")) == 52 and tab.is_disabled("Book it")

    tab.type(how_many, "3")
    expect tab.has_text(css(".empty"), "No day can be promised for 3 laptops of this grade")
    tab.type(how_many, "1")
    expect summary(tab) == "A laptop of grade B or better, on Wednesday, March 3, 2027."

    // The days for one laptop mustn't pass for those of two.
    tab.set_network(:late_reply(1s), only: "POST /_calls/booking/offers")
    tab.type(how_many, "2")
    expect summary(tab) == "Finding days…" and tab.is_disabled("Book it")
  })
}

test "a caseworker who loses one of their laptops to another keeps the form, and books fewer"
    with scenarios, test_tabs {
  play(() => {
    Workshop { cy, .. } = six_on_the_shelf()
    tab = invited("di", :caseworker).open_tab("/promises/new")
    fill_in_okafor(tab)
    tab.type(how_many, "3")
    tab.set_network(:late_request(2s))
    tab.click("Book it")
    _ = cy.send(booking_for("Novak", :b, 3, count: 4))
    wait(10s)
    expect tab.has_text(css("form"), "There are no longer 3 laptops to promise for March 3.")
    expect tab.value(how_many) == "3" and typed_family(tab) == okafor

    tab.type(how_many, "2")
    tab.click("Book it")
    expect tab.address() == "/promises/5"
    expect tab.is_visible("2 laptops were booked, as promises 5 and 6.")
  })
}

test "several promises are made once, even if the reply is lost" with scenarios, test_tabs {
  play(() => {
    Workshop { cy, .. } = six_on_the_shelf()
    tab = cy.open_tab("/promises/new")
    fill_in_okafor(tab)
    tab.type(how_many, "2")
    tab.set_network(each(:lost_request(1), :lost_reply(1), :repeat(5s)))
    tab.click("Book it")

    // The message goes by what was sent.
    if tab.address() == "/promises/new" { tab.type(how_many, "4") }
    expect becomes_true(45s, () => tab.is_visible("2 laptops were booked, as promises 1 and 2."))
    wait(45s)
    expect open_numbers(cy) == [1, 2]
  })
}

test "the waiting list takes a family once, whatever the number" with scenarios, test_tabs {
  play(() => {
    Workshop { cy, .. } = six_on_the_shelf()
    tab = cy.open_tab("/promises/new")
    reminder = "The waiting list takes a family for one laptop."
    tab.type("Family's name", "Haddad")
    expect not tab.is_visible(reminder)
    tab.type(how_many, each("3", "5"))
    expect tab.is_visible(reminder)
    expect (summary(tab) == "Choose a pickup day for 3 laptops.") == (tab.value(how_many) == "3")
    tab.click("Add to the waiting list")
    expect tab.is_visible("Place 1 on the waiting list") and line(cy) == [("Haddad", 1)]

    tab.click("Book")
    expect not tab.is_visible(how_many)
    tab.click("Book it")
    expect open_numbers(cy) == [1]
    tab.click("Move")
    expect not tab.is_visible(how_many)
  })
}
