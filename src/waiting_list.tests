import tasks
import test_tabs { css }
import server/scenarios { TestClient, kill, start, stored_rows, wait }
import ./booking
import ./helpers {
  add_shift, booking_for, booking_waiting, cancel_shift, column_texts, correcting, donate,
  earliest_days, families_at_risk, fill_in, handing, has_changed, invited, joining, line, march,
  moving, no_day, pausing, record_of, removing, seen_promise, shift_on,
}
import ./impact
import ./main { play }
import ./promises
import ./setups { Workshop, empty_workshop }

// Three Bs will be ready on March 3, 6 and 9. Okafor and then Novak wait for a B or better.
fn two_are_waiting() -> Workshop {
  Workshop { ann, cy } = empty_workshop()
  for _ in 0..3 { _ = donate(ann, :b, 3) }
  _ = (add_shift(ann, 2, 3), add_shift(ann, 5, 3), add_shift(ann, 8, 3))
  _ = (cy.send(joining("Okafor", :b)), cy.send(joining("Novak", :b)))
  Workshop { ann, cy }
}

test "families get their earliest days in the order that they joined, also after a restart"
    with scenarios {
  play(() => {
    Workshop { cy, .. } = two_are_waiting()
    expect line(cy) == [("Okafor", 3), ("Novak", 6)]
    kill()
    start([])
    expect line(cy) == [("Okafor", 3), ("Novak", 6)]
  })
}

test "a handover or a move comes before the list, whose days follow it and passing time"
    with scenarios {
  play(() => {
    Workshop { ann, cy } = empty_workshop()
    _ = (donate(ann, :b, 0), donate(ann, :b, 3), add_shift(ann, 5, 3), add_shift(ann, 8, 3))
    _ = (cy.send(booking_for("Diaz", :b, 6)), cy.send(joining("Okafor", :b)))
    expect line(cy) == [("Okafor", 1)]
    cy.send(if each(true, false) { handing(cy, 1, 1) } else { moving(cy, 1, :b, 2) })
    expect line(cy) == [("Okafor", 6)]

    wait(24h * 4 + 3h + 55m)
    expect line(cy) == [("Okafor", 6)]
    wait(10m)  // Ann's shift has now ended, with nothing logged.
    expect line(cy) == [("Okafor", 9)]
  })
}

test "families that join together each get a place of their own" with scenarios {
  play(() => {
    team = ["cy", "di", "ed"].map(name => invited(name, :caseworker))
    simulate(only: [], () => {
      numbers = tasks.map_index(team.size, i => team[i].send(joining("Family {i}", :b)))
      expect numbers.sorted() == [1, 2, 3]
      for i, number in numbers { expect line(team[0])[number - 1].0 == "Family {i}" }
    })
  })
}

test "a family that has a promise can join the list, even twice" with scenarios {
  play(() => {
    Workshop { ann, cy } = empty_workshop()
    _ = (donate(ann, :b, 0), donate(ann, :b, 0), cy.send(booking_for("Okafor", :b, 3)))
    for _ in 0..2 { _ = cy.send(joining("Okafor", :b)) }
    expect line(cy) == [("Okafor", 1), ("Okafor", none)]
  })
}

test "a family keeps its place when it's corrected, or paused and resumed" with scenarios {
  play(() => {
    Workshop { cy, .. } = two_are_waiting()
    cy.send(pausing(cy, 1, true))
    expect line(cy) == [("Okafor", none), ("Novak", 3)]
    _ = cy.send(correcting(cy, 1, :c, FamilyDetails { name: "Okafor-Bell" }))
    expect line(cy) == [("Okafor-Bell", none), ("Novak", 3)]
    cy.send(pausing(cy, 1, false))
    expect line(cy) == [("Okafor-Bell", 3), ("Novak", 6)]
  })
}

test "removing a family is final, and its number and details go to nobody else" with scenarios {
  play(() => {
    Workshop { cy, .. } = two_are_waiting()
    (late_pause, removal) = (pausing(cy, 2, true), removing(cy, 2))
    late_correction = correcting(cy, 2, :a, FamilyDetails { name: "Novak" })
    cy.send(removal)
    expect cy.send(joining("Diaz", :b)) == 3
    expect cy.send(each(late_pause, removal)) fails e
      and e.message == "That family is no longer waiting."
    expect cy.send(late_correction) fails e and e.message == "That family is no longer waiting."
    expect line(cy) == [("Okafor", 3), ("Diaz", 6)] and record_of(cy, 3).listed.place == 2
    expect stored_rows("waiting_families").size == 2
  })
}

test "a family isn't removed from a screen that's behind" with scenarios {
  play(() => {
    Workshop { cy, .. } = two_are_waiting()
    cy.send(pausing(cy, 1, true))
    late_removal = removing(cy, 1)
    cy.send(pausing(cy, 1, false))
    expect cy.send(late_removal) fails e and e.code == "changed_elsewhere"
  })
}

// ## Booking

test "a booking is offered and accepted only on the days that those ahead leave" with scenarios {
  play(() => {
    Workshop { cy, .. } = two_are_waiting()
    newcomer = cy.send(Server.booking.offers()).by_grade[Int(Grade.b)]
    expect newcomer.days == march(9).through(march(57))
    expect newcomer.held_for_list == march(3).through(march(8))
    expect cy.send(booking_for("Diaz", :b, 8)) fails e
      and e.message
        == "March 8 is held for families ahead on the waiting list. The earliest that's free is March 9."
    expect cy.send(booking_for("Diaz", :b, 2)) fails e
      and e.message.starts_with(
        "There's no longer a laptop to promise for March 2. The waiting list holds other days."
      )

    expect cy.send(Server.booking.offers_to_waiting(2)).by_grade[Int(Grade.b)].days
      == march(6).through(march(57))
    expect cy.send(booking_waiting(cy, 2, :b, 5)) fails e
      and e.message
        == "March 5 is held for families ahead on the waiting list. The earliest that's free is March 6."
    expect line(cy) == [("Okafor", 3), ("Novak", 6)]
    expect cy.send(booking_waiting(cy, 2, :b, 6)) == 1 and line(cy) == [("Okafor", 3)]
    expect cy.send(Server.promises.open()).map(it => (it.family, it.day)) == [("Novak", march(6))]
  })
}

test "a family that's paused, or booked for a later day, leaves its day to the next"
    with scenarios {
  play(() => {
    Workshop { cy, .. } = two_are_waiting()
    cy.send(pausing(cy, 1, true))
    expect line(cy) == [("Okafor", none), ("Novak", 3)] and earliest_days(cy)[1] == march(6)
    if each(true, false) {  // A family that's still paused can be booked too.
      cy.send(pausing(cy, 1, false))
      expect line(cy) == [("Okafor", 3), ("Novak", 6)]
    }

    _ = cy.send(booking_waiting(cy, 1, :b, 9))
    expect line(cy) == [("Novak", 3)] and earliest_days(cy)[1] == march(6)
  })
}

test "a promise from the list is as new as its booking, and comes before those who wait"
    with scenarios {
  play(() => {
    Workshop { ann, cy } = two_are_waiting()
    late_booking = booking_waiting(cy, 1, :b, 9)
    _ = (cy.send(booking_waiting(cy, 2, :b, 6)), cy.send(booking_waiting(cy, 1, :b, 3)))
    _ = cy.send(joining("Diaz", :b))
    expect line(cy) == [("Diaz", 9)]
      and ann.send(Server.impact.of_shift(shift_on(ann, 5))).size == 1
    cancel_shift(ann, 5)
    expect families_at_risk(cy) == ["Okafor"] and line(cy) == [("Diaz", none)]
    cy.send(moving(cy, 2, :b, 9))
    expect families_at_risk(cy).is_empty() and line(cy) == [("Diaz", none)]

    cy.send(Server.promises.cancel(seen_promise(cy, 2)))
    expect line(cy) == [("Diaz", 9)]
    expect cy.send(Server.booking.offers_to_waiting(1)) fails e and e.kind is :invalid
    expect cy.send(late_booking) fails e and e.message == "That family is no longer waiting."
  })
}

test "a family that would take any grade can hold the only A, until it's booked" with scenarios {
  play(() => {
    Workshop { ann, cy } = empty_workshop()
    _ = (donate(ann, :a, 0), donate(ann, :c, 3), add_shift(ann, 2, 3))
    _ = (cy.send(joining("Okafor", :c)), cy.send(joining("Novak", :a)))
    expect line(cy) == [("Okafor", 1), ("Novak", none)]
    expect earliest_days(cy) == [march(3), none, none]
    _ = cy.send(booking_waiting(cy, 1, :c, 3))
    expect line(cy) == [("Novak", 1)]
  })
}

test "caseworkers who act together book a family once, and delay nobody ahead" with scenarios {
  play(() => {
    Workshop { cy, .. } = two_are_waiting()
    team = ["di", "ed", "flo"].map(name => invited(name, :caseworker))
    attempts = [
      booking_waiting(cy, 2, :b, 6),
      booking_waiting(cy, 2, :b, 9),
      booking_for("Diaz", :b, 6),
    ]
    simulate(only: [], () => {
      replies = tasks.map_index(team.size, i => team[i].post_call(attempts[i]))
      expect replies.count(reply => reply.contains("That family is no longer waiting.")) == 1
      expect cy.send(Server.promises.open()).count(it => it.family == "Novak") == 1
      expect line(cy) == [("Okafor", 3)]
    })
  })
}

test "a family is waiting or has one promise, even if the server crashes as it's booked"
    with scenarios {
  set_time_limit(2m)
  play(() => {
    Workshop { cy, .. } = two_are_waiting()
    call = booking_waiting(cy, 1, :b, 3)
    _ = simulate(() => cy.post_call(call))
    kill()
    start([])
    promised = cy.send(Server.promises.open()).map(it => it.family)
    expect promised + line(cy).map(it => it.0) == ["Okafor", "Novak"]
  })
}

// ## The screens

test "the list shows each family and its earliest day, and can be searched and narrowed"
    with scenarios, test_tabs {
  play(() => {
    Workshop { cy, .. } = two_are_waiting()
    _ = cy.send(joining("Haddad", :b))
    cy.send(removing(cy, 1))
    cy.send(pausing(cy, 2, true))
    wait(24h)
    tab = cy.open_tab("/waiting-list")
    tab.click("Add a family")
    tab.type("Minimum grade", "a")
    tab.type("Family's name", "Diaz")
    tab.type("Phone or email", "555 0142")
    tab.type("Notes", "Two children")
    tab.click("Add to the list")
    expect List.filled_by(7, i => column_texts(tab, i + 1)) == [
      ["1", "2", "3"],
      ["Novak", "Haddad", "Diaz"],
      ["", "", "555 0142"],
      ["", "", "Two children"],
      ["B B or better", "B B or better", "A A only"],
      ["Mar 1, 2027", "Mar 1, 2027", "Mar 2, 2027"],
      ["Paused", "Wed, Mar 3", "None yet"],
    ]

    tab.type(css("input[type=search]"), each("diaz", "0142", "children"))
    tab.press("enter")
    wait(1s)
    expect column_texts(tab, 1) == ["3"] and tab.address() == "/waiting-list"
    tab.type(css("input[type=search]"), "")
    tab.click("Can be booked now (1)")
    wait(1s)
    expect column_texts(tab, 1) == ["2"] and column_texts(tab, 2) == ["Haddad"]
    cy.send(pausing(cy, 3, true))
    wait(5s)
    expect tab.is_visible("No family can be booked now.")
  })
}

test "an empty list says so, and a volunteer is refused it" with scenarios, test_tabs {
  play(() => {
    expect invited("cy", :caseworker).open_tab("/waiting-list").is_visible("No family is waiting.")
    expect invited("ann")
      .open_tab("/waiting-list")
      .has_text(css("h1"), "Only caseworkers and coordinators")
  })
}

test "a family's screen corrects it, pauses it, and asks before removing it"
    with scenarios, test_tabs {
  play(() => {
    Workshop { cy, .. } = two_are_waiting()
    tab = cy.open_tab("/waiting-list")
    tab.click("Novak")
    expect tab.is_visible("Place 2 on the waiting list")
    expect tab.texts(css(".stats dd:first-of-type")) == ["Sat, Mar 6", "B or better", "Mar 1, 2027"]
    tab.click("Edit details")
    tab.type("Minimum grade", "a")
    tab.type("Phone or email", "555 0142")
    tab.click("Save")
    expect tab.is_visible("555 0142")
    expect tab.texts(css(".stats dd:first-of-type"))[..2] == ["None yet", "A only"]
    tab.click("Pause")
    expect tab.is_visible("Paused")
    tab.click("Resume")
    expect tab.is_visible("None yet")

    tab.click("Remove")
    tab.click("Keep it")
    expect line(cy).size == 2
    tab.click("Remove")
    tab.click("Remove it")
    expect tab.is_visible("It was removed from the list.") and line(cy) == [("Okafor", 3)]
  })
}

test "a family is booked from the list, starting from its own grade and earliest day"
    with scenarios, test_tabs {
  play(() => {
    Workshop { cy, .. } = two_are_waiting()
    _ = cy.send(correcting(cy, 2, :b, FamilyDetails { name: "Novak", contact: "555 0142" }))
    tab = cy.open_tab("/waiting-list/2")
    tab.click("Book")
    expect tab.is_visible("A laptop of grade B or better, on Saturday, March 6, 2027.")
    expect tab.is_disabled("Friday, March 5, 2027") and tab.count(css(".open-day")) == 52
    tab.click("Any grade")
    tab.click("Monday, April 26, 2027")
    tab.click("Book it")
    expect tab.address() == "/promises/1" and tab.is_visible("Novak") and tab.is_visible("555 0142")
    expect tab.texts(css(".stats dd:first-of-type")) == ["Mon, Apr 26", "Any grade", "cy"]
    expect tab.texts(css("#notices *")).is_empty()
    tab.back()
    expect tab.is_visible("It was booked, as promise 1.")
  })
}

test "of two who book a waiting family together, the second is told that it has left"
    with scenarios, test_tabs {
  play(() => {
    (Workshop { ann, cy }, di) = (empty_workshop(), invited("di", :caseworker))
    _ = (donate(ann, :b, 0), cy.send(joining("Okafor", :b)), cy.send(joining("Diaz", :b)))
    _ = donate(ann, :b, 0)
    (first, second) = (cy.open_tab("/waiting-list/1"), di.open_tab("/waiting-list/1"))
    first.click("Book")
    second.click("Book")
    second.set_network(:late_request(2s))
    second.click("Book it")
    first.click("Book it")
    wait(10s)
    expect second.is_visible("That family is no longer waiting.")
    expect first.address() == "/promises/1"
    expect second.texts(css("h1")) == ["That family is no longer waiting"]
    expect cy.send(Server.promises.open()).map(it => (it.family, it.day)) == [("Okafor", march(1))]
    expect line(cy) == [("Diaz", 1)]
  })
}

// ## A family that changes while a dialog is open

// A B and an A are finished, and Novak waits for a B or better.
fn novak_is_waiting() -> Workshop {
  Workshop { ann, cy } = empty_workshop()
  _ = (donate(ann, :b, 0), donate(ann, :a, 0), cy.send(joining("Novak", :b)))
  Workshop { ann, cy }
}

fn promised(caseworker: TestClient) -> List<(Int, Grade, Date)> {
  caseworker.send(Server.promises.open()).map(it => (it.number, it.grade, it.day))
}

test "a family that has been regraded or paused is booked only once Book is opened afresh"
    with scenarios, test_tabs {
  play(() => {
    (Workshop { cy, .. }, di) = (novak_is_waiting(), invited("di", :caseworker))
    tab = cy.open_tab("/waiting-list/1")
    tab.click("Book")
    is_regraded = each(true, false)
    if is_regraded {
      _ = di.send(correcting(di, 1, :a, FamilyDetails { name: "Novak" }))
    } else {
      di.send(pausing(di, 1, true))
    }

    wait(5s)
    news = if is_regraded {
      "grade A, and isn't paused"
    } else {
      "grade B or better, and is paused"
    }

    expect tab.texts(css("dialog .warning"))
      == ["This family now needs {news}. To book it, close this and press Book again."]
    for _ in 0..2 {
      tab.click("Book it")
      wait(5s)
      expect promised(cy).is_empty() and tab.has_text(css("dialog"), has_changed)
    }

    expect tab.is_visible("Place 1 on the waiting list")
    tab.click("Not now")
    tab.click("Book")
    if is_regraded {
      expect tab.is_visible("A laptop of grade A, on Monday, March 1, 2027.")
    } else {
      tab.click("Monday, March 1, 2027")
    }

    expect tab.count(css("dialog .warning")) == 0
    tab.click("Book it")
    expect promised(cy) == [(1, if is_regraded { Grade.a } else { Grade.b }, march(1))]
  })
}

test "a change of grade that has been undone doesn't stop a booking" with scenarios, test_tabs {
  play(() => {
    (Workshop { ann, cy }, di) = (empty_workshop(), invited("di", :caseworker))
    _ = (donate(ann, :b, 0), cy.send(joining("Novak", :b)))
    tab = cy.open_tab("/waiting-list/1")
    tab.click("Book")
    _ = di.send(correcting(di, 1, :a, FamilyDetails { name: "Novak" }))
    wait(5s)
    expect tab.has_text(css("dialog .warning"), "This family now needs grade A")
    _ = di.send(correcting(di, 1, :b, FamilyDetails { name: "Novak" }))
    wait(5s)
    expect tab.count(css("dialog .warning")) == 0
    tab.click("Book it")
    expect promised(cy) == [(1, :b, march(1))]
  })
}

test "a corrected phone doesn't stop a booking, which is made once even if its reply is lost"
    with scenarios, test_tabs {
  play(() => {
    (Workshop { cy, .. }, di) = (novak_is_waiting(), invited("di", :caseworker))
    tab = cy.open_tab("/waiting-list/1")
    tab.click("Book")
    _ = di.send(correcting(di, 1, :b, FamilyDetails { name: "Novak", contact: "555 0199" }))
    wait(5s)
    tab.set_network(each(:ok, :lost_reply(1)))
    tab.click("Book it")
    wait(45s)
    expect promised(cy) == [(1, :b, march(1))]
    expect tab.address() == "/promises/1" and tab.is_visible("555 0199")
  })
}

type Meanwhile = better_grade | lower_grade | pause_or_resume | details | place | earliest_day

// Novak is second on the list, and Di changes something while Cy is deciding. The news reaches Cy's
// screen first, or else Cy's request is already on its way.
test "a family leaves the list only with the grade and the pause that the caseworker saw"
    with scenarios, test_tabs {
  set_time_limit(2m)
  play(() => {
    Workshop { cy, .. } = two_are_waiting()
    di = invited("di", :caseworker)
    cy.send(pausing(cy, 2, each(false, true)))
    (saw, tab) = (record_of(cy, 2).situation, cy.open_tab("/waiting-list/2"))
    (opener, confirmer) = each(("Book", "Book it"), ("Remove", "Remove it"))
    tab.click(opener)
    if opener == "Book" { tab.click("Tuesday, March 9, 2027") }

    is_on_its_way = each(false, true)
    if is_on_its_way {
      tab.set_network(:late_request(1s))
      tab.click(confirmer)
    }

    match each(Meanwhile.all) {
      :better_grade => _ = di.send(correcting(di, 2, :a, FamilyDetails { name: "Novak" }))
      :lower_grade => _ = di.send(correcting(di, 2, :c, FamilyDetails { name: "Novak" }))
      :pause_or_resume => di.send(pausing(di, 2, not saw.is_paused))
      :details => _ = di.send(correcting(di, 2, :b, FamilyDetails { name: "Nowak" }))
      :place => di.send(removing(di, 1))
      :earliest_day => di.send(pausing(di, 1, true))
    }

    now = record_of(di, 2).listed
    is_as_seen = now.grade == saw.grade and now.is_paused == saw.is_paused
    wait(5s)
    if not is_on_its_way { tab.click(confirmer) }
    expect (di.send(Server.waiting_list.one(2)).waiting is none) == is_as_seen
    expect promised(di).size == Int(is_as_seen and opener == "Book")
    expect tab.screen().contains(has_changed) == not is_as_seen
  })
}

// ## Book a pickup

const list_is_why = "{no_day} The reason is the waiting list, where other families are ahead."

test "a family joins from Book a pickup, which then says when the list is why there's no day"
    with scenarios, test_tabs {
  play(() => {
    Workshop { ann, cy } = empty_workshop()
    tab = cy.open_tab("/promises/new")
    tab.click("B or better")
    tab.click("Add to the waiting list")  // It takes a name, as a booking does.
    tab.type("Family's name", "Okafor")
    tab.type("Phone or email", "555 0142")
    tab.press_in("Phone or email", "enter")  // That only ever books.
    expect line(cy).is_empty()
    tab.click("Add to the waiting list")
    expect tab.address() == "/waiting-list/1"
      and tab.is_visible("555 0142")
      and tab.is_visible("B or better")
    _ = cy.send(joining("Novak", :c))
    expect line(cy) == [("Okafor", none), ("Novak", none)]

    _ = donate(ann, :c, 0)
    expect line(cy) == [("Okafor", none), ("Novak", 1)]
    tab.visit("/promises/new")
    expect tab.texts(css(".earliest")) == ["None free", "None free", "None free"]
    expect tab.texts(css(".empty")) == [list_is_why]
    expect tab.attribute(css(".empty a"), "href") == "/waiting-list"
    tab.click("B or better")
    expect tab.texts(css(".empty")) == ["{no_day} That takes more laptops or more shifts."]

    _ = cy.send(correcting(cy, 1, :c, FamilyDetails { name: "Okafor" }))
    expect line(cy) == [("Okafor", 1), ("Novak", none)]
    cy.send(removing(cy, 1))
    expect line(cy) == [("Novak", 1)]
  })
}

test "the page says when the list holds earlier days, and a family can join anyway"
    with scenarios, test_tabs {
  play(() => {
    Workshop { cy, .. } = two_are_waiting()
    tab = cy.open_tab("/waiting-list/1")
    tab.click("Book")
    expect tab.count(css(".open-day")) == 55 and tab.count(css(".held")) == 0

    tab.visit("/promises/new")
    tab.click("B or better")
    expect tab.texts(css(".earliest")) == ["From Tue, Mar 9", "From Tue, Mar 9", "None free"]
    expect tab.texts(css(".held"))
      == ["Earlier days are held for families ahead on the waiting list."]
    expect tab.attribute(css(".held a"), "href") == "/waiting-list"
    tab.click("Tuesday, March 9, 2027")
    tab.type("Family's name", "Diaz")
    tab.set_network(each(:ok, :lost_request(1), :lost_reply(1)))
    tab.click("Add to the waiting list")
    wait(45s)
    expect line(cy) == [("Okafor", 3), ("Novak", 6), ("Diaz", 9)]
  })
}

test "a booking that the list overtakes isn't made, and its family joins without retyping"
    with scenarios, test_tabs {
  play(() => {
    (Workshop { ann, cy }, di) = (empty_workshop(), invited("di", :caseworker))
    _ = donate(ann, :b, 0)
    tab = cy.open_tab("/promises/new")
    fill_in(tab, "Diaz", "B or better", "Monday, March 1, 2027")
    is_on_its_way = each(true, false)
    if is_on_its_way {
      tab.set_network(:late_request(2s))
      tab.click("Book it")
    }

    _ = di.send(joining("Okafor", :b))
    wait(10s)
    tab.set_network(:ok)
    expect tab.has_text(css("form"), "March 1 is held for families ahead on the waiting list.")
      == is_on_its_way
    expect tab.texts(css(".empty")) == [list_is_why] and tab.is_disabled("Book it")
    tab.click("Add to the waiting list")
    expect line(cy) == [("Okafor", 1), ("Diaz", none)]
      and cy.send(Server.promises.open()).is_empty()
  })
}
