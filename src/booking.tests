import tasks
import test_tabs { css }
import server/scenarios { kill, start, wait }
import ./helpers {
  booking_for, donate, earliest_days, fill_in, invited, march, no_day, scrap, seen_promise,
}
import ./main { play }
import ./promises
import ./setups { Workshop, empty_workshop, small_workshop }

test "a caseworker is offered days for each grade, and books one" with scenarios, test_tabs {
  play(() => {
    Workshop { cy, .. } = small_workshop()
    tab = cy.open_tab("/promises/new")
    expect tab.texts(css(".earliest")) == ["From today", "From Wed, Mar 3", "From Sat, Mar 6"]
    expect tab.is_disabled("Book it")

    fill_in(tab, "Okafor", "B or better", "Thursday, March 4, 2027")
    expect tab.is_disabled("Tuesday, March 2, 2027") and tab.count(css(".open-day")) == 55
    expect tab.is_visible("A laptop of grade B or better, on Thursday, March 4, 2027.")
    tab.click("Book it")
    expect tab.address() == "/promises/1" and tab.is_visible("On track")
    expect earliest_days(cy) == [march(1), march(6), march(6)]
  })
}

test "with no laptops, a caseworker is told why there's nothing to book" with scenarios, test_tabs {
  play(() => {
    tab = invited("cy", :caseworker).open_tab("/promises/new")
    expect tab.texts(css(".earliest")) == ["None free", "None free", "None free"]
    expect tab.has_text(css(".empty"), "No day can be promised")
  })
}

test "a caseworker is told when a promise at risk holds a laptop back" with scenarios, test_tabs {
  play(() => {
    Workshop { ann, cy } = empty_workshop()
    _ = (donate(ann, :a, 0), cy.send(booking_for("Okafor", :a, 3)))
    scrap(ann, 1)
    _ = donate(ann, :c, 0)
    expect cy.post_call(Server.booking.offers()).contains(`"is_held_back":true`)
    tab = cy.open_tab("/promises/new")
    expect tab.texts(css(".earliest")) == ["None free", "None free", "None free"]
    tab.click("B or better")
    expect tab.texts(css(".empty")) == ["{no_day} That takes more laptops or more shifts."]
    tab.click("Any grade")
    expect tab.texts(css(".empty"))
      == ["{no_day} The reason is 1 promise at risk. Moving or canceling one may free a laptop."]

    tab.click("1 promise at risk")
    expect tab.texts(css(".risk strong")) == ["Okafor"]
    cy.send(Server.promises.cancel(seen_promise(cy, 1)))
    tab.click("Book a pickup")
    expect tab.texts(css(".earliest")) == ["From today", "None free", "None free"]
  })
}

test "a day that's past, too far off or too soon is refused, and nothing is saved" with scenarios {
  play(() => {
    Workshop { cy, .. } = small_workshop()
    expect cy.send(booking_for("Diaz", :c, 0)) fails e and e.message == "That day has passed."
    expect cy.send(booking_for("Diaz", :c, 58)) fails e
      and e.message == "Days can be promised up to eight weeks ahead."
    expect cy.send(booking_for("Diaz", :a, 5)) fails e
      and e.message.ends_with("for March 5. The earliest that's free is March 6.")
    expect cy.send(booking_for("Diaz", :c, 57)) == 1
  })
}

test "an early promise can't take the laptop that a later one needs" with scenarios {
  play(() => {
    Workshop { cy, .. } = small_workshop()
    _ = (cy.send(booking_for("Diaz", :a, 20)), cy.send(booking_for("Haddad", :b, 20)))
    _ = cy.send(booking_for("Novak", :c, 20))
    expect cy.send(booking_for("Okafor", :c, 1)) fails e
      and e.message.ends_with("No other day is free for that grade either.")
  })
}

test "five caseworkers book together, and only as many succeed as there are laptops"
    with scenarios {
  play(() => {
    _ = small_workshop()
    team = ["di", "ed", "flo", "gus", "hal"].map(name => invited(name, :caseworker))
    simulate(only: [], () => {
      replies = tasks.map_index(team.size, i => team[i].post_call(booking_for("Family {i}", :b, 6)))
      expect replies.count(reply => reply.status() == 200) == 2
    })
  })
}

test "of two who choose the same laptop, the second is told and keeps their typing"
    with scenarios, test_tabs {
  play(() => {
    (cy, di) = (
      small_workshop().cy.open_tab("/promises/new"),
      invited("di", :caseworker).open_tab("/promises/new"),
    )
    fill_in(cy, "Okafor", "B or better", "Wednesday, March 3, 2027")
    fill_in(di, "Novak", "B or better", "Wednesday, March 3, 2027")
    di.set_network(:late_request(2s))
    di.click("Book it")
    cy.click("Book it")
    wait(10s)
    expect di.is_visible(
      "There's no longer a laptop to promise for March 3. The earliest that's free is March 6."
    )
    expect di.value("Family's name") == "Novak" and di.is_disabled("Book it")
  })
}

test "a promise is made once, even if its reply is lost" with scenarios, test_tabs {
  play(() => {
    Workshop { cy, .. } = small_workshop()
    tab = cy.open_tab("/promises/new")
    fill_in(tab, "Okafor", "B or better", "Saturday, March 6, 2027")
    tab.set_network(each(:lost_request(1), :lost_reply(1)))
    tab.click("Book it")
    wait(45s)
    expect cy.send(booking_for("Novak", :b, 6)) == 2
  })
}

test "a promise is made once and kept, even if the server crashes or its disk fails"
    with scenarios {
  set_time_limit(2m)
  play(() => {
    Workshop { cy, .. } = small_workshop()
    same_call = cy.with_header("idempotency-key", "first-promise")
    _ = simulate(() => same_call.post_call(booking_for("Okafor", :b, 3)))
    expect same_call.send(booking_for("Okafor", :b, 3)) == 1
    kill()
    start([])
    expect earliest_days(cy) == [march(1), march(6), march(6)]
  })
}

test "a volunteer can't book, by the page or without it" with scenarios, test_tabs {
  play(() => {
    Workshop { ann, .. } = small_workshop()
    expect ann.open_tab("/promises/new").has_text(css("h1"), "Only caseworkers and coordinators")
    expect ann.send(booking_for("Okafor", :c, 1)) fails e and e.kind is :forbidden
  })
}
