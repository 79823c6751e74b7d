import test_tabs { css }
import server/scenarios { wait }
import ./helpers {
  add_shift, at, booking_for, cancel_shift, column_texts, donate, earliest_days, families_at_risk,
  invited, march, scrap, seen_promise,
}
import ./main { play }
import ./setups { Workshop, empty_workshop, small_workshop }
import ./shifts

test "the book lists promises by day, and flags the newest when a shift is canceled"
    with scenarios, test_tabs {
  play(() => {
    Workshop { ann, cy } = small_workshop()
    tab = cy.open_tab("/promises")
    expect tab.is_visible("No promises are open.")
    _ = (cy.send(booking_for("Okafor", :b, 9)), cy.send(booking_for("Novak", :b, 7)))
    _ = cy.send(booking_for("Diaz", :c, 1))
    wait(5s)
    expect column_texts(tab, 1) == ["Diaz", "Novak", "Okafor"]
    expect column_texts(tab, 2) == ["Mon, Mar 1", "Sun, Mar 7", "Tue, Mar 9"]
    expect tab.texts(css(".needs .grade")) == ["C", "B", "B"] and tab.is_visible("Open (3)")
    expect column_texts(tab, 4) == ["Due today", "On track", "On track"]
    expect column_texts(tab, 5) == ["cy", "cy", "cy"]

    // Diaz is newer still, but their laptop is on the shelf.
    cancel_shift(ann, 5)
    wait(5s)
    expect column_texts(tab, 4) == ["Due today", "At risk", "On track"]
    expect tab.is_visible("1 promise is at risk")
    expect tab.is_visible("Promised grade B or better for Sun, Mar 7")
    expect tab.texts(css(".risk .advice"))
      == ["The only suitable laptop in the forecast is held for another promise."]

    _ = add_shift(ann, 11, 3)
    wait(5s)
    expect tab.texts(css(".risk .advice")) == ["The first day with a laptop is Fri, Mar 12."]
    _ = add_shift(ann, 4, 3)
    wait(5s)
    expect column_texts(tab, 4) == ["Due today", "On track", "On track"]
      and tab.count(css(".risk")) == 0
  })
}

test "a promise at risk doesn't take the laptop of a newer one that's on track"
    with scenarios, test_tabs {
  play(() => {
    Workshop { ann, cy } = empty_workshop()
    ann.send(Server.shifts.add(march(2), at(10), at(14), 8))
    for week in 0..8 {
      _ = (donate(ann, :b, 4), cy.send(booking_for("Family {week + 1}", :b, 3 + 7 * week)))
    }

    ann.send(Server.shifts.cancel(ann.send(Server.shifts.rota()).shifts[0].id))
    expect families_at_risk(cy) == ["Family 1"]
    expect cy.open_tab("/promises").texts(css(".risk .advice"))
      == ["The 7 suitable laptops in the forecast are held for other promises."]
  })
}

test "a caseworker is told when no laptop in the forecast is good enough"
    with scenarios, test_tabs {
  play(() => {
    Workshop { ann, cy } = small_workshop()
    _ = cy.send(booking_for("Okafor", :a, 9))
    cancel_shift(ann, 5)
    expect cy.open_tab("/promises").texts(css(".risk .advice"))
      == ["No suitable laptop is in the forecast."]
  })
}

test "a scrapped laptop puts a promise at risk, and canceling an older one rescues it"
    with scenarios, test_tabs {
  play(() => {
    Workshop { ann, cy } = small_workshop()
    _ = (cy.send(booking_for("Okafor", :b, 9)), cy.send(booking_for("Novak", :b, 9)))
    scrap(ann, 2)
    expect families_at_risk(cy) == ["Novak"]

    tab = cy.open_tab("/promises")
    tab.click("Okafor")
    tab.click("Cancel promise")
    tab.click("Cancel it")
    expect families_at_risk(cy).is_empty() and not tab.is_visible("Cancel promise")
    tab.visit("/promises")
    tab.click("Closed")
    expect column_texts(tab, 1) == ["Okafor"] and column_texts(tab, 4) == ["Canceled"]
    expect cy.send(Server.promises.cancel(seen_promise(cy, 1))) fails e
      and e.message == "That promise has been canceled."
  })
}

test "a family that misses its day keeps its laptop" with scenarios {
  play(() => {
    Workshop { cy, .. } = small_workshop()
    _ = cy.send(booking_for("Diaz", :c, 1))
    wait(24h)
    expect cy.send(Server.promises.open()).map(it => it.status) == [:overdue]
    expect earliest_days(cy)[0] == march(3)
  })
}

test "another caseworker can correct a family's details" with scenarios, test_tabs {
  play(() => {
    Workshop { cy, .. } = small_workshop()
    tab = invited("di", :caseworker).open_tab("/promises/{cy.send(booking_for("Diaz", :b, 9))}")
    expect tab.texts(css(".stats dd:first-of-type")) == ["Tue, Mar 9", "B or better", "cy"]
    tab.click("Edit details")
    tab.type("Phone or email", "555 0142")
    tab.click("Save")
    expect tab.is_visible("555 0142") and cy.send(Server.promises.open())[0].contact == "555 0142"
  })
}

test "a volunteer is refused a promise, and can't tell which ones exist" with scenarios, test_tabs {
  play(() => {
    Workshop { ann, cy } = small_workshop()
    _ = cy.send(booking_for("Diaz", :b, 9))
    expect ann.open_tab("/").texts(css("nav a")) == ["Overview", "Laptops", "Shifts"]
    expect ann.send(Server.promises.one(each(1, 2))) fails e and e.kind is :forbidden
    expect ann.send(Server.promises.cancel(seen_promise(cy, 1))) fails e and e.kind is :forbidden
  })
}
