import tasks
import test_tabs { css }
import time { Date }
import server/scenarios { TestClient, wait }
import ./helpers {
  add_shift, booking_for, cancel_shift, donate, families_at_risk, has_changed, invited, march,
  moving, scrap, seen_promise,
}
import ./main { play }
import ./promises
import ./setups { Workshop, empty_workshop, small_workshop }

test "a promise at risk is moved to a later day, or to a lower grade" with scenarios, test_tabs {
  play(() => {
    Workshop { ann, cy } = small_workshop()
    tab = cy.open_tab("/promises/{cy.send(booking_for("Okafor", :b, 3))}")
    cancel_shift(ann, 2)
    wait(5s)
    expect tab.has_text(css(".alert"), "The first day with a laptop is Sat, Mar 6.")
    tab.click("Move")
    expect tab.texts(css(".earliest")) == ["From today", "From Sat, Mar 6", "None free"]
    expect tab.is_visible("A laptop of grade B or better, on Saturday, March 6, 2027.")

    (minimum, day, shown) = each(
      ("B or better", "Saturday, March 6, 2027", "Sat, Mar 6"),
      ("Any grade", "Wednesday, March 3, 2027", "Wed, Mar 3"),
    )
    tab.click(minimum)
    tab.click(day)
    tab.click("Move it")
    expect tab.texts(css(".stats dd:first-of-type"))[..2] == [shown, minimum]
    expect tab.is_visible("On track")
  })
}

test "a promise that's being moved isn't said to hold itself back" with scenarios, test_tabs {
  play(() => {
    Workshop { ann, cy } = empty_workshop()
    _ = (donate(ann, :b, 0), donate(ann, :b, 0), donate(ann, :b, 3), add_shift(ann, 5, 3))
    _ = (cy.send(booking_for("Okafor", :b, 3)), cy.send(booking_for("Novak", :b, 3)))
    for number in [1, 2] { scrap(ann, number) }
    expect cy.open_tab("/promises/new").is_visible("2 promises at risk")
    tab = cy.open_tab("/promises/2")
    tab.click("Move")
    expect tab.has_text(css(".empty"), "The reason is 1 other promise at risk.")
  })
}

test "a move can't take a newer family's laptop, and keeps its place in line" with scenarios {
  play(() => {
    Workshop { ann, cy } = small_workshop()
    _ = (cy.send(booking_for("Okafor", :b, 9)), cy.send(booking_for("Novak", :b, 3)))
    expect cy.send(moving(cy, 1, :b, 3)) fails e and e.message.ends_with("free is March 6.")
    cy.send(moving(cy, 1, :b, 12))
    cancel_shift(ann, 5)
    expect families_at_risk(cy) == ["Novak"]
  })
}

test "a move and a booking reach for one laptop together, and only one gets it" with scenarios {
  play(() => {
    Workshop { cy, .. } = small_workshop()
    di = invited("di", :caseworker)
    sooner = moving(cy, cy.send(booking_for("Okafor", :b, 9)), :b, 3)
    simulate(only: [], () => {
      replies = tasks.map_index(2, i => {
        if i == 0 { cy.post_call(sooner) } else { di.post_call(booking_for("Novak", :b, 3)) }
      })

      expect replies.count(reply => reply.status() == 200) == 1
      expect replies.count(reply => reply.contains("no longer a laptop")) == 1
      expect cy.send(Server.promises.open()).count(it => it.day == march(3)) == 1
    })
  })
}

test "a new family can't jump ahead of one that's at risk" with scenarios {
  play(() => {
    Workshop { ann, cy } = small_workshop()
    _ = cy.send(booking_for("Okafor", :b, 3))
    cancel_shift(ann, 2)
    expect cy.send(booking_for("Novak", :b, 20)) fails e
      and e.message.contains("no longer a laptop")
    cy.send(moving(cy, 1, :b, 6))
  })
}

test "a promise isn't moved or canceled from a screen that's behind" with scenarios {
  play(() => {
    Workshop { ann, cy } = small_workshop()
    number = cy.send(booking_for("Okafor", :b, 3))
    (late_move, late_cancel) =
      (moving(cy, number, :b, 20), Server.promises.cancel(seen_promise(cy, number)))
    expect ann.send(late_move) fails e and e.kind is :forbidden
    cy.send(moving(cy, number, :b, 9))
    expect cy.send(late_move) fails e and e.code == "changed_elsewhere"
    expect cy.send(late_cancel) fails e and e.code == "changed_elsewhere"
  })
}

// ## The dialog

// L-001 is a finished B, and Okafor is promised a B for the 3rd.
fn okafor_is_promised() -> Workshop {
  Workshop { ann, cy } = empty_workshop()
  _ = (donate(ann, :b, 0), cy.send(booking_for("Okafor", :b, 3)))
  Workshop { ann, cy }
}

fn okafors_day(caseworker: TestClient) -> Date {
  caseworker.send(Server.promises.one(1)).listed.day
}

test "Move waits for a day to be chosen, and forgets one that was left" with scenarios, test_tabs {
  play(() => {
    Workshop { cy, .. } = okafor_is_promised()
    tab = cy.open_tab("/promises/1")
    tab.click("Move")
    expect tab.is_disabled("Move it")
    tab.click("Friday, March 5, 2027")
    tab.click("Leave it as it is")
    expect okafors_day(cy) == march(3)

    tab.click("Move")
    expect tab.is_disabled("Move it")
    tab.click("Friday, March 5, 2027")
    tab.click("Move it")
    expect tab.is_visible("Moved to Fri, Mar 5. Let the family know.")
    expect okafors_day(cy) == march(5) and tab.count(css("dialog")) == 0
  })
}

test "a colleague's move stops the first press of Move it, and not the second"
    with scenarios, test_tabs {
  play(() => {
    (Workshop { cy, .. }, di) = (okafor_is_promised(), invited("di", :caseworker))
    tab = cy.open_tab("/promises/1")
    tab.click("Move")
    tab.click("Friday, March 5, 2027")
    di.send(moving(di, 1, :b, 9))
    wait(each(0s, 5s))  // The news may not have reached Cy's screen.
    tab.click("Move it")
    expect tab.has_text(css("dialog"), has_changed) and okafors_day(cy) == march(9)
    expect tab.has_text(css("dialog"), "It's now for Tue, Mar 9.")
    tab.click("Move it")
    expect okafors_day(cy) == march(5)
  })
}
