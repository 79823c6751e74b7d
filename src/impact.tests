import test_tabs { css }
import server/scenarios { TestClient, wait }
import ./helpers {
  add_shift, at, booking_for, cancel_shift, donate, families_at_risk, id_of, invited, log_work,
  march, moving, scrap, shift_on, signed_in,
}
import ./main { play }
import ./people
import ./promises
import ./setups { Workshop, empty_workshop, small_workshop }
import ./shifts

// Okafor is promised the A on the 6th, Novak the B on the 3rd, and Diaz the C on the shelf.
fn booked_workshop() -> Workshop {
  workshop = small_workshop()
  for call in [
    booking_for("Okafor", :a, 6), booking_for("Novak", :b, 3), booking_for("Diaz", :c, 4),
  ] {
    _ = workshop.cy.send(call)
  }

  workshop
}

test "a volunteer sees what depends on a shift before canceling, but no names"
    with scenarios, test_tabs {
  play(() => {
    Workshop { ann, .. } = booked_workshop()
    _ = add_shift(ann, 9, 2)
    tab = ann.open_tab("/shifts")
    expect tab.texts(css(".shift small")) == ["2 promises", "1 promise"]
    tab.click("Your shift on Tue, Mar 2 at 10:00 AM")
    expect tab.is_visible("Canceling it would put 2 promises at risk.")
    expect tab.texts(css("dialog li strong")) == ["A family", "A family"]
    expect tab.texts(css("dialog li small"))
      == ["Promised grade A for Sat, Mar 6", "Promised grade B or better for Wed, Mar 3"]

    tab.click("Cancel this shift")
    expect tab.texts(css(".shift small"))[0] == "Canceled · 2 at risk"
    tab.click("Your shift on Tue, Mar 9 at 10:00 AM")
    expect tab.is_visible("No promise that's on track depends on this shift.")
  })
}

test "a caseworker sees which families each canceled shift has put at risk"
    with scenarios, test_tabs {
  play(() => {
    Workshop { ann, cy } = booked_workshop()
    for day in [5, 2] { cancel_shift(ann, day) }
    tab = cy.open_tab("/promises")
    expect tab.texts(css(".risk strong")) == ["Novak", "Okafor"]
    expect tab.texts(css(".risk .cause"))
      == ["ann's shift on Tue, Mar 2 was canceled.", "ann's shift on Fri, Mar 5 was canceled."]

    tab.click("Shifts")
    tab.click("Canceled: ann's shift on Fri, Mar 5 at 10:00 AM")
    expect tab.is_visible("Its cancellation has left 1 promise at risk.")
    tab.click("Okafor")
    expect tab.has_text(css(".alert"), "ann's shift on Fri, Mar 5 was canceled.")
  })
}

test "a shift isn't blamed for a promise that has recovered since" with scenarios {
  play(() => {
    Workshop { ann, cy } = booked_workshop()
    cancel_shift(ann, 5)
    _ = add_shift(ann, 4, 3)
    scrap(ann, 3)
    expect families_at_risk(cy) == ["Okafor"]
    expect cy.send(Server.impact.of_shift(shift_on(ann, 5))).is_empty()
    expect cy.send(Server.promises.one(1)).listed.cause is none
  })
}

// Okafor is promised a laptop on the 3rd and Novak on the 9th, but a canceled shift has left just
// one in the forecast. It's Okafor's if Tuesday's shift finishes it, and Novak's if Friday's does.
fn one_laptop_for_two() -> Workshop {
  Workshop { ann, cy } = empty_workshop()
  _ = (donate(ann, :b, 3), donate(ann, :b, 6))
  _ = (add_shift(ann, 2, 3), add_shift(ann, 5, 3), add_shift(ann, 6, 3))
  _ = (cy.send(booking_for("Okafor", :b, 3)), cy.send(booking_for("Novak", :b, 9)))
  cancel_shift(ann, 6)
  expect families_at_risk(cy) == ["Novak"]
  Workshop { ann, cy }
}

// Each family at risk, and the day of the shift that it names.
fn causes(caseworker: TestClient) -> List<(Text, Date?)> {
  flagged = caseworker.send(Server.promises.open()).filter(it => it.status is :at_risk)
  flagged.map(it => (it.family, it.cause?.day))
}

// The day of each canceled shift, and how many promises it says that it has left at risk.
fn damage(client: TestClient) -> List<(Date, Int)> {
  canceled = client.send(Server.shifts.rota()).shifts.filter(it => it.is_canceled)
  canceled.map(it => (it.day, it.affected))
}

// From the start of a scene.
const until_tuesday_shift_ends = 28h

test "a canceled shift is named whether other work is logged early or late"
    with scenarios, test_tabs {
  play(() => {
    Workshop { ann, cy } = one_laptop_for_two()
    wait(each(until_tuesday_shift_ends - 5m, until_tuesday_shift_ends + 5m))
    log_work(ann, 1, 3, 0)
    expect causes(cy) == [("Novak", march(6))]
    tab = cy.open_tab("/shifts")
    tab.click("Canceled: ann's shift on Sat, Mar 6 at 10:00 AM")
    expect tab.is_visible("Its cancellation has left 1 promise at risk.")
    expect tab.texts(css("dialog li strong")) == ["Novak"]
  })
}

test "a change that finds a promise on track doesn't make it forget its shift" with scenarios {
  play(() => {
    Workshop { ann, cy } = one_laptop_for_two()
    wait(until_tuesday_shift_ends + 2m)
    _ = add_shift(ann, 29, 3)
    expect causes(cy) == [("Okafor", none)] and damage(cy) == [(march(6), 0)]
    wait(3m)
    log_work(ann, 1, 3, 0)
    expect causes(cy) == [("Novak", march(6))] and damage(cy) == [(march(6), 1)]
  })
}

test "a promise forgets its shift when a change rescues it" with scenarios {
  play(() => {
    Workshop { ann, cy } = one_laptop_for_two()
    wait(until_tuesday_shift_ends + 5m)
    log_work(ann, 1, 3, 0)
    _ = add_shift(ann, 7, 3)
    expect causes(cy).is_empty()
    scrap(ann, 2)
    expect causes(cy) == [("Novak", none)] and damage(cy) == [(march(6), 0)]
  })
}

test "a promise that recovered while nothing was saved still names its shift" with scenarios {
  play(() => {
    Workshop { ann, cy } = one_laptop_for_two()
    wait(29h)
    expect families_at_risk(cy) == ["Okafor"]
    scrap(ann, 1)
    expect causes(cy) == [("Okafor", none), ("Novak", march(6))]
  })
}

test "a promise on track forgets its shift when it's given another day or grade" with scenarios {
  play(() => {
    Workshop { ann, cy } = one_laptop_for_two()
    wait(29h)
    (grade, day, cause) = each((Grade.b, 9, some(march(6))), (:b, 10, none), (:c, 9, none))
    cy.send(moving(cy, 2, grade, day))
    scrap(ann, 1)
    expect causes(cy) == [("Okafor", none), ("Novak", cause)]
  })
}

// Novak would be on track without Tuesday's shift, and at risk again without Friday's too.
test "a volunteer's leaving isn't blamed for a promise that was already at risk" with scenarios {
  play(() => {
    (Workshop { cy, .. }, admin) = (one_laptop_for_two(), signed_in("admin"))
    admin.send(Server.people.set_disabled(id_of(admin, "ann"), true))
    expect causes(cy) == [("Okafor", march(2)), ("Novak", march(6))]
  })
}

// Novak would be at risk without Ann's first shift, but is on track without both.
test "a volunteer's leaving isn't remembered by a promise that it left on track" with scenarios {
  play(() => {
    (ann, admin) = (invited("ann"), signed_in("admin"))
    _ = (donate(ann, :b, 3), donate(ann, :b, 6))
    _ = (add_shift(ann, 2, 3), add_shift(ann, 3, 3), add_shift(admin, 5, 3))
    _ = (admin.send(booking_for("Okafor", :b, 4)), admin.send(booking_for("Novak", :b, 9)))
    admin.send(Server.people.set_disabled(id_of(admin, "ann"), true))
    expect causes(admin) == [("Okafor", march(3))]
    scrap(admin, 1)
    expect causes(admin) == [("Okafor", march(3)), ("Novak", none)]
  })
}

test "an older promise that's back on track can put a newer one at risk" with scenarios, test_tabs {
  play(() => {
    Workshop { ann, cy } = one_laptop_for_two()
    cancel_shift(ann, 2)
    expect families_at_risk(cy) == ["Okafor"]
    _ = add_shift(ann, 2, 3)
    expect families_at_risk(cy) == ["Novak"]
    expect cy.open_tab("/promises").has_text(css(".risk .cause"), "an older promise needs")
  })
}

test "when a volunteer leaves, each promise names the day that put it at risk" with scenarios {
  play(() => {
    (Workshop { ann, cy }, admin) = (small_workshop(), signed_in("admin"))
    ann.send(Server.shifts.add(march(2), at(14), at(15)))
    _ = (cy.send(booking_for("Okafor", :b, 3)), cy.send(booking_for("Novak", :c, 1)))
    _ = add_shift(ann, 7, 6)
    _ = cy.send(booking_for("Diaz", :a, 9))
    admin.send(Server.people.set_disabled(id_of(admin, "ann"), true))
    expect cy.send(Server.promises.open()).map(it => (it.family, it.cause?.day))
      == [("Novak", none), ("Okafor", march(2)), ("Diaz", march(7))]
    expect cy.send(Server.shifts.rota()).shifts.map(it => it.affected) == [0, 1, 0, 1]
  })
}

test "a volunteer who leaves, or doesn't turn up, puts promises at risk too" with scenarios {
  play(() => {
    Workshop { cy, .. } = booked_workshop()
    if each(true, false) {
      admin = signed_in("admin")
      admin.send(Server.people.set_disabled(id_of(admin, "ann"), true))
    } else {
      wait(29h)
    }

    expect families_at_risk(cy) == ["Novak", "Okafor"]
  })
}
