import tasks
import test_tabs { css }
import server/scenarios { TestClient }
import ./helpers {
  add_shift, booking_for, cancel_shift, donate, families_at_risk, handing, invited, log_work, scrap,
}
import ./laptops
import ./main { play }
import ./promises
import ./setups { Workshop, empty_workshop, small_workshop }

test "a caseworker hands over a laptop, and is offered the lowest grade first"
    with scenarios, test_tabs {
  play(() => {
    Workshop { ann, cy } = small_workshop()
    _ = (donate(ann, :a, 0, model: "MacBook Air"), donate(ann, :b, 0, model: "HP EliteBook"))
    tab = cy.open_tab("/promises/{cy.send(booking_for("Okafor", :b, 1))}")
    tab.click("Hand over")
    expect tab.texts(css("dialog label strong")) == ["L-005", "L-004"]
    tab.click(css("input[value='5']"))
    tab.click("They have it")
    expect tab.has_text(css(".alert"), "They collected L-005 on March 1, 2027.")
    expect not tab.is_visible("Hand over") and cy.send(Server.promises.open()).is_empty()

    expect ann.send(Server.laptops.gone()).map(it => (it.number, it.stage)) == [(5, :handed_over)]
    expect not ann.open_tab("/laptops/5").is_visible("Log work")
    expect log_work(ann, 5, 1, 1) fails e and e.message.contains("has been handed over")
    expect cy.send(handing(cy, 1, 4)) fails e and e.message.contains("already collected")
  })
}

test "a laptop that's unfinished, scrapped or of too low a grade isn't handed over" with scenarios {
  play(() => {
    Workshop { ann, cy } = small_workshop()
    scrap(ann, donate(ann, :a, 0))
    number = cy.send(booking_for("Okafor", :b, 9))
    expect cy.send(Server.handover.choices(number)) == Choices { free: [], held: 0 }
    expect cy.send(handing(cy, number, 1)) fails e and e.message.starts_with("L-001 is of a lower")
    expect cy.send(handing(cy, number, 2)) fails e and e.message == "L-002 isn't finished."
    expect cy.send(handing(cy, number, 4)) fails e and e.message == "L-004 has been scrapped."
    expect ann.send(handing(cy, number, 1)) fails e and e.kind is :forbidden
  })
}

test "a family that comes early can't take the laptop of one that's due sooner"
    with scenarios, test_tabs {
  play(() => {
    Workshop { cy, .. } = small_workshop()
    (early, due) = (cy.send(booking_for("Okafor", :c, 9)), cy.send(booking_for("Novak", :c, 2)))
    tab = cy.open_tab("/promises/{early}")
    tab.click("Hand over")
    expect tab.is_visible("1 finished laptop is held for other promises.")
      and tab.is_disabled("They have it")
    expect cy.send(handing(cy, early, 1)) fails e
      and e.message == "Another promise depends on L-001."
    cy.send(handing(cy, due, 1))
    expect families_at_risk(cy).is_empty()
  })
}

test "two caseworkers reach for one laptop, and only one family gets it" with scenarios {
  play(() => {
    Workshop { cy, .. } = small_workshop()
    team = [copy cy, invited("di", :caseworker)]
    handovers = ["Okafor", "Novak"].map(name => handing(cy, cy.send(booking_for(name, :c, 9)), 1))
    simulate(only: [], () => {
      replies = tasks.map_index(2, i => team[i].post_call(handovers[i]))
      expect replies.count(reply => reply.status() == 200) == 1
      expect replies.count(reply => reply.contains("L-001 has gone to another promise.")) == 1
    })
  })
}

test "a family with two promises and one laptop isn't told that it's another family's"
    with scenarios, test_tabs {
  play(() => {
    Workshop { ann, cy } = empty_workshop()
    _ = (donate(ann, :b, 0), donate(ann, :b, 3), add_shift(ann, 5, 3))
    _ = cy.send(booking_for("Okafor", :b, 6, count: 2))
    cancel_shift(ann, 5)
    tab = cy.open_tab("/promises/2")
    expect tab.has_text(
      css(".alert"),
      "The only suitable laptop in the forecast is held for another promise.",
    )

    tab.click("Hand over")
    expect tab.is_visible("1 finished laptop is held for other promises.")
    expect cy.send(handing(cy, 2, 1)) fails e and e.message == "Another promise depends on L-001."
    cy.send(handing(cy, 1, 1))
    expect cy.send(handing(cy, 2, 1)) fails e and e.message == "L-001 has gone to another promise."
  })
}

// Each line of the screens about one promise, and what handing it each laptop is refused with.
fn all_that_is_said(caseworker: TestClient, number: Int, laptops: Int) -> List<Text> {
  var said = List<Text>()
  tab = caseworker.open_tab("/")
  for address in ["/", "/promises", "/promises/{number}"] {
    tab.visit(address)
    said.extend(tab.texts(css("main :is(p, span, small)")))
  }

  for button in ["Hand over", "Move", "Cancel promise"] {
    tab.click(button)
    said.extend(tab.texts(css("dialog p")))
    tab.reload()
  }

  for laptop_number in 1..=laptops {
    _ = caseworker.send(handing(caseworker, number, laptop_number)) catch e {
      said.push(copy e.message)
    }
  }

  said
}

test "a laptop that's held or has gone is said to be another promise's, whoever that's for"
    with scenarios, test_tabs {
  play(() => {
    Workshop { ann, cy } = empty_workshop()
    (count, others) = (each(2..=4), each("Okafor", "Novak"))
    for number in 1..=count {
      _ = donate(ann, :b, 0)
      _ = cy.send(booking_for(if number == count { "Okafor" } else { others }, :b, 3))
    }

    scrap(ann, count)
    for number in 1..=each(0..count) { cy.send(handing(cy, number, number)) }
    said = all_that_is_said(cy, count, count)
    expect said.filter(it => it.contains("other famil")) == []

    reasons = said.filter(it => ["held", "gone", "depends"].any(word => it.contains(word)))
    expect reasons.size >= count - 1 and reasons.all(it => it.contains("other promise"))
  })
}
