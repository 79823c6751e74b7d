// Leaving "Book a pickup" unsent, and coming back to it.
import test_tabs { BrowserTab, css, open_tab }
import server/scenarios { TestClient, wait }
import ./helpers {
  booking_for, donate, fill_in, fill_in_okafor, how_many, invited, joining, march, okafor,
  open_numbers, sign_in_by_form, summary, typed_family,
}
import ./main { play }
import ./promises
import ./setups { Workshop, empty_workshop, six_on_the_shelf }
import ./state { Terms }

// The numbers of the promises that are just as `fill_in_okafor` asks.
fn okafors_promises(caseworker: TestClient) -> List<Int> {
  open_numbers(caseworker).filter(number => {
    record = caseworker.send(Server.promises.one(number))
    record.family == okafor and record.agreement.terms == Terms { grade: :b, day: march(3) }
  })
}

test "Back returns to an unsent booking, and not to one that was saved" with scenarios, test_tabs {
  play(() => {
    Workshop { cy, .. } = six_on_the_shelf()
    tab = cy.open_tab("/promises/new")
    fill_in_okafor(tab)
    tab.type(how_many, "3")
    tab.click(css("nav a", text: "Waiting list"))
    tab.back()
    expect tab.value(how_many) == "3" and tab.value("Family's name") == okafor.name
    expect typed_family(tab) == okafor and tab.texts(css("#notices *")).is_empty()
    expect summary(tab) == "3 laptops of grade B or better, on Wednesday, March 3, 2027."

    tab.click("Book it")
    expect okafors_promises(cy) == [1, 2, 3]
    tab.back()
    expect tab.value(how_many) == "1" and summary(tab) == "Choose a pickup day."
    expect ["Family's name", "Phone or email", "Notes"].all(it => tab.value(it) == "")
  })
}

test "after Back, a day that has gone off offer can't be booked, and no other is chosen"
    with scenarios, test_tabs {
  play(() => {
    tab = six_on_the_shelf().cy.open_tab("/promises/new")
    fill_in_okafor(tab)
    tab.type(how_many, "3")
    tab.click(css("nav a", text: "Waiting list"))
    di = invited("di", :caseworker)
    _ = di.send(booking_for("Novak", :b, 2, count: 4))
    wait(each(0s, 5s))
    tab.back()
    expect tab.value(how_many) == "3" and tab.value("Family's name") == okafor.name
    expect typed_family(tab) == okafor and tab.is_disabled("Book it")
    expect summary(tab) == "Wed, Mar 3 isn't free for 3 laptops of this grade. Choose another day."
    expect tab.attribute("B or better", "aria-pressed") == "true"

    tab.type(how_many, "2")
    tab.click("Book it")
    expect okafors_promises(di) == [5, 6]
  })
}

test "a form that's saved after its screen was left doesn't come back" with scenarios, test_tabs {
  play(() => {
    Workshop { cy, .. } = six_on_the_shelf()
    tab = cy.open_tab("/promises/new")
    blank = entries(tab)
    fill_in_okafor(tab)
    tab.type(how_many, "3")
    tab.set_network(each(:late_reply(1s), :lost_reply(1)))
    tab.click("Book it")
    tab.click(css("nav a", text: "Waiting list"))
    wait(45s)
    tab.back()
    expect okafors_promises(cy) == [1, 2, 3] and entries(tab) == blank
  })
}

test "Back doesn't show an unsent booking to a volunteer who signs in next"
    with scenarios, test_tabs {
  play(() => {
    _ = six_on_the_shelf()
    tab = open_tab("/promises/new")
    sign_in_by_form(tab, "cy", "a-password")
    fill_in_okafor(tab)
    for link in ["Waiting list", "Laptops"] { tab.click(css("nav a", text: link)) }
    tab.click("Sign out")
    sign_in_by_form(tab, "ann", "a-password")
    while tab.address() != "/promises/new" {
      tab.back()
      expect not tab.screen().contains(okafor.name) and not tab.screen().contains(okafor.note)
    }

    expect tab.has_text(css("h1"), "Only caseworkers and coordinators")
  })
}

test "the number, the grade and the day start afresh after a reload, a link or a save"
    with scenarios, test_tabs {
  play(() => {
    tab = six_on_the_shelf().cy.open_tab("/promises/new")
    fill_in_okafor(tab)
    tab.type(how_many, "3")
    match each("reload", "link", "Book it", "Add to the waiting list") {
      "reload" => tab.reload()
      "link" => {
        tab.click(css("nav a", text: "Promises"))
        tab.click("Book a pickup")
      }
      button => {
        tab.click(button)
        tab.back()
      }
    }

    expect tab.value(how_many) == "1" and summary(tab) == "Choose a pickup day."
    expect tab.attribute("Any grade", "aria-pressed") == "true"
  })
}

test "a link puts an unsent name back with a notice, and a reload forgets it"
    with scenarios, test_tabs {
  play(() => {
    Workshop { ann, cy } = empty_workshop()
    for _ in 0..3 { _ = donate(ann, :b, 0) }
    tab = cy.open_tab("/promises/new")
    fill_in(tab, "Okafor", "B or better", "Wednesday, March 3, 2027")
    tab.type(how_many, "3")
    tab.click(css("nav a", text: "Promises"))
    tab.click("Book a pickup")
    expect entries(tab) == ["1", "Okafor", "", "", "C Any grade", "Choose a pickup day."]
    expect tab.has_text(css("#notices"), "put back")
    tab.reload()
    expect tab.value("Family's name") == ""
  })
}

// All that "Book a pickup" holds. The summary names the chosen day, even if it's off offer.
fn entries(tab: BrowserTab) -> List<Text> {
  typed = [how_many, "Family's name", "Phone or email", "Notes"].map(it => tab.value(it))
  typed
    + tab.texts(css(".choice[aria-pressed=true] strong, .date[aria-pressed=true]"))
    + [summary(tab)]
}

type Trip =
  | a_look
  | two_screens
  | back_and_forward
  | a_long_time
  | a_colleagues_change
  | a_save
  | a_booking

// Leaves "Book a pickup", and returns through the browser's history.
fn Trip.make(self, tab: BrowserTab, colleague: TestClient) {
  if self is :back_and_forward {
    tab.back()
    return tab.forward()
  }

  tab.click(css("nav a", text: "Waiting list"))
  match self {
    :a_look | :back_and_forward => {}
    :two_screens => {
      tab.click("Haddad")
      tab.back()
    }
    :a_long_time => wait(10m)
    :a_colleagues_change => _ = colleague.send(booking_for("Novak", :b, 1))
    :a_save => {
      tab.click("Add a family")
      tab.type("Family's name", "Diaz")
      tab.type("Notes", "3")
      tab.click("Add to the list")
    }
    :a_booking => {
      for label in ["Haddad", "Book", "Book it"] { tab.click(label) }
      for _ in 0..2 { tab.back() }
    }
  }

  tab.back()
  wait(5s)
}

test "whatever was entered in Book a pickup is there after each trip through the history"
    with scenarios, test_tabs {
  set_time_limit(5m)
  play(() => {
    Workshop { cy, .. } = six_on_the_shelf()
    _ = cy.send(joining("Haddad", :b))
    tab = cy.open_tab("/promises")
    tab.click("Book a pickup")
    if each(true, false) { tab.click("B or better") }
    if each(true, false) { tab.click("Wednesday, March 3, 2027") }
    if each(true, false) {
      tab.type("Family's name", okafor.name)
      tab.type("Phone or email", okafor.contact)
      tab.type("Notes", okafor.note)
    }

    if each(some("3"), some("5"), none) is some(number) { tab.type(how_many, number) }
    left = entries(tab)
    for trip in Trip.all {
      trip.make(tab, cy)
      expect (trip, entries(tab)) == (trip, left) and tab.texts(css("#notices *")).is_empty()
    }
  })
}
