import test_tabs { css }
import server/scenarios { wait }
import ./helpers { column_texts, donate, invited, march, scrap }
import ./main { play }

test "a volunteer records a laptop, and is told of each mistake" with scenarios, test_tabs {
  play(() => {
    tab = invited("ann").open_tab("/laptops")
    expect tab.is_visible("No laptops are waiting for repair.")
    tab.click("Record a laptop")
    tab.type("Make and model", "Dell Latitude")
    tab.type("Grade", "a")
    tab.type("Hours of work left", "1.1")
    tab.click("Record it")
    expect tab.is_visible("Enter 0 to 100 hours, in quarters such as 1.25.")
    tab.type("Hours of work left", "2.5")
    tab.type("Donated on", "2027-03-02")
    tab.click("Record it")
    expect tab.is_visible("A laptop can't be donated in the future.")
    tab.type("Donated on", "2027-03-01")
    tab.click("Record it")

    expect tab.is_visible("Recorded. Label it L-001.")
    expect tab.texts(css("tbody tr > *"))[..5]
      == ["L-001", "Dell Latitude", "A", "Mar 1, 2027", "2h 30m"]
  })
}

test "each tab lists its laptops, with the oldest donation first in line"
    with scenarios, test_tabs {
  play(() => {
    ann = invited("ann")
    _ = donate(ann, :a, 3, donated_on: march(1))
    for hours_left in [2, 0, 1] { _ = donate(ann, :b, Hours.units(hours_left * 100)) }
    scrap(ann, donate(ann, :c, 4))

    tab = ann.open_tab("/laptops")
    expect column_texts(tab, 1) == ["L-002", "L-004", "L-001"]
    tab.click("Finished (1)")
    expect column_texts(tab, 1) == ["L-003"]
    tab.click("Gone")
    expect column_texts(tab, 1) == ["L-005"] and column_texts(tab, 5) == ["Scrapped"]
  })
}

test "a laptop is recorded once, whatever the network does" with scenarios, test_tabs {
  play(() => {
    ann = invited("ann")
    tab = ann.open_tab("/laptops")
    tab.click("Record a laptop")
    tab.type("Make and model", "Dell Latitude")
    tab.type("Hours of work left", "2")
    tab.set_network(each(:lost_request(1), :lost_reply(1)))
    tab.click("Record it")
    wait(45s)
    expect ann.send(Server.laptops.in_stock()).size == 1
  })
}

test "a volunteer corrects a laptop, scraps it and brings it back" with scenarios, test_tabs {
  play(() => {
    ann = invited("ann")
    tab = ann.open_tab("/laptops/{donate(ann, :b, 2)}")
    tab.click("Edit")
    tab.type("Grade", "c")
    tab.click("Save")
    expect tab.texts(css(".stats dd"))[0] == "C"

    tab.click("Scrap")
    tab.click("Scrap it")
    expect tab.is_visible("Scrapped") and ann.send(Server.laptops.in_stock()).is_empty()
    tab.click("Bring it back")
    expect ann.send(Server.laptops.in_stock()).size == 1
  })
}

test "a correction from a screen that's behind doesn't undo someone else's" with scenarios {
  play(() => {
    (ann, bo) = (invited("ann"), invited("bo"))
    seen = ann.send(Server.laptops.one(donate(ann, :b, 2))).details
    _ = bo.send(Server.laptops.correct(1, Edit.of(seen, LaptopDetails { ..seen, grade: :c })))
    late = Server.laptops.correct(1, Edit.of(seen, LaptopDetails { ..seen, note: "No charger" }))
    expect ann.send(late) fails e and e.code == "changed_elsewhere"
  })
}

test "a caseworker sees the laptops, with no way to change them" with scenarios, test_tabs {
  play(() => {
    cy = invited("cy", :caseworker)
    number = donate(invited("ann"), :b, 2)
    tab = cy.open_tab("/laptops")
    expect column_texts(tab, 1) == ["L-001"] and not tab.is_visible("Record a laptop")
    tab.click("L-001")
    expect not tab.is_visible("Edit")
      and not tab.is_visible("Scrap")
      and not tab.is_visible("Log work")
    expect donate(cy, :a, 0) fails e and e.kind is :forbidden
    expect scrap(cy, number) fails e and e.kind is :forbidden
  })
}
