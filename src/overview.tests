import test_tabs { BrowserTab, css }
import server/scenarios { wait }
import ./helpers {
  add_shift, booking_for, cancel_shift, column_texts, donate, invited, joined, joining, pausing,
  removing, signed_in,
}
import ./main { play }
import ./setups { Workshop, empty_workshop, small_workshop }

// The small workshop has a second C on the shelf, and a B that no shift reaches. Ann has canceled
// Friday, so the A that was promised for the 6th waits for her shift on the 7th.
fn busy_workshop() -> Workshop {
  workshop = small_workshop()
  Workshop { ann, cy } = workshop
  _ = (donate(ann, :c, 0), donate(ann, :b, 2.5))
  for call in [
    booking_for("Okafor", :a, 6), booking_for("Novak", :b, 4), booking_for("Diaz", :c, 1),
  ] {
    _ = cy.send(call)
  }

  cancel_shift(ann, 5)
  _ = add_shift(ann, 7, 4)
  workshop
}

// Reads how tall one part of the chart is drawn on that day in March, in percent.
fn height(tab: BrowserTab, day: Int, part: Str) -> Int {
  style = tab.attribute(css(".column:nth-child({day}) {part}"), "style") else panic("no style")
  number = style.cut(':').1?.cut('%').0.trim() else panic("no height")
  number.to_float()?.round().to_int() else panic("not a number")
}

fn heights(tab: BrowserTab, part: Str) -> List<Int> {
  List.filled_by(8, i => height(tab, i + 1, part))
}

test "the figures add up the laptops, the hours and the promises" with scenarios, test_tabs {
  play(() => {
    Workshop { ann, .. } = busy_workshop()
    _ = add_shift(ann, 57, 5)  // This is too late for the forecast.
    expect ann.open_tab("/").texts(css(".stats dd")) == [
      "2",
      "Ready to hand over",
      "3",
      "8h 30m of work left",
      "7h",
      "1 laptop needs more shifts",
      "3",
      "1 at risk",
    ]
  })
}

test "the chart draws finished laptops by grade, and promises, day by day"
    with scenarios, test_tabs {
  play(() => {
    tab = busy_workshop().ann.open_tab("/")
    expect tab.texts(css(".tick")) == ["0", "1", "2", "3", "4"] and tab.count(css(".column")) == 29
    expect heights(tab, ".grade-c") == [50, 50, 50, 50, 50, 50, 50, 50]
    expect heights(tab, ".grade-b") == [0, 0, 25, 25, 25, 25, 25, 25]
    expect heights(tab, ".grade-a") == [0, 0, 0, 0, 0, 0, 0, 25]
    expect heights(tab, ".promised") == [25, 25, 25, 50, 50, 75, 75, 75]
    expect tab.count(css(".riser")) == 2
      and [4, 6].map(day => height(tab, day, ".riser")) == [50, 33]
    expect tab.count(css(".flag")) == 1 and tab.count(css(".column:nth-child(6) .flag")) == 1
    tab.hover(css(".column:nth-child(6)"))
    expect tab.texts(css(".readout"))
      == ["By Sat, Mar 6: 3 finished, 3 promised, 1 at risk that day"]

    tab.click("B or better")
    expect heights(tab, ".grade-c") == [0, 0, 0, 0, 0, 0, 0, 0]
    expect heights(tab, ".promised") == [0, 0, 0, 25, 25, 50, 50, 50]
    tab.click("8 weeks")
    expect tab.count(css(".column")) == 57
  })
}

test "the chart's numbers can be read as a table" with scenarios, test_tabs {
  play(() => {
    tab = busy_workshop().cy.open_tab("/")
    tab.click("B or better")
    tab.click("Show as a table")
    expect column_texts(tab, 1)[0] == "Mon, Mar 1"
    expect column_texts(tab, 2)[..8] == ["0", "0", "1", "1", "1", "1", "1", "2"]
    expect column_texts(tab, 3)[..8] == ["0", "0", "0", "1", "1", "2", "2", "2"]
    expect column_texts(tab, 4)[..8] == ["0", "0", "0", "0", "0", "1", "0", "0"]
  })
}

test "a new workshop's chart says what it's waiting for" with scenarios, test_tabs {
  play(() => {
    tab = invited("ann").open_tab("/")
    expect tab.texts(css(".stats dd:first-of-type")) == ["0", "0", "0h", "0"]
    expect tab.has_text(css(".chart"), "Nothing to chart yet.")
  })
}

test "each person's overview lists what they have coming up" with scenarios, test_tabs {
  play(() => {
    Workshop { ann, cy } = busy_workshop()
    _ = (add_shift(invited("bo"), 20, 1), joined("mal"))
    bench = ann.open_tab("/")
    expect bench.texts(css(".repairs li a"))
      == ["L-002 · ThinkPad T480", "L-003 · ThinkPad T480", "L-005 · ThinkPad T480"]
    expect bench.texts(css(".repairs .number")) == ["3h left", "3h left", "2h 30m left"]
    expect bench.texts(css(".my-shifts small")) == ["10:00 AM to 1:00 PM", "10:00 AM to 2:00 PM"]
    expect bench.texts(css(".my-shifts .badge")) == ["Needed for 1 promise"]
    expect not bench.has_text(css("body"), "Okafor")

    desk = cy.open_tab("/")
    expect desk.texts(css(".pickups li a")) == ["Diaz", "Novak", "Okafor"]
    expect desk.texts(css(".pickups small")) == ["Mon, Mar 1", "Thu, Mar 4", "Sat, Mar 6"]
    expect desk.texts(css(".risk strong")) == ["Okafor"]
    expect signed_in("admin").open_tab("/").is_visible("1 person is waiting to be let in.")
  })
}

test "the overview counts those who wait, and a volunteer sees just their grades"
    with scenarios, test_tabs {
  play(() => {
    Workshop { ann, cy } = empty_workshop()
    (bench, desk) = (ann.open_tab("/"), cy.open_tab("/"))
    expect bench.is_visible("No family is waiting.") and desk.is_visible("No family is waiting.")
    _ = (cy.send(joining("Okafor", :b)), cy.send(joining("Novak", :c)), donate(ann, :c, 0))
    wait(5s)
    expect desk.texts(css(".waiting-totals p")) == ["2 families wait, and 1 can be booked."]
    expect bench.texts(css(".waiting-totals p > :last-child"))
      == ["1 family waits for grade B or better", "1 family waits for any grade"]
    expect not bench.has_text(css("body"), "Okafor") and not bench.has_text(css("body"), "Novak")
    seen_by_ann = ann.send(Server.overview.get())
    expect seen_by_ann.waiting.bookable is none
    expect seen_by_ann.series.all(series => series.days.all(it => it.promised == 0))

    cy.send(pausing(cy, 2, true))
    _ = cy.send(joining("Diaz", :a))
    cy.send(removing(cy, 1))
    wait(5s)
    expect bench.texts(css(".waiting-totals p > :last-child"))
      == ["1 family waits for grade A", "1 family waits for any grade"]
    desk.click("2 families wait, and 0 can be booked.")
    expect desk.address() == "/waiting-list"
  })
}

test "a screen that's left open notices when a shift ends with no work logged"
    with scenarios, test_tabs {
  play(() => {
    Workshop { ann, cy } = empty_workshop()
    _ = (donate(ann, :b, 1), add_shift(ann, 1, 1), cy.send(booking_for("Novak", :b, 2)))
    wait(1h + 55m)
    tab = cy.open_tab("/")
    expect tab.count(css(".risk")) == 0
    wait(7m)
    expect tab.texts(css(".risk .cause")) == [
      "A laptop has changed, a shift's work hasn't been logged, or an older promise needs the laptop.",
    ]
  })
}
