import test_tabs { BrowserTab, css, open_blank_tab }
import time { Date }
import server/scenarios { TestClient, wait }
import ./helpers {
  add_shift, booking_for, column_texts, donate, families_at_risk, invited, log_work, march, scrap,
  sign_in_by_form,
}
import ./laptops
import ./main { play }
import ./setups { Workshop, empty_workshop }
import ./shifts

fn ready_dates(client: TestClient) -> List<Date?> {
  client.send(Server.laptops.in_stock()).map(laptop => laptop.ready_on)
}

test "the list says when each laptop will be ready, and follows the shifts"
    with scenarios, test_tabs {
  play(() => {
    (ann, bo) = (invited("ann"), invited("bo"))
    _ = (donate(ann, :a, 3, donated_on: march(1)), donate(ann, :b, 4), donate(ann, :c, 1))
    _ = (add_shift(ann, 2, 2), add_shift(bo, 2, 2), add_shift(ann, 5, 3))
    tab = ann.open_tab("/laptops")
    expect column_texts(tab, 1) == ["L-002", "L-003", "L-001"]
    expect column_texts(tab, 6) == ["Wed, Mar 3", "Sat, Mar 6", "Needs more shifts"]

    id = add_shift(bo, 4, 1)
    wait(5s)
    expect column_texts(tab, 6) == ["Wed, Mar 3", "Fri, Mar 5", "Sat, Mar 6"]
    bo.send(Server.shifts.cancel(id))
    scrap(bo, 2)
    wait(5s)
    expect column_texts(tab, 6) == ["Wed, Mar 3", "Wed, Mar 3"]
    tab.click("L-001")
    expect tab.texts(css(".stats dd:first-of-type")) == ["A", "3h", "Wed, Mar 3"]
  })
}

test "a volunteer logs work until a laptop is finished" with scenarios, test_tabs {
  play(() => {
    ann = invited("ann")
    tab = ann.open_tab("/laptops/{donate(ann, :b, 3)}")
    tab.click("Log work")
    tab.type("Hours you worked", "1.25")
    expect tab.value("Hours of work left") == "1.75"
    tab.type("Hours of work left", "2")
    tab.type("What you did", "New battery")
    tab.click("Log it")
    expect tab.texts(css(".stats dd:first-of-type")) == ["B", "2h", "Not yet known"]

    tab.click("Log work")
    tab.type("Hours you worked", "2.5")
    tab.click("Log it")
    expect tab.texts(css(".stats dd:first-of-type")) == ["B", "0h", "Now"]
    expect tab.texts(css(".history strong")) == ["ann worked 2h 30m", "ann worked 1h 15m"]
    expect tab.texts(css(".history .badge")) == ["Finished", "2h left"]
    expect tab.is_visible("New battery")
  })
}

// Ann presses "Log work" on L-001, in a browser that's set to that language.
fn open_log(language: Str) -> BrowserTab {
  tab = open_blank_tab()
  tab.set_language(language)
  tab.visit("/laptops/1")
  sign_in_by_form(tab, "ann", "a-password")
  tab.click("Log work")
  tab
}

// The minutes worked and the minutes left of each entry for L-001, newest first.
fn logged(client: TestClient) -> List<(Int, Int)> {
  client.send(Server.work.history(1)).map(it => (it.minutes_worked, it.minutes_left))
}

test "hours that are typed with a decimal comma come off the laptop" with scenarios, test_tabs {
  play(() => {
    Workshop { ann, cy } = empty_workshop()
    _ = (donate(ann, :b, 3), add_shift(ann, 1, 3), cy.send(booking_for("Okafor", :b, 2)))
    wait(2h + 30m)
    tab = open_log("de-DE")
    (worked, left, minutes) = each(
      ("1,5", "", (90, 90)),
      ("1.5", "", (90, 90)),
      ("0,25", "", (15, 165)),
      ("1,5", "2", (90, 120)),
    )

    tab.type("Hours you worked", worked)
    if left != "" { tab.type("Hours of work left", left) }
    tab.click("Log it")
    expect logged(ann) == [minutes]
    expect families_at_risk(cy).is_empty() == (left == "")
  })
}

test "in English a comma is refused, and a full-width digit comes off the laptop"
    with scenarios, test_tabs {
  play(() => {
    ann = invited("ann")
    _ = donate(ann, :b, 3)
    tab = open_log("en-US")
    tab.type("Hours you worked", "1,5")
    tab.click("Log it")
    expect logged(ann).is_empty() and tab.count(css(".field-error")) == 1
    tab.type("Hours you worked", "１")
    tab.click("Log it")
    expect logged(ann) == [(60, 120)]
  })
}

// A browser's language, and the zero and the decimal mark that someone might type in it.
table Writing  | language: Str | zero: Char | mark: Str {
  english      | "en-US"       | '0'        | "."
  full_width   | "en-US"       | '０'       | "．"
  stray_comma  | "en-US"       | '0'        | ","
  german       | "de-DE"       | '0'        | ","
  german_point | "de-DE"       | '0'        | "."
  french       | "fr-FR"       | '0'        | ","
  japanese     | "ja-JP"       | '０'       | "."
  arabic       | "ar-EG"       | '٠'        | "٫"
  persian      | "fa-IR"       | '۰'        | "٫"
}

fn Writing.spell(self, plain: Str) -> Text {
  var spelled = ""
  for c in plain.chars {
    if c.to_digit(10) is some(digit) {
      spelled.push_char(Char.of(Int(@zero) + digit) else never)
    } else if c == '.' {
      spelled.add(@mark)
    } else {
      spelled.push_char(c)
    }
  }

  spelled
}

test "however hours are written, those that are saved as worked come off the laptop"
    with scenarios, test_tabs {
  play(() => {
    ann = invited("ann")
    _ = donate(ann, :b, 12)
    writing = each(Writing.all)
    tab = open_log(writing.language)

    // The last is more than the laptop has left by then.
    var left = 12 * 60
    for (amount, worked) in [
      ("0", 0), ("1", 60), ("0.25", 15), (" 1.5 ", 90), ("02.75", 165), ("1.50", 90),
      ("10.25", 615),
    ] {
      tab.type("Hours you worked", "3")
      tab.type("Hours you worked", writing.spell(amount))
      before = logged(ann)
      tab.click("Log it")
      if writing is :stray_comma and amount.has('.') {
        expect logged(ann) == before and tab.count(css(".field-error")) == 1
      } else {
        left = max(0, left - worked)
        expect logged(ann) == [(worked, left)] + before
        if left > 0 { tab.click("Log work") }
      }
    }
  })
}

test "the hours left follow a colleague's work and a corrected amount, until they're typed"
    with scenarios, test_tabs {
  play(() => {
    (ann, bo) = (invited("ann"), invited("bo"))
    _ = donate(ann, :b, 5)
    tab = open_log("de-DE")
    tab.type("Hours you worked", "1,1")
    tab.click("Log it")
    expect tab.is_visible("Enter 0 to 100 hours, in quarters such as 1.25.")
    expect tab.value("Hours you worked") == "1,1" and tab.value("Hours of work left") == "5"

    tab.type("Hours you worked", "1,5")
    log_work(bo, 1, 1, 4)
    wait(5s)
    tab.click("Log it")  // This is stopped, since the laptop has changed.
    expect logged(ann) == [(60, 240)] and tab.value("Hours of work left") == "2.5"

    tab.type("Hours of work left", "3")
    tab.type("Hours you worked", "0,5")
    tab.click("Log it")
    expect logged(ann) == [(30, 180), (60, 240)] and tab.texts(css("#notices *")).is_empty()
  })
}

test "work that's logged during a shift isn't counted twice" with scenarios {
  play(() => {
    (ann, bo) = (invited("ann"), invited("bo"))
    _ = (donate(ann, :b, 2), donate(ann, :b, 2), donate(ann, :b, 2))
    _ = (add_shift(ann, 1, 4), add_shift(ann, 3, 2))
    expect ready_dates(ann) == [march(2), march(2), march(4)]
    wait(3h)
    log_work(ann, 1, 2, 0)
    expect ready_dates(ann) == [march(1), march(2), march(4)]

    // Bo has dropped in with no shift, so his work is extra.
    log_work(bo, 2, 2, 0)
    expect ready_dates(ann) == [march(1), march(1), march(2)]
  })
}

test "work that's logged before a shift begins leaves the shift whole" with scenarios {
  play(() => {
    ann = invited("ann")
    _ = (donate(ann, :b, 3), add_shift(ann, 1, 2))
    log_work(ann, 1, 1, 2)
    expect ready_dates(ann) == [march(2)]
  })
}

test "hours that nobody has logged are dropped when the shift ends" with scenarios {
  play(() => {
    ann = invited("ann")
    _ = (donate(ann, :b, 2), add_shift(ann, 1, 2), add_shift(ann, 3, 2))
    wait(2h + 55m)
    expect ready_dates(ann) == [march(2)]
    wait(10m)
    expect ready_dates(ann) == [march(4)]
  })
}

test "work isn't logged from a screen that's behind, or on a scrapped laptop" with scenarios {
  play(() => {
    (ann, bo) = (invited("ann"), invited("bo"))
    seen = Seen.of(ann.send(Server.laptops.one(donate(ann, :b, 4))).condition)
    log_work(bo, 1, 3, 1)
    expect ann.send(Server.work.log(seen, 1, 3)) fails e and e.code == "changed_elsewhere"
    scrap(bo, 1)
    expect log_work(ann, 1, 1, 0) fails e and e.message == "That laptop has been scrapped."
  })
}
