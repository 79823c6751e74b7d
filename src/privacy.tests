// Volunteers use the same computers. test/shared_computer.py reads what Chromium really keeps.
import test_tabs { BrowserTab, css }
import server/scenarios
import ./helpers { booking_for, donate, joining }
import ./main { play }
import ./setups { Workshop, empty_workshop }

// Returns how many fields there are for text.
fn check_fields(tab: BrowserTab) -> Int {
  field = ":is(textarea, input:not([type=checkbox], [type=radio]))"
  fields = tab.count(css(field))

  // One attribute stops the page from storing it, and the other stops the browser.
  expect tab.count(css("[data-never-store] {field}")) == fields
  expect tab.count(css("{field}[autocomplete=off], form[autocomplete=off] {field}")) == fields
  fields
}

test "no field on a screen about families, or in any of its dialogs, is kept on the computer"
    with scenarios, test_tabs {
  play(() => {
    Workshop { ann, cy } = empty_workshop()
    _ = (donate(ann, :b, 0), cy.send(booking_for("Okafor", :b, 3)), cy.send(joining("Haddad", :a)))
    address = each(
      "/promises",
      "/promises?part=closed",
      "/promises/new",
      "/promises/1",
      "/waiting-list",
      "/waiting-list/1",
    )

    tab = cy.open_tab(address)
    var most = check_fields(tab)
    buttons = "main header button"
    for label in tab.texts(css(buttons)) {
      tab.click(css(buttons, text: label))
      most = max(most, check_fields(tab))
      tab.reload()
    }

    expect most > 0
  })
}
