// Scenes run the real main on a simulated network, disk and clock.
import test_tabs { css }
import server/scenarios
import ./helpers { joined, signed_in }
import ./setups { empty_workshop }

// Starts the server and runs a scene.
pub fn play(scene: fn()) {
  play_with(["ADMIN_EMAIL=admin@example.com", "ADMIN_PASSWORD=a-password"], scene)
}

fn play_with(admin: [Str], scene: fn()) {
  mail: [Str] = [
    "SMTP={scenarios.mail_relay_address("smtp")}",
    "MAIL_FROM=app@example.com",
    "SITE_URL=https://app.example",
  ]

  scenarios.run(main, settings: admin + mail, scene)
}

test "a server with no coordinator tells a newcomer how to get one" with scenarios, test_tabs {
  play_with([], () => {
    expect joined("ann").open_tab("/").has_text(css(".alert"), "This site has no coordinator yet.")
  })
}

test "each link in the menu opens its screen, and is marked as current" with scenarios, test_tabs {
  play(() => {
    tab = signed_in("admin").open_tab("/account")
    for name in [
      "Overview", "Promises", "Waiting list", "Laptops", "Shifts", "People", "Settings",
    ] {
      tab.click(css("nav a", text: name))
      expect tab.texts(css("h1")) == [name] and tab.texts(css("header [aria-current]")) == [name]
    }
  })
}

test "an address with an unknown number says what's missing" with scenarios, test_tabs {
  play(() => {
    (address, heading) = each(
      ("/promises/99", "There's no promise with that number."),
      ("/waiting-list/99", "No family on the list has that number."),
      ("/laptops/99", "There's no laptop with that number."),
    )
    expect empty_workshop().cy.open_tab(address).texts(css("h1")) == [heading]
  })
}

// Keep this and README.md's "A first promise" the same.
test "the example in README.md runs as shown" with scenarios, test_tabs {
  play(() => {
    tab = signed_in("admin").open_tab("/")
    tab.click("Laptops")
    tab.click("Record a laptop")
    tab.type("Make and model", "ThinkPad T480")
    tab.type("Hours of work left", "3")
    tab.click("Record it")
    expect tab.is_visible("L-001") and tab.is_visible("Needs more shifts")

    for label in ["Shifts", "Add a shift", "Add it"] { tab.click(label) }
    expect tab.is_visible("Your shift on Tue, Mar 2 at 10:00 AM")

    for label in ["Promises", "Book a pickup", "B or better"] { tab.click(label) }
    expect tab.texts(css(".earliest"))[1] == "From Wed, Mar 3"
    tab.click("Wednesday, March 3, 2027")
    tab.type("Family's name", "Okafor")
    tab.click("Book it")
    expect tab.is_visible("Promise 1") and tab.is_visible("On track")

    tab.click("Shifts")
    tab.click("Your shift on Tue, Mar 2 at 10:00 AM")
    expect tab.is_visible("Canceling it would put 1 promise at risk.")
    tab.click("Cancel this shift")

    tab.click("Promises")
    expect tab.is_visible("1 promise is at risk") and tab.texts(css(".risk strong")) == ["Okafor"]
    expect tab.is_visible("No suitable laptop is in the forecast.")
    expect tab.is_visible("Coordinator's shift on Tue, Mar 2 was canceled.")
  })
}
