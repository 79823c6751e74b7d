import test_tabs
import server/scenarios
import ./account { signed_in }
import ./main { play }

test "a coordinator sets the time zone, which decides what day it is" with scenarios, test_tabs {
  play(() => {
    admin = signed_in("admin")
    tab = admin.open_tab("/")
    tab.click("Set its time zone.")
    expect tab.is_visible("In the workshop it's Monday, March 1, 2027 (UTC).")

    // At 9:00 in London it's still the evening before in Hawaii.
    tab.type("Time zone", "honol")
    tab.click("Pacific/Honolulu")
    tab.click("Set time zone")
    expect tab.is_visible("In the workshop it's Sunday, February 28, 2027 (Pacific/Honolulu).")
    tab.click("Overview")
    expect not tab.is_visible("Set its time zone.")

    expect admin.send(Server.workshop.set_time_zone("Mars/Olympus")) fails e
      and e.message == "Choose a time zone from the list."
  })
}
