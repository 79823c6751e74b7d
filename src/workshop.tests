import test_tabs
import server/scenarios { wait }
import ./helpers { add_shift, at, booking_for, donate, earliest_days, march, signed_in }
import ./main { play }
import ./setups { Workshop, empty_workshop }
import ./shifts

test "a coordinator sets the time zone, which decides what day it is" with scenarios, test_tabs {
  play(() => {
    admin = signed_in("admin")
    tab = admin.open_tab("/")
    tab.click("Set its time zone.")
    expect tab.is_visible("In the workshop it's Monday, March 1, 2027 (UTC).")

    // At 9:00 in London it's still the evening before in Hawaii.
    tab.type("Time zone", "honol")
    tab.click("Pacific/Honolulu")
    tab.click("Set time zone")
    expect tab.is_visible("In the workshop it's Sunday, February 28, 2027 (Pacific/Honolulu).")
    tab.click("Overview")
    expect not tab.is_visible("Set its time zone.")

    expect admin.send(Server.workshop.set_time_zone("Mars/Olympus")) fails e
      and e.message == "Choose a time zone from the list."
  })
}

test "shifts end, and days begin, by the workshop's clock" with scenarios {
  play(() => {
    admin = signed_in("admin")
    _ = (donate(admin, :b, 1), add_shift(admin, 1, 1), donate(admin, :c, 0))
    expect earliest_days(admin)[..2] == [march(1), march(2)]

    // In Tokyo it's 18:00, and the shift from 10:00 is over.
    admin.send(Server.workshop.set_time_zone("Asia/Tokyo"))
    expect earliest_days(admin)[..2] == [march(1), none]
    wait(6h)
    expect admin.send(booking_for("Diaz", :c, 1)) fails e and e.message == "That day has passed."
  })
}

test "a shift is as long as the wall clock shows, on the night when it goes forward"
    with scenarios {
  play(() => {
    Workshop { ann, cy } = empty_workshop()
    signed_in("admin").send(Server.workshop.set_time_zone("Europe/London"))
    _ = donate(ann, :b, 3)
    ann.send(Server.shifts.add(march(28), at(0), at(3)))
    expect ann.send(Server.shifts.rota()).shifts.map(it => it.minutes) == [180]
    expect earliest_days(cy) == [march(29), march(29), none]
  })
}
