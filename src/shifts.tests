import tasks
import test_tabs { css }
import server/scenarios { wait }
import ./helpers { add_shift, at, cancel_shift, canceled_days, id_of, invited, march, signed_in }
import ./main { play }
import ./people

test "a volunteer enters a weekly shift, and cancels one week" with scenarios, test_tabs {
  play(() => {
    _ = add_shift(invited("bo"), 3, 2)
    tab = invited("ann").open_tab("/shifts")
    tab.click("Add a shift on Tuesday, March 2, 2027")
    tab.type("From", "13:00")
    tab.type("Until", "16:30")
    tab.type("Repeat", "3")
    tab.click("Add it")
    expect tab.texts(css(".week-total")) == ["5h 30m", "3h 30m", "3h 30m", "0h"]
    expect tab.texts(css(".shift strong")) == ["You", "bo", "You", "You"]
    expect tab.texts(css(".day:has(.shift) .day-name span"))
      == ["Tue 2", "Wed 3", "Tue 9", "Tue 16"]
    expect tab.texts(css(".shift span"))[..2] == ["1:00 PM · 3h 30m", "10:00 AM · 2h"]

    tab.click("Your shift on Tue, Mar 9 at 1:00 PM")
    tab.click("Cancel this shift")
    expect tab.texts(css(".week-total")) == ["5h 30m", "0h", "3h 30m", "0h"]
  })
}

test "a shift that's backward, past, far off or on top of another is refused" with scenarios {
  play(() => {
    ann = invited("ann")
    _ = add_shift(ann, 9, 4)
    refusals: List<(Int, Int, Int, Text)> = [
      (2, 12, 12, "A shift has to end after it starts."),
      (0, 10, 12, "That day has passed."),
      (1, 8, 12, "That time has passed. Enter just the part that's to come."),
      (368, 10, 12, "Enter shifts up to a year ahead."),
      (2, 13, 15, "You already have a shift at that time on March 9."),
    ]

    for (day, starts, ends, message) in refusals {
      expect ann.send(Server.shifts.add(march(day), at(starts), at(ends), 2)) fails e
        and e.message == message
    }

    expect ann.send(Server.shifts.rota()).shifts.size == 1

    // One shift may start as another ends, and a canceled one is out of the way.
    ann.send(Server.shifts.add(march(9), at(14), at(15)))
    ann.send(Server.shifts.cancel(add_shift(ann, 10, 2)))
    _ = add_shift(ann, 10, 1)
  })
}

test "only its volunteer or a coordinator can cancel a shift" with scenarios, test_tabs {
  play(() => {
    id = add_shift(invited("ann"), 2, 4)
    other = invited("bo", each(:volunteer, :caseworker))
    tab = other.open_tab("/shifts")
    tab.click("ann's shift on Tue, Mar 2 at 10:00 AM")
    expect not tab.is_visible("Cancel this shift")
    expect other.send(Server.shifts.cancel(id)) fails e and e.kind is :forbidden

    signed_in("admin").send(Server.shifts.cancel(id))
    expect canceled_days(other) == [march(2)]
  })
}

test "a shift that's over can't be canceled" with scenarios {
  play(() => {
    ann = invited("ann")
    id = add_shift(ann, 1, 2)
    wait(3h)
    expect not ann.send(Server.shifts.rota()).shifts[0].may_cancel
    expect ann.send(Server.shifts.cancel(id)) fails e and e.message == "That shift is already over."
  })
}

test "a shift that's over or canceled says so, and has no button to cancel it"
    with scenarios, test_tabs {
  play(() => {
    ann = invited("ann")
    _ = (add_shift(ann, 1, 3), add_shift(ann, 2, 3))
    cancel_shift(ann, 2)
    wait(5h)
    (shift, effect) = each(
      ("Your shift on Mon, Mar 1 at 10:00 AM", "This shift is over."),
      (
        "Canceled: Your shift on Tue, Mar 2 at 10:00 AM",
        "This shift was canceled, and no promise is at risk because of it.",
      ),
    )
    tab = ann.open_tab("/shifts")
    tab.click(shift)
    expect tab.texts(css("dialog .alert")) == [effect] and not tab.is_visible("Cancel this shift")
  })
}

test "someone who stops volunteering loses their upcoming shifts" with scenarios {
  play(() => {
    (ann, admin) = (invited("ann"), signed_in("admin"))
    ann_id = id_of(admin, "ann")
    _ = (add_shift(ann, 1, 1), add_shift(ann, 2, 4), add_shift(invited("bo"), 3, 4))
    wait(3h)
    admin.send(Server.people.set_role(ann_id, :coordinator))
    expect canceled_days(admin).is_empty()

    if each(true, false) {
      admin.send(Server.people.set_disabled(ann_id, true))
    } else {
      admin.send(Server.people.set_role(ann_id, :caseworker))
    }

    expect canceled_days(admin) == [march(2)]
  })
}

test "a shift that's sent as its volunteer becomes a caseworker isn't counted on" with scenarios {
  play(() => {
    (ann, admin) = (invited("ann"), signed_in("admin"))
    ann_id = id_of(admin, "ann")
    simulate(only: [], () => {
      replies = tasks.map_index(2, i => {
        if i == 0 {
          return admin.post_call(Server.people.set_role(ann_id, :caseworker))
        }

        ann.post_call(Server.shifts.add(march(3), at(10), at(12)))
      })

      expect replies[0].status() == 200 and replies[1].status() is 200 | 403
      expect admin.send(Server.shifts.rota()).shifts.all(it => it.is_canceled)
    })
  })
}
