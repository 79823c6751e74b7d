import random { Rng }
import test_tabs { css, open_tab }
import server/scenarios { TestClient, anonymous, becomes_true, checkpoint, wait }
import ./account
import ./helpers {
  add_shift, booking_for, canceled_days, donate, families_at_risk, id_of, invited, join_by_form,
  mailed_code, march, signed_in,
}
import ./main { play }
import ./people
import ./promises
import ./reset
import ./roles { Role }
import ./setups { Workshop, empty_workshop }
import ./shifts

test "a coordinator invites a caseworker, changes their role, and disables them"
    with scenarios, test_tabs {
  play(() => {
    (office, since) = (signed_in("admin").open_tab("/account"), checkpoint())
    office.click("People")
    office.click("Invite someone")
    office.type("Their name", "ann")
    office.type("Their email", "ann@example.com")
    office.type("Their role", "caseworker")
    office.click("Send invitation")
    anonymous().send(Server.reset.set_password(mailed_code("ann", since), "a-password"))

    ann = signed_in("ann")
    expect ann.send(Server.account.me()).duties == [:look, :casework]
    office.click("Manage ann@example.com")
    office.click("Make volunteer")
    expect ann.send(Server.account.me()).duties == [:look, :repair]
    office.click("Manage ann@example.com")
    office.click("Disable")
    expect ann.send(Server.account.me()) fails e and e.kind is :signed_out
  })
}

test "someone who joins sees nothing until a coordinator lets them in" with scenarios, test_tabs {
  play(() => {
    tab = open_tab("/")
    join_by_form(tab, "ann")
    expect tab.has_text(css("main"), "A coordinator has to let you in first.")
    expect tab.count(css(".alert")) == 0

    office = signed_in("admin").open_tab("/people")
    office.click("Let in ann@example.com")
    office.click("Make volunteer")
    expect becomes_true(30s, () => tab.is_enabled("Laptops"))
  })
}

test "only a coordinator can invite someone or give a role" with scenarios {
  play(() => {
    ann = invited("ann", each(:waiting, :volunteer, :caseworker))
    ann_id = id_of(signed_in("admin"), "ann")
    inviting = Server.people.invite("cy", "cy@example.com", :volunteer)
    expect ann.send(inviting) fails e and e.kind is :forbidden
    expect ann.send(Server.people.set_role(ann_id, :coordinator)) fails e and e.kind is :forbidden
  })
}

test "a coordinator can disable another, even the first, but not themselves" with scenarios {
  play(() => {
    (ann, first) = (invited("ann", :coordinator), signed_in("admin"))
    ann.send(Server.people.set_disabled(id_of(ann, "admin"), true))
    expect first.send(Server.people.list()) fails e and e.kind is :signed_out
    expect ann.send(Server.people.set_disabled(id_of(ann, "ann"), true)) fails e
      and e.kind is :forbidden
  })
}

// ## Asking before shifts are canceled

// Either of Ann's two shifts would finish Okafor's laptop in time.
fn okafor_relies_on_ann() -> Workshop {
  Workshop { ann, cy } = empty_workshop()
  _ = (donate(ann, :b, 3), add_shift(ann, 2, 3), add_shift(ann, 5, 3))
  _ = cy.send(booking_for("Okafor", :b, 6))
  Workshop { ann, cy }
}

test "a coordinator is warned before someone's shifts are canceled, and can back out"
    with scenarios, test_tabs {
  play(() => {
    (Workshop { ann, .. }, admin) = (okafor_relies_on_ann(), signed_in("admin"))
    button = each("Disable", "Make caseworker")
    office = admin.open_tab("/people")
    office.click("Manage ann@example.com")
    office.click(button)
    expect office.is_visible(
      "2 shifts will be canceled, and that can't be undone. 1 promise that's on track would then be at risk."
    )

    office.click("Go back")
    expect signed_in("ann").send(Server.account.me()).role is :volunteer
    expect canceled_days(ann).is_empty() and families_at_risk(admin).is_empty()

    office.click(button)
    office.click("Cancel shifts and continue")
    expect canceled_days(admin) == [march(2), march(5)] and families_at_risk(admin) == ["Okafor"]
    badge = if button == "Disable" { "disabled" } else { "caseworker" }
    expect office.is_visible(css(".badge", text: badge)) and office.count(css("dialog")) == 0
  })
}

test "a change that cancels no shift takes one click" with scenarios, test_tabs {
  play(() => {
    (Workshop { ann, .. }, admin, bo) = (okafor_relies_on_ann(), signed_in("admin"), invited("bo"))
    bo.send(Server.shifts.cancel(add_shift(bo, 3, 3)))
    office = admin.open_tab("/people")
    office.click("Manage ann@example.com")
    office.click("Make coordinator")
    expect ann.send(Server.account.me()).role is :coordinator
    office.click("Manage bo@example.com")
    office.click("Disable")
    expect bo.send(Server.account.me()) fails e and e.kind is :signed_out
    expect canceled_days(admin) == [march(3)]
  })
}

test "confirming doesn't enable someone whom another coordinator has just disabled"
    with scenarios, test_tabs {
  play(() => {
    (_, admin, bo) = (okafor_relies_on_ann(), signed_in("admin"), invited("bo", :coordinator))
    office = admin.open_tab("/people")
    office.click("Manage ann@example.com")
    office.click("Disable")
    bo.send(Server.people.set_disabled(id_of(bo, "ann"), true))
    wait(5s)
    office.click("Cancel shifts and continue")
    expect admin.send(Server.people.list()).filter(it => it.is_disabled).map(it => it.name)
      == ["ann"]
  })
}

// Some of Ann's shifts are canceled, over, under way or too far off for the forecast, and some
// promises are already at risk.
fn draw_shifts_and_promises(admin: TestClient, ann: TestClient, edit rng: Rng) {
  days = [1, 2, 4, 5, 90].filter(_ => rng.chance(0.6))
  ids = days.map(day => add_shift(ann, day, 3)) + [add_shift(admin, 3, 3)]
  for _ in 0..3 {
    _ = donate(admin, :b, 3)
    _ = admin.post_call(booking_for("Family", :b, rng.between(3, 7)))
  }

  for id in ids {
    if rng.chance(0.25) { admin.send(Server.shifts.cancel(id)) }
  }

  wait(2h * rng.below(3))
}

// It finds the buttons by itself, so it covers any that's added later.
test "no button cancels a shift without asking, and the question says just what it does" (seed: u32)
    with scenarios, test_tabs {
  set_time_limit(5m)
  play(() => {
    var rng = random.new(seed)
    (admin, ann) =
      (signed_in("admin"), invited("ann", [Role.volunteer, :coordinator][rng.below(2)]))
    draw_shifts_and_promises(admin, ann, edit rng)
    (canceled, was_open) = (canceled_days(admin), admin.send(Server.promises.open()))

    office = admin.open_tab("/people")
    office.click("Manage ann@example.com")
    buttons = office.texts(css("dialog button"))
    office.click(buttons[rng.below(buttons.size)])
    expect canceled_days(admin) == canceled
    if not office.is_visible("Go back") { return }

    question = office.screen()
    office.click("Cancel shifts and continue")
    shifts_lost = canceled_days(admin).size - canceled.size
    flagged = admin.send(Server.promises.open()).count(it => {
      it.status is :at_risk
        and was_open.any(was => was.number == it.number and was.status is not :at_risk)
    })

    expect shifts_lost > 0
    expect question.contains("{shifts_lost.with_noun("shift", "shifts")} will be canceled")
    expect question.contains("{flagged.with_noun("promise that's", "promises that are")} on track")
  })
}
