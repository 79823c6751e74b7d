import random { Rng }
import server/scenarios { TestClient, wait }
import ../share/grades { Grade }
import ../share/hours { Hours }
import ./booking
import ./handover
import ./helpers {
  add_shift, booking_for, cancel_shift, donate, families_at_risk, handing, id_of, log_work, march,
  moving, scrap, seen_promise, signed_in,
}
import ./laptops
import ./main { play }
import ./people
import ./promises
import ./setups { Workshop, empty_workshop, small_workshop }
import ./shifts
import ./workshop

// Okafor was promised a laptop on the 3rd and Novak on the 6th, but Tuesday's shift was canceled.
// It's now Friday at noon, and Ann is about to finish the one that's been held for Novak.
fn okafor_is_let_down() -> Workshop {
  Workshop { ann, cy } = empty_workshop()
  _ = (donate(ann, :b, 3), donate(ann, :b, 3))
  _ = (add_shift(ann, 2, 3), add_shift(ann, 5, 3))
  _ = (cy.send(booking_for("Okafor", :b, 3)), cy.send(booking_for("Novak", :b, 6)))
  cancel_shift(ann, 2)
  wait(24h * 4 + 3h)
  expect families_at_risk(cy) == ["Okafor"]
  Workshop { ann, cy }
}

test "a family whose day has passed doesn't take the laptop of one that's on track" with scenarios {
  play(() => {
    Workshop { ann, cy } = okafor_is_let_down()
    if each(false, true) { wait(2h) }  // Ann's shift ends before she logs her work.
    log_work(ann, 1, 3, 0)
    expect families_at_risk(cy) == ["Okafor"]
    expect cy.send(handing(cy, 1, 1)) fails e and e.message == "Another promise depends on L-001."
    cy.send(handing(cy, 2, 1))
  })
}

test "a family that was let down is back on track once a laptop is free for it" with scenarios {
  play(() => {
    Workshop { ann, cy } = okafor_is_let_down()
    log_work(ann, 1, 3, 0)
    match each("repair", "cancel", "move") {
      "repair" => log_work(ann, 2, 3, 0)
      "cancel" => cy.send(Server.promises.cancel(seen_promise(cy, 2)))
      else => {
        _ = donate(ann, :c, 0)
        cy.send(moving(cy, 2, :c, 6))
      }
    }

    expect families_at_risk(cy).is_empty()
    cy.send(handing(cy, 1, 1))
  })
}

test "a family that didn't come isn't flagged ahead of a newer one" with scenarios {
  play(() => {
    Workshop { ann, cy } = small_workshop()
    _ = (cy.send(booking_for("Diaz", :c, 1)), cy.send(booking_for("Novak", :c, 9)))
    wait(24h)
    for number in [2, 3] { scrap(ann, number) }
    expect families_at_risk(cy) == ["Novak"]
  })
}

test "a family that didn't come, and is then flagged, counts as let down" with scenarios {
  play(() => {
    Workshop { ann, cy } = empty_workshop()
    _ = (donate(ann, :b, 0), donate(ann, :b, 0))
    _ = (cy.send(booking_for("Diaz", :b, 1)), cy.send(booking_for("Novak", :b, 9)))
    wait(24h)
    for number in [1, 2] { scrap(ann, number) }
    _ = donate(ann, :b, 0)
    expect families_at_risk(cy) == ["Diaz"]
  })
}

test "a change of time zone that brings a family's day back releases it at once" with scenarios {
  play(() => {
    Workshop { ann, cy } = empty_workshop()
    _ = (donate(ann, :b, 0), donate(ann, :b, 3), add_shift(ann, 7, 3))
    _ = (cy.send(booking_for("Okafor", :b, 3)), cy.send(booking_for("Novak", :b, 9)))
    scrap(ann, 1)
    wait(64h)  // until 1:00 on the 4th
    log_work(ann, 2, 3, 0)
    expect families_at_risk(cy) == ["Okafor"]

    signed_in("admin").send(Server.workshop.set_time_zone("America/Los_Angeles"))
    expect families_at_risk(cy) == ["Novak"]
    expect cy.send(Server.booking.offers_to_move(1)).by_grade[Int(Grade.b)].days.has(march(4))
    cy.send(moving(cy, 1, :b, 4))
  })
}

// ## Days when nothing is saved

test "a move is offered every day that it can have, once another family has been let down"
    with scenarios {
  play(() => {
    Workshop { ann, cy } = empty_workshop()
    _ = (donate(ann, :b, 0), donate(ann, :b, 0), donate(ann, :b, 3), add_shift(ann, 7, 3))
    for call in [
      booking_for("Diaz", :b, 5), booking_for("Okafor", :b, 3), booking_for("Novak", :b, 9),
    ] {
      _ = cy.send(call)
    }

    scrap(ann, 2)
    wait(72h)
    offer = cy.send(Server.booking.offers_to_move(1)).by_grade[Int(Grade.b)]
    expect offer.days == List.filled_by(56, i => march(5 + i))
    cy.send(moving(cy, 1, :b, 10))
    expect families_at_risk(cy) == ["Okafor"]
  })
}

// Without the shift of the 4th, the A is too late for Haddad and can go to Diaz. That frees the C
// on the shelf, which goes to Novak, since Okafor has been let down by then.
test "a shift isn't said to harm a family whose laptop is safe from one that was let down"
    with scenarios {
  play(() => {
    Workshop { ann, cy } = empty_workshop()
    _ = (donate(ann, :c, 0), donate(ann, :c, 0), donate(ann, :a, 3), donate(ann, :c, 6))
    admin = signed_in("admin")
    (thursday, _, _) = (add_shift(ann, 4, 3), add_shift(admin, 6, 3), add_shift(admin, 9, 3))
    _ = (cy.send(booking_for("Haddad", :a, 5)), cy.send(booking_for("Diaz", :c, 8)))
    _ = (cy.send(booking_for("Okafor", :c, 2)), cy.send(booking_for("Novak", :c, 12)))
    scrap(ann, 2)
    wait(48h)
    expect families_at_risk(cy) == ["Okafor"]
    expect cy.send(Server.impact.of_shift(thursday)).map(it => it.family) == ["Haddad"]
    expect admin.send(Server.people.loss_if_disabled(id_of(admin, "ann"))).promises == 1

    ann.send(Server.shifts.cancel(thursday))
    expect families_at_risk(cy) == ["Okafor", "Haddad"]
    scrap(ann, 1)
    novak = cy.send(Server.promises.one(4)).listed
    expect novak.status is :at_risk and novak.cause is none
  })
}

// Nobody comes to the shift of the 4th, which frees the C on the shelf in the same way. Okafor has
// been at risk after their day since the 3rd.
test "a family is noted as let down by the next save of any kind, and no sooner" with scenarios {
  play(() => {
    Workshop { ann, cy } = empty_workshop()
    _ = (donate(ann, :c, 0), donate(ann, :c, 0), donate(ann, :a, 3), donate(ann, :c, 6))
    for day in [4, 6, 9, 20, 21] { _ = add_shift(ann, day, 3) }
    _ = (
      donate(ann, :b, 0),
      donate(ann, :c, 1),
      donate(ann, :c, 1),
      cy.send(booking_for("Ito", :b, 1)),
    )
    _ = (cy.send(booking_for("Haddad", :a, 5)), cy.send(booking_for("Diaz", :c, 8)))
    _ = (cy.send(booking_for("Okafor", :c, 2)), cy.send(booking_for("Novak", :c, 12)))
    scrap(ann, 2)
    wait(48h)
    expect families_at_risk(cy) == ["Okafor"]

    save = each("nothing", "a shift", "a booking", "a handover")
    match save {
      "a shift" => _ = add_shift(ann, 30, 3)
      "a booking" => _ = cy.send(booking_for("Silva", :c, 40))
      "a handover" => cy.send(handing(cy, 1, 5))
      else => {}
    }

    wait(30h)
    expect families_at_risk(cy)
      == if save == "nothing" { ["Haddad", "Novak"] } else { ["Okafor", "Haddad"] }
  })
}

// ## Living through the forecast

// Shifts are on even days and pickups on odd ones, since a laptop that's finished on a family's own
// day rightly goes to them ahead of a newer one (NOTES.md). Returns the days of the shifts that are
// left after some have been canceled.
fn draw_workshop(ann: TestClient, cy: TestClient, edit rng: Rng) -> List<Int> {
  shifts = [2, 4, 6, 8, 10].map(day => (day, add_shift(ann, day, 3)))
  for _ in 0..7 {
    _ = donate(ann, Grade.all[rng.below(3)], Hours.units(rng.below(4) * 100))
  }

  for _ in 0..9 {
    offer = copy cy.send(Server.booking.offers()).by_grade[rng.below(3)]
    soonest = [1, 3, 5, 7, 9, 11].filter(day => offer.days.has(march(day)))
    day = soonest.get(rng.below(2)) else continue
    _ = cy.send(booking_for("Family", offer.grade, day))
  }

  var days = List<Int>()
  for (day, id) in shifts {
    if rng.chance(0.35) { ann.send(Server.shifts.cancel(id)) } else { days.push(day) }
  }

  days
}

fn repair_the_oldest(volunteer: TestClient, hours: Int) {
  var unspent = hours
  for laptop in volunteer.send(Server.laptops.in_stock()) {
    needed = laptop.minutes_left / 60
    worked = min(unspent, needed)
    if worked == 0 { continue }
    log_work(
      volunteer,
      laptop.number,
      Hours.units(worked * 100),
      Hours.units((needed - worked) * 100),
    )
    unspent -= worked
  }
}

// Everyone whose day has come asks for a laptop, in any order, and takes any that's offered.
fn serve_whoever_comes(caseworker: TestClient, today: Int, edit rng: Rng) {
  var waiting = caseworker.send(Server.promises.open()).filter(it => it.day <= march(today))
  rng.shuffle(edit waiting)
  for promise in waiting {
    free = caseworker.send(Server.handover.choices(promise.number)).free
    laptop = rng.choice(free) else continue
    caseworker.send(handing(caseworker, promise.number, laptop.number))
  }
}

test "if the shifts go as forecast, each family has a laptop by the day that it was told" (
  seed: u32,
) with scenarios {
  set_time_limit(5m)
  play(() => {
    Workshop { ann, cy } = empty_workshop()
    var rng = random.new(seed)
    shift_days = draw_workshop(ann, cy, edit rng)
    told = Map.of(cy.send(Server.promises.open()), it => {
      (it.number, if it.status is :at_risk { it.later_day } else { some(it.day) })
    })

    wait(3h)
    for today in 1..=11 {
      if shift_days.has(today) { repair_the_oldest(ann, 3) }
      serve_whoever_comes(cy, today, edit rng)
      for unserved in cy.send(Server.promises.open()) {
        if told[unserved.number] is some(day) { expect march(today) < day }
      }

      wait(24h)
    }
  })
}
