import server/scenarios { wait }
import ./booking { Workshop, booking }
import ./handover { handing }
import ./laptops { donate }
import ./main { play }
import ./people { invited }
import ./promises { families_at_risk }
import ./shifts { add_shift }
import ./work { log_work }

// Okafor was promised a laptop on the 3rd and Novak on the 6th, but Tuesday's shift was canceled.
// It's now Friday at noon, and Ann is about to finish the one that's been held for Novak.
fn okafor_is_let_down() -> Workshop {
  ((ann, _), (cy, _)) = (invited("ann"), invited("cy", :caseworker))
  _ = (donate(ann, :b, 3), donate(ann, :b, 3))
  (tuesday, friday) = (add_shift(ann, 2, 3), add_shift(ann, 5, 3))
  _ = (cy.send(booking("Okafor", :b, 3)), cy.send(booking("Novak", :b, 6)))
  ann.send(Server.shifts.cancel(tuesday))
  wait(24h * 4 + 3h)
  expect families_at_risk(cy) == ["Okafor"]
  Workshop { ann, cy, tuesday, friday }
}

test "a family whose day has passed doesn't take the laptop of one that's on track" with scenarios {
  play(() => {
    Workshop { ann, cy, .. } = okafor_is_let_down()
    log_work(ann, 1, 3, 0)
    expect families_at_risk(cy) == ["Okafor"]
    expect cy.send(handing(cy, 1, 1)) fails e
      and e.message == "Another family's promise depends on L-001."
    cy.send(handing(cy, 2, 1))
  })
}
