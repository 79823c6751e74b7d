// The workshops that scenes start from. One that only a single file needs is in that file.
import server/scenarios { TestClient }
import ./helpers { add_shift, donate, invited }

// Ann is a volunteer, and Cy is a caseworker.
pub data Workshop { ann: TestClient, cy: TestClient }

pub fn empty_workshop() -> Workshop {
  Workshop { ann: invited("ann"), cy: invited("cy", :caseworker) }
}

// A grade C laptop is finished. Ann's shift on Tuesday the 2nd finishes a B, and her shift on
// Friday the 5th finishes an A.
pub fn small_workshop() -> Workshop {
  Workshop { ann, cy } = empty_workshop()
  _ = (donate(ann, :c, 0), donate(ann, :b, 3), donate(ann, :a, 3))
  _ = (add_shift(ann, 2, 3), add_shift(ann, 5, 3))
  Workshop { ann, cy }
}

// L-001 to L-006 are finished Bs.
pub fn six_on_the_shelf() -> Workshop {
  Workshop { ann, cy } = empty_workshop()
  for _ in 0..6 { _ = donate(ann, :b, 0) }
  Workshop { ann, cy }
}
