// The workshops that scenes start from.
import server/scenarios { TestClient }
import ./helpers { add_shift, donate, invited }

// Ann volunteers and Cy is a caseworker. A grade C laptop is finished. Ann's shift on the 2nd
// finishes a B, and her shift on the 5th finishes an A.
pub data Workshop { ann: TestClient, cy: TestClient, tuesday: Text, friday: Text }

pub fn small_workshop() -> Workshop {
  ((ann, _), (cy, _)) = (invited("ann"), invited("cy", :caseworker))
  _ = (donate(ann, :c, 0), donate(ann, :b, 3), donate(ann, :a, 3))
  (tuesday, friday) = (add_shift(ann, 2, 3), add_shift(ann, 5, 3))
  Workshop { ann, cy, tuesday, friday }
}
