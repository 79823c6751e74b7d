import test_tabs
import server/scenarios
import ./main { play }
import ./people { invited }

test "a new server has no laptops" with scenarios, test_tabs {
  play(() => {
    tab = invited("ann").0.open_tab("/laptops")
    expect tab.is_visible("No laptops have been recorded yet.")
  })
}
