// The first screen.
import ../../src/laptops
import ./layout { Shell }

view OverviewScreen() at "/" in Shell {
  live recorded = await Server.laptops.in_stock()

  <title>"Overview"</title>
  <h1>"Overview"</h1>
  <dl class="stats"><div><dt>"Laptops"</dt><dd>{@recorded.size}</dd></div></dl>
}
