// The first screen.
import ./layout { Shell }

view OverviewScreen() at "/" in Shell {
  <title>"Overview"</title>
  <h1>"Overview"</h1>
}
