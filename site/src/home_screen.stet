// The first screen, which has a person's own leave.
import ./layout { Shell }

view HomeScreen() at "/" in Shell {
  <title>"My leave"</title>
  <h1>"My leave"</h1>
}
