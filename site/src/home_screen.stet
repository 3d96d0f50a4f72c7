// The visitors' first screen.
import ./layout { Shell }

view HomeScreen() at "/" in Shell {
  <title>"Sightings"</title>
  <main class="flow"><h1>"Fresh from the rangers' patrols"</h1></main>
}
