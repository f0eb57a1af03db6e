// A player's own jersey.
import ./layout { Shell }

view HomeScreen() at "/" in Shell {
  <title>"My jersey"</title>
  <h1>"My jersey"</h1>
  <p class="empty">"Orders aren't open yet."</p>
}
