// The wanted board, which is everyone's first screen.
import ./layout { Shell }

view BoardScreen() at "/" in Shell {
  <h1>"Wanted"</h1>
  <p class="empty">"Nothing is wanted right now."</p>
}
