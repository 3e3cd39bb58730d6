// The first screen.
import ./layout { Shell }

view Home() at "/" in Shell {
  <a href="/prices">"See the prices"</a>
}
