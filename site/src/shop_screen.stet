// The first screen, with what's on sale.
import ./layout { Shell }

view ShopScreen() at "/" in Shell {
  <main class="flow"><h1>"On sale now"</h1><p class="empty">"Nothing is on sale yet."</p></main>
}
