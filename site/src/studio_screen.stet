// The host's first screen, with every listing.
import icons { Icon }
import ../../src/listings
import ./layout { Shell }

view StudioScreen() at "/studio" in Shell {
  live listings = await Server.listings.all()

  <title>"Studio"</title>
  <main class="flow">
    <header>
      <h1>"Studio"</h1>
      <a class="button primary" href="/studio/new"><Icon name={icons.plus}/>"List a set"</a>
    </header>
    for listing in @listings {
      <h2><a href="/studio/listings/{listing.id}">{listing.details.title}</a></h2>
    }
  </main>
}
