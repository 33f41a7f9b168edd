// The host's first screen, with every listing.
import ./layout { Shell }
import ../../src/listings

view StudioScreen() at "/studio" in Shell {
  live listings = await Server.listings.all()

  <title>"Studio"</title>
  <main class="flow">
    <h1>"Studio"</h1>
    for listing in @listings { <h2>{listing.details.title}</h2> }
  </main>
}
