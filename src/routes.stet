// The server's routes.
import server/backend
import server/http
import server/verbs { Verbs }
import ./account
import ./account_mail
import ./addresses
import ./board
import ./claims
import ./desk
import ./listings
import ./orders
import ./packing
import ./people
import ./photos
import ./promotions
import ./releases
import ./reset
import ./sets
import ./shop
import ./state { database }
import ./ties

// To keep one user from filling the server, add `calls_per_tenant` (`stet doc OVERLOAD`).
pub fn config() -> http.Config {
  http.Config {
    logged_params: ["id"],  // The log shows each mutation's id, so it mustn't be a secret.
  }
}

// A file's add_routes serves its queries and mutations.
pub fn add(edit router: backend.Router) {
  account.add_routes(edit router)
  addresses.add_routes(edit router)
  board.add_routes(edit router)
  claims.add_routes(edit router)
  desk.add_routes(edit router)
  listings.add_routes(edit router)
  orders.add_routes(edit router)
  packing.add_routes(edit router)
  people.add_routes(edit router)
  photos.add_routes(edit router)
  promotions.add_routes(edit router)
  releases.add_routes(edit router)
  reset.add_routes(edit router)
  sets.add_routes(edit router)
  shop.add_routes(edit router)
  ties.add_routes(edit router)
  router.stream("GET /photos/:id/:photo_id", photos.send)
  backend.add_sign_out(edit router, database)
  router.background(() => account_mail.send_codes(database))
  router.background(() => account_mail.send_links(database))
}

// Says who sent each request.
pub fn identify(request: backend.Credentials) -> backend.Identity {
  backend.identify(request, database.members())
}
