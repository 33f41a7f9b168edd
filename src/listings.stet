// How a host lists a boxed set, and starts and stops its sale.
import calls
import server/backend { Staff, Tx }
import ../share/catalog { Details, Status }
import ./access
import ./state { Listing, State }

pub data Listed { key id: Text, details: Details, status: Status }

export query all(host: Staff, db: State) -> List<Listed> {
  access.managed_listings(db, host).map(((id, listing)) => {
    Listed { id, details: listing.details, status: listing.status }
  })
}

// Saves a draft, and returns its id.
export mutation add(_: Staff, edit db: State, edit tx: Tx, details: Details) -> Text {
  check_no_repeats(details)
  id = tx.new_id()
  db.listings.insert(id, Listing { details })
  id
}

fn check_no_repeats(details: Details) {
  if catalog.first_repeat(details.figures) is some(figure) {
    fail calls.invalid("{figure.name} is listed twice. A set has one of each character.")
  }
}
