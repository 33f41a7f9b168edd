// How a host lists a boxed set, and starts and stops its sale.
import calls { Edit, Seen }
import server/backend { Staff, Tx }
import ../share/catalog { Details, Status }
import ./access
import ./saved_listing { Listing }
import ./state { State }

pub data Listed { key id: Text, details: Details, status: Status }

fn Listed.new(id: Str, listing: Listing) -> Listed {
  Listed { id, details: listing.details, status: listing.status }
}

export query one(host: Staff, db: State, id: Text) -> Listed {
  Listed(id, access.managed_listing(db, host, id))
}

// Saves a draft, and returns its id.
export mutation add(_: Staff, edit db: State, edit tx: Tx, details: Details) -> Text {
  check_no_repeats(details)
  id = tx.new_id()
  db.listings.insert(id, Listing.draft(details))
  id
}

export mutation update(host: Staff, edit db: State, id: Text, change: Edit<Details>) -> Details {
  listing = access.managed_listing(db, host, id)
  details = change.over(listing.details)
  if listing.status is :draft {
    check_no_repeats(details)
    photos = listing.photos.filter(photo => details.figures.any(it => it.id == photo.figure_id))
    ids = details.figures.map(figure => figure.id)
    ties = listing.ties.filter(tie => ids.has(tie.figure_id) and ids.has(tie.partner_id))
    db.listings.put(id, Listing { ..Listing.draft(details), photos, ties })
  } else {
    check_keeps_claims(listing, details)
    db.listings.put(id, Listing { ..listing, details })
  }

  details
}

export mutation delete(host: Staff, edit db: State, seen: Seen<Listed>) {
  if unchanged(db, host, seen).status is not :draft {
    fail calls.invalid("Only a draft can be deleted. End the sale instead.")
  }

  db.listings.remove(seen.value.id)
}

// Puts a draft on sale, or goes on with a sale that was paused or ended.
export mutation open(host: Staff, edit db: State, seen: Seen<Listed>) {
  listing = unchanged(db, host, seen)

  // An earlier release may have saved the draft with one name in two widths.
  if listing.status is :draft { check_no_repeats(listing.details) }
  db.listings.put(seen.value.id, Listing { ..listing, status: :open })
}

export mutation pause(host: Staff, edit db: State, seen: Seen<Listed>) {
  listing = unchanged(db, host, seen)
  if listing.status is not :open { fail calls.invalid("This listing isn't taking claims.") }
  db.listings.put(seen.value.id, Listing { ..listing, status: :paused })
}

// Returns the listing, unless another host has changed it since it was shown.
pub fn unchanged(db: State, host: Staff, seen: Seen<Listed>) -> Listing {
  listing = access.managed_listing(db, host, seen.value.id)
  seen.check_unchanged(Listed(seen.value.id, listing))
  listing
}

fn check_keeps_claims(listing: Listing, details: Details) {
  (was, now) = (listing.details.figures, details.figures)
  if was.size != now.size
      or any i, figure in was { figure.id != now[i].id or figure.name != now[i].name } {
    fail calls.invalid("The characters can't change once the listing has been on sale.")
  }

  if not listing.queue.fits_in(details.stock) {
    needed = listing.queue.confirmed + listing.queue.open_sets()
    fail calls.invalid("There are already claims in set {needed}.", field: "stock")
  }
}

fn check_no_repeats(details: Details) {
  if catalog.first_repeat(details.figures) is some(figure) {
    fail calls.invalid("{figure.name} is listed twice. A set has one of each character.")
  }
}
