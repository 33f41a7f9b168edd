// How a host fills the gaps in a set, and confirms it.
import calls { Seen }
import server/backend { Staff, Tx }
import ./access
import ./characters
import ./saved_listing { Listing }
import ./state { ConfirmedSet, State }

// The claims that are first in their lines, which is what a host decides on when she confirms.
pub data NextSet { listing_id: Text, number: Int, tickets: List<Int> }

pub fn NextSet.new(id: Str, listing: Listing) -> NextSet {
  NextSet {
    listing_id: id,
    number: listing.queue.next_to_confirm(),
    tickets: listing.queue.lines.filter_map(line => line.first()?.ticket),
  }
}

export mutation confirm(host: Staff, edit db: State, edit tx: Tx, seen: Seen<NextSet>) {
  (id, number) = (seen.value.listing_id, seen.value.number)
  var listing = access.managed_listing(db, host, id)
  next = NextSet(id, listing)
  if number < next.number {
    fail calls.invalid("Set {number} has already been confirmed.")
  }

  claims = listing.queue.confirm() else {
    names = characters.lacking(listing, next.number)
    fail calls.invalid("Set {next.number} has no taker for {names.join(", ")}.")
  }

  seen.check_unchanged(
    next,
    "The takers in set {number} have changed. Check them, and confirm it again.",
  )
  db.sets.insert((id, next.number), ConfirmedSet { claims, at: tx.now })
  db.listings.put(id, listing)
}

// Has the studio claim a figure. It joins the line as anyone would, so this names the set whose gap
// the host meant to fill. Otherwise the studio might buy a figure that's no longer needed.
export mutation fill_gap(host: Staff, edit db: State, id: Text, figure_id: Int, set: Int) {
  var listing = access.managed_listing(db, host, id)
  position = listing.position_of(figure_id)
  name = listing.details.figures[position].name
  first_gap = listing.queue.set_for_new_claim(position)
  listing.check_on_sale()
  if set < first_gap {
    fail calls.invalid("{name} has just found a taker in set {set}.")
  }

  if set > first_gap {
    fail calls.invalid("{name} is missing from set {first_gap}, so fill that first.")
  }

  if listing.queue.lines[position].size == listing.queue.open_sets() {
    fail calls.invalid("Nobody is waiting for set {set}, so the studio needn't take {name}.")
  }

  _ = listing.queue.join(position, :studio, listing.asking_price(position))
  db.listings.put(id, listing)
}
