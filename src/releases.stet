// How a host takes claims out of their lines, and how their viewers hear of it.
import calls { Seen }
import server/backend { Staff, Tx, User }
import ./access
import ./claims
import ./listings { Listed }
import ./promises
import ./saved_listing { Listing }
import ./state { Release, ReleaseReason, State }

// Releases one claim, which may be the studio's.
export mutation release(host: Staff, edit db: State, edit tx: Tx, id: Text, ticket: Int) {
  spec was = old db.listings.row(id)
  claim succeeds == (was is some(before) and promises.has_ticket(before, ticket))

  // It takes out the claim that has this ticket, and tells that claim's viewer and nobody else.
  claim if succeeds {
    was is some(before) and any figure, line in before.queue.lines {
      any place, waiting in line {
        waiting.ticket == ticket
          and promises.lost_only(before, db.listings.row(id), figure, place)
          and promises.tells_only(old db, db, waiting.taker, before, figure)
      }
    }
  }

  claim if succeeds { db.listings.differs_only_at(old db.listings, id) }

  var listing = access.managed_listing(db, host, id)
  (position, place) =
    listing.queue.find(ticket) else fail claims.not_waiting(db, User.of_staff(host), id, ticket)
  if listing.queue.lines[position][place].taker is :viewer(viewer_id) {
    names = [copy listing.details.figures[position].name]
    release = Release { title: listing.details.title, names, reason: :by_host }
    db.releases.insert((viewer_id, tx.new_id()), release)
  }

  listing.queue.leave(position, place)
  db.listings.put(id, listing)
}

// Releases every claim that isn't confirmed. `full_sets` is how many the host was warned of.
export mutation end_sale(
  host: Staff,
  edit db: State,
  edit tx: Tx,
  seen: Seen<Listed>,
  full_sets: Int,
) {
  var listing = listings.unchanged(db, host, seen)
  listing.check_on_sale()
  if listing.queue.full_sets() > full_sets {
    fail calls.invalid("Another set has just filled. Confirm it, or end the sale again.")
  }

  for viewer_id, names in names_by_viewer(listing) {
    release = Release { title: listing.details.title, names, reason: :sale_ended }
    db.releases.insert((viewer_id, tx.new_id()), release)
  }

  listing.queue.clear()
  db.listings.put(seen.value.id, Listing { ..listing, status: :ended, promotions: [] })
}

// The characters that each viewer is waiting for.
fn names_by_viewer(listing: Listing) -> Map<Text, List<Text>> {
  var found = Map<Text, List<Text>>()
  for position, figure in listing.details.figures {
    for waiting in listing.queue.lines[position] {
      :viewer(viewer_id) = waiting.taker else continue
      edit names = found.get_or_insert(viewer_id, [])
      if not names.has(figure.name) { names.push(figure.name) }
    }
  }

  found
}

pub data Notice { key id: Text, title: Text, names: List<Text>, reason: ReleaseReason }

export query mine(user: User, db: State) -> List<Notice> {
  access.own_releases(db, user).map((((_, id), release)) => {
    Notice { id, title: release.title, names: release.names, reason: release.reason }
  })
}

export mutation dismiss(user: User, edit db: State, id: Text) { db.releases.remove((user.id, id)) }
