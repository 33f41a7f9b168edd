// How a host fills the gaps in a set, and confirms it.
import calls { Seen }
import server/backend { Staff, Tx }
import ../share/money { Price, yuan }
import ./access
import ./characters
import ./pairs
import ./promises
import ./queue
import ./saved_listing { Listing }
import ./state { ConfirmedSet, State }

// The claims that are first in their lines, which is what a host decides on when she confirms.
pub data NextSet { listing_id: Text, number: Int, tickets: List<Int> }

// Whether the next set is full, with just these claims.
pub spec fn NextSet.is_true_of(self, id: Str, listing: Listing) -> Bool {
  @listing_id == id
    and @number == listing.queue.confirmed + 1
    and @tickets.size == listing.queue.lines.size
    and every figure, line in listing.queue.lines { line.first()?.ticket == @tickets[figure] }
}

pub fn NextSet.new(id: Str, listing: Listing) -> NextSet {
  claim result.listing_id == id and result.number == listing.queue.confirmed + 1
  claim result.is_true_of(id, listing) == every line in listing.queue.lines { line.size > 0 }

  NextSet {
    listing_id: id,
    number: listing.queue.next_to_confirm(),
    tickets: listing.queue.lines.filter_map(line => line.first()?.ticket),
  }
}

export mutation confirm(host: Staff, edit db: State, edit tx: Tx, seen: Seen<NextSet>) {
  // It's confirmed exactly when it's full, and has the takers that the host saw. `State.rules`
  // says what then happens to the lines.
  spec asked = seen.value
  claim succeeds
    == (old db.listings.row(asked.listing_id) is some(before)
      and asked.is_true_of(asked.listing_id, before))
  claim if succeeds {
    db.sets.row((asked.listing_id, asked.number)) is some(set)
      and set.claims.size == asked.tickets.size
      and every figure, taken in set.claims { taken.ticket == asked.tickets[figure] }
  }

  claim if succeeds {
    db.listings.differs_only_at(old db.listings, asked.listing_id)
  }

  // It holds just the partners whose tied figures aren't confirmed, and its orders get just the
  // partners that were held for its own.
  claim if succeeds and db.sets.row((asked.listing_id, asked.number)) is some(set) {
    set.brought
        == set.claims.filter_map(it => pairs.held_partner((old db).sets, asked.listing_id, it))
      and every taken in set.claims {
        set.held.has(taken)
          == (taken.pair is some(pair)
            and pair.part is :partner
            and (every it in set.claims {
              it.ticket != pair.other_ticket or it.taker != taken.taker
            })
            and access.confirmed_half((old db).sets, asked.listing_id, taken) is none)
      }
  }

  claim identical(db.stages, old db.stages)

  (id, number) = (seen.value.listing_id, seen.value.number)
  var listing = access.managed_listing(db, host, id)
  next = NextSet(id, listing)
  if number < next.number {
    fail calls.invalid("Set {number} has already been confirmed.")
  }

  claims = listing.queue.confirm() else {
    names = characters.lacking(listing, next.number)
    fail calls.invalid("Set {next.number} has no taker for {names.join(", ")}.")
  }

  seen.check_unchanged(
    next,
    "The takers in set {number} have changed. Check them, and confirm it again.",
  )
  (held, brought) = (pairs.to_hold(db.sets, id, claims), pairs.held_for(db.sets, id, claims))
  db.sets.insert((id, next.number), ConfirmedSet { claims, at: tx.now, held, brought })
  db.listings.put(id, listing)
}

// Has the studio claim a figure. It joins the line as anyone would, so this names the set whose gap
// the host meant to fill. Otherwise the studio might buy a figure that's no longer needed.
// `shown_price` is the most that it may go without.
export mutation fill_gap(
  host: Staff,
  edit db: State,
  id: Text,
  figure_id: Int,
  set: Int,
  shown_price: Price,
) {
  claim before queue.Queue.join(_, _, _, charged, _) { charged <= shown_price }

  spec was = old db.listings.row(id)

  // The studio takes the figure exactly when that's its first gap, the set has another claim, and
  // the price hasn't risen.
  claim succeeds
    == (was is some(before)
      and before.status is :open | :paused
      and promises.position(before, figure_id) is some(position)
      and set == before.queue.confirmed + before.queue.lines[position].size + 1
      and any line in before.queue.lines { line.size > before.queue.lines[position].size }
      and before.asking_price(position) <= shown_price)
  claim if succeeds {
    was is some(before)
      and promises.position(before, figure_id) is some(position)
      and promises.gained_only(before, db.listings.row(id), position, :studio)
      and promises.changes_one_listing(old db, db, id)
  }

  var listing = access.managed_listing(db, host, id)
  position = listing.position_of(figure_id)
  name = listing.details.figures[position].name
  first_gap = listing.queue.set_for_new_claim(position)
  listing.check_on_sale()
  if set < first_gap {
    fail calls.invalid("{name} has just found a taker in set {set}.")
  }

  if set > first_gap {
    fail calls.invalid("{name} is missing from set {first_gap}, so fill that first.")
  }

  if listing.queue.lines[position].size == listing.queue.open_sets() {
    fail calls.invalid("Nobody is waiting for set {set}, so the studio needn't take {name}.")
  }

  price = listing.asking_price(position)
  if price > shown_price {
    fail calls.invalid("{name} now costs {yuan(price)}. Take it again if you still want it.")
  }

  _ = listing.queue.join(position, :studio, price)
  db.listings.put(id, listing)
}
