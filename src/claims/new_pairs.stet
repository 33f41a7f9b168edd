// How a viewer claims a tied figure together with a partner.
part of claims

// A figure that a viewer asks for, and the most that it may cost.
pub data Wanted { figure_id: Int, shown_price: Price }

// The sets that a pair's two claims fall into.
pub data PairSets { tied: Int, partner: Int }

// Claims a tied figure together with one of its partners.
export mutation make_pair(
  user: User,
  edit db: State,
  id: Text,
  tied: Wanted,
  partner: Wanted,
) -> PairSets {
  spec was = old db.listings.row(id)
  claim succeeds
    == (was is some(before)
      and promises.position(before, tied.figure_id) is some(first)
      and promises.position(before, partner.figure_id) is some(second)
      and promises.is_offered_with(before, first, second)
      and promises.may_claim(before, first, user.id, tied.shown_price)
      and promises.may_claim(before, second, user.id, partner.shown_price))

  // The viewer gets both figures, in the sets that they're told, or else neither.
  claim if succeeds {
    was is some(before)
      and promises.position(before, tied.figure_id) is some(first)
      and promises.position(before, partner.figure_id) is some(second)
      and promises.gained_pair(before, db.listings.row(id), first, second, :viewer(user.id))
      and result.tied == before.queue.confirmed + before.queue.lines[first].size + 1
      and result.partner == before.queue.confirmed + before.queue.lines[second].size + 1
      and promises.changes_one_listing(old db, db, id)
  } else {
    identical(db.listings, old db.listings)
  }

  var listing = access.listing(db, user, id)
  (tied_at, partner_at) =
    (listing.position_of(tied.figure_id), listing.position_of(partner.figure_id))
  tied_price = refusals.checked_price(listing, tied_at, user, :in_pair, tied.shown_price)
  check_tied(listing, tied_at, partner_at)
  partner_price = refusals.checked_price(listing, partner_at, user, :in_pair, partner.shown_price)
  ticket = listing.queue.next_ticket
  as_tied = Pair { part: :tied, other_figure: partner_at, other_ticket: ticket + 1 }
  as_partner = Pair { part: :partner, other_figure: tied_at, other_ticket: ticket }
  sets = PairSets {
    tied: listing.queue.join(tied_at, :viewer(user.id), tied_price, as_tied),
    partner: listing.queue.join(partner_at, :viewer(user.id), partner_price, as_partner),
  }

  db.listings.put(id, listing)
  sets
}

fn check_tied(listing: Listing, tied_at: Int, partner_at: Int) {
  (tied, partner) = (listing.details.figures[tied_at], listing.details.figures[partner_at])
  if not listing.partner_ids(tied_at).has(partner.id) {
    fail calls.invalid("{partner.name} is no longer offered with {tied.name}.")
  }
}
