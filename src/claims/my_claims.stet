// The claims that a viewer has waiting, as My claims and each listing show them.
part of claims

// `lacking` is what the claim's set still needs. `changeable` is none unless this is a tied figure
// whose partner can be changed.
pub data WaitingClaim {
  listing_id: Text,
  title: Text,
  ticket: Int,
  character: Character,
  price: Price,
  set: Int,
  lacking: List<Text>,
  other_half: OtherHalf?,
  changeable: PairTickets?,
}

// Whether this viewer has such a claim, in that set, the set lacks just those characters, and it's
// right about whether its partner can be changed.
spec fn WaitingClaim.is_true_of(self, listing: Listing, viewer_id: Str) -> Bool {
  promises.waiting_in(listing, @set, @character.position) is some(waiting)
    and waiting.ticket == @ticket
    and waiting.taker == :viewer(viewer_id)
    and waiting.price == @price
    and @changeable == changeable(listing, @character.position, waiting)
    and promises.is_character(@character, listing, @character.position)
    and promises.is_what_set_lacks(@lacking, listing, @set)
}

spec fn has_all_own(shown: [WaitingClaim], id: Str, listing: Listing, viewer_id: Str) -> Bool {
  every line in listing.queue.lines {
    every waiting in line {
      if waiting.taker == :viewer(viewer_id) {
        any it in shown { it.listing_id == id and it.ticket == waiting.ticket }
      }
    }
  }
}

// The user's claims that aren't confirmed yet.
export query mine(user: User, db: State) -> List<WaitingClaim> {
  claim succeeds and every shown in result {
    db.listings.row(shown.listing_id) is some(listing) and shown.is_true_of(listing, user.id)
  }

  claim succeeds and every id: Text {
    if db.listings.row(id) is some(listing) { has_all_own(result, id, listing, user.id) }
  }

  access.listings_on_sale(db, user).flat_map(((id, listing)) => own_claims(db, user, id, listing))
}

fn own_claims(db: State, user: User, id: Str, listing: Listing) -> List<WaitingClaim> {
  claim every shown in result {
    shown.listing_id == id and shown.is_true_of(listing, user.id)
  }

  claim has_all_own(result, id, listing, user.id)
  claim result.size
    == listing.queue.lines.sum(line => line.count(it => it.taker == :viewer(user.id)))

  var found = List<WaitingClaim>()
  for position, line in listing.queue.lines {
    for place, waiting in line {
      if not access.is_own(user, waiting.taker) { continue }
      set = listing.queue.set_at(place)
      found.push(WaitingClaim {
        listing_id: id,
        title: listing.details.title,
        ticket: waiting.ticket,
        character: Character(id, listing, position),
        price: waiting.price,
        set,
        lacking: characters.lacking(listing, set),
        other_half: pairs.other_half(db.sets, id, listing, waiting),
        changeable: changeable(listing, position, waiting),
      })
    }
  }

  prove has_all_own(found, id, listing, user.id)
  found.sorted_by(it => it.set)
}

// Returns none unless this claim has a partner that's waiting, and another is offered.
fn changeable(listing: Listing, position: Int, tied: Claim) -> PairTickets? {
  claim match result {
    some(shown) => shown.tied == tied.ticket and any other in 0..listing.queue.lines.size {
      promises.may_change(listing, position, tied, shown.partner, other)
    }
    none => every other in 0..listing.queue.lines.size {
      every ticket: Int {
        not promises.may_change(listing, position, tied, ticket, other)
      }
    }
  }

  pair = try tied.pair
  if pair.part is not :tied or listing.queue.place_of_other(pair) is none { return none }
  if listing.offered_partners(position).all(it => it == pair.other_figure) { return none }
  PairTickets { tied: tied.ticket, partner: pair.other_ticket }
}
