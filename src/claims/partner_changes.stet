// How a viewer gives up a pair's partner for another.
part of claims

// The tickets of a pair's two claims. A new partner gets a new ticket, so these tell a pair from
// one that has been changed, even if it was then changed back.
pub data PairTickets { tied: Int, partner: Int }

// Gives up a pair's partner for another, and returns the set that the new one falls into.
export mutation change_partner(
  user: User,
  edit db: State,
  id: Text,
  shown: PairTickets,
  partner: Wanted,
) -> Int {
  spec was = old db.listings.row(id)

  // It changes the user's pair that was shown, to the partner that they asked for, in the set that
  // they're told, or else it changes nothing.
  claim if succeeds {
    was is some(before)
      and promises.position(before, partner.figure_id) is some(new_figure)
      and promises.may_claim(before, new_figure, user.id, partner.shown_price)
      and result == before.queue.confirmed + before.queue.lines[new_figure].size + 1
      and promises.changes_one_listing(old db, db, id)
      and any figure, line in before.queue.lines {
        any at, waiting in line {
          waiting.ticket == shown.tied
            and waiting.taker == :viewer(user.id)
            and promises.may_change(before, figure, waiting, shown.partner, new_figure)
            and promises.changed_only(before, db.listings.row(id), figure, at, new_figure)
        }
      }
  } else {
    identical(db.listings, old db.listings)
  }

  // Nothing else refuses it, such as the tied figure's stock or price.
  claim if was is some(before)
      and promises.tickets_differ(before)
      and promises.position(before, partner.figure_id) is some(new_figure)
      and promises.may_claim(before, new_figure, user.id, partner.shown_price) {
    every figure, line in before.queue.lines {
      every waiting in line {
        if waiting.ticket == shown.tied
            and waiting.taker == :viewer(user.id)
            and promises.may_change(before, figure, waiting, shown.partner, new_figure) {
          succeeds
        }
      }
    }
  }

  // The loved figure is still theirs, in the same set and at the same price.
  claim if succeeds and was is some(before) {
    db.listings.row(id) is some(after) and any figure, line in before.queue.lines {
      any at, waiting in line {
        waiting.ticket == shown.tied
          and promises.waiting_in(after, before.queue.confirmed + at + 1, figure) is some(kept)
          and (kept.ticket, kept.taker, kept.price)
            == (waiting.ticket, waiting.taker, waiting.price)
      }
    }
  }

  claim if succeeds and was is some(before) {
    promises.nobody_else_loses(before, db.listings.row(id), user.id)
  }

  // These are only steps toward `State.rules`.
  claim if succeeds { rules.keeps_order(was, db.listings.row(id)) }
  claim if succeeds {
    rules.adds_own_claims(was, db.listings.row(id), user.id, false)
  }

  claim if succeeds { rules.claims_whole_pairs(was, db.listings.row(id)) }
  claim if succeeds { rules.claims_alone_fairly(was, db.listings.row(id)) }
  claim if succeeds { rules.removes_whole_pairs(was, db.listings.row(id), false) }
  claim if succeeds and was is some(before) and promises.tickets_differ(before) {
    db.listings.row(id) is some(after) and promises.tickets_differ(after)
  }

  var listing = access.listing(db, user, id)
  (tied_at, place) = listing.queue.find(shown.tied)
    else fail calls.invalid("That claim is no longer waiting, so you can't change its partner.")
  tied = copy listing.queue.lines[tied_at][place]
  access.check_own(user, tied.taker)
  figures = listing.details.figures
  some(pair) = tied.pair else fail no_partner(figures[tied_at].name)
  if pair.part is not :tied { fail no_partner(figures[tied_at].name) }
  if pair.other_ticket != shown.partner {
    fail calls.invalid("This pair has changed since it was shown. Check it, and try again.")
  }

  // Giving up a held partner would be withdrawing from a confirmed set.
  old_name = figures[pair.other_figure].name
  (old_at, old_place) = listing.queue.find_other_half(tied_at, tied)
    else fail calls.invalid("Your {old_name} has been confirmed, so you can't change it.")
  new_at = listing.position_of(partner.figure_id)
  if new_at == old_at {
    fail calls.invalid("{old_name} is already this pair's partner.")
  }

  check_tied(listing, tied_at, new_at)
  price = refusals.checked_price(listing, new_at, user, :in_pair, partner.shown_price, verb: "Pick")

  spec unchanged = listing
  listing.queue.leave(old_at, old_place)
  set = listing.queue.join_as_partner(new_at, price, tied_at, place)
  prove promises.may_change(unchanged, tied_at, tied, shown.partner, new_at)
  prove promises.changed_only(unchanged, listing, tied_at, place, new_at)
  proof rules.allows_change(unchanged, listing, tied_at, place, new_at, user.id)
  db.listings.put(id, listing)
  set
}

fn no_partner(name: Str) -> calls.CallError {
  calls.invalid("Your {name} has no partner to change.")
}
