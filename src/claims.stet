// How a viewer claims a figure alone, and withdraws. Each mutation is one transaction, and they
// take effect one at a time, so that's the order in which the server received the claims.
//
// The other calls that begin with `claims` are in these parts. A call's address has its module's
// name, so they'd get new addresses as modules of their own.
part claims/my_claims, claims/new_pairs, claims/partner_changes

import calls
import server/backend { User }
import ../share/money { Price }
import ./access
import ./characters { Character }
import ./pairs { OtherHalf }
import ./promises
import ./queue { Claim, Pair }
import ./refusals
import ./rules
import ./saved_listing { Listing }
import ./state { State }

// Returns the set that the claim falls into. `shown_price` is the most that it may cost.
export mutation make(
  user: User,
  edit db: State,
  id: Text,
  figure_id: Int,
  shown_price: Price,
) -> Int {
  claim before queue.Queue.join(_, _, _, charged, _) { charged <= shown_price }

  spec was = old db.listings.row(id)
  claim succeeds
    == (was is some(before)
      and promises.position(before, figure_id) is some(position)
      and promises.may_claim(before, position, user.id, shown_price)
      and every other in 0..before.queue.lines.size {
        not promises.is_offered_with(before, position, other)
          and not promises.waits_on_partner(before, position, other, user.id)
      })

  // The viewer gets the figure that they asked for, in the set that they're told.
  claim if succeeds {
    was is some(before)
      and promises.position(before, figure_id) is some(position)
      and promises.gained_only(before, db.listings.row(id), position, :viewer(user.id))
      and result == before.queue.confirmed + before.queue.lines[position].size + 1
      and promises.changes_one_listing(old db, db, id)
  }

  var listing = access.listing(db, user, id)
  position = listing.position_of(figure_id)
  price = refusals.checked_price(listing, position, user, :alone, shown_price)
  set = listing.queue.join(position, :viewer(user.id), price)
  db.listings.put(id, listing)
  set
}

// Takes out both halves of a pair, or else neither.
export mutation withdraw(user: User, edit db: State, id: Text, ticket: Int) {
  spec was = old db.listings.row(id)

  // It takes out the user's claim that has this ticket, with any other half, and changes nothing
  // else.
  claim if succeeds {
    was is some(before) and any figure, line in before.queue.lines {
      any place, waiting in line {
        waiting.ticket == ticket
          and waiting.taker == :viewer(user.id)
          and (waiting.pair is none or promises.is_other_half_waiting(before.queue, waiting))
          and promises.lost_only(before, db.listings.row(id), figure, place)
      }
    }
  }

  claim if succeeds { promises.changes_one_listing(old db, db, id) }

  claim if succeeds and was is some(before) {
    promises.nobody_else_loses(before, db.listings.row(id), user.id)
  }

  // A viewer is never held to a claim that's still waiting, even while the sale is paused, unless
  // its other half has left its line.
  claim if was is some(before) and promises.tickets_differ(before) {
    every line in before.queue.lines {
      every waiting in line {
        if waiting.ticket == ticket and waiting.taker == :viewer(user.id) {
          succeeds
            == (waiting.pair is none or promises.is_other_half_waiting(before.queue, waiting))
        }
      }
    }
  }

  // These are only steps toward `State.rules`.
  claim if succeeds { promises.gained_none(was, db.listings.row(id)) }
  claim if succeeds { rules.removes_whole_pairs(was, db.listings.row(id), false) }
  claim if succeeds { rules.claims_whole_pairs(was, db.listings.row(id)) }
  claim if succeeds { rules.claims_alone_fairly(was, db.listings.row(id)) }

  var listing = access.listing(db, user, id)
  (position, place) = listing.queue.find(ticket) else fail not_waiting(db, user, id, ticket)
  waiting = listing.queue.lines[position][place]
  access.check_own(user, waiting.taker)
  if waiting.pair is some(pair) {
    (other_position, other_place) = listing.queue.find_other_half(position, waiting) else {
      figures = listing.details.figures
      (name, other) = (figures[position].name, figures[pair.other_figure].name)
      fail calls.invalid("Your {other} has been confirmed, so you can't withdraw from {name}.")
    }

    listing.queue.leave(other_position, other_place)
  }

  listing.queue.leave(position, place)
  db.listings.put(id, listing)
}

// Says what became of a claim that's in no line.
pub fn not_waiting(db: State, user: User, id: Str, ticket: Int) -> calls.CallError {
  for ((_, number), set) in access.confirmed_sets(db, user, id) {
    if set.claims.any(taken => taken.ticket == ticket) {
      return calls.invalid("Set {number} has been confirmed, so nobody can withdraw from it.")
    }
  }

  calls.not_found("That claim has already gone.")
}
