// How a viewer claims a figure alone, and withdraws. Each mutation is one transaction, and they
// take effect one at a time, so that's the order in which the server received the claims.
//
// The other calls that begin with `claims` are in these parts. A call's address has its module's
// name, so they'd get new addresses as modules of their own.
part claims/my_claims, claims/new_pairs, claims/partner_changes

import calls
import server/backend { User }
import ../share/money { Price, yuan }
import ./access
import ./characters { Character }
import ./pairs { OtherHalf }
import ./promises
import ./queue { Claim, Pair }
import ./rules
import ./saved_listing { Listing }
import ./state { State }

pub type Refusal = not_open | sold_out | at_limit

// Returns why this user can't claim a figure, if they can't. The page's buttons go by this too.
pub fn refusal(listing: Listing, position: Int, user: User) -> Refusal? {
  // The rules would all hold if every claim were refused, so this says exactly when one isn't.
  spec line = listing.queue.lines[position]
  claim (result is none)
    == (listing.status is :open
      and listing.queue.confirmed + line.size < listing.details.stock
      and line.count(waiting => waiting.taker == :viewer(user.id)) < listing.details.limit)

  if listing.status is not :open { return :not_open }
  if listing.is_sold_out(position) { return :sold_out }
  own = listing.queue.lines[position].count(waiting => access.is_own(user, waiting.taker))
  if own >= listing.details.limit { :at_limit } else { none }
}

// The positions of this figure's partners that the user has a claim waiting on. With any, they
// can't claim it alone, since they could sell its partners out themselves and then withdraw.
pub fn own_partners(listing: Listing, position: Int, user: User) -> List<Int> {
  claim every other: Int {
    result.has(other)
      == (0 <= other < listing.queue.lines.size
        and promises.waits_on_partner(listing, position, other, user.id))
  }

  ids = listing.partner_ids(position)
  var found = List<Int>()
  for other, line in listing.queue.lines {
    if ids.has(listing.details.figures[other].id)
        and line.any(it => access.is_own(user, it.taker)) {
      found.push(other)
    }
  }

  found
}

fn explain(refused: Refusal, listing: Listing, name: Str) -> Text {
  match refused {
    :not_open => "{listing.details.title} isn't taking claims right now."
    :sold_out => "{name} has been claimed in every set that's in stock."
    :at_limit =>
      "You can have only {listing.details.limit.with_noun("claim", "claims")} waiting on {name}."
  }
}

// Returns what a new claim on this figure costs, or else refuses it. `verb` is how to ask again.
fn checked_price(
  listing: Listing,
  position: Int,
  user: User,
  shown_price: Price,
  verb: Str = "Claim",
) -> Price {
  name = listing.details.figures[position].name
  if refusal(listing, position, user) is some(refused) {
    fail calls.invalid(explain(refused, listing, name))
  }

  price = listing.asking_price(position)
  if price > shown_price {
    fail calls.invalid("{name} now costs {yuan(price)}. {verb} it again if you still want it.")
  }

  price
}

// Returns the set that the claim falls into. `shown_price` is the most that it may cost.
export mutation make(
  user: User,
  edit db: State,
  id: Text,
  figure_id: Int,
  shown_price: Price,
) -> Int {
  claim before queue.Queue.join(_, _, _, charged, _) { charged <= shown_price }

  spec was = old db.listings.row(id)
  claim succeeds
    == (was is some(before)
      and promises.position(before, figure_id) is some(position)
      and promises.may_claim(before, position, user.id, shown_price)
      and every other in 0..before.queue.lines.size {
        not promises.is_offered_with(before, position, other)
          and not promises.waits_on_partner(before, position, other, user.id)
      })

  // The viewer gets the figure that they asked for, in the set that they're told.
  claim if succeeds {
    was is some(before)
      and promises.position(before, figure_id) is some(position)
      and promises.gained_only(before, db.listings.row(id), position, :viewer(user.id))
      and result == before.queue.confirmed + before.queue.lines[position].size + 1
      and promises.changes_one_listing(old db, db, id)
  }

  var listing = access.listing(db, user, id)
  position = listing.position_of(figure_id)
  price = checked_price(listing, position, user, shown_price)
  check_may_be_alone(listing, position, user)
  set = listing.queue.join(position, :viewer(user.id), price)
  db.listings.put(id, listing)
  set
}

fn check_may_be_alone(listing: Listing, position: Int, user: User) {
  figures = listing.details.figures
  name = figures[position].name
  if not listing.offered_partners(position).is_empty() {
    fail calls.invalid("{name} comes with a partner. Pick one to claim with it.")
  }

  own = own_partners(listing, position, user)
  if not own.is_empty() {
    partners = own.map(at => copy figures[at].name).join(" or ")
    fail calls.invalid("You can't claim {name} alone while you have a claim waiting on {partners}.")
  }
}

// Takes out both halves of a pair, or else neither.
export mutation withdraw(user: User, edit db: State, id: Text, ticket: Int) {
  spec was = old db.listings.row(id)

  // It takes out the user's claim that has this ticket, with any other half, and changes nothing
  // else.
  claim if succeeds {
    was is some(before) and any figure, line in before.queue.lines {
      any place, waiting in line {
        waiting.ticket == ticket
          and waiting.taker == :viewer(user.id)
          and (waiting.pair is none or promises.is_other_half_waiting(before.queue, waiting))
          and promises.lost_only(before, db.listings.row(id), figure, place)
      }
    }
  }

  claim if succeeds { promises.changes_one_listing(old db, db, id) }

  claim if succeeds { promises.gained_none(was, db.listings.row(id)) }
  claim if succeeds { rules.removes_whole_pairs(was, db.listings.row(id), false) }

  // Nobody else loses a claim.
  claim if succeeds and was is some(before) {
    db.listings.row(id) is some(after) and every figure, line in before.queue.lines {
      every waiting in line {
        waiting.taker == :viewer(user.id) or after.queue.lines[figure].has(waiting)
      }
    }
  }

  // A viewer is never held to a claim that's still waiting, even while the sale is paused, unless
  // its other half has left its line.
  claim if was is some(before) and promises.tickets_differ(before) {
    every line in before.queue.lines {
      every waiting in line {
        if waiting.ticket == ticket and waiting.taker == :viewer(user.id) {
          succeeds
            == (waiting.pair is none or promises.is_other_half_waiting(before.queue, waiting))
        }
      }
    }
  }

  var listing = access.listing(db, user, id)
  (position, place) = listing.queue.find(ticket) else fail not_waiting(db, user, id, ticket)
  waiting = listing.queue.lines[position][place]
  access.check_own(user, waiting.taker)
  if waiting.pair is some(pair) {
    (other_position, other_place) = listing.queue.find_other_half(position, waiting) else {
      figures = listing.details.figures
      (name, other) = (figures[position].name, figures[pair.other_figure].name)
      fail calls.invalid("Your {other} has been confirmed, so you can't withdraw from {name}.")
    }

    listing.queue.leave(other_position, other_place)
  }

  listing.queue.leave(position, place)
  db.listings.put(id, listing)
}

// Says what became of a claim that's in no line.
pub fn not_waiting(db: State, user: User, id: Str, ticket: Int) -> calls.CallError {
  for ((_, number), set) in access.confirmed_sets(db, user, id) {
    if set.claims.any(taken => taken.ticket == ticket) {
      return calls.invalid("Set {number} has been confirmed, so nobody can withdraw from it.")
    }
  }

  calls.not_found("That claim has already gone.")
}
