// How a viewer claims a figure, and withdraws. Each mutation is one transaction, and they take
// effect one at a time, so that's the order in which the server received the claims.
import calls
import server/backend { User }
import ../share/money { Price, yuan }
import ./access
import ./characters { Character }
import ./pairs { OtherHalf }
import ./promises
import ./queue { Claim, Pair }
import ./rules
import ./saved_listing { Listing }
import ./state { State }

pub type Refusal = not_open | sold_out | at_limit

// `lacking` is what the claim's set still needs. `changeable` is none unless this is a tied figure
// whose partner can be changed.
pub data WaitingClaim {
  listing_id: Text,
  title: Text,
  ticket: Int,
  character: Character,
  price: Price,
  set: Int,
  lacking: List<Text>,
  other_half: OtherHalf?,
  changeable: PairTickets?,
}

// Whether this viewer has such a claim, in that set, the set lacks just those characters, and it's
// right about whether its partner can be changed.
spec fn WaitingClaim.is_true_of(self, listing: Listing, viewer_id: Str) -> Bool {
  promises.waiting_in(listing, @set, @character.position) is some(waiting)
    and waiting.ticket == @ticket
    and waiting.taker == :viewer(viewer_id)
    and waiting.price == @price
    and @changeable == changeable(listing, @character.position, waiting)
    and promises.is_character(@character, listing, @character.position)
    and promises.is_what_set_lacks(@lacking, listing, @set)
}

spec fn has_all_own(shown: [WaitingClaim], id: Str, listing: Listing, viewer_id: Str) -> Bool {
  every line in listing.queue.lines {
    every waiting in line {
      if waiting.taker == :viewer(viewer_id) {
        any it in shown { it.listing_id == id and it.ticket == waiting.ticket }
      }
    }
  }
}

// The user's claims that aren't confirmed yet.
export query mine(user: User, db: State) -> List<WaitingClaim> {
  claim succeeds and every shown in result {
    db.listings.row(shown.listing_id) is some(listing) and shown.is_true_of(listing, user.id)
  }

  claim succeeds and every id: Text {
    if db.listings.row(id) is some(listing) { has_all_own(result, id, listing, user.id) }
  }

  access.listings_on_sale(db, user).flat_map(((id, listing)) => own_claims(db, user, id, listing))
}

fn own_claims(db: State, user: User, id: Str, listing: Listing) -> List<WaitingClaim> {
  claim every shown in result {
    shown.listing_id == id and shown.is_true_of(listing, user.id)
  }

  claim has_all_own(result, id, listing, user.id)
  claim result.size
    == listing.queue.lines.sum(line => line.count(it => it.taker == :viewer(user.id)))

  var found = List<WaitingClaim>()
  for position, line in listing.queue.lines {
    for place, waiting in line {
      if not access.is_own(user, waiting.taker) { continue }
      set = listing.queue.set_at(place)
      found.push(WaitingClaim {
        listing_id: id,
        title: listing.details.title,
        ticket: waiting.ticket,
        character: Character(id, listing, position),
        price: waiting.price,
        set,
        lacking: characters.lacking(listing, set),
        other_half: pairs.other_half(db.sets, id, listing, waiting),
        changeable: changeable(listing, position, waiting),
      })
    }
  }

  prove has_all_own(found, id, listing, user.id)
  found.sorted_by(it => it.set)
}

// Returns none unless this claim has a partner that's waiting, and another is offered.
fn changeable(listing: Listing, position: Int, tied: Claim) -> PairTickets? {
  claim match result {
    some(shown) => shown.tied == tied.ticket and any other in 0..listing.queue.lines.size {
      promises.may_change(listing, position, tied, shown.partner, other)
    }
    none => every other in 0..listing.queue.lines.size {
      every ticket: Int {
        not promises.may_change(listing, position, tied, ticket, other)
      }
    }
  }

  pair = try tied.pair
  if pair.part is not :tied or listing.queue.place_of_other(pair) is none { return none }
  if listing.offered_partners(position).all(it => it == pair.other_figure) { return none }
  PairTickets { tied: tied.ticket, partner: pair.other_ticket }
}

// Returns why this user can't claim a figure, if they can't. The page's buttons go by this too.
pub fn refusal(listing: Listing, position: Int, user: User) -> Refusal? {
  // The rules would all hold if every claim were refused, so this says exactly when one isn't.
  spec line = listing.queue.lines[position]
  claim (result is none)
    == (listing.status is :open
      and listing.queue.confirmed + line.size < listing.details.stock
      and line.count(waiting => waiting.taker == :viewer(user.id)) < listing.details.limit)

  if listing.status is not :open { return :not_open }
  if listing.is_sold_out(position) { return :sold_out }
  own = listing.queue.lines[position].count(waiting => access.is_own(user, waiting.taker))
  if own >= listing.details.limit { :at_limit } else { none }
}

// The positions of this figure's partners that the user has a claim waiting on. With any, they
// can't claim it alone, since they could sell its partners out themselves and then withdraw.
pub fn own_partners(listing: Listing, position: Int, user: User) -> List<Int> {
  claim every other: Int {
    result.has(other)
      == (0 <= other < listing.queue.lines.size
        and promises.waits_on_partner(listing, position, other, user.id))
  }

  ids = listing.partner_ids(position)
  var found = List<Int>()
  for other, line in listing.queue.lines {
    if ids.has(listing.details.figures[other].id)
        and line.any(it => access.is_own(user, it.taker)) {
      found.push(other)
    }
  }

  found
}

fn explain(refused: Refusal, listing: Listing, name: Str) -> Text {
  match refused {
    :not_open => "{listing.details.title} isn't taking claims right now."
    :sold_out => "{name} has been claimed in every set that's in stock."
    :at_limit =>
      "You can have only {listing.details.limit.with_noun("claim", "claims")} waiting on {name}."
  }
}

// Returns what a new claim on this figure costs, or else refuses it. `verb` is how to ask again.
fn checked_price(
  listing: Listing,
  position: Int,
  user: User,
  shown_price: Price,
  verb: Str = "Claim",
) -> Price {
  name = listing.details.figures[position].name
  if refusal(listing, position, user) is some(refused) {
    fail calls.invalid(explain(refused, listing, name))
  }

  price = listing.asking_price(position)
  if price > shown_price {
    fail calls.invalid("{name} now costs {yuan(price)}. {verb} it again if you still want it.")
  }

  price
}

// Returns the set that the claim falls into. `shown_price` is the most that it may cost.
export mutation make(
  user: User,
  edit db: State,
  id: Text,
  figure_id: Int,
  shown_price: Price,
) -> Int {
  claim before queue.Queue.join(_, _, _, charged, _) { charged <= shown_price }

  spec was = old db.listings.row(id)
  claim succeeds
    == (was is some(before)
      and promises.position(before, figure_id) is some(position)
      and promises.may_claim(before, position, user.id, shown_price)
      and every other in 0..before.queue.lines.size {
        not promises.is_offered_with(before, position, other)
          and not promises.waits_on_partner(before, position, other, user.id)
      })

  // The viewer gets the figure that they asked for, in the set that they're told.
  claim if succeeds {
    was is some(before)
      and promises.position(before, figure_id) is some(position)
      and promises.gained_only(before, db.listings.row(id), position, :viewer(user.id))
      and result == before.queue.confirmed + before.queue.lines[position].size + 1
      and promises.changes_one_listing(old db, db, id)
  }

  var listing = access.listing(db, user, id)
  position = listing.position_of(figure_id)
  price = checked_price(listing, position, user, shown_price)
  check_may_be_alone(listing, position, user)
  set = listing.queue.join(position, :viewer(user.id), price)
  db.listings.put(id, listing)
  set
}

fn check_may_be_alone(listing: Listing, position: Int, user: User) {
  figures = listing.details.figures
  name = figures[position].name
  if not listing.offered_partners(position).is_empty() {
    fail calls.invalid("{name} comes with a partner. Pick one to claim with it.")
  }

  own = own_partners(listing, position, user)
  if not own.is_empty() {
    partners = own.map(at => copy figures[at].name).join(" or ")
    fail calls.invalid("You can't claim {name} alone while you have a claim waiting on {partners}.")
  }
}

// A figure that a viewer asks for, and the most that it may cost.
pub data Wanted { figure_id: Int, shown_price: Price }

// The sets that a pair's two claims fall into.
pub data PairSets { tied: Int, partner: Int }

// Claims a tied figure together with one of its partners.
export mutation make_pair(
  user: User,
  edit db: State,
  id: Text,
  tied: Wanted,
  partner: Wanted,
) -> PairSets {
  spec was = old db.listings.row(id)
  claim succeeds
    == (was is some(before)
      and promises.position(before, tied.figure_id) is some(first)
      and promises.position(before, partner.figure_id) is some(second)
      and promises.is_offered_with(before, first, second)
      and promises.may_claim(before, first, user.id, tied.shown_price)
      and promises.may_claim(before, second, user.id, partner.shown_price))

  // The viewer gets both figures, in the sets that they're told, or else neither.
  claim if succeeds {
    was is some(before)
      and promises.position(before, tied.figure_id) is some(first)
      and promises.position(before, partner.figure_id) is some(second)
      and promises.gained_pair(before, db.listings.row(id), first, second, :viewer(user.id))
      and result.tied == before.queue.confirmed + before.queue.lines[first].size + 1
      and result.partner == before.queue.confirmed + before.queue.lines[second].size + 1
      and promises.changes_one_listing(old db, db, id)
  } else {
    identical(db.listings, old db.listings)
  }

  var listing = access.listing(db, user, id)
  (tied_at, partner_at) =
    (listing.position_of(tied.figure_id), listing.position_of(partner.figure_id))
  tied_price = checked_price(listing, tied_at, user, tied.shown_price)
  check_tied(listing, tied_at, partner_at)
  partner_price = checked_price(listing, partner_at, user, partner.shown_price)
  ticket = listing.queue.next_ticket
  as_tied = Pair { part: :tied, other_figure: partner_at, other_ticket: ticket + 1 }
  as_partner = Pair { part: :partner, other_figure: tied_at, other_ticket: ticket }
  sets = PairSets {
    tied: listing.queue.join(tied_at, :viewer(user.id), tied_price, as_tied),
    partner: listing.queue.join(partner_at, :viewer(user.id), partner_price, as_partner),
  }

  db.listings.put(id, listing)
  sets
}

fn check_tied(listing: Listing, tied_at: Int, partner_at: Int) {
  (tied, partner) = (listing.details.figures[tied_at], listing.details.figures[partner_at])
  if not listing.partner_ids(tied_at).has(partner.id) {
    fail calls.invalid("{partner.name} is no longer offered with {tied.name}.")
  }
}

// The tickets of a pair's two claims. A new partner gets a new ticket, so these tell a pair from
// one that has been changed, even if it was then changed back.
pub data PairTickets { tied: Int, partner: Int }

// Gives up a pair's partner for another, and returns the set that the new one falls into.
export mutation change_partner(
  user: User,
  edit db: State,
  id: Text,
  shown: PairTickets,
  partner: Wanted,
) -> Int {
  spec was = old db.listings.row(id)

  // It changes the user's pair that was shown, to the partner that they asked for, in the set that
  // they're told, or else it changes nothing.
  claim if succeeds {
    was is some(before)
      and promises.position(before, partner.figure_id) is some(new_figure)
      and promises.may_claim(before, new_figure, user.id, partner.shown_price)
      and result == before.queue.confirmed + before.queue.lines[new_figure].size + 1
      and promises.changes_one_listing(old db, db, id)
      and any figure, line in before.queue.lines {
        any at, waiting in line {
          waiting.ticket == shown.tied
            and waiting.taker == :viewer(user.id)
            and promises.may_change(before, figure, waiting, shown.partner, new_figure)
            and promises.changed_only(before, db.listings.row(id), figure, at, new_figure)
        }
      }
  } else {
    identical(db.listings, old db.listings)
  }

  // Nothing else refuses it, such as the tied figure's stock or price.
  claim if was is some(before)
      and promises.tickets_differ(before)
      and promises.position(before, partner.figure_id) is some(new_figure)
      and promises.may_claim(before, new_figure, user.id, partner.shown_price) {
    every figure, line in before.queue.lines {
      every waiting in line {
        if waiting.ticket == shown.tied
            and waiting.taker == :viewer(user.id)
            and promises.may_change(before, figure, waiting, shown.partner, new_figure) {
          succeeds
        }
      }
    }
  }

  // The loved figure is still theirs, in the same set and at the same price.
  claim if succeeds and was is some(before) {
    db.listings.row(id) is some(after) and any figure, line in before.queue.lines {
      any at, waiting in line {
        waiting.ticket == shown.tied
          and promises.waiting_in(after, before.queue.confirmed + at + 1, figure) is some(kept)
          and (kept.ticket, kept.taker, kept.price)
            == (waiting.ticket, waiting.taker, waiting.price)
      }
    }
  }

  // Nobody else loses a claim.
  claim if succeeds and was is some(before) {
    db.listings.row(id) is some(after) and every figure, line in before.queue.lines {
      every waiting in line {
        waiting.taker == :viewer(user.id) or after.queue.lines[figure].has(waiting)
      }
    }
  }

  // `State.rules` needs these.
  claim if succeeds { rules.keeps_order(was, db.listings.row(id)) }
  claim if succeeds {
    rules.adds_own_claims(was, db.listings.row(id), user.id, false)
  }

  claim if succeeds { rules.claims_whole_pairs(was, db.listings.row(id)) }
  claim if succeeds { rules.claims_alone_fairly(was, db.listings.row(id)) }
  claim if succeeds { rules.removes_whole_pairs(was, db.listings.row(id), false) }
  claim if succeeds and was is some(before) and promises.tickets_differ(before) {
    db.listings.row(id) is some(after) and promises.tickets_differ(after)
  }

  var listing = access.listing(db, user, id)
  (tied_at, place) = listing.queue.find(shown.tied)
    else fail calls.invalid("That claim is no longer waiting, so you can't change its partner.")
  tied = copy listing.queue.lines[tied_at][place]
  access.check_own(user, tied.taker)
  figures = listing.details.figures
  some(pair) = tied.pair else fail no_partner(figures[tied_at].name)
  if pair.part is not :tied { fail no_partner(figures[tied_at].name) }
  if pair.other_ticket != shown.partner {
    fail calls.invalid("This pair has changed since it was shown. Check it, and try again.")
  }

  // Giving up a held partner would be withdrawing from a confirmed set.
  old_name = figures[pair.other_figure].name
  (old_at, old_place) = listing.queue.find_other_half(tied_at, tied)
    else fail calls.invalid("Your {old_name} has been confirmed, so you can't change it.")
  new_at = listing.position_of(partner.figure_id)
  if new_at == old_at {
    fail calls.invalid("{old_name} is already this pair's partner.")
  }

  check_tied(listing, tied_at, new_at)
  price = checked_price(listing, new_at, user, partner.shown_price, verb: "Pick")

  spec unchanged = listing
  listing.queue.leave(old_at, old_place)
  set = listing.queue.join_as_partner(new_at, price, tied_at, place)
  prove promises.may_change(unchanged, tied_at, tied, shown.partner, new_at)
  prove promises.changed_only(unchanged, listing, tied_at, place, new_at)
  proof rules.allows_change(unchanged, listing, tied_at, place, new_at, user.id)
  db.listings.put(id, listing)
  set
}

fn no_partner(name: Str) -> calls.CallError {
  calls.invalid("Your {name} has no partner to change.")
}

// Takes out both halves of a pair, or else neither.
export mutation withdraw(user: User, edit db: State, id: Text, ticket: Int) {
  spec was = old db.listings.row(id)

  // It takes out the user's claim that has this ticket, with any other half, and changes nothing
  // else.
  claim if succeeds {
    was is some(before) and any figure, line in before.queue.lines {
      any place, waiting in line {
        waiting.ticket == ticket
          and waiting.taker == :viewer(user.id)
          and (waiting.pair is none or promises.is_other_half_waiting(before.queue, waiting))
          and promises.lost_only(before, db.listings.row(id), figure, place)
      }
    }
  }

  claim if succeeds { promises.changes_one_listing(old db, db, id) }

  claim if succeeds { promises.gained_none(was, db.listings.row(id)) }
  claim if succeeds { rules.removes_whole_pairs(was, db.listings.row(id), false) }

  // Nobody else loses a claim.
  claim if succeeds and was is some(before) {
    db.listings.row(id) is some(after) and every figure, line in before.queue.lines {
      every waiting in line {
        waiting.taker == :viewer(user.id) or after.queue.lines[figure].has(waiting)
      }
    }
  }

  // A viewer is never held to a claim that's still waiting, even while the sale is paused, unless
  // its other half has left its line.
  claim if was is some(before) and promises.tickets_differ(before) {
    every line in before.queue.lines {
      every waiting in line {
        if waiting.ticket == ticket and waiting.taker == :viewer(user.id) {
          succeeds
            == (waiting.pair is none or promises.is_other_half_waiting(before.queue, waiting))
        }
      }
    }
  }

  var listing = access.listing(db, user, id)
  (position, place) = listing.queue.find(ticket) else fail not_waiting(db, user, id, ticket)
  waiting = listing.queue.lines[position][place]
  access.check_own(user, waiting.taker)
  if waiting.pair is some(pair) {
    (other_position, other_place) = listing.queue.find_other_half(position, waiting) else {
      figures = listing.details.figures
      (name, other) = (figures[position].name, figures[pair.other_figure].name)
      fail calls.invalid("Your {other} has been confirmed, so you can't withdraw from {name}.")
    }

    listing.queue.leave(other_position, other_place)
  }

  listing.queue.leave(position, place)
  db.listings.put(id, listing)
}

// Says what became of a claim that's in no line.
pub fn not_waiting(db: State, user: User, id: Str, ticket: Int) -> calls.CallError {
  for ((_, number), set) in access.confirmed_sets(db, user, id) {
    if set.claims.any(taken => taken.ticket == ticket) {
      return calls.invalid("Set {number} has been confirmed, so nobody can withdraw from it.")
    }
  }

  calls.not_found("That claim has already gone.")
}
