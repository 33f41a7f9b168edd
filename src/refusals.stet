// Why a viewer can't claim a figure. The mutations and the page's buttons both go by this.
import calls
import server/backend { User }
import ../share/money { Price, yuan }
import ./access
import ./promises
import ./saved_listing { Listing }

pub type Way = alone | in_pair

// The last two come from ties, and only stop a figure from being claimed alone.
pub type Refusal = not_open | sold_out | at_limit | needs_partner | waits_on_partner

// Returns the first reason that this user can't claim a figure in this way, if there is one.
pub fn refusal(listing: Listing, position: Int, user: User, way: Way) -> Refusal? {
  // The rules would all hold if every claim were refused, so this says exactly when one isn't.
  spec line = listing.queue.lines[position]
  claim (result is none)
    == (listing.status is :open
      and listing.queue.confirmed + line.size < listing.details.stock
      and line.count(waiting => waiting.taker == :viewer(user.id)) < listing.details.limit
      and (way is :in_pair or every other in 0..listing.queue.lines.size {
        not promises.is_offered_with(listing, position, other)
          and not promises.waits_on_partner(listing, position, other, user.id)
      }))

  if listing.status is not :open { return :not_open }
  if listing.is_sold_out(position) { return :sold_out }
  own = listing.queue.lines[position].count(waiting => access.is_own(user, waiting.taker))
  if own >= listing.details.limit { return :at_limit }
  if way is :in_pair { return none }
  if not listing.offered_partners(position).is_empty() { return :needs_partner }
  if not own_partners(listing, position, user).is_empty() { return :waits_on_partner }
  none
}

// The positions of this figure's partners that the user has a claim waiting on. With any, they
// can't claim it alone, since they could sell its partners out themselves and then withdraw.
pub fn own_partners(listing: Listing, position: Int, user: User) -> List<Int> {
  claim every other: Int {
    result.has(other)
      == (0 <= other < listing.queue.lines.size
        and promises.waits_on_partner(listing, position, other, user.id))
  }

  ids = listing.partner_ids(position)
  var found = List<Int>()
  for other, line in listing.queue.lines {
    if ids.has(listing.details.figures[other].id)
        and line.any(it => access.is_own(user, it.taker)) {
      found.push(other)
    }
  }

  found
}

// Returns what a new claim on this figure costs, or else refuses it. `verb` is how to ask again.
pub fn checked_price(
  listing: Listing,
  position: Int,
  user: User,
  way: Way,
  shown_price: Price,
  verb: Str = "Claim",
) -> Price {
  refused = refusal(listing, position, user, way)
  price = listing.asking_price(position)

  // A viewer hears of a new price before the reasons that come from ties, but after the others.
  if price > shown_price and refused is none | some(:needs_partner | :waits_on_partner) {
    name = listing.details.figures[position].name
    fail calls.invalid("{name} now costs {yuan(price)}. {verb} it again if you still want it.")
  }

  if refused is some(reason) { fail calls.invalid(explain(reason, listing, position, user)) }
  price
}

fn explain(reason: Refusal, listing: Listing, position: Int, user: User) -> Text {
  figures = listing.details.figures
  name = figures[position].name
  match reason {
    :not_open => "{listing.details.title} isn't taking claims right now."
    :sold_out => "{name} has been claimed in every set that's in stock."
    :at_limit =>
      "You can have only {listing.details.limit.with_noun("claim", "claims")} waiting on {name}."
    :needs_partner => "{name} comes with a partner. Pick one to claim with it."
    :waits_on_partner => {
      partners = own_partners(listing, position, user).map(at => copy figures[at].name)
      "You can't claim {name} alone while you have a claim waiting on {partners.join(" or ")}."
    }
  }
}
