// What becomes of a pair whose halves are confirmed in different sets. A partner that's confirmed
// first is held. It goes on its tied figure's order if that's confirmed, and is otherwise kept by
// the studio.
import ../share/money { Price }
import ./access
import ./characters { Character }
import ./queue { Claim, Part }
import ./saved_listing { Listing }
import ./state { Placed, State }

// The partners that are held if these claims are confirmed as the next set.
pub fn to_hold(db: State, id: Str, claims: [Claim]) -> List<Claim> {
  claims.filter(taken => {
    taken.pair?.part == :partner
      and not claims.any(other => other.is_other_half_of(taken))
      and access.confirmed_half(db, id, taken) is none
  })
}

// The partners that are being held for these waiting claims.
pub fn held_for(db: State, id: Str, claims: [Claim]) -> List<Placed> {
  claims.filter_map(waiting => {
    if waiting.pair?.part == :tied { access.confirmed_half(db, id, waiting) } else { none }
  })
}

pub type Standing = waiting(set: Int) | confirmed(set: Int, price: Price) | released

// What a screen shows beside one half of a pair.
pub data OtherHalf { character: Character, part: Part, standing: Standing }

// Returns none if the claim isn't one of a pair.
pub fn other_half(db: State, id: Str, listing: Listing, half: Claim) -> OtherHalf? {
  pair = try half.pair
  standing: Standing = if listing.queue.place_of_other(pair) is some(place) {
    :waiting(listing.queue.set_at(place))
  } else if access.confirmed_half(db, id, half) is some(other) {
    :confirmed(other.set, other.taken.price)
  } else {
    :released
  }

  OtherHalf {
    character: Character(id, listing, pair.other_figure),
    part: if pair.part is :tied { :partner } else { :tied },
    standing,
  }
}
