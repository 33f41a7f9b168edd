// What becomes of a pair whose halves are confirmed in different sets. A partner that's confirmed
// first is held. It goes on its tied figure's order if that's confirmed, and is otherwise kept by
// the studio.
import ../share/money { Price }
import ./access
import ./characters { Character }
import ./promises
import ./queue { Claim, Part }
import ./saved_listing { Listing }
import ./state { Placed, Sets }

// The partners that are held if these claims are confirmed as the next set.
pub fn to_hold(sets: Sets, id: Str, claims: [Claim]) -> List<Claim> {
  // No partner is left to be ordered unless its viewer has its tied figure, in this set or another.
  claim every taken in claims {
    if taken.pair is some(pair) and pair.part is :partner and not result.has(taken) {
      (any tied in claims {
        tied.ticket == pair.other_ticket and tied.taker == taken.taker
      }) or any tied: Placed { promises.is_confirmed_half(sets, id, taken, tied) }
    }
  }

  claims.filter(taken => {
    taken.pair?.part == :partner
      and not claims.any(other => other.is_other_half_of(taken))
      and access.confirmed_half(sets, id, taken) is none
  })
}

// The partner that's being held for a waiting claim.
pub spec fn held_partner(sets: Sets, id: Str, waiting: Claim) -> Placed? {
  if waiting.pair?.part == :tied { access.confirmed_half(sets, id, waiting) } else { none }
}

// The partners that are being held for these waiting claims.
pub fn held_for(sets: Sets, id: Str, claims: [Claim]) -> List<Placed> {
  claim result == claims.filter_map(waiting => held_partner(sets, id, waiting))
  claim every partner in result {
    any tied in claims {
      tied.pair?.part == :tied and promises.is_confirmed_half(sets, id, tied, partner)
    }
  }

  claims.filter_map(waiting => {
    if waiting.pair?.part == :tied { access.confirmed_half(sets, id, waiting) } else { none }
  })
}

pub type Standing = waiting(set: Int) | confirmed(set: Int, price: Price) | released

// What a screen shows beside one half of a pair.
pub data OtherHalf { character: Character, part: Part, standing: Standing }

// Returns none if the claim isn't one of a pair.
pub fn other_half(sets: Sets, id: Str, listing: Listing, half: Claim) -> OtherHalf? {
  pair = try half.pair
  standing: Standing = if listing.queue.place_of_other(pair) is some(place) {
    :waiting(listing.queue.set_at(place))
  } else if access.confirmed_half(sets, id, half) is some(other) {
    :confirmed(other.set, other.taken.price)
  } else {
    :released
  }

  OtherHalf {
    character: Character(id, listing, pair.other_figure),
    part: if pair.part is :tied { :partner } else { :tied },
    standing,
  }
}
