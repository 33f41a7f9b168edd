// What becomes of a pair whose halves are confirmed in different sets. A partner that's confirmed
// first is held. It goes on its tied figure's order if that's confirmed, and is otherwise kept by
// the studio.
import ./access
import ./queue { Claim }
import ./state { Placed, State }

// The partners that are held if these claims are confirmed as the next set.
pub fn to_hold(db: State, id: Str, claims: [Claim]) -> List<Claim> {
  claims.filter(taken => {
    taken.pair?.part == :partner
      and not claims.any(other => other.is_other_half_of(taken))
      and access.confirmed_half(db, id, taken) is none
  })
}

// The partners that are being held for these waiting claims.
pub fn held_for(db: State, id: Str, claims: [Claim]) -> List<Placed> {
  claims.filter_map(waiting => {
    if waiting.pair?.part == :tied { access.confirmed_half(db, id, waiting) } else { none }
  })
}
