// What the screens say about the other half of a pair.
import ../../share/money { Price }
import ../../src/pairs { OtherHalf }

pub fn whereabouts(other: OtherHalf) -> Text {
  match other.standing {
    :waiting(set) => "With {other.character.name}, in set {set}"
    :confirmed(set, _) => "With {other.character.name}, confirmed in set {set}"
    :released => "With {other.character.name}, which was released"
  }
}

// Given a waiting claim's other half, returns its set and its price if it's a partner that's held.
pub fn held(other: OtherHalf?) -> (Int, Price)? {
  (some(:partner), some(:confirmed(set, price))) = (other?.part, other?.standing) else return none
  (set, price)
}
