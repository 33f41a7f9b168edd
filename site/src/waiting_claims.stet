// A viewer's own claims, each with its set and what that still lacks.
import widgets/dialog
import ../../share/money { yuan }
import ../../src/claims { WaitingClaim }
import ./halves
import ./toy { Portrait }
import ./words

// `on.change_partner` gets the tied figure's claim.
pub view WaitingClaims(claims: List<WaitingClaim>, on.change_partner: WaitingClaim) {
  <ul class="list waiting">
    for waiting in claims key (waiting.listing_id, waiting.ticket) {
      <ClaimRow waiting={waiting} on.change_partner={on.change_partner(waiting)}/>
      <HeldRow tied={waiting}/>
    }
  </ul>
}

view ClaimRow(waiting: WaitingClaim, on.change_partner) {
  live name = waiting.character.name
  live is_final = waiting.other_half?.standing is some(:confirmed(_, _))

  fn withdraw() {
    (question, detail, accept, decline) = match waiting.other_half {
      none => (
        "Withdraw from {@name}?",
        "You'll lose your place in line, and the claims behind yours will move forward.",
        "Withdraw my claim",
        "Keep it",
      )
      some(other) => (
        "Withdraw from both {@name} and {other.character.name}?",
        "They're a pair. You'll lose your place in both lines, and the claims behind yours will move forward.",
        "Withdraw both",
        "Keep them",
      )
    }

    if await dialog.confirm(question, detail, accept: accept, decline: decline) {
      await Server.claims.withdraw(waiting.listing_id, waiting.ticket)
    }
  }

  <li>
    <span class="thumb"><Portrait character={waiting.character}/></span>
    <div>
      <p><b>{@name}</b>" · set {waiting.set} · {yuan(waiting.price)}"</p>
      if waiting.lacking.is_empty() {
        <small class="success">"Full, and waiting for the host"</small>
      } else {
        <small>"Set {waiting.set} needs {words.names(waiting.lacking)}"</small>
      }
      if waiting.other_half is some(other) {
        <small class="other-half">
          {halves.whereabouts(other)}
          if @is_final { ", so you can't withdraw this" }
        </small>
      }
      if waiting.changeable is not none {
        <button
          class="small change"
          aria-label="Change partner of {@name} in set {waiting.set}"
          on.click={on.change_partner()}
        >
          "Change partner"
        </button>
      }
    </div>
    if not @is_final {
      <button
        class="ghost small"
        aria-label="Withdraw {@name} from set {waiting.set}"
        on.click={await withdraw()}
      >
        "Withdraw"
      </button>
    }
  </li>
}

// The partner that's being held for a waiting claim, if there is one.
view HeldRow(tied: WaitingClaim) {
  (some(partner), some((set, price))) = (tied.other_half, halves.held(tied.other_half)) else return

  <li class="held">
    <span class="thumb"><Portrait character={partner.character}/></span>
    <div>
      <p><b>{partner.character.name}</b>" · set {set} · {yuan(price)}"</p>
      <small>
        "Waiting for your {tied.character.name}, in set {tied.set}. You owe nothing for it until that's confirmed."
      </small>
    </div>
    <span class="badge warning">"Held"</span>
  </li>
}
