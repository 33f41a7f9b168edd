// A viewer's own claims, each with its set and what that still lacks.
import widgets/dialog
import ../../share/money { yuan }
import ../../src/claims { WaitingClaim }
import ./toy { Portrait }
import ./words

pub view WaitingClaims(claims: List<WaitingClaim>) {
  <ul class="list waiting">
    for waiting in claims key (waiting.listing_id, waiting.ticket) { <ClaimRow waiting={waiting}/> }
  </ul>
}

view ClaimRow(waiting: WaitingClaim) {
  live name = waiting.character.name

  fn withdraw() {
    detail = "You'll lose your place in line, and the claims behind yours will move forward."
    if await dialog.confirm(
      "Withdraw from {@name}?",
      detail,
      accept: "Withdraw my claim",
      decline: "Keep it",
    ) {
      await Server.claims.withdraw(waiting.listing_id, waiting.ticket)
    }
  }

  <li>
    <span class="thumb"><Portrait character={waiting.character}/></span>
    <div>
      <p><b>{@name}</b>" · set {waiting.set} · {yuan(waiting.price)}"</p>
      if waiting.lacking.is_empty() {
        <small class="success">"Full, and waiting for the host"</small>
      } else {
        <small>"Needs {words.names(waiting.lacking)}"</small>
      }
    </div>
    <button
      class="ghost small"
      aria-label="Withdraw {@name} from set {waiting.set}"
      on.click={await withdraw()}
    >
      "Withdraw"
    </button>
  </li>
}
