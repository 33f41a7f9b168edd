// One listing, where a viewer claims figures and watches the sets fill.
import widgets/toasts
import ../../share/money { yuan }
import ../../src/claims
import ../../src/shop { Offer }
import ./layout { Shell }
import ./progress { Progress }
import ./sale_controls { StatusBadge }
import ./set_board { SetBoard }
import ./toy { Portrait }
import ./waiting_claims { WaitingClaims }

view ListingScreen(id: Text) at "/listings/{id}" in Shell {
  live sale = await Server.shop.sale(id)
  live all_mine = await Server.claims.mine()
  live mine = @all_mine.filter(waiting => waiting.listing_id == id)

  <title>{@sale.title}</title>
  <main class="flow">
    <header>
      <hgroup>
        <h1>{@sale.title}</h1>
        if not @sale.note.is_blank() { <p>{@sale.note}</p> }
      </hgroup>
      <StatusBadge status={@sale.status}/>
    </header>
    <div class="banner" role="status"><Progress sale={@sale}/></div>
    <div class="with-aside">
      <ul class="offers">
        for offer in @sale.offers key offer.character.id {
          <OfferCard
            id={id}
            offer={offer}
            is_needed={offer.gaps > 0 and offer.set == @sale.filling?.number}
          />
        }
      </ul>
      <aside class="card stack">
        <h2>"Your claims"</h2>
        if @mine.is_empty() {
          <p class="muted">
            "You have none waiting. Claims fill sets in the order that they arrive, and you can withdraw until your set is confirmed."
          </p>
        } else {
          <WaitingClaims claims={@mine}/>
        }
      </aside>
    </div>
    <SetBoard sale={@sale}/>
  </main>
}

view OfferCard(id: Str, offer: Offer, is_needed: Bool) {
  live name = offer.character.name

  // Someone else may get in first, so the server says which set the claim fell into.
  fn make_claim() {
    set = await Server.claims.make(id, offer.character.id, offer.price)
    toasts.show("Your claim on {@name} is in set {set}.", kind: :success)
  }

  <li class="card offer" class.needed={is_needed}>
    <Portrait character={offer.character}/>
    if is_needed { <span class="ribbon">"Needed"</span> }
    <div class="tag"><h3>{@name}</h3><p class="price">{yuan(offer.price)}</p></div>
    <button
      class.primary={is_needed}
      aria-label="Claim {@name}"
      aria-describedby="claim-{offer.character.position}"
      disabled={offer.refusal is not none}
      on.click={await make_claim()}
    >
      <span id="claim-{offer.character.position}">
        match offer.refusal {
          none => "Claim in set {offer.set}"
          some(:not_open) => "Closed"
          some(:sold_out) => "All claimed"
          some(:at_limit) => "At your limit"
        }
      </span>
    </button>
  </li>
}
