// One listing, where a viewer claims figures and watches the sets fill.
import ../../src/claims { WaitingClaim }
import ../../src/orders
import ../../src/releases
import ../../src/shop
import ./layout { Shell }
import ./offers { Offers, Spotlight }
import ./own_orders { ConfirmedClaims }
import ./pair_dialog { ChangeDialog, PairDialog }
import ./progress { Progress }
import ./release_notices { ReleaseNotices }
import ./sale_controls { StatusBadge }
import ./set_board { SetBoard }
import ./waiting_claims { WaitingClaims }

view ListingScreen(id: Text) at "/listings/{id}" in Shell {
  live sale = await Server.shop.sale(id)
  live all_mine = await Server.claims.mine()
  live notices = await Server.releases.mine()
  live purchases = await Server.orders.mine()
  live bought = @purchases.orders.filter(order => order.listing_id == id)
  live mine = @all_mine.filter(waiting => waiting.listing_id == id)

  // The position of the tied figure whose partner is being picked.
  var pairing: Int? = none

  // The claim whose partner is being changed, as it was shown.
  var changing: WaitingClaim? = none

  <title>{@sale.title}</title>
  <main class="flow">
    <header>
      <hgroup>
        <h1>{@sale.title}</h1>
        if not @sale.note.is_blank() { <p>{@sale.note}</p> }
      </hgroup>
      <StatusBadge status={@sale.status}/>
    </header>
    <ReleaseNotices notices={@notices}/>
    <div class="banner" role="status"><Progress sale={@sale}/></div>
    for offer in @sale.offers key offer.character.id {
      promotion = offer.promotion else continue
      <Spotlight
        sale={@sale}
        offer={offer}
        pitch={promotion.pitch}
        on.pair={@pairing = offer.character.position}
      />
    }
    <div class="with-aside">
      <Offers sale={@sale} on.pair={@pairing = value}/>
      <aside class="card stack">
        <h2>"Your claims"</h2>
        if @mine.is_empty() {
          <p class="muted">
            "You have none waiting. Claims fill sets in the order that they arrive, and you can withdraw until your set is confirmed."
          </p>
        } else {
          <WaitingClaims claims={@mine} on.change_partner={@changing = value}/>
        }
        if not @bought.is_empty() { <ConfirmedClaims orders={@bought}/> }
      </aside>
    </div>
    <SetBoard sale={@sale}/>
    if @pairing is some(position) {
      <PairDialog key={position} sale={@sale} position={position} on.close={@pairing = none}/>
    }
    if @changing is some(tied) {
      <ChangeDialog key={tied.ticket} sale={@sale} tied={tied} on.close={@changing = none}/>
    }
  </main>
}
