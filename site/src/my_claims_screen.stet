// Everything that a viewer has claimed.
import ../../share/money { yuan }
import ../../src/addresses
import ../../src/claims { WaitingClaim }
import ../../src/orders
import ../../src/releases
import ../../src/shop
import ./address_card { AddressCard }
import ./halves
import ./layout { Shell }
import ./own_orders { AmountOwed, OwnOrders }
import ./pair_dialog { ChangeDialog }
import ./release_notices { ReleaseNotices }
import ./waiting_claims { WaitingClaims }

view MyClaimsScreen() at "/claims" in Shell {
  live waiting = await Server.claims.mine()
  live purchases = await Server.orders.mine()
  live notices = await Server.releases.mine()
  live address = await Server.addresses.mine()

  <title>"My claims"</title>
  <main class="flow">
    <hgroup>
      <h1>"My claims"</h1>
      <p>"Your buyer code is "<span class="code">{@purchases.buyer_code}</span>"."</p>
    </hgroup>
    <ReleaseNotices notices={@notices}/>
    <div class="with-aside">
      <div class="stack">
        <AmountOwed purchases={@purchases}/>
        <Waiting claims={@waiting}/>
        <OwnOrders orders={@purchases.orders}/>
      </div>
      <AddressCard address={@address}/>
    </div>
  </main>
}

view Waiting(claims: List<WaitingClaim>) {
  live titles = Map.of(claims, it => (copy it.listing_id, copy it.title))
  live total = claims.sum(it => it.price + (halves.held(it.other_half).map(held => held.1) else 0))

  // The claim whose partner is being changed, as it was shown.
  var changing: WaitingClaim? = none

  <hgroup>
    <h2>"Waiting for a set"</h2>
    if not claims.is_empty() {
      <p>"These come to {yuan(@total)}, which you'd owe if they were all confirmed."</p>
    }
  </hgroup>
  if claims.is_empty() {
    <p class="empty">
      <span>"You have no claims waiting. "<a href="/">"See what's on sale."</a></span>
    </p>
  }
  for id, title in @titles key id {
    <div class="card">
      <h3><a href="/listings/{id}">{title}</a></h3>
      <WaitingClaims
        claims={claims.filter(it => it.listing_id == id)}
        on.change_partner={@changing = value}
      />
    </div>
  }
  if @changing is some(tied) {
    <Changing tied={tied} on.close={@changing = none}/>
  }
}

// This screen only fetches a sale once it's needed.
view Changing(tied: WaitingClaim, on.close) {
  live found = Server.shop.sale(tied.listing_id)

  if @found is some(sale) {
    <ChangeDialog key={tied.ticket} sale={sale} tied={tied} on.close={on.close()}/>
  }
}
