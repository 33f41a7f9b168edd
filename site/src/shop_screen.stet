// The first screen, with what's on sale.
import ../../share/money { yuan }
import ../../src/releases
import ../../src/shop { Sale }
import ./layout { Shell }
import ./progress { Progress }
import ./release_notices { ReleaseNotices }
import ./sale_controls { StatusBadge }
import ./toy { Portrait }

view ShopScreen() at "/" in Shell {
  live sales = await Server.shop.on_sale()
  live notices = await Server.releases.mine()

  <main class="flow">
    <hgroup>
      <h1>"Pick your favorites"</h1>
      <p>"Claim just the characters that you want. We open a set once they all have a taker."</p>
    </hgroup>
    <ReleaseNotices notices={@notices}/>
    if @sales.is_empty() {
      <p class="empty">
        "Nothing is on sale right now. New sets show up here as the host lists them."
      </p>
    }
    <div class="sales">
      for sale in @sales { <SaleCard sale={sale}/> }
    </div>
  </main>
}

view SaleCard(sale: Sale) {
  <a class="card sale" href="/listings/{sale.id}" aria-label={sale.title}>
    <div class="lineup">
      for offer in sale.offers key offer.character.id { <Portrait character={offer.character}/> }
    </div>
    <div>
      <div class="row"><h2>{sale.title}</h2><StatusBadge status={sale.status}/></div>
      <p class="from muted">
        "{sale.offers.size} characters, from {yuan(sale.offers.map(offer => offer.price).min() else 0)}"
      </p>
      for offer in sale.offers if offer.promotion is not none key offer.character.id {
        <span class="badge primary deal">"{offer.character.name} for {yuan(offer.price)}"</span>" "
      }
    </div>
    <Progress sale={sale}/>
  </a>
}
