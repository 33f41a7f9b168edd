// The host's first screen, with every listing and what it's waiting for.
import icons { Icon }
import ../../src/desk
import ../../src/shop { Sale }
import ./holdups
import ./layout { Shell }
import ./progress { Progress }
import ./sale_controls { StatusBadge }
import ./toy { Portrait }

view StudioScreen() at "/studio" in Shell {
  live sales = await Server.desk.sales()

  <title>"Studio"</title>
  <main class="flow">
    <header>
      <hgroup>
        <h1>"Studio"</h1><p>"Open a listing to fill its gaps and confirm its sets."</p>
      </hgroup>
      <a class="button primary" href="/studio/new"><Icon name={icons.plus}/>"List a set"</a>
    </header>
    if @sales.is_empty() {
      <p class="empty">"List your first set, with a name and a price for each character."</p>
    }
    for sale in @sales.sorted_by(rank) { <SaleRow sale={sale}/> }
  </main>
}

// The sales that need her come first.
fn rank(sale: Sale) -> Int {
  match sale.status {
    :open | :paused => if sale.full_sets > 0 { 0 } else { 1 }
    :draft => 2
    :ended => 3
  }
}

view SaleRow(sale: Sale) {
  live least_wanted = holdups.worst_first(sale).filter(offer => offer.set == sale.filling?.number)

  <a class="card sale" href="/studio/listings/{sale.id}" aria-label={sale.title}>
    <div class="stack">
      <h2>{sale.title}</h2>
      <div class="row">
        <StatusBadge status={sale.status}/>
        if sale.full_sets > 0 {
          <span class="badge primary">"{sale.full_sets.with_noun("set", "sets")} to confirm"</span>
        }
      </div>
    </div>
    if sale.status is :draft {
      <p class="muted">"{sale.offers.size} characters. Viewers can't see it yet."</p>
    } else {
      <Progress sale={sale}/>
    }
    <div class="faces">
      for offer in @least_wanted[..min(3, @least_wanted.size)] key offer.character.id {
        <span class="thumb"><Portrait character={offer.character}/></span>
      }
    </div>
  </a>
}
