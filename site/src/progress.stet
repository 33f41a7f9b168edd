// How far a sale has got.
import ../../src/shop { Sale }
import ./words

// Says what the first set with a gap still needs, and draws a segment for each of its figures.
pub view Progress(sale: Sale) {
  <div class="progress">
    if sale.filling is some(filling) {
      taken = sale.offers.size - filling.lacking.size
      <p class="needs">
        if taken == 0 {
          "Set {filling.number} is waiting for its first claim"
        } else {
          "Set {filling.number} still needs " <b>{words.names(filling.lacking)}</b>
        }
      </p>
      <div class="meter" role="img" aria-label="{taken} of {sale.offers.size} taken">
        for i in 0..sale.offers.size { <span class.taken={i < taken}></span> }
      </div>
    } else {
      <p class="needs">
        if sale.status is :ended { "This sale has ended" } else { "Every set in stock is full" }
      </p>
    }
    <p class="tally muted">
      "{sale.confirmed_sets} of {sale.stock.with_noun("set", "sets")} confirmed"
      if sale.full_sets > 0 { " · {sale.full_sets} full and waiting for the host" }
    </p>
  </div>
}
