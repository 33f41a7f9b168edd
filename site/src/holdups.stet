// The figures that are keeping sets from being confirmed, and what the host can do about each.
import icons { Icon }
import widgets/dialog
import ../../share/money { yuan }
import ../../src/sets
import ../../src/shop { Offer, Sale }
import ./promotion_controls { PromoteDialog }
import ./toy { Portrait }

// The figures that are missing from an open set, with the least wanted first.
pub fn worst_first(sale: Sale) -> List<Offer> {
  sale.offers.filter(offer => offer.gaps > 0).sorted_by(offer => -offer.gaps)
}

pub view Holdups(sale: Sale) {
  live holdups = worst_first(sale)
  live urgent = @holdups.filter(offer => offer.set == sale.filling?.number)
  live later = @holdups[@urgent.size..].list()

  // The dialog is drawn here, so that it stays open if its figure's row moves or goes.
  var promoting: Offer? = none

  <section class="stack">
    <h2>"Holding things up"</h2>
    if @holdups.is_empty() {
      <p class="empty">
        "Nothing is. A figure shows up here when a set has claims and lacks that one."
      </p>
    }
    <ul class="holdups">
      for offer in @urgent key offer.character.id {
        <Holdup sale={sale} offer={offer} on.promote={@promoting = offer}/>
      }
    </ul>
    if not @later.is_empty() {
      <details>
        <summary>"{@later.size} more missing from later sets"</summary>
        <ul class="holdups">
          for offer in @later key offer.character.id {
            <Holdup sale={sale} offer={offer} on.promote={@promoting = offer}/>
          }
        </ul>
      </details>
    }
    if @promoting is some(offer) {
      <PromoteDialog id={sale.id} offer={offer} on.close={@promoting = none}/>
    }
  </section>
}

view Holdup(sale: Sale, offer: Offer, on.promote) {
  live name = offer.character.name
  live last_set = offer.set + offer.gaps - 1

  // Claims keep coming while she decides, so this holds on to the set and the price that she saw.
  fn take_for_studio() {
    (set, price) = (offer.set, offer.price)
    detail = "The studio keeps it, and goes without its {yuan(price)}."
    if await dialog.confirm(
      "Have the studio take {@name} in set {set}?",
      detail,
      accept: "Take it",
    ) {
      await Server.sets.fill_gap(sale.id, offer.character.id, set, price)
    }
  }

  <li class="card holdup" class.worst={offer.set == sale.filling?.number}>
    <span class="thumb"><Portrait character={offer.character}/></span>
    <div class="about">
      <h3>{@name}</h3>
      <p class="missing">
        if offer.gaps == 1 {
          "Missing from set {offer.set}"
        } else {
          "Missing from sets {offer.set}–{@last_set}"
        }
      </p>
    </div>
    <div class="demand">
      <div class="bar">
        <span style.width="{100 * offer.waiting / max(1, sale.open_sets)}%"></span>
      </div>
      <small class="muted">
        "{offer.waiting} of {sale.open_sets} claimed · now {yuan(offer.price)}"
      </small>
    </div>
    <div class="row actions">
      if offer.promotion is none {
        <button class="small" aria-label="Promote {@name}" on.click={on.promote()}>
          <Icon name={icons.megaphone}/>"Promote"
        </button>
      } else {
        <span class="badge primary">"Promoted"</span>
      }
      <button class="small" aria-label="Studio takes {@name}" on.click={await take_for_studio()}>
        "Studio takes one"
      </button>
    </div>
  </li>
}
