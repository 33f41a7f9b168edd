// The figures that a viewer can claim.
import icons { Icon }
import widgets/toasts
import ../../share/money { yuan }
import ../../src/claims
import ../../src/shop { Offer, Sale }
import ./toy { Portrait }
import ./words

// `on.pair` gets the position of a figure that needs a partner.
pub view Offers(sale: Sale, on.pair: Int) {
  <ul class="offers">
    for offer in sale.offers key offer.character.id {
      is_needed = offer.gaps > 0 and offer.set == sale.filling?.number
      <li class="card offer" class.needed={is_needed}>
        <Portrait character={offer.character}/>
        if is_needed { <span class="ribbon">"Needed"</span> }
        <div class="tag">
          <h3>{offer.character.name}</h3>
          <PriceTag offer={offer}/>
          <ComesWith sale={sale} offer={offer}/>
        </div>
        <ClaimButton
          id={sale.id}
          offer={offer}
          class.primary={is_needed}
          aria-label="Claim {offer.character.name}"
          on.pair={on.pair(offer.character.position)}
        />
      </li>
    }
  </ul>
}

// A figure that the host is promoting.
pub view Spotlight(sale: Sale, offer: Offer, pitch: Str, on.pair) {
  <div class="card spotlight">
    <Portrait character={offer.character}/>
    <div>
      <p class="kicker"><Icon name={icons.megaphone}/>"Host's pick: {offer.character.name}"</p>
      <p class="pitch">{pitch}</p>
      <PriceTag offer={offer}/>
      <ComesWith sale={sale} offer={offer}/>
    </div>
    <ClaimButton
      id={sale.id}
      offer={offer}
      class="primary"
      aria-label="Claim the host's pick, {offer.character.name}"
      on.pair={on.pair()}
    />
  </div>
}

view PriceTag(offer: Offer) {
  <p class="price">
    {yuan(offer.price)}
    if offer.price < offer.usual_price { " "<del>{yuan(offer.usual_price)}</del> }
  </p>
}

view ComesWith(sale: Sale, offer: Offer) {
  if offer.refusal == :waits_on_partner {
    names = names_at(sale, offer.own_partner_positions)
    <p class="comes-with">
      "You can't claim this alone while you have a claim waiting on {names}."
    </p>
  } else if not offer.offered_partner_positions.is_empty() {
    <p class="comes-with">"Comes with {names_at(sale, offer.offered_partner_positions)}"</p>
  }
}

fn names_at(sale: Sale, positions: [Int]) -> Text {
  words.choices(positions.map(at => copy sale.offers[at].character.name))
}

view ClaimButton(id: Str, offer: Offer, on.pair, ...button) {
  // Someone else may get in first, so the server says which set the claim fell into.
  fn make_claim() {
    set = await Server.claims.make(id, offer.character.id, offer.price)
    toasts.show("Your claim on {offer.character.name} is in set {set}.", kind: :success)
  }

  live may_press = offer.refusal is none | some(:needs_partner)
  live caption = match offer.refusal {
    none => "Claim in set {offer.set}"
    some(:not_open) => "Closed"
    some(:sold_out) => "All claimed"
    some(:at_limit) => "At your limit"
    some(:needs_partner) => "Pick a partner"
    some(:waits_on_partner) => "Not by itself"
  }

  <button
    aria-description={@caption}
    disabled={not @may_press}
    on.click={if offer.refusal == :needs_partner { on.pair() } else { await make_claim() }}
    ...
  >
    {@caption}
  </button>
}
