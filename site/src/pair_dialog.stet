// Where a viewer picks the partner for a tied figure, and claims the two.
import widgets/dialog
import widgets/toasts
import ../../share/money { yuan }
import ../../src/claims { Wanted }
import ../../src/shop { Offer, Sale }
import ./toy { Portrait }

pub view PairDialog(sale: Sale, position: Int, on.close) {
  // The sets follow the sale, but the partners and the prices stay as they were shown, so that the
  // total can't change just before a press.
  var tied = copy sale.offers[position]
  var partners = sale.offers[position].comes_with.map(at => copy sale.offers[at])
  var picked_id = only_choice(sale, position)

  live name = @tied.character.name
  live picked = @partners.first_where(it => it.character.id == @picked_id)

  fn claim_both() {
    partner = copy (@picked else return)
    sets = await Server.claims.make_pair(sale.id, wanted(@tied), wanted(partner)) catch refusal {
      if refusal.kind is not :invalid { fail refusal }
      toasts.show(refusal.message, kind: :error)
      await on.close()
      return
    }

    toasts.show(
      "Your claim on {@name} is in set {sets.tied}, and {partner.character.name} is in set {sets.partner}.",
      kind: :success,
    )
    await on.close()
  }

  <dialog.Dialog aria-label="Claim {@name} with a partner" on.close={on.close()}>
    <form class="pair" on.submit={await claim_both()}>
      <h2>"{@name} comes with a partner"</h2>
      <div class="half"><Half shown={@tied} now={sale.offers[position]}/></div>
      <fieldset>
        <legend>
          if @partners.size > 1 { "Pick one of these {@partners.size}" } else { "Its partner" }
        </legend>
        for partner in @partners key partner.character.id {
          <label class="half">
            <Half shown={partner} now={sale.offers[partner.character.position]}/>
            <input
              type="radio"
              name="partner"
              aria-label={partner.character.name}
              checked={partner.character.id == @picked_id}
              disabled={partner.refusal is not none}
              on.change={@picked_id = partner.character.id}
            />
          </label>
        }
      </fieldset>
      <p class="terms muted">
        "You can only withdraw the two together. Once either is confirmed, you can't withdraw the other. You only pay for the partner if you get {@name}."
      </p>
      <footer>
        <button class="primary" disabled={@picked is none}>
          if @picked is some(partner) {
            "Claim both for {yuan(@tied.price + partner.price)}"
          } else {
            "Claim both"
          }
        </button>
        <button type="button" on.click={on.close()}>"Cancel"</button>
      </footer>
    </form>
  </dialog.Dialog>
}

view Half(shown: Offer, now: Offer) {
  live place = match now.refusal {
    some(:sold_out) => "all claimed"
    some(:at_limit) => "at your limit"
    else => "set {now.set}"
  }

  <span class="thumb"><Portrait character={shown.character}/></span>
  <span class="about"><b>{shown.character.name}</b>" · {@place} · {yuan(shown.price)}"</span>
}

// The id of the partner, if there's just one that the viewer can claim.
fn only_choice(sale: Sale, position: Int) -> Int? {
  choices = sale.offers[position].comes_with.filter(at => sale.offers[at].refusal is none)
  if choices.size == 1 { sale.offers[choices[0]].character.id } else { none }
}

fn wanted(offer: Offer) -> Wanted {
  Wanted { figure_id: offer.character.id, shown_price: offer.price }
}
