// Where a viewer picks the partner for a tied figure, and claims the two or changes their pair.
import widgets/dialog
import widgets/toasts
import ../../share/money { yuan }
import ../../src/claims { WaitingClaim, Wanted }
import ../../src/shop { Offer, Sale }
import ./toy { Portrait }

// In both dialogs the sets follow the sale, but the partners and the prices stay as they were
// shown, so that the total can't change just before a press.

pub view PairDialog(sale: Sale, position: Int, on.close) {
  var tied = copy sale.offers[position]
  var partners = sale.offers[position].offered_partner_positions.map(at => copy sale.offers[at])

  live name = @tied.character.name

  fn claim_both(take partner: Offer) {
    sets = await Server.claims.make_pair(sale.id, wanted(@tied), wanted(partner))
    toasts.show(
      "Your claim on {@name} is in set {sets.tied}, and {partner.character.name} is in set {sets.partner}.",
      kind: :success,
    )
  }

  <PartnerDialog
    label="Claim {@name} with a partner"
    sale={sale}
    partners={@partners}
    only="Its partner"
    on.accept={await claim_both(value)}
    on.close={on.close()}
  >
    view heading() {
      <h2>"{@name} comes with a partner"</h2>
      <div class="half"><Half shown={@tied} now={sale.offers[position]}/></div>
    }
    view terms() {
      "You can only withdraw the two together. Once either is confirmed, you can't withdraw the other. You only pay for the partner if you get {@name}."
    }
    view caption(picked) {
      if picked is some(partner) {
        "Claim both for {yuan(@tied.price + partner.price)}"
      } else {
        "Claim both"
      }
    }
  </PartnerDialog>
}

// `tied` is the claim as it was shown, so the change is refused if its pair has changed since.
pub view ChangeDialog(sale: Sale, tied: WaitingClaim, on.close) {
  var partners = sale.offers[tied.character.position].offered_partner_positions
    .filter(at => at != tied.other_half?.character.position)
    .map(at => copy sale.offers[at])

  live name = tied.character.name

  fn change(take partner: Offer) {
    shown = tied.changeable else panic("only a pair that can be changed has the button")
    set = await Server.claims.change_partner(sale.id, shown, wanted(partner))
    toasts.show("Your {@name} is now with {partner.character.name}, in set {set}.", kind: :success)
  }

  <PartnerDialog
    label="Change the partner of {@name}"
    sale={sale}
    partners={@partners}
    only="Its new partner"
    on.accept={await change(value)}
    on.close={on.close()}
  >
    view heading() { <h2>"Change {@name}'s partner"</h2> }
    view terms() {
      "Your {@name} keeps its place, at {yuan(tied.price)}."
      if tied.other_half is some(old_partner) {
        " You'll lose your place in line for {old_partner.character.name}."
      }
    }
    view caption(picked) {
      if picked is some(partner) {
        "Change, for {yuan(tied.price + partner.price)} in all"
      } else {
        "Change"
      }
    }
  </PartnerDialog>
}

// `on.accept` makes the call for the partner that was picked, and `caption` is its button's words.
view PartnerDialog(
  label: Str,
  sale: Sale,
  partners: List<Offer>,
  only: Str,
  heading: view(),
  terms: view(),
  caption: view(Offer?),
  on.accept: Offer,
  on.close,
) {
  var picked_id = only_choice(partners)

  live picked = partners.first_where(it => it.character.id == @picked_id)

  // A refusal closes the dialog too, since what it shows is then out of date.
  fn accept() {
    partner = copy (@picked else return)
    await on.accept(partner) catch refusal {
      if refusal.kind is not :invalid { fail refusal }
      toasts.show(refusal.message, kind: :error)
    }

    await on.close()
  }

  <dialog.Dialog aria-label={label} on.close={on.close()}>
    <form class="pair" on.submit={await accept()}>
      heading()
      if partners.is_empty() {
        <p>"There's no other partner to pick now."</p>
      } else {
        <Partners sale={sale} partners={partners} only={only} picked_id={edit @picked_id}/>
      }
      <p class="terms muted">terms()</p>
      <footer>
        <button class="primary" disabled={@picked is none}>caption(@picked)</button>
        <button type="button" on.click={on.close()}>"Cancel"</button>
      </footer>
    </form>
  </dialog.Dialog>
}

// `only` is the heading if there's just one.
view Partners(sale: Sale, partners: List<Offer>, only: Str, edit picked_id: Int?) {
  <fieldset>
    <legend>
      if partners.size > 1 { "Pick one of these {partners.size}" } else { {only} }
    </legend>
    for partner in partners key partner.character.id {
      <label class="half">
        <Half shown={partner} now={sale.offers[partner.character.position]}/>
        <input
          type="radio"
          name="partner"
          aria-label={partner.character.name}
          checked={partner.character.id == @picked_id}
          disabled={not may_pick(partner)}
          on.change={@picked_id = partner.character.id}
        />
      </label>
    }
  </fieldset>
}

view Half(shown: Offer, now: Offer) {
  live place = match now.refusal {
    some(:sold_out) => "all claimed"
    some(:at_limit) => "at your limit"
    else => "set {now.set}"
  }

  <span class="thumb"><Portrait character={shown.character}/></span>
  <span class="about"><b>{shown.character.name}</b>" · {@place} · {yuan(shown.price)}"</span>
}

// If the sale is paused, it's left to the server to say so.
fn may_pick(partner: Offer) -> Bool { partner.refusal is none | some(:not_open) }

// The id of the partner, if there's just one that the viewer can pick.
fn only_choice(partners: [Offer]) -> Int? {
  choices = partners.filter(may_pick)
  if choices.size == 1 { choices[0].character.id } else { none }
}

fn wanted(offer: Offer) -> Wanted {
  Wanted { figure_id: offer.character.id, shown_price: offer.price }
}
