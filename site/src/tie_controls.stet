// How a host ties a character to its partners.
import editing { Draft }
import widgets/dialog
import ../../share/money { yuan }
import ../../src/shop { Offer, Sale }
import ../../src/ties
import ./toy { Portrait }
import ./words

pub view Ties(sale: Sale) {
  live tied = sale.offers.filter(offer => not offer.partner_ids.is_empty())
  live untied = sale.offers.filter(offer => {
    offer.partner_ids.is_empty() and not @tied.any(it => it.partner_ids.has(offer.character.id))
  })

  var editing_id: Int? = none

  fn choose_partners(figure_id: Int) { @editing_id = figure_id }

  <section class="stack">
    <hgroup>
      <h2>"Ties"</h2>
      <p>
        "A tied character is claimed together with one of its partners. A partner can't be tied."
      </p>
    </hgroup>
    if not @tied.is_empty() {
      <ul class="list ties">
        for offer in @tied key offer.character.id {
          <TieRow sale={sale} offer={offer} on.change={choose_partners(offer.character.id)}/>
        }
      </ul>
    }
    if not @untied.is_empty() {
      <form class="new-tie" on.submit={choose_partners(form)}>
        <select name="figure_id" aria-label="Character to tie">
          for offer in @untied key offer.character.id {
            <option value={offer.character.id}>{offer.character.name}</option>
          }
        </select>
        <button>"Choose partners"</button>
      </form>
    }
    if sale.offers.first_where(it => it.character.id == @editing_id) is some(offer) {
      <TieDialog sale={sale} offer={offer} on.close={@editing_id = none}/>
    }
  </section>
}

view TieRow(sale: Sale, offer: Offer, on.change) {
  live partners = sale.offers.filter(it => offer.partner_ids.has(it.character.id))

  <li>
    <span class="thumb"><Portrait character={offer.character}/></span>
    <div>
      <p>
        <b>{offer.character.name}</b>
        " comes with {words.choices(@partners.map(it => copy it.character.name))}"
      </p>
    </div>
    <button
      class="small"
      aria-label="Change the tie on {offer.character.name}"
      on.click={on.change()}
    >
      "Change"
    </button>
  </li>
}

view TieDialog(sale: Sale, offer: Offer, on.close) {
  live name = offer.character.name
  live candidates =
    sale.offers.filter(it => it.partner_ids.is_empty() and it.character.id != offer.character.id)
  var draft = Draft.of(offer.partner_ids)

  <dialog.Dialog aria-label="Tie {@name}" on.close={on.close()}>
    <form
      edits={edit @draft}
      key={offer.character.id}
      on.submit={
        await Server.ties.set(sale.id, offer.character.id, form)
        on.close()
      }
    >
      <hgroup>
        <h2>"Tie {@name}"</h2>
        <p>"A viewer who claims it has to pick one of these too. Earlier claims don't change."</p>
      </hgroup>
      <fieldset>
        <legend>"Partners"</legend>
        for partner in @candidates key partner.character.id {
          <label>
            <input type="checkbox" value={partner.character.id} checked={edit @draft}/>
            "{partner.character.name} · {yuan(partner.price)}"
          </label>
        }
      </fieldset>
      <footer>
        <button class="primary">"Save tie"</button>
        if not offer.partner_ids.is_empty() {
          <button on.click={@draft.set([])}>"Remove tie"</button>
        }
        <button type="button" on.click={on.close()}>"Cancel"</button>
      </footer>
    </form>
  </dialog.Dialog>
}
