// How a host starts and ends promotions.
import calls
import widgets/dialog
import ../../share/catalog { Promotion }
import ../../share/money { yuan }
import ../../src/promotions
import ../../src/shop { Offer, Sale }
import ./layout { Field }
import ./toy { Portrait }

pub view PromoteDialog(id: Str, offer: Offer, on.close) {
  live name = offer.character.name

  <dialog.Dialog aria-label="Promote {@name}" on.close={on.close()}>
    // allow(unchecked-edit): The message is only a suggestion, and this replaces no promotion.
    <form
      key={offer.character.id}
      on.submit={
        await Server.promotions.start(id, offer.character.id, form)
        on.close()
      }
    >
      <hgroup>
        <h2>"Promote {@name}"</h2>
        <p>"It goes to the top of every viewer's screen, until you end the promotion."</p>
      </hgroup>
      <Field
        label="Message"
        name="pitch"
        value="Give {@name} a home, and we can open the box!"
        required
      />
      <Field
        label="Lower price, if any"
        name="price"
        inputmode="decimal"
        placeholder="Usually {yuan(offer.usual_price)}"
      />
      <footer>
        <button class="primary">"Start promoting"</button>
        <button type="button" on.click={on.close()}>"Cancel"</button>
      </footer>
    </form>
  </dialog.Dialog>
}

pub view RunningPromotions(sale: Sale) {
  if sale.offers.any(offer => offer.promotion is not none) {
    <section>
      <h2>"Being promoted"</h2>
      <ul class="list promotions">
        for offer in sale.offers key offer.character.id {
          promotion = offer.promotion else continue
          <PromotionRow id={sale.id} offer={offer} promotion={promotion}/>
        }
      </ul>
    </section>
  }
}

view PromotionRow(id: Str, offer: Offer, promotion: Promotion) {
  live decision = calls.deciding_on(promotion)

  <li>
    <span class="thumb"><Portrait character={offer.character}/></span>
    <div>
      <p><b>{offer.character.name}</b>" at {yuan(offer.price)}"</p>
      <small>{promotion.pitch}</small>
      if offer.gaps == 0 {
        <small class="success">"It's no longer holding anything up."</small>
      }
    </div>
    <button
      class="small"
      aria-label="Stop promoting {offer.character.name}"
      on.click={await Server.promotions.end(id, @decision.seen)}
    >
      "Stop promoting"
    </button>
  </li>
}
