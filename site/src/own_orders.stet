// The figures that a viewer has got from confirmed sets, and what they owe for them.
import widgets/relative_time { RelativeTime }
import ../../share/money { yuan }
import ../../src/orders { Bought, Order, Purchases }
import ./address_card { AddressLines }
import ./halves
import ./toy { Portrait }

pub view AmountOwed(purchases: Purchases) {
  if purchases.owed > 0 {
    <div class="banner owed">
      <h2>"You owe {yuan(purchases.owed)}"</h2>
      <p>
        "Pay as the host says on the stream, and quote your buyer code, "
        <b>{purchases.buyer_code}</b>"."
      </p>
    </div>
  }
}

pub view OwnOrders(orders: List<Order>) {
  if not orders.is_empty() { <h2>"Confirmed"</h2> }
  for order in orders key (order.listing_id, order.set) { <OrderCard order={order}/> }
}

// Goes beside a listing, so that a claim doesn't just vanish when its set is confirmed.
pub view ConfirmedClaims(orders: List<Order>) {
  <ul class="list confirmed">
    for order in orders key order.set {
      for bought in order.figures key (bought.set, bought.character.id) {
        <li>
          <span class="thumb"><Portrait character={bought.character}/></span>
          <div>
            <p><b>{bought.character.name}</b>" · set {bought.set} · {yuan(bought.price)}"</p>
            <OtherHalfNote bought={bought}/>
            if order.stage is :written_off {
              <small>"Written off"</small>
            } else {
              <small class="success">"Confirmed. It's yours!"</small>
            }
          </div>
        </li>
      }
    }
  </ul>
  <a href="/claims">"See payment and delivery"</a>
}

view OrderCard(order: Order) {
  <div class="card order">
    <div class="row">
      <h3>"{order.title}, set {order.set}"</h3>
      <small class="muted"><RelativeTime at={order.confirmed_at} is_past={true}/></small>
      match order.stage {
        :to_pay => <span class="badge warning end">"{yuan(order.total)} to pay"</span>
        :to_send => <span class="badge primary end">"Paid, and being packed"</span>
        :sent => <span class="badge success end">"Sent"</span>
        :written_off => <span class="badge end">"Written off"</span>
      }
    </div>
    <ul>
      for bought in order.figures key (bought.set, bought.character.id) {
        <li>
          <span class="thumb"><Portrait character={bought.character}/></span>
          <div>
            <p>
              <b>{bought.character.name}</b>
              if bought.set != order.set { " · from set {bought.set}" }
              " · {yuan(bought.price)}"
            </p>
            <OtherHalfNote bought={bought}/>
          </div>
        </li>
      }
    </ul>
    if order.sent_to is some(address) {
      <div class="sent-to muted">"Sent to "<AddressLines address={address}/></div>
    } else if order.stage is :sent {
      <div class="sent-to muted">"Its address wasn't recorded."</div>
    }
  </div>
}

view OtherHalfNote(bought: Bought) {
  if bought.other_half is some(other) {
    <small class="other-half muted">{halves.whereabouts(other)}</small>
  }
}
