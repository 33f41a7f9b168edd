// An order is what one viewer gets from one confirmed set. Only its stage is saved, since the rest
// follows from the set.
import codec
import sha256
import server/backend { User }
import ../share/money { Price, Yuan }
import ./access
import ./characters { Character }
import ./state { OrderKey, Stage, State }

pub data Bought { character: Character, price: Price }

pub data Order {
  listing_id: Text,
  title: Text,
  set: Int,
  confirmed_at: Moment,
  figures: List<Bought>,
  total: Yuan,
  stage: Stage,
}

pub fn Order.new(db: State, user: User, key: OrderKey) -> Order {
  (id, number, viewer_id) = key
  (listing, set) = (access.listing(db, user, id), access.confirmed_set(db, user, id, number))
  var figures = List<Bought>()
  for position, taken in set.claims {
    if taken.taker != :viewer(viewer_id) { continue }
    figures.push(Bought { character: Character(id, listing, position), price: taken.price })
  }

  Order {
    listing_id: id,
    title: listing.details.title,
    set: number,
    confirmed_at: set.at,
    total: figures.sum(bought => bought.price),
    figures,
    stage: access.order_stage(db, user, key),
  }
}

// Display names needn't differ, so a viewer quotes this when they pay.
pub fn buyer_code(viewer_id: Str) -> Text { codec.hex(sha256.sha256(viewer_id)[..3]).upper_ascii() }

// `orders` has the newest first.
pub data Purchases { buyer_code: Text, owed: Yuan, orders: List<Order> }

export query mine(user: User, db: State) -> Purchases {
  orders = access.own_orders(db, user).map(key => Order(db, user, key))
  Purchases {
    buyer_code: buyer_code(user.id),
    owed: orders.filter(order => order.stage is :to_pay).sum(order => order.total),
    orders: orders.sorted_by(order => order.confirmed_at).reversed(),
  }
}
