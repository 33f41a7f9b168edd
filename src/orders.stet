// An order is what one viewer gets from one confirmed set, less any partner that's held and with
// any that was held for it. Only its stage and where it was sent are saved, since the rest follows
// from the set.
import codec
import sha256
import server/backend { User }
import ../share/money { Price, Yuan }
import ./access
import ./characters { Character }
import ./pairs { OtherHalf }
import ./saved_listing { Listing }
import ./state { Address, ConfirmedSet, OrderKey, Placed, SetKey, Sets, Stage, State }

// `set` is the one that the figure came out of, which for a held partner isn't the order's.
pub data Bought { character: Character, price: Price, set: Int, other_half: OtherHalf? }

// `sent_to` is none unless the order has been sent, and its address was recorded.
pub data Order {
  listing_id: Text,
  title: Text,
  set: Int,
  confirmed_at: Moment,
  figures: List<Bought>,
  total: Yuan,
  stage: Stage,
  sent_to: Address?,
}

spec fn Order.is_true_of(self, db: State, viewer_id: Str) -> Bool {
  db.sets.row((@listing_id, @set)) is some(set)
    and is_share_of(@figures, @set, set, viewer_id)
    and @total.units == @figures.sum(bought => bought.price.units)
    and @stage == (db.stages.row((@listing_id, @set, viewer_id)) else :to_pay)
}

// Whether these are just the viewer's figures that the set didn't hold, and those that were held
// for it, at the prices of their claims.
spec fn is_share_of(figures: [Bought], number: Int, set: ConfirmedSet, viewer_id: Str) -> Bool {
  own = set.claims.filter(it => it.taker == :viewer(viewer_id) and not set.held.has(it))
  brought = set.brought.filter(it => it.taken.taker == :viewer(viewer_id))
  figures.size == own.size + brought.size
    and figures.sum(bought => bought.price.units)
      == own.sum(it => it.price.units) + brought.sum(it => it.taken.price.units)
    and every bought in figures {
      (bought.set == number
          and set.claims.get(bought.character.position) is some(taken)
          and taken.taker == :viewer(viewer_id)
          and not set.held.has(taken)
          and taken.price == bought.price)
        or any it in set.brought {
          it.taken.taker == :viewer(viewer_id)
            and (it.set, it.figure, it.taken.price)
              == (bought.set, bought.character.position, bought.price)
        }
    }
}

pub fn Order.new(db: State, user: User, key: OrderKey) -> Order {
  claim if succeeds {
    result.listing_id == key.0 and result.set == key.1 and result.is_true_of(db, key.2)
  }

  (id, number, _) = key
  (listing, set) = (access.listing(db, user, id), access.confirmed_set(db, user, id, number))
  figures = bought_by(db.sets, key, listing, set)
  Order {
    listing_id: id,
    title: listing.details.title,
    set: number,
    confirmed_at: set.at,
    total: figures.sum(bought => bought.price),
    figures,
    stage: access.order_stage(db, user, key),
    sent_to: access.sent_to(db, user, key),
  }
}

fn bought_by(sets: Sets, key: OrderKey, listing: Listing, set: ConfirmedSet) -> List<Bought> {
  claim is_share_of(result, key.1, set, key.2)

  share_of(key.2, key.1, set).map(placed => Bought(sets, key.0, listing, placed))
}

// The figures that are on a viewer's order for this set.
pub fn share_of(viewer_id: Str, number: Int, set: ConfirmedSet) -> List<Placed> {
  spec own = set.claims.filter(it => it.taker == :viewer(viewer_id) and not set.held.has(it))
  spec brought = set.brought.filter(it => it.taken.taker == :viewer(viewer_id))
  claim result.size == own.size + brought.size
  claim result.sum(it => it.taken.price.units)
    == own.sum(it => it.price.units) + brought.sum(it => it.taken.price.units)
  claim every placed in result {
    placed.taken.taker == :viewer(viewer_id)
      and (set.brought.has(placed)
        or (placed.set == number
          and set.claims.get(placed.figure) == placed.taken
          and not set.held.has(placed.taken)))
  }

  // Nothing is left out.
  claim every partner in brought { result.has(partner) }
  claim every figure, taken in set.claims {
    if taken.taker == :viewer(viewer_id) and not set.held.has(taken) {
      any placed in result { placed.set == number and placed.figure == figure }
    }
  }

  var found = List<Placed>()
  for figure, taken in set.claims {
    if taken.taker == :viewer(viewer_id) and not set.held.has(taken) {
      found.push(Placed { set: number, figure, taken })
    }
  }

  found + set.brought.filter(partner => partner.taken.taker == :viewer(viewer_id))
}

fn Bought.new(sets: Sets, id: Str, listing: Listing, placed: Placed) -> Bought {
  claim result.character.position == placed.figure
    and result.price == placed.taken.price
    and result.set == placed.set

  Bought {
    character: Character(id, listing, placed.figure),
    price: placed.taken.price,
    set: placed.set,
    other_half: pairs.other_half(sets, id, listing, placed.taken),
  }
}

// Display names needn't differ, so a viewer quotes this when they pay. Among 100,000 buyers, the
// chance that any two share one is about 1 in 50,000.
pub fn buyer_code(viewer_id: Str) -> Text {
  hash = sha256.sha256(viewer_id)
  "{codec.hex(hash[..3])}-{codec.hex(hash[3..6])}".upper_ascii()
}

// `orders` has the newest first.
pub data Purchases { buyer_code: Text, owed: Yuan, orders: List<Order> }

export query mine(user: User, db: State) -> Purchases {
  claim if succeeds {
    every key: SetKey {
      (any order in result.orders { order.listing_id == key.0 and order.set == key.1 })
        == (db.sets.row(key) is some(set) and set.has_order_for(user.id))
    }
  }

  claim if succeeds {
    every order in result.orders { order.is_true_of(db, user.id) }
  }

  claim if succeeds { result.buyer_code == buyer_code(user.id) }

  // No order comes twice, so nothing is owed twice.
  claim if succeeds {
    result.orders.size == db.sets.rows_with(it => it.buyer, user.id).size()
  }

  claim if succeeds {
    result.owed.units
      == result.orders.sum(it => if it.stage is :to_pay { it.total.units } else { 0 })
  }

  orders = access.own_sets(db, user).map(((id, number)) => Order(db, user, (id, number, user.id)))
  Purchases {
    buyer_code: buyer_code(user.id),
    owed: orders.filter(order => order.stage is :to_pay).sum(order => order.total),
    orders: orders.sorted_by(order => order.confirmed_at).reversed(),
  }
}
