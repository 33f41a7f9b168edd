// How a host takes each order from confirmed to paid, and then to sent, or else writes it off.
import calls { Seen }
import fields
import text_search
import extra/data_table { Query, ServerPage, Sort }
import server/backend { Staff, User }
import ../share/direction
import ../share/money { Yuan }
import ./access
import ./account
import ./order_search
import ./orders { Order }
import ./state { Address, OrderKey, Stage, State }

// `address` is the viewer's current one for an order that's to be sent, and the one that was kept
// for an order that has been.
pub data OrderRow {
  listing_id: Text,
  set: Int,
  viewer_id: Text,
  buyer: Text,
  buyer_code: Text,
  title: Text,
  figures: Text,
  total: Yuan,
  address: Address?,
  confirmed_at: Moment,
  stage: Stage,
}

pub OrderRow is fields.Fields

pub fn OrderRow.new(db: State, host: Staff, key: OrderKey) -> OrderRow {
  claim if succeeds {
    result.stage == (db.stages.row(key) else :to_pay)
      and (result.stage is not :to_send
        or result.address is none
        or db.addresses.row(key.2) is not none)
  }

  (user, viewer_id) = (User.of_staff(host), key.2)
  order = Order(db, user, key)
  address = if order.stage is :to_send {
    access.address(db, user, viewer_id)
  } else {
    order.sent_to
  }

  names = order.figures.map(bought => {
    name = bought.character.name
    if bought.set == order.set { copy name } else { "{name} (from set {bought.set})" }
  })

  OrderRow {
    listing_id: order.listing_id,
    set: order.set,
    viewer_id,
    buyer: account.name_of(db, viewer_id),
    buyer_code: orders.buyer_code(viewer_id),
    title: order.title,
    figures: names.join(", "),
    total: order.total,
    address,
    confirmed_at: order.confirmed_at,
    stage: order.stage,
  }
}

pub data StageCount { stage: Stage, count: Int }

export query counts(host: Staff, db: State) -> List<StageCount> {
  Stage.all.map(stage => StageCount { stage, count: access.orders_at(db, host, stage).size })
}

export query list(host: Staff, db: State, stage: Stage, query: Query) -> ServerPage<OrderRow> {
  var rows = order_search.find(db, host, stage, query.search)
  sort(edit rows, query.order("buyer"))
  query.page_of(rows)
}

fn sort(edit rows: List<OrderRow>, order: Sort) {
  match order.field {
    "total" => rows.sort_by(row => row.total)
    "confirmed_at" => rows.sort_by(row => row.confirmed_at)
    else => rows.sort_by(row => (text_search.fold(row.buyer), row.buyer_code[..]))
  }

  if order.is_descending { rows.reverse() }
}

// Moves all of these orders one stage on or back, or else none of them.
export mutation mark(host: Staff, edit db: State, seen: Seen<List<OrderRow>>, stage: Stage) {
  // Each order that the host ticked gets the stage that she chose, and no other order moves.
  claim if succeeds {
    every row in seen.value {
      db.stages.row((row.listing_id, row.set, row.viewer_id)) == stage
    }
  }

  claim if succeeds {
    every key: OrderKey {
      (db.stages.row(key) == (old db).stages.row(key)
          and db.sent_to.row(key) == (old db).sent_to.row(key))
        or any row in seen.value { (row.listing_id, row.set, row.viewer_id) == key }
    }
  }

  // Only an order that's to pay is written off, and it only comes back as that.
  claim if succeeds {
    every row in seen.value {
      was = (old db).stages.row((row.listing_id, row.set, row.viewer_id)) else :to_pay
      (stage is not :written_off or was is :to_pay)
        and (was is not :written_off or stage is :to_pay)
    }
  }

  // A sent order keeps the address that the host ticked.
  claim if succeeds and stage is :sent {
    every row in seen.value {
      row.address is not none
        and row.address
          == access.sent_to(db, User.of_staff(host), (row.listing_id, row.set, row.viewer_id))
    }
  }

  claim identical(db.sets, old db.sets) and identical(db.listings, old db.listings)

  keys = seen.value.map(row => (copy row.listing_id, row.set, copy row.viewer_id))
  rows = keys.map(key => OrderRow(db, host, key))
  seen.check_unchanged(rows, what_changed(seen.value, rows))
  for row in rows { check_move(row, stage) }
  for key in keys {
    db.stages.put(key, stage)
    if stage is :sent and db.addresses.get(key.2) is some(current) {
      db.sent_to.put(key, current)
    } else {
      db.sent_to.remove(key)
    }
  }
}

// Why the host is refused, if the orders that she ticked aren't as they are now.
fn what_changed(ticked: [OrderRow], now: [OrderRow]) -> Str {
  if ticked.map(row => row.stage) == now.map(row => row.stage) {
    "An order or its address has changed. Check it, and try again."
  } else {
    "An order that you ticked has left this list. Nothing was moved, so check them and try again."
  }
}

fn check_move(row: OrderRow, stage: Stage) {
  if row.figures.is_empty() { fail calls.not_found("There's no such order.") }
  if not can_move(row.stage, stage) { fail calls.invalid("An order moves one stage at a time.") }

  if stage is :sent and row.address is none {
    fail calls.invalid("{direction.isolated(row.buyer)} hasn't given an address yet.")
  }
}

table can_move(was: Stage, now: Stage) -> Bool {
  :to_pay      | :to_send or :written_off => true
  :to_send     | :to_pay or :sent         => true
  :sent        | :to_send                 => true
  :written_off | :to_pay                  => true
  _            | _                        => false
}
