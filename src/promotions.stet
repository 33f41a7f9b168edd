// How a host puts a figure in front of the viewers, with a message and perhaps a lower price.
import calls { Seen }
import server/backend { Staff }
import ../share/catalog { Pitch, Promotion }
import ../share/money { Price, yuan }
import ./access
import ./promises
import ./state { State }

export mutation start(
  host: Staff,
  edit db: State,
  id: Text,
  figure_id: Int,
  pitch: Pitch,
  price: Price?,
) {
  claim if succeeds {
    old db.listings.row(id) is some(before)
      and db.listings.row(id)?.promotions
        == before.promotions + [Promotion { figure_id, pitch, price }]
      and every running in before.promotions { running.figure_id != figure_id }
      and promises.changes_one_listing(old db, db, id)
  }

  var listing = access.managed_listing(db, host, id)
  position = listing.position_of(figure_id)
  figure = listing.details.figures[position]
  listing.check_on_sale()
  if listing.promotion(position) is not none {
    fail calls.invalid("{figure.name} is already being promoted.")
  }

  if price is some(lower) and lower >= figure.price {
    fail calls.invalid(
      "Go below the usual {yuan(figure.price)}, or leave this blank.",
      field: "price",
    )
  }

  listing.promotions.push(Promotion { figure_id, pitch, price })
  db.listings.put(id, listing)
}

export mutation end(host: Staff, edit db: State, id: Text, seen: Seen<Promotion>) {
  // It ends the promotion that the host saw, and no other.
  claim if succeeds and old db.listings.row(id) is some(before) {
    running = before.promotions
    db.listings.row(id) is some(after)
      and if any it in running { it.figure_id == seen.value.figure_id } {
        any at, it in running {
          it == seen.value and after.promotions == running[..at] + running[at + 1..]
        }
      } else {
        after.promotions == running
      }
  }

  claim if succeeds { promises.changes_one_listing(old db, db, id) }

  var listing = access.managed_listing(db, host, id)
  at = listing.promotions.find_where(it => it.figure_id == seen.value.figure_id) else return
  seen.check_unchanged(listing.promotions[at])
  _ = listing.promotions.remove(at)
  db.listings.put(id, listing)
}
