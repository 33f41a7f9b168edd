// How a host puts a figure in front of the viewers, with a message and perhaps a lower price.
import calls { Seen }
import server/backend { Staff }
import ../share/catalog { Pitch, Promotion }
import ../share/money { Price, yuan }
import ./access
import ./state { State }

export mutation start(
  host: Staff,
  edit db: State,
  id: Text,
  figure_id: Int,
  pitch: Pitch,
  price: Price?,
) {
  var listing = access.managed_listing(db, host, id)
  position = listing.position_of(figure_id)
  figure = listing.details.figures[position]
  listing.check_on_sale()
  if listing.promotion(position) is not none {
    fail calls.invalid("{figure.name} is already being promoted.")
  }

  if price is some(lower) and lower >= figure.price {
    fail calls.invalid(
      "Go below the usual {yuan(figure.price)}, or leave this blank.",
      field: "price",
    )
  }

  listing.promotions.push(Promotion { figure_id, pitch, price })
  db.listings.put(id, listing)
}

export mutation end(host: Staff, edit db: State, id: Text, seen: Seen<Promotion>) {
  var listing = access.managed_listing(db, host, id)
  at = listing.promotions.find_where(it => it.figure_id == seen.value.figure_id) else return
  seen.check_unchanged(listing.promotions[at])
  _ = listing.promotions.remove(at)
  db.listings.put(id, listing)
}
