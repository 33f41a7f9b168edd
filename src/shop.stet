// What's on sale, and how each sale stands.
import server/backend { User }
import ../share/catalog { Promotion, Status }
import ../share/money { Price }
import ./access
import ./characters { Character }
import ./claims { Refusal }
import ./saved_listing { Listing }
import ./state { State }

// `set` is where a new claim would fall, and `gaps` is how many open sets lack the figure.
pub data Offer {
  character: Character,
  price: Price,
  usual_price: Price,
  promotion: Promotion?,
  waiting: Int,
  set: Int,
  gaps: Int,
  refusal: Refusal?,
}

// The first set that has a gap.
pub data Filling { number: Int, lacking: List<Text> }

// `filling` is none if every set in stock is full, or the sale has ended.
pub data Sale {
  key id: Text,
  title: Text,
  note: Text,
  status: Status,
  stock: Int,
  confirmed_sets: Int,
  open_sets: Int,
  full_sets: Int,
  filling: Filling?,
  offers: List<Offer>,
}

pub fn Sale.new(user: User, id: Str, listing: Listing) -> Sale {
  Listing { details, status, queue, .. } = listing
  number = queue.set_at(queue.full_sets())
  is_filling = number <= details.stock and status is not :ended
  Sale {
    id,
    title: details.title,
    note: details.note,
    status,
    stock: details.stock,
    confirmed_sets: queue.confirmed,
    open_sets: queue.open_sets(),
    full_sets: queue.full_sets(),
    filling: if is_filling {
      Filling { number, lacking: characters.lacking(listing, number) }
    } else {
      none
    },
    offers: List.filled_by(details.figures.size, position => Offer(user, id, listing, position)),
  }
}

fn Offer.new(user: User, id: Str, listing: Listing, position: Int) -> Offer {
  waiting = listing.queue.lines[position].size
  Offer {
    character: Character(id, listing, position),
    price: listing.asking_price(position),
    usual_price: listing.details.figures[position].price,
    promotion: listing.promotion(position),
    waiting,
    set: listing.queue.set_for_new_claim(position),
    gaps: listing.queue.open_sets() - waiting,
    refusal: claims.refusal(listing, position, user),
  }
}

export query on_sale(user: User, db: State) -> List<Sale> {
  access.listings_on_sale(db, user).map(((id, listing)) => Sale(user, id, listing))
}

export query sale(user: User, db: State, id: Text) -> Sale {
  Sale(user, id, access.listing(db, user, id))
}
