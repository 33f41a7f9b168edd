// What's on sale, and how each sale stands.
import server/backend { User }
import ../share/catalog { Promotion, Status }
import ../share/money { Price }
import ./access
import ./characters { Character }
import ./promises
import ./refusals { Refusal }
import ./saved_listing { Listing }
import ./state { State }

// `set` is where a new claim would fall, and `gaps` is how many open sets lack the figure.
// `refusal` is why the reader can't claim it alone. Of its partners, the offered ones aren't sold
// out, and the reader's own are those that they have a claim waiting on.
pub data Offer {
  character: Character,
  price: Price,
  usual_price: Price,
  promotion: Promotion?,
  waiting: Int,
  set: Int,
  gaps: Int,
  refusal: Refusal?,
  partner_ids: List<Int>,
  offered_partner_positions: List<Int>,
  own_partner_positions: List<Int>,
}

// The first set that has a gap.
pub data Filling { number: Int, lacking: List<Text> }

// `filling` is none if every set in stock is full, or the sale has ended.
pub data Sale {
  key id: Text,
  title: Text,
  note: Text,
  status: Status,
  stock: Int,
  confirmed_sets: Int,
  open_sets: Int,
  full_sets: Int,
  filling: Filling?,
  offers: List<Offer>,
}

// Whether the set that's said to be filling is the first with a gap, and lacks just those
// characters, and each offer is right too.
pub spec fn Sale.is_true_of(self, listing: Listing) -> Bool {
  lines = listing.queue.lines
  @confirmed_sets == listing.queue.confirmed
    and (every line in lines { @full_sets <= line.size <= @open_sets })
    and (any line in lines { line.size == @full_sets })
    and (any line in lines { line.size == @open_sets })
    and match @filling {
      some(filling) => filling.number == @confirmed_sets + @full_sets + 1
        and filling.number <= listing.details.stock
        and promises.is_what_set_lacks(filling.lacking, listing, filling.number)
      none => listing.status is :ended or @confirmed_sets + @full_sets == listing.details.stock
    }
    and @offers.size == lines.size
    and every position, offer in @offers {
      promises.is_character(offer.character, listing, position)
        and offer.price == listing.asking_price(position)
        and offer.set == @confirmed_sets + lines[position].size + 1
        and offer.waiting == lines[position].size
        and offer.gaps == @open_sets - lines[position].size
        and every other in 0..lines.size {
          offer.offered_partner_positions.has(other)
            == promises.is_offered_with(listing, position, other)
        }
    }
}

pub fn Sale.new(user: User, id: Str, listing: Listing) -> Sale {
  claim result.id == id and result.is_true_of(listing)

  Listing { details, status, queue, .. } = listing
  number = queue.set_at(queue.full_sets())
  is_filling = number <= details.stock and status is not :ended
  Sale {
    id,
    title: details.title,
    note: details.note,
    status,
    stock: details.stock,
    confirmed_sets: queue.confirmed,
    open_sets: queue.open_sets(),
    full_sets: queue.full_sets(),
    filling: if is_filling {
      Filling { number, lacking: characters.lacking(listing, number) }
    } else {
      none
    },
    offers: List.filled_by(details.figures.size, position => Offer(user, id, listing, position)),
  }
}

fn Offer.new(user: User, id: Str, listing: Listing, position: Int) -> Offer {
  waiting = listing.queue.lines[position].size
  Offer {
    character: Character(id, listing, position),
    price: listing.asking_price(position),
    usual_price: listing.details.figures[position].price,
    promotion: listing.promotion(position),
    waiting,
    set: listing.queue.set_for_new_claim(position),
    gaps: listing.queue.open_sets() - waiting,
    refusal: refusals.refusal(listing, position, user, :alone),
    partner_ids: listing.partner_ids(position),
    offered_partner_positions: listing.offered_partners(position),
    own_partner_positions: refusals.own_partners(listing, position, user),
  }
}

export query on_sale(user: User, db: State) -> List<Sale> {
  claim succeeds and every shown in result {
    db.listings.row(shown.id) is some(listing)
      and listing.status is :open | :paused
      and shown.is_true_of(listing)
  }

  claim succeeds and every id: Text {
    if db.listings.row(id)?.status is some(:open | :paused) {
      any shown in result { shown.id == id }
    }
  }

  access.listings_on_sale(db, user).map(((id, listing)) => Sale(user, id, listing))
}

export query sale(user: User, db: State, id: Text) -> Sale {
  claim succeeds == (db.listings.row(id) is some(listing) and promises.may_see(user, listing))
  claim if succeeds {
    db.listings.row(id) is some(listing) and result.is_true_of(listing)
  }

  Sale(user, id, access.listing(db, user, id))
}
