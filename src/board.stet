// A listing's numbered sets, with who has each figure.
import server/backend { User }
import ./access
import ./account
import ./characters { Character }
import ./queue { Claim }
import ./saved_listing { Listing }
import ./state { State }

// Other viewers are only ever given by their display names.
pub type Holder = you | studio | viewer(name: Text)

pub data Held { holder: Holder, ticket: Int }
pub data Slot { character: Character, held: Held? }
pub data Tray { key number: Int, slots: List<Slot>, confirmed_at: Moment? = none }

pub type Shelf = open | confirmed
pub data TrayPage { trays: List<Tray>, page: Size, page_count: Size }

const page_size = 6

// Open sets come in the order that they'll be confirmed, and confirmed ones newest first. If
// there's no such page, this gives the nearest.
export query trays(user: User, db: State, id: Text, shelf: Shelf, page: Int) -> TrayPage {
  listing = access.listing(db, user, id)
  count = if shelf is :open { listing.queue.open_sets() } else { listing.queue.confirmed }
  page_count = max(1, count.ceil_div(page_size))
  shown = page.clamp(1, page_count)
  skipped = (shown - 1) * page_size
  found = List.filled_by(min(page_size, count - skipped), i => match shelf {
    :open => open_tray(db, user, id, listing, listing.queue.set_at(skipped + i))
    :confirmed => confirmed_tray(db, user, id, listing, count - skipped - i)
  })

  TrayPage { trays: found, page: shown, page_count }
}

pub fn open_tray(db: State, user: User, id: Str, listing: Listing, number: Int) -> Tray {
  slots = List.filled_by(listing.details.figures.size, position => Slot {
    character: Character(id, listing, position),
    held: listing.queue.claim_in(number, position).map(taken => Held(db, user, taken)),
  })

  Tray { number, slots }
}

fn confirmed_tray(db: State, user: User, id: Str, listing: Listing, number: Int) -> Tray {
  set = access.confirmed_set(db, user, id, number)
  slots = List.filled_by(set.claims.size, position => Slot {
    character: Character(id, listing, position),
    held: Held(db, user, set.claims[position]),
  })

  Tray { number, slots, confirmed_at: set.at }
}

fn Held.new(db: State, user: User, taken: Claim) -> Held {
  holder: Holder = match taken.taker {
    :studio => :studio
    :viewer(_) if access.is_own(user, taken.taker) => :you
    :viewer(id) => :viewer(account.name_of(db, id))
  }

  Held { holder, ticket: taken.ticket }
}
