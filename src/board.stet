// A listing's numbered sets, with who has each figure.
import server/backend { User }
import server/members { Members }
import ./access
import ./account
import ./characters { Character }
import ./orders
import ./pairs { OtherHalf }
import ./promises
import ./queue { Claim }
import ./saved_listing { Listing }
import ./state { ConfirmedSet, State }

// Other viewers are only ever given by their display names.
pub type ShownTaker = you | studio | viewer(name: Text)

// What only the studio's screen is told about a viewer.
pub data Buyer { code: Text, is_disabled: Bool }

// Whose screen a set is for. Only a query that's for hosts has the accounts to pass.
pub type Audience = viewers | hosts(accounts: Frozen<Members>)

// Who has a slot. Only the studio's screen gets `buyer` and `other_half`.
pub data Occupant { taker: ShownTaker, ticket: Int, buyer: Buyer?, other_half: OtherHalf? }
pub data Slot { character: Character, occupant: Occupant? }
pub data Tray { key number: Int, slots: List<Slot>, confirmed_at: Moment? = none }

// Whether each slot shows the claim that's waiting for that figure in this set, or else a gap.
pub spec fn Tray.is_true_of(
  self,
  db: State,
  user: User,
  audience: Audience,
  listing: Listing,
) -> Bool {
  @confirmed_at is none
    and @slots.size == listing.details.figures.size
    and every position, slot in @slots {
      promises.is_character(slot.character, listing, position)
        and slot.shows(db, user, audience, promises.waiting_in(listing, @number, position))
    }
}

spec fn Tray.is_record_of(
  self,
  db: State,
  user: User,
  audience: Audience,
  set: ConfirmedSet,
) -> Bool {
  @confirmed_at == set.at
    and @slots.size == set.claims.size
    and every position, slot in @slots { slot.shows(db, user, audience, set.claims[position]) }
}

spec fn Slot.shows(self, db: State, user: User, audience: Audience, claimed: Claim?) -> Bool {
  taken = claimed else return @occupant is none
  occupant = @occupant else return false
  occupant.ticket == taken.ticket
    and is_buyer_of(occupant.buyer, audience, taken)
    and (audience is :hosts(_) or occupant.other_half is none)
    and match (occupant.taker, taken.taker) {
      (:studio, :studio) => true
      (:you, :viewer(id)) => id == user.id
      (:viewer(name), :viewer(id)) => id != user.id and name == (db.names.row(id) else "")
      else => false
    }
}

spec fn is_buyer_of(shown: Buyer?, audience: Audience, taken: Claim) -> Bool {
  (:hosts(accounts), :viewer(id)) = (audience, taken.taker) else return shown is none
  shown is some(buyer)
    and buyer.code == orders.buyer_code(id)
    and buyer.is_disabled == (accounts.get(id)?.disabled == true)
}

pub type Shelf = open | confirmed
pub data TrayPage { trays: List<Tray>, page: Size, page_count: Size }

spec fn TrayPage.is_true_of(
  self,
  db: State,
  user: User,
  audience: Audience,
  id: Str,
  shelf: Shelf,
) -> Bool {
  db.listings.row(id) is some(listing)
    and promises.may_see(user, listing)
    and every tray in @trays {
      match shelf {
        :open => tray.is_true_of(db, user, audience, listing)
        :confirmed =>
          db.sets.row((id, tray.number)) is some(set) and tray.is_record_of(db, user, audience, set)
      }
    }
}

const page_size = 6

export query trays(user: User, db: State, id: Text, shelf: Shelf, page: Int) -> TrayPage {
  // Nobody is sent a buyer code here, or told who is disabled or which claims are pairs.
  claim if succeeds {
    every tray in result.trays {
      every slot in tray.slots {
        slot.occupant?.buyer is none and slot.occupant?.other_half is none
      }
    }
  }

  claim if succeeds { result.is_true_of(db, user, :viewers, id, shelf) }

  TrayPage(db, user, :viewers, id, shelf, page)
}

// Open sets come in the order that they'll be confirmed, and confirmed ones newest first. If
// there's no such page, this gives the nearest.
pub fn TrayPage.new(
  db: State,
  user: User,
  audience: Audience,
  id: Str,
  shelf: Shelf,
  page: Int,
) -> TrayPage {
  claim if succeeds { result.is_true_of(db, user, audience, id, shelf) }

  listing = access.listing(db, user, id)
  count = if shelf is :open { listing.queue.open_sets() } else { listing.queue.confirmed }
  page_count = max(1, count.ceil_div(page_size))
  shown = page.clamp(1, page_count)
  skipped = (shown - 1) * page_size
  numbers = List.filled_by(min(page_size, count - skipped), i => match shelf {
    :open => listing.queue.set_at(skipped + i)
    :confirmed => count - skipped - i
  })

  found = numbers.map(number => match shelf {
    :open => open_tray(db, user, audience, id, listing, number)
    :confirmed => confirmed_tray(db, user, audience, id, listing, number)
  })

  prove every tray in found {
    match shelf {
      :open => tray.is_true_of(db, user, audience, listing)
      :confirmed =>
        db.sets.row((id, tray.number)) is some(set) and tray.is_record_of(db, user, audience, set)
    }
  }

  TrayPage { trays: found, page: shown, page_count }
}

pub fn open_tray(
  db: State,
  user: User,
  audience: Audience,
  id: Str,
  listing: Listing,
  number: Int,
) -> Tray {
  claim result.number == number and result.is_true_of(db, user, audience, listing)

  lineup = List.filled_by(listing.details.figures.size, at => Character(id, listing, at))
  slots = lineup.map(character => Slot {
    character,
    occupant: listing.queue.claim_in(number, character.position)
      .map(taken => Occupant(db, user, audience, id, listing, taken)),
  })

  Tray { number, slots }
}

fn confirmed_tray(
  db: State,
  user: User,
  audience: Audience,
  id: Str,
  listing: Listing,
  number: Int,
) -> Tray {
  claim if succeeds {
    result.number == number
      and db.sets.row((id, number)) is some(set)
      and result.is_record_of(db, user, audience, set)
  }

  set = access.confirmed_set(db, user, id, number)
  lineup = List.filled_by(set.claims.size, at => Character(id, listing, at))
  slots = lineup.map(character => Slot {
    character,
    occupant: Occupant(db, user, audience, id, listing, set.claims[character.position]),
  })

  Tray { number, slots, confirmed_at: set.at }
}

fn Occupant.new(
  db: State,
  user: User,
  audience: Audience,
  listing_id: Str,
  listing: Listing,
  taken: Claim,
) -> Occupant {
  taker: ShownTaker = match taken.taker {
    :studio => :studio
    :viewer(_) if access.is_own(user, taken.taker) => :you
    :viewer(id) => :viewer(account.name_of(db, id))
  }

  buyer = match (audience, taken.taker) {
    (:hosts(accounts), :viewer(id)) =>
      some(Buyer { code: orders.buyer_code(id), is_disabled: accounts.get(id)?.disabled == true })
    else => none
  }

  other_half = if audience is :hosts(_) {
    pairs.other_half(db.sets, listing_id, listing, taken)
  } else {
    none
  }

  Occupant { taker, ticket: taken.ticket, buyer, other_half }
}
