// Who may see and do what. Queries and mutations get their rows from these functions, and don't
// test the user themselves. An export that takes `Staff` is only for hosts and admins.
import calls
import server/backend { Staff, User }
import server/private_rows { Private }
import ./promises
import ./queue { Claim, Taker }
import ./roles { Role }
import ./saved_listing { Listing }
import ./state {
  Address, ConfirmedSet, Delivery, OrderKey, Placed, Release, SetKey, Sets, Stage, State,
}

pub fn is_host(user: User) -> Bool { user.role >= Role.host.rank() }

// To a viewer, a draft doesn't exist.
pub fn listing(db: State, user: User, id: Str) -> Listing {
  claim if succeeds and result.status is :draft { user.role >= Role.host.rank() }

  found = db.listings.get(id) else fail no_listing()
  if found.status is :draft and not is_host(user) { fail no_listing() }
  found
}

// The listings that are open or paused, newest first. Only these have claims waiting.
pub fn listings_on_sale(db: State, _user: User) -> List<(Text, Listing)> {
  claim every (id, found) in result {
    db.listings.row(id) == found and found.status is :open | :paused
  }

  claim every id: Text {
    if db.listings.row(id)?.status is some(:open | :paused) {
      any it in result { it.0 == id }
    }
  }

  db.listings.all().reversed().to_list().filter(((_, it)) => it.is_on_sale())
}

// A listing's confirmed sets, newest first. A draft has none.
pub fn confirmed_sets(db: State, _user: User, id: Str) -> List<(SetKey, ConfirmedSet)> {
  db.sets.all().under(id).reversed().to_list()
}

pub fn confirmed_set(db: State, _user: User, id: Str, number: Int) -> ConfirmedSet {
  db.sets.get((id, number)) else fail calls.not_found("There's no such set.")
}

// The other half of this claim's pair, if it has one that's been confirmed.
pub fn confirmed_half(sets: Sets, id: Str, half: Claim) -> Placed? {
  claim match result {
    some(other) => promises.is_confirmed_half(sets, id, half, other)
    none => every other: Placed { not promises.is_confirmed_half(sets, id, half, other) }
  }

  pair = try half.pair
  for (key, set) in sets.all_with_key(it => it.half, (id, pair.other_ticket)).to_list() {
    taken = set.claims[pair.other_figure]
    if taken.pair is not none and taken.is_other_half_of(half) {
      return Placed { set: key.1, figure: pair.other_figure, taken }
    }
  }

  none
}

// The confirmed sets that the user has an order in.
pub fn own_sets(db: State, user: User) -> List<SetKey> {
  claim every key: SetKey {
    result.has(key) == (db.sets.row(key) is some(set) and set.has_order_for(user.id))
  }

  claim result.size == db.sets.rows_with(it => it.buyer, user.id).size()

  db.sets.all_with_key(it => it.buyer, user.id).keys()
}

pub fn order_stage(db: State, user: User, key: OrderKey) -> Stage {
  claim succeeds == (key.2 == user.id or user.role >= Role.host.rank())

  if key.2 != user.id and not is_host(user) { fail calls.forbidden("That isn't your order.") }
  db.stages.get(key) else :to_pay
}

pub fn own_releases(db: State, user: User) -> List<((Text, Text), Release)> {
  claim every (key, release) in result { key.0 == user.id and db.releases.row(key) == release }
  claim every id: Text {
    if db.releases.row((user.id, id)) is not none {
      any it in result { it.0.1 == id }
    }
  }

  db.releases.all().under(user.id).to_list()
}

// Returns none unless the user is the address's owner or a host.
pub fn address(db: State, user: User, owner_id: Str) -> Address? {
  claim if result is not none {
    db.addresses.row(owner_id)?.owner == user.id or user.role >= Role.host.rank()
  }

  read_address(user, owner_id, try db.addresses.get(owner_id))
}

// Where a sent order went. Returns none unless the user is its viewer or a host.
pub fn sent_to(db: State, user: User, key: OrderKey) -> Address? {
  read_address(user, key.2, try db.sent_to.get(key))
}

fn read_address(user: User, owner_id: Str, stored: Private<Delivery>) -> Address? {
  claim if result is not none { stored.owner == user.id or user.role >= Role.host.rank() }

  reader = private_rows.read_as(if is_host(user) { owner_id } else { user.id })
  stored.read(reader)?.address
}

pub fn is_own(user: User, taker: Taker) -> Bool { taker == :viewer(user.id) }

pub fn check_own(user: User, taker: Taker) {
  if not is_own(user, taker) { fail calls.forbidden("That isn't your claim.") }
}

// Every listing with its id, newest first.
pub fn managed_listings(db: State, _host: Staff) -> List<(Text, Listing)> {
  db.listings.all().reversed().to_list()
}

pub fn managed_listing(db: State, _host: Staff, id: Str) -> Listing {
  db.listings.get(id) else fail no_listing()
}

pub fn is_written_off(db: State, _host: Staff, key: OrderKey) -> Bool {
  db.stages.get(key) == :written_off
}

pub fn orders_at(db: State, _host: Staff, stage: Stage) -> List<OrderKey> {
  var keys = List<OrderKey>()
  for row in db.sets.all() {
    (id, number) = row.key()
    for viewer_id in row.value().buyers() {
      key: OrderKey = (copy id, number, viewer_id)
      if (db.stages.get(key) else :to_pay) == stage { keys.push(key) }
    }
  }

  keys
}

fn no_listing() -> calls.CallError { calls.not_found("There's no such listing.") }
