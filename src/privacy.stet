// Proves that what a viewer is sent doesn't depend on anything that's hidden from them. Each proof
// makes a call, changes a secret, and makes the call again. Nothing runs this code.
import calls { Edit }
import server/backend { User }
import server/private_rows { Private }
import ../share/money { Price }
import ./account
import ./addresses
import ./board { Shelf, TrayPage }
import ./claims { PairSets, PairTickets, WaitingClaim, Wanted }
import ./orders { Purchases }
import ./releases { Notice }
import ./roles { Role }
import ./saved_listing { Listing }
import ./shop { Sale }
import ./state { Address, Delivery, OrderKey, Stage, State }

// The calls that name a listing, and that a viewer can make.
pub type ListingCall =
  | sale
  | trays(shelf: Shelf, page: Int)
  | make_claim(figure_id: Int, shown_price: Price)
  | make_pair(tied: Wanted, partner: Wanted)
  | change_partner(shown: PairTickets, partner: Wanted)
  | withdraw(ticket: Int)

// Every export that a viewer can call and whose reply comes from the tables. Add a case for each
// new one.
pub type Call =
  | of_listing(id: Text, call: ListingCall)
  | on_sale
  | my_name
  | my_claims
  | my_orders
  | my_notices
  | my_address
  | save_address(change: Edit<Address?>)

type Reply =
  | done
  | sale(Sale)
  | trays(TrayPage)
  | set(Int)
  | pair_sets(PairSets)
  | sales(List<Sale>)
  | name(Text)
  | claims(List<WaitingClaim>)
  | orders(Purchases)
  | notices(List<Notice>)
  | address(Address?)

fn call_on_listing(edit db: State, user: User, id: Text, call: ListingCall) -> Reply {
  match call {
    :sale => :sale(shop.sale(user, db, id))
    :trays(shelf, page) => :trays(board.trays(user, db, id, shelf, page))
    :make_claim(figure_id, price) => :set(claims.make(user, edit db, id, figure_id, price))
    :make_pair(tied, partner) => :pair_sets(claims.make_pair(user, edit db, id, tied, partner))
    :change_partner(shown, partner) =>
      :set(claims.change_partner(user, edit db, id, shown, partner))
    :withdraw(ticket) => {
      claims.withdraw(user, edit db, id, ticket)
      :done
    }
  }
}

fn reply_to(saved: State, user: User, call: Call) -> Reply {
  var db = copy saved
  match call {
    // allow(lost-edit): only the reply is compared.
    :of_listing(id, inner) => call_on_listing(edit db, user, id, inner)
    :on_sale => :sales(shop.on_sale(user, db))
    :my_name => :name(account.my_name(user, db))
    :my_claims => :claims(claims.mine(user, db))
    :my_orders => :orders(orders.mine(user, db))
    :my_notices => :notices(releases.mine(user, db))
    :my_address => :address(addresses.mine(user, db))
    :save_address(change) => :address(addresses.save(user, edit db, change))
  }
}

// A refusal can give a secret away too.
type Outcome<T, E> = replied(T) | refused(E)

fn outcome<T, E>(call: fn() -> T fails E) -> Outcome<T, E> {
  :replied(call() catch refusal { return :refused(refusal) })
}

// Someone else's address, or that they have none, makes no difference to any reply.
pub fn hides_address(
  edit db: State,
  user: User,
  call: Call,
  owner_id: Text,
  other: Private<Delivery>?,
) -> ProofOnly<Bool> fails nothing {
  claim result

  if user.role >= Role.host.rank() or user.id == owner_id { return proof_only(true) }
  before = outcome(() => reply_to(db, user, call))
  if other is some(row) { db.addresses.put(owner_id, row) } else { db.addresses.remove(owner_id) }
  after = outcome(() => reply_to(db, user, call))
  proof_only(identical(before, after))
}

// Nor does whether someone else's order is paid, sent or written off, or where it went.
pub fn hides_stage(
  edit db: State,
  user: User,
  call: Call,
  key: OrderKey,
  other: Stage,
  sent_to: Private<Delivery>?,
) -> ProofOnly<Bool> fails nothing {
  claim result

  if user.role >= Role.host.rank() or user.id == key.2 or call is :my_orders {
    return proof_only(true)
  }

  before = outcome(() => reply_to(db, user, call))
  db.stages.put(key, other)
  if sent_to is some(row) { db.sent_to.put(key, row) } else { db.sent_to.remove(key) }
  after = outcome(() => reply_to(db, user, call))
  proof_only(identical(before, after))
}

// This is the call that the proof above leaves out. It compares whether the call is refused, but
// not in what words, since the prover can't show that two runs of its `map` fail alike.
pub fn hides_stage_from_orders(
  edit db: State,
  user: User,
  key: OrderKey,
  other: Stage,
) -> ProofOnly<Bool> fails nothing {
  claim result

  if user.id == key.2 { return proof_only(true) }
  before = some(orders.mine(user, db)) catch _ { none }
  db.stages.put(key, other)
  after = some(orders.mine(user, db)) catch _ { none }
  proof_only(identical(before, after))
}

// The same, for where someone else's order went.
pub fn hides_sent_to_from_orders(
  edit db: State,
  user: User,
  key: OrderKey,
  other: Private<Delivery>?,
) -> ProofOnly<Bool> fails nothing {
  claim result

  if user.id == key.2 { return proof_only(true) }
  before = some(orders.mine(user, db)) catch _ { none }
  if other is some(row) { db.sent_to.put(key, row) } else { db.sent_to.remove(key) }
  after = some(orders.mine(user, db)) catch _ { none }
  proof_only(identical(before, after))
}

// A call that names a draft gets the same reply as if there were no such listing.
pub fn hides_draft(edit db: State, user: User, id: Text, call: ListingCall) -> ProofOnly<Bool>
    fails nothing {
  claim result

  if user.role >= Role.host.rank() or db.listings.get(id)?.status != :draft {
    return proof_only(true)
  }

  before = outcome(() => reply_to(db, user, :of_listing(id, call)))
  db.listings.remove(id)
  after = outcome(() => reply_to(db, user, :of_listing(id, call)))
  proof_only(identical(before, after))
}
