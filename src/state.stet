// What the server saves, and the rules that it follows. Rows are held in memory, and each change is
// synced to a log on disk before the reply is sent.
import server/members
import server/private_rows { Private }
import server/saved_state
import server/store
import ./promises
import ./queue { Claim }
import ./roles { Role }
import ./rules
import ./saved_listing { Listing }

// A form shows the message that follows each `where`.
pub type UserName = Text
  where not it.is_blank() and it.char_count() <= 100, "Enter a name of up to 100 characters."

// A confirmed claim, and where it is.
pub data Placed { set: Int, figure: Int, taken: Claim }

// `claims` has one for each figure, in the order of the listing's. `held` has those that are
// partners whose tied figures were still waiting, and `brought` the partners that earlier sets had
// held for this one's. So a set's orders follow from the set alone, which never changes.
pub data ConfirmedSet {
  claims: List<Claim>,
  at: Moment,
  held: List<Claim> = [],
  brought: List<Placed> = [],
}

pub spec fn ConfirmedSet.has_order_for(self, viewer_id: Str) -> Bool {
  any taken in @claims { taken.taker == :viewer(viewer_id) and not @held.has(taken) }
}

// The ids of the viewers who have an order in the set.
pub fn ConfirmedSet.buyers(self) -> Set<Text> {
  claim every id: Text { result.has(id) == @has_order_for(id) }

  var ids = Set<Text>()
  for taken in @claims {
    if taken.taker is :viewer(id) and not @held.has(taken) { _ = ids.add(id) }
  }

  ids
}

pub type ReleaseReason = by_host | sale_ended

// News for a viewer whose claims on these characters were taken out of their lines. `kept`
// names the partners that were being held for those, which the studio now keeps.
pub data Release { title: Text, names: List<Text>, reason: ReleaseReason, kept: List<Text> = [] }

pub type Phone = Text
  where it.size <= 30 and it.bytes.count(byte => byte.is_digit()) >= 7, "Enter a phone number."

pub type Street = Text
  where not it.is_blank() and it.char_count() <= 300, "Enter an address of up to 300 characters."

pub data Address { recipient: UserName, phone: Phone, street: Street }
pub data Delivery { address: Address }

// A listing's id, and a set's number.
pub type SetKey = (Text, Int)

// `half` finds the set that one half of a pair is in, by its listing's id and its ticket.
pub data SetIndexes { buyer: store.Index<Text>, half: store.Index<(Text, Int)> }

pub SetIndexes is store.Indexes<SetKey, ConfirmedSet> {
  fn add_keys(edit self, key: SetKey, set: ConfirmedSet) {
    claim every id: Text {
      @buyer.has(id) == ((old @buyer).has(id) or set.has_order_for(id))
    }

    claim every id: Text {
      every ticket: Int {
        @half.has((id, ticket))
          == ((old @half).has((id, ticket))
            or (id == key.0
              and any taken in set.claims { taken.pair is not none and taken.ticket == ticket }))
      }
    }

    for viewer_id in set.buyers() { @buyer.add(viewer_id) }
    for taken in set.claims {
      if taken.pair is not none { @half.add((key.0, taken.ticket)) }
    }
  }
}

pub type Sets = store.Table<SetKey, ConfirmedSet, store.InMemory, SetIndexes>

// A set's key, and the id of a viewer who has an order in it.
pub type OrderKey = (Text, Int, Text)
pub type Stage = to_pay | to_send | sent | written_off

pub type State {
  // By user id. Other viewers are shown these, and never an email address.
  pub names: store.Table<Text, UserName> = store.Table(),
  pub listings: store.Table<Text, Listing> = store.Table(),  // by id
  pub sets: store.Table<SetKey, ConfirmedSet, store.InMemory, SetIndexes> = store.Table(),
  pub stages: store.Table<OrderKey, Stage> = store.Table(),  // An order with no row is to pay.
  pub releases: store.Table<(Text, Text), Release> = store.Table(),  // by user id, then in order
  pub addresses: store.Table<Text, Private<Delivery>> = store.Table(),  // by user id

  // Where each sent order went. One that was sent before these were kept has no row.
  pub sent_to: store.Table<OrderKey, Private<Delivery>> = store.Table(),
}

pub State is store.Tables

// A withdrawal or a release names its claim by its ticket.
spec fn State.tickets_differ(self) -> Bool {
  every id: Text {
    if @listings.row(id) is some(listing) { promises.tickets_differ(listing) }
  }
}

pub proof fn tickets_differ_at_first() { claim State {}.tickets_differ() }

pub const database = saved_state.Database<State>.new()

// Users sign in with an email address that they've shown is theirs. Their session is in a cookie.
pub const store_options: saved_state.Options = saved_state.Options {
  members: members.Options {
    token_transport: :cookie,
    names: :confirmed_emails,
    // This lets an admin who leaves be removed by another.
    top_role: Role.admin.rank(),
  },
}

pub State is saved_state.Stored {
  keeps_members = true
  keeps_jobs = true
  keeps_files = true
  staff_role = Role.host.rank()  // The lowest rank for an export that takes `Staff`.

  // This runs after every change, whichever mutation, job or sign-up made it. If a rule is broken,
  // nothing is saved, and the log names the first that was. `stet prove` shows that no mutation
  // breaks one that has a `proved require`. rules.stet has each rule's test, in the same order.
  fn rules(before: State, after: State, edit tx: saved_state.Tx) {
    change = rules.Change(before, after, tx)

    // Names
    tx.guard_rule("only a host can set someone else's name", change.sets_own_name())

    // Listings
    var kept = tx.keeps_rule("only a host changes a listing", change.only_host_edits())
    proved require kept
    kept =
      tx.keeps_rule("a listing that has been on sale keeps its characters", change.keeps_lineup())
    proved require kept

    // Claims
    kept = tx.keeps_rule("nobody jumps the line", change.keeps_order())
    proved require kept
    kept = tx.keeps_rule(
      "a claim is made in its maker's name, at the asking price",
      change.adds_own_claims(),
    )
    proved require kept
    kept =
      tx.keeps_rule("only its maker or a host can take a claim away", change.keeps_others_claims())
    proved require kept

    // Ties and pairs. For speed, one pass tests both rules. Each is only tested by itself if that
    // fails, to find which was broken.
    both_hold = change.keeps_both_tie_rules()
    kept = tx.keeps_rule(
      "nobody claims a tied figure alone while waiting on its partner",
      both_hold or change.claims_alone_fairly(),
    )
    proved require kept
    kept = tx.keeps_rule(
      "a pair is claimed whole, and withdrawn whole",
      both_hold or change.keeps_pairs_whole(),
    )
    proved require kept

    // Confirmed sets
    kept = tx.keeps_rule("a confirmed set never changes", change.keeps_sets())
    proved require kept
    kept = tx.keeps_rule(
      "a host confirms a set with the first claim on every figure",
      change.takes_first_claims(),
    )
    proved require kept
    kept =
      tx.keeps_rule("a partner is only ordered once its tied figure is", change.orders_tied_first())
    proved require kept
    kept = tx.keeps_rule("a set only counts as confirmed once it's recorded", change.records_sets())
    proved require kept

    // A host's changes to a listing
    kept = tx.keeps_rule("editing a listing moves no claim", change.edit_keeps_claims())
    proved require kept
    kept =
      tx.keeps_rule("a viewer is told when a host takes their claim away", change.tells_viewers())
    proved require kept
    kept = tx.keeps_rule(
      "a promotion lasts until the host ends it or the sale",
      change.keeps_promotions(),
    )
    proved require kept
    kept =
      tx.keeps_rule("a tie lasts until it's changed, and no partner is tied", change.keeps_ties())
    proved require kept

    // Orders
    kept = tx.keeps_rule("only a host marks an order", change.only_host_marks())
    proved require kept
    kept = tx.keeps_rule("an order moves one stage at a time", change.moves_one_stage())
    proved require kept
    kept =
      tx.keeps_rule("an order is only sent to a viewer with an address", change.sends_to_address())
    proved require kept
    kept = tx.keeps_rule(
      "an order keeps the address that it went to for as long as it's sent",
      change.keeps_sent_to(),
    )
    proved require kept

    // A viewer's notices and address
    kept = tx.keeps_rule(
      "only a host announces a release, and only its viewer dismisses it",
      change.keeps_notices(),
    )
    proved require kept
    kept = tx.keeps_rule("only its owner changes an address", change.sets_own_address())
    proved require kept

    // Testing this would mean comparing every waiting claim at each change, so it's only proved.
    if not tx.skips_proof {
      proved require if before.tickets_differ() { after.tickets_differ() }
    }
  }
}
