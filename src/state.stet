// What the server saves, and the rules that it follows. Rows are held in memory, and each change is
// synced to a log on disk before the reply is sent.
import server/members
import server/private_rows { Private }
import server/saved_state
import server/store
import ./promises
import ./queue { Claim }
import ./roles { Role }
import ./rules
import ./saved_listing { Listing }

// A form shows the message that follows each `where`.
pub type UserName = Text
  where not it.is_blank() and it.char_count() <= 100, "Enter a name of up to 100 characters."

// A confirmed claim, and where it is.
pub data Placed { set: Int, figure: Int, taken: Claim }

// `claims` has one for each figure, in the order of the listing's. `held` has those that are
// partners whose tied figures were still waiting, and `brought` the partners that earlier sets had
// held for this one's. So a set's orders follow from the set alone, which never changes.
pub data ConfirmedSet {
  claims: List<Claim>,
  at: Moment,
  held: List<Claim> = [],
  brought: List<Placed> = [],
}

pub spec fn ConfirmedSet.has_order_for(self, viewer_id: Str) -> Bool {
  any taken in @claims { taken.taker == :viewer(viewer_id) and not @held.has(taken) }
}

// The ids of the viewers who have an order in the set.
pub fn ConfirmedSet.buyers(self) -> Set<Text> {
  claim every id: Text { result.has(id) == @has_order_for(id) }

  var ids = Set<Text>()
  for taken in @claims {
    if taken.taker is :viewer(id) and not @held.has(taken) { _ = ids.add(id) }
  }

  ids
}

pub type ReleaseReason = by_host | sale_ended

// News for a viewer whose claims on these characters were taken out of their lines. `kept`
// names the partners that were being held for those, which the studio now keeps.
pub data Release { title: Text, names: List<Text>, reason: ReleaseReason, kept: List<Text> = [] }

pub type Phone = Text
  where it.size <= 30 and it.bytes.count(byte => byte.is_digit()) >= 7, "Enter a phone number."

pub type Street = Text
  where not it.is_blank() and it.char_count() <= 300, "Enter an address of up to 300 characters."

pub data Address { recipient: UserName, phone: Phone, street: Street }
pub data Delivery { address: Address }

// A listing's id, and a set's number.
pub type SetKey = (Text, Int)

// `half` finds the set that one half of a pair is in, by its listing's id and its ticket.
pub data SetIndexes { buyer: store.Index<Text>, half: store.Index<(Text, Int)> }

pub SetIndexes is store.Indexes<SetKey, ConfirmedSet> {
  fn add_keys(edit self, key: SetKey, set: ConfirmedSet) {
    claim every id: Text {
      @buyer.has(id) == ((old @buyer).has(id) or set.has_order_for(id))
    }

    claim every id: Text {
      every ticket: Int {
        @half.has((id, ticket))
          == ((old @half).has((id, ticket))
            or (id == key.0
              and any taken in set.claims { taken.pair is not none and taken.ticket == ticket }))
      }
    }

    for viewer_id in set.buyers() { @buyer.add(viewer_id) }
    for taken in set.claims {
      if taken.pair is not none { @half.add((key.0, taken.ticket)) }
    }
  }
}

pub type Sets = store.Table<SetKey, ConfirmedSet, store.InMemory, SetIndexes>

// A set's key, and the id of a viewer who has an order in it.
pub type OrderKey = (Text, Int, Text)
pub type Stage = to_pay | to_send | sent | written_off

pub type State {
  // By user id. Other viewers are shown these, and never an email address.
  pub names: store.Table<Text, UserName> = store.Table(),
  pub listings: store.Table<Text, Listing> = store.Table(),  // by id
  pub sets: store.Table<SetKey, ConfirmedSet, store.InMemory, SetIndexes> = store.Table(),
  pub stages: store.Table<OrderKey, Stage> = store.Table(),  // An order with no row is to pay.
  pub releases: store.Table<(Text, Text), Release> = store.Table(),  // by user id, then in order
  pub addresses: store.Table<Text, Private<Delivery>> = store.Table(),  // by user id

  // Where each sent order went. One that was sent before these were kept has no row.
  pub sent_to: store.Table<OrderKey, Private<Delivery>> = store.Table(),
}

pub State is store.Tables

// A withdrawal or a release names its claim by its ticket.
spec fn State.tickets_differ(self) -> Bool {
  every id: Text {
    if @listings.row(id) is some(listing) { promises.tickets_differ(listing) }
  }
}

pub proof fn tickets_differ_at_first() { claim State {}.tickets_differ() }

pub const database = saved_state.Database<State>.new()

// Users sign in with an email address that they've shown is theirs. Their session is in a cookie.
pub const store_options: saved_state.Options = saved_state.Options {
  members: members.Options {
    token_transport: :cookie,
    names: :confirmed_emails,
    // This lets an admin who leaves be removed by another.
    top_role: Role.admin.rank(),
  },
}

pub State is saved_state.Stored {
  keeps_members = true
  keeps_jobs = true
  keeps_files = true
  staff_role = Role.host.rank()  // The lowest rank for an export that takes `Staff`.

  // This runs after every change, whichever mutation, job or sign-up made it. If a rule is broken,
  // nothing is saved. `stet prove` shows that no mutation breaks one that has a `proved require`.
  fn rules(before: State, after: State, edit tx: saved_state.Tx) {
    State { names, listings, sets, stages, releases, addresses, sent_to } = after
    is_host = tx.role >= Role.host.rank()

    only_own_name = names.all_changes(before.names, (member_id, _, _) => member_id == tx.user_id)
    tx.guard_rule("only a host can set someone else's name", only_own_name or is_host)

    hosts_list = is_host
      or listings.all_changes(before.listings, (_, was, now) => rules.only_claims_differ(was, now))
    kept_hosts_list = tx.keeps_rule("only a host changes a listing", hosts_list)
    proved require kept_hosts_list

    same_lineup =
      listings.all_changes(before.listings, (_, was, now) => rules.keeps_lineup(was, now))
    kept_lineup = tx.keeps_rule("a listing that has been on sale keeps its characters", same_lineup)
    proved require kept_lineup

    in_order = listings.all_changes(before.listings, (_, was, now) => rules.keeps_order(was, now))
    kept_order = tx.keeps_rule("nobody jumps the line", in_order)
    proved require kept_order

    own_claims = listings.all_changes(
      before.listings,
      (_, was, now) => rules.adds_own_claims(was, now, tx.user_id, is_host),
    )
    kept_own_claims =
      tx.keeps_rule("a claim is made in its maker's name, at the asking price", own_claims)
    proved require kept_own_claims

    others_stay = is_host
      or listings.all_changes(
        before.listings,
        (_, was, now) => rules.keeps_others_claims(was, now, tx.user_id),
      )
    kept_others = tx.keeps_rule("only its maker or a host can take a claim away", others_stay)
    proved require kept_others

    // These two share a pass while they both hold, since each `all_changes` copies the listing.
    ties_hold = listings.all_changes(before.listings, (_, was, now) => {
      rules.claims_whole_pairs(was, now)
        and rules.removes_whole_pairs(was, now, is_host)
        and rules.claims_alone_fairly(was, now)
    })

    fairly_alone = ties_hold
      or listings.all_changes(before.listings, (_, was, now) => rules.claims_alone_fairly(was, now))
    kept_alone =
      tx.keeps_rule("nobody claims a tied figure alone while waiting on its partner", fairly_alone)
    proved require kept_alone

    kept_pairs = tx.keeps_rule("a pair is claimed whole, and withdrawn whole", ties_hold)
    proved require kept_pairs

    are_final = sets.all_old_rows(before.sets, _ => false)
    kept_final = tx.keeps_rule("a confirmed set never changes", are_final)
    proved require kept_final

    are_full = sets.all_changes(before.sets, ((id, number), _, set) => {
      is_host and rules.takes_first_claims(before.listings.get(id), listings.get(id), number, set)
    })

    kept_full =
      tx.keeps_rule("a host confirms a set with the first claim on every figure", are_full)
    proved require kept_full

    tied_first =
      sets.all_changes(before.sets, (key, _, set) => rules.orders_tied_first(before, key, set))
    kept_tied_first = tx.keeps_rule("a partner is only ordered once its tied figure is", tied_first)
    proved require kept_tied_first

    are_counted = listings.all_changes(before.listings, (id, was, now) => {
      (old_count, count) = (was?.queue.confirmed else 0, now?.queue.confirmed else 0)
      count == old_count or (sets.has((id, count)) and not before.sets.has((id, count)))
    })

    kept_count = tx.keeps_rule("a set only counts as confirmed once it's recorded", are_counted)
    proved require kept_count

    // A viewer can change only their own claims, so the next four rules are for hosts. Skipping
    // them keeps claiming fast, since each `all_changes` copies the listing.
    claims_stay = not is_host
      or listings.all_changes(before.listings, (_, was, now) => rules.edit_keeps_claims(was, now))
    kept_claims = tx.keeps_rule("editing a listing moves no claim", claims_stay)
    proved require kept_claims

    are_told = not is_host
      or listings.all_changes(
        before.listings,
        (_, was, now) => rules.tells_viewers(before, after, was, now, tx.user_id),
      )
    kept_told = tx.keeps_rule("a viewer is told when a host takes their claim away", are_told)
    proved require kept_told

    promotions_last = not is_host
      or listings.all_changes(before.listings, (_, was, now) => rules.keeps_promotions(was, now))
    kept_promotions =
      tx.keeps_rule("a promotion lasts until the host ends it or the sale", promotions_last)
    proved require kept_promotions

    ties_last = not is_host
      or listings.all_changes(before.listings, (_, was, now) => rules.keeps_ties(was, now))
    kept_ties = tx.keeps_rule("a tie lasts until it's changed, and no partner is tied", ties_last)
    proved require kept_ties

    hosts_mark = stages.all_changes(before.stages, (_, _, _) => is_host)
    kept_stages = tx.keeps_rule("only a host marks an order", hosts_mark)
    proved require kept_stages

    one_stage = stages.all_changes(before.stages, (_, was, now) => rules.moves_one_stage(was, now))
    kept_one_stage = tx.keeps_rule("an order moves one stage at a time", one_stage)
    proved require kept_one_stage

    has_address = stages.all_changes(
      before.stages,
      ((_, _, viewer_id), _, now) => now != :sent or addresses.has(viewer_id),
    )
    kept_has_address =
      tx.keeps_rule("an order is only sent to a viewer with an address", has_address)
    proved require kept_has_address

    keeps_sent_to = stages.all_changes(
      before.stages,
      (key, _, _) => rules.keeps_sent_to(before, after, key),
    )
      and sent_to.all_changes(
        before.sent_to,
        (key, _, _) => rules.keeps_sent_to(before, after, key),
      )
    kept_sent_to = tx.keeps_rule(
      "an order keeps the address that it went to for as long as it's sent",
      keeps_sent_to,
    )
    proved require kept_sent_to

    own_news = releases.all_changes(before.releases, ((viewer_id, _), was, now) => {
      if was is none { is_host } else { now is none and viewer_id == tx.user_id }
    })

    kept_news =
      tx.keeps_rule("only a host announces a release, and only its viewer dismisses it", own_news)
    proved require kept_news

    own_address = addresses.all_changes(before.addresses, (id, _, now) => {
      id == tx.user_id and (now is none or now?.owner == id)
    })

    kept_address = tx.keeps_rule("only its owner changes an address", own_address)
    proved require kept_address

    // Testing this would mean comparing every waiting claim at each change, so it's only proved.
    if not tx.skips_proof {
      proved require if before.tickets_differ() { after.tickets_differ() }
    }
  }
}
