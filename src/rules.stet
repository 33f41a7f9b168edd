// The tests that `State.rules` makes. Each rule has a method of `Change`, which says which rows it
// looks at and who is let off. If its test of one row is long, that's the function below it, where
// `was` is none for a row that's being added, and `now` for one that's being removed. These call
// none of the code that makes the changes, so that a mistake there can't be repeated here.
import server/saved_state { Tx }
import ../share/catalog { Status }
import ./promises
import ./queue { Claim, Pair, Queue, Taker }
import ./roles { Role }
import ./saved_listing { Listing }
import ./state { ConfirmedSet, OrderKey, SetKey, Stage, State }

// The tables before and after a change, and who made it.
pub type Change { before: read State, after: read State, user_id: Text, is_host: Bool }

pub fn Change.new(before: State, after: State, tx: Tx) -> Change {
  from before, after

  // A new table won't compile until it's listed here, as a reminder to give it rules.
  State { names: _, listings: _, sets: _, stages: _, releases: _, addresses: _, sent_to: _ } = after
  Change { before, after, user_id: tx.user_id, is_host: tx.role >= Role.host.rank() }
}

// Each call copies every listing that changed, with all its claims, so each slows claiming.
fn Change.each_listing(self, passes: fn(Listing?, Listing?) -> Bool) -> Bool {
  @after.listings.all_changes(@before.listings, (_, was, now) => passes(was, now))
}

// ## Names

pub fn Change.sets_own_name(self) -> Bool {
  @is_host or @after.names.all_changes(@before.names, (member_id, _, _) => member_id == @user_id)
}

// ## Listings

pub fn Change.only_host_edits(self) -> Bool { @is_host or @each_listing(only_claims_differ) }

fn only_claims_differ(was: Listing?, now: Listing?) -> Bool {
  // A test can't make a photo without a server, so only this would notice if those were left out.
  claim result
    == (was is some(before) and now is some(after) and promises.keeps_all_but_claims(before, after))

  (some(before), some(after)) = (was, now) else return false
  after.details == before.details
    and after.status == before.status
    and after.promotions == before.promotions
    and after.photos == before.photos
    and after.ties == before.ties
}

pub fn Change.keeps_lineup(self) -> Bool { @each_listing(keeps_lineup) }

// A draft has no claims, so the rules below needn't look at a listing that's added or removed.
fn keeps_lineup(was: Listing?, now: Listing?) -> Bool {
  before = was else return now?.status == :draft
  if before.status is :draft { return true }
  after = now else return false
  (old_figures, new_figures) = (before.details.figures, after.details.figures)
  after.status is not :draft
    and new_figures.size == old_figures.size
    and every i, figure in old_figures {
      new_figures[i].id == figure.id and new_figures[i].name == figure.name
    }
}

// ## Claims

pub fn Change.keeps_order(self) -> Bool { @each_listing(keeps_order) }

// A Queue's lines are always in the order of their tickets. So it's enough that a claim never
// changes, other than in which partner it has, and that a new one has a later ticket than any that
// was given out before.
pub fn keeps_order(was: Listing?, now: Listing?) -> Bool {
  before = (was else return true).queue
  after = (now else return true).queue
  after.next_ticket >= before.next_ticket and every figure, line in after.lines {
    before.lines.get(figure) == line or line.all(waiting => {
      waiting.ticket >= before.next_ticket
        or is_in_line(before, figure, waiting)
        or changes_partner(before, after, figure, waiting.ticket)
    })
  }
}

pub fn Change.adds_own_claims(self) -> Bool {
  @each_listing((was, now) => adds_own_claims(was, now, @user_id, @is_host))
}

pub fn adds_own_claims(was: Listing?, now: Listing?, user_id: Str, is_host: Bool) -> Bool {
  (some(before), some(after)) = (was, now) else return true
  every figure, line in after.queue.lines {
    line.all(waiting => {
      waiting.ticket < before.queue.next_ticket
        or (may_claim_as(waiting.taker, before.status, user_id, is_host)
          and figure < before.details.figures.size
          and waiting.price == before.asking_price(figure))
    })
  }
}

fn may_claim_as(taker: Taker, status: Status, user_id: Str, is_host: Bool) -> Bool {
  match taker {
    :viewer(id) => id == user_id and status is :open
    :studio => is_host and status is :open | :paused
  }
}

pub fn Change.keeps_others_claims(self) -> Bool {
  @is_host or @each_listing((was, now) => keeps_others_claims(was, now, @user_id))
}

fn keeps_others_claims(was: Listing?, now: Listing?, user_id: Str) -> Bool {
  before = (was else return true).queue
  after = (now else return true).queue
  every figure, line in before.lines {
    after.lines.get(figure) == line
      or line.all(
        waiting => waiting.taker == :viewer(user_id) or is_in_line(after, figure, waiting)
      )
  }
}

// ## Ties and pairs

// This is `claims_alone_fairly` and `keeps_pairs_whole` in one pass. With a pass for each,
// claiming is about 9% slower.
pub fn Change.keeps_both_tie_rules(self) -> Bool {
  @each_listing(
    (was, now) => claims_alone_fairly(was, now) and keeps_pairs_whole(was, now, @is_host)
  )
}

pub fn Change.claims_alone_fairly(self) -> Bool { @each_listing(claims_alone_fairly) }

// A viewer's new claim is only alone if they have none waiting on any of its figure's partners.
pub fn claims_alone_fairly(was: Listing?, now: Listing?) -> Bool {
  (some(before), some(after)) = (was, now) else return true
  every figure, line in after.queue.lines {
    line.all(waiting => {
      waiting.ticket < before.queue.next_ticket
        or waiting.pair is not none
        or waiting.taker is :studio
        or not has_claim_on_partner(before, figure, waiting.taker)
    })
  }
}

fn has_claim_on_partner(listing: Listing, figure: Int, taker: Taker) -> Bool {
  figures = listing.details.figures
  any other, line in listing.queue.lines {
    listing.ties.any(tie => {
      tie.figure_id == figures.get(figure)?.id and tie.partner_id == figures[other].id
    }) and line.any(it => it.taker == taker)
  }
}

pub fn Change.keeps_pairs_whole(self) -> Bool {
  @each_listing((was, now) => keeps_pairs_whole(was, now, @is_host))
}

fn keeps_pairs_whole(was: Listing?, now: Listing?, is_host: Bool) -> Bool {
  claims_whole_pairs(was, now) and removes_whole_pairs(was, now, is_host)
}

// One half of a pair only joins its line in the change in which the other does, or as a new
// partner.
pub fn claims_whole_pairs(was: Listing?, now: Listing?) -> Bool {
  before = (was else return true).queue
  after = (now else return true).queue
  every figure, line in after.lines {
    line.all(waiting => {
      pair = waiting.pair else return true
      waiting.ticket < before.next_ticket
        or (has_other_half(after, figure, waiting, pair)
          and (pair.other_ticket >= before.next_ticket
            or changes_partner(before, after, pair.other_figure, pair.other_ticket)))
    })
  }
}

// Unless it's confirmed, or a partner that's changed, one half of a pair doesn't leave the other
// waiting. Only a host takes out a half whose other has already been confirmed.
pub fn removes_whole_pairs(was: Listing?, now: Listing?, is_host: Bool) -> Bool {
  before = (was else return true).queue
  after = (now else return true).queue
  (is_host and after.confirmed != before.confirmed) or every figure, line in before.lines {
    starts_line(after, figure, line) or line.all(waiting => {
      pair = waiting.pair else return true
      is_in_line(after, figure, waiting)
        or (not is_other_waiting(after, pair) and (is_host or is_other_waiting(before, pair)))
        or changes_partner(before, after, pair.other_figure, pair.other_ticket)
    })
  }
}

fn has_other_half(queue: Queue, figure: Int, half: Claim, pair: Pair) -> Bool {
  line = queue.lines.get(pair.other_figure) else return false
  back = Pair {
    part: if pair.part is :tied { :partner } else { :tied },
    other_figure: figure,
    other_ticket: half.ticket,
  }

  line.any(it => it.ticket == pair.other_ticket and it.taker == half.taker and it.pair == back)
}

// Whether the tied claim that has this ticket has given up a waiting partner for a new one, and
// kept its place, its taker and its price.
fn changes_partner(before: Queue, after: Queue, figure: Int, ticket: Int) -> Bool {
  old_line = before.lines.get(figure) else return false
  place = old_line.find_where(it => it.ticket == ticket) else return false
  was = old_line[place]
  now = after.lines.get(figure)?.get(place) else return false
  (some(old_pair), some(pair)) = (was.pair, now.pair) else return false
  now == Claim { ..was, pair }
    and after.confirmed == before.confirmed
    and old_pair.part is :tied
    and pair.part is :tied
    and is_other_waiting(before, old_pair)
    and not is_other_waiting(after, old_pair)
    and pair.other_ticket >= before.next_ticket
    and has_other_half(after, figure, now, pair)
}

fn is_other_waiting(queue: Queue, pair: Pair) -> Bool {
  queue.lines.get(pair.other_figure) is some(line)
    and line.any(it => it.ticket == pair.other_ticket)
}

// ## Confirmed sets

pub fn Change.keeps_sets(self) -> Bool { @after.sets.all_old_rows(@before.sets, _ => false) }

pub fn Change.takes_first_claims(self) -> Bool {
  @after.sets.all_changes(@before.sets, ((id, number), _, set) => {
    @is_host and takes_first_claims(@before.listings.get(id), @after.listings.get(id), number, set)
  })
}

// A claim that goes into a set also leaves its line, and `keeps_order` stops it from coming back.
// So no claim gets two figures.
fn takes_first_claims(was: Listing?, now: Listing?, number: Int, set: ConfirmedSet?) -> Bool {
  (some(before), some(after), some(claims)) =
    (was?.queue, now?.queue, set?.claims) else return false
  number == before.confirmed + 1
    and number == after.confirmed
    and claims.size == before.lines.size
    and claims.size == after.lines.size
    and every figure, line in before.lines {
      line.size > 0 and claims[figure] == line[0] and after.lines[figure] == line[1..]
    }
}

pub fn Change.orders_tied_first(self) -> Bool {
  @after.sets.all_changes(@before.sets, (key, _, set) => orders_tied_first(@before, key, set))
}

// A set's orders only have a partner whose viewer has its tied figure, in this set or an earlier
// one.
fn orders_tied_first(before: State, key: SetKey, now: ConfirmedSet?) -> Bool {
  set = now else return true
  set.claims.all(taken => {
    pair = taken.pair else return true
    pair.part is :tied
      or set.held.has(taken)
      or has_claim(set, pair.other_ticket, taken.taker)
      or was_confirmed(before, key.0, pair.other_ticket, taken.taker)
  })
    and set.brought.all(partner => {
      set.claims.any(it => {
        it.taker == partner.taken.taker
          and it.pair?.part == :tied
          and it.pair?.other_ticket == partner.taken.ticket
      })
    })
}

fn was_confirmed(db: State, id: Str, ticket: Int, taker: Taker) -> Bool {
  claim result == any number: Int {
    db.sets.row((id, number)) is some(set) and any taken in set.claims {
      taken.ticket == ticket and taken.taker == taker and taken.pair is not none
    }
  }

  db.sets.all_with_key(it => it.half, (id, ticket)).keys().any(key => {
    db.sets.get(key) is some(set) and set.claims.any(taken => {
      taken.ticket == ticket and taken.taker == taker and taken.pair is not none
    })
  })
}

fn has_claim(set: ConfirmedSet, ticket: Int, taker: Taker) -> Bool {
  set.claims.any(taken => taken.ticket == ticket and taken.taker == taker)
}

pub fn Change.records_sets(self) -> Bool {
  @after.listings.all_changes(@before.listings, (id, was, now) => {
    (old_count, count) = (was?.queue.confirmed else 0, now?.queue.confirmed else 0)
    count == old_count or (@after.sets.has((id, count)) and not @before.sets.has((id, count)))
  })
}

// ## A host's changes to a listing
// The rules above let a viewer change only their own claims, so these four are skipped for a
// viewer, which keeps claiming fast.

pub fn Change.edit_keeps_claims(self) -> Bool { not @is_host or @each_listing(edit_keeps_claims) }

// Editing, pausing or promoting never moves a claim, not even the studio's.
fn edit_keeps_claims(was: Listing?, now: Listing?) -> Bool {
  (some(before), some(after)) = (was, now) else return true
  only_claims_differ(was, now)
    or after.queue == before.queue
    or before.status is :draft
    or after.status is :ended
}

pub fn Change.tells_viewers(self) -> Bool {
  not @is_host or @each_listing((was, now) => tells_viewers(@before, @after, was, now, @user_id))
}

// A claim that its viewer didn't withdraw leaves its line only with a notice that names its figure.
// If a set was confirmed, `takes_first_claims` says which claims left.
fn tells_viewers(before: State, after: State, was: Listing?, now: Listing?, user_id: Str) -> Bool {
  (some(listing), some(queue)) = (was, now?.queue) else return true
  queue.confirmed != listing.queue.confirmed or every figure, line in listing.queue.lines {
    starts_line(queue, figure, line) or line.all(waiting => match waiting.taker {
      :studio => true
      :viewer(id) => id == user_id
        or is_in_line(queue, figure, waiting)
        or has_new_notice(before, after, id, listing.details.figures[figure].name)
    })
  }
}

fn has_new_notice(before: State, after: State, viewer_id: Str, name: Str) -> Bool {
  claim result == promises.is_told(before, after, viewer_id, name)

  after.releases.all()
    .under(viewer_id)
    .to_list()
    .any(((key, notice)) => { not before.releases.has(key) and notice.names.has(name) })
}

pub fn Change.keeps_promotions(self) -> Bool { not @is_host or @each_listing(keeps_promotions) }

// A promotion ends with the sale, or else in a change that does nothing but end that one.
fn keeps_promotions(was: Listing?, now: Listing?) -> Bool {
  (some(before), some(after)) = (was, now) else return true
  running = before.promotions
  running.all(it => after.promotions.has(it))
    or before.status is :draft
    or after.status is :ended
    or (after == Listing { ..before, promotions: after.promotions }
      and any at in 0..running.size { after.promotions == running[..at] + running[at + 1..] })
}

pub fn Change.keeps_ties(self) -> Bool { not @is_host or @each_listing(keeps_ties) }

// A tie only changes with a draft's characters, or in a change that does nothing else. No change
// leaves a character both tied and a partner.
fn keeps_ties(was: Listing?, now: Listing?) -> Bool {
  after = now else return true
  before = was else return after.ties.is_empty()
  if after.ties == before.ties { return true }
  if before.status is not :draft and after != (Listing { ..before, ties: after.ties }) {
    return false
  }

  after.ties.all(tie => {
    before.ties.has(tie) or after.ties.all(other => {
      other.partner_id != tie.figure_id and other.figure_id != tie.partner_id
    })
  })
}

// ## Orders

pub fn Change.only_host_marks(self) -> Bool {
  @after.stages.all_changes(@before.stages, (_, _, _) => @is_host)
}

pub fn Change.moves_one_stage(self) -> Bool {
  @after.stages.all_changes(@before.stages, (_, was, now) => moves_one_stage(was, now))
}

// An order with no row is to pay.
fn moves_one_stage(was: Stage?, now: Stage?) -> Bool {
  (step(now else :to_pay) - step(was else :to_pay)).abs() <= 1
}

table step(stage: Stage) -> Int {
  :written_off => -1
  :to_pay      => 0
  :to_send     => 1
  :sent        => 2
}

pub fn Change.sends_to_address(self) -> Bool {
  @after.stages.all_changes(@before.stages, ((_, _, viewer_id), _, now) => {
    now != :sent or @after.addresses.has(viewer_id)
  })
}

pub fn Change.keeps_sent_to(self) -> Bool {
  @after.stages.all_changes(@before.stages, (key, _, _) => keeps_sent_to(@before, @after, key))
    and @after.sent_to.all_changes(
      @before.sent_to,
      (key, _, _) => keeps_sent_to(@before, @after, key),
    )
}

// Sending an order keeps its viewer's address as it is then, and only unsending it drops that.
fn keeps_sent_to(before: State, after: State, key: OrderKey) -> Bool {
  kept = after.sent_to.get(key)
  if after.stages.get(key) != :sent { return kept is none }
  if before.stages.get(key) == :sent { return kept == before.sent_to.get(key) }
  kept == after.addresses.get(key.2)
}

// ## A viewer's notices and address

pub fn Change.keeps_notices(self) -> Bool {
  @after.releases.all_changes(@before.releases, ((viewer_id, _), was, now) => {
    if was is none { @is_host } else { now is none and viewer_id == @user_id }
  })
}

pub fn Change.sets_own_address(self) -> Bool {
  @after.addresses.all_changes(@before.addresses, (id, _, now) => {
    id == @user_id and (now is none or now?.owner == id)
  })
}

// ## What several of the tests share

fn is_in_line(queue: Queue, figure: Int, waiting: Claim) -> Bool {
  queue.lines.get(figure) is some(line) and line.has(waiting)
}

// This saves searching a long line for each of its claims, when one has only joined the back.
fn starts_line(queue: Queue, figure: Int, claims: [Claim]) -> Bool {
  queue.lines.get(figure) is some(line)
    and line.size >= claims.size
    and line[..claims.size] == claims
}

// ## A step in the proofs

// A viewer's change of their own pair's partner breaks none of the rules about the lines.
pub proof fn allows_change(
  was: Listing,
  now: Listing,
  figure: Int,
  place: Int,
  new_figure: Int,
  user_id: Str,
) {
  require promises.changed_only(was, now, figure, place, new_figure)
  require was.status is :open
  require was.queue.lines.get(figure)?.get(place) is some(tied)
    and tied.taker == :viewer(user_id)
    and tied.pair is some(pair)
    and pair.part is :tied
    and figure != pair.other_figure
    and new_figure != figure
    and new_figure != pair.other_figure
    and was.queue.lines.get(pair.other_figure) is some(line)
    and any partner in line {
      partner.ticket == pair.other_ticket
        and partner.pair?.other_figure == figure
        and partner.pair?.other_ticket == tied.ticket
    }

  claim keeps_order(was, now)
  claim adds_own_claims(was, now, user_id, false)
  claim claims_whole_pairs(was, now)
  claim claims_alone_fairly(was, now)
  claim removes_whole_pairs(was, now, false)
  claim if promises.tickets_differ(was) { promises.tickets_differ(now) }

  queue.tickets_rise(was.queue)
  queue.tickets_rise(now.queue)
  prove changes_partner(was.queue, now.queue, figure, was.queue.lines[figure][place].ticket)
}
