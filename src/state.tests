// These tests break each rule in `State.rules` on purpose. The mutations never do, so nothing else
// would notice if a rule were weakened or removed.
import ../share/catalog { Figure, Promotion, Status }
import ../share/money { Price }
import ./helpers { elsewhere, forest, fox, home, owl, toad }
import ./queue { Pair }
import ./saved_listing { Tie }

const news = Release { title: "Pond Pals", names: ["Fox"], reason: :by_host }
const fox_with_toad = Tie { figure_id: fox, partner_id: toad }

// Ann and then Bo have claimed the fox, and Bo the owl. The studio has taken the toad.
// That's set 2, since Cy bought all of set 1.
fn sample_state() -> State {
  var db = State {}
  db.listings.insert("draft", Listing.draft(forest()))
  var listing = Listing { ..Listing.draft(forest()), status: :open }
  for figure in 0..3 { _ = listing.queue.join(figure, :viewer("cy"), 1) }
  db.sets.insert(("forest", 1), set_of(listing.queue.confirm()))
  _ = listing.queue.join(0, :viewer("ann"), 89)
  _ = listing.queue.join(0, :viewer("bo"), 89)
  _ = listing.queue.join(1, :viewer("bo"), 59.5)
  _ = listing.queue.join(2, :studio, 30)
  db.listings.insert("forest", listing)
  db.releases.insert(("ann", "1"), news)
  db
}

fn set_of(claims: List<Claim>?) -> ConfirmedSet {
  ConfirmedSet { claims: claims else panic("the set is full"), at: Moment.epoch() }
}

// Returns the rule that stops `user_id` from making this edit. Only "host" is a host.
fn broken_by(user_id: Str, make_edit: fn(edit State)) -> Text? {
  broken_from(sample_state(), user_id, make_edit)
}

fn broken_from(before: State, user_id: Str, make_edit: fn(edit State)) -> Text? {
  role = if user_id == "host" { Role.host } else { Role.viewer }
  var after = copy before, tx = saved_state.fake_tx(user_id, Moment.epoch(), role.rank())
  make_edit(edit after)
  saved_state.run_rules(before, after, edit tx)
  tx.broken_rule.map(error => "{error.text()}")
}

// The same, for an edit of the listing that's on sale.
fn broken_in_listing(user_id: Str, make_edit: fn(edit Listing)) -> Text? {
  broken_by(user_id, db => {
    _ = db.listings.update("forest", listing => make_edit(edit listing))
  })
}

test "only a host can set someone else's name" {
  expect broken_by(each("ann", "host"), db => db.names.put("ann", "Ann")) is none
  expect broken_by("bo", db => db.names.put("ann", "Ann"))
    == "only a host can set someone else's name"
}

test "only a host changes a listing" {
  listing = Listing.draft(forest())
  expect broken_by("host", db => db.listings.put("new", listing)) is none

  rule = "only a host changes a listing"
  expect broken_by("ann", db => db.listings.put("new", listing)) == rule
  expect broken_by("ann", db => db.listings.remove("draft")) == rule
  expect broken_in_listing("ann", it => { it.details.figures[0].price = 1 }) == rule
  expect broken_in_listing("ann", it => { it.status = :paused }) == rule
  bargain = Promotion { figure_id: fox, pitch: "Cheap!", price: 1 }
  expect broken_in_listing("ann", it => it.promotions.push(bargain)) == rule
  expect broken_in_listing("ann", it => it.ties.push(fox_with_toad)) == rule
}

fn with_a_newt(listing: Listing) -> Listing {
  var details = copy listing.details, longer = copy listing.queue
  details.figures.push(Figure { id: 44, name: "Newt", price: 9, color: :red })
  longer.lines.push([])
  Listing { ..listing, details, queue: longer }
}

test "a listing that has been on sale keeps its characters" {
  expect broken_by("host", db => db.listings.remove("draft")) is none
  expect broken_in_listing("host", it => { it.details.figures[0].price = 1 }) is none

  rule = "a listing that has been on sale keeps its characters"
  expect broken_by("host", db => db.listings.remove("forest")) == rule
  expect broken_in_listing("host", it => { it.details.figures[2].name = "Newt" }) == rule
  expect broken_in_listing("host", it => { it.details.figures[2].id = 44 }) == rule
  expect broken_in_listing("host", it => it.details.figures.swap(0, 1)) == rule
  expect broken_in_listing("host", it => { it = with_a_newt(it) }) == rule
  expect broken_in_listing("host", it => { it = Listing.draft(forest()) }) == rule
  expect broken_by("host", db => db.listings.put("new", Listing {
    ..Listing.draft(forest()),
    status: :open,
  })) == rule
}

test "nobody jumps the line" {
  expect broken_in_listing("cy", it => { _ = it.queue.join(0, :viewer("cy"), 89) }) is none

  rule = "nobody jumps the line"
  early = Claim { ticket: 0, taker: :studio, price: 89 }
  expect broken_in_listing("host", it => it.queue.lines[0].insert(0, early)) == rule
  expect broken_in_listing("host", it => { it.queue.lines[0][0].taker = :studio }) == rule
  expect broken_in_listing("bo", it => { it.queue.lines[0][1].price = 1 }) == rule
  expect broken_in_listing("host", it => it.queue.lines.swap(0, 1)) == rule

  // Otherwise the next claim would get the ticket of one that has gone.
  expect broken_in_listing("host", it => {
    it.queue.leave(2, 0)
    it.queue.next_ticket -= 1
  }) == rule
}

test "a claim is made in its maker's name, at the asking price" {
  expect broken_in_listing("host", it => { _ = it.queue.join(2, :studio, 30) }) is none

  rule = "a claim is made in its maker's name, at the asking price"
  other: queue.Taker = each(:viewer("ann"), :studio)
  expect broken_in_listing("cy", it => { _ = it.queue.join(2, other, 30) }) == rule
  expect broken_in_listing("host", it => { _ = it.queue.join(2, :viewer("ann"), 30) }) == rule
  wrong_price: Price = each(29, 31)
  expect broken_in_listing("cy", it => { _ = it.queue.join(2, :viewer("cy"), wrong_price) }) == rule
}

// Returns the rule that stops a first claim on a listing that has this status. A host opens the
// sale in the same change, since a draft or a sale that has ended can't hold a claim at all.
fn broken_by_claiming(user_id: Str, taker: queue.Taker, status: Status) -> Text? {
  var before = State {}
  before.listings.insert("forest", Listing { ..Listing.draft(forest()), status })
  broken_from(before, user_id, db => {
    _ = db.listings.update("forest", it => {
      if not it.is_on_sale() { it.status = :open }
      _ = it.queue.join(2, taker, 30)
    })
  })
}

test "a viewer claims only while the sale is open, and the studio while it's paused too" {
  user_id = each("cy", "host")
  expect broken_by_claiming(user_id, :viewer(user_id), :open) is none
  expect broken_by_claiming("host", :studio, each(:open, :paused)) is none

  rule = "a claim is made in its maker's name, at the asking price"
  expect broken_by_claiming(user_id, :viewer(user_id), :paused) == rule
  not_on_sale: Status = each(:draft, :ended)
  expect broken_by_claiming("host", :viewer("host"), not_on_sale) == rule
  expect broken_by_claiming("host", :studio, not_on_sale) == rule
}

// Has the host take out a claim on the fox, and give each of these viewers news of a character.
fn broken_by_releasing(place: Int, told: [(Str, Str)]) -> Text? {
  broken_by("host", db => {
    _ = db.listings.update("forest", it => it.queue.leave(0, place))
    for (viewer_id, name) in told {
      db.releases.insert((viewer_id, "2"), Release { ..news, names: [name] })
    }
  })
}

test "only its maker or a host can take a claim away" {
  expect broken_in_listing("ann", it => it.queue.leave(0, 0)) is none
  expect broken_by_releasing(0, [("ann", "Fox")]) is none

  rule = "only its maker or a host can take a claim away"
  expect broken_in_listing("bo", it => it.queue.leave(0, 0)) == rule
  expect broken_in_listing("bo", it => it.queue.leave(2, 0)) == rule
}

// Has Cy claim the fox with the toad, as the sample's tickets 8 and 9.
fn join_pair(edit listing: Listing) {
  (as_tied, as_partner) = (
    Pair { part: :tied, other_figure: 2, other_ticket: 9 },
    Pair { part: :partner, other_figure: 0, other_ticket: 8 },
  )

  _ = listing.queue.join(0, :viewer("cy"), 89, as_tied)
  _ = listing.queue.join(2, :viewer("cy"), 30, as_partner)
}

test "a pair is claimed whole" {
  expect broken_in_listing("cy", it => join_pair(edit it)) is none

  rule = "a pair is claimed whole, and withdrawn whole"
  expect broken_in_listing("cy", it => {
    join_pair(edit it)
    _ = it.queue.lines[each(0, 2)].pop()
  }) == rule

  wrong: Pair? = each(none, Pair { part: :tied, other_figure: 0, other_ticket: 8 })
  expect broken_in_listing("cy", it => {
    join_pair(edit it)
    it.queue.lines[2][1].pair = wrong
  }) == rule
}

test "nobody claims a tied figure alone while waiting on its partner" {
  var before = sample_state()
  _ = before.listings.update("forest", it => {
    it.ties = [fox_with_toad, Tie { ..fox_with_toad, partner_id: owl }]
  })

  // Bo is waiting on the owl and the studio on the toad, and Cy's are confirmed.
  rule = "nobody claims a tied figure alone while waiting on its partner"
  (user_id, taker): (Text, queue.Taker) =
    each(("bo", :viewer("bo")), ("cy", :viewer("cy")), ("host", :studio))
  broken = broken_from(before, user_id, db => {
    _ = db.listings.update("forest", it => { _ = it.queue.join(0, taker, 89) })
  })

  expect broken == if user_id == "bo" { some(rule) } else { none }
}

// Returns the rule that stops this user from taking Cy's claims out of these lines. If `is_split`,
// his toad has left its line already, as it does when it's confirmed.
fn broken_by_leaving(user_id: Str, figures: [Int], is_split: Bool = false) -> Text? {
  var before = sample_state()
  _ = before.listings.update("forest", it => {
    join_pair(edit it)
    if is_split { _ = it.queue.lines[2].pop() }
  })

  broken_from(before, user_id, db => {
    for figure in figures {
      _ = db.listings.update("forest", it => { _ = it.queue.lines[figure].pop() })
    }

    if user_id == "host" {
      db.releases.insert(("cy", "1"), Release { ..news, names: ["Fox", "Toad"] })
    }
  })
}

test "a pair is withdrawn whole" {
  user_id = each("cy", "host")
  expect broken_by_leaving(user_id, [0, 2]) is none
  expect broken_by_leaving("host", [0], is_split: true) is none

  rule = "a pair is claimed whole, and withdrawn whole"
  expect broken_by_leaving(user_id, [each(0, 2)]) == rule
  expect broken_by_leaving("cy", [0], is_split: true) == rule
}

// Returns the rule that stops this user from changing Cy's toad for an owl, which `tamper` then
// alters. If `is_held`, the toad has left its line already.
fn broken_by_changing(user_id: Str, tamper: fn(edit Listing), is_held: Bool = false) -> Text? {
  var before = sample_state()
  _ = before.listings.update("forest", it => {
    join_pair(edit it)
    if is_held { _ = it.queue.lines[2].pop() }
  })

  broken_from(before, user_id, db => {
    _ = db.listings.update("forest", it => {
      it.queue.lines[2].truncate(1)
      it.queue.lines[0][2].pair = Pair { part: :tied, other_figure: 1, other_ticket: 10 }
      _ = it.queue.join(1, :viewer("cy"), 59.5, with_cys_fox)
      tamper(edit it)
    })
  })
}

const with_cys_fox = Pair { part: :partner, other_figure: 0, other_ticket: 8 }

test "only its viewer changes a pair's partner" {
  expect broken_by_changing("cy", _ => {}) is none

  user_id = each("bo", "host")
  expect broken_by_changing(user_id, _ => {})
    == "a claim is made in its maker's name, at the asking price"
  expect broken_by_changing(user_id, it => { it.queue.lines[1][1].taker = :viewer(user_id) })
    == "nobody jumps the line"
}

test "changing a partner never moves the tied figure, or alters its price" {
  rule = "nobody jumps the line"
  expect broken_by_changing("cy", it => { it.queue.lines[0][2].price = each(88, 90) }) == rule
  expect broken_by_changing("cy", it => it.queue.leave(0, 0)) == rule
}

test "a pair never ends up with no partner or with two, and keeps one that's confirmed" {
  altered = "nobody jumps the line"
  old_toad = Claim { ticket: 9, taker: :viewer("cy"), price: 30, pair: with_cys_fox }
  expect broken_by_changing("cy", it => it.queue.leave(1, 1)) == altered
  expect broken_by_changing("cy", it => { it.queue.lines[0][2].pair = none }) == altered
  expect broken_by_changing("cy", it => it.queue.lines[2].push(old_toad)) == altered
  expect broken_by_changing("cy", _ => {}, is_held: true) == altered

  rule = "a pair is claimed whole, and withdrawn whole"
  expect broken_by_changing("cy", it => { _ = it.queue.join(2, :viewer("cy"), 30, with_cys_fox) })
    == rule
  expect broken_by_changing("cy", it => {
    it.queue.lines[0][2].pair = Pair { part: :tied, other_figure: 2, other_ticket: 9 }
  }) == rule
}

test "a viewer is told when a host takes their claim away" {
  expect broken_by_releasing(1, [("bo", "Fox")]) is none
  expect broken_in_listing("host", it => it.queue.leave(2, 0)) is none  // That's the studio's.

  rule = "a viewer is told when a host takes their claim away"
  expect broken_by_releasing(each(0, 1), []) == rule  // Ann has older news of a fox.
  expect broken_by_releasing(0, [("bo", "Fox")]) == rule
  expect broken_by_releasing(1, [("bo", "Owl")]) == rule
  expect broken_in_listing("host", it => it.queue.clear()) == rule
  expect broken_in_listing("host", it => {
    it.queue.clear()
    it.status = :ended
  }) == rule
}

test "the longest lines are released with a notice for each viewer, and no fewer" {
  var listing = Listing { ..Listing.draft(forest()), status: :open }
  listing.details.stock = 999
  for place in 0..999 {
    for figure in 0..3 { _ = listing.queue.join(figure, :viewer("viewer {place}"), 1) }
  }

  var before = State {}
  before.listings.insert("forest", listing)
  told = each(999, 998)
  broken = broken_from(before, "host", db => {
    _ = db.listings.update("forest", it => {
      it.queue.clear()
      it.status = :ended
    })

    for place in 0..told {
      db.releases.insert(("viewer {place}", "1"), Release { ..news, names: ["Fox", "Owl", "Toad"] })
    }
  })

  expect (broken is none) == (told == 999)
}

test "editing a listing moves no claim" {
  rule = "editing a listing moves no claim"
  expect broken_in_listing("host", it => {
    it.details.limit = 1
    it.queue.leave(2, 0)
  }) == rule

  expect broken_in_listing("host", it => {
    it.status = :paused
    _ = it.queue.join(2, :studio, 30)
  }) == rule
}

// Returns the rule that stops the host's edit of a paused sale with two promotions.
fn broken_while_promoting(make_edit: fn(edit Listing)) -> Text? {
  var before = sample_state()
  _ = before.listings.update("forest", it => {
    it.status = :paused
    for figure_id in [fox, owl] {
      it.promotions.push(Promotion { figure_id, pitch: "Cheap!", price: 1 })
    }
  })

  broken_from(before, "host", db => { _ = db.listings.update("forest", it => make_edit(edit it)) })
}

test "a promotion lasts until the host ends it or the sale" {
  expect broken_while_promoting(it => { _ = it.promotions.remove(each(0, 1)) }) is none
  expect broken_while_promoting(it => { it.status = :open }) is none

  rule = "a promotion lasts until the host ends it or the sale"
  expect broken_while_promoting(it => it.promotions.clear()) == rule
  expect broken_while_promoting(it => { it.promotions[0].price = 2 }) == rule
  expect broken_while_promoting(it => {
    _ = it.promotions.pop()
    it.status = :open
  }) == rule

  expect broken_while_promoting(it => {
    _ = it.promotions.pop()
    it.details.figures[1].price = 70
  }) == rule
}

// Returns the rule that stops the host's edit of a listing whose fox is tied to its toad.
fn broken_while_tied(make_edit: fn(edit Listing)) -> Text? {
  var before = sample_state()
  _ = before.listings.update("forest", it => it.ties.push(fox_with_toad))
  broken_from(before, "host", db => { _ = db.listings.update("forest", it => make_edit(edit it)) })
}

test "a tie lasts until it's changed, and no partner is tied" {
  expect broken_while_tied(it => it.ties.clear()) is none
  expect broken_while_tied(it => it.ties.push(Tie { figure_id: owl, partner_id: toad })) is none

  rule = "a tie lasts until it's changed, and no partner is tied"
  expect broken_while_tied(it => it.ties.push(Tie { figure_id: toad, partner_id: owl })) == rule
  expect broken_while_tied(it => it.ties.push(Tie { figure_id: owl, partner_id: fox })) == rule
  expect broken_while_tied(it => {
    it.ties.clear()
    it.status = :paused
  }) == rule
}

test "a confirmed set never changes" {
  rule = "a confirmed set never changes"
  expect broken_by("host", db => db.sets.remove(("forest", 1))) == rule
  expect broken_by(each("cy", "host"), db => {
    _ = db.sets.update(("forest", 1), set => { set.claims[0].taker = :studio })
  }) == rule
}

// Confirms set 2 as a host, but lets `tamper` change the listing and the set before they're saved.
fn broken_by_confirming(tamper: fn(edit Listing, edit ConfirmedSet)) -> Text? {
  broken_by("host", db => {
    var listing = db.listings.get("forest") else panic("it's in the sample")
    var set = set_of(listing.queue.confirm())
    tamper(edit listing, edit set)
    db.sets.insert(("forest", listing.queue.confirmed), set)
    db.listings.put("forest", listing)
  })
}

test "a host confirms a set with the first claim on every figure" {
  expect broken_by_confirming((_, _) => {}) is none

  rule = "a host confirms a set with the first claim on every figure"
  expect broken_by_confirming((_, set) => { _ = set.claims.pop() }) == rule
  expect broken_by_confirming((listing, set) => { set.claims[0] = listing.queue.lines[0][0] })
    == rule
  expect broken_by_confirming((listing, set) => listing.queue.lines[1].push(set.claims[1])) == rule
  expect broken_by_confirming((listing, _) => { listing.queue.confirmed = 3 }) == rule

  // The set is recorded and its claims leave their lines, but it isn't counted.
  expect broken_by("host", db => {
    var listing = db.listings.get("forest") else panic("it's in the sample")
    db.sets.insert(("forest", 2), set_of(listing.queue.confirm()))
    listing.queue.confirmed = 1
    db.listings.put("forest", listing)
  }) == rule
}

test "a viewer can't confirm a set, even one that's all their own" {
  var before = State {}, listing = Listing { ..Listing.draft(forest()), status: :open }
  for figure in 0..3 { _ = listing.queue.join(figure, :viewer("cy"), 1) }
  before.listings.insert("forest", listing)
  set = set_of(listing.queue.confirm())
  expect broken_from(before, "cy", db => {
    db.sets.insert(("forest", 1), set)
    db.listings.put("forest", listing)
  }) == "a host confirms a set with the first claim on every figure"
}

// Confirms a set that has Cy's toad while his fox is waiting, and lets `tamper` change it.
fn broken_by_holding(tamper: fn(edit ConfirmedSet)) -> Text? {
  var before = sample_state()
  _ = before.listings.update("forest", it => {
    it.queue.leave(2, 0)
    join_pair(edit it)
  })

  broken_from(before, "host", db => {
    var listing = db.listings.get("forest") else panic("it's in the sample")
    var set = set_of(listing.queue.confirm())
    set.held = [copy set.claims[2]]
    tamper(edit set)
    db.sets.insert(("forest", 2), set)
    db.listings.put("forest", listing)
  })
}

test "a partner is only ordered once its tied figure is" {
  expect broken_by_holding(_ => {}) is none

  rule = "a partner is only ordered once its tied figure is"
  expect broken_by_holding(set => set.held.clear()) == rule
  expect broken_by_holding(set => set.brought.push(Placed {
    set: 1,
    figure: 2,
    taken: set.claims[2],
  })) == rule
}

test "a set only counts as confirmed once it's recorded" {
  expect broken_in_listing("ann", it => { it.queue.confirmed = each(0, 2) })
    == "a set only counts as confirmed once it's recorded"
}

test "the count of confirmed sets can't go back to an earlier set" {
  var before = sample_state()
  _ = before.listings.update("forest", it => { it.queue.confirmed = 2 })
  expect broken_from(before, "host", db => {
    _ = db.listings.update("forest", it => { it.queue.confirmed = 1 })
  }) == "a set only counts as confirmed once it's recorded"
}

test "only a host announces a release, and only its viewer dismisses it" {
  expect broken_by("host", db => db.releases.insert(("bo", "2"), news)) is none
  expect broken_by("ann", db => db.releases.remove(("ann", "1"))) is none

  rule = "only a host announces a release, and only its viewer dismisses it"
  expect broken_by("ann", db => db.releases.insert(("bo", "2"), news)) == rule
  expect broken_by("ann", db => db.releases.put(("ann", "1"), Release { ..news, names: [] }))
    == rule
  expect broken_by(each("bo", "host"), db => db.releases.remove(("ann", "1"))) == rule
}

test "only its owner changes an address" {
  (rule, delivery) = ("only its owner changes an address", Delivery { address: home })
  expect broken_by("ann", db => db.addresses.put("ann", Private("ann", delivery))) is none
  expect broken_by(each("bo", "host"), db => db.addresses.put("ann", Private("ann", delivery)))
    == rule
  expect broken_by("ann", db => db.addresses.put("ann", Private("bo", delivery))) == rule

  var before = State {}
  before.addresses.put("ann", Private("ann", delivery))
  expect broken_from(before, "ann", db => db.addresses.remove("ann")) is none
  expect broken_from(before, each("bo", "host"), db => db.addresses.remove("ann")) == rule
}

// Returns the rule that stops the host from moving Cy's order. Ann always has an address.
fn broken_by_marking(was: Stage, now: Stage, has_address: Bool = true) -> Text? {
  key: OrderKey = ("forest", 1, "cy")
  var before = sample_state()
  if was is not :to_pay { before.stages.put(key, was) }
  before.addresses.put("ann", Private("ann", Delivery { address: home }))
  if has_address {
    before.addresses.put("cy", Private("cy", Delivery { address: home }))
  }

  broken_from(before, "host", db => {
    db.stages.put(key, now)
    if now is :sent and db.addresses.get("cy") is some(current) { db.sent_to.put(key, current) }
  })
}

test "an order moves one stage at a time" {
  other: Stage = each(:to_pay, :sent)
  expect broken_by_marking(:to_send, other) is none and broken_by_marking(other, :to_send) is none

  rule = "an order moves one stage at a time"
  expect broken_by_marking(:to_pay, :sent) == rule and broken_by_marking(:sent, :to_pay) == rule
}

test "an order is only written off from To pay, and only goes back there" {
  expect broken_by_marking(:to_pay, :written_off) is none
  expect broken_by_marking(:written_off, :to_pay) is none

  rule = "an order moves one stage at a time"
  other: Stage = each(:to_send, :sent)
  expect broken_by_marking(other, :written_off) == rule
  expect broken_by_marking(:written_off, other) == rule
}

test "an order is only sent to a viewer with an address" {
  expect broken_by_marking(:sent, :to_send, has_address: false) is none
  expect broken_by_marking(:to_send, :sent, has_address: false)
    == "an order is only sent to a viewer with an address"
}

// Returns the rule that stops this edit of Cy's order. Cy lives at home.
fn broken_in_order(
  user_id: Str,
  stage: Stage,
  kept: Address?,
  make_edit: fn(edit State, OrderKey),
) -> Text? {
  key: OrderKey = ("forest", 1, "cy")
  var before = sample_state()
  before.stages.put(key, stage)
  before.addresses.put("cy", cys(home))
  if kept is some(address) { before.sent_to.put(key, cys(address)) }
  broken_from(before, user_id, db => make_edit(edit db, key))
}

fn cys(address: Address) -> Private<Delivery> { Private("cy", Delivery { address }) }

test "an order keeps the address that it went to for as long as it's sent" {
  expect broken_in_order("cy", :sent, home, (db, _) => db.addresses.remove("cy")) is none
  expect broken_in_order("host", :sent, home, (db, key) => {
    db.stages.put(key, :to_send)
    db.sent_to.remove(key)
  }) is none

  rule = "an order keeps the address that it went to for as long as it's sent"
  user_id = each("cy", "host")
  for kept in [some(elsewhere), none] {
    expect broken_in_order(user_id, :sent, kept, (db, key) => db.sent_to.put(key, cys(home)))
      == rule
  }

  expect broken_in_order(user_id, :sent, home, (db, key) => db.sent_to.remove(key)) == rule
  expect broken_in_order(user_id, :to_send, none, (db, key) => db.sent_to.put(key, cys(home)))
    == rule
  expect broken_in_order("host", :sent, home, (db, key) => db.stages.put(key, :to_send)) == rule
  expect broken_in_order("host", :to_send, none, (db, key) => db.stages.put(key, :sent)) == rule
  for wrong in [cys(elsewhere), Private("ann", Delivery { address: home })] {
    expect broken_in_order("host", :to_send, none, (db, key) => {
      db.stages.put(key, :sent)
      db.sent_to.put(key, wrong)
    }) == rule
  }
}

test "only a host marks an order" {
  expect broken_by("host", db => db.stages.put(("forest", 1, "cy"), :to_send)) is none
  expect broken_by("cy", db => db.stages.put(("forest", 1, "cy"), :to_send))
    == "only a host marks an order"
}
