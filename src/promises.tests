// Plays generated sales on the real server and on a plain model, and compares each reply and all
// that the viewers are then shown, and the takings. This covers what the proofs leave out, such as
// the routing, the order of a list and a restart.
import calls { Seen }
import random
import tasks
import server/scenarios { TestClient, kill, start }
import ../share/catalog { Promotion, Status }
import ../share/money { Price, Yuan }
import ./account { joined, signed_in }
import ./addresses
import ./board
import ./claims
import ./desk { Tally }
import ./helpers {
  change_to, claim_figure, claim_pair, confirming, elsewhere, forest, home, marking, moving,
  put_on_sale, revise, rows_at, seen, takings_of, tie,
}
import ./listings
import ./main { play }
import ./orders
import ./photos
import ./promotions
import ./refusals { Refusal }
import ./releases
import ./sets
import ./shop
import ./state { Address, Stage }

type Viewer = ann | bo
type Figure = Int where 0 <= it <= 2  // a position in `forest()`

type Step =
  | take_one(Viewer, Figure)
  | take_pair(Viewer, tied: Figure, partner: Figure)
  | change_partner(Viewer, tickets: (Int, Int), partner: Figure)
  | tie(Figure, partners: List<Figure>)
  | withdraw(Viewer, ticket: Int)
  | release(ticket: Int, may_keep: Bool)
  | fill_gap(Figure, set: Int, shown_price: Price)
  | confirm(set: Int, tickets: List<Int>)
  | promote(Figure)
  | stop_promoting(Figure)
  | reprice(Figure)
  | set_status(Status, may_keep: Bool)
  | mark(set: Int, Viewer, Stage)
  | move_to(Viewer, Address?)
  | remove_photo
  | restart

// ## The model, which is written from SPEC.md and NOTES.md

// `viewer` is none for the studio. A partner has the ticket of its tied figure in `tied_to`.
data Entry { ticket: Int, viewer: Viewer?, figure: Figure, price: Price, tied_to: Int? }

// What has become of a confirmed claim.
type Fate = ordered(set: Int) | held | kept

// `entries` has every claim that's waiting or confirmed, in the order that they arrived.
data Model {
  entries: List<Entry> = [],
  tickets: Int = 0,
  confirmed: Int = 0,
  status: Status = :open,
  prices: List<Price> = [89, 59.5, 30],
  promoted: List<Bool> = [false, false, false],
  partners: List<List<Figure>> = [[], [], []],
  fates: Map<Int, Fate> = Map(),                         // by ticket
  notices: List<(Viewer, List<Text>, List<Text>)> = [],  // what was released, and what was kept
  stages: Map<(Int, Viewer), Stage> = Map(),
  addresses: List<Address?> = [none, none],
  sent_to: Map<(Int, Viewer), Address> = Map(),
}

const names: List<Text> = ["Fox", "Owl", "Toad"]
const stock = 5
const limit = 2
const bargain: Price = 10
const new_price: Price = 99

const moves: List<(Stage, Stage)> = [
  (:to_pay, :to_send), (:to_send, :to_pay), (:to_pay, :written_off), (:written_off, :to_pay),
  (:to_send, :sent), (:sent, :to_send),
]

fn Model.set_of(self, entry: Entry) -> Int {
  @entries.count(it => it.figure == entry.figure and it.ticket <= entry.ticket)
}

fn Model.waiting(self) -> List<Entry> { @entries.filter(it => @set_of(it) > @confirmed) }

fn Model.taker(self, set: Int, figure: Int) -> Entry? {
  @entries.first_where(it => it.figure == figure and @set_of(it) == set)
}

fn Model.tickets_in(self, set: Int) -> List<Int> {
  [0, 1, 2].filter_map(figure => @taker(set, figure)?.ticket)
}

fn Model.lacking(self, set: Int) -> List<Text> {
  [0, 1, 2].filter(figure => @taker(set, figure) is none).map(figure => copy names[figure])
}

fn Model.first_gap(self, figure: Int) -> Int { @entries.count(it => it.figure == figure) + 1 }

fn Model.price(self, figure: Int) -> Price {
  if @promoted[figure] { bargain } else { @prices[figure] }
}

fn Model.stage(self, set: Int, viewer: Viewer) -> Stage { @stages.get((set, viewer)) else :to_pay }

fn Model.other_half(self, entry: Entry) -> Entry? {
  @entries.first_where(it => it.tied_to == entry.ticket or entry.tied_to == it.ticket)
}

fn Model.may_claim(self, viewer: Viewer, figure: Figure) -> Bool {
  own = @waiting().count(it => it.viewer == viewer and it.figure == figure)
  @status is :open and @first_gap(figure) <= stock and own < limit
}

fn Model.offered(self, figure: Int) -> List<Figure> {
  @partners[figure].filter(partner => @first_gap(partner) <= stock)
}

// The figure's partners that this viewer has a claim waiting on.
fn Model.partners_in_the_way(self, viewer: Viewer, figure: Int) -> List<Figure> {
  own = @waiting().filter(it => it.viewer == viewer)
  @partners[figure].filter(partner => own.any(it => it.figure == partner))
}

// What the viewer's button for claiming this figure alone goes by.
fn Model.refusal(self, viewer: Viewer, figure: Int) -> Refusal? {
  if @status is not :open { return :not_open }
  if @first_gap(figure) > stock { return :sold_out }
  if not @may_claim(viewer, Figure(figure)) { return :at_limit }
  if not @offered(figure).is_empty() { return :needs_partner }
  if @partners_in_the_way(viewer, figure).is_empty() { none } else { :waits_on_partner }
}

// The partners that a tied figure's viewer can pick from instead of the one that it has.
fn Model.other_partners(self, tied: Entry) -> List<Figure> {
  partner = @waiting().first_where(it => it.tied_to == tied.ticket) else return []
  @offered(tied.figure).filter(it => it != partner.figure)
}

// Returns the claim's set.
fn Model.add(edit self, viewer: Viewer?, figure: Figure, tied_to: Int? = none) -> Int {
  set = @first_gap(figure)
  @tickets += 1
  @entries.push(Entry { ticket: @tickets, viewer, figure, price: @price(figure), tied_to })
  set
}

// Returns none if the step is refused, a new claim's set, or else 0. A pair's two sets are given as
// the digits of one number.
fn Model.take_step(edit self, step: Step) -> Int? {
  match step {
    :take_one(viewer, figure) => {
      if not @may_claim(viewer, figure) or not @offered(figure).is_empty() { return none }
      if not @partners_in_the_way(viewer, figure).is_empty() { return none }
      return @add(viewer, figure)
    }
    :take_pair(viewer, tied, partner) => {
      if not @offered(tied).has(partner) { return none }
      if not @may_claim(viewer, tied) or not @may_claim(viewer, partner) { return none }
      set = @add(viewer, tied)
      return 10 * set + @add(viewer, partner, tied_to: @tickets)
    }
    :change_partner(viewer, (ticket, shown), partner) => {
      tied = try @waiting().first_where(it => it.ticket == ticket and it.viewer == viewer)
      if @other_half(tied)?.ticket != shown { return none }
      if not @other_partners(tied).has(partner) or not @may_claim(viewer, partner) { return none }
      @entries.retain(it => it.ticket != shown)
      return @add(viewer, partner, tied_to: ticket)
    }
    :tie(figure, partners) => {
      var all = copy @partners
      all[figure] = partners
      if all.any(ones => ones.any(partner => not all[partner].is_empty())) { return none }
      @partners = all
    }
    :withdraw(viewer, ticket) => {
      entry = try @waiting().first_where(it => it.ticket == ticket and it.viewer == viewer)
      other = @other_half(entry)
      if other is some(half) and @set_of(half) <= @confirmed { return none }
      @entries.retain(it => it != entry and it != other)
    }
    :release(ticket, may_keep) => {
      entry = try @waiting().first_where(it => it.ticket == ticket)
      var leaving: List<Entry> = [copy entry], kept = List<Text>()
      if @other_half(entry) is some(half) {
        if @set_of(half) > @confirmed {
          leaving.push(half)
        } else if @fates.get(half.ticket) == :held {
          if not may_keep { return none }
          @fates[half.ticket] = :kept
          kept.push(names[half.figure])
        }
      }

      if entry.viewer is some(viewer) {
        @notices.push((viewer, leaving.map(it => copy names[it.figure]), kept))
      }

      @entries.retain(it => not leaving.has(it))
    }
    :fill_gap(figure, set, shown_price) => {
      if set != @first_gap(figure) or @tickets_in(set).is_empty() { return none }
      if @price(figure) > shown_price { return none }
      _ = @add(none, figure)
    }
    :confirm(set, tickets) => {
      if set != @confirmed + 1 or tickets.size < 3 or tickets != @tickets_in(set) { return none }
      @confirm(set)
    }
    :promote(figure) => {
      if @status is :ended or @promoted[figure] { return none }
      @promoted[figure] = true
    }
    :stop_promoting(figure) => @promoted[figure] = false
    :reprice(figure) => @prices[figure] = new_price
    :set_status(status, may_keep) => {
      if status is :draft or (status is :paused and @status is not :open) { return none }
      if status is :ended {
        if @status is :ended or (not may_keep and @fates.values().has(:held)) { return none }
        @end_sale()
      }

      @status = status
    }
    :mark(set, viewer, stage) => {
      if @order(set, viewer).is_empty() { return none }
      if not moves.has((@stage(set, viewer), stage)) { return none }
      if stage is :sent {
        @sent_to[(set, viewer)] = try @addresses[Int(viewer)]
      } else {
        _ = @sent_to.swap_remove((set, viewer))
      }

      @stages[(set, viewer)] = stage
    }
    :move_to(viewer, address) => @addresses[Int(viewer)] = address
    :remove_photo | :restart => {}
  }

  0
}

fn Model.confirm(edit self, set: Int) {
  @confirmed = set
  for entry in @entries.filter(it => @set_of(it) == set) {
    other = @other_half(entry)
    is_early = entry.tied_to is not none and other is some(tied) and @set_of(tied) > set
    @fates[entry.ticket] = if entry.viewer is none {
      :kept
    } else if is_early {
      :held
    } else {
      :ordered(set)
    }

    if other is some(partner) and @fates.get(partner.ticket) == :held {
      @fates[partner.ticket] = :ordered(set)
    }
  }
}

fn Model.order(self, set: Int, viewer: Viewer) -> List<Entry> {
  @entries.filter(it => it.viewer == viewer and @fates.get(it.ticket) == :ordered(set))
}

fn Model.end_sale(edit self) {
  held = @entries.filter(it => @fates.get(it.ticket) == :held)
  for entry in held { @fates[entry.ticket] = :kept }

  dropped = @waiting()
  for viewer in Viewer.all {
    lost =
      [0, 1, 2].filter(figure => dropped.any(it => it.viewer == viewer and it.figure == figure))
    if not lost.is_empty() {
      kept = [0, 1, 2].filter(figure => held.any(it => it.viewer == viewer and it.figure == figure))
      @notices.push(
        (viewer, lost.map(figure => copy names[figure]), kept.map(figure => copy names[figure]))
      )
    }
  }

  @entries.retain(it => not dropped.has(it))
  @promoted = [false, false, false]
}

// ## The server

data Stall { host: TestClient, viewers: List<TestClient>, id: Text }

fn Stall.take_step(self, step: Step) -> Int? {
  @send(step) catch refusal {
    expect refusal.kind is :invalid | :not_found | :forbidden or refusal.code == "changed_elsewhere"
    return none
  }
}

fn Stall.send(self, step: Step) -> Int {
  ids = forest().figures.map(it => it.id)
  match step {
    :take_one(viewer, figure) => return claim_figure(@viewers[Int(viewer)], @id, ids[figure])
    :take_pair(viewer, tied, partner) => {
      sets = claim_pair(@viewers[Int(viewer)], @id, ids[tied], ids[partner])
      return 10 * sets.0 + sets.1
    }
    :change_partner(viewer, tickets, partner) =>
      return change_to(@viewers[Int(viewer)], @id, tickets, ids[partner])
    :tie(figure, partners) => tie(@host, @id, ids[figure], partners.map(it => ids[it]))
    :withdraw(viewer, ticket) => @viewers[Int(viewer)].send(Server.claims.withdraw(@id, ticket))
    :release(ticket, may_keep) => {
      kept = match @host.send(Server.desk.other_half(@id, ticket))?.standing {
        some(:confirmed(_, price)) if may_keep => Tally { figures: 1, value: price }
        else => Tally {}
      }

      @host.send(Server.releases.release(@id, ticket, kept))
    }
    :fill_gap(figure, set, price) => @host.send(Server.sets.fill_gap(@id, ids[figure], set, price))
    :confirm(set, tickets) => @host.send(confirming(@id, set, tickets))
    :promote(figure) => @host.send(Server.promotions.start(@id, ids[figure], "Cheap!", bargain))
    :stop_promoting(figure) => {
      running = Promotion { figure_id: ids[figure], pitch: "Cheap!", price: bargain }
      @host.send(Server.promotions.end(@id, Seen.of(running)))
    }
    :reprice(figure) => revise(@host, @id, it => { it.figures[figure].price = new_price })
    :set_status(:draft, _) => @host.send(Server.listings.delete(seen(@host, @id)))
    :set_status(:open, _) => @host.send(Server.listings.open(seen(@host, @id)))
    :set_status(:paused, _) => @host.send(Server.listings.pause(seen(@host, @id)))
    :set_status(:ended, may_keep) => {
      kept = if may_keep { @host.send(Server.desk.one(@id)).takings.held } else { Tally {} }
      @host.send(Server.releases.end_sale(seen(@host, @id), stock, kept))
    }
    :mark(set, viewer, stage) => {
      rows = Stage.all.flat_map(it => rows_at(@host, it))
      row = rows.first_where(it => it.set == set and it.buyer == viewer.name)
        else fail calls.not_found()
      @host.send(marking([row], stage))
    }
    :move_to(viewer, address) => {
      client = @viewers[Int(viewer)]
      _ = client.send(moving(client.send(Server.addresses.mine()), address))
    }
    :remove_photo => @host.send(Server.photos.remove(@id, "gone"))
    :restart => {
      kill()
      start([])
    }
  }

  0
}

// ## What a viewer is shown

data Shown {
  status: Status,
  claims: List<(Int, Text, Int, Price, List<Text>)>,  // set, name, ticket, price and what it lacks
  offers: List<(Int, Price)>,  // where a new claim would fall, and its price
  refusals: List<Refusal?>,  // why each figure can't be claimed alone
  partners: List<List<Int>>,  // what each figure comes with
  own_partners: List<List<Int>>,  // which of each figure's partners the viewer is waiting on
  other_halves: List<(Text, Int)?>,  // the name and the set of each claim's other half
  changeable: List<(Int, Int)>,  // the tickets of each pair whose partner can be changed
  board: List<(Int, List<Int>)>,  // each open set's tickets
  notices: List<(List<Text>, List<Text>)>,
  orders: List<(Int, Stage, Address?, List<(Int, Text, Price)>)>,  // with each figure's set
  owed: Yuan,
}

fn Model.shown_to(self, viewer: Viewer) -> Shown {
  own = @entries.filter(it => it.viewer == viewer).sorted_by(it => (@set_of(it), it.figure))
  sets = List.filled_by(stock, i => (i + 1, @tickets_in(i + 1)))
  Shown {
    status: @status,
    claims: own.filter(it => @set_of(it) > @confirmed).map(it => {
      (@set_of(it), copy names[it.figure], it.ticket, it.price, @lacking(@set_of(it)))
    }),
    offers: [0, 1, 2].map(figure => (@first_gap(figure), @price(figure))),
    refusals: [0, 1, 2].map(figure => @refusal(viewer, figure)),
    partners: [0, 1, 2].map(figure => @offered(figure).map(it => Int(it))),
    own_partners: [0, 1, 2].map(figure => @partners_in_the_way(viewer, figure).map(it => Int(it))),
    other_halves: own.filter(it => @set_of(it) > @confirmed).map(it => {
      @other_half(it).map(half => (copy names[half.figure], @set_of(half)))
    }),
    changeable: own
      .filter(it => @set_of(it) > @confirmed and not @other_partners(it).is_empty())
      .filter_map(it => @other_half(it).map(half => (it.ticket, half.ticket))),
    board: sets.filter(((set, tickets)) => set > @confirmed and not tickets.is_empty()),
    notices: @notices.filter(it => it.0 == viewer).map(it => (copy it.1, copy it.2)),
    orders: sets.filter(((set, _)) => not @order(set, viewer).is_empty()).map(((set, _)) => {
      figures = @order(set, viewer).map(it => (@set_of(it), copy names[it.figure], it.price))
      (
        set,
        @stage(set, viewer),
        copy @sent_to.get((set, viewer)),
        figures.sorted_by(it => (it.0, copy it.1)),
      )
    }),
    owed: own
      .filter(it => @fates.get(it.ticket) is some(:ordered(set)) and @stage(set, viewer) is :to_pay)
      .sum(it => it.price),
  }
}

fn Stall.shown_to(self, viewer: Viewer) -> Shown {
  client = @viewers[Int(viewer)]
  sale = client.send(Server.shop.sale(@id))
  purchases = client.send(Server.orders.mine())
  trays = client.send(Server.board.trays(@id, :open, 1)).trays
  waiting = client.send(Server.claims.mine())
  Shown {
    status: sale.status,
    claims: waiting.map(it => {
      (it.set, copy it.character.name, it.ticket, it.price, copy it.lacking)
    }),
    offers: sale.offers.map(it => (it.set, it.price)),
    refusals: sale.offers.map(it => it.refusal),
    partners: sale.offers.map(it => copy it.offered_partner_positions),
    own_partners: sale.offers.map(it => copy it.own_partner_positions),
    other_halves: waiting.map(it => it.other_half.map(half => match half.standing {
      :waiting(set) | :confirmed(set, _) => (copy half.character.name, set)
      :released => (copy half.character.name, 0)
    })),
    changeable: waiting.filter_map(it => it.changeable.map(pair => (pair.tied, pair.partner))),
    board: trays.map(tray => (tray.number, tray.slots.filter_map(slot => slot.occupant?.ticket))),
    notices: client.send(Server.releases.mine()).map(it => (copy it.names, it.kept.sorted())),
    orders: purchases.orders.sorted_by(it => it.set).map(order => {
      figures = order.figures.map(it => (it.set, copy it.character.name, it.price))
      (order.set, order.stage, copy order.sent_to, figures.sorted_by(it => (it.0, copy it.1)))
    }),
    owed: purchases.owed,
  }
}

// ## What the host is shown

// How many figures are sold, written off, held and kept, and what they come to.
fn Model.takings(self) -> List<(Int, Yuan)> {
  var totals = List.filled(4, (0, Yuan(0)))
  for entry in @entries {
    heading = match (@fates.get(entry.ticket), entry.viewer) {
      (none, _) => continue
      (some(:ordered(set)), some(viewer)) => if @stage(set, viewer) is :written_off { 1 } else { 0 }
      (some(:held), _) => 2
      else => 3
    }

    totals[heading] = (totals[heading].0 + 1, totals[heading].1 + entry.price)
  }

  totals
}

// ## The tests

// Starts with a full set and claims behind it, which generated steps would be slow to reach.
//
//            Fox       Owl       Toad
//     set 1  ann (1)   bo (2)    ann (3)
//     set 2  bo (4)    ann (5)
//     set 3  ann (6)
fn start_sale() -> (Stall, Model) {
  host = signed_in("admin")
  stall = Stall { host, viewers: [joined("ann"), joined("bo")], id: put_on_sale(host) }
  var model = Model {}
  opening: [(Viewer, Figure)] = [(:ann, 0), (:bo, 1), (:ann, 2), (:bo, 0), (:ann, 1), (:ann, 0)]
  for (viewer, figure) in opening {
    expect stall.take_step(:take_one(viewer, figure)) == model.take_step(:take_one(viewer, figure))
  }

  (stall, model)
}

// Most steps are claims, and most of the rest name what a screen would have shown.
fn Model.draw_step(self, edit rng: random.Rng) -> Step {
  (viewer, figure) = (Viewer.all[rng.below(2)], Figure(rng.below(3)))
  ticket = max(1, @tickets + 1 - rng.below(8))
  match rng.below(44) {
    0..=10 => :take_one(viewer, figure)
    11..=13 => :withdraw(viewer, ticket)
    14..=15 => :release(ticket, true)
    16 => :fill_gap(figure, @first_gap(figure), @price(figure))
    17 => :fill_gap(figure, @first_gap(figure), [bargain, new_price][rng.below(2)])
    18 => :fill_gap(figure, 1 + rng.below(stock), @price(figure))
    19..=20 => :confirm(@confirmed + 1, @tickets_in(@confirmed + 1))
    21..=22 => :promote(figure)
    23 => :stop_promoting(figure)
    24 => :reprice(figure)
    25..=27 => :set_status(if @status is :open { Status.all[rng.below(4)] } else { :open }, true)
    28 => :remove_photo
    29..=39 if @confirmed == 0 => :confirm(1, @tickets_in(1))
    29..=31 => :mark(1 + rng.below(@confirmed), viewer, Stage.all[rng.below(4)])
    32..=39 => {
      onward = moves.filter(move => move.0 == @stage(1, viewer))
      :mark(1, viewer, onward[rng.below(onward.size)].1)
    }
    40..=42 => :move_to(viewer, copy [some(home), some(elsewhere), none][rng.below(3)])
    else => :restart
  }
}

// The same for a sale that has ties, where most claims are pairs and sets are often confirmed.
fn Model.draw_tied_step(self, edit rng: random.Rng) -> Step {
  (viewer, figure) = (Viewer.all[rng.below(2)], Figure(rng.below(3)))
  waiting = @waiting()
  entry = waiting.get(rng.below(max(1, waiting.size))) else return @draw_step(edit rng)
  next = @confirmed + 1
  match rng.below(30) {
    0..=9 => {
      tied = Figure(@partners.find_where(it => not it.is_empty()) else 0)
      :take_pair(viewer, if rng.below(8) == 0 { Figure(rng.below(3)) } else { tied }, figure)
    }
    10..=11 => :tie(figure, [0, 1, 2].filter(_ => rng.below(3) == 0).map(it => Figure(it)))
    12..=14 => :withdraw(entry.viewer else viewer, entry.ticket)
    15..=17 => :release(entry.ticket, rng.below(3) > 0)
    18..=23 => match [0, 1, 2].first_where(it => @taker(next, it) is none) {
      none => :confirm(next, @tickets_in(next))
      some(gap) => :fill_gap(Figure(gap), next, @price(gap))
    }
    24 => :set_status(if @status is :open { :ended } else { :open }, rng.below(2) == 0)
    else => @draw_step(edit rng)
  }
}

// The same, but half of the steps try to change a pair that was claimed, if there is one. Most of
// those are by its viewer, and name the partner that it has.
fn Model.draw_changing_step(self, edit rng: random.Rng) -> Step {
  halves = @entries.filter(it => it.tied_to is not none)
  if halves.is_empty() or rng.below(2) == 0 { return @draw_tied_step(edit rng) }
  half = halves[halves.size - 1 - rng.below(min(3, halves.size))]
  (some(owner), some(tied)) = (half.viewer, half.tied_to) else panic("only viewers claim pairs")
  match rng.below(10) {
    0 => :change_partner(Viewer.all[rng.below(2)], (tied, half.ticket), Figure(rng.below(3)))
    1 => :change_partner(owner, (tied, half.ticket - 1), Figure(rng.below(3)))
    2 => :tie(0, [1, 2])
    else => :change_partner(owner, (tied, half.ticket), if half.figure == 1 { 2 } else { 1 })
  }
}

fn Stall.expect_as_modeled(self, edit model: Model, step: Step) {
  expect (step, @take_step(step)) == (step, model.take_step(step))
  for viewer in Viewer.all {
    expect (step, @shown_to(viewer)) == (step, model.shown_to(viewer))
  }

  expect (step, takings_of(@host, @id)) == (step, model.takings())
}

// Takes the opening steps and then 75 that are drawn, and compares the two after each.
fn expect_long_sale(seed: u32, opening: [Step], draw: fn(Model, edit random.Rng) -> Step) {
  play(() => {
    (stall, first) = start_sale()
    var model = first, rng = random.new(seed)
    for step in opening { stall.expect_as_modeled(edit model, step) }
    for _ in 0..75 {
      step = draw(model, edit rng)
      stall.expect_as_modeled(edit model, step)
    }
  })
}

test "a long sale goes as the model says" (seed: u32) with scenarios {
  set_time_limit(5m)
  expect_long_sale(seed, [], Model.draw_step)
}

// Bo's fox is in set 3 and his toad in set 2, which is full and next to be confirmed.
test "a long sale with ties goes as the model says" (seed: u32) with scenarios {
  set_time_limit(5m)
  opening: [Step] = [
    :tie(0, [1, 2]),
    :withdraw(:ann, 6),
    :take_pair(:bo, 0, 2),
    :confirm(1, [1, 2, 3]),
  ]
  expect_long_sale(seed, opening, Model.draw_tied_step)
}

test "a long sale in which partners are changed goes as the model says" (seed: u32) with scenarios {
  set_time_limit(5m)
  opening: [Step] = [
    :tie(0, [1, 2]),
    :withdraw(:ann, 6),
    :take_pair(:bo, 0, 2),
    :take_pair(:ann, 0, 2),
  ]
  expect_long_sale(seed, opening, Model.draw_changing_step)
}

// Whether some order of these steps gives each its reply, and leaves the viewers with what they
// see.
fn Model.explains(self, steps: [(Step, Int?)], shown: [Shown]) -> Bool {
  if steps.is_empty() { return Viewer.all.map(viewer => @shown_to(viewer)) == shown }
  for at, (step, reply) in steps {
    var next = copy self
    if next.take_step(step) == reply and next.explains(steps[..at] + steps[at + 1..], shown) {
      return true
    }
  }

  false
}

// Each of these competes with another for set 1, for the fox's line or for the toad's gap.
test "calls that race take effect one at a time" (delays: [u8; 6]) with scenarios {
  set_time_limit(5m)
  steps: [Step] = [
    :confirm(1, [1, 2, 3]),
    :withdraw(:ann, 1),
    :release(1, true),
    :take_one(:bo, 0),
    :take_one(:bo, 2),
    :fill_gap(2, 2, 30),
  ]

  expect_one_at_a_time([], steps, delays)
}

// Bo's fox (7) is in set 4 and his toad (8) in set 2, which is full. These compete for his pair.
test "calls that race for a pair take effect one at a time" (delays: [u8; 6]) with scenarios {
  set_time_limit(5m)
  opening: [Step] = [:tie(0, [2]), :take_pair(:bo, 0, 2), :confirm(1, [1, 2, 3])]
  steps: [Step] = [
    :confirm(2, [4, 5, 8]),
    :withdraw(:bo, 7),
    :release(7, false),
    :take_pair(:ann, 0, 2),
    :tie(0, [1]),
    :set_status(:ended, false),
  ]

  expect_one_at_a_time(opening, steps, delays)
}

// The same pair, which Bo tries to change on two screens.
test "calls that race with a change of partner take effect one at a time" (delays: [u8; 6])
    with scenarios {
  set_time_limit(5m)
  opening: [Step] = [:tie(0, [1, 2]), :take_pair(:bo, 0, 2), :confirm(1, [1, 2, 3])]
  steps: [Step] = [
    :change_partner(:bo, (7, 8), 1),
    :change_partner(:bo, (7, 8), 1),
    :confirm(2, [4, 5, 8]),
    :withdraw(:bo, 8),
    :release(7, false),
    :take_one(:ann, 1),
  ]

  expect_one_at_a_time(opening, steps, delays)
}

// The fox is tied to the toad. There's one toad left, and Ann is waiting on two (3 and 10).
test "calls that race to sell a partner out take effect one at a time" (delays: [u8; 6])
    with scenarios {
  set_time_limit(5m)
  opening: [Step] = [
    :tie(0, [2]),
    :withdraw(:ann, 6),
    :fill_gap(2, 2, 30),
    :take_one(:ann, 1),
    :fill_gap(2, 3, 30),
    :take_one(:ann, 2),
  ]

  steps: [Step] = [
    :take_one(:bo, 2),
    :take_one(:bo, 0),
    :take_one(:ann, 0),
    :withdraw(:ann, 10),
    :confirm(1, [1, 2, 3]),
    :release(7, false),
  ]

  expect_one_at_a_time(opening, steps, delays)
}

fn expect_one_at_a_time(opening: [Step], steps: [Step], delays: [u8]) {
  play(() => {
    (stall, first) = start_sale()
    var model = first
    for step in opening { stall.expect_as_modeled(edit model, step) }
    replies = tasks.map_index(steps.size, i => {
      _ = tasks.sleep(Duration.from_ms(delays[i] % 3))
      (copy steps[i], stall.take_step(steps[i]))
    })

    expect model.explains(replies, Viewer.all.map(viewer => stall.shown_to(viewer)))
  })
}
