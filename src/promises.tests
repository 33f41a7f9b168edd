// Plays generated sales on the real server and on a plain model, and compares each reply and all
// that the viewers are then shown, and the takings. This covers what the proofs leave out, such as
// the routing, the order of a list and a restart.
import calls { Seen }
import random
import tasks
import server/scenarios { TestClient, kill, start }
import ../share/catalog { Promotion, Status }
import ../share/money { Price, Yuan }
import ./account { joined, signed_in }
import ./claims { claim_figure }
import ./listings { forest, put_on_sale, revise, seen }
import ./main { play }
import ./sets { confirming }
import ./releases
import ./promotions
import ./photos
import ./shop
import ./board
import ./orders
import ./desk
import ./packing { marking, rows_at }
import ./addresses { home }
import ./state { Address, Stage }

type Viewer = ann | bo
type Figure = Int where 0 <= it <= 2  // a position in `forest()`

type Step =
  | take_one(Viewer, Figure)
  | withdraw(Viewer, ticket: Int)
  | release(ticket: Int)
  | fill_gap(Figure, set: Int, shown_price: Price)
  | confirm(set: Int, tickets: List<Int>)
  | promote(Figure)
  | stop_promoting(Figure)
  | reprice(Figure)
  | set_status(Status)
  | mark(set: Int, Viewer, Stage)
  | move_to(Viewer, Address?)
  | remove_photo
  | restart

// ## The model, which is written from SPEC.md and NOTES.md

// `viewer` is none for the studio.
data Entry { ticket: Int, viewer: Viewer?, figure: Figure, price: Price }

// `entries` has every claim that's waiting or confirmed, in the order that they arrived.
data Model {
  entries: List<Entry> = [],
  tickets: Int = 0,
  confirmed: Int = 0,
  status: Status = :open,
  prices: List<Price> = [89, 59.5, 30],
  promoted: List<Bool> = [false, false, false],
  notices: List<(Viewer, List<Text>)> = [],
  stages: Map<(Int, Viewer), Stage> = Map(),
  addresses: List<Address?> = [none, none],
  sent_to: Map<(Int, Viewer), Address> = Map(),
}

const names: List<Text> = ["Fox", "Owl", "Toad"]
const stock = 5
const limit = 2
const bargain: Price = 10
const new_price: Price = 99

const moves: List<(Stage, Stage)> = [
  (:to_pay, :to_send), (:to_send, :to_pay), (:to_pay, :written_off), (:written_off, :to_pay),
  (:to_send, :sent), (:sent, :to_send),
]

fn Model.set_of(self, entry: Entry) -> Int {
  @entries.count(it => it.figure == entry.figure and it.ticket <= entry.ticket)
}

fn Model.waiting(self) -> List<Entry> { @entries.filter(it => @set_of(it) > @confirmed) }

fn Model.taker(self, set: Int, figure: Int) -> Entry? {
  @entries.first_where(it => it.figure == figure and @set_of(it) == set)
}

fn Model.tickets_in(self, set: Int) -> List<Int> {
  [0, 1, 2].filter_map(figure => @taker(set, figure)?.ticket)
}

fn Model.lacking(self, set: Int) -> List<Text> {
  [0, 1, 2].filter(figure => @taker(set, figure) is none).map(figure => copy names[figure])
}

fn Model.first_gap(self, figure: Int) -> Int { @entries.count(it => it.figure == figure) + 1 }

fn Model.price(self, figure: Int) -> Price {
  if @promoted[figure] { bargain } else { @prices[figure] }
}

fn Model.stage(self, set: Int, viewer: Viewer) -> Stage { @stages.get((set, viewer)) else :to_pay }

fn Model.add(edit self, viewer: Viewer?, figure: Figure) {
  @tickets += 1
  @entries.push(Entry { ticket: @tickets, viewer, figure, price: @price(figure) })
}

// Returns none if the step is refused, a new claim's set, or else 0.
fn Model.take_step(edit self, step: Step) -> Int? {
  match step {
    :take_one(viewer, figure) => {
      own = @waiting().count(it => it.viewer == viewer and it.figure == figure)
      set = @first_gap(figure)
      if @status is not :open or set > stock or own >= limit { return none }
      @add(viewer, figure)
      return set
    }
    :withdraw(viewer, ticket) => {
      if not @waiting().any(it => it.ticket == ticket and it.viewer == viewer) { return none }
      @entries.retain(it => it.ticket != ticket)
    }
    :release(ticket) => {
      entry = try @waiting().first_where(it => it.ticket == ticket)
      if entry.viewer is some(viewer) { @notices.push((viewer, [copy names[entry.figure]])) }
      @entries.retain(it => it.ticket != ticket)
    }
    :fill_gap(figure, set, shown_price) => {
      if set != @first_gap(figure) or @tickets_in(set).is_empty() { return none }
      if @price(figure) > shown_price { return none }
      @add(none, figure)
    }
    :confirm(set, tickets) => {
      if set != @confirmed + 1 or tickets.size < 3 or tickets != @tickets_in(set) { return none }
      @confirmed = set
    }
    :promote(figure) => {
      if @status is :ended or @promoted[figure] { return none }
      @promoted[figure] = true
    }
    :stop_promoting(figure) => @promoted[figure] = false
    :reprice(figure) => @prices[figure] = new_price
    :set_status(status) => {
      if status is :draft or (status is :paused and @status is not :open) { return none }
      if status is :ended {
        if @status is :ended { return none }
        @end_sale()
      }

      @status = status
    }
    :mark(set, viewer, stage) => {
      if set > @confirmed or not @entries.any(it => it.viewer == viewer and @set_of(it) == set) {
        return none
      }

      if not moves.has((@stage(set, viewer), stage)) { return none }
      if stage is :sent {
        @sent_to[(set, viewer)] = try @addresses[Int(viewer)]
      } else {
        _ = @sent_to.swap_remove((set, viewer))
      }

      @stages[(set, viewer)] = stage
    }
    :move_to(viewer, address) => @addresses[Int(viewer)] = address
    :remove_photo | :restart => {}
  }

  0
}

fn Model.end_sale(edit self) {
  dropped = @waiting()
  for viewer in Viewer.all {
    lost =
      [0, 1, 2].filter(figure => dropped.any(it => it.viewer == viewer and it.figure == figure))
    if not lost.is_empty() {
      @notices.push((viewer, lost.map(figure => copy names[figure])))
    }
  }

  @entries.retain(it => not dropped.has(it))
  @promoted = [false, false, false]
}

// ## The server

data Stall { host: TestClient, viewers: List<TestClient>, id: Text }

fn Stall.take_step(self, step: Step) -> Int? {
  @send(step) catch refusal {
    expect refusal.kind is :invalid | :not_found | :forbidden or refusal.code == "changed_elsewhere"
    return none
  }
}

fn Stall.send(self, step: Step) -> Int {
  ids = forest().figures.map(it => it.id)
  match step {
    :take_one(viewer, figure) => return claim_figure(@viewers[Int(viewer)], @id, ids[figure])
    :withdraw(viewer, ticket) => @viewers[Int(viewer)].send(Server.claims.withdraw(@id, ticket))
    :release(ticket) => @host.send(Server.releases.release(@id, ticket))
    :fill_gap(figure, set, price) => @host.send(Server.sets.fill_gap(@id, ids[figure], set, price))
    :confirm(set, tickets) => @host.send(confirming(@id, set, tickets))
    :promote(figure) => @host.send(Server.promotions.start(@id, ids[figure], "Cheap!", bargain))
    :stop_promoting(figure) => {
      running = Promotion { figure_id: ids[figure], pitch: "Cheap!", price: bargain }
      @host.send(Server.promotions.end(@id, Seen.of(running)))
    }
    :reprice(figure) => revise(@host, @id, it => { it.figures[figure].price = new_price })
    :set_status(:draft) => @host.send(Server.listings.delete(seen(@host, @id)))
    :set_status(:open) => @host.send(Server.listings.open(seen(@host, @id)))
    :set_status(:paused) => @host.send(Server.listings.pause(seen(@host, @id)))
    :set_status(:ended) => @host.send(Server.releases.end_sale(seen(@host, @id), stock))
    :mark(set, viewer, stage) => {
      rows = Stage.all.flat_map(it => rows_at(@host, it))
      row = rows.first_where(it => it.set == set and it.buyer == viewer.name)
        else fail calls.not_found()
      @host.send(marking([row], stage))
    }
    :move_to(viewer, address) => {
      client = @viewers[Int(viewer)]
      _ = client.send(
        Server.addresses.save(calls.Edit.of(client.send(Server.addresses.mine()), address))
      )
    }
    :remove_photo => @host.send(Server.photos.remove(@id, "gone"))
    :restart => {
      kill()
      start([])
    }
  }

  0
}

// ## What a viewer is shown

data Shown {
  status: Status,
  claims: List<(Int, Text, Int, Price, List<Text>)>,  // set, name, ticket, price and what it lacks
  offers: List<(Int, Price)>,                         // where a new claim would fall, and its price
  board: List<(Int, List<Int>)>,                      // each open set's tickets
  notices: List<List<Text>>,
  orders: List<(Int, Stage, Address?)>,
  owed: Yuan,
}

fn Model.shown_to(self, viewer: Viewer) -> Shown {
  own = @entries.filter(it => it.viewer == viewer).sorted_by(it => (@set_of(it), it.figure))
  sets = List.filled_by(stock, i => (i + 1, @tickets_in(i + 1)))
  Shown {
    status: @status,
    claims: own.filter(it => @set_of(it) > @confirmed).map(it => {
      (@set_of(it), copy names[it.figure], it.ticket, it.price, @lacking(@set_of(it)))
    }),
    offers: [0, 1, 2].map(figure => (@first_gap(figure), @price(figure))),
    board: sets.filter(((set, tickets)) => set > @confirmed and not tickets.is_empty()),
    notices: @notices.filter(it => it.0 == viewer).map(it => copy it.1),
    orders: sets
      .filter(((set, _)) => set <= @confirmed and own.any(it => @set_of(it) == set))
      .map(((set, _)) => (set, @stage(set, viewer), copy @sent_to.get((set, viewer)))),
    owed: own
      .filter(it => @set_of(it) <= @confirmed and @stage(@set_of(it), viewer) is :to_pay)
      .sum(it => it.price),
  }
}

fn Stall.shown_to(self, viewer: Viewer) -> Shown {
  client = @viewers[Int(viewer)]
  sale = client.send(Server.shop.sale(@id))
  purchases = client.send(Server.orders.mine())
  trays = client.send(Server.board.trays(@id, :open, 1)).trays
  Shown {
    status: sale.status,
    claims: client.send(Server.claims.mine()).map(it => {
      (it.set, copy it.character.name, it.ticket, it.price, copy it.lacking)
    }),
    offers: sale.offers.map(it => (it.set, it.price)),
    board: trays.map(tray => (tray.number, tray.slots.filter_map(slot => slot.held?.ticket))),
    notices: client.send(Server.releases.mine()).map(it => copy it.names),
    orders: purchases.orders.map(it => (it.set, it.stage, copy it.sent_to)).sorted_by(it => it.0),
    owed: purchases.owed,
  }
}

// ## What the host is shown

// How many figures are sold, written off and kept, and what they come to.
fn Model.takings(self) -> List<(Int, Yuan)> {
  var totals = List.filled(3, (0, Yuan(0)))
  for entry in @entries {
    if @set_of(entry) > @confirmed { continue }
    heading = match entry.viewer {
      none => 2
      some(viewer) => if @stage(@set_of(entry), viewer) is :written_off { 1 } else { 0 }
    }

    totals[heading] = (totals[heading].0 + 1, totals[heading].1 + entry.price)
  }

  totals
}

fn Stall.takings(self) -> List<(Int, Yuan)> {
  shown = @host.send(Server.desk.one(@id)).takings
  [shown.sold, shown.written_off, shown.kept].map(tally => (tally.figures, tally.value))
}

// ## The tests

// Starts with a full set and claims behind it, which generated steps would be slow to reach.
//
//            Fox       Owl       Toad
//     set 1  ann (1)   bo (2)    ann (3)
//     set 2  bo (4)    ann (5)
//     set 3  ann (6)
fn start_sale() -> (Stall, Model) {
  host = signed_in("admin")
  stall = Stall { host, viewers: [joined("ann"), joined("bo")], id: put_on_sale(host) }
  var model = Model {}
  opening: [(Viewer, Figure)] = [(:ann, 0), (:bo, 1), (:ann, 2), (:bo, 0), (:ann, 1), (:ann, 0)]
  for (viewer, figure) in opening {
    expect stall.take_step(:take_one(viewer, figure)) == model.take_step(:take_one(viewer, figure))
  }

  (stall, model)
}

// Most steps are claims, and most of the rest name what a screen would have shown.
fn Model.draw_step(self, edit rng: random.Rng) -> Step {
  (viewer, figure) = (Viewer.all[rng.below(2)], Figure(rng.below(3)))
  ticket = max(1, @tickets + 1 - rng.below(8))
  match rng.below(44) {
    0..=10 => :take_one(viewer, figure)
    11..=13 => :withdraw(viewer, ticket)
    14..=15 => :release(ticket)
    16 => :fill_gap(figure, @first_gap(figure), @price(figure))
    17 => :fill_gap(figure, @first_gap(figure), [bargain, new_price][rng.below(2)])
    18 => :fill_gap(figure, 1 + rng.below(stock), @price(figure))
    19..=20 => :confirm(@confirmed + 1, @tickets_in(@confirmed + 1))
    21..=22 => :promote(figure)
    23 => :stop_promoting(figure)
    24 => :reprice(figure)
    25..=27 => :set_status(if @status is :open { Status.all[rng.below(4)] } else { :open })
    28 => :remove_photo
    29..=39 if @confirmed == 0 => :confirm(1, @tickets_in(1))
    29..=31 => :mark(1 + rng.below(@confirmed), viewer, Stage.all[rng.below(4)])
    32..=39 => {
      onward = moves.filter(move => move.0 == @stage(1, viewer))
      :mark(1, viewer, onward[rng.below(onward.size)].1)
    }
    40..=42 => :move_to(
      viewer,
      copy [some(home), some(Address { ..home, street: "Elsewhere" }), none][rng.below(3)],
    )
    else => :restart
  }
}

test "a long sale goes as the model says" (seed: u32) with scenarios {
  set_time_limit(5m)
  play(() => {
    (stall, first) = start_sale()
    var model = first, rng = random.new(seed)
    for _ in 0..75 {
      step = model.draw_step(edit rng)
      expect (step, stall.take_step(step)) == (step, model.take_step(step))
      for viewer in Viewer.all {
        expect (step, stall.shown_to(viewer)) == (step, model.shown_to(viewer))
      }

      expect (step, stall.takings()) == (step, model.takings())
    }
  })
}

// Whether some order of these steps gives each its reply, and leaves the viewers with what they
// see.
fn Model.explains(self, steps: [(Step, Int?)], shown: [Shown]) -> Bool {
  if steps.is_empty() { return Viewer.all.map(viewer => @shown_to(viewer)) == shown }
  for at, (step, reply) in steps {
    var next = copy self
    if next.take_step(step) == reply and next.explains(steps[..at] + steps[at + 1..], shown) {
      return true
    }
  }

  false
}

// Each of these competes with another for set 1, for the fox's line or for the toad's gap.
test "calls that race take effect one at a time" (delays: [u8; 6]) with scenarios {
  set_time_limit(5m)
  steps: [Step] = [
    :confirm(1, [1, 2, 3]),
    :withdraw(:ann, 1),
    :release(1),
    :take_one(:bo, 0),
    :take_one(:bo, 2),
    :fill_gap(2, 2, 30),
  ]

  play(() => {
    (stall, model) = start_sale()
    replies = tasks.map_index(steps.size, i => {
      _ = tasks.sleep(Duration.from_ms(delays[i] % 3))
      (copy steps[i], stall.take_step(steps[i]))
    })

    expect model.explains(replies, Viewer.all.map(viewer => stall.shown_to(viewer)))
  })
}
