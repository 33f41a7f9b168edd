// The sample listing, and short ways to make the calls that many tests need. One whose name ends in
// "ing" returns its call, for a client to send.
import calls { Edit, Seen }
import test_tabs { BrowserTab, css }
import extra/data_table { Query }
import server/scenarios { TestClient, wait }
import ../share/catalog { Details, Figure }
import ../share/money { Price, Yuan }
import ./addresses
import ./claims { PairTickets, Wanted }
import ./desk
import ./listings { Listed }
import ./orders
import ./packing { OrderRow }
import ./sets { NextSet }
import ./shop
import ./state { Address, Stage }
import ./ties

// ## Listings

pub const fox = 11
pub const owl = 22
pub const toad = 33

// The ids aren't the positions and the prices all differ, so that a mix-up shows.
pub fn forest() -> Details {
  Details {
    title: "Forest Friends",
    note: "",
    stock: 5,
    limit: 2,
    figures: [
      Figure { id: fox, name: "Fox", price: 89, color: :orange },
      Figure { id: owl, name: "Owl", price: 59.5, color: :brown },
      Figure { id: toad, name: "Toad", price: 30, color: :green },
    ],
  }
}

pub fn seen(host: TestClient, id: Str) -> Seen<Listed> {
  Seen.of(host.send(Server.listings.one(id)))
}

// Returns the listing's id.
pub fn put_on_sale(host: TestClient, details: Details = forest()) -> Text {
  id = host.send(Server.listings.add(details))
  host.send(Server.listings.open(seen(host, id)))
  id
}

pub fn revise(host: TestClient, id: Str, make_edit: fn(edit Details)) {
  before = host.send(Server.listings.one(id)).details
  var after = copy before
  make_edit(edit after)
  _ = host.send(Server.listings.update(id, Edit.of(before, after)))
}

pub fn tie(host: TestClient, id: Str, figure_id: Int, partner_ids: List<Int>) {
  offers = host.send(Server.shop.sale(id)).offers
  was: List<Int> = offers.first_where(it => it.character.id == figure_id)?.partner_ids else []
  _ = host.send(Server.ties.set(id, figure_id, Edit.of(was, partner_ids)))
}

// ## Claims and sets

// Claims a figure at any price, and returns its set.
pub fn claim_figure(viewer: TestClient, id: Str, figure_id: Int) -> Int {
  viewer.send(Server.claims.make(id, figure_id, 99_999))
}

// Claims a pair at any prices, and returns the tied figure's set and then its partner's.
pub fn claim_pair(viewer: TestClient, id: Str, figure_id: Int, partner_id: Int) -> (Int, Int) {
  (tied, partner) = (
    Wanted { figure_id, shown_price: 99_999 },
    Wanted { figure_id: partner_id, shown_price: 99_999 },
  )
  sets = viewer.send(Server.claims.make_pair(id, tied, partner))
  (sets.tied, sets.partner)
}

// Changes the partner of the pair that has these tickets, and returns the new one's set.
pub fn change_to(
  viewer: TestClient,
  id: Str,
  tickets: (Int, Int),
  figure_id: Int,
  shown_price: Price = 99_999,
) -> Int {
  shown = PairTickets { tied: tickets.0, partner: tickets.1 }
  viewer.send(Server.claims.change_partner(id, shown, Wanted { figure_id, shown_price }))
}

// The figure, the set and the price of each of the viewer's waiting claims.
pub fn places_of(viewer: TestClient) -> List<(Int, Int, Price)> {
  viewer.send(Server.claims.mine()).map(it => (it.character.id, it.set, it.price))
}

// How many claims are waiting for the fox, the owl and the toad.
pub fn line_sizes(viewer: TestClient, id: Str) -> List<Int> {
  viewer.send(Server.shop.sale(id)).offers.map(offer => offer.waiting)
}

pub fn confirming(id: Str, number: Int, tickets: List<Int>) -> calls.ExportCall<()> {
  Server.sets.confirm(Seen.of(NextSet { listing_id: id, number, tickets }))
}

// ## Orders and addresses

// Each of the viewer's orders, as its set and its total, with the oldest first.
pub fn orders_of(viewer: TestClient) -> List<(Int, Yuan)> {
  viewer.send(Server.orders.mine()).orders
    .map(order => (order.set, order.total))
    .sorted_by(it => it.0)
}

// What's sold, written off, held and kept.
pub fn takings_of(host: TestClient, id: Str) -> List<(Int, Yuan)> {
  shown = host.send(Server.desk.one(id)).takings
  [shown.sold, shown.written_off, shown.held, shown.kept].map(it => (it.figures, it.value))
}

pub fn rows_at(host: TestClient, stage: Stage) -> List<OrderRow> {
  host.send(Server.packing.list(stage, Query { page_size: 100 })).rows
}

pub fn marking(rows: [OrderRow], stage: Stage) -> calls.ExportCall<()> {
  Server.packing.mark(Seen.of(rows.list()), stage)
}

pub const home = Address {
  recipient: "林安",
  phone: "138 0013 8000",
  street: "杭州市西湖区文三路 9 号",
}

pub const elsewhere = Address { ..home, street: "Elsewhere" }

pub fn moving_in(address: Address = home) -> calls.ExportCall<Address?> { moving(none, address) }

// `was` is the address that the viewer's screen shows.
pub fn moving(was: Address?, now: Address?) -> calls.ExportCall<Address?> {
  Server.addresses.save(Edit.of(was, now))
}

// ## The host's table of orders

pub fn tick_all(tab: BrowserTab) { tab.click(css("thead input[type=checkbox]")) }

pub fn tick(tab: BrowserTab, row: Int) {
  tab.click(css("tbody tr:nth-child({row}) input[type=checkbox]"))
}

pub fn search_for(tab: BrowserTab, words: Str) {
  tab.type("Search orders", words)
  wait(2s)
}

pub fn buyers_at(host: TestClient, stage: Stage) -> List<Text> {
  rows_at(host, stage).map(row => copy row.buyer)
}

// A usual sale's orders differ in their buyers or their sets.
pub fn label_of(row: OrderRow) -> Text { "{row.buyer}: {row.title}, set {row.set}" }

// The labels of the table's rows that match a selector.
pub fn labels_in(tab: BrowserTab, rows: Str) -> List<Text> {
  (buyers, sets) = (tab.texts(css("{rows} .buyer b")), tab.texts(css("{rows} .figures small")))
  List.filled_by(buyers.size, i => "{buyers[i]}: {sets[i]}")
}
