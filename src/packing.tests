import random
import tasks
import test_tabs { BrowserTab, css }
import server/scenarios { TestClient, becomes_true, kill, start, wait }
import ../share/catalog { Details, Title }
import ../share/money { yuan }
import ./account { joined, joined_as, signed_in }
import ./addresses
import ./board
import ./helpers {
  claim_figure, confirming, elsewhere, forest, fox, home, marking, moving, moving_in, owl,
  put_on_sale, revise, rows_at, toad,
}
import ./main { play }
import ./orders
import ./people { invited }
import ./scenes { Crowd, confirm_usual_set, crowd, toad_brought, two_sets_sold, usual_sets }

fn tick_all(tab: BrowserTab) { tab.click(css("thead input[type=checkbox]")) }

fn tick(tab: BrowserTab, row: Int) {
  tab.click(css("tbody tr:nth-child({row}) input[type=checkbox]"))
}

fn search_for(tab: BrowserTab, words: Str) {
  tab.type("Search orders", words)
  wait(2s)
}

fn buyers_at(host: TestClient, stage: Stage) -> List<Text> {
  rows_at(host, stage).map(row => copy row.buyer)
}

test "the host sees each buyer's share of each set, and can sort them" with scenarios, test_tabs {
  play(() => {
    tab = two_sets_sold().host.open_tab("/orders")
    expect tab.texts(css("[role=tab]"))
      == ["To pay (5)", "To send (0)", "Sent (0)", "Written off (0)"]
    expect tab.texts(css(".buyer b")) == ["ann", "bo", "bo", "cy", "cy"]
    expect tab.texts(css(".figures p")) == ["Fox", "Toad", "Owl", "Fox, Owl", "Toad"]
    expect tab.texts(css(".figures small"))[..2]
      == ["Forest Friends, set 2", "Forest Friends, set 1"]
    expect tab.texts(css(".total")) == ["¥89", "¥30", "¥59.50", "¥148.50", "¥20"]
    tab.click(css("th button", text: "Total"))
    expect tab.texts(css(".total")) == ["¥20", "¥30", "¥59.50", "¥89", "¥148.50"]
  })
}

test "the host finds a buyer by their code, and marks them paid and then sent"
    with scenarios, test_tabs {
  play(() => {
    Crowd { host, cy, .. } = two_sets_sold()
    (tab, cys) = (host.open_tab("/orders"), cy.open_tab("/claims"))
    tab.type("Search orders", cys.texts(css(".owed b"))[0])
    wait(2s)
    tick_all(tab)
    expect tab.texts(css("output")) == ["2 ticked, for ¥168.50"]
    tab.click("Mark paid")
    expect becomes_true(5s, () => cys.count(css(".owed")) == 0)

    tab.click("To send (2)")
    tick_all(tab)
    tab.click("Mark sent")
    expect tab.has_text(css("body"), "\u{2068}cy\u{2069} hasn't given an address yet.")
    _ = cy.send(moving_in())
    expect becomes_true(5s, () => tab.has_text(css("tbody"), home.street))
    tick_all(tab)
    tab.click("Mark sent")
    expect tab.texts(css("[role=tab]"))
      == ["To pay (3)", "To send (0)", "Sent (2)", "Written off (0)"]
    expect becomes_true(5s, () => cys.texts(css(".order .badge")) == ["Sent", "Sent"])
  })
}

test "a viewer owes only for what's unpaid, and a mistake can be undone" with scenarios {
  play(() => {
    Crowd { host, bo, .. } = two_sets_sold()
    host.send(marking(rows_at(host, :to_pay)[1..2], :to_send))
    expect bo.send(Server.orders.mine()).owed == 59.5
    host.send(marking(rows_at(host, :to_send), :to_pay))
    expect bo.send(Server.orders.mine()).owed == 89.5
  })
}

test "an order isn't marked sent to an address that has since changed" with scenarios {
  play(() => {
    Crowd { host, ann, .. } = two_sets_sold()
    _ = ann.send(moving_in())
    host.send(marking(rows_at(host, :to_pay)[..1], :to_send))
    as_it_was = rows_at(host, :to_send)
    _ = ann.send(moving(home, elsewhere))
    expect host.send(marking(as_it_was, :sent)) fails e and e.code == "changed_elsewhere"
  })
}

test "a sent order keeps the address that it went to, until it's marked unsent"
    with scenarios, test_tabs {
  play(() => {
    Crowd { host, bo, .. } = crowd()
    old_road = Address { ..home, street: "1 Old Road" }
    _ = bo.send(moving_in(old_road))
    host.send(marking(rows_at(host, :to_pay)[..1], :to_send))
    host.send(marking(rows_at(host, :to_send), :sent))
    _ = bo.send(moving(old_road, Address { ..home, street: "2 New Road" }))
    kill()
    start([])

    (tab, bos) = (host.open_tab("/orders?stage=sent"), bo.open_tab("/claims"))
    expect bos.texts(css(".sent-to")) == ["Sent to 林安, 138 0013 8000 1 Old Road"]
    for (search, found) in [("New Road", 0), ("Old Road", 1)] {
      tab.type("Search orders", search)
      wait(2s)
      expect tab.count(css(".address")) == found
    }

    expect tab.texts(css(".address")) == ["林安, 138 0013 8000 1 Old Road"]
    tick_all(tab)
    tab.click("Mark unsent")
    expect becomes_true(5s, () => bos.count(css(".sent-to")) == 0)
    host.send(marking(rows_at(host, :to_send), :sent))

    bos.click("Change address")
    expect bos.has_text(css("form"), "which keeps the address that it went to.")
    bos.click("Remove address")
    expect bos.is_visible("Add an address") and bo.send(Server.addresses.mine()) is none
    expect bos.texts(css(".sent-to")) == ["Sent to 林安, 138 0013 8000 2 New Road"]
    expect rows_at(host, :sent)[0].address?.street == "2 New Road"
  })
}

test "an order can't be marked by its buyer, skip a stage or be marked twice" with scenarios {
  play(() => {
    Crowd { host, ann, .. } = two_sets_sold()
    unpaid = rows_at(host, :to_pay)
    expect rows_at(ann, :to_pay) fails e and e.kind is :forbidden
    expect ann.send(marking(unpaid[..1], :to_send)) fails e and e.kind is :forbidden
    expect host.send(marking(unpaid[..1], :sent)) fails e
      and e.message == "An order moves one stage at a time."

    host.send(marking(unpaid[..1], :to_send))
    expect host.send(marking(unpaid, :to_send)) fails e and e.code == "changed_elsewhere"
    expect rows_at(host, :to_pay).size == 4
  })
}

test "the host writes an order off, so that its viewer doesn't owe it, and brings it back"
    with scenarios, test_tabs {
  play(() => {
    Crowd { host, bo, cy, id, .. } = crowd()
    (tab, cys) = (host.open_tab("/orders"), cy.open_tab("/claims"))
    (bos_orders, sets) =
      (bo.send(Server.orders.mine()), bo.send(Server.board.trays(id, :confirmed, 1)))
    tick_all(tab)
    tick(tab, 1)  // This takes the tick off Bo's.
    tab.click("Write off")
    expect tab.texts(css("[role=tab]"))
      == ["To pay (1)", "To send (0)", "Sent (0)", "Written off (1)"]
    expect becomes_true(5s, () => cys.texts(css(".order .badge")) == ["Written off"])
    expect cys.count(css(".owed")) == 0
    expect cy.open_tab("/listings/{id}").texts(css(".confirmed small"))
      == ["Written off", "Written off"]
    expect bo.send(Server.orders.mine()) == bos_orders
    expect bo.send(Server.board.trays(id, :confirmed, 1)) == sets

    tab.click("Written off (1)")
    expect tab.texts(css(".buyer b")) == ["cy"]
    expect not tab.is_visible("Mark paid") and not tab.is_visible("Mark sent")
    tick_all(tab)
    tab.click("Bring back")
    expect becomes_true(5s, () => cys.is_visible("You owe ¥148.50"))
  })
}

test "no order is written off if one that the host ticked has since been paid"
    with scenarios, test_tabs {
  play(() => {
    Crowd { host, .. } = crowd()
    (tab, (other_host, _)) = (host.open_tab("/orders"), invited("hua", :host))
    if each(true, false) {
      tick_all(tab)
    } else {
      for row in [1, 2] { tick(tab, row) }
    }

    other_host.send(marking(rows_at(other_host, :to_pay)[..1], :to_send))

    wait(each(0s, 5s))  // Her table may or may not have caught up.
    tab.click("Write off")
    expect tab.has_text(css("body"), "An order that you ticked has left this list.")
    expect rows_at(host, :to_pay).map(row => copy row.buyer) == ["cy"]
    expect rows_at(host, :written_off).is_empty()

    wait(5s)
    tick(tab, 1)
    tab.click("Write off")
    expect rows_at(host, :written_off).map(row => copy row.buyer) == ["cy"]
  })
}

test "an order stays ticked when new ones push it off the page" with scenarios, test_tabs {
  play(() => {
    sale = usual_sets(9)
    tab = sale.host.open_tab("/orders")
    tick_all(tab)
    expect tab.texts(css("output")) == ["25 ticked, for ¥1,546.50"]
    confirm_usual_set(sale)
    wait(5s)
    expect tab.texts(css("output")) == ["25 ticked, for ¥1,546.50 · 2 not shown"]
    tab.click("Mark paid")
    expect tab.is_visible("Moved 25 orders to “To send”.")
    expect [sale.ann, sale.bo, sale.cy].map(it => it.send(Server.orders.mine()).owed)
      == [89, 59.5, 90]
  })
}

test "ticks last through a search, until the host marks them, clears them or changes tabs"
    with scenarios, test_tabs {
  play(() => {
    Crowd { host, ann, bo, .. } = usual_sets(1)
    tab = host.open_tab("/orders")
    for buyer in [ann, bo] {
      search_for(tab, buyer.send(Server.orders.mine()).buyer_code)
      tick(tab, 1)
    }

    expect tab.texts(css("output")) == ["2 ticked, for ¥148.50 · 1 not shown"]
    (presses, unpaid): (List<Text>, List<Text>) = each(
      (["Mark paid"], ["cy"]),
      (["Clear ticks"], ["ann", "bo", "cy"]),
      (["Sent (0)", "To pay (3)"], ["ann", "bo", "cy"]),
    )

    for label in presses { tab.click(label) }
    expect tab.texts(css("output")) == ["Tick orders to mark them"]
    expect tab.count(css("input:checked")) == 0 and buyers_at(host, :to_pay) == unpaid
  })
}

test "no order moves if a ticked one has left the tab, whatever the host does next"
    with scenarios, test_tabs {
  play(() => {
    Crowd { host, .. } = usual_sets(1)
    (tab, (other_host, _)) = (host.open_tab("/orders"), invited("hua", :host))
    for row in [1, 2] { tick(tab, row) }
    other_host.send(marking(rows_at(other_host, :to_pay)[..1], :to_send))
    wait(5s)
    match each(0..3) {
      0 => tick(tab, 2)
      1 => tab.click(css("th button", text: "Total"))
      else => {}
    }

    tab.click(each("Write off", "Mark paid"))
    expect buyers_at(host, :to_pay) == ["bo", "cy"]
    expect tab.has_text(css("body"), "An order that you ticked has left this list.")
    expect tab.texts(css("output")) == ["Tick orders to mark them"]

    tab.click("Select bo")
    tab.click("Write off")
    expect buyers_at(host, :written_off) == ["bo"]
  })
}

test "a ticked order that has left the tab and come back is moved, and a reload clears the ticks"
    with scenarios, test_tabs {
  play(() => {
    Crowd { host, .. } = usual_sets(1)
    tab = host.open_tab("/orders")
    for row in [1, 2] { tick(tab, row) }
    host.send(marking(rows_at(host, :to_pay)[..1], :to_send))
    wait(5s)
    expect tab.texts(css("output")) == ["2 ticked, for ¥148.50 · 1 not shown"]
    host.send(marking(rows_at(host, :to_send), :to_pay))
    tab.click("Mark paid")
    expect buyers_at(host, :to_send) == ["ann", "bo"]

    tab.click("Select cy")
    expect tab.texts(css("output")) == ["1 ticked, for ¥30"]
    tab.reload()
    expect tab.texts(css("output")) == ["Tick orders to mark them"]
    expect tab.count(css("input:checked")) == 0
  })
}

test "an order that's out of sight isn't sent to an address that changed after it was ticked"
    with scenarios, test_tabs {
  play(() => {
    Crowd { host, ann, bo, .. } = usual_sets(1)
    for viewer in [ann, bo] { _ = viewer.send(moving_in()) }
    host.send(marking(rows_at(host, :to_pay)[..2], :to_send))
    tab = host.open_tab("/orders?stage=to_send")
    tick(tab, 1)
    search_for(tab, "owl")
    _ = ann.send(moving(home, elsewhere))

    // Ticking the whole page doesn't tick hers afresh.
    search_for(tab, each("owl", ""))
    tick_all(tab)
    tab.click("Mark sent")
    expect buyers_at(host, :to_send) == ["ann", "bo"]
    expect tab.has_text(css("body"), "An order or its address has changed.")
    expect tab.texts(css("output")) == ["Tick orders to mark them"]
  })
}

test "a click with Shift held ticks a run of orders" with scenarios, test_tabs {
  play(() => {
    tab = usual_sets(2).host.open_tab("/orders")
    tick(tab, 2)
    tab.key_down("shift")
    tick(tab, 5)
    expect tab.texts(css("tr:has(:checked) .buyer b")) == ["ann", "bo", "bo", "cy"]
  })
}

// A usual sale's orders differ in their buyers or their sets.
fn label_of(row: OrderRow) -> Text { "{row.buyer}: {row.title}, set {row.set}" }

// The labels of the table's rows that match a selector.
fn labels_in(tab: BrowserTab, rows: Str) -> List<Text> {
  (buyers, sets) = (tab.texts(css("{rows} .buyer b")), tab.texts(css("{rows} .figures small")))
  List.filled_by(buyers.size, i => "{buyers[i]}: {sets[i]}")
}

// Does something that changes which rows the host's table shows, and isn't a tick.
fn stir_table(sale: Crowd, tab: BrowserTab, edit rng: random.Rng) {
  match rng.below(9) {
    0..=2 => tab.type("Search orders", ["", "", "ann", "owl", "nobody"][rng.below(5)])
    3 => tab.click(css("th button", text: ["Buyer", "Confirmed", "Total"][rng.below(3)]))
    4..=5 => {
      page = css("main nav button", text: "{1 + rng.below(2)}")
      if tab.is_visible(page) { tab.click(page) }
    }
    6..=7 => confirm_usual_set(sale)
    else => {
      unpaid = rows_at(sale.host, :to_pay)
      sale.host.send(marking([unpaid[rng.below(unpaid.size)]], :to_send))
    }
  }

  wait(5s)
}

test "a button moves exactly the orders that the host ticked, or none of them" (seed: u32)
    with scenarios, test_tabs {
  set_time_limit(5m)
  play(() => {
    sale = usual_sets(9)
    tab = sale.host.open_tab("/orders")
    var rng = random.new(seed), ticked = List<Text>()
    for _ in 0..12 {
      shown = labels_in(tab, "tbody tr")
      if shown.is_empty() or rng.below(2) == 0 {
        stir_table(sale, tab, edit rng)
      } else {
        (at, is_page) = (rng.below(shown.size), rng.below(4) == 0)
        if is_page { tick_all(tab) } else { tick(tab, at + 1) }
        clicked = if is_page { shown[..] } else { shown[at..=at] }
        were_ticked = clicked.all(it => ticked.has(it))
        ticked.retain(it => not clicked.has(it))
        if not were_ticked { ticked.extend(clicked) }
      }

      in_view = labels_in(tab, "tbody tr").filter(it => ticked.has(it))
      expect labels_in(tab, "tbody tr:has(:checked)") == in_view
      orders = Stage.all.flat_map(it => rows_at(sale.host, it))
      total = orders.filter(it => ticked.has(label_of(it))).sum(it => it.total)
      hidden = ticked.size - in_view.size
      summary = "{ticked.size} ticked, for {yuan(total)}"
      expect tab.texts(css("output"))[0] == match (ticked.size, hidden) {
        (0, _) => "Tick orders to mark them"
        (_, 0) => summary
        else => "{summary} · {hidden} not shown"
      }
    }

    if ticked.is_empty() { return }
    (label, next) = [("Mark paid", Stage.to_send), ("Write off", Stage.written_off)][rng.below(2)]
    before = Stage.all.flat_map(it => rows_at(sale.host, it))
    may_move = before.all(row => row.stage is :to_pay or not ticked.has(label_of(row)))
    tab.click(label)
    after = Map.of(Stage.all.flat_map(it => rows_at(sale.host, it)), it => (label_of(it), it.stage))
    for row in before {
      is_moved = may_move and ticked.has(label_of(row))
      expect after.get(label_of(row)) == if is_moved { next } else { row.stage }
    }

    expect tab.has_text(css("body"), if may_move { "Moved {ticked.size} " } else { "has left" })
    expect tab.texts(css("output")) == ["Tick orders to mark them"]
  })
}

test "only a host writes off, only what's to pay, and it only goes back to that" with scenarios {
  play(() => {
    Crowd { host, cy, .. } = crowd()
    _ = cy.send(moving_in())
    expect cy.send(marking(rows_at(host, :to_pay)[1..], :written_off)) fails e
      and e.kind is :forbidden
    host.send(marking(rows_at(host, :to_pay)[1..], :written_off))
    refusal = "An order moves one stage at a time."
    for stage in [Stage.to_send, Stage.sent, Stage.written_off] {
      expect host.send(marking(rows_at(host, :written_off), stage)) fails e and e.message == refusal
    }

    host.send(marking(rows_at(host, :written_off), :to_pay))
    for (was, stage) in [(Stage.to_pay, Stage.to_send), (Stage.to_send, Stage.sent)] {
      host.send(marking(rows_at(host, was).filter(row => row.buyer == "cy"), stage))
      expect host.send(marking(rows_at(host, stage), :written_off)) fails e and e.message == refusal
    }
  })
}

test "of a payment and a write-off at once, exactly one succeeds" with scenarios {
  play(() => {
    Crowd { host, .. } = crowd()
    (rows, stages) = (rows_at(host, :to_pay), [Stage.to_send, Stage.written_off])
    simulate(only: [], () => {
      are_done = tasks.map_index(2, i => host.post_call(marking(rows, stages[i])).status() < 300)
      expect are_done[0] != are_done[1]
      expect stages.map(stage => rows_at(host, stage).size == 2) == are_done
    })
  })
}

test "an order that's sent as its viewer moves keeps the ticked address, or isn't sent"
    with scenarios {
  play(() => {
    Crowd { host, bo, .. } = crowd()
    _ = bo.send(moving_in())
    host.send(marking(rows_at(host, :to_pay)[..1], :to_send))
    sending = marking(rows_at(host, :to_send), :sent)
    leaving = moving(home, elsewhere)
    simulate(only: [], () => {
      replies = tasks.map_index(2, i => if i == 0 {
        host.post_call(sending)
      } else {
        bo.post_call(leaving)
      })

      kept = bo.send(Server.orders.mine()).orders[0].sent_to
      expect kept == if replies[0].status() < 300 { some(home) } else { none }
    })
  })
}

test "a viewer who takes a buyer code as their name isn't marked paid with that buyer"
    with scenarios, test_tabs {
  play(() => {
    Crowd { host, cy, id, .. } = two_sets_sold()
    code = cy.send(Server.orders.mine()).buyer_code
    impostor = joined(code)
    _ = claim_figure(impostor, id, toad)
    host.send(confirming(id, 3, [6, 7, 10]))

    tab = host.open_tab("/orders")
    tab.type("Search orders", code)
    wait(2s)
    tick_all(tab)
    tab.click("Mark paid")
    expect cy.send(Server.orders.mine()).owed == 0
    expect impostor.send(Server.orders.mine()).owed == 20
  })
}

test "a search for a buyer code finds just that buyer's orders, whatever anyone else has typed"
    with scenarios {
  play(() => {
    Crowd { host, cy, id, .. } = two_sets_sold()
    code = cy.send(Server.orders.mine()).buyer_code
    bait: Text = each(copy code, "x{code.lower_ascii()}x")
    impostor = joined(bait)
    _ = impostor.send(moving_in(state.Address {
      recipient: state.UserName.of(bait) else panic("it's short"),
      phone: state.Phone.of("1234567 {bait}") else panic("it has seven digits"),
      street: state.Street.of(bait) else panic("it's short"),
    }))

    _ = claim_figure(impostor, id, toad)
    host.send(confirming(id, 3, [6, 7, 10]))
    host.send(marking(rows_at(host, :to_pay).filter(row => row.set > 1), :to_send))

    for search in [copy code, " {code.lower_ascii()} ", "forest {code}"] {
      found = Stage.all.flat_map(stage => {
        host.send(Server.packing.list(stage, Query { search })).rows
      })

      expect found.map(row => "{row.buyer}, set {row.set}") == ["cy, set 1", "cy, set 2"]
    }
  })
}

// The labels of the orders that a search finds.
fn found_by(host: TestClient, search: Str, stage: Stage = :to_pay) -> List<Text> {
  host.send(Server.packing.list(stage, Query { search, page_size: 100 })).rows.map(label_of)
}

test "a search for a set finds just that set's orders" with scenarios, test_tabs {
  play(() => {
    Crowd { host, .. } = usual_sets(10)
    tab = host.open_tab("/orders")
    for search in ["set 1", "SET 1", "Forest Friends, set 1", "set 2 set 1", "ｓｅｔ　１"] {
      search_for(tab, search)
      expect labels_in(tab, "tbody tr")
        == ["ann", "bo", "cy"].map(name => "{name}: Forest Friends, set 1")
    }

    expect found_by(host, "set 10 bo") == ["bo: Forest Friends, set 10"]
    for search in ["set 11", "set 0", "set 18446744073709551617", "set", "sunset 1"] {
      expect found_by(host, search).is_empty()
    }
  })
}

test "buyers are listed in order whatever their case, and a set may have punctuation around it"
    with scenarios {
  play(() => {
    (host, ann) = (signed_in("admin"), joined("ann"))
    (zoe, bo) = (joined_as("zoe", "Zoe"), joined_as("bo", "Bo"))
    id = put_on_sale(host, Details { ..forest(), stock: 50, limit: 3 })
    for set in 1..=2 {
      _ = (claim_figure(zoe, id, fox), claim_figure(bo, id, owl), claim_figure(ann, id, toad))
      host.send(confirming(id, set, [3 * set - 2, 3 * set - 1, 3 * set]))
    }

    expect buyers_at(host, :to_pay) == ["ann", "ann", "Bo", "Bo", "Zoe", "Zoe"]
    for (search, set) in [("Set 01.", 1), ("(set 1)", 1), ("Friends, set 2", 2)] {
      expect found_by(host, search)
        == ["ann", "Bo", "Zoe"].map(name => "{name}: Forest Friends, set {set}")
    }

    for search in ["set1", "set #1"] { expect found_by(host, search).is_empty() }
  })
}

test "a search for a set finds an order that has a partner from it" with scenarios {
  play(() => {
    Crowd { host, .. } = toad_brought()
    cys: Text = "cy: Forest Friends, set 2"
    expect found_by(host, "set 1")
      == ["ann: Forest Friends, set 1", "bo: Forest Friends, set 1", cys]
    expect found_by(host, "set 2") == [cys] and found_by(host, "Toad (from set 1)") == [cys]
  })
}

// These could be taken for a set, a buyer code or the end of a title.
const title_words: List<Text> = [
  "Forest", "Set", "set 1", "SET 2,", "(set 3)", "Sunset", "2", "12", ",", "森林", "Café",
  "202701-090001", " ",
]

test "on every tab, a search finds the orders of its last set, and a row's own text finds it" (
  seed: u32,
) with scenarios {
  set_time_limit(5m)
  play(() => {
    Crowd { host, ann, bo, cy, id, .. } = toad_brought()
    var rng = random.new(seed)
    words = List.filled_by(1 + rng.below(4), _ => copy title_words[rng.below(title_words.size)])
    revise(host, id, it => { it.title = Title.of(words.join(" ")) else "Forest" })

    // Each order's label, and the sets that its viewer is told that its figures came from.
    var sources = Map<Text, List<Int>>()
    for (name, viewer) in [("ann", ann), ("bo", bo), ("cy", cy)] {
      _ = viewer.send(moving_in())
      for order in viewer.send(Server.orders.mine()).orders {
        sources["{name}: {order.title}, set {order.set}"] = order.figures.map(it => it.set)
      }
    }

    for (stage, next) in [
      (Stage.to_pay, Stage.written_off),
      (:written_off, :to_pay),
      (:to_pay, :to_send),
      (:to_send, :sent),
      (:sent, :to_send),
    ] {
      for row in rows_at(host, stage) {
        expect found_by(host, "{row.title}, set {row.set}", stage).has(label_of(row))
      }

      (set, other) = (rng.below(4), ["", "fox", "cy", "o", "set", "1"][rng.below(6)])
      earlier = ["", "set {rng.below(4)}"][rng.below(2)]
      search = ["{earlier} {other} set {set}", "{earlier} Set  {set} {other}"][rng.below(2)]
      expected = found_by(host, other, stage).filter(it => sources.get(it)?.has(set) == true)
      expect (search, found_by(host, search, stage)) == (search, expected)
      host.send(marking(rows_at(host, stage), next))
    }
  })
}

// A browser orders digits by the letters before them, unless a <bdi> keeps those apart.
test "a phone number isn't turned round by a name that's written from right to left"
    with scenarios, test_tabs {
  play(() => {
    Crowd { host, ann, .. } = two_sets_sold()
    _ = ann.send(moving_in(state.Address { ..home, recipient: "ئايگۈل" }))
    host.send(marking(rows_at(host, :to_pay)[..1], :to_send))
    tab = host.open_tab("/orders?stage=to_send")
    expect tab.has_text(css(".address"), "ئايگۈل, 138 0013 8000")
    expect tab.texts(css(".address bdi")).has("ئايگۈل")
  })
}

test "nothing that a viewer has typed can reorder what's beside it on a host's screens"
    with scenarios, test_tabs {
  play(() => {
    Crowd { host, id, .. } = two_sets_sold()
    typed: state.UserName = "ئايگۈل"
    viewer = joined_as("ed", typed)
    _ = viewer.send(moving_in(state.Address { ..home, recipient: typed, street: "ئايگۈل" }))
    _ = (claim_figure(viewer, id, toad), claim_figure(viewer, id, toad))
    host.send(confirming(id, 3, [6, 7, 10]))
    host.send(marking(rows_at(host, :to_pay), :to_send))

    tab = host.open_tab(each("/orders?stage=to_send", "/people", "/studio/listings/{id}"))
    shown = tab.texts(css("main"))[0].split_text(typed).list().size - 1
    kept_apart = tab.texts(css("bdi")).count(text => text == typed or text == "@{typed}")
    expect shown > 0 and kept_apart == shown
  })
}
