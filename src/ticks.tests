// The host's ticks in her table of orders, which site/src/order_ticks.stet keeps.
import random
import test_tabs { BrowserTab, css }
import server/scenarios { wait }
import ../share/money { yuan }
import ./helpers {
  buyers_at, elsewhere, home, label_of, labels_in, marking, moving, moving_in, rows_at, search_for,
  tick, tick_all,
}
import ./main { play }
import ./orders
import ./people { invited }
import ./scenes { Crowd, confirm_usual_set, crowd, usual_sets }
import ./state { Stage }

test "no order is written off if one that the host ticked has since been paid"
    with scenarios, test_tabs {
  play(() => {
    Crowd { host, .. } = crowd()
    (tab, (other_host, _)) = (host.open_tab("/orders"), invited("hua", :host))
    if each(true, false) {
      tick_all(tab)
    } else {
      for row in [1, 2] { tick(tab, row) }
    }

    other_host.send(marking(rows_at(other_host, :to_pay)[..1], :to_send))

    wait(each(0s, 5s))  // Her table may or may not have caught up.
    tab.click("Write off")
    expect tab.has_text(css("body"), "An order that you ticked has left this list.")
    expect rows_at(host, :to_pay).map(row => copy row.buyer) == ["cy"]
    expect rows_at(host, :written_off).is_empty()

    wait(5s)
    tick(tab, 1)
    tab.click("Write off")
    expect rows_at(host, :written_off).map(row => copy row.buyer) == ["cy"]
  })
}

test "an order stays ticked when new ones push it off the page" with scenarios, test_tabs {
  play(() => {
    sale = usual_sets(9)
    tab = sale.host.open_tab("/orders")
    tick_all(tab)
    expect tab.texts(css("output")) == ["25 ticked, for ¥1,546.50"]
    confirm_usual_set(sale)
    wait(5s)
    expect tab.texts(css("output")) == ["25 ticked, for ¥1,546.50 · 2 not shown"]
    tab.click("Mark paid")
    expect tab.is_visible("Moved 25 orders to “To send”.")
    expect [sale.ann, sale.bo, sale.cy].map(it => it.send(Server.orders.mine()).owed)
      == [89, 59.5, 90]
  })
}

test "ticks last through a search, until the host marks them, clears them or changes tabs"
    with scenarios, test_tabs {
  play(() => {
    Crowd { host, ann, bo, .. } = usual_sets(1)
    tab = host.open_tab("/orders")
    for buyer in [ann, bo] {
      search_for(tab, buyer.send(Server.orders.mine()).buyer_code)
      tick(tab, 1)
    }

    expect tab.texts(css("output")) == ["2 ticked, for ¥148.50 · 1 not shown"]
    (presses, unpaid): (List<Text>, List<Text>) = each(
      (["Mark paid"], ["cy"]),
      (["Clear ticks"], ["ann", "bo", "cy"]),
      (["Sent (0)", "To pay (3)"], ["ann", "bo", "cy"]),
    )

    for label in presses { tab.click(label) }
    expect tab.texts(css("output")) == ["Tick orders to mark them"]
    expect tab.count(css("input:checked")) == 0 and buyers_at(host, :to_pay) == unpaid
  })
}

test "no order moves if a ticked one has left the tab, whatever the host does next"
    with scenarios, test_tabs {
  play(() => {
    Crowd { host, .. } = usual_sets(1)
    (tab, (other_host, _)) = (host.open_tab("/orders"), invited("hua", :host))
    for row in [1, 2] { tick(tab, row) }
    other_host.send(marking(rows_at(other_host, :to_pay)[..1], :to_send))
    wait(5s)
    match each(0..3) {
      0 => tick(tab, 2)
      1 => tab.click(css("th button", text: "Total"))
      else => {}
    }

    tab.click(each("Write off", "Mark paid"))
    expect buyers_at(host, :to_pay) == ["bo", "cy"]
    expect tab.has_text(css("body"), "An order that you ticked has left this list.")
    expect tab.texts(css("output")) == ["Tick orders to mark them"]

    tab.click("Select bo")
    tab.click("Write off")
    expect buyers_at(host, :written_off) == ["bo"]
  })
}

test "a ticked order that has left the tab and come back is moved, and a reload clears the ticks"
    with scenarios, test_tabs {
  play(() => {
    Crowd { host, .. } = usual_sets(1)
    tab = host.open_tab("/orders")
    for row in [1, 2] { tick(tab, row) }
    host.send(marking(rows_at(host, :to_pay)[..1], :to_send))
    wait(5s)
    expect tab.texts(css("output")) == ["2 ticked, for ¥148.50 · 1 not shown"]
    host.send(marking(rows_at(host, :to_send), :to_pay))
    tab.click("Mark paid")
    expect buyers_at(host, :to_send) == ["ann", "bo"]

    tab.click("Select cy")
    expect tab.texts(css("output")) == ["1 ticked, for ¥30"]
    tab.reload()
    expect tab.texts(css("output")) == ["Tick orders to mark them"]
    expect tab.count(css("input:checked")) == 0
  })
}

test "an order that's out of sight isn't sent to an address that changed after it was ticked"
    with scenarios, test_tabs {
  play(() => {
    Crowd { host, ann, bo, .. } = usual_sets(1)
    for viewer in [ann, bo] { _ = viewer.send(moving_in()) }
    host.send(marking(rows_at(host, :to_pay)[..2], :to_send))
    tab = host.open_tab("/orders?stage=to_send")
    tick(tab, 1)
    search_for(tab, "owl")
    _ = ann.send(moving(home, elsewhere))

    // Ticking the whole page doesn't tick hers afresh.
    search_for(tab, each("owl", ""))
    tick_all(tab)
    tab.click("Mark sent")
    expect buyers_at(host, :to_send) == ["ann", "bo"]
    expect tab.has_text(css("body"), "An order or its address has changed.")
    expect tab.texts(css("output")) == ["Tick orders to mark them"]
  })
}

test "a click with Shift held ticks a run of orders" with scenarios, test_tabs {
  play(() => {
    tab = usual_sets(2).host.open_tab("/orders")
    tick(tab, 2)
    tab.key_down("shift")
    tick(tab, 5)
    expect tab.texts(css("tr:has(:checked) .buyer b")) == ["ann", "bo", "bo", "cy"]
  })
}

// Does something that changes which rows the host's table shows, and isn't a tick.
fn stir_table(sale: Crowd, tab: BrowserTab, edit rng: random.Rng) {
  match rng.below(9) {
    0..=2 => tab.type("Search orders", ["", "", "ann", "owl", "nobody"][rng.below(5)])
    3 => tab.click(css("th button", text: ["Buyer", "Confirmed", "Total"][rng.below(3)]))
    4..=5 => {
      page = css("main nav button", text: "{1 + rng.below(2)}")
      if tab.is_visible(page) { tab.click(page) }
    }
    6..=7 => confirm_usual_set(sale)
    else => {
      unpaid = rows_at(sale.host, :to_pay)
      sale.host.send(marking([unpaid[rng.below(unpaid.size)]], :to_send))
    }
  }

  wait(5s)
}

test "a button moves exactly the orders that the host ticked, or none of them" (seed: u32)
    with scenarios, test_tabs {
  set_time_limit(5m)
  play(() => {
    sale = usual_sets(9)
    tab = sale.host.open_tab("/orders")
    var rng = random.new(seed), ticked = List<Text>()
    for _ in 0..12 {
      shown = labels_in(tab, "tbody tr")
      if shown.is_empty() or rng.below(2) == 0 {
        stir_table(sale, tab, edit rng)
      } else {
        (at, is_page) = (rng.below(shown.size), rng.below(4) == 0)
        if is_page { tick_all(tab) } else { tick(tab, at + 1) }
        clicked = if is_page { shown[..] } else { shown[at..=at] }
        were_ticked = clicked.all(it => ticked.has(it))
        ticked.retain(it => not clicked.has(it))
        if not were_ticked { ticked.extend(clicked) }
      }

      in_view = labels_in(tab, "tbody tr").filter(it => ticked.has(it))
      expect labels_in(tab, "tbody tr:has(:checked)") == in_view
      orders = Stage.all.flat_map(it => rows_at(sale.host, it))
      total = orders.filter(it => ticked.has(label_of(it))).sum(it => it.total)
      hidden = ticked.size - in_view.size
      summary = "{ticked.size} ticked, for {yuan(total)}"
      expect tab.texts(css("output"))[0] == match (ticked.size, hidden) {
        (0, _) => "Tick orders to mark them"
        (_, 0) => summary
        else => "{summary} · {hidden} not shown"
      }
    }

    if ticked.is_empty() { return }
    (label, next) = [("Mark paid", Stage.to_send), ("Write off", Stage.written_off)][rng.below(2)]
    before = Stage.all.flat_map(it => rows_at(sale.host, it))
    may_move = before.all(row => row.stage is :to_pay or not ticked.has(label_of(row)))
    tab.click(label)
    after = Map.of(Stage.all.flat_map(it => rows_at(sale.host, it)), it => (label_of(it), it.stage))
    for row in before {
      is_moved = may_move and ticked.has(label_of(row))
      expect after.get(label_of(row)) == if is_moved { next } else { row.stage }
    }

    expect tab.has_text(css("body"), if may_move { "Moved {ticked.size} " } else { "has left" })
    expect tab.texts(css("output")) == ["Tick orders to mark them"]
  })
}
