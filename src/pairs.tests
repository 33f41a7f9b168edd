import test_tabs { css }
import server/scenarios { TestClient, wait }
import ../share/money { Yuan }
import ./claims { claim_figure, claim_pair }
import ./desk
import ./listings { fox, owl, seen, toad }
import ./main { play }
import ./orders
import ./packing { marking, rows_at }
import ./releases
import ./sets { confirming }
import ./ties { Tied, tied_sale }

// Each of the viewer's orders, as its set and its total, with the oldest first.
pub fn orders_of(viewer: TestClient) -> List<(Int, Yuan)> {
  viewer.send(Server.orders.mine()).orders
    .map(order => (order.set, order.total))
    .sorted_by(it => it.0)
}

// What's sold, written off, held and kept.
pub fn takings_of(host: TestClient, id: Str) -> List<(Int, Yuan)> {
  shown = host.send(Server.desk.one(id)).takings
  [shown.sold, shown.written_off, shown.held, shown.kept].map(it => (it.figures, it.value))
}

// Cy's toad is held for his fox. The tickets are in brackets.
//
//            Fox       Owl       Toad
//     set 1  ann (1)   bo (2)    cy (4)     confirmed
//     set 2  cy (3)
pub fn toad_held() -> Tied {
  sale = tied_sale()
  _ = claim_pair(sale.cy, sale.id, fox, toad)
  sale.host.send(confirming(sale.id, 1, [1, 2, 4]))
  sale
}

// Cy has got his fox, and his toad is waiting.
//
//            Fox       Owl       Toad
//     set 1  cy (4)    bo (2)    di (3)     confirmed
//     set 2                      cy (5)
pub fn fox_first() -> Tied {
  sale = tied_sale()
  sale.ann.send(Server.claims.withdraw(sale.id, 1))
  _ = claim_figure(sale.di, sale.id, toad)
  expect claim_pair(sale.cy, sale.id, fox, toad) == (1, 2)
  sale.host.send(confirming(sale.id, 1, [4, 2, 3]))
  sale
}

test "a pair that's confirmed together is one order, and nothing is held" with scenarios {
  play(() => {
    Tied { host, ann, cy, id, .. } = tied_sale()
    _ = claim_pair(cy, id, fox, toad)
    ann.send(Server.claims.withdraw(id, 1))
    expect cy.send(Server.claims.mine()).map(it => it.set) == [1, 1]
    expect host.send(Server.desk.one(id)).ready?.held.figures == 0
    host.send(confirming(id, 1, [3, 2, 4]))
    expect orders_of(cy) == [(1, 119)]
    expect takings_of(host, id) == [(3, 178.5), (0, 0), (0, 0), (0, 0)]
  })
}

test "a partner that's confirmed first is held, and then goes on its tied figure's order"
    with scenarios, test_tabs {
  play(() => {
    Tied { host, bo, cy, id, .. } = tied_sale()
    _ = claim_pair(cy, id, fox, toad)
    tab = host.open_tab("/studio/listings/{id}")
    tab.click("Confirm set 1")
    expect tab.is_visible(
      "Its takers will owe ¥148.50, and can't withdraw. 1 figure, worth ¥30, will be held until its tied figure is confirmed. This can't be undone."
    )
    tab.click("Confirm and open it")
    expect tab.texts(css(".stats > :nth-child(4) > *")) == ["Held", "¥30", "1 figure"]
    expect takings_of(host, id) == [(2, 148.5), (0, 0), (1, 30), (0, 0)]
    expect orders_of(cy).is_empty() and cy.send(Server.orders.mine()).owed == 0
    expect rows_at(host, :to_pay).map(row => copy row.buyer) == ["ann", "bo"]

    _ = claim_figure(bo, id, owl)
    host.send(Server.sets.fill_gap(id, toad, 2, 30))
    tab.reload()
    tab.click("Confirm set 2")
    expect tab.is_visible("Its takers will owe ¥178.50, and can't withdraw. This can't be undone.")
    tab.click("Confirm and open it")
    expect orders_of(cy) == [(2, 119)]
    expect cy.open_tab("/claims").texts(css(".order p")) == ["Fox · ¥89", "Toad · from set 1 · ¥30"]
    expect takings_of(host, id) == [(5, 327), (0, 0), (0, 0), (1, 30)]

    cys = rows_at(host, :to_pay).filter(row => row.buyer == "cy")
    expect cys.map(row => copy row.figures) == ["Fox, Toad (from set 1)"]
    host.send(marking(cys, :written_off))
    expect takings_of(host, id) == [(3, 208), (2, 119), (0, 0), (1, 30)]
  })
}

test "a partner that's confirmed after its tied figure is an order of its own" with scenarios {
  play(() => {
    Tied { host, cy, id, .. } = fox_first()
    expect orders_of(cy) == [(1, 89)]
    if each(true, false) {
      host.send(Server.sets.fill_gap(id, fox, 2, 89))
      host.send(Server.sets.fill_gap(id, owl, 2, 59.5))
      host.send(confirming(id, 2, [6, 7, 5]))
      expect orders_of(cy) == [(1, 89), (2, 30)]
    } else {
      host.send(Server.releases.end_sale(seen(host, id), 0))
      expect orders_of(cy) == [(1, 89)] and cy.send(Server.orders.mine()).owed == 89
    }
  })
}

test "a held partner stays off its viewer's order for the rest of that set"
    with scenarios, test_tabs {
  play(() => {
    Tied { host, bo, cy, id, .. } = tied_sale()
    bo.send(Server.claims.withdraw(id, 2))
    _ = (claim_figure(cy, id, owl), claim_pair(cy, id, fox, toad))
    host.send(confirming(id, 1, [1, 3, 5]))
    expect orders_of(cy) == [(1, 59.5)]
    host.send(marking(rows_at(host, :to_pay).filter(row => row.buyer == "cy"), :written_off))
    expect takings_of(host, id) == [(1, 89), (1, 59.5), (1, 30), (0, 0)]

    // The next order has two toads, and the first still has none.
    _ = (claim_figure(bo, id, owl), claim_figure(cy, id, toad))
    host.send(confirming(id, 2, [4, 6, 7]))
    expect orders_of(cy) == [(1, 59.5), (2, 149)]
    expect takings_of(host, id) == [(5, 297.5), (1, 59.5), (0, 0), (0, 0)]
    expect cy.open_tab("/claims").texts(css(".order p"))
      == ["Fox · ¥89", "Toad · ¥30", "Toad · from set 1 · ¥30", "Owl · ¥59.50"]
    expect cy.open_tab("/listings/{id}").texts(css(".confirmed p"))
      == ["Fox · set 2 · ¥89", "Toad · set 2 · ¥30", "Toad · set 1 · ¥30", "Owl · set 1 · ¥59.50"]
  })
}

test "each half shows the other and its set, and the viewer is asked about withdrawing both"
    with scenarios, test_tabs {
  play(() => {
    Tied { host, cy, di, id, .. } = tied_sale()
    _ = (claim_pair(cy, id, fox, toad), claim_pair(di, id, fox, toad))
    (tab, dis) = (cy.open_tab("/claims"), di.open_tab("/claims"))
    expect tab.texts(css(".waiting p")) == ["Toad · set 1 · ¥30", "Fox · set 2 · ¥89"]
    expect tab.texts(css(".other-half")) == ["With Fox, in set 2", "With Toad, in set 1"]
    desk = host.open_tab("/studio/listings/{id}")
    expect desk.texts(css("#set-2 .other-half")) == ["With Toad, in set 1", "With Fox, in set 3"]
    expect desk.count(css(".slot .badge")) == 0
    expect host.open_tab("/listings/{id}").count(css(".slot .other-half")) == 0

    tab.click("Withdraw Toad from set 1")
    expect tab.is_visible("Withdraw from both Toad and Fox?")
    tab.click("Withdraw both")
    wait(5s)
    expect tab.count(css(".waiting li")) == 0
    expect dis.texts(css(".other-half")) == ["With Fox, in set 2", "With Toad, in set 1"]
  })
}

test "a viewer sees what a held partner is waiting for, and can't withdraw"
    with scenarios, test_tabs {
  play(() => {
    Tied { host, cy, id, .. } = toad_held()
    tab = cy.open_tab(each("/claims", "/listings/{id}"))
    expect tab.texts(css(".waiting p")) == ["Fox · set 2 · ¥89", "Toad · set 1 · ¥30"]
    expect tab.texts(css(".waiting small")) == [
      "Set 2 needs Owl and Toad",
      "With Toad, confirmed in set 1, so you can't withdraw this",
      "Waiting for your Fox, in set 2. You owe nothing for it until that's confirmed.",
    ]

    expect tab.count(css(".waiting button")) == 0
      and tab.count(css(".owed, .order, .confirmed")) == 0
    tab.visit("/claims")
    expect tab.has_text(css("main"), "These come to ¥119,")

    desk = host.open_tab("/studio/listings/{id}")
    expect desk.texts(css("#set-2 .other-half")) == ["With Toad, confirmed in set 1"]
    desk.click("Confirmed (1)")
    expect desk.texts(css("#set-1 :is(.other-half, .slot .badge)"))
      == ["With Fox, in set 2", "Held"]
  })
}

test "an order shows where its figure's partner is, until a host releases that"
    with scenarios, test_tabs {
  play(() => {
    Tied { host, cy, id, .. } = fox_first()
    tab = cy.open_tab("/claims")
    expect tab.is_visible("You owe ¥89") and tab.has_text(css("main"), "These come to ¥30,")
    expect tab.texts(css(".other-half"))
      == ["With Fox, confirmed in set 1, so you can't withdraw this", "With Toad, in set 2"]
    expect tab.count(css(".waiting button, .held")) == 0

    host.send(Server.releases.release(id, 5))
    wait(5s)
    expect tab.texts(css(".other-half")) == ["With Toad, which was released"]
    expect tab.is_visible("You owe ¥89")
  })
}
