import calls { Seen }
import test_tabs { css, role }
import server/scenarios { wait }
import ../share/catalog { Figure, Promotion }
import ./claims
import ./desk
import ./helpers {
  change_to, claim_figure, claim_pair, confirming, forest, fox, marking, orders_of, owl, places_of,
  put_on_sale, revise, rows_at, seen, takings_of, tie, toad,
}
import ./listings
import ./main { play }
import ./orders
import ./promotions
import ./releases
import ./scenes { Crowd, fox_first, tied_sale, toad_held, two_pairs, usual_sets }
import ./sets

test "a pair that's confirmed together is one order, and nothing is held" with scenarios {
  play(() => {
    Crowd { host, ann, cy, id, .. } = tied_sale()
    _ = claim_pair(cy, id, fox, toad)
    ann.send(Server.claims.withdraw(id, 1))
    expect cy.send(Server.claims.mine()).map(it => it.set) == [1, 1]
    expect host.send(Server.desk.one(id)).ready?.held.figures == 0
    host.send(confirming(id, 1, [3, 2, 4]))
    expect orders_of(cy) == [(1, 119)]
    expect takings_of(host, id) == [(3, 178.5), (0, 0), (0, 0), (0, 0)]
  })
}

test "a partner that's confirmed first is held, and then goes on its tied figure's order"
    with scenarios, test_tabs {
  play(() => {
    Crowd { host, bo, cy, id, .. } = tied_sale()
    _ = claim_pair(cy, id, fox, toad)
    tab = host.open_tab("/studio/listings/{id}")
    tab.click("Confirm set 1")
    expect tab.is_visible(
      "Its takers will owe ¥148.50, and can't withdraw. 1 figure, worth ¥30, will be held until its tied figure is confirmed. This can't be undone."
    )
    tab.click("Confirm and open it")
    expect tab.texts(css(".stats > :nth-child(4) > *")) == ["Held", "¥30", "1 figure"]
    expect takings_of(host, id) == [(2, 148.5), (0, 0), (1, 30), (0, 0)]
    expect orders_of(cy).is_empty() and cy.send(Server.orders.mine()).owed == 0
    expect rows_at(host, :to_pay).map(row => copy row.buyer) == ["ann", "bo"]

    _ = claim_figure(bo, id, owl)
    host.send(Server.sets.fill_gap(id, toad, 2, 30))
    tab.reload()
    tab.click("Confirm set 2")
    expect tab.is_visible("Its takers will owe ¥178.50, and can't withdraw. This can't be undone.")
    tab.click("Confirm and open it")
    expect orders_of(cy) == [(2, 119)]
    expect cy.open_tab("/claims").texts(css(".order p")) == ["Fox · ¥89", "Toad · from set 1 · ¥30"]
    expect takings_of(host, id) == [(5, 327), (0, 0), (0, 0), (1, 30)]

    cys = rows_at(host, :to_pay).filter(row => row.buyer == "cy")
    expect cys.map(row => copy row.figures) == ["Fox, Toad (from set 1)"]
    host.send(marking(cys, :written_off))
    expect takings_of(host, id) == [(3, 208), (2, 119), (0, 0), (1, 30)]
  })
}

test "two partners that are confirmed first are both held" with scenarios, test_tabs {
  play(() => {
    Crowd { host, ann, cy, di, id, .. } = usual_sets(0)
    _ = claim_figure(ann, id, fox)
    tie(host, id, fox, [owl, toad])
    _ = (claim_pair(cy, id, fox, toad), claim_pair(di, id, fox, owl))
    tab = host.open_tab("/studio/listings/{id}")
    tab.click("Confirm set 1")
    expect tab.is_visible(
      "Its takers will owe ¥89, and can't withdraw. 2 figures, worth ¥89.50, will be held until their tied figures are confirmed. This can't be undone."
    )
    tab.click("Confirm and open it")
    expect rows_at(host, :to_pay).map(row => copy row.buyer) == ["ann"]
    expect takings_of(host, id) == [(1, 89), (0, 0), (2, 89.5), (0, 0)]
  })
}

test "a partner that's confirmed after its tied figure is an order of its own" with scenarios {
  play(() => {
    Crowd { host, cy, id, .. } = fox_first()
    expect orders_of(cy) == [(1, 89)]
    if each(true, false) {
      host.send(Server.sets.fill_gap(id, fox, 2, 89))
      host.send(Server.sets.fill_gap(id, owl, 2, 59.5))
      host.send(confirming(id, 2, [6, 7, 5]))
      expect orders_of(cy) == [(1, 89), (2, 30)]
    } else {
      host.send(Server.releases.end_sale(seen(host, id), 0))
      expect orders_of(cy) == [(1, 89)] and cy.send(Server.orders.mine()).owed == 89
    }
  })
}

test "a held partner stays off its viewer's order for the rest of that set"
    with scenarios, test_tabs {
  play(() => {
    Crowd { host, bo, cy, id, .. } = tied_sale()
    bo.send(Server.claims.withdraw(id, 2))
    _ = (claim_figure(cy, id, owl), claim_pair(cy, id, fox, toad))
    host.send(confirming(id, 1, [1, 3, 5]))
    expect orders_of(cy) == [(1, 59.5)]
    host.send(marking(rows_at(host, :to_pay).filter(row => row.buyer == "cy"), :written_off))
    expect takings_of(host, id) == [(1, 89), (1, 59.5), (1, 30), (0, 0)]

    // The next order has two toads, and the first still has none.
    _ = (claim_figure(bo, id, owl), claim_figure(cy, id, toad))
    host.send(confirming(id, 2, [4, 6, 7]))
    expect orders_of(cy) == [(1, 59.5), (2, 149)]
    expect takings_of(host, id) == [(5, 297.5), (1, 59.5), (0, 0), (0, 0)]
    expect cy.open_tab("/claims").texts(css(".order p"))
      == ["Fox · ¥89", "Toad · ¥30", "Toad · from set 1 · ¥30", "Owl · ¥59.50"]
    expect cy.open_tab("/listings/{id}").texts(css(".confirmed p"))
      == ["Fox · set 2 · ¥89", "Toad · set 2 · ¥30", "Toad · set 1 · ¥30", "Owl · set 1 · ¥59.50"]
  })
}

test "each half shows the other and its set, and the viewer is asked about withdrawing both"
    with scenarios, test_tabs {
  play(() => {
    Crowd { host, cy, di, id, .. } = tied_sale()
    _ = (claim_pair(cy, id, fox, toad), claim_pair(di, id, fox, toad))
    (tab, dis) = (cy.open_tab("/claims"), di.open_tab("/claims"))
    expect tab.texts(css(".waiting p")) == ["Toad · set 1 · ¥30", "Fox · set 2 · ¥89"]
    expect tab.texts(css(".other-half")) == ["With Fox, in set 2", "With Toad, in set 1"]
    desk = host.open_tab("/studio/listings/{id}")
    expect desk.texts(css("#set-2 .other-half")) == ["With Toad, in set 1", "With Fox, in set 3"]
    expect desk.count(css(".slot .badge")) == 0
    expect host.open_tab("/listings/{id}").count(css(".slot .other-half")) == 0

    tab.click("Withdraw Toad from set 1")
    expect tab.is_visible("Withdraw from both Toad and Fox?")
    tab.click("Withdraw both")
    wait(5s)
    expect tab.count(css(".waiting li")) == 0
    expect dis.texts(css(".other-half")) == ["With Fox, in set 2", "With Toad, in set 1"]
  })
}

test "a viewer sees what a held partner is waiting for, and can't withdraw"
    with scenarios, test_tabs {
  play(() => {
    Crowd { host, cy, id, .. } = toad_held()
    tab = cy.open_tab(each("/claims", "/listings/{id}"))
    expect tab.texts(css(".waiting p")) == ["Fox · set 2 · ¥89", "Toad · set 1 · ¥30"]
    expect tab.texts(css(".waiting small")) == [
      "Set 2 needs Owl and Toad",
      "With Toad, confirmed in set 1, so you can't withdraw this",
      "Waiting for your Fox, in set 2. You owe nothing for it until that's confirmed.",
    ]

    expect tab.count(css(".waiting button")) == 0
      and tab.count(css(".owed, .order, .confirmed")) == 0
    tab.visit("/claims")
    expect tab.has_text(css("main"), "These come to ¥119,")

    desk = host.open_tab("/studio/listings/{id}")
    expect desk.texts(css("#set-2 .other-half")) == ["With Toad, confirmed in set 1"]
    desk.click("Confirmed (1)")
    expect desk.texts(css("#set-1 :is(.other-half, .slot .badge)"))
      == ["With Fox, in set 2", "Held"]
  })
}

test "an order shows where its figure's partner is, until a host releases that"
    with scenarios, test_tabs {
  play(() => {
    Crowd { host, cy, id, .. } = fox_first()
    tab = cy.open_tab("/claims")
    expect tab.is_visible("You owe ¥89") and tab.has_text(css("main"), "These come to ¥30,")
    expect tab.texts(css(".other-half"))
      == ["With Fox, confirmed in set 1, so you can't withdraw this", "With Toad, in set 2"]
    expect tab.count(css(".waiting button, .held")) == 0

    host.send(Server.releases.release(id, 5))
    wait(5s)
    expect tab.texts(css(".other-half")) == ["With Toad, which was released"]
    expect tab.is_visible("You owe ¥89")
  })
}

// ## Changing a partner

const change_fox = "Change partner of Fox in set 2"

test "a viewer changes a partner and changes back, and the tied figure stays where it is"
    with scenarios, test_tabs {
  play(() => {
    Crowd { host, cy, di, id, .. } = two_pairs()
    tab = cy.open_tab(each("/claims", "/listings/{id}"))
    expect tab.texts(css(".waiting small"))[2..] == ["Set 2 needs Owl", "With Toad, in set 1"]
    expect tab.texts(css(".waiting .change")) == ["Change partner"]
    tab.click(change_fox)
    expect tab.texts(css(".half")) == ["Owl · set 2 · ¥59.50"]
    expect tab.is_visible(
      "Your Fox keeps its place, at ¥89. You'll lose your place in line for Toad."
    )
    tab.click("Change, for ¥148.50 in all")
    expect tab.is_visible("Your Fox is now with Owl, in set 2.") and tab.count(css("dialog")) == 0
    expect tab.texts(css(".waiting p")) == ["Fox · set 2 · ¥89", "Owl · set 2 · ¥59.50"]
    expect host.open_tab("/studio/listings/{id}").texts(css("#set-2 .other-half"))
      == ["With Owl, in set 2", "With Fox, in set 2"]
    expect places_of(di) == [(toad, 1, 30), (fox, 3, 89)]

    tab.click(change_fox)
    tab.click("Change, for ¥119 in all")
    expect tab.texts(css(".waiting p")) == ["Fox · set 2 · ¥89", "Toad · set 2 · ¥30"]
    expect places_of(di) == [(toad, 1, 30), (fox, 3, 89)]
  })
}

test "the new total has the tied figure's old price and the partner's asking price"
    with scenarios, test_tabs {
  play(() => {
    Crowd { host, cy, id, .. } = two_pairs()
    revise(host, id, it => { it.figures[0].price = 99 })
    host.send(Server.promotions.start(id, owl, "Hoot!", 50))
    tab = cy.open_tab("/claims")
    tab.click(change_fox)
    tab.click("Change, for ¥139 in all")
    host.send(Server.promotions.end(id, Seen.of(Promotion {
      figure_id: owl,
      pitch: "Hoot!",
      price: 50,
    })))

    wait(5s)
    expect tab.texts(css(".waiting p")) == ["Fox · set 2 · ¥89", "Owl · set 2 · ¥50"]
  })
}

test "a change that's out of date is refused in words" with scenarios, test_tabs {
  play(() => {
    Crowd { host, cy, id, .. } = two_pairs()
    tab = cy.open_tab("/claims")
    tab.click(change_fox)
    refusal: Str = match each(0..4) {
      0 => {
        revise(host, id, it => { it.figures[1].price = 65 })
        "Owl now costs ¥65."
      }
      1 => {
        host.send(Server.listings.pause(seen(host, id)))
        "Forest Friends isn't taking claims right now."
      }
      2 => {
        tie(host, id, fox, [toad])
        "Owl is no longer offered with Fox."
      }
      else => {
        _ = (claim_figure(cy, id, owl), claim_figure(cy, id, owl))
        "You can have only 2 claims waiting on Owl."
      }
    }

    wait(5s)
    tab.click("Change, for ¥148.50 in all")
    expect tab.has_text(css("body"), refusal)
    expect places_of(cy).filter(it => it.0 != owl) == [(toad, 1, 30), (fox, 2, 89)]
  })
}

test "a viewer who goes ahead on two screens makes one change" with scenarios, test_tabs {
  play(() => {
    Crowd { cy, id, .. } = two_pairs()
    (first, second) = (cy.open_tab("/claims"), cy.open_tab("/listings/{id}"))
    first.click(change_fox)
    second.click(change_fox)
    first.click("Change, for ¥148.50 in all")
    wait(each(0s, 5s))
    second.click("Change, for ¥148.50 in all")
    expect second.has_text(css("body"), "This pair has changed since it was shown.")
    expect places_of(cy) == [(fox, 2, 89), (owl, 2, 59.5)]
  })
}

test "one press makes one change, whatever the network does" with scenarios, test_tabs {
  play(() => {
    Crowd { cy, .. } = two_pairs()
    tab = cy.open_tab("/claims")
    tab.click(change_fox)
    tab.set_network(each(:lost_request(1), :lost_reply(1), :repeat(5s)))
    tab.click("Change, for ¥148.50 in all")
    wait(45s)
    expect places_of(cy) == [(fox, 2, 89), (owl, 2, 59.5)] and tab.count(css("dialog")) == 0
    expect not tab.has_text(css("body"), "This pair has changed")
  })
}

test "there's no button without a waiting pair and another partner to pick"
    with scenarios, test_tabs {
  play(() => {
    Crowd { host, ann, bo, cy, id, .. } = two_pairs()
    expect ann.open_tab("/claims").count(css(".change")) == 0
    tab = cy.open_tab("/claims")
    expect tab.is_visible(change_fox)
    match each(0..5) {
      0 => tie(host, id, fox, [])
      1 => tie(host, id, fox, [toad])
      2 => host.send(confirming(id, 1, [1, 2, 4]))
      3 => {
        revise(host, id, it => { it.stock = 3 })
        _ = (claim_figure(bo, id, owl), claim_figure(ann, id, owl))
      }
      else => {
        ann.send(Server.claims.withdraw(id, 1))
        _ = change_to(cy, id, (3, 4), owl)
        host.send(confirming(id, 1, [3, 2, 6]))
      }
    }

    wait(5s)
    expect tab.count(css(".change")) == 0 and tab.count(css(".waiting li")) > 0
  })
}

test "a viewer picks among the other partners, and is told why one can't be had"
    with scenarios, test_tabs {
  play(() => {
    Crowd { host, cy, .. } = tied_sale()
    var details = forest()
    details.figures.push(Figure { id: 44, name: "Newt", price: 9, color: :red })
    details.figures.push(Figure { id: 55, name: "Vole", price: 12, color: :gray })
    id = put_on_sale(host, details)
    tie(host, id, fox, [owl, toad, 44, 55])
    _ = (claim_pair(cy, id, fox, toad), claim_figure(cy, id, owl), claim_figure(cy, id, owl))
    host.send(Server.listings.pause(seen(host, id)))
    tab = cy.open_tab("/claims")
    tab.click("Change partner of Fox in set 1")
    tab.click(role(:radio, "Newt"))
    tab.click("Change, for ¥98 in all")
    expect tab.is_visible("Forest Friends isn't taking claims right now.")

    host.send(Server.listings.open(seen(host, id)))
    tab.click("Change partner of Fox in set 1")
    expect tab.texts(css(".half"))
      == ["Owl · at your limit · ¥59.50", "Newt · set 1 · ¥9", "Vole · set 1 · ¥12"]
    expect tab.is_disabled(role(:radio, "Owl")) and tab.is_disabled("Change")
    tab.click(role(:radio, "Vole"))
    tab.click("Change, for ¥101 in all")
    expect places_of(cy) == [(fox, 1, 89), (owl, 1, 59.5), (55, 1, 12), (owl, 2, 59.5)]
  })
}

test "a new partner is withdrawn or released with its tied figure" with scenarios, test_tabs {
  play(() => {
    Crowd { host, cy, di, id, .. } = two_pairs()
    _ = change_to(cy, id, (3, 4), owl)
    tab = cy.open_tab("/claims")
    if each(true, false) {
      tab.click("Withdraw Fox from set 2")
      expect tab.is_visible("Withdraw from both Fox and Owl?")
      tab.click("Withdraw both")
    } else {
      host.send(Server.releases.release(id, 7))
      wait(5s)
      expect tab.has_text(css(".release"), "The host released your claims on Owl and Fox,")
    }

    expect places_of(cy).is_empty() and places_of(di) == [(toad, 1, 30), (fox, 2, 89)]
  })
}
