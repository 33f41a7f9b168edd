import test_tabs { css }
import server/scenarios { TestClient, becomes_true, wait }
import ./account { joined, signed_in }
import ./claims { claim_figure }
import ./listings { forest, fox, owl, put_on_sale, revise, seen, toad }
import ./main { play }
import ./sets { confirming }

pub data Crowd { host: TestClient, ann: TestClient, bo: TestClient, cy: TestClient, id: Text }

// A sale in full swing. The tickets are in brackets, and there are five sets in stock.
//
//            Fox       Owl       Toad
//     set 1  cy (1)    cy (2)    bo (3)     confirmed
//     set 2  ann (4)   bo (5)
//     set 3  bo (6)    ann (7)
//     set 4  ann (8)
pub fn crowd() -> Crowd {
  (host, ann, bo, cy) = (signed_in("admin"), joined("ann"), joined("bo"), joined("cy"))
  id = put_on_sale(host)
  _ = (claim_figure(cy, id, fox), claim_figure(cy, id, owl), claim_figure(bo, id, toad))
  host.send(confirming(id, 1, [1, 2, 3]))
  _ = (claim_figure(ann, id, fox), claim_figure(bo, id, owl))
  _ = (claim_figure(bo, id, fox), claim_figure(ann, id, owl), claim_figure(ann, id, fox))
  Crowd { host, ann, bo, cy, id }
}

test "the shop lists what's on sale, newest first, and what each needs" with scenarios, test_tabs {
  play(() => {
    tab = joined("di").open_tab("/")
    expect tab.has_text(css("main"), "Nothing is on sale right now.")

    Crowd { host, .. } = crowd()
    _ = host.send(Server.listings.add(catalog.Details { ..forest(), title: "Secret" }))
    _ = put_on_sale(host, catalog.Details { ..forest(), title: "Pond Pals", stock: 1 })
    wait(5s)
    expect tab.texts(css(".sale h2")) == ["Pond Pals", "Forest Friends"]
    expect tab.texts(css(".from")) == ["3 characters, from ¥30", "3 characters, from ¥30"]
    expect tab.texts(css(".needs"))
      == ["Set 1 is waiting for its first claim", "Set 2 still needs Toad"]
    expect tab.texts(css(".tally")) == ["0 of 1 set confirmed", "1 of 5 sets confirmed"]
    expect tab.count(css(".meter span")) == 6 and tab.count(css(".meter .taken")) == 2
  })
}

test "a viewer sees each price, the set that a claim would get, and what their sets lack"
    with scenarios, test_tabs {
  play(() => {
    tab = crowd().ann.open_tab("/")
    tab.click("Forest Friends")
    expect tab.texts(css(".offer .price")) == ["¥89", "¥59.50", "¥30"]
    expect tab.texts(css(".offer button")) == ["At your limit", "Claim in set 4", "Claim in set 2"]
    expect tab.is_disabled("Claim Fox") and tab.texts(css(".needed h3")) == ["Toad"]
    expect tab.texts(css(".waiting p"))
      == ["Fox · set 2 · ¥89", "Owl · set 3 · ¥59.50", "Fox · set 4 · ¥89"]
    expect tab.texts(css(".waiting small")) == ["Needs Toad", "Needs Toad", "Needs Owl and Toad"]

    tab.click("Claim Toad")
    expect tab.is_visible("Your claim on Toad is in set 2.")
    expect tab.texts(css(".waiting small"))[0] == "Full, and waiting for the host"
    expect tab.texts(css(".needs")) == ["Set 3 still needs Toad"]
    expect tab.texts(css(".tally")) == ["1 of 5 sets confirmed · 1 full and waiting for the host"]
  })
}

test "withdrawing moves later claims forward on everyone's screen" with scenarios, test_tabs {
  play(() => {
    Crowd { ann, bo, id, .. } = crowd()
    (anns, bos) = (ann.open_tab("/listings/{id}"), bo.open_tab("/listings/{id}"))
    anns.click("Withdraw Fox from set 2")
    anns.click("Keep it")
    expect anns.count(css(".waiting li")) == 3
    anns.click("Withdraw Fox from set 2")
    anns.click("Withdraw my claim")
    expect anns.texts(css(".waiting p")) == ["Fox · set 3 · ¥89", "Owl · set 3 · ¥59.50"]
    expect becomes_true(
      5s,
      () => bos.texts(css(".waiting p")) == ["Fox · set 2 · ¥89", "Owl · set 2 · ¥59.50"],
    )
  })
}

test "a viewer who is beaten to a set is told which one they got" with scenarios, test_tabs {
  play(() => {
    Crowd { bo, cy, id, .. } = crowd()
    tab = cy.open_tab("/listings/{id}")
    tab.set_network(:late_request(2s))
    tab.click("Claim Toad")
    expect claim_figure(bo, id, toad) == 2
    expect becomes_true(5s, () => tab.is_visible("Your claim on Toad is in set 3."))
  })
}

test "one press makes one claim, whatever the network does" with scenarios, test_tabs {
  play(() => {
    Crowd { cy, id, .. } = crowd()
    tab = cy.open_tab("/listings/{id}")
    tab.set_network(each(:lost_request(1), :lost_reply(1), :repeat(5s)))
    tab.click("Claim Toad")
    wait(45s)
    expect tab.texts(css(".waiting p")) == ["Toad · set 2 · ¥30"]
  })
}

test "a withdrawal that arrives after the confirmation is refused in words"
    with scenarios, test_tabs {
  play(() => {
    Crowd { host, ann, id, .. } = crowd()
    host.send(Server.sets.fill_gap(id, toad, 2, 30))
    tab = ann.open_tab("/listings/{id}")
    tab.click("Withdraw Fox from set 2")
    tab.set_network(:late_request(2s))
    tab.click("Withdraw my claim")
    host.send(confirming(id, 2, [4, 5, 9]))
    expect becomes_true(
      5s,
      () => tab.has_text(css("body"), "Set 2 has been confirmed, so nobody can withdraw from it."),
    )
  })
}

test "a claim keeps its price, and the buttons follow the stock and a pause"
    with scenarios, test_tabs {
  play(() => {
    Crowd { host, bo, id, .. } = crowd()
    revise(host, id, it => {
      it.figures[0].price = 120
      it.stock = 4
    })

    tab = bo.open_tab("/listings/{id}")
    expect tab.texts(css(".offer .price"))[0] == "¥120" and tab.is_visible("Fox · set 3 · ¥89")
    expect tab.texts(css(".offer button")) == ["All claimed", "Claim in set 4", "Claim in set 2"]
    host.send(Server.listings.pause(seen(host, id)))
    expect becomes_true(5s, () => tab.texts(css(".offer button")) == ["Closed", "Closed", "Closed"])
  })
}

test "My claims has a viewer's own, under each listing, with their total"
    with scenarios, test_tabs {
  play(() => {
    Crowd { host, bo, cy, .. } = crowd()
    pond = put_on_sale(host, catalog.Details { ..forest(), title: "Pond Pals" })
    _ = claim_figure(bo, pond, toad)
    tab = bo.open_tab("/claims")
    expect tab.texts(css("main h3 a")) == ["Pond Pals", "Forest Friends"]
    expect tab.texts(css(".waiting p"))
      == ["Toad · set 1 · ¥30", "Owl · set 2 · ¥59.50", "Fox · set 3 · ¥89"]
    expect tab.has_text(css("main"), "These come to ¥178.50,")
    expect cy.open_tab("/claims").has_text(css("main"), "You have no claims waiting.")
  })
}

test "no set is said to need figures once every set in stock is full" with scenarios, test_tabs {
  play(() => {
    ann = joined("ann")
    id = put_on_sale(signed_in("admin"), catalog.Details { ..forest(), stock: 1 })
    for figure in [fox, owl, toad] { _ = claim_figure(ann, id, figure) }
    tab = ann.open_tab("/listings/{id}")
    expect tab.texts(css(".needs")) == ["Every set in stock is full"]
      and tab.count(css(".needed")) == 0
  })
}
