import test_tabs { css, role }
import server/scenarios { becomes_true, wait }
import ./account { joined, signed_in }
import ./claims
import ./helpers {
  claim_figure, confirming, forest, fox, line_sizes, owl, put_on_sale, revise, seen, tie, toad,
}
import ./listings
import ./main { play }
import ./promotions
import ./scenes { Crowd, crowd, tied_sale }
import ./sets

test "the shop lists what's on sale, newest first, and what each needs" with scenarios, test_tabs {
  play(() => {
    tab = joined("ed").open_tab("/")
    expect tab.has_text(css("main"), "Nothing is on sale right now.")

    Crowd { host, .. } = crowd()
    _ = host.send(Server.listings.add(catalog.Details { ..forest(), title: "Secret" }))
    _ = put_on_sale(host, catalog.Details { ..forest(), title: "Pond Pals", stock: 1 })
    wait(5s)
    expect tab.texts(css(".sale h2")) == ["Pond Pals", "Forest Friends"]
    expect tab.texts(css(".from")) == ["3 characters, from ¥30", "3 characters, from ¥30"]
    expect tab.texts(css(".needs"))
      == ["Set 1 is waiting for its first claim", "Set 2 still needs Toad"]
    expect tab.texts(css(".tally")) == ["0 of 1 set confirmed", "1 of 5 sets confirmed"]
    expect tab.count(css(".meter span")) == 6 and tab.count(css(".meter .taken")) == 2
  })
}

test "a viewer sees each price, the set that a claim would get, and what their sets lack"
    with scenarios, test_tabs {
  play(() => {
    tab = crowd().ann.open_tab("/")
    tab.click("Forest Friends")
    expect tab.texts(css(".offer .price")) == ["¥89", "¥59.50", "¥30"]
    expect tab.texts(css(".offer button")) == ["At your limit", "Claim in set 4", "Claim in set 2"]
    expect tab.is_disabled("Claim Fox") and tab.texts(css(".needed h3")) == ["Toad"]
    expect tab.texts(css(".waiting p"))
      == ["Fox · set 2 · ¥89", "Owl · set 3 · ¥59.50", "Fox · set 4 · ¥89"]
    expect tab.texts(css(".waiting small"))
      == ["Set 2 needs Toad", "Set 3 needs Toad", "Set 4 needs Owl and Toad"]

    tab.click("Claim Toad")
    expect tab.is_visible("Your claim on Toad is in set 2.")
    expect tab.texts(css(".waiting small"))[0] == "Full, and waiting for the host"
    expect tab.texts(css(".needs")) == ["Set 3 still needs Toad"]
    expect tab.texts(css(".tally")) == ["1 of 5 sets confirmed · 1 full and waiting for the host"]
  })
}

test "withdrawing moves later claims forward on everyone's screen" with scenarios, test_tabs {
  play(() => {
    Crowd { ann, bo, id, .. } = crowd()
    (anns, bos) = (ann.open_tab("/listings/{id}"), bo.open_tab("/listings/{id}"))
    anns.click("Withdraw Fox from set 2")
    anns.click("Keep it")
    expect anns.count(css(".waiting li")) == 3
    anns.click("Withdraw Fox from set 2")
    anns.click("Withdraw my claim")
    expect anns.texts(css(".waiting p")) == ["Fox · set 3 · ¥89", "Owl · set 3 · ¥59.50"]
    expect becomes_true(
      5s,
      () => bos.texts(css(".waiting p")) == ["Fox · set 2 · ¥89", "Owl · set 2 · ¥59.50"],
    )
  })
}

test "a viewer who is beaten to a set is told which one they got" with scenarios, test_tabs {
  play(() => {
    Crowd { bo, cy, id, .. } = crowd()
    tab = cy.open_tab("/listings/{id}")
    tab.set_network(:late_request(2s))
    tab.click("Claim Toad")
    expect claim_figure(bo, id, toad) == 2
    expect becomes_true(5s, () => tab.is_visible("Your claim on Toad is in set 3."))
  })
}

test "one press makes one claim, whatever the network does" with scenarios, test_tabs {
  play(() => {
    Crowd { cy, id, .. } = crowd()
    tab = cy.open_tab("/listings/{id}")
    tab.set_network(each(:lost_request(1), :lost_reply(1), :repeat(5s)))
    tab.click("Claim Toad")
    wait(45s)
    expect tab.texts(css(".waiting p")) == ["Toad · set 2 · ¥30"]
  })
}

test "a withdrawal that arrives after the confirmation is refused in words"
    with scenarios, test_tabs {
  play(() => {
    Crowd { host, ann, id, .. } = crowd()
    host.send(Server.sets.fill_gap(id, toad, 2, 30))
    tab = ann.open_tab("/listings/{id}")
    tab.click("Withdraw Fox from set 2")
    tab.set_network(:late_request(2s))
    tab.click("Withdraw my claim")
    host.send(confirming(id, 2, [4, 5, 9]))
    expect becomes_true(
      5s,
      () => tab.has_text(css("body"), "Set 2 has been confirmed, so nobody can withdraw from it."),
    )
  })
}

test "a claim keeps its price, and the buttons follow the stock and a pause"
    with scenarios, test_tabs {
  play(() => {
    Crowd { host, bo, id, .. } = crowd()
    revise(host, id, it => {
      it.figures[0].price = 120
      it.stock = 4
    })

    tab = bo.open_tab("/listings/{id}")
    expect tab.texts(css(".offer .price"))[0] == "¥120" and tab.is_visible("Fox · set 3 · ¥89")
    expect tab.texts(css(".offer button")) == ["All claimed", "Claim in set 4", "Claim in set 2"]
    host.send(Server.listings.pause(seen(host, id)))
    expect becomes_true(5s, () => tab.texts(css(".offer button")) == ["Closed", "Closed", "Closed"])
  })
}

test "My claims has a viewer's own, under each listing, with their total"
    with scenarios, test_tabs {
  play(() => {
    Crowd { host, bo, cy, .. } = crowd()
    pond = put_on_sale(host, catalog.Details { ..forest(), title: "Pond Pals" })
    _ = claim_figure(bo, pond, toad)
    tab = bo.open_tab("/claims")
    expect tab.texts(css("main h3 a")) == ["Pond Pals", "Forest Friends"]
    expect tab.texts(css(".waiting p"))
      == ["Toad · set 1 · ¥30", "Owl · set 2 · ¥59.50", "Fox · set 3 · ¥89"]
    expect tab.has_text(css("main"), "These come to ¥178.50,")
    expect cy.open_tab("/claims").has_text(css("main"), "You have no claims waiting.")
  })
}

test "no set is said to need figures once every set in stock is full" with scenarios, test_tabs {
  play(() => {
    ann = joined("ann")
    id = put_on_sale(signed_in("admin"), catalog.Details { ..forest(), stock: 1 })
    for figure in [fox, owl, toad] { _ = claim_figure(ann, id, figure) }
    tab = ann.open_tab("/listings/{id}")
    expect tab.texts(css(".needs")) == ["Every set in stock is full"]
      and tab.count(css(".needed")) == 0
  })
}

test "a viewer picks a partner, and sees both prices, the total and both sets first"
    with scenarios, test_tabs {
  play(() => {
    Crowd { host, cy, id, .. } = tied_sale()
    host.send(Server.promotions.start(id, fox, "Lovely!", none))
    tab = cy.open_tab("/listings/{id}")
    expect tab.texts(css(".comes-with")) == ["Comes with Owl or Toad", "Comes with Owl or Toad"]
    tab.click(each("Claim Fox", "Claim the host's pick, Fox"))
    expect tab.texts(css(".half"))
      == ["Fox · set 2 · ¥89", "Owl · set 2 · ¥59.50", "Toad · set 1 · ¥30"]
    expect tab.has_text(css("dialog"), "Once either is confirmed, you can't withdraw the other.")
    expect tab.is_disabled("Claim both")
    tab.click(role(:radio, "Owl"))
    expect tab.is_visible("Claim both for ¥148.50")
    tab.click(role(:radio, "Toad"))
    tab.click("Claim both for ¥119")
    expect tab.is_visible("Your claim on Fox is in set 2, and Toad is in set 1.")
    expect tab.count(css("dialog")) == 0
    expect tab.texts(css(".waiting p")) == ["Toad · set 1 · ¥30", "Fox · set 2 · ¥89"]
    expect tab.texts(css("#set-1 .badge")) == ["Full"]
  })
}

test "a pair that has changed since it was shown is refused in words" with scenarios, test_tabs {
  play(() => {
    Crowd { host, cy, id, .. } = tied_sale()
    tab = cy.open_tab("/listings/{id}")
    tab.click("Claim Fox")
    tab.click(role(:radio, "Toad"))
    refusal: Str = match each(0..3) {
      0 => {
        revise(host, id, it => { it.figures[2].price = 45 })
        "Toad now costs ¥45."
      }
      1 => {
        tie(host, id, fox, [owl])
        "Toad is no longer offered with Fox."
      }
      else => {
        _ = (claim_figure(cy, id, toad), claim_figure(cy, id, toad))
        "You can have only 2 claims waiting on Toad."
      }
    }

    wait(5s)
    tab.click("Claim both for ¥119")
    expect tab.has_text(css("body"), refusal) and line_sizes(host, id)[0] == 1
  })
}

test "the listing offers just the partners that are left" with scenarios, test_tabs {
  play(() => {
    Crowd { host, bo, cy, di, id, .. } = tied_sale()
    revise(host, id, it => { it.stock = 2 })
    _ = claim_figure(bo, id, owl)
    tab = cy.open_tab("/listings/{id}")
    expect tab.texts(css(".comes-with")) == ["Comes with Toad"]
    tab.click("Claim Fox")
    expect tab.count(css("label.half")) == 1 and tab.is_enabled("Claim both for ¥119")
    tab.click("Cancel")

    _ = (claim_figure(di, id, toad), claim_figure(di, id, toad))
    expect becomes_true(5s, () => tab.count(css(".comes-with")) == 0)
    tab.click("Claim Fox")
    expect tab.is_visible("Your claim on Fox is in set 2.")
  })
}

test "a partner that the viewer has enough of can't be picked" with scenarios, test_tabs {
  play(() => {
    Crowd { cy, id, .. } = tied_sale()
    _ = (claim_figure(cy, id, toad), claim_figure(cy, id, toad))
    tab = cy.open_tab("/listings/{id}")
    tab.click("Claim Fox")
    expect tab.is_disabled(role(:radio, "Toad")) and tab.is_checked(role(:radio, "Owl"))
    expect tab.texts(css(".half"))[2] == "Toad · at your limit · ¥30"
  })
}

test "one press claims one pair, whatever the network does" with scenarios, test_tabs {
  play(() => {
    Crowd { host, cy, id, .. } = tied_sale()
    tab = cy.open_tab("/listings/{id}")
    tab.click("Claim Fox")
    tab.click(role(:radio, "Toad"))
    tab.set_network(each(:lost_request(1), :lost_reply(1), :repeat(5s)))
    tab.click("Claim both for ¥119")
    wait(45s)
    expect line_sizes(host, id) == [2, 1, 1] and tab.count(css("dialog")) == 0
  })
}

test "an open dialog follows the sets but keeps its prices, and closes if it's refused"
    with scenarios, test_tabs {
  play(() => {
    Crowd { host, cy, di, id, .. } = tied_sale()
    revise(host, id, it => { (it.stock, it.limit) = (2, 3) })
    tab = cy.open_tab("/listings/{id}")
    tab.click("Claim Fox")
    tab.click(role(:radio, "Owl"))
    _ = claim_figure(di, id, owl)
    revise(host, id, it => { it.figures[2].price = 20 })
    wait(5s)
    expect tab.texts(css("label.half")) == ["Owl · all claimed · ¥59.50", "Toad · set 1 · ¥30"]
    tab.click("Claim both for ¥148.50")
    expect tab.is_visible("Owl has been claimed in every set that's in stock.")
    expect tab.count(css("dialog")) == 0 and cy.send(Server.claims.mine()).is_empty()

    tab.click("Claim Fox")
    expect tab.texts(css("legend, label.half")) == ["Its partner", "Toad · set 1 · ¥20"]
    expect tab.is_enabled("Claim both for ¥109")
  })
}

test "a list of more than five names is cut short" with scenarios, test_tabs {
  play(() => {
    (host, ann, bo) = (signed_in("admin"), joined("ann"), joined("bo"))
    var details = catalog.Details { ..forest(), stock: 50, limit: 3 }
    others: [(Int, catalog.FigureName)] = [(44, "Newt"), (55, "Vole"), (66, "Hare"), (77, "Mole")]
    for (figure_id, name) in others {
      details.figures.push(catalog.Figure { id: figure_id, name, price: 9, color: :gray })
    }

    id = put_on_sale(host, details)
    tie(host, id, fox, [owl, toad, 44, 55, 66, 77])
    _ = claim_figure(ann, id, owl)
    tab = ann.open_tab("/listings/{id}")
    expect tab.is_visible("Comes with Owl, Toad, Newt, Vole or one of 2 more")
    expect tab.is_visible("Set 1 needs Fox, Toad, Newt, Vole and 2 more")

    tie(host, id, fox, [owl, toad, 44, 55, 66])
    _ = claim_figure(bo, id, 77)
    wait(5s)
    expect tab.is_visible("Comes with Owl, Toad, Newt, Vole or Hare")
    expect tab.is_visible("Set 1 needs Fox, Toad, Newt, Vole and Hare")
  })
}
