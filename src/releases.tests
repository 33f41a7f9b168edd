import test_tabs { css }
import server/scenarios { becomes_true, kill, start, wait }
import ./claims
import ./helpers {
  change_to, claim_figure, claim_pair, confirming, fox, line_sizes, orders_of, owl, seen,
  takings_of, tie, toad,
}
import ./listings
import ./main { play }
import ./people { invited }
import ./promotions
import ./scenes { Crowd, crowd, tied_sale, toad_held, usual_sets }
import ./sets
import ./shop

test "a host releases a claim, and only its viewer is told" with scenarios, test_tabs {
  play(() => {
    Crowd { host, ann, bo, id, .. } = crowd()
    (desk, tab) = (host.open_tab("/studio/listings/{id}"), ann.open_tab("/listings/{id}"))
    expect not tab.is_visible("Release Fox from set 2")
    expect bo.send(Server.releases.release(id, 4)) fails e and e.kind is :forbidden
    desk.click("Release Fox from set 2")
    expect desk.is_visible("Release @\u{2068}ann\u{2069}'s claim on Fox?")
    desk.click("Release it")
    expect desk.texts(css("#set-2 .taker")) == ["@bo", "@bo", "No taker"]

    news = "The host released your claim on Fox, from Forest Friends. You owe nothing for that."
    expect becomes_true(5s, () => tab.is_visible(news))
    expect bo.send(Server.releases.mine()).is_empty()
    tab.click("Got it")
    expect not tab.is_visible(news)
  })
}

test "a release from the middle of a line takes out just that claim" with scenarios {
  play(() => {
    Crowd { host, ann, bo, id, .. } = crowd()
    host.send(Server.releases.release(id, 6))
    expect ann.send(Server.claims.mine()).map(it => (it.ticket, it.set)) == [(4, 2), (8, 3), (7, 3)]
    expect bo.send(Server.claims.mine()).map(it => (it.ticket, it.set)) == [(5, 2)]
    expect bo.send(Server.releases.mine()).map(it => it.names.join(", ")) == ["Fox"]
    expect ann.send(Server.releases.mine()).is_empty()
  })
}

test "a release doesn't hit the claim that has moved into its place" with scenarios, test_tabs {
  play(() => {
    Crowd { host, ann, id, .. } = crowd()
    desk = host.open_tab("/studio/listings/{id}")
    desk.click("Release Fox from set 2")
    ann.send(Server.claims.withdraw(id, 4))
    wait(5s)
    desk.click("Release it")
    expect desk.has_text(css("body"), "That claim has already gone.")
    expect desk.texts(css("#set-2 .taker"))[0] == "@bo"
  })
}

test "the studio can give way to a viewer, but not in a confirmed set" with scenarios, test_tabs {
  play(() => {
    Crowd { host, cy, id, .. } = crowd()
    host.send(Server.sets.fill_gap(id, toad, 2, 30))
    expect claim_figure(cy, id, toad) == 3
    host.send(Server.releases.release(id, 9))
    expect cy.send(Server.claims.mine()).map(it => it.set) == [2]

    expect host.send(Server.releases.release(id, 1)) fails e
      and e.message.starts_with("Set 1 has been confirmed")
    desk = host.open_tab("/studio/listings/{id}")
    desk.click("Confirmed (1)")
    expect desk.is_visible("Set 1") and not desk.is_visible("Release Fox from set 1")
  })
}

test "ending a sale releases what's waiting, and keeps what's confirmed" with scenarios, test_tabs {
  play(() => {
    Crowd { host, ann, cy, id, .. } = crowd()
    host.send(Server.promotions.start(id, toad, "Last one!", 20))
    expect ann.send(Server.releases.end_sale(seen(host, id), 0)) fails e and e.kind is :forbidden
    desk = host.open_tab("/studio/listings/{id}")
    desk.click("End sale")
    desk.click("Release and end")
    expect desk.is_visible("Open sets (0)") and desk.is_visible("Confirmed (1)")

    tab = ann.open_tab("/")
    expect tab.count(css(".sale")) == 0
    expect tab.texts(css(".release p"))
      == ["The sale of Forest Friends ended before you got Fox and Owl. You owe nothing for that."]
    expect cy.send(Server.releases.mine()).is_empty()
    expect claim_figure(ann, id, fox) fails e and e.message.contains("isn't taking claims")
    expect host.send(Server.sets.fill_gap(id, toad, 2, 30)) fails e
      and e.message == "This listing isn't on sale."

    desk.click("Take claims again")
    expect claim_figure(cy, id, fox) == 2 and cy.send(Server.shop.sale(id)).offers[2].price == 30
  })
}

test "a sale doesn't end on a full set that the host wasn't warned of" with scenarios, test_tabs {
  play(() => {
    Crowd { host, cy, id, .. } = crowd()
    desk = host.open_tab("/studio/listings/{id}")
    desk.click("End sale")
    _ = claim_figure(cy, id, toad)
    wait(5s)
    desk.click("Release and end")
    expect desk.has_text(css("body"), "Another set has just filled.")
    desk.click("End sale")
    expect desk.has_text(css("dialog"), "including 1 full set.")
    desk.click("Release and end")
    expect desk.is_visible("This sale has ended")
  })
}

test "releasing either half takes out both, even once the tie has gone" with scenarios, test_tabs {
  play(() => {
    Crowd { host, di, id, .. } = tied_sale()
    _ = claim_pair(di, id, fox, toad)
    tie(host, id, fox, [])
    (button, names) =
      each(("Release Fox from set 2", "Fox and Toad"), ("Release Toad from set 1", "Toad and Fox"))
    desk = host.open_tab("/studio/listings/{id}")
    desk.click(button)
    expect desk.is_visible("Release @\u{2068}di\u{2069}'s claims on both {names}?")
    desk.click("Release both")
    expect line_sizes(host, id) == [1, 1, 0]
    expect di.open_tab("/").texts(css(".release p")) == [
      "The host released your claims on {names}, from Forest Friends. You owe nothing for that.",
    ]
  })
}

test "the studio keeps a held partner for good, and the host is asked again if there's a new one"
    with scenarios, test_tabs {
  play(() => {
    Crowd { host, cy, id, .. } = tied_sale()
    (other_host, _) = invited("hua", :host)
    _ = claim_pair(cy, id, fox, toad)
    desk = host.open_tab("/studio/listings/{id}")
    (button, accept, accept_again, news) = each(
      (
        "End sale",
        "Release and end",
        "Release and end",
        "The sale of Forest Friends ended before you got Fox.",
      ),
      (
        "Release Fox from set 2",
        "Release both",
        "Release it",
        "The host released your claim on Fox, from Forest Friends.",
      ),
    )

    desk.click(button)
    expect not desk.has_text(css("dialog"), "will keep")
    other_host.send(confirming(id, 1, [1, 2, 4]))
    wait(each(0s, 5s))
    desk.click(accept)
    expect desk.has_text(css("dialog"), "studio will keep 1 figure, worth ¥30")
    expect not desk.has_text(css("dialog"), "full set") and line_sizes(host, id) == [1, 0, 0]
    desk.click(accept_again)

    expect cy.open_tab("/claims").texts(css(".release p"))
      == ["{news} The studio keeps the Toad that it was holding for you. You owe nothing for that."]
    expect orders_of(cy).is_empty() and cy.send(Server.claims.mine()).is_empty()
    expect takings_of(host, id) == [(2, 148.5), (0, 0), (0, 0), (1, 30)]
    desk.click("Confirmed (1)")
    expect desk.texts(css("#set-1 .taker")) == ["@ann", "@bo", "@cy"]
    expect desk.texts(css("#set-1 .slot .badge")) == ["Kept"]

    kill()
    start([])
    host.send(Server.listings.open(seen(host, id)))
    expect claim_figure(cy, id, fox) fails e and e.message.contains("comes with a partner")
    expect claim_pair(cy, id, fox, owl) == (2, 2)
    host.send(Server.sets.fill_gap(id, toad, 2, 30))
    host.send(confirming(id, 2, [5, 6, 7]))
    expect orders_of(cy) == [(2, 148.5)]
    expect takings_of(host, id) == [(4, 297), (0, 0), (0, 0), (2, 60)]
  })
}

test "a host who is asked again is told of the partner that the pair has now"
    with scenarios, test_tabs {
  play(() => {
    Crowd { host, bo, cy, id, .. } = tied_sale()
    (other_host, _) = invited("hua", :host)
    _ = claim_pair(cy, id, fox, toad)
    desk = host.open_tab("/studio/listings/{id}")
    desk.click("Release Fox from set 2")
    expect desk.is_visible("Release @\u{2068}cy\u{2069}'s claims on both Fox and Toad?")

    bo.send(Server.claims.withdraw(id, 2))
    _ = (change_to(cy, id, (3, 4), owl), claim_figure(bo, id, toad))
    other_host.send(confirming(id, 1, [1, 5, 6]))
    desk.click("Release both")
    expect desk.has_text(
      css("dialog"),
      "Its partner, Owl, is held, so the studio will keep 1 figure, worth ¥59.50.",
    )
    desk.click("Release it")
    expect takings_of(host, id)[3] == (1, 59.5)
  })
}

test "the host is asked just once about a partner that was already held" with scenarios, test_tabs {
  play(() => {
    Crowd { host, id, .. } = toad_held()
    desk = host.open_tab("/studio/listings/{id}")
    (button, accept) =
      each(("End sale", "Release and end"), ("Release Fox from set 2", "Release it"))
    desk.click(button)
    expect desk.has_text(css("dialog"), "studio will keep 1 figure, worth ¥30")
    desk.click(accept)
    expect desk.count(css("dialog")) == 0 and takings_of(host, id)[3] == (1, 30)
  })
}

test "the studio keeps no more figures than the host was told, and no more value" with scenarios {
  play(() => {
    Crowd { host, id, .. } = toad_held()
    for shown in [Tally { figures: 0, value: 30 }, Tally { figures: 1, value: 29.99 }] {
      expect host.send(Server.releases.release(id, 3, shown)) fails e and e.code == "keeps_more"
      expect host.send(Server.releases.end_sale(seen(host, id), 0, shown)) fails e
        and e.code == "keeps_more"
    }

    host.send(Server.releases.end_sale(seen(host, id), 0, Tally { figures: 2, value: 60 }))
  })
}

test "a viewer gets one notice when a sale ends with two of their partners held"
    with scenarios, test_tabs {
  play(() => {
    Crowd { host, ann, bo, cy, id, .. } = usual_sets(0)
    for _ in 0..2 { _ = (claim_figure(ann, id, fox), claim_figure(bo, id, owl)) }
    tie(host, id, fox, [toad])
    for _ in 0..2 { _ = claim_pair(cy, id, fox, toad) }
    host.send(confirming(id, 1, [1, 2, 6]))
    host.send(confirming(id, 2, [3, 4, 8]))
    desk = host.open_tab("/studio/listings/{id}")
    desk.click("End sale")
    expect desk.has_text(css("dialog"), "The studio will keep 2 figures, worth ¥60,")
    desk.click("Release and end")
    expect cy.open_tab("/claims").texts(css(".release p")) == [
      "The sale of Forest Friends ended before you got Fox. The studio keeps the Toad that it was holding for you. You owe nothing for that.",
    ]
    expect takings_of(host, id) == [(4, 297), (0, 0), (0, 0), (2, 60)]
  })
}
