import test_tabs { css }
import server/scenarios { TestClient, kill, start, wait }
import ../share/catalog { Figure }
import ./account { joined, signed_in }
import ./claims
import ./helpers {
  claim_figure, claim_pair, forest, fox, line_sizes, owl, put_on_sale, revise, seen, tie, toad,
}
import ./listings
import ./main { play }
import ./releases
import ./scenes { Crowd, tied_sale, usual_sets }
import ./sets
import ./shop

// Each character's partners.
fn ties_of(host: TestClient, id: Str) -> List<List<Int>> {
  host.send(Server.shop.sale(id)).offers.map(offer => copy offer.partner_ids)
}

test "no character is both tied and a partner, and only a host changes a tie" with scenarios {
  play(() => {
    (host, ann) = (signed_in("admin"), joined("ann"))
    id = put_on_sale(host)
    tie(host, id, fox, [owl, toad])
    expect tie(host, id, toad, [owl]) fails e
      and e.message == "Toad is a partner, so it can't be tied."
    expect tie(host, id, fox, [fox]) fails e and e.message == "Fox can't be tied to itself."
    expect tie(host, id, fox, [owl, 0]) fails e and e.kind is :not_found
    expect tie(ann, id, fox, [owl]) fails e and e.kind is :forbidden
    expect tie(ann, id, fox, []) fails e and e.kind is :forbidden
    expect ties_of(host, id) == [[owl, toad], [], []]

    tie(host, id, fox, [toad, toad])
    expect tie(host, id, owl, [fox]) fails e
      and e.message == "Fox is tied, so it can't be a partner."
    tie(host, id, owl, [toad])
    expect ties_of(host, id) == [[toad], [toad], []]
  })
}

test "a character that's deleted from a draft leaves its ties" with scenarios {
  play(() => {
    host = signed_in("admin")
    id = host.send(Server.listings.add(forest()))
    newt = Figure { id: 44, name: "Newt", price: 9, color: :red }
    tie(host, id, fox, [owl, toad])
    revise(host, id, it => { _ = it.figures.pop() })
    expect ties_of(host, id) == [[owl], []]

    // The tie goes with its last partner, so the fox can be a partner.
    revise(host, id, it => { it.figures[1] = newt })
    tie(host, id, newt.id, [fox])
    expect ties_of(host, id) == [[], [fox]]

    // It goes with its character too, and no old tie comes back with an old id.
    revise(host, id, it => { it = forest() })
    expect ties_of(host, id) == [[], [], []]
    tie(host, id, fox, [toad])
  })
}

test "a tie lasts through an edit, the end of the sale and a restart" with scenarios {
  play(() => {
    host = signed_in("admin")
    id = host.send(Server.listings.add(forest()))
    tie(host, id, fox, [toad])
    host.send(Server.listings.open(seen(host, id)))
    revise(host, id, it => { it.limit = 1 })
    host.send(Server.releases.end_sale(seen(host, id), 0))
    kill()
    start([])
    host.send(Server.listings.open(seen(host, id)))
    expect ties_of(host, id) == [[toad], [], []]
  })
}

test "the host ties a character in a draft, changes the tie and removes it"
    with scenarios, test_tabs {
  play(() => {
    host = signed_in("admin")
    id = host.send(Server.listings.add(forest()))
    tab = host.open_tab("/studio/listings/{id}")
    tab.type("Character to tie", "Owl")
    tab.click("Choose partners")
    expect tab.texts(css("dialog label")) == ["Fox · ¥89", "Toad · ¥30"]
    for partner in ["Toad · ¥30", "Fox · ¥89"] { tab.click(partner) }
    tab.click("Save tie")
    expect tab.texts(css(".ties p")) == ["Owl comes with Fox or Toad"]
    expect not tab.is_visible("Choose partners")

    tab.click("Change the tie on Owl")
    tab.click("Fox · ¥89")
    tab.click("Save tie")
    expect tab.texts(css(".ties p")) == ["Owl comes with Toad"]
    tab.click("Choose partners")
    expect tab.is_visible("Tie Fox") and tab.texts(css("dialog label")) == ["Toad · ¥30"]
    tab.click("Cancel")

    tab.click("Change the tie on Owl")
    tab.click("Remove tie")
    expect tab.count(css(".ties li")) == 0 and ties_of(host, id) == [[], [], []]
  })
}

test "a host doesn't undo a tie that she hasn't seen" with scenarios {
  play(() => {
    host = signed_in("admin")
    id = put_on_sale(host)
    tie(host, id, fox, [owl])
    expect host.send(Server.ties.set(id, fox, Edit.of(List<Int>(), [toad]))) fails e
      and e.code == "changed_elsewhere"
  })
}

test "a viewer who sells a partner out can't then claim its tied figure alone"
    with scenarios, test_tabs {
  play(() => {
    Crowd { host, ann, bo, id, .. } = usual_sets(0)
    revise(host, id, it => { it.stock = 3 })
    tie(host, id, fox, [toad])
    for _ in 0..3 { _ = claim_figure(ann, id, toad) }
    expect claim_figure(ann, id, fox) fails e
      and e.message == "You can't claim Fox alone while you have a claim waiting on Toad."

    (anns, bos) = (ann.open_tab("/listings/{id}"), bo.open_tab("/listings/{id}"))
    expect anns.is_disabled("Claim Fox")
    expect anns.texts(css(".comes-with"))
      == ["You can't claim this alone while you have a claim waiting on Toad."]
    expect bos.count(css(".comes-with")) == 0
    bos.click("Claim Fox")
    expect bos.is_visible("Your claim on Fox is in set 1.")

    ann.send(Server.claims.withdraw(id, 1))
    expect claim_pair(ann, id, fox, toad) == (2, 3)
  })
}

test "a pause and a new price are both told before a claim that's waiting on a partner"
    with scenarios, test_tabs {
  play(() => {
    Crowd { host, ann, id, .. } = usual_sets(0)
    revise(host, id, it => { it.stock = 2 })
    tie(host, id, fox, [toad])
    for _ in 0..2 { _ = claim_figure(ann, id, toad) }
    host.send(Server.listings.pause(seen(host, id)))
    tab = ann.open_tab("/listings/{id}")
    expect tab.texts(css(".offer button"))[0] == "Closed" and tab.count(css(".comes-with")) == 0
    expect claim_figure(ann, id, fox) fails e
      and e.message == "Forest Friends isn't taking claims right now."

    host.send(Server.listings.open(seen(host, id)))
    wait(5s)
    expect tab.texts(css(".offer button"))[0] == "Not by itself"
    revise(host, id, it => { it.figures[0].price = 99 })
    expect ann.send(Server.claims.make(id, fox, 89)) fails e
      and e.message == "Fox now costs ¥99. Claim it again if you still want it."
    expect ann.send(Server.claims.make(id, fox, 99)) fails e
      and e.message == "You can't claim Fox alone while you have a claim waiting on Toad."
  })
}

test "a confirmed claim on a partner doesn't stop a viewer from claiming alone" with scenarios {
  play(() => {
    Crowd { host, ann, cy, id, .. } = usual_sets(1)
    revise(host, id, it => { it.stock = 2 })
    tie(host, id, fox, [toad])
    _ = claim_figure(ann, id, toad)
    expect claim_figure(cy, id, fox) == 2
  })
}

test "a claim on any partner counts, even as half of a pair, and the studio is unaffected"
    with scenarios {
  play(() => {
    Crowd { host, bo, cy, di, id, .. } = tied_sale()
    revise(host, id, it => { it.stock = 3 })
    _ = claim_pair(cy, id, fox, toad)
    for figure in [owl, owl, toad, toad] { _ = claim_figure(di, id, figure) }
    for (viewer, partners) in [(bo, "Owl"), (cy, "Toad"), (di, "Owl or Toad")] {
      expect claim_figure(viewer, id, fox) fails e and e.message.ends_with(" on {partners}.")
    }

    expect claim_pair(di, id, fox, owl) fails e
      and e.message == "Owl has been claimed in every set that's in stock."
    host.send(Server.sets.fill_gap(id, fox, 3, 89))
    expect line_sizes(host, id) == [3, 3, 3]
  })
}
