import test_tabs { css }
import server/scenarios { becomes_true }
import ./claims
import ./helpers { claim_figure, owl, revise, seen, toad }
import ./listings
import ./main { play }
import ./scenes { Crowd, crowd }
import ./shop

test "a viewer sees a promotion, and keeps its price after it ends" with scenarios, test_tabs {
  play(() => {
    Crowd { host, cy, id, .. } = crowd()
    (desk, tab) = (host.open_tab("/studio/listings/{id}"), cy.open_tab("/"))
    desk.click("Promote Toad")
    desk.type("Message", "救救蟾蜍!")
    desk.type("Lower price, if any", "30")
    desk.click("Start promoting")
    expect desk.is_visible("Go below the usual ¥30, or leave this blank.")
    desk.type("Lower price, if any", "19.9")
    desk.click("Start promoting")
    expect desk.texts(css(".promotions p")) == ["Toad at ¥19.90"]
      and not desk.is_visible("Promote Toad")

    expect becomes_true(5s, () => tab.texts(css(".deal")) == ["Toad for ¥19.90"])
    tab.click("Forest Friends")
    expect tab.texts(css(".spotlight p")) == ["Host's pick: Toad", "救救蟾蜍!", "¥19.90 ¥30"]
    tab.click("Claim the host's pick, Toad")

    desk.click("Stop promoting Toad")
    expect becomes_true(5s, () => tab.count(css(".spotlight")) == 0)
    expect tab.texts(css(".offer .price"))[2] == "¥30" and tab.is_visible("Toad · set 2 · ¥19.90")
    expect cy.send(Server.claims.make(id, toad, 19.9)) fails e
      and e.message.starts_with("Toad now costs ¥30.")
  })
}

test "a claim gets a promotion that its screen didn't show yet" with scenarios {
  play(() => {
    Crowd { host, cy, id, .. } = crowd()
    host.send(Server.promotions.start(id, toad, "Last one!", 20))
    _ = cy.send(Server.claims.make(id, toad, 30))
    expect cy.send(Server.claims.mine()).map(it => it.price) == [20]
  })
}

test "a promotion never raises a price, or holds one down unless it says so" with scenarios {
  play(() => {
    Crowd { host, cy, id, .. } = crowd()
    host.send(Server.promotions.start(id, toad, "Last one!", 20))
    host.send(Server.promotions.start(id, owl, "So wise!", none))
    revise(host, id, it => {
      it.figures[1].price = 70
      it.figures[2].price = 15
    })

    expect cy.send(Server.shop.sale(id)).offers.map(it => it.price) == [89, 70, 15]
  })
}

test "only a host promotes, and a late Stop leaves a newer promotion running" with scenarios {
  play(() => {
    Crowd { host, cy, id, .. } = crowd()
    starting = Server.promotions.start(id, toad, "Last one!", 20)
    ending = Server.promotions.end(id, Seen.of(Promotion {
      figure_id: toad,
      pitch: "Last one!",
      price: 20,
    }))

    expect cy.send(starting) fails e and e.kind is :forbidden
    host.send(starting)
    expect host.send(starting) fails e and e.message == "Toad is already being promoted."
    expect cy.send(ending) fails e and e.kind is :forbidden

    host.send(ending)
    host.send(Server.promotions.start(id, toad, "Even less!", 10))
    expect host.send(ending) fails e and e.code == "changed_elsewhere"
  })
}

test "a promotion outlasts a pause, an edit and the end of another" with scenarios {
  play(() => {
    Crowd { host, cy, id, .. } = crowd()
    host.send(Server.promotions.start(id, toad, "Last one!", 20))
    host.send(Server.promotions.start(id, owl, "So wise!", 50))
    host.send(Server.listings.pause(seen(host, id)))
    revise(host, id, it => { it.stock = 6 })
    host.send(Server.listings.open(seen(host, id)))
    expect cy.send(Server.shop.sale(id)).offers.map(it => it.price) == [89, 50, 20]

    owls = Promotion { figure_id: owl, pitch: "So wise!", price: 50 }
    host.send(Server.promotions.end(id, Seen.of(owls)))
    expect cy.send(Server.shop.sale(id)).offers.map(it => it.price) == [89, 59.5, 20]
  })
}

test "the host is told when a promotion has done its job" with scenarios, test_tabs {
  play(() => {
    Crowd { host, cy, id, .. } = crowd()
    host.send(Server.promotions.start(id, owl, "So wise!", none))
    (desk, done) = (host.open_tab("/studio/listings/{id}"), "It's no longer holding anything up.")
    expect not desk.is_visible(done)
    _ = claim_figure(cy, id, owl)
    expect becomes_true(5s, () => desk.is_visible(done))
  })
}
