import test_tabs { css }
import server/scenarios { wait }
import ./helpers { confirming, put_on_sale, revise, toad }
import ./main { play }
import ./scenes { Crowd, crowd, two_sets_sold }
import ./sets

test "a viewer owes for their own confirmed figures, at the prices that they claimed"
    with scenarios, test_tabs {
  play(() => {
    Crowd { host, ann, cy, id, .. } = two_sets_sold()
    revise(host, id, it => { it.figures[0].price = 500 })
    tab = cy.open_tab("/claims")
    expect tab.is_visible("You owe ¥168.50")
    expect tab.texts(css(".order h3")) == ["Forest Friends, set 2", "Forest Friends, set 1"]
    expect tab.texts(css(".order p")) == ["Toad · ¥20", "Fox · ¥89", "Owl · ¥59.50"]
    expect tab.texts(css(".order .badge")) == ["¥20 to pay", "¥148.50 to pay"]
    expect not tab.has_text(css("main"), "Withdraw")

    // Ann's two claims that are still waiting cost her nothing yet.
    expect ann.open_tab("/claims").is_visible("You owe ¥89")
  })
}

test "nobody owes for a figure that the studio took" with scenarios {
  play(() => {
    Crowd { host, id, .. } = crowd()
    host.send(Server.sets.fill_gap(id, toad, 2, 30))
    host.send(confirming(id, 2, [4, 5, 9]))
    expect host.send(Server.orders.mine()).orders.is_empty()
  })
}

test "a viewer who is watching sees their claim turn into a confirmed figure"
    with scenarios, test_tabs {
  play(() => {
    Crowd { host, ann, id, .. } = crowd()
    (tab, other) = (ann.open_tab("/listings/{id}"), ann.open_tab("/listings/{put_on_sale(host)}"))
    host.send(Server.sets.fill_gap(id, toad, 2, 30))
    host.send(confirming(id, 2, [4, 5, 9]))
    wait(5s)
    expect tab.texts(css(".confirmed p")) == ["Fox · set 2 · ¥89"]
    expect tab.texts(css(".waiting p")) == ["Owl · set 3 · ¥59.50", "Fox · set 4 · ¥89"]
    expect other.count(css("aside li")) == 0
  })
}

// A server gave out these two ids among its first 3,100.
test "two viewers whose hashes begin alike have different buyer codes" {
  expect buyer_code("m066497a3e6acf8dfcfd905eb3262930c")
    != buyer_code("m066497a3efc1303c62af68417b17cde6")
}

test "nobody in a large audience shares a buyer code" {
  var codes = Set<Text>()
  for number in 0..30_000 { expect codes.add(buyer_code("m{number.hex(32)}")) }
}

// People save their code in their payment app, so a new release mustn't give them another.
expect buyer_code("m066497a3e6acf8dfcfd905eb3262930c") == "0D9FAF-19381E"
