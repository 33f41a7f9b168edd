import test_tabs { css }
import server/scenarios { becomes_true }
import ../share/catalog
import ./account { joined, joined_as, signed_in }
import ./claims { claim_figure }
import ./listings { forest, fox, put_on_sale, toad }
import ./main { play }
import ./sets
import ./shop { Crowd, crowd }

test "each set shows who has each figure, and the gaps" with scenarios, test_tabs {
  play(() => {
    Crowd { host, ann, id, .. } = crowd()
    host.send(Server.sets.fill_gap(id, toad, 2, 30))
    tab = ann.open_tab("/listings/{id}")
    expect tab.texts(css(".tray h3")) == ["Set 2", "Set 3", "Set 4"]
    expect tab.texts(css(".tray .badge")) == ["Full", "Needs 1", "Needs 2"]
    expect tab.texts(css("#set-2 .name")) == ["Fox", "Owl", "Toad"]
    expect tab.texts(css(".taker"))
      == ["You", "@bo", "Studio", "@bo", "You", "No taker", "You", "No taker", "No taker"]
    expect tab.texts(css(".gap .name")) == ["Toad", "Owl", "Toad"]

    ann.send(Server.claims.withdraw(id, 4))
    expect becomes_true(5s, () => tab.is_visible("Open sets (2)"))
    expect tab.texts(css(".taker")) == ["@bo", "@bo", "Studio", "You", "You", "No taker"]

    tab.click("Confirmed (1)")
    expect tab.texts(css(".tray h3")) == ["Set 1"]
      and tab.texts(css(".taker")) == ["@cy", "@cy", "@bo"]
  })
}

test "a long board comes in pages, and an empty one says so" with scenarios, test_tabs {
  play(() => {
    ann = joined("ann")
    id = put_on_sale(signed_in("admin"), catalog.Details { ..forest(), stock: 9, limit: 9 })
    tab = ann.open_tab("/listings/{id}")
    expect tab.is_visible("No claims are waiting.")

    for _ in 0..8 { _ = claim_figure(ann, id, fox) }
    expect becomes_true(5s, () => tab.is_visible("Open sets (8)"))
    tab.click(css(".board nav button", text: "2"))
    expect tab.texts(css(".tray h3")) == ["Set 7", "Set 8"]
    expect ann.send(Server.board.trays(id, :open, Int.max_value())).page == 2
    expect ann.send(Server.board.trays(id, :open, -1)).page == 1
  })
}

// You is a Chinese surname, so this needs no ill will.
test "a viewer's name doesn't pass for the reader, the studio or a gap" with scenarios, test_tabs {
  play(() => {
    Crowd { cy, id, .. } = crowd()
    name: Text = each("You", "Studio", "No taker", "You\u{200b}")
    _ = claim_figure(joined_as("di", name), id, toad)
    expect cy.open_tab("/listings/{id}").texts(css("#set-2 .taker"))[2] == "@{name}"
  })
}

test "a host who releases a viewer's claim isn't told that it's the studio's"
    with scenarios, test_tabs {
  play(() => {
    Crowd { host, id, .. } = crowd()
    _ = claim_figure(joined_as("di", "the studio"), id, toad)
    desk = host.open_tab("/studio/listings/{id}")
    desk.click("Release Toad from set 2")
    expect desk.is_visible("Release @the studio's claim on Toad?")
  })
}
