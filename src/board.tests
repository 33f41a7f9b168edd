import test_tabs { css }
import server/scenarios { becomes_true }
import ../share/catalog
import ./account { joined, joined_as, signed_in }
import ./claims
import ./desk
import ./helpers { claim_figure, forest, fox, put_on_sale, toad }
import ./main { play }
import ./people { set_disabled_by }
import ./releases
import ./scenes { Crowd, crowd }
import ./sets

test "each set shows who has each figure, and the gaps" with scenarios, test_tabs {
  play(() => {
    Crowd { host, ann, id, .. } = crowd()
    host.send(Server.sets.fill_gap(id, toad, 2, 30))
    tab = ann.open_tab("/listings/{id}")
    expect tab.texts(css(".tray h3")) == ["Set 2", "Set 3", "Set 4"]
    expect tab.texts(css(".tray .badge")) == ["Full", "Needs 1", "Needs 2"]
    expect tab.texts(css("#set-2 .name")) == ["Fox", "Owl", "Toad"]
    expect tab.texts(css(".taker"))
      == ["You", "@bo", "Studio", "@bo", "You", "No taker", "You", "No taker", "No taker"]
    expect tab.texts(css(".gap .name")) == ["Toad", "Owl", "Toad"]

    ann.send(Server.claims.withdraw(id, 4))
    expect becomes_true(5s, () => tab.is_visible("Open sets (2)"))
    expect tab.texts(css(".taker")) == ["@bo", "@bo", "Studio", "You", "You", "No taker"]

    tab.click("Confirmed (1)")
    expect tab.texts(css(".tray h3")) == ["Set 1"]
      and tab.texts(css(".taker")) == ["@cy", "@cy", "@bo"]
  })
}

test "a long board comes in pages, and an empty one says so" with scenarios, test_tabs {
  play(() => {
    ann = joined("ann")
    id = put_on_sale(signed_in("admin"), catalog.Details { ..forest(), stock: 9, limit: 9 })
    tab = ann.open_tab("/listings/{id}")
    expect tab.is_visible("No claims are waiting.")

    for _ in 0..8 { _ = claim_figure(ann, id, fox) }
    expect becomes_true(5s, () => tab.is_visible("Open sets (8)"))
    tab.click(css(".board nav button", text: "2"))
    expect tab.texts(css(".tray h3")) == ["Set 7", "Set 8"]
    expect ann.send(Server.board.trays(id, :open, Int.max_value())).page == 2
    expect ann.send(Server.board.trays(id, :open, -1)).page == 1
  })
}

// You is a Chinese surname, so this needs no ill will.
test "a viewer's name doesn't pass for the reader, the studio or a gap" with scenarios, test_tabs {
  play(() => {
    Crowd { cy, id, .. } = crowd()
    name: Text = each("You", "Studio", "No taker", "You\u{200b}")
    _ = claim_figure(joined_as("ed", name), id, toad)
    expect cy.open_tab("/listings/{id}").texts(css("#set-2 .taker"))[2] == "@{name}"
  })
}

test "a host who releases a viewer's claim isn't told that it's the studio's"
    with scenarios, test_tabs {
  play(() => {
    Crowd { host, id, .. } = crowd()
    _ = claim_figure(joined_as("ed", "the studio"), id, toad)
    desk = host.open_tab("/studio/listings/{id}")
    desk.click("Release Toad from set 2")
    expect desk.is_visible("Release @\u{2068}the studio\u{2069}'s claim on Toad?")
  })
}

test "a host tells two viewers of one name apart by their buyer codes" with scenarios, test_tabs {
  play(() => {
    Crowd { host, ann, bo, id, .. } = crowd()
    host.send(Server.releases.release(id, 6))
    host.send(Server.releases.release(id, 8))
    namesake = joined_as("ed", "ann")
    expect claim_figure(namesake, id, fox) == 3
    codes = [ann, namesake].map(viewer => copy viewer.open_tab("/claims").texts(css(".code"))[0])
    expect codes[0] != codes[1]

    (desk, people) = (host.open_tab("/studio/listings/{id}"), host.open_tab("/people"))
    for (set, email, code) in [
      (2, "ann@example.com", codes[0][..]),
      (3, "ed@example.com", codes[1][..]),
    ] {
      expect desk.texts(css("#set-{set} .slot:first-child :is(.taker, .code)")) == ["@ann", code]
      desk.click("Release Fox from set {set}")
      expect desk.has_text(css("dialog"), "The claim has the buyer code {code}.")
      desk.click("Cancel")
      expect people.texts(css(".list li")).any(row => row.contains(email) and row.contains(code))

      for shelf in Shelf.all {
        expect not bo.post_call(Server.board.trays(id, shelf, 1)).contains(code)
      }
    }

    expect bo.send(Server.desk.trays(id, :open, 1)) fails e and e.kind is :forbidden
    for reader in [bo, host] {
      expect reader.open_tab("/listings/{id}").count(css(".code")) == 0
    }
  })
}

test "a disabled viewer's claims stay in line, and only the studio's screen marks them"
    with scenarios, test_tabs {
  play(() => {
    Crowd { host, bo, cy, id, .. } = crowd()
    _ = claim_figure(cy, id, toad)
    (desk, bos_board) =
      (host.open_tab("/studio/listings/{id}"), bo.send(Server.board.trays(id, :open, 1)))
    set_disabled_by(host, "ann", true)
    expect becomes_true(
      5s,
      () => desk.texts(css(".tray .slot .badge")) == ["Disabled", "Disabled", "Disabled"],
    )
    expect desk.texts(css(".tray .slot:has(.badge) .name")) == ["Fox", "Owl", "Fox"]
    expect desk.texts(css(".ready .slot:has(.badge) :is(.name, .taker, .badge)"))
      == ["Fox", "@ann", "Disabled"]
    expect bo.send(Server.board.trays(id, :open, 1)) == bos_board
    expect bo.open_tab("/listings/{id}").texts(css("#set-2 .slot"))[0] == "Fox @ann"

    set_disabled_by(host, "ann", false)
    expect becomes_true(5s, () => desk.count(css(".slot .badge")) == 0)
  })
}
