// What viewers type is shown among the shop's own words and prices, which it mustn't reorder.
import calls { Edit }
import test_tabs { css }
import server/scenarios { wait }
import ./account { joined, joined_as, signed_in }
import ./addresses { home, moving_in }
import ./claims { claim_figure, claim_pair }
import ./listings { fox, owl, put_on_sale, toad }
import ./main { play }
import ./people { set_disabled_by }
import ./shop { Crowd }
import ./state { Address }
import ./ties { tie }
import ./orders

// Ann has claimed the fox and Bo the owl, the host has tied the fox to the toad, and `cy`, whose
// email address begins with "ev", has claimed that pair under this name.
fn pair_claimed_as(name: Str) -> Crowd {
  (host, ann, bo, cy) = (signed_in("admin"), joined("ann"), joined("bo"), joined_as("ev", name))
  id = put_on_sale(host)
  _ = (claim_figure(ann, id, fox), claim_figure(bo, id, owl))
  tie(host, id, fox, [toad])
  _ = claim_pair(cy, id, fox, toad)
  Crowd { host, ann, bo, cy, id }
}

// A browser lays out what's between U+2068 and U+2069 by itself, in its own direction.
test "a viewer's name doesn't turn the host's questions backwards" with scenarios, test_tabs {
  play(() => {
    (name, shown): (Text, Text) =
      each(("ev\u{202e}", "ev"), ("ev\u{2069}\u{202e}", "ev"), ("ئايگۈل", "ئايگۈل"))
    Crowd { host, cy, id, .. } = pair_claimed_as(name)
    code = cy.send(Server.orders.mine()).buyer_code
    set_disabled_by(host, "ev", true)
    desk = host.open_tab("/studio/listings/{id}")
    desk.click("Release Fox from set 2")
    expect desk.is_visible("Release @\u{2068}{shown}\u{2069}'s claims on both Fox and Toad?")
    desk.click("Cancel")
    desk.click("Confirm set 1")
    expect desk.has_text(
      css("dialog"),
      "@\u{2068}{shown}\u{2069} ({code}) is disabled, and can't sign in to see their order. Its takers will owe ¥148.50,",
    )
  })
}

test "a viewer's name doesn't turn their email address backwards" with scenarios, test_tabs {
  play(() => {
    _ = joined_as("ev", "ev\u{2069}\u{202e}")
    expect signed_in("admin").open_tab("/people").has_text(css("main"), "ev (ev@example.com)")
  })
}

test "an address doesn't turn the notice that it has changed backwards" with scenarios, test_tabs {
  play(() => {
    ann = joined("ann")
    _ = ann.send(moving_in())
    tab = ann.open_tab("/claims")
    tab.click("Change address")
    tab.type("Recipient", "Ann Lin")
    moved = Address { ..home, recipient: "ev\u{2069}\u{202e}" }
    _ = ann.send(Server.addresses.save(Edit.of(some(home), some(moved))))
    tab.click("Save")
    expect tab.has_text(css("form"), "This changed to “ev” while you were editing.")
    tab.click("Keep mine")
    tab.click("Save")
    expect ann.send(Server.addresses.mine())?.recipient == "Ann Lin"
  })
}
