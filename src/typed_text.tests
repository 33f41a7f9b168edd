// What viewers type is shown among the shop's own words and prices, which it mustn't reorder.
import random
import test_tabs { BrowserTab, css }
import server/scenarios { wait }
import ./account { joined, joined_as, signed_in }
import ./addresses
import ./helpers { claim_figure, confirming, home, marking, moving, moving_in, owl, rows_at, toad }
import ./main { play }
import ./orders
import ./people { set_disabled_by }
import ./scenes { Crowd, one_pair, two_sets_sold }
import ./sets
import ./state { Address, Phone, Street, UserName }

// A browser lays out what's between U+2068 and U+2069 by itself, in its own direction.
test "a viewer's name doesn't turn the host's questions backwards" with scenarios, test_tabs {
  play(() => {
    (name, shown): (Text, Text) =
      each(("ev\u{202e}", "ev"), ("ev\u{2069}\u{202e}", "ev"), ("ئايگۈل", "ئايگۈل"))
    Crowd { host, cy, id, .. } = one_pair(cys_name: name)
    code = cy.send(Server.orders.mine()).buyer_code
    set_disabled_by(host, "cy", true)
    desk = host.open_tab("/studio/listings/{id}")
    desk.click("Release Fox from set 2")
    expect desk.is_visible("Release @\u{2068}{shown}\u{2069}'s claims on both Fox and Toad?")
    desk.click("Cancel")
    desk.click("Confirm set 1")
    expect desk.has_text(
      css("dialog"),
      "@\u{2068}{shown}\u{2069} ({code}) is disabled, and can't sign in to see their order. Its takers will owe ¥148.50,",
    )
  })
}

test "a viewer's name doesn't turn their email address backwards" with scenarios, test_tabs {
  play(() => {
    _ = joined_as("ev", "ev\u{2069}\u{202e}")
    expect signed_in("admin").open_tab("/people").has_text(css("main"), "ev (ev@example.com)")
  })
}

test "an address doesn't turn the notice that it has changed backwards" with scenarios, test_tabs {
  play(() => {
    ann = joined("ann")
    _ = ann.send(moving_in())
    tab = ann.open_tab("/claims")
    tab.click("Change address")
    tab.type("Recipient", "Ann Lin")
    moved = Address { ..home, recipient: "ev\u{2069}\u{202e}" }
    _ = ann.send(moving(home, moved))
    tab.click("Save")
    expect tab.has_text(css("form"), "This changed to “ev” while you were editing.")
    tab.click("Keep mine")
    tab.click("Save")
    expect ann.send(Server.addresses.mine())?.recipient == "Ann Lin"
  })
}

// A browser orders digits by the letters before them, unless a <bdi> keeps those apart.
test "a phone number isn't turned round by a name that's written from right to left"
    with scenarios, test_tabs {
  play(() => {
    Crowd { host, ann, .. } = two_sets_sold()
    _ = ann.send(moving_in(Address { ..home, recipient: "ئايگۈل" }))
    host.send(marking(rows_at(host, :to_pay)[..1], :to_send))
    tab = host.open_tab("/orders?stage=to_send")
    expect tab.has_text(css(".address"), "ئايگۈل, 138 0013 8000")
    expect tab.texts(css(".address bdi")).has("ئايگۈل")
  })
}

test "nothing that a viewer has typed can reorder what's beside it on a host's screens"
    with scenarios, test_tabs {
  play(() => {
    Crowd { host, id, .. } = two_sets_sold()
    typed: UserName = "ئايگۈل"
    viewer = joined_as("ed", typed)
    _ = viewer.send(moving_in(Address { ..home, recipient: typed, street: "ئايگۈل" }))
    _ = (claim_figure(viewer, id, toad), claim_figure(viewer, id, toad))
    host.send(confirming(id, 3, [6, 7, 10]))
    host.send(marking(rows_at(host, :to_pay), :to_send))

    tab = host.open_tab(each("/orders?stage=to_send", "/people", "/studio/listings/{id}"))
    shown = tab.texts(css("main"))[0].split_text(typed).list().size - 1
    kept_apart = tab.texts(css("bdi")).count(text => text == typed or text == "@{typed}")
    expect shown > 0 and kept_apart == shown
  })
}

// ## Every screen

// From Unicode's bidirectional algorithm: each control, and the characters that end a paragraph and
// so any isolate. A line feed is left out, since a test reads it as a space.
const controls = "\u{61c}\u{200e}\u{200f}\u{202a}\u{202b}\u{202c}\u{202d}\u{202e}\u{2066}\u{2067}\u{2068}\u{2069}\u{1c}\u{1d}\u{1e}\u{85}\u{2029}"
const right_to_left = "ئאל"

fn chars_of(text: Str) -> List<Char> { text.chars.list() }

fn count_of(wanted: Str, text: Str) -> Int { chars_of(text).count(c => chars_of(wanted).has(c)) }

// It has a letter that's written from right to left, among controls, digits and brackets.
fn draw_text(edit rng: random.Rng) -> Text {
  pieces = chars_of("{controls}{right_to_left}ev1(\n")
  var drawn = List.filled_by(4, _ => "{pieces[rng.below(pieces.size)]}")
  drawn.insert(rng.below(5), "ئ")
  drawn.join("")
}

// Returns what's outside the isolates, and fails unless each is closed and has no control in it.
fn outside_isolates(text: Str) -> Text {
  var outside = ""
  for i, part in text.split_text("\u{2068}").list() {
    if i == 0 {
      outside.add(part)
    } else {
      (inside, rest) = part.cut_text("\u{2069}")
      expect rest is not none and count_of(controls, inside) == 0
      outside.add(rest else "")
    }
  }

  outside
}

// Text can only move what's around it by a control, or by a right-to-left letter that isn't in an
// isolate, a <bdi> or a box of its own. `place` has to show some of what was typed.
fn expect_kept_apart(tab: BrowserTab, place: Str) {
  expect count_of(right_to_left, tab.texts(css(place)).join(" ")) > 0
  outside = outside_isolates(tab.texts(css("body"))[0])
  expect (outside, count_of(controls, outside)) == (outside, 0)
  apart = tab.texts(css("bdi, .avatar")).join("")
  expect (outside, count_of(right_to_left, outside)) == (outside, count_of(right_to_left, apart))
}

test "nothing that a viewer types reorders any screen, question or message" (seed: u32)
    with scenarios, test_tabs {
  set_time_limit(5m)
  play(() => {
    var rng = random.new(seed)
    Crowd { host, ann, cy, id, .. } = one_pair(cys_name: draw_text(edit rng))
    host.send(Server.people.invite("Ed", "ئא@example.com", :viewer))
    expect_kept_apart(cy.open_tab("/account"), "main")
    expect_kept_apart(ann.open_tab("/listings/{id}"), ".board")
    expect_kept_apart(host.open_tab("/people"), "main")

    set_disabled_by(host, "cy", true)
    desk = host.open_tab("/studio/listings/{id}")
    for button in ["Release Fox from set 2", "Confirm set 1"] {
      desk.click(button)
      expect_kept_apart(desk, "dialog")
      desk.click(if button == "Confirm set 1" { "Confirm and open it" } else { "Cancel" })
    }

    desk.click("Release Fox from set 2")
    expect_kept_apart(desk, "dialog")
    for figure in [owl, toad] { host.send(Server.sets.fill_gap(id, figure, 2, 99)) }
    host.send(confirming(id, 2, [3, 5, 6]))
    host.send(marking(rows_at(host, :to_pay).filter(row => row.set == 2), :to_send))

    orders = host.open_tab("/orders?stage=to_send")
    orders.click(css("tbody input"))
    orders.click("Mark sent")
    expect orders.has_text(css("body"), "hasn't given an address yet.")
    expect_kept_apart(orders, "main")

    set_disabled_by(host, "cy", false)
    viewer = signed_in("cy")
    _ = viewer.send(moving_in(Address {
      recipient: UserName.of(draw_text(edit rng)) else panic("it's short"),
      phone: Phone.of("{draw_text(edit rng)}1380013") else panic("it's short"),
      street: Street.of(draw_text(edit rng)) else panic("it's short"),
    }))

    wait(5s)
    expect_kept_apart(orders, ".address")
    host.send(marking(rows_at(host, :to_send), :sent))
    expect_kept_apart(host.open_tab("/orders?stage=sent"), ".address")
    claims = viewer.open_tab("/claims")
    for place in ["address", ".sent-to"] { expect_kept_apart(claims, place) }
  })
}

test "an address that's nothing but controls can still be opened and changed" with scenarios {
  play(() => {
    ann = joined("ann")
    saved = ann.send(moving_in(Address { ..home, recipient: "\u{202e}", street: "\u{2067}\n" }))
    expect saved == Address { ..home, recipient: "\u{fffd}", street: "\u{fffd}" }
    expect ann.send(Server.addresses.mine()) == saved
    expect ann.send(moving(saved, home)) == home
  })
}
