import random
import test_tabs
import server/scenarios { TestClient, wait }
import ../share/catalog { Details, Title }
import ./account { joined, joined_as, signed_in }
import ./helpers {
  buyers_at, claim_figure, confirming, forest, fox, label_of, labels_in, marking, moving_in, owl,
  put_on_sale, revise, rows_at, search_for, tick_all, toad,
}
import ./main { play }
import ./orders
import ./packing
import ./scenes { Crowd, toad_brought, two_sets_sold, usual_sets }
import ./state { Stage }

test "every buyer code is recognized, and a phone number or a name isn't taken for one" (id: Text) {
  expect is_buyer_code(orders.buyer_code(id)) and is_buyer_code(orders.buyer_code(id).lower_ascii())
  for word in ["138-0013-8000", "8613800138000", "forest-friend", "310000", ""] {
    expect not is_buyer_code(word)
  }
}

test "a viewer who takes a buyer code as their name isn't marked paid with that buyer"
    with scenarios, test_tabs {
  play(() => {
    Crowd { host, cy, id, .. } = two_sets_sold()
    code = cy.send(Server.orders.mine()).buyer_code
    impostor = joined(code)
    _ = claim_figure(impostor, id, toad)
    host.send(confirming(id, 3, [6, 7, 10]))

    tab = host.open_tab("/orders")
    tab.type("Search orders", code)
    wait(2s)
    tick_all(tab)
    tab.click("Mark paid")
    expect cy.send(Server.orders.mine()).owed == 0
    expect impostor.send(Server.orders.mine()).owed == 20
  })
}

test "a search for a buyer code finds just that buyer's orders, whatever anyone else has typed"
    with scenarios {
  play(() => {
    Crowd { host, cy, id, .. } = two_sets_sold()
    code = cy.send(Server.orders.mine()).buyer_code
    bait: Text = each(copy code, "x{code.lower_ascii()}x")
    impostor = joined(bait)
    _ = impostor.send(moving_in(state.Address {
      recipient: state.UserName.of(bait) else panic("it's short"),
      phone: state.Phone.of("1234567 {bait}") else panic("it has seven digits"),
      street: state.Street.of(bait) else panic("it's short"),
    }))

    _ = claim_figure(impostor, id, toad)
    host.send(confirming(id, 3, [6, 7, 10]))
    host.send(marking(rows_at(host, :to_pay).filter(row => row.set > 1), :to_send))

    for search in [copy code, " {code.lower_ascii()} ", "forest {code}"] {
      found = Stage.all.flat_map(stage => {
        host.send(Server.packing.list(stage, Query { search })).rows
      })

      expect found.map(row => "{row.buyer}, set {row.set}") == ["cy, set 1", "cy, set 2"]
    }
  })
}

// The labels of the orders that a search finds.
fn found_by(host: TestClient, search: Str, stage: Stage = :to_pay) -> List<Text> {
  host.send(Server.packing.list(stage, Query { search, page_size: 100 })).rows.map(label_of)
}

test "a search for a set finds just that set's orders" with scenarios, test_tabs {
  play(() => {
    Crowd { host, .. } = usual_sets(10)
    tab = host.open_tab("/orders")
    for search in ["set 1", "SET 1", "Forest Friends, set 1", "set 2 set 1", "ｓｅｔ　１"] {
      search_for(tab, search)
      expect labels_in(tab, "tbody tr")
        == ["ann", "bo", "cy"].map(name => "{name}: Forest Friends, set 1")
    }

    expect found_by(host, "set 10 bo") == ["bo: Forest Friends, set 10"]
    for search in ["set 11", "set 0", "set 18446744073709551617", "set", "sunset 1"] {
      expect found_by(host, search).is_empty()
    }
  })
}

test "buyers are listed in order whatever their case, and a set may have punctuation around it"
    with scenarios {
  play(() => {
    (host, ann) = (signed_in("admin"), joined("ann"))
    (zoe, bo) = (joined_as("zoe", "Zoe"), joined_as("bo", "Bo"))
    id = put_on_sale(host, Details { ..forest(), stock: 50, limit: 3 })
    for set in 1..=2 {
      _ = (claim_figure(zoe, id, fox), claim_figure(bo, id, owl), claim_figure(ann, id, toad))
      host.send(confirming(id, set, [3 * set - 2, 3 * set - 1, 3 * set]))
    }

    expect buyers_at(host, :to_pay) == ["ann", "ann", "Bo", "Bo", "Zoe", "Zoe"]
    for (search, set) in [("Set 01.", 1), ("(set 1)", 1), ("Friends, set 2", 2)] {
      expect found_by(host, search)
        == ["ann", "Bo", "Zoe"].map(name => "{name}: Forest Friends, set {set}")
    }

    for search in ["set1", "set #1"] { expect found_by(host, search).is_empty() }
  })
}

test "a search for a set finds an order that has a partner from it" with scenarios {
  play(() => {
    Crowd { host, .. } = toad_brought()
    cys: Text = "cy: Forest Friends, set 2"
    expect found_by(host, "set 1")
      == ["ann: Forest Friends, set 1", "bo: Forest Friends, set 1", cys]
    expect found_by(host, "set 2") == [cys] and found_by(host, "Toad (from set 1)") == [cys]
  })
}

// These could be taken for a set, a buyer code or the end of a title.
const title_words: List<Text> = [
  "Forest", "Set", "set 1", "SET 2,", "(set 3)", "Sunset", "2", "12", ",", "森林", "Café",
  "202701-090001", " ",
]

test "on every tab, a search finds the orders of its last set, and a row's own text finds it" (
  seed: u32,
) with scenarios {
  set_time_limit(5m)
  play(() => {
    Crowd { host, ann, bo, cy, id, .. } = toad_brought()
    var rng = random.new(seed)
    words = List.filled_by(1 + rng.below(4), _ => copy title_words[rng.below(title_words.size)])
    revise(host, id, it => { it.title = Title.of(words.join(" ")) else "Forest" })

    // Each order's label, and the sets that its viewer is told that its figures came from.
    var sources = Map<Text, List<Int>>()
    for (name, viewer) in [("ann", ann), ("bo", bo), ("cy", cy)] {
      _ = viewer.send(moving_in())
      for order in viewer.send(Server.orders.mine()).orders {
        sources["{name}: {order.title}, set {order.set}"] = order.figures.map(it => it.set)
      }
    }

    for (stage, next) in [
      (Stage.to_pay, Stage.written_off),
      (:written_off, :to_pay),
      (:to_pay, :to_send),
      (:to_send, :sent),
      (:sent, :to_send),
    ] {
      for row in rows_at(host, stage) {
        expect found_by(host, "{row.title}, set {row.set}", stage).has(label_of(row))
      }

      (set, other) = (rng.below(4), ["", "fox", "cy", "o", "set", "1"][rng.below(6)])
      earlier = ["", "set {rng.below(4)}"][rng.below(2)]
      search = ["{earlier} {other} set {set}", "{earlier} Set  {set} {other}"][rng.below(2)]
      expected = found_by(host, other, stage).filter(it => sources.get(it)?.has(set) == true)
      expect (search, found_by(host, search, stage)) == (search, expected)
      host.send(marking(rows_at(host, stage), next))
    }
  })
}
