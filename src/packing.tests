import tasks
import test_tabs { css }
import server/scenarios { becomes_true, kill, start, wait }
import ./addresses
import ./board
import ./helpers { elsewhere, home, marking, moving, moving_in, rows_at, tick, tick_all }
import ./main { play }
import ./orders
import ./scenes { Crowd, crowd, two_sets_sold }

test "the host sees each buyer's share of each set, and can sort them" with scenarios, test_tabs {
  play(() => {
    tab = two_sets_sold().host.open_tab("/orders")
    expect tab.texts(css("[role=tab]"))
      == ["To pay (5)", "To send (0)", "Sent (0)", "Written off (0)"]
    expect tab.texts(css(".buyer b")) == ["ann", "bo", "bo", "cy", "cy"]
    expect tab.texts(css(".figures p")) == ["Fox", "Toad", "Owl", "Fox, Owl", "Toad"]
    expect tab.texts(css(".figures small"))[..2]
      == ["Forest Friends, set 2", "Forest Friends, set 1"]
    expect tab.texts(css(".total")) == ["¥89", "¥30", "¥59.50", "¥148.50", "¥20"]
    tab.click(css("th button", text: "Total"))
    expect tab.texts(css(".total")) == ["¥20", "¥30", "¥59.50", "¥89", "¥148.50"]
  })
}

test "the host finds a buyer by their code, and marks them paid and then sent"
    with scenarios, test_tabs {
  play(() => {
    Crowd { host, cy, .. } = two_sets_sold()
    (tab, cys) = (host.open_tab("/orders"), cy.open_tab("/claims"))
    tab.type("Search orders", cys.texts(css(".owed b"))[0])
    wait(2s)
    tick_all(tab)
    expect tab.texts(css("output")) == ["2 ticked, for ¥168.50"]
    tab.click("Mark paid")
    expect becomes_true(5s, () => cys.count(css(".owed")) == 0)

    tab.click("To send (2)")
    tick_all(tab)
    tab.click("Mark sent")
    expect tab.has_text(css("body"), "\u{2068}cy\u{2069} hasn't given an address yet.")
    _ = cy.send(moving_in())
    expect becomes_true(5s, () => tab.has_text(css("tbody"), home.street))
    tick_all(tab)
    tab.click("Mark sent")
    expect tab.texts(css("[role=tab]"))
      == ["To pay (3)", "To send (0)", "Sent (2)", "Written off (0)"]
    expect becomes_true(5s, () => cys.texts(css(".order .badge")) == ["Sent", "Sent"])
  })
}

test "a viewer owes only for what's unpaid, and a mistake can be undone" with scenarios {
  play(() => {
    Crowd { host, bo, .. } = two_sets_sold()
    host.send(marking(rows_at(host, :to_pay)[1..2], :to_send))
    expect bo.send(Server.orders.mine()).owed == 59.5
    host.send(marking(rows_at(host, :to_send), :to_pay))
    expect bo.send(Server.orders.mine()).owed == 89.5
  })
}

test "an order isn't marked sent to an address that has since changed" with scenarios {
  play(() => {
    Crowd { host, ann, .. } = two_sets_sold()
    _ = ann.send(moving_in())
    host.send(marking(rows_at(host, :to_pay)[..1], :to_send))
    as_it_was = rows_at(host, :to_send)
    _ = ann.send(moving(home, elsewhere))
    expect host.send(marking(as_it_was, :sent)) fails e and e.code == "changed_elsewhere"
  })
}

test "a sent order keeps the address that it went to, until it's marked unsent"
    with scenarios, test_tabs {
  play(() => {
    Crowd { host, bo, .. } = crowd()
    old_road = Address { ..home, street: "1 Old Road" }
    _ = bo.send(moving_in(old_road))
    host.send(marking(rows_at(host, :to_pay)[..1], :to_send))
    host.send(marking(rows_at(host, :to_send), :sent))
    _ = bo.send(moving(old_road, Address { ..home, street: "2 New Road" }))
    kill()
    start([])

    (tab, bos) = (host.open_tab("/orders?stage=sent"), bo.open_tab("/claims"))
    expect bos.texts(css(".sent-to")) == ["Sent to 林安, 138 0013 8000 1 Old Road"]
    for (search, found) in [("New Road", 0), ("Old Road", 1)] {
      tab.type("Search orders", search)
      wait(2s)
      expect tab.count(css(".address")) == found
    }

    expect tab.texts(css(".address")) == ["林安, 138 0013 8000 1 Old Road"]
    tick_all(tab)
    tab.click("Mark unsent")
    expect becomes_true(5s, () => bos.count(css(".sent-to")) == 0)
    host.send(marking(rows_at(host, :to_send), :sent))

    bos.click("Change address")
    expect bos.has_text(css("form"), "which keeps the address that it went to.")
    bos.click("Remove address")
    expect bos.is_visible("Add an address") and bo.send(Server.addresses.mine()) is none
    expect bos.texts(css(".sent-to")) == ["Sent to 林安, 138 0013 8000 2 New Road"]
    expect rows_at(host, :sent)[0].address?.street == "2 New Road"
  })
}

test "an order can't be marked by its buyer, skip a stage or be marked twice" with scenarios {
  play(() => {
    Crowd { host, ann, .. } = two_sets_sold()
    unpaid = rows_at(host, :to_pay)
    expect rows_at(ann, :to_pay) fails e and e.kind is :forbidden
    expect ann.send(marking(unpaid[..1], :to_send)) fails e and e.kind is :forbidden
    expect host.send(marking(unpaid[..1], :sent)) fails e
      and e.message == "An order moves one stage at a time."

    host.send(marking(unpaid[..1], :to_send))
    expect host.send(marking(unpaid, :to_send)) fails e and e.code == "changed_elsewhere"
    expect rows_at(host, :to_pay).size == 4
  })
}

test "the host writes an order off, so that its viewer doesn't owe it, and brings it back"
    with scenarios, test_tabs {
  play(() => {
    Crowd { host, bo, cy, id, .. } = crowd()
    (tab, cys) = (host.open_tab("/orders"), cy.open_tab("/claims"))
    (bos_orders, sets) =
      (bo.send(Server.orders.mine()), bo.send(Server.board.trays(id, :confirmed, 1)))
    tick_all(tab)
    tick(tab, 1)  // This takes the tick off Bo's.
    tab.click("Write off")
    expect tab.texts(css("[role=tab]"))
      == ["To pay (1)", "To send (0)", "Sent (0)", "Written off (1)"]
    expect becomes_true(5s, () => cys.texts(css(".order .badge")) == ["Written off"])
    expect cys.count(css(".owed")) == 0
    expect cy.open_tab("/listings/{id}").texts(css(".confirmed small"))
      == ["Written off", "Written off"]
    expect bo.send(Server.orders.mine()) == bos_orders
    expect bo.send(Server.board.trays(id, :confirmed, 1)) == sets

    tab.click("Written off (1)")
    expect tab.texts(css(".buyer b")) == ["cy"]
    expect not tab.is_visible("Mark paid") and not tab.is_visible("Mark sent")
    tick_all(tab)
    tab.click("Bring back")
    expect becomes_true(5s, () => cys.is_visible("You owe ¥148.50"))
  })
}

test "only a host writes off, only what's to pay, and it only goes back to that" with scenarios {
  play(() => {
    Crowd { host, cy, .. } = crowd()
    _ = cy.send(moving_in())
    expect cy.send(marking(rows_at(host, :to_pay)[1..], :written_off)) fails e
      and e.kind is :forbidden
    host.send(marking(rows_at(host, :to_pay)[1..], :written_off))
    refusal = "An order moves one stage at a time."
    for stage in [Stage.to_send, Stage.sent, Stage.written_off] {
      expect host.send(marking(rows_at(host, :written_off), stage)) fails e and e.message == refusal
    }

    host.send(marking(rows_at(host, :written_off), :to_pay))
    for (was, stage) in [(Stage.to_pay, Stage.to_send), (Stage.to_send, Stage.sent)] {
      host.send(marking(rows_at(host, was).filter(row => row.buyer == "cy"), stage))
      expect host.send(marking(rows_at(host, stage), :written_off)) fails e and e.message == refusal
    }
  })
}

test "of a payment and a write-off at once, exactly one succeeds" with scenarios {
  play(() => {
    Crowd { host, .. } = crowd()
    (rows, stages) = (rows_at(host, :to_pay), [Stage.to_send, Stage.written_off])
    simulate(only: [], () => {
      are_done = tasks.map_index(2, i => host.post_call(marking(rows, stages[i])).status() < 300)
      expect are_done[0] != are_done[1]
      expect stages.map(stage => rows_at(host, stage).size == 2) == are_done
    })
  })
}

test "an order that's sent as its viewer moves keeps the ticked address, or isn't sent"
    with scenarios {
  play(() => {
    Crowd { host, bo, .. } = crowd()
    _ = bo.send(moving_in())
    host.send(marking(rows_at(host, :to_pay)[..1], :to_send))
    sending = marking(rows_at(host, :to_send), :sent)
    leaving = moving(home, elsewhere)
    simulate(only: [], () => {
      replies = tasks.map_index(2, i => if i == 0 {
        host.post_call(sending)
      } else {
        bo.post_call(leaving)
      })

      kept = bo.send(Server.orders.mine()).orders[0].sent_to
      expect kept == if replies[0].status() < 300 { some(home) } else { none }
    })
  })
}
