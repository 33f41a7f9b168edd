import test_tabs { css }
import server/scenarios { becomes_true, wait }
import ../share/catalog { Details }
import ./claims
import ./helpers { claim_figure, forest, marking, put_on_sale, revise, rows_at, toad }
import ./listings
import ./main { play }
import ./orders
import ./people { invited, set_disabled_by }
import ./scenes { Crowd, crowd, two_sets_sold }

test "the host sees what's holding things up, with the least wanted first"
    with scenarios, test_tabs {
  play(() => {
    Crowd { host, id, .. } = crowd()
    tab = host.open_tab("/studio/listings/{id}")
    tab.click("1 more missing from later sets")
    expect tab.texts(css(".holdup h3")) == ["Toad", "Owl"]
      and tab.texts(css(".worst h3")) == ["Toad"]
    expect tab.texts(css(".missing")) == ["Missing from sets 2–4", "Missing from set 4"]
    expect tab.texts(css(".demand small"))
      == ["0 of 3 claimed · now ¥30", "2 of 3 claimed · now ¥59.50"]
    expect tab.attribute(css(".holdup:not(.worst) .bar span"), "style") is some(style)
      and style.contains("66%")
    expect tab.texts(css(".stats dd")) == [
      "¥178.50", "3 figures", "¥0", "0 figures", "¥386", "5 figures", "¥0", "0 figures", "¥0",
      "0 figures",
    ]
    expect not tab.is_visible("Confirm set 2")
  })
}

test "the host has the studio take the last figure, and confirms the set"
    with scenarios, test_tabs {
  play(() => {
    Crowd { host, id, .. } = crowd()
    tab = host.open_tab("/studio/listings/{id}")
    tab.click("Studio takes Toad")
    tab.click("Take it")
    expect tab.texts(css(".ready .taker")) == ["@ann", "@bo", "Studio"]
      and tab.is_visible("¥148.50 from viewers")
    expect tab.texts(css(".stats dd"))[4..]
      == ["¥386", "5 figures", "¥0", "0 figures", "¥0", "0 figures"]

    tab.click("Confirm set 2")
    tab.click("Confirm and open it")
    expect tab.is_visible("Set 2 is confirmed. Open the box!") and tab.count(css(".ready")) == 0
    expect tab.texts(css(".stats dd")) == [
      "¥327", "5 figures", "¥0", "0 figures", "¥237.50", "3 figures", "¥0", "0 figures", "¥30",
      "1 figure",
    ]
    tab.click("1 more missing from later sets")
    expect tab.texts(css(".missing")) == ["Missing from sets 3–4", "Missing from set 4"]
    tab.click("Confirmed (2)")
    expect tab.texts(css(".tray h3")) == ["Set 2", "Set 1"]
  })
}

test "Takings counts a written-off order's figures under that instead of Sold"
    with scenarios, test_tabs {
  play(() => {
    Crowd { host, id, .. } = crowd()
    host.send(marking(rows_at(host, :to_pay).filter(row => row.buyer == "cy"), :written_off))
    tab = host.open_tab("/studio/listings/{id}")
    expect tab.texts(css(".stats > * > *"))[..6]
      == ["Sold", "¥30", "1 figure", "Written off", "¥148.50", "2 figures"]
    tab.click("Confirmed (1)")
    expect tab.texts(css("#set-1 .taker")) == ["@cy", "@cy", "@bo"]

    host.send(marking(rows_at(host, :written_off), :to_pay))
    expect becomes_true(
      5s,
      () => tab.texts(css(".stats dd"))[..4] == ["¥178.50", "3 figures", "¥0", "0 figures"],
    )
  })
}

test "writing off one of a viewer's orders leaves their other one sold" with scenarios {
  play(() => {
    Crowd { host, id, .. } = two_sets_sold()
    host.send(marking(rows_at(host, :to_pay).filter(row => row.total == 20), :written_off))
    takings = host.send(Server.desk.one(id)).takings
    expect takings.written_off == Tally { figures: 1, value: 20 }
    expect takings.sold == Tally { figures: 5, value: 327 }
  })
}

test "the studio takes nothing if a viewer fills the gap while the host decides"
    with scenarios, test_tabs {
  play(() => {
    Crowd { host, cy, id, .. } = crowd()
    tab = host.open_tab("/studio/listings/{id}")
    tab.click("Studio takes Toad")
    _ = claim_figure(cy, id, toad)
    wait(5s)
    tab.click("Take it")
    expect tab.has_text(css("body"), "Toad has just found a taker in set 2.")
    expect not tab.texts(css(".taker")).has("Studio")
  })
}

test "the studio is refused a price that rose while the host decided, and gets one that fell"
    with scenarios, test_tabs {
  play(() => {
    Crowd { host, id, .. } = crowd()
    (tab, (other_host, _)) = (host.open_tab("/studio/listings/{id}"), invited("hua", :host))
    tab.click("Studio takes Toad")
    expect tab.has_text(css("dialog"), "goes without its ¥30.")
    revise(other_host, id, it => { it.figures[2].price = 45 })
    wait(5s)
    tab.click("Take it")
    expect tab.texts(css("#set-2 .taker"))[2] == "No taker"
    expect tab.has_text(css("body"), "Toad now costs ¥45.")

    tab.click("Studio takes Toad")
    expect tab.has_text(css("dialog"), "goes without its ¥45.")
    revise(other_host, id, it => { it.figures[2].price = 20 })
    wait(5s)
    tab.click("Take it")
    tab.click("Confirm set 2")
    tab.click("Confirm and open it")
    expect tab.texts(css(".stats > :last-child > *")) == ["Kept by the studio", "¥20", "1 figure"]
  })
}

test "a set isn't confirmed if a taker changes while the host decides" with scenarios, test_tabs {
  play(() => {
    Crowd { host, ann, cy, id, .. } = crowd()
    _ = claim_figure(cy, id, toad)
    tab = host.open_tab("/studio/listings/{id}")
    tab.click("Confirm set 2")
    ann.send(Server.claims.withdraw(id, 4))
    wait(5s)
    tab.click("Confirm and open it")
    expect tab.has_text(css("body"), "The takers in set 2 have changed.")
    expect tab.texts(css(".ready .taker")) == ["@bo", "@bo", "@cy"]
  })
}

test "the question before confirming names a disabled taker, and the host may go ahead"
    with scenarios, test_tabs {
  play(() => {
    Crowd { host, ann, id, .. } = crowd()
    _ = claim_figure(ann, id, toad)
    code = ann.send(Server.orders.mine()).buyer_code
    terms = "Its takers will owe ¥178.50, and can't withdraw. This can't be undone."
    warning = "@\u{2068}ann\u{2069} ({code}) is disabled, and can't sign in to see their order."
    tab = host.open_tab("/studio/listings/{id}")
    for (is_disabled, detail) in [(true, "{warning} {terms}"), (false, "{terms}")] {
      set_disabled_by(host, "ann", is_disabled)
      wait(5s)
      tab.click("Confirm set 2")
      expect tab.is_visible(detail)
      tab.click("Cancel")
    }

    // This time she's disabled while the question is open.
    tab.click("Confirm set 2")
    set_disabled_by(host, "ann", true)
    tab.click("Confirm and open it")
    expect tab.is_visible("{warning} {terms}") and tab.is_visible("Confirmed (1)")
    tab.click("Confirm and open it")
    expect tab.is_visible("Confirmed (2)")
  })
}

test "two hosts who confirm at once open just one set" with scenarios, test_tabs {
  play(() => {
    Crowd { host, cy, id, .. } = crowd()
    _ = (claim_figure(cy, id, toad), claim_figure(cy, id, toad))
    desk = "/studio/listings/{id}"
    (first, second) = (host.open_tab(desk), invited("hua", :host).0.open_tab(desk))
    for tab in [copy first, copy second] { tab.click("Confirm set 2") }
    first.click("Confirm and open it")
    wait(5s)
    second.click("Confirm and open it")
    expect second.has_text(css("body"), "Set 2 has already been confirmed.")
    expect second.is_visible("Confirm set 3") and second.is_visible("Confirmed (2)")
  })
}

test "the studio's list has the sets to confirm first, and drafts after the sales"
    with scenarios, test_tabs {
  play(() => {
    Crowd { host, cy, id, .. } = crowd()
    _ = put_on_sale(host, Details { ..forest(), title: "Pond Pals" })
    _ = host.send(Server.listings.add(Details { ..forest(), title: "Secret" }))
    tab = host.open_tab("/studio")
    expect tab.texts(css(".sale h2")) == ["Pond Pals", "Forest Friends", "Secret"]

    // Only the toad is pictured, and it's the green one.
    expect tab.count(css(".faces svg")) == 1 and tab.count(css(".faces svg.toy-green")) == 1

    _ = claim_figure(cy, id, toad)
    expect becomes_true(5s, () => tab.is_visible("1 set to confirm"))
    expect tab.texts(css(".sale h2")) == ["Forest Friends", "Pond Pals", "Secret"]
  })
}
