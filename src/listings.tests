import test_tabs { BrowserTab, css }
import server/scenarios { anonymous }
import ../share/catalog { Figure }
import ./account { joined, signed_in }
import ./desk
import ./helpers { forest, fox, put_on_sale, revise, seen, toad }
import ./main { play }

test "only a host can list a set" with scenarios, test_tabs {
  play(() => {
    adding = Server.listings.add(forest())
    expect anonymous().send(adding) fails e and e.kind is :signed_out
    expect joined("ann").send(adding) fails e and e.kind is :forbidden

    host = signed_in("admin")
    _ = host.send(adding)
    expect host.open_tab("/studio").texts(css("main h2")) == ["Forest Friends"]
  })
}

test "a set has one of each character" with scenarios {
  play(() => {
    var details = forest()
    details.figures[2] = each(
      Figure { id: toad, name: " FOX", price: 30, color: :red },
      Figure { id: fox, name: "Toad", price: 30, color: :red },
    )
    expect signed_in("admin").send(Server.listings.add(details)) fails e
      and e.message.contains("is listed twice")
  })
}

test "a name in full-width letters is the same name" with scenarios {
  play(() => {
    host = signed_in("admin")
    var details = forest()
    details.figures[1].name = "Ｆｏｘ"
    expect host.send(Server.listings.add(details)) fails e
      and e.message == "Ｆｏｘ is listed twice. A set has one of each character."

    id = host.send(Server.listings.add(forest()))
    expect revise(host, id, it => { it.figures[1].name = "ｆｏｘ" }) fails e
      and e.message.contains("is listed twice")
    details.figures[1].name = "Fox 2"
    _ = put_on_sale(host, details)
  })
}

// Each of these is a different character, in the ways that keyboards spell it. The last few are
// only like others, in some way that isn't their width.
const spellings: List<List<Text>> = [
  ["F", "Ｆ", "f", "ｆ"], ["x", "ｘ"], ["2", "２"], ["-", "－"], ["x x", "x\u{3000}x"], ["¥", "￥"],
  ["¯", "￣"], ["カ", "ｶ"], ["ガ", "ｶﾞ"], ["。", "｡"], ["ㄱ", "ﾡ"], ["狐"], ["²"], ["②"], ["か"],
]

type Letter = Int where 0 <= it < 15  // a position in `spellings`

test "names are the same exactly when they differ only in width and case" (
  first: [Letter; 3],
  changed: Letter?,
  ways: [u8; 6],
) {
  second = [changed else first[0], first[1], first[2]]
  var figures = forest().figures
  for at, letters in [first, second] {
    parts = List.filled_by(3, i => {
      choices = spellings[letters[i]]
      copy choices[Int(ways[3 * at + i]) % choices.size]
    })

    figures[at].name = catalog.FigureName.of(parts.join("")) else panic("it's short")
  }

  expect (catalog.first_repeat(figures) is not none) == (first == second)
}

test "a draft's characters can change until it goes on sale, and its prices after that"
    with scenarios {
  play(() => {
    host = signed_in("admin")
    id = host.send(Server.listings.add(forest()))
    revise(host, id, it => { _ = it.figures.pop() })
    host.send(Server.listings.open(seen(host, id)))

    revise(host, id, it => { it.figures[0].price = 99 })
    refusal = "The characters can't change once the listing has been on sale."
    expect revise(host, id, it => { it.figures[0].name = "Wolf" }) fails e and e.message == refusal
    expect revise(host, id, it => it.figures.swap(0, 1)) fails e and e.message == refusal
    expect revise(host, id, it => { it.figures = forest().figures }) fails e
      and e.message == refusal
    figures = seen(host, id).value.details.figures
    expect figures.map(it => "{it.name} {it.price}") == ["Fox 99.00", "Owl 59.50"]
  })
}

test "a draft can be deleted but not paused, and a sale paused but not deleted" with scenarios {
  play(() => {
    host = signed_in("admin")
    (draft, sale) = (host.send(Server.listings.add(forest())), put_on_sale(host))
    expect host.send(Server.listings.pause(seen(host, draft))) fails e and e.kind is :invalid
    expect host.send(Server.listings.delete(seen(host, sale))) fails e and e.kind is :invalid
    host.send(Server.listings.delete(seen(host, draft)))
    host.send(Server.listings.pause(seen(host, sale)))
    expect host.send(Server.desk.sales()).map(it => it.status) == [:paused]
  })
}

test "a draft doesn't go on sale with a price that the host hasn't seen" with scenarios {
  play(() => {
    host = signed_in("admin")
    id = host.send(Server.listings.add(forest()))
    as_it_was = seen(host, id)
    revise(host, id, it => { it.figures[0].price = 8.9 })
    expect host.send(Server.listings.open(as_it_was)) fails e and e.code == "changed_elsewhere"
  })
}

// ## Through the page

fn fill_in_two_characters(tab: BrowserTab, second_name: Str, second_price: Str) {
  tab.type("Title", "Pond Pals")
  tab.type("Sealed sets in stock", "8")
  for number in reverse 3..=6 { tab.click("Remove character {number}") }
  tab.type("Name 1", "Newt")
  tab.type("Price 1", "49.9")
  tab.type("Name 2", second_name)
  tab.type("Price 2", second_price)
}

test "a host lists a set, puts it on sale, reprices it and pauses it" with scenarios, test_tabs {
  play(() => {
    host = signed_in("admin")
    tab = host.open_tab("/studio")
    tab.click("List a set")
    fill_in_two_characters(tab, "青蛙", "20")
    expect not tab.is_visible("Remove character 1")
    tab.click("Add a character")
    tab.type("Name 3", "Duck")
    tab.type("Price 3", "1000")
    expect tab.texts(css("output")) == ["A whole set sells for ¥1,069.90"]
    tab.click("Save draft")
    expect tab.is_visible("Draft")

    tab.click("Put on sale")
    tab.click("Start the sale")
    tab.click("Edit")
    expect not tab.is_visible("Add a character") and not tab.is_visible("Remove character 1")
    tab.type("Price 2", "25")
    tab.click("Save")
    tab.click("Pause claims")
    expect tab.is_visible("Paused")
    figures = seen(host, host.send(Server.desk.sales())[0].id).value.details.figures
    expect figures.map(it => "{it.name} {it.price} {it.color.name}")
      == ["Newt 49.90 pink", "青蛙 25.00 yellow", "Duck 1000.00 mint"]
  })
}

test "a mistake in a listing is explained, and what was typed stays" with scenarios, test_tabs {
  play(() => {
    tab = signed_in("admin").open_tab("/studio/new")
    fill_in_two_characters(tab, "newt", "0")
    tab.click("Save draft")
    expect tab.is_visible("Enter a price from ¥0.01 to ¥99,999.")
    tab.type("Price 2", "5")
    tab.click("Save draft")
    expect tab.is_visible("newt is listed twice. A set has one of each character.")
    expect tab.value("Title") == "Pond Pals"
  })
}

test "a host deletes a draft, and a viewer gets none of the studio's screens"
    with scenarios, test_tabs {
  play(() => {
    host = signed_in("admin")
    id = host.send(Server.listings.add(forest()))
    viewer = joined("ann").open_tab("/")
    expect not viewer.is_visible("Studio")
    for path in ["", "/new", "/listings/{id}", "/listings/{id}/edit"] {
      viewer.visit("/studio{path}")
      expect viewer.is_visible("Go to the shop")
    }

    tab = host.open_tab("/studio/listings/{id}")
    tab.click("Delete")
    tab.click("Delete it")
    expect tab.address() == "/studio" and host.send(Server.desk.sales()).is_empty()
  })
}
