import test_tabs { css }
import server/scenarios { TestClient, anonymous, checkpoint }
import ./account { joined, mailed_code, signed_in }
import ./addresses
import ./desk
import ./helpers {
  claim_figure, claim_pair, confirming, marking, orders_of, revise, rows_at, seen, takings_of, tie,
}
import ./listings
import ./main { play_on }
import ./releases
import ./reset
import ./shop

// The build before write-offs and kept addresses saved this. Bo's order has been sent, he lives at
// 1 Old Road, and Ann has been disabled.
//
//            Fox    Owl    Toad
//     set 1  cy     cy     bo      confirmed
//     set 2  ann    bo
const old_files = embed "samples/first_release/"

// A build that told names apart by their width saved this. Forest Friends is on sale and Pond Pals
// is a draft, and each has "Fox" and "Ｆｏｘ", under the usual ids of the fox and the owl.
const two_widths = embed "samples/two_widths/"

fn play_on_old_data(scene: fn()) { play_on_sample(old_files, scene) }

fn play_on_sample(files: [(Str, [u8])], scene: fn()) {
  paths = files.map(((name, _)) => "data/{name}")
  play_on(List.filled_by(paths.size, i => (paths[i][..], files[i].1[..])), scene)
}

// A test can't check a password that a real server hashed.
fn back_in(name: Str) -> TestClient {
  since = checkpoint()
  anonymous().send(Server.reset.send_link("{name}@example.com"))
  anonymous().send(Server.reset.set_password(mailed_code(name, since), "a-password"))
  signed_in(name)
}

test "an order that was sent before addresses were kept says so, until it's sent again"
    with scenarios, test_tabs {
  play_on_old_data(() => {
    (host, bo) = (back_in("admin"), back_in("bo"))
    (tab, bos) = (host.open_tab("/orders?stage=sent"), bo.open_tab("/claims"))
    expect tab.texts(css(".buyer b")) == ["bo"] and bos.texts(css(".order .badge")) == ["Sent"]
    expect tab.is_visible("Its address wasn't recorded.")
    expect bos.texts(css(".sent-to")) == ["Its address wasn't recorded."]
    expect bo.send(Server.addresses.mine())?.street == "1 Old Road"
    expect rows_at(host, :to_pay).map(row => copy row.buyer) == ["cy"]

    host.send(marking(rows_at(host, :sent), :to_send))
    host.send(marking(rows_at(host, :to_send), :sent))
    expect rows_at(host, :sent)[0].address?.street == "1 Old Road"
  })
}

test "a viewer who was disabled before hosts were shown that is marked too"
    with scenarios, test_tabs {
  play_on_old_data(() => {
    tab = back_in("admin").open_tab("/studio")
    tab.click("Forest Friends")
    expect tab.texts(css(".slot:has(.badge) .taker")) == ["@ann"]
  })
}

test "a sale that was running before ties can have one, and its claims and orders stay as they were"
    with scenarios {
  play_on_old_data(() => {
    (host, cy) = (back_in("admin"), back_in("cy"))
    sale = copy cy.send(Server.shop.on_sale())[0]
    (id, fox, toad) = (copy sale.id, sale.offers[0].character.id, sale.offers[2].character.id)
    expect sale.offers.all(offer => offer.partner_ids.is_empty())
    tie(host, id, fox, [toad])
    expect claim_pair(cy, id, fox, toad) == (3, 2)
    ready = host.send(Server.desk.one(id)).ready else panic("set 2 is full")
    host.send(confirming(id, 2, ready.next.tickets))
    expect orders_of(cy) == [(1, 148.5)]
    expect takings_of(host, id) == [(5, 327), (0, 0), (1, 30), (0, 0)]
  })
}

test "a listing that was on sale with one name in two widths can still be edited and sold"
    with scenarios {
  play_on_sample(two_widths, () => {
    (host, ann) = (back_in("admin"), joined("ann"))
    id = copy ann.send(Server.shop.on_sale())[0].id
    host.send(Server.releases.end_sale(seen(host, id), 0))
    revise(host, id, it => { it.stock = 6 })
    host.send(Server.listings.open(seen(host, id)))
    revise(host, id, it => { it.figures[1].price = 65 })
    for figure in [helpers.fox, helpers.owl] { _ = claim_figure(ann, id, figure) }
    host.send(confirming(id, 1, [1, 2]))
    expect orders_of(ann) == [(1, 154)]
  })
}

test "a draft that was saved with one name in two widths only goes on sale once one is renamed"
    with scenarios {
  play_on_sample(two_widths, () => {
    host = back_in("admin")
    draft = host.send(Server.desk.sales()).first_where(it => it.status is :draft)
      else panic("Pond Pals is a draft")
    expect host.send(Server.listings.open(seen(host, draft.id))) fails e
      and e.message.contains("is listed twice")
    revise(host, draft.id, it => { it.figures[1].name = "Owl" })
    host.send(Server.listings.open(seen(host, draft.id)))
  })
}
