import tasks
import server/scenarios { TestClient, anonymous }
import ./account { joined, signed_in }
import ./listings { forest, fox, owl, put_on_sale, revise, seen, toad }
import ./main { play }

// Claims a figure at any price, and returns its set.
pub fn claim_figure(viewer: TestClient, id: Str, figure_id: Int) -> Int {
  viewer.send(Server.claims.make(id, figure_id, 99_999))
}

test "each character's claims fill sets in the order that they came" with scenarios {
  play(() => {
    (id, ann, bo) = (put_on_sale(signed_in("admin")), joined("ann"), joined("bo"))
    expect claim_figure(ann, id, fox) == 1 and claim_figure(bo, id, fox) == 2
    expect claim_figure(bo, id, owl) == 1 and claim_figure(ann, id, fox) == 3
  })
}

test "six viewers race for five foxes, and each set gets one of them" with scenarios {
  play(() => {
    id = put_on_sale(signed_in("admin"))
    viewers = ["ann", "bo", "cy", "di", "ed", "flo"].map(name => joined(name))
    simulate(only: [], () => {
      sets = tasks.map_index(viewers.size, i => claim_figure(viewers[i], id, fox) catch e {
        expect e.message == "Fox has been claimed in every set that's in stock."
        0
      })

      expect sets.sorted() == [0, 1, 2, 3, 4, 5]
    })
  })
}

test "a claim is saved once, even if the server crashes or its disk fails" with scenarios {
  play(() => {
    (id, ann) = (put_on_sale(signed_in("admin")), joined("ann"))
    same_call = ann.with_header("idempotency-key", "first-claim")
    _ = simulate(() => same_call.post_call(Server.claims.make(id, fox, 89)))
    expect same_call.send(Server.claims.make(id, fox, 89)) == 1
    expect claim_figure(ann, id, fox) == 2
  })
}

test "a claim is refused if the price has risen since it was shown" with scenarios {
  play(() => {
    (host, ann) = (signed_in("admin"), joined("ann"))
    id = put_on_sale(host)
    revise(host, id, it => { it.figures[0].price = 89.01 })
    expect ann.send(Server.claims.make(id, fox, 89)) fails e
      and e.message == "Fox now costs ¥89.01. Claim it again if you still want it."
    expect ann.send(Server.claims.make(id, fox, 89.01)) == 1
  })
}

test "a viewer's limit is for each character, and withdrawing makes room" with scenarios {
  play(() => {
    (id, ann) = (put_on_sale(signed_in("admin")), joined("ann"))
    for figure in [fox, fox, toad] { _ = claim_figure(ann, id, figure) }
    expect claim_figure(ann, id, fox) fails e
      and e.message == "You can have only 2 claims waiting on Fox."
    ann.send(Server.claims.withdraw(id, 1))
    expect claim_figure(ann, id, fox) == 2
  })
}

test "nothing can be claimed from a draft or a paused sale, but a claim can be withdrawn"
    with scenarios {
  play(() => {
    (host, ann) = (signed_in("admin"), joined("ann"))
    (draft, id) = (host.send(Server.listings.add(forest())), put_on_sale(host))
    expect claim_figure(ann, draft, fox) fails e and e.kind is :not_found
    expect claim_figure(host, draft, fox) fails e and e.kind is :invalid
    expect claim_figure(ann, id, 0) fails e and e.message == "That character isn't in this set."
    expect claim_figure(anonymous(), id, fox) fails e and e.kind is :signed_out

    _ = claim_figure(ann, id, fox)
    host.send(Server.listings.pause(seen(host, id)))
    expect claim_figure(ann, id, fox) fails e
      and e.message == "Forest Friends isn't taking claims right now."
    ann.send(Server.claims.withdraw(id, 1))
  })
}

test "a viewer can withdraw only their own claim, and only once" with scenarios {
  play(() => {
    (id, ann, bo) = (put_on_sale(signed_in("admin")), joined("ann"), joined("bo"))
    _ = (claim_figure(ann, id, fox), claim_figure(ann, id, fox))
    expect bo.send(Server.claims.withdraw(id, 1)) fails e and e.message == "That isn't your claim."
    ann.send(Server.claims.withdraw(id, 1))
    expect ann.send(Server.claims.withdraw(id, 1)) fails e
      and e.message == "That claim has already gone."
    expect claim_figure(bo, id, fox) == 2
  })
}

test "the stock can't go below the last set that has a claim" with scenarios {
  play(() => {
    (host, ann) = (signed_in("admin"), joined("ann"))
    id = put_on_sale(host)
    _ = (claim_figure(ann, id, owl), claim_figure(ann, id, owl))
    expect revise(host, id, it => { it.stock = 1 }) fails e
      and e.message == "There are already claims in set 2."
    revise(host, id, it => { it.stock = 2 })
    expect claim_figure(joined("bo"), id, owl) fails e
      and e.message.contains("every set that's in stock")
  })
}
