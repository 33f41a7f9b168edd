import tasks
import server/scenarios { TestClient, kill, start }
import ./account { joined, signed_in }
import ./claims
import ./helpers { claim_figure, confirming, fox, owl, put_on_sale, revise, seen, toad }
import ./listings
import ./main { play }

// Ann claims a whole set, with the tickets 1 to 3. Returns the host, Ann and the listing's id.
fn one_full_set() -> (TestClient, TestClient, Text) {
  (host, ann) = (signed_in("admin"), joined("ann"))
  id = put_on_sale(host)
  for figure in [fox, owl, toad] { _ = claim_figure(ann, id, figure) }
  (host, ann, id)
}

test "a set is confirmed only when every figure has a taker, and only by a host" with scenarios {
  play(() => {
    (host, ann) = (signed_in("admin"), joined("ann"))
    id = put_on_sale(host)
    _ = claim_figure(ann, id, owl)
    expect host.send(confirming(id, 1, [1])) fails e
      and e.message == "Set 1 has no taker for Fox, Toad."

    _ = claim_figure(ann, id, fox)
    expect ann.send(Server.sets.fill_gap(id, toad, 1, 30)) fails e and e.kind is :forbidden
    host.send(Server.sets.fill_gap(id, toad, 1, 30))
    expect ann.send(confirming(id, 1, [2, 1, 3])) fails e and e.kind is :forbidden
    host.send(confirming(id, 1, [2, 1, 3]))
    expect claim_figure(ann, id, toad) == 2
  })
}

test "nobody can withdraw from a confirmed set, even after a restart" with scenarios {
  play(() => {
    (host, ann, id) = one_full_set()
    host.send(confirming(id, 1, [1, 2, 3]))
    kill()
    start([])
    expect ann.send(Server.claims.withdraw(id, 2)) fails e
      and e.message == "Set 1 has been confirmed, so nobody can withdraw from it."
  })
}

test "of a withdrawal and a confirmation at once, exactly one succeeds" with scenarios {
  play(() => {
    (host, ann, id) = one_full_set()
    simulate(only: [], () => {
      replies = tasks.map_index(2, i => {
        if i == 0 {
          host.post_call(confirming(id, 1, [1, 2, 3]))
        } else {
          ann.post_call(Server.claims.withdraw(id, 1))
        }
      })

      expect replies.count(reply => reply.status() < 300) == 1
    })
  })
}

test "a late second press doesn't confirm the following set" with scenarios {
  play(() => {
    (host, ann, id) = one_full_set()
    for figure in [fox, owl, toad] { _ = claim_figure(ann, id, figure) }
    host.send(confirming(id, 1, [1, 2, 3]))
    expect host.send(confirming(id, 1, [1, 2, 3])) fails e
      and e.message == "Set 1 has already been confirmed."
    host.send(confirming(id, 2, [4, 5, 6]))
  })
}

test "a set isn't confirmed with a taker whom the host hasn't seen" with scenarios {
  play(() => {
    (host, ann, id) = one_full_set()
    _ = claim_figure(joined("bo"), id, fox)
    ann.send(Server.claims.withdraw(id, 1))
    expect host.send(confirming(id, 1, [1, 2, 3])) fails e and e.code == "changed_elsewhere"
    host.send(confirming(id, 1, [4, 2, 3]))
  })
}

test "the studio takes a figure only for the gap that the host saw" with scenarios {
  play(() => {
    (host, ann) = (signed_in("admin"), joined("ann"))
    id = put_on_sale(host)
    expect host.send(Server.sets.fill_gap(id, toad, 1, 30)) fails e
      and e.message.starts_with("Nobody is waiting")

    for figure in [fox, fox, toad] { _ = claim_figure(ann, id, figure) }
    expect host.send(Server.sets.fill_gap(id, toad, 1, 30)) fails e
      and e.message == "Toad has just found a taker in set 1."
    expect host.send(Server.sets.fill_gap(id, owl, 2, 59.5)) fails e
      and e.message.contains("missing from set 1")

    host.send(Server.listings.pause(seen(host, id)))
    host.send(Server.sets.fill_gap(id, toad, 2, 30))
    expect ann.send(Server.claims.withdraw(id, 4)) fails e and e.kind is :forbidden
  })
}

test "confirmed sets count against the stock" with scenarios {
  play(() => {
    (host, ann, id) = one_full_set()
    host.send(confirming(id, 1, [1, 2, 3]))
    revise(host, id, it => { it.stock = 1 })
    expect claim_figure(ann, id, owl) fails e and e.message.contains("every set that's in stock")
  })
}
