import tasks
import server/scenarios { anonymous, kill, start }
import ./account { joined, signed_in }
import ./helpers {
  change_to, claim_figure, claim_pair, confirming, forest, fox, line_sizes, orders_of, owl,
  places_of, put_on_sale, revise, seen, takings_of, tie, toad,
}
import ./listings
import ./main { play }
import ./orders
import ./releases
import ./scenes { Crowd, tied_sale, two_pairs }
import ./sets
import ./shop

test "each character's claims fill sets in the order that they came" with scenarios {
  play(() => {
    (id, ann, bo) = (put_on_sale(signed_in("admin")), joined("ann"), joined("bo"))
    expect claim_figure(ann, id, fox) == 1 and claim_figure(bo, id, fox) == 2
    expect claim_figure(bo, id, owl) == 1 and claim_figure(ann, id, fox) == 3
  })
}

test "six viewers race for five foxes, and each set gets one of them" with scenarios {
  play(() => {
    id = put_on_sale(signed_in("admin"))
    viewers = ["ann", "bo", "cy", "di", "ed", "flo"].map(name => joined(name))
    simulate(only: [], () => {
      sets = tasks.map_index(viewers.size, i => claim_figure(viewers[i], id, fox) catch e {
        expect e.message == "Fox has been claimed in every set that's in stock."
        0
      })

      expect sets.sorted() == [0, 1, 2, 3, 4, 5]
    })
  })
}

test "a claim is saved once, even if the server crashes or its disk fails" with scenarios {
  play(() => {
    (id, ann) = (put_on_sale(signed_in("admin")), joined("ann"))
    same_call = ann.with_header("idempotency-key", "first-claim")
    _ = simulate(() => same_call.post_call(Server.claims.make(id, fox, 89)))
    expect same_call.send(Server.claims.make(id, fox, 89)) == 1
    expect claim_figure(ann, id, fox) == 2
  })
}

test "a claim is refused if the price has risen since it was shown" with scenarios {
  play(() => {
    (host, ann) = (signed_in("admin"), joined("ann"))
    id = put_on_sale(host)
    revise(host, id, it => { it.figures[0].price = 89.01 })
    expect ann.send(Server.claims.make(id, fox, 89)) fails e
      and e.message == "Fox now costs ¥89.01. Claim it again if you still want it."
    expect ann.send(Server.claims.make(id, fox, 89.01)) == 1
  })
}

test "a viewer's limit is for each character, and withdrawing makes room" with scenarios {
  play(() => {
    (id, ann) = (put_on_sale(signed_in("admin")), joined("ann"))
    for figure in [fox, fox, toad] { _ = claim_figure(ann, id, figure) }
    expect claim_figure(ann, id, fox) fails e
      and e.message == "You can have only 2 claims waiting on Fox."
    ann.send(Server.claims.withdraw(id, 1))
    expect claim_figure(ann, id, fox) == 2
  })
}

test "lowering the limit takes no claim away, and refuses more until the viewer is under it"
    with scenarios {
  play(() => {
    (host, bo) = (signed_in("admin"), joined("bo"))
    id = put_on_sale(host)
    for _ in 0..2 { _ = claim_figure(bo, id, fox) }
    revise(host, id, it => { it.limit = 1 })
    expect places_of(bo) == [(fox, 1, 89), (fox, 2, 89)]
    for ticket in [1, 2] {
      expect claim_figure(bo, id, fox) fails e
        and e.message == "You can have only 1 claim waiting on Fox."
      bo.send(Server.claims.withdraw(id, ticket))
    }

    expect claim_figure(bo, id, fox) == 1
  })
}

test "nothing can be claimed from a draft or a paused sale, but a claim can be withdrawn"
    with scenarios {
  play(() => {
    (host, ann) = (signed_in("admin"), joined("ann"))
    (draft, id) = (host.send(Server.listings.add(forest())), put_on_sale(host))
    expect claim_figure(ann, draft, fox) fails e and e.kind is :not_found
    expect claim_figure(host, draft, fox) fails e and e.kind is :invalid
    expect claim_figure(ann, id, 0) fails e and e.message == "That character isn't in this set."
    expect claim_figure(anonymous(), id, fox) fails e and e.kind is :signed_out

    _ = claim_figure(ann, id, fox)
    host.send(Server.listings.pause(seen(host, id)))
    expect claim_figure(ann, id, fox) fails e
      and e.message == "Forest Friends isn't taking claims right now."
    ann.send(Server.claims.withdraw(id, 1))
  })
}

test "a viewer can withdraw only their own claim, and only once" with scenarios {
  play(() => {
    (id, ann, bo) = (put_on_sale(signed_in("admin")), joined("ann"), joined("bo"))
    _ = (claim_figure(ann, id, fox), claim_figure(ann, id, fox))
    expect bo.send(Server.claims.withdraw(id, 1)) fails e and e.message == "That isn't your claim."
    ann.send(Server.claims.withdraw(id, 1))
    expect ann.send(Server.claims.withdraw(id, 1)) fails e
      and e.message == "That claim has already gone."
    expect claim_figure(bo, id, fox) == 2
  })
}

test "the stock can't go below the last set that has a claim" with scenarios {
  play(() => {
    (host, ann) = (signed_in("admin"), joined("ann"))
    id = put_on_sale(host)
    _ = (claim_figure(ann, id, owl), claim_figure(ann, id, owl))
    expect revise(host, id, it => { it.stock = 1 }) fails e
      and e.message == "There are already claims in set 2."
    revise(host, id, it => { it.stock = 2 })
    expect claim_figure(joined("bo"), id, owl) fails e
      and e.message.contains("every set that's in stock")
  })
}

test "a tied figure is claimed with a partner, and each joins its own line" with scenarios {
  play(() => {
    Crowd { cy, di, id, .. } = tied_sale()
    expect claim_figure(cy, id, fox) fails e
      and e.message == "Fox comes with a partner. Pick one to claim with it."
    expect claim_pair(cy, id, fox, toad) == (2, 1) and claim_pair(cy, id, fox, owl) == (3, 2)
    expect cy.send(Server.claims.mine()).map(it => (it.character.id, it.set, it.price))
      == [(toad, 1, 30), (fox, 2, 89), (owl, 2, 59.5), (fox, 3, 89)]
    expect claim_pair(cy, id, fox, toad) fails e
      and e.message == "You can have only 2 claims waiting on Fox."
    expect claim_figure(di, id, toad) == 2
  })
}

test "a pair is refused whole if either claim would be, or its partner isn't offered"
    with scenarios {
  play(() => {
    Crowd { host, cy, id, .. } = tied_sale()
    refusal: Str = match each(0..6) {
      0 => {
        // The total has fallen, but he pays no more for either than he was shown.
        revise(host, id, it => { (it.figures[0].price, it.figures[2].price) = (50, 45) })
        "Toad now costs ¥45. Claim it again if you still want it."
      }
      1 => {
        revise(host, id, it => { it.figures[0].price = 90 })
        "Fox now costs ¥90. Claim it again if you still want it."
      }
      2 => {
        tie(host, id, fox, [owl])
        "Toad is no longer offered with Fox."
      }
      3 => {
        tie(host, id, fox, [])
        "Toad is no longer offered with Fox."
      }
      4 => {
        _ = (claim_figure(cy, id, toad), claim_figure(cy, id, toad))
        "You can have only 2 claims waiting on Toad."
      }
      else => {
        host.send(Server.listings.pause(seen(host, id)))
        "Forest Friends isn't taking claims right now."
      }
    }

    before = line_sizes(cy, id)
    (tied, partner) =
      (Wanted { figure_id: fox, shown_price: 89 }, Wanted { figure_id: toad, shown_price: 30 })
    expect cy.send(Server.claims.make_pair(id, tied, partner)) fails e and e.message == refusal
    expect line_sizes(cy, id) == before and before[0] == 1
  })
}

test "a pair is only a tied figure and one of its own partners" with scenarios {
  play(() => {
    Crowd { cy, id, .. } = tied_sale()
    for (first, second) in [(toad, fox), (fox, fox), (owl, toad)] {
      expect claim_pair(cy, id, first, second) fails e and e.kind is :invalid
    }
  })
}

test "a partner that's sold out isn't offered, and with none left the figure is claimed alone"
    with scenarios {
  play(() => {
    Crowd { host, bo, cy, di, id, .. } = tied_sale()
    revise(host, id, it => { it.stock = 2 })
    _ = claim_figure(bo, id, owl)
    expect cy.send(Server.shop.sale(id)).offers[0].offered_partner_positions == [2]
    expect claim_pair(cy, id, fox, owl) fails e
      and e.message == "Owl has been claimed in every set that's in stock."

    host.send(Server.sets.fill_gap(id, fox, 2, 89))
    expect line_sizes(cy, id) == [2, 2, 0]
    host.send(Server.releases.release(id, 4))

    _ = claim_figure(di, id, toad)
    expect claim_figure(cy, id, fox) fails e and e.message.contains("comes with a partner")
    _ = claim_figure(di, id, toad)
    expect claim_figure(cy, id, fox) == 2
  })
}

test "three viewers race for the last fox, and only its taker gets a toad" with scenarios {
  play(() => {
    Crowd { host, bo, cy, di, id, .. } = tied_sale()
    revise(host, id, it => { it.stock = 2 })
    viewers = [bo, cy, di]
    simulate(only: [], () => {
      sets = tasks.map_index(3, i => claim_pair(viewers[i], id, fox, toad) catch _ { (0, 0) })
      expect sets.sorted() == [(0, 0), (0, 0), (2, 1)] and line_sizes(host, id) == [2, 1, 1]
    })
  })
}

test "withdrawing either half of a pair takes out both, and later claims move forward"
    with scenarios {
  play(() => {
    Crowd { cy, di, id, .. } = tied_sale()
    expect claim_pair(cy, id, fox, toad) == (2, 1) and claim_pair(di, id, fox, toad) == (3, 2)
    ticket = each(3, 4)
    expect di.send(Server.claims.withdraw(id, ticket)) fails e and e.kind is :forbidden
    cy.send(Server.claims.withdraw(id, ticket))
    expect cy.send(Server.claims.mine()).is_empty()
    expect di.send(Server.claims.mine()).map(it => (it.character.id, it.set))
      == [(toad, 1), (fox, 2)]
  })
}

test "once either half is confirmed, the other can't be withdrawn" with scenarios {
  play(() => {
    Crowd { host, ann, cy, di, id, .. } = tied_sale()
    if each(true, false) {
      _ = claim_pair(cy, id, fox, toad)
      host.send(confirming(id, 1, [1, 2, 4]))
      expect cy.send(Server.claims.withdraw(id, 3)) fails e
        and e.message == "Your Toad has been confirmed, so you can't withdraw from Fox."
    } else {
      ann.send(Server.claims.withdraw(id, 1))
      _ = (claim_figure(di, id, toad), claim_pair(cy, id, fox, toad))
      host.send(confirming(id, 1, [4, 2, 3]))
      expect cy.send(Server.claims.withdraw(id, 5)) fails e
        and e.message == "Your Fox has been confirmed, so you can't withdraw from Toad."
    }

    expect cy.send(Server.claims.mine()).size == 1
  })
}

test "a change of partner depends on the new one alone, and not on the tied figure" with scenarios {
  play(() => {
    Crowd { host, cy, di, id, .. } = two_pairs()
    revise(host, id, it => { (it.stock, it.limit, it.figures[0].price) = (3, 1, 99) })
    tie(host, id, fox, [owl])
    expect change_to(cy, id, (3, 4), owl, 70) == 2
    expect places_of(cy) == [(fox, 2, 89), (owl, 2, 59.5)]
    expect places_of(di) == [(toad, 1, 30), (fox, 3, 89)]
  })
}

test "a change of partner that's refused leaves the pair as it was" with scenarios {
  play(() => {
    Crowd { host, bo, cy, di, id, .. } = two_pairs()
    refusal: Str = match each(0..5) {
      0 => {
        revise(host, id, it => { it.figures[1].price = 65 })
        "Owl now costs ¥65. Pick it again if you still want it."
      }
      1 => {
        host.send(Server.listings.pause(seen(host, id)))
        "Forest Friends isn't taking claims right now."
      }
      2 => {
        tie(host, id, fox, [toad])
        "Owl is no longer offered with Fox."
      }
      3 => {
        _ = (claim_figure(cy, id, owl), claim_figure(cy, id, owl))
        "You can have only 2 claims waiting on Owl."
      }
      else => {
        revise(host, id, it => { it.stock = 3 })
        _ = (claim_figure(bo, id, owl), claim_figure(di, id, owl))
        "Owl has been claimed in every set that's in stock."
      }
    }

    before = cy.send(Server.claims.mine())
    expect change_to(cy, id, (3, 4), owl, 59.5) fails e and e.message == refusal
    expect cy.send(Server.claims.mine()) == before
    expect places_of(cy).filter(it => it.0 != owl) == [(toad, 1, 30), (fox, 2, 89)]
  })
}

test "only its viewer changes a pair, and only to another of its figure's partners" with scenarios {
  play(() => {
    Crowd { host, ann, cy, di, id, .. } = two_pairs()
    for other in [di, host] {
      expect change_to(other, id, (3, 4), owl) fails e and e.message == "That isn't your claim."
    }

    expect change_to(ann, id, (1, 2), owl) fails e
      and e.message == "Your Fox has no partner to change."
    expect change_to(cy, id, (4, 3), owl) fails e
      and e.message == "Your Toad has no partner to change."
    expect change_to(cy, id, (3, 4), toad) fails e
      and e.message == "Toad is already this pair's partner."
    expect change_to(cy, id, (3, 4), fox) fails e and e.kind is :invalid
    expect places_of(cy) == [(toad, 1, 30), (fox, 2, 89)]
  })
}

test "a host changes her own pair's partner as any viewer would" with scenarios {
  play(() => {
    Crowd { host, id, .. } = two_pairs()
    expect claim_pair(host, id, fox, toad) == (4, 3) and change_to(host, id, (7, 8), owl) == 2
    expect places_of(host) == [(owl, 2, 59.5), (fox, 4, 89)]
    expect host.send(Server.releases.mine()).is_empty()
  })
}

test "a pair that was changed and changed back isn't the one that was shown" with scenarios {
  play(() => {
    Crowd { cy, id, .. } = two_pairs()
    expect change_to(cy, id, (3, 4), owl) == 2 and change_to(cy, id, (3, 7), toad) == 2
    expect change_to(cy, id, (3, 4), owl) fails e and e.message.starts_with("This pair has changed")
  })
}

test "a held partner can't be changed, since its set is confirmed" with scenarios {
  play(() => {
    Crowd { host, cy, id, .. } = two_pairs()
    host.send(confirming(id, 1, [1, 2, 4]))
    expect change_to(cy, id, (3, 4), owl) fails e
      and e.message == "Your Toad has been confirmed, so you can't change it."
    expect places_of(cy) == [(fox, 2, 89)] and takings_of(host, id)[2] == (1, 30)
  })
}

test "a change of partner is saved whole and once, even if the server crashes" with scenarios {
  play(() => {
    Crowd { cy, id, .. } = two_pairs()
    same_call = cy.with_header("idempotency-key", "first-change")
    (shown, wanted) =
      (PairTickets { tied: 3, partner: 4 }, Wanted { figure_id: owl, shown_price: 59.5 })
    _ = simulate(() => same_call.post_call(Server.claims.change_partner(id, shown, wanted)))
    expect places_of(cy).size == 2
    expect same_call.send(Server.claims.change_partner(id, shown, wanted)) == 2
    expect places_of(cy) == [(fox, 2, 89), (owl, 2, 59.5)]
  })
}

test "a new partner lasts through a restart, and goes on its tied figure's order" with scenarios {
  play(() => {
    Crowd { host, ann, cy, di, id, .. } = two_pairs()
    ann.send(Server.claims.withdraw(id, 1))
    _ = change_to(di, id, (5, 6), owl)
    kill()
    start([])
    host.send(confirming(id, 1, [3, 2, 4]))
    host.send(Server.sets.fill_gap(id, toad, 2, 30))
    host.send(confirming(id, 2, [5, 7, 8]))
    expect orders_of(cy) == [(1, 119)] and orders_of(di) == [(2, 148.5)]
    expect takings_of(host, id) == [(5, 327), (0, 0), (0, 0), (1, 30)]
  })
}

test "a partner can't be changed once its tied figure is confirmed" with scenarios {
  play(() => {
    Crowd { host, ann, cy, di, id, .. } = two_pairs()
    ann.send(Server.claims.withdraw(id, 1))
    di.send(Server.claims.withdraw(id, 5))
    expect change_to(cy, id, (3, 4), owl) == 2
    host.send(Server.sets.fill_gap(id, toad, 1, 30))
    host.send(confirming(id, 1, [3, 2, 8]))
    expect cy.send(Server.orders.mine()).owed == 89
    expect change_to(cy, id, (3, 7), toad) fails e
      and e.message == "That claim is no longer waiting, so you can't change its partner."
    expect places_of(cy) == [(owl, 2, 59.5)]
  })
}
