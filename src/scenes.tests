// The sales that tests start from. Each is of `forest()`, and in the tables the tickets are in
// brackets.
import server/scenarios { TestClient, wait }
import ../share/catalog { Details }
import ./account { joined, joined_as, signed_in }
import ./claims
import ./helpers { claim_figure, claim_pair, confirming, forest, fox, owl, put_on_sale, tie, toad }
import ./promotions
import ./sets

// A host, four viewers and the id of a listing that's on sale.
pub data Crowd {
  host: TestClient,
  ann: TestClient,
  bo: TestClient,
  cy: TestClient,
  di: TestClient,
  id: Text,
}

// Nobody has claimed anything yet.
fn new_sale(details: Details = forest(), cys_name: Str = "cy") -> Crowd {
  (host, ann, bo) = (signed_in("admin"), joined("ann"), joined("bo"))
  (cy, di) = (joined_as("cy", cys_name), joined("di"))
  Crowd { host, ann, bo, cy, di, id: put_on_sale(host, details) }
}

// ## With no ties

// A sale in full swing, with five sets in stock.
//
//            Fox       Owl       Toad
//     set 1  cy (1)    cy (2)    bo (3)     confirmed
//     set 2  ann (4)   bo (5)
//     set 3  bo (6)    ann (7)
//     set 4  ann (8)
pub fn crowd() -> Crowd {
  sale = new_sale()
  Crowd { host, ann, bo, cy, id, .. } = sale
  _ = (claim_figure(cy, id, fox), claim_figure(cy, id, owl), claim_figure(bo, id, toad))
  host.send(confirming(id, 1, [1, 2, 3]))
  _ = (claim_figure(ann, id, fox), claim_figure(bo, id, owl))
  _ = (claim_figure(bo, id, fox), claim_figure(ann, id, owl), claim_figure(ann, id, fox))
  sale
}

// The crowd, an hour later. Cy has taken a toad on promotion, and set 2 has been confirmed.
//
//            Fox        Owl          Toad
//     set 1  cy ¥89     cy ¥59.50    bo ¥30
//     set 2  ann ¥89    bo ¥59.50    cy ¥20
pub fn two_sets_sold() -> Crowd {
  sale = crowd()
  wait(1h)
  sale.host.send(Server.promotions.start(sale.id, toad, "Last one!", 20))
  _ = claim_figure(sale.cy, sale.id, toad)
  sale.host.send(confirming(sale.id, 2, [4, 5, 9]))
  sale
}

// This many sets are confirmed, each with Ann's fox, Bo's owl and Cy's toad. There are 50 in
// stock, and the limit is three.
pub fn usual_sets(count: Int) -> Crowd {
  sale = new_sale(Details { ..forest(), stock: 50, limit: 3 })
  for _ in 0..count { confirm_usual_set(sale) }
  sale
}

pub fn confirm_usual_set(sale: Crowd) {
  Crowd { host, ann, bo, cy, id, .. } = sale
  _ = (claim_figure(ann, id, fox), claim_figure(bo, id, owl))
  set = claim_figure(cy, id, toad)
  host.send(confirming(id, set, [3 * set - 2, 3 * set - 1, 3 * set]))
}

// ## With the fox tied to the owl and the toad

// Ann claimed the fox (1) and Bo the owl (2) before the host made the tie.
pub fn tied_sale(cys_name: Str = "cy") -> Crowd {
  sale = new_sale(cys_name: cys_name)
  _ = (claim_figure(sale.ann, sale.id, fox), claim_figure(sale.bo, sale.id, owl))
  tie(sale.host, sale.id, fox, [owl, toad])
  sale
}

// Cy has claimed the fox with the toad.
//
//            Fox       Owl       Toad
//     set 1  ann (1)   bo (2)    cy (4)
//     set 2  cy (3)
pub fn one_pair(cys_name: Str = "cy") -> Crowd {
  sale = tied_sale(cys_name)
  _ = claim_pair(sale.cy, sale.id, fox, toad)
  sale
}

// Di has then claimed the same pair.
//
//            Fox       Owl       Toad
//     set 1  ann (1)   bo (2)    cy (4)
//     set 2  cy (3)              di (6)
//     set 3  di (5)
pub fn two_pairs() -> Crowd {
  sale = one_pair()
  _ = claim_pair(sale.di, sale.id, fox, toad)
  sale
}

// Cy's toad is held for his fox.
//
//            Fox       Owl       Toad
//     set 1  ann (1)   bo (2)    cy (4)     confirmed
//     set 2  cy (3)
pub fn toad_held() -> Crowd {
  sale = one_pair()
  sale.host.send(confirming(sale.id, 1, [1, 2, 4]))
  sale
}

// Cy's toad was held, and is now on the order for his fox.
//
//            Fox       Owl          Toad
//     set 1  ann (1)   bo (2)       cy (4)         confirmed
//     set 2  cy (3)    studio (5)   studio (6)     confirmed
pub fn toad_brought() -> Crowd {
  sale = toad_held()
  for figure in [owl, toad] { sale.host.send(Server.sets.fill_gap(sale.id, figure, 2, 99)) }
  sale.host.send(confirming(sale.id, 2, [3, 5, 6]))
  sale
}

// Cy has got his fox, and his toad is waiting.
//
//            Fox       Owl       Toad
//     set 1  cy (4)    bo (2)    di (3)     confirmed
//     set 2                      cy (5)
pub fn fox_first() -> Crowd {
  sale = tied_sale()
  sale.ann.send(Server.claims.withdraw(sale.id, 1))
  _ = claim_figure(sale.di, sale.id, toad)
  expect claim_pair(sale.cy, sale.id, fox, toad) == (1, 2)
  sale.host.send(confirming(sale.id, 1, [4, 2, 3]))
  sale
}
