// What a host needs to see while she runs a sale.
import server/backend { Staff, User }
import ../share/money { Yuan }
import ./access
import ./board { Tray }
import ./queue { Claim }
import ./sets { NextSet }
import ./shop { Sale }
import ./state { State }

pub data Tally { figures: Int, value: Yuan }

// The next set, once it's full.
pub data Ready { next: NextSet, tray: Tray, takings: Yuan }

// `sold` and `kept` are the viewers' and the studio's shares of the confirmed sets. `waiting` is
// the viewers' claims that aren't confirmed.
pub data Desk { ready: Ready?, sold: Tally, kept: Tally, waiting: Tally }

// Every listing, including drafts and sales that have ended.
export query sales(host: Staff, db: State) -> List<Sale> {
  access.managed_listings(db, host).map(((id, listing)) => Sale(User.of_staff(host), id, listing))
}

export query one(host: Staff, db: State, id: Text) -> Desk {
  // The host is offered the next set exactly when it's full, and confirms the takers that she sees.
  claim if succeeds {
    db.listings.row(id) is some(listing) and match result.ready {
      none => any line in listing.queue.lines { line.is_empty() }
      some(ready) => ready.tray.number == listing.queue.confirmed + 1
        and ready.tray.is_true_of(db, User.of_staff(host), listing)
        and ready.next.is_true_of(id, listing)
    }
  }

  (user, listing) = (User.of_staff(host), access.managed_listing(db, host, id))
  confirmed = access.confirmed_sets(db, user, id).flat_map(((_, set)) => copy set.claims)
  var desk = Desk {
    ready: none,
    sold: viewers_share(confirmed),
    kept: Tally(confirmed.filter(taken => taken.taker is :studio)),
    waiting: viewers_share(listing.queue.lines.flat_map(line => copy line)),
  }

  if listing.queue.full_sets() > 0 {
    next = NextSet(id, listing)
    tray = board.open_tray(db, user, id, listing, next.number)
    takings = viewers_share(listing.queue.lines.map(line => copy line[0])).value
    desk.ready = Ready { next, tray, takings }
  }

  desk
}

fn Tally.new(claims: [Claim]) -> Tally {
  Tally { figures: claims.size, value: claims.sum(taken => taken.price) }
}

fn viewers_share(claims: [Claim]) -> Tally {
  Tally(claims.filter(taken => taken.taker is :viewer(_)))
}
