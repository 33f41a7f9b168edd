// What a host needs to see while she runs a sale.
import server/backend { Request, Staff, User }
import ../share/money { Yuan }
import ./access
import ./board { Audience, Shelf, Tray, TrayPage }
import ./pairs { OtherHalf }
import ./promises
import ./queue { Claim, Queue }
import ./sets { NextSet }
import ./shop { Sale }
import ./state { ConfirmedSet, SetKey, State, database }

pub data Tally { figures: Int = 0, value: Yuan = 0 }

// The next set, once it's full. `owed` is what its orders will come to.
pub data Ready { next: NextSet, tray: Tray, owed: Yuan, held: Tally }

// The figures in a listing's confirmed sets. `held` is the partners that are waiting for their
// tied figures, and `kept` is the studio's share.
pub data Takings { sold: Tally, written_off: Tally, held: Tally, kept: Tally }

// `waiting` is the viewers' claims that aren't confirmed.
pub data Desk { ready: Ready?, takings: Takings, waiting: Tally }

type SetRow = (SetKey, ConfirmedSet)

// Every listing, including drafts and sales that have ended.
export query sales(host: Staff, db: State) -> List<Sale> {
  access.managed_listings(db, host).map(((id, listing)) => Sale(User.of_staff(host), id, listing))
}

// The board, with each viewer's buyer code and whether they're disabled. The accounts aren't part
// of the State, so this and `one` read it by the request.
export query trays(host: Staff, request: Request, id: Text, shelf: Shelf, page: Int) -> TrayPage {
  audience = Audience.hosts(database.members())
  database.read(request, db => TrayPage(db, User.of_staff(host), audience, id, shelf, page))
}

export query one(host: Staff, request: Request, id: Text) -> Desk {
  audience = Audience.hosts(database.members())
  database.read(request, db => Desk(db, host, audience, id))
}

// A waiting claim's other half, which the studio would keep on a release if it's held.
export query other_half(host: Staff, db: State, id: Text, ticket: Int) -> OtherHalf? {
  listing = access.managed_listing(db, host, id)
  (figure, place) = try listing.queue.find(ticket)
  pairs.other_half(db.sets, id, listing, listing.queue.lines[figure][place])
}

fn Desk.new(db: State, host: Staff, audience: Audience, id: Str) -> Desk {
  // The host is offered the next set exactly when it's full, and confirms the takers that she sees.
  claim if succeeds {
    db.listings.row(id) is some(listing) and match result.ready {
      none => any line in listing.queue.lines { line.is_empty() }
      some(ready) => ready.tray.number == listing.queue.confirmed + 1
        and ready.tray.is_true_of(db, User.of_staff(host), audience, listing)
        and ready.next.is_true_of(id, listing)
    }
  }

  (user, listing) = (User.of_staff(host), access.managed_listing(db, host, id))
  var desk = Desk {
    ready: none,
    takings: Takings(db, host, listing.queue, access.confirmed_sets(db, user, id)),
    waiting: viewers_share(listing.queue.lines.flat_map(line => copy line)),
  }

  if listing.queue.full_sets() > 0 {
    next = NextSet(id, listing)
    tray = board.open_tray(db, user, audience, id, listing, next.number)
    claims = listing.queue.lines.map(line => copy line[0])
    held = Tally(pairs.to_hold(db.sets, id, claims))
    brought = pairs.held_for(db.sets, id, claims).sum(partner => partner.taken.price)
    owed = viewers_share(claims).value - held.value + brought
    desk.ready = Ready { next, tray, owed, held }
  }

  desk
}

fn Takings.new(db: State, host: Staff, queue: Queue, sets: [SetRow]) -> Takings {
  // Each figure is counted under its own heading, at the price of its claim.
  claim every heading: Heading {
    result.under(heading).figures
        == sets.sum(it => figures_under(heading, db, queue, it, it.1.claims))
      and result.under(heading).value.units
        == sets.sum(it => fen_under(heading, db, queue, it, it.1.claims))
  }

  // So none is counted twice, or left out.
  claim result.figures() == sets.sum(it => it.1.claims.size)

  var takings = Takings {
    sold: Tally([]),
    written_off: Tally([]),
    held: Tally([]),
    kept: Tally([]),
  }

  for done, row in sets {
    // The claims above hold of the sets so far.
    invariant every heading: Heading {
      takings.under(heading).figures
          == sets[..done].sum(it => figures_under(heading, db, queue, it, it.1.claims))
        and takings.under(heading).value.units
          == sets[..done].sum(it => fen_under(heading, db, queue, it, it.1.claims))
    }

    invariant takings.figures() == sets[..done].sum(it => it.1.claims.size)

    takings.add_set(db, host, queue, row)
  }

  takings
}

fn Takings.add_set(edit self, db: State, host: Staff, queue: Queue, row: SetRow) {
  claim @gained(old self, db, queue, row, row.1.claims)

  for done, taken in row.1.claims {
    invariant @gained(old self, db, queue, row, row.1.claims[..done])

    match choose_heading(db, host, queue, row, taken) {
      :sold => @sold.add(taken)
      :written_off => @written_off.add(taken)
      :held => @held.add(taken)
      :kept => @kept.add(taken)
    }
  }
}

type Heading = sold | written_off | held | kept

fn choose_heading(db: State, host: Staff, queue: Queue, row: SetRow, taken: Claim) -> Heading {
  claim result == heading_of(db, queue, row, taken)

  :viewer(viewer_id) = taken.taker else return :kept
  id = row.0.0
  var number = row.0.1
  if taken.pair is some(pair) and row.1.held.has(taken) {
    number = access.confirmed_half(db.sets, id, taken)?.set
      else return if queue.place_of_other(pair) is none { :kept } else { :held }
  }

  if access.is_written_off(db, host, (id, number, viewer_id)) { :written_off } else { :sold }
}

spec fn Takings.gained(
  self,
  before: Takings,
  db: State,
  queue: Queue,
  row: SetRow,
  claims: [Claim],
) -> Bool {
  @figures() == before.figures() + claims.size and every heading: Heading {
    @under(heading).figures
        == before.under(heading).figures + figures_under(heading, db, queue, row, claims)
      and @under(heading).value.units
        == before.under(heading).value.units + fen_under(heading, db, queue, row, claims)
  }
}

// A partner that its set held counts with its tied figure's order, once there is one.
spec fn heading_of(db: State, queue: Queue, row: SetRow, taken: Claim) -> Heading {
  ((id, number), set) = row
  :viewer(viewer_id) = taken.taker else return :kept
  was_held = taken.pair is not none and set.held.has(taken)
  order = if was_held { access.confirmed_half(db.sets, id, taken)?.set } else { some(number) }
  match order {
    some(at) => if db.stages.row((id, at, viewer_id)) == :written_off {
      :written_off
    } else {
      :sold
    }
    none => if promises.is_other_half_waiting(queue, taken) { :held } else { :kept }
  }
}

spec fn figures_under(
  heading: Heading,
  db: State,
  queue: Queue,
  row: SetRow,
  claims: [Claim],
) -> Int {
  claims.count(taken => heading_of(db, queue, row, taken) == heading)
}

spec fn fen_under(heading: Heading, db: State, queue: Queue, row: SetRow, claims: [Claim]) -> Int {
  claims.sum(taken => if heading_of(db, queue, row, taken) == heading {
    taken.price.units
  } else {
    0
  })
}

spec fn Takings.under(self, heading: Heading) -> Tally {
  match heading {
    :sold => @sold
    :written_off => @written_off
    :held => @held
    :kept => @kept
  }
}

spec fn Takings.figures(self) -> Int {
  @sold.figures + @written_off.figures + @held.figures + @kept.figures
}

fn Tally.add(edit self, taken: Claim) {
  @figures += 1
  @value += taken.price
}

pub fn Tally.new(claims: [Claim]) -> Tally {
  Tally { figures: claims.size, value: claims.sum(taken => taken.price) }
}

fn viewers_share(claims: [Claim]) -> Tally {
  Tally(claims.filter(taken => taken.taker is :viewer(_)))
}
