// How a host takes claims out of their lines, and how their viewers hear of it.
import calls { Seen }
import server/backend { Staff, Tx, User }
import ./access
import ./claims
import ./desk { Tally }
import ./listings { Listed }
import ./pairs
import ./promises
import ./queue { Claim }
import ./rules
import ./saved_listing { Listing }
import ./state { Placed, Release, ReleaseReason, State }

// Releases one claim, which may be the studio's, and its other half if that's waiting too.
// `shown_kept` is what the host was told that the studio would keep.
export mutation release(
  host: Staff,
  edit db: State,
  edit tx: Tx,
  id: Text,
  ticket: Int,
  shown_kept: Tally = Tally {},
) {
  spec was = old db.listings.row(id)

  // A waiting claim is only refused if the studio would keep more than the host was told.
  claim if fails and was is some(before) and promises.has_ticket(before, ticket) {
    any line in before.queue.lines {
      any waiting in line {
        waiting.ticket == ticket and not covers(shown_kept, old db, id, [waiting])
      }
    }
  }

  // It takes out the claim that has this ticket, and tells that claim's viewer and nobody else.
  claim if succeeds {
    was is some(before) and any figure, line in before.queue.lines {
      any place, waiting in line {
        waiting.ticket == ticket
          and promises.lost_only(before, db.listings.row(id), figure, place)
          and covers(shown_kept, old db, id, [waiting])
          and promises.tells_only(
            old db,
            db,
            waiting,
            before,
            figure,
            pairs.held_partner((old db).sets, id, waiting)?.figure,
          )
      }
    }
  }

  claim if succeeds { db.listings.differs_only_at(old db.listings, id) }

  // No viewer loses a claim without being told of it.
  claim if succeeds and was is some(before) {
    db.listings.row(id) is some(after) and every figure, line in before.queue.lines {
      every waiting in line {
        if waiting.taker is :viewer(viewer_id) and not after.queue.lines[figure].has(waiting) {
          promises.is_told(old db, db, viewer_id, before.details.figures[figure].name)
        }
      }
    }
  }

  claim identical(db.stages, old db.stages)

  // These are only steps toward `State.rules`.
  claim if succeeds { promises.gained_none(was, db.listings.row(id)) }
  claim if succeeds { rules.removes_whole_pairs(was, db.listings.row(id), true) }
  claim if succeeds { rules.claims_whole_pairs(was, db.listings.row(id)) }
  claim if succeeds { rules.claims_alone_fairly(was, db.listings.row(id)) }
  claim if succeeds and was is some(before) and promises.tickets_differ(before) {
    db.listings.row(id) is some(after) and promises.tickets_differ(after)
  }

  var listing = access.managed_listing(db, host, id)
  (position, place) =
    listing.queue.find(ticket) else fail claims.not_waiting(db, User.of_staff(host), id, ticket)
  waiting = listing.queue.lines[position][place]
  held = pairs.held_for(db.sets, id, [copy waiting])
  check_kept(held, shown_kept)
  var names: List<Text> = [copy listing.details.figures[position].name]
  if listing.queue.find_other_half(position, waiting) is some((other_position, other_place)) {
    names.push(listing.details.figures[other_position].name)
    listing.queue.leave(other_position, other_place)
  }

  if waiting.taker is :viewer(viewer_id) {
    kept = held.map(partner => copy listing.details.figures[partner.figure].name)
    release = Release { title: listing.details.title, names, reason: :by_host, kept }
    db.releases.insert((viewer_id, tx.new_id()), release)
  }

  listing.queue.leave(position, place)
  proof queue.tickets_rise(listing.queue)
  db.listings.put(id, listing)
}

// Releases every claim that isn't confirmed. `full_sets` is how many the host was warned of, and
// `shown_kept` what she was told that the studio would keep.
export mutation end_sale(
  host: Staff,
  edit db: State,
  edit tx: Tx,
  seen: Seen<Listed>,
  full_sets: Int,
  shown_kept: Tally = Tally {},
) {
  // An ended listing has no claims waiting.
  claim if succeeds {
    db.listings.row(seen.value.id) is some(after)
      and after.status is :ended
      and after.promotions.is_empty()
      and db.listings.differs_only_at(old db.listings, seen.value.id)
  }

  claim identical(db.stages, old db.stages)

  // No more full sets are broken up than the host was warned of, though they may be other ones.
  claim if succeeds and old db.listings.row(seen.value.id) is some(before) {
    any line in before.queue.lines { line.size <= full_sets }
  }

  // Each viewer is told of every claim that they had waiting.
  claim if succeeds and old db.listings.row(seen.value.id) is some(before) {
    every figure, line in before.queue.lines {
      every waiting in line {
        if waiting.taker is :viewer(viewer_id) {
          promises.is_told(old db, db, viewer_id, before.details.figures[figure].name)
        }
      }
    }
  }

  // The studio keeps no more than she was told.
  claim if succeeds and old db.listings.row(seen.value.id) is some(before) {
    covers(shown_kept, old db, seen.value.id, before.queue.lines.flat_map(line => line))
  }

  var listing = listings.unchanged(db, host, seen)
  listing.check_on_sale()
  held = pairs.held_for(db.sets, seen.value.id, listing.queue.lines.flat_map(line => copy line))
  check_kept(held, shown_kept)
  if listing.queue.full_sets() > full_sets {
    fail calls.invalid("Another set has just filled. Confirm it, or end the sale again.")
  }

  (waiting_names, held_names) =
    (waiting_names_by_viewer(listing), held_names_by_viewer(listing, held))
  for viewer_id, names in waiting_names {
    invariant every key: (Text, Text) {
      if (old db).releases.row(key) is some(earlier) { db.releases.row(key) == earlier }
    }

    invariant every told_id, told_names in waiting_names {
      _rest.has(told_id) or every name in told_names { promises.is_told(old db, db, told_id, name) }
    }

    kept: List<Text> = held_names.get(viewer_id) else []
    release = Release { title: listing.details.title, names, reason: :sale_ended, kept }
    db.releases.insert((viewer_id, tx.new_id()), release)
  }

  listing.queue.clear()
  db.listings.put(seen.value.id, Listing { ..listing, status: :ended, promotions: [] })
}

// Whether the partners that are held for these claims are no more than `shown`, and worth no more.
spec fn covers(shown: Tally, db: State, id: Str, waiting: [Claim]) -> Bool {
  held = waiting.filter_map(it => pairs.held_partner(db.sets, id, it))
  held.size <= shown.figures and held.sum(it => it.taken.price.units) <= shown.value.units
}

// The page asks the host again when it gets this code.
fn check_kept(held: [Placed], shown: Tally) {
  kept = Tally(held.map(partner => copy partner.taken))
  if kept.figures > shown.figures or kept.value > shown.value {
    fail calls.invalid("The studio would now keep more. Check that, and try again.")
      .with_code("keeps_more")
  }
}

// The characters that are being held for each viewer.
fn held_names_by_viewer(listing: Listing, held: [Placed]) -> Map<Text, List<Text>> {
  var found = Map<Text, List<Text>>()
  for partner in held {
    :viewer(viewer_id) = partner.taken.taker else continue
    name = listing.details.figures[partner.figure].name
    edit names = found.get_or_insert(viewer_id, [])
    if not names.has(name) { names.push(name) }
  }

  found
}

// The characters that each viewer is waiting for.
fn waiting_names_by_viewer(listing: Listing) -> Map<Text, List<Text>> {
  // Nobody is left out, and nobody hears of a figure that they weren't waiting for.
  claim every position, line in listing.queue.lines {
    every waiting in line {
      if waiting.taker is :viewer(viewer_id) {
        result.get(viewer_id) is some(names) and names.has(listing.details.figures[position].name)
      }
    }
  }

  claim every viewer_id, names in result {
    names.size > 0 and every name in names {
      any position, line in listing.queue.lines {
        listing.details.figures[position].name == name
          and any waiting in line { waiting.taker == :viewer(viewer_id) }
      }
    }
  }

  var found = Map<Text, List<Text>>()
  for position, figure in listing.details.figures {
    for waiting in listing.queue.lines[position] {
      :viewer(viewer_id) = waiting.taker else continue
      edit names = found.get_or_insert(viewer_id, [])
      if not names.has(figure.name) { names.push(figure.name) }
    }
  }

  found
}

pub data Notice {
  key id: Text,
  title: Text,
  names: List<Text>,
  reason: ReleaseReason,
  kept: List<Text>,
}

export query mine(user: User, db: State) -> List<Notice> {
  claim succeeds and every shown in result {
    db.releases.row((user.id, shown.id)) is some(saved)
      and saved.title == shown.title
      and saved.names == shown.names
      and saved.reason == shown.reason
      and saved.kept == shown.kept
  }

  claim succeeds and every id: Text {
    if db.releases.row((user.id, id)) is not none {
      any shown in result { shown.id == id }
    }
  }

  access.own_releases(db, user).map((((_, id), release)) => {
    Notice {
      id,
      title: release.title,
      names: release.names,
      reason: release.reason,
      kept: release.kept,
    }
  })
}

export mutation dismiss(user: User, edit db: State, id: Text) { db.releases.remove((user.id, id)) }
