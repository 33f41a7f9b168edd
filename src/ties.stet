// How a host ties a character to its partners, so that it's only claimed together with one.
import calls { Edit }
import server/backend { Staff }
import ./access
import ./promises
import ./saved_listing { Listing, Tie }
import ./state { State }

// `change` has the ids of the character's partners. With none, it's no longer tied.
export mutation set(
  host: Staff,
  edit db: State,
  id: Text,
  figure_id: Int,
  change: Edit<List<Int>>,
) -> List<Int> {
  // No other character's tie changes.
  claim if succeeds and old db.listings.row(id) is some(before) {
    db.listings.row(id) is some(after) and every tie: Tie {
      tie.figure_id == figure_id or after.ties.has(tie) == before.ties.has(tie)
    }
  }

  claim if succeeds { promises.changes_one_listing(old db, db, id) }

  var listing = access.managed_listing(db, host, id)
  position = listing.position_of(figure_id)
  partner_ids = change.over(listing.partner_ids(position))
  for done, partner_id in partner_ids {
    invariant every checked in partner_ids[..done] {
      every tie in listing.ties { tie.partner_id != figure_id and tie.figure_id != checked }
    }

    check_tie(listing, figure_id, partner_id)
  }

  partners = listing.details.figures.filter(figure => partner_ids.has(figure.id))
  listing.ties.retain(tie => tie.figure_id != figure_id)
  listing.ties += partners.map(partner => Tie { figure_id, partner_id: partner.id })
  saved = listing.partner_ids(position)
  db.listings.put(id, listing)
  saved
}

fn check_tie(listing: Listing, figure_id: Int, partner_id: Int) {
  name = listing.details.figures[listing.position_of(figure_id)].name
  partner = listing.details.figures[listing.position_of(partner_id)].name
  if partner_id == figure_id { fail calls.invalid("{name} can't be tied to itself.") }
  if listing.ties.any(tie => tie.partner_id == figure_id) {
    fail calls.invalid("{name} is a partner, so it can't be tied.")
  }

  if listing.ties.any(tie => tie.figure_id == partner_id) {
    fail calls.invalid("{partner} is tied, so it can't be a partner.")
  }
}
