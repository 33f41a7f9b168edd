// The words that the claims on queries and mutations are written in. None of this is ever built,
// and it calls none of the code that it judges, so that a mistake there can't be repeated here.
import server/backend { User }
import ../share/money { Price }
import ./characters { Character }
import ./queue { Claim, Pair, Queue, Taker }
import ./roles { Role }
import ./saved_listing { Listing }
import ./state { Placed, Sets, State }

// ## Frames

// Whether every table but the listings is as it was, and every listing but this one.
pub spec fn changes_one_listing(before: State, after: State, id: Str) -> Bool {
  after.listings.differs_only_at(before.listings, id)
    and identical(after.sets, before.sets)
    and identical(after.stages, before.stages)
    and identical(after.releases, before.releases)
}

// ## Making a claim

pub spec fn position(listing: Listing, figure_id: Int) -> Int? {
  listing.details.figures.find_where(figure => figure.id == figure_id)
}

// Whether the sale is open, there's stock, the viewer is under their limit, and the price is no
// more than they were shown.
pub spec fn may_claim(listing: Listing, figure: Int, viewer_id: Str, shown_price: Price) -> Bool {
  line = listing.queue.lines[figure]
  listing.status is :open
    and listing.queue.confirmed + line.size < listing.details.stock
    and line.count(it => it.taker == :viewer(viewer_id)) < listing.details.limit
    and listing.asking_price(figure) <= shown_price
}

// Whether the figure is tied to this partner, which isn't sold out.
pub spec fn is_offered_with(listing: Listing, figure: Int, partner: Int) -> Bool {
  figures = listing.details.figures
  listing.queue.confirmed + listing.queue.lines[partner].size < listing.details.stock
    and any tie in listing.ties {
      tie.figure_id == figures[figure].id and tie.partner_id == figures[partner].id
    }
}

// Whether the figure is tied to this partner, which the viewer has a claim waiting on.
pub spec fn waits_on_partner(listing: Listing, figure: Int, partner: Int, viewer_id: Str) -> Bool {
  figures = listing.details.figures
  (any waiting in listing.queue.lines[partner] { waiting.taker == :viewer(viewer_id) })
    and any tie in listing.ties {
      tie.figure_id == figures[figure].id and tie.partner_id == figures[partner].id
    }
}

// Whether the listing has one new claim, at the back of this figure's line and at its asking price,
// and is otherwise as it was.
pub spec fn gained_only(before: Listing, after: Listing?, figure: Int, taker: Taker) -> Bool {
  now = after else return false
  place = before.queue.lines.get(figure)?.size else return false
  lost_only(now, before, figure, place)
    and now.queue.lines[figure][place].pair is none
    and now.queue.lines[figure][place].taker == taker
    and now.queue.lines[figure][place].price == before.asking_price(figure)
}

// The same for two new claims, which name each other as the halves of a pair.
pub spec fn gained_pair(
  before: Listing,
  after: Listing?,
  tied: Int,
  partner: Int,
  taker: Taker,
) -> Bool {
  now = after else return false
  (old_lines, lines) = (before.queue.lines, now.queue.lines)
  (some(first), some(second)) =
    (lines.get(tied)?.last(), lines.get(partner)?.last()) else return false
  keeps_all_but_claims(before, now)
    and now.queue.confirmed == before.queue.confirmed
    and lines.size == old_lines.size
    and lines[tied] == old_lines[tied] + [first]
    and lines[partner] == old_lines[partner] + [second]
    and (every other, line in old_lines {
      other == tied or other == partner or lines[other] == line
    })
    and first.taker == taker
    and second.taker == taker
    and first.price == before.asking_price(tied)
    and second.price == before.asking_price(partner)
    and first.pair == Pair { part: :tied, other_figure: partner, other_ticket: second.ticket }
    and second.pair == Pair { part: :partner, other_figure: tied, other_ticket: first.ticket }
}

// ## Changing a partner

// Whether this is a tied claim whose partner has that ticket and is waiting, and `new_figure` is
// another that's offered with it.
pub spec fn may_change(
  listing: Listing,
  figure: Int,
  tied: Claim,
  partner_ticket: Int,
  new_figure: Int,
) -> Bool {
  tied.pair is some(pair)
    and pair.part is :tied
    and pair.other_ticket == partner_ticket
    and is_other_half_waiting(listing.queue, tied)
    and new_figure != pair.other_figure
    and is_offered_with(listing, figure, new_figure)
}

// Whether the tied claim at this place has lost its partner, and has a new one at the back of
// `new_figure`'s line and at its asking price. The listing is otherwise as it was.
pub spec fn changed_only(
  before: Listing,
  after: Listing?,
  figure: Int,
  place: Int,
  new_figure: Int,
) -> Bool {
  now = after else return false
  (old_lines, lines) = (before.queue.lines, now.queue.lines)
  tied = old_lines.get(figure)?.get(place) else return false
  pair = tied.pair else return false
  partner = lines.get(new_figure)?.last() else return false
  keeps_all_but_claims(before, now)
    and now.queue.confirmed == before.queue.confirmed
    and lines.size == old_lines.size
    and now.queue.next_ticket == before.queue.next_ticket + 1
    and partner.ticket == before.queue.next_ticket
    and partner.taker == tied.taker
    and partner.price == before.asking_price(new_figure)
    and partner.pair == Pair { part: :partner, other_figure: figure, other_ticket: tied.ticket }
    and every other, line in old_lines {
      if other == figure {
        linked = Pair { part: :tied, other_figure: new_figure, other_ticket: partner.ticket }
        lines[other].size == line.size and every at, waiting in line {
          lines[other][at] == if at == place { Claim { ..tied, pair: linked } } else { waiting }
        }
      } else if other == pair.other_figure {
        line.find_where(it => it.ticket == pair.other_ticket) is some(at)
          and lines[other] == line[..at] + line[at + 1..]
      } else if other == new_figure {
        lines[other] == line + [partner]
      } else {
        lines[other] == line
      }
    }
}

// ## Taking a claim out

// Whether the listing has lost this claim, with its other half if that was waiting, and is
// otherwise as it was. The claims before each stay where they are, and each later one in its line
// moves forward one set.
pub spec fn lost_only(before: Listing, after: Listing?, figure: Int, place: Int) -> Bool {
  now = after else return false
  (old_lines, lines) = (before.queue.lines, now.queue.lines)
  lost = old_lines.get(figure)?.get(place) else return false
  keeps_all_but_claims(before, now)
    and now.queue.confirmed == before.queue.confirmed
    and lines.size == old_lines.size
    and every other, line in old_lines {
      if other == figure {
        0 <= place < line.size and lines[other] == line[..place] + line[place + 1..]
      } else if lost.pair is some(pair)
          and other == pair.other_figure
          and line.find_where(it => it.ticket == pair.other_ticket) is some(at) {
        lines[other] == line[..at] + line[at + 1..]
      } else {
        lines[other] == line
      }
    }
}

// Whether every claim that was waiting, other than this viewer's, is still in its line.
pub spec fn nobody_else_loses(before: Listing, after: Listing?, viewer_id: Str) -> Bool {
  now = after else return false
  every figure, line in before.queue.lines {
    every waiting in line {
      waiting.taker == :viewer(viewer_id) or now.queue.lines[figure].has(waiting)
    }
  }
}

// Whether every claim that's waiting was already in that line, and no ticket has been given out.
pub spec fn gained_none(before: Listing?, after: Listing?) -> Bool {
  (some(was), some(now)) = (before?.queue, after?.queue) else return false
  now.next_ticket == was.next_ticket
    and now.lines.size == was.lines.size
    and every figure, line in now.lines {
      every waiting in line { was.lines[figure].has(waiting) }
    }
}

// Whether the viewer has a new notice that names this character.
pub spec fn is_told(before: State, after: State, viewer_id: Str, name: Str) -> Bool {
  any notice_id: Text {
    before.releases.row((viewer_id, notice_id)) is none
      and after.releases.row((viewer_id, notice_id)) is some(notice)
      and notice.names.has(name)
  }
}

// Whether this claim's viewer has one new notice, that the host released this claim and any other
// half that was waiting, and that the studio keeps the figure at `kept`, and nobody else has any.
pub spec fn tells_only(
  before: State,
  after: State,
  released: Claim,
  listing: Listing,
  figure: Int,
  kept: Int?,
) -> Bool {
  :viewer(viewer_id) = released.taker else return identical(after.releases, before.releases)
  figures = listing.details.figures
  any notice_id: Text {
    after.releases.differs_only_at(before.releases, (viewer_id, notice_id))
      and before.releases.row((viewer_id, notice_id)) is none
      and after.releases.row((viewer_id, notice_id)) is some(notice)
      and notice.title == listing.details.title
      and notice.names.first() == figures.get(figure)?.name
      and if released.pair is some(pair) and is_other_half_waiting(listing.queue, released) {
        notice.names.size == 2 and notice.names[1] == figures.get(pair.other_figure)?.name
      } else {
        notice.names.size == 1
      }
      and match kept {
        none => notice.kept.is_empty()
        some(at) => notice.kept.size == 1 and notice.kept[0] == figures.get(at)?.name
      }
      and notice.reason is :by_host
  }
}

pub spec fn keeps_all_but_claims(before: Listing, after: Listing) -> Bool {
  after.details == before.details
    and after.status == before.status
    and after.promotions == before.promotions
    and after.photos == before.photos
    and after.ties == before.ties
}

pub spec fn has_ticket(listing: Listing, ticket: Int) -> Bool {
  any line in listing.queue.lines {
    any waiting in line { waiting.ticket == ticket }
  }
}

// Whether a ticket names at most one waiting claim. `State.rules` shows that it always does.
pub spec fn tickets_differ(listing: Listing) -> Bool {
  every figure, line in listing.queue.lines {
    every other_figure, other_line in listing.queue.lines {
      every place, waiting in line {
        every other_place, other in other_line {
          if waiting.ticket == other.ticket { figure == other_figure and place == other_place }
        }
      }
    }
  }
}

// ## Pairs

pub spec fn is_other_half_waiting(queue: Queue, half: Claim) -> Bool {
  half.pair is some(pair)
    and queue.lines.get(pair.other_figure) is some(line)
    and any waiting in line { waiting.ticket == pair.other_ticket }
}

// Whether this claim's other half, which is the same viewer's, was confirmed there.
pub spec fn is_confirmed_half(sets: Sets, id: Str, half: Claim, other: Placed) -> Bool {
  half.pair is some(pair)
    and sets.row((id, other.set))?.claims.get(other.figure) == other.taken
    and other.figure == pair.other_figure
    and other.taken.ticket == pair.other_ticket
    and other.taken.taker == half.taker
    and other.taken.pair is not none
}

// ## What a viewer is shown

pub spec fn is_host(user: User) -> Bool { user.role >= Role.host.rank() }

pub spec fn may_see(user: User, listing: Listing) -> Bool {
  listing.status is not :draft or is_host(user)
}

// The first claim in each line is in the first set that isn't confirmed, the second in the next,
// and so on. This is none if the figure has no taker in that set, or the set has been confirmed.
pub spec fn waiting_in(listing: Listing, set: Int, figure: Int) -> Claim? {
  listing.queue.lines.get(figure)?.get(set - listing.queue.confirmed - 1)
}

// The figures whose lines are too short to reach this set.
pub spec fn gaps_in(queue: Queue, set: Int) -> [Int] {
  range_list(0, queue.lines.size).filter(figure => queue.confirmed + queue.lines[figure].size < set)
}

// Whether `names` is just the characters that have no taker in an open set, in the listing's order.
pub spec fn is_what_set_lacks(names: [Text], listing: Listing, set: Int) -> Bool {
  figures = listing.details.figures
  gaps = gaps_in(listing.queue, set)
  names.size == gaps.size and every i, figure in gaps { names[i] == figures.get(figure)?.name }
}

pub spec fn is_character(shown: Character, listing: Listing, position: Int) -> Bool {
  listing.details.figures.get(position) is some(figure)
    and shown.position == position
    and shown.id == figure.id
    and shown.name == figure.name
}
