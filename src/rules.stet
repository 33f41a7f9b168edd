// The tests that `State.rules` makes of each row that changes. `was` is none for a row that's being
// added, and `now` for one that's being removed. These call none of the code that makes the
// changes, so that a mistake there can't be repeated here.
import ./state { Listing }

pub fn only_claims_differ(was: Listing?, now: Listing?) -> Bool {
  (some(before), some(after)) = (was, now) else return false
  after.details == before.details and after.status == before.status
}

pub fn keeps_lineup(was: Listing?, now: Listing?) -> Bool {
  before = was else return true
  if before.status is :draft { return true }
  after = now else return false
  (old_figures, new_figures) = (before.details.figures, after.details.figures)
  after.status is not :draft
    and new_figures.size == old_figures.size
    and every i, figure in old_figures {
      new_figures[i].id == figure.id and new_figures[i].name == figure.name
    }
}
