// A listing as it's saved, with the claims that are waiting for its figures.
import calls
import server/backend_uploads { SavedFile }
import ../share/catalog { Details, Promotion, Status }
import ../share/money { Price }
import ./promises
import ./queue { Queue }

// A new photo gets a new id, and so a new address, which makes open screens load it.
pub data Photo { id: Text, figure_id: Int, file: SavedFile }

// A character, and one of the partners that it's sold with.
pub data Tie { figure_id: Int, partner_id: Int } where figure_id != partner_id

// One kind of boxed set that the studio sells.
pub data Listing {
  details: Details,
  status: Status = :draft,
  queue: Queue,
  promotions: List<Promotion> = [],
  photos: List<Photo> = [],
  ties: List<Tie> = [],
}
  where queue.lines.size == details.figures.size
    and queue.fits_in(details.stock)
    and (status is not :draft or queue.is_unused())
    and (status is not :ended or queue.lines.all(line => line.is_empty()))

pub fn Listing.draft(details: Details) -> Listing {
  Listing { details, queue: queue.empty(details.figures.size) }
}

pub fn Listing.is_on_sale(self) -> Bool { @status is :open | :paused }

pub fn Listing.check_on_sale(self) {
  if not @is_on_sale() { fail calls.invalid("This listing isn't on sale.") }
}

// The page names a figure by its id, and the queue by its position.
pub fn Listing.position_of(self, figure_id: Int) -> Int {
  @details.figures.find_where(figure => figure.id == figure_id)
    else fail calls.not_found("That character isn't in this set.")
}

pub fn Listing.partner_ids(self, position: Int) -> List<Int> {
  @ties.filter(tie => tie.figure_id == @details.figures[position].id).map(tie => tie.partner_id)
}

// The positions of the partners that a claim on this figure has to come with one of. If there are
// none, it's claimed alone.
pub fn Listing.offered_partners(self, position: Int) -> List<Int> {
  claim every other: Int {
    result.has(other)
      == (0 <= other < @queue.lines.size and promises.is_offered_with(self, position, other))
  }

  ids = @partner_ids(position)
  var found = List<Int>()
  for other, figure in @details.figures {
    if ids.has(figure.id) and not @is_sold_out(other) { found.push(other) }
  }

  found
}

pub fn Listing.is_sold_out(self, position: Int) -> Bool {
  @queue.set_for_new_claim(position) > @details.stock
}

pub fn Listing.promotion(self, position: Int) -> Promotion? {
  @promotions.first_where(it => it.figure_id == @details.figures[position].id)
}

// A promotion never raises a price, even if the usual one has since been cut below it.
pub fn Listing.asking_price(self, position: Int) -> Price {
  // The rules and the mutations both call this, so only these claims would notice a mistake in it.
  spec figure = @details.figures[position]
  claim result <= figure.price
  claim result == figure.price
    or any it in @promotions { it.figure_id == figure.id and it.price == result }
  claim if @promotions.first_where(it => it.figure_id == figure.id)?.price is some(offered) {
    result <= offered
  }

  usual = @details.figures[position].price
  if @promotion(position)?.price is some(lower) and lower < usual { lower } else { usual }
}
