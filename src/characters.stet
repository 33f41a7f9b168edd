// What a screen needs to name a figure and draw it.
import ../share/catalog { Color }
import ./promises
import ./saved_listing { Listing }

pub data Character {
  key id: Int,
  name: Text,
  color: Color,
  position: Int,
  listing_id: Text,
  photo_id: Text?,
}

pub fn Character.new(listing_id: Str, listing: Listing, position: Int) -> Character {
  figure = listing.details.figures[position]
  photo_id = listing.photos.first_where(photo => photo.figure_id == figure.id)?.id
  Character {
    id: figure.id,
    name: figure.name,
    color: figure.color,
    position,
    listing_id,
    photo_id,
  }
}

// The names of the characters that have no taker in an open set.
pub fn lacking(listing: Listing, set: Int) -> List<Text> {
  claim promises.is_what_set_lacks(result, listing, set)

  listing.queue.lacking(set).map(position => copy listing.details.figures[position].name)
}
