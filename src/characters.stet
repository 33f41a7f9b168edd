// What a screen needs to name a figure and draw it.
import ../share/catalog { Color }
import ./state { Listing }

pub data Character { key id: Int, name: Text, color: Color, position: Int }

pub fn Character.new(listing: Listing, position: Int) -> Character {
  figure = listing.details.figures[position]
  Character { id: figure.id, name: figure.name, color: figure.color, position }
}

// The names of the characters that have no taker in an open set.
pub fn lacking(listing: Listing, set: Int) -> List<Text> {
  listing.queue.lacking(set).map(position => copy listing.details.figures[position].name)
}
