// The host's photos of the figures.
import calls
import server/backend { After, Request, Staff, Tx }
import server/backend_uploads { SavedFile }
import server/http
import ./access
import ./saved_listing { Photo }
import ./state { database, State }

// Every viewer downloads each photo as it is, often on a phone.
type Upload = calls.Upload<2_000_000>

data NewPhoto { id: Text, figure_id: Int, photo: Upload }

NewPhoto is backend_uploads.Change {
  fn save(self, host: Staff, edit db: State, edit tx: Tx, file: SavedFile) {
    var listing = access.managed_listing(db, host, @id)
    _ = listing.position_of(@figure_id)
    if not file.is_picture() {
      fail calls.invalid("Choose a PNG, JPEG, GIF or WebP picture.")
    }

    listing.photos.retain(photo => photo.figure_id != @figure_id)
    listing.photos.push(Photo { id: tx.new_id(), figure_id: @figure_id, file })
    db.listings.put(@id, listing)
  }
}

// Replaces any photo that the figure has.
export mutation set(_: Staff, id: Text, figure_id: Int, photo: Upload) -> After<NewPhoto, ()> {
  run in background

  After(NewPhoto { id, figure_id, photo })
}

// This names the photo and not its figure, so that it can't remove a newer one.
export mutation remove(host: Staff, edit db: State, id: Text, photo_id: Text) {
  var listing = access.managed_listing(db, host, id)
  listing.photos.retain(photo => photo.id != photo_id)
  db.listings.put(id, listing)
}

pub fn send(
  caller: http.SignedIn<Text>,
  edit out: http.Stream,
  request: Request,
  id: Str,
  photo_id: Str,
) {
  folder = database.upload_folder()
  backend_uploads.send(request, caller, database.state(), folder, edit out, (db, user) => {
    photos = access.listing(db, user, id).photos
    photos.first_where(photo => photo.id == photo_id)?.file else fail calls.not_found()
  })
}
