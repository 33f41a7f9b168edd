// The host's photos of the figures.
import calls
import server/backend { After, Request, Staff, Tx }
import server/backend_uploads { SavedFile }
import server/http
import ./access
import ./metadata
import ./saved_listing { Photo }
import ./state { database, State }

// Every viewer downloads each photo at its full size, often on a phone.
type Upload = calls.Upload<2_000_000>

data NewPhoto { id: Text, figure_id: Int, photo: Upload }

NewPhoto is backend_uploads.Change {
  fn save(self, host: Staff, edit db: State, edit tx: Tx, file: SavedFile) {
    var listing = access.managed_listing(db, host, @id)
    _ = listing.position_of(@figure_id)
    listing.photos.retain(photo => photo.figure_id != @figure_id)
    listing.photos.push(Photo { id: tx.new_id(), figure_id: @figure_id, file })
    db.listings.put(@id, listing)
  }
}

// Replaces any photo that the figure has.
export mutation set(_: Staff, id: Text, figure_id: Int, photo: Upload) -> After<NewPhoto, ()> {
  run in background

  bytes = metadata.strip(photo.bytes) catch problem {
    fail calls.invalid(match problem {
      :not_a_picture => "Choose a PNG, JPEG, GIF or WebP picture."
      :damaged => "This picture is too damaged to remove its location from. Choose another."
    })
  }

  // A download has the file's name, and some apps name a photo for its place.
  After(NewPhoto { id, figure_id, photo: Upload { ..photo, client_file_name: "photo", bytes } })
}

// This names the photo and not its figure, so that it can't remove a newer one.
export mutation remove(host: Staff, edit db: State, id: Text, photo_id: Text) {
  var listing = access.managed_listing(db, host, id)
  listing.photos.retain(photo => photo.id != photo_id)
  db.listings.put(id, listing)
}

pub fn send(
  caller: http.SignedIn<Text>,
  edit out: http.Stream,
  request: Request,
  id: Str,
  photo_id: Str,
) {
  folder = database.upload_folder()
  backend_uploads.send(request, caller, database.state(), folder, edit out, (db, user) => {
    photos = access.listing(db, user, id).photos
    photos.first_where(photo => photo.id == photo_id)?.file else fail calls.not_found()
  })
}
