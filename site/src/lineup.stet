// A listing's figures as the host sees them, with buttons for their photos.
import icons { Icon }
import uploads
import ../../share/money { yuan }
import ../../src/photos
import ../../src/shop { Offer, Sale }
import ./toy { Portrait }

action set_photo(id: Text, figure_id: Int, files: List<File>) {
  overlap if running

  file = files.first() else return
  _ = await uploads.send(file, () => await Server.photos.set(id, figure_id, file))
}

pub view Lineup(sale: Sale) {
  <section class="stack">
    <hgroup>
      <h2>"Figures and photos"</h2>
      <p>
        "A photo can be up to 2 MB. Any location that's saved in it is removed as you upload it."
      </p>
    </hgroup>
    <uploads.UploadList/>
    <ul class="lineup">
      for offer in sale.offers key offer.character.id { <FigureTile id={sale.id} offer={offer}/> }
    </ul>
  </section>
}

view FigureTile(id: Str, offer: Offer) {
  live character = offer.character

  <li>
    <uploads.DropZone on.files={set_photo(id, @character.id, value)}>
      <Portrait character={@character}/>
    </uploads.DropZone>
    <p><b>{@character.name}</b>" · {yuan(offer.usual_price)}"</p>
    if @character.photo_id is some(photo_id) {
      <button
        class="small"
        aria-label="Remove the photo of {@character.name}"
        on.click={await Server.photos.remove(id, photo_id)}
      >
        "Remove photo"
      </button>
    } else {
      <uploads.FileButton
        class="small"
        accept="image/*"
        multiple={false}
        aria-label="Add a photo of {@character.name}"
        on.files={set_photo(id, @character.id, value)}
      >
        <Icon name={icons.camera}/>"Add photo"
      </uploads.FileButton>
    }
  </li>
}
