import codec
import test_tabs { css }
import server/scenarios { TestClient, anonymous, becomes_true }
import ./account { joined, signed_in }
import ./helpers { forest, fox, owl, put_on_sale, revise, seen }
import ./listings
import ./main { play }
import ./sample_photos {
  ByteOrder, Extra, Format, Turn, camera_exif, exif_block, exif_of_only, extra_block, photo_with,
  plain, position, quarter_turn, xmp_block,
}
import ./shop

fn one_pixel() -> List<u8> {
  codec.from_base64(
    "iVBORw0KGgoAAAANSUhEUgAAAAEAAAABCAYAAAAfFcSJAAAADUlEQVR42mP8z8BQDwAEhQGAhKmMIQAAAABJRU5ErkJggg=="
  ) else panic("that's base 64")
}

pub fn picture(bytes: List<u8> = one_pixel()) -> Upload {
  Upload { client_file_name: "West Lake.png", client_content_type: "image/png", bytes }
}

fn photo_ids(user: TestClient, id: Str) -> List<Text?> {
  user.send(Server.shop.sale(id)).offers.map(offer => copy offer.character.photo_id)
}

test "a host's photo takes the drawing's place for viewers, until she removes it"
    with scenarios, test_tabs {
  play(() => {
    host = signed_in("admin")
    id = put_on_sale(host)
    (desk, tab) = (host.open_tab("/studio/listings/{id}"), joined("ann").open_tab("/listings/{id}"))
    desk.add_file("owl.png", "image/png", one_pixel())
    desk.type("Add a photo of Owl", "owl.png")
    expect becomes_true(5s, () => tab.texts(css(".offer:has(img) h3")) == ["Owl"])
    expect tab.attribute(css(".offer img"), "src") is some(path) and host.get(path).status() == 200

    desk.click("Remove the photo of Owl")
    expect becomes_true(5s, () => tab.count(css(".offer img")) == 0)
  })
}

test "only a host adds a photo, and it has to be a picture" with scenarios {
  play(() => {
    host = signed_in("admin")
    id = put_on_sale(host)
    expect joined("ann").send(Server.photos.set(id, fox, picture())) fails e
      and e.kind is :forbidden
    expect host.send(Server.photos.set(id, fox, picture(concat(["<script>"])))) fails e
      and e.message == "Choose a PNG, JPEG, GIF or WebP picture."
  })
}

test "a draft's photo follows its figure, and viewers can't fetch it yet" with scenarios {
  play(() => {
    (host, ann) = (signed_in("admin"), joined("ann"))
    id = host.send(Server.listings.add(forest()))
    for figure in [fox, owl] { host.send(Server.photos.set(id, figure, picture())) }
    [some(foxes), some(owls), none] = photo_ids(host, id) else panic("two have photos")
    revise(host, id, it => { _ = it.figures.remove(0) })
    expect photo_ids(host, id) == [some(owls), none]
    expect host.get("/photos/{id}/{foxes}").status() == 404

    path: Text = "/photos/{id}/{owls}"
    expect ann.get(path).status() == 404
    host.send(Server.listings.open(seen(host, id)))
    expect ann.get(path).status() == 200 and anonymous().get(path).status() == 401
  })
}

fn download_fox(viewer: TestClient, id: Str) -> List<u8> {
  photo_id = photo_ids(viewer, id)[0] else panic("the fox has a photo")
  reply = viewer.get("/photos/{id}/{photo_id}")
  expect not reply.contains("Lake")
  reply.bytes().list()
}

test "a viewer's download has no position, and keeps its quarter turn" with scenarios {
  play(() => {
    (host, ann) = (signed_in("admin"), joined("ann"))
    id = put_on_sale(host)
    for format in Format.all {
      metadata = exif_block(format, camera_exif(quarter_turn)) + xmp_block(format)
      host.send(Server.photos.set(id, fox, picture(photo_with(format, metadata))))
      download = download_fox(ann, id)
      expect not download.contains(position)
      expect download == photo_with(format, exif_block(format, exif_of_only(quarter_turn)))
    }
  })
}

test "a JPEG that's cut off inside its Exif is refused, and the figure keeps its photo"
    with scenarios, test_tabs {
  play(() => {
    host = signed_in("admin")
    id = put_on_sale(host)
    host.send(Server.photos.set(id, fox, picture(plain(:png))))
    cut_off = photo_with(:jpeg, exif_block(:jpeg, camera_exif(quarter_turn)))[..60].list()
    refusal = "This picture is too damaged to remove its location from. Choose another."
    expect host.send(Server.photos.set(id, fox, picture(cut_off))) fails e and e.message == refusal
    expect download_fox(host, id) == plain(:png)

    desk = host.open_tab("/studio/listings/{id}")
    desk.add_file("owl.jpg", "image/jpeg", cut_off)
    desk.type("Add a photo of Owl", "owl.jpg")
    expect becomes_true(5s, () => desk.has_text(css("main"), refusal))
  })
}

// `trailer` follows the picture's end, where phones put a video or a second picture.
test "a viewer gets a photo's picture and its turn, and nothing else that was in the file" (
  turn: Turn,
  order: ByteOrder,
  early: List<Extra>,
  late: List<Extra>,
  trailer: List<u8>,
) with scenarios {
  set_time_limit(5m)
  play(() => {
    (host, ann) = (signed_in("admin"), joined("ann"))
    id = put_on_sale(host)
    for format in Format.all {
      before = early.flat_map(extra => extra_block(format, extra))
      after = late.flat_map(extra => extra_block(format, extra))
      file = photo_with(format, before + exif_block(format, camera_exif(turn, order)), after)
      host.send(Server.photos.set(id, fox, picture(file + trailer)))
      expect download_fox(ann, id) == photo_with(format, exif_block(format, exif_of_only(turn)))
    }
  })
}
