// Small pictures in each format, and the metadata that cameras and editors add to them.
import crc

pub type Format = jpeg | png | webp | gif

// These have no metadata. The JPEG and the WebP have a color profile, and the GIF is a loop.
const plain_jpeg: [u8] = embed "samples/plain.jpeg"
const plain_png: [u8] = embed "samples/plain.png"
const plain_webp: [u8] = embed "samples/plain.webp"
const plain_gif: [u8] = embed "samples/plain.gif"

pub fn plain(format: Format) -> List<u8> {
  match format {
    :jpeg => plain_jpeg.list()
    :png => plain_png.list()
    :webp => plain_webp.list()
    :gif => plain_gif.list()
  }
}

// Offsets at which a block can be added to a sample: before its pixels, and after them.
table gaps(format: Format) -> (Int, Int) {
  :jpeg => (20, 771)
  :png  => (33, 103)
  :webp => (30, 552)
  :gif  => (32, 124)
}

// The sample, with these blocks before its pixels and after them.
pub fn photo_with(format: Format, early: [u8], late: [u8] = []) -> List<u8> {
  (sample, (first, last)) = (plain(format), gaps(format))
  var file = concat([sample[..first], early, sample[first..last], late, sample[last..]])
  if format is :webp {
    // Its header has the file's size, and a flag for each kind of metadata.
    file = concat(["RIFF", number(file.size - 8, 4, :little), file[8..]])
    if file.contains("EXIF") { file[20] |= 0x08 }
    if file.contains("XMP ") { file[20] |= 0x04 }
  }

  file
}

// ## Blocks

pub fn jpeg_segment(marker: u8, body: [u8]) -> List<u8> {
  concat([[0xFF, marker], number(body.size + 2, 2, :big), body])
}

pub fn png_chunk(name: Str, body: [u8]) -> List<u8> {
  checksum = crc.crc32(0, concat([name, body]))
  concat([number(body.size, 4, :big), name, body, number(checksum, 4, :big)])
}

pub fn webp_chunk(name: Str, body: [u8]) -> List<u8> {
  concat([name, number(body.size, 4, :little), body, List.filled(body.size % 2, u8(0))])
}

pub fn gif_extension(label: u8, blocks: [List<u8>]) -> List<u8> {
  concat([[0x21, label], blocks.flat_map(block => concat([[u8(block.size)], block])), [0]])
}

// ## Metadata

pub const position = "30.2741N 120.1551E"

// Exif numbers the eight ways to turn and mirror a picture.
pub type Turn = Int where 1 <= it <= 8

pub const quarter_turn: Turn = 6

pub type ByteOrder = big | little

pub fn number(value: Int, size: Int, order: ByteOrder) -> List<u8> {
  bytes = List.filled_by(size, i => u8.wrap(value >> (8 * i)))
  if order is :little { bytes } else { bytes.reversed() }
}

// A camera's make, the turn, and a GPS directory that has the position.
pub fn camera_exif(turn: Turn, order: ByteOrder = :little) -> List<u8> {
  concat([
    exif_header(order),
    exif_directory(order, [
      exif_entry(order, 0x010F, 2, 4, "Cam\0"),
      exif_entry(order, 0x0112, 3, 1, concat([number(turn, 2, order), [0, 0]])),
      exif_entry(order, 0x8825, 4, 1, number(50, 4, order)),
    ]),
    exif_directory(order, [exif_entry(order, 0x001C, 7, position.size, number(68, 4, order))]),
    position,
  ])
}

pub fn exif_of_only(turn: Turn) -> List<u8> {
  entry = exif_entry(:big, 0x0112, 3, 1, [0, u8(turn), 0, 0])
  concat([exif_header(:big), exif_directory(:big, [entry])])
}

fn exif_header(order: ByteOrder) -> List<u8> {
  concat([if order is :big { "MM" } else { "II" }, number(42, 2, order), number(8, 4, order)])
}

fn exif_directory(order: ByteOrder, entries: [List<u8>]) -> List<u8> {
  concat([number(entries.size, 2, order), entries.flat_map(entry => copy entry), [0, 0, 0, 0]])
}

fn exif_entry(order: ByteOrder, tag: Int, kind: Int, count: Int, value: [u8]) -> List<u8> {
  concat([number(tag, 2, order), number(kind, 2, order), number(count, 4, order), value])
}

// A GIF can't have Exif.
pub fn exif_block(format: Format, exif: [u8]) -> List<u8> {
  match format {
    :jpeg => jpeg_segment(0xE1, concat(["Exif\0\0", exif]))
    :png => png_chunk("eXIf", exif)
    :webp => webp_chunk("EXIF", exif)
    :gif => []
  }
}

pub fn xmp_block(format: Format) -> List<u8> {
  xmp = "<x:xmpmeta><exif:GPSLatitude>{position}</exif:GPSLatitude></x:xmpmeta>"
  match format {
    :jpeg => jpeg_segment(0xE1, concat(["http://ns.adobe.com/xap/1.0/\0", xmp]))
    :png => png_chunk("iTXt", concat(["XML:com.adobe.xmp\0\0\0\0\0", xmp]))
    :webp => webp_chunk("XMP ", xmp)
    // This isn't cut into blocks. It ends in a ramp, which brings any reader of blocks to its end.
    :gif => concat([
      [0x21, 0xFF, 11],
      "XMP DataXMP{xmp}",
      [1],
      List.filled_by(256, i => u8(255 - i)),
      [0],
    ])
  }
}

// ## Anything else that a file can carry

pub type Extra =
  | xmp
  | comment
  | makers_own(kind: u8, body: List<u8>)  // such as a thumbnail, or an editor's history

pub fn extra_block(format: Format, extra: Extra) -> List<u8> {
  match extra {
    :xmp => xmp_block(format)
    :comment => match format {
      :jpeg => jpeg_segment(0xFE, position)
      :png => ["tEXt", "zTXt", "iTXt"].flat_map(name => png_chunk(name, "Place\0{position}"))
      :webp => webp_chunk("ICMT", position)
      :gif => gif_extension(0xFE, [concat([position]), concat([position])])
    }
    :makers_own(kind, bytes) => {
      body = concat([position, bytes[..min(bytes.size, 200)]])
      letter = Char('A' + kind % 26)
      match format {
        :jpeg => jpeg_segment(0xE0 + kind % 16, concat([body, plain_jpeg]))
        :png => png_chunk("mk{letter}x", body)
        :webp => webp_chunk("MK{letter}X", body)
        :gif => gif_extension(0xFF, [concat(["MAKER   1.{letter}"]), body])
      }
    }
  }
}
