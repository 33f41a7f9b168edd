// Removes the metadata from a picture, since it may say where the picture was taken. A position can
// be in any kind of block, so each format lists the ones that it's drawn from, and everything else
// is left out, including what follows the picture's end. The pixels are copied, and never decoded.
import crc
import cursor { ByteOrder, Cursor }

must only panic explicitly

pub type Unreadable = not_a_picture | damaged

// How XMP begins, with and without its wrapper, and Exif in each byte order.
const metadata_signs: List<Text> = [
  "<x:xmpmeta",
  "<rdf:RDF",
  "II*\0\u{8}\0\0\0",
  "MM\0*\0\0\0\u{8}",
]

pub fn strip(file: [u8]) -> List<u8> fails Unreadable {
  stripped = strip_by_format(file) catch cursor.Error(_) { fail Unreadable.damaged }

  // A block with the wrong size or kind can make metadata pass for part of the picture.
  rest = stripped.replace(orientation_start, "")
  if metadata_signs.any(sign => rest.contains(sign)) { fail Unreadable.damaged }
  stripped
}

fn strip_by_format(file: [u8]) -> List<u8> {
  if file.starts_with(jpeg_start) {
    strip_jpeg(file)
  } else if file.starts_with(png_start) {
    strip_png(file)
  } else if file.starts_with("RIFF") and file.size >= 12 and file[8..].starts_with("WEBP") {
    strip_webp(file)
  } else if file.starts_with("GIF87a") or file.starts_with("GIF89a") {
    strip_gif(file)
  } else {
    fail Unreadable.not_a_picture
  }
}

// ## Exif

const exif_prefix = "Exif\0\0"
const orientation_tag: u16 = 0x0112
const short_type: u16 = 3

const orientation_start: [u8] = [
  'M', 'M', 0, 42, 0, 0, 0, 8,   // the header
  0, 1,                          // a directory with one entry,
  0x01, 0x12, 0, 3, 0, 0, 0, 1,  // which is the orientation, as one short number
]

// Returns Exif that only says which way up the picture goes, or none if this doesn't say.
fn only_orientation(exif: [u8]) -> List<u8>? {
  orientation = try (find_orientation(exif.strip_prefix(exif_prefix) else exif) catch _ { none })
  var out = orientation_start.list()
  out.put_be16(orientation)
  out.put_be16(0)  // A value is padded to four bytes.
  out.put_be32(0)  // There's no next directory.
  out
}

// A browser ignores an orientation that it can't read, so leaving that out changes nothing.
fn find_orientation(exif: [u8]) -> u16? {
  if not (exif.starts_with("II*\0") or exif.starts_with("MM\0*")) { return none }
  order: ByteOrder = if exif.starts_with("II") { :little } else { :big }
  var header = cursor.new(exif), directory = cursor.new(exif)
  _ = header.bytes(4)
  _ = directory.bytes(header.u32(order))
  for _ in 0..directory.u16(order) {
    var entry = cursor.new(directory.bytes(12))
    if entry.u16(order) != orientation_tag { continue }
    (value_type, count, value) = (entry.u16(order), entry.u32(order), entry.u16(order))
    if value_type == short_type and count == 1 and 1 <= value <= 8 { return value }
  }

  none
}

// ## JPEG

const jpeg_start: [u8] = [0xFF, 0xD8]
const start_of_scan: u8 = 0xDA
const end_of_image: u8 = 0xD9

fn strip_jpeg(file: [u8]) -> List<u8> {
  var input = cursor.new(file), out = input.bytes(jpeg_start.size).list()
  loop {
    marker = read_marker(edit input)
    if marker == end_of_image { return concat([out, [0xFF, marker]]) }

    // A segment's size counts its own two bytes.
    size = input.be16()
    if size < 2 { fail Unreadable.damaged }
    body = kept_of_segment(marker, input.bytes(size - 2)) else continue
    out.extend([0xFF, marker])
    out.put_be16(u16.of(body.size + 2) else panic("only the Exif can grow, and it's short"))
    out.extend(body)
    if marker == start_of_scan { out.extend(input.bytes(scan_size(input.rest))) }
  }
}

// A marker follows 0xFF, and may have padding before it.
fn read_marker(edit input: Cursor) -> u8 {
  var byte = input.u8()
  while byte == 0 { byte = input.u8() }
  if byte != 0xFF { fail Unreadable.damaged }
  while byte == 0xFF { byte = input.u8() }
  byte
}

fn kept_of_segment(marker: u8, body: [u8]) -> List<u8>? {
  match marker {
    0xC0..=0xCF | 0xDA..=0xDF => body.list()  // the frame, its tables and its scans' headers

    // These three say what the colors mean. The rest of JFIF's is a thumbnail.
    0xE0 if body.starts_with("JFIF\0") and body.size >= 14 => concat([body[..12], [0, 0]])
    0xE2 if body.starts_with("ICC_PROFILE\0") => body.list()
    0xEE if body.starts_with("Adobe") and body.size >= 12 => body[..12].list()
    0xE1 if body.starts_with(exif_prefix) => concat([exif_prefix, try only_orientation(body)])
    0xE0..=0xFE => none
    else => fail Unreadable.damaged
  }
}

// The pixels run to the next marker. Among them, 0xFF is only escaped, a restart or padding.
fn scan_size(rest: [u8]) -> Int {
  for at in 1..rest.size {
    if rest[at - 1] == 0xFF and rest[at] is not (0x00 | 0xD0..=0xD7 | 0xFF) { return at - 1 }
  }

  fail Unreadable.damaged
}

// ## PNG

const png_start: [u8] = [0x89, 'P', 'N', 'G', '\r', '\n', 0x1A, '\n']

// The pixels, their shape and colors, and an animation's frames.
const png_picture_chunks: List<Text> = [
  "IHDR", "PLTE", "IDAT", "IEND", "tRNS", "bKGD", "pHYs", "sBIT", "gAMA", "cHRM", "sRGB", "iCCP",
  "cICP", "mDCV", "cLLI", "acTL", "fcTL", "fdAT",
]

fn strip_png(file: [u8]) -> List<u8> {
  var input = cursor.new(file), out = input.bytes(png_start.size).list()
  loop {
    size = input.be32()
    (name, body) = (input.bytes(4), input.bytes(size))
    is_intact = input.be32() == png_checksum(name, body)
    if is_intact and png_picture_chunks.any(kept => kept.bytes == name) {
      put_png_chunk(edit out, name, body)
    } else if is_intact and name == "eXIf".bytes {
      if only_orientation(body) is some(exif) { put_png_chunk(edit out, name, exif) }
    } else if name[0] is not 'a'..='z' {
      fail Unreadable.damaged  // The picture can only do without a chunk that's in lower case.
    }

    if name == "IEND".bytes { return out }
  }
}

fn put_png_chunk(edit out: List<u8>, name: [u8], body: [u8]) {
  out.put_be32(size_of(body))
  out.extend(name)
  out.extend(body)
  out.put_be32(png_checksum(name, body))
}

fn png_checksum(name: [u8], body: [u8]) -> u32 { crc.crc32(crc.crc32(0, name), body) }

fn size_of(body: [u8]) -> u32 {
  u32.of(body.size) else panic("a photo is far smaller than 4 GB")
}

// ## WebP

data WebpChunk { name: Text, body: List<u8> }

// The flags in a VP8X chunk that say that the file has these.
const has_exif: u8 = 0x08
const has_xmp: u8 = 0x04

fn strip_webp(file: [u8]) -> List<u8> {
  var input = cursor.new(file)
  _ = input.bytes("RIFF".size)
  size = input.le32()
  chunks = input.bytes(size).strip_prefix("WEBP") else fail Unreadable.damaged
  var kept = read_webp_chunks(chunks).filter_map(kept_of_chunk)
  lost = if kept.any(chunk => chunk.name == "EXIF") { has_xmp } else { has_xmp | has_exif }
  for edit chunk in kept {
    if chunk.name == "VP8X" and chunk.body.size > 0 { chunk.body[0] &= ~lost }
  }

  webp_bytes([WebpChunk { name: "RIFF", body: concat(["WEBP", webp_bytes(kept)]) }])
}

fn kept_of_chunk(chunk: WebpChunk) -> WebpChunk? {
  match chunk.name {
    "EXIF" => WebpChunk { name: chunk.name, body: try only_orientation(chunk.body) }

    // An animation's frame has a header, and then chunks of its own.
    "ANMF" => {
      var frame = cursor.new(chunk.body)
      header = frame.bytes(16)
      pixels = read_webp_chunks(frame.rest).filter(inner => inner.has_pixels())
      WebpChunk { name: chunk.name, body: concat([header, webp_bytes(pixels)]) }
    }
    "VP8X" | "ICCP" | "ANIM" => chunk
    else => if chunk.has_pixels() { chunk } else { none }
  }
}

fn WebpChunk.has_pixels(self) -> Bool { @name is "VP8 " | "VP8L" | "ALPH" }

// Each chunk is padded to an even size, though some programs leave that off the last.
fn read_webp_chunks(bytes: [u8]) -> List<WebpChunk> {
  var input = cursor.new(bytes), chunks = List<WebpChunk>()
  while not input.is_at_end() {
    (name, size) = (input.bytes(4).utf8() else fail Unreadable.damaged, input.le32())
    chunks.push(WebpChunk { name, body: input.bytes(size).list() })
    if size % 2 == 1 and not input.is_at_end() { _ = input.u8() }
  }

  chunks
}

fn webp_bytes(chunks: [WebpChunk]) -> List<u8> {
  var out = List<u8>()
  for chunk in chunks {
    out.extend(chunk.name)
    out.put_le32(size_of(chunk.body))
    out.extend(chunk.body)
    if chunk.body.size % 2 == 1 { out.push(0) }
  }

  out
}

// ## GIF

const gif_frame: u8 = 0x2C
const gif_extension: u8 = 0x21
const gif_end: u8 = 0x3B

// How these extensions begin: a frame's timing and transparency, two ways to loop, and a color
// profile.
const gif_picture_extensions: List<List<u8>> = [
  concat([[0xF9]]),
  concat([[0xFF, 11], "NETSCAPE2.0"]),
  concat([[0xFF, 11], "ANIMEXTS1.0"]),
  concat([[0xFF, 11], "ICCRGBG1012"]),
]

fn strip_gif(file: [u8]) -> List<u8> {
  var input = cursor.new(file)
  header = input.bytes(13)
  var out = concat([header, input.bytes(palette_size(header[10]))])
  loop {
    kind = input.u8()
    if kind == gif_end { return concat([out, [kind]]) }
    block = input.rest
    if kind == gif_frame {
      _ = input.bytes(palette_size(input.bytes(9)[8]))
    } else if kind != gif_extension {
      fail Unreadable.damaged
    }

    // Both kinds go on with one byte, and then pieces that each start with their size.
    _ = input.u8()
    while not input.bytes(input.u8()).is_empty() {}

    if kind == gif_frame or gif_picture_extensions.any(start => block.starts_with(start)) {
      out.push(kind)
      out.extend(block[..block.size - input.remaining()])
    }
  }
}

// The top bit of the flags says whether there's a palette, and the lowest three how many colors.
fn palette_size(flags: u8) -> Int {
  if flags & 0x80 == 0 { 0 } else { 3 * (2 << Int(flags & 7)) }
}
