import ./sample_photos {
  Format, camera_exif, exif_block, exif_of_only, jpeg_segment, number, photo_with, plain, png_chunk,
  position, quarter_turn, webp_chunk, xmp_block,
}

fn from_a_phone(format: Format) -> List<u8> {
  photo_with(format, exif_block(format, camera_exif(quarter_turn)), xmp_block(format))
}

test "a picture with no metadata stays as it is" {
  for format in Format.all { expect strip(plain(format)) == plain(format) }
}

test "a picture that's cut off anywhere is refused" {
  for format in Format.all {
    file = from_a_phone(format)
    for size in 0..12 { expect strip(file[..size]) fails _ }
    for size in 12..file.size { expect strip(file[..size]) fails Unreadable.damaged }
  }
}

test "a picture with a wrong byte is refused, or else loses its position all the same" (
  format: Format,
  at: u16,
  byte: u8,
) {
  var file = from_a_phone(format)
  file[at % file.size] = byte
  stripped = strip(file) catch _ { return }
  expect not stripped.contains(position) and strip(stripped) == stripped
}

test "metadata that a wrong size makes part of the picture is refused" {
  var gif = photo_with(:gif, [], xmp_block(:gif))
  gif[80] = 12  // the size of the second frame's timing
  expect strip(gif) fails Unreadable.damaged

  exif = exif_block(:webp, camera_exif(quarter_turn, each(:big, :little)))
  var webp = photo_with(:webp, [], exif)
  webp[498] += u8(exif.size)  // the size of the pixels
  expect strip(webp) fails Unreadable.damaged
}

test "Exif that has no readable turn is left out" {
  whole = camera_exif(quarter_turn)
  exif = each(whole[..0], whole[..7], whole[..33], whole[1..])
  for format in Format.all {
    expect strip(photo_with(format, exif_block(format, exif))) == plain(format)
  }
}

test "a WebP keeps its turn if its Exif begins as a JPEG's does" {
  file = photo_with(:webp, [], exif_block(:webp, concat([exif_prefix, camera_exif(quarter_turn)])))
  expect strip(file) == photo_with(:webp, [], exif_block(:webp, exif_of_only(quarter_turn)))
}

test "a JPEG keeps its later scans, their restarts and what its colors mean" {
  adobe = jpeg_segment(0xEE, concat(["Adobe", [0, 100, 0, 0, 0, 0, 1]]))
  scan = concat([jpeg_segment(start_of_scan, [1, 1, 0, 1, 5, 0]), [7, 0xFF, 0, 0xFF, 0xD3, 9]])
  file = photo_with(:jpeg, concat([[0, 0xFF], adobe]), xmp_block(:jpeg) + scan)
  expect strip(file) == photo_with(:jpeg, adobe, scan)
}

test "a JPEG loses the thumbnail in its JFIF" {
  sample = plain(:jpeg)
  jfif = jpeg_segment(0xE0, concat([sample[6..18], [6, 1], position]))
  expect strip(concat([jpeg_start, jfif, sample[20..]])) == sample
}

test "a PNG keeps its colors, transparency and animation" {
  name = each("tRNS", "gAMA", "iCCP", "cICP", "acTL", "fcTL", "fdAT")
  file = photo_with(:png, png_chunk(name, [1, 2, 3, 4]))
  expect strip(file) == file
}

test "a PNG is refused if its pixels are damaged, but not if its text is" {
  var file = photo_with(:png, png_chunk("tEXt", position))
  file[45] ^= 1
  expect strip(file) == plain(:png)
  file[80] ^= 1
  expect strip(file) fails Unreadable.damaged
}

test "a WebP's frame keeps its pixels and transparency, and nothing else" {
  pixels = concat([List.filled(16, u8(1)), webp_chunk("ALPH", [1]), webp_chunk("VP8L", [2, 3])])
  looping = webp_chunk("ANIM", number(0, 6, :little))
  file = photo_with(:webp, looping, webp_chunk("ANMF", pixels + xmp_block(:webp)))
  expect strip(file) == photo_with(:webp, looping, webp_chunk("ANMF", pixels))
}
