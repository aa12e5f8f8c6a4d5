// A grid of colours, and its PPM file.
import codec

// sRGB, as it's saved.
pub data Color { red: u8, green: u8, blue: u8 }

// A colour as CSS writes it, 0xrrggbb.
pub fn hex(code: u32) -> Color {
  Color { red: u8.wrap(code >> 16), green: u8.wrap(code >> 8), blue: u8.wrap(code) }
}

// Six hexadecimal digits in either case, with or without one # in front.
pub fn Color.parse(text: Str) -> Color? {
  levels = try codec.from_hex(text.trim_prefix("#"))
  [red, green, blue] = levels else return none
  Color { red, green, blue }
}

// The byte nearest to a level that's meant to be from 0 to 255.
pub fn channel(level: F32) -> u8 { u8(level.round().to_int_clamped(0, 255)) }

pub fn Color.mix(self, other: Color, share: F32) -> Color {
  Color {
    red: channel(F32(@red) * (1 - share) + F32(other.red) * share),
    green: channel(F32(@green) * (1 - share) + F32(other.green) * share),
    blue: channel(F32(@blue) * (1 - share) + F32(other.blue) * share),
  }
}

// Its pixels are in rows, from the top.
pub type Picture {
  pub readonly width: Int,
  pub readonly height: Int,
  pub readonly pixels: List<Color>,
}
  claim @width > 0 and @height > 0 and @pixels.size == @width * @height

pub fn Picture.new(width: Int, height: Int, background: Color) -> Picture {
  require width > 0, height > 0

  Picture { width, height, pixels: List.filled(width * height, background) }
}

pub fn Picture.filled_by(width: Int, height: Int, color_at: fn(Int, Int) -> Color) -> Picture {
  require width > 0, height > 0

  pixels = List.filled_by(width * height, at => color_at(at % width, at / width))
  Picture { width, height, pixels }
}

// For claims. It's none outside the picture.
pub spec fn Picture.pixel(self, x: Int, y: Int) -> Color? {
  if 0 <= x < @width and 0 <= y < @height { @pixels.get(y * @width + x) } else { none }
}

pub fn Picture.at(self, x: Int, y: Int) -> Color {
  require 0 <= x < @width, 0 <= y < @height

  @pixels[y * @width + x]
}

pub fn Picture.set(edit self, x: Int, y: Int, color: Color) {
  require 0 <= x < @width, 0 <= y < @height

  @pixels[y * @width + x] = color
}

pub fn Picture.ppm(self) -> List<u8> {
  // The file is a header with the picture's size, and then just its pixels, in order.
  spec header =
    "P6\n".bytes + signed_decimal(@width) + " ".bytes + signed_decimal(@height) + "\n255\n".bytes
  claim result == header + @pixels.flat_map(pixel => [pixel.red, pixel.green, pixel.blue])

  var file = "P6\n{@width} {@height}\n255\n".into_bytes()
  for pixel in @pixels { file.extend([pixel.red, pixel.green, pixel.blue]) }
  file
}

test "a PPM has a header, and then its rows from the top" {
  var picture = Picture(2, 2, hex(0x616263))
  picture.set(1, 0, hex(0x78797a))
  expect picture.ppm() == "P6\n2 2\n255\nabcxyzabcabc".bytes
}

expect hex(0x000000).mix(hex(0xff8040), 0.25) == hex(0x402010)

test "a colour is read in either case, with or without a #" (color: Color) {
  digits = codec.hex([color.red, color.green, color.blue])
  for text in [digits, "#{digits}", digits.upper_ascii()] { expect Color.parse(text) == color }
}

expect Color.parse("#1B3a2A") == hex(0x1b3a2a)

test "no other form is a colour" {
  wrong_size = ["", "#", "#789", "c8c4", "c8c4b", "c8c4b80", "c8c4b880"]
  wrong_marks = ["##c8c4b8", "c8c4b8#", "0xc8c4", "+c8c4b", " c8c4b8", "c8_4b8", "c8c4bg", "c8c4é"]
  for text in wrong_size { expect Color.parse(text) is none }
  for text in wrong_marks { expect Color.parse(text) is none }
}
