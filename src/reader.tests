// Helpers for tests that look at a finished picture, as someone who has only read README.md would.
import shading { Vec2, vec2 }
import ./picture { Color, Picture, hex }
import ./sprite { Spot }

pub fn from_ppm(file: [u8]) -> Picture {
  ["P6", size, "255", ..] = file.split('\n').list() else panic("it isn't a PPM")
  [some(width), some(height)] = size.words().map(word => word.to_int()) else panic("it has no size")
  pixels = file["P6\n\n255\n".size + size.size..]
  expect pixels.size == width * height * 3

  var picture = Picture(width, height, hex(0x000000))
  for at in 0..width * height {
    color = Color { red: pixels[at * 3], green: pixels[at * 3 + 1], blue: pixels[at * 3 + 2] }
    picture.set(at % width, at / width, color)
  }

  picture
}

// The pixels that aren't background in a run of a sheet's cells, from the top left of the first.
pub fn chalk_in(
  sheet: Picture,
  row: Int,
  column: Int,
  cells: Int = 1,
  background: Color = hex(0x33363d),
) -> Map<(Int, Int), Color> {
  var chalk = Map<(Int, Int), Color>()
  for y in 0..96 {
    for x in 0..128 * cells {
      color = sheet.at(column * 128 + x, row * 96 + y)
      if color != background { chalk[(x, y)] = color }
    }
  }

  chalk
}

// How far the middle of a frame's pixel is to the right of its animal's feet, and above them. The
// feet are halfway across a cell that's 128 wide, at the bottom edge of row 91.
pub fn from_feet(spot: Spot) -> Vec2 {
  (middle, feet) = (vec2(F32(spot.x), F32(spot.y)) + 0.5, vec2(128 / 2, 91 + 1))
  vec2(middle.x - feet.x, feet.y - middle.y)
}
