// A draughtsman's single-stroke alphabet, and the pen that draws it.
import shading { Vec2, vec2 }
import ./picture { Color, Picture }

// A letter is strokes with bars between them. Each point is two hex digits, x and then y, where the
// baseline is at y = 3, small letters reach 9 and capitals reach c. A stroke that begins with ~ is
// a curve, which is pulled toward its inner points.
table glyph(letter: u8) -> Str? {
  'a'  => "~08 19 49 46|46 43|~46 06 03 33 44"
  'b'  => "0c 03|~08 19 49 43 13 04"
  'c'  => "~48 39 09 03 33 44"
  'd'  => "4c 43|~48 39 09 03 33 44"
  'e'  => "06 46|~46 49 09 03 33 44"
  'f'  => "~3c 1c 1a|1a 13|09 39"
  'g'  => "49 42|~42 40 10 01|~48 39 09 03 33 44"
  'h'  => "0c 03|~08 19 49 47|47 43"
  'i'  => "09 03|0c 0c"
  'j'  => "29 22|~22 20 00|2c 2c"
  'k'  => "0c 03|49 05|26 43"
  'l'  => "0c 03"
  'm'  => "09 03|~08 19 39 37|37 33|~38 49 69 67|67 63"
  'n'  => "09 03|~08 19 49 47|47 43"
  'o'  => "~06 09 49 43 03 06"
  'p'  => "09 00|~08 19 49 43 13 04"
  'q'  => "49 40|~48 39 09 03 33 44"
  'r'  => "09 03|~07 19 39"
  's'  => "~48 39 09 06 46 43 13 04"
  't'  => "1b 15|~15 13 33|09 39"
  'u'  => "09 05|~05 03 33 44|49 43"
  'v'  => "09 23 49"
  'w'  => "09 13 38 53 69"
  'x'  => "09 43|49 03"
  'y'  => "09 23|49 10 00"
  'z'  => "09 49 03 43"
  'A'  => "03 3c 63|16 56"
  'B'  => "03 0c 2c|~2c 5c 58 28|08 28|~28 58 53 23|23 03"
  'C'  => "~6a 5c 0c 03 53 65"
  'D'  => "23 03 0c 2c|~2c 6c 63 23"
  'E'  => "5c 0c 03 53|08 48"
  'F'  => "5c 0c 03|08 48"
  'G'  => "~6a 5c 0c 03 63 67|67 37"
  'H'  => "0c 03|5c 53|08 58"
  'I'  => "0c 03"
  'J'  => "4c 46|~46 43 03 05"
  'K'  => "0c 03|5c 06|28 53"
  'L'  => "0c 03 53"
  'M'  => "03 0c 36 6c 63"
  'N'  => "03 0c 53 5c"
  'O'  => "~07 0c 6c 63 03 07"
  'P'  => "03 0c 2c|~2c 5c 57 27|27 07"
  'Q'  => "~07 0c 6c 63 03 07|45 62"
  'R'  => "03 0c 2c|~2c 5c 57 27|27 07|27 53"
  'S'  => "~5b 4c 0c 08 57 53 13 04"
  'T'  => "0c 6c|3c 33"
  'U'  => "0c 06|~06 03 53 56|56 5c"
  'V'  => "0c 33 6c"
  'W'  => "0c 23 4b 63 8c"
  'X'  => "0c 53|5c 03"
  'Y'  => "0c 37 6c|37 33"
  'Z'  => "0c 5c 03 53"
  '0'  => "~07 0c 4c 43 03 07"
  '1'  => "0a 2c 23"
  '2'  => "~0a 0c 4c 48 03|03 43"
  '3'  => "~0b 1c 4c 48 28|~28 48 43 13 04"
  '4'  => "33 3c 06 56"
  '5'  => "4c 0c 08|~08 19 49 43 13 04"
  '6'  => "~3c 0b 06|~06 08 48 43 03 06"
  '7'  => "0c 4c 13"
  '8'  => "~28 08 0c 4c 48 28|~28 08 03 43 48 28"
  '9'  => "~13 44 49|~49 47 07 0c 4c 49"
  ','  => "13 01"
  '.'  => "03 03"
  '\'' => "0c 0a"
  '-'  => "07 37"
  '+'  => "07 47|29 25"
  '='  => "08 48|05 45"
  ' '  => ""
  else => none
}

const baseline: F32 = 3
const capital_height: F32 = 9
const letter_gap: F32 = 2.1
const word_gap: F32 = 2

fn hex_digit(byte: u8) -> F32 {
  F32(byte.to_digit(16) else panic("a glyph's points are in hex"))
}

// A quadratic spline, as short straight lines.
fn curve(points: [Vec2]) -> List<Vec2> {
  var path: List<Vec2> = [points[0]]
  for at in 1..points.size - 1 {
    from = path[path.size - 1]
    to = if at + 2 == points.size { points[at + 1] } else { points[at].mix(points[at + 1], 0.5) }
    for step in 1..=5 {
      share = F32(step) / 5
      path.push(from.mix(points[at], share).mix(points[at].mix(to, share), share))
    }
  }

  path
}

fn paths_of(letter: u8) -> List<List<Vec2>> {
  strokes = glyph(letter) else panic("the alphabet has every letter that this program writes")
  strokes.split('|').filter(stroke => not stroke.is_empty()).map(stroke => {
    points =
      stroke.trim_prefix("~").words().map(point => vec2(hex_digit(point[0]), hex_digit(point[1])))
    if stroke.starts_with("~") { curve(points) } else { points }
  })
}

fn advance(paths: [List<Vec2>]) -> F32 {
  var widest: F32 = if paths.is_empty() { word_gap } else { 0 }
  for path in paths {
    for point in path { widest = max(widest, point.x) }
  }

  widest + letter_gap
}

// `size` is the height of a capital, and `weight` is the width of a line, both in pixels.
pub data Pen { color: Color, size: F32 = 9, weight: F32 = 1 }

pub fn Pen.width_of(self, text: Str) -> F32 {
  var width = -letter_gap
  for letter in text.bytes { width += advance(paths_of(letter)) }
  width * @size / capital_height
}

// `start` is the left end of the baseline. In a picture, y points down.
pub fn Pen.write(self, edit picture: Picture, text: Str, start: Vec2) {
  unit = @size / capital_height
  var left = start.x
  for letter in text.bytes {
    paths = paths_of(letter)
    on_page =
      paths.map(path => path.map(p => vec2(left + p.x * unit, start.y - (p.y - baseline) * unit)))
    @draw(edit picture, on_page)
    left += advance(paths) * unit
  }
}

// Draws lines through each path's points. Whatever is outside the picture is cut off.
pub fn Pen.draw(self, edit picture: Picture, paths: [List<Vec2>]) {
  var low = vec2(F32(picture.width), F32(picture.height)), high = vec2(0, 0)
  for path in paths {
    for point in path { (low, high) = (low.min(point - 1), high.max(point + 1)) }
  }

  left = (low.x - @weight).to_int_clamped(0, picture.width)
  right = (high.x + @weight).to_int_clamped(0, picture.width)
  top = (low.y - @weight).to_int_clamped(0, picture.height)
  bottom = (high.y + @weight).to_int_clamped(0, picture.height)
  for y in top..bottom {
    for x in left..right {
      distance = distance_to(paths, vec2(F32(x) + 0.5, F32(y) + 0.5))
      ink = shading.saturate(@weight / 2 + 0.5 - distance)
      if ink > 0 { picture.set(x, y, picture.at(x, y).mix(@color, ink)) }
    }
  }
}

fn distance_to(paths: [List<Vec2>], point: Vec2) -> F32 {
  var nearest = F32.infinity()
  for path in paths {
    for at in 1..path.size {
      (offset, along) = (point - path[at - 1], path[at] - path[at - 1])
      share = shading.saturate(offset.dot(along) / max(along.length_squared(), 0.0001))
      nearest = min(nearest, (offset - along * share).length())
    }
  }

  nearest
}
