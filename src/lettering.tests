import ./picture { hex }

const pen = Pen { color: hex(0x000000) }

fn rows_of(picture: Picture) -> List<Text> {
  List.filled_by(picture.height, y => {
    List.filled_by(picture.width, x => if picture.at(x, y).red < 128 { "#" } else { "." }).join("")
  })
}

test "a letter stands on its baseline" {
  var page = Picture(8, 11, hex(0xffffff))
  pen.write(edit page, "L", vec2(1.5, 9.5))
  expect rows_of(page)[..9].all(row => row == ".#......")
  expect rows_of(page)[9..] == [".######.", "........"]
  expect (pen.width_of("L") - 5).abs() < 0.001
}

test "every glyph can be read, and leaves ink" {
  for letter in u8('!')..='~' {
    if glyph(letter) is none { continue }
    var page = Picture(12, 16, hex(0xffffff))
    pen.write(edit page, "{Char(letter)}", vec2(1.5, 11.5))
    expect rows_of(page).any(row => row.contains("#"))
  }
}

test "a line that leaves the page is cut off" {
  var page = Picture(3, 2, hex(0xffffff))
  pen.draw(edit page, [[vec2(-50, 0.5), vec2(50, 0.5)]])
  expect rows_of(page) == ["###", "..."]
}

expect "abcdefghijklmnopqrstuvwxyzABCDEFGHIJKLMNOPQRSTUVWXYZ0123456789-".bytes.all(
  letter => glyph(letter) is not none
)

// Other tests check a caption by writing it again with this pen, so they'd miss a wrong digit.
test "the digits look like themselves" {
  var page = Picture(80, 10, hex(0xffffff))
  for digit in 0..10 {
    pen.write(edit page, "{digit}", vec2(F32(digit * 8) + 1.5, 9.5))
  }

  expect rows_of(page) == [
    "..###......#......###.....###.......#....#####.....##....#####....###.....###...",
    "..#.#.....##.....#...#...#...#.....##....#........##.........#...#...#...#...#..",
    ".#...#...#.#.....#...#.......#.....##....#........#.........#....#...#...#...#..",
    ".#...#.....#.........#.......#....###....####....#..........#....#...#...#...#..",
    ".#...#.....#........#......##.....#.#....#...#...####.......#.....###....#...#..",
    ".#...#.....#........#........#...##.#........#...#...#.....#.....#...#....####..",
    ".#...#.....#.......#.........#...######......#...#...#.....#.....#...#.......#..",
    ".#...#.....#......##.........#......#........#...#...#.....#.....#...#......#...",
    ".##.#......#......#......#...#......#....#...#...#...#....#......#...#.....##...",
    "..###......#.....#####....###.......#.....###.....###.....#.......###.....##....",
  ]
}
