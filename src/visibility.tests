// These use made-up sheets, to reach the edges of the rule.
import ./picture { hex }

const grey = hex(0x808080)

// Puts an animal of 400 pixels in a cell, of which the first `count` have this colour and the rest
// are black.
fn put_animal(edit sheet: Picture, row: Int, column: Int, count: Int, color: Color) {
  for at in 0..400 {
    shade = if at < count { color } else { hex(0x000000) }
    sheet.set(column * 128 + 50 + at % 20, row * 96 + 50 + at / 20, shade)
  }
}

// Every cell has a black animal, but for this one.
fn sheet_with(row: Int, column: Int, count: Int, color: Color) -> Picture {
  var sheet = Picture(2048, 576, grey)
  for cell in 0..6 * 16 { put_animal(edit sheet, cell / 16, cell % 16, 0, color) }
  put_animal(edit sheet, row, column, count, color)
  sheet
}

test "a pixel is hard to see if each of its levels is within 16 of the background's" {
  for code in [0x808081, 0x909090, 0x707070, 0x907090] {
    expect is_hard_to_see(sheet_with(1, 0, 400, hex(u32(code))), grey)
  }

  for code in [0x918080, 0x6f8080, 0x809180, 0x806f80, 0x808091, 0x80806f] {
    expect not is_hard_to_see(sheet_with(1, 0, 400, hex(u32(code))), grey)
  }
}

test "it takes more than a quarter of an animal's pixels" {
  expect not is_hard_to_see(sheet_with(3, 7, 100, hex(0x808081)), grey)
  expect is_hard_to_see(sheet_with(3, 7, 101, hex(0x808081)), grey)
}

test "any walking frame counts, and the top row, footprints and captions don't" {
  row = each(0..6)
  for column in 0..16 {
    expect is_hard_to_see(sheet_with(row, column, 400, hex(0x808081)), grey)
      == (row > 0 and column < 12)
  }
}
