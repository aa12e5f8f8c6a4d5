test "contrast is WCAG's ratio, either way round" {
  (code, on_white) =
    each((0x000000, 21.0), (0x767676, 4.54), (0xff0000, 4.0), (0x00ff00, 1.37), (0x0000ff, 8.59))
  (color, white) = (hex(u32(code)), hex(0xffffff))
  expect (F64(contrast(color, white)) - on_white).abs() < 0.01
  expect contrast(white, color) == contrast(color, white)
}

test "captions are pale on a dark background, and dark on a light one" {
  for code in [0x33363d, 0x000000, 0x1b3a2a] { expect Inks.on(hex(u32(code))) == pale }
  for code in [0xc8c4b8, 0xffffff, 0x00ff00] { expect Inks.on(hex(u32(code))) == dark }
}

test "on a middling background, the numbers are as strong as the story" {
  expect Inks.on(hex(0x606060)) == Inks { story: hex(0xe8e6e0), account: hex(0xe8e6e0) }
  expect Inks.on(hex(0x808080)) == Inks { story: hex(0x000000), account: hex(0x000000) }
}

fn check_readable(background: Color) {
  inks = Inks.on(background)
  expect contrast(inks.story, background) >= 4 and contrast(inks.account, background) >= 4
}

test "every line has a contrast of 4 to 1, on every grey and all through the other colours" {
  for level in 0..=255 { check_readable(hex(u32(level * 0x010101))) }
  for red in 0..=255 by 5 {
    for green in 0..=255 by 5 {
      for blue in 0..=255 by 5 {
        check_readable(Color { red: u8(red), green: u8(green), blue: u8(blue) })
      }
    }
  }
}
