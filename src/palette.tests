import ./sprite { Stick }

fn check_marks_on(background: Color) {
  pupil = Mark { stick: :pupil, pressure: :hard }
  for chalk in Chalk.all {
    palette = Palette { coat: chalk, trim: chalk }
    for stick in Stick.all {
      for pressure in Pressure.all {
        color = palette.color(Mark { stick, pressure }, background)
        expect color != background
        expect (color == palette.color(pupil, background)) == (stick == :pupil)
      }
    }
  }
}

test "no mark can be mistaken for the background, and only a pupil for a pupil" {
  for code in [0x33363d, 0x000000, 0x08080c, 0xfdfdfd, 0xffffff] { check_marks_on(hex(u32(code))) }
  for chalk in Chalk.all { check_marks_on(chalk.color) }
}

test "a mark has its own stick's colour, and fades toward the pavement's as the pressure eases" {
  palette = Palette { coat: :mint, trim: :red }
  (stick, full) =
    each((Stick.coat, hex(0x6fe3cf)), (Stick.trim, hex(0xff7468)), (Stick.white, hex(0xffffff)))
  shades = Pressure.all.map(pressure => palette.color(Mark { stick, pressure }, usual_background))
  expect shades.last() == full and shades[0].red > usual_background.red
  for at in 1..shades.size { expect shades[at - 1].red < shades[at].red }
}

fn shades_on(background: u32, stick: Stick) -> List<Color> {
  palette = Palette { coat: :mint, trim: :red }
  Pressure.all.map(pressure => palette.color(Mark { stick, pressure }, hex(background)))
}

test "concrete shows through all but hard chalk and pupils" {
  expect shades_on(0xc8c4b8, :coat)
    == [hex(0xbcc8bb), hex(0xa4d0c1), hex(0x94d6c5), hex(0x84dcc9), hex(0x6fe3cf)]
  expect shades_on(0xc8c4b8, :pupil).all(shade => shade == hex(0x08080c))
}

test "only chalk that would vanish is changed, by one level of blue" {
  expect shades_on(0xffffff, :white).all(shade => shade == hex(0xfffffe))
  expect shades_on(0x08080c, :pupil).all(shade => shade == hex(0x08080d))

  // Dust is so thin that it would round to this background.
  expect shades_on(0xfdfdfd, :white)
    == [hex(0xfdfdfc), hex(0xfefefe), hex(0xfefefe), hex(0xffffff), hex(0xffffff)]
}

test "a new coat takes the trim round the wheel with it, either way" {
  palette = Palette { coat: :orange, trim: :blue }
  expect palette.with_coat(:mint) == Palette { coat: :mint, trim: :red }
  expect palette.with_coat(:mint).with_coat(:pink) == Palette { coat: :pink, trim: :green }
  expect palette.with_coat(:orange) == palette
}
