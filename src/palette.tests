import ./sprite { Stick }

test "no mark can be mistaken for the background, and only a pupil for a pupil" {
  pupil = Mark { stick: :pupil, pressure: :hard }
  for chalk in Chalk.all {
    palette = Palette { coat: chalk, trim: chalk }
    for stick in Stick.all {
      for pressure in Pressure.all {
        color = palette.color(Mark { stick, pressure })
        expect color != pavement
        expect (color == palette.color(pupil)) == (stick == :pupil)
      }
    }
  }
}

test "a mark has its own stick's colour, and fades toward the pavement's as the pressure eases" {
  palette = Palette { coat: :mint, trim: :red }
  (stick, full) =
    each((Stick.coat, hex(0x6fe3cf)), (Stick.trim, hex(0xff7468)), (Stick.white, hex(0xffffff)))
  shades = Pressure.all.map(pressure => palette.color(Mark { stick, pressure }))
  expect shades.last() == full and shades[0].red > pavement.red
  for at in 1..shades.size { expect shades[at - 1].red < shades[at].red }
}

test "a new coat takes the trim round the wheel with it, either way" {
  palette = Palette { coat: :orange, trim: :blue }
  expect palette.with_coat(:mint) == Palette { coat: :mint, trim: :red }
  expect palette.with_coat(:mint).with_coat(:pink) == Palette { coat: :pink, trim: :green }
  expect palette.with_coat(:orange) == palette
}
