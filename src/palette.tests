import ./sprite { Stick }

test "no mark can be mistaken for the background, and only a pupil for a pupil" {
  pupil = Mark { stick: :pupil, pressure: :hard }
  for chalk in Chalk.all {
    palette = Palette { coat: chalk, trim: chalk }
    for stick in Stick.all {
      for pressure in Pressure.all {
        color = palette.color(Mark { stick, pressure })
        expect color != pavement
        expect (color == palette.color(pupil)) == (stick == :pupil)
      }
    }
  }
}
