// The box of chalks, and the pavement that they're used on.
import ./picture { Color, hex }
import ./sprite { Mark, Pressure }

// In order around the colour wheel.
pub table Chalk | color: Color {
  pink          | hex(0xff9ec4)
  red           | hex(0xff7468)
  orange        | hex(0xffa04a)
  yellow        | hex(0xffe066)
  green         | hex(0x8fe07c)
  mint          | hex(0x6fe3cf)
  blue          | hex(0x7dbdff)
  violet        | hex(0xc3a0ff)
}

// A sheet's background. No mark has this colour, so a game can treat it as transparent.
pub const pavement = hex(0x33363d)

// The two sticks that an animal is drawn with.
pub data Palette { coat: Chalk, trim: Chalk }

table pavement_showing(pressure: Pressure) -> F32 {
  :dust  => 0.86
  :faint => 0.6
  :light => 0.42
  :firm  => 0.24
  :hard  => 0
}

pub fn Palette.color(self, mark: Mark) -> Color {
  match mark.stick {
    :coat => @coat.color.mix(pavement, pavement_showing(mark.pressure))
    :trim => @trim.color.mix(pavement, pavement_showing(mark.pressure))
    :white => hex(0xffffff).mix(pavement, pavement_showing(mark.pressure))
    :pupil => hex(0x08080c)
  }
}
