// The box of chalks, and the pavement that they're used on.
import shading { Rgb, srgb }
import ./picture { Color, hex }
import ./sprite { Mark, Pressure }

// In order around the colour wheel. Chalk is too pale to show on the model's white card, so there
// it's printed in a stronger ink.
pub table Chalk | color: Color  | ink: Rgb {
  pink          | hex(0xff9ec4) | srgb(0xec5f9d)
  red           | hex(0xff7468) | srgb(0xdf3a30)
  orange        | hex(0xffa04a) | srgb(0xf0851c)
  yellow        | hex(0xffe066) | srgb(0xe6bb12)
  green         | hex(0x8fe07c) | srgb(0x4cab38)
  mint          | hex(0x6fe3cf) | srgb(0x1cb3a0)
  blue          | hex(0x7dbdff) | srgb(0x3382e0)
  violet        | hex(0xc3a0ff) | srgb(0x8b5be0)
}

// The chalk that's this many places round the wheel.
pub fn Chalk.turned(self, places: Int) -> Chalk {
  Chalk.all[(Int(self) + places).floor_mod(Chalk.all.size)]
}

// A sheet's background. No mark has this colour, so a game can treat it as transparent.
pub const pavement = hex(0x33363d)

pub const pupil_color = hex(0x08080c)

// The two sticks that an animal is drawn with.
pub data Palette { coat: Chalk, trim: Chalk }

// The trim moves as many places round the wheel as the coat does.
pub fn Palette.with_coat(self, coat: Chalk) -> Palette {
  Palette { coat, trim: @trim.turned(Int(coat) - Int(@coat)) }
}

table pavement_showing(pressure: Pressure) -> F32 {
  :dust  => 0.86
  :faint => 0.6
  :light => 0.42
  :firm  => 0.24
  :hard  => 0
}

// The build works out every shade of every stick, so the proof needn't reason about floats.
const chalk_shades = Chalk.all.map(chalk => shades_of(chalk.color))
const white_shades = shades_of(hex(0xffffff))

fn shades_of(chalk: Color) -> List<Color> {
  Pressure.all.map(pressure => chalk.mix(pavement, pavement_showing(pressure)))
}

pub fn Palette.color(self, mark: Mark) -> Color {
  // All chalk shows, and nothing but a pupil looks like one.
  claim result != pavement
  claim (result == pupil_color) == (mark.stick == :pupil)

  match mark.stick {
    :coat => chalk_shades[Int(@coat)][Int(mark.pressure)]
    :trim => chalk_shades[Int(@trim)][Int(mark.pressure)]
    :white => white_shades[Int(mark.pressure)]
    :pupil => pupil_color
  }
}

table card_showing(pressure: Pressure) -> F32 {
  :hard           => 0
  :firm           => 0.1
  :light          => 0.24
  :faint or :dust => 0.42
}

// A mark as it's printed in the model.
pub fn Palette.on_card(self, mark: Mark) -> Rgb {
  ink = match mark.stick {
    :coat => @coat.ink
    :trim => @trim.ink
    :white => shading.white
    :pupil => shading.black
  }

  ink.mix(shading.white, card_showing(mark.pressure))
}
