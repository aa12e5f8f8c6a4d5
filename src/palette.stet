// The box of chalks, and the pavement that they're used on.
import shading { Rgb, srgb }
import ./picture { Color, hex }
import ./sprite { Mark, Pressure }

// In order around the colour wheel. Chalk is too pale to show on the model's white card, so there
// it's printed in a stronger ink.
pub table Chalk | color: Color  | ink: Rgb {
  pink          | hex(0xff9ec4) | srgb(0xec5f9d)
  red           | hex(0xff7468) | srgb(0xdf3a30)
  orange        | hex(0xffa04a) | srgb(0xf0851c)
  yellow        | hex(0xffe066) | srgb(0xe6bb12)
  green         | hex(0x8fe07c) | srgb(0x4cab38)
  mint          | hex(0x6fe3cf) | srgb(0x1cb3a0)
  blue          | hex(0x7dbdff) | srgb(0x3382e0)
  violet        | hex(0xc3a0ff) | srgb(0x8b5be0)
}

// The chalk that's this many places round the wheel.
pub fn Chalk.turned(self, places: Int) -> Chalk {
  Chalk.all[(Int(self) + places).floor_mod(Chalk.all.size)]
}

// A sheet's background, unless another is asked for.
pub const usual_background = hex(0x33363d)

const pupil_color = hex(0x08080c)

// The two sticks that an animal is drawn with.
pub data Palette { coat: Chalk, trim: Chalk }

// The trim moves as many places round the wheel as the coat does.
pub fn Palette.with_coat(self, coat: Chalk) -> Palette {
  Palette { coat, trim: @trim.turned(Int(coat) - Int(@coat)) }
}

type Percent = Int where 0 <= it <= 100

table background_showing(pressure: Pressure) -> Percent {
  :dust  => 86
  :faint => 60
  :light => 42
  :firm  => 24
  :hard  => 0
}

// It's in whole numbers, unlike Color.mix, so that the proofs needn't reason about floats.
fn shade_of(chalk: Color, pressure: Pressure, background: Color) -> Color {
  showing = background_showing(pressure)
  Color {
    red: blend(chalk.red, background.red, showing),
    green: blend(chalk.green, background.green, showing),
    blue: blend(chalk.blue, background.blue, showing),
  }
}

fn blend(over: u8, under: u8, showing: Percent) -> u8 {
  u8((Int(over) * (100 - showing) + Int(under) * showing + 50) / 100)
}

// A mark as it's drawn on a sheet.
pub fn Palette.color(self, mark: Mark, background: Color) -> Color {
  // All chalk shows, and nothing but a pupil looks like one.
  claim result != background
  claim is_about(result, pupil_color) == (mark.stick == :pupil)

  // The background shows through by the mark's own share. Only chalk that would vanish is moved.
  spec meant = meant_color(self, mark, background)
  claim if meant == background { is_about(result, meant) } else { result == meant }

  shade = match mark.stick {
    :coat => shade_of(@coat.color, mark.pressure, background)
    :trim => shade_of(@trim.color, mark.pressure, background)
    :white => shade_of(hex(0xffffff), mark.pressure, background)
    :pupil => pupil_color
  }

  // A game treats the background as transparent, so chalk of just that colour would leave a hole.
  // One level of blue keeps it, and is too little to see.
  if shade == background { Color { ..shade, blue: shade.blue ^ 1 } } else { shade }
}

// This has NOTES.md's numbers, and not the code's table, so that one slip can't change both.
spec fn meant_color(palette: Palette, mark: Mark, background: Color) -> Color {
  if mark.stick == :pupil { return pupil_color }

  stick = match mark.stick {
    :coat => palette.coat.color
    :trim => palette.trim.color
    else => Color { red: 255, green: 255, blue: 255 }
  }

  percent = match mark.pressure {
    :dust => 86
    :faint => 60
    :light => 42
    :firm => 24
    :hard => return stick
  }

  Color {
    red: toward(stick.red, background.red, percent),
    green: toward(stick.green, background.green, percent),
    blue: toward(stick.blue, background.blue, percent),
  }
}

// The level that's nearest to this share of the way from one to the other.
spec fn toward(from: Int, to: Int, percent: Int) -> u8 {
  u8(from + ((to - from) * percent + 50).floor_div(100))
}

spec fn is_about(color: Color, other: Color) -> Bool {
  color.red == other.red and color.green == other.green and -1 <= color.blue - other.blue <= 1
}

table card_showing(pressure: Pressure) -> F32 {
  :hard           => 0
  :firm           => 0.1
  :light          => 0.24
  :faint or :dust => 0.42
}

// A mark as it's printed in the model.
pub fn Palette.on_card(self, mark: Mark) -> Rgb {
  ink = match mark.stick {
    :coat => @coat.ink
    :trim => @trim.ink
    :white => shading.white
    :pupil => shading.black
  }

  ink.mix(shading.white, card_showing(mark.pressure))
}
