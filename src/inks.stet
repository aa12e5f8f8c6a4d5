// The colours that a sheet's captions are written in, so that they can be read on its background.
import shading
import ./picture { Color, hex }

// The line of numbers, `account`, is quieter than the story where the background allows.
pub data Inks { story: Color, account: Color }

const pale = Inks { story: hex(0xe8e6e0), account: hex(0x9a9ea8) }
const dark = Inks { story: hex(0x000000), account: hex(0x33363d) }

// On any background, one of the two story inks has this much.
const least_contrast: F32 = 4

pub fn Inks.on(background: Color) -> Inks {
  is_light = contrast(dark.story, background) > contrast(pale.story, background)
  inks = if is_light { dark } else { pale }
  if contrast(inks.account, background) >= least_contrast { return inks }
  Inks { ..inks, account: inks.story }
}

// WCAG's ratio, which runs from 1 for a colour on itself to 21 for black on white.
fn contrast(ink: Color, background: Color) -> F32 {
  (a, b) = (luminance(ink), luminance(background))
  (max(a, b) + 0.05) / (min(a, b) + 0.05)
}

fn luminance(color: Color) -> F32 {
  light = shading.srgb((u32(color.red) << 16) | (u32(color.green) << 8) | u32(color.blue))
  0.2126 * light.r + 0.7152 * light.g + 0.0722 * light.b
}
