// Whether a finished sheet's animal can be made out against its background.
import ./animal { frames_per_stage }
import ./palette { Palette, usual_background }
import ./picture { Color, Picture }
import ./sprite { Mark, cell_height, cell_width }

// Chalk is hard to see if its red, green and blue are each this close to the background's.
const close_levels = 16

fn blends_in(chalk: Color, background: Color) -> Bool {
  (Int(chalk.red) - background.red).abs() <= close_levels
    and (Int(chalk.green) - background.green).abs() <= close_levels
    and (Int(chalk.blue) - background.blue).abs() <= close_levels
}

// No chalk at all blends in with the usual background, so that never warns.
claim every palette: Palette {
  every mark: Mark {
    not blends_in(palette.color(mark, usual_background), usual_background)
  }
}

// Whether more than a quarter of the animal's pixels in this cell blend in.
fn is_frame_hard_to_see(sheet: Picture, background: Color, row: Int, column: Int) -> Bool {
  var chalk = 0, blending = 0
  for y in 0..cell_height {
    for x in 0..cell_width {
      color = sheet.at(column * cell_width + x, row * cell_height + y)
      if color == background { continue }

      chalk += 1
      if blends_in(color, background) { blending += 1 }
    }
  }

  4 * blending > chalk
}

// Only the walking rows count. The top row has dust, which is meant to be faint.
pub fn is_hard_to_see(sheet: Picture, background: Color) -> Bool {
  for row in 1..sheet.height / cell_height {
    for column in 0..frames_per_stage {
      if is_frame_hard_to_see(sheet, background, row, column) { return true }
    }
  }

  false
}
