// An animal's animation sheet: a grid of cells, with a row for each stage.
import ./palette { Palette, pavement }
import ./picture { Picture }
import ./sprite { Sprite, cell_height, cell_width }

pub const frames_per_row = 12

pub fn draw(rows: [List<Sprite>], palette: Palette) -> Picture {
  var sheet = Picture(frames_per_row * cell_width, rows.size * cell_height, pavement)
  for row, frames in rows {
    for column, frame in frames {
      (left, top) = (column * cell_width, row * cell_height)
      for grain in frame.grains {
        sheet.set(left + grain.spot.x, top + grain.spot.y, palette.color(grain.mark))
      }
    }
  }

  sheet
}
