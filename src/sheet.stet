// An animal's animation sheet: a grid of cells, with a row for each stage. To the right of a row's
// frames are two cells of all the footprints so far, and then two for its caption.
import shading { vec2 }
import ./animal { Animal, Design, Stage, frames_per_stage }
import ./ledger { Footprint, Ledger, footprint_side }
import ./lettering { Pen }
import ./palette { Palette, pavement }
import ./picture { Picture, hex }
import ./sprite { Mark, cell_height, cell_width, ground_row }

const footprints_left = frames_per_stage * cell_width
const caption_left = footprints_left + 2 * cell_width
const sheet_width = caption_left + 2 * cell_width

pub fn draw(animal: Animal) -> Picture {
  Design { palette, fate, .. } = animal.design
  var sheet = Picture(sheet_width, animal.stages.size * cell_height, pavement)
  for row, stage in animal.stages {
    top = row * cell_height
    for column, frame in stage.frames {
      for grain in frame.grains {
        sheet.set(column * cell_width + grain.spot.x, top + grain.spot.y, palette.color(grain.mark))
      }
    }

    draw_footprints(edit sheet, top, stage.ledger.footprints, palette)
    write_caption(
      edit sheet,
      top,
      stage,
      if row == animal.stages.size - 1 { fate.passes_for } else { none },
    )
  }

  sheet
}

const footprints_per_line = 30
const footprint_lines = 8

// Left and right feet alternate, in lines that pile up from the ground.
fn draw_footprints(edit sheet: Picture, top: Int, footprints: [Footprint], palette: Palette) {
  require footprints.size <= footprints_per_line * footprint_lines

  for at, footprint in footprints {
    x = footprints_left + 8 + at % footprints_per_line * (footprint_side + 1)
    y = top + ground_row + 3 - (at / footprints_per_line + 1) * (footprint_side + 4) + at % 2 * 2
    color = palette.color(Mark { stick: footprint.stick, pressure: :firm })
    for pixel in footprint.pixels { sheet.set(x + pixel.x, y + pixel.y, color) }
  }
}

fn write_caption(edit sheet: Picture, top: Int, stage: Stage, passes_for: Str?) {
  pen = Pen { color: hex(0xe8e6e0) }
  start = vec2(F32(caption_left) + 8.5, F32(top) + 54.5)
  pen.write(edit sheet, stage.caption, start)
  if passes_for is some(creature) {
    pen.write(edit sheet, "Continues as {creature}", start + vec2(0, 34))
  }

  Ledger { left, footprints, .. } = stage.ledger
  spent = footprints.sum(footprint => footprint.pixels.size)
  account = "{left} left + {spent} in footprints = {left + spent}"
  Pen { color: hex(0x9a9ea8) }.write(edit sheet, account, start + vec2(0, 17))
}
