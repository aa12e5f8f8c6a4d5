// An animal's animation sheet: a grid of cells, with a row for each stage. To the right of a row's
// frames are two cells of all the footprints so far, and then two for its caption.
part proofs/sheet

import shading { vec2 }
import ./animal { Animal, Stage, frames_per_stage }
import ./cells { chalk_on, draw_footprints, draw_frame, shows_footprints, shows_frame }
import ./inks { Inks }
import ./ledger { Footprint, Ledger }
import ./lettering { Pen }
import ./palette { Palette }
import ./picture { Color, Picture }
import ./sprite { Sprite, cell_height, cell_width }

const footprints_left = frames_per_stage * cell_width
const caption_left = footprints_left + 2 * cell_width
const sheet_width = caption_left + 2 * cell_width

// How many pixels aren't background in a frame's cell, and in the two cells of a row's footprints.
// The claims use README.md's numbers, and not the code's constants, since a game relies on them.
spec fn chalk_in_frame(sheet: Picture, background: Color, row: Int, column: Int) -> Int {
  range_list(0, 128 * 96)
    .count(at => sheet.pixel(column * 128 + at % 128, row * 96 + at / 128) != background)
}

spec fn chalk_in_footprints(sheet: Picture, background: Color, row: Int) -> Int {
  range_list(0, 256 * 96)
    .count(at => sheet.pixel(12 * 128 + at % 256, row * 96 + at / 256) != background)
}

// The three parts are drawn separately, so none of them can stray into another's cells.
pub fn draw(animal: Animal, background: Color) -> Picture uses nothing {
  claim result.width == 16 * 128 and result.height == animal.stages.size * 96

  // Count any frame, add the footprints beside it, and you get what the animal started with.
  claim every row in 0..animal.stages.size {
    every column in 0..12 {
      chalk_in_frame(result, background, row, column) + chalk_in_footprints(result, background, row)
        == chalk_in_frame(result, background, 0, 0)
    }
  }

  // Each row shows a smaller creature than the row above.
  claim every row in 1..animal.stages.size {
    every column in 0..12 {
      chalk_in_frame(result, background, row, column)
        < chalk_in_frame(result, background, row - 1, column)
    }
  }

  // The cells show the animal's own frames and footprints, so what's true of those can be seen.
  claim every row, stage in animal.stages {
    every column, frame in stage.frames {
      shows_frame(result, column * 128, row * 96, frame, animal.design.palette, background)
    }
  }

  claim every row, stage in animal.stages {
    shows_footprints(
      result,
      12 * 128,
      row * 96,
      stage.ledger.footprints,
      animal.design.palette,
      background,
    )
  }

  palette = animal.design.palette
  frames =
    animal.stages.map(stage => stage.frames.map(frame => draw_frame(frame, palette, background)))
  footprints =
    animal.stages.map(stage => draw_footprints(stage.ledger.footprints, palette, background))
  captions = draw_captions(animal, background)
  sheet = Picture.filled_by(sheet_width, animal.stages.size * cell_height, (x, y) => {
    (row, down) = (y / cell_height, y % cell_height)
    if x < footprints_left {
      frames[row][x / cell_width].at(x % cell_width, down)
    } else if x < caption_left {
      footprints[row].at(x - footprints_left, down)
    } else {
      captions.at(x, y)
    }
  })

  proof copies_show_animal(sheet, background, animal, frames, footprints)
  sheet
}

// A whole sheet that has only its captions.
fn draw_captions(animal: Animal, background: Color) -> Picture {
  var sheet = Picture(sheet_width, animal.stages.size * cell_height, background)
  inks = Inks.on(background)
  for row, stage in animal.stages {
    is_last = row == animal.stages.size - 1
    write_caption(
      edit sheet,
      inks,
      row * cell_height,
      stage,
      if is_last { animal.design.ending.passes_for } else { none },
    )
  }

  sheet
}

fn write_caption(edit sheet: Picture, inks: Inks, top: Int, stage: Stage, passes_for: Str?) {
  pen = Pen { color: inks.story }
  start = vec2(F32(caption_left) + 8.5, F32(top) + 54.5)
  pen.write(edit sheet, stage.caption, start)
  if passes_for is some(creature) {
    pen.write(edit sheet, "Continues as {creature}", start + vec2(0, 34))
  }

  Ledger { left, footprints, .. } = stage.ledger
  spent = footprints.sum(footprint => footprint.pixels.size)
  account = "{left} left + {spent} in footprints = {left + spent}"
  Pen { color: inks.account }.write(edit sheet, account, start + vec2(0, 17))
}
