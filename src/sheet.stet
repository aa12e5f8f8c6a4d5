// An animal's animation sheet: a grid of cells, with a row for each stage.
import ./animal { Animal, frames_per_stage }
import ./palette { pavement }
import ./picture { Picture }
import ./sprite { cell_height, cell_width }

pub fn draw(animal: Animal) -> Picture {
  palette = animal.design.palette
  var sheet = Picture(frames_per_stage * cell_width, animal.stages.size * cell_height, pavement)
  for row, stage in animal.stages {
    for column, frame in stage.frames {
      (left, top) = (column * cell_width, row * cell_height)
      for grain in frame.grains {
        sheet.set(left + grain.spot.x, top + grain.spot.y, palette.color(grain.mark))
      }
    }
  }

  sheet
}
