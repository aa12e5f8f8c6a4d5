// Counting the chalk in a sheet's cells gives what was drawn for them.
part of sheet

spec fn has_copy(sheet: Picture, left: Int, top: Int, cells: Picture) -> Bool {
  every y in 0..cells.height {
    every x in 0..cells.width { sheet.pixel(left + x, top + y) == cells.pixel(x, y) }
  }
}

proof fn frame_copy_counts(
  sheet: Picture,
  background: Color,
  row: Int,
  column: Int,
  cell: Picture,
) {
  require cell.width == 128 and cell.height == 96, has_copy(sheet, column * 128, row * 96, cell)
  claim chalk_in_frame(sheet, background, row, column) == chalk_on(cell, background)
}

proof fn footprints_copy_counts(sheet: Picture, background: Color, row: Int, cells: Picture) {
  require cells.width == 256 and cells.height == 96, has_copy(sheet, 12 * 128, row * 96, cells)
  claim chalk_in_footprints(sheet, background, row) == chalk_on(cells, background)
}

proof fn copy_shows_frame(
  sheet: Picture,
  left: Int,
  top: Int,
  cell: Picture,
  frame: Sprite,
  palette: Palette,
  background: Color,
) {
  require cell.width == 128 and cell.height == 96, has_copy(sheet, left, top, cell)
  require shows_frame(cell, 0, 0, frame, palette, background)
  claim shows_frame(sheet, left, top, frame, palette, background)
}

proof fn copy_shows_footprints(
  sheet: Picture,
  left: Int,
  top: Int,
  cells: Picture,
  footprints: [Footprint],
  palette: Palette,
  background: Color,
) {
  require has_copy(sheet, left, top, cells),
    shows_footprints(cells, 0, 0, footprints, palette, background)
  claim shows_footprints(sheet, left, top, footprints, palette, background)
}

proof fn copies_show_animal(
  sheet: Picture,
  background: Color,
  animal: Animal,
  frames: [List<Picture>],
  footprints: [Picture],
) {
  require frames.size == animal.stages.size and footprints.size == animal.stages.size
  require every row, stage in animal.stages {
    frames[row].size == 12 and every column, cell in frames[row] {
      cell.width == 128
        and cell.height == 96
        and has_copy(sheet, column * 128, row * 96, cell)
        and chalk_on(cell, background) == stage.ledger.left
        and shows_frame(cell, 0, 0, stage.frames[column], animal.design.palette, background)
    }
  }

  require every row, stage in animal.stages {
    footprints[row].width == 256
      and footprints[row].height == 96
      and has_copy(sheet, 12 * 128, row * 96, footprints[row])
      and chalk_on(footprints[row], background) == stage.ledger.start - stage.ledger.left
      and shows_footprints(
        footprints[row],
        0,
        0,
        stage.ledger.footprints,
        animal.design.palette,
        background,
      )
  }

  claim every row, stage in animal.stages {
    every column in 0..12 {
      chalk_in_frame(sheet, background, row, column) == stage.ledger.left
    }
  } by {
    frame_copy_counts(sheet, background, row, column, frames[row][column])
  }

  claim every row, stage in animal.stages {
    chalk_in_footprints(sheet, background, row) == stage.ledger.start - stage.ledger.left
  } by {
    footprints_copy_counts(sheet, background, row, footprints[row])
  }

  claim every row, stage in animal.stages {
    every column, frame in stage.frames {
      shows_frame(sheet, column * 128, row * 96, frame, animal.design.palette, background)
    }
  } by {
    copy_shows_frame(
      sheet,
      column * 128,
      row * 96,
      frames[row][column],
      frame,
      animal.design.palette,
      background,
    )
  }

  claim every row, stage in animal.stages {
    shows_footprints(
      sheet,
      12 * 128,
      row * 96,
      stage.ledger.footprints,
      animal.design.palette,
      background,
    )
  } by {
    copy_shows_footprints(
      sheet,
      12 * 128,
      row * 96,
      footprints[row],
      stage.ledger.footprints,
      animal.design.palette,
      background,
    )
  }
}
