// Counting the chalk in a sheet's cells gives what was drawn for them.
part of sheet

spec fn has_copy(sheet: Picture, left: Int, top: Int, cells: Picture) -> Bool {
  every y in 0..cells.height {
    every x in 0..cells.width { sheet.pixel(left + x, top + y) == cells.pixel(x, y) }
  }
}

proof fn frame_copy_counts(sheet: Picture, row: Int, column: Int, cell: Picture) {
  require cell.width == 128 and cell.height == 96, has_copy(sheet, column * 128, row * 96, cell)
  claim chalk_in_frame(sheet, row, column) == chalk_on(cell)

  prove every at in 0..128 * 96 {
    sheet.pixel(column * 128 + at % 128, row * 96 + at / 128) == cell.pixels[at]
  } by {
    prove cell.pixel(at % 128, at / 128) == cell.pixels[at]
  }
}

proof fn footprints_copy_counts(sheet: Picture, row: Int, cells: Picture) {
  require cells.width == 256 and cells.height == 96, has_copy(sheet, 12 * 128, row * 96, cells)
  claim chalk_in_footprints(sheet, row) == chalk_on(cells)

  prove every at in 0..256 * 96 {
    sheet.pixel(12 * 128 + at % 256, row * 96 + at / 256) == cells.pixels[at]
  } by {
    prove cells.pixel(at % 256, at / 256) == cells.pixels[at]
  }
}

proof fn copy_shows_frame(
  sheet: Picture,
  left: Int,
  top: Int,
  cell: Picture,
  frame: Sprite,
  palette: Palette,
) {
  require cell.width == 128 and cell.height == 96, has_copy(sheet, left, top, cell)
  require shows_frame(cell, 0, 0, frame, palette)
  claim shows_frame(sheet, left, top, frame, palette)
}

proof fn copy_shows_footprints(
  sheet: Picture,
  left: Int,
  top: Int,
  cells: Picture,
  footprints: [Footprint],
  palette: Palette,
) {
  require has_copy(sheet, left, top, cells), shows_footprints(cells, 0, 0, footprints, palette)
  claim shows_footprints(sheet, left, top, footprints, palette)
}
