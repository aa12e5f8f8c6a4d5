// The cells of a sheet that hold chalk: one for a frame, and two for the footprints beside it.
import ./ledger { Footprint, footprint_side }
import ./palette { Palette }
import ./picture { Color, Picture }
import ./sprite { Mark, Spot, Sprite, cell_height, cell_width, ground_row }

pub spec fn chalk_on(cells: Picture, background: Color) -> Int {
  cells.pixels.count(color => color != background)
}

// In the cell whose top left is at (left, top), every grain can be seen in its own colour, and all
// the rest is background.
pub spec fn shows_frame(
  page: Picture,
  left: Int,
  top: Int,
  frame: Sprite,
  palette: Palette,
  background: Color,
) -> Bool {
  has_every_grain = every grain in frame.grains {
    page.pixel(left + grain.spot.x, top + grain.spot.y) == palette.color(grain.mark, background)
  }

  has_every_grain and every x in 0..cell_width {
    every y in 0..cell_height {
      page.pixel(left + x, top + y) == background
        or any grain in frame.grains { grain.spot.x == x and grain.spot.y == y }
    }
  }
}

pub fn draw_frame(frame: Sprite, palette: Palette, background: Color) -> Picture {
  claim result.width == cell_width and result.height == cell_height
  claim chalk_on(result, background) == frame.grains.size
  claim shows_frame(result, 0, 0, frame, palette, background)

  var cell = Picture(cell_width, cell_height, background)
  for at, grain in frame.grains {
    invariant every i, later in frame.grains {
      if i >= at { cell.pixel(later.spot.x, later.spot.y) == background }
    }

    invariant every i, done in frame.grains {
      if i < at {
        cell.pixel(done.spot.x, done.spot.y) == palette.color(done.mark, background)
      }
    }

    cell.set(grain.spot.x, grain.spot.y, palette.color(grain.mark, background))
  }

  cell
}

const footprints_per_line = 30
const footprint_lines = 8

// The top left of a footprint's square. Left and right feet alternate, in lines that pile up from
// the ground.
fn square_for(at: Int) -> Spot {
  require 0 <= at < footprints_per_line * footprint_lines

  Spot {
    x: 8 + at % footprints_per_line * (footprint_side + 1),
    y: ground_row + 3 - (at / footprints_per_line + 1) * (footprint_side + 4) + at % 2 * 2,
  }
}

// Which footprint has the use of this pixel. No pixel has two, so footprints can't overlap.
spec fn owner_of(x: Int, y: Int) -> Int {
  (ground_row + 2 - y) / (footprint_side + 4) * footprints_per_line + (x - 8) / (footprint_side + 1)
}

// In the cells whose top left is at (left, top), each of these footprints is whole, in its own
// square and the colour of its own stick.
pub spec fn shows_footprints(
  page: Picture,
  left: Int,
  top: Int,
  footprints: [Footprint],
  palette: Palette,
  background: Color,
) -> Bool {
  footprints.size <= footprints_per_line * footprint_lines and every at, footprint in footprints {
    every pixel in footprint.pixels {
      page.pixel(left + square_for(at).x + pixel.x, top + square_for(at).y + pixel.y)
        == palette.color(Mark { stick: footprint.stick, pressure: :firm }, background)
    }
  }
}

pub fn draw_footprints(footprints: [Footprint], palette: Palette, background: Color) -> Picture {
  require footprints.size <= footprints_per_line * footprint_lines
  claim result.width == 2 * cell_width and result.height == cell_height
  claim chalk_on(result, background) == footprints.sum(footprint => footprint.pixels.size)
  claim shows_footprints(result, 0, 0, footprints, palette, background)

  var cells = Picture(2 * cell_width, cell_height, background)
  for at, footprint in footprints {
    // The squares that are still to be used are empty, so a footprint never covers another.
    invariant every x in 0..2 * cell_width {
      every y in 0..cell_height {
        if owner_of(x, y) >= at { cells.pixel(x, y) == background }
      }
    }

    color = palette.color(Mark { stick: footprint.stick, pressure: :firm }, background)
    stamp(edit cells, footprint, square_for(at), color, background)
  }

  cells
}

fn stamp(edit cells: Picture, footprint: Footprint, corner: Spot, color: Color, background: Color) {
  proved require cells.width == 2 * cell_width
    and cells.height == cell_height
    and color != background
  proved require every pixel in footprint.pixels {
    cells.pixel(corner.x + pixel.x, corner.y + pixel.y) == background
  }

  claim cells.width == 2 * cell_width and cells.height == cell_height
  claim chalk_on(cells, background) == chalk_on(old cells, background) + footprint.pixels.size
  claim every pixel in footprint.pixels {
    cells.pixel(corner.x + pixel.x, corner.y + pixel.y) == color
  }

  claim every x in 0..2 * cell_width {
    every y in 0..cell_height {
      (corner.x <= x < corner.x + footprint_side and corner.y <= y < corner.y + footprint_side)
        or cells.pixel(x, y) == (old cells).pixel(x, y)
    }
  }

  for at, pixel in footprint.pixels {
    invariant every i, each in footprint.pixels {
      cells.pixel(corner.x + each.x, corner.y + each.y) == if i < at { color } else { background }
    }

    cells.set(corner.x + pixel.x, corner.y + pixel.y, color)
  }
}
