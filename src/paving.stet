// What's drawn on the model's pavement: the joints between slabs, a pencil line around the place
// where each animal used to be, and every footprint.
import shading { Rgb, Vec2, srgb, vec2 }
import ./animal { Animal }
import ./ledger { Footprint, footprint_side }
import ./route { Route }
import ./sprite { Mark, Spot, Sprite, cell_width, ground_row }
import ./street { pavement_size, slab_side }

const dots_per_unit = 3

pub type Paving { width: Int, height: Int, dots: List<Rgb> }

fn dots_in(length: F32) -> Int {
  (length * dots_per_unit).floor().to_int() else panic("the pavement is finite")
}

// Slabs, in courses that are each half a slab along from the last.
pub fn Paving.new() -> Paving {
  (width, height, slab) =
    (dots_in(pavement_size.x), dots_in(pavement_size.y), slab_side * dots_per_unit)
  joint = street.card * 0.8
  dots = List.filled_by(width * height, at => {
    (course, y) = (at / width / slab, at / width)
    x = at % width + course % 2 * slab / 2
    shade = 1 - 0.025 * shading.random(course * 100 + x / slab)
    if x % slab < 2 or y % slab < 3 { joint } else { street.card * shade }
  })

  Paving { width, height, dots }
}

// None if the point is off the pavement.
pub fn Paving.color_at(self, point: Vec2) -> Rgb? {
  @dots[try @index_of(dots_in(point.x), dots_in(point.y))]
}

fn Paving.index_of(self, x: Int, y: Int) -> Int? {
  if 0 <= x < @width and 0 <= y < @height { y * @width + x } else { none }
}

// Colours the dots within `reach` of `center` for whose offset `is_inked` is true.
fn Paving.ink(edit self, center: Vec2, reach: F32, color: Rgb, is_inked: fn(Vec2) -> Bool) {
  // Only the center is rounded. Rounding each dot's own position would skip some rows and columns.
  (column, row, dots) = (dots_in(center.x), dots_in(center.y), dots_in(reach))
  for y in -dots..=dots {
    for x in -dots..=dots {
      if is_inked(vec2(F32(x), F32(y)) / dots_per_unit) {
        @dots[@index_of(column + x, row + y) else panic("routes keep to the pavement")] = color
      }
    }
  }
}

pub fn Paving.add_journey(edit self, animal: Animal, route: Route) {
  @outline(animal.stages[0].frames[animal.stages[0].frames.size - 1], route)
  @thread(route, animal.design.palette.on_card(Mark { stick: :coat, pressure: :light }))
  footprints = animal.arrival().ledger.footprints
  for at, footprint in footprints {
    share = F32(at) / F32(footprints.size)
    heading = route.heading(share)
    center = route.at(share) + heading.perpendicular() * if at % 2 == 0 { 5 } else { -5 }
    color = animal.design.palette.on_card(Mark { stick: footprint.stick, pressure: :hard })
    @stamp(footprint, center, heading, color)
  }
}

// A fine line between the left and right feet, so that a sparse track can still be followed.
fn Paving.thread(edit self, route: Route, color: Rgb) {
  for step in 0..=2000 {
    @ink(route.at(F32(step) / 2000), 1, color, offset => offset.length() < 0.7)
  }
}

fn rounded_down(point: Vec2) -> Spot {
  Spot { x: point.x.floor().to_int_clamped(), y: point.y.floor().to_int_clamped() }
}

fn Paving.stamp(edit self, footprint: Footprint, center: Vec2, heading: Vec2, color: Rgb) {
  middle = vec2(footprint_side, footprint_side) / 2
  @ink(center, footprint_side, color, offset => {
    footprint.pixels.has(rounded_down(vec2(offset.dot(heading), heading.cross(offset)) + middle))
  })
}

const pencil = srgb(0x9c9da3)

// The chalk has all left, so this is only a surveyor's record of where it lay.
fn Paving.outline(edit self, drawing: Sprite, route: Route) {
  edge = drawing.edge()
  facing = shading.sign(route.heading(0).x)
  @ink(route.drawn_at, cell_width / 2, pencil, offset => {
    edge.has(rounded_down(vec2(cell_width / 2 + offset.x * facing, ground_row - 40 - offset.y)))
  })
}
