// Layers of simple shapes, and how a child would chalk them in: a hard outline and a scribbled
// fill.
//
// Lengths are in pixels. The origin is on the ground in the middle of the cell, and y points up.
import shading { Vec2, vec2 }
import ./sprite { Eye, Mark, Pressure, Spot, Sprite, Stick, Wish }

pub type Shape =
  | stroke(from: Vec2, to: Vec2, from_radius: F32, to_radius: F32)
  | oval(center: Vec2, radii: Vec2)

pub fn disc(center: Vec2, radius: F32) -> Shape { :oval(center, vec2(radius, radius)) }

// A line through `points`, which tapers evenly from one radius to the other.
pub fn line(points: [Vec2], from_radius: F32, to_radius: F32) -> List<Shape> {
  require points.size >= 2

  taper = (to_radius - from_radius) / F32(points.size - 1)
  List.filled_by(points.size - 1, i => {
    radius = from_radius + taper * F32(i)
    Shape.stroke(points[i], points[i + 1], radius, radius + taper)
  })
}

// Any thinner, and a stroke would fall between the pixels.
const thinnest: F32 = 0.95

// Where a pixel falls among a figure's shapes. All of it is within `radius` of `center`.
data Patch { center: Vec2, radius: F32 }

// Roughly how far a pixel is outside the shape. It's negative inside.
fn Shape.distance(self, patch: Patch) -> F32 {
  point = patch.center
  match self {
    :stroke(from, to, from_radius, to_radius) => {
      along = to - from
      share = shading.saturate((point - from).dot(along) / max(along.length_squared(), 0.0001))
      from_spine = (point - from - along * share).length()
      distance = from_spine - shading.mix(from_radius, to_radius, share)

      // A frame that's short of chalk goes without its shallowest pixels, and one gap in a whisker
      // would lose all the rest of it. The pixels that a stroke's spine crosses are joined side to
      // side, so they count as deep.
      if from_spine < max(patch.radius, thinnest) { min(distance, -thinnest) } else { distance }
    }
    :oval(center, radii) => {
      unit = (point - center) / radii
      reach = unit.length()
      if reach < 0.01 {
        -min(radii.x, radii.y)
      } else {
        reach * (reach - 1) / (unit / radii).length()
      }
    }
  }
}

// The lower left and upper right corners of a box around the shape.
fn Shape.bounds(self) -> (Vec2, Vec2) {
  match self {
    :stroke(from, to, from_radius, to_radius) => {
      (start, end) = (vec2(from_radius, from_radius), vec2(to_radius, to_radius))
      ((from - start).min(to - end), (from + start).max(to + end))
    }
    :oval(center, radii) => (center - radii, center + radii)
  }
}

fn Shape.placed(self, scale: F32, shift: Vec2) -> Shape {
  match self {
    :stroke(from, to, from_radius, to_radius) => :stroke(
      from * scale + shift,
      to * scale + shift,
      max(from_radius * scale, thinnest),
      max(to_radius * scale, thinnest),
    )
    :oval(center, radii) =>
      :oval(center * scale + shift, (radii * scale).max(vec2(thinnest, thinnest)))
  }
}

pub type Style =
  | outlined  // a hard edge with a scribble inside
  | solid     // pressed hard all over
  | distant   // pressed lightly, for the far side of the animal
  | marking   // colours what's beneath it, and adds nothing to the outline
  | crease    // the same, but leaves a dark line

// The shapes of a layer merge, and share one outline.
pub data Layer { stick: Stick, style: Style, shapes: List<Shape> }

fn Layer.distance(self, patch: Patch) -> F32 {
  var nearest = F32.infinity()
  for shape in @shapes { nearest = min(nearest, shape.distance(patch)) }
  nearest
}

// A figure that's partly peeled up. Below `height` it still lies on the pavement, where it looks
// squashed and slanted. It's also stretched, to find room for some of its chalk.
pub data Fold { height: F32, stretch: F32 }

const flat_squash: F32 = 0.52
const flat_slant: F32 = 0.45

// Where a point of the upright figure is seen.
fn Fold.apply(self, point: Vec2) -> Vec2 {
  flat = min(point.y, @height)
  vec2(point.x * @stretch + (flat - @height / 2) * flat_slant, point.y - flat * (1 - flat_squash))
}

fn Fold.undo(self, seen: Vec2) -> Vec2 {
  flat = min(seen.y / flat_squash, @height)
  vec2((seen.x - (flat - @height / 2) * flat_slant) / @stretch, seen.y + flat * (1 - flat_squash))
}

pub data Figure {
  layers: List<Layer>,  // from back to front
  eye: Vec2,
  is_looking_up: Bool = false,
  wobble: F32? = none,  // picks how the line strays from the shapes, or none for a steady hand
  bob: F32 = 0,         // how far the body has risen, which takes its wobble and scribble along
  fold: Fold? = none,
}

pub fn Figure.bounds(self) -> (Vec2, Vec2) {
  var low = @eye, high = @eye
  for layer in @layers {
    if layer.style is :marking | :crease { continue }
    for shape in layer.shapes {
      (shape_low, shape_high) = shape.bounds()
      low = low.min(shape_low)
      high = high.max(shape_high)
    }
  }

  (low, high)
}

// The figure, scaled about the origin and then moved.
pub fn Figure.placed(self, scale: F32, shift: Vec2) -> Figure {
  layers =
    @layers.map(layer => Layer { ..layer, shapes: layer.shapes.map(s => s.placed(scale, shift)) })
  Figure { ..self, layers, eye: @eye * scale + shift }
}

// The figure with this share of its height peeled off the pavement, from the top down.
pub fn Figure.peeled(self, share: F32) -> Figure {
  (low, high) = @bounds()
  room = F32(sprite.cell_width - 8) - high.y * flat_slant
  stretch = shading.mix(min(room / (high.x - low.x), 1.3), 1, share)
  Figure { ..self, fold: Fold { height: high.y * (1 - share), stretch } }
}

// The middle of a pixel, measured from the ground in the middle of its cell.
pub fn center_of(spot: Spot) -> Vec2 {
  vec2(F32(spot.x - sprite.cell_width / 2) + 0.5, F32(sprite.ground_row - spot.y) + 0.5)
}

// The pixel of the cell that a point is in. This undoes `center_of`.
fn spot_at(point: Vec2) -> Spot {
  Spot {
    x: sprite.cell_width / 2 + (point.x.floor().to_int() else panic("a figure is finite")),
    y: sprite.ground_row - (point.y.floor().to_int() else panic("a figure is finite")),
  }
}

// Diagonal strokes, with the grain of the pavement showing through.
fn scribble(point: Vec2) -> Pressure {
  strokes = shading.noise(vec2((point.x - point.y) * 0.62, (point.x + point.y) * 0.07))
  weight = strokes * 0.7 + shading.noise(point * 1.7) * 0.3
  if weight > 0.5 { :firm } else if weight > 0.24 { :light } else { :faint }
}

// Chalk that's still on the pavement is duller than chalk that has got up.
table lying_flat(pressure: Pressure) -> Pressure {
  :hard => :firm
  :firm => :light
  else  => :faint
}

const outline_width: F32 = 1.5

// How far the line strays at a point. It keeps level near the ground, so that feet reach it.
fn Figure.stray(self, point: Vec2) -> Vec2 {
  wobble = @wobble else return vec2(0, 0)
  at = vec2(point.x, point.y - @bob) / 9 + vec2(wobble, wobble)
  rise = (shading.noise(at + 40) - 0.5) * shading.saturate(point.y / 6 - 1)
  vec2(shading.noise(at) - 0.5, rise) * 3
}

// Where a point that's seen in the cell falls among the shapes.
fn Figure.on_shapes(self, seen: Vec2) -> Vec2 {
  point = @fold.map(fold => fold.undo(seen)) else seen
  point + @stray(point)
}

const pixel_corners = [vec2(-0.5, -0.5), vec2(0.5, -0.5), vec2(-0.5, 0.5), vec2(0.5, 0.5)]

// A wobble or a fold stretches some pixels, so the radius is measured.
fn Figure.patch_of(self, spot: Spot) -> Patch {
  center = @on_shapes(center_of(spot))
  var radius: F32 = 0
  for corner in pixel_corners {
    radius = max(radius, (@on_shapes(center_of(spot) + corner) - center).length())
  }

  Patch { center, radius }
}

// `point` is the pixel's place on the upright figure.
fn Figure.wish_at(self, point: Vec2, patch: Patch) -> Wish {
  fill = scribble(point - vec2(0, @bob))
  var distance = F32.infinity(), mark = Mark { stick: :coat, pressure: :hard }
  for layer in @layers {
    own = layer.distance(patch)
    is_on_top = own < 0 or (own < distance and not layer.style is :marking | :crease)
    if not is_on_top { continue }

    pressure: Pressure = match layer.style {
      :outlined => if own > -outline_width { :hard } else { fill }
      :solid | :marking => if fill == :firm { :hard } else { :firm }
      :distant => :light
      :crease => :faint
    }

    mark = Mark { stick: layer.stick, pressure }
    if not layer.style is :marking | :crease { distance = min(distance, own) }
  }

  Wish { distance, mark }
}

fn Figure.wish(self, spot: Spot) -> Wish {
  patch = @patch_of(spot)
  fold = @fold else return @wish_at(center_of(spot), patch)
  point = fold.undo(center_of(spot))
  var wish = @wish_at(point, patch)
  if point.y < fold.height { wish.mark.pressure = lying_flat(wish.mark.pressure) }

  // A squashed figure has chalk to spare, which lies around it as dust.
  if wish.distance > 0.3 { wish.mark.pressure = :dust }
  wish
}

fn Figure.drawn_eye(self) -> Eye {
  Eye {
    spot: spot_at(@fold.map(fold => fold.apply(@eye)) else @eye),
    is_looking_up: @is_looking_up,
  }
}

// How many pixels of chalk an upright figure would like. That covers any of its eye that sticks
// out.
pub fn Figure.area(self) -> Int {
  require @fold is none

  var area = @drawn_eye().grains().count(grain => not (@wish(grain.spot).distance < 0))
  (low, high) = @bounds()
  (lower_left, upper_right) = (spot_at(low - 3), spot_at(high + 3))
  for y in upper_right.y..=min(lower_left.y, sprite.ground_row) {
    for x in lower_left.x..=upper_right.x {
      if @wish(Spot { x, y }).distance < 0 { area += 1 }
    }
  }

  area
}

pub fn Figure.draw(self, chalk: Int) -> Sprite {
  require chalk >= sprite.eye_size
  claim result.grains.size == chalk

  sprite.draw(@drawn_eye(), chalk, spot => @wish(spot))
}
