// The whole migration, presented as an architect's model.
import random
import shading { Rgb, Vec2, vec3 }
import ./animal { Animal }
import ./paving { Paving, on_card }
import ./picture { Picture }
import ./route { Route }
import ./solids { Cutout, Scene, Solid }
import ./sprite { Mark, Sprite, cell_width, ground_row }
import ./street
import ./studio { Camera }

// In pixels. The limits only keep the picture from vanishing, or from taking minutes.
pub type Width = Int where 60 <= it <= 6000

pub const usual_width = 2100

fn camera_for(width: Width) -> Camera {
  Camera { target: vec3(616, 263, 105), width, height: width * 2 / 3, zoom: F32(width) / 1500 }
}

// A sprite cut out of card, standing with its feet at `place`.
fn cut_out(drawn: Sprite, place: Vec2, faces_left: Bool, color_of: fn(Mark) -> Rgb) -> Solid {
  height = ground_row + 1
  var cells: List<Rgb?> = List.filled(cell_width * height, none)
  for grain in drawn.grains {
    column = if faces_left { cell_width - 1 - grain.spot.x } else { grain.spot.x }
    cells[(ground_row - grain.spot.y) * cell_width + column] = color_of(grain.mark)
  }

  :cutout(Cutout {
    corner: vec3(place.x - cell_width / 2, place.y, 0),
    width: cell_width,
    height,
    cells,
  })
}

// A frame of a walking loop in which the legs are well apart.
const mid_stride = 8

// Each animal is shown twice: as it set off, in a paler card, and as it arrived.
fn cut_outs(animal: Animal, way: Route) -> List<Solid> {
  (palette, leaving, arrival) = (animal.design.palette, animal.stages[1], animal.arrival())
  [
    cut_out(leaving.frames[mid_stride], way.at(0.14), way.heading(0).x < 0, mark => {
      on_card(palette, mark).mix(street.card, if mark.stick == :pupil { 0 } else { 0.15 })
    }),
    cut_out(arrival.frames[mid_stride], way.at(1), false, mark => on_card(palette, mark)),
  ]
}

pub fn draw(seed: Int, herd: [Animal], width: Width) -> Picture {
  // The herd was invented from the seed's first stream.
  var rng = random.stream(seed, 1), floor = Paving(), pieces = street.solids()
  routes = route.plan(herd.size, edit rng)
  for at, animal in herd {
    floor.add_journey(animal, routes[at])
    pieces.append(cut_outs(animal, routes[at]))
  }

  studio.photograph(Scene(pieces), camera_for(width), (point, hit) => {
    is_floor = hit.normal.z == 1 and point.z.abs() < 0.1
    (if is_floor { floor.color_at(point.xy()) } else { none }) else hit.color
  })
}
