// The whole migration, presented as an architect's model.
import shading { Rgb, Vec2, Vec3, vec2, vec3 }
import ./animal { Animal }
import ./annotation { Note }
import ./paving { Paving }
import ./picture { Picture }
import ./route { Route }
import ./solids { Cutout, Scene, Solid }
import ./sprite { Mark, Spot, Sprite, cell_width, ground_row }
import ./streams
import ./street
import ./studio { Camera }

// In pixels. The limits only keep the picture from vanishing, or from taking minutes.
pub type Width = Int where 60 <= it <= 6000

pub const usual_width = 2100

fn camera_for(width: Width) -> Camera {
  Camera { target: vec3(616, 263, 105), width, height: width * 2 / 3, zoom: F32(width) / 1500 }
}

// A sprite cut out of card, standing with its feet at `place`. Its cut edge is darker, so that
// even a white animal stands out.
fn cut_out(drawn: Sprite, place: Vec2, faces_left: Bool, color_of: fn(Mark) -> Rgb) -> Solid {
  (height, edge) = (ground_row + 1, drawn.edge())
  var cells: List<Rgb?> = List.filled(cell_width * height, none)
  for grain in drawn.grains {
    column = if faces_left { cell_width - 1 - grain.spot.x } else { grain.spot.x }
    shade: F32 = if edge.has(grain.spot) { 0.6 } else { 1 }
    cells[(ground_row - grain.spot.y) * cell_width + column] = color_of(grain.mark) * shade
  }

  :cutout(Cutout {
    corner: vec3(place.x - cell_width / 2, place.y, 0),
    width: cell_width,
    height,
    cells,
  })
}

// A frame of a walking loop in which the legs are well apart.
const mid_stride = 8

// Where the stage in this row of the sheet stands. The walking stages are evenly spaced, from just
// clear of the drawing's outline to the end of the route.
fn stand_for(row: Int, last_row: Int, way: Route) -> Vec2 {
  way.at(shading.mix(0.14, 1, F32(row - 1) / F32(last_row - 1)))
}

// Each animal is shown as it set off and as it arrived, and in a small herd at every stage between.
// All but the arrival are in a paler card.
fn cut_outs(animal: Animal, way: Route, herd_size: Int) -> List<Solid> {
  (palette, last_row) = (animal.design.palette, animal.stages.size - 1)
  on_the_way = if route.is_small_herd(herd_size) { last_row - 1 } else { 1 }
  var cards = List<Solid>()
  for row in 1..=on_the_way {
    frame = animal.stages[row].frames[mid_stride]
    cards.push(cut_out(frame, stand_for(row, last_row, way), way.heading(0).x < 0, mark => {
      palette.on_card(mark).mix(street.card, if mark.stick == :pupil { 0 } else { 0.15 })
    }))
  }

  arrival = animal.arrival().frames[mid_stride]
  cards + [cut_out(arrival, way.at(1), false, mark => palette.on_card(mark))]
}

fn routes_for(seed: Int, herd: [Animal]) -> List<Route> {
  var rng = streams.start(seed, :routes)
  route.plan(herd.size, edit rng)
}

fn scene_for(herd: [Animal], routes: [Route]) -> Scene {
  var pieces = street.solids()
  for at, animal in herd { pieces.append(cut_outs(animal, routes[at], herd.size)) }
  Scene(pieces)
}

// Where a pixel of an animal's cut-out is, once it's under the bench.
fn on_arrival(spot: Spot, way: Route) -> Vec3 {
  Vec3.of(way.at(1), 0)
    + vec3(F32(spot.x - cell_width / 2) + 0.5, 0, F32(ground_row - spot.y) + 0.5)
}

// The labels go down in steps above the bench, so that no leader line crosses another's words. The
// bench slopes down the picture, and a small herd doesn't reach its low end, so nor do the labels.
fn baseline_for(at: Int, count: Int) -> F32 {
  if route.is_small_herd(count) { return 62 + 294 * route.along_bench(at, count) }
  62 + 294 * F32(at) / F32(count - 1)
}

fn notes_for(herd: [Animal], routes: [Route]) -> List<Note> {
  page = camera_for(usual_width)
  arrivals = List.filled_by(herd.size, at => {
    (design, ledger) = (herd[at].design, herd[at].arrival().ledger)
    grains = herd[at].arrival().frames[mid_stride].grains
    top = grains.map(grain => grain.spot.y).min() else panic("a sprite has an eye")
    above_head = on_arrival(Spot { x: grains[0].spot.x, y: top - 7 }, routes[at])
    Note {
      heading: design.label(),
      detail: "Now {design.ending.passes_for}. {ledger.left} of {ledger.start} pixels",
      baseline: baseline_for(at, herd.size),
      subject: page.project(above_head),
    }
  })

  feet = page.project(street.bystander)
  arrivals + [
    Note {
      heading: "Figure",
      detail: "For scale only",
      baseline: 1345,
      subject: feet + vec2(0, 10),
    },
  ]
}

pub fn draw(seed: Int, herd: [Animal], width: Width) -> Picture uses nothing {
  routes = routes_for(seed, herd)
  var floor = Paving()
  for at, animal in herd { floor.add_journey(animal, routes[at]) }

  var picture = studio.photograph(scene_for(herd, routes), camera_for(width), (point, hit) => {
    is_floor = hit.normal.z == 1 and point.z.abs() < 0.1
    (if is_floor { floor.color_at(point.xy()) } else { none }) else hit.color
  })

  scale = F32(width) / usual_width
  for note in notes_for(herd, routes) { note.write(edit picture, scale) }

  footprints = herd.sum(animal => animal.arrival().ledger.footprints.size)
  annotation.write_title(edit picture, scale, "Relocation of pavement drawings", [
    "Presentation model, scheme {seed}. Card, basswood and chalk. Rain not shown.",
    "{herd.size.with_noun("animal")}, {footprints} footprints. All chalk accounted for.",
  ])

  picture
}
