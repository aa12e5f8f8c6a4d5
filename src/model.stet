// The whole migration, presented as an architect's model.
import shading { Rgb, Vec2, Vec3, vec2, vec3 }
import ./animal { Animal }
import ./annotation { Note }
import ./figure
import ./layout { Lane }
import ./paving { Paving }
import ./picture { Picture }
import ./route { Route }
import ./solids { Cutout, Scene, Solid }
import ./sprite { Mark, Spot, Sprite, cell_width, ground_row }
import ./streams
import ./street
import ./studio { Camera }

// In pixels. The limits only keep the picture from vanishing, or from taking minutes.
pub type Width = Int where 60 <= it <= 6000

pub const usual_width = 2100

fn camera_for(width: Width) -> Camera {
  Camera { target: vec3(616, 263, 105), width, height: width * 2 / 3, zoom: F32(width) / 1500 }
}

// A sprite cut out of card, standing with its feet at `place`. Its cut edge is darker, so that
// even a white animal stands out.
fn cut_out(drawn: Sprite, place: Vec2, faces_left: Bool, color_of: fn(Mark) -> Rgb) -> Solid {
  (height, edge) = (ground_row + 1, drawn.edge())
  var cells: List<Rgb?> = List.filled(cell_width * height, none)
  for grain in drawn.grains {
    column = if faces_left { cell_width - 1 - grain.spot.x } else { grain.spot.x }
    shade: F32 = if edge.has(grain.spot) { 0.6 } else { 1 }
    cells[(ground_row - grain.spot.y) * cell_width + column] = color_of(grain.mark) * shade
  }

  :cutout(Cutout {
    corner: vec3(place.x - cell_width / 2, place.y, 0),
    width: cell_width,
    height,
    cells,
  })
}

// A frame of a walking loop in which the legs are well apart.
const mid_stride = 8

// Where the stage in this row of the sheet stands. The walking stages are evenly spaced, from just
// clear of the drawing's outline to the end of the route.
fn stand_for(row: Int, last_row: Int, way: Route) -> Vec2 {
  way.at(shading.mix(0.14, 1, F32(row - 1) / F32(last_row - 1)))
}

// An animal is always shown as it set off and as it arrived. The arrival faces right. The others
// face the way that it set off, and are in a paler card.
fn cut_outs(animal: Animal, way: Route, lane: Lane) -> List<Solid> {
  (palette, last_row) = (animal.design.palette, animal.stages.size - 1)
  rows: List<Int> = if lane.shows_every_stage {
    List.filled_by(last_row, at => at + 1)
  } else {
    [1, last_row]
  }

  rows.map(row => {
    (frame, is_arrival) = (animal.stages[row].frames[mid_stride], row == last_row)
    faces_left = not is_arrival and way.heading(0).x < 0
    cut_out(frame, stand_for(row, last_row, way), faces_left, mark => {
      paleness: F32 = if is_arrival or mark.stick == :pupil { 0 } else { 0.15 }
      palette.on_card(mark).mix(street.card, paleness)
    })
  })
}

fn routes_for(seed: Int, herd: [Animal]) -> List<Route> {
  var rng = streams.start(seed, :routes)
  route.plan(herd.size, edit rng)
}

fn scene_for(herd: [Animal], routes: [Route]) -> Scene {
  var pieces = street.solids()
  for at, animal in herd {
    pieces.append(cut_outs(animal, routes[at], Lane(at, herd.size)))
  }

  Scene(pieces)
}

// Where a pixel of an animal's cut-out is, once it's under the bench.
fn on_arrival(spot: Spot, way: Route) -> Vec3 {
  offset = figure.center_of(spot)
  Vec3.of(way.at(1), 0) + vec3(offset.x, 0, offset.y)
}

fn notes_for(herd: [Animal], routes: [Route]) -> List<Note> {
  page = camera_for(usual_width)
  arrivals = List.filled_by(herd.size, at => {
    (design, ledger) = (herd[at].design, herd[at].arrival().ledger)
    grains = herd[at].arrival().frames[mid_stride].grains
    top = grains.map(grain => grain.spot.y).min() else panic("a sprite has an eye")
    above_head = on_arrival(Spot { x: grains[0].spot.x, y: top - 7 }, routes[at])
    Note {
      heading: design.label(),
      detail: "Now {design.ending.passes_for}. {ledger.left} of {ledger.start} pixels",
      baseline: Lane(at, herd.size).label_baseline,
      subject: page.project(above_head),
    }
  })

  feet = page.project(street.bystander)
  arrivals + [
    Note {
      heading: "Figure",
      detail: "For scale only",
      baseline: 1345,
      subject: feet + vec2(0, 10),
    },
  ]
}

pub fn draw(seed: Int, herd: [Animal], width: Width) -> Picture uses nothing {
  routes = routes_for(seed, herd)
  var floor = Paving()
  for at, animal in herd { floor.add_journey(animal, routes[at]) }

  var picture = studio.photograph(scene_for(herd, routes), camera_for(width), (point, hit) => {
    is_floor = hit.normal.z == 1 and point.z.abs() < 0.1
    (if is_floor { floor.color_at(point.xy()) } else { none }) else hit.color
  })

  scale = F32(width) / usual_width
  for note in notes_for(herd, routes) { note.write(edit picture, scale) }

  footprints = herd.sum(animal => animal.arrival().ledger.footprints.size)
  annotation.write_title(edit picture, scale, "Relocation of pavement drawings", [
    "Presentation model, scheme {seed}. Card, basswood and chalk. Rain not shown.",
    "{herd.size.with_noun("animal")}, {footprints} footprints. All chalk accounted for.",
  ])

  picture
}
