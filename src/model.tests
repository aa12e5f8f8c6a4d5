import random
import ./animal { Design }
import ./hand { Hand }
import ./herd
import ./lettering { Pen }
import ./palette { Chalk }
import ./picture { Color, hex }
import ./reader { from_feet }
import ./samples { animals_listed, sample_design }
import ./solids { Ray }
import ./species { Species }

// Between them, these seeds have herds of each size.
const seeds = [1, 2, 17]

expect Set.of(seeds.map(seed => herd.usual_herd(seed).size)).size == 3

test "the camera can see every arrival's eye, though it's under the bench" {
  seed = each(seeds)
  animals = herd.invent(seed)
  routes = routes_for(seed, animals)
  (scene, camera) = (scene_for(animals, routes), camera_for(usual_width))
  for at, animal in animals {
    eye = animal.arrival().frames[mid_stride].grains[0].spot
    ray = camera.ray_through(camera.project(on_arrival(eye, routes[at])))
    pupil = animal.design.palette.on_card(Mark { stick: :pupil, pressure: :hard })
    expect scene.hit(ray)?.color == pupil
  }
}

fn check_labels_are_clear(seed: Int, animals: [Animal]) {
  notes = notes_for(animals, routes_for(seed, animals))
  for at, animal in animals {
    expect notes[at].heading.starts_with("{animal.design.species.title}, ")
    (top_left, bottom_right) = notes[at].bounds()
    expect top_left.y > 0 and bottom_right.x < usual_width
    for later in notes[at + 1..animals.size] {
      expect later.bounds().0.y > bottom_right.y and later.subject.x > notes[at].subject.x
    }
  }
}

test "every arrival has a label that's in the picture, and clear of the others and their leaders" {
  seed = each(seeds)
  check_labels_are_clear(seed, herd.invent(seed))
}

test "and so does every arrival of any seed" (seed: Int) {
  set_time_limit(120s)
  check_labels_are_clear(seed, herd.invent(seed))
}

// An animal for each of the sixteen endings.
fn every_ending(seed: Int) -> List<Animal> {
  Species.all.flat_map(species => {
    species.ending_words().flat_map(word => animals_listed(seed, "{species.name}:{word}"))
  })
}

test "and so does every ending, at every place in a herd of any size" {
  set_time_limit(120s)
  animals = every_ending(3)
  twice = animals + animals
  for count in 1..=7 {
    for first in 0..animals.size { check_labels_are_clear(first, twice[first..first + count]) }
  }
}

test "a small herd's labels are above the bench, however far forward an arrival's head is" {
  (page, scene) = (camera_for(usual_width), Scene(street.solids()))
  for count in 1..=4 {
    var rng = random.new(count)
    for at, way in route.plan(count, edit rng) {
      subject = page.project(on_arrival(Spot { x: 100, y: 40 }, way))
      note = Note { heading: "", detail: "", baseline: Lane(at, count).label_baseline, subject }
      ray = page.ray_through(vec2(note.bounds().0.x, note.bounds().1.y + 20))
      expect scene.hit(ray) is some(hit) and ray.at(hit.distance).z < -40  // That's the table.
    }
  }
}

// How far along its track each of a small herd's five walking stages stands.
const stands: [F32] = [0.14, 0.355, 0.57, 0.785, 1]

// The room that each of them is allowed: to either side of its stand, and above it. Any animal fits
// its rooms, and no two rooms overlap, so the tests needn't try every herd with every seed.
const rooms = [vec2(45, 84), vec2(43, 80), vec2(41, 83), vec2(38, 77), vec2(38, 55)]

fn check_fits_its_rooms(animal: Animal) {
  for at, room in rooms {
    for grain in animal.stages[at + 1].frames[mid_stride].grains {
      offset = from_feet(grain.spot)
      expect offset.x.abs() < room.x and offset.y < room.y
    }
  }
}

test "every ending's stages fit their rooms, drawn by the longest hand or the tallest" {
  set_time_limit(120s)
  species = each(Species.all)
  hand = each(
    Hand { body: vec2(1.12, 0.88), legs: 0.8, neck: 1.18, head: 1.22, wobble: 0 },
    Hand { body: vec2(0.92, 1.15), legs: 1.25, neck: 1.18, head: 1.22, wobble: 500 },
  )
  for ending in species.endings() {
    check_fits_its_rooms(Animal(sample_design(species, ending, hand)))
  }
}

test "and so do those of any seed's animal" (seed: Int, species: Species) {
  set_time_limit(120s)
  check_fits_its_rooms(animals_listed(seed, species.name)[0])
}

test "in a small herd, the camera sees all of every stage's room" (seed: Int) {
  view = camera_for(usual_width).ray_through(vec2(0, 0)).direction
  for count in 1..=4 {
    var rng = random.new(seed)
    cards = route.plan(count, edit rng)
      .flat_map(way => {
        List.filled_by(5, at => (stand_for(at + 1, 5, way), rooms[at]))
      })
      .sorted_by(((stand, _)) => stand.y)

    for at, (back, back_room) in cards {
      for (front, front_room) in cards[..at] {
        // Where the line of sight to the farther card's feet crosses the nearer card's plane.
        crossing = Vec3.of(back - front, 0) - view * ((back.y - front.y) / view.y)
        expect crossing.z > front_room.y or crossing.x.abs() > front_room.x + back_room.x
      }
    }
  }
}

// Where a pixel of a cut-out is in the model. `facing` is 1 for right and -1 for left.
fn in_model(spot: Spot, place: Vec2, facing: F32) -> Vec3 {
  offset = from_feet(spot)
  Vec3.of(place, 0) + vec3(offset.x * facing, 0, offset.y)
}

test "nothing in the model hides any of an eye, even with tall animals in front of low ones" {
  set_time_limit(120s)
  animals = animals_listed(5, "crocodile:hedgehog,giraffe:duck,stegosaurus,camel")
  few = animals[..each(1..=4)]
  routes = routes_for(5, few)
  (scene, camera) = (scene_for(few, routes), camera_for(usual_width))
  for at, animal in few {
    for stage, share in stands {
      for grain in animal.stages[stage + 1].frames[mid_stride].eye.grains() {
        point = in_model(grain.spot, routes[at].at(share), facing: 1)
        ray = camera.ray_through(camera.project(point))
        expect scene.hit(ray) is some(hit) and (ray.at(hit.distance) - point).length() < 0.1
      }
    }
  }
}

test "an animal stands five times in a herd of up to four, and twice in a larger one" {
  lions = animals_listed(1, "lion")
  way = routes_for(1, lions)[0]
  expect [1, 2, 3, 4, 5, 6, 7].map(count => cut_outs(lions[0], way, Lane(0, count)).size)
    == [5, 5, 5, 5, 2, 2, 2]
}

test "every ending's label can be lettered, and one of them is Horse, revised" {
  sample = herd.usual_herd(1)[0]
  labels = Species.all.flat_map(
    species => species.endings().map(ending => Design { ..sample, species, ending }.label())
  )
  expect labels.has("Horse, revised")
  for heading in labels {
    expect Note { heading, detail: "", baseline: 0, subject: vec2(0, 0) }.bounds().1.x < 400
  }
}

// The rest of these read the finished picture. It isn't of the usual width, so that a note which
// wasn't scaled would fail them.
const test_width = 1500
const test_scale: F32 = 1500.0 / 2100.0

fn color_under(photo: Picture, point: Vec2) -> Color {
  photo.at(point.x.floor().to_int_clamped(), point.y.floor().to_int_clamped())
}

// What's left of a colour without its grey.
fn tint(red: F32, green: F32, blue: F32) -> Vec3 {
  vec3(red, green, blue) - vec3(1, 1, 1) * ((red + green + blue) / 3)
}

// The ink that's nearest in hue, or none if the pixel is as grey as card, in light or in shade.
fn ink_of(color: Color) -> Chalk? {
  seen = tint(F32(color.red), F32(color.green), F32(color.blue))
  if seen.length() < 25 { return none }

  Chalk.all.max_by(chalk => {
    ink = chalk.ink.to_srgb()
    tint(ink.r, ink.g, ink.b).normalize_or_zero().dot(seen)
  })
}

fn is_floor_in_view(scene: Scene, camera: Camera, point: Vec2) -> Bool {
  ray = camera.ray_through(camera.project(Vec3.of(point, 0)))
  scene.hit(ray) is some(hit) and ray.at(hit.distance).z.abs() < 0.1
}

// Each footprint is on the animal's own route, unless a cut-out is standing in front of it.
fn check_track(photo: Picture, scene: Scene, animal: Animal, way: Route) {
  (camera, palette) = (camera_for(test_width), animal.design.palette)
  footprints = animal.arrival().ledger.footprints
  var seen = 0
  for at, footprint in footprints {
    share = F32(at) / F32(footprints.size)
    center = way.at(share) + way.heading(share).perpendicular() * if at % 2 == 0 { 5 } else { -5 }
    patch = List.filled_by(25, i => center + vec2(F32(i % 5 - 2), F32(i / 5 - 2)))
    if not patch.all(point => is_floor_in_view(scene, camera, point)) { continue }

    ink = if footprint.stick == :trim { palette.trim } else { palette.coat }
    expect patch.any(point => ink_of(color_under(photo, camera.project(Vec3.of(point, 0)))) == ink)
    seen += 1
  }

  expect seen * 4 >= footprints.size * 3
}

// Where a pixel of a cut-out is in the picture.
fn seen_at(spot: Spot, place: Vec2, facing: F32) -> Vec2 {
  camera_for(test_width).project(in_model(spot, place, facing))
}

fn check_cut_out(photo: Picture, frame: Sprite, coat: Chalk, place: Vec2, facing: F32) {
  // A pixel's neighbours blur into it, and a faint mark is nearly white. So only those that are
  // surrounded by stronger marks of the coat can be read.
  strong = frame.grains.filter(grain => grain.mark.stick == :coat and grain.mark.pressure != :faint)
  in_coat = Set.of(strong.map(grain => grain.spot))
  inside = in_coat.keys().filter(spot => {
    List
      .filled_by(9, i => Spot { x: spot.x + i % 3 - 1, y: spot.y + i / 3 - 1 })
      .all(near => in_coat.has(near))
  })

  expect inside.size > 10
  for spot in inside {
    expect ink_of(color_under(photo, seen_at(spot, place, facing))) == coat
  }

  // A pupil is under two pixels tall here, so its darkest may be a quarter white.
  pupil = frame.grains
    .filter(grain => grain.mark.stick == :pupil)
    .map(grain => color_under(photo, seen_at(grain.spot, place, facing)))
  expect pupil.any(color => max(color.red, max(color.green, color.blue)) < 140)
}

// The picture is dark wherever these words would be, and light between their strokes.
fn check_words(photo: Picture, words: Str, start: Vec2, size: F32, weight: F32) {
  pen = Pen { color: hex(0x000000), size: size * test_scale, weight: weight * test_scale }
  corner = start * test_scale - vec2(0, pen.size)
  var page = Picture(photo.width, photo.height, hex(0xffffff))
  pen.write(edit page, words, start * test_scale)
  for y in 0..=pen.size.to_int_clamped() {
    for x in 0..(pen.width_of(words) + pen.size).to_int_clamped() {
      point = corner + vec2(F32(x), F32(y))
      (wanted, found) = (color_under(page, point).green, color_under(photo, point).green)
      if wanted < 60 { expect found < 145 }
      if wanted == 255 { expect found > 145 }
    }
  }
}

// The label's leader runs down from its words, and ends in a dot just above the animal's head.
fn check_label(photo: Picture, animal: Animal, place: Vec2, note: Note) {
  Design { species, ending, .. } = animal.design
  (first, last) = (animal.stages[0].frames[0].grains, animal.arrival().frames[mid_stride].grains)
  start = vec2(note.subject.x + 10, note.baseline)
  check_words(photo, "{species.title}, {ending.status}", start, 17, 1.9)
  detail = "Now {ending.passes_for}. {last.size} of {first.size} pixels"
  check_words(photo, detail, start + vec2(0, 20), 11.5, 1.25)

  (dot, eye) = (note.subject * test_scale, seen_at(last[0].spot, place, 1))
  expect (dot.x - eye.x).abs() < 0.1 and 5 < eye.y - dot.y < 35
  expect color_under(photo, dot) == hex(0x4a4b50)
  for y in (note.baseline * test_scale).to_int_clamped()..dot.y.to_int_clamped() {
    expect color_under(photo, vec2(dot.x, F32(y))).green < 190
  }
}

fn is_under_the_seat(point: Vec2) -> Bool {
  ray = Ray { origin: Vec3.of(point, 1), direction: vec3(0.0001, 0.0001, 1) }
  Scene(street.solids()).hit(ray) is some(hit) and 100 < hit.distance < 135
}

fn check_picture(seed: Int, animals: [Animal], totals: Str) {
  photo = draw(seed, animals, test_width)
  routes = routes_for(seed, animals)
  (scene, notes) = (scene_for(animals, routes), notes_for(animals, routes))
  for at, animal in animals {
    (way, coat) = (routes[at], animal.design.palette.coat)
    expect is_under_the_seat(way.at(1)) and not is_under_the_seat(way.at(0))
    check_track(photo, scene, animal, way)

    facing = shading.sign(way.heading(0).x)
    for stage, share in stands[..if animals.size <= 4 { 4 } else { 1 }] {
      check_cut_out(photo, animal.stages[stage + 1].frames[mid_stride], coat, way.at(share), facing)
    }

    check_cut_out(photo, animal.arrival().frames[mid_stride], coat, way.at(1), 1)
    check_label(photo, animal, way.at(1), notes[at])
  }

  // The scale figure is there too, in graphite, above its own label.
  chest = camera_for(test_width).project(street.bystander + vec3(0, 0, 25))
  expect color_under(photo, chest).green < 100
  check_words(photo, "Figure", vec2(notes[animals.size].subject.x + 10, 1345), 17, 1.9)

  check_words(photo, "Relocation of pavement drawings", vec2(72, 1268), 31, 2.7)
  check_words(photo, "{totals} All chalk accounted for.", vec2(72, 1335), 14.5, 1.5)
}

test "in the picture, every animal has its own track to a labelled place under the bench" {
  set_time_limit(120s)
  (seed, totals) = each((1, "7 animals, 478 footprints."), (2, "5 animals, 405 footprints."))
  check_picture(seed, herd.invent(seed), totals)
}

test "and so does every animal in a herd of one, or of four" {
  set_time_limit(120s)
  (seed, list, totals) = each(
    (13, "giraffe:violet:duck", "1 animal, 28 footprints."),
    (2, "giraffe:13,horse,lion:41,elephant", "4 animals, 238 footprints."),
  )
  check_picture(seed, animals_listed(seed, list), totals)
}
