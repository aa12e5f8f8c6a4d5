import ./animal { Design }
import ./herd
import ./species { Species }

// Between them, these seeds have herds of each size.
const seeds = [1, 2, 17]

expect Set.of(seeds.map(seed => herd.designs(seed).size)).size == 3

test "the camera can see every arrival's eye, though it's under the bench" {
  seed = each(seeds)
  animals = herd.invent(seed)
  routes = routes_for(seed, animals)
  (scene, camera) = (scene_for(animals, routes), camera_for(usual_width))
  for at, animal in animals {
    eye = animal.arrival().frames[mid_stride].grains[0].spot
    ray = camera.ray_through(camera.project(on_arrival(eye, routes[at])))
    pupil = animal.design.palette.on_card(Mark { stick: :pupil, pressure: :hard })
    expect scene.hit(ray)?.color == pupil
  }
}

test "every arrival has a label that's in the picture, and clear of the others and their leaders" {
  seed = each(seeds)
  animals = herd.invent(seed)
  notes = notes_for(animals, routes_for(seed, animals))
  for at, animal in animals {
    expect notes[at].heading.starts_with("{animal.design.species.title}, ")
    (top_left, bottom_right) = notes[at].bounds()
    expect top_left.y > 0 and bottom_right.x < usual_width
    for later in notes[at + 1..animals.size] {
      expect later.bounds().0.y > bottom_right.y and later.subject.x > notes[at].subject.x
    }
  }
}

test "every fate's label can be lettered, and one of them is Horse, revised" {
  sample = herd.designs(1)[0]
  labels = Species.all.flat_map(
    species => species.fates().map(fate => Design { ..sample, species, fate }.label())
  )
  expect labels.has("Horse, revised")
  for heading in labels {
    expect Note { heading, detail: "", baseline: 0, subject: vec2(0, 0) }.bounds().1.x < 400
  }
}
