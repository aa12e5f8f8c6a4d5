import random
import shading { black, white }

const from_front = Ray { origin: vec3(0.5, -10, 0.5), direction: vec3(0, 1, 0) }

test "a ray meets the near side of each kind of solid" {
  solid = each(
    Solid.block(vec3(0, 0, 0), vec3(1, 1, 1), white),
    :rod(vec3(0.5, 2, 0), vec3(0.5, 2, 1), 2, white),
    :ball(vec3(0.5, 3, 0.5), 3, white),
    :cutout(Cutout { corner: vec3(0, 0, 0), width: 1, height: 1, cells: [white] }),
  )

  scene = Scene([solid])
  expect scene.hit(from_front) is some(hit) and hit.distance == 10 and hit.normal == vec3(0, -1, 0)
  expect scene.hit(from_front, reach: 9) is none
  expect scene.hit(Ray { ..from_front, direction: vec3(0, -1, 0) }) is none
  expect scene.hit(Ray { ..from_front, origin: vec3(0.5, -10, 4) }) is none
}

test "a ray passes through what's been cut out of a card" {
  card = Cutout { corner: vec3(0, 0, 0), width: 2, height: 1, cells: [none, white] }
  scene = Scene([:cutout(card), :ball(vec3(1, 9, 0), 5, black)])
  expect scene.hit(from_front)?.color == black
  expect scene.hit(Ray { ..from_front, origin: vec3(1.5, -10, 0.5) })?.color == white
}

fn somewhere(edit rng: random.Rng) -> Vec3 {
  vec3(F32(rng.float()), F32(rng.float()), F32(rng.float())) * 100 - 50
}

test "the boxes find the same hit as trying every solid" (seed: Int) {
  var rng = random.new(seed), solids = List<Solid>()
  for _ in 0..8 {
    corner = somewhere(edit rng)
    solids.push(:block(corner, corner + 15, white))
    solids.push(:ball(somewhere(edit rng), 9, white))
    solids.push(:rod(somewhere(edit rng), somewhere(edit rng), 3, white))
  }

  scene = Scene(solids)
  for _ in 0..50 {
    ray = Ray { origin: somewhere(edit rng), direction: somewhere(edit rng).normalize_or_zero() }
    expect scene.hit(ray)?.distance
      == solids.filter_map(solid => solid.hit(ray)?.distance).min_by(d => d)
  }
}
