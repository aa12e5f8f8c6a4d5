import ./solids { Ray, Scene }

fn rain_lands_at(x: F32, y: F32) -> F32? {
  // It falls at a slight slant, as rain does.
  ray = Ray { origin: vec3(x, y, 500), direction: vec3(0.0001, 0.0001, -1) }
  Scene(solids()).hit(ray).map(hit => ray.at(hit.distance).z)
}

test "the bench is over the shelter, and the open pavement is level" {
  expect rain_lands_at(shelter_low.x, shelter_low.y + 1) is some(z) and z > 100
  expect rain_lands_at(shelter_high.x, shelter_high.y - 5) is some(z) and z > 100
  expect rain_lands_at(300, 200) is some(z) and z.abs() < 0.01
}

test "the kerb stands above the pavement, and the road lies below it" {
  expect rain_lands_at(200, -9) is some(z) and z > 1
  expect rain_lands_at(200, -60) is some(z) and z < -10
}
