import shading { white }

const camera = Camera { target: vec3(0, 0, 0), width: 60, height: 40, zoom: 0.5 }

test "a point is seen through the pixel that it's projected to" {
  point = vec3(31, -12, 17)
  ray = camera.ray_through(camera.project(point))
  expect (point - ray.origin).cross(ray.direction).length() < 0.01
  expect camera.project(vec3(0, 0, 10)).y < 20 and camera.project(vec3(10, 0, 0)).x > 30
}

test "a shadow falls away from the lamp, and has a soft edge" {
  floor = vec3(500, 500, 0)
  scene =
    Scene([:block(-floor - vec3(0, 0, 5), floor, white), :ball(vec3(-19, -10, 45), 12, white)])
  picture = photograph(scene, camera, (_, hit) => hit.color)
  levels = List.filled_by(30, step => picture.at(30 + step, 20).green)
  (shaded, lit) = (levels[0], levels[29])
  expect lit > 240 and shaded < 210
  expect levels.count(level => shaded + 10 < level < lit - 10) >= 2
}
