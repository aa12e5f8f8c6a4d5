// Photographs a model from above and to one side, with no perspective, under a large soft lamp.
import math { tau }
import parallel
import shading { Rgb, Vec2, Vec3, rgb, vec2, vec3 }
import ./picture { Color, Picture, channel }
import ./solids { Hit, Ray, Scene }

pub data Camera {
  target: Vec3,  // what's in the middle of the picture
  width: Int,
  height: Int,
  zoom: F32,  // pixels for each unit
}

const turn: F32 = 0.3
const tilt: F32 = 0.6
const right = vec3(shading.cos(turn), shading.sin(turn), 0)
const forward = vec3(-right.y * shading.cos(tilt), right.x * shading.cos(tilt), -shading.sin(tilt))
const up = right.cross(forward)

// Farther from the target than anything in the model.
const camera_distance: F32 = 2000

// Where a point of the model is in the picture.
pub fn Camera.project(self, point: Vec3) -> Vec2 {
  offset = (point - @target) * @zoom
  vec2(F32(@width) / 2 + offset.dot(right), F32(@height) / 2 - offset.dot(up))
}

pub fn Camera.ray_through(self, pixel: Vec2) -> Ray {
  across = right * (pixel.x - F32(@width) / 2) + up * (F32(@height) / 2 - pixel.y)
  Ray { origin: @target + across / @zoom - forward * camera_distance, direction: forward }
}

const to_lamp = vec3(-0.38, -0.2, 0.9)
const lamp_radius: F32 = 0.13
const lamp_color = rgb(0.44, 0.412, 0.36)
const room_color = rgb(0.585, 0.605, 0.645)

// Things that are nearer than this shut out some of the room's light.
const room_reach: F32 = 150

// Each pixel is the mean of these points in it, and each point looks for light this many times.
const subpixels = [vec2(0.125, 0.625), vec2(0.375, 0.125), vec2(0.625, 0.875), vec2(0.875, 0.375)]
const looks = 5

// One of the points of a sunflower that fills a disc of radius 1. Turning it by a different `spin`
// for each pixel leaves a fine grain, where a fixed one would leave bands.
fn sunflower(index: Int, spin: F32) -> Vec2 {
  radius = ((F32(index) + shading.fract(spin * 7)) / F32(subpixels.size * looks)).sqrt()
  shading.direction(F32(index) * 2.399963 + spin * tau) * radius
}

fn light_at(scene: Scene, point: Vec3, normal: Vec3, subpixel: Int, spin: F32) -> Rgb {
  origin = point + normal * 0.05
  tangent = normal.unit_perpendicular() else panic("a surface faces some way")
  var lamp: F32 = 0, room: F32 = 0
  for look in 0..looks {
    spot = sunflower(look * subpixels.size + subpixel, spin)
    direction = (to_lamp + Vec3.of(spot * lamp_radius, 0)).normalize_or_zero()
    facing = direction.dot(normal)
    if facing > 0 and scene.hit(Ray { origin, direction }) is none { lamp += facing }

    rise = max(1 - spot.length_squared(), 0).sqrt()
    outward = tangent * spot.x + normal.cross(tangent) * spot.y + normal * rise
    blocker = scene.hit(Ray { origin, direction: outward }, reach: room_reach)

    // White card passes a good deal of light on, even where it's in the way.
    room += blocker.map(hit => shading.mix(0.35, 1, hit.distance / room_reach)) else 1
  }

  (lamp_color * lamp + room_color * room) / F32(looks)
}

// `paint` gives the colour of a surface at a point, for markings that the solids don't have.
pub fn photograph(scene: Scene, camera: Camera, paint: pure fn(Vec3, Hit) -> Rgb) -> Picture {
  rows = parallel.filled_by(camera.height, y => List.filled_by(camera.width, x => {
    spin = shading.fract(52.982918 * shading.fract(0.06711056 * F32(x) + 0.00583715 * F32(y)))
    var total = shading.black
    for at, subpixel in subpixels {
      ray = camera.ray_through(vec2(F32(x), F32(y)) + subpixel)
      hit = scene.hit(ray) else panic("the table fills the picture")
      point = ray.at(hit.distance)
      light = light_at(scene, point, hit.normal, at, spin)

      // Cut-outs are lit from the front as well, or those under the bench would be lost in shade.
      total += paint(point, hit)
        * if hit.is_cutout { light.mix(shading.white, 0.75) } else { light }
    }

    encoded(total / F32(subpixels.size))
  }))

  Picture.filled_by(camera.width, camera.height, (x, y) => rows[y][x])
}

fn encoded(light: Rgb) -> Color {
  levels = light.to_srgb() * 255
  Color { red: channel(levels.r), green: channel(levels.g), blue: channel(levels.b) }
}
