// The model of the street corner, in card and basswood. A unit is one pixel of an animal.
//
// x runs along the street, y runs back from the kerb, and the pavement's surface is at z = 0.
import math { tau }
import shading { Rgb, Vec2, Vec3, srgb, vec2, vec3 }
import ./solids { Solid }

// The pavement runs from the origin to here.
pub const pavement_size = vec2(1120, 640)
pub const slab_side = 80

// The corners of the patch of pavement that the bench's seat keeps dry.
pub const shelter_low = vec2(540, 455)
pub const shelter_high = vec2(1060, 570)

// Where the scale figure stands.
pub const bystander = vec3(1090, 22, 0)

pub const card = srgb(0xfbfaf7)
const road_card = srgb(0xdcdcda)
const basswood = srgb(0xe9d3ad)
const table_top = srgb(0xeceae5)
const graphite = srgb(0x55575c)

const road_level: F32 = -15
const road_width: F32 = 95
const kerb_width: F32 = 18

fn block(corner: Vec3, size: Vec3, color: Rgb) -> Solid { :block(corner, corner + size, color) }

pub fn solids() -> List<Solid> {
  ground()
    + kerbs()
    + drain()
    + bench()
    + tree(vec3(150, 585, 0))
    + lamp_post(vec3(400, 606, 0))
    + figure()
}

fn ground() -> List<Solid> {
  margin = kerb_width + road_width
  corner = vec3(0, -margin, road_level)
  board = pavement_size + vec2(margin, margin)
  [
    block(vec3(-4000, -4000, -60), vec3(9000, 9000, 10), table_top),
    block(corner - vec3(0, 0, 27), Vec3.of(board, 24), basswood),
    block(corner - vec3(0, 0, 3), Vec3.of(board, 3), road_card),
    block(vec3(0, 0, road_level), Vec3.of(pavement_size, -road_level), card),
    // A low wall closes the back of the site.
    block(vec3(0, pavement_size.y - 10, 0), vec3(pavement_size.x, 10, 34), card),
  ]
}

// Each stone is cut separately, and stands a little proud of the pavement.
fn kerbs() -> List<Solid> {
  (length, height) = (F32(slab_side) - 2, 3 - road_level)
  var stones = List<Solid>()
  for x in 0..14 {
    corner = vec3(F32(x * slab_side), -kerb_width, road_level)
    stones.push(block(corner, vec3(length, kerb_width - 1, height), shading.white))
  }

  for y in 0..8 {
    corner = vec3(pavement_size.x + 1, F32(y * slab_side) + 1, road_level)
    stones.push(block(corner, vec3(kerb_width - 1, length, height), shading.white))
  }

  corner = vec3(pavement_size.x, -kerb_width, road_level)
  stones + [block(corner, vec3(kerb_width, kerb_width - 1, height), shading.white)]
}

// Where the herd would otherwise have ended up.
fn drain() -> List<Solid> {
  corner = vec3(330, -kerb_width - 42, road_level)
  bars = List.filled_by(8, at => block(corner + vec3(F32(at) * 9, 0, 0), vec3(4.5, 36, 2), card))
  rails = [F32(-3), 36].map(y => block(corner + vec3(0, y, 0), vec3(67.5, 3, 2), card))
  bars + rails + [block(corner, vec3(67, 36, 0.3), graphite)]
}

fn bench() -> List<Solid> {
  (low, size) = (Vec3.of(shelter_low, 0), shelter_high - shelter_low)
  seat: F32 = 128
  var parts = List<Solid>()
  for slat in 0..4 {
    corner = low + vec3(-22, F32(slat) * size.y / 4, seat)
    parts.push(block(corner, vec3(size.x + 44, size.y / 4 - 3, 7), basswood))
  }

  for slat in 0..3 {
    corner = low + vec3(-22, size.y - 6, seat + 28 + F32(slat) * 29)
    parts.push(block(corner, vec3(size.x + 44, 6, 23), basswood))
  }

  for x in [F32(-12), size.x] {
    parts.push(block(low + vec3(x, 4, 0), vec3(12, 12, seat), card))
    parts.push(block(low + vec3(x, size.y, 0), vec3(12, 12, seat + 106), card))
    parts.push(block(low + vec3(x, 16, seat - 13), vec3(12, size.y - 16, 13), card))
  }

  parts
}

// A dowel and some beads, as is traditional.
fn tree(foot: Vec3) -> List<Solid> {
  fork = foot + vec3(0, 0, 95)
  var parts: List<Solid> = [:rod(foot, fork + vec3(0, 0, 60), 3.6, basswood)]
  for at in 0..70 {
    rise = 1 - (F32(at) + 0.5) / 40
    outward =
      Vec3.of(shading.direction(F32(at) * tau * 0.382) * (1 - rise * rise).sqrt(), rise * 0.9)
    bead = fork + vec3(0, 0, 62) + outward * (46 + 18 * shading.random(at))
    parts.push(:ball(bead, 9 + 7 * shading.random(at + 100), card))
    if at % 9 == 6 {
      parts.push(:rod(fork - vec3(0, 0, F32(at) / 4), bead, 1.5, basswood))
    }
  }

  parts
}

fn lamp_post(foot: Vec3) -> List<Solid> {
  top = foot + vec3(0, 0, 235)
  [
    block(foot - vec3(6, 6, 0), vec3(12, 12, 26), card),
    :rod(foot, top, 2.6, card),
    :ball(top + vec3(0, 0, 9), 13, shading.white),
  ]
}

// It has its back to the migration, and is looking at its telephone.
fn figure() -> List<Solid> {
  hip = bystander + vec3(0, 0, 19.5)
  shoulder = bystander + vec3(0.6, 0, 30.5)
  elbow = shoulder + vec3(2, -3.4, -6.5)
  hand = shoulder + vec3(8, -1, -3)
  [
    :rod(bystander + vec3(-2.6, -1, 0), hip, 1.5, graphite),
    :rod(bystander + vec3(3, 1, 0), hip, 1.5, graphite),
    :ball(hip, 3, graphite),
    :rod(hip, shoulder, 3, graphite),
    :ball(shoulder, 3, graphite),
    :rod(shoulder, elbow, 1.1, graphite),
    :rod(elbow, hand, 1.1, graphite),
    block(hand, vec3(1.2, 2, 3.4), graphite),
    :ball(shoulder + vec3(2.2, 0, 6), 2.8, graphite),
  ]
}
