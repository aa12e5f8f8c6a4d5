// Solid things, and finding which of them a ray meets first. z points up.
import shading { Rgb, Vec3, vec3 }

// `direction` has length 1.
pub data Ray { origin: Vec3, direction: Vec3 }

pub fn Ray.at(self, distance: F32) -> Vec3 { @origin + @direction * distance }

// A flat shape that stands in the plane y = corner.y. Its cells are 1 unit square, in rows from the
// bottom, and an empty one has been cut away.
pub data Cutout { corner: Vec3, width: Int, height: Int, cells: List<Rgb?> }

pub type Solid =
  | block(low: Vec3, high: Vec3, color: Rgb)
  | rod(from: Vec3, to: Vec3, radius: F32, color: Rgb)  // with open ends
  | ball(center: Vec3, radius: F32, color: Rgb)
  | cutout(Cutout)

pub data Hit { distance: F32, normal: Vec3, color: Rgb, is_cutout: Bool = false }

fn Solid.bounds(self) -> (Vec3, Vec3) {
  match self {
    :block(low, high, _) => (low, high)
    :rod(from, to, radius, _) => {
      margin = vec3(radius, radius, radius)
      (from.min(to) - margin, from.max(to) + margin)
    }
    :ball(center, radius, _) => {
      margin = vec3(radius, radius, radius)
      (center - margin, center + margin)
    }
    :cutout(card) => (card.corner - 0.1, card.corner + vec3(F32(card.width), 0.1, F32(card.height)))
  }
}

// Where the ray enters the solid, if that's ahead of it.
fn Solid.hit(self, ray: Ray) -> Hit? {
  hit = match self {
    :block(low, high, color) => try hit_block(ray, low, high, color)
    :rod(from, to, radius, color) => try hit_rod(ray, from, to, radius, color)
    :ball(center, radius, color) => {
      distance = try entry(ray.origin - center, ray.direction, radius)
      Hit { distance, normal: (ray.at(distance) - center) / radius, color }
    }
    :cutout(card) => try card.hit(ray)
  }

  if hit.distance > 0 { hit } else { none }
}

fn hit_block(ray: Ray, low: Vec3, high: Vec3, color: Rgb) -> Hit? {
  (to_low, to_high) = ((low - ray.origin) / ray.direction, (high - ray.origin) / ray.direction)
  (near, far) = (to_low.min(to_high), to_low.max(to_high))
  distance = max(near.x, max(near.y, near.z))
  if distance > min(far.x, min(far.y, far.z)) { return none }

  axis = if distance == near.z {
    vec3(0, 0, 1)
  } else if distance == near.y {
    vec3(0, 1, 0)
  } else {
    vec3(1, 0, 0)
  }

  Hit { distance, normal: if axis.dot(ray.direction) < 0 { axis } else { -axis }, color }
}

// The first t at which `offset + direction * t` is `radius` long.
fn entry(offset: Vec3, direction: Vec3, radius: F32) -> F32? {
  nearest = -offset.dot(direction) / direction.length_squared()
  depth = radius * radius - (offset + direction * nearest).length_squared()
  if depth > 0 { nearest - (depth / direction.length_squared()).sqrt() } else { none }
}

fn hit_rod(ray: Ray, from: Vec3, to: Vec3, radius: F32, color: Rgb) -> Hit? {
  length = (to - from).length()
  (axis, offset) = ((to - from) / length, ray.origin - from)
  distance = try entry(
    offset - axis * offset.dot(axis),
    ray.direction - axis * ray.direction.dot(axis),
    radius,
  )
  point = ray.at(distance) - from
  if not (0 <= point.dot(axis) <= length) { return none }

  Hit { distance, normal: (point - axis * point.dot(axis)) / radius, color }
}

fn Cutout.hit(self, ray: Ray) -> Hit? {
  distance = (@corner.y - ray.origin.y) / ray.direction.y
  point = ray.at(distance) - @corner
  column = try point.x.floor().to_int(0, @width - 1)
  row = try point.z.floor().to_int(0, @height - 1)
  color = try @cells[row * @width + column]
  Hit { distance, normal: vec3(0, -shading.sign(ray.direction.y), 0), color, is_cutout: true }
}

// A box around one solid, or around the nodes from the next one up to `end`.
data Node { low: Vec3, high: Vec3, solid: Int?, end: Int }

pub type Scene { solids: List<Solid>, nodes: List<Node> = [] }

pub fn Scene.new(take solids: List<Solid>) -> Scene {
  var scene = Scene { solids }
  if not scene.solids.is_empty() { scene.add_nodes(List.filled_by(scene.solids.size, at => at)) }
  scene
}

// Boxes these solids, and then splits them where the two halves' boxes come out smallest.
fn Scene.add_nodes(edit self, members: [Int]) {
  (low, high) = @bounds_of(members)
  at = @nodes.size
  @nodes.push(Node {
    low,
    high,
    solid: if members.size == 1 { members[0] } else { none },
    end: at + 1,
  })

  if members.size == 1 { return }

  var best = copy members, best_cut = 1, lowest_cost = F32.infinity()
  for axis in 0..3 {
    order = members.sorted_by(member => @solids[member].bounds().1.component(axis))
    for cut in 1..order.size {
      cost = @cost_of(order[..cut]) + @cost_of(order[cut..])
      if cost < lowest_cost { (best, best_cut, lowest_cost) = (order, cut, cost) }
    }
  }

  @add_nodes(best[..best_cut])
  @add_nodes(best[best_cut..])
  @nodes[at].end = @nodes.size
}

fn Scene.bounds_of(self, members: [Int]) -> (Vec3, Vec3) {
  var bounds = @solids[members[0]].bounds()
  for member in members {
    (low, high) = @solids[member].bounds()
    bounds = (bounds.0.min(low), bounds.1.max(high))
  }

  bounds
}

// The chance that a ray meets a box goes with the box's surface.
fn Scene.cost_of(self, members: [Int]) -> F32 {
  (low, high) = @bounds_of(members)
  size = high - low
  (size.x * size.y + size.y * size.z + size.z * size.x) * F32(members.size)
}

// The nearest thing that the ray meets within `reach`.
pub fn Scene.hit(self, ray: Ray, reach: F32 = F32.infinity()) -> Hit? {
  inverse = vec3(1, 1, 1) / ray.direction
  var nearest: Hit? = none, limit = reach, at = 0
  while at < @nodes.size {
    node = @nodes[at]
    (to_low, to_high) = ((node.low - ray.origin) * inverse, (node.high - ray.origin) * inverse)
    (near, far) = (to_low.min(to_high), to_low.max(to_high))
    if max(max(near.x, near.y), max(near.z, 0)) > min(min(far.x, far.y), min(far.z, limit)) {
      at = node.end
      continue
    }

    if node.solid is some(index) and @solids[index].hit(ray) is some(hit) and hit.distance < limit {
      (nearest, limit) = (hit, hit.distance)
    }

    at += 1
  }

  nearest
}
