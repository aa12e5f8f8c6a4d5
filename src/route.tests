import ./layout { largest_herd }
import ./street { bystander, pavement_size }

type HerdSize = Int where 1 <= it <= largest_herd

fn routes_for(seed: Int, count: Int) -> List<Route> {
  var rng = random.new(seed)
  plan(count, edit rng)
}

fn is_sheltered(point: Vec2) -> Bool {
  shelter_low.x < point.x < shelter_high.x and shelter_low.y < point.y < shelter_high.y
}

test "every route leads from the open to a place of its own under the bench" (
  seed: Int,
  count: HerdSize,
) {
  routes = routes_for(seed, count)
  expect routes.size == count
  for route in routes {
    expect not is_sheltered(route.at(0)) and is_sheltered(route.at(1))
  }

  for at in 1..count { expect routes[at].at(1).x - routes[at - 1].at(1).x > 65 }
}

test "nobody steps off the pavement, or into the bench or the bystander" (
  seed: Int,
  count: HerdSize,
) {
  obstacles = [
    shelter_low + vec2(-6, 10),
    vec2(shelter_high.x + 6, shelter_low.y + 10),
    bystander.xy(),
  ]
  for route in routes_for(seed, count) {
    for point in route.path {
      expect 10 < point.x < pavement_size.x - 10 and 10 < point.y < pavement_size.y - 10
      expect obstacles.all(obstacle => (point - obstacle).length() > 20)
    }
  }
}

test "equal shares of a route are equally long" {
  route = each(routes_for(3, each(1, 4, 6)))
  stride = (route.at(0.02) - route.at(0)).length()
  for step in 1..50 {
    share = F32(step) / 50
    expect ((route.at(share + 0.02) - route.at(share)).length() / stride - 1).abs() < 0.03
  }
}
