import random

fn owning(own: Chalk) -> Request { Request { named: none, own } }

test "a named coat is given out first, even to the last in the list" {
  expect give_out([owning(:red), Request { named: :red, own: :blue }]) == [:orange, :red]
}

test "an animal with a named coat leaves its own free" {
  expect give_out([Request { named: :mint, own: :red }, owning(:red)]) == [:mint, :red]
}

test "an animal that has to change doesn't take a later animal's own coat" {
  expect give_out([owning(:red), owning(:red), owning(:orange)]) == [:red, :yellow, :orange]
}

test "seven of one coat go round from violet to pink" {
  expect give_out(List.filled(7, owning(:blue)))
    == [:blue, :violet, :pink, :red, :orange, :yellow, :green]
}

// The rule as its owner put it, in three rounds.
fn in_three_rounds(requests: [Request]) -> List<Chalk?> {
  var coats = requests.map(request => request.named)
  for at, request in requests {
    if coats[at] is none and not coats.has(request.own) { coats[at] = request.own }
  }

  wheel: List<Chalk> = [:pink, :red, :orange, :yellow, :green, :mint, :blue, :violet]
  for at, request in requests {
    own = wheel.find(request.own) else panic("every coat is on the wheel")
    free = (wheel[own + 1..] + wheel[..own]).filter(coat => not coats.has(coat))
    if coats[at] is none { coats[at] = free[0] }
  }

  coats
}

test "any herd's coats are those that the three rounds give" (seed: Int) {
  var rng = random.new(seed)
  for size in 1..=7 {
    requests = rng.sample(Chalk.all, size).map(coat => Request {
      named: if rng.chance(0.3) { coat } else { none },
      own: Chalk.all[rng.below(8)],
    })

    for at, coat in give_out(requests) { expect in_three_rounds(requests)[at] == coat }
  }
}
