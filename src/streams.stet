// A seed's streams of random numbers. Each job has its own, so that none can disturb another.
import random { Rng }
import ./species { Species }

pub type Stream =
  | usual_herd
  | routes
  | absentee(Species)  // an animal that isn't in the usual herd

// Changing one of these numbers would change every seed's pictures.
fn Stream.number(self) -> Int {
  match self {
    :usual_herd => 0
    :routes => 1
    :absentee(species) => 2 + Int(species)
  }
}

// No two jobs share a stream.
claim every a: Stream {
  every b: Stream { a == b or a.number() != b.number() }
}

pub fn start(seed: Int, stream: Stream) -> Rng { random.stream(seed, stream.number()) }
