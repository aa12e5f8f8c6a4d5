// Invents a herd from a seed.
import parallel
import random { Rng }
import ./animal { Animal, Design }
import ./hand { Hand }
import ./palette { Chalk, Palette }
import ./species { Species }

pub const smallest = 5
pub const largest = 7

// No two animals share a species, which names their sheets, or a coat, which tells their tracks
// apart.
spec fn are_all_different(herd: [Design]) -> Bool {
  every i in 0..herd.size {
    every j in 0..i {
      herd[i].species != herd[j].species and herd[i].palette.coat != herd[j].palette.coat
    }
  }
}

pub fn designs(seed: Int) -> List<Design> {
  claim 5 <= result.size <= 7
  claim are_all_different(result)

  var rng = random.new(seed), herd = List<Design>()
  size = rng.between(smallest, largest)
  coats = rng.sample(Chalk.all, size)
  kinds = rng.sample(Species.all, size)
  for at, species in kinds {
    invariant herd.size == at
    invariant every i in 0..at {
      herd[i].species == kinds[i] and herd[i].palette.coat == coats[i]
    }

    herd.push(invent_design(species, coats[at], edit rng))
  }

  herd
}

fn invent_design(species: Species, coat: Chalk, edit rng: Rng) -> Design {
  claim result.species == species and result.palette.coat == coat

  fates = species.fates()
  fate = fates[rng.below(fates.size)]

  // Neighbours on the colour wheel are too alike to make a trim.
  trim = coat.turned(rng.between(2, Chalk.all.size - 2))
  Design { species, fate, hand: Hand.invent(edit rng), palette: Palette { coat, trim } }
}

// The seed's one animal of this species, which is that of its usual herd if the herd has one.
fn design_of(seed: Int, species: Species) -> Design {
  claim result.species == species
  claim every usual in designs(seed) {
    if usual.species == species { identical(result, usual) }
  }

  if designs(seed).first_where(usual => usual.species == species) is some(usual) { return usual }

  // Stream 0 is the usual herd's, and stream 1 is the routes'.
  var rng = random.stream(seed, 2 + Int(species))
  coat = Chalk.all[rng.below(Chalk.all.size)]
  invent_design(species, coat, edit rng)
}

pub fn invent(seed: Int) -> List<Animal> uses nothing {
  claim 5 <= result.size <= 7
  claim are_all_different(result.map(animal => animal.design))

  parallel.map(designs(seed), design => Animal(design))
}
