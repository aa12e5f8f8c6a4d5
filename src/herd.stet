// Invents a herd from a seed.
import parallel
import random
import ./animal { Animal, Design }
import ./hand { Hand }
import ./palette { Chalk, Palette }
import ./species { Species }

pub const smallest = 5
pub const largest = 7

// No two animals share a species, which names their sheets, or a coat, which tells their tracks
// apart.
spec fn are_all_different(herd: [Design]) -> Bool {
  every i in 0..herd.size {
    every j in 0..i {
      herd[i].species != herd[j].species and herd[i].palette.coat != herd[j].palette.coat
    }
  }
}

pub fn designs(seed: Int) -> List<Design> {
  claim 5 <= result.size <= 7
  claim are_all_different(result)

  var rng = random.new(seed), herd = List<Design>()
  size = rng.between(smallest, largest)
  coats = rng.sample(Chalk.all, size)
  kinds = rng.sample(Species.all, size)
  for at, species in kinds {
    invariant herd.size == at
    invariant every i in 0..at {
      herd[i].species == kinds[i] and herd[i].palette.coat == coats[i]
    }

    fates = species.fates()
    fate = fates[rng.below(fates.size)]

    // Neighbours on the colour wheel are too alike to make a trim.
    trim = Chalk.all[(Int(coats[at]) + rng.between(2, Chalk.all.size - 2)) % Chalk.all.size]
    palette = Palette { coat: coats[at], trim }
    herd.push(Design { species, fate, hand: Hand.invent(edit rng), palette })
  }

  herd
}

pub fn invent(seed: Int) -> List<Animal> uses nothing {
  claim 5 <= result.size <= 7
  claim are_all_different(result.map(animal => animal.design))

  parallel.map(designs(seed), design => Animal(design))
}
