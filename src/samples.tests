// Animals for tests to look at.
import random
import ./animal { Animal, Design }
import ./choice { Choice }
import ./hand { Hand }
import ./herd
import ./palette { Palette }
import ./species { Ending, Species }

// Every sample has a mint coat and red trim.
pub fn sample_design(species: Species, ending: Ending, hand: Hand) -> Design {
  Design { species, ending, hand, palette: Palette { coat: :mint, trim: :red } }
}

// The seed only picks the hand.
pub fn sample_animal(species: Species, ending: Ending, seed: Int) -> Animal {
  var rng = random.new(seed)
  Animal(sample_design(species, ending, Hand.invent(edit rng)))
}

// For a test in which any ending and hand will do.
pub fn sample_of(species: Species) -> Animal { sample_animal(species, species.endings()[0], 1) }

// The herd that the command gives for this seed and list.
pub fn animals_listed(seed: Int, list: Str) -> List<Animal> {
  herd.invent(seed, Choice.parse(list))
}
