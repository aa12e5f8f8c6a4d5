import ./anatomy { Pose }

test "every sacrifice saves chalk" {
  for ending in each(Species.all).endings() {
    var chalk = ending.whole.figure(Pose {}).area()
    for sacrifice in ending.sacrifices {
      left = sacrifice.after.figure(Pose {}).area()
      expect left < chalk
      chalk = left
    }
  }
}

test "every ending has four sacrifices and something to pass for" {
  endings = each(Species.all).endings()
  expect endings.size > 0
  for ending in endings {
    expect ending.sacrifices.size == 4 and not ending.passes_for.is_empty()
  }
}

test "the elephant gives up its ears, then its trunk, and continues as a serviceable pig" {
  for ending in Species.elephant.endings() {
    expect ending.sacrifices[0].what == "its ears" and ending.sacrifices[0].after.ears != :fans
    expect ending.sacrifices[1].what == "its trunk" and ending.sacrifices[1].after.face == :snout
    expect ending.passes_for == "a serviceable pig"
  }
}

test "an ending is named by a word of what the animal passes for" {
  for ending in each(Species.all).endings() {
    expect ending.passes_for.replace(",", "").words().has(ending.word)
  }
}
