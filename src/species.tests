import ./anatomy { Pose }

test "every sacrifice saves chalk" {
  for fate in each(Species.all).fates() {
    var chalk = fate.whole.figure(Pose {}).area()
    for sacrifice in fate.sacrifices {
      left = sacrifice.after.figure(Pose {}).area()
      expect left < chalk
      chalk = left
    }
  }
}

test "every fate has four sacrifices and an ending" {
  fates = each(Species.all).fates()
  expect fates.size > 0
  for fate in fates {
    expect fate.sacrifices.size == 4 and not fate.passes_for.is_empty()
  }
}

test "the elephant gives up its ears, then its trunk, and continues as a serviceable pig" {
  for fate in Species.elephant.fates() {
    expect fate.sacrifices[0].what == "its ears" and fate.sacrifices[0].after.ears != :fans
    expect fate.sacrifices[1].what == "its trunk" and fate.sacrifices[1].after.face == :snout
    expect fate.passes_for == "a serviceable pig"
  }
}

test "an ending is a word of what the animal passes for" {
  for fate in each(Species.all).fates() {
    expect fate.passes_for.replace(",", "").words().has(fate.ending)
  }
}
