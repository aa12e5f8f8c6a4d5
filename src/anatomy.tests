const pony = Anatomy {
  body: vec2(18, 10),
  leg_length: 20,
  leg_width: 2,
  neck_length: 18,
  neck_angle: 55,
  neck_width: 4,
  head: 7,
}

test "a walk ends where it began" {
  walker = Anatomy { ..pony, legs: each(Legs.all), feet: each(Feet.all), tail: :flowing }
  (first, again) = (walker.figure(Pose { stride: 0 }), walker.figure(Pose { stride: 1 }))
  expect first.draw(900) == again.draw(900)
}

test "a planted foot slides back at a steady speed, and a lifted one clears the ground" {
  for frame in 0..7 {
    (now, next) = (foot_offset(F32(frame) / 12, 7), foot_offset(F32(frame + 1) / 12, 7))
    expect now.y == 0 and (now.x - next.x - 2).abs() < 0.001
  }

  for frame in 8..12 { expect foot_offset(F32(frame) / 12, 7).y > 1 }
}

test "a foot is on the ground all through a walk" {
  walker = Anatomy { ..pony, legs: each(Legs.all) }
  posed = walker.figure(Pose { stride: F32(each(0..12)) / 12 })
  expect posed.draw(posed.area()).grains.any(grain => grain.spot.y == 91)
}

test "looking at the sky lifts the eye" {
  expect pony.figure(Pose { gaze: 0.7 }).eye.y > pony.figure(Pose {}).eye.y
}

fn chalk_for(anatomy: Anatomy) -> Int { anatomy.figure(Pose {}).area() }

test "everything on a head takes chalk, so giving it up saves some" {
  bare = chalk_for(pony)
  for ears in Ears.all { expect chalk_for(Anatomy { ..pony, ears }) > bare }
  for horns in Horns.all { expect chalk_for(Anatomy { ..pony, horns }) > bare }
  for mane in Mane.all { expect chalk_for(Anatomy { ..pony, mane }) > bare }
  for face in [Face.muzzle(1), :jaws(3), :trunk, :snout, :whiskers, :pointed, :bill, :beak] {
    expect chalk_for(Anatomy { ..pony, face }) > bare
  }
}

test "every tail takes chalk, and so does everything on a back but a folded wing" {
  bare = chalk_for(pony)
  for tail in [Tail.tuft, :curl, :flowing, :upright, :puff, :perky, :heavy(1), :fan(2)] {
    expect chalk_for(Anatomy { ..pony, tail }) > bare
  }

  for back in Back.all {
    expect (chalk_for(Anatomy { ..pony, back }) > bare) == (back != :wing)
  }
}

test "markings are in the trim colour, and don't change the outline" {
  marked = Anatomy { ..pony, markings: each(Markings.all) }
  expect chalk_for(marked) == chalk_for(pony)
  expect marked.figure(Pose {}).draw(900).grains.count(grain => grain.mark.stick == :trim) > 50
}
