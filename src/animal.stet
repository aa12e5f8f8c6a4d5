// An animal's whole walk, as a stage for each row of its sheet.
import ./anatomy { Anatomy, Pose }
import ./figure { Figure }
import ./hand { Hand, full_gaze }
import ./ledger { Footprint, Ledger }
import ./palette { Palette }
import ./species { Ending, Species }
import ./sprite { Sprite }

pub const frames_per_stage = 12

pub type Stage {
  pub readonly caption: Text,
  pub readonly ledger: Ledger,  // with every footprint since the animal set off
  pub readonly frames: List<Sprite>,
}
  // The ledger isn't just bookkeeping: every frame shows exactly the chalk that's left.
  claim every frame in @frames { frame.grains.size == @ledger.left }
  claim @frames.size == frames_per_stage

fn Stage.new(caption: Str, ledger: Ledger, figure_at: fn(Int) -> Figure) -> Stage {
  claim result.ledger == ledger

  var frames = List<Sprite>()
  for frame in 0..frames_per_stage { frames.push(figure_at(frame).draw(ledger.left)) }
  Stage { caption, ledger, frames }
}

// All that's decided about an animal before it moves.
pub data Design { species: Species, ending: Ending, hand: Hand, palette: Palette }

// Such as "Horse, revised".
pub fn Design.label(self) -> Text { "{@species.title}, {@ending.status}" }

pub type Animal { pub readonly design: Design, pub readonly stages: List<Stage> }
  // It begins with no footprints, and every stage accounts for the chalk that it had then.
  claim @stages.size >= 2 and @stages[0].ledger.footprints.is_empty()
  claim every stage in @stages { stage.ledger.start == @stages[0].ledger.left }
  // Each stage is smaller than the one before.
  claim every i in 1..@stages.size { @stages[i].ledger.left < @stages[i - 1].ledger.left }
  // Footprints stay where they were made: each stage has those of the one before, and then more.
  claim every i in 1..@stages.size { walked_on(@stages[i - 1].ledger, @stages[i].ledger) }

spec fn walked_on(earlier: Ledger, later: Ledger) -> Bool {
  earlier.footprints.is_prefix_of(later.footprints)
    and earlier.footprints.size < later.footprints.size
}

// Besides what it gives up, an animal shrinks all over by this much at each stage.
const wear: F32 = 0.035

// The first stage isn't a loop. The animal peels itself up, and then its gaze rises and falls.
const peeling_frames = 5
const gazes: [F32] = [0, 0.35, 0.75, 1, 0.9, 0.4, 0]

pub fn Animal.new(design: Design) -> Animal {
  claim identical(result.design, design)

  Design { ending, hand, .. } = design
  scale = hand.scale_for(ending.whole)
  standing = hand.figure(ending.whole, scale, Pose {})
  opening = Stage("Peels itself upright, considers the sky", Ledger(standing.area()), frame => {
    if frame < peeling_frames { return standing.peeled(F32(frame) / peeling_frames) }
    hand.figure(ending.whole, scale, Pose { gaze: full_gaze * gazes[frame - peeling_frames] })
  })

  setting_off = opening.next("Sets off", hand, ending.whole, scale * (1 - wear))
  var stages: List<Stage> = [opening, setting_off]
  for at, sacrifice in ending.sacrifices {
    worn = scale * (1 - wear * F32(at + 2))
    stages.push(
      stages[stages.size - 1].next("Gives up {sacrifice.what}", hand, sacrifice.after, worn)
    )
  }

  Animal { design, stages }
}

fn trim_in(drawn: Sprite) -> Int { drawn.grains.count(grain => grain.mark.stick == :trim) }

// Walks until there's only enough chalk for the next anatomy, and draws that one's walking loop.
fn Stage.next(self, caption: Str, hand: Hand, anatomy: Anatomy, scale: F32) -> Stage {
  claim result.ledger.start == @ledger.start and result.ledger.left < @ledger.left
  claim walked_on(@ledger, result.ledger)

  standing = hand.figure(anatomy, scale, Pose {})
  needed = standing.area()
  var ledger = @ledger

  // Trim that has gone, such as a mane, is left in its own colour if it makes a whole print.
  in_trim = Footprint.of(anatomy.feet, :trim)
  lost_trim = trim_in(@frames[frames_per_stage - 1]) - trim_in(standing.draw(needed))
  if lost_trim >= in_trim.pixels.size { ledger.walk(in_trim, max(needed, ledger.left - lost_trim)) }
  ledger.walk(Footprint.of(anatomy.feet, :coat), needed)

  Stage(caption, ledger, frame => {
    hand.figure(anatomy, scale, Pose { stride: F32(frame) / frames_per_stage })
  })
}

pub fn Animal.arrival(self) -> read Stage { @stages[@stages.size - 1] }
