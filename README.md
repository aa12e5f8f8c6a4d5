# Chalk Animals Leaving

Rain is forecast, and the pavement drawings are relocating. Give this command a seed and it invents
a herd of five to seven children's chalk animals. Walking uses chalk, so the elephant gives up its
ears, then its trunk, and continues as a serviceable pig.

    stet build -o tmp/chalk-animals
    tmp/chalk-animals 2                              # saves the pictures in herd/2/
    tmp/chalk-animals 17 --out tmp/zoo --width 900   # another folder, and a smaller model

It takes a few seconds, and lists what it saves:

    camel.ppm        Camel, levelled. Now a sheep, near enough, with 905 of 2741 pixels left after 54 footprints
    horse.ppm        Horse, revised. Now a dachshund, broadly, with 863 of 2535 pixels left after 58 footprints
    ...
    migration.ppm    The whole migration, as an architect's model

The seed chooses among ten species and sixteen ways of wearing out, and also the colours, the
child's sense of proportion and the routes.

## The pictures
**A sheet** is a grid of 16 by 6 cells, each 128 by 96 pixels. Its background is `#33363d`, which no
chalk uses, so a game can treat it as transparent. Animals face right, and stand on row 91 of a cell.

| Rows | Columns 1 to 12 | 13 and 14 | 15 and 16 |
|-|-|-|-|
| 1 | It peels itself upright and considers the sky. Play this once. | | A caption |
| 2 | It sets off, in a walking loop. | Its footprints so far | A caption |
| 3 to 6 | A walking loop after each of four sacrifices. | Its footprints so far | A caption |

Count the pixels of any frame, add those of the footprints beside it, and you get the same number.

**migration.ppm** is the architect's model. Each track has every one of that animal's footprints. It
runs from a pencil outline of the original drawing, past the animal as it set off, to a labelled
arrival under the bench.

## What's proved, and what's tested
**Proved,** of the pixels of every sheet that the program finishes drawing, in any palette:
- The pixels of any frame, plus those of the footprints beside it, equal those of the first frame.
- Each frame has fewer pixels than the one above it, and every footprint costs chalk.
- Every frame is in one piece, joined side to side, and doesn't touch the edge of its cell. All the
  rest of its cell is background, and no chalk has the background's colour.
- Every frame has its whole eye: 4 pixels of pupil in 22 of white chalk.
- Each row has the footprints of the row above, in the same places, and at least one more. Every
  footprint is whole, and none covers another.

It's also proved that a herd has five to seven animals, of different species and coats, and that a
run which succeeds has saved each one's sheet as a PPM of exactly those pixels.

**Where the proofs stop.** They don't say what shape the chalk makes, which colour a stick has, that
a sheet has six rows, or where a file is saved and what's printed about it. They say nothing about
the captions, except that those stay out of the frames and footprints, and nothing about
migration.ppm. Nor do they say that the program always finishes.

**Checked as the program runs,** which stops if one is false: that an animal's chalk, its eye and its
footprints fit their cells, that it can afford its next footprint, that a track stays on the
pavement, and that the alphabet has every letter that's written. No seed is known to fail these.

**Only tested:**
- Loops are smooth, keep a foot on the ground and walk forward. Captions tell the right story, and
  their numbers are those of the pixels beside them. This is read from the sheets of all sixteen
  fates, and of generated seeds.
- No frame leaves off a thin part, such as a whisker or a tail. This is tried on generated animals.
- Lost trim leaves prints of its own colour, and prints have the shape of the feet.
- The files have the right names, and the pixels that the listing says they have. One that can't be
  saved is reported.
- In the finished model, every animal has its own track that ends under the bench, and an arrival
  with the right label. This is read from the pictures of two seeds. For generated seeds, the tests
  look only at the plan: that routes end under the bench, and that labels don't collide.
- A seed gives the same bytes twice. The compiler also checks that the code that invents and draws
  can't read a clock, a file or an unseeded random number.

Whether it's a duck is a matter of opinion.
