# Chalk Animals Leaving

Rain is forecast, and the pavement drawings are relocating. Give this command a seed and it invents
a herd of five to seven children's chalk animals. Walking uses chalk, so the elephant gives up its
ears, then its trunk, and continues as a serviceable pig.

    stet build -o tmp/chalk-animals
    tmp/chalk-animals 2                              # saves the pictures in herd/2/
    tmp/chalk-animals 17 --out tmp/zoo --width 900   # another folder, and a smaller model

It takes a few seconds, and lists what it saves:

    camel.ppm        Camel, levelled. Now a sheep, near enough, with 905 of 2741 pixels left after 54 footprints
    horse.ppm        Horse, revised. Now a dachshund, broadly, with 863 of 2535 pixels left after 58 footprints
    ...
    migration.ppm    The whole migration, as an architect's model

The seed chooses among ten species and sixteen ways of wearing out, and also the colours, the
child's sense of proportion and the routes.

## The pictures
**A sheet** is a grid of 16 by 6 cells, each 128 by 96 pixels. Its background is `#33363d`, which no
chalk uses, so a game can treat it as transparent. Animals face right, and stand on row 91 of a cell.

| Rows | Columns 1 to 12 | 13 and 14 | 15 and 16 |
|-|-|-|-|
| 1 | It peels itself upright and considers the sky. Play this once. | | A caption |
| 2 | It sets off, in a walking loop. | Its footprints so far | A caption |
| 3 to 6 | A walking loop after each of four sacrifices. | Its footprints so far | A caption |

Count the pixels of any frame, add those of the footprints beside it, and you get the same number.

**migration.ppm** is the architect's model. Each track has every one of that animal's footprints. It
runs from a pencil outline of the original drawing, past the animal as it set off, to a labelled
arrival under the bench.

## What's proved, and what's tested
Proved, of every animal that the program finishes making:
- The pixels of each frame, plus those of the footprints so far, equal what the animal started with.
- Every footprint costs chalk, and each stage has fewer pixels than the one before.
- Every frame is in one piece, joined side to side, and has at least one pixel of pupil.
- No frame touches the edge of its cell, or has two pixels in the same place.

Only tested: that the frames and footprints are copied faithfully to the sheet, where the tests count
the pixels again; that the whole eye is there; that the loops are smooth and keep a foot on the
ground; that a seed repeats; and everything about the model, including that tracks end under the
bench and labels don't collide. That an animal and its footprints fit their cells is tested, and is
checked again as the program runs. Whether it's a duck is a matter of opinion.
