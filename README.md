# Chalk Animals Leaving

Rain is forecast, and the pavement drawings are relocating. Give this command a seed and it invents
a herd of five to seven children's chalk animals. Walking uses chalk, so the elephant gives up its
ears, then its trunk, and continues as a serviceable pig.

    stet build -o tmp/chalk-animals
    tmp/chalk-animals 2                              # saves the pictures in herd/2/
    tmp/chalk-animals 17 --out tmp/zoo --width 900   # another folder, and a smaller model

It takes a few seconds, and then lists what it saved:

    camel.ppm        Camel, levelled. Now a sheep, near enough, with 905 of 2741 pixels left after 54 footprints
    horse.ppm        Horse, revised. Now a dachshund, broadly, with 863 of 2535 pixels left after 58 footprints
    ...
    migration.ppm    The whole migration, as an architect's model

Every picture is saved before anything is printed, so it's safe to pipe the listing to `head` or `grep`.

The seed chooses among ten species and sixteen ways of wearing out, and also the colours, the
child's sense of proportion and the routes.

`-w` or `--width` sets the width of migration.ppm, from 60 to 6000 pixels. It's 2100 unless you choose.
Its labels need a width of about 900 to be read.

## Choosing the herd
    tmp/chalk-animals 2 --animals giraffe:duck:yellow,horse,lion:41   # saves in herd/2-chosen/
    tmp/chalk-animals --choices                                       # lists the words

`-a` or `--animals` takes one to seven entries, joined by commas. An entry is a species, and then any
of these, in any order, each after a colon. Words are lower case.

| Part | Example | What it does |
|-|-|-|
| An ending | `giraffe:duck` | Chooses what it arrives as. Its proportions and colours stay. |
| A coat | `giraffe:yellow` | Changes only its colours. The trim moves round the coats as far as the coat does. |
| A seed | `lion:41` | Takes that seed's lion, and not SEED's. |

Every seed has one animal of each species, which is the one in its usual herd if that has one. The
same seed, species, ending, coat and background give the same sheet in any company. SEED also
decides the routes.

No two animals share a species or a coat. Named coats are given out first. Then, in the list's order,
the others keep their own if it's free, and any that are left take the next free one in the order of
`--choices`. So name a coat if it mustn't change when the herd does.

Every list for a SEED saves in the same folder, so a second list replaces the first one's pictures of
the same names, without asking, and leaves the others. After `2 -a horse:goose,lion` and then
`2 -a horse:41,stag`, the goose is gone, and lion.ppm sits beside a model that has no lion. To keep
both, give each list its own folder with `--out`.

A wrong list exits with 2, says what's wrong, and saves nothing.

## Choosing the background
    tmp/chalk-animals 2 --background c8c4b8            # pale concrete
    tmp/chalk-animals 2 -a lion,horse -b '#1B3A2A'     # the shell needs quotes round a #

`-b` or `--background` takes six hexadecimal digits, in either case, with or without one `#` in front.
Every sheet has exactly that background, and it shows through dust, lightly pressed chalk and
footprints. So give it your game's pavement, and the animals won't bring a dark halo with them.
Captions are dark on a light background. The animals, the listing and migration.ppm don't change, and
nor does the folder, so use `--out` to keep sheets on two backgrounds.

Chalk that would be exactly the background's colour is moved by one level of blue. So a white sheep
on `ffffff` is `fffffe`, which you can't see on the sheet, but is all there when it's cut out. Cut
out only the exact colour, with no tolerance.

An animal can be hard to see on a background that's close to its chalk, so there's a warning for that:

    chalk-animals: camel.ppm: the animal is hard to see on this background. Try another background or coat

- One of an animal's pixels is hard to see if, as saved, its red, green and blue are each within 16
  levels of the background's. Exactly 16 counts.
- A sheet gets a warning if, in any frame of its five walking rows, more than a quarter of the animal's
  pixels are hard to see. The top row, footprints and captions don't count. So a smaller part, such as a
  white horn, can still be lost without a warning.
- There's one line on standard error for each such sheet that was saved, in the listing's order. It
  changes neither what's saved and listed nor the exit code. The usual background never warns.

A wrong colour exits with 2, says what's wanted, and saves nothing.

## The pictures
**A sheet** is a grid of 16 by 6 cells, each 128 by 96 pixels. Its background is `#33363d` unless
you choose another. No chalk has that colour, so a game can treat it as transparent. Animals face
right, and stand on row 91 of a cell.

| Rows | Columns 1 to 12 | 13 and 14 | 15 and 16 |
|-|-|-|-|
| 1 | It peels itself upright and considers the sky. Play this once. | | A caption |
| 2 | It sets off, in a walking loop. | Its footprints so far | A caption |
| 3 to 6 | A walking loop after each of four sacrifices. | Its footprints so far | A caption |

Count the pixels of any frame, add those of the footprints beside it, and you get the same number.

Footprints are the colour of the coat, or of the trim, which is the second colour that manes and spots
have. A row adds prints of the trim's colour if, and only if, it has lost at least one print's worth of
trim:
- What's lost is the pixels of trim in the last frame of the row above, less those that this row's
  animal would have if it stood still, which is a pose that the sheet doesn't show. So trim that
  shrinks with the animal counts as lost, and new trim, such as a cat's stripes, counts against that.
- A print has the shape of this row's feet. It's 19 pixels for webs, 22 for paws, 26 for stumps such as
  an elephant's, and 34 for hooves.

So a mane leaves many prints, and a tassel may leave none. With `1369 -a lion:cat`, row 5 loses 21
pixels of trim, and all its new prints are the colour of the coat.

**migration.ppm** is the architect's model. Each track has every one of that animal's footprints. It
runs from a pencil outline of the original drawing, past the animal as it set off, to a labelled
arrival under the bench. The arrivals stand from left to right in the order that they're listed. In a
herd of one to four, all five walking stages stand along each track.

## What's proved, and what's tested
**Proved,** of the pixels of every sheet that the program finishes drawing, in any palette and on any
background:
- The pixels of any frame, plus those of the footprints beside it, equal those of the first frame.
- Each frame has fewer pixels than the one above it, and every footprint costs chalk.
- Every frame is in one piece, joined side to side, and doesn't touch the edge of its cell. All the
  rest of its cell is background, and no chalk has the background's colour.
- Every frame has its whole eye: 4 pixels of pupil in 22 of white chalk.
- Each row has the footprints of the row above, in the same places, and at least one more. Every
  footprint is whole, and none covers another.
- The background shows through chalk by a fixed share for each pressure, which NOTES.md lists, and not
  at all through hard chalk or a pupil. The one exception is a pixel that would then match the
  background, which is moved by one level of blue.

**Proved,** of every herd:
- No two animals share a species or a coat, and a usual herd has five to seven.
- A chosen herd has an animal for each entry, in order, with the species, ending and coat that the
  entry names. Which coat it gets if none is named is only tested.
- Whatever its company, a chosen animal has the proportions of its seed's animal of that species, and
  its ending too if none is named. Its trim stays the same number of places round from its coat.
- A seed's animal of a species is the one in its usual herd, if that has one. Listing just a usual
  herd's species, in order, gives those very animals. That a run with no list draws this same usual
  herd is only tested.
- Unless saving fails, every animal's sheet is saved as a PPM of exactly its pixels, and so is the
  model. The model is drawn from the seed, the herd and the width alone, so the background has no part
  in it.

**Proved,** of every run:
- Nothing is printed, on standard output or standard error, until the last save is over.
- A picture that can't be saved makes the run write a line to standard error and exit with 1. No message
  comes after a kind of print that a closed pipe would end.
- A sheet is warned of if, and only if, it was saved and the check of its own pixels finds it hard to
  see. That this check follows the rule above is only tested.
- No chalk, in any palette and at any pressure, is close enough to the usual background for that check
  to count it as hard to see.

**Where the proofs stop.** They don't cover:
- How the command line is read and handed on, where a file is saved, the words and order of what's
  printed, or any other exit code.
- What shape the chalk makes, which colour a stick has, or how hard each pixel is pressed, such as
  which are dust.
- That a sheet has six rows, or anything about its captions except that they stay out of the frames
  and footprints.
- What migration.ppm shows.
- That the program always finishes.

**Checked as the program runs,** which stops if one is false: that an animal's chalk, its eye and its
footprints fit their cells, that it can afford its next footprint, that a track stays on the
pavement, that a coat is free, and that the alphabet has every letter that's written. No seed is known
to fail these.

**Only tested:**
- Loops are smooth, keep a foot on the ground and walk forward. Captions tell the right story, and
  their numbers are those of the pixels beside them. This is read from the sheets of all sixteen
  fates, and of generated seeds.
- No frame leaves off a thin part, such as a whisker or a tail. This is tried on generated animals.
- Lost trim leaves prints of its own colour just when "The pictures" says. This is tried on every row of
  all sixteen endings, and on generated animals. Prints have the shape of the feet.
- The files have the right names, and the pixels that the listing says they have. One that can't be
  saved is reported.
- In the finished model, every animal has its own track that ends under the bench, and an arrival
  with the right label. This is read from the pictures of two usual herds and two chosen ones. For
  others, the tests look only at the plan: that routes end under the bench, and that labels don't
  collide.
- In a herd of one to four, no stage hides any of another. Each stage is allowed a box. Generated
  animals are tested to fit their boxes, and generated routes to keep the boxes apart.
- A list is read as it's written, and a wrong one is refused with nothing saved.
- A colour is read as it's written and reaches every sheet, and a wrong one is refused with nothing
  saved. It changes no file's name and no line of the listing.
- Warnings follow the rule, one to a sheet and in order. This is tried on made-up sheets at the rule's
  edges, and read from the saved files of generated seeds and backgrounds.
- With `head`, `grep -q` or a pipe that has already closed, the pictures are the same bytes. A warning
  and a failed save still reach standard error when standard output has closed.
- A caption's inks have a contrast of at least 4 to 1 with the background. This is tried on every grey
  and on 140,000 other colours.
- An animal that loses its coat takes the right one in its place, and the animals that aren't in a
  usual herd have the usual variety.
- An ending leaves a sheet's top row alone, and a coat changes no shape or count.
- Three usual herds' pictures and lines match recorded checksums, and one does with `-b 33363d` too.
- A seed gives the same bytes twice. The compiler also checks that the code that invents and draws
  can't read a clock, a file or an unseeded random number.

Whether it's a duck is a matter of opinion.
