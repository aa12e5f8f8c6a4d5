# Chalk Animals Leaving

Rain is forecast, and the pavement drawings are relocating. This command makes sprites for games.
Give it a seed, which is any whole number, and it invents a herd of five to seven children's chalk
animals. Walking uses chalk, so the elephant gives up its ears, then its trunk, and continues as a
serviceable pig. There are ten species, and sixteen such endings among them.

It saves an animation sheet for each animal, and one picture of the whole migration as an
architect's model. The pictures are PPM files, a plain format that GIMP and ImageMagick can open and
convert. A game cuts a sheet into frames, treats its background colour as transparent, and plays a
row of frames as a loop. Each row shows the animal more worn than the row above.

## Making a herd
Build the program with the Stet toolchain, and give it a seed:

    stet build -o tmp/chalk-animals
    tmp/chalk-animals 2

It takes a few seconds to save the pictures in herd/2/, and then lists them:

    camel.ppm        Camel, levelled. Now a sheep, near enough, with 905 of 2741 pixels left after 54 footprints
    horse.ppm        Horse, revised. Now a dachshund, broadly, with 863 of 2535 pixels left after 58 footprints
    elephant.ppm     Elephant, abridged. Now a serviceable pig, with 1008 of 2734 pixels left after 59 footprints
    peacock.ppm      Peacock, value-engineered. Now an ordinary hen, with 599 of 3031 pixels left after 128 footprints
    lion.ppm         Lion, not to scale. Now a confident mouse, with 720 of 3052 pixels left after 106 footprints
    migration.ppm    The whole migration, as an architect's model

This is seed 2's usual herd. The seed decides the species, their endings and colours, the child's
sense of proportion and the routes, so the same seed always gives the same pictures.

## The pictures
### A sheet
A sheet is a grid of 16 by 6 cells, each 128 by 96 pixels. Its background is `#33363d` unless you
choose another. No chalk has the background's colour, so a game should cut out exactly that colour,
with no tolerance. Animals face right, and stand on row 91 of a cell's pixels, where the top one is 0.

| Rows | Columns 1 to 12 | 13 and 14 | 15 and 16 |
|-|-|-|-|
| 1 | It peels itself upright and considers the sky. Play this once. | | A caption |
| 2 | It sets off, in a walking loop. | Its footprints so far | A caption |
| 3 to 6 | It walks in a loop after each of four sacrifices. | Its footprints so far | A caption |

Count the pixels of any frame, add those of the footprints beside it, and you get the same number.

### Footprints
An animal has two colours: its coat, and the trim that manes and spots have. Footprints come in both.
A row adds prints of the trim's colour if, and only if, it has lost at least one print's worth of trim:
- What's lost is the pixels of trim in the last frame of the row above, less those that this row's
  animal would have if it stood still, which is a pose that the sheet doesn't show. So trim that
  shrinks with the animal counts as lost, and new trim, such as a cat's stripes, counts against that.
- A print has the shape of this row's feet. It's 19 pixels for webs, 22 for paws, 26 for stumps such as
  an elephant's, and 34 for hooves.

So a mane leaves many prints, and a tassel may leave none. When seed 1369's lion becomes a cat, row 5
loses 21 pixels of trim, and all its new prints are the colour of the coat.

### The model
migration.ppm is the architect's model. Each track has every one of that animal's footprints. It runs
from a pencil outline of the original drawing, past the animal as it set off, to a labelled arrival
under the bench. The arrivals stand from left to right in the order that they're listed. In a herd of
one to four, all five walking stages stand along each track.

## Options
### The folder and the model's width
    tmp/chalk-animals 17 --out tmp/zoo --width 900

`-o` or `--out` names the folder to save in. Without it, a usual herd goes in herd/SEED/, and a chosen
one in herd/SEED-chosen/.

A run replaces pictures of the same names without asking, and leaves the others. After
`2 -a horse:goose,lion` and then `2 -a horse:41,stag`, the goose is gone, and lion.ppm sits beside a
model that has no lion. To keep two lists, or sheets on two backgrounds, give each its own folder.

`-w` or `--width` sets the width of migration.ppm, from 60 to 6000 pixels. It's 2100 unless you choose.
Its labels need a width of about 900 to be read.

### Choosing the herd
    tmp/chalk-animals 2 --animals giraffe:duck:yellow,horse,lion:41
    tmp/chalk-animals --choices

`-a` or `--animals` takes one to seven entries, joined by commas. An entry is a species, and then any
of these parts, in any order, each after a colon. Words are lower case, and `--choices` lists them.

| Part | Example | What it does |
|-|-|-|
| An ending | `giraffe:duck` | It chooses what the animal arrives as. The proportions and colours stay. |
| A coat | `giraffe:yellow` | It changes only the colours. The trim moves round the coats as far as the coat does. |
| A seed | `lion:41` | It takes that seed's lion, in place of the lion of the herd's seed. |

Every seed has one animal of each species, which is the one in its usual herd if that has one. The
same seed, species, ending, coat and background give the same sheet in any company. The herd's seed
still decides the routes.

No two animals share a species or a coat. Named coats are given out first. Then, in the list's order,
the others keep their own if it's free. Any that are left take the first free one after their own, in
the order of `--choices`, going round from violet to pink. So name a coat if it mustn't change when
the herd does.

### Choosing the background
    tmp/chalk-animals 2 --background c8c4b8
    tmp/chalk-animals 2 -a lion,horse -b '#1B3A2A'

`-b` or `--background` takes six hexadecimal digits, in either case, with or without one `#` in front.
The shell needs quotes round a `#`. Every sheet has exactly that background, and it shows through
dust, lightly pressed chalk and footprints. So give it your game's pavement, and the animals won't
bring a dark halo with them. Captions are dark on a light background. The animals, the listing, the
folder and migration.ppm don't change.

Chalk that would be exactly the background's colour is moved by one level of blue. So a white sheep
on `ffffff` is `fffffe`, which you can't see on the sheet, but is all there when it's cut out.

An animal can be hard to see on a background that's close to its chalk, so there's a warning for that:

    chalk-animals: camel.ppm: the animal is hard to see on this background. Try another background or coat

- One of an animal's pixels is hard to see if, as saved, its red, green and blue are each within 16
  levels of the background's. Exactly 16 counts.
- A sheet gets a warning if, in any frame of its five walking rows, more than a quarter of the animal's
  pixels are hard to see. The top row, footprints and captions don't count. So a smaller part, such as a
  white horn, can still be lost without a warning.
- There's one line on standard error for each such sheet that was saved, in the listing's order. It
  changes neither what's saved and listed nor the exit code. The usual background never warns.

## When something goes wrong
A wrong command line, such as a wrong list or colour, exits with 2, says what's wrong, and saves
nothing. If a picture can't be saved, the run stops there, lists those before it, says why on
standard error, and exits with 1.

Nothing is printed until the saving is over, so it's safe to pipe the listing to `head` or `grep`. If
every picture was saved but the listing's reader had gone, the run exits with 141 and no message. If
the listing was lost in another way, such as to a full disk, it exits with 101.

## What's proved, and what's only tested
What's proved holds for every seed, list and background, whenever the program finishes. What's only
tested was tried on some of them. `stet prove --thorough` checks the proofs, and
`stet test --thorough --scripts` runs the tests.

### No chalk is lost
It's proved, of every sheet's pixels, that:
- The pixels of any frame, plus those of the footprints beside it, equal those of the first frame.
- Each frame has fewer pixels than the one above it, and every footprint costs chalk.
- Each row has the footprints of the row above, in the same places, and at least one more. Every
  footprint is whole, and none covers another.

It's only tested that prints have the shape of the feet, and that lost trim leaves prints just as
"Footprints" says. That rule is tried on every row of all sixteen endings, and on generated animals.
The story and the numbers in the captions, and the numbers in the listing, are only tested too.

### A sheet is ready for a game
It's proved that:
- Every frame is in one piece, joined side to side, and doesn't touch the edge of its cell. All the
  rest of its cell is background, so no caption strays into it.
- Every frame has its whole eye, which is 4 pixels of pupil in 22 of white chalk.

The shape that the chalk makes isn't proved, and nor is its colour or how hard it's pressed. It's only
tested that a sheet has six rows, and that its loops are smooth, keep a foot on the ground and walk
forward. This is read from the sheets of all sixteen endings, and of generated seeds. Generated animals
are also tested never to leave off a thin part, such as a whisker or a tail.

### The background can be cut out
It's proved that:
- No chalk has the background's colour.
- The background shows through chalk by a fixed share for each pressure, which NOTES.md lists, and not
  at all through hard chalk or a pupil. The one exception is a pixel that would then match the
  background, which is moved by one level of blue.
- The background has no part in the model, which is drawn from the seed, the herd and the width alone.
- A sheet is warned of if, and only if, it was saved and the check of its own pixels finds it hard to
  see. That check never counts any chalk as hard to see on the usual background.

It's only tested that the check follows the rule for a warning, and that warnings come one to a sheet
and in order. This is tried on made-up sheets at the rule's edges, and on the saved files of generated
seeds and backgrounds. It's also only tested that a colour is read as it's written, reaches every
sheet, and changes no file's name or line of the listing. A caption's inks are tested for a contrast
of at least 4 to 1, on every grey and on 140,000 other colours.

### You get the herd that you asked for
It's proved that:
- No two animals share a species or a coat, and a usual herd has five to seven.
- A chosen herd has an animal for each entry, in order, with the species, ending and coat that the
  entry names.
- Whatever its company, a chosen animal has the proportions of its seed's animal of that species, and
  its ending too if none is named. Its trim stays the same number of places round from its coat.
- A seed's animal of a species is the one in its usual herd, if that has one. Listing just a usual
  herd's species, in order, gives those very animals.

It's only tested that a list is read as it's written, that a run with no list draws the usual herd,
and that an animal with no named coat gets the right one. Tests also show that an ending leaves a
sheet's top row alone, that a coat changes no shape or count, and that the animals outside a usual
herd have the usual variety.

### The same command gives the same pictures
The compiler checks that the code that invents and draws can't read a clock, a file or an unseeded
random number. It's tested that a seed gives the same bytes twice, and that three usual herds'
pictures and lines match recorded checksums, as one also does with `-b 33363d`.

### The model shows every animal
Nothing about what migration.ppm shows is proved. It's tested that every animal has its own track that
ends under the bench, and an arrival with the right label. This is read from the pictures of two usual
herds and two chosen ones. For others, the tests look only at the plan, to see that routes end under
the bench and that labels don't collide.

It's also tested that, in a herd of one to four, no stage hides any of another. Each stage is allowed
a box. Generated animals have to fit their boxes, and generated routes have to keep the boxes apart.

### Pictures are saved, or you're told
It's proved that:
- Unless saving fails, every animal's sheet is saved as a PPM of exactly its pixels, and so is the
  model.
- Nothing is printed, on standard output or standard error, until the last save is over.
- A picture that can't be saved makes the run write a line to standard error and exit with 1. No message
  comes after a kind of print that a closed pipe would end.

It's only tested how the command line is read, and that a wrong one saves nothing. The same goes for
the files' names and folder, the words and order of what's printed, and the other exit codes. Tests
with `head`, `grep -q` and a pipe that has already closed find the same bytes in the pictures. Warnings
and a failed save still reach standard error when standard output has closed.

### The program finishes
This isn't proved. As it runs, the program checks that an animal's chalk, its eye and its footprints
fit their cells, that the animal can afford its next footprint, that a track stays on the pavement,
that a coat is free, and that the alphabet has every letter that's written. It stops if one of these
is false, and no seed is known to make that happen.

Whether it's a duck is a matter of opinion.
