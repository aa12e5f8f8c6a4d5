# Reviews

## 2027-01-07, of 4facad0
**No bug found.**

### What was tried
- Every sheet of seeds -200 to 999, spread over ten backgrounds that include white and the colours of
  coats and pupils. A separate program read the files for the chalk's total, shrinking rows, one
  piece, the eye, feet on the ground, jumps in a loop and captions that are cut off.
- 40 random lists and backgrounds. Coats followed NOTES.md's rule, each sheet was the same alone as
  in company, the first sheet's blend was exact, and the lines and the model ignored the background.
- Through a caller that isn't committed: the routes of 300,000 seeds at every herd size, and 500 herds
  for missing thin parts, hidden stages and crossed labels.
- All sixteen endings, six models and eight backgrounds, by eye.
- Wrong and odd colours, lists, seeds, widths and folders, links, two runs into one folder at once, a
  killed run, and a herd of seven at width 6000 (34 s).

### For the owner to decide
None of these breaks a rule.

1. **A second list silently replaces the first one's pictures.** Run `2 -a horse:goose,lion` and then
   `2 -a horse:41,stag`. Both save in herd/2-chosen/, so the goose is gone, and lion.ppm stays beside
   a model that has no lion. A second `--background` replaces sheets in the same way. They can be made
   again only if you remember the command. Should the folder's name depend on these, or the run warn?
2. **Chalk that matches the background can't be seen, and nothing warns of it.** With
   `2 -a camel -b ffffff` the sheep is a head and feet with no body. With `-b 6fe3cf` the camel is
   little more than an eye, an ear, a tassel and hooves, and most footprints vanish. The pixels are
   there, one level of blue away, but they're as hard to see on a game's pavement of that colour, and
   a cut-out with any tolerance removes them. This goes with the open question in NOTES.md.
3. **A small model's labels can't be read.** With `1 --width 400` their second lines are smudges, and
   widths down to 60 are allowed. At 900 they can be read.
4. **Piping the listing to `head` loses pictures.** `1 --width 300 | head -1` saved two of eight, with
   no message and exit code 141, which a shell's pipeline usually hides.
5. **Dust is sometimes cut off flat at the side of its cell,** in the first two frames of the opening.
   It reached the last drawable column in 448 frames of the 1,200 herds, 412 of them a unicorn's first,
   as in `997 -a unicorn`. Only dust was there, and the cell's border stayed clear.

## 2027-01-07, of fb5fd24
**No bug found.** This one looked where the review above didn't.

### What was tried
- "Byte for byte", against builds from before `--animals` (0b18069) and before `--background`
  (ecf82d3): 30 seeds from the whole range, each as a usual herd, as a list of its own species with
  `-b '#33363D'`, and with a random list, at random widths from 60 to 700. Four ran on one core too.
- Through a caller that isn't committed:
  - All sixteen endings of 399 seeds, row by row, for the colours of prints and for room to spare.
    The most footprints was 145, where 240 fit, and only dust came within four pixels of a cell's side.
  - The plans of 15,000 models of five to seven animals, with extreme proportions. Nothing hid any of
    an eye, or more than 9 pixels of an animal.
  - The captions' inks on all 16,777,216 backgrounds. By the program's own measure, none has a
    contrast under 4 to 1.
- Seven openings and eight walking loops on c8c4b8, enlarged, and three models of seven, by eye.
- `+5`, `007`, `-0` and five wrong numbers, which SEED and an entry read alike. Bytes that aren't
  UTF-8 in a list, a colour and a folder.
- A save that fails partway exits with 1, keeps the old picture and leaves no stray file. A full
  standard output says so and exits with 101, with the pictures saved.

### For the owner to decide
Changing either would change pictures that rule 13 of NOTES.md keeps as they are.

1. **A small piece of trim can go without leaving a print of its colour.** With `1369 -a lion:cat`, row
   5 says "Gives up its tassel". The tassel was pink, and all ten new prints are blue. NOTES.md and
   README.md say that lost trim leaves prints of its own colour, with no exception. But the tassel is
   20 to 27 pixels and a paw print is 22, so this looks like fair rounding. Of 399 seeds, it happened
   to 1 cat, and to the tassels of 33 mice and 58 pigs. Should the rule say so?
2. **In a herd of seven, two tracks can run on top of each other.** With
   `200 -a lion,peacock,horse,stag,elephant,unicorn,camel`, the first two merge in front of the bench,
   and several of the peacock's prints cover the lion's. NOTES.md lets footprints touch, and each
   track can still be followed by its colour. Two tracks came within about a print's width, middle to
   middle, in 362 of 5,000 herds of seven.
