# Reviews

## 2027-01-07, of 4facad0
**No bug found.**

### What was tried
- Every sheet of seeds -200 to 999, spread over ten backgrounds that include white and the colours of
  coats and pupils. A separate program read the files for the chalk's total, shrinking rows, one
  piece, the eye, feet on the ground, jumps in a loop and captions that are cut off.
- 40 random lists and backgrounds. Coats followed NOTES.md's rule, each sheet was the same alone as
  in company, the first sheet's blend was exact, and the lines and the model ignored the background.
- Through a caller that isn't committed: the routes of 300,000 seeds at every herd size, and 500 herds
  for missing thin parts, hidden stages and crossed labels.
- All sixteen endings, six models and eight backgrounds, by eye.
- Wrong and odd colours, lists, seeds, widths and folders, links, two runs into one folder at once, a
  killed run, and a herd of seven at width 6000 (34 s).

### For the owner to decide
None of these breaks a rule.

1. **A second list silently replaces the first one's pictures.** Run `2 -a horse:goose,lion` and then
   `2 -a horse:41,stag`. Both save in herd/2-chosen/, so the goose is gone, and lion.ppm stays beside
   a model that has no lion. A second `--background` replaces sheets in the same way. They can be made
   again only if you remember the command. Should the folder's name depend on these, or the run warn?
2. **Chalk that matches the background can't be seen, and nothing warns of it.** With
   `2 -a camel -b ffffff` the sheep is a head and feet with no body. With `-b 6fe3cf` the camel is
   little more than an eye, an ear, a tassel and hooves, and most footprints vanish. The pixels are
   there, one level of blue away, but they're as hard to see on a game's pavement of that colour, and
   a cut-out with any tolerance removes them. This goes with the open question in NOTES.md.
3. **A small model's labels can't be read.** With `1 --width 400` their second lines are smudges, and
   widths down to 60 are allowed. At 900 they can be read.
4. **Piping the listing to `head` loses pictures.** `1 --width 300 | head -1` saved two of eight, with
   no message and exit code 141, which a shell's pipeline usually hides.
5. **Dust is sometimes cut off flat at the side of its cell,** in the first two frames of the opening.
   It reached the last drawable column in 448 frames of the 1,200 herds, 412 of them a unicorn's first,
   as in `997 -a unicorn`. Only dust was there, and the cell's border stayed clear.
