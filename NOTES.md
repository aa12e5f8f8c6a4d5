# Notes

## Open questions
None.

## Rules that must always hold
These hold for a chosen herd as well as for a seed's usual one, and on any background.

1. An animal's chalk plus its footprints equals what it started with, in every frame.
2. Every footprint costs chalk, and each row of a sheet shows a smaller creature than the row above.
3. Every frame is in one piece.
4. Every frame keeps its eye.
5. Every stage has a walking loop that repeats without a jump, inside its own cell, on a plain
   background. No part of the animal, however thin, is missing from any frame.
6. Every animal's track ends under the bench, and its arrival has a label that's whole and clear of
   the others.
7. The same seed, list and background always give the same pictures. Listing just the species of a
   seed's usual herd, in their usual order, gives the same pictures as no list.
8. An animal doesn't depend on its company. The same seed, species, ending, coat and background give
   the same sheet, byte for byte, in any herd and at any place in the list.
9. A chosen herd is exactly what was asked for.
10. No two animals in a herd share a species or a coat.
11. In the model of a herd of one to four, no stage hides another's eye.
12. A sheet's background is exactly the colour that was asked for, and no chalk has that colour.
13. Without `--background`, or with `33363d`, every picture and line is as it was before that option,
    byte for byte.
14. The background has no effect on the animals, the listing or migration.ppm.
15. Whether anyone reads what's printed has no effect on which pictures are saved.
16. A saved sheet is warned of if, and only if, more than a quarter of the animal's pixels in some
    frame of its five walking rows have a red, green and blue that are each within 16 levels of the
    background's. A warning changes neither what's saved and listed nor the exit code.

## Other rules
- A sheet's top row is the full-size opening, and the first walking row has already paid for setting
  off.
- Chalk is counted in pixels, whatever their colour, so a worn stage may move and recolour its chalk.
- Footprints may touch in the model, though never on a sheet.
- Every seed has one animal of each species. It's the one in the seed's usual herd if that has the
  species, and otherwise the seed and species alone decide it.
- Naming an ending keeps an animal's proportions and colours. A new coat changes only its colours.
- Named coats are given out first. Then, in the list's order, each other animal keeps its own if
  that's free. Then each that's left takes the first free one after its own, going round from violet
  to pink. The trim moves as many places round as the coat.
- The model of a herd of one to four has all five walking stages on each track. They're evenly
  spaced, so a stage needn't stand at the footprint where the animal wore down to it.
- A wrong list is refused before anything is printed or saved, even beside `--choices`. Only its
  first mistake is reported. If `--animals` is given twice, the last counts, as with other options.
- A footprint has the shape of the feet that the animal is wearing down to, so a giraffe's track
  turns from hooves to webs.
- A row adds prints of the trim's colour if, and only if, it has lost at least one print's worth of
  trim, as README.md measures it. They come before the row's prints of the coat's colour, of which
  there's always at least one, and never use more chalk than the trim that was lost.
- A drawing that's lying flat looks smaller, and the rest of its chalk lies around it as faint dust.
  The dust counts as part of the animal.
- The background shows through 86% of dust, 60% of faint chalk, 42% of light and 24% of firm, which
  footprints are. None shows through hard chalk or a pupil.
- Chalk that would come out exactly the background's colour has its blue moved by one level: down if
  that's odd, and up if it's even. So an eye's white is `fffffe` on `ffffff`.
- Captions are pale or dark, whichever contrasts more with the background. Their line of numbers is
  quieter than the rest, unless that would leave it a contrast (WCAG's ratio) of less than 4 to 1.
- A wrong colour is refused before anything is printed or saved, even beside `--choices`. If the list
  is wrong too, only the list is reported. If `--background` is given twice, only the last is read.
- Pictures of the same names are replaced, and nothing is removed. So an `--out` folder that's used
  for two seeds may keep sheets from the first, and a new background replaces the sheets on the old.
- Nothing is printed until the saving is over. That stops at the first picture that can't be saved.
  Those before it are listed, and it's reported on standard error, even if standard output has closed.
- Warnings come after the listing, and before the report of a picture that can't be saved. They name a
  sheet as the listing does, without its folder, and are given even if standard output has closed.
- The exit code is 2 for a wrong command line, and 1 if a picture can't be saved. Otherwise it's 141,
  with no message, if the listing's reader had gone when it was written, and 101 if the listing was
  lost in another way, such as to a full disk.
