# Notes

## Open questions
None.

## Rules that must always hold
These hold for a chosen herd as well as for a seed's usual one, and on any background.

1. An animal's chalk plus its footprints equals what it started with, in every frame.
2. Every footprint costs chalk, and each row of a sheet shows a smaller creature than the row above.
3. Every frame is in one piece, and has its eye and every other part of the animal, however thin.
4. Every stage has a walking loop that repeats without a jump, inside its own cell.
5. A sheet's background is plain and exactly the colour that was asked for, and no chalk has that
   colour. It has no effect on the animals, the listing or migration.ppm.
6. Every animal's track ends under the bench, and its arrival has a label that's whole and clear of
   the others. In a herd of one to four, no stage hides another's eye.
7. The same request always gives the same pictures, byte for byte. A sheet depends only on its
   animal's seed, species, ending and coat, and on the background, and not on its company or its place
   in the list. Listing just a usual herd's species, in their usual order, is the same as no list.
8. A chosen herd is exactly what was asked for, and no two animals in any herd share a species or a
   coat.
9. Whether anyone reads what's printed has no effect on which pictures are saved.
10. A saved sheet is warned of if, and only if, its animal is hard to see, as README.md measures that.
    A warning changes neither what's saved and listed nor the exit code.

## Other rules
### The pictures
- A sheet's top row is the full-size opening, and the first walking row has already paid for setting
  off.
- Chalk is counted in pixels, whatever their colour, so a worn stage may move and recolour its chalk.
- A drawing that's lying flat looks smaller, and the rest of its chalk lies around it as faint dust.
  The dust counts as part of the animal.
- A row's prints of the trim's colour come before those of the coat's, of which there's always at
  least one. They never use more chalk than the trim that was lost.
- The background shows through 86% of dust, 60% of faint chalk, 42% of light and 24% of firm, which
  footprints are.
- When chalk's blue is moved off the background's, it goes down if it's odd, and up if it's even.
- Captions are pale or dark, whichever contrasts more with the background. Their line of numbers is
  quieter than the rest, unless that would leave it a contrast (WCAG's ratio) of less than 4 to 1.
- Footprints may touch in the model, though never on a sheet.
- The stages on a track in the model are evenly spaced, so a stage needn't stand at the footprint
  where the animal wore down to it.

### The command line and the messages
- If an option is given twice, the last counts. An earlier list or colour isn't even read.
- A wrong list or colour is refused even beside `--choices`. Only the first mistake is reported, and
  the list is checked before the colour.
- Warnings come after the listing, and before the report of a picture that can't be saved. They name a
  sheet as the listing does, without its folder.
