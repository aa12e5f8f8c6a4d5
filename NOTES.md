# Notes

## Open questions
- The brief says that each row of a sheet shows a smaller creature, and also that the animal first
  peels itself upright and considers the sky. Here both of those share the top row, at full size,
  and the first walking row has already paid for setting off.
- Chalk is counted in pixels, whatever their colour. An animal that makes do may move its chalk
  about and recolour it, so a worn stage isn't a strict cut-out of the stage before.
- May footprints overlap in the model? They never do on a sheet. In the model, two tracks can brush
  past each other, as in seed 1254, and about one seed in eight has a pair that come close. A
  peacock's prints can also run together on a short route, as in seed 3015. Keeping them all apart
  would mean straighter or longer routes.
- Should a run clear out an earlier herd's sheets? It doesn't, so a game that loads all of an `--out`
  folder may get animals from two seeds. Clearing them would mean removing files that may be wanted.

## Rules that must always hold
1. An animal's chalk plus its footprints equals what it started with, in every frame.
2. Every footprint costs chalk, and each row of a sheet shows a smaller creature than the row above.
3. Every frame is in one piece.
4. Every frame keeps its eye.
5. Every stage has a walking loop that repeats without a jump, inside its own cell, on a plain
   background. No part of the animal, however thin, is missing from any frame.
6. Every animal's track ends under the bench, and its arrival has a label.
7. The same seed always gives the same pictures.

## Other rules
- No two animals in a herd share a species or a coat colour.
- A footprint has the shape of the feet that the animal is wearing down to, so a giraffe's track
  turns from hooves to webs. Trim that's given up, such as a mane, leaves prints of its own colour.
- A drawing that's lying flat looks smaller, and the rest of its chalk lies around it as faint dust.
  The dust counts as part of the animal.
- Pictures of the same names are replaced, and nothing is removed. So an `--out` folder that's used
  for two seeds may keep sheets from the first.
- The exit code is 2 for a wrong command line, and 1 if a picture can't be saved.
- If the listing is piped to a program that stops reading, such as `head`, the run may end there with
  exit code 141, and the remaining pictures aren't saved.
