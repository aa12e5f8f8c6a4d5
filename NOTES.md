# Notes

## Open questions
- The brief says that each row of a sheet shows a smaller creature, and also that the animal first
  peels itself upright and considers the sky. Here both of those share the top row, at full size,
  and the first walking row has already paid for setting off.
- Chalk is counted in pixels, whatever their colour. An animal that makes do may move its chalk
  about and recolour it, so a worn stage isn't a strict cut-out of the stage before.

## Rules that must always hold
1. An animal's chalk plus its footprints equals what it started with, in every frame.
2. Every footprint costs chalk, and each row of a sheet shows a smaller creature than the row above.
3. Every frame is in one piece.
4. Every frame keeps its eye.
5. Every stage has a walking loop that repeats without a jump, inside its own cell, on a plain
   background.
6. Every animal's track ends under the bench, and its arrival has a label.
7. The same seed always gives the same pictures.
