# Notes

## Open questions about the spec
- **What makes a loop bad?** The spec gives no threshold. A loop is bad if it misses by more than
  4 sigma of the uncertainties that the user supplied, which about one honest loop in 900 does.
- **Should a suspect reading still be used?** The spec says only to name it, so the coordinates and
  the maps always use the readings as they were written.
- **Which loops are "each loop"?** Interlocking passages have very many. The report has a full set
  of independent, short ones, and counts a route between two known positions as a loop too.
- **What is a map of a passage?** Shots say nothing about walls, so the maps show the center line.

## Rules that must always hold
1. A station whose position I gave never moves.
2. My notes are never changed.
3. A station gets coordinates if, and only if, shots join it to a known position. The rest are
   reported.
4. The coordinates are the weighted least squares fit of all my shots at once, so less certain shots
   absorb more of the correction.
5. No loop's error is hidden: every loop is in the report, or is a sum of loops that are.
6. If reversing one shot would close a bad loop, that shot is named. No shot is accused unless
   reversing it would close one.
7. A line that can't be understood is pointed out, and never skipped or guessed at.
