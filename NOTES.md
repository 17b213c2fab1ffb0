# Notes

## Rules that must always hold
1. A station whose position I gave never moves.
2. My notes are never changed, and where the maps go never changes whether they can be read.
3. A station gets coordinates if, and only if, shots join it to a known position. The rest are
   reported.
4. The coordinates are the weighted least squares fit of all my shots at once, so less certain shots
   absorb more of the correction. No shot is taken as more than five times as certain along its
   length as it is sideways, or as more than five times as certain across it as above it.
5. In whatever order I give my notes, every loop is listed or is a sum of listed ones that are each at
   least as certain, so every shot on a loop is judged by its most certain loop. No listed loop is a
   sum of the others.
6. If reversing one shot would close a listed bad loop, that shot is a suspect. No shot is a suspect
   unless reversing it would close one, as written or with the probable suspects corrected.
7. A line that can't be understood is pointed out, and never skipped or guessed at. No line break
   hides a line of my notes inside a comment, and a splay shot never becomes a station.
8. Names that I tie are one station, wherever the `*same` lines stand and whichever name comes first
   on them.
9. No trip counts twice because I gave a copy of its file.
10. If I make a change that the hunt suggests, and leave out the earlier stretches, that shot has
    the sigma that was shown.
11. Unless the hunt says that more remain, no shot that it leaves is over 4 sigma against the others
    that it leaves.
12. Hunting changes nothing else in the report, and nothing in the maps.

## Other rules

### Names
- A station's name can't begin with `*`, or hold a space, `#` or a control character. A no-break or
  zero-width space is a mistake anywhere but in a comment, and so is a byte order mark that doesn't
  begin its file, and any other invisible character that begins a word.
- Two spellings are one name if they differ only in how their accents were typed, or in other invisible
  characters. That holds on a `*same` line too, so one can't tie them, and the hunt gives the `*same`
  lines that have a name in any spelling. Letters of different alphabets, such as a Latin and a
  Cyrillic `a`, are never the same.
- A station is shown by its first spelling in a shot or a `*fix`. The warnings of unused names spell
  each as its `*same` line does, and come in the notes' order, just before the report.

### Mistakes and refusals
- Notes with no shots are refused, and so is a shot from a station to itself.
- A station may be fixed twice, by any of its names, but only in exactly the same place. Otherwise the
  later `*fix` is the mistake. A fixed station needs no shots.
- A `*same` line that's a mistake ties nothing.
- A file's missing or wrong `*sd` is pointed out once, and not again for each shot that needs it.
- A line break in a comment is a mistake even at the comment's end, and is pointed out in place of
  anything else that's wrong with its line. It's told by its bytes in UTF-8, whatever the rest of the
  comment is in. So a lone byte 85, which is `…` in Windows-1252, passes, but C2 85 never does.
- In telling a copy, a plumbed shot's bearing of `-` counts as 0, but bearings of 0 and 360 differ. Of
  several copies, only the first is named, with the file that it copies.
- Numbers too extreme for 64-bit floats, such as a deviation of 1e-12 beside one of 0.05, end the
  run with an error and no results. That can begin where deviations, in meters, are some ten million
  times apart. If they're only too extreme for the hunt, as they can be in an unplaced passage, the
  report and the maps are made. The hunt stops there, and says why, and that more remain.

### Deviations
- Known positions are exact, so two rough GPS fixes can make the route between them a bad loop.
- Shots' errors are independent, and so are a shot's own errors along, across and above it.
- A shot within one clinometer deviation of vertical is plumbed: it's as uncertain sideways as the
  clinometer makes it, in every direction, whatever the compass's deviation.
- A shot no longer than the tape's deviation has that deviation in every direction.

### Loops and suspects
- Which of several equally certain loops is listed can depend on the order of the notes.
- Loops in unplaced passages are measured and searched for suspects.
- A suspect is listed once, with its best reversal. That's only both readings if that fits clearly
  better than reversing one.
- A bad loop is unexplained unless the probable corrections close it together, or a suspect that
  isn't unlikely closes it.

### The hunt
- The fixed stations are all joined to each other, with or without shots. None is offered for a shot
  in a passage that the remaining shots don't join to one of them.
- Where shots are thousands of times as exact as their loops, any of the stretches whose sigmas agree
  to four digits can count as the worst.

### The maps
- They're saved before the report is printed, and replace earlier ones.
- No map is saved through a link that leads out of the maps' folder. That's an output error, unless
  the link leads to the notes, which is refused as overwriting them.
- They leave out a name that would overlap another, unless its station is fixed. A name that would run
  off the page is written to the left of its station.
