# caveloop

caveloop is a command for cave surveyors, which turns their notes into station coordinates and maps.

A survey is made of *shots*. Each runs from one marked *station* to another, and has a tape distance, a
compass bearing and an inclination. Where shots form a loop, they never quite meet on paper. caveloop
reports each loop's error, and spreads the errors of all the loops together by weighted least squares,
so that less certain shots absorb more of the correction. It also names readings that were probably
reversed. It never changes your notes.

## Try it

From the top of this project, build the program, and give it the two trips in `sample/`:

    stet build -o tmp/caveloop
    tmp/caveloop sample/trip1.txt sample/trip2.txt

It saves two maps, `maps/overhead.svg` and `maps/side.svg`, and prints this report:

    23 shots, 294.58 m in all
    23 stations: 2 fixed, 3 unplaced
    3 loops: 1 bad

    SUSPECT READINGS (likeliest first; the coordinates still use them as written)
    1. probable: c2 to c3, at sample/trip2.txt:18
       Reversing bearing 225 to 45
       closes loop 1: 26.86 m (34.5 sigma) becomes 1.66 m (2.3 sigma)

    UNPLACED PASSAGES (nothing joins them to a fixed station)
    sample/trip2.txt:22: 2 shots, 16.07 m
      stations: x1 x2 x3

    LOOPS (errors in meters, before adjustment; bad above 4 sigma)
    loop  length   east  north     up  error     %  sigma       route
       1   81.88  18.97  19.00   0.68  26.86  32.8   34.5  BAD  a6 a7 a8 c3 c2 c1 a6
       2   83.47  -0.18   0.23   0.98   1.02   1.2    1.4  ok   a5 a6 a7 b3 b2 b1 a5
       3  129.09   0.38  -0.85  -0.50   1.06   0.8    1.3  ok   entrance a1 a2 a3 a4 a5 b1 b2 d1 d2 skylight (fixed to fixed)

    STATIONS (meters)
    station       east     north       up
    entrance  1000.000  2000.000  350.000  fixed
    a1        1008.998  2003.961  346.924
    a2        1020.036  2002.865  343.017
    a3        1027.924  2011.098  342.045
    a4        1027.929  2011.199  328.086
    a5        1039.840  2016.340  326.180
    a6        1051.917  2012.205  323.618
    a7        1062.979  2020.014  322.549
    a8        1074.529  2015.283  317.672
    a9        1087.249  2022.776  315.728
    sump      1096.226  2019.946  310.618
    skylight  1072.000  2055.000  359.000  fixed
    b1        1043.838  2029.286  331.199
    b2        1054.303  2036.761  335.092
    b3        1066.494  2032.703  329.732
    d1        1060.173  2048.867  340.781
    d2        1071.992  2054.859  347.985
    c1        1066.223  2002.939  319.955
    c2        1081.626  2007.648  315.149
    c3        1072.060  2000.113  318.874

One of the three loops misses by almost 27 m, and the report says that the bearing on line 18 of the
second trip should probably be 45. If you change that and run it again, no loop is bad.

## Writing the notes

Notes are plain text, in meters and degrees. Trips join wherever they use the same station name,
and capitals matter. `#` begins a comment.

    *sd 0.05 1 1                  # standard deviations of the tape, compass and clinometer
    *declination 1.5              # optional, and added to each bearing
    *fix entrance 1000 2000 350   # a known position: east, north, up

    # from   to   tape  bearing  inclination
    entrance a1  10.30    064.5        -17.0
    a1       a2  14.00        -          -90   # a plumbed shot needs no bearing

`*sd` and `*declination` apply to the shots below them in the same file, until they're given again.
Each file needs an `*sd` above its first shot.

A line ends at a line feed (LF), a carriage return (CR) or both. Any other line break in a comment is a
mistake at that line, since it could hide the next: U+2028, U+2029, U+0085, a vertical tab or a form
feed. Otherwise a comment may hold anything, even in an old encoding.

Splay shots, which lasers record to the wall, aren't used. A name that's made only of `-` and `.` is
pointed out as a mistake, at either end of a shot or in a `*fix`, so put `#` before those lines. Names
such as `-1` and `a.2` are good.

### Tying two names together

To say that two names are one station, tie them with `*same`:

    *same b0 a4                   # our b0 is their cairn

It may stand anywhere in any file, needs no `*sd`, and holds for all the notes, above and below it.
Ties carry through, so `*same b0 c1` would make all three one station, and repeating a tie is harmless.
The shots of all its names meet there, and it's fixed if any of them is. The report and the maps count
it once. It takes its name, and its place among the stations, from the first shot or `*fix` that uses
any of its names, in the order that you give the files.

A shot between two names of one station is a mistake, and so is fixing them in different places. A
name that no shot or `*fix` uses still carries ties through, but makes no station. It may be a slip, so
the report comes with a warning on standard error, though the exit code is still 0:

    ties.txt:2: no shot or *fix uses b0

A shot of length 0 isn't a tie. It's a measurement between two stations, and bends like any other, as
far as the tape's deviation allows. If you replace one with `*same`, take the shot out.

### Copies of a trip

A copy of a trip is refused, since it would confirm that trip's blunders. A file is a copy if it has
shots, and they're exactly an earlier file's: the same stations and the same three readings, by value,
in the same order. Comments, spacing and lines that begin with `*` don't count, except that tied names
are the same station. If the notes also have mistakes, only those are reported.

## Running it

Give it all your files of notes, with any of these options:

- `--maps FOLDER` saves the maps in that folder, in place of `maps/`.
- `--facing BEARING` has the side view look along that bearing. Otherwise it looks across the cave's long
  axis.
- `--hunt` looks for blunders other than reversals, as described below.

Both maps show the center line colored by height, with bad loops and probable suspects marked.

Notes may be reached through links, wherever the maps go. For that, the program is allowed to read
anywhere, but it can only write in `maps/` and the folder that `--maps` names. A map never overwrites
the notes that you give it.

| Exit code | Meaning |
|-|-|
| 0 | It made a report, even if that has bad loops. |
| 1 | The notes have mistakes in them. |
| 2 | The command line is wrong, or a file can't be read, is given twice or is a copy of another. |
| 3 | The output couldn't be written. |

## Reading the report

After a summary, the report gives the suspect readings, any bad loops that no reversal explains, the
passages that nothing joins to a fixed station, the loops and the coordinates.

### Loops

A loop's *sigma* is its error divided by what your instruments would be expected to give in that
direction, and it's *bad* above 4. A route between two fixed stations counts as a loop.

For every shot that's on a loop, the most certain loop through it is listed. That's the one with the
least total of its shots' variances, east, north and up together, or any one of those that are equal.
More loops are added if they're needed to make a full set: every loop is listed or is a sum of listed
ones that are each at least as certain, and no listed loop is a sum of the others. So a rough trip that
cuts across a good loop only takes its place if it makes loops that are as certain as that one.

### Suspects

A suspect is a shot that would close a bad loop if its bearing, its inclination or both were reversed.
Check it against the book or the cave before you change it. Suspects are ranked by verdict, and then by
how much they improve all the loops they're on.

- A suspect is *probable* if it closes its loops well, and no other shot comes near. These are then taken
  as corrected, to look for a second reversal in the loops that are still bad.
- It's *possible* if another shot does about as well or better, or the improvement is modest, or it only
  closes loops that correcting other likely suspects would change.
- It's *unlikely* if it would also break a good loop.

A shot that was sighted from its far end needs both readings reversed, though one may be enough to close
its loops. So where a suspect reverses just one, both are tried in its place, with the same other shots
corrected. If every loop that its evidence closes or leaves ok is then at most 4 sigma, it ends with:

       It may have been shot backward: reversing both readings fits too

That's left out at an inclination of 0, 90 or -90, and doesn't affect the verdicts or the ranking.

### How far a shot is trusted

A shot has three deviations in meters. The tape gives the one along it, the compass the one across
it, and the clinometer the one above it. Two of them can be raised:

- If the one across it is less than a fifth of the one above it, it's raised to that fifth, at any
  inclination. So a 50 m shot at -89 and `*sd 0.003 0.5 0.5` is good to 436 mm above it, and is taken
  as good to 87 mm across it, and not 8.
- If the one along it is less than a fifth of the larger of the other two, it's raised to that fifth.
  So a level 20 m shot at the same `*sd` is good to 175 mm sideways, and is taken as good to 35 mm
  along its length, and not 3. That covers plumbed shots too.

Neither covers a shot that's no longer than the tape's deviation. Both hold for the coordinates, the
sigmas, the suspects, the hunt and the choice of the most certain loops.

## Hunting for other blunders

`--hunt` looks for misread tapes, angles and station names. To try it, misread a tape of 13.42 in the
sample's second trip, which already has a reversed bearing:

    sed '8s/13\.42/18.42/' sample/trip2.txt > tmp/misread.txt
    tmp/caveloop sample/trip1.txt tmp/misread.txt --hunt

The report then has this section after its summary:

    HUNT (worst first; each stretch is set aside before the next)
    1. 26.91 m (34.6 sigma) in sample/trip1.txt:14 tmp/misread.txt:16-19
       c2 to c3, at tmp/misread.txt:18: bearing 225 to 41.8 leaves 2.1 sigma
    2. 4.79 m (9.9 sigma) in tmp/misread.txt:7-8
       b1 to b2, at tmp/misread.txt:8: tape 18.42 to 13.73 leaves 1.3 sigma

Every shot that's on a loop, listed or not and placed or not, is tested against the fit of all the
others. Its *misfit* is its difference from what that fit gives between its stations. Its *sigma* is
that divided by what the shot and the fit together would be expected to give in that direction.

Shots on exactly the same loops form a *stretch*, and share one sigma. If the worst stretch is over 4,
it's reported and set aside, and the hunt starts afresh with the rest. It stops after 20, and says
`More remain.` if there'd be another. Each of these is tried alone on each shot of a stretch:

1. The tape, the bearing or the inclination that the fit without that shot gives, as you'd write it:
   before declination, tapes to 0.01 and angles to 0.1. At an inclination of 90 or -90, only the tape.
2. Swapping its stations.
3. Replacing its first, or its second, station by the one nearest to where the shot would put that
   end, of those that the remaining shots or the fixes join to its other end. A station is only
   replaced if it's fixed, has three or more shots, or has shots in two files.

A change fits if it leaves the shot at 4 sigma or less. The best five are shown, by sigma as printed,
then in the notes' order, and then in the order above.

The wrong station may come from a wrong `*same`. So when a shown change replaces a station, the hunt
takes the name at that end of the shot's line, as it's spelled there. If that's on any `*same` lines,
it gives them under the change, in the notes' order:

       c to x, at trip.txt:6: station c to b leaves 0.0 sigma
          check the *same for w first: trip.txt:9

That doesn't count among the five changes. Ties further along a chain aren't listed.

## Limits

### In the notes

- A `*fix` without its star can pass as a shot from a station called `fix`.
- A `#` cuts a name short, so `*same x b#2` ties `x` to `b`.
- `…` and `—` are ordinary names, so a splay's `...` or `--` becomes a station if an editor tidies it.
- A copy of part of a trip, or one with a reading changed, is taken as a resurvey, so its shots count
  twice. So do those of a trip that's repeated inside a longer file.

### In the coordinates and the loops

- A blunder bends the map, since every reading is used as it was written. A reversed 10 m backsight can
  put its station about 20 m too low. Mend the bad loops before you trust the coordinates.
- A resurvey with a slightly wrong declination can pass every check, the hunt included, though it moves
  the far stations.
- Only listed loops are judged. "0 bad" doesn't cover a loop that's only a sum of listed ones, which can
  be over 4 sigma though each of its parts is under.
- "Most certain" adds the three directions together, so the listed loops may not be the best in each one.
  A shortcut at `*sd 0.05 0.5 2.5` can hide a 4 m flip in a loop at `*sd 0.02 3 0.2`.
- With very rough angles, a short, honest loop is likelier to be called bad. For a 20 m shot that's
  resurveyed well, that's about 1 in 200 at `*sd 0.05 5 5`, and 1 in 35 at `*sd 0.05 10 10`.

### In the suspects

- "Probable" takes the same evidence in a loop of any length, though in a long one, some reversal can fit
  by luck when the real mistake is a misread tape or compass. With a tape misread by 10 m, a sound shot
  was called probable in about 1 in 100 loops of 10 shots, and 1 in 4 loops of 100.
- A leg that's reversed in all its readings, or two reversals, can put the blame on a sound shot. A
  foresight and a backsight that are both reversed confirm each other.

### In the hunt

- A sound shot can fit by luck, above all on a long stretch, so check a change against the book or the
  cave. About one honest stretch in 900 is over 4 sigma too, so a large maze always has some.
- Blunders on the same loops can hide each other's causes, and can put a sound stretch beside them first.
  So mend one, and hunt again.

## How long it takes

A branching cave of 100,000 shots (950 km) takes about a second, and a maze of 20,000 takes under
one. Time grows faster than size: at 300,000 and 200,000 shots they take about 3 and 20 seconds.
Backsights, and mixing old and new trips, make little difference, unless two very long, very good
surveys are joined all along by very rough shots alone. With deviations 50 times apart, 60,000 shots
of that shape take about 40 seconds.

With a `*same` line for every shot, a large branching cave takes about 40% longer.

A hunt fits the cave again for each stretch. With ten blunders in 20,000 shots, it takes about a second
in a branching cave, and 20 to 30 in a maze, where chance fills out the 20 stretches. A maze of three
levels that are joined at every station takes about 50, and one of many levels can take minutes. It's
slower if many junctions are joined by shots some 100,000 times as exact as their loops, since each of
those needs a fit of its own.

## What's proved and what's tested

What's *proved* has been shown by Stet's prover to hold for every input. What's *only tested* has been
tried on examples or on generated caves, often against a *slow model*, which is a second, simpler way of
working out the same answer. The generated caves have plumbed, short and zero-length shots, declinations,
blunders, and trips whose deviations are up to 1,500 times apart. The main model of the fit and the
sigmas works from the generated numbers, and doesn't use the program's parser.

All the proofs rely on three things that are only tested:

- Sound notes give a report. What's proved of a report only covers the runs that give one.
- The survey is built from just your files, each read once, with no shot, fix or tie added.
- Two spellings count as one name only if they differ in invisible characters, or in how an accent was
  typed.

### Reading the notes

It's proved that no line is skipped in notes that pass. Each one is blank, a comment, an `*sd` or a
`*declination`, or else has given the survey a tie, a fix or a shot for the stations that it names. It's
also proved that none of their comments has one of the five other line breaks. Splitting a file into
lines, reading the numbers, applying `*sd` and `*declination`, and which lines are pointed out are only
tested, on generated notes that are full of slips.

It's proved that a splay never becomes a station: no station has a name made only of `-` and `.`, leaving
aside invisible characters. Which characters those are, what the message says, and that other names are
accepted are only tested.

It's proved that there's no report unless the search for a copy of a trip found none, and that the search
finds one if, and only if, one list of shots exactly repeats an earlier one. That those lists are your
files' shots, and that the message names the right two, are only tested, on generated trips.

### Tied names

It's proved that if the notes pass, the two names on every `*same` line are one station, wherever it
stands, and that two different names are only one station if a chain of ties joins them.

It's only tested, on generated notes, that nothing but a sound `*same` line makes a tie. So are which
name is shown, the stations' order and the warnings. It's also only tested that the report, the hunt and
the maps are the same as if you had used one name for each station, except that the hunt gives the
`*same` lines to check, and just those.

### Keeping your notes safe

It's proved that the program only reads files, makes folders and saves files. It's also proved that
before each save, it asks the system whether that would overwrite a protected file, and only saves if it
wouldn't. That the protected files are your notes is only tested, with links too. So is that linked notes
are read wherever the maps go, which `test/links.py` tries on the built program.

### The coordinates and the maps

These are proved:

- Once a station is fixed, no later line moves it, and the adjustment leaves it exactly there.
- A station has a position if, and only if, shots join it to a fixed one.
- The printed table has a row for each such station, with its name and its position to the
  millimeter, and no more rows than that. Every other station is named in an unplaced passage, and
  those passages hold no placed station.
- Whatever is saved is a map of the same survey. It has a line for each placed shot, between the
  points where its ends' positions fall on the page, and a mark for each fixed station where its
  given position falls.

Those proofs stop at the layout of the table, the arithmetic that turns a position into a point on the
page, and the SVG text for a line or a mark. Those are only tested, by reading the report and the maps
back on generated caves. So is that both maps are saved, and that they show nothing unplaced. The rest of
the report and the maps is only tested too.

That the coordinates are the least squares fit is only tested, against slow models on generated caves. So
is that none of those caves' shots is over five times as certain along its length as in any other
direction, or across it as above it. That last bound is proved of the deviations, but not of the weights
that are made of them.

Every run checks that the adjustment's last step is at most 0.01 mm, and that its weights aren't so
unlike that rounding would swamp them. Otherwise there's an error and no coordinates.

### The loops

Which loops are listed is only tested, against slow models on generated caves. Those check that none is a
sum of the others, that every loop is a sum of listed ones that are at least as certain, and that each
shot's most certain loop is listed.

It's only tested that the loops' sigmas suit honest readings, from a tape that's good to 2 to 12 cm and
angles that are good to about a degree. With angles of 2 and 5 degrees, the test is just that under 1 in
100 honest resurveyed shots are called bad.

### The suspects

It's proved that every shot whose reversal would close a listed bad loop is a suspect, and that every
suspect has evidence of a loop that goes from bad to good. Both go by the program's own sigmas.

Those sigmas, the truth of the evidence, and that only probable suspects are taken as corrected are only
tested, against a slow model. So are that the probable corrections work when they're all made together,
which suspects may have been shot backward, and which loops are called unexplained. The ranking, and that
the report lists each suspect, are tested by examples.

### The hunt

It's proved that the hunt finds at most 20 stretches, that each is over 4 sigma, and that each change
that it finds leaves 4 sigma or less. Those go by the program's own sigmas.

The rest is only tested. On generated caves, a slow model that fits the cave afresh for each shot checks
the sigmas, the stretches, the changes and their order, and that no shot over 4 sigma is left. The report
and the maps are compared with and without `--hunt`. The section's wording is tested by examples.

## Working on the code

The program is written in Stet. `stet test` runs the tests, and a change has to pass
`stet prove --thorough` and then `stet test --thorough --scripts`.

`src/main.stet` is the command, and each other module begins by saying what it does. `notes` reads the
files into a `survey`, `analysis` works out the positions, loops and suspects, `hunt` looks for other
blunders, and `report` and `maps` write the results.

A module's own tests are beside it, in a `.tests` file of the same name. The tests of the whole command
are in `src/command/`, with a file for each subject, and they share the helpers in `src/main.tests`. The
scripts in `test/` run the built program on large caves and on real links.

The helpers in `src/testing/` make up notes, and say what the answers should be:

| If your test needs | Use |
|-|-|
| A survey from a few lines that you write | `caves.cave_of` |
| Random caves, with or without blunders, whose answers `model` can work out. Try this first. | `books` |
| Random notes as text, where each shot has its own deviations, or many loops are equally certain | `caves.honest_notes` or `caves.mixed_notes` |
| A book whose stations have several names, which `*same` lines tie | `tied_books` |
| Files that are copies of each other, or nearly so | `near_copies` |
| To read a report or a map back | `outputs` |

Random notes with wrong lines in them are only for testing the reader, in `src/careless_notes.tests`.

A spec function or a slow model may look like a copy of the code that it checks. Keep the two separate,
so that one slip can't change both. The fit has two models, in `src/testing/model.tests` and
`src/adjustment.tests`.
