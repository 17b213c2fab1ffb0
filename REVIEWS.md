# Reviews

## 2027-01-06, at 1684783

One small bug, which is a refusal. I saw no panic or lost notes, and no coordinate, hunt or tie that
breaks the rules. In the notes below, ` / ` stands for a new line.

### Bug

**1. Notes that are reached through a link are refused if the maps go in the folder that has the link.**
In an empty folder, with PROJECT for this repository:

    ln -s PROJECT/sample notes
    caveloop notes/trip1.txt            # gives the report
    caveloop notes/trip1.txt --maps .

The second run should give the same report and save both maps. The file can be read, no map would
overwrite it, and `--maps` only says where the maps go. It exits with 2, with no report or maps, and says
`"notes/trip1.txt": access is denied`, after a paragraph that tells the surveyor to edit package.stet.
A link to a single file does the same, and so does a link in `maps/` with no `--maps`.

### For the owner to decide

None of these breaks a rule in SPEC.md, README.md or NOTES.md, but each could hurt a user.

1. **The hunt never points at a wrong `*same`, and its advice can hide one.** Here `w` is really `b`:
   `*fix a 0 0 0 / *sd 0.05 1 1 / a b 10 0 0 / b c 10 90 0 / c a 14.14 225 0 / w x 10 270 0 /
   x a 14.14 135 0 / w v 10 0 0 / *same w c`. The hunt says `c to x, at n:6: station c to b leaves 0.0
   sigma`, though line 6 has no `c`. Writing `b` on that line gives "0 bad" and a clean hunt, but the tie
   is still wrong, and `v` is 10 m too far east. Should such a change name the `*same` line too?
2. **A file of all the trips joined together isn't a copy.** `cat trip1.txt trip2.txt > all.txt`, given
   beside both of the sample's trips, counts every shot twice with no warning. The reversed bearing goes
   from probable to unlikely, and the hunt puts a sound shot first. A trip that's pasted twice into one
   file also makes it unlikely, and so does a backup that lacks the last line. You accepted partial
   copies, but the first two are whole ones.
3. **A `*fix` that has lost its star can pass as a shot.** `fix b 100 200 30` makes a 100 m shot from a
   new station called `fix`, and leaves `b` unfixed, with no warning.
4. **A `#` in a name can tie the wrong station.** `*same x b#2` ties `x` to `b`, with no warning if `b`
   is used.
5. **A letter from another alphabet hides a loop.** `a b 10 0 0 / b а 15 180 0`, where the second `а` is
   Cyrillic, gives "0 loops" and two stations that look alike.
6. **A hunt in a deep maze takes minutes.** With ten blunders in about 20,000 shots, and levels that are
   joined at every station, 5 levels took 96 s, 10 took 238 s and 19 took 386 s, with three runs going at
   once. The hunt's ticket asked for under a minute in a maze, but few caves have this shape. In a flat
   maze of 5,100 shots, 200 shots of length 0 at a deviation of 1e-7 took 158 s, against 2 s at 1e-6 or
   with `*same`.

These limits are already in README.md or NOTES.md, and I saw each of them:
- A shortcut can hide a 4 m flip behind "0 bad". `--hunt` does find it.
- With a tape misread by 20 m in a loop of about 100 shots, a reversal was called probable in 37 of 200.
- A wrong fix looks like a wrong shot. For a fix that was 5 m out, the hunt offered two sound tapes, each
  at 0.0 sigma.
- A blunder bends the map, and by a little more than README.md's "about 20 m":
  `*sd 0.003 0.5 0.5 / *fix a 0 0 0 / a b 10 0 -11 / b a 10 0 11` puts `b` 25.5 m down, in place of 1.9.

Smaller things: `--maps new/../x` exits with 3 if `new` is missing. A branching cave of 306,000 shots
took 5 to 8 s, where README.md says about 3.

### What I tried

- 4,000 random caves in three files, against a dense solver of my own. They had blunders, unlike
  instruments, plumbed shots, 0 to 3 fixes, unplaced passages, four tied names for each station and mixed
  line endings. The coordinates, names, order, warnings, stretches, sigmas and suggested changes all
  agreed, though three caves needed my solver to use 70 digits. The report and the maps were the same
  with one name for each station, and `--hunt` changed nothing else.
- Wrong, repeated and chained `*same` lines, tied fixes, and a renamed copy that's tied to its original.
- `nan`, `inf` and odd numbers, and names with markup, invisible characters or other scripts.
- Files that were empty, cut short, UTF-16, piped, linked or given twice, a report fed back as notes,
  notes where a map would go, and output to a full device.
- 10,000 tied files, hunts in very long loops, and 10,000 reversed backsights. Each took under 10 s.

### What's called proved

I read each "proved" in README.md against its claims. No claim says that the command hands each file to
the reader once and keeps the survey that results, or that a line adds only one shot or fix. The proof
that untied names stay apart also rests on which spellings count as one name, which is only tested.
README.md now says so.

## 2027-01-06, a second review, at bad1f4e

I looked where the review above didn't: the choice of loops, the suspects, steep shots, the marks on the
maps and the options. I found one small bug. I saw no panic, and no notes were changed.

### Bug

**1. After a comment, an unusual line break drops shots with no warning.** Here it's U+2028, Unicode's
line separator, which can come with pasted text:

    printf '*sd 0.05 1 1\n*fix a 0 0 0\na b 10 0 0 # cairn\342\200\250b a 15 180 0\n' > n
    caveloop n

The second shot should be read, which gives a bad loop, or be pointed out, since rule 7 is that no line
is skipped. The program says "1 shot" and "0 loops: 0 bad", and exits with 0. With no comment, it does
point the line out. U+2029, U+0085, a vertical tab and a form feed drop the shot too. If every line of
sample/trip2.txt ends in U+2028, and it's given after trip1.txt, the whole trip is left out in silence.
Such files are rare, and not every editor shows these characters as line breaks.

### For the owner to decide

These follow the rules as they're written, but each could hurt a user. The first matters most.

1. **In steep shafts, one slip still throws a station far away.** Here `b c` should have a bearing of 90:
   `*sd 0.003 0.5 0.5 / *fix a 0 0 0 / a b 50 0 -89 / b c 2 270 0 / a d 2 90 0 / d c 50 2 -89`. The loop
   is called bad, and is 4 m out to the west. Both routes put `b` under 1 m north of `a`, but the report
   puts it **51 m south**. With the shafts at -88 that's 20 m, and at -89.4 it's 73 m. At -89.5, where
   they count as plumbed, it only moves 2 m. My own solver gives the same 51 m from README.md's
   deviations. It's the harm that your ticket on lasers was about, but its rule of a fifth only covers
   a shot's length. Should it cover the deviation across a steep shot too?
2. **A leg that's reversed in both its readings points away from itself.** Here `a b` should be about 0:
   `*sd 0.05 1 1 / *fix a 0 0 0 / a b 10 180 0 / a b 10 180.5 0 / b c 10 90 0 / c a 14.14 225 0`. The
   real fault is called unlikely, and the hunt's only advice is to change the sound `c a` to 315.1.
3. **A wrong declination on a resurvey passes every check.** I surveyed 100 shots of 10 m at
   `*sd 0.05 1 1`, and came back over the same stations with a declination that was 3 degrees out. The two
   passes end 52 m apart, and the far end moves 26 m. It says "100 loops: 0 bad". README.md says that only
   listed loops are judged, but here the hunt finds nothing either.
4. **A probable suspect can give half the cure.** Here `a b` was sighted from its far end:
   `*sd 0.1 2 2 / *fix a 0 0 0 / a b 30 180 -2 / b c 30 90 0 / c a 42.42 225 -1.4`. The report only says to
   reverse the bearing. That gives "0 bad" and a clean hunt, with `b` 1.6 m too low. NOTES.md has this
   rule. It gave just the bearing in 254 of 2,663 random caves with one backward shot, and the worst
   advice left the shot's rise 7.8 m out. Should the report say when reversing both would fit too?
5. **With two reversals, a sound shot can be probable, and make a real one unlikely.**
   `*sd 0.003 0.5 0.5 / *declination 12 / *fix c 22.02 13.43 11.91 / *fix d 24.43 5.3 3.46 /
   b d 6.85 257.8 -56.9 / d a 7.83 199.6 2.6 / c a 10.6 92.2 -50 / b a 8.53 172.3 -39.1`. Reversing the
   bearings of `d a` and `b a` closes both loops. The report blames `b d`, and calls `d a` unlikely for
   breaking a loop that only that guess made good. Of about 12,000 small caves with two or three
   reversals, 252 had a sound shot called probable. Of about 8,000 with one, 2 did.
6. **A splay that an editor has tidied becomes a station.** With `…` for `...`, or `—` for `--`,
   `*sd 0.05 1 1 / *fix a 0 0 0 / a b 10 0 0 / a … 1.5 90 0 / b … 2 270 0` gives a false bad loop, and
   drags `b` 6 m.

Smaller things: a run on one trip that has no `*fix` replaces good maps with empty ones. If only side.svg
can't be saved, it says "the maps weren't saved", though overhead.svg has been replaced.

### What I tried

- 20,000 random caves of 4 to 14 stations, with 1 to 3 reversals, 0 to 3 fixes and unlike instruments,
  against a model of my own that goes through every sum of loops. The listed loops were always a full set
  with the least variance. Their errors and sigmas agreed, as did the sigmas in the suspects' evidence.
  No suspect was missed, and the probable corrections never broke a good loop. I compared the verdicts
  with the planted reversals, but didn't model the scores.
- Both maps of 1,595 of those caves, read back against the report: the bad loops, the suspects and their
  numbers, the grid, the scale bar, `--facing` and the long axis. All agreed. I didn't see them drawn.
- Odd values of `--facing`, a maps folder that's a file or a link, a map as standard input, odd file
  names, and station names that XML can't hold.
- Exact shots, down to 1e-7, at the end of 20,000 rough ones, at grid coordinates. None was refused.
- Caves of up to 70,000 shots: 1,000 fixes, a hub of 20,000 shots, ladders, legs read three times, long
  loops that cross, and a maze with a tenth of its bearings reversed. Each took under 2 s. I hunted in
  seven such caves, and each took under 10 s.
