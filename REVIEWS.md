# Reviews

## 2027-01-06, at 1684783

One small bug, which is a refusal. I saw no panic or lost notes, and no coordinate, hunt or tie that
breaks the rules. In the notes below, ` / ` stands for a new line.

### Bug

**1. Notes that are reached through a link are refused if the maps go in the folder that has the link.**
In an empty folder, with PROJECT for this repository:

    ln -s PROJECT/sample notes
    caveloop notes/trip1.txt            # gives the report
    caveloop notes/trip1.txt --maps .

The second run should give the same report and save both maps. The file can be read, no map would
overwrite it, and `--maps` only says where the maps go. It exits with 2, with no report or maps, and says
`"notes/trip1.txt": access is denied`, after a paragraph that tells the surveyor to edit package.stet.
A link to a single file does the same, and so does a link in `maps/` with no `--maps`.

### For the owner to decide

None of these breaks a rule in SPEC.md, README.md or NOTES.md, but each could hurt a user.

1. **The hunt never points at a wrong `*same`, and its advice can hide one.** Here `w` is really `b`:
   `*fix a 0 0 0 / *sd 0.05 1 1 / a b 10 0 0 / b c 10 90 0 / c a 14.14 225 0 / w x 10 270 0 /
   x a 14.14 135 0 / w v 10 0 0 / *same w c`. The hunt says `c to x, at n:6: station c to b leaves 0.0
   sigma`, though line 6 has no `c`. Writing `b` on that line gives "0 bad" and a clean hunt, but the tie
   is still wrong, and `v` is 10 m too far east. Should such a change name the `*same` line too?
2. **A file of all the trips joined together isn't a copy.** `cat trip1.txt trip2.txt > all.txt`, given
   beside both of the sample's trips, counts every shot twice with no warning. The reversed bearing goes
   from probable to unlikely, and the hunt puts a sound shot first. A trip that's pasted twice into one
   file also makes it unlikely, and so does a backup that lacks the last line. You accepted partial
   copies, but the first two are whole ones.
3. **A `*fix` that has lost its star can pass as a shot.** `fix b 100 200 30` makes a 100 m shot from a
   new station called `fix`, and leaves `b` unfixed, with no warning.
4. **A `#` in a name can tie the wrong station.** `*same x b#2` ties `x` to `b`, with no warning if `b`
   is used.
5. **A letter from another alphabet hides a loop.** `a b 10 0 0 / b а 15 180 0`, where the second `а` is
   Cyrillic, gives "0 loops" and two stations that look alike.
6. **A hunt in a deep maze takes minutes.** With ten blunders in about 20,000 shots, and levels that are
   joined at every station, 5 levels took 96 s, 10 took 238 s and 19 took 386 s, with three runs going at
   once. The hunt's ticket asked for under a minute in a maze, but few caves have this shape. In a flat
   maze of 5,100 shots, 200 shots of length 0 at a deviation of 1e-7 took 158 s, against 2 s at 1e-6 or
   with `*same`.

These limits are already in README.md or NOTES.md, and I saw each of them:
- A shortcut can hide a 4 m flip behind "0 bad". `--hunt` does find it.
- With a tape misread by 20 m in a loop of about 100 shots, a reversal was called probable in 37 of 200.
- A wrong fix looks like a wrong shot. For a fix that was 5 m out, the hunt offered two sound tapes, each
  at 0.0 sigma.
- A blunder bends the map, and by a little more than README.md's "about 20 m":
  `*sd 0.003 0.5 0.5 / *fix a 0 0 0 / a b 10 0 -11 / b a 10 0 11` puts `b` 25.5 m down, in place of 1.9.

Smaller things: `--maps new/../x` exits with 3 if `new` is missing. A branching cave of 306,000 shots
took 5 to 8 s, where README.md says about 3.

### What I tried

- 4,000 random caves in three files, against a dense solver of my own. They had blunders, unlike
  instruments, plumbed shots, 0 to 3 fixes, unplaced passages, four tied names for each station and mixed
  line endings. The coordinates, names, order, warnings, stretches, sigmas and suggested changes all
  agreed, though three caves needed my solver to use 70 digits. The report and the maps were the same
  with one name for each station, and `--hunt` changed nothing else.
- Wrong, repeated and chained `*same` lines, tied fixes, and a renamed copy that's tied to its original.
- `nan`, `inf` and odd numbers, and names with markup, invisible characters or other scripts.
- Files that were empty, cut short, UTF-16, piped, linked or given twice, a report fed back as notes,
  notes where a map would go, and output to a full device.
- 10,000 tied files, hunts in very long loops, and 10,000 reversed backsights. Each took under 10 s.

### What's called proved

I read each "proved" in README.md against its claims. No claim says that the command hands each file to
the reader once and keeps the survey that results, or that a line adds only one shot or fix. The proof
that untied names stay apart also rests on which spellings count as one name, which is only tested.
README.md now says so.
