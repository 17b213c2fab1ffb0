// What --hunt adds to the report.
import random
import server/scenarios { CommandResult, run_command, write_file }
import ../main { entrance_trip, expect_same_maps, later_trip, with_tool, write_drawn }
import ../testing/books

const hunt_heading = "HUNT (worst first; each stretch is set aside before the next)\n"

// Returns the hunt's lines, after checking that the report and the maps are otherwise unchanged.
fn hunt_in(files: Str) -> Text {
  plain = run_command("{files} --maps plain")
  hunted = run_command("{files} --hunt")
  (summary, some(rest)) = plain.stdout.cut_text("\n\n") else panic("there's no report")
  lines = hunted.stdout.trim_prefix("{summary}\n\n{hunt_heading}").cut_text("\n\n").0
  expect hunted == CommandResult { stdout: "{summary}\n\n{hunt_heading}{lines}\n\n{rest}" }
  expect_same_maps("maps", "plain")
  lines
}

fn expect_hunt(notes: Str, expected: Str) {
  with_tool(() => {
    write_file("t.txt", notes)
    expect hunt_in("t.txt") == expected
  })
}

const two_loops = """
  *sd 0.05 1 1
  *fix a 0 0 0
  a b 11.04 57.2 -10.4
  b c 10.84 106 -16
  c d 11.33 44.1 -4.9
  b e 11.58 10.6 14.5
  e f 10.95 68.2 -11.4
  f d 12.7 149.2 -21.8
  a g 12.09 142 -18.6
  g h 12.46 105.8 -23.9
  h i 13.5 48.6 4.7
  i d 14.18 355.3 8.4
  d j 9.49 58.4 -5.9
  """

test "a hunt finds nothing in sound notes, or in notes with no loops" with scenarios {
  expect_hunt(each(two_loops, entrance_trip, later_trip), "No shot is over 4 sigma.")
}

test "a hunt gives a stretch's lines in ranges, which never run on into another file"
    with scenarios {
  with_tool(() => {
    write_file("one", "*sd 0.05 1 1\na b 10 0 0\n\nb c 10 0 0\nc d 10 0 0")
    write_file("two", "*sd 0.05 1 1\n\n\n\n\nd e 10 0 0\ne x 1 0 0\na e 43 0 0")
    expect hunt_in("one two").lines()[0] == "1. 3.00 m (16.6 sigma) in one:2 one:4-5 two:6 two:8"
  })
}

test "numbers that are only too extreme for the hunt don't cost the report" with scenarios {
  expect_hunt(
    "*sd 0.05 1 1\nx y 10 20 5\nz x 11 200 4\n*sd 1e-20 1e-20 1e-20\ny z 10.3 33 7",
    "More remain. They're too extreme to test accurately.",
  )
}

test "a hunt changes nothing else in the report or the maps of a drawn cave" (seed: u32)
    with scenarios {
  with_tool(() => {
    var rng = random.new(seed)
    book = books.draw(edit rng).with_slips(edit rng)
    files = write_drawn(book, book.files()) else return
    expect not hunt_in(files).contains("More remain")
  })
}

test "a hunt finds a misread tape" with scenarios {
  expect_hunt(two_loops.replace("e f 10.95", "e f 20.95"), """
    1. 10.09 m (32.6 sigma) in t.txt:6-8
       e to f, at t.txt:7: tape 20.95 to 10.87 leaves 1.0 sigma
    """)
}

test "a hunt finds a bearing, before declination, and then starts afresh with the rest"
    with scenarios {
  expect_hunt(
    """
      *sd 0.05 1 1
      *declination 2.5
      *fix a 0 0 0
      a b 11 54.1 -10.8
      b c 10.87 104.8 -15.8
      c d 11.4 42 -5
      b e 11.55 107.3 14.9
      e f 10.96 65.9 -10.2
      f d 12.76 147.1 -24.2
      a g 12.09 139.3 -19.6
      g h 12.49 102.6 -8.8
      h c 15.57 1.1 14.2
      """,
    """
      1. 17.10 m (52.1 sigma) in t.txt:6-9
         b to e, at t.txt:7: bearing 107.3 to 8.6 leaves 1.9 sigma
      2. 3.01 m (6.3 sigma) in t.txt:4-5 t.txt:10-12
         g to h, at t.txt:11: inclination -8.8 to -22.6 leaves 0.8 sigma
         b to c, at t.txt:5: inclination -15.8 to -0.4 leaves 1.5 sigma
         a to b, at t.txt:4: inclination -10.8 to 4 leaves 2.2 sigma
         h to c, at t.txt:12: inclination 14.2 to 3.6 leaves 2.8 sigma
         a to g, at t.txt:10: inclination -19.6 to -32.4 leaves 3.2 sigma
      """,
  )
}

test "a hunt covers unplaced passages, plumbed shots and routes between fixes" with scenarios {
  expect_hunt(
    """
      *sd 0.05 1 1
      *fix a 0 0 0
      *fix c 26 -6 4
      a b 11 56.5 -10.5
      b c 10.85 106.5 -16

      x y 12 - 90
      y z 9 40 25
      z x 11.56 220.5 45
      """,
    """
      1. 23.98 m (115.3 sigma) in t.txt:7-9
         x to y, at t.txt:7: swapping its stations leaves 0.3 sigma
      2. 14.52 m (60.0 sigma) in t.txt:4-5
         No single change fits.
      """,
  )
}

test "a hunt finds a shot that no listed loop calls bad" with scenarios {
  expect_hunt(
    """
      *fix a 0 0 0
      *sd 0.05 0.5 0.5
      a b 10 90 0
      *sd 0.1 1 1
      a b 10.36 90.5 0.5
      a b 9.83 89.5 -0.3
      a b 9.86 90.2 0.4
      a b 9.81 89.8 -0.6
      """,
    """
      1. 0.45 m (4.1 sigma) in t.txt:5
         a to b, at t.txt:5: tape 10.36 to 9.93 leaves 0.8 sigma
      """,
  )
}

test "a hunt shows the best five changes, and counts the rest" with scenarios {
  expect_hunt(
    """
      *sd 0.05 1 1
      *fix a 0 0 0
      *fix z 78.3 1.5 -0.9
      a b 10 89 -1
      b c 12.4 91.5 0.5
      c d 18.1 87 -2
      *sd 0.0001 1 1
      d d2 0 0 0
      *sd 0.05 1 1
      d2 e 9.7 90 1
      e f 11.2 86 -1.5
      f g 13.6 90.5 0
      g z 13.3 88 -1
      """,
    """
      1. 9.92 m (71.2 sigma) in t.txt:4-6 t.txt:8 t.txt:10-13
         g to z, at t.txt:13: tape 13.3 to 3.38 leaves 0.1 sigma
         c to d, at t.txt:6: tape 18.1 to 8.18 leaves 0.4 sigma
         e to f, at t.txt:11: tape 11.2 to 1.31 leaves 0.6 sigma
         f to g, at t.txt:12: tape 13.6 to 3.73 leaves 1.1 sigma
         a to b, at t.txt:4: tape 10 to 0.26 leaves 1.4 sigma
         and 1 more
      """,
  )
}

test "a suggested angle is never 360 or -0" with scenarios {
  fixes = "*sd 0.05 1 1\n*fix a 0 0 0\n*fix b -0.002 10 -0.002\n"
  (shot, change) = each(("20.50 0", "bearing 20.5 to 0"), ("0 -20.0", "inclination -20 to 0"))
  with_tool(() => {
    write_file("t", "{fixes}a b 10 {shot}")
    expect hunt_in("t").lines()[1..] == ["   a to b, at t:4: {change} leaves 0.0 sigma"]
  })
}

test "a hunt finds a trip that was joined to the wrong station" with scenarios {
  with_tool(() => {
    write_file(
      "one.txt",
      """
        *sd 0.05 1 1
        *fix a 0 0 0
        a b 11.07 55.9 -10.2
        b c 10.87 107.2 -16.9
        c d 11.35 44.5 -5.7
        d j 9.46 57.7 -6.2
        """,
    )
    write_file(
      "two.txt",
      """
        *sd 0.05 1 1
        b e 11.58 11.1 14.5
        e f 10.98 68 -10.7
        f j 12.75 149.1 -23.2
        """,
    )
    expect hunt_in("one.txt two.txt") == """
      1. 9.20 m (29.6 sigma) in one.txt:4-6 two.txt:2-4
         d to j, at one.txt:6: tape 9.46 to 0.35 leaves 0.6 sigma
         f to j, at two.txt:4: station j to d leaves 1.0 sigma
      """
  })
}

test "a hunt stops after 20, and offers fixed stations whose shots were set aside" with scenarios {
  var notes = "*sd 0.05 1 1\n*fix a 0 0 0\n", expected = ""
  for n in 1..=21 { notes.add("*fix p{n} 0 {n + 4} 0\na p{n} {2 * n + 5} 0 0\n") }

  sigmas = "134.1 133.7 133.2 132.8 132.2 131.6 131.0 130.2 129.4 128.4 "
    + "127.3 126.1 124.6 122.8 120.6 118.0 114.6 100.0 80.0 60.0"
  for rank, sigma in sigmas.words().list() {
    n = 21 - rank
    shot = "   a to p{n}, at t.txt:{2 * n + 2}:"
    expected.add("{rank + 1}. {n + 1}.00 m ({sigma} sigma) in t.txt:{2 * n + 2}\n")
    expected.add("{shot} tape {2 * n + 5} to {n + 4} leaves 0.0 sigma\n")
    if n <= 10 {
      expected.add("{shot} station p{n} to p{2 * n + 1} leaves 0.0 sigma\n")
    }
  }

  expect_hunt(notes, expected + "More remain.")
}

test "a change of station points at the *same line for the name that was written" with scenarios {
  with_tool(() => {
    write_file(
      "trip.txt",
      """
        *fix a 0 0 0
        *sd 0.05 1 1
        a b 10 0 0
        b c 10 90 0
        c a 14.14 225 0
        w x 10 270 0
        x a 14.14 135 0
        w v 10 0 0
        *same w c
        """,
    )
    expect run_command("trip.txt --hunt") == CommandResult {
      stdout: """
        6 shots, 68.28 m in all
        5 stations: 1 fixed, 0 unplaced
        2 loops: 1 bad

        HUNT (worst first; each stretch is set aside before the next)
        1. 10.00 m (49.5 sigma) in trip.txt:6-7
           c to x, at trip.txt:6: tape 10 to 20 leaves 0.0 sigma
           c to x, at trip.txt:6: station c to b leaves 0.0 sigma
              check the *same for w first: trip.txt:9

        UNEXPLAINED BAD LOOPS (check their distances, station names, fixes and *sd lines)
        No single reversal accounts for loop 1.

        LOOPS (errors in meters, before adjustment; bad above 4 sigma)
        loop  length    east  north    up  error     %  sigma       route
           1   38.28  -10.00   0.00  0.00  10.00  26.1   38.9  BAD  a x c a
           2   34.14    0.00   0.00  0.00   0.00   0.0    0.0  ok   a b c a

        STATIONS (meters)
        station    east   north     up
        a         0.000   0.000  0.000  fixed
        b        -3.257  10.235  0.000
        c         6.476  13.104  0.000
        x        -4.136  15.086  0.000
        v         6.476  23.104  0.000

        """,
    }
  })
}

test "it gives each *same line that has that name, but no ties further along the chain"
    with scenarios {
  with_tool(() => {
    write_file(
      "ties.txt",
      """
        *same c k
        *same c w
        *same w u
        """,
    )
    write_file(
      "one.txt",
      """
        *sd 0.05 1 1
        *fix a 0 0 0
        a b 10 0 0
        b c 10 90 0
        k a 14.14 225 0
        """,
    )
    write_file(
      "two.txt",
      """
        *sd 0.05 1 1
        a x 12 280 0
        x w 14.22 56.2 0
        u v 10 0 0
        """,
    )
    expect run_command("ties.txt one.txt two.txt --hunt") == CommandResult {
      stdout: """
        6 shots, 70.36 m in all
        5 stations: 1 fixed, 0 unplaced
        2 loops: 1 bad

        HUNT (worst first; each stretch is set aside before the next)
        1. 10.00 m (60.5 sigma) in two.txt:2-3
           x to c, at two.txt:3: station c to b leaves 0.0 sigma
              check the *same for w first: ties.txt:2 ties.txt:3

        UNEXPLAINED BAD LOOPS (check their distances, station names, fixes and *sd lines)
        No single reversal accounts for loop 1.

        LOOPS (errors in meters, before adjustment; bad above 4 sigma)
        loop  length    east  north    up  error     %  sigma       route
           1   40.36  -10.00   0.00  0.00  10.00  24.8   53.1  BAD  a x c a
           2   34.14    0.00   0.00  0.00   0.00   0.0    0.0  ok   a b c a

        STATIONS (meters)
        station    east   north     up
        a         0.000   0.000  0.000  fixed
        b        -3.029  10.164  0.000
        c         6.722  12.165  0.000
        x        -9.657   9.425  0.000
        v         6.722  22.165  0.000

        """,
    }
  })
}

test "the name is spelled as on the shot's line, and its ties don't count among the five changes"
    with scenarios {
  expect_hunt(
    """
      *sd 0.05 1 1
      *same c \u{f6}
      *same a e
      *same \u{f6}\u{ad} c
      *fix a 0 0 0
      *fix b 50 0 0
      *fix c 60 0 0
      o\u{308} p 10 270 0
      p q 10 270 0
      q r 10 270 0
      r s 10 270 0
      s e 10 270 0
      """,
    """
      1. 10.00 m (89.4 sigma) in t.txt:8-12
         c to p, at t.txt:8: tape 10 to 20 leaves 0.0 sigma
         c to p, at t.txt:8: station c to b leaves 0.0 sigma
            check the *same for o\u{308} first: t.txt:2 t.txt:4
         p to q, at t.txt:9: tape 10 to 20 leaves 0.0 sigma
         q to r, at t.txt:10: tape 10 to 20 leaves 0.0 sigma
         r to s, at t.txt:11: tape 10 to 20 leaves 0.0 sigma
         and 1 more
      """,
  )
}

test "a hunt in an unplaced passage offers a station, and gives the *same line to check"
    with scenarios {
  with_tool(() => {
    write_file(
      "t.txt",
      """
        *sd 0.05 1 1
        a b 10 0 2
        b c 10 90 -3
        c a 14.14 225 0.7
        w x 10 270 1
        x a 14.15 135 -2.1
        *same w c
        """,
    )
    expect run_command("t.txt --hunt") == CommandResult {
      stdout: """
        5 shots, 58.29 m in all
        4 stations: 0 fixed, 4 unplaced
        2 loops: 1 bad

        HUNT (worst first; each stretch is set aside before the next)
        1. 10.01 m (49.6 sigma) in t.txt:5-6
           c to x, at t.txt:5: station c to b leaves 0.1 sigma
              check the *same for w first: t.txt:7
           c to x, at t.txt:5: tape 10 to 20.01 leaves 0.7 sigma

        UNEXPLAINED BAD LOOPS (check their distances, station names, fixes and *sd lines)
        No single reversal accounts for loop 1.

        UNPLACED PASSAGES (nothing joins them to a fixed station)
        t.txt:2: 5 shots, 58.29 m
          stations: a b c x

        LOOPS (errors in meters, before adjustment; bad above 4 sigma)
        loop  length    east  north    up  error     %  sigma       route
           1   38.29  -10.00   0.00  0.52  10.01  26.1   39.0  BAD  c a x c
           2   34.14   -0.01   0.00  0.00   0.01   0.0    0.1  ok   a b c a

        No station could be placed. Give one a position with *fix.

        """,
    }
  })
}
