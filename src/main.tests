// These tests run the real main on a simulated machine.
import random
import server/scenarios { CommandResult, read_file, run_command, start_command, write_file }
import ./books { Book }
import ./outputs
import ./teams
import ./trips

pub const entrance_trip = """
  *sd 0.05 1 1
  *fix entrance 100 200 50
  entrance a 10 270 0
  a b 4 - -90
  """

pub const later_trip = """
  *sd 0.1 2 2
  c b 6 180 0
  x y 3 45 0
  """

// Runs the scene on a machine that has the program, and no files.
pub fn with_tool(scene: fn()) { scenarios.run(main, autostart: false, scene) }

pub fn failure(exit_code: u8, stderr: Str) -> CommandResult { CommandResult { exit_code, stderr } }

pub fn copy_refusal(repeat: Str, original: Str) -> CommandResult {
  failure(2, "caveloop: {repeat} is a copy of {original}: it has exactly the same shots\n")
}

// Writes a drawn book's files, and returns their names for a command line. Once in a great while,
// two of them have the same shots. Then it checks that they're refused, and returns none.
fn write_drawn(book: Book, files: [(Text, Text)]) -> Text? {
  for (name, text) in files { write_file(name, text) }
  names = files.map(file => file.0).join(" ")
  (repeat, original) = trips.first_copy(trips.of_book(book)) else return names
  for option in ["", "--hunt"] {
    expect run_command("{names} {option}") == copy_refusal("trip{repeat}", "trip{original}")
  }

  none
}

// Both maps were saved in each folder, and they're the same in the two.
fn expect_same_maps(folder: Str, other: Str) {
  for map in ["overhead.svg", "side.svg"] {
    expect read_file("{folder}/{map}") is some(drawn) and read_file("{other}/{map}") == drawn
  }
}

test "trips are joined, and what's unconnected is reported" with scenarios {
  with_tool(() => {
    write_file("one", entrance_trip)
    write_file("two", later_trip)
    expect run_command("one two") == CommandResult {
      stdout: """
        4 shots, 23.00 m in all
        6 stations: 1 fixed, 2 unplaced
        0 loops: 0 bad

        UNPLACED PASSAGES (nothing joins them to a fixed station)
        two:3: 1 shot, 3.00 m
          stations: x y

        STATIONS (meters)
        station      east    north      up
        entrance  100.000  200.000  50.000  fixed
        a          90.000  200.000  50.000
        b          90.000  200.000  46.000
        c          90.000  206.000  46.000

        """,
    }
  })
}

test "each loop's error is reported, and spread" with scenarios {
  with_tool(() => {
    write_file("one", entrance_trip)
    write_file(
      "three",
      """
        *sd 0.05 1 1
        *fix exit 80 200 50
        a exit 10.1 270 0
        b a 5 - 90
        """,
    )
    expect run_command("one three") == CommandResult {
      stdout: """
        4 shots, 29.10 m in all
        4 stations: 2 fixed, 0 unplaced
        2 loops: 1 bad

        UNEXPLAINED BAD LOOPS (check their distances, station names, fixes and *sd lines)
        No single reversal accounts for loop 1.

        LOOPS (errors in meters, before adjustment; bad above 4 sigma)
        loop  length   east  north    up  error     %  sigma       route
           1    9.00   0.00   0.00  1.00   1.00  11.1   14.1  BAD  a b a
           2   20.10  -0.10   0.00  0.00   0.10   0.5    1.4  ok   entrance a exit (fixed to fixed)

        STATIONS (meters)
        station      east    north      up
        entrance  100.000  200.000  50.000  fixed
        a          90.050  200.000  50.000
        b          90.050  200.000  45.500
        exit       80.000  200.000  50.000  fixed

        """,
    }
  })
}

test "fixed stations stay put even if shots of no length say that they're one" with scenarios {
  with_tool(() => {
    write_file(
      "three",
      "*sd 0.05 1 1\n*fix a 0 0 0\n*fix b 3 0 0\n*fix c 0 0 -1\na b 0 0 0\na c 0 0 0",
    )
    expect run_command("three").stdout == """
      2 shots, 0.00 m in all
      3 stations: 3 fixed, 0 unplaced
      2 loops: 2 bad

      UNEXPLAINED BAD LOOPS (check their distances, station names, fixes and *sd lines)
      No single reversal accounts for loops 1, 2.

      LOOPS (errors in meters, before adjustment; bad above 4 sigma)
      loop  length   east  north    up  error  %  sigma       route
         1    0.00  -3.00   0.00  0.00   3.00  -   60.0  BAD  a b (fixed to fixed)
         2    0.00   0.00   0.00  1.00   1.00  -   20.0  BAD  a c (fixed to fixed)

      STATIONS (meters)
      station   east  north      up
      a        0.000  0.000   0.000  fixed
      b        3.000  0.000   0.000  fixed
      c        0.000  0.000  -1.000  fixed

      """
  })
}

test "a name that looks the same closes its loop, however it was typed" with scenarios {
  with_tool(() => {
    retyped = each("Ho\u{308}hle", "H\u{f6}h\u{ad}le", "H\u{f6}hle\u{200d}")
    write_file(
      "three",
      "*sd 0.05 1 1\n*fix H\u{f6}hle 0 0 0\nH\u{f6}hle b 10 0 0\nb {retyped} 13 180 0",
    )
    expect run_command("three").stdout.contains("2 stations: 1 fixed, 0 unplaced\n1 loop: 1 bad\n")
  })
}

test "with no fixed station, nothing is placed" with scenarios {
  with_tool(() => {
    write_file("two", later_trip)
    ran = run_command("two")
    expect ran.exit_code == 0 and ran.stdout.contains("4 stations: 0 fixed, 4 unplaced")
    expect ran.stdout.ends_with("No station could be placed. Give one a position with *fix.\n")
  })
}

test "both maps are saved, where and how the options say" with scenarios {
  with_tool(() => {
    write_file("one", entrance_trip)
    write_file("two", later_trip)
    expect run_command("one two").exit_code == 0
    expect read_file("maps/overhead.svg") is some(svg) and svg.contains("Overhead view")
    expect read_file("maps/side.svg") is some(svg) and svg.contains("facing bearing 16")

    expect run_command("one --maps out/2027 --facing 270").exit_code == 0
    expect read_file("out/2027/side.svg") is some(svg) and svg.contains("facing bearing 270")
    expect run_command("one --facing 361").exit_code == 2
  })
}

test "the report and both maps show the model's positions, and the rest are reported unplaced" (
  seed: u32,
) with scenarios {
  with_tool(() => {
    facing = F64(seed % 360)
    for book in books.draw_many(seed, 3) {
      files = write_drawn(book, book.files()) else continue
      ran = run_command("{files} --facing {facing}")
      expect ran.exit_code == 0 and ran.stderr == ""
      outputs.expect_report_of(book, ran.stdout)
      outputs.expect_map_of(book, read_file("maps/overhead.svg") else panic("no map"), none)
      outputs.expect_map_of(book, read_file("maps/side.svg") else panic("no map"), facing)
      for (name, text) in book.files() { expect read_file(name) == text }
    }
  })
}

test "a map never overwrites the notes" with scenarios {
  with_tool(() => {
    write_file("two", later_trip)
    write_file("side.svg", entrance_trip)
    expect run_command("two side.svg --maps .") == failure(
      2,
      "caveloop: a map would overwrite the notes, so choose another folder with --maps\n",
    )
    expect read_file("side.svg") == entrance_trip and read_file("overhead.svg") is none
  })
}

test "maps that can't be saved are an error" with scenarios {
  with_tool(() => {
    write_file("one", entrance_trip)
    write_file("two", later_trip)
    ran = run_command("one --maps two")
    expect ran.exit_code == 3 and ran.stderr.contains("the maps weren't saved")
    expect read_file("two") == later_trip
  })
}

test "a reader that goes away ends the tool with 141" with scenarios {
  with_tool(() => {
    write_file("one", entrance_trip)
    process = start_command("one")
    process.close_output()
    expect process.wait_for_exit(1m) == 141
  })
}

const hunt_heading = "HUNT (worst first; each stretch is set aside before the next)\n"

// Returns the hunt's lines, after checking that the report and the maps are otherwise unchanged.
fn hunt_in(files: Str) -> Text {
  plain = run_command("{files} --maps plain")
  hunted = run_command("{files} --hunt")
  (summary, some(rest)) = plain.stdout.cut_text("\n\n") else panic("there's no report")
  lines = hunted.stdout.trim_prefix("{summary}\n\n{hunt_heading}").cut_text("\n\n").0
  expect hunted == CommandResult { stdout: "{summary}\n\n{hunt_heading}{lines}\n\n{rest}" }
  expect_same_maps("maps", "plain")
  lines
}

fn expect_hunt(notes: Str, expected: Str) {
  with_tool(() => {
    write_file("t.txt", notes)
    expect hunt_in("t.txt") == expected
  })
}

const two_loops = """
  *sd 0.05 1 1
  *fix a 0 0 0
  a b 11.04 57.2 -10.4
  b c 10.84 106 -16
  c d 11.33 44.1 -4.9
  b e 11.58 10.6 14.5
  e f 10.95 68.2 -11.4
  f d 12.7 149.2 -21.8
  a g 12.09 142 -18.6
  g h 12.46 105.8 -23.9
  h i 13.5 48.6 4.7
  i d 14.18 355.3 8.4
  d j 9.49 58.4 -5.9
  """

test "a hunt finds nothing in sound notes, or in notes with no loops" with scenarios {
  expect_hunt(each(two_loops, entrance_trip, later_trip), "No shot is over 4 sigma.")
}

test "a hunt gives a stretch's lines in ranges, which never run on into another file"
    with scenarios {
  with_tool(() => {
    write_file("one", "*sd 0.05 1 1\na b 10 0 0\n\nb c 10 0 0\nc d 10 0 0")
    write_file("two", "*sd 0.05 1 1\n\n\n\n\nd e 10 0 0\ne x 1 0 0\na e 43 0 0")
    expect hunt_in("one two").lines()[0] == "1. 3.00 m (16.6 sigma) in one:2 one:4-5 two:6 two:8"
  })
}

test "numbers that are only too extreme for the hunt don't cost the report" with scenarios {
  expect_hunt(
    "*sd 0.05 1 1\nx y 10 20 5\nz x 11 200 4\n*sd 1e-20 1e-20 1e-20\ny z 10.3 33 7",
    "More remain. They're too extreme to test accurately.",
  )
}

test "a hunt changes nothing else in the report or the maps of a drawn cave" (seed: u32)
    with scenarios {
  with_tool(() => {
    var rng = random.new(seed)
    book = books.draw(edit rng).with_slips(edit rng)
    files = write_drawn(book, book.files()) else return
    expect not hunt_in(files).contains("More remain")
  })
}

test "a hunt finds a misread tape" with scenarios {
  expect_hunt(two_loops.replace("e f 10.95", "e f 20.95"), """
    1. 10.09 m (32.6 sigma) in t.txt:6-8
       e to f, at t.txt:7: tape 20.95 to 10.87 leaves 1.0 sigma
    """)
}

test "a hunt finds a bearing, before declination, and then starts afresh with the rest"
    with scenarios {
  expect_hunt(
    """
      *sd 0.05 1 1
      *declination 2.5
      *fix a 0 0 0
      a b 11 54.1 -10.8
      b c 10.87 104.8 -15.8
      c d 11.4 42 -5
      b e 11.55 107.3 14.9
      e f 10.96 65.9 -10.2
      f d 12.76 147.1 -24.2
      a g 12.09 139.3 -19.6
      g h 12.49 102.6 -8.8
      h c 15.57 1.1 14.2
      """,
    """
      1. 17.10 m (52.1 sigma) in t.txt:6-9
         b to e, at t.txt:7: bearing 107.3 to 8.6 leaves 1.9 sigma
      2. 3.01 m (6.3 sigma) in t.txt:4-5 t.txt:10-12
         g to h, at t.txt:11: inclination -8.8 to -22.6 leaves 0.8 sigma
         b to c, at t.txt:5: inclination -15.8 to -0.4 leaves 1.5 sigma
         a to b, at t.txt:4: inclination -10.8 to 4 leaves 2.2 sigma
         h to c, at t.txt:12: inclination 14.2 to 3.6 leaves 2.8 sigma
         a to g, at t.txt:10: inclination -19.6 to -32.4 leaves 3.2 sigma
      """,
  )
}

test "a hunt covers unplaced passages, plumbed shots and routes between fixes" with scenarios {
  expect_hunt(
    """
      *sd 0.05 1 1
      *fix a 0 0 0
      *fix c 26 -6 4
      a b 11 56.5 -10.5
      b c 10.85 106.5 -16

      x y 12 - 90
      y z 9 40 25
      z x 11.56 220.5 45
      """,
    """
      1. 23.98 m (115.3 sigma) in t.txt:7-9
         x to y, at t.txt:7: swapping its stations leaves 0.3 sigma
      2. 14.52 m (60.0 sigma) in t.txt:4-5
         No single change fits.
      """,
  )
}

test "a hunt finds a shot that no listed loop calls bad" with scenarios {
  expect_hunt(
    """
      *fix a 0 0 0
      *sd 0.05 0.5 0.5
      a b 10 90 0
      *sd 0.1 1 1
      a b 10.36 90.5 0.5
      a b 9.83 89.5 -0.3
      a b 9.86 90.2 0.4
      a b 9.81 89.8 -0.6
      """,
    """
      1. 0.45 m (4.1 sigma) in t.txt:5
         a to b, at t.txt:5: tape 10.36 to 9.93 leaves 0.8 sigma
      """,
  )
}

test "a hunt shows the best five changes, and counts the rest" with scenarios {
  expect_hunt(
    """
      *sd 0.05 1 1
      *fix a 0 0 0
      *fix z 78.3 1.5 -0.9
      a b 10 89 -1
      b c 12.4 91.5 0.5
      c d 18.1 87 -2
      *sd 0.0001 1 1
      d d2 0 0 0
      *sd 0.05 1 1
      d2 e 9.7 90 1
      e f 11.2 86 -1.5
      f g 13.6 90.5 0
      g z 13.3 88 -1
      """,
    """
      1. 9.92 m (71.2 sigma) in t.txt:4-6 t.txt:8 t.txt:10-13
         g to z, at t.txt:13: tape 13.3 to 3.38 leaves 0.1 sigma
         c to d, at t.txt:6: tape 18.1 to 8.18 leaves 0.4 sigma
         e to f, at t.txt:11: tape 11.2 to 1.31 leaves 0.6 sigma
         f to g, at t.txt:12: tape 13.6 to 3.73 leaves 1.1 sigma
         a to b, at t.txt:4: tape 10 to 0.26 leaves 1.4 sigma
         and 1 more
      """,
  )
}

test "a suggested angle is never 360 or -0" with scenarios {
  fixes = "*sd 0.05 1 1\n*fix a 0 0 0\n*fix b -0.002 10 -0.002\n"
  (shot, change) = each(("20.50 0", "bearing 20.5 to 0"), ("0 -20.0", "inclination -20 to 0"))
  with_tool(() => {
    write_file("t", "{fixes}a b 10 {shot}")
    expect hunt_in("t").lines()[1..] == ["   a to b, at t:4: {change} leaves 0.0 sigma"]
  })
}

test "a hunt finds a trip that was tied in to the wrong station" with scenarios {
  with_tool(() => {
    write_file(
      "one.txt",
      """
        *sd 0.05 1 1
        *fix a 0 0 0
        a b 11.07 55.9 -10.2
        b c 10.87 107.2 -16.9
        c d 11.35 44.5 -5.7
        d j 9.46 57.7 -6.2
        """,
    )
    write_file(
      "two.txt",
      """
        *sd 0.05 1 1
        b e 11.58 11.1 14.5
        e f 10.98 68 -10.7
        f j 12.75 149.1 -23.2
        """,
    )
    expect hunt_in("one.txt two.txt") == """
      1. 9.20 m (29.6 sigma) in one.txt:4-6 two.txt:2-4
         d to j, at one.txt:6: tape 9.46 to 0.35 leaves 0.6 sigma
         f to j, at two.txt:4: station j to d leaves 1.0 sigma
      """
  })
}

test "a hunt stops after 20, and offers fixed stations whose shots were set aside" with scenarios {
  var notes = "*sd 0.05 1 1\n*fix a 0 0 0\n", expected = ""
  for n in 1..=21 { notes.add("*fix p{n} 0 {n + 4} 0\na p{n} {2 * n + 5} 0 0\n") }

  sigmas = "134.1 133.7 133.2 132.8 132.2 131.6 131.0 130.2 129.4 128.4 "
    + "127.3 126.1 124.6 122.8 120.6 118.0 114.6 100.0 80.0 60.0"
  for rank, sigma in sigmas.words().list() {
    n = 21 - rank
    shot = "   a to p{n}, at t.txt:{2 * n + 2}:"
    expected.add("{rank + 1}. {n + 1}.00 m ({sigma} sigma) in t.txt:{2 * n + 2}\n")
    expected.add("{shot} tape {2 * n + 5} to {n + 4} leaves 0.0 sigma\n")
    if n <= 10 {
      expected.add("{shot} station p{n} to p{2 * n + 1} leaves 0.0 sigma\n")
    }
  }

  expect_hunt(notes, expected + "More remain.")
}

// Three teams' books, which only *same lines join.
const a_shots = "a1 a2 10.94 56.7 -9.5\na2 a3 12.5 98.1 -13.9\na3 a4 11.47 39 -6.2\n"
const b_shots = "b0 b1 11.77 329.7 -9.3\nb1 b2 13.34 252.5 17.4\nb2 b3 13.18 187 8.4\n"
const c_shots = "c1 c2 12.41 51 23.8\nc2 c3 12.89 37.5 27.7\n"

fn write_trip(name: Str, lines: Str) { write_file(name, "*sd 0.05 1 1\n{lines}") }

fn with_teams(scene: fn()) {
  with_tool(() => {
    write_trip("one.txt", "*fix a1 100 200 50\n{a_shots}")
    write_trip("two.txt", b_shots)
    write_trip("three.txt", c_shots)
    scene()
  })
}

test "tied names close a loop, whether the tie is above its shots or below" with scenarios {
  with_teams(() => {
    write_trip("two.txt", "*same b0 a4\n{b_shots}*same a2 b3  # the cairn\n")
    expect run_command("one.txt two.txt") == CommandResult {
      stdout: """
        6 shots, 73.20 m in all
        6 stations: 1 fixed, 0 unplaced
        1 loop: 0 bad

        LOOPS (errors in meters, before adjustment; bad above 4 sigma)
        loop  length   east  north     up  error    %  sigma      route
           1   62.26  -0.40   0.41  -0.23   0.62  1.0    1.6  ok  a2 a3 a4 b1 b2 a2

        STATIONS (meters)
        station     east    north      up
        a1       100.000  200.000  50.000  fixed
        a2       109.018  205.924  48.194
        a3       121.040  204.089  45.268
        a4       128.342  212.851  44.065
        b1       122.511  222.887  42.177
        b2       110.452  218.887  46.239

        """,
    }
  })
}

test "ties carry through and may repeat, and a station has the name that's used first"
    with scenarios {
  with_teams(() => {
    write_file("ties.txt", "*same c1 b0\n*same a2 b3\n*same a4 c1\n*same b0 a4\n*same b3 a2\n")
    expect run_command("ties.txt two.txt one.txt three.txt") == CommandResult {
      stdout: """
        8 shots, 98.50 m in all
        8 stations: 1 fixed, 0 unplaced
        1 loop: 0 bad

        LOOPS (errors in meters, before adjustment; bad above 4 sigma)
        loop  length   east  north     up  error    %  sigma      route
           1   62.26  -0.40   0.41  -0.23   0.62  1.0    1.6  ok  b0 b1 b2 b3 a3 b0

        STATIONS (meters)
        station     east    north      up
        b0       128.342  212.851  44.065
        b1       122.511  222.887  42.177
        b2       110.452  218.887  46.239
        b3       109.018  205.924  48.194
        a1       100.000  200.000  50.000  fixed
        a3       121.040  204.089  45.268
        c2       137.166  219.996  49.073
        c3       144.114  229.051  55.065

        """,
    }
  })
}

test "a station is fixed if any of its names is" with scenarios {
  with_teams(() => {
    write_trip("one.txt", a_shots)
    write_trip("three.txt", "{c_shots}*same c1 a4\n")
    write_file(
      "gps.txt",
      "*fix north 144 229 55\n*fix south 100 200 50\n*same south a1\n*same c3 north\n",
    )
    expect run_command("one.txt three.txt gps.txt") == CommandResult {
      stdout: """
        5 shots, 60.21 m in all
        6 stations: 2 fixed, 0 unplaced
        1 loop: 0 bad

        LOOPS (errors in meters, before adjustment; bad above 4 sigma)
        loop  length   east  north     up  error    %  sigma      route
           1   60.21  -0.02   0.28  -0.05   0.28  0.5    0.8  ok  a1 a2 a3 a4 c2 c3 (fixed to fixed)

        STATIONS (meters)
        station     east    north      up
        a1       100.000  200.000  50.000  fixed
        a2       109.039  205.877  48.179
        a3       121.030  204.051  45.164
        a4       128.220  212.891  43.911
        c2       137.055  219.986  48.957
        c3       144.000  229.000  55.000  fixed

        """,
    }
  })
}

test "the suspects and the hunt follow ties, and show a station by its first name" with scenarios {
  with_teams(() => {
    blundered = b_shots.replace("11.77 329.7 -9.3", "11.85 149.7 -8.6")
    write_trip("two.txt", "{blundered}*same b0 a4\n*same b3 a2\n")
    expect run_command("one.txt two.txt --hunt") == CommandResult {
      stdout: """
        6 shots, 73.28 m in all
        6 stations: 1 fixed, 0 unplaced
        1 loop: 1 bad

        HUNT (worst first; each stretch is set aside before the next)
        1. 22.78 m (61.8 sigma) in one.txt:4-5 two.txt:2-4
           a4 to b1, at two.txt:2: bearing 149.7 to 330.4 leaves 1.8 sigma

        SUSPECT READINGS (likeliest first; the coordinates still use them as written)
        1. probable: a4 to b1, at two.txt:2
           Reversing bearing 149.7 to 329.7
           closes loop 1: 22.78 m (61.8 sigma) becomes 0.68 m (1.8 sigma)

        LOOPS (errors in meters, before adjustment; bad above 4 sigma)
        loop  length   east   north     up  error     %  sigma       route
           1   62.34  11.37  -19.73  -0.10  22.78  36.5   61.8  BAD  a2 a3 a4 b1 b2 a2

        STATIONS (meters)
        station     east    north      up
        a1       100.000  200.000  50.000  fixed
        a2       109.018  205.924  48.194
        a3       121.470  210.386  44.420
        a4       124.067  223.243  43.670
        b1       130.067  213.802  41.125
        b2       115.356  217.741  44.975

        """,
    }
  })
}

test "a change of station points at the *same line for the name that was written" with scenarios {
  with_tool(() => {
    write_file(
      "trip.txt",
      """
        *fix a 0 0 0
        *sd 0.05 1 1
        a b 10 0 0
        b c 10 90 0
        c a 14.14 225 0
        w x 10 270 0
        x a 14.14 135 0
        w v 10 0 0
        *same w c
        """,
    )
    expect run_command("trip.txt --hunt") == CommandResult {
      stdout: """
        6 shots, 68.28 m in all
        5 stations: 1 fixed, 0 unplaced
        2 loops: 1 bad

        HUNT (worst first; each stretch is set aside before the next)
        1. 10.00 m (49.5 sigma) in trip.txt:6-7
           c to x, at trip.txt:6: tape 10 to 20 leaves 0.0 sigma
           c to x, at trip.txt:6: station c to b leaves 0.0 sigma
              check the *same for w first: trip.txt:9

        UNEXPLAINED BAD LOOPS (check their distances, station names, fixes and *sd lines)
        No single reversal accounts for loop 1.

        LOOPS (errors in meters, before adjustment; bad above 4 sigma)
        loop  length    east  north    up  error     %  sigma       route
           1   38.28  -10.00   0.00  0.00  10.00  26.1   38.9  BAD  a x c a
           2   34.14    0.00   0.00  0.00   0.00   0.0    0.0  ok   a b c a

        STATIONS (meters)
        station    east   north     up
        a         0.000   0.000  0.000  fixed
        b        -3.257  10.235  0.000
        c         6.476  13.104  0.000
        x        -4.136  15.086  0.000
        v         6.476  23.104  0.000

        """,
    }
  })
}

test "it gives each *same line that has that name, but no ties further along the chain"
    with scenarios {
  with_tool(() => {
    write_file(
      "ties.txt",
      """
        *same c k
        *same c w
        *same w u
        """,
    )
    write_file(
      "one.txt",
      """
        *sd 0.05 1 1
        *fix a 0 0 0
        a b 10 0 0
        b c 10 90 0
        k a 14.14 225 0
        """,
    )
    write_file(
      "two.txt",
      """
        *sd 0.05 1 1
        a x 12 280 0
        x w 14.22 56.2 0
        u v 10 0 0
        """,
    )
    expect run_command("ties.txt one.txt two.txt --hunt") == CommandResult {
      stdout: """
        6 shots, 70.36 m in all
        5 stations: 1 fixed, 0 unplaced
        2 loops: 1 bad

        HUNT (worst first; each stretch is set aside before the next)
        1. 10.00 m (60.5 sigma) in two.txt:2-3
           x to c, at two.txt:3: station c to b leaves 0.0 sigma
              check the *same for w first: ties.txt:2 ties.txt:3

        UNEXPLAINED BAD LOOPS (check their distances, station names, fixes and *sd lines)
        No single reversal accounts for loop 1.

        LOOPS (errors in meters, before adjustment; bad above 4 sigma)
        loop  length    east  north    up  error     %  sigma       route
           1   40.36  -10.00   0.00  0.00  10.00  24.8   53.1  BAD  a x c a
           2   34.14    0.00   0.00  0.00   0.00   0.0    0.0  ok   a b c a

        STATIONS (meters)
        station    east   north     up
        a         0.000   0.000  0.000  fixed
        b        -3.029  10.164  0.000
        c         6.722  12.165  0.000
        x        -9.657   9.425  0.000
        v         6.722  22.165  0.000

        """,
    }
  })
}

test "the name is spelled as on the shot's line, and its ties don't count among the five changes"
    with scenarios {
  expect_hunt(
    """
      *sd 0.05 1 1
      *same c \u{f6}
      *same a e
      *same \u{f6}\u{ad} c
      *fix a 0 0 0
      *fix b 50 0 0
      *fix c 60 0 0
      o\u{308} p 10 270 0
      p q 10 270 0
      q r 10 270 0
      r s 10 270 0
      s e 10 270 0
      """,
    """
      1. 10.00 m (89.4 sigma) in t.txt:8-12
         c to p, at t.txt:8: tape 10 to 20 leaves 0.0 sigma
         c to p, at t.txt:8: station c to b leaves 0.0 sigma
            check the *same for o\u{308} first: t.txt:2 t.txt:4
         p to q, at t.txt:9: tape 10 to 20 leaves 0.0 sigma
         q to r, at t.txt:10: tape 10 to 20 leaves 0.0 sigma
         r to s, at t.txt:11: tape 10 to 20 leaves 0.0 sigma
         and 1 more
      """,
  )
}

test "a shot between two names of one station is a mistake at the shot's line" with scenarios {
  with_teams(() => {
    write_file("ties.txt", "*same a4 b0\n*same b0 c1\n")
    write_trip("one.txt", "*fix a1 100 200 50\n{a_shots}a4 c1 0 0 0\n")
    expect run_command(each("ties.txt one.txt two.txt", "one.txt two.txt ties.txt"))
      == failure(1, "one.txt:6: a shot has to join two different stations\n")
  })
}

test "*same takes just two names" with scenarios {
  with_teams(() => {
    write_trip("two.txt", "{b_shots}*same b0 a4\n*same b3 a2 a3\n")
    expect run_command("one.txt two.txt")
      == failure(1, "two.txt:6: expected *same NAME NAME, with two different names\n")
  })
}

test "a renamed trip is a copy once all its stations are tied" with scenarios {
  with_teams(() => {
    write_trip("renamed.txt", c_shots.replace("c", "d") + "*same c1 d1\n*same c2 d2\n")
    expect run_command("three.txt renamed.txt").stdout.starts_with("4 shots")
    write_file("ties.txt", "*same c3 d3")
    expect run_command("three.txt renamed.txt ties.txt") == copy_refusal("renamed.txt", "three.txt")
  })
}

test "an unused name carries ties through, makes no station, and is warned of on each line"
    with scenarios {
  with_teams(() => {
    write_file("ties.txt", "*same b0 a4\n*same c1 b0\n")
    expect run_command("one.txt three.txt ties.txt") == CommandResult {
      stdout: """
        5 shots, 60.21 m in all
        6 stations: 1 fixed, 0 unplaced
        0 loops: 0 bad

        STATIONS (meters)
        station     east    north      up
        a1       100.000  200.000  50.000  fixed
        a2       109.018  205.924  48.194
        a3       121.031  204.214  45.192
        a4       128.207  213.076  43.953
        c2       137.032  220.222  48.961
        c3       143.979  229.276  54.953

        """,
      stderr: "ties.txt:1: no shot or *fix uses b0\nties.txt:2: no shot or *fix uses b0\n",
    }
  })
}

test "both names of a tie can be unused, and a name is used by a fix or by any spelling"
    with scenarios {
  with_tool(() => {
    write_file("one", entrance_trip)
    write_file("gps", "*fix gate 100 200 50")
    write_file("ties", "*same gate entrance\n*same a\u{ad} o\u{308}\n*same q \u{f6}")
    expect run_command("ties one gps") == CommandResult {
      stdout: run_command("one").stdout,
      stderr: """
        ties:2: no shot or *fix uses o\u{308}
        ties:3: no shot or *fix uses q
        ties:3: no shot or *fix uses \u{f6}

        """,
    }
  })
}

test "there are no warnings unless there's a report" with scenarios {
  with_tool(() => {
    write_file("one", entrance_trip)
    write_file("two", later_trip)
    write_file("ties", "*same p q")
    write_file("backup", entrance_trip)
    write_file("wrong", "a b")
    write_trip("extreme", "b c 1e300 0 0")
    others = each("", "one backup", "one wrong", "one extreme", "one --maps two")
    ran = run_command("ties {others}")
    expect ran.exit_code != 0 and ran.stdout == "" and ran.stderr.lines().size == 1
  })
}

// Compares a drawn cave's results with and without ties, and returns the report with them.
fn checked_tied_report(seed: u32) -> Text {
  var rng = random.new(seed)
  book = books.draw(edit rng).with_slips(edit rng)
  renamed = teams.draw(edit rng, book)
  files = write_drawn(book, renamed.trips.map(trip => (trip.name, trip.tied))) else return ""
  tied = run_command("{files} --hunt")
  for trip in renamed.trips { write_file(trip.name, trip.plain) }
  plain = run_command("{files} --hunt --maps plain")

  stdout = renamed.with_ties_to_check(plain.stdout)
  expect tied == CommandResult { stdout, stderr: renamed.warnings }
  expect_same_maps("maps", "plain")
  stdout
}

test "tied names give what one name for each station would, and the *same lines to check" (
  seed: u32,
) with scenarios {
  with_tool(() => { _ = checked_tied_report(seed) })
}

test "the drawn caves have plenty of changes of station, with *same lines to check and without"
    with scenarios {
  with_tool(() => {
    reports = List.filled_by(200, seed => checked_tied_report(u32(seed))).join("")
    checks = reports.count("check the *same")
    expect checks > 20 and reports.count(": station ") - checks > 5
  })
}
