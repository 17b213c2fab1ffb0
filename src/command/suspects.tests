// How the command names readings that were probably reversed, and words the evidence.
import server/scenarios { CommandResult, read_file, run_command, write_file }
import ../main { entrance_trip, with_tool }

test "a reversed reading is named with its evidence, and the notes stay as they were"
    with scenarios {
  with_tool(() => {
    square = """
      *sd 0.05 1 1
      a b 10 270.1 0
      b c 10 0 0
      c d 10 270 0
      d a 10 180 0
      c e 7.07 315 0
      e d 7.07 225 0
      """
    write_file("square", square)
    ran = run_command("square")
    expect ran.exit_code == 0 and not ran.stdout.contains("UNEXPLAINED")
    expect ran.stdout.contains("""
      SUSPECT READINGS (likeliest first; the coordinates still use them as written)
      1. probable: a to b, at square:2
         Reversing bearing 270.1 to 90.1
         closes loop 1: 20.00 m (77.9 sigma) becomes 0.02 m (0.1 sigma)
      2. unlikely: c to d, at square:4
         Reversing bearing 270 to 90
         closes loop 1: 20.00 m (77.9 sigma) becomes 0.02 m (0.1 sigma)
         breaks loop 2: 0.00 m (0.0 sigma) becomes 20.00 m (140.6 sigma)

      """)
    expect read_file("square") == square
  })
}

test "a flipped inclination and a backward shot are put in words" with scenarios {
  with_tool(() => {
    write_file("one", entrance_trip)
    write_file("three", "*sd 0.05 1 1\n*fix top 100 208 56\nentrance top 10 0 -36.9")
    write_file("four", "*sd 0.05 1 1\n*fix pit 100 192 44\npit entrance 10 180 -36.9")
    printed = run_command("one three four").stdout
    expect printed.contains("at three:3\n   Flipping inclination -36.9 to 36.9\n")
    expect printed.contains(
      "at four:3\n   Reversing bearing 180 to 0 and flipping inclination -36.9 to 36.9\n"
    )
  })
}

test "a suspect may have been shot backward, if reversing both readings fits too" with scenarios {
  with_tool(() => {
    write_file(
      "trip.txt",
      """
        *sd 0.1 2 2
        *fix a 0 0 0
        a b 30 180 -2
        b c 30 90 0
        c a 42.42 225 -1.4
        """,
    )
    expect run_command("trip.txt") == CommandResult {
      stdout: """
        3 shots, 102.42 m in all
        3 stations: 1 fixed, 0 unplaced
        1 loop: 1 bad

        SUSPECT READINGS (likeliest first; the coordinates still use them as written)
        1. probable: a to b, at trip.txt:3
           Reversing bearing 180 to 0
           closes loop 1: 60.00 m (44.8 sigma) becomes 2.08 m (1.0 sigma)
           It may have been shot backward: reversing both readings fits too

        LOOPS (errors in meters, before adjustment; bad above 4 sigma)
        loop  length  east   north     up  error     %  sigma       route
           1  102.42  0.01  -59.97  -2.08  60.00  58.6   44.8  BAD  a b c a

        STATIONS (meters)
        station    east    north      up
        a         0.000    0.000   0.000  fixed
        b        16.897  -28.515  -1.003
        c        47.574    8.138   0.269

        """,
    }
  })
}

test "it isn't said to have been shot backward if that would leave its loop bad" with scenarios {
  with_tool(() => {
    write_file(
      "trip.txt",
      """
        *sd 0.1 2 2
        *fix a 0 0 0
        a b 30 180 20
        b c 30 90 0
        c a 42.43 226.8 -14
        """,
    )
    expect run_command("trip.txt") == CommandResult {
      stdout: """
        3 shots, 102.43 m in all
        3 stations: 1 fixed, 0 unplaced
        1 loop: 1 bad

        SUSPECT READINGS (likeliest first; the coordinates still use them as written)
        1. probable: a to b, at trip.txt:3
           Reversing bearing 180 to 0
           closes loop 1: 56.37 m (39.4 sigma) becomes 0.01 m (0.0 sigma)

        LOOPS (errors in meters, before adjustment; bad above 4 sigma)
        loop  length   east   north    up  error     %  sigma       route
           1  102.43  -0.01  -56.37  0.00  56.37  55.0   39.4  BAD  a b c a

        STATIONS (meters)
        station    east    north      up
        a         0.000    0.000   0.000  fixed
        b        11.995  -23.220  20.642
        c        42.539    7.020  21.825

        """,
    }
  })
}

test "a level or a vertical shot is never said to have been shot backward" with scenarios {
  with_tool(() => {
    (end, readings, is_said) = each(
      ("9 0 0", "270 0", false),
      ("9 0 0", "270 -0", false),
      ("9 0 0", "270 0.1", true),
      ("0 0 9", "- -90", false),
      ("0 0 -9", "45 90", false),
      ("0 0 -9", "45 89.9", true),
    )
    write_file("t", "*sd 0.05 1 1\n*fix a 0 0 0\n*fix b {end}\na b 9 {readings}")
    printed = run_command("t").stdout
    expect printed.contains("probable: a to b") and printed.contains("shot backward") == is_said
  })
}

test "evidence says which other suspect it takes as corrected" with scenarios {
  with_tool(() => {
    write_file("three", "*sd 0.05 1 1\na b 12.65 180 18.4\nb c 9.06 90 -6.3\nc a 15.3 216.9 11.3")
    write_file("four", "*sd 0.05 3 1\na d 5 0 0\nd b 8.06 0 29.7")
    printed = run_command("three four").stdout
    expect printed.contains("closes loop 2, with three:2 corrected: 6.00 m")
    expect not printed.contains("UNEXPLAINED")
  })
}

test "a loop isn't unexplained if its two reversals were each found by another loop"
    with scenarios {
  with_tool(() => {
    two_wrong = "a b 12.65 180 18.4\nb x 6.4 38.7 0\nx c 7.14 135 -8\nc a 15.3 36.9 -11.3"
    write_file("three", "*sd 0.05 1 1\n{two_wrong}")
    write_file("four", "*sd 0.05 3 1\na d 5 0 0\nd b 8.06 0 29.7\nc e 12.37 180 -14\ne a 9 270 0")
    printed = run_command("three four").stdout
    expect printed.contains("3 loops: 3 bad")
    expect printed.contains("probable: a to b") and printed.contains("probable: c to a")
    expect not printed.contains("UNEXPLAINED")
  })
}

test "a loop in an unplaced passage has its suspect too" with scenarios {
  with_tool(() => {
    write_file(
      "t.txt",
      """
        *sd 0.05 1 1
        a b 12.65 0 18.4
        b c 9.06 90 -6.3
        a c 15.3 216.9 -11.3
        x y 4 - -90
        """,
    )
    expect run_command("t.txt") == CommandResult {
      stdout: """
        4 shots, 41.01 m in all
        5 stations: 0 fixed, 5 unplaced
        1 loop: 1 bad

        SUSPECT READINGS (likeliest first; the coordinates still use them as written)
        1. probable: a to c, at t.txt:4
           Reversing bearing 216.9 to 36.9 and flipping inclination -11.3 to 11.3
           closes loop 1: 30.60 m (159.7 sigma) becomes 0.01 m (0.0 sigma)

        UNPLACED PASSAGES (nothing joins them to a fixed station)
        t.txt:2: 3 shots, 37.01 m
          stations: a b c
        t.txt:5: 1 shot, 4.00 m
          stations: x y

        LOOPS (errors in meters, before adjustment; bad above 4 sigma)
        loop  length   east  north    up  error     %  sigma       route
           1   37.01  18.01  24.00  6.00  30.60  82.7  159.7  BAD  a b c a

        No station could be placed. Give one a position with *fix.

        """,
    }
  })
}

test "evidence shows a loop that stays bad, until a second suspect closes it" with scenarios {
  with_tool(() => {
    write_file(
      "one.txt",
      """
        *sd 0.05 1 1
        *fix a 0 0 0
        a b 12.65 180 18.4
        b c 9.06 90 -6.3
        c a 15.3 216.9 11.3
        """,
    )
    write_file("two.txt", "*sd 0.05 3 1\na d 5 0 0\nd b 8.06 0 29.7\n")
    expect run_command("one.txt two.txt") == CommandResult {
      stdout: """
        5 shots, 50.07 m in all
        4 stations: 1 fixed, 0 unplaced
        2 loops: 2 bad

        SUSPECT READINGS (likeliest first; the coordinates still use them as written)
        1. probable: a to b, at one.txt:3
           Reversing bearing 180 to 0
           closes loop 1: 24.00 m (179.4 sigma) becomes 0.00 m (0.0 sigma)
           leaves loop 2 bad: 24.74 m (120.7 sigma) becomes 6.00 m (16.2 sigma)
        2. probable: c to a, at one.txt:5
           Flipping inclination 11.3 to -11.3
           closes loop 2, with one.txt:3 corrected: 6.00 m (16.2 sigma) becomes 0.01 m (0.0 sigma)

        LOOPS (errors in meters, before adjustment; bad above 4 sigma)
        loop  length  east   north    up  error     %  sigma       route
           1   25.71  0.00  -24.00  0.00  24.00  93.4  179.4  BAD  a b d a
           2   37.01  0.00  -24.00  6.00  24.74  66.8  120.7  BAD  a b c a

        STATIONS (meters)
        station    east   north      up
        a         0.000   0.000   0.000  fixed
        b         7.038  -3.898  14.150
        c        15.979   7.489   7.539
        d         2.377   1.380   0.628

        """,
    }
  })
}
