// Which loops the command lists and judges where good trips and rough ones mix.
import server/scenarios { CommandResult, run_command, write_file }
import ../main { with_tool }

// A good loop, but for the sign of its first inclination.
const good_trip = """
  *sd 0.02 0.5 0.3
  *fix a 0 0 0
  a b 20.11 0 -6
  b c 20.01 90 -2
  c d 20.01 180 -2
  d e 10.01 270 -2
  e a 10.01 270 -2
  """

const rough_shortcut = "*sd 0.3 3 3\na c 28.32 45 1"

test "a rough shortcut doesn't hide a bad loop, whichever file comes first" with scenarios {
  with_tool(() => {
    write_file("old.txt", rough_shortcut)
    write_file("new.txt", good_trip)
    printed = """
      6 shots, 108.47 m in all
      5 stations: 1 fixed, 0 unplaced
      2 loops: 1 bad

      SUSPECT READINGS (likeliest first; the coordinates still use them as written)
      1. probable: a to b, at new.txt:3
         Flipping inclination -6 to 6
         closes loop 1: 4.20 m (21.4 sigma) becomes 0.01 m (0.1 sigma)

      LOOPS (errors in meters, before adjustment; bad above 4 sigma)
      loop  length   east  north     up  error    %  sigma       route
         1   80.15  -0.01   0.00  -4.20   4.20  5.2   21.4  BAD  a b c d e a
         2   68.35   0.01   0.02  -0.90   0.90  1.3    0.6  ok   a c d e a

      STATIONS (meters)
      station    east   north      up
      a         0.000   0.000   0.000  fixed
      c        20.028  20.060  -0.399
      b        -0.006  20.110  -0.901
      d        20.026   0.023   0.100
      e        10.013   0.012   0.050

      """
    expect run_command("old.txt new.txt") == CommandResult { stdout: printed }

    // Only the stations' order follows the files'.
    b_row = "b        -0.006  20.110  -0.901\n"
    c_row = "c        20.028  20.060  -0.399\n"
    expect run_command("new.txt old.txt")
      == CommandResult { stdout: printed.replace(c_row + b_row, b_row + c_row) }
  })
}

test "a rough shortcut doesn't make a good loop bad" with scenarios {
  with_tool(() => {
    write_file("old.txt", rough_shortcut)
    write_file("new.txt", good_trip.replace("0 -6", "0 6"))
    expect run_command("old.txt new.txt") == CommandResult {
      stdout: """
        6 shots, 108.47 m in all
        5 stations: 1 fixed, 0 unplaced
        2 loops: 0 bad

        LOOPS (errors in meters, before adjustment; bad above 4 sigma)
        loop  length   east  north     up  error    %  sigma      route
           1   68.35   0.01   0.02  -0.90   0.90  1.3    0.6  ok  a c d e a
           2   80.15  -0.01   0.00   0.01   0.01  0.0    0.1  ok  a b c d e a

        STATIONS (meters)
        station    east   north     up
        a         0.000   0.000  0.000  fixed
        c        20.004  20.000  1.396
        b         0.006  20.000  2.098
        d        20.008   0.002  0.698
        e        10.004   0.001  0.349

        """,
    }
  })
}

test "a rough survey of the same stations doesn't hide a bad loop" with scenarios {
  with_tool(() => {
    write_file(
      "old.txt",
      """
        *sd 0.3 3 3
        a b 20.3 1 3
        b c 19.8 92 -1
        c d 20.1 177 -3
        d e 10.2 272 -4
        e a 9.9 266 0
        """,
    )
    write_file("new.txt", good_trip)
    expect run_command("old.txt new.txt") == CommandResult {
      stdout: """
        10 shots, 160.45 m in all
        5 stations: 1 fixed, 0 unplaced
        6 loops: 1 bad

        SUSPECT READINGS (likeliest first; the coordinates still use them as written)
        1. probable: a to b, at new.txt:3
           Flipping inclination -6 to 6
           closes loop 1: 4.20 m (21.4 sigma) becomes 0.01 m (0.1 sigma)
           leaves loop 2 ok: 3.20 m (3.3 sigma) becomes 1.13 m (1.3 sigma)

        LOOPS (errors in meters, before adjustment; bad above 4 sigma)
        loop  length   east  north     up  error    %  sigma       route
           1   80.15  -0.01   0.00  -4.20   4.20  5.2   21.4  BAD  a b c d e a
           2   40.41   0.35   0.27   3.16   3.20  7.9    3.3  ok   a b a
           3   19.91   0.13  -0.69   0.35   0.78  3.9    1.5  ok   a e a
           4   20.21  -0.17   0.36  -0.36   0.53  2.6    1.1  ok   d e d
           5   40.11   1.05  -0.05  -0.35   1.11  2.8    1.1  ok   c d c
           6   39.81  -0.21  -0.69   0.35   0.80  2.0    1.0  ok   b c b

        STATIONS (meters)
        station    east   north      up
        a         0.000   0.000   0.000  fixed
        b        -0.012  20.116  -0.877
        c        20.019  20.064  -0.384
        d        20.027   0.027   0.103
        e        10.013   0.027   0.048

        """,
    }
  })
}

test "a rough shortcut doesn't hide a misread tape" with scenarios {
  with_tool(() => {
    write_file("old.txt", rough_shortcut)
    write_file("new.txt", good_trip.replace("0 -6", "0 6").replace("20.01 90", "21.61 90"))
    expect run_command("old.txt new.txt") == CommandResult {
      stdout: """
        6 shots, 110.07 m in all
        5 stations: 1 fixed, 0 unplaced
        2 loops: 1 bad

        UNEXPLAINED BAD LOOPS (check their distances, station names, fixes and *sd lines)
        No single reversal accounts for loop 1.

        LOOPS (errors in meters, before adjustment; bad above 4 sigma)
        loop  length  east  north     up  error    %  sigma       route
           1   81.75  1.59   0.00  -0.05   1.59  1.9    6.3  BAD  a b c d e a
           2   68.35  0.01   0.02  -0.90   0.90  1.3    0.6  ok   a c d e a

        STATIONS (meters)
        station    east   north     up
        a         0.000   0.000  0.000  fixed
        c        20.733  19.958  1.367
        b        -0.825  19.997  2.116
        d        20.027  -0.037  0.686
        e        10.013  -0.019  0.343

        """,
    }
  })
}

test "a rough shortcut doesn't hide a bad loop whose shots all have backsights" with scenarios {
  with_tool(() => {
    // The tape from b to c was misread, and both of its sights use that one reading.
    foresights = good_trip.replace("0 -6", "0 6").replace("20.01 90", "21.61 90")
    backsights = """
      b a 20.11 180 -6
      c b 21.61 270 2
      d c 20.01 0 2
      e d 10.01 90 2
      a e 10.01 90 2
      """
    write_file("old.txt", rough_shortcut)
    write_file("new.txt", "{foresights}\n{backsights}")
    printed = run_command(each("new.txt", "old.txt new.txt", "new.txt old.txt")).stdout
    expect printed.contains(" loops: 1 bad\n")
    expect printed.contains("1.59  1.9    6.3  BAD  a b c d e a\n")
  })
}

test "a rough shot to a third fix doesn't hide a bad route between two" with scenarios {
  with_tool(() => {
    write_file(
      "old.txt",
      """
        *sd 0.3 3 3
        *fix top 100 200 50
        *fix low 140 200 46
        *fix mid 120 222 47
        mid q 22.0 181 -1
        """,
    )
    write_file(
      "new.txt",
      """
        *sd 0.02 0.5 0.3
        top p 2.00 90 0
        p q 18.25 90 -9.5
        q r 12.04 90 4.8
        r low 8.00 90 0
        """,
    )
    expect run_command("old.txt new.txt") == CommandResult {
      stdout: """
        5 shots, 62.29 m in all
        6 stations: 3 fixed, 0 unplaced
        2 loops: 1 bad

        SUSPECT READINGS (likeliest first; the coordinates still use them as written)
        1. probable: q to r, at new.txt:4
           Flipping inclination 4.8 to -4.8
           closes loop 1: 2.00 m (16.7 sigma) becomes 0.02 m (0.2 sigma)
           leaves loop 2 ok: 1.67 m (1.4 sigma) becomes 0.55 m (0.5 sigma)

        LOOPS (errors in meters, before adjustment; bad above 4 sigma)
        loop  length   east  north    up  error    %  sigma       route
           1   40.29   0.00   0.00  2.00   2.00  5.0   16.7  BAD  top p q r low (fixed to fixed)
           2   42.04  -0.39   0.01  1.62   1.67  4.0    1.4  ok   mid q r low (fixed to fixed)

        STATIONS (meters)
        station     east    north      up
        top      100.000  200.000  50.000  fixed
        low      140.000  200.000  46.000  fixed
        mid      120.000  222.000  47.000  fixed
        q        119.910  200.001  45.809
        p        102.024  200.000  49.985
        r        131.976  200.000  46.246

        """,
    }
  })
}

test "a rough shortcut doesn't hide a bad loop in an unplaced passage" with scenarios {
  with_tool(() => {
    write_file(
      "both.txt",
      """
        *fix ent 0 0 0
        *sd 0.3 3 3
        ent z 5 0 0
        x1 x3 28.32 45 1
        *sd 0.02 0.5 0.3
        x1 x2 20.11 0 -6
        x2 x3 20.01 90 -2
        x3 x4 20.01 180 -2
        x4 x5 10.01 270 -2
        x5 x1 10.01 270 -2
        """,
    )
    expect run_command("both.txt") == CommandResult {
      stdout: """
        7 shots, 113.47 m in all
        7 stations: 1 fixed, 5 unplaced
        2 loops: 1 bad

        SUSPECT READINGS (likeliest first; the coordinates still use them as written)
        1. probable: x1 to x2, at both.txt:6
           Flipping inclination -6 to 6
           closes loop 1: 4.20 m (21.4 sigma) becomes 0.01 m (0.1 sigma)

        UNPLACED PASSAGES (nothing joins them to a fixed station)
        both.txt:4: 6 shots, 108.47 m
          stations: x1 x3 x2 x4 x5

        LOOPS (errors in meters, before adjustment; bad above 4 sigma)
        loop  length   east  north     up  error    %  sigma       route
           1   80.15  -0.01   0.00  -4.20   4.20  5.2   21.4  BAD  x1 x2 x3 x4 x5 x1
           2   68.35   0.01   0.02  -0.90   0.90  1.3    0.6  ok   x1 x3 x4 x5 x1

        STATIONS (meters)
        station   east  north     up
        ent      0.000  0.000  0.000  fixed
        z        0.000  5.000  0.000

        """,
    }
  })
}
