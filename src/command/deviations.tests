// How far the command trusts a shot along it, across it and above it.
import server/scenarios { CommandResult, run_command, write_file }
import ../main { with_tool }

test "one slip with a laser leaves its station near where both shots put it" with scenarios {
  with_tool(() => {
    write_file(
      "laser.txt",
      """
        *sd 0.003 0.5 0.5
        *fix a 0 0 0
        a b 12.30 40.0 -5.0
        b a 21.30 220.6 5.9
        """,
    )
    expect run_command("laser.txt") == CommandResult {
      stdout: """
        2 shots, 33.60 m in all
        2 stations: 1 fixed, 0 unplaced
        1 loop: 1 bad

        UNEXPLAINED BAD LOOPS (check their distances, station names, fixes and *sd lines)
        No single reversal accounts for loop 1.

        LOOPS (errors in meters, before adjustment; bad above 4 sigma)
        loop  length   east  north    up  error     %  sigma       route
           1   33.60  -5.91  -6.70  1.12   9.01  26.8  209.5  BAD  a b a

        STATIONS (meters)
        station   east   north      up
        a        0.000   0.000   0.000  fixed
        b        9.637  10.749  -1.984

        """,
    }
  })
}

test "an honest rough shot isn't called bad when it's resurveyed well" with scenarios {
  with_tool(() => {
    write_file(
      "honest.txt",
      """
        *fix a 0 0 0
        *sd 0.05 5 5
        a b 20.02 49 4
        *sd 0.02 0.5 0.5
        a b 20.00 40 -1
        """,
    )
    expect run_command("honest.txt") == CommandResult {
      stdout: """
        2 shots, 40.02 m in all
        2 stations: 1 fixed, 0 unplaced
        1 loop: 0 bad

        LOOPS (errors in meters, before adjustment; bad above 4 sigma)
        loop  length  east  north    up  error    %  sigma      route
           1   40.02  2.22  -2.22  1.75   3.59  9.0    2.3  ok  a b a

        STATIONS (meters)
        station    east   north      up
        a         0.000   0.000   0.000  fixed
        b        12.889  15.293  -0.325

        """,
    }
  })
}

test "a laser's reversed backsight is named, and bends the map by less than its loop's error"
    with scenarios {
  with_tool(() => {
    write_file(
      "back.txt",
      """
        *sd 0.003 0.5 0.5
        *fix a 0 0 0
        a b 10.00 40.0 -5.0
        b a 10.01 40.6 5.4
        *sd 0.3 3 3
        a c 30.1 100 -3
        c b 26.4 299 2
        """,
    )
    expect run_command("back.txt") == CommandResult {
      stdout: """
        4 shots, 76.51 m in all
        3 stations: 1 fixed, 0 unplaced
        2 loops: 1 bad

        SUSPECT READINGS (likeliest first; the coordinates still use them as written)
        1. probable: b to a, at back.txt:4
           Reversing bearing 40.6 to 220.6
           closes loop 1: 19.93 m (737.3 sigma) becomes 0.13 m (1.1 sigma)
        2. unlikely: a to b, at back.txt:3
           Reversing bearing 40 to 220
           closes loop 1: 19.93 m (737.3 sigma) becomes 0.13 m (1.1 sigma)
           breaks loop 2: 0.26 m (0.2 sigma) becomes 19.96 m (16.2 sigma)

        LOOPS (errors in meters, before adjustment; bad above 4 sigma)
        loop  length   east  north     up  error     %  sigma       route
           1   20.01  12.89  15.20   0.07  19.93  99.6  737.3  BAD  a b a
           2   66.50  -0.12   0.06  -0.22   0.26   0.4    0.2  ok   a b c a

        STATIONS (meters)
        station    east   north       up
        a         0.000   0.000    0.000  fixed
        b        -0.745   0.724  -18.915
        c        27.703  -5.244  -12.163

        """,
    }
  })
}

test "one slip between steep shafts leaves its stations near where both routes put them"
    with scenarios {
  with_tool(() => {
    write_file(
      "shafts.txt",
      """
        *sd 0.003 0.5 0.5
        *fix a 0 0 0
        a b 50 0 -89
        b c 2 270 0
        a d 2 90 0
        d c 50 2 -89
        """,
    )
    expect run_command("shafts.txt --hunt") == CommandResult {
      stdout: """
        4 shots, 104.00 m in all
        4 stations: 1 fixed, 0 unplaced
        1 loop: 1 bad

        HUNT (worst first; each stretch is set aside before the next)
        1. 4.03 m (32.5 sigma) in shafts.txt:3-6
           b to c, at shafts.txt:4: bearing 270 to 90 leaves 0.2 sigma
           b to c, at shafts.txt:4: swapping its stations leaves 0.2 sigma
           a to d, at shafts.txt:5: bearing 90 to 270 leaves 0.2 sigma
           a to d, at shafts.txt:5: swapping its stations leaves 0.2 sigma

        SUSPECT READINGS (likeliest first; the coordinates still use them as written)
        1. possible: b to c, at shafts.txt:4
           Reversing bearing 270 to 90
           closes loop 1: 4.03 m (32.5 sigma) becomes 0.03 m (0.2 sigma)
        2. possible: a to d, at shafts.txt:5
           Reversing bearing 90 to 270
           closes loop 1: 4.03 m (32.5 sigma) becomes 0.03 m (0.2 sigma)

        LOOPS (errors in meters, before adjustment; bad above 4 sigma)
        loop  length   east  north    up  error    %  sigma       route
           1  104.00  -4.03   0.00  0.00   4.03  3.9   32.5  BAD  a b c d a

        STATIONS (meters)
        station   east  north       up
        a        0.000  0.000    0.000  fixed
        b        1.997  0.038  -50.007
        c        0.000  0.036  -50.007
        d        1.997  0.001    0.000

        """,
    }
  })
}

test "a level shot with a good compass and a rough clinometer gives across it too" with scenarios {
  with_tool(() => {
    write_file(
      "level.txt",
      """
        *sd 0.05 0.2 3
        *fix a 0 0 0
        a b 20 0 0
        *sd 0.05 0.5 0.5
        b a 20.04 182.6 0
        """,
    )
    expect run_command("level.txt") == CommandResult {
      stdout: """
        2 shots, 40.04 m in all
        2 stations: 1 fixed, 0 unplaced
        1 loop: 0 bad

        LOOPS (errors in meters, before adjustment; bad above 4 sigma)
        loop  length   east  north    up  error    %  sigma      route
           1   40.04  -0.91  -0.02  0.00   0.91  2.3    3.3  ok  a b a

        STATIONS (meters)
        station   east   north     up
        a        0.000   0.000  0.000  fixed
        b        0.537  20.033  0.000

        """,
    }
  })
}

test "a plumbed shot gives along its length too" with scenarios {
  with_tool(() => {
    write_file(
      "shaft.txt",
      """
        *fix top 0 0 100
        *fix foot 15.2 6.1 59.7
        *sd 0.02 3 0.5
        top p 15.00 90 0
        *sd 0.02 0.5 1
        p q 40.00 - -90
        q foot 6.00 0 0
        """,
    )
    expect run_command("shaft.txt") == CommandResult {
      stdout: """
        3 shots, 61.00 m in all
        4 stations: 2 fixed, 0 unplaced
        1 loop: 0 bad

        LOOPS (errors in meters, before adjustment; bad above 4 sigma)
        loop  length   east  north    up  error    %  sigma      route
           1   61.00  -0.20  -0.10  0.30   0.37  0.6    1.4  ok  top p q foot (fixed to fixed)

        STATIONS (meters)
        station    east  north       up
        top       0.000  0.000  100.000  fixed
        foot     15.200  6.100   59.700  fixed
        p        15.010  0.056   99.892
        q        15.199  0.100   59.769

        """,
    }
  })
}
