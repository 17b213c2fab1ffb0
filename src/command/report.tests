// The report's summary, unplaced passages, loops and coordinates.
import server/scenarios { CommandResult, run_command, start_command, write_file }
import ../main { entrance_trip, later_trip, with_tool }

test "trips are joined, and what's unconnected is reported" with scenarios {
  with_tool(() => {
    write_file("one", entrance_trip)
    write_file("two", later_trip)
    expect run_command("one two") == CommandResult {
      stdout: """
        4 shots, 23.00 m in all
        6 stations: 1 fixed, 2 unplaced
        0 loops: 0 bad

        UNPLACED PASSAGES (nothing joins them to a fixed station)
        two:3: 1 shot, 3.00 m
          stations: x y

        STATIONS (meters)
        station      east    north      up
        entrance  100.000  200.000  50.000  fixed
        a          90.000  200.000  50.000
        b          90.000  200.000  46.000
        c          90.000  206.000  46.000

        """,
    }
  })
}

test "each loop's error is reported, and spread" with scenarios {
  with_tool(() => {
    write_file("one", entrance_trip)
    write_file(
      "three",
      """
        *sd 0.05 1 1
        *fix exit 80 200 50
        a exit 10.1 270 0
        b a 5 - 90
        """,
    )
    expect run_command("one three") == CommandResult {
      stdout: """
        4 shots, 29.10 m in all
        4 stations: 2 fixed, 0 unplaced
        2 loops: 1 bad

        UNEXPLAINED BAD LOOPS (check their distances, station names, fixes and *sd lines)
        No single reversal accounts for loop 1.

        LOOPS (errors in meters, before adjustment; bad above 4 sigma)
        loop  length   east  north    up  error     %  sigma       route
           1    9.00   0.00   0.00  1.00   1.00  11.1   14.1  BAD  a b a
           2   20.10  -0.10   0.00  0.00   0.10   0.5    1.4  ok   entrance a exit (fixed to fixed)

        STATIONS (meters)
        station      east    north      up
        entrance  100.000  200.000  50.000  fixed
        a          90.050  200.000  50.000
        b          90.050  200.000  45.500
        exit       80.000  200.000  50.000  fixed

        """,
    }
  })
}

test "fixed stations stay put even if shots of no length say that they're one" with scenarios {
  with_tool(() => {
    write_file(
      "three",
      "*sd 0.05 1 1\n*fix a 0 0 0\n*fix b 3 0 0\n*fix c 0 0 -1\na b 0 0 0\na c 0 0 0",
    )
    expect run_command("three").stdout == """
      2 shots, 0.00 m in all
      3 stations: 3 fixed, 0 unplaced
      2 loops: 2 bad

      UNEXPLAINED BAD LOOPS (check their distances, station names, fixes and *sd lines)
      No single reversal accounts for loops 1, 2.

      LOOPS (errors in meters, before adjustment; bad above 4 sigma)
      loop  length   east  north    up  error  %  sigma       route
         1    0.00  -3.00   0.00  0.00   3.00  -   60.0  BAD  a b (fixed to fixed)
         2    0.00   0.00   0.00  1.00   1.00  -   20.0  BAD  a c (fixed to fixed)

      STATIONS (meters)
      station   east  north      up
      a        0.000  0.000   0.000  fixed
      b        3.000  0.000   0.000  fixed
      c        0.000  0.000  -1.000  fixed

      """
  })
}

test "a name that looks the same closes its loop, however it was typed" with scenarios {
  with_tool(() => {
    retyped = each("Ho\u{308}hle", "H\u{f6}h\u{ad}le", "H\u{f6}hle\u{200d}")
    write_file(
      "three",
      "*sd 0.05 1 1\n*fix H\u{f6}hle 0 0 0\nH\u{f6}hle b 10 0 0\nb {retyped} 13 180 0",
    )
    expect run_command("three").stdout.contains("2 stations: 1 fixed, 0 unplaced\n1 loop: 1 bad\n")
  })
}

test "with no fixed station, nothing is placed" with scenarios {
  with_tool(() => {
    write_file("two", later_trip)
    ran = run_command("two")
    expect ran.exit_code == 0 and ran.stdout.contains("4 stations: 0 fixed, 4 unplaced")
    expect ran.stdout.ends_with("No station could be placed. Give one a position with *fix.\n")
  })
}

test "a reader that goes away ends the tool with 141" with scenarios {
  with_tool(() => {
    write_file("one", entrance_trip)
    process = start_command("one")
    process.close_output()
    expect process.wait_for_exit(1m) == 141
  })
}

test "a byte order mark, CR LF and a retyped accent don't show in the report" with scenarios {
  with_tool(() => {
    write_file(
      "t.txt",
      "\u{feff}*sd 0.05 1 1\r\n*fix H\u{f6}hle 0 0 0\r\n"
        + "H\u{f6}hle b 10 30 -4\r\nb Ho\u{308}hle 10.08 211 4.5\r\n",
    )
    expect run_command("t.txt") == CommandResult {
      stdout: """
        2 shots, 20.08 m in all
        2 stations: 1 fixed, 0 unplaced
        1 loop: 0 bad

        LOOPS (errors in meters, before adjustment; bad above 4 sigma)
        loop  length   east  north    up  error    %  sigma      route
           1   20.08  -0.19   0.03  0.09   0.21  1.1    1.4  ok  H\u{f6}hle b H\u{f6}hle

        STATIONS (meters)
        station   east  north      up
        H\u{f6}hle    0.000  0.000   0.000  fixed
        b        5.085  8.625  -0.746

        """,
    }
  })
}
