// These tests run the real main on a simulated machine.
import server/scenarios { CommandResult, read_file, run_command, start_command, write_file }

const entrance_trip = """
  *sd 0.05 1 1
  *fix entrance 100 200 50
  entrance a 10 270 0
  a b 4 - -90
  """

const later_trip = """
  *sd 0.1 2 2
  c b 6 180 0
  x y 3 45 0
  """

fn with_tool(scene: fn()) {
  scenarios.run(main, autostart: false, files: [("one", entrance_trip), ("two", later_trip)], scene)
}

fn failure(exit_code: u8, stderr: Str) -> CommandResult { CommandResult { exit_code, stderr } }

test "trips are joined, and what's unconnected is reported" with scenarios {
  with_tool(() => {
    expect run_command("one two") == CommandResult {
      stdout: """
        4 shots, 23.00 m in all
        6 stations: 1 fixed, 2 unplaced
        0 loops: 0 bad

        UNPLACED PASSAGES (nothing joins them to a fixed station)
        two:3: 1 shot, 3.00 m
          stations: x y

        STATIONS (meters)
        station      east    north      up
        entrance  100.000  200.000  50.000  fixed
        a          90.000  200.000  50.000
        b          90.000  200.000  46.000
        c          90.000  206.000  46.000

        """,
    }
  })
}

test "each loop's error is reported, and spread" with scenarios {
  with_tool(() => {
    write_file(
      "three",
      """
        *sd 0.05 1 1
        *fix exit 80 200 50
        a exit 10.1 270 0
        b a 5 - 90
        """,
    )
    expect run_command("one three") == CommandResult {
      stdout: """
        4 shots, 29.10 m in all
        4 stations: 2 fixed, 0 unplaced
        2 loops: 1 bad

        UNEXPLAINED BAD LOOPS (check their distances, station names, fixes and *sd lines)
        No single reversal accounts for loop 1.

        LOOPS (errors in meters, before adjustment; bad above 4 sigma)
        loop  length   east  north    up  error     %  sigma       route
           1    9.00   0.00   0.00  1.00   1.00  11.1   14.1  BAD  a b a
           2   20.10  -0.10   0.00  0.00   0.10   0.5    1.4  ok   entrance a exit (fixed to fixed)

        STATIONS (meters)
        station      east    north      up
        entrance  100.000  200.000  50.000  fixed
        a          90.050  200.000  50.000
        b          90.050  200.000  45.500
        exit       80.000  200.000  50.000  fixed

        """,
    }
  })
}

test "a reversed reading is named with its evidence, and the notes stay as they were"
    with scenarios {
  with_tool(() => {
    square = """
      *sd 0.05 1 1
      a b 10 270.1 0
      b c 10 0 0
      c d 10 270 0
      d a 10 180 0
      c e 7.07 315 0
      e d 7.07 225 0
      """
    write_file("square", square)
    ran = run_command("square")
    expect ran.exit_code == 0 and not ran.stdout.contains("UNEXPLAINED")
    expect ran.stdout.contains("""
      SUSPECT READINGS (likeliest first; the coordinates still use them as written)
      1. probable: a to b, at square:2
         Reversing bearing 270.1 to 90.1
         closes loop 1: 20.00 m (77.9 sigma) becomes 0.02 m (0.1 sigma)
      2. unlikely: c to d, at square:4
         Reversing bearing 270 to 90
         closes loop 1: 20.00 m (77.9 sigma) becomes 0.02 m (0.1 sigma)
         breaks loop 2: 0.00 m (0.0 sigma) becomes 20.00 m (140.6 sigma)

      """)
    expect read_file("square") == square
  })
}

test "a flipped inclination and a backward shot are put in words" with scenarios {
  with_tool(() => {
    write_file("three", "*sd 0.05 1 1\n*fix top 100 208 56\nentrance top 10 0 -36.9")
    write_file("four", "*sd 0.05 1 1\n*fix pit 100 192 44\npit entrance 10 180 -36.9")
    printed = run_command("one three four").stdout
    expect printed.contains("at three:3\n   Flipping inclination -36.9 to 36.9\n")
    expect printed.contains(
      "at four:3\n   Reversing bearing 180 to 0 and flipping inclination -36.9 to 36.9\n"
    )
  })
}

test "evidence says which other suspect it takes as corrected" with scenarios {
  with_tool(() => {
    write_file("three", "*sd 0.05 1 1\na b 12.65 180 18.4\nb c 9.06 90 -6.3\nc a 15.3 216.9 11.3")
    write_file("four", "*sd 0.05 1 1\na d 5 0 0\nd b 8.06 0 29.7")
    printed = run_command("three four").stdout
    expect printed.contains("closes loop 2, with three:2 corrected: 6.00 m")
    expect not printed.contains("UNEXPLAINED")
  })
}

test "with no fixed station, nothing is placed" with scenarios {
  with_tool(() => {
    ran = run_command("two")
    expect ran.exit_code == 0 and ran.stdout.contains("4 stations: 0 fixed, 4 unplaced")
    expect ran.stdout.ends_with("No station could be placed. Give one a position with *fix.\n")
  })
}

test "mistakes in any file are all listed, and there's no report" with scenarios {
  with_tool(() => {
    write_file("three", "*sd 1 1 1\na b 1 2 91")
    write_file("four", "*fix entrance 0 0 0")
    expect run_command("one three four") == failure(1, """
      three:2: the inclination has to be from -90 to 90
      four:1: this station already has a different position, from one:2

      """)
  })
}

test "files that are missing, empty or repeated are refused" with scenarios {
  with_tool(() => {
    write_file("empty", "# nothing yet")
    expect run_command("empty") == failure(1, "caveloop: the notes have no shots in them\n")
    expect run_command("x") == failure(2, "caveloop: \"x\": no such file or folder\n")
    expect run_command("one two ./one") == failure(2, "caveloop: ./one was given twice\n")
    expect run_command("").exit_code == 2
    expect run_command("--help").stdout.contains("usage")
  })
}

test "numbers that the arithmetic can't cope with give an error, and no coordinates"
    with scenarios {
  with_tool(() => {
    extreme =
      each("*sd 1 1 1\nb c 1e300 0 0", "*sd 1e-200 1 1\nb c 1 0 0", "*sd 1 1e200 1\nb c 2 0 0")
    write_file("three", extreme)
    ran = run_command("one three")
    expect ran.exit_code == 1 and ran.stdout == "" and ran.stderr.contains("too extreme")
  })
}

test "both maps are saved, where and how the options say" with scenarios {
  with_tool(() => {
    expect run_command("one two").exit_code == 0
    expect read_file("maps/overhead.svg") is some(svg) and svg.contains("Overhead view")
    expect read_file("maps/side.svg") is some(svg) and svg.contains("facing bearing 16")

    expect run_command("one --maps out/2027 --facing 270").exit_code == 0
    expect read_file("out/2027/side.svg") is some(svg) and svg.contains("facing bearing 270")
    expect run_command("one --facing 361").exit_code == 2
  })
}

test "a map never overwrites the notes" with scenarios {
  with_tool(() => {
    write_file("side.svg", entrance_trip)
    expect run_command("two side.svg --maps .") == failure(
      2,
      "caveloop: a map would overwrite the notes, so choose another folder with --maps\n",
    )
    expect read_file("side.svg") == entrance_trip and read_file("overhead.svg") is none
  })
}

test "maps that can't be saved are an error" with scenarios {
  with_tool(() => {
    ran = run_command("one --maps two")
    expect ran.exit_code == 3 and ran.stderr.contains("the maps weren't saved")
    expect read_file("two") == later_trip
  })
}

test "a reader that goes away ends the tool with 141" with scenarios {
  with_tool(() => {
    process = start_command("one")
    process.close_output()
    expect process.wait_for_exit(1m) == 141
  })
}
