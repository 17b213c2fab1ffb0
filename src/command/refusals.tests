// The notes that the command refuses, and what it says of them. copies.tests has copied trips.
import server/scenarios { run_command, write_file }
import ../main { entrance_trip, failure, later_trip, with_tool }

const line_break_message = "the comment has an unusual line break in it, which could hide a line"

const splay_message = "a name of only - and . is for a splay shot, so put # before the line"

test "mistakes in any file are all listed, and there's no report" with scenarios {
  with_tool(() => {
    write_file("one", entrance_trip)
    write_file("three", "*sd 1 1 1\na b 1 2 91")
    write_file("four", "*fix entrance 0 0 0")
    expect run_command("one three four") == failure(1, """
      three:2: the inclination has to be from -90 to 90
      four:1: this station already has a different position, from one:2

      """)
  })
}

test "a line break in a comment is pointed out, and no shot vanishes behind it" with scenarios {
  with_tool(() => {
    write_file("trip.txt", "*sd 0.05 1 1\n*fix a 0 0 0\na b 10 0 0 # cairn\u{2028}b a 15 180 0\n")
    expect run_command("trip.txt") == failure(1, "trip.txt:3: {line_break_message}\n")

    // Outside a comment, a form feed is only a space.
    write_file("one.txt", "*sd 0.05 1 1\n*fix a 0 0 0\n\u{c}\na b 10 0 0\n")
    write_file("two.txt", "# second trip\u{c}*sd 0.05 1 1\u{c}b a 15 180 0\n")
    expect run_command("one.txt two.txt") == failure(1, "two.txt:1: {line_break_message}\n")
  })
}

test "each splay shot is pointed out, though a name may have - or . in it" with scenarios {
  with_tool(() => {
    walls = "*sd 0.05 1 1\n*fix a 0 0 0\na b 10 0 0\na - 1.5 90 0\nb - 2 270 0\n"
    write_file("walls.txt", walls)
    expect run_command("walls.txt")
      == failure(1, "walls.txt:4: {splay_message}\nwalls.txt:5: {splay_message}\n")

    dots = "*sd 0.05 1 1\n*fix -1 0 0 0\n-1 a.2 10 0 0\n.. a.2 1.5 90 0\n"
    write_file("dots.txt", dots)
    expect run_command("dots.txt") == failure(1, "dots.txt:4: {splay_message}\n")

    // The message's advice works.
    write_file("dots.txt", dots.replace("..", "#.."))
    expect run_command("dots.txt").stdout.contains("2 stations: 1 fixed, 0 unplaced\n")
  })
}

test "files that are missing, empty or repeated are refused" with scenarios {
  with_tool(() => {
    write_file("one", entrance_trip)
    write_file("two", later_trip)
    write_file("empty", "# nothing yet")
    expect run_command("empty") == failure(1, "caveloop: the notes have no shots in them\n")
    expect run_command("x") == failure(2, "caveloop: \"x\": no such file or folder\n")
    expect run_command("one two ./one") == failure(2, "caveloop: ./one was given twice\n")
    expect run_command("").exit_code == 2
    expect run_command("--help").stdout.contains("usage")
  })
}

test "numbers that the arithmetic can't cope with give an error, and no coordinates"
    with scenarios {
  with_tool(() => {
    write_file("one", entrance_trip)
    extreme = each(
      "*sd 1 1 1\nb c 1e300 0 0",
      "*sd 1e-200 1e-200 1e-200\nb c 1 0 0",
      "*sd 1 1e200 1\nb c 2 0 0",
    )
    write_file("three", extreme)
    ran = run_command("one three")
    expect ran.exit_code == 1 and ran.stdout == "" and ran.stderr.contains("too extreme")
  })
}

test "each file needs its own *sd, and only its first shot is pointed out for that" with scenarios {
  with_tool(() => {
    write_file("one.txt", "*sd 0.05 1 1\n*fix a 0 0 0\na b 10 0 0\n")
    write_file("two.txt", "# no deviations yet\nb c 5 90 0\nc d 5 90 0\n")
    expect run_command("one.txt two.txt")
      == failure(1, "two.txt:2: put *sd TAPE COMPASS CLINO above this file's first shot\n")
  })
}

test "a file is given twice, however its path is spelled" with scenarios {
  with_tool(() => {
    write_file("t.txt", "*sd 0.05 1 1\n*fix a 0 0 0\na b 10 0 0\n")
    expect run_command("t.txt ./t.txt") == failure(2, "caveloop: ./t.txt was given twice\n")
  })
}
