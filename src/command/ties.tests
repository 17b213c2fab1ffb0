// How *same lines join stations, and the warnings of names that nothing uses.
import random
import server/scenarios { CommandResult, run_command, write_file }
import ../main {
  copy_refusal, entrance_trip, expect_same_maps, failure, later_trip, with_tool, write_drawn,
}
import ../testing/books
import ../testing/tied_books

// Three teams' books, which only *same lines join.
const a_shots = "a1 a2 10.94 56.7 -9.5\na2 a3 12.5 98.1 -13.9\na3 a4 11.47 39 -6.2\n"
const b_shots = "b0 b1 11.77 329.7 -9.3\nb1 b2 13.34 252.5 17.4\nb2 b3 13.18 187 8.4\n"
const c_shots = "c1 c2 12.41 51 23.8\nc2 c3 12.89 37.5 27.7\n"

fn write_trip(name: Str, lines: Str) { write_file(name, "*sd 0.05 1 1\n{lines}") }

fn with_teams(scene: fn()) {
  with_tool(() => {
    write_trip("one.txt", "*fix a1 100 200 50\n{a_shots}")
    write_trip("two.txt", b_shots)
    write_trip("three.txt", c_shots)
    scene()
  })
}

test "tied names close a loop, whether the tie is above its shots or below" with scenarios {
  with_teams(() => {
    write_trip("two.txt", "*same b0 a4\n{b_shots}*same a2 b3  # the cairn\n")
    expect run_command("one.txt two.txt") == CommandResult {
      stdout: """
        6 shots, 73.20 m in all
        6 stations: 1 fixed, 0 unplaced
        1 loop: 0 bad

        LOOPS (errors in meters, before adjustment; bad above 4 sigma)
        loop  length   east  north     up  error    %  sigma      route
           1   62.26  -0.40   0.41  -0.23   0.62  1.0    1.6  ok  a2 a3 a4 b1 b2 a2

        STATIONS (meters)
        station     east    north      up
        a1       100.000  200.000  50.000  fixed
        a2       109.018  205.924  48.194
        a3       121.040  204.089  45.268
        a4       128.342  212.851  44.065
        b1       122.511  222.887  42.177
        b2       110.452  218.887  46.239

        """,
    }
  })
}

test "ties carry through and may repeat, and a station has the name that's used first"
    with scenarios {
  with_teams(() => {
    write_file("ties.txt", "*same c1 b0\n*same a2 b3\n*same a4 c1\n*same b0 a4\n*same b3 a2\n")
    expect run_command("ties.txt two.txt one.txt three.txt") == CommandResult {
      stdout: """
        8 shots, 98.50 m in all
        8 stations: 1 fixed, 0 unplaced
        1 loop: 0 bad

        LOOPS (errors in meters, before adjustment; bad above 4 sigma)
        loop  length   east  north     up  error    %  sigma      route
           1   62.26  -0.40   0.41  -0.23   0.62  1.0    1.6  ok  b0 b1 b2 b3 a3 b0

        STATIONS (meters)
        station     east    north      up
        b0       128.342  212.851  44.065
        b1       122.511  222.887  42.177
        b2       110.452  218.887  46.239
        b3       109.018  205.924  48.194
        a1       100.000  200.000  50.000  fixed
        a3       121.040  204.089  45.268
        c2       137.166  219.996  49.073
        c3       144.114  229.051  55.065

        """,
    }
  })
}

test "a station is fixed if any of its names is" with scenarios {
  with_teams(() => {
    write_trip("one.txt", a_shots)
    write_trip("three.txt", "{c_shots}*same c1 a4\n")
    write_file(
      "gps.txt",
      "*fix north 144 229 55\n*fix south 100 200 50\n*same south a1\n*same c3 north\n",
    )
    expect run_command("one.txt three.txt gps.txt") == CommandResult {
      stdout: """
        5 shots, 60.21 m in all
        6 stations: 2 fixed, 0 unplaced
        1 loop: 0 bad

        LOOPS (errors in meters, before adjustment; bad above 4 sigma)
        loop  length   east  north     up  error    %  sigma      route
           1   60.21  -0.02   0.28  -0.05   0.28  0.5    0.8  ok  a1 a2 a3 a4 c2 c3 (fixed to fixed)

        STATIONS (meters)
        station     east    north      up
        a1       100.000  200.000  50.000  fixed
        a2       109.039  205.877  48.179
        a3       121.030  204.051  45.164
        a4       128.220  212.891  43.911
        c2       137.055  219.986  48.957
        c3       144.000  229.000  55.000  fixed

        """,
    }
  })
}

test "the suspects and the hunt follow ties, and show a station by its first name" with scenarios {
  with_teams(() => {
    blundered = b_shots.replace("11.77 329.7 -9.3", "11.85 149.7 -8.6")
    write_trip("two.txt", "{blundered}*same b0 a4\n*same b3 a2\n")
    expect run_command("one.txt two.txt --hunt") == CommandResult {
      stdout: """
        6 shots, 73.28 m in all
        6 stations: 1 fixed, 0 unplaced
        1 loop: 1 bad

        HUNT (worst first; each stretch is set aside before the next)
        1. 22.78 m (61.8 sigma) in one.txt:4-5 two.txt:2-4
           a4 to b1, at two.txt:2: bearing 149.7 to 330.4 leaves 1.8 sigma

        SUSPECT READINGS (likeliest first; the coordinates still use them as written)
        1. probable: a4 to b1, at two.txt:2
           Reversing bearing 149.7 to 329.7
           closes loop 1: 22.78 m (61.8 sigma) becomes 0.68 m (1.8 sigma)

        LOOPS (errors in meters, before adjustment; bad above 4 sigma)
        loop  length   east   north     up  error     %  sigma       route
           1   62.34  11.37  -19.73  -0.10  22.78  36.5   61.8  BAD  a2 a3 a4 b1 b2 a2

        STATIONS (meters)
        station     east    north      up
        a1       100.000  200.000  50.000  fixed
        a2       109.018  205.924  48.194
        a3       121.470  210.386  44.420
        a4       124.067  223.243  43.670
        b1       130.067  213.802  41.125
        b2       115.356  217.741  44.975

        """,
    }
  })
}

test "a shot between two names of one station is a mistake at the shot's line" with scenarios {
  with_teams(() => {
    write_file("ties.txt", "*same a4 b0\n*same b0 c1\n")
    write_trip("one.txt", "*fix a1 100 200 50\n{a_shots}a4 c1 0 0 0\n")
    expect run_command(each("ties.txt one.txt two.txt", "one.txt two.txt ties.txt"))
      == failure(1, "one.txt:6: a shot has to join two different stations\n")
  })
}

test "tied names can't be fixed in different places, even from different files" with scenarios {
  with_tool(() => {
    write_file("one.txt", "*sd 0.05 1 1\n*fix a 0 0 0\na b 10 0 0\n*same a gate\n")
    write_file("gps.txt", "*fix gate 0 0 1\n")
    expect run_command("one.txt gps.txt")
      == failure(1, "gps.txt:1: this station already has a different position, from one.txt:2\n")
  })
}

test "*same takes just two names" with scenarios {
  with_teams(() => {
    write_trip("two.txt", "{b_shots}*same b0 a4\n*same b3 a2 a3\n")
    expect run_command("one.txt two.txt")
      == failure(1, "two.txt:6: expected *same NAME NAME, with two different names\n")
  })
}

test "a renamed trip is a copy once all its stations are tied" with scenarios {
  with_teams(() => {
    write_trip("renamed.txt", c_shots.replace("c", "d") + "*same c1 d1\n*same c2 d2\n")
    expect run_command("three.txt renamed.txt").stdout.starts_with("4 shots")
    write_file("ties.txt", "*same c3 d3")
    expect run_command("three.txt renamed.txt ties.txt") == copy_refusal("renamed.txt", "three.txt")
  })
}

test "an unused name carries ties through, makes no station, and is warned of on each line"
    with scenarios {
  with_teams(() => {
    write_file("ties.txt", "*same b0 a4\n*same c1 b0\n")
    expect run_command("one.txt three.txt ties.txt") == CommandResult {
      stdout: """
        5 shots, 60.21 m in all
        6 stations: 1 fixed, 0 unplaced
        0 loops: 0 bad

        STATIONS (meters)
        station     east    north      up
        a1       100.000  200.000  50.000  fixed
        a2       109.018  205.924  48.194
        a3       121.031  204.214  45.192
        a4       128.207  213.076  43.953
        c2       137.032  220.222  48.961
        c3       143.979  229.276  54.953

        """,
      stderr: "ties.txt:1: no shot or *fix uses b0\nties.txt:2: no shot or *fix uses b0\n",
    }
  })
}

test "both names of a tie can be unused, and a name is used by a fix or by any spelling"
    with scenarios {
  with_tool(() => {
    write_file("one", entrance_trip)
    write_file("gps", "*fix gate 100 200 50")
    write_file("ties", "*same gate entrance\n*same a\u{ad} o\u{308}\n*same q \u{f6}")
    expect run_command("ties one gps") == CommandResult {
      stdout: run_command("one").stdout,
      stderr: """
        ties:2: no shot or *fix uses o\u{308}
        ties:3: no shot or *fix uses q
        ties:3: no shot or *fix uses \u{f6}

        """,
    }
  })
}

test "there are no warnings unless there's a report" with scenarios {
  with_tool(() => {
    write_file("one", entrance_trip)
    write_file("two", later_trip)
    write_file("ties", "*same p q")
    write_file("backup", entrance_trip)
    write_file("wrong", "a b")
    write_trip("extreme", "b c 1e300 0 0")
    others = each("", "one backup", "one wrong", "one extreme", "one --maps two")
    ran = run_command("ties {others}")
    expect ran.exit_code != 0 and ran.stdout == "" and ran.stderr.lines().size == 1
  })
}

// Compares a drawn cave's results with and without ties, and returns the report with them.
fn checked_tied_report(seed: u32) -> Text {
  var rng = random.new(seed)
  book = books.draw(edit rng).with_slips(edit rng)
  tied_book = tied_books.draw(edit rng, book)
  files = write_drawn(book, tied_book.files.map(file => (file.name, file.tied))) else return ""
  tied = run_command("{files} --hunt")
  for file in tied_book.files { write_file(file.name, file.plain) }
  plain = run_command("{files} --hunt --maps plain")

  stdout = tied_book.with_ties_to_check(plain.stdout)
  expect tied == CommandResult { stdout, stderr: tied_book.warnings }
  expect_same_maps("maps", "plain")
  stdout
}

test "tied names give what one name for each station would, and the *same lines to check" (
  seed: u32,
) with scenarios {
  with_tool(() => { _ = checked_tied_report(seed) })
}

test "the drawn caves have plenty of changes of station, with *same lines to check and without"
    with scenarios {
  with_tool(() => {
    reports = List.filled_by(200, seed => checked_tied_report(u32(seed))).join("")
    checks = reports.count("check the *same")
    expect checks > 20 and reports.count(": station ") - checks > 5
  })
}
