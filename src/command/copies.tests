// How the command tells a copy of a trip from a resurvey.
import random
import server/scenarios { CommandResult, read_file, run_command, write_file }
import ../main { copy_refusal, entrance_trip, failure, with_tool }
import ../testing/near_copies

const trip_to_copy = "*fix e 0 0 0\n*sd 0.05 1 1\ne a 10.00 90 -5\na b 8.50 10.5 2\n"

test "a copy of a trip is refused, with no report and no maps" with scenarios {
  with_tool(() => {
    write_file("trip.txt", trip_to_copy)
    write_file(
      "backup.txt",
      """
        # saved on Sunday
        *sd 0.1 2 2
        *declination 1

        e   a  10   90.0  -5   # wet
        a   b  8.5  10.50  2
        """,
    )
    expect run_command("trip.txt backup.txt") == copy_refusal("backup.txt", "trip.txt")
    expect read_file("maps/overhead.svg") is none and read_file("maps/side.svg") is none
  })
}

test "a file is refused just if it has an earlier one's shots, however each is written" (seed: u32)
    with scenarios {
  with_tool(() => {
    var rng = random.new(seed)
    for _ in 0..5 {
      drawn = near_copies.draw(edit rng)
      for index, rows in drawn {
        write_file("trip{index}", near_copies.written(edit rng, rows))
      }

      ran = run_command(List.filled_by(drawn.size, index => "trip{index}").join(" "))
      match near_copies.first_copy(drawn) {
        some((repeat, original)) => expect ran == copy_refusal("trip{repeat}", "trip{original}")
        none => expect ran.exit_code == 0
          and ran.stdout.starts_with("{drawn.sum(rows => rows.size)} shot")
      }
    }
  })
}

test "a bearing of 360 in place of 0 is a changed reading" with scenarios {
  with_tool(() => {
    for bearing in [0, 360] {
      write_file("north{bearing}", "*sd 0.05 1 1\na b 10 {bearing} 0")
    }

    expect run_command("north0 north360").stdout.starts_with("2 shots")
  })
}

test "mistakes are reported in place of a copy, whether they come before it or after"
    with scenarios {
  with_tool(() => {
    write_file("one", entrance_trip)
    write_file("backup", entrance_trip)
    write_file("three", "*sd 1 1 1\na b 1 2 91")
    expect run_command(each("three one backup", "one backup three"))
      == failure(1, "three:2: the inclination has to be from -90 to 90\n")
  })
}

test "files with no shots aren't copies, and a trip with one reading changed is a resurvey"
    with scenarios {
  with_tool(() => {
    for name in ["gps1.txt", "gps2.txt"] { write_file(name, "*fix e 0 0 0\n") }
    trip = trip_to_copy.trim_prefix("*fix e 0 0 0\n")
    write_file("trip.txt", trip)
    write_file("again.txt", trip.replace("8.50", "8.56"))
    expect run_command("gps1.txt gps2.txt trip.txt again.txt") == CommandResult {
      stdout: """
        4 shots, 37.06 m in all
        3 stations: 1 fixed, 0 unplaced
        2 loops: 0 bad

        LOOPS (errors in meters, before adjustment; bad above 4 sigma)
        loop  length   east  north    up  error    %  sigma      route
           1   17.06  -0.01  -0.06  0.00   0.06  0.4    0.8  ok  a b a
           2   20.00   0.00   0.00  0.00   0.00  0.0    0.0  ok  e a e

        STATIONS (meters)
        station    east  north      up
        e         0.000  0.000   0.000  fixed
        a         9.962  0.000  -0.872
        b        11.515  8.382  -0.574

        """,
    }
  })
}
