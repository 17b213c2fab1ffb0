// Where the command saves its maps, and what they show of a drawn cave.
import server/scenarios { read_file, run_command, write_file }
import ../main { entrance_trip, failure, later_trip, with_tool, write_drawn }
import ../testing/books
import ../testing/outputs

test "both maps are saved, where and how the options say" with scenarios {
  with_tool(() => {
    write_file("one", entrance_trip)
    write_file("two", later_trip)
    expect run_command("one two").exit_code == 0
    expect read_file("maps/overhead.svg") is some(svg) and svg.contains("Overhead view")
    expect read_file("maps/side.svg") is some(svg) and svg.contains("facing bearing 16")

    expect run_command("one --maps out/2027 --facing 270").exit_code == 0
    expect read_file("out/2027/side.svg") is some(svg) and svg.contains("facing bearing 270")
    expect run_command("one --facing 361").exit_code == 2
  })
}

test "the report and both maps show the model's positions, and the rest are reported unplaced" (
  seed: u32,
) with scenarios {
  with_tool(() => {
    facing = F64(seed % 360)
    for book in books.draw_many(seed, 3) {
      files = write_drawn(book, book.files()) else continue
      ran = run_command("{files} --facing {facing}")
      expect ran.exit_code == 0 and ran.stderr == ""
      outputs.expect_report_of(book, ran.stdout)
      outputs.expect_map_of(book, read_file("maps/overhead.svg") else panic("no map"), none)
      outputs.expect_map_of(book, read_file("maps/side.svg") else panic("no map"), facing)
      for (name, text) in book.files() { expect read_file(name) == text }
    }
  })
}

test "a map never overwrites the notes" with scenarios {
  with_tool(() => {
    write_file("two", later_trip)
    write_file("side.svg", entrance_trip)
    expect run_command("two side.svg --maps .") == failure(
      2,
      "caveloop: a map would overwrite the notes, so choose another folder with --maps\n",
    )
    expect read_file("side.svg") == entrance_trip and read_file("overhead.svg") is none
  })
}

test "maps that can't be saved are an error" with scenarios {
  with_tool(() => {
    write_file("one", entrance_trip)
    write_file("two", later_trip)
    ran = run_command("one --maps two")
    expect ran.exit_code == 3 and ran.stderr.contains("the maps weren't saved")
    expect read_file("two") == later_trip
  })
}

test "neither map is saved if one would overwrite the only notes" with scenarios {
  with_tool(() => {
    notes = "*sd 0.05 1 1\n*fix a 0 0 0\na b 10 0 0\n"
    write_file("side.svg", notes)
    expect run_command("side.svg --maps .") == failure(
      2,
      "caveloop: a map would overwrite the notes, so choose another folder with --maps\n",
    )
    expect read_file("side.svg") == notes and read_file("overhead.svg") is none
  })
}
