// The command. This is the only module that touches files or prints.
import cli
import io
import system
import ./analysis
import ./copies
import ./geometry
import ./hunt
import ./maps
import ./notes
import ./readings { Bearing }
import ./report
import ./survey { Shot, Survey }
import ./views

// A file is only saved once it has been found not to be one of the notes.
claim before io.save(path, _, _) {
  any is_among(checked, _) returned false { identical(checked, path) }
}

claim never uses files except [files.read, io.make_folders, io.save]

// Closes the loops of a cave survey, prints a report and draws maps.
data Options {
  notes: Files,      // the trips' notes
  maps: cli.File?,   // the folder for overhead.svg and side.svg (default: maps)
  facing: Bearing?,  // the way that the side view looks (default: across the cave's long axis)
  hunt: Bool,        // look for misread tapes, angles and station names
}

type Files = List<cli.File> where it.size > 0

Options is cli.Cli {
  notes as "NOTES", maps as "-m --maps FOLDER", facing as "--facing BEARING"
}

type Failure =
  | wrong_notes(List<notes.Mistake>)
  | unusable_notes(Text)
  | refused(Text)
  | write_failed(Text)

fn read_files(files: [cli.File]) -> List<notes.File> {
  claim if succeeds { result.size == files.size }

  var trips = List<notes.File>(), seen = Set<(Int, Int)>()
  for file in files {
    // Reading a trip twice would give its shots twice their weight.
    if io.stat(file.path()) is some(stat) {
      if seen.has((stat.device, stat.inode)) {
        fail Failure.refused("{file.text()} was given twice")
      }

      seen.add((stat.device, stat.inode))
    }

    trips.push(notes.File { name: file.text(), contents: io.read(file.path()) })
  }

  trips
}

fn read_survey(files: [cli.File]) -> Survey {
  // There's no survey unless every file was read without a mistake.
  claim if succeeds {
    notes.read.calls.size == files.size
      and every notes.read(_, _, _) returned found { found.is_empty() }
  }

  // Nor is there one unless its files were searched for a copy, and none was found.
  claim if succeeds {
    any copies.find_copy(searched) returned none { searched.size == files.size }
  }

  joined = notes.read_all(read_files(files))
  if not joined.mistakes.is_empty() { fail Failure.wrong_notes(joined.mistakes) }
  refuse_if_empty(joined.cave)
  refuse_copies(files, joined.shots_by_file())
  joined.cave
}

fn refuse_if_empty(cave: Survey) {
  if cave.shots.is_empty() {
    fail Failure.unusable_notes("the notes have no shots in them")
  }
}

fn refuse_copies(files: [cli.File], shots_by_file: [[Shot]]) {
  found = copies.find_copy(shots_by_file) else return
  (repeat, original) = (files[found.repeat].text(), files[found.original].text())
  fail Failure.refused("{repeat} is a copy of {original}: it has exactly the same shots")
}

type Results { report: Text, overhead_map: Text, side_map: Text }

fn work_out(cave: Survey, facing: Bearing?, should_hunt: Bool) -> Results {
  found = analysis.analyze(cave)
  hunted: hunt.Hunt? = if should_hunt { hunt.hunt(cave, found.loops) } else { none }
  Results {
    report: report.write(cave, found, hunted),
    overhead_map: maps.draw(cave, found, :overhead),
    side_map: maps.draw(cave, found, :side(facing else views.broadside_bearing(found.placed()))),
  }
}

fn is_among(path: Path, files: [cli.File]) -> Bool {
  claim if succeeds and not result {
    every file in files {
      any io.is_same_file(first, second) returned false {
        identical(first, path) and identical(second, file.path())
      }
    }
  }

  files.any(file => io.is_same_file(path, file.path()))
}

fn save_maps(options: Options, results: Results) {
  folder: Path = if options.maps is some(named) { named.path() } else { "maps" }
  overhead: Path = "{folder}/overhead.svg"
  side: Path = "{folder}/side.svg"

  // The folders come first, since a path such as new/.. leads nowhere until they exist.
  io.make_folders(folder)
  if is_among(overhead, options.notes) or is_among(side, options.notes) {
    fail Failure.refused("a map would overwrite the notes, so choose another folder with --maps")
  }

  io.save(overhead, results.overhead_map)
  io.save(side, results.side_map)
}

fn run(options: Options) {
  // What's printed is the report on the survey that was read, and nothing else.
  claim if succeeds {
    any read_survey(_) returned cave {
      analysis.analyze(cave) returns found
        and if options.hunt {
          io.printed() == report.write(cave, found, hunt.hunt(cave, found.loops)).bytes
        } else {
          io.printed() == report.write(cave, found, none).bytes
        }
    }
  }

  // Whatever is saved is a map of that survey.
  claim before io.save(_, contents, _) {
    any read_survey(_) returned cave {
      analysis.analyze(cave) returns found and any view: views.View {
        maps.draw(cave, found, view) returns map and contents == map.bytes
      }
    }
  }

  cave = read_survey(options.notes) catch io.Error(e) { fail Failure.refused("{e}") }
  results = work_out(cave, options.facing, options.hunt) catch geometry.TooExtreme(_) {
    fail Failure.unusable_notes(
      "a distance, a position or an uncertainty is too extreme to adjust the survey accurately"
    )
  }

  // The maps and the warnings come first, so that they aren't lost if the report's reader stops
  // early.
  save_maps(options, results) catch io.Error(e) {
    fail Failure.write_failed("the maps weren't saved: {e}")
  }

  for mention in cave.ties.unused() {
    io.print_error("{mention.source}: no shot or *fix uses {mention.name}")
  }

  io.with_stdout(add => add(results.report)) catch e {
    fail Failure.write_failed("the report is incomplete: {e}")
  }
}

// Prints the message on standard error, with any control characters escaped, and returns the code.
fn report_error(exit_code: u8, message: Str) -> u8 {
  io.report(exit_code, "caveloop: {system.unquoted_line(message)}")
}

fn main() -> u8 {
  options = cli.read<Options>("caveloop") catch e { return cli.report(e) }
  run(options) catch failure {
    return match failure {
      :wrong_notes(mistakes) => {
        for mistake in mistakes { io.print_error("{mistake.source}: {mistake.message}") }
        1
      }
      :unusable_notes(message) => report_error(1, message)
      :refused(message) => report_error(2, message)
      :write_failed(message) => report_error(3, message)
    }
  }

  0
}
