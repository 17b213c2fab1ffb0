// The command. This is the only module that touches files or prints.
import cli
import io
import system
import ./analysis
import ./notes
import ./report
import ./survey { Survey }

// Closes the loops of a cave survey, and prints a report.
data Options {
  notes: Files,  // the trips' notes
}

type Files = List<cli.File> where it.size > 0

Options is cli.Cli { notes as "NOTES" }

type Failure =
  | wrong_notes(List<notes.Mistake>)
  | unusable_notes(Text)
  | refused(Text)
  | write_failed(Text)

fn read_survey(files: [cli.File]) -> Survey {
  var cave = Survey.new(), mistakes = List<notes.Mistake>(), seen = Set<(Int, Int)>()
  for file in files {
    // Reading a trip twice would give its shots twice their weight.
    if io.stat(file.path()) is some(stat) {
      if seen.has((stat.device, stat.inode)) {
        fail Failure.refused("{file.text()} was given twice")
      }

      seen.add((stat.device, stat.inode))
    }

    mistakes.append(notes.read(edit cave, file.text(), io.read(file.path())))
  }

  if not mistakes.is_empty() { fail Failure.wrong_notes(mistakes) }
  if cave.shots.is_empty() {
    fail Failure.unusable_notes("the notes have no shots in them")
  }

  cave
}

fn run(options: Options) {
  cave = read_survey(options.notes) catch io.Error(e) { fail Failure.refused("{e}") }
  found = analysis.analyze(cave) catch _ {
    fail Failure.unusable_notes(
      "a distance, a position or an uncertainty is too extreme to adjust the survey accurately"
    )
  }

  io.with_stdout(add => add(report.write(cave, found))) catch e {
    fail Failure.write_failed("the report is incomplete: {e}")
  }
}

// Prints the message on standard error, with any control characters escaped, and returns the code.
fn report_error(exit_code: u8, message: Str) -> u8 {
  io.report(exit_code, "caveloop: {system.unquoted_line(message)}")
}

fn main() -> u8 {
  options = cli.read<Options>("caveloop") catch e { return cli.report(e) }
  run(options) catch failure {
    return match failure {
      :wrong_notes(mistakes) => {
        for mistake in mistakes { io.print_error("{mistake.source}: {mistake.message}") }
        1
      }
      :unusable_notes(message) => report_error(1, message)
      :refused(message) => report_error(2, message)
      :write_failed(message) => report_error(3, message)
    }
  }

  0
}
