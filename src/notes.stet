// Reads survey notes. README.md describes their format.
import unicode
import vectors { vec3 }
import ./geometry { Vector }
import ./readings { Bearing, Declination, Deviation, Distance, Inclination, Reading, Uncertainty }
import ./sources { Source }
import ./station_names { name_key }
import ./survey { Fix, Shot, Survey }
import ./ties { Tie }

const line_break_message = "the comment has an unusual line break in it, which could hide a line"

pub table Problem     | message: Str {
  not_utf8            | "the line isn't UTF-8 text"
  unprintable         | "the line has a control character in it"
  invisible           | "the line has an invisible character or an unusual space in it"
  line_break          | line_break_message
  line_break_after_sd | line_break_message
  bad_shot            | "expected a shot: FROM TO TAPE BEARING INCLINATION"
  bad_name            | "a station's name can't begin with *"
  splay               | "a name of only - and . is for a splay shot, so put # before the line"
  same_station        | "a shot has to join two different stations"
  bad_tape            | "the tape distance has to be a number of meters, 0 or more"
  bad_bearing         | "the bearing has to be from 0 to 360, or - if the inclination is 90 or -90"
  bad_inclination     | "the inclination has to be from -90 to 90"
  no_uncertainty      | "put *sd TAPE COMPASS CLINO above this file's first shot"
  bad_uncertainty     | "expected *sd TAPE COMPASS CLINO, with three numbers above 0"
  bad_declination     | "expected *declination DEGREES, from -180 to 180"
  bad_fix             | "expected *fix STATION EAST NORTH UP"
  bad_tie             | "expected *same NAME NAME, with two different names"
  unknown_instruction | "expected *sd, *fix, *same or *declination"
}

pub data File { name: Text, contents: List<u8> }
pub data Mistake { source: Source, message: Text }

// One file's mistakes so far.
type Mistakes { found: List<Mistake> = [], has_blamed_sd: Bool = false }
  claim if @has_blamed_sd { not @found.is_empty() }

// A missing or wrong *sd spoils every shot below it, but it's only one mistake. So those shots
// aren't pointed out for it once the *sd has been blamed.
fn Mistakes.add_problem(edit self, source: Source, problem: Problem) {
  claim not @found.is_empty()

  if problem is :no_uncertainty and @has_blamed_sd { return }
  @found.push(Mistake { source, message: problem.message })
  if problem is :no_uncertainty | :bad_uncertainty | :line_break_after_sd { @has_blamed_sd = true }
}

fn Mistakes.add_conflict(edit self, source: Source, conflict: survey.FixedElsewhere) {
  claim not @found.is_empty()

  message = "this station already has a different position, from {conflict.earlier}"
  @found.push(Mistake { source, message })
}

// What a file's earlier lines said about the shots below them.
type Instruments { uncertainty: Uncertainty? = none, declination: Declination = 0.0 }

spec fn words_of(line: [u8]) -> [[u8]] { line.cut('#').0.word_list() }

spec fn names(cave: Survey, word: [u8], station: survey.Station) -> Bool {
  any name: Text { name == word and cave.is_one_station(station.name, name) }
}

spec fn are_tied(cave: Survey, first: [u8], second: [u8]) -> Bool {
  any name: Text, other: Text {
    name == first and other == second and cave.is_one_station(name, other)
  }
}

// The line is blank, or it's a setting, or else the survey has its tie, its fix or its shot.
spec fn is_accounted_for(cave: Survey, words: [[u8]], file: Str, line: Int) -> Bool {
  if words.size == 0 or words[0] == "*sd" or words[0] == "*declination" { return true }
  if words[0] == "*same" {
    return words.size == 3 and are_tied(cave, words[1], words[2])
  }

  if words.size != 5 { return false }
  if words[0] == "*fix" {
    any station in cave.stations { names(cave, words[1], station) and station.fix is not none }
  } else {
    any shot in cave.shots {
      shot.source.file == file
        and shot.source.line == line
        and names(cave, words[0], cave.stations[shot.from])
        and names(cave, words[1], cave.stations[shot.to])
    }
  }
}

// Its comment has one of Unicode's other line breaks, so an editor may show more lines than this.
spec fn hides_a_line(line: [u8]) -> Bool {
  line.cut('#').1 is some(comment)
    and (comment.contains("\u{2028}")
      or comment.contains("\u{2029}")
      or comment.contains("\u{85}")
      or comment.contains("\u{b}")
      or comment.contains("\u{c}"))
}

// All the files, read into one survey. That lacks the lines that are mistakes.
pub type Joined {
  pub readonly cave: Survey,
  pub readonly mistakes: List<Mistake>,
  spans: List<(Size, Size)>,  // where each file's shots start and end in the survey
}

pub fn Joined.shots_by_file(self) -> List<[Shot]> {
  @spans.map(((start, end)) => @cave.shots[start..end])
}

pub fn read_all(files: [File]) -> Joined {
  // Each file is read once, and no mistake is dropped.
  claim read.calls.size == files.size and result.spans.size == files.size
  claim if result.mistakes.is_empty() {
    every read(_, _, _) returned found { found.is_empty() }
  }

  var cave = Survey.new(find_ties(files)), mistakes = List<Mistake>(), spans = List<(Size, Size)>()
  for file in files {
    invariant if mistakes.is_empty() {
      every read(_, _, _) returned found { found.is_empty() }
    }

    start = cave.shots.size
    mistakes.append(read(edit cave, file.name, file.contents))
    spans.push((start, cave.shots.size))
  }

  Joined { cave, mistakes, spans }
}

// A tie holds for all the notes, so these are found before the rest is read.
fn find_ties(files: [File]) -> List<Tie> {
  claim every file in files {
    every line in plain_lines(file.contents).parts('\n') {
      if tie_on(line) is some(pair) {
        any tie in result { tie.first == pair.0 and tie.second == pair.1 }
      }
    }
  }

  // No tie is made up.
  claim every tie in result {
    any file in files {
      any line in plain_lines(file.contents).parts('\n') {
        tie_on(line) is some(pair) and tie.first == pair.0 and tie.second == pair.1
      }
    }
  }

  var ties = List<Tie>()
  for file in files {
    lines = plain_lines(file.contents)
    for index, line in lines.split('\n').list() {
      if tie_on(line) is some((first, second)) {
        ties.push(Tie { first, second, source: Source { file: file.name, line: index + 1 } })
      }
    }
  }

  ties
}

// A wrong line ties nothing, and it's left for `read` to point out.
fn tie_on(line: [u8]) -> (Text, Text)? {
  if not begins_with(line, "*same") { return none }
  parse_tie(parse_words(line)) catch _ { return none }
}

// Adds one file's shots and fixes to the survey, and returns a mistake for each line that's wrong.
pub fn read(edit into: Survey, file: Str, contents: [u8]) -> List<Mistake> {
  // The survey was made with all of this file's ties.
  proved require every line in plain_lines(contents).parts('\n') {
    if tie_on(line) is some(pair) { into.is_one_station(pair.0, pair.1) }
  }

  claim survey.extends(into, old into)

  // Notes that pass have had no line skipped.
  claim if result.is_empty() {
    every index, line in plain_lines(contents).parts('\n') {
      is_accounted_for(into, words_of(line), file, index + 1)
    }
  }

  // Nor is one hidden in a comment.
  claim if result.is_empty() {
    every line in plain_lines(contents).parts('\n') { not hides_a_line(line) }
  }

  var instruments = Instruments {}, mistakes = Mistakes {}
  lines = plain_lines(contents)
  for index, line in lines.split('\n').list() {
    invariant if mistakes.found.is_empty() {
      every at in 0..index {
        is_accounted_for(into, words_of(lines.parts('\n')[at]), file, at + 1)
      }
    }

    invariant if mistakes.found.is_empty() {
      every at in 0..index { not hides_a_line(lines.parts('\n')[at]) }
    }

    source = Source { file, line: index + 1 }
    read_line(edit into, edit instruments, line, source) catch failure {
      match failure {
        Problem(problem) => mistakes.add_problem(source, problem)
        survey.FixedElsewhere(conflict) => mistakes.add_conflict(source, conflict)
      }
    }
  }

  mistakes.found
}

// Drops a byte order mark, and makes every line ending an LF.
fn plain_lines(contents: [u8]) -> List<u8> {
  unmarked = contents.strip_prefix("\u{feff}") else contents
  unmarked.replace("\r\n", "\n").replace("\r", "\n")
}

fn read_line(edit into: Survey, edit instruments: Instruments, line: [u8], source: Source) {
  proved require if tie_on(line) is some(pair) { into.is_one_station(pair.0, pair.1) }
  claim if succeeds {
    is_accounted_for(into, words_of(line), source.file, source.line)
  }

  claim if succeeds { not hides_a_line(line) }
  claim survey.extends(into, old into)

  words = parse_words(line)
  match words {
    [] => {}
    ["*sd", ..] => {
      instruments.uncertainty = parse_uncertainty(words) else fail Problem.bad_uncertainty
    }
    ["*declination", ..] => {
      instruments.declination = parse_declination(words) else fail Problem.bad_declination
    }
    ["*fix", name, east, north, up] => {
      check_name(name)
      position = parse_position(east, north, up) else fail Problem.bad_fix
      into.add_fix(name, Fix { position, source })
    }
    ["*fix", ..] => fail Problem.bad_fix
    ["*same", ..] => {
      _ = parse_tie(words)
      prove line.words().first() == "*same"
      prove tie_on(line) is some(pair) and pair.0 == words[1] and pair.1 == words[2]
      prove into.is_one_station(words[1], words[2])
    }
    [first, ..] if first.starts_with("*") => fail Problem.unknown_instruction
    [from, to, tape, bearing, inclination] => {
      check_name(from)
      check_name(to)
      if into.is_one_station(from, to) { fail Problem.same_station }
      into.add_shot(from, to, parse_reading(tape, bearing, inclination, instruments), source)
    }
    else => fail Problem.bad_shot
  }
}

fn parse_words(line: [u8]) -> List<Str> {
  (before_comment, comment) = line.cut('#')
  if comment is some(remark) and has_line_break(remark) {
    // This is pointed out in place of any other problem, so it has to say if it cost an *sd.
    fail if begins_with(line, "*sd") { Problem.line_break_after_sd } else { Problem.line_break }
  }

  text = before_comment.utf8() else fail Problem.not_utf8
  words = text.words().list()
  for word in words { check_characters(word) }
  words
}

// This works on any line, even one that `parse_words` refuses.
fn begins_with(line: [u8], instruction: Str) -> Bool { line.words().first() == instruction }

// This goes by bytes, since the rest of a comment may be in any encoding.
fn has_line_break(comment: [u8]) -> Bool {
  ["\u{b}", "\u{c}", "\u{85}", "\u{2028}", "\u{2029}"].any(mark => comment.contains(mark))
}

// An unusual space may have been meant to part two words, and any invisible character that begins
// one would make a shot of a *fix. Others are allowed, since some languages spell with them.
fn check_characters(word: Str) {
  var is_first = true
  for char in word.chars {
    if char.is_unsafe_to_print() { fail Problem.unprintable }
    if char.is_space() or char is '\u{200b}' | '\u{2060}' | '\u{feff}' { fail Problem.invisible }
    if is_first and unicode.is_default_ignorable(char) { fail Problem.invisible }
    is_first = false
  }
}

fn check_name(name: Str) {
  if name.starts_with("*") { fail Problem.bad_name }
  if name_key(name).bytes.all(byte => byte is '-' | '.') { fail Problem.splay }
}

fn parse_tie(words: [Str]) -> (Text, Text) {
  [_, first, second] = words else fail Problem.bad_tie
  check_name(first)
  check_name(second)
  if name_key(first) == name_key(second) { fail Problem.bad_tie }
  (first, second)
}

fn parse_reading(tape: Str, bearing: Str, inclination: Str, instruments: Instruments) -> Reading {
  meters = tape.to_float() else fail Problem.bad_tape
  rise = inclination.to_float() else fail Problem.bad_inclination
  around = if bearing == "-" and rise.abs() == 90.0 {
    0.0
  } else {
    bearing.to_float() else fail Problem.bad_bearing
  }

  Reading {
    tape: Distance.of(meters) else fail Problem.bad_tape,
    bearing: Bearing.of(around) else fail Problem.bad_bearing,
    inclination: Inclination.of(rise) else fail Problem.bad_inclination,
    declination: instruments.declination,
    uncertainty: instruments.uncertainty else fail Problem.no_uncertainty,
  }
}

fn parse_uncertainty(words: [Str]) -> Uncertainty? {
  [_, tape, compass, clino] = words else return none
  Uncertainty {
    tape: try Deviation.of(try tape.to_float()),
    compass: try Deviation.of(try compass.to_float()),
    clino: try Deviation.of(try clino.to_float()),
  }
}

fn parse_declination(words: [Str]) -> Declination? {
  [_, degrees] = words else return none
  Declination.of(try degrees.to_float())
}

fn parse_position(east: Str, north: Str, up: Str) -> Vector? {
  vec3(try east.to_float(), try north.to_float(), try up.to_float())
}
