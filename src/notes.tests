import random
import unicode

// Reads one file, with an *sd above these lines.
fn read_trip(lines: [u8]) -> Joined {
  read_all([File { name: "trip", contents: concat(["*sd 0.1 1 1\n", lines]) }])
}

// Each mistake, as the user sees it.
fn mistakes_in(lines: [u8]) -> List<Text> {
  read_trip(lines).mistakes.map(mistake => "{mistake.source}: {mistake.message}")
}

// How many stations, fixes and shots the notes have, or none if a line is pointed out.
fn counts_in(lines: Str) -> (Int, Int, Int)? {
  joined = read_trip(lines)
  if not joined.mistakes.is_empty() { return none }
  cave = joined.cave
  (cave.stations.size, cave.stations.count(station => station.fix is not none), cave.shots.size)
}

test "trips are joined by their stations' names, and each has its own instruments" {
  var cave = Survey.new()
  first = "*sd 0.1 2 3\n*declination -1.5\n*fix a 1 2 3\na b 10.5 045 +7  # crawl\n"
  expect read(edit cave, "one", first).is_empty()
  expect read(edit cave, "two", "*sd 1 1 1\n\nc\tb 4 - -90").is_empty()

  expect cave.stations.map(station => station.name) == ["a", "b", "c"]
  expect cave.stations.map(station => station.fix?.position) == [vec3(1.0, 2.0, 3.0), none, none]
  expect cave.shots.map(shot => (shot.from, shot.to)) == [(0, 1), (2, 1)]
  expect cave.shots.map(shot => "{shot.source}") == ["one:4", "two:3"]
  expect cave.shots[0].reading == Reading {
    tape: 10.5,
    bearing: 45.0,
    inclination: 7.0,
    declination: -1.5,
    uncertainty: Uncertainty { tape: 0.1, compass: 2.0, clino: 3.0 },
  }

  expect cave.shots[1].reading.declination == 0.0
}

test "any line ending, a byte order mark and a comment in another encoding are all read" {
  var cave = Survey.new()
  ending = each("\n", "\r\n", "\r")
  notes = concat(["\u{feff}*sd 1 1 1 # H", [0xf6], "hle{ending}{ending}é b 0 360 90{ending}"])
  expect read(edit cave, "trip", notes).is_empty()
  expect cave.shots.map(shot => shot.source.line) == [3]
}

table BadLine       | line: Str              | problem: Problem {
  few_fields        | "a b 1 2"              | :bad_shot
  many_fields       | "a b 1 2 3 4"          | :bad_shot
  star_name         | "a *b 1 2 3"           | :bad_name
  star_fix          | "*fix *b 1 2 3"        | :bad_name
  splay_to          | "a - 1 2 3"            | :splay
  splay_from        | ".. a 1 - 90"          | :splay
  splay_at_both     | "- - 1 2 3"            | :splay
  splay_fix         | "*fix .-. 1 2 3"       | :splay
  to_itself         | "a a 1 2 3"            | :same_station
  negative_tape     | "a b -1 2 3"           | :bad_tape
  decimal_comma     | "a b 1,5 2 3"          | :bad_tape
  infinite_tape     | "a b 1e999 2 3"        | :bad_tape
  large_bearing     | "a b 1 360.1 3"        | :bad_bearing
  negative_bearing  | "a b 1 -1 3"           | :bad_bearing
  omitted_bearing   | "a b 1 - 89"           | :bad_bearing
  steep             | "a b 1 2 -90.5"        | :bad_inclination
  not_a_number      | "a b 1 2 nan"          | :bad_inclination
  escape            | "a\u{1b}[2J b 1 2 3"   | :unprintable
  no_break_space    | "a\u{a0} b 1 2 3"      | :invisible
  joined_files      | "\u{feff}*fix a 1 2 3" | :invisible
  hidden_star       | "\u{ad}*fix a 1 2 3"   | :invisible
  perfect_tape      | "*sd 0 1 1"            | :bad_uncertainty
  short_uncertainty | "*sd 1 1"              | :bad_uncertainty
  large_declination | "*declination 181"     | :bad_declination
  short_fix         | "*fix a 1 2"           | :bad_fix
  wordy_fix         | "*fix a 1 2 high"      | :bad_fix
  bare_tie          | "*same# a b"           | :bad_tie
  short_tie         | "*same a #b"           | :bad_tie
  long_tie          | "*same a b c"          | :bad_tie
  tied_to_itself    | "*same a a\u{ad}"      | :bad_tie
  star_tie          | "*same *a b"           | :bad_name
  splay_tie         | "*same a .."           | :splay
  no_break_tie      | "*same a b\u{a0}"      | :invisible
  misspelled        | "*fixx a 1 2 3"        | :unknown_instruction
}

test "a wrong line is named, with what's wrong with it" {
  bad = each(BadLine.all)
  expect mistakes_in(bad.line) == ["trip:2: {bad.problem.message}"]
}

test "every wrong line is named, and not just the first" {
  expect mistakes_in(concat(["a b\na b 1 2 3\n", [0xff], " b 1 2 3"]))
    == ["trip:2: {Problem.bad_shot.message}", "trip:4: {Problem.not_utf8.message}"]
}

test "a station may be fixed again, but only in the same place" {
  expect mistakes_in("*fix a 1 2 3\n*fix a 1.0 2 3\n*fix a 1 2 4")
    == ["trip:4: this station already has a different position, from trip:2"]
}

test "a station may be fixed by two of its names, but only in the same place" {
  expect mistakes_in("*fix a 1 2 3\n*fix b 1.0 2 3\n*fix c 1 2 4\n*same c b\n*same a b")
    == ["trip:4: this station already has a different position, from trip:2"]
}

test "a wrong *same line ties nothing, so it spoils no other line" {
  wrong = each("*same a b c\n*same b a c", "*same a -\n*same - b", "*same a *\n*same b *")
  expect mistakes_in("{wrong}\na b 1 2 3").map(mistake => mistake.first_bytes(6))
    == ["trip:2", "trip:3"]
}

test "uncertainties are never guessed, and are asked for once" {
  var cave = Survey.new()
  expect read(edit cave, "one", "*sd 1 1 1\na b 1 2 3").is_empty()
  mistakes = read(edit cave, "two", "b c 1 2 3\nc d 1 2 3")
  expect mistakes.map(mistake => mistake.message) == [Problem.no_uncertainty.message]
  expect read(edit cave, "three", "*sd 1 1\nc d 1 2 3").size == 1
}

test "an *sd that's spoiled by a line break in its comment isn't asked for again" {
  var cave = Survey.new()
  expect read(edit cave, "trip", "*sd 1 1 1 # laser\u{c}\na b 1 2 3").map(each => each.message)
    == [Problem.line_break.message]
}

test "every splay is pointed out, even in a file that has no *sd" {
  var cave = Survey.new()
  expect read(edit cave, "trip", "a - 1 2 3\na b 1 2 3\nb - 1 2 3").map(mistake => mistake.message)
    == [Problem.splay.message, Problem.no_uncertainty.message, Problem.splay.message]
}

// These are all of Unicode's characters that don't show.
fn unseen_characters() -> List<Char> {
  var found = List<Char>()
  for code in 0..=0x10ffff {
    if Char.of(u32(code)) is some(char) and unicode.is_default_ignorable(char) { found.push(char) }
  }

  found
}

test "a character that doesn't show is pointed out or makes no difference, wherever it is" {
  plain = "*fix a1 1 2 3\na1 b 1 2 3\nb a1 1 2 3"
  for char in unseen_characters() {
    for at in 0..=plain.size {
      expect counts_in("{plain[..at]}{char}{plain[at..]}") is none | some((2, 1, 2))
    }
  }
}

test "a character that doesn't show can't make a station of a splay, wherever it is" {
  splay = each("a -. 1 2 3", "-. a 1 2 3", "*fix -. 1 2 3")
  for char in unseen_characters() {
    for at in 0..=splay.size { expect counts_in("{splay[..at]}{char}{splay[at..]}") is none }
  }
}

test "of all the characters and bytes that a comment may have, just the line breaks are refused" {
  var refused = List<Int>()
  for code in 0..=0x10ffff {
    char = Char.of(u32(code)) else continue
    if (parse_words("# a{char}b").size catch _ { -1 }) != 0 { refused.push(code) }
  }

  expect refused == [0xb, 0xc, 0x85, 0x2028, 0x2029]
  for byte in 0x80..=0xff {
    expect mistakes_in(concat(["# a", [u8(byte)], "b"])).is_empty()
  }
}

// Each row has the ways to type one letter. The last is Persian, with and without a non-joiner.
const spellings: List<List<Text>> = [
  ["o"],
  ["O"],
  ["\u{f6}", "o\u{308}", "o\u{ad}\u{308}"],
  ["\u{1ec7}", "e\u{323}\u{302}", "e\u{302}\u{323}", "\u{ea}\u{323}"],
  ["\u{c5}", "\u{212b}", "A\u{30a}"],
  ["\u{d55c}", "\u{1112}\u{1161}\u{11ab}"],
  ["\u{845b}", "\u{845b}\u{e0100}"],
  ["\u{647}", "\u{647}\u{200c}"],
]

test "two names are one station just if they have the same letters" (seed: u32) {
  var rng = random.new(seed)
  for _ in 0..50 {
    first = List.filled_by(rng.between(1, 3), _ => rng.below(spellings.size))
    second = first.map(letter => if rng.chance(0.3) { rng.below(spellings.size) } else { letter })
    names = [first, second].map(letters => {
      letters.map(letter => spellings[letter][rng.below(spellings[letter].size)]).join("")
    })

    is_same = first == second
    expect counts_in("x {names[0]} 1 2 3\nx {names[1]} 1 2 3")
      == (if is_same { 2 } else { 3 }, 0, 2)
    expect (counts_in("{names[0]} {names[1]} 1 2 3") is none) == is_same
    expect (counts_in("*same {names[0]} {names[1]}") is none) == is_same
    expect counts_in("*same y {names[0]}\nx y 1 2 3\nx {names[1]} 1 2 3")
      == (if is_same { 2 } else { 3 }, 0, 2)
    expect (counts_in("*fix {names[0]} 1 2 3\n*fix {names[1]} 1 2 4") is none) == is_same
  }
}
