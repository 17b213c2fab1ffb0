// Tests the reader on drawn notes that are full of slips. Each line is built from words whose
// meaning is known, so the model never reads any text, and shares nothing with the parser.
import random { Rng }
import ./notes

// A garbled word spoils its line wherever it stands. Any other can be a name, unless it has a star
// or is a splay's.
data Word { text: List<u8>, number: F64? = none, is_garbled: Bool = false }

fn word(text: [u8]) -> Word { Word { text } }
fn garbled(text: [u8]) -> Word { Word { text, is_garbled: true } }
fn Word.has_star(self) -> Bool { @text[0] == '*' }
fn Word.is_splay(self) -> Bool { splays.any(splay => @text == splay) }

const names = ["a", "A", "b", "é", "sd", "fix", "x*", "a.2", "-a-"]
const splays = ["-", "--", ".", "..", "...", "-.", ".-.-"]

const stars = [
  "*sd", "*fix", "*declination", "*same", "*", "*SD", "*Fix", "*decl", "*fixed", "*sd,", "**sd",
  "*Same", "*sames",
]

// These fall on both sides of every limit.
const numbers = [
  ("0", 0.0),
  ("-0", 0.0),
  ("0.001", 0.001),
  ("-0.001", -0.001),
  ("-1", -1.0),
  (".5", 0.5),
  ("+7", 7.0),
  ("045", 45.0),
  ("12.", 12.0),
  ("1e1", 10.0),
  ("89.999", 89.999),
  ("-89.999", -89.999),
  ("90", 90.0),
  ("-90.0", -90.0),
  ("90.001", 90.001),
  ("-90.001", -90.001),
  ("180", 180.0),
  ("-180", -180.0),
  ("180.001", 180.001),
  ("-180.001", -180.001),
  ("360", 360.0),
  ("360.001", 360.001),
  ("5400000.125", 5_400_000.125),
]

// A careless reader would guess at these.
const near_numbers = [
  "-", "--", "+", ".", "?", "1,5", "5,", "1.2.3", "1O", "10m", "45°", "−5", "--5", "5-", "1_0",
  "0x10", "1e", "1e999", "nan", "inf", "-Infinity", "up", "N45E", "(5)", "５",
]

// These don't show, or look like a space.
const strays = [
  "\u{0}",
  "\u{b}",
  "\u{1b}",
  "\u{7f}",
  "\u{85}",
  "\u{a0}",
  "\u{2009}",
  "\u{200b}",
  "\u{2028}",
  "\u{202e}",
  "\u{2060}",
  "\u{3000}",
  "\u{feff}",
]

const line_breaks = ["\u{2028}", "\u{2029}", "\u{85}", "\u{b}", "\u{c}"]

fn pick<T: Copy>(edit rng: Rng, items: [T]) -> T { items[rng.below(items.size)] }

fn number_in(edit rng: Rng, low: F64, high: F64) -> Word {
  (text, number) = pick(edit rng, numbers.filter(((_, value)) => low <= value <= high))
  Word { text: text.bytes, number }
}

fn any_word(edit rng: Rng) -> Word {
  match rng.below(7) {
    0 => word(pick(edit rng, names))
    1 => word(pick(edit rng, stars))
    2 | 3 => word(pick(edit rng, near_numbers))
    4 => word(pick(edit rng, splays))
    else => number_in(edit rng, -1e9, 1e9)
  }
}

// Each has a byte or two in common with a line break. The last three are in old encodings.
fn harmless_remark(edit rng: Rng) -> List<u8> {
  remarks: List<List<u8>> = [[], concat(["Å… \u{2027}"]), [0xf6], [0x85], [0xe2, 0x80, 0x20, 0xa8]]
  pick(edit rng, remarks)
}

fn comment_with_break(edit rng: Rng) -> Word {
  hidden = pick(edit rng, ["", "a b 1 2 3", "# more"])
  remark = harmless_remark(edit rng)
  garbled(concat(["#", remark, pick(edit rng, line_breaks), hidden, harmless_remark(edit rng)]))
}

fn careful_line(edit rng: Rng) -> List<Word> {
  match rng.below(9) {
    0 => []
    1 | 2 => [word("*sd")] + List.filled_by(3, _ => number_in(edit rng, 0.001, 45.0))
    3 => [word("*declination"), number_in(edit rng, -180.0, 180.0)]
    4 => {
      // With few places to choose from, a station is often fixed again in the same one.
      limit = pick(edit rng, [0.0, 0.001, 1e9])
      [word("*fix"), word(pick(edit rng, names))]
        + List.filled_by(3, _ => number_in(edit rng, -limit, limit))
    }
    5 => [word("*same")] + rng.sample(names, 2).map(name => word(name))
    else => {
      slope = number_in(edit rng, -90.0, 90.0)
      bearing = if rng.chance(0.2) { word("-") } else { number_in(edit rng, 0.0, 360.0) }
      rng.sample(names, 2).map(name => word(name)) + [number_in(edit rng, 0.0, 1e9), bearing, slope]
    }
  }
}

fn careless_line(edit rng: Rng) -> List<Word> {
  var words = careful_line(edit rng)
  while not words.is_empty() and rng.chance(0.3) {
    at = rng.below(words.size)
    other = rng.below(words.size)
    match rng.below(10) {
      0 => _ = words.remove(at)
      1 => words.insert(at + rng.below(2), any_word(edit rng))
      2 => words.swap(at, other)
      3 => words[at] = words[other]
      4 => words.append(careful_line(edit rng))
      5 => words[at] = garbled(concat([pick(edit rng, strays), words[at].text]))
      6 => words[at] = garbled(concat([words[at].text, [0xf6]]))
      else => words[at] = any_word(edit rng)
    }
  }

  if rng.chance(0.05) { words.push(comment_with_break(edit rng)) }
  words
}

// Writes the lines with any spacing, comments and line endings.
fn written(edit rng: Rng, lines: [List<Word>]) -> List<u8> {
  // A first line's stray byte order mark would be a proper one, unless the file has its own.
  var text = List<u8>()
  if rng.chance(0.2) or lines[0].any(each => each.is_garbled) { text.extend("\u{feff}") }
  for index, words in lines {
    // After a CR, an empty line's LF would be part of the same ending.
    if index > 0 { text.extend(pick(edit rng, ["\n", "\r\n", "\r"])) }
    if rng.chance(0.2) or (words.is_empty() and text.ends_with("\r")) { text.push(' ') }
    text.extend(words.map(each => each.text).join(pick(edit rng, [" ", "\t", "  \t "])))
    if rng.chance(0.3) {
      text.extend(pick(edit rng, [" ", "#", "#5", " # a b 1 2 3 # \u{a0}\u{1b}"]))
      if rng.chance(0.5) { text.append(concat(["#", harmless_remark(edit rng)])) }
    }
  }

  if rng.chance(0.5) { text.push('\n') }
  text
}

fn is_tie(words: [Word]) -> Bool {
  words.size == 3
    and words[0].text == "*same"
    and words[1].text != words[2].text
    and words[1..].all(each => not (each.is_garbled or each.has_star() or each.is_splay()))
}

// Each list has all the names of one station, from the ties of all the files.
type Tied { groups: List<List<List<u8>>> = [] }

fn Tied.names_of(self, name: [u8]) -> List<List<u8>> {
  @groups.first_where(group => group.has(name)) else [name]
}

fn Tied.add(edit self, first: [u8], second: [u8]) {
  if @names_of(first).has(second) { return }
  joined = @names_of(first) + @names_of(second)
  @groups.retain(group => not joined.has(group[0]))
  @groups.push(joined)
}

// All that the notes have said so far. A place is a file and a line, such as "trip0:3".
data Understood {
  // Each has its place, its ends, its three readings, its declination and its three deviations.
  shots: List<(Text, List<u8>, List<u8>, List<F64>)> = [],
  fixes: Map<List<u8>, List<F64>> = Map(),
  wrong_places: List<Text> = [],
  stations: List<List<u8>> = [],
}

// A station keeps the name that's used first.
fn Understood.station_for(edit self, tied: Tied, name: [u8]) -> List<u8> {
  if @stations.first_where(known => tied.names_of(name).has(known)) is some(known) { return known }
  @stations.push(name)
  name
}

type Settings { deviations: List<F64> = [], declination: F64 = 0.0, has_blamed_sd: Bool = false }

// The model, from README.md and NOTES.md. It returns false if the line has to be pointed out.
fn Understood.accept(
  edit self,
  edit settings: Settings,
  tied: Tied,
  words: [Word],
  place: Str,
) -> Bool {
  if words.is_empty() { return true }
  if words[0].text == "*sd" and words.any(each => each.text[0] == '#') {
    settings.has_blamed_sd = true
  }

  if words.any(each => each.is_garbled) { return false }

  values = words[1..].filter_map(each => each.number)
  if words[0].text == "*sd" {
    is_right = words.size == 4 and values.count(value => value > 0.0) == 3
    if is_right { settings.deviations = values } else { settings.has_blamed_sd = true }
    return is_right
  }

  if words[0].text == "*declination" {
    is_right = words.size == 2 and values.any(value => value.abs() <= 180.0)
    if is_right { settings.declination = values[0] }
    return is_right
  }

  if words[0].text == "*same" { return is_tie(words) }
  if words.size != 5 or words[1].has_star() or words[1].is_splay() { return false }
  if words[0].text == "*fix" {
    position = words[2..].filter_map(each => each.number)
    if position.size != 3 { return false }
    station = @station_for(tied, words[1].text)
    return @fixes.get_or_insert(station, position) == position
  }

  @accept_shot(edit settings, tied, words, place)
}

fn Understood.accept_shot(
  edit self,
  edit settings: Settings,
  tied: Tied,
  words: [Word],
  place: Str,
) -> Bool {
  if words[0].has_star() or words[0].is_splay() { return false }
  if tied.names_of(words[0].text).has(words[1].text) { return false }
  tape = words[2].number else return false
  slope = words[4].number else return false
  is_omitted = words[3].text == "-" and (slope == 90.0 or slope == -90.0)
  bearing = if is_omitted { 0.0 } else { words[3].number else return false }
  if tape < 0.0 or bearing < 0.0 or bearing > 360.0 or slope.abs() > 90.0 { return false }

  // A file's missing *sd is pointed out once, and not for every shot that needs it.
  if settings.deviations.is_empty() { return replace(edit settings.has_blamed_sd, true) }

  values = [tape, bearing, slope, settings.declination] + settings.deviations
  from = @station_for(tied, words[0].text)
  to = @station_for(tied, words[1].text)
  @shots.push((place, from, to, values))
  true
}

fn understood_by_program(joined: notes.Joined) -> Understood {
  cave = joined.cave
  var found = Understood { wrong_places: joined.mistakes.map(mistake => "{mistake.source}") }
  for shot in cave.shots {
    reading = shot.reading
    sd = reading.uncertainty
    values = [reading.tape, reading.bearing, reading.inclination, reading.declination][..]
      + [sd.tape, sd.compass, sd.clino]
    from = cave.stations[shot.from].name.bytes
    found.shots.push(("{shot.source}", from, cave.stations[shot.to].name.bytes, values))
  }

  for station in cave.stations {
    found.stations.push(station.name.bytes)
    at = station.fix?.position else continue
    found.fixes[station.name.bytes] = [at.x, at.y, at.z]
  }

  found
}

// Gives both the program and the model these files, and returns what they agree on.
fn agreed(edit rng: Rng, files: [List<List<Word>>]) -> Understood {
  var trips = List<notes.File>(), tied = Tied {}
  for file, lines in files {
    trips.push(notes.File { name: "trip{file}", contents: written(edit rng, lines) })
    for words in lines {
      if is_tie(words) { tied.add(words[1].text, words[2].text) }
    }
  }

  var expected = Understood {}
  for file, lines in files {
    var settings = Settings {}
    for index, words in lines {
      place = "trip{file}:{index + 1}"
      if not expected.accept(edit settings, tied, words, place) {
        expected.wrong_places.push(place)
      }
    }
  }

  expect understood_by_program(notes.read_all(trips)) == expected
  expected
}

test "every line is either pointed out or taken exactly as it was written" (seed: u32) {
  var rng = random.new(seed), shots = 0, mistakes = 0
  for _ in 0..20 {
    files = List.filled_by(2, _ => List.filled_by(rng.between(1, 30), _ => careless_line(edit rng)))
    understood = agreed(edit rng, files)
    shots += understood.shots.size
    mistakes += understood.wrong_places.size
  }

  expect shots > 20 and mistakes > 20
}
