// Rewrites a drawn book's notes as if teams had given each station several names.
import random { Rng }
import ./books { Book }

// One file in two versions. `plain` has each station's first name throughout, and a comment where
// `tied` has a *same line.
pub data TwinFile { name: Text, tied: Text = "", plain: Text = "" }
pub data TiedBook { files: List<TwinFile> = [], warnings: Text = "" }

// The model, from README.md. The two versions should give the same results, apart from the
// warnings and the *same lines to check.
pub fn draw(edit rng: Rng, book: Book) -> TiedBook {
  names = List.filled_by(book.fixes.size, station => {
    List.filled_by(rng.between(1, 4), team => "t{team}.{station}")
  })

  var texts = book.files().map(((name, text)) => (name, text.lines().map(line => "{line}")))
  texts.insert(rng.below(texts.size + 1), ("ties", []))
  for line in names.flat_map(group => draw_ties(edit rng, group)) {
    edit lines = texts[rng.below(texts.size)].1
    lines.insert(rng.below(lines.size + 1), line)
  }

  var tied_book = TiedBook {}, used = Set<Text>(), first_names = Map<Size, Text>()
  for (name, lines) in texts {
    var file = TwinFile { name }
    for line in lines {
      for word in line.words() {
        if not word.starts_with("s") {
          file.tied.add("{word} ")
          file.plain.add(if word == "*same" { "# " } else { "{word} " })
          continue
        }

        station = books.station_number(word)
        chosen = names[station][rng.below(names[station].size)]
        used.add(chosen)
        file.tied.add("{chosen} ")
        file.plain.add("{first_names.get_or_insert(station, chosen)} ")
      }

      file.tied.push('\n')
      file.plain.push('\n')
    }

    tied_book.files.push(file)
  }

  TiedBook { ..tied_book, warnings: warnings_of(tied_book.files, used) }
}

// Lines that tie all these names together, either way around. Some repeat what others say.
fn draw_ties(edit rng: Rng, names: [Text]) -> List<Text> {
  var lines = List<Text>()
  for at in 1..names.size {
    for _ in 0..rng.between(1, 2) {
      var pair = [names[at], names[rng.below(at)]]
      rng.shuffle(edit pair)
      lines.push("*same {pair[0]} {pair[1]}")
    }
  }

  lines
}

type TieLine { place: Text, names: List<Text> }

fn ties_in(files: [TwinFile]) -> List<TieLine> {
  var ties = List<TieLine>()
  for file in files {
    for index, line in file.tied.lines() {
      if line.words().list() is ["*same", first, second] {
        ties.push(TieLine { place: "{file.name}:{index + 1}", names: [first, second] })
      }
    }
  }

  ties
}

fn warnings_of(files: [TwinFile], used: Set<Text>) -> Text {
  var warnings = ""
  for tie in ties_in(files) {
    for name in tie.names {
      if not used.has(name) { warnings.add("{tie.place}: no shot or *fix uses {name}\n") }
    }
  }

  warnings
}

// Turns the plain notes' report into the tied ones', by adding the *same lines to check.
pub fn TiedBook.with_ties_to_check(self, plain_report: Str) -> Text {
  var report = ""
  for line in plain_report.lines() {
    report.add("{line}\n")
    [from, "to", _, "at", place, "station", replaced, ..] = line.words().list() else continue
    [file_name, number, _] = place.split(':').list() else panic("it's a file and a line")
    file = @files.first_where(each => each.name == file_name) else panic("it's one of the files")
    shot = file.tied.lines()[(number.to_int() else panic("it's a number")) - 1].words().list()
    name = shot[if replaced == from { 0 } else { 1 }]
    places = ties_in(@files).filter(tie => tie.names.has(name)).map(tie => tie.place)
    if not places.is_empty() {
      report.add("      check the *same for {name} first: {places.join(" ")}\n")
    }
  }

  report
}
