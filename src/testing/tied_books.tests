// Rewrites a drawn cave's notes as if teams had given each station several names.
import random { Rng }
import ./books { Book }

// `plain` has each station's first name throughout, and a comment where `tied` has a *same line.
pub data Trip { name: Text, tied: Text = "", plain: Text = "" }
pub data Renamed { trips: List<Trip> = [], warnings: Text = "" }

// The model, from README.md. The two versions should give the same results, apart from the
// warnings and the *same lines to check.
pub fn draw(edit rng: Rng, book: Book) -> Renamed {
  names = List.filled_by(book.fixes.size, station => {
    List.filled_by(rng.between(1, 4), team => "t{team}.{station}")
  })

  var files = book.files().map(((name, text)) => (name, text.lines().map(line => "{line}")))
  files.insert(rng.below(files.size + 1), ("ties", []))
  for line in names.flat_map(group => draw_ties(edit rng, group)) {
    edit lines = files[rng.below(files.size)].1
    lines.insert(rng.below(lines.size + 1), line)
  }

  var renamed = Renamed {}, used = Set<Text>(), first_names = Map<Size, Text>()
  for (name, lines) in files {
    var trip = Trip { name }
    for line in lines {
      for word in line.words() {
        if not word.starts_with("s") {
          trip.tied.add("{word} ")
          trip.plain.add(if word == "*same" { "# " } else { "{word} " })
          continue
        }

        station = books.station_number(word)
        chosen = names[station][rng.below(names[station].size)]
        used.add(chosen)
        trip.tied.add("{chosen} ")
        trip.plain.add("{first_names.get_or_insert(station, chosen)} ")
      }

      trip.tied.push('\n')
      trip.plain.push('\n')
    }

    renamed.trips.push(trip)
  }

  Renamed { ..renamed, warnings: warnings_of(renamed.trips, used) }
}

// Lines that tie all these names together, either way around. Some repeat what others say.
fn draw_ties(edit rng: Rng, names: [Text]) -> List<Text> {
  var lines = List<Text>()
  for at in 1..names.size {
    for _ in 0..rng.between(1, 2) {
      var pair = [names[at], names[rng.below(at)]]
      rng.shuffle(edit pair)
      lines.push("*same {pair[0]} {pair[1]}")
    }
  }

  lines
}

type TieLine { place: Text, names: List<Text> }

fn ties_in(trips: [Trip]) -> List<TieLine> {
  var ties = List<TieLine>()
  for trip in trips {
    for index, line in trip.tied.lines() {
      if line.words().list() is ["*same", first, second] {
        ties.push(TieLine { place: "{trip.name}:{index + 1}", names: [first, second] })
      }
    }
  }

  ties
}

fn warnings_of(trips: [Trip], used: Set<Text>) -> Text {
  var warnings = ""
  for tie in ties_in(trips) {
    for name in tie.names {
      if not used.has(name) { warnings.add("{tie.place}: no shot or *fix uses {name}\n") }
    }
  }

  warnings
}

// Turns the plain notes' report into the tied ones', by adding the *same lines to check.
pub fn Renamed.with_ties_to_check(self, plain_report: Str) -> Text {
  var report = ""
  for line in plain_report.lines() {
    report.add("{line}\n")
    [from, "to", _, "at", place, "station", replaced, ..] = line.words().list() else continue
    [file, number, _] = place.split(':').list() else panic("it's a file and a line")
    trip = @trips.first_where(each => each.name == file) else panic("it's one of the trips")
    shot = trip.tied.lines()[(number.to_int() else panic("it's a number")) - 1].words().list()
    name = shot[if replaced == from { 0 } else { 1 }]
    places = ties_in(@trips).filter(tie => tie.names.has(name)).map(tie => tie.place)
    if not places.is_empty() {
      report.add("      check the *same for {name} first: {places.join(" ")}\n")
    }
  }

  report
}
