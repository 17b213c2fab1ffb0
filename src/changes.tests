// Checks the hunt's changes against a model, which fits the book afresh for every shot.
import random
import ./hunt
import ./testing/books { Book, Entry }
import ./testing/model

// One way to change a shot. It has several outcomes if the fit is halfway between them, or has no
// direction.
type Trial { kind: Int, outcomes: List<Entry> }

// The multiples of `step` thousandths that a number could round to, if it may be out by `slack`.
fn roundings(number: F64, slack: F64, step: Int) -> List<Int> {
  [low, high] = [number - slack, number + slack].map(each => {
    (each * 1000.0 / F64(step)).round().to_int() else panic("a small number")
  }) else panic("there are two")

  List.filled_by(high - low + 1, at => (low + at) * step)
}

// Neither fit is out by more than this.
const slack_meters = 1e-6

fn slack_degrees(radius: F64) -> F64 { min((slack_meters / radius).to_degrees(), 180.0) }

fn model_trials(entry: Entry, fit: model.Fitted) -> List<Trial> {
  step = fit.step(entry.from, entry.to)
  (length, level) = (model.length(step), step[0].hypot(step[1]))
  tapes = roundings(length, slack_meters, 10)
  var all: List<Trial> = [Trial { kind: 0, outcomes: tapes.map(tape => Entry { ..entry, tape }) }]
  if entry.slope != 90_000 and entry.slope != -90_000 {
    around = step[0].atan2(step[1]).to_degrees() - books.units(entry.declination)
    bearings = roundings(around, slack_degrees(level), 100).map(angle => angle.floor_mod(360_000))
    all.push(Trial { kind: 1, outcomes: bearings.map(bearing => Entry { ..entry, bearing }) })
    slopes = roundings(step[2].atan2(level).to_degrees(), slack_degrees(length), 100)
    all.push(Trial { kind: 2, outcomes: slopes.map(slope => Entry { ..entry, slope }) })
  }

  all.push(Trial { kind: 3, outcomes: [Entry { ..entry, from: entry.to, to: entry.from }] })
  all
}

fn may_replace(book: Book, station: Size) -> Bool {
  shots = book.entries.filter(entry => entry.from == station or entry.to == station)
  book.fixes[station] is not none
    or shots.size >= 3
    or Set.of(shots.map(entry => entry.file)).size >= 2
}

// The nearest station to where the shot, times `sign`, leads from `kept`, and any that are as near.
fn model_nearest(
  others: Book,
  fit: model.Fitted,
  entry: Entry,
  kept: Size,
  sign: F64,
) -> List<Size> {
  offset = model.offset(entry)
  var distances = List<(Size, F64)>()
  for station in 0..others.fixes.size {
    if station == entry.from or station == entry.to { continue }
    if not model.are_joined(others, kept, station) { continue }
    var miss = fit.step(kept, station)
    for k in 0..3 { miss[k] -= sign * offset[k] }
    distances.push((station, model.length(miss)))
  }

  least = distances.map(each => each.1).min() else return []
  distances.filter(each => each.1 <= least + slack_meters).map(each => each.0)
}

fn model_station_trials(book: Book, others: Book, entry: Entry, fit: model.Fitted) -> List<Trial> {
  var all = List<Trial>()
  if may_replace(book, entry.from) {
    firsts = model_nearest(others, fit, entry, entry.to, -1.0)
    all.push(Trial { kind: 4, outcomes: firsts.map(from => Entry { ..entry, from }) })
  }

  if may_replace(book, entry.to) {
    seconds = model_nearest(others, fit, entry, entry.from, 1.0)
    all.push(Trial { kind: 5, outcomes: seconds.map(to => Entry { ..entry, to }) })
  }

  all.filter(trial => not trial.outcomes.is_empty())
}

// The change's place in the order that they're tried, and the shot as it would then be written.
fn made(book: Book, change: Change) -> (Int, Entry) {
  entry = book.entries[change.shot]
  match change.correction {
    :tape(meters) => (0, Entry { ..entry, tape: books.thousandths(meters) })
    :bearing(angle) => (1, Entry { ..entry, bearing: books.thousandths(angle) })
    :inclination(angle) => (2, Entry { ..entry, slope: books.thousandths(angle) })
    :swap => (3, Entry { ..entry, from: entry.to, to: entry.from })
    :first_station(other) => (4, Entry { ..entry, from: number_of(book, other) })
    :second_station(other) => (5, Entry { ..entry, to: number_of(book, other) })
  }
}

// The book's number for one of its survey's stations.
fn number_of(book: Book, station: Size) -> Size {
  books.station_number(book.survey().stations[station].name)
}

fn expect_model_changes(book: Book, gone: [Size], finding: hunt.Finding) {
  listed = finding.changes.map(change => (change, made(book, change)))
  var matched = 0
  for shot in finding.stretch {
    entry = book.entries[shot]
    others = book.without(gone + [shot])
    fit = model.fitted_around(others, entry.from)
    for trial in model_trials(entry, fit) + model_station_trials(book, others, entry, fit) {
      match listed.first_where(
        ((change, (kind, _))) => change.shot == shot and kind == trial.kind
      ) {
        some((change, (_, changed))) => {
          expect trial.outcomes.has(changed) and change.sigmas <= 4.0
          matched += 1
        }
        none => expect trial.outcomes.any(changed => fit.misfit(changed).sigmas > 3.998)
      }
    }
  }

  expect matched == listed.size
  expect listed
    .map(((change, (kind, _))) => ((10.0 * change.sigmas).round(), change.shot, kind))
    .is_sorted()
}

// Calls `check` with each finding in some drawn books, and the shots that were set aside before it.
fn for_each_finding(seed: u32, check: fn(Book, [Size], hunt.Finding)) {
  var rng = random.new(seed)
  for honest in books.draw_many(seed, 3) {
    book = honest.with_slips(edit rng)
    cave = book.survey()
    var gone = List<Size>()
    for finding in hunt.hunt(cave, closures.measure_loops(cave)).findings {
      check(book, gone, finding)
      gone.extend(finding.stretch)
    }
  }
}

test "the changes that are found, and their order, match a model of the book" (seed: u32) {
  for_each_finding(seed, (book, gone, finding) => expect_model_changes(book, gone, finding))
}

test "making a change, without the earlier stretches, gives the sigma that was shown" (seed: u32) {
  for_each_finding(seed, (book, gone, finding) => {
    for change in finding.changes {
      var mended = copy book
      mended.entries[change.shot] = made(book, change).1
      at = change.shot - gone.count(shot => shot < change.shot)
      expect model.misfit(mended.without(gone), at) is some(misfit)
        and model.is_same_sigma(change.sigmas, misfit.sigmas)
    }
  })
}

test "the drawn books need every kind of change, and often have several stretches" {
  var kinds = List.filled(6, 0), later = 0
  for seed in 0..100 {
    for_each_finding(u32(seed), (book, gone, finding) => {
      for change in finding.changes { kinds[made(book, change).0] += 1 }
      if not gone.is_empty() { later += 1 }
    })
  }

  expect kinds.all(count => count > 20) and later > 20
}
