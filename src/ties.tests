// Each pair is on a line of its own, from line 1.
fn ties_of(pairs: [(Str, Str)]) -> Ties {
  Ties(List.filled_by(pairs.size, at => {
    Tie { first: pairs[at].0, second: pairs[at].1, source: Source { file: "t", line: at + 1 } }
  }))
}

test "a name's lines are those that have it in any spelling, and not the rest of its chain" {
  ties = ties_of([("a", "\u{f6}"), ("b", "a"), ("o\u{308}", "c")])
  expect ties.lines_with("o\u{ad}\u{308}").map(source => source.line) == [1, 3]
  expect ties.lines_with("b").map(source => source.line) == [2]
  expect ties.lines_with("z").is_empty()
}

test "using a name leaves the others of its station unused, in the notes' order" {
  var ties = ties_of([("a", "b"), ("c", "b"), ("c\u{ad}", "a")])
  expect ties.use_name("b") == ties.station_key("c") and ties.use_name("z") == "z"
  expect ties.unused().map(mention => "{mention.source} {mention.name}")
    == ["t:1 a", "t:2 c", "t:3 c\u{ad}", "t:3 a"]
}
