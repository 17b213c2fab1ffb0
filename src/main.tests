// What the tests in command/ share. Those run the real main on a simulated machine, and there's a
// file of them for each subject.
import server/scenarios { CommandResult, read_file, run_command, write_file }
import ./testing/books { Book }
import ./testing/near_copies

// Two trips that meet at b. The later one also has a passage that nothing joins to the rest.
pub const entrance_trip = """
  *sd 0.05 1 1
  *fix entrance 100 200 50
  entrance a 10 270 0
  a b 4 - -90
  """

pub const later_trip = """
  *sd 0.1 2 2
  c b 6 180 0
  x y 3 45 0
  """

// Runs the scene on a machine that has the program, and no files.
pub fn with_tool(scene: fn()) { scenarios.run(main, autostart: false, scene) }

pub fn failure(exit_code: u8, stderr: Str) -> CommandResult { CommandResult { exit_code, stderr } }

pub fn copy_refusal(repeat: Str, original: Str) -> CommandResult {
  failure(2, "caveloop: {repeat} is a copy of {original}: it has exactly the same shots\n")
}

// Writes a drawn book's files, and returns their names for a command line. Once in a great while,
// two of them have the same shots. Then it checks that they're refused, and returns none.
pub fn write_drawn(book: Book, files: [(Text, Text)]) -> Text? {
  for (name, text) in files { write_file(name, text) }
  names = files.map(file => file.0).join(" ")
  (repeat, original) = near_copies.first_copy(near_copies.of_book(book)) else return names
  for option in ["", "--hunt"] {
    expect run_command("{names} {option}") == copy_refusal("trip{repeat}", "trip{original}")
  }

  none
}

// Both maps were saved in each folder, and they're the same in the two.
pub fn expect_same_maps(folder: Str, other: Str) {
  for map in ["overhead.svg", "side.svg"] {
    expect read_file("{folder}/{map}") is some(drawn) and read_file("{other}/{map}") == drawn
  }
}
