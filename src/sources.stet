// A line of the notes.
pub data Source { file: Text, line: Int }

pub Source is Shown {
  fn text(self) -> Text { "{@file}:{@line}" }
}
