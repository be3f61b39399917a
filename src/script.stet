// Reads a list of edits, one to a line, with the same numbers as the commands of the same names.
must only panic explicitly

import ./clips { Clip, Length, Samples }
import ./timeline { Edit }

pub type Script {
  pub readonly edits: List<Edit> = [],
  line_numbers: List<Int> = [],  // for each edit, since blank lines are skipped
  lines_read: Int = 0,
}

pub data BadLine { number: Int }

pub BadLine is Shown {
  fn text(self) -> LogLine {
    "line {@number}: expected `insert POSITION RECORDING START LENGTH` or `cut POSITION LENGTH`, with numbers in range"
  }
}

pub fn Script.new() -> Script { Script {} }

pub fn Script.add_line(edit self, line: [u8]) {
  @lines_read += 1
  words = line.words().list()
  if words.is_empty() { return }
  @edits.push(parse_edit(words) else fail BadLine { number: @lines_read })
  @line_numbers.push(@lines_read)
}

pub fn Script.line_of_edit(self, index: Size) -> Int {
  @line_numbers.get(index) else panic("the index is of one of the script's edits")
}

fn parse_edit(words: [[u8]]) -> Edit? {
  match words {
    ["insert", position, recording, start, length] => :insert(
      try Samples.of(try position.to_int()),
      try Clip.from_numbers(try recording.to_int(), try start.to_int(), try length.to_int()),
    )
    ["cut", position, length] =>
      :cut(try Samples.of(try position.to_int()), try Length.of(try length.to_int()))
    else => none
  }
}
