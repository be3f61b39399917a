// Reads a list of edits, one to a line, with the same numbers as the commands of the same names.
//
// A pipe ends the same way whether its writer finished or died. So every edit needs its newline,
// and a writer can put its lines between `begin` and `end`, to show that none is missing.
must only panic explicitly

import ./clips { Clip, Length, Samples }
import ./timeline { Edit }

const byte_order_mark = "\u{feff}"

type Stage =
  | blank  // There have only been blank lines.
  | plain  // The batch has no `begin`.
  | begun
  | ended

pub type Script {
  pub readonly edits: List<Edit> = [],
  line_numbers: List<Int> = [],  // for each edit, since other lines count too
  lines_read: Int = 0,
  stage: Stage = :blank,
}

pub data BadLine { number: Int, fault: Fault }

pub table Fault | message: LogLine {
  not_an_edit   | "expected `insert POSITION RECORDING START LENGTH`, `cut POSITION LENGTH` or `move POSITION LENGTH TO`, with numbers in range"
  no_newline    | "the input is incomplete, since this line has no newline after it"
  late_begin    | "`begin` can only be the first line that isn't blank"
  stray_end     | "this `end` has no `begin`"
  after_end     | "only blank lines can come after `end`"
  no_end        | "the input is incomplete, since it stops here without an `end`"
}

pub BadLine is Shown {
  fn text(self) -> LogLine { "line {@number}: {@fault.message}" }
}

pub fn Script.new() -> Script { Script {} }

// The line comes with its newline, if it has one.
pub fn Script.add_line(edit self, line: [u8]) {
  @lines_read += 1
  text = if @lines_read == 1 { line.strip_prefix(byte_order_mark) else line } else { line }
  words = text.words().list()
  if words.is_empty() { return }
  if words is not ["end"] and not line.ends_with("\n") { fail @bad_line(:no_newline) }

  @stage = match (@stage, words) {
    (:ended, _) => fail @bad_line(:after_end)
    (:blank, ["begin"]) => :begun
    (_, ["begin"]) => fail @bad_line(:late_begin)
    (:begun, ["end"]) => :ended
    (_, ["end"]) => fail @bad_line(:stray_end)
    else => {
      @edits.push(parse_edit(words) else fail @bad_line(:not_an_edit))
      @line_numbers.push(@lines_read)
      if @stage is :begun { :begun } else { :plain }
    }
  }
}

// Fails if the input mustn't stop here.
pub fn Script.check_complete(self) {
  if @stage is :begun { fail @bad_line(:no_end) }
}

fn Script.bad_line(self, fault: Fault) -> BadLine { BadLine { number: @lines_read, fault } }

pub fn Script.line_of_edit(self, index: Size) -> Int {
  @line_numbers.get(index) else panic("the index is of one of the script's edits")
}

fn parse_edit(words: [[u8]]) -> Edit? {
  match words {
    ["insert", position, recording, start, length] => :insert(
      try Samples.of(try position.to_int()),
      try Clip.from_numbers(try recording.to_int(), try start.to_int(), try length.to_int()),
    )
    ["cut", position, length] =>
      :cut(try Samples.of(try position.to_int()), try Length.of(try length.to_int()))
    ["move", position, length, to] => :move(
      try Samples.of(try position.to_int()),
      try Length.of(try length.to_int()),
      try Samples.of(try to.to_int()),
    )
    else => none
  }
}
