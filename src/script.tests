test "any edit reads back from its line" (change: Edit) {
  var script = Script {}
  script.add_line(match change {
    :insert(position, clip) => "insert {position} {clip.recording} {clip.start} {clip.length}\n"
    :cut(position, length) => " cut\t{position}  {length} \n"
    :move(position, length, to) => "move {position} {length} {to}\n"
  })

  expect script.edits == [change]
}

test "a line that isn't an edit is refused, by its number" {
  var script = Script {}
  script.add_line("\n")
  line = each("cut 1", "cut 1 2 3", "cut -1 2", "cut 1 0", "cut 1 x", "trim 1 2", "insert 0 1 2 0")
  expect script.add_line("{line}\n") fails BadLine { number: 2, fault: :not_an_edit }
}

test "a move's line needs three numbers, and a length of at least one" {
  var script = Script {}
  numbers = each("1 2", "1 2 5 6", "-1 2 5", "1 0 5", "1 2 -1", "1 2 x", "1 2 9223372036854775808")
  expect script.add_line("move {numbers}\n") fails BadLine { number: 1, fault: :not_an_edit }
}

fn read_all(lines: [Text]) -> Script {
  var script = Script {}
  for line in lines { script.add_line("{line}\n") }
  script.check_complete()
  script
}

test "`begin` and `end` are refused by their numbers anywhere else" {
  expect read_all(["cut 0 1", "begin", "end"]) fails BadLine { number: 2, fault: :late_begin }
  expect read_all(["begin", "", "begin", "end"]) fails BadLine { number: 3, fault: :late_begin }
  expect read_all(["end"]) fails BadLine { number: 1, fault: :stray_end }
  expect read_all(["cut 0 1", "end"]) fails BadLine { number: 2, fault: :stray_end }
  expect read_all(["begin", "end now"]) fails BadLine { number: 2, fault: :not_an_edit }
  extra = each("begin", "end", "cut 0 1", "x")
  expect read_all(["begin", "end", "", extra]) fails BadLine { number: 4, fault: :after_end }
}

test "lines are accepted only if they're all edits, or edits between `begin` and `end`" {
  lines = List.filled_by(each(0..=5), _ => Text(each("", "begin", "end", "cut 0 1")))
  filled = lines.filter(line => line != "")
  is_framed = filled.first() == "begin" and filled.last() == "end"
  inside = if is_framed { filled[1..filled.size - 1] } else { filled[..] }
  if inside.all(line => line == "cut 0 1") {
    expect read_all(lines).edits.size == inside.size
  } else {
    expect read_all(lines) fails BadLine { .. }
  }
}

test "a byte-order mark is only skipped at the start" {
  expect read_all(["\u{feff}cut 0 1"]).edits == [:cut(0, 1)]
  expect read_all(["", "\u{feff}cut 0 1"]) fails BadLine { number: 2, fault: :not_an_edit }
}
