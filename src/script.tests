test "any edit reads back from its line" (change: Edit) {
  var script = Script {}
  script.add_line(match change {
    :insert(position, clip) => "insert {position} {clip.recording} {clip.start} {clip.length}"
    :cut(position, length) => " cut\t{position}  {length} "
  })

  expect script.edits == [change]
}

test "a line that isn't an edit is refused, by its number" {
  var script = Script {}
  script.add_line("")
  line = each("cut 1", "cut 1 2 3", "cut -1 2", "cut 1 0", "cut 1 x", "trim 1 2", "insert 0 1 2 0")
  expect script.add_line(line) fails BadLine { number: 2 }
}
