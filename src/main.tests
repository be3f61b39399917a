// These tests run the real main on a simulated machine.
import server/scenarios {
  CommandResult, read_file, read_file_bytes, run_command, set_disk_fault, write_file,
}
import ./page { pack, page_size }
import ./recovery { main_copy, spare_copy }
import ./testing/file_bytes { garble }

with scenarios

// Runs a command that has to succeed, and returns what it printed.
fn output(arguments: Str) -> Text {
  result = run_command(arguments)
  expect result.exit_code == 0 and result.stderr == ""
  result.stdout
}

fn failure(exit_code: Int, message: Str) -> CommandResult {
  CommandResult { exit_code, stderr: "timeline: {message}\n" }
}

fn bytes_of(name: Str) -> List<u8> { read_file_bytes(name) else panic("the file was made") }

fn garble_episode(number: Int, at: Int = 100) {
  var bytes = bytes_of("ep")
  garble(edit bytes, number, at)
  write_file("ep", bytes)
}

// Runs a test's commands where the file `ep` has the first 100 samples of recording 1.
fn with_episode(scene: fn()) {
  scenarios.run(main, autostart: false, files: [("notes", "not a timeline\n")], () => {
    expect output("create ep --fanout 4") == ""
    expect output("insert ep 0 1 0 100") == "samples 100 edits 1\n"
    scene()
  })
}

test "an insert splits the clip that it lands in, and the rest slides along" {
  with_episode(() => {
    expect output("insert ep 40 2 500 10") == "samples 110 edits 2\n"
    expect output("list ep") == "0 1 0 40\n40 2 500 10\n50 1 40 60\n"
    expect output("at ep 39") == "recording 1 sample 39\n"
    expect output("at ep 40") == "recording 2 sample 500\n"
    expect output("at ep 49") == "recording 2 sample 509\n"
    expect output("at ep 50") == "recording 1 sample 40\n"
    expect output("info ep") == "samples 110 edits 2\n"
  })
}

test "a cut closes the gap, and may take everything" {
  with_episode(() => {
    expect output("cut ep 10 30") == "samples 70 edits 2\n"
    expect output("list ep") == "0 1 0 10\n10 1 40 60\n"
    expect output("at ep 9") == "recording 1 sample 9\n"
    expect output("at ep 10") == "recording 1 sample 40\n"
    expect output("cut ep 0 70") == "samples 0 edits 3\n"
    expect output("list ep") == ""
  })
}

test "a move is one edit and one step, by itself or in a batch" {
  with_episode(() => {
    expect output("create new") == ""
    inserts = "insert 0 1 0 1000\ninsert 1000 2 0 500\ninsert 1500 3 100 300\n"
    expect run_command("apply new", input: inserts).stdout == "samples 1800 edits 3\n"
    expect output("move new 900 700 200") == "samples 1800 edits 4\n"
    expect output("history new") == "undo 2 redo 0 keep 100\n"
    expect run_command("move new 300 500 800") == failure(1, "a stretch can't be moved onto itself")
    expect run_command("apply new", input: "begin\nmove 0 300 1800\ncut 0 100\nend\n")
      == CommandResult { stdout: "samples 1700 edits 6\n" }
    expect output("list new")
      == "0 2 100 400\n400 3 100 100\n500 1 200 700\n1200 3 200 200\n1400 1 0 200\n1600 1 900 100\n"
    expect output("undo new") == "samples 1800 edits 7\n"
    expect output("list new")
      == "0 1 0 200\n200 1 900 100\n300 2 0 500\n800 3 100 100\n900 1 200 700\n1600 3 200 200\n"
    expect output("undo new") == "samples 1800 edits 8\n"
    expect output("list new") == "0 1 0 1000\n1000 2 0 500\n1500 3 100 300\n"
  })
}

test "moving a stretch back doesn't join the clips that were split" {
  with_episode(() => {
    _ = output("move ep 10 20 70")
    expect output("list ep") == "0 1 0 10\n10 1 30 40\n50 1 10 20\n70 1 70 30\n"
    _ = output("move ep 50 20 10")
    expect output("list ep") == "0 1 0 10\n10 1 10 20\n30 1 30 40\n70 1 70 30\n"
  })
}

test "a move past the end, onto itself or with a bad number changes nothing" {
  with_episode(() => {
    before = read_file_bytes("ep")
    for numbers in ["90 11 0", "0 10 101", "90 11 95", "100 1 0"] {
      expect run_command("move ep {numbers}") == run_command("cut ep 90 11")
    }

    for numbers in ["10 20 10", "10 20 15", "10 20 30", "0 100 0", "0 100 100"] {
      expect run_command("move ep {numbers}") == failure(1, "a stretch can't be moved onto itself")
    }

    for numbers in ["10 0 50", "10 0 10", "-1 5 50", "10 5 -1", "10 5 x", "10 5", "10 5 50 1"] {
      expect run_command("move ep {numbers}").exit_code == 2
      expect run_command("apply ep", input: "move {numbers}\n").exit_code == 2
    }

    expect run_command("apply ep", input: "move 0 10 100\n\nmove 5 10 15\n")
      == failure(1, "line 3: a stretch can't be moved onto itself")
    expect run_command("apply ep", input: "cut 0 1\nmove 0 10 100\n")
      == failure(1, "line 2: that's past the end of the timeline, whose length is 99")
    expect_incomplete(each("begin\nmove 5 10 15\n", "move 0 5 10"))
    expect read_file_bytes("ep") == before
  })
}

test "apply makes its edits in order, each on the result of the last" {
  with_episode(() => {
    expect run_command("apply ep", input: "insert 100 2 0 50\n\ncut 90 20\r\ninsert 0 3 7 1\n")
      == CommandResult { stdout: "samples 131 edits 4\n" }
    expect output("list ep") == "0 3 7 1\n1 1 0 90\n91 2 10 40\n"
    expect output("apply ep") == "samples 131 edits 4\n"
  })
}

test "one bad line keeps apply from making any edit" {
  with_episode(() => {
    expect run_command("apply ep", input: "cut 0 50\n\ncut 0 51\n")
      == failure(1, "line 3: that's past the end of the timeline, whose length is 50")
    unreadable = run_command("apply ep", input: "cut 0 50\ncut 0\n")
    expect unreadable.exit_code == 2 and unreadable.stderr.starts_with("timeline: line 2: expected")
    expect output("info ep") == "samples 100 edits 1\n"
  })
}

test "apply saves nothing if its last edit was cut short" {
  with_episode(() => {
    result = run_command("apply ep", input: each("cut 0 48", "cut 0 10\ncut 0 48"))
    expect result.exit_code == 2 and result.stdout == "" and result.stderr.contains("incomplete")
    expect output("info ep") == "samples 100 edits 1\n"
  })
}

// Up to three of these fit a timeline of 100 samples, in any order.
type SmallNumber = Int where 1 <= it <= 25
type SmallEdit = insert(SmallNumber, SmallNumber) | cut(SmallNumber, SmallNumber)
type SmallBatch = List<SmallEdit> where it.size <= 3

fn lines_of(batch: SmallBatch, ending: Str) -> Text {
  lines = batch.map(change => match change {
    :insert(position, length) => "insert {position} 2 0 {length}{ending}"
    :cut(position, length) => "cut {position} {length}{ending}"
  })

  lines.join("")
}

fn expect_incomplete(input: Str) {
  before = read_file_bytes("ep")
  result = run_command("apply ep", input: input)
  expect result.exit_code == 2 and result.stdout == "" and result.stderr.contains("incomplete")
  expect read_file_bytes("ep") == before
}

test "a batch that stops within a line changes nothing" (batch: SmallBatch, has_cr: Bool) {
  input = lines_of(batch, if has_cr { "\r\n" } else { "\n" })
  with_episode(() => {
    for size in 1..input.size {
      if input[size - 1] != '\n' { expect_incomplete(input[..size]) }
    }

    expect run_command("apply ep", input: input).stdout.ends_with(" edits {1 + batch.size}\n")
  })
}

test "a batch with `begin` changes nothing until its `end` arrives" (batch: SmallBatch) {
  ending = each("\n", "\r\n\n")
  input = "begin{ending}{lines_of(batch, ending)}end"
  with_episode(() => {
    for size in 1..input.size { expect_incomplete(input[..size]) }
    expect run_command("apply ep", input: input).stdout.ends_with(" edits {1 + batch.size}\n")
  })
}

test "`begin` and `end` aren't edits, and incomplete input is reported before a refusal" {
  with_episode(() => {
    _ = output("create new")
    expect run_command("apply new", input: "begin\ninsert 0 1 0 96000\ninsert 1000 2 0 500\nend\n")
      == CommandResult { stdout: "samples 96500 edits 2\n" }
    expect run_command("apply new", input: "cut 0 10\ncut 0 48")
      == failure(2, "line 2: the input is incomplete, since this line has no newline after it")
    expect run_command("apply new", input: "begin\ncut 0 1000\ncut 0 999999\n")
      == failure(2, "line 3: the input is incomplete, since it stops here without an `end`")
    expect run_command("apply new", input: "begin\ncut 0 1000\nend\ncut 0 5\n")
      == failure(2, "line 4: only blank lines can come after `end`")
    expect run_command("apply new", input: "\nbegin\ncut 0 1000\n\ninsert 95500 1 0 1000\nend")
      == CommandResult { stdout: "samples 96500 edits 4\n" }
    expect run_command("apply new", input: "begin\ncut 0 1\ncut 96499 1\nend\n")
      == failure(1, "line 3: that's past the end of the timeline, whose length is 96499")
    expect output("list new") == "0 2 0 500\n500 1 1000 95000\n95500 1 0 1000\n"
    expect_incomplete("cut 0 999999\ncut 0 1")
  })
}

test "a batch with no edits prints what `info` does" {
  with_episode(() => {
    input = each("begin\nend", " begin \r\n\r\n\tend\r\n\n ", "\u{feff}begin\nend\n", "\n ")
    expect run_command("apply ep", input: input) == CommandResult { stdout: output("info ep") }
  })
}

test "nothing plays in a new timeline" {
  with_episode(() => {
    expect output("create new") == ""
    expect output("info new") == "samples 0 edits 0\n"
    expect output("list new") == ""
    expect run_command("at new 0")
      == failure(1, "that's past the end of the timeline, whose length is 0")
  })
}

test "a position past the end, or a number out of range, is refused" {
  with_episode(() => {
    past_end = failure(1, "that's past the end of the timeline, whose length is 100")
    expect run_command("at ep 100") == past_end
    expect run_command("insert ep 101 2 0 1") == past_end
    expect run_command("cut ep 1 100") == past_end
    expect run_command("cut ep 9223372036854775807 9223372036854775807") == past_end
    expect run_command("insert ep 0 2 0 9223372036854775807")
      == failure(1, "the timeline would be longer than 9223372036854775807 samples")
    expect run_command("insert ep 0 2 9223372036854775807 1")
      == failure(2, "START + LENGTH can't be over 9223372036854775807")
    for bad in ["at ep -1", "at ep x", "cut ep 5 0", "insert ep 0 2 0 0", "create new --fanout 3"] {
      expect run_command(bad).exit_code == 2
    }

    expect output("info ep") == "samples 100 edits 1\n"
  })
}

test "no command makes a file by accident, or writes over someone else's" {
  with_episode(() => {
    expect run_command("insert gone 0 1 0 1") == failure(2, "\"gone\": no such file or folder")
    expect read_file("gone") is none
    expect run_command("create notes").exit_code == 2
    expect run_command("insert notes 0 1 0 1")
      == failure(3, "the file isn't a timeline that this version can read")
    expect read_file("notes") == "not a timeline\n"
  })
}

test "a damaged page is reported by every command that needs it" {
  with_episode(() => {
    expect output("check ep") == "ok samples 100 clips 1 levels 1 pages 1 free 0 history 3\n"
    garble_episode(2)
    commands = [
      "check ep", "at ep 0", "list ep", "insert ep 0 2 0 1", "cut ep 0 1", "move ep 0 1 2",
    ]
    for command in commands {
      expect run_command(command)
        == failure(3, "the file is damaged: page 2 doesn't match its checksum")
    }
  })
}

test "a full disk refuses an edit, and the timeline can still be read" {
  with_episode(() => {
    set_disk_fault(:full)
    expect run_command("insert ep 0 2 0 1").exit_code == 2
    expect output("list ep") == "0 1 0 100\n"
    set_disk_fault(:ok)
    expect output("insert ep 0 2 0 1") == "samples 101 edits 2\n"
  })
}

// An edit syncs five times: for the file's name, to settle the last commit, for its pages, and for
// each copy of its header.
test "a disk that fails before an edit's pages are synced gives 2, and no edit is made" {
  with_episode(() => {
    set_disk_fault(:error_after(each(0, 1, 2)))
    result = run_command("insert ep 0 2 0 1")
    expect result.exit_code == 2 and result.stdout == ""
    set_disk_fault(:ok)
    expect output("info ep") == "samples 100 edits 1\n"
  })
}

test "a disk that fails on an edit's header gives 4, since the edit may have been made" {
  with_episode(() => {
    (syncs, edits) = each((3, 1), (4, 2))
    set_disk_fault(:error_after(syncs))
    result = run_command(each("insert ep 0 2 0 1", "cut ep 0 1", "apply ep"), input: "cut 0 1\n")
    expect result.exit_code == 4 and result.stdout == ""
    expect result.stderr.starts_with("timeline: the edit may or may not have been saved: ")
    set_disk_fault(:ok)
    expect output("info ep").ends_with(" edits {edits}\n")
  })
}

test "an edit that gave 2 doesn't come back when a copy of the header is damaged" {
  with_episode(() => {
    set_disk_fault(:error_after(2))
    expect run_command("cut ep 0 48").exit_code == 2
    set_disk_fault(:ok)
    garble_episode(each(main_copy, spare_copy))
    expect output("info ep") == "samples 100 edits 1\n"
  })
}

const header_warning = "timeline: one copy of the header can't be read; the next edit rewrites it\n"

test "check alone mentions an unreadable copy of the header, until an edit mends it" {
  with_episode(() => {
    sound = output("check ep")
    garble_episode(each(main_copy, spare_copy), at: each(0, 100))
    expect run_command("check ep") == CommandResult { stdout: sound, stderr: header_warning }
    expect output("info ep") == "samples 100 edits 1\n"
    expect output("cut ep 0 1") == "samples 99 edits 2\n"
    expect output("check ep").starts_with("ok samples 99 ")
  })
}

test "check mentions an unreadable copy beside other damage, but not if both are unreadable" {
  with_episode(() => {
    garble_episode(main_copy)
    garble_episode(2)
    damage = failure(3, "the file is damaged: page 2 doesn't match its checksum")
    expect run_command("check ep")
      == CommandResult { ..damage, stderr: header_warning + damage.stderr }
    garble_episode(spare_copy)
    expect run_command("check ep")
      == failure(3, "the file is damaged: neither copy of its header can be read")
  })
}

test "check doesn't mention a copy that's readable, but has an unfinished edit" {
  with_episode(() => {
    set_disk_fault(:error_after(3))
    expect run_command("cut ep 0 1").exit_code == 4
    set_disk_fault(:ok)
    expect output("check ep").starts_with("ok samples 100 ")
  })
}

test "--stats counts the pages, with the two headers" {
  with_episode(() => {
    expect run_command("--stats at ep 0").stderr == "pages read 3 written 0\n"
    expect run_command("--stats cut ep 0 1").stderr == "pages read 4 written 8\n"
    expect run_command("--stats undo ep").stderr == "pages read 5 written 6\n"
    expect run_command("--stats redo ep").stderr == "pages read 6 written 5\n"
    expect run_command("--stats move ep 0 1 50").stderr == "pages read 5 written 8\n"
  })
}

test "a file keeps 100 steps, unless it's created with another limit" {
  with_episode(() => {
    for bad in ["-1", "1001", "x", "1.5"] {
      expect run_command("create new --keep {bad}").exit_code == 2 and read_file("new") is none
    }

    (option, limit) = each(("", 100), (" --keep 0", 0), (" --keep 1000", 1000))
    expect output("create new{option}") == ""
    expect output("history new") == "undo 0 redo 0 keep {limit}\n"
  })
}

test "each command that saves edits is one step, up to the limit" {
  with_episode(() => {
    keep = each(0, 2, 4)
    _ = output("create new --keep {keep}")
    _ = output("insert new 0 1 0 100")
    _ = output("cut new 0 1")
    expect run_command("apply new", input: "cut 0 1\ncut 0 1\n").exit_code == 0
    expect run_command("apply new", input: "cut 0 1\ncut 0 100\n").exit_code == 1
    _ = output("apply new")
    expect output("history new") == "undo {min(keep, 3)} redo 0 keep {keep}\n"
    expect output("check new").ends_with(" history 0\n") == (keep == 0)
  })
}

test "undo and redo go a command at a time, as far as the limit" {
  with_episode(() => {
    expect output("create new --keep 2") == ""
    expect output("insert new 0 1 0 96000") == "samples 96000 edits 1\n"
    expect output("cut new 900 95000") == "samples 1000 edits 2\n"
    expect run_command("apply new", input: "begin\ncut 0 100\ninsert 400 3 0 50\nend\n")
      == CommandResult { stdout: "samples 950 edits 4\n" }
    expect output("undo new") == "samples 1000 edits 5\n"
    expect output("undo new") == "samples 96000 edits 6\n"
    expect output("list new") == "0 1 0 96000\n"
    expect run_command("undo new") == failure(1, "nothing to undo")
    expect output("redo new") == "samples 1000 edits 7\n"
    expect output("history new") == "undo 1 redo 1 keep 2\n"
  })
}

test "a batch with CR LF is one step, and the lookups agree with it before and after `forget`" {
  with_episode(() => {
    expect output("create new --fanout 4 --keep 3") == ""
    input = "insert 0 1 0 300\r\ninsert 300 2 50 100\r\ninsert 400 3 0 50\r\ninsert 100 4 7 50\r\n"
    expect run_command("apply new", input: input)
      == CommandResult { stdout: "samples 500 edits 4\n" }
    expect output("at new 150") == "recording 1 sample 100\n"
    expect run_command("at new 500")
      == failure(1, "that's past the end of the timeline, whose length is 500")
    expect output("history new") == "undo 1 redo 0 keep 3\n"
    expect output("forget new") == "samples 500 edits 5\n"
    expect output("info new") == "samples 500 edits 5\n"
    expect output("check new") == "ok samples 500 clips 5 levels 2 pages 3 free 4 history 0\n"
  })
}

test "only a new step drops what could be redone, and a refusal writes nothing" {
  with_episode(() => {
    expect output("undo ep") == "samples 0 edits 2\n"
    before = read_file_bytes("ep")
    expect run_command("undo ep") == failure(1, "nothing to undo")
    expect run_command("cut ep 0 1").exit_code == 1
    _ = output("apply ep")
    expect output("history ep") == "undo 0 redo 1 keep 100\n"
    expect read_file_bytes("ep") == before

    _ = output("insert ep 0 2 0 5")
    expect run_command("redo ep") == failure(1, "nothing to redo")
  })
}

test "forget drops the steps both ways, and counts as an edit even if there are none" {
  with_episode(() => {
    _ = output("cut ep 0 1")
    _ = output("undo ep")
    expect output("forget ep") == "samples 100 edits 4\n"
    expect output("history ep") == "undo 0 redo 0 keep 100\n"
    expect output("check ep").ends_with(" history 0\n")
    expect output("list ep") == "0 1 0 100\n"

    _ = output("create new --keep 7")
    expect output("forget new") == "samples 0 edits 1\n"
    expect output("history new") == "undo 0 redo 0 keep 7\n"
  })
}

test "undo, redo and forget aren't lines for apply" {
  with_episode(() => {
    expect run_command("apply ep", input: each("undo\n", "redo\n", "forget\n")).exit_code == 2
  })
}

test "damage in a page that only the history needs stops just the commands that read it" {
  with_episode(() => {
    _ = output("cut ep 0 1")

    // Page 2 has the leaf from before the cut, and 9 has the stack. The others are steps' lists.
    number = each(2, 3, 4, 7, 8, 9)
    garble_episode(number)
    damage = failure(3, "the file is damaged: page {number} doesn't match its checksum")
    expect run_command("check ep") == damage
    expect output("at ep 0") == "recording 1 sample 1\n"
    expect output("list ep") == "0 1 1 99\n"
    expect output("info ep") == "samples 99 edits 2\n"
    expect output("history ep") == "undo 2 redo 0 keep 100\n"

    before = read_file_bytes("ep")
    if number == 9 { expect run_command("cut ep 0 1") == damage }
    if number is 2 | 9 { expect run_command("undo ep") == damage }
    expect read_file_bytes("ep") == before
  })
}

// What the program with no history wrote for `create old` and `insert old 0 1 0 100`. Its offsets
// are written as numbers, to pin the format.
fn first_version_file() -> List<u8> {
  leaf = pack([0, 1, 1, 0, 100])
  var top = pack([0x656e_696c_656d_6974, 1, 170, 1, 3, 2, page.checksum(leaf), 0, 100])
  top.store_le32(4092, page.checksum(top[..4092]))
  top + top + leaf
}

test "a file of the first version opens, and once it has a step, neither header is of that version" {
  with_episode(() => {
    write_file("old", first_version_file())
    expect output("history old") == "undo 0 redo 0 keep 100\n"
    expect output("check old") == "ok samples 100 clips 1 levels 1 pages 1 free 0 history 0\n"
    expect output("cut old 0 10") == "samples 90 edits 2\n"
    bytes = bytes_of("old")
    expect bytes[8] == 2 and bytes[page_size + 8] == 2
    expect output("undo old") == "samples 100 edits 3\n"
  })
}

const lookups: List<Text> = ["at ep 0", "list ep", "info ep", "history ep"]

const edit_commands: List<Text> = [
  "insert ep 0 7 0 5", "cut ep 0 1", "move ep 0 1 2", "apply ep", "undo ep", "redo ep", "forget ep",
]

// Gives `ep` these bytes, which each command has to refuse with exit code 3, and leave alone.
fn expect_refused(bytes: [u8], commands: [Text], message: Str) {
  write_file("ep", bytes)
  for command in commands {
    expect run_command(command, input: "insert 0 7 0 5\n") == failure(3, message)
    expect bytes_of("ep") == bytes
  }
}

fn expect_no_timeline(bytes: [u8]) {
  message = "the file isn't a timeline that this version can read"
  expect_refused(bytes, edit_commands + lookups + ["check ep"], message)
}

// The offset is written as a number, as README.md gives it.
test "an archive with a timeline at byte 4096 is refused, and left alone" {
  with_episode(() => {
    empty = header.encode(header.Header { fanout: 100, history: header.History { keep: 47 } })
    inside = each(empty + empty, bytes_of("ep"))
    expect_no_timeline(concat(["n".repeat(4096), inside, "audio"]))
  })
}

test "a header's first words don't make a file a timeline, or a clip a header" {
  with_episode(() => {
    _ = output("create new")
    _ = output("insert new 0 7308895159547947380 2 1000")
    expect output("cut new 0 10") == "samples 990 edits 2\n"
    write_file("ep", bytes_of("new"))
    if each(false, true) { garble_episode(main_copy, at: 0) }
    expect output("list ep") == "0 7308895159547947380 12 990\n"
    expect_no_timeline("timeline")
  })
}

// The pattern over and over, or zeros if it's empty.
fn filler(size: Size, pattern: [u8]) -> List<u8> {
  List.filled_by(size, at => if pattern.is_empty() { 0 } else { pattern[at % pattern.size] })
}

test "a timeline that follows anything else in a file is never opened" (pattern: List<u8>) {
  with_episode(() => {
    _ = output("create new")
    inside = bytes_of(each("new", "ep"))
    after = filler(each(0, 5000), pattern)
    for offset in [1, 512, page_size - 1, page_size, page_size + 1, 2 * page_size] {
      expect_no_timeline(filler(offset, pattern) + inside + after)
    }
  })
}

test "a timeline opens whatever has replaced its first page" (pattern: List<u8>) {
  with_episode(() => {
    _ = output("create new")
    bytes = bytes_of(each("new", "ep"))
    write_file("sound", bytes)
    write_file("ep", filler(page_size, pattern) + bytes[page_size..])
    expect output("list ep") == output("list sound")
    expect output("insert ep 0 7 0 5") == output("insert sound 0 7 0 5")
    expect output("check ep") == output("check sound")
  })
}

const cut_short = "the file is damaged: it's shorter than its header says"

test "a file that lost its last byte gives up its clips, but can't be edited" {
  with_episode(() => {
    bytes = bytes_of("ep")
    expect_refused(bytes[..bytes.size - 1], edit_commands + ["check ep"], cut_short)
    expect output("list ep") == "0 1 0 100\n"
    expect output("at ep 99") == "recording 1 sample 99\n"
    expect run_command("at ep 100").exit_code == 1
    expect output("info ep") == "samples 100 edits 1\n"
    expect output("apply ep") == "samples 100 edits 1\n"
    expect output("history ep") == "undo 1 redo 0 keep 100\n"

    // Page 2 has the clip.
    expect_refused(bytes[..3 * page_size - 1], ["list ep", "at ep 0"], cut_short)
    expect output("info ep") == "samples 100 edits 1\n"
    expect_no_timeline(bytes[..2 * page_size - 1])
  })
}
