// These tests take pages away from a file, and compare each command with what it does otherwise.
import io
import random
import system { FakeDisk, OpenFile }
import ./checker
import ./clips { Samples }
import ./header { header_pages }
import ./model { Model, Request, perform }
import ./page { page_size }
import ./store { Damage }
import ./testing/file_bytes { garble }
import ./timeline

with Fs, Disk, FileInfo, FileControl = FakeDisk.new()

// Fails each read of a bad page, and notes every page that's asked for.
data Sectors { bad: List<Int> = [], asked: List<Int> = [] }

Sectors is Disk {
  fn read_at(edit self, file: OpenFile, at: Int, edit into: [u8]) -> Disk.read_at {
    @asked.push(at / page_size)
    if @bad.has(at / page_size) { :failed(:other) } else { Disk.read_at(file, at, edit into) }
  }

  forward open, open_like, open_to_change, open_above, save_target, draft, draft_in_turn, draft_like
  forward create_to_replace, publish, copy_range, read_at_yielding, sync, sync_yielding, resize
  forward reserve, truncate_and_reopen, size, stat_file, lock, is_locked, sync_parent, unlink
  forward keep_open, free_space, close, real_path, write_at
}

// `info` and `history` each print part of the header.
type Command = at(Samples) | list | header | check | change(Request)
type Outcome = answer(Text) | refused | read_error | damaged(Damage)

fn answer(command: Command) -> Text {
  match command {
    :at(position) => "{timeline.source_at("t", position)}"
    :list => "{timeline.all_clips("t")}"
    :header => {
      file = store.open_to_read("t")
      "{file.header.samples()} {file.header.edits} {file.header.history} {file.has_unreadable_copy}"
    }
    :check => "{checker.check("t")}"
    :change(request) => "{perform("t", request)}"
  }
}

// Runs a command on a file with these bytes. Unless it saves an edit, it has to leave them alone.
fn Sectors.run(edit self, command: Command, bytes: [u8]) -> Outcome {
  Fs.files["t"] = bytes
  outcome = Outcome.answer(with Disk = edit self { answer(command) }) catch e {
    match e {
      io.Error(_) => :read_error
      Damage(damage) => :damaged(damage)
      else => :refused
    }
  }

  if not (command is :change(_) and outcome is :answer(_)) { expect Fs.files["t"] == bytes }
  outcome
}

// Returns the bytes of a file that has had a few edits, and one command of each kind for it.
fn random_file(seed: u64) -> (List<u8>, List<Command>) {
  var rng = random.new(seed)
  var expected = Model { keep: rng.below(3) }
  store.create("t", 4, expected.keep)
  for _ in 0..rng.below(6) {
    request = expected.random_request(edit rng)
    if expected.perform(request) { _ = perform("t", request) }
  }

  position = rng.below(store.open_to_read("t").header.samples() + 1)
  requests = [Request.apply([expected.random_edit(edit rng)]), :undo, :redo, :forget]
  commands: List<Command> = [:at(position), :list, :header, :check]
  (Fs.files["t"], commands + requests.map(request => Command.change(request)))
}

fn with_garbled(take bytes: List<u8>, copies: [Int]) -> List<u8> {
  for place in copies { garble(edit bytes, place) }
  bytes
}

type CopyFault = sound | garbled | read_error

fn copies_with(fault: CopyFault, faults: [CopyFault]) -> List<Int> {
  [0, 1].filter(place => faults[place] == fault)
}

test "a read error is as garbling in one copy of the header, and stops what needs any other page" (
  seed: u64,
  faults: [CopyFault; 2],
  other_page: u8?,
) {
  (sound, commands) = random_file(seed)
  bytes = with_garbled(sound, copies_with(:garbled, faults))
  bad_copies = copies_with(:read_error, faults)
  bad_pages: List<Int> = if other_page is some(number) { [header_pages + number % 16] } else { [] }
  for command in commands {
    var working = Sectors {}, failing = Sectors { bad: bad_copies + bad_pages }
    if_garbled = working.run(command, with_garbled(bytes, bad_copies))
    edited = copy Fs.files["t"]
    outcome = failing.run(command, bytes)
    has_no_header = not faults.has(:sound) and not bad_copies.is_empty()
    if has_no_header or bad_pages.any(number => working.asked.has(number)) {
      expect outcome is :read_error
    } else {
      expect outcome == if_garbled
      if command is :change(_) and outcome is :answer(_) { expect Fs.files["t"] == edited }
    }
  }
}

test "a short file answers the lookups whose pages it still has, and refuses all else" (
  seed: u64,
  garbled: [Bool; 2],
) {
  (sound, commands) = random_file(seed)
  bytes = with_garbled(sound, [0, 1].filter(place => garbled[place]))
  for command in commands {
    // What a sound file's command reads is all that it needs.
    var needed = Sectors {}, sectors = Sectors {}
    _ = needed.run(command, sound)
    if_whole = sectors.run(command, bytes)
    for pages in 0..bytes.size / page_size {
      has_needed = needed.asked.all(number => number < pages)
      expected: Outcome = if pages < header_pages {
        :damaged(:not_a_timeline)
      } else if garbled == [true, true] or (has_needed and command is not :check | :change(_)) {
        if_whole
      } else {
        :damaged(:cut_short)
      }

      for part in [0, page_size - 1] {
        expect sectors.run(command, bytes[..pages * page_size + part]) == expected
      }
    }
  }
}
