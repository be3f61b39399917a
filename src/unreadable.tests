// These tests take pages away from a file, and compare each command with what it does otherwise.
import io
import random
import system { FakeDisk }
import ./checker
import ./clips { Samples }
import ./header { header_pages }
import ./page { page_size }
import ./store { Damage }
import ./testing/file_bytes { garble }
import ./testing/requests { Request, perform }
import ./testing/version_model { VersionModel }
import ./testing/watched_disk { WatchedDisk }
import ./timeline

with Fs, Disk, FileInfo, FileControl = FakeDisk.new()

// `info` and `history` each print part of the header.
type Command = at(Samples) | list | header | check | change(Request)
type Outcome = answer(Text) | refused | read_error | damaged(Damage)

fn answer(command: Command) -> Text {
  match command {
    :at(position) => "{timeline.source_at("t", position)}"
    :list => "{timeline.all_clips("t")}"
    :header => {
      file = store.open_to_read("t")
      "{file.header.samples()} {file.header.edits} {file.header.history} {file.has_unreadable_copy}"
    }
    :check => "{checker.check("t")}"
    :change(request) => "{perform("t", request)}"
  }
}

// Runs a command on a file with these bytes. Unless it saves an edit, it has to leave them alone.
fn run(edit disk: WatchedDisk, command: Command, bytes: [u8]) -> Outcome {
  Fs.files["t"] = bytes
  outcome = Outcome.answer(with Disk = edit disk { answer(command) }) catch e {
    match e {
      io.Error(_) => :read_error
      Damage(damage) => :damaged(damage)
      else => :refused
    }
  }

  if not (command is :change(_) and outcome is :answer(_)) { expect Fs.files["t"] == bytes }
  outcome
}

// Returns the bytes of a file that has had a few edits, and one command of each kind for it.
fn random_file(seed: u64) -> (List<u8>, List<Command>) {
  var rng = random.new(seed)
  var expected = VersionModel { keep: rng.below(3) }
  store.create("t", 4, expected.keep)
  for _ in 0..rng.below(6) {
    request = expected.random_request(edit rng)
    if expected.perform(request) { _ = perform("t", request) }
  }

  position = rng.below(store.open_to_read("t").header.samples() + 1)
  requests = [Request.apply([expected.random_edit(edit rng)]), :undo, :redo, :forget]
  commands: List<Command> = [:at(position), :list, :header, :check]
  (Fs.files["t"], commands + requests.map(request => Command.change(request)))
}

fn with_garbled(take bytes: List<u8>, copies: [Int]) -> List<u8> {
  for place in copies { garble(edit bytes, place) }
  bytes
}

type CopyFault = sound | garbled | read_error

fn copies_with(fault: CopyFault, faults: [CopyFault]) -> List<Int> {
  [0, 1].filter(place => faults[place] == fault)
}

test "a read error is as garbling in one copy of the header, and stops what needs any other page" (
  seed: u64,
  faults: [CopyFault; 2],
  other_page: u8?,
) {
  (sound, commands) = random_file(seed)
  bytes = with_garbled(sound, copies_with(:garbled, faults))
  bad_copies = copies_with(:read_error, faults)
  bad_pages: List<Int> = if other_page is some(number) { [header_pages + number % 16] } else { [] }
  for command in commands {
    var working = WatchedDisk {}, failing = WatchedDisk { bad_pages: bad_copies + bad_pages }
    if_garbled = run(edit working, command, with_garbled(bytes, bad_copies))
    edited = copy Fs.files["t"]
    outcome = run(edit failing, command, bytes)
    has_no_header = not faults.has(:sound) and not bad_copies.is_empty()
    if has_no_header or bad_pages.any(number => working.pages_asked().has(number)) {
      expect outcome is :read_error
    } else {
      expect outcome == if_garbled
      if command is :change(_) and outcome is :answer(_) { expect Fs.files["t"] == edited }
    }
  }
}

test "a short file answers the lookups whose pages it still has, and refuses all else" (
  seed: u64,
  garbled: [Bool; 2],
) {
  (sound, commands) = random_file(seed)
  bytes = with_garbled(sound, [0, 1].filter(place => garbled[place]))
  for command in commands {
    // What a sound file's command reads is all that it needs.
    var needed = WatchedDisk {}, disk = WatchedDisk {}
    _ = run(edit needed, command, sound)
    if_whole = run(edit disk, command, bytes)
    for pages in 0..bytes.size / page_size {
      has_needed = needed.pages_asked().all(number => number < pages)
      expected: Outcome = if pages < header_pages {
        :damaged(:not_a_timeline)
      } else if garbled == [true, true] or (has_needed and command is not :check | :change(_)) {
        if_whole
      } else {
        :damaged(:cut_short)
      }

      for part in [0, page_size - 1] {
        expect run(edit disk, command, bytes[..pages * page_size + part]) == expected
      }
    }
  }
}
