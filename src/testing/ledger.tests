// Makes edits on a disk that fails again and again, and holds the file to what each edit's user was
// told, with either copy of the header damaged.
import system { FakeDisk }
import ../checker
import ../clips { Clip }
import ../header
import ../store
import ../timeline
import ./file_bytes { Place, garble, page_in }
import ./requests { Answer, attempt }

// This only says which fake `Fs` is. The disk itself is the calling test's.
with Fs, Disk, FileInfo, FileControl = FakeDisk.new()

// What the user was told of each edit. Edit number n inserts a clip of recording n.
pub data Ledger { answers: List<Answer> = [] }

pub fn Ledger.new(edits: Size) -> Ledger {
  Fs.garbles_torn_writes = true
  store.create("t", 4, keep: 0)  // So pages are reused at once.
  var ledger = Ledger {}
  for _ in 0..edits { ledger.answers.push(ledger.try_edit()) }
  ledger
}

pub fn Ledger.try_edit(self) -> Answer {
  clip = Clip { recording: @answers.size, start: 0, length: 1 }
  attempt("t", :apply([:insert(0, clip)]))
}

// An edit of a small file makes fewer writes and syncs than this, so the largest lets it finish.
pub const most_changes = 14

type ChangeCount = Int where 0 <= it <= most_changes

pub type Mishap =
  | failing_edit(after: ChangeCount)
  | edit_with_power_cut(after: ChangeCount, seed: u8)
  | drop_cache
  | restart_with_damage(Place)

pub fn Ledger.undergo(edit self, mishap: Mishap) {
  match mishap {
    :failing_edit(after) => {
      Fs.failing_changes = [after]
      @answers.push(@try_edit())
      Fs.failing_changes = []
    }
    :edit_with_power_cut(after, seed) => {
      Disk.power_loss_after = after
      @answers.push(@try_edit())
      Disk.restart(seed)
    }
    :drop_cache => Disk.drop_cache()
    :restart_with_damage(number) => {
      Disk.restart(0)
      damage_if_other_is_readable("t", number)
    }
  }
}

pub fn damage_if_other_is_readable(path: Str, number: Place) {
  edit bytes = Fs.files[path]
  if header.decode(page_in(bytes, 1 - number)) is not none { garble(edit bytes, number) }
}

pub fn Ledger.expect_kept(self) {
  for number in 0..2 {
    Fs.files["damaged"] = Fs.files["t"]
    damage_if_other_is_readable("damaged", number)
    saved = timeline.all_clips("damaged").map(clip => clip.recording)
    expect checker.check("damaged").clips == saved.size
    for recording, answer in @answers {
      if answer is not :in_doubt { expect saved.has(recording) == (answer is :acknowledged(_)) }
    }
  }
}
