// These tests make edits on a disk that fails again and again, and hold the file to what each
// edit's user was told, with either copy of the header damaged.
import system { FakeDisk }
import ./checker
import ./clips { Clip }
import ./header
import ./store
import ./testing/file_bytes { garble, page_in }
import ./testing/requests { Answer, attempt }
import ./timeline

with Fs, Disk, FileInfo, FileControl = FakeDisk.new()

// What the user was told of each edit. Edit number n inserts a clip of recording n.
type Ledger { answers: List<Answer> = [] }

fn Ledger.new(edits: Size) -> Ledger {
  Fs.garbles_torn_writes = true
  store.create("t", 4, keep: 0)  // So pages are reused at once.
  var ledger = Ledger {}
  for _ in 0..edits { ledger.answers.push(ledger.try_edit()) }
  ledger
}

fn Ledger.try_edit(self) -> Answer {
  clip = Clip { recording: @answers.size, start: 0, length: 1 }
  attempt("t", :apply([:insert(0, clip)]))
}

// An edit of a small file makes fewer writes and syncs than this, so the largest lets it finish.
const most_changes = 14

type ChangeCount = Int where 0 <= it <= most_changes
type HeaderCopy = Int where 0 <= it <= 1

type Mishap =
  | failing_edit(after: ChangeCount)
  | edit_with_power_cut(after: ChangeCount, seed: u8)
  | drop_cache
  | restart_with_damage(HeaderCopy)

fn Ledger.undergo(edit self, mishap: Mishap) {
  match mishap {
    :failing_edit(after) => {
      Fs.failing_changes = [after]
      @answers.push(@try_edit())
      Fs.failing_changes = []
    }
    :edit_with_power_cut(after, seed) => {
      Disk.power_loss_after = after
      @answers.push(@try_edit())
      Disk.restart(seed)
    }
    :drop_cache => Disk.drop_cache()
    :restart_with_damage(number) => {
      Disk.restart(0)
      damage_if_other_is_readable("t", number)
    }
  }
}

fn damage_if_other_is_readable(path: Str, number: HeaderCopy) {
  edit bytes = Fs.files[path]
  if header.decode(page_in(bytes, 1 - number)) is not none { garble(edit bytes, number) }
}

fn Ledger.expect_kept(self) {
  for number in 0..2 {
    Fs.files["damaged"] = Fs.files["t"]
    damage_if_other_is_readable("damaged", number)
    saved = timeline.all_clips("damaged").map(clip => clip.recording)
    expect checker.check("damaged").clips == saved.size
    for recording, answer in @answers {
      if answer is not :in_doubt { expect saved.has(recording) == (answer is :acknowledged(_)) }
    }
  }
}

test "three edits in a row may each fail at any write or sync, and their answers stay true" {
  set_time_limit(120s)
  var ledger = Ledger(2)  // The next edit reuses one page, and adds another.
  for round in 0..3 {
    if round > 0 and each(false, true) { ledger.undergo(:drop_cache) }
    ledger.undergo(:failing_edit(each(0..=most_changes)))
  }

  ledger.expect_kept()
  Disk.restart(0)
  ledger.expect_kept()
}

test "answers stay true if the main copy is damaged twice, among edits that fail" {
  set_time_limit(120s)
  var ledger = Ledger(2)

  // The spare's sync fails, so the disk has an older header there than the one that's read.
  Fs.syncs_before_failure = 3
  ledger.answers.push(ledger.try_edit())
  Fs.syncs_before_failure = none
  expect ledger.answers[2] is :in_doubt
  damage_if_other_is_readable("t", 0)

  // The first of these may stop with only one copy mended.
  for _ in 0..each(1, 2) { ledger.undergo(:failing_edit(each(0..=most_changes))) }
  ledger.expect_kept()
  if each(false, true) { Disk.drop_cache() } else { Disk.restart(0) }
  ledger.expect_kept()
}

test "an edit that fails to mend the main copy, and then a power cut, lose nothing" {
  set_time_limit(120s)
  var ledger = Ledger(2)
  ledger.undergo(:restart_with_damage(0))
  ledger.undergo(:failing_edit(each(0..=most_changes)))
  ledger.undergo(:edit_with_power_cut(each(0..=most_changes), u8(each(0..4))))
  ledger.expect_kept()
}

// The main copy's sync fails, so the disk has an older header there than the one that's read. Then
// the spare is damaged.
fn Ledger.with_stale_main_and_no_spare() -> Ledger {
  var ledger = Ledger(2)
  Fs.syncs_before_failure = 4
  ledger.answers.push(ledger.try_edit())
  Fs.syncs_before_failure = none
  expect ledger.answers[2] is :in_doubt
  damage_if_other_is_readable("t", 1)
  ledger
}

test "answers stay true if the spare is damaged after the main copy's sync has failed" {
  set_time_limit(120s)
  var ledger = Ledger.with_stale_main_and_no_spare()

  // Any of these may stop with only one copy mended.
  for _ in 0..each(1..=3) { ledger.undergo(:failing_edit(each(0..=most_changes))) }
  ledger.expect_kept()
  if each(false, true) { Disk.drop_cache() } else { Disk.restart(0) }
  ledger.expect_kept()
}

test "an edit that fails to mend the spare, and then a power cut, lose nothing" {
  set_time_limit(120s)
  var ledger = Ledger.with_stale_main_and_no_spare()
  if each(false, true) { ledger.undergo(:failing_edit(each(0..=most_changes))) }
  ledger.undergo(:edit_with_power_cut(each(0..=most_changes), u8(each(0..4))))
  ledger.expect_kept()
}

test "`most_changes` is enough for an edit that has to mend the header and trim the file" {
  var ledger = Ledger(2)
  ledger.undergo(:failing_edit(5))
  damage_if_other_is_readable("t", each(0, 1))
  ledger.undergo(:failing_edit(most_changes))
  expect ledger.answers[2..] is [:not_made, :acknowledged(_)]
}

test "answers stay true through any mix of failures, power cuts and damage" (
  mishaps: List<Mishap>,
) {
  var ledger = Ledger(each(0, 3))
  for mishap in mishaps {
    ledger.undergo(mishap)
    ledger.expect_kept()
  }
}
