// A test belongs here if it's about what a commit leaves in the two copies of the header, when the
// disk fails, the power is cut or a copy is damaged.
import io
import system { FakeDisk }
import ./page { page_size }
import ./store { Damage, InDoubt, commit_next, create_with_edits, saved_edits }
import ./testing/file_bytes { after_headers, garble }
import ./testing/ledger { Ledger, Mishap, damage_if_other_is_readable, most_changes }
import ./testing/machine { Ending, Event, Fate, HeaderCopy, Machine, Weakness, all_events, noise }
import ./timeline

with Fs, Disk, FileInfo, FileControl = FakeDisk.new()

// These try one case at a time, on the store alone.

fn succeeds_in_committing() -> Bool {
  commit_next() catch _ { return false }
  true
}

test "a power cut that garbles what's being written leaves the old version or the new" {
  create_with_edits(2)
  Fs.garbles_torn_writes = true
  Disk.power_loss_after = each(0..11)
  is_acknowledged = succeeds_in_committing()
  Disk.restart(each(0..12))
  expect saved_edits() == 3 or (saved_edits() == 2 and not is_acknowledged)
}

test "a failed write or sync, and then a power cut during the next run, lose nothing" {
  earlier = each(0, 2)
  create_with_edits(earlier)
  Fs.garbles_torn_writes = true
  Fs.failing_changes = [each(0..10)]
  _ = succeeds_in_committing()
  Fs.failing_changes = []
  if each(false, true) { Disk.drop_cache() }

  seen = saved_edits()
  Disk.power_loss_after = each(0..12)
  is_acknowledged = succeeds_in_committing()
  Disk.restart(each(0..4))
  expect if is_acknowledged {
    saved_edits() == seen + 1
  } else {
    earlier <= saved_edits() <= seen + 1
  }
}

test "only a failure to save the new header leaves a commit in doubt" {
  create_with_edits(2)
  Fs.syncs_before_failure = each(0, 1, 2)
  expect commit_next() fails io.Error { .. }
  expect saved_edits() == 2

  Fs.syncs_before_failure = none
  commit_next()
  Fs.syncs_before_failure = each(3, 4)
  expect commit_next() fails InDoubt { .. }
}

test "either copy of the header is enough, and the next commit mends the other" {
  create_with_edits(2)
  damaged = each(main_copy, spare_copy)
  garble(edit Fs.files["t"], damaged)
  expect saved_edits() == 2

  commit_next()
  garble(edit Fs.files["t"], 1 - damaged)
  expect saved_edits() == 3

  garble(edit Fs.files["t"], damaged)
  expect saved_edits() fails Damage.no_header
}

fn expect_syncs_in_commit(count: Int) {
  Fs.syncs_before_failure = count
  commit_next()
  expect Fs.syncs_before_failure == 0
}

test "a commit takes a sixth sync only to mend a copy of the header" {
  create_with_edits(2)
  damaged = each(main_copy, spare_copy)
  garble(edit Fs.files["t"], damaged)
  expect_syncs_in_commit(6)
  expect_syncs_in_commit(5)
}

test "a mend takes six syncs again if its first header's sync failed, and five if its second's did" {
  create_with_edits(2)
  damaged = each(main_copy, spare_copy)
  garble(edit Fs.files["t"], damaged)
  (working, needed) = each((1, 6), (2, 5))
  Fs.syncs_before_failure = working
  expect commit_next() fails io.Error { .. }
  expect_syncs_in_commit(needed)
}

test "a spare that an earlier version wrote without its pages is passed over, and then replaced" {
  create_with_edits(1)
  saved = store.open_to_read("t").header
  stray = header.encode(Header { ..saved, edits: 2, page_count: 9 })
  Fs.files["t"] = Fs.files["t"][..page_size] + stray + after_headers(Fs.files["t"])
  expect saved_edits() == 1

  Fs.syncs_before_failure = 2
  expect commit_next() fails io.Error { .. }
  garble(edit Fs.files["t"], main_copy)
  expect saved_edits() == 1
}

test "a mend that an earlier version left unfinished is finished, whichever copy it had marked" {
  create_with_edits(1)
  saved = store.open_to_read("t").header
  marked = each(main_copy, spare_copy)
  copies = [main_copy, spare_copy].map(place => Header {
    ..saved,
    mends: if place == marked { 1 } else { 0 },
  })

  Fs.files["t"] =
    copies.flat_map(contents => header.encode(contents)) + after_headers(Fs.files["t"])
  expect saved_edits() == 1
  expect_syncs_in_commit(6)
  expect_syncs_in_commit(5)
  expect saved_edits() == 3
}

// These fail whole edits, one after another, and keep a ledger of what each one's user was told.

test "three edits in a row may each fail at any write or sync, and their answers stay true" {
  set_time_limit(120s)
  var ledger = Ledger(2)  // The next edit reuses one page, and adds another.
  for round in 0..3 {
    if round > 0 and each(false, true) { ledger.undergo(:drop_cache) }
    ledger.undergo(:failing_edit(each(0..=most_changes)))
  }

  ledger.expect_kept()
  Disk.restart(0)
  ledger.expect_kept()
}

test "answers stay true if the main copy is damaged twice, among edits that fail" {
  set_time_limit(120s)
  var ledger = Ledger(2)

  // The spare's sync fails, so the disk has an older header there than the one that's read.
  Fs.syncs_before_failure = 3
  ledger.answers.push(ledger.try_edit())
  Fs.syncs_before_failure = none
  expect ledger.answers[2] is :in_doubt
  damage_if_other_is_readable("t", main_copy)

  // The first of these may stop with only one copy mended.
  for _ in 0..each(1, 2) { ledger.undergo(:failing_edit(each(0..=most_changes))) }
  ledger.expect_kept()
  if each(false, true) { Disk.drop_cache() } else { Disk.restart(0) }
  ledger.expect_kept()
}

test "an edit that fails to mend the main copy, and then a power cut, lose nothing" {
  set_time_limit(120s)
  var ledger = Ledger(2)
  ledger.undergo(:restart_with_damage(main_copy))
  ledger.undergo(:failing_edit(each(0..=most_changes)))
  ledger.undergo(:edit_with_power_cut(each(0..=most_changes), u8(each(0..4))))
  ledger.expect_kept()
}

// The main copy's sync fails, so the disk has an older header there than the one that's read. Then
// the spare is damaged.
fn with_stale_main_and_no_spare() -> Ledger {
  var ledger = Ledger(2)
  Fs.syncs_before_failure = 4
  ledger.answers.push(ledger.try_edit())
  Fs.syncs_before_failure = none
  expect ledger.answers[2] is :in_doubt
  damage_if_other_is_readable("t", spare_copy)
  ledger
}

test "answers stay true if the spare is damaged after the main copy's sync has failed" {
  set_time_limit(120s)
  var ledger = with_stale_main_and_no_spare()

  // Any of these may stop with only one copy mended.
  for _ in 0..each(1..=3) { ledger.undergo(:failing_edit(each(0..=most_changes))) }
  ledger.expect_kept()
  if each(false, true) { Disk.drop_cache() } else { Disk.restart(0) }
  ledger.expect_kept()
}

test "an edit that fails to mend the spare, and then a power cut, lose nothing" {
  set_time_limit(120s)
  var ledger = with_stale_main_and_no_spare()
  if each(false, true) { ledger.undergo(:failing_edit(each(0..=most_changes))) }
  ledger.undergo(:edit_with_power_cut(each(0..=most_changes), u8(each(0..4))))
  ledger.expect_kept()
}

test "`most_changes` is enough for an edit that has to mend the header and trim the file" {
  var ledger = Ledger(2)
  ledger.undergo(:failing_edit(5))
  damage_if_other_is_readable("t", each(main_copy, spare_copy))
  ledger.undergo(:failing_edit(most_changes))
  expect ledger.answers[2..] is [:not_made, :acknowledged(_)]
}

test "answers stay true through any mix of failures, power cuts and damage" (
  mishaps: List<Mishap>,
) {
  var ledger = Ledger(each(0, 3))
  for mishap in mishaps {
    ledger.undergo(mishap)
    ledger.expect_kept()
  }
}

// These use a machine on which each copy reaches the disk, or leaves the cache, by itself.

test "the file survives an interrupted mend, the earlier spare's return and a torn write" {
  var machine = Machine(100)
  machine.cut(10, :fails_at(4, :lost))
  machine.copies[main_copy] = HeaderCopy(noise)
  sync = each(2, 3)
  machine.cut(20, each(Ending.fails_at(sync, :lost), Ending.killed_at(sync)))
  machine.copies[spare_copy].evict()

  machine.cut(30, :killed_at(each(2, 3)))
  machine.cut_power(each(Fate.lost, Fate.torn), :torn)
  machine.mount()
  expect timeline.all_clips("t") is [clip] and (clip.start, clip.length) is (0, 1000) | (10, 990)
}

test "no order of failed edits, damage, evictions and power cuts loses an acknowledged edit" {
  set_time_limit(120s)
  choices = all_events(each(Weakness.either, Weakness.one(main_copy), Weakness.one(spare_copy)))
  var pending = Deque<(Machine, List<Event>)>(), seen = Set<List<Bool>>()
  pending.push_back((Machine(0), []))  // With no history, pages are reused at once.
  while pending.pop_front() is some((machine, past)) {
    for event in choices {
      var next = copy machine
      next.undergo(event)
      events = past + [event]
      if not next.is_sound() { panic("the file isn't sound after {events}") }
      if seen.has(next.shape()) { continue }
      seen.add(next.shape())
      pending.push_back((next, events))
    }
  }

  expect seen.size > 100
}
