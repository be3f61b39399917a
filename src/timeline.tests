import random
import sim
import system { FakeDisk }
import tasks
import ./checker
import ./header { Fanout, Keep }
import ./testing/file_bytes { after_headers, garble, headers_in }
import ./testing/requests { Request, perform }
import ./testing/version_model { moved_by_hand, random_move }
import ./testing/watched_disk { WatchedDisk }

with Fs, Disk, FileInfo, FileControl = FakeDisk.new()

// The model is a list with one item for each sample of the timeline.
type SampleModel { samples: List<Source> = [] }

fn SampleModel.apply(edit self, change: Edit) {
  match change {
    :insert(position, clip) => for offset in 0..clip.length {
      @samples.insert(position + offset, Source {
        recording: clip.recording,
        sample: clip.start + offset,
      })
    }
    :cut(position, length) => @samples = @samples[..position] + @samples[position + length..]
    :move(position, length, to) => {
      stretch = copy @samples[position..position + length]
      @samples = @samples[..to] + stretch + @samples[to..]
      @apply(:cut(if to < position { position + length } else { position }, length))
    }
  }
}

fn played(path: Path) -> List<Source> {
  all_clips(path).flat_map(clip => List.filled_by(clip.length, at => Source {
    recording: clip.recording,
    sample: clip.start + at,
  }))
}

// Clips are short, so that edits often land on a boundary.
fn random_edit(edit rng: random.Rng, length: Size) -> Edit {
  if length > 1 and rng.below(5) == 0 { return random_move(edit rng, length) }
  if length > 0 and rng.below(4) == 0 {
    position = rng.below(length)
    longest = if rng.below(10) == 0 { length - position } else { min(length - position, 5) }
    return :cut(position, 1 + rng.below(longest))
  }

  clip = Clip { recording: rng.below(1000), start: rng.below(1000), length: 1 + rng.below(4) }
  :insert(rng.below(length + 1), clip)
}

// A small fanout makes a tall tree from few clips.
type SmallFanout = Fanout where it <= 7

test "random edits agree with a list of samples" (seed: u64, fanout: SmallFanout) {
  var rng = random.new(seed), model = SampleModel {}
  store.create("t", fanout)
  for _ in 0..20 {
    (headers, before) = (headers_in(Fs.files["t"]), copy model.samples)
    var changes = List<Edit>()
    for _ in 0..(if rng.below(3) == 0 { 30 } else { 1 }) {
      change = random_edit(edit rng, model.samples.size)
      model.apply(change)
      changes.push(change)
    }

    expect apply("t", changes).samples == model.samples.size
    expect played("t") == model.samples
    expect checker.check("t").samples == model.samples.size

    // A crash just before the new header would have left the old timeline whole.
    Fs.files["crashed"] = headers + after_headers(Fs.files["t"])
    expect played("crashed") == before and checker.check("crashed").samples == before.size
  }

  for _ in 0..min(model.samples.size, 20) {
    position = rng.below(model.samples.size)
    expect source_at("t", position).0 == model.samples[position]
  }

  expect source_at("t", model.samples.size) fails Refusal.past_end(_)
}

fn one_sample(recording: Int) -> Clip { Clip { recording, start: 0, length: 1 } }

test "a refused edit leaves the file as it was, without the edits before it" {
  store.create("t", 4)
  _ = apply("t", [:insert(0, one_sample(1))])
  before = copy Fs.files["t"]
  expect apply("t", [:insert(1, one_sample(2)), :insert(3, one_sample(3))]) fails Refused {
    index: 1,
    reason: :past_end(2),
  }

  expect Fs.files["t"] == before
}

test "a timeline can be as long as an Int allows, and no longer" {
  store.create("t", 4)
  _ = apply("t", [:insert(0, Clip { recording: 1, start: 9, length: max_samples - 9 })])
  for at in 0..9 { _ = apply("t", [:insert(at << 59, one_sample(2))]) }
  expect source_at("t", max_samples - 1).0 == Source { recording: 1, sample: max_samples - 1 }
  expect apply("t", [:insert(0, one_sample(3))]) fails Refused { index: 0, reason: :too_long }
}

// Creates a timeline in which clip number n is the first `length` samples of recording n.
fn create_numbered(fanout: Fanout, count: Size, length: Length, keep: Keep = 100) {
  store.create("t", fanout, keep)
  _ = apply("t", List.filled_by(count, n => :insert(n * length, Clip {
    recording: n,
    start: 0,
    length,
  })))
}

test "every possible cut of a tree of four levels" {
  create_numbered(4, 24, 2)
  saved = copy Fs.files["t"]
  whole = played("t")
  expect checker.check("t").levels == 4
  from = each(0..48)
  for to in from + 1..=48 {
    Fs.files["t"] = saved
    _ = apply("t", [:cut(from, to - from)])
    expect played("t") == whole[..from] + whole[to..]
    expect checker.check("t") succeeds
  }
}

test "every possible move in a tall tree gives the clips that one by hand does" {
  set_time_limit(120s)
  (count, length, levels) = each((12, 2, 3), (24, 1, 4))
  create_numbered(4, count, length)
  expect checker.check("t").levels == levels
  (saved, whole) = (copy Fs.files["t"], all_clips("t"))
  from = each(0..24)
  for end in from + 1..=24 {
    for to in 0..=24 {
      if from <= to <= end { continue }
      Fs.files["t"] = saved
      _ = apply("t", [:move(from, end - from, to)])
      expect all_clips("t") == moved_by_hand(whole, from, end - from, to)
      expect checker.check("t") succeeds
    }
  }
}

test "a move past the end is refused as that, even if it's also onto itself" {
  create_numbered(4, 2, 2)
  before = copy Fs.files["t"]
  (position, length, to) = (each(0..=5), each(1..=5), each(0..=5))
  changes: List<Edit> = [:move(position, length, to)]
  if position + length > 4 or to > 4 {
    expect apply("t", changes) fails Refused { index: 0, reason: :past_end(4) }
  } else if to >= position and to <= position + length {
    expect apply("t", changes) fails Refused { index: 0, reason: :onto_itself }
  } else {
    expect apply("t", changes).samples == 4
    return
  }

  expect Fs.files["t"] == before
}

test "a stretch can be moved in the longest timeline" {
  create_numbered(4, 1, max_samples)
  _ = apply("t", [:move(0, max_samples - 1, max_samples), :move(2, max_samples - 2, 0)])
  expect all_clips("t").map(clip => clip.start) == [1, max_samples - 1, 0]
  expect apply("t", [:move(max_samples, max_samples, 0)]) fails Refused { reason: :past_end(_), .. }
}

test "a slow reader keeps its timeline while edits that would reuse its pages wait" {
  create_numbered(4, 24, 2, keep: each(0, 1))
  before = all_clips("t")
  tasks.each_index(2, role => if role == 0 {
    var file = store.open_to_read("t"), found = List<Clip>()
    _ = tasks.sleep(1m)
    root = saved_tree(file) else panic("the timeline has clips")
    root.collect_clips(edit file, edit found)
    expect found == before
  } else {
    _ = tasks.sleep(1s)
    for recording in 100..103 { _ = apply("t", [:insert(0, one_sample(recording))]) }
  })

  expect all_clips("t") == [one_sample(102), one_sample(101), one_sample(100)] + before
}

test "a reader doesn't wait for another reader" {
  create_numbered(4, 1, 1)
  other = store.open_to_read("t")
  expect source_at("t", 0).0 == Source { recording: 0, sample: 0 }
  expect other.header.edits == 1
}

// Makes an edit, and expects it to report just the pages that the disk saw.
fn measured(change: Edit) -> Saved { measured_request(:apply([change])) }

fn measured_request(request: Request) -> Saved {
  var disk = WatchedDisk {}
  saved = with Disk = edit disk { perform("t", request) }
  expect saved.pages == disk.pages_touched()
  saved
}

test "a lookup reads the two headers and one page on each level" {
  create_numbered(4, 24, 2)
  var disk = WatchedDisk {}
  (_, pages) = with Disk = edit disk { source_at("t", each(0, 23, 47)) }
  expect pages == disk.pages_touched() and pages == PagesTouched { read: 2 + 4, written: 0 }
}

test "an edit counts its pages whichever copy of the header it first rewrites" {
  create_numbered(4, 1, 10, keep: 0)
  torn: Int? = each(none, some(0), some(1))
  if torn is some(number) { garble(edit Fs.files["t"], number) }

  // It then writes a leaf, a free list and both headers.
  expect measured(:cut(0, 1)).pages == PagesTouched {
    read: if torn == 0 { 4 } else { 3 },
    written: if torn is none { 5 } else { 6 },
  }
}

// An edit opens and rewrites up to four nodes on each level: the two ends of a cut, and a neighbor
// of each. To place them, it may read one freed branch for each, and one more for each level. The
// rest is for the headers and the free list.
fn is_few(pages: PagesTouched, levels: Int) -> Bool {
  pages.read <= 6 + 9 * levels and pages.written <= 5 + 4 * levels
}

test "a cut of any size, and the edits that reuse its space, touch few pages" (seed: u64) {
  create_numbered(4, 3000, 2, keep: 0)
  levels = checker.check("t").levels
  var rng = random.new(seed), length = 6000
  while length > 0 {
    position = rng.below(length)
    saved = measured(:cut(position, 1 + rng.below(length - position)))
    expect is_few(saved.pages, levels)
    if length == 6000 { expect saved.pages.read <= 2 + 4 * levels }  // Nothing is free yet.
    length = saved.samples
  }

  for count in 0..50 {
    expect is_few(measured(:insert(rng.below(count + 1), one_sample(count))).pages, levels)
  }
}

// On each level, a move opens up to three nodes, and a neighbor for each of their six parts. It
// rewrites those parts and neighbors.
test "a move of any size touches few pages, and a step keeps only those" (seed: u64) {
  set_time_limit(120s)
  var rng = random.new(seed)
  create_numbered(4 + rng.below(4), 3000, 2)
  var report = checker.check("t")
  for _ in 0..10 {
    (pages, before) = (measured(random_move(edit rng, 6000)).pages, report)
    report = checker.check("t")
    levels = max(before.levels, report.levels)
    expect pages.read <= 6 + 9 * levels and pages.written <= 9 + 12 * levels
    expect report.history_pages - before.history_pages <= 4 + 9 * levels
  }
}

// With a history, an edit also writes two lists, a stack and perhaps a run, and reads a stack and
// perhaps a run. To place any page, it may open one of a dropped step's lists.
fn expect_few_with_history(request: Request, levels: Int) {
  pages = measured_request(request).pages
  expect is_few(PagesTouched { read: pages.read - 6, written: pages.written - 4 }, levels)
}

test "a huge step takes few pages to undo, redo, drop and reuse" {
  create_numbered(4, 3000, 2, keep: 2)
  levels = checker.check("t").levels
  requests: List<Request> = [:undo, :redo, :apply([:cut(1, 5998)]), :undo, :redo]
  for request in requests[..each(1..=5)] { expect_few_with_history(request, levels) }
  if each(false, true) { expect_few_with_history(:forget, levels) }
  for count in 0..50 {
    expect_few_with_history(:apply([:insert(0, one_sample(count))]), levels)
  }

  expect checker.check("t") succeeds
}

test "1000 steps of a tree of one level take few pages to keep, drop and reuse" {
  set_time_limit(120s)
  create_numbered(4, 1, 5000, keep: 1000)
  trim = Request.apply([:cut(0, 1)])
  for _ in 0..1030 { expect_few_with_history(trim, 1) }
  for _ in 0..1000 { expect_few_with_history(:undo, 1) }
  size = Fs.files["t"].size
  for _ in 0..900 { expect_few_with_history(trim, 1) }
  expect_few_with_history(:forget, 1)
  for _ in 0..200 { expect_few_with_history(trim, 1) }
  expect Fs.files["t"].size == size
  expect checker.check("t") succeeds
}

test "a step takes space, and reads in a check, only for what it changed" {
  create_numbered(4, 3000, 2)
  _ = forget("t")
  for step in 0..100 { _ = apply("t", [:cut(step * 50, 1)]) }
  for _ in 0..each(0, 50, 100) { _ = take_step("t", :undo) }

  var disk = WatchedDisk {}
  report = with Disk = edit disk { checker.check("t") }
  expect report.history_pages <= 100 * (report.levels + 3)
  expect disk.pages_touched().read
    <= 2 + report.tree_pages + report.free_pages + 2 * report.history_pages
}

test "the file only grows when little of it is free, through any mix of commands" (seed: u64) {
  set_time_limit(120s)
  var rng = random.new(seed)
  create_numbered(4, 24, 1, keep: 1 + rng.below(30))
  _ = forget("t")  // So every version has 24 clips.
  for round in 0..100 {
    (headers, size) = (headers_in(Fs.files["t"]), Fs.files["t"].size)
    at = rng.below(24)
    request: Request = match rng.below(20) {
      0 => :forget
      1..=6 => :undo
      7..=10 => :redo
      else => :apply([:cut(at, 1), :insert(at, one_sample(round))])
    }

    saved = perform("t", request) catch history.NoStep(_) { continue }

    // Each page that was free has to have been opened or reused first.
    if Fs.files["t"].size > size {
      Fs.files["before"] = headers + after_headers(Fs.files["t"])
      expect checker.check("before").free_pages <= saved.pages.read + saved.pages.written
    }
  }
}

test "the space that a cut frees is used again" {
  create_numbered(4, 500, 1, keep: 0)
  size = Fs.files["t"].size
  for _ in 0..20 {
    _ = apply("t", [:cut(0, 500)])
    _ = apply("t", List.filled_by(500, n => :insert(n, one_sample(n))))
  }

  // Branches that were cut can't be reused by the commit that opens them, so some slack is needed.
  expect Fs.files["t"].size < 2 * size
}

test "small edits don't make the file grow" {
  keep = each(0, 1, 30)
  create_numbered(4, 500, 1, keep)
  var sizes = List<Size>()
  for round in 0..100 {
    _ = apply("t", [:cut(250, 1)])
    _ = apply("t", [:insert(250, one_sample(round))])
    sizes.push(Fs.files["t"].size)
  }

  expect sizes[99] == sizes[2 + keep]
}

// The memory that a batch asks for, if it inserts clips, and then often cuts the last and
// inserts it again.
fn bytes_for_reinserting(path: Path, clip_count: Size) -> Int {
  var changes = List.filled_by(clip_count, n => Edit.insert(0, one_sample(n)))
  for _ in 0..1000 { changes.extend([:cut(0, 1), :insert(0, one_sample(0))]) }
  store.create(path, 4)
  sim.bytes_allocated(() => { _ = apply(path, changes) })
}

test "cutting and reinserting the clip that added a level costs about as much as another does" {
  // Clip number 3,281 adds the eighth level.
  expect bytes_for_reinserting("at_edge", 3281) < 2 * bytes_for_reinserting("past_edge", 3283)
  expect checker.check("at_edge").levels == 8
  _ = apply("at_edge", [:cut(0, 1)])
  expect checker.check("at_edge").levels == 7
}

// The memory that an insert or a cut may ask for on each level. It has nothing to do with pages.
const bytes_per_level = 4096

// Work that touches no page is seen by the memory that it asks for.
test "an edit in a batch takes memory for each level, and not for each clip" (seed: u64) {
  store.create("t", 4)
  var next = Draft(store.open_to_edit("t")), rng = random.new(seed)
  var current = make_edits(edit next, none, List.filled_by(4000, n => :insert(n, one_sample(n))))
  while current?.height is some(height) {
    length = tree.length(current)
    count = 1 + rng.below(if rng.below(2) == 0 { min(length, 3) } else { length / 4 + 1 })
    position = [0, rng.below(length - count + 1), length - count][rng.below(3)]
    change: Edit = if rng.below(3) == 0 {
      :insert(position, one_sample(0))
    } else {
      :cut(position, count)
    }

    bytes = sim.bytes_allocated(() => { current = make_edits(edit next, current.take(), [change]) })
    expect bytes <= bytes_per_level * (height + 1)
  }
}

test "a move in a batch takes memory for each level, and not for each clip" (seed: u64) {
  store.create("t", 4)
  var next = Draft(store.open_to_edit("t")), rng = random.new(seed)
  var current = make_edits(edit next, none, List.filled_by(4000, n => :insert(n, one_sample(n))))
  for _ in 0..100 {
    (change, levels) = (random_move(edit rng, 4000), (current?.height else 0) + 1)
    bytes = sim.bytes_allocated(() => { current = make_edits(edit next, current.take(), [change]) })
    expect bytes <= 3 * bytes_per_level * levels  // It splits the tree three times.
  }
}
