// The engine's calls. Each one opens the file, waits for its turn, does its work and closes it.
import io
import ./clips { Clip, Length, Samples, Source, max_samples }
import ./draft { Draft, PagesTouched }
import ./header { Header, Keep, step_count }
import ./history { Direction }
import ./image { Image, has_header, header_of, was_read }
import ./node { Subtree }
import ./safety { is_intact, is_right }
import ./sound
import ./store { NewPage, Store }
import ./tree { Tree, roots }
import ./versions { Action }

pub type Edit =
  | insert(position: Samples, clip: Clip)
  | cut(position: Samples, length: Length)
  | move(position: Samples, length: Length, to: Samples)  // `to` is a position before the move.

pub type Refusal = past_end(length: Samples) | too_long | onto_itself

pub Refusal is Shown {
  fn text(self) -> LogLine {
    match self {
      :past_end(length) => "that's past the end of the timeline, whose length is {length}"
      :too_long => "the timeline would be longer than {max_samples} samples"
      :onto_itself => "a stretch can't be moved onto itself"
    }
  }
}

// The edit at this index can't be made, so none of them was.
pub data Refused { index: Size, reason: Refusal }

// What a file's header says of its timeline and its history.
pub data Summary { edits: Size, samples: Samples, undo_steps: Keep, redo_steps: Keep, keep: Keep }

pub data Saved { edits: Size, samples: Samples, pages: PagesTouched }

// Returns the reason that an edit can't be made to a timeline of this length, if there's one.
fn refusal(change: Edit, length: Samples) -> Refusal? {
  claim (result is none) == fits(change, length)
  claim (result is some(:past_end(_))) == (reach(change) > length)
  claim (result is some(:onto_itself)) == (reach(change) <= length and is_onto_itself(change))

  match change {
    :insert(position, _) if position > length => :past_end(length)
    :insert(_, clip) if clip.length > max_samples - length => :too_long
    :cut(position, count) if count > length - position => :past_end(length)
    :move(position, count, to) if count > length - position or to > length => :past_end(length)
    :move(position, count, to) if position <= to <= position + count => :onto_itself
    else => none
  }
}

// An edit is refused only if it reaches past the end, leaves too many samples to number, or moves a
// stretch onto itself.
spec fn fits(change: Edit, length: Int) -> Bool {
  reach(change) <= length and length + growth(change) <= max_samples and not is_onto_itself(change)
}

spec fn is_onto_itself(change: Edit) -> Bool {
  change is :move(position, length, to) and 0 <= to - position <= length
}

// How long a timeline has to be for an edit to land in it.
spec fn reach(change: Edit) -> Int {
  match change {
    :insert(position, _) => position
    :cut(position, length) => position + length
    :move(position, length, to) => max(position + length, to)
  }
}

spec fn growth(change: Edit) -> Int {
  match change {
    :insert(_, clip) => clip.length
    :cut(_, length) => -length
    :move(_, _, _) => 0
  }
}

// Whether the edit at this index is out of range, once those before it have been made to a timeline
// of this length.
spec fn is_out_of_range(changes: [Edit], index: Size, length: Int) -> Bool {
  change = changes.get(index) else return false
  not fits(change, length + changes[..index].sum(earlier => growth(earlier)))
}

// What a plain list of samples is like after these edits.
pub spec fn after_edits(samples: [Source?], changes: [Edit]) -> List<Source?> {
  last = changes.last() else return samples
  earlier = after_edits(samples, changes[..changes.size - 1])
  match last {
    :insert(position, clip) => sound.with_clip(earlier, position, clip)
    :cut(position, length) => sound.without(earlier, position, position + length)
    :move(position, length, to) => sound.with_moved(earlier, position, length, to)
  }
}

// `apply`, `take_step` and `forget` make the same promises, in these words.

// A commit has made the edit durable, and these are the counts that it saved.
spec fn is_committed(saved: Saved) -> Bool {
  any Store.commit(_, _, sealed) returned _ {
    saved.edits == sealed.edits and saved.samples == sealed.samples()
  }
}

spec fn wrote_nothing() -> Bool {
  io.File.write_at never called and io.File.resize never called
}

// The commit starts from the file's own header. In an intact file, it leaves alone every page that
// this header needs, and leads to these samples and to the versions that the action should leave.
spec fn is_right_commit(
  image: Image,
  saved: Header,
  pages: [NewPage],
  sealed: Header,
  samples: [Source?],
  action: Action,
) -> Bool {
  if was_read(image) {
    header_of(image) == saved
      and if is_intact(image, saved) { is_right(image, saved, pages, sealed, samples, action) }
  }
}

// Makes the edits in order, and saves all of them or none. They're durable when it returns.
pub fn apply(path: Path, changes: [Edit]) -> Saved {
  require not changes.is_empty()
  claim if succeeds { is_committed(result) }
  claim if fails Refused(_) or fails store.Damage(_) { wrote_nothing() }

  // It only refuses an edit that doesn't fit the file's timeline, and says which.
  claim every image: Image {
    if fails Refused(e) and was_read(image) {
      is_out_of_range(changes, e.index, sound.of_file(image).size)
    }
  }

  // It saves what a plain list of samples would have after the same edits, and counts each once.
  // The clips that it replaces become the nearest version to undo.
  claim before Store.commit(file, pages, sealed) {
    sealed.adds_edits(file.header, changes.size) and every image: Image {
      samples = after_edits(sound.of_file(image), changes)
      is_right_commit(image, file.header, pages, sealed, samples, :new_step)
    }
  }

  var next = Draft(store.open_to_edit(path))
  sealed = prepare(edit next, changes)
  commit(next, sealed)
}

// Undoes or redoes one step. That's durable when it returns.
pub fn take_step(path: Path, direction: Direction) -> Saved {
  claim if succeeds { is_committed(result) }
  claim if fails history.NoStep(_) or fails store.Damage(_) { wrote_nothing() }

  // It's only refused if the header has no such step.
  claim every image: Image {
    if fails history.NoStep(_) and was_read(image) {
      header_of(image) is some(saved) and history.has_no_step(saved.history, direction)
    }
  }

  // It brings back the very clips of the nearest version, and keeps the current ones as the nearest
  // the other way.
  claim before Store.commit(file, pages, sealed) {
    sealed.adds_edits(file.header, 1) and every image: Image {
      samples = sound.of_root(image, sealed.root)
      is_right_commit(image, file.header, pages, sealed, samples, direction.action())
    }
  }

  var next = Draft(store.open_to_edit(path))
  sealed = history.take_step(edit next, direction)
  commit(next, sealed)
}

// Drops every step, and leaves the timeline as it is. That's durable when it returns.
pub fn forget(path: Path) -> Saved {
  claim if succeeds { is_committed(result) }
  claim if fails store.Damage(_) { wrote_nothing() }
  claim before Store.commit(file, pages, sealed) {
    sealed.adds_edits(file.header, 1) and every image: Image {
      is_right_commit(image, file.header, pages, sealed, sound.of_file(image), :forget)
    }
  }

  var next = Draft(store.open_to_edit(path))
  sealed = history.forget(edit next)
  commit(next, sealed)
}

fn commit(take next: Draft, sealed: Header) -> Saved {
  Saved { edits: sealed.edits, samples: sealed.samples(), pages: next.commit(sealed) }
}

// Puts the edited timeline in a new draft, and returns its header.
fn prepare(edit next: Draft, changes: [Edit]) -> Header {
  spec saved = old next.file.header
  proved require next.is_new()
  claim every image: Image {
    if succeeds and was_read(image) and is_intact(image, saved) {
      samples = after_edits(sound.of_root(image, saved.root), changes)
      is_right(image, saved, next.pages, result, samples, :new_step)
    }
  }

  claim if succeeds { result.adds_edits(saved, changes.size) }
  claim if fails Refused(e) { is_out_of_range(changes, e.index, saved.samples()) }

  edited = make_edits(edit next, saved_tree(next.file), changes)
  prove every image: Image {
    if was_read(image) and is_intact(image, saved) {
      safety.is_edited(image, saved, edited, next.space.released)
    }
  } by {
    edits_are_playable(sound.of_root(image, saved.root), changes)
  }

  history.add_step(edit next, edited, next.file.header.edits + changes.size)
}

proof fn edits_are_playable(samples: [Source?], changes: [Edit]) {
  require safety.is_playable(samples)
  claim safety.is_playable(after_edits(samples, changes))

  if changes.size > 0 { edits_are_playable(samples, changes[..changes.size - 1]) }
}

fn make_edits(edit next: Draft, take start: Tree, changes: [Edit]) -> Tree {
  // The timeline's length changes by exactly what's inserted and cut.
  claim if succeeds {
    tree.length(result) == tree.length(old start) + changes.sum(change => growth(change))
  }

  claim if fails Refused(e) { is_out_of_range(changes, e.index, tree.length(old start)) }

  claim every image: Image {
    if succeeds and was_read(image) {
      sound.of_tree(image, result) == after_edits(sound.of_tree(image, old start), changes)
    }
  }

  claim if succeeds {
    tree.conserves_pages(old next, roots(old start), next, roots(result))
  }

  var current = start
  for index, change in changes {
    if refusal(change, tree.length(current)) is some(reason) { fail Refused { index, reason } }
    current = match change {
      :insert(position, clip) => tree.insert(edit next, current, position, clip)
      :cut(position, length) => tree.cut(edit next, current, position, position + length)
      :move(position, length, to) => tree.move(edit next, current, position, length, to)
    }
  }

  current
}

fn saved_tree(file: Store) -> Tree { file.header.root.map(root => Subtree.of_root(root)) }

// Reads only the header.
pub fn summary(path: Path) -> Summary {
  saved = store.open_to_read(path).header
  Summary {
    edits: saved.edits,
    samples: saved.samples(),
    undo_steps: step_count(saved.history.undo),
    redo_steps: step_count(saved.history.redo),
    keep: saved.history.keep,
  }
}

pub fn source_at(path: Path, position: Samples) -> (Source, PagesTouched) {
  // The answer is the sample that the file has at that position, however tall its tree is.
  claim every image: Image {
    if succeeds and was_read(image) {
      position < sound.of_file(image).size and sound.of_file(image)[position] == result.0
    }
  }

  claim every image: Image {
    if fails Refusal(_) and was_read(image) { position >= sound.of_file(image).size }
  }

  claim if succeeds { result.1.read == io.File.read_exact.calls.size }

  // It reads the two headers, a third page if the main copy is unreadable, and one on each level.
  claim every image: Image {
    if succeeds and was_read(image) {
      to_open = if has_header(image, 0) { 2 } else { 3 }
      result.1.read <= to_open + (header_of(image)?.root?.height else 0) + 1
    }
  }

  var file = store.open_to_read(path)
  root = saved_tree(file) else fail Refusal.past_end(0)
  if position >= root.samples { fail Refusal.past_end(root.samples) }
  source = root.source_at(edit file, position)
  (source, PagesTouched { read: file.pages_read, written: 0 })
}

// Returns every clip, in order.
pub fn all_clips(path: Path) -> List<Clip> {
  claim every image: Image {
    if succeeds and was_read(image) { sound.of_clips(result) == sound.of_file(image) }
  }

  claim every image: Image {
    if succeeds and was_read(image) { result == versions.clips_of(image, header_of(image)?.root) }
  }

  var file = store.open_to_read(path), found = List<Clip>()
  if saved_tree(file) is some(root) { root.collect_clips(edit file, edit found) }
  found
}
