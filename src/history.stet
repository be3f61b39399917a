// The steps that can be undone and redone, which are kept on two stacks.
//
// The versions of a timeline share every page that they can. A page that the current one doesn't
// use is held by just one step: the nearest that needs it. So a step is only ever dropped along
// with all those beyond it.
part proofs/history

import ./draft { Draft }
import ./header { Header, History, Steps, step_count }
import ./image { Image, has_pages, was_read }
import ./node { Subtree }
import ./page { Entry, Root, Stack, Step }
import ./safety { Commit, TakenStep, NewStep, is_edited, is_intact, is_right }
import ./sound
import ./stacks
import ./store { NewPage }
import ./tree { Tree }
import ./usage { Census, history_entries, is_kept, stack_depth, stack_entries, tree_entries }
import ./versions { Action, steps_at, steps_in }

pub type Direction = undo | redo

pub spec fn Direction.action(self) -> Action {
  if self is :undo { :undo } else { :redo }
}

pub spec fn has_no_step(history: History, direction: Direction) -> Bool {
  (if direction is :undo { history.undo } else { history.redo }) is none
}

pub data NoStep { direction: Direction }

// Whether committing the draft with this header is a new step, to the edited tree. That's only
// promised of an intact file, whose tree has given up just the pages of `replaced`.
pub spec fn is_new_step(next: Draft, sealed: Header, edited: Tree, replaced: [Entry]) -> Bool {
  saved = next.file.header
  every image: Image {
    if was_read(image) and is_intact(image, saved) and is_edited(image, saved, edited, replaced) {
      is_right(image, saved, next.pages, sealed, sound.of_tree(image, edited), :new_step)
    }
  }
}

// Completes a draft in which the saved tree has been edited, as one step.
pub fn add_step(edit next: Draft, edited: Tree, edits: Size) -> Header {
  proved require next.pages.is_empty() and next.space.is_unused(next.file.header)
  claim if succeeds {
    result.edits == edits and result.fanout == next.file.header.fanout
  }

  claim if succeeds { is_new_step(next, result, edited, old next.space.released) }

  if next.file.header.history.keep == 0 {
    seal_without_steps(edit next, edited, edits)
  } else {
    seal_with_step(edit next, edited, edits)
  }
}

fn seal_without_steps(edit next: Draft, edited: Tree, edits: Size) -> Header {
  spec saved = old next.file.header
  proved require next.pages.is_empty() and next.space.is_unused(saved) and saved.history.keep == 0
  claim if succeeds { is_new_step(next, result, edited, old next.space.released) }

  root = tree.save(edit next, edited)
  spec built = next.pages
  sealed = next.seal(root, History { keep: 0 }, edits)
  proof stepless_draft_is_right(commit_of(next, sealed, edited, []), built)
  sealed
}

fn seal_with_step(edit next: Draft, edited: Tree, edits: Size) -> Header {
  spec saved = old next.file.header
  proved require next.pages.is_empty() and next.space.is_unused(saved) and saved.history.keep > 0
  claim if succeeds { is_new_step(next, result, edited, old next.space.released) }

  replaced = next.withhold()
  older = make_room(edit next)
  spec opened = next
  (root, step) = save_tree(edit next, edited, replaced)
  spec new = NewStep { step, replaced, built: next.pages, older }
  undo = stacks.save_with(edit next, older, step)
  spec built = next.pages
  sealed = next.seal(root, History { keep: next.file.header.history.keep, undo }, edits)

  spec commit = commit_of(next, sealed, edited, new.entries())
  proof stays_accounted(opened, next, commit)
  prove accounts_for_edited_file(commit, replaced)
  proof new_step_draft_is_right(commit, built, new)
  sealed
}

// Drops the steps that a new one displaces, and returns the rest.
fn make_room(edit next: Draft) -> Stack {
  spec saved = old next.file.header
  claim if succeeds {
    result.count() == min(step_count(saved.history.undo), saved.history.keep - 1)
  }

  claim every image: Image {
    if succeeds and was_read(image) {
      steps_in(image, result) == safety.remaining_steps(image, saved)
    }
  }

  claim every census: Census {
    if succeeds and was_read(census.image) {
      is_kept(
        (old next).holds(census)
          + census.of_entries(history_entries(saved.history.undo))
          + census.of_entries(history_entries(saved.history.redo)),
        next.holds(census) + census.of_stack(result),
      )
    }
  }

  history = next.file.header.history
  drop_all(edit next, history.redo)
  var undo = stacks.open(edit next, history.undo)
  if undo.count() == history.keep {
    oldest = stacks.pop_farthest(edit next, edit undo)
    next.release(:bundle(oldest.held))
  }

  undo
}

fn drop_all(edit next: Draft, steps: Steps?) {
  claim every census: Census {
    next.holds(census) == (old next).holds(census) + census.of_entries(history_entries(steps))
  }

  if steps is some(stack) { next.release(:bundle(stack.link)) }
}

// Adds an edited tree's pages to the draft, and returns its root and the step that undoes it.
fn save_tree(edit next: Draft, edited: Tree, replaced: [Entry]) -> (Root?, Step) {
  proved require next.pages.is_empty()
  claim if succeeds { result.1.root == next.file.header.root }
  claim every image: Image {
    if succeeds and has_pages(image, next.pages) {
      sound.of_root(image, result.0) == sound.of_tree(image, edited)
    }
  }

  claim every census: Census {
    if succeeds and was_read(census.image) { next.grew_from(old next, census) }
  }

  claim every census: Census {
    if succeeds and has_pages(census.image, next.pages) {
      safety.is_way_back(census, next.pages, edited, result.0, replaced, result.1)
    }
  }

  root = tree.save(edit next, edited)
  (held, other) = next.add_list_pair(replaced, next.added())
  spec depth = usage.tree_or_list_depth(next.pages)
  proof usage.further(tree_entries(root), edited?.height else 0, depth)
  proof usage.further([:bundle(held)], next.pages.size, depth)
  proof usage.further([:bundle(other)], next.pages.size, depth)
  (root, Step { root: next.file.header.root, held, other })
}

// Returns the stack that a step in this direction is taken from, and the one that gets the way
// back.
fn stacks_for(history: History, direction: Direction) -> (Steps?, Steps?) {
  match direction {
    :undo => (history.undo, history.redo)
    :redo => (history.redo, history.undo)
  }
}

// Puts those two stacks back in their places.
fn with_stacks(history: History, direction: Direction, from: Steps?, onto: Steps?) -> History {
  match direction {
    :undo => History { ..history, undo: from, redo: onto }
    :redo => History { ..history, redo: from, undo: onto }
  }
}

// Completes a new draft by taking the nearest step in a direction, and keeping the way back.
pub fn take_step(edit next: Draft, direction: Direction) -> Header {
  spec was = old next.file.header
  proved require next.is_new()
  claim if succeeds { result.adds_edits(was, 1) }
  claim (fails NoStep(_)) == has_no_step(was.history, direction)
  claim every image: Image {
    if succeeds and was_read(image) and is_intact(image, was) {
      samples = sound.of_root(image, result.root)
      is_right(image, was, next.pages, result, samples, direction.action())
    }
  }

  saved = next.file.header
  (from, onto) = stacks_for(saved.history, direction)
  if from is none { fail NoStep { direction } }

  (step, ahead, behind) = open_stacks(edit next, from, onto)
  spec taken = TakenStep { action: direction.action(), step, ahead, behind }
  spec opened = next
  way_back = Step { root: saved.root, held: step.other, other: step.held }
  (shorter, longer) = save_stacks(edit next, ahead, behind, way_back)
  spec built = next.pages
  history = with_stacks(saved.history, direction, shorter, longer)
  sealed = next.seal(step.root, history, saved.edits + 1)

  spec commit = commit_of(next, sealed, none, taken.entries(saved.root, step.held))
  proof safety.taken_step_entries(taken, saved.root, step.held)
  proof stays_accounted(opened, next, commit)
  prove accounts_for_file(commit)
  proof taken_step_draft_is_right(commit, built, taken)
  sealed
}

// Returns the nearest step of `from`, those beyond it, and those of `onto`.
fn open_stacks(edit next: Draft, from: Steps?, onto: Steps?) -> (Step, Stack, Stack) {
  claim if succeeds {
    result.1.count() == step_count(from) - 1 and result.2.count() == step_count(onto)
  }

  claim every image: Image {
    if succeeds and was_read(image) {
      steps_at(image, from) == steps_in(image, result.1) + [result.0]
        and steps_at(image, onto) == steps_in(image, result.2)
    }
  }

  claim every census: Census {
    if succeeds and was_read(census.image) {
      is_kept(
        (old next).holds(census)
          + census.of_entries(history_entries(from))
          + census.of_entries(history_entries(onto)),
        next.holds(census)
          + census.of_entries([:bundle(result.0.held)])
          + census.of_stack(result.1)
          + census.of_stack(result.2),
      )
    }
  }

  var ahead = stacks.open(edit next, from)
  step = stacks.pop_nearest(edit next, edit ahead)

  // A sound timeline isn't swapped for one in which nothing could be played.
  if step.root is some(top) {
    _ = node.read(edit next.file, top.child.link, top.height, top.child.samples)
  }

  (step, ahead, stacks.open(edit next, onto))
}

// Saves what's left of the stack that a step was taken from, and the other one with the way back.
fn save_stacks(
  edit next: Draft,
  take ahead: Stack,
  take behind: Stack,
  way_back: Step,
) -> (Steps?, Steps?) {
  proved require next.pages.is_empty()
  claim if succeeds {
    step_count(result.0) == (old ahead).count() and step_count(result.1) == (old behind).count() + 1
  }

  claim every image: Image {
    if succeeds and has_pages(image, next.pages) {
      steps_at(image, result.0) == steps_in(image, old ahead)
        and steps_at(image, result.1) == steps_in(image, old behind) + [way_back]
    }
  }

  claim every census: Census {
    if succeeds and was_read(census.image) { next.grew_from(old next, census) }
  }

  claim every census: Census {
    if succeeds and has_pages(census.image, next.pages) {
      is_kept(
        census.of_stack(old ahead)
          + census.of_stack(old behind)
          + census.of_entries([:bundle(way_back.held)])
          + census.of_new(next.pages),
        census.deeper(stack_depth).of_entries(history_entries(result.0))
          + census.deeper(stack_depth).of_entries(history_entries(result.1)),
      )
    }
  }

  shorter = stacks.save(edit next, ahead)
  longer = stacks.save_with(edit next, behind, way_back)
  (shorter, longer)
}

// Completes a new draft by dropping every step.
pub fn forget(edit next: Draft) -> Header {
  spec was = old next.file.header
  proved require next.is_new()
  claim if succeeds { result.adds_edits(was, 1) }
  claim every image: Image {
    if succeeds and was_read(image) and is_intact(image, was) {
      is_right(image, was, next.pages, result, sound.of_root(image, was.root), :forget)
    }
  }

  saved = next.file.header
  drop_all(edit next, saved.history.undo)
  drop_all(edit next, saved.history.redo)
  spec opened = next
  sealed = next.seal(saved.root, History { keep: saved.history.keep }, saved.edits + 1)

  spec commit = commit_of(next, sealed, stored_tree(saved.root), [])
  proof stays_accounted(opened, next, commit)
  proof forget_draft_is_right(commit)
  sealed
}
