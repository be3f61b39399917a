// The steps that can be undone and redone, which are kept on two stacks.
//
// The versions of a timeline share every page that they can. A page that the current one doesn't
// use is held by just one step: the nearest that needs it. So a step is only ever dropped along
// with all those beyond it.
import ./draft { Draft }
import ./header { Header, History, Steps }
import ./node
import ./page { Stack, Step }
import ./stacks
import ./tree { Tree }

pub type Direction = undo | redo

pub data NoStep { direction: Direction }

// Completes a draft in which the saved tree has been edited, as one step.
pub fn add_step(edit next: Draft, edited: Tree, edits: Size) -> Header {
  proved require next.space.is_unopened()

  saved = next.file.header
  keep = saved.history.keep
  if keep == 0 {
    root = tree.save(edit next, edited)
    return next.seal(root, saved.history, edits)
  }

  replaced = next.withhold()
  var undo = make_room(edit next)
  root = tree.save(edit next, edited)
  (held, other) = next.add_list_pair(replaced, next.added())
  undo.near.push(Step { root: saved.root, held, other })
  next.seal(root, History { keep, undo: stacks.save(edit next, undo) }, edits)
}

// Drops the steps that a new one displaces, and returns the rest.
fn make_room(edit next: Draft) -> Stack {
  saved = next.file.header.history
  drop_all(edit next, saved.redo)
  var undo = stacks.open(edit next, saved.undo)
  if undo.count() == saved.keep {
    oldest = stacks.pop_farthest(edit next, edit undo)
    next.release(:bundle(oldest.held))
  }

  undo
}

fn drop_all(edit next: Draft, steps: Steps?) {
  if steps is some(stack) { next.release(:bundle(stack.link)) }
}

// Redoing is undoing with the two stacks swapped.
pub fn facing(kept: History, direction: Direction) -> History {
  match direction {
    :undo => kept
    :redo => History { ..kept, undo: kept.redo, redo: kept.undo }
  }
}

// Completes a new draft by taking the nearest step in a direction, and keeping the way back.
pub fn take_step(edit next: Draft, direction: Direction) -> Header {
  saved = next.file.header
  kept = facing(saved.history, direction)
  if kept.undo is none { fail NoStep { direction } }

  var ahead = stacks.open(edit next, kept.undo), behind = stacks.open(edit next, kept.redo)
  step = stacks.pop_nearest(edit next, edit ahead)

  // A sound timeline isn't swapped for one in which nothing could be played.
  if step.root is some(top) {
    _ = node.read(edit next.file, top.child.link, top.height, top.child.samples)
  }

  behind.near.push(Step { root: saved.root, held: step.other, other: step.held })
  undo = stacks.save(edit next, ahead)
  redo = stacks.save(edit next, behind)
  next.seal(step.root, facing(History { ..kept, undo, redo }, direction), saved.edits + 1)
}

// Completes a new draft by dropping every step.
pub fn forget(edit next: Draft) -> Header {
  saved = next.file.header
  drop_all(edit next, saved.history.undo)
  drop_all(edit next, saved.history.redo)
  next.seal(saved.root, History { keep: saved.history.keep }, saved.edits + 1)
}
