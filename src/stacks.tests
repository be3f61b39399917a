import system { FakeDisk }
import ./header { History }

with Fs, Disk, FileInfo, FileControl = FakeDisk.new()

// Nothing here follows a step's links, so they only tell it from the others.
fn numbered(number: Size) -> Step {
  Step {
    root: none,
    held: Link { page: number, checksum: 1 },
    other: Link { page: 0, checksum: 2 },
  }
}

fn commit(take next: Draft, undo: Steps?) {
  sealed = next.seal(none, History { keep: 1000, undo }, next.file.header.edits + 1)
  _ = next.commit(sealed)
}

type Change = push | take_nearest | take_farthest
type Repeats = Int where 1 <= it <= 80
type Changes = List<(Change, Repeats)> where it.size <= 6

test "a saved stack acts as a plain list does" (changes: Changes) {
  store.create("t", 4)
  var model = List<Step>()
  two_runs: Changes = [(:push, 51)]
  for (change, repeats) in two_runs + changes {
    for _ in 0..(if change is :push { repeats } else { min(repeats, model.size) }) {
      var next = Draft(store.open_to_edit("t"))
      var stack = open(edit next, next.file.header.history.undo)
      match change {
        :push => {
          stack.near.push(numbered(next.file.header.edits))
          model.push(numbered(next.file.header.edits))
        }
        :take_nearest => expect pop_nearest(edit next, edit stack) == model.pop()
        :take_farthest => expect pop_farthest(edit next, edit stack) == model.remove(0)
      }

      saved = save(edit next, stack)
      expect header.step_count(saved) == model.size and next.pages.size <= 2
      commit(next, saved)
    }
  }
}

// Saves a page, and returns what's wrong with it as a run.
fn fault_in(contents: page.Page) -> store.Fault? {
  store.create("t", 4)
  var next = Draft(store.open_to_edit("t"))
  link = next.add(contents)
  commit(next, none)
  var file = store.open_to_read("t")
  _ = read_run(edit file, link) catch Damage.at_page(2, fault) { return fault }
  none
}

test "a stack with the wrong number of steps is refused" {
  (far, near, fault) = each(
    (0, 24, store.Fault.wrong_count),
    (0, 26, store.Fault.overfull),
    (26, 0, store.Fault.overfull),
    (1, 24, store.Fault.misplaced),
  )
  stack = Stack { far: List.filled(far, numbered(1)), near: List.filled(near, numbered(2)) }
  expect fault_in(:stack(stack)) == fault
}

test "a page of another kind is refused" { expect fault_in(:list([:single(2)])) == :misplaced }
