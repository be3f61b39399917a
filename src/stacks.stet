// Reads and changes a saved stack of steps. A change at either end touches the stack's own page and
// at most one run, however many steps it has.
import ./draft { Draft }
import ./header { Steps }
import ./page { Link, Stack, Step, run_size }
import ./store { Damage, Store }

pub fn read(edit file: Store, saved: Steps) -> Stack {
  number = saved.link.page
  :stack(stack) = file.read(saved.link) else fail Damage.at_page(number, :misplaced)
  if max(stack.far.size, stack.near.size) > run_size { fail Damage.at_page(number, :overfull) }
  if stack.count() != saved.count { fail Damage.at_page(number, :wrong_count) }
  stack
}

pub fn read_run(edit file: Store, link: Link) -> List<Step> {
  run = read(edit file, Steps { link, count: run_size })
  if run.near.size != run_size { fail Damage.at_page(link.page, :misplaced) }
  run.near
}

// Returns a stack in order to change it. It'll be saved on another page.
pub fn open(edit next: Draft, saved: Steps?) -> Stack {
  steps = saved else return Stack {}
  next.release(:single(steps.link.page))
  read(edit next.file, steps)
}

fn open_run(edit next: Draft, link: Link) -> List<Step> {
  next.release(:single(link.page))
  read_run(edit next.file, link)
}

pub fn pop_nearest(edit next: Draft, edit stack: Stack) -> Step {
  if stack.near.is_empty() and stack.runs.pop() is some(link) {
    stack.near = open_run(edit next, link)
  }

  (stack.near.pop() else stack.far.pop()) else panic("the stack has a step")
}

pub fn pop_farthest(edit next: Draft, edit stack: Stack) -> Step {
  if stack.far.is_empty() and not stack.runs.is_empty() {
    stack.far = open_run(edit next, stack.runs.remove(0))
  }

  if stack.far.is_empty() { stack.near.remove(0) } else { stack.far.remove(0) }
}

// Adds a stack's pages to the draft. It may have had one step pushed since it was opened.
pub fn save(edit next: Draft, take stack: Stack) -> Steps? {
  count = stack.count()
  if count == 0 { return none }
  if stack.near.size > run_size {
    stack.runs.push(next.add(:stack(Stack { near: stack.near[..run_size] })))
    stack.near.remove_range(0, run_size)
  }

  Steps { link: next.add(:stack(stack)), count }
}
