// Reads and changes a saved stack of steps. A change at either end touches the stack's own page and
// at most one run, however many steps it has.
import ./draft { Draft }
import ./header { Steps, step_count }
import ./image { Image, has_pages, page_at, was_read }
import ./page { Link, Page, Stack, Step, run_size }
import ./store { Damage, Store }
import ./usage { Census, history_entries, is_kept, run_depth, stack_depth, stack_entries }
import ./versions { stack_at, steps_at, steps_in }

pub fn read(edit file: Store, saved: Steps) -> Stack {
  claim if succeeds { result.count() == saved.count }
  claim every image: Image {
    if succeeds and was_read(image) { page_at(image, saved.link) == Page.stack(result) }
  }

  claim every census: Census {
    if succeeds and was_read(census.image) {
      is_kept(
        census.of_entry(:bundle(saved.link)),
        census.of_page_number(saved.link.page) + census.of_stack(result),
      )
    }
  }

  number = saved.link.page
  :stack(stack) = file.read(saved.link) else fail Damage.at_page(number, :misplaced)
  if max(stack.far.size, stack.near.size) > run_size { fail Damage.at_page(number, :overfull) }
  if stack.count() != saved.count { fail Damage.at_page(number, :wrong_count) }
  proof usage.bundle_opened(saved.link, :stack(stack))
  stack
}

pub fn read_run(edit file: Store, link: Link) -> List<Step> {
  run = read(edit file, Steps { link, count: run_size })
  if run.near.size != run_size { fail Damage.at_page(link.page, :misplaced) }
  run.near
}

// Returns a stack in order to change it. It'll be saved on another page.
pub fn open(edit next: Draft, saved: Steps?) -> Stack {
  claim if succeeds { result.count() == step_count(saved) }
  claim every image: Image {
    if succeeds and was_read(image) { steps_in(image, result) == steps_at(image, saved) }
  }

  claim every census: Census {
    if succeeds and was_read(census.image) {
      is_kept(
        (old next).holds(census) + census.of_entries(history_entries(saved)),
        next.holds(census) + census.of_stack(result),
      )
    }
  }

  steps = saved else return Stack {}
  next.release(:single(steps.link.page))
  read(edit next.file, steps)
}

fn open_run(edit next: Draft, link: Link) -> List<Step> {
  claim if succeeds { result.size == run_size }
  claim every image: Image {
    if succeeds and was_read(image) { result == stack_at(image, link).near }
  }

  claim every census: Census {
    if succeeds and was_read(census.image) {
      is_kept(
        (old next).holds(census) + census.of_entry(:bundle(link)),
        next.holds(census) + census.of_steps(result),
      )
    }
  }

  next.release(:single(link.page))
  read_run(edit next.file, link)
}

pub fn pop_nearest(edit next: Draft, edit stack: Stack) -> Step {
  claim if succeeds { stack.count() == (old stack).count() - 1 }
  claim every image: Image {
    if succeeds and was_read(image) {
      steps_in(image, old stack) == steps_in(image, stack) + [result]
    }
  }

  claim every census: Census {
    if succeeds and was_read(census.image) {
      is_kept(
        (old next).holds(census) + census.of_stack(old stack),
        next.holds(census) + census.of_stack(stack) + census.of_entry(:bundle(result.held)),
      )
    }
  }

  if stack.near.is_empty() and stack.runs.pop() is some(link) {
    stack.near = open_run(edit next, link)
  }

  (stack.near.pop() else stack.far.pop()) else panic("the stack has a step")
}

pub fn pop_farthest(edit next: Draft, edit stack: Stack) -> Step {
  claim if succeeds { stack.count() == (old stack).count() - 1 }
  claim every image: Image {
    if succeeds and was_read(image) {
      steps_in(image, old stack) == [result] + steps_in(image, stack)
    }
  }

  claim every census: Census {
    if succeeds and was_read(census.image) {
      is_kept(
        (old next).holds(census) + census.of_stack(old stack),
        next.holds(census) + census.of_stack(stack) + census.of_entry(:bundle(result.held)),
      )
    }
  }

  if stack.far.is_empty() and not stack.runs.is_empty() {
    stack.far = open_run(edit next, stack.runs.remove(0))
  }

  if stack.far.is_empty() { stack.near.remove(0) } else { stack.far.remove(0) }
}

// Saves a stack with one more step, which becomes its nearest.
pub fn save_with(edit next: Draft, take stack: Stack, step: Step) -> Steps? {
  claim if succeeds { (old next.pages).is_prefix_of(next.pages) }
  claim if succeeds { step_count(result) == (old stack).count() + 1 }
  claim every image: Image {
    if succeeds and has_pages(image, next.pages) {
      steps_at(image, result) == steps_in(image, old stack) + [step]
    }
  }

  claim every census: Census {
    if succeeds and was_read(census.image) { next.grew_from(old next, census) }
  }

  claim every census: Census {
    if succeeds and has_pages(census.image, next.pages) {
      is_kept(
        census.of_stack(old stack)
          + census.of_entries([:bundle(step.held)])
          + census.of_new(next.pages)
          - census.of_new(old next.pages),
        census.deeper(stack_depth).of_entries(history_entries(result)),
      )
    }
  }

  stack.near.push(step)
  save(edit next, stack)
}

// Adds a stack's pages to the draft.
pub fn save(edit next: Draft, take stack: Stack) -> Steps? {
  claim if succeeds { (old next.pages).is_prefix_of(next.pages) }
  claim if succeeds { step_count(result) == (old stack).count() }
  claim every image: Image {
    if succeeds and has_pages(image, next.pages) {
      steps_at(image, result) == steps_in(image, old stack)
    }
  }

  claim every census: Census {
    if succeeds and was_read(census.image) { next.grew_from(old next, census) }
  }

  claim every census: Census {
    if succeeds and has_pages(census.image, next.pages) {
      is_kept(
        census.of_stack(old stack) + census.of_new(next.pages) - census.of_new(old next.pages),
        census.deeper(stack_depth).of_entries(history_entries(result)),
      )
    }
  }

  count = stack.count()
  if count == 0 { return none }
  spill(edit next, edit stack)
  spec saved = stack
  link = next.add(:stack(stack))
  proof usage.stack_closed(link, saved, run_depth)

  Steps { link, count }
}

// If there are too many near steps, moves some to a new run.
fn spill(edit next: Draft, edit stack: Stack) {
  claim if succeeds { (old next.pages).is_prefix_of(next.pages) }
  claim every image: Image {
    if succeeds and has_pages(image, next.pages) {
      steps_in(image, stack) == steps_in(image, old stack)
    }
  }

  claim every census: Census {
    if succeeds and was_read(census.image) { next.grew_from(old next, census) }
  }

  claim every census: Census {
    if succeeds and has_pages(census.image, next.pages) {
      is_kept(
        census.of_stack(old stack) + census.of_new(next.pages) - census.of_new(old next.pages),
        census.deeper(run_depth).of_stack(stack),
      )
    }
  }

  if stack.near.size <= run_size {
    proof usage.looking_deeper(stack_entries(stack), run_depth)
    return
  }

  run = Stack { near: stack.near[..run_size] }
  stack.near.remove_range(0, run_size)
  proof usage.looking_deeper(stack_entries(stack), run_depth)
  spec saved = run
  link = next.add(:stack(run))
  proof usage.stack_closed(link, saved, 0)  // A run has no runs below it.
  stack.runs.push(link)
}
