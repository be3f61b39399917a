// A step needs only the pages of the version that it leads from, and those that it holds. So if
// the tree and the history are left alone, so is every version, one step after another.
part of safety

proof fn step_survives(change: Change, from: Root?, step: Step) {
  require is_step(change.before, change.limit, from, step)
  require change.spares(tree_entries(from)), change.spares([:bundle(step.held)])
  claim is_step(change.after, change.limit, from, step) and change.spares(tree_entries(step.root))

  same_root(change, step.root)
  same_counts(change, tree_entries(from))
  same_counts(change, tree_entries(step.root))
  same_counts(change, [:bundle(step.held)])
  same_counts(change, [:bundle(step.other)])
}

spec fn Change.spares_steps(self, steps: [Step]) -> Bool {
  every number: PageNumber { @skips(number) or @was(number).of_steps(steps) == 0 }
}

proof fn chain_survives(change: Change, from: Root?, steps: [Step]) {
  require is_chain(change.before, change.limit, from, steps)
  require change.spares(tree_entries(from)), change.spares_steps(steps)
  claim is_chain(change.after, change.limit, from, steps)
  claim clips_after(change.after, steps) == clips_after(change.before, steps)

  if steps.last() is some(step) {
    step_survives(change, from, step)
    same_root(change, step.root)
    chain_survives(change, step.root, steps[..steps.size - 1])
  }
}

proof fn stack_page_survives(change: Change, link: Link) {
  require change.spares([:bundle(link)])
  claim stack_at(change.after, link) == stack_at(change.before, link)
  claim change.spares(stack_entries(stack_at(change.before, link)))

  prove change.was(link.page).of_entries([:bundle(link)]) > 0

  if page_at(change.before, link) is some(:stack(stack)) {
    prove every number: PageNumber {
      change.skips(number) or change.was(number).of_entries(stack_entries(stack)) == 0
    } by {
      usage.opened(change.was(number), link, :stack(stack))
    }
  }
}

proof fn runs_survive(change: Change, runs: [Link]) {
  require every number: PageNumber {
    change.skips(number) or change.was(number).of_runs(runs) == 0
  }

  claim steps_on(change.after, runs) == steps_on(change.before, runs)
  claim change.spares_steps(steps_on(change.before, runs))

  if runs.last() is some(link) {
    rest = runs[..runs.size - 1]
    prove runs == rest + [link]
    stack_page_survives(change, link)
    runs_survive(change, rest)
    run = stack_at(change.before, link)
    prove steps_on(change.before, runs) == steps_on(change.before, rest) + run.near
    prove every number: PageNumber {
      change.skips(number) or change.was(number).of_stack(run) == 0
    }
  }
}

proof fn stack_survives(change: Change, from: Root?, stack: Stack) {
  spec steps = steps_in(change.before, stack)

  require is_chain(change.before, change.limit, from, steps)
  require change.spares(tree_entries(from)), change.spares(stack_entries(stack))

  claim steps_in(change.after, stack) == steps and is_chain(change.after, change.limit, from, steps)
  claim clips_after(change.after, steps) == clips_after(change.before, steps)

  runs_survive(change, stack.runs)
  chain_survives(change, from, steps)
}

proof fn steps_survive(change: Change, from: Root?, saved: Steps?) {
  require has_steps(change.before, change.limit, from, saved)
  require change.spares(tree_entries(from)), change.spares(history_entries(saved))
  claim has_steps(change.after, change.limit, from, saved)
  claim clips_after(change.after, steps_at(change.after, saved))
    == clips_after(change.before, steps_at(change.before, saved))

  if saved is some(steps) {
    stack_page_survives(change, steps.link)
    stack_survives(change, from, stack_at(change.before, steps.link))
  }
}

proof fn step_deeper(image: Image, limit: Limit, deeper: Limit, from: Root?, step: Step) {
  require is_step(image, limit, from, step), limit.depth <= deeper.depth
  claim is_step(image, deeper, from, step)

  prove every number: PageNumber {
    is_exchange(Census { image, number, depth: deeper.depth }, from, step)
  } by {
    census = Census { image, number, depth: limit.depth }
    usage.deeper_is_same(census, deeper.depth, tree_entries(from))
    usage.deeper_is_same(census, deeper.depth, tree_entries(step.root))
    usage.deeper_is_same(census, deeper.depth, [:bundle(step.held)])
    usage.deeper_is_same(census, deeper.depth, [:bundle(step.other)])
  }
}

proof fn chain_deeper(image: Image, limit: Limit, deeper: Limit, from: Root?, steps: [Step]) {
  require is_chain(image, limit, from, steps), limit.depth <= deeper.depth
  claim is_chain(image, deeper, from, steps)

  if steps.last() is some(step) {
    step_deeper(image, limit, deeper, from, step)
    chain_deeper(image, limit, deeper, step.root, steps[..steps.size - 1])
  }
}

// The farthest steps can be dropped.
proof fn chain_shortened(image: Image, limit: Limit, from: Root?, steps: [Step], dropped: Int) {
  require is_chain(image, limit, from, steps), 0 <= dropped <= steps.size
  claim is_chain(image, limit, from, steps[dropped..])

  if dropped < steps.size {
    chain_shortened(image, limit, steps[steps.size - 1].root, steps[..steps.size - 1], dropped)
  }
}

// A stack that was left alone is saved with one more step, which leads to where its own steps
// begin.
proof fn stack_pushed(
  change: Change,
  deeper: Limit,
  from: Root?,
  stack: Stack,
  step: Step,
  saved: Steps?,
) {
  spec steps = steps_in(change.before, stack)

  require is_chain(change.before, change.limit, step.root, steps),
    change.limit.depth <= deeper.depth
  require change.spares(tree_entries(step.root)), change.spares(stack_entries(stack))
  require is_step(change.after, deeper, from, step), step_count(saved) == steps.size + 1
  require steps_at(change.after, saved) == steps_in(change.after, stack) + [step]

  claim has_steps(change.after, deeper, from, saved)
  claim clips_after(change.after, steps_at(change.after, saved))
    == clips_after(change.before, steps) + [clips_of(change.before, step.root)]

  stack_survives(change, step.root, stack)
  same_root(change, step.root)
  chain_deeper(change.after, change.limit, deeper, step.root, steps)
}

// The way back from a step's version, which is a step too.
pub spec fn reversed(step: Step, from: Root?) -> Step {
  Step { root: from, held: step.other, other: step.held }
}

proof fn step_reversed(image: Image, limit: Limit, from: Root?, step: Step) {
  require is_step(image, limit, from, step), is_playable(sound.of_root(image, from))
  claim is_step(image, limit, step.root, reversed(step, from))
}
