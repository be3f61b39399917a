// Each kind of commit leaves the file intact, with the versions that it should have.
part of safety

// A finished draft. It keeps the stored parts of `tree` and the pages of `kept`, frees those of
// `free`, and adds `pages`.
pub spec data Commit {
  saved: Header,
  tree: Subtree?,
  kept: List<Entry>,
  free: List<Entry>,
  pages: List<NewPage>,
  next: Header,
}

pub spec fn Commit.keeps(self, census: Census) -> Int {
  census.of_tree(@tree) + census.of_entries(@kept)
}

pub spec fn Commit.has(self, census: Census) -> Int {
  @keeps(census) + census.of_entries(@free) + census.of_new(@pages)
}

// The page has one use in the draft. If it was past the saved header's last page, it's not needed
// to reach anything that's stored.
pub spec fn Commit.accounts_for(self, census: Census) -> Bool {
  once_if(census.number < header_pages) + @has(census) + once_if(census.number >= @next.page_count)
      == 1
    and takes_free_pages(census, @saved, @pages)
    and (census.number < @saved.page_count or @keeps(census) + census.of_kind(:bundles, @free) == 0)
}

pub spec fn Commit.accounts_for_all(self, before: Image) -> Bool {
  (every new in @pages { new.bytes.size == page_size }) and every census: Census {
    if census.image == before and uses(census, @saved) == 1 { @accounts_for(census) }
  }
}

pub spec fn Commit.can_start_from(self, before: Image) -> Bool {
  is_intact(before, @saved) and @accounts_for_all(before)
}

// How much further down some new pages can put a page: in a tree, or in a list below a stack.
pub spec fn added_depth(pages: [NewPage]) -> Int { stack_depth + tree_or_list_depth(pages) }

spec fn Commit.deeper(self, limit: Limit) -> Limit {
  Limit { depth: limit.depth + added_depth(@pages) }
}

// The next header leads to all that the draft has, and to nothing else.
pub spec fn Commit.lays_out(self, census: Census) -> Bool {
  below = census.deeper(added_depth(@pages))
  is_kept(@has(census), below.of_versions(@next) + below.of_entries(free_entries(@next.free_list)))
}

pub spec fn Commit.is_laid_out(self) -> Bool {
  every census: Census {
    if has_pages(census.image, @pages) { @lays_out(census) }
  }
}

proof fn has_first_pages(first: [NewPage], pages: [NewPage]) {
  require first.is_prefix_of(pages)
  claim every image: Image {
    if has_pages(image, pages) { has_pages(image, first) }
  }

  claim every census: Census {
    if has_pages(census.image, pages) { has_pages(census.image, first) }
  }

  claim every census: Census { census.of_new(first) <= census.of_new(pages) }
}

// The pages that come after `built` are those of the free list.
pub spec fn Commit.adds_free_list(self, built: [NewPage]) -> Bool {
  built.is_prefix_of(@pages) and every census: Census {
    if has_pages(census.image, @pages) {
      is_kept(
        census.of_entries(@free) + census.of_new(@pages) - census.of_new(built),
        census.deeper(@pages.size - built.size).of_entries(free_entries(@next.free_list)),
      )
    }
  }
}

// A finished draft is laid out as it should be if its versions, which are on the pages `built`, and
// its free list each are.
proof fn both_laid_out(commit: Commit, built: [NewPage]) {
  require commit.adds_free_list(built)
  require every census: Census {
    if has_pages(census.image, built) {
      is_kept(
        commit.keeps(census) + census.of_new(built),
        census.deeper(added_depth(built)).of_versions(commit.next),
      )
    }
  }

  claim commit.is_laid_out()

  (next, levels) = (commit.next, added_depth(commit.pages))
  prove every census: Census {
    if has_pages(census.image, commit.pages) { commit.lays_out(census) }
  } by {
    lower = census.deeper(added_depth(built))
    usage.deeper_is_same(lower, census.depth + levels, tree_entries(next.root))
    usage.deeper_is_same(lower, census.depth + levels, history_entries(next.history.undo))
    usage.deeper_is_same(lower, census.depth + levels, history_entries(next.history.redo))
    usage.deeper_is_same(
      census.deeper(commit.pages.size - built.size),
      census.depth + levels,
      free_entries(next.free_list),
    )
  }
}

// The pages `built` are those of the tree, and the next header has no steps.
pub spec fn Commit.builds_only_tree(self, built: [NewPage]) -> Bool {
  @adds_free_list(built)
    and @kept.is_empty()
    and @next.history == header.History { keep: @saved.history.keep }
    and every census: Census {
      if has_pages(census.image, built) {
        is_kept(
          census.of_tree(@tree) + census.of_new(built),
          census.deeper(@tree?.height else 0).of_entries(tree_entries(@next.root)),
        )
      }
    }
}

pub proof fn tree_laid_out(commit: Commit, built: [NewPage]) {
  require commit.builds_only_tree(built)
  claim commit.is_laid_out()
  claim every image: Image {
    if has_pages(image, commit.pages) { has_pages(image, built) }
  }

  usage.further(tree_entries(commit.next.root), commit.tree?.height else 0, added_depth(built))
  both_laid_out(commit, built)
}

// The pages `built` are those of the tree, of the new step's lists and of its stack.
pub spec fn Commit.builds_new_step(self, built: [NewPage], new: NewStep) -> Bool {
  @adds_free_list(built)
    and new.built.is_prefix_of(built)
    and @kept == new.entries()
    and @next.history.redo is none
    and (every census: Census {
      if has_pages(census.image, new.built) {
        is_way_back(census, new.built, @tree, @next.root, new.replaced, new.step)
      }
    })
    and every census: Census {
      if has_pages(census.image, built) { new.is_on(census, built, @next.history.undo) }
    }
}

pub proof fn new_step_laid_out(commit: Commit, built: [NewPage], new: NewStep) {
  require commit.builds_new_step(built, new)
  claim commit.is_laid_out()
  claim every image: Image {
    if has_pages(image, commit.pages) { has_pages(image, built) and has_pages(image, new.built) }
  }

  claim every census: Census {
    census.of_entries(commit.kept) == census.of_entries(new.replaced) + census.of_stack(new.older)
  }

  has_first_pages(new.built, built)
  prove every census: Census {
    if has_pages(census.image, built) {
      is_kept(
        commit.keeps(census) + census.of_new(built),
        census.deeper(added_depth(built)).of_versions(commit.next),
      )
    }
  } by {
    (lower, depth) =
      (census.deeper(tree_or_list_depth(new.built)), census.depth + added_depth(built))
    prove is_way_back(census, new.built, commit.tree, commit.next.root, new.replaced, new.step)
    prove new.is_on(lower, built, commit.next.history.undo)
    prove census.of_entries(commit.kept)
      == census.of_entries(new.replaced) + census.of_stack(new.older)
    usage.deeper_is_same(census, lower.depth, stack_entries(new.older))
    usage.deeper_is_same(lower, depth, tree_entries(commit.next.root))
    usage.deeper_is_same(
      lower.deeper(stack_depth),
      depth,
      history_entries(commit.next.history.undo),
    )
  }

  both_laid_out(commit, built)
}

// The step and the older ones are on this stack, which takes the rest of these pages.
pub spec fn NewStep.is_on(self, census: Census, pages: [NewPage], saved: Steps?) -> Bool {
  is_kept(
    census.of_stack(@older)
      + census.of_entries([:bundle(@step.held)])
      + census.of_new(pages)
      - census.of_new(@built),
    census.deeper(stack_depth).of_entries(history_entries(saved)),
  )
}

// The pages `built` are those of the two stacks.
pub spec fn Commit.builds_stacks(self, built: [NewPage], taken: TakenStep) -> Bool {
  @adds_free_list(built)
    and @tree is none
    and @next.root == taken.step.root
    and every census: Census {
      if has_pages(census.image, built) {
        is_kept(
          census.of_stack(taken.ahead)
            + census.of_stack(taken.behind)
            + census.of_entries([:bundle(taken.step.other)])
            + census.of_new(built),
          census.deeper(stack_depth).of_entries(history_entries(taken.from(@next)))
            + census.deeper(stack_depth).of_entries(history_entries(taken.onto(@next))),
        )
      }
    }
}

pub proof fn taken_step_laid_out(commit: Commit, built: [NewPage], taken: TakenStep) {
  require commit.builds_stacks(built, taken)
  claim commit.exchanged(taken).is_laid_out()
  claim every image: Image {
    if has_pages(image, commit.pages) { has_pages(image, built) }
  }

  taken_step_entries(taken, taken.step.root, taken.step.other)
  prove every census: Census {
    if has_pages(census.image, built) {
      is_kept(
        commit.exchanged(taken).keeps(census) + census.of_new(built),
        census.deeper(added_depth(built)).of_versions(commit.next),
      )
    }
  } by {
    depth = census.depth + added_depth(built)
    usage.deeper_is_same(census, depth, tree_entries(commit.next.root))
    usage.deeper_is_same(
      census.deeper(stack_depth),
      depth,
      history_entries(commit.next.history.undo),
    )
    usage.deeper_is_same(
      census.deeper(stack_depth),
      depth,
      history_entries(commit.next.history.redo),
    )
  }

  both_laid_out(commit.exchanged(taken), built)
}

pub proof fn taken_step_entries(taken: TakenStep, root: Root?, list: Link) {
  claim every census: Census {
    census.of_entries(taken.entries(root, list))
      == census.of_stack(taken.ahead)
        + census.of_stack(taken.behind)
        + census.of_entries(tree_entries(root))
        + census.of_entries([:bundle(list)])
  }
}

// Whether this change is the writing of all of a commit's pages, in a file that was intact.
spec fn Change.completes(self, commit: Commit) -> Bool {
  is_whole(@before, commit.saved, @limit)
    and may_become(@before, @after, commit.saved, commit.pages)
    and has_pages(@after, commit.pages)
    and @after.size <= 1 << 48  // `every image: Image` only covers lists that code could hold.
}

proof fn next_uses_each_page_once(change: Change, commit: Commit) {
  require may_become(change.before, change.after, commit.saved, commit.pages)
  require has_pages(change.after, commit.pages), commit.is_laid_out()
  require every number: PageNumber { commit.accounts_for(change.was(number)) }
  claim uses_each_page_once(change.after, commit.next, commit.deeper(change.limit))
  claim header.is_proper(commit.next) and change.spares(commit.kept)
  claim sound.of_tree(change.after, commit.tree) == sound.of_tree(change.before, commit.tree)
  claim every number: PageNumber {
    change.now(number).of_tree(commit.tree) == change.was(number).of_tree(commit.tree)
      and commit.has(change.now(number)) <= 1
  }

  (before, after, depth) = (change.before, change.after, change.limit.depth)
  prove every number: PageNumber {
    change.skips(number)
      or commit.keeps(change.was(number)) + change.was(number).of_kind(:bundles, commit.free) == 0
  } by {
    prove commit.accounts_for(change.was(number))
  }

  prove keeps_entries(before, after, depth, commit.free)
  same_counts(change, commit.kept)
  if commit.tree is some(root) {
    prove keeps_subtree(before, after, depth, root)
    same_subtree(before, after, 0, depth, root)
  }

  prove every number: PageNumber {
    change.now(number).of_tree(commit.tree) == change.was(number).of_tree(commit.tree)
      and commit.has(change.now(number)) <= 1
      and uses(
        Census { image: after, number, depth: commit.deeper(change.limit).depth },
        commit.next,
      ) == 1
  } by {
    same_entries(before, after, number, depth, commit.free)
    if commit.tree is some(root) { same_subtree(before, after, number, depth, root) }
    prove commit.accounts_for(change.was(number))
    prove commit.lays_out(change.now(number))
  }

  prove uses(
    Census { image: after, number: 0, depth: commit.deeper(change.limit).depth },
    commit.next,
  ) == 1
}

// What a commit has to achieve, for one way in which its pages may be written.
spec fn Change.achieves(self, commit: Commit, samples: [Source?], action: Action) -> Bool {
  is_whole(@after, commit.next, commit.deeper(@limit))
    and header.is_proper(commit.next)
    and sound.of_root(@after, commit.next.root) == samples
    and is_playable(samples)
    and versions_of(@after, commit.next)
      .follows(versions_of(@before, commit.saved), action, commit.saved.history.keep)
}

pub spec fn Commit.is_right(self, before: Image, samples: [Source?], action: Action) -> Bool {
  is_right(before, @saved, @pages, @next, samples, action)
}

proof fn commit_is_right(before: Image, commit: Commit, samples: [Source?], action: Action) {
  require is_intact(before, commit.saved), commit.accounts_for_all(before)
  require commit.next.history.keep == commit.saved.history.keep
  require every change: Change {
    if change.before == before and change.completes(commit) {
      change.achieves(commit, samples, action)
    }
  }

  claim commit.is_right(before, samples, action)

  (saved, pages, next) = (commit.saved, commit.pages, commit.next)
  commit_spares_saved(before, saved, pages)
  prove every limit: Limit {
    if is_whole(before, saved, limit) {
      leads_to(before, saved, pages, next, samples) and performs(before, saved, pages, next, action)
    }
  } by {
    prove every after: Image {
      if may_become(before, after, saved, pages) and has_pages(after, pages) {
        Change { before, after, limit }.achieves(commit, samples, action) and is_intact(after, next)
      }
    }
  }
}

// A commit that keeps no step: `forget`, or an edit of a file whose limit is 0.
pub proof fn stepless_is_right(before: Image, commit: Commit, action: Action) {
  spec samples = sound.of_tree(before, commit.tree)

  require is_intact(before, commit.saved), is_playable(samples)
  require commit.accounts_for_all(before), commit.is_laid_out(), commit.saves_tree()
  require commit.next.history == header.History { keep: commit.saved.history.keep }
  require (action is :forget and commit.next.root == commit.saved.root)
    or (action is :new_step and commit.saved.history.keep == 0)

  claim commit.is_right(before, samples, action)

  prove every change: Change {
    if change.before == before and change.completes(commit) {
      change.achieves(commit, samples, action)
    }
  } by {
    all_accounted(change, commit)
    next_uses_each_page_once(change, commit)
    same_root(change, commit.saved.root)
  }

  commit_is_right(before, commit, samples, action)
}

pub spec fn Commit.saves_tree(self) -> Bool {
  every after: Image {
    if has_pages(after, @pages) {
      sound.of_root(after, @next.root) == sound.of_tree(after, @tree)
    }
  }
}

proof fn all_accounted(change: Change, commit: Commit) {
  require change.completes(commit), commit.accounts_for_all(change.before)
  claim every number: PageNumber { commit.accounts_for(change.was(number)) }
  claim change.spares(tree_entries(commit.saved.root))

  // The commit takes only free pages, so it writes over none of the saved tree's.
  versions_are_spared(change, commit.saved, commit.pages)
}

// A step from the new tree to the saved one. `replaced` is all that the new one doesn't share.
pub spec fn is_way_back(
  census: Census,
  pages: [NewPage],
  tree: Subtree?,
  root: Root?,
  replaced: [Entry],
  step: Step,
) -> Bool {
  below = census.deeper(tree_or_list_depth(pages))
  total = census.of_tree(tree) + census.of_entries(replaced) + census.of_new(pages)
  total > 1
    or (below.of_entries(tree_entries(root)) + below.of_entries([:bundle(step.held)]) == total
      and below.of_entries([:bundle(step.other)]) == census.of_new(pages))
}

// A new step, whose tree and lists are on the pages `built`, and the older steps that stay.
pub spec data NewStep { step: Step, replaced: List<Entry>, built: List<NewPage>, older: Stack }

// All that's kept beside the new tree.
pub spec fn NewStep.entries(self) -> List<Entry> { @replaced + stack_entries(@older) }

// The steps that stay when there's a new one.
pub spec fn remaining_steps(image: Image, saved: Header) -> List<Step> {
  steps = steps_at(image, saved.history.undo)
  if step_count(saved.history.undo) == saved.history.keep and steps.size > 0 {
    steps[1..]
  } else {
    steps
  }
}

pub spec fn Commit.adds(self, before: Image, new: NewStep) -> Bool {
  @kept == new.entries()
    and new.built.is_prefix_of(@pages)
    and new.step.root == @saved.root
    and steps_in(before, new.older) == remaining_steps(before, @saved)
    and @next.history.keep == @saved.history.keep
    and @saved.history.keep > 0
    and @next.history.redo is none
    and step_count(@next.history.undo)
      == min(step_count(@saved.history.undo) + 1, @saved.history.keep)
    and is_edited(before, @saved, @tree, new.replaced)
    and (every after: Image {
      if has_pages(after, @pages) {
        steps_at(after, @next.history.undo) == steps_in(after, new.older) + [new.step]
      }
    })
    and every census: Census {
      if has_pages(census.image, new.built) {
        is_way_back(census, new.built, @tree, @next.root, new.replaced, new.step)
      }
    }
}

// Each page of the saved tree is either still in this one, or is one of those that were replaced.
pub spec fn is_edited(before: Image, saved: Header, tree: Subtree?, replaced: [Entry]) -> Bool {
  is_playable(sound.of_tree(before, tree)) and every census: Census {
    if census.image == before and uses(census, saved) == 1 {
      census.of_entries(tree_entries(saved.root))
        == census.of_tree(tree) + census.of_entries(replaced)
    }
  }
}

proof fn spares_both(change: Change, front: [Entry], back: [Entry]) {
  require change.spares(front + back)
  claim change.spares(front) and change.spares(back)
}

proof fn new_step_is_step(change: Change, commit: Commit, new: NewStep) {
  require change.completes(commit), commit.accounts_for_all(change.before), commit.is_laid_out()
  require commit.adds(change.before, new),
    is_playable(sound.of_root(change.before, commit.saved.root))
  claim is_step(change.after, commit.deeper(change.limit), commit.next.root, new.step)

  all_accounted(change, commit)
  next_uses_each_page_once(change, commit)
  same_root(change, commit.saved.root)
  same_counts(change, tree_entries(commit.saved.root))
  same_counts(change, new.replaced)
  prove has_pages(change.after, new.built)
  limit = Limit { depth: change.limit.depth + tree_or_list_depth(new.built) }
  prove every number: PageNumber {
    is_exchange(
      Census { image: change.after, number, depth: limit.depth },
      commit.next.root,
      new.step,
    )
  } by {
    (was, now) = (change.was(number), change.now(number))
    prove uses(was, commit.saved) == 1
    prove now.of_new(new.built) <= now.of_new(commit.pages)
    usage.deeper_is_same(now, limit.depth, tree_entries(commit.saved.root))
  }

  step_deeper(change.after, limit, commit.deeper(change.limit), commit.next.root, new.step)
}

pub proof fn new_step_is_right(before: Image, commit: Commit, new: NewStep) {
  spec samples = sound.of_tree(before, commit.tree)

  require is_intact(before, commit.saved), commit.adds(before, new)
  require commit.accounts_for_all(before), commit.is_laid_out(), commit.saves_tree()

  claim commit.is_right(before, samples, :new_step)

  (saved, next) = (commit.saved, commit.next)
  steps = steps_at(before, saved.history.undo)
  prove every change: Change {
    if change.before == before and change.completes(commit) {
      change.achieves(commit, samples, :new_step)
    }
  } by {
    all_accounted(change, commit)
    next_uses_each_page_once(change, commit)
    spares_both(change, new.replaced, stack_entries(new.older))
    new_step_is_step(change, commit, new)
    if steps.size > 0 { chain_shortened(before, change.limit, saved.root, steps, 1) }
    stack_pushed(
      change,
      commit.deeper(change.limit),
      next.root,
      new.older,
      new.step,
      next.history.undo,
    )
    oldest_is_dropped(before, saved, versions_of(change.after, next))
  }

  commit_is_right(before, commit, samples, :new_step)
}

proof fn oldest_is_dropped(image: Image, saved: Header, now: versions.Versions) {
  require saved.history.keep > 0,
    steps_at(image, saved.history.undo).size == step_count(saved.history.undo)
  require now.undo
    == clips_after(image, remaining_steps(image, saved)) + [clips_of(image, saved.root)]
  require now.redo.is_empty()
  claim now.follows(versions_of(image, saved), :new_step, saved.history.keep)
}

// A step that's undone or redone, with the steps beyond it and those that lead the other way.
pub spec data TakenStep { action: Action, step: Step, ahead: Stack, behind: Stack }

pub spec fn TakenStep.from(self, saved: Header) -> Steps? {
  if @action is :undo { saved.history.undo } else { saved.history.redo }
}

pub spec fn TakenStep.onto(self, saved: Header) -> Steps? {
  if @action is :undo { saved.history.redo } else { saved.history.undo }
}

// All that's kept, with this tree and this one of the step's lists.
pub spec fn TakenStep.entries(self, root: Root?, list: Link) -> List<Entry> {
  stack_entries(@ahead) + stack_entries(@behind) + (tree_entries(root) + [:bundle(list)])
}

pub spec fn Commit.takes(self, before: Image, taken: TakenStep) -> Bool {
  taken.action is :undo | :redo
    and @tree is none
    and @kept == taken.entries(@saved.root, taken.step.held)
    and @next.root == taken.step.root
    and @next.history.keep == @saved.history.keep
    and steps_at(before, taken.from(@saved)) == steps_in(before, taken.ahead) + [taken.step]
    and steps_at(before, taken.onto(@saved)) == steps_in(before, taken.behind)
    and step_count(taken.from(@next)) == step_count(taken.from(@saved)) - 1
    and step_count(taken.onto(@next)) == step_count(taken.onto(@saved)) + 1
    and every after: Image {
      if has_pages(after, @pages) {
        steps_at(after, taken.from(@next)) == steps_in(after, taken.ahead)
          and steps_at(after, taken.onto(@next))
            == steps_in(after, taken.behind) + [reversed(taken.step, @saved.root)]
      }
    }
}

// The same commit, as it's seen from the other end of the step.
pub spec fn Commit.exchanged(self, taken: TakenStep) -> Commit {
  Commit { ..self, kept: taken.entries(taken.step.root, taken.step.other) }
}

proof fn taken_step_uses_each_page_once(change: Change, commit: Commit, taken: TakenStep) {
  require change.completes(commit), commit.accounts_for_all(change.before)
  require commit.kept == taken.entries(commit.saved.root, taken.step.held),
    commit.exchanged(taken).is_laid_out()
  require is_step(change.before, change.limit, commit.saved.root, taken.step)
  claim uses_each_page_once(change.after, commit.next, commit.deeper(change.limit))
    and header.is_proper(commit.next)
  claim change.spares(stack_entries(taken.ahead)) and change.spares(stack_entries(taken.behind))
  claim change.spares(tree_entries(commit.saved.root)) and change.spares([:bundle(taken.step.held)])

  exchanged = commit.exchanged(taken)
  prove every number: PageNumber {
    change.was(number).of_entries(exchanged.kept) == change.was(number).of_entries(commit.kept)
  }

  next_uses_each_page_once(change, exchanged)
  spares_both(
    change,
    stack_entries(taken.ahead) + stack_entries(taken.behind),
    tree_entries(commit.saved.root) + [:bundle(taken.step.held)],
  )
}

proof fn taken_step_achieves(change: Change, commit: Commit, taken: TakenStep) {
  require change.completes(commit), is_playable(sound.of_root(change.before, commit.saved.root))
  require commit.takes(change.before, taken),
    commit.accounts_for_all(change.before),
    commit.exchanged(taken).is_laid_out()
  claim change.achieves(commit, sound.of_root(change.before, taken.step.root), taken.action)

  (after, limit, deeper) = (change.after, change.limit, commit.deeper(change.limit))
  (from, step) = (commit.saved.root, taken.step)
  beyond = steps_in(change.before, taken.ahead)
  prove has_steps(change.before, limit, from, taken.from(commit.saved))
  prove has_steps(change.before, limit, from, taken.onto(commit.saved))
  taken_step_uses_each_page_once(change, commit, taken)
  step_survives(change, from, step)
  same_root(change, from)
  same_root(change, step.root)
  step_deeper(after, limit, deeper, from, step)
  step_reversed(after, deeper, from, step)
  stack_survives(change, step.root, taken.ahead)
  chain_deeper(after, limit, deeper, step.root, beyond)
  stack_pushed(
    change,
    deeper,
    step.root,
    taken.behind,
    reversed(step, from),
    taken.onto(commit.next),
  )
}

pub proof fn taken_step_is_right(before: Image, commit: Commit, taken: TakenStep) {
  spec samples = sound.of_root(before, taken.step.root)

  require is_intact(before, commit.saved), commit.takes(before, taken)
  require commit.accounts_for_all(before), commit.exchanged(taken).is_laid_out()

  claim commit.is_right(before, samples, taken.action)

  prove every change: Change {
    if change.before == before and change.completes(commit) {
      change.achieves(commit, samples, taken.action)
    }
  } by {
    taken_step_achieves(change, commit, taken)
  }

  commit_is_right(before, commit, samples, taken.action)
}
