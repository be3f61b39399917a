// There's a lemma here for each way to complete a draft. Each takes what the code has built, and
// shows that its commit is right in any intact file whose pages the draft accounts for.
part of history

// The commit of a sealed draft, which keeps the stored parts of `tree` and the pages of `kept`.
spec fn commit_of(next: Draft, sealed: Header, tree: Tree, kept: [Entry]) -> Commit {
  Commit {
    saved: next.file.header,
    tree,
    kept,
    free: next.space.listed(),
    pages: next.pages,
    next: sealed,
  }
}

// A draft's commit accounts for each page that was accounted for before the draft had new ones.
proof fn stays_accounted(earlier: Draft, next: Draft, commit: Commit) {
  require earlier.pages.is_empty(), earlier.space.is_unused(commit.saved)
  require commit.free == next.space.listed(), commit.pages == next.pages
  require commit.next.page_count == next.space.page_count

  claim every census: Census {
    as_header = usage.once_if(census.number < header.header_pages)
    if next.grew_from(earlier, census)
        and as_header + earlier.holds(census) + commit.keeps(census) == 1 {
      commit.accounts_for(census)
    }
  }
}

// A lemma can't see what was read, so it's for the code to show this.
spec fn accounts_for_file(commit: Commit) -> Bool {
  every image: Image {
    if was_read(image) { commit.accounts_for_all(image) }
  }
}

// The same, once the saved tree has been edited.
spec fn accounts_for_edited_file(commit: Commit, replaced: [Entry]) -> Bool {
  every image: Image {
    if was_read(image) and is_edited(image, commit.saved, commit.tree, replaced) {
      commit.accounts_for_all(image)
    }
  }
}

spec fn stored_tree(root: Root?) -> Tree {
  if root is some(top) { Subtree.of_root(top) } else { none }
}

proof fn stepless_draft_is_right(commit: Commit, built: [NewPage]) {
  require commit.builds_only_tree(built), commit.saved.history.keep == 0
  require every image: Image {
    if has_pages(image, built) {
      sound.of_root(image, commit.next.root) == sound.of_tree(image, commit.tree)
    }
  }

  claim every image: Image {
    samples = sound.of_tree(image, commit.tree)
    if commit.can_start_from(image) and safety.is_playable(samples) {
      commit.is_right(image, samples, :new_step)
    }
  } by {
    if commit.can_start_from(image) and safety.is_playable(sound.of_tree(image, commit.tree)) {
      safety.tree_laid_out(commit, built)
      safety.stepless_is_right(image, commit, :new_step)
    }
  }
}

proof fn new_step_draft_is_right(commit: Commit, built: [NewPage], new: NewStep) {
  require commit.builds_new_step(built, new)
  require every image: Image {
    if has_pages(image, new.built) {
      sound.of_root(image, commit.next.root) == sound.of_tree(image, commit.tree)
    }
  }

  claim every image: Image {
    if has_pages(image, commit.pages) { has_pages(image, built) }
  }

  claim every census: Census {
    census.of_entries(commit.kept) == census.of_entries(new.replaced) + census.of_stack(new.older)
  }

  claim every image: Image {
    if commit.can_start_from(image) and commit.adds(image, new) {
      commit.is_right(image, sound.of_tree(image, commit.tree), :new_step)
    }
  } by {
    if commit.can_start_from(image) and commit.adds(image, new) {
      safety.new_step_laid_out(commit, built, new)
      safety.new_step_is_right(image, commit, new)
    }
  }
}

proof fn taken_step_draft_is_right(commit: Commit, built: [NewPage], taken: TakenStep) {
  require commit.builds_stacks(built, taken)
  claim every image: Image {
    if has_pages(image, commit.pages) { has_pages(image, built) }
  } by {
    safety.taken_step_laid_out(commit, built, taken)
  }

  claim every image: Image {
    if commit.can_start_from(image) and commit.takes(image, taken) {
      commit.is_right(image, sound.of_root(image, taken.step.root), taken.action)
    }
  } by {
    if commit.can_start_from(image) and commit.takes(image, taken) {
      safety.taken_step_is_right(image, commit, taken)
    }
  }
}

proof fn forget_draft_is_right(commit: Commit) {
  spec root = commit.saved.root

  require commit.adds_free_list([]), commit.kept.is_empty(), commit.tree == stored_tree(root)
  require commit.next.root == root
  require commit.next.history == History { keep: commit.saved.history.keep }

  claim every census: Census {
    census.of_tree(commit.tree) == census.of_entries(tree_entries(root))
  }

  claim every image: Image {
    if commit.can_start_from(image) { commit.is_right(image, sound.of_root(image, root), :forget) }
  } by {
    if commit.can_start_from(image) {
      usage.looking_deeper(tree_entries(root), commit.tree?.height else 0)
      safety.tree_laid_out(commit, [])
      safety.stepless_is_right(image, commit, :forget)
    }
  }
}
